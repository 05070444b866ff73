// The release before the stricter rules for names saved these files, in a scene. They hold the
// register TwoPublished, after this was done:
// - The plan Paid and the feature Search were given the names below, and two more were added.
// - Search's withdrawal from Paid was announced, and "Search it." was published on it.
// - Mia changed her name and took down "Export it.", and Eli changed his.
// - Admin invited Vic, with a Cyrillic letter in his name, and Nora.
import calls { Edit, Seen }
import test_tabs { css }
import server/scenarios
import ./account { own_name, signed_in }
import ./features { FeatureDetails }
import ./main { play, restart_on }
import ./people { accepts, id_of, invited, people_names }
import ./plans { PlanDetails, plan_names }

with scenarios, test_tabs

pub const before_stricter_names = embed "../test/before_stricter_names/"
const noras_code = "7905810ddb3edc808211303f2396251n"

const saved_people: List<Text> = ["Admin", "mia\u{202e}", "Admin\u{2800}", "V\u{456}c", "Nora"]
const saved_plans: List<Text> = ["Free", "Paid\u{202e}", "Free\u{2800}"]

const saved_features: List<Text> = ["Export", "Sync", "\u{200e}", "\u{2069}\u{202e}Search\u{2067}"]

test "a register from before the stricter rules opens with every name as it was" {
  play(() => {
    restart_on(before_stricter_names)
    admin = signed_in("admin")
    expect people_names(admin) == saved_people
    expect plan_names(admin) == saved_plans
    expect admin.send(Server.features.list()).map(it => Text(it.details.name)) == saved_features
  })
}

test "someone can save such a name unchanged, and can change it to an ordinary one" {
  play(() => {
    restart_on(before_stricter_names)
    person = signed_in(each("admin", "mia", "eli"))
    (tab, saved) = (person.open_tab("/account"), own_name(person))
    tab.click("Change name")
    expect tab.is_visible("Your name is saved.") and own_name(person) == saved
    tab.type("Your name", "Sam")
    tab.click("Change name")
    expect own_name(person) == "Sam"
  })
}

test "such a name doesn't stop a new price, description or invitation that leaves it unchanged" {
  play(() => {
    restart_on(before_stricter_names)
    admin = signed_in("admin")
    for plan in admin.send(Server.plans.list()) {
      seen = Seen.of(admin.send(Server.plans.published(plan.id)))
      typed = PlanDetails { ..plan.details, price: "$5" }
      expect admin.send(Server.plans.update(plan.id, seen, Edit.of(plan.details, typed))) == typed
    }

    for feature in admin.send(Server.features.list()) {
      typed = FeatureDetails { ..feature.details, description: "New." }
      expect admin.send(Server.features.update(feature.id, Edit.of(feature.details, typed)))
        == typed
    }

    admin.send(Server.people.invite("V\u{456}c", "vic@example.com", :viewer))
    expect admin.send(Server.people.list())[3].invited_by == "Admin"
  })
}

test "an invitation from before senders were saved outlasts the admin who sent it" {
  play(() => {
    restart_on(before_stricter_names)
    (bo, _) = invited("Bo", :admin)
    bo.send(Server.people.set_disabled(id_of(bo, "admin"), true))
    expect bo.open_tab("/people").texts(css("tr .badge:not(.danger)")) == ["Invited", "Invited"]
    expect accepts(noras_code)
    expect own_name(signed_in("nora")) == "Nora"
  })
}
