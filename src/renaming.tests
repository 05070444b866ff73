// Scenes in which people's names are changed. history.tests has what that does to the history.
import calls { Seen }
import tasks
import test_tabs { BrowserTab, css }
import server/scenarios { TestClient, becomes_true, checkpoint, kill, start, wait }
import ./account { own_name, rename_self, signed_in }
import ./features { add_feature }
import ./main { play }
import ./notice { Notice, announce, march }
import ./people { Person, invited }
import ./plans { add_plan }
import ./stages { set_stage }

with scenarios, test_tabs

// The register is empty. Mia is a marketer, Eli an engineer, Vic a viewer and Dan a marketer who's
// disabled.
data Office { admin: TestClient, mia: TestClient, eli: TestClient, vic: TestClient }

fn Office.new() -> Office {
  admin = signed_in("admin")
  ((mia, _), (eli, _), (vic, _), (_, dan_id)) = (
    invited("Mia", :marketer),
    invited("Eli", :engineer),
    invited("Vic"),
    invited("Dan", :marketer),
  )
  admin.send(Server.people.set_disabled(dan_id, true))
  Office { admin, mia, eli, vic }
}

fn Office.people(self) -> List<Person> { @admin.send(Server.people.list()) }

fn Office.names(self) -> List<Text> { @people().map(it => it.name) }

fn save_own(tab: BrowserTab, name: Str) {
  tab.type("Your name", name)
  tab.click("Change name")
}

test "the admin's new name shows at once, and lasts through a restart" {
  play(() => {
    office = Office()
    tab = office.admin.open_tab("/account")
    expect tab.value("Your name") == "Admin"
    save_own(tab, "Ada Lovelace")
    expect tab.has_text(css(".me"), "Ada Lovelace") and tab.texts(css("h1")) == ["Ada Lovelace"]
    expect tab.value("Your name") == "Ada Lovelace"
    tab.visit("/people")
    expect tab.has_text(css("tr", showing: "admin@example.com"), "Ada Lovelace")

    (free, export) = (add_plan(office.admin, "Free"), add_feature(office.admin, "Export"))
    set_stage(office.admin, export, free, :available)
    tab.visit("/features/{export}")
    expect tab.texts(css(".byline"))[0].starts_with("Set by Ada Lovelace")

    kill()
    start([])
    me = signed_in("admin").send(Server.account.me())
    expect me.name == "Ada Lovelace" and me.role is :admin
    expect office.names() == ["Ada Lovelace", "Mia", "Eli", "Vic", "Dan"]
  })
}

test "a viewer's new name reaches an open People, changes nothing else, and sends no mail" {
  play(() => {
    office = Office()
    (people, before, since) = (office.admin.open_tab("/people"), office.people(), checkpoint())
    save_own(office.vic.open_tab("/account"), "Victoria")
    row = css("tr", showing: "vic@example.com")
    expect becomes_true(10s, () => people.has_text(row, "Victoria"))
    expect people.has_text(row, "Viewer")
    expect office.people()
      == before.map(it => if it.name == "Vic" { Person { ..it, name: "Victoria" } } else { it })
    wait(1m)
    expect since.outgoing_calls("MAIL").is_empty()
  })
}

test "a name that's blank, too long or someone else's is refused, and stays in the form" {
  play(() => {
    office = Office()
    tab = office.mia.open_tab("/account")
    unfit = "Enter a name of up to 100 characters."
    refusals: List<(Text, Text)> = [
      ("", unfit),
      ("   ", unfit),
      ("a".repeat(101), unfit),
      ("eli", "There's already one called Eli."),
      (" ELI ", "There's already one called Eli."),
      ("Dan", "There's already one called Dan."),
    ]

    for (name, message) in refusals {
      save_own(tab, name)
      expect tab.texts(css(".field-error")) == [message]
      expect tab.value("Your name") == name and own_name(office.mia) == "Mia"
    }

    allowed: List<Text> = ["MIA", "MIA", " MIA ", "a".repeat(100)]
    for name in allowed {
      save_own(tab, name)
      expect tab.count(css(".field-error, .form-error")) == 0 and own_name(office.mia) == name
    }
  })
}

test "of two people who take a name at once, one is refused and keeps their own" {
  play(() => {
    office = Office()
    simulate(only: [], () => {
      replies = tasks.map_index(2, i => match i {
        0 => office.mia.post_call(Server.account.rename(Seen.of("Mia"), "Sam"))
        else => office.eli.post_call(Server.account.rename(Seen.of("Eli"), "sam"))
      })

      is_mias = replies[0].status() == 200
      expect replies.map(it => it.status()) == if is_mias { [200, 400] } else { [400, 200] }
      expect replies[if is_mias { 1 } else { 0 }].body.contains("There's already one called")
      expect office.names()[1..3] == if is_mias { ["Sam", "Eli"] } else { ["Mia", "sam"] }
    })
  })
}

test "what someone entered, set and announced earlier is shown under their new name" {
  play(() => {
    Notice { team, a, .. } = Notice()
    announce(team.eli, team.export, [team.free], march(15))
    (sentence, feature) =
      (team.admin.open_tab("/sentences/{a}"), team.admin.open_tab("/features/{team.export}"))
    rename_self(team.mia, "Mia Chen")
    rename_self(team.eli, "Elias")
    wait(5s)
    expect sentence.is_visible("About the Free plan. Entered by Mia Chen.")
    expect feature.texts(css(".byline")).map(it => Text(it.cut_text(" · ").0))
      == ["Set by Elias", "Announced by Elias", "Set by Elias", "Set by Elias"]
  })
}
