// An admin sees what's published on a plan before they change its name or its price.
import test_tabs { BrowserTab, css }
import server/scenarios
import ./launch { Launch }
import ./main { play }
import ./team { Team }
import ./plans
import ./sentences

with scenarios, test_tabs

fn shown(tab: BrowserTab) -> List<Text> { tab.texts(css("dialog .words")) }

fn plan_names(team: Team) -> List<Text> {
  team.mia.send(Server.plans.list()).map(plan => Text(plan.details.name))
}

test "an admin who changes a price sees what's published on that plan, and the history has both" {
  play(() => {
    Launch { team, .. } = Launch()
    _ = team.write("A draft.", team.free, [team.sync])
    _ = team.publish("Another plan.", team.paid, [team.sync])
    tab = team.admin.open_tab("/plans")
    tab.click("Edit Free")
    tab.type("Price", "$5")
    expect shown(tab) == ["Export it.", "Sync for free."]
    tab.click("Save")
    expect team.entries()[0].detail == "It had a price of “$0”, and now has a price of “$5”."
    expect team.mia.send(Server.sentences.list()).all(it => it.verdict is :holds)
    expect team.to_correct().is_empty()
  })
}

test "a plan with nothing published takes one press, and the history says when there's no price" {
  play(() => {
    Launch { team, .. } = Launch()
    tab = team.admin.open_tab("/plans")
    tab.click("Edit Enterprise")
    expect tab.is_focused("Name") and shown(tab).is_empty()
    tab.type("Price", "$90")
    tab.click("Save")
    expect team.entries()[0].detail == "It had no price, and now has a price of “$90”."

    tab.click("Edit Enterprise")
    tab.type("Name", "Custom")
    tab.type("Price", each("", " "))
    tab.click("Save")
    expect team.entries()[0].detail
      == "It was called Enterprise. It had a price of “$90”, and now has no price."
  })
}

test "a sentence that's published during a renaming stops the first save, and the typing stays" {
  play(() => {
    Launch { team, .. } = Launch()
    tab = team.admin.open_tab("/plans")
    tab.click("Edit Free")
    tab.type("Name", "Starter")
    expect shown(tab) == ["Export it.", "Sync for free."]

    is_hearing = each(false, true)
    if not is_hearing { tab.set_network(:hold_streams) }
    _ = team.publish("Search it.", team.free, [team.search])
    scenarios.wait(2s)
    expect shown(tab).has("Search it.") == is_hearing
    tab.click("Save")
    expect plan_names(team)[0] == "Free" and tab.count(css(".form-error")) == 1
    expect shown(tab) == ["Export it.", "Sync for free.", "Search it."]
    expect tab.value("Name") == "Starter"

    tab.click("Save")
    expect plan_names(team)[0] == "Starter" and team.entries()[0].detail == "It was called Free."
  })
}
