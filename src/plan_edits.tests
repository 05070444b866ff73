// An admin sees what's published on a plan before they change its name or its price.
import calls { Edit, Seen }
import test_tabs { BrowserTab, css }
import server/scenarios
import ./main { play }
import ./plans { PlanDetails, plan_names }
import ./registers { AllAvailable }
import ./sentences

with scenarios, test_tabs

fn shown(tab: BrowserTab) -> List<Text> { tab.texts(css("dialog .words")) }

test "an admin who changes a price sees what's published on that plan, and the history has both" {
  play(() => {
    AllAvailable { team, .. } = AllAvailable()
    _ = team.write("A draft.", team.free, [team.sync])
    _ = team.publish("Another plan.", team.paid, [team.sync])
    tab = team.admin.open_tab("/plans")
    tab.click("Edit Free")
    tab.type("Price", "$5")
    expect shown(tab) == ["Export it.", "Sync for free."]
    tab.click("Save")
    expect team.entries()[0].detail == "It had a price of “$0”, and now has a price of “$5”."
    expect team.mia.send(Server.sentences.list()).all(it => it.verdict is :holds)
    expect team.to_correct().is_empty()
  })
}

test "a plan with nothing published takes one press, and the history says when there's no price" {
  play(() => {
    AllAvailable { team, .. } = AllAvailable()
    tab = team.admin.open_tab("/plans")
    tab.click("Edit Enterprise")
    expect tab.is_focused("Name") and shown(tab).is_empty()
    tab.type("Price", "$90")
    tab.click("Save")
    expect team.entries()[0].detail == "It had no price, and now has a price of “$90”."

    tab.click("Edit Enterprise")
    tab.type("Name", "Custom")
    tab.type("Price", each("", " "))
    tab.click("Save")
    expect team.entries()[0].detail
      == "It was called Enterprise. It had a price of “$90”, and now has no price."
  })
}

test "a sentence that's published during a renaming stops the first save, and the typing stays" {
  play(() => {
    AllAvailable { team, .. } = AllAvailable()
    tab = team.admin.open_tab("/plans")
    tab.click("Edit Free")
    tab.type("Name", "Starter")
    expect shown(tab) == ["Export it.", "Sync for free."]

    is_hearing = each(false, true)
    if not is_hearing { tab.set_network(:offline) }
    _ = team.publish("Search it.", team.free, [team.search])
    scenarios.wait(2s)
    expect shown(tab).has("Search it.") == is_hearing
    tab.click("Save")
    tab.set_network(:ok)  // The page then sends the save again, with the list that it showed.
    scenarios.wait(10s)
    expect plan_names(team.mia)[0] == "Free"
    expect tab.has_text(
      css(".form-error"),
      if is_hearing { "has changed since" } else { "what's published on this plan" },
    )
    expect shown(tab) == ["Export it.", "Sync for free.", "Search it."]
    expect tab.value("Name") == "Starter"

    tab.click("Save")
    expect plan_names(team.mia)[0] == "Starter"
      and team.entries()[0].detail == "It was called Free."
  })
}

// What a marketer does between an admin's reading the list and saving.
table Meanwhile     | changes_list: Bool {
  publish           | true
  take_down         | true
  reword            | true
  move_away         | true
  move_here         | true
  swap              | true
  label             | false
  add_feature       | false
  write_draft       | false
  publish_elsewhere | false
}

fn act(register: AllAvailable, meanwhile: Meanwhile, elsewhere: Str) {
  AllAvailable { team, sync_for_free, .. } = register
  match meanwhile {
    :publish => _ = team.publish("Search it.", team.free, [team.search])
    :take_down => team.mark(sync_for_free, :draft)
    :reword => team.reword(sync_for_free, "Sync for FREE.", team.free, [team.sync])
    :move_away => team.reword(sync_for_free, "Sync for free.", team.paid, [team.sync])
    :move_here => team.reword(elsewhere, "Elsewhere.", team.free, [team.sync])
    :swap => {
      team.mark(sync_for_free, :draft)
      _ = team.publish("Sync for free.", team.free, [team.sync])
    }
    :label => team.mark(sync_for_free, :labeled)
    :add_feature =>
      team.reword(sync_for_free, "Sync for free.", team.free, [team.sync, team.search])
    :write_draft => _ = team.write("A draft.", team.free, [team.sync])
    :publish_elsewhere => _ = team.publish("Search it.", team.paid, [team.search])
  }
}

test "the server refuses a new name or price just if the sentences or their words have changed" {
  set_time_limit(2m)
  play(() => {
    register = AllAvailable()
    team = register.team
    elsewhere = team.publish("Elsewhere.", team.paid, [team.sync])
    seen = Seen.of(team.admin.send(Server.plans.published(team.free)))
    meanwhile = each(Meanwhile.all)
    act(register, meanwhile, elsewhere)

    was = PlanDetails { name: "Free", price: "$0" }
    typed = each(PlanDetails { ..was, name: "Starter" }, PlanDetails { ..was, price: "$5" })
    saving = Server.plans.update(team.free, seen, Edit.of(was, typed))
    expect (team.admin.send(saving) fails e and e.code == "changed_elsewhere")
      == meanwhile.changes_list
    expect team.admin.send(Server.plans.list())[0].details
      == if meanwhile.changes_list { was } else { typed }
  })
}

test "an outage while a plan is being edited loses neither the list nor the typing" {
  play(() => {
    tab = AllAvailable().team.admin.open_tab("/plans")
    tab.click("Edit Free")
    tab.type("Price", "$5")
    tab.set_network(:offline)
    tab.click("Save")
    scenarios.wait(2m)
    expect tab.value("Price") == "$5" and shown(tab) == ["Export it.", "Sync for free."]
  })
}

test "a plan can't be saved until its sentences have been fetched" {
  play(() => {
    tab = AllAvailable().team.admin.open_tab("/plans")
    tab.set_network(:offline)
    tab.click("Edit Free")
    scenarios.wait(1m)
    expect tab.is_visible("The server can't be reached. Please try again.")
      and not tab.is_visible("Save")
  })
}
