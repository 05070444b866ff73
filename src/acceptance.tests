import test_tabs { BrowserTab, css }
import server/scenarios { wait }
import ./announcements { announce_withdrawal, call_off_withdrawal, march }
import ./browsing { pick_feature, press_and_reconnect }
import ./main { play }
import ./registers { AllAvailable }
import ./stages { set_stage }

with scenarios, test_tabs

fn is_asked(tab: BrowserTab, detail: Str) -> Bool { tab.texts(css("dialog.confirm p")) == [detail] }

fn export_leaves(plan: Str, day: Int) -> Text {
  "Export is to be withdrawn from {plan} on {day} March 2027."
}

test "a marketer is shown the date before publishing, and again if it moves, heard of or not" {
  play(() => {
    AllAvailable { team, export_it, draft, .. } = AllAvailable()
    (tab, is_deaf) = (team.mia.open_tab("/"), each(false, true))
    if is_deaf { tab.set_network(:offline) }
    announce_withdrawal(team.eli, team.export, [team.free], march(15))
    wait(2s)
    press_and_reconnect(tab, "Mark published: Export anything.")
    expect team.sentence(draft).publication is :draft and is_asked(tab, export_leaves("Free", 15))

    if is_deaf { tab.set_network(:offline) }
    announce_withdrawal(team.eli, team.export, [team.free], march(8))
    wait(2s)
    press_and_reconnect(tab, "Publish anyway")
    expect team.sentence(draft).publication is :draft and is_asked(tab, export_leaves("Free", 8))

    // A new note doesn't count.
    announce_withdrawal(team.eli, team.export, [team.free], march(8), note: "Sorry.")
    tab.click("Publish anyway")
    expect team.latest_entry()
      == "mia published “Export anything.”. On Free, relying on Export. Accepted that Export is to be withdrawn on 8 March 2027."
    expect team.to_correct_soon() == [export_it, draft]
      and tab.count(css("dialog, [role=alert] *")) == 0
  })
}

test "declining leaves a draft, and a withdrawal that's called off meanwhile is pointed out" {
  play(() => {
    AllAvailable { team, draft, .. } = AllAvailable()
    announce_withdrawal(team.eli, team.export, [team.free], march(15))
    tab = team.mia.open_tab("/sentences/{draft}")
    tab.click("Mark published: Export anything.")
    tab.click("Cancel")
    expect team.sentence(draft).publication is :draft

    tab.click("Mark published: Export anything.")
    call_off_withdrawal(team.eli, team.export, team.free)
    tab.click("Publish anyway")
    expect is_asked(tab, "The withdrawal is no longer announced.")
    tab.click("Publish anyway")
    expect team.latest_entry() == "mia published “Export anything.”. On Free, relying on Export."
  })
}

fn warnings_in_form(tab: BrowserTab) -> List<Text> {
  tab.texts(css("form .alert")).map(it => it.replace("This isn't saved yet. ", ""))
}

test "a rewording asks about each new announcement, and keeps what was typed" {
  play(() => {
    AllAvailable { team, search_it, .. } = AllAvailable()
    announce_withdrawal(team.eli, team.export, [team.free, team.paid], march(15))
    announce_withdrawal(team.eli, team.search, [team.free], march(20))
    tab = team.mia.open_tab("/sentences/{search_it}/reword")
    tab.type("Sentence", "Search and export.")
    pick_feature(tab, "Export")
    tab.click("Save")
    expect warnings_in_form(tab) == [export_leaves("Paid", 15)]
    expect team.sentence(search_it).wording.text == "Search it."

    tab.type("The plan that it describes", "Free")
    expect warnings_in_form(tab) == []
    tab.click("Save")
    if each(false, true) { tab.set_network(:offline) }
    announce_withdrawal(team.eli, team.export, [team.free], march(8))
    wait(2s)
    press_and_reconnect(tab, "Save anyway")
    expect warnings_in_form(tab)
      == ["Search is to be withdrawn from Free on 20 March 2027. {export_leaves("Free", 8)}"]
    expect tab.value("Sentence") == "Search and export."
    tab.click("Save anyway")
    expect tab.address() == "/sentences/{search_it}" and not tab.screen().contains("You had typed")
    expect team.latest_entry()
      == "mia reworded a sentence as “Search and export.”. On Free, relying on Search, Export. Accepted that Search is to be withdrawn on 20 March 2027. Accepted that Export is to be withdrawn on 8 March 2027."
  })
}

test "a rewording's question is dropped if a colleague takes the sentence down" {
  play(() => {
    AllAvailable { team, search_it, .. } = AllAvailable()
    announce_withdrawal(team.eli, team.export, [team.paid], march(15))
    tab = team.admin.open_tab("/sentences/{search_it}/reword")
    pick_feature(tab, "Export")
    tab.click("Save")
    tab.set_network(:offline)
    team.mark(search_it, :draft)
    press_and_reconnect(tab, "Save anyway")
    expect warnings_in_form(tab) == [] and team.sentence(search_it).features.size == 1
    tab.click("Save")
    expect team.latest_entry()
      == "Admin reworded a sentence as “Search it.”. On Paid, relying on Search, Export."
  })
}

test "only a new feature or plan takes the extra step" {
  play(() => {
    AllAvailable { team, enterprise, export_it, sync_for_free, search_it, draft } = AllAvailable()
    announce_withdrawal(team.eli, team.export, [team.free, team.paid], march(15))
    team.reword(export_it, "Export it all.", team.free, [team.export, team.sync])
    team.reword(sync_for_free, "Sync for free.", enterprise, [team.sync, team.export])
    team.reword(draft, "Export anything.", team.paid, [team.export])

    accepted: List<Withdrawal> = [Withdrawal { feature_id: team.export, date: march(15) }]
    for (id, plan_id) in [
      (sync_for_free, team.free),
      (search_it, team.paid),
      (export_it, team.paid),
    ] {
      was = team.sentence(id).wording
      feature_ids = was.feature_ids.filter(it => it != team.export) + [team.export]
      expect team.reword(id, was.text, plan_id, feature_ids) fails e
        and e.code == withdrawal.unaccepted
      team.reword(id, was.text, plan_id, feature_ids, accepted: accepted)
    }

    expect team.reword(export_it, "Export it all.", team.paid, [team.sync]) fails e
      and e.message.starts_with("A published sentence can't drop Export")
    team.reword(export_it, "Sync it all.", team.paid, [team.sync])
    expect team.to_correct_soon() == [sync_for_free, search_it]
  })
}

test "confirming overrides no other refusal, and nobody is asked before one" {
  play(() => {
    AllAvailable { team, sync_for_free, draft, .. } = AllAvailable()
    announce_withdrawal(team.eli, team.export, [team.free], march(15))
    set_stage(team.eli, team.export, team.free, :trial)
    shown: List<Withdrawal> = [Withdrawal { feature_id: team.export, date: march(15) }]
    for accepted in [shown, []] {
      expect team.mark(draft, :plain, accepted: accepted) fails e
        and e.message.starts_with("That can't be published without a trial label.")
      expect team.reword(
        sync_for_free,
        "Sync for free.",
        team.free,
        [team.export],
        accepted: accepted,
      ) fails e and e.message.starts_with("A published sentence can't drop Sync")
    }

    expect team.mark(draft, :labeled) fails e and e.code == withdrawal.unaccepted
    team.mark(draft, :labeled, accepted: shown)
  })
}

test "a colleague's rewording isn't published by a confirmation that was meant for the old words" {
  play(() => {
    AllAvailable { team, draft, .. } = AllAvailable()
    announce_withdrawal(team.eli, team.export, [team.free], march(15))
    tab = team.admin.open_tab("/")
    tab.click("Mark published: Export anything.")
    team.reword(draft, "Export forever.", team.free, [team.export])
    wait(2s)
    tab.click("Publish anyway")
    expect team.sentence(draft).publication is :draft and tab.count(css("dialog")) == 0
  })
}
