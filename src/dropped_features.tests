// A published sentence keeps its features for as long as it keeps its words.
import test_tabs { css }
import server/scenarios
import ./main { play }
import ./registers { AllAvailable, TwoPublished }
import ./stages { set_stage }

with scenarios, test_tabs

fn refusal(names: Str) -> Text {
  "A published sentence can't drop {names} and keep its words. Change the words, or take the sentence down first."
}

test "dropping a withdrawn feature only clears a correction if the words change too" {
  play(() => {
    AllAvailable { team, export_it, .. } = AllAvailable()
    set_stage(team.eli, team.export, team.free, :withdrawn)
    entries = team.entries()
    tab = each(team.mia, team.admin).open_tab("/sentences/{export_it}/reword")
    tab.click("Remove: Export")
    for words in ["Export it.", "export  IT."] {
      tab.type("Sentence", words)
      tab.click("Save")
      expect team.to_correct() == [export_it] and team.entries() == entries
      expect tab.texts(css(".form-error")) == [refusal("Export")]
    }

    tab.type("Sentence", "Sync it.")
    tab.click("Save")
    expect team.sentence(export_it).publication is :plain and team.to_correct().is_empty()
    expect tab.texts(css(".history li:first-child .detail"))
      == ["On Free, relying on Sync. Dropped Export."]
  })
}

test "the same words can gain a feature or move to another plan, but only a draft can lose one" {
  play(() => {
    AllAvailable { team, export_it, .. } = AllAvailable()
    (export, search, sync) = (team.export, team.search, team.sync)
    expect team.reword(export_it, "Export it.", team.free, [search, sync]) fails e
      and e.message == refusal("Export")
    expect team.reword(export_it, "Export it.", team.paid, [sync]) fails e
      and e.message == refusal("Export")
    expect team.reword(export_it, "Export it.", team.free, [search]) fails e
      and e.message == refusal("Export and Sync")

    team.reword(export_it, "Export it.", team.free, [export, search, sync])
    team.reword(export_it, "Export it.", team.paid, [export, search, sync])
    expect team.entries()[0].detail == "On Paid, relying on Export, Search, Sync."
    team.mark(export_it, :draft)
    team.reword(export_it, "Export it.", team.paid, [search, sync])
    expect team.entries()[0].detail == "On Paid, relying on Search, Sync. Dropped Export."
  })
}

test "a dropped feature is named even if the sentence would still be unsupported without it" {
  play(() => {
    AllAvailable { team, export_it, .. } = AllAvailable()
    set_stage(team.eli, team.sync, team.free, :withdrawn)
    expect team.reword(export_it, "Export it.", team.free, [team.sync]) fails e
      and e.message == refusal("Export")
  })
}

test "capitals and spaces don't make new words, but a full-width letter does" {
  play(() => {
    team = TwoPublished().team
    id = team.publish("Send it.", team.free, [team.sync, team.export])
    expect team.reword(id, "SEND  IT .", team.free, [team.sync]) fails e
      and e.message == refusal("Export")
    team.reword(id, "Ｓend it.", team.free, [team.sync])
    expect team.entries()[0].detail == "On Free, relying on Sync. Dropped Export."
  })
}
