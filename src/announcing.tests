// Scenes of an engineer's screens for announcing a withdrawal and calling it off.
import test_tabs { BrowserTab, css }
import server/scenarios { wait }
import ./announcements { announce_withdrawal, dates_of, march }
import ./browsing { press_and_reconnect }
import ./main { play }
import ./registers { AllAvailable }

with scenarios, test_tabs

const date_field = "Date of the withdrawal"
const note_field = "A note for the marketers (optional)"

fn at_stake(tab: BrowserTab) -> List<Text> { tab.texts(css(".at-stake .words")) }

test "an engineer sees what's published on the plans that they tick, and then announces" {
  play(() => {
    AllAvailable { team, enterprise, .. } = AllAvailable()
    _ = team.publish("Export at scale.", enterprise, [team.export])
    tab = team.eli.open_tab("/features/{team.export}")
    tab.click("Announce a withdrawal…")
    expect at_stake(tab) == ["Export it.", "Export at scale."]
    tab.type(date_field, "2027-02-28")
    tab.type(note_field, "Too costly to run.")
    tab.click("On Enterprise")
    expect at_stake(tab) == ["Export it."]
    tab.click("Announce it")
    expect tab.is_visible("Choose today, 1 March 2027, or a later date.")

    tab.type(date_field, "2027-03-15")
    tab.click("Announce it")
    expect tab.count(css("dialog")) == 0
    expect team.latest_entry()
      == "eli announced the withdrawal of Export. Free: 15 March 2027. Paid: 15 March 2027. “Too costly to run.”"
    expect team.mia.open_tab("/features/{team.export}").count(css("main button")) == 0
  })
}

test "a sentence that's published meanwhile stops the first press, heard of or not" {
  play(() => {
    AllAvailable { team, draft, .. } = AllAvailable()
    tab = team.eli.open_tab("/features/{team.export}")
    tab.click("Announce a withdrawal…")
    for plan in ["On Paid", "On Enterprise"] { tab.click(plan) }
    tab.type(date_field, "2027-03-01")
    is_deaf = each(false, true)
    if is_deaf { tab.set_network(:offline) }
    team.mark(draft, :plain)
    wait(2s)
    expect at_stake(tab).size == if is_deaf { 1 } else { 2 }

    press_and_reconnect(tab, "Announce it")
    expect dates_of(team.mia, team.export) == [none, none, none]
    expect at_stake(tab) == ["Export it.", "Export anything."]
    tab.click("Announce it")
    expect tab.texts(css(".due-date")) == ["To be withdrawn on 1 March 2027"]
  })
}

test "moving a date keeps the note, and shows a colleague's announcement before replacing it" {
  play(() => {
    AllAvailable { team, .. } = AllAvailable()
    announce_withdrawal(team.eli, team.search, [team.free, team.paid], march(10), note: "Slow.")
    tab = team.eli.open_tab("/features/{team.search}")
    tab.click("Move the date on Paid")
    tab.type(date_field, "2027-03-20")
    tab.set_network(:offline)
    announce_withdrawal(team.admin, team.search, [team.paid], march(12))
    press_and_reconnect(tab, "Announce it")
    expect tab.texts(css(".replaced .due-date")) == ["To be withdrawn on 12 March 2027"]
    tab.click("Announce it")
    expect team.latest_entry()
      == "eli changed the announced withdrawal of Search. Paid: 12 March 2027 → 20 March 2027. “Slow.”"

    tab.click("Call off on Free")
    tab.click("Call it off")
    expect dates_of(team.mia, team.search) == [none, march(20), none]
  })
}

test "the button under an announcement's says that it changes the state" {
  play(() => {
    AllAvailable { team, .. } = AllAvailable()
    announce_withdrawal(team.eli, team.export, [team.free], march(15))
    tab = team.eli.open_tab("/features/{team.export}")
    expect tab.texts(css(".on-plan button"))[..3]
      == ["Move the date…", "Call off", "Change the state…"]
    tab.click("Change the state on Free")
    expect tab.is_visible("Change the state of Export")
  })
}
