// Scenes of the places where an announcement's date is shown.
import test_tabs { BrowserTab, css }
import server/scenarios { becomes_true, kill, start, wait }
import ./account { signed_in }
import ./announcements { announce_withdrawal, march }
import ./browsing { pick_feature }
import ./main { play }
import ./registers { AllAvailable }
import ./stages { set_stage }

with scenarios, test_tabs

const due = "To be withdrawn on 15 March 2027"
const export_due = "Export is to be withdrawn on 15 March 2027"

fn dates_on(tab: BrowserTab) -> List<Text> { tab.texts(css(".due-date")) }

test "the date is on the card, page and form of just the sentences that rely on it on that plan" {
  play(() => {
    AllAvailable { team, enterprise, export_it, sync_for_free, search_it, draft } = AllAvailable()
    elsewhere = team.write("Export at scale.", enterprise, [team.export])
    announce_withdrawal(
      team.eli,
      team.export,
      [team.free, team.paid],
      march(15),
      note: "Too costly to run.",
    )
    tab = team.mia.open_tab("/")
    expect tab.texts(css(".sentence-card .words, .due-date")) == [
      "Export at scale.", "Export anything.", export_due, "Search it.", "Sync for free.",
      "Export it.", export_due,
    ]

    for id in [export_it, sync_for_free, search_it, draft, elsewhere] {
      relies = id == export_it or id == draft
      tab.visit("/sentences/{id}")
      expect dates_on(tab) == if relies { [due] } else { [] }
      tab.click("Reword")
      expect dates_on(tab) == if relies { [export_due] } else { [] }
    }

    // It's still there once the sentence has to be corrected for another reason.
    set_stage(team.eli, team.sync, team.free, :withdrawn)
    tab.visit("/corrections")
    expect tab.texts(css(".reliances a, .due-date")) == ["Sync", "Export", due, "Sync"]
  })
}

test "a form's dates follow the plan and the features that are chosen" {
  play(() => {
    AllAvailable { team, .. } = AllAvailable()
    announce_withdrawal(team.eli, team.export, [team.free], march(15))
    tab = team.mia.open_tab("/sentences/new")
    tab.type("The plan that it describes", "Paid")
    pick_feature(tab, "Export")
    expect dates_on(tab) == []
    tab.type("The plan that it describes", "Free")
    expect dates_on(tab) == [export_due]
  })
}

test "the date is beside the feature's state, on just its plans" {
  play(() => {
    AllAvailable { team, .. } = AllAvailable()
    announce_withdrawal(team.eli, team.export, [team.paid], march(15), note: "Too costly to run.")
    tab = team.eli.open_tab("/features")
    expect tab.texts(css("td .badge, td .due-date"))[..4]
      == ["Available", "Available", due, "Available"]
    tab.click("Export")
    expect tab.texts(css(".on-plan h3, .on-plan .due-date")) == ["Free", "Paid", due, "Enterprise"]
    byline = tab.texts(css(".announcement .byline"))[0]
    expect byline.starts_with("Announced by eli") and byline.ends_with("“Too costly to run.”")
    tab.click("Withdraw…")
    expect tab.texts(css("dialog .due-date")) == [due]
  })
}

test "it's overdue from the server's next day, even on a screen that's left open" {
  play(() => {
    AllAvailable { team, .. } = AllAvailable()
    announce_withdrawal(team.eli, team.export, [team.free], march(15))
    wait(time_until_midnight(15) - 30m)
    tab = signed_in("mia").open_tab("/features")
    wait(25m)
    expect dates_on(tab) == [due]
    if each(false, true) {
      kill()
      start([])
    }

    wait(5m)
    expect becomes_true(10s, () => dates_on(tab) == ["{due} (overdue)"])
  })
}

// Returns how long it is until that day of March ends, in UTC.
fn time_until_midnight(day: Int) -> Duration { march(day + 1).start_of_day() - Clock.now() }
