// Scenes of the first screen.
import test_tabs { BrowserTab, css }
import server/scenarios { becomes_true, wait }
import ./main { play }
import ./registers { AllAvailable, MixedStates }
import ./stages { set_stage }
import ./team { Team }

with scenarios, test_tabs

// Returns the sentences that are true, that need a label, and that are unsupported.
fn columns(tab: BrowserTab) -> List<Text> {
  selectors = [
    css(".column-holds .words"),
    css(".column-needs_label .words"),
    css(".column-unsupported .words"),
  ]
  selectors.map(selector => tab.texts(selector).join(" "))
}

fn busy_team() -> Team {
  team = MixedStates().team
  _ = team.publish("Apple", team.paid, [team.sync, team.export])
  _ = team.write("Birch", team.free, [team.sync, team.export])
  _ = team.publish("Cedar", team.paid, [team.sync, team.search], publication: :labeled)
  _ = team.write("Damson", team.free, [team.sync])
  _ = team.write("Elm", team.free, [team.search])
  _ = team.write("Fir", team.paid, [team.export])
  team
}

test "the board sorts the sentences, counts them, and says what holds each back" {
  play(() => {
    tab = busy_team().mia.open_tab("/")
    expect columns(tab) == ["Fir Damson Apple", "Cedar", "Elm Birch"]
    expect tab.texts(css(".count")) == ["3", "1", "2"]
    expect tab.texts(css(".plan-tag")) == ["Paid", "Free", "Paid", "Paid", "Free", "Free"]
    expect tab.texts(css(".publication"))
      == ["Draft", "Draft", "Published", "Published with a trial label", "Draft", "Draft"]
    expect tab.texts(css(".reason")) == [
      "On Paid, Search is in trial.",
      "On Free, Search has been withdrawn.",
      "On Free, Export is only planned.",
    ]
    expect tab.texts(css(".column-unsupported .chips .badge"))
      == ["Search (Withdrawn)", "Export (Planned)", "Sync (Available)"]
    expect tab.count(css(".column-unsupported button")) == 0
  })
}

test "the board is narrowed by plan, by publication and by words" {
  play(() => {
    tab = busy_team().mia.open_tab("/")
    tab.click("Published")
    expect columns(tab) == ["Apple", "Cedar", ""]
    tab.click("Drafts")
    expect columns(tab) == ["Fir Damson", "", "Elm Birch"]
    tab.type("Search", "export")
    expect columns(tab) == ["Fir", "", "Birch"]
    tab.type("Plan", "Free")
    expect columns(tab) == ["", "", "Birch"]
  })
}

test "an engineer's board has no buttons, and follows a change of state" {
  play(() => {
    team = busy_team()
    tab = team.eli.open_tab("/")
    expect tab.count(css(".board button")) == 0
    set_stage(team.admin, team.export, team.paid, :trial)
    expect becomes_true(5s, () => columns(tab) == ["Damson", "Apple Fir Cedar", "Elm Birch"])
  })
}

test "a sentence is published once, whatever the network does" {
  play(() => {
    team = MixedStates().team
    id = team.write("Find it.", team.paid, [team.search])
    tab = team.mia.open_tab("/")
    tab.set_network(each(:ok, :lost_request(1), :lost_reply(1)))
    tab.click("Publish with a label: Find it.")
    wait(45s)
    expect tab.texts(css(".publication")) == ["Published with a trial label"]
    expect team.sentence(id).revision == 2
  })
}

test "a screen that still shows a sentence as true can't publish it once it's unsupported" {
  play(() => {
    team = MixedStates().team
    id = team.write("Export it all.", team.paid, [team.export])
    tab = team.mia.open_tab("/")

    // Mia presses first, on a slow connection, and Eli's withdrawal overtakes her request.
    tab.set_network(:late_request(2s))
    tab.click("Mark published: Export it all.")
    set_stage(team.eli, team.export, team.paid, :withdrawn)
    expect becomes_true(
      10s,
      () => tab.is_visible("That can't be published. On Paid, Export has been withdrawn."),
    )
    expect team.sentence(id).publication is :draft
  })
}

test "on a phone, each verdict's sentences are reached without scrolling past the others" {
  play(() => {
    AllAvailable { team, .. } = AllAvailable()
    set_stage(team.eli, team.search, team.paid, :withdrawn)
    tab = team.mia.open_tab("/")
    expect not tab.is_visible("Unsupported (1)")

    tab.resize(390, 844)
    expect columns(tab) == ["Export anything. Sync for free. Export it.", "", ""]
    expect tab.texts(css("[role=tab]"))
      == ["True (3)", "Needs a trial label (0)", "Unsupported (1)"]
    expect not tab.overflows_horizontally(css("html"))
    expect not tab.overflows_horizontally(css("[role=tablist]"))
    tab.click("Unsupported (1)")
    expect columns(tab) == ["", "", "Search it."]
    expect tab.bounding_box("Search it.").y < 750.0

    // The choice outlasts a look at the sentence.
    tab.click("Search it.")
    tab.back()
    expect columns(tab) == ["", "", "Search it."]
    tab.resize(844, 390)
    expect columns(tab) == ["", "", "Search it."]
  })
}
