// Scenes of the screens for one sentence.
import test_tabs { css }
import server/scenarios
import ./main { play }
import ./team { Team }
import ./sentences

with scenarios, test_tabs

test "a sentence's screen has its answer, its features, and its verdict on each plan" {
  play(() => {
    team = Team()
    _ = team.write("Export it all.", team.free, [team.sync, team.export])
    tab = team.mia.open_tab("/")
    tab.click("Export it all.")
    expect tab.is_visible("About the Free plan. Entered by mia.")
    expect tab.texts(css(".answer strong, .answer p")) == ["No", "On Free, Export is only planned."]
    expect tab.texts(css(".reliances a, .reliances .badge"))
      == ["Export", "Planned", "Sync", "Available"]
    expect tab.texts(css(".by-plan li > *")) == ["Free", "Unsupported", "Paid", "True"]

    tab.click("Delete")
    tab.click("Delete it")
    expect tab.address() == "/" and team.mia.send(Server.sentences.list()).is_empty()
  })
}

test "an engineer can read a sentence's screen, but has nothing to press" {
  play(() => {
    team = Team()
    tab = team.eli.open_tab("/sentences/{team.write("In sync.", team.free, [team.sync])}")
    expect tab.is_visible("Yes") and tab.count(css("main button, main .button")) == 0
  })
}

test "a feature's screen lists the sentences that rely on it" {
  play(() => {
    team = Team()
    _ = team.write("Apple", team.free, [team.sync, team.export])
    _ = team.write("Birch", team.free, [team.sync])
    _ = team.publish("Cedar", team.paid, [team.export])
    tab = team.eli.open_tab("/features/{team.export}")
    expect tab.texts(css(".relying .words, .relying .badge"))
      == ["Cedar", "True", "Apple", "Unsupported"]
  })
}
