import test_tabs { BrowserTab, css }
import server/scenarios { becomes_true, kill, start }
import ./main { play }
import ./registers { MixedStates }
import ./stages { set_stage }

with scenarios, test_tabs

const all_clear = "There's nothing to correct. Every published sentence is supported."

fn to_correct(tab: BrowserTab) -> List<Text> { tab.texts(css(".overpromising .words")) }

test "a marketer is shown what a withdrawal has made untrue, and why, and works through it" {
  play(() => {
    team = MixedStates().team
    _ = team.publish("Apple", team.paid, [team.export, team.sync])
    _ = team.publish("Birch", team.free, [team.sync])
    _ = team.publish("Cedar", team.paid, [team.search], publication: :labeled)
    _ = team.write("Draft", team.paid, [team.export])
    tab = team.mia.open_tab("/")
    expect tab.count(css(".nav-count, .alert")) == 0

    set_stage(team.eli, team.export, team.paid, :withdrawn, note: "It loses rows.")
    set_stage(team.eli, team.sync, team.free, :trial)
    expect becomes_true(5s, () => tab.texts(css(".nav-count")) == ["2"])
    tab.click("Correct 2 published sentences")
    expect to_correct(tab) == ["Apple", "Birch"]
    expect tab.texts(css(".reliances a, .reliances .badge"))
      == ["Export", "Withdrawn", "Sync", "In trial"]
    expect tab.texts(css(".byline"))[0].ends_with("“It loses rows.”")

    tab.click("Take down: Apple")
    expect tab.texts(css(".nav-count")) == ["1"]
    tab.click("Add the label: Birch")
    expect tab.is_visible(all_clear) and tab.count(css(".nav-count")) == 0
  })
}

test "a sentence stays on the list through a restart, until it's reworded or comes true again" {
  play(() => {
    team = MixedStates().team
    apple = team.publish("Apple", team.paid, [team.export, team.sync])
    _ = team.publish("Birch", team.paid, [team.export, team.search], publication: :labeled)
    set_stage(team.eli, team.export, team.paid, :planned)
    kill()
    start([])
    tab = team.eli.open_tab("/corrections")
    expect to_correct(tab) == ["Apple", "Birch"] and tab.count(css("main button")) == 0

    team.reword(apple, "Just sync.", team.paid, [team.sync])
    expect becomes_true(5s, () => to_correct(tab) == ["Birch"])
    set_stage(team.admin, team.export, team.paid, :available)
    expect becomes_true(5s, () => tab.is_visible(all_clear))
  })
}

test "a label that's no longer needed is pointed out, but isn't counted as a correction" {
  play(() => {
    team = MixedStates().team
    id = team.publish("Find it.", team.paid, [team.search], publication: :labeled)
    expect team.mia.send(Server.corrections.list()).too_modest.is_empty()
    set_stage(team.eli, team.search, team.paid, :available)
    tab = team.mia.open_tab("/corrections")
    expect tab.is_visible(all_clear) and tab.count(css(".nav-count")) == 0
    tab.click("Remove the label: Find it.")
    expect team.sentence(id).publication is :plain and not tab.is_visible("Find it.")
  })
}
