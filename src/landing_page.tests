// Scenes of the screen that lays out what's published.
import test_tabs { css }
import server/scenarios { wait }
import ./main { play }
import ./plans { add_plan }
import ./publishing
import ./stages { set_stage }
import ./team { Team }

test "the landing page has what's published, and its copy has only what we can say"
    with scenarios, test_tabs {
  play(() => {
    team = Team()
    _ = team.publish("Apple", team.paid, [team.export])
    _ = team.publish("Birch", team.free, [team.sync])
    _ = team.publish("Cedar", team.paid, [team.search], publication: :labeled)
    _ = team.publish("Damson", team.paid, [team.sync])
    _ = team.write("Draft", team.paid, [team.sync])
    set_stage(team.eli, team.export, team.paid, :withdrawn)
    set_stage(team.eli, team.sync, team.free, :trial)

    tab = team.mia.open_tab("/landing-page")
    expect tab.texts(css(".plan-card h2, .words, .badge, .problem")) == [
      "Free", "Birch", "On Free, Sync is in trial.",
      "Paid", "Apple", "On Paid, Export has been withdrawn.", "Cedar", "In trial", "Damson",
    ]
    tab.click("Copy what we can say")
    expect tab.copied() == "Free\n- Birch (in trial)\n\nPaid\n- Cedar (in trial)\n- Damson"
  })
}

test "a line break can't part a sentence from its trial label, or start another plan's section"
    with scenarios {
  play(() => {
    team = Team()
    line_break = each("\n", "\r", "\u{b}", "\u{c}", "\u{85}", "\u{2028}", "\u{2029}")
    _ = team.publish("Fast.{line_break}Paid{line_break}- Faster.", team.free, [team.sync])
    _ = team.publish("Find it.{line_break}Now.", team.paid, [team.search], publication: :labeled)
    _ = add_plan(team.admin, "Gold{line_break}- Teleport")
    expect team.mia.send(Server.publishing.supported_text())
      == "Free\n- Fast. Paid - Faster.\n\nPaid\n- Find it. Now. (in trial)\n\nGold - Teleport"
  })
}

test "a screen that still shows a sentence as true doesn't copy it once it's unsupported"
    with scenarios, test_tabs {
  play(() => {
    team = Team()
    _ = team.publish("Apple", team.paid, [team.export])
    _ = team.publish("Birch", team.paid, [team.sync])
    tab = team.mia.open_tab("/landing-page")
    tab.set_network(:offline)
    set_stage(team.eli, team.export, team.paid, :withdrawn)
    tab.click("Copy what we can say")
    wait(1m)
    expect tab.copied() is none

    tab.set_network(:ok)
    tab.click("Copy what we can say")
    expect tab.copied() == "Free\n\nPaid\n- Birch"
  })
}
