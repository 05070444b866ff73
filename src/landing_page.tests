// Scenes of the screen that lays out what's published.
import test_tabs { css }
import server/scenarios { wait }
import ../site/src/copier { Copier }
import ./main { play }
import ./plans { add_plan }
import ./publishing
import ./registers { AllAvailable, MixedStates }
import ./stages { set_stage }

test "the landing page has what's published, and its copy has only what we can say"
    with scenarios, test_tabs {
  play(() => {
    team = MixedStates().team
    _ = team.publish("Apple", team.paid, [team.export])
    _ = team.publish("Birch", team.free, [team.sync])
    _ = team.publish("Cedar", team.paid, [team.search], publication: :labeled)
    _ = team.publish("Damson", team.paid, [team.sync])
    _ = team.write("Draft", team.paid, [team.sync])
    set_stage(team.eli, team.export, team.paid, :withdrawn)
    set_stage(team.eli, team.sync, team.free, :trial)

    tab = team.mia.open_tab("/landing-page")
    expect tab.texts(css(".plan-card h2, .words, .badge, .problem")) == [
      "Free", "Birch", "On Free, Sync is in trial.",
      "Paid", "Apple", "On Paid, Export has been withdrawn.", "Cedar", "In trial", "Damson",
    ]
    tab.click("Copy what we can say")
    expect tab.copied() == "Free\n- Birch (in trial)\n\nPaid\n- Cedar (in trial)\n- Damson"
  })
}

test "a line break can't part a sentence from its trial label, or start another plan's section"
    with scenarios {
  play(() => {
    team = MixedStates().team
    line_break = each("\n", "\r", "\u{b}", "\u{c}", "\u{85}", "\u{2028}", "\u{2029}")
    _ = team.publish("Fast.{line_break}Paid{line_break}- Faster.", team.free, [team.sync])
    _ = team.publish("Find it.{line_break}Now.", team.paid, [team.search], publication: :labeled)
    gold = add_plan(team.admin, "Gold{line_break}- Teleport")
    set_stage(team.eli, team.sync, gold, :available)
    _ = team.publish("In sync.", gold, [team.sync])
    expect team.mia.send(Server.publishing.supported_text())
      == "Free\n- Fast. Paid - Faster.\n\nPaid\n- Find it. Now. (in trial)\n\nGold - Teleport\n- In sync."
  })
}

test "a screen that still shows a sentence as true doesn't copy it once it's unsupported"
    with scenarios, test_tabs {
  play(() => {
    team = MixedStates().team
    _ = team.publish("Apple", team.paid, [team.export])
    _ = team.publish("Birch", team.paid, [team.sync])
    tab = team.mia.open_tab("/landing-page")
    tab.set_network(:offline)
    set_stage(team.eli, team.export, team.paid, :withdrawn)
    tab.click("Copy what we can say")
    wait(1m)
    expect tab.copied() is none

    tab.set_network(:ok)
    tab.click("Copy what we can say")
    expect tab.copied() == "Paid\n- Birch"
  })
}

const nothing_to_say = "There's nothing we can say yet."
const copied_notice = "Copied, with trial labels, and without anything unsupported."

test "the copy leaves out each plan with nothing under it, though the screen shows them all"
    with scenarios, test_tabs {
  play(() => {
    AllAvailable { team, enterprise, search_it, .. } = AllAvailable()
    team.mark(search_it, :draft)
    tab = team.mia.open_tab("/landing-page")
    tab.click("Copy what we can say")
    expect tab.copied() == "Free\n- Export it.\n- Sync for free." and tab.is_visible(copied_notice)

    _ = team.publish("Search it.", enterprise, [team.search])
    tab.click("Copy what we can say")
    expect tab.copied() == "Free\n- Export it.\n- Sync for free.\n\nEnterprise\n- Search it."

    set_stage(team.eli, team.sync, team.free, :withdrawn)
    tab.click("Copy what we can say")
    expect tab.copied() == "Enterprise\n- Search it." and not tab.is_visible(nothing_to_say)

    set_stage(team.eli, team.search, enterprise, :withdrawn)
    wait(1m)  // The earlier notices go.
    tab.set_clipboard("Something else")
    tab.click("Copy what we can say")
    expect tab.copied() == "Something else"
    expect tab.is_visible(nothing_to_say) and not tab.is_visible(copied_notice)
    expect tab.texts(css(".plan-card h2")) == ["Free", "Paid", "Enterprise"]
  })
}

type RefusingCopier {}

RefusingCopier is Copier {
  fn write(self, _text: Str) -> Copier.write { :refused }
}

test "if the browser won't copy the text, it's shown to be copied by hand"
    with scenarios, test_tabs, Copier = RefusingCopier {} {
  play(() => {
    tab = AllAvailable().team.mia.open_tab("/landing-page")
    tab.click("Copy what we can say")
    expect tab.is_visible("Copy the text") and not tab.is_visible(copied_notice)
    expect tab.value(css("dialog textarea"))
      == "Free\n- Export it.\n- Sync for free.\n\nPaid\n- Search it."
    tab.click("Done")
    expect not tab.is_visible("Copy the text")
  })
}
