import calls { Edit, Seen }
import test_tabs { css }
import server/scenarios
import ./account { rename_self }
import ./browsing { pick_feature }
import ./features { FeatureDetails }
import ./main { play }
import ./people
import ./registers { AllAvailable, MixedStates, TwoPublished }
import ./sentences
import ./stages { set_stage }

with scenarios, test_tabs

test "a sentence's history shows a feature that was dropped from it" {
  play(() => {
    team = MixedStates().team
    id = team.publish("Export it.", team.paid, [team.export, team.sync])
    _ = team.write("Another.", team.free, [team.sync])
    team.reword(id, "Sync it.", team.paid, [team.sync])
    team.mark(id, :draft)
    tab = team.eli.open_tab("/sentences/{id}")
    expect tab.texts(css(".history p")) == [
      "mia took down “Sync it.”",
      "On Paid, relying on Sync.",
      "mia reworded a sentence as “Sync it.”",
      "On Paid, relying on Sync. Dropped Export.",
      "mia published “Export it.”",
      "On Paid, relying on Export, Sync.",
      "mia entered “Export it.”",
      "On Paid, relying on Export, Sync.",
    ]
  })
}

test "a feature's history has its changes of state and of name" {
  play(() => {
    team = MixedStates().team
    set_stage(team.eli, team.export, team.paid, :withdrawn, note: "It loses rows.")
    set_stage(team.eli, team.export, team.paid, :withdrawn)
    renaming = Edit.of(
      FeatureDetails { name: "Export", description: "" },
      FeatureDetails { name: "CSV", description: "" },
    )
    _ = team.admin.send(Server.features.update(team.export, renaming))
    expect team.mia.open_tab("/features/{team.export}").texts(css(".history p")) == [
      "Admin edited CSV",
      "It was called Export.",
      "eli changed the state of Export",
      "Paid: Available → Withdrawn. “It loses rows.”",
      "eli changed the state of Export",
      "Paid: Planned → Available.",
      "eli added Export",
    ]
  })
}

test "saving a plan or a feature unchanged succeeds, and adds nothing to the history" {
  play(() => {
    team = AllAvailable().team
    (plans, feature) = (team.admin.open_tab("/plans"), team.eli.open_tab("/features/{team.sync}"))
    plans.click("Edit Free")
    feature.click("Edit")

    // With no new name or price, it doesn't matter what's been published meanwhile.
    if each(false, true) { _ = team.publish("Search it.", team.free, [team.search]) }
    scenarios.wait(2s)
    entries = team.entries()
    for tab in [plans, feature] {
      tab.click("Save")
      expect not tab.is_visible("Save") and team.entries() == entries
    }

    feature.click("Edit")
    feature.type("What it does", "Keeps devices in step.")
    feature.click("Save")
    expect team.entries().size == entries.size + 1
    expect (team.entries()[0].action, team.entries()[0].subject) == ("edited", "Sync")
  })
}

test "removing a sentence's feature and choosing it again adds nothing to the history" {
  play(() => {
    AllAvailable { team, export_it, .. } = AllAvailable()
    entries = team.entries()
    tab = team.mia.open_tab("/sentences/{export_it}/reword")
    tab.click("Remove: Export")
    pick_feature(tab, "Export")
    tab.click("Save")
    expect tab.address() == "/sentences/{export_it}" and team.entries() == entries
  })
}

test "the history outlives what's deleted, and goes on over pages" {
  play(() => {
    team = MixedStates().team  // That makes ten entries.
    for number in 1..=11 {
      team.mia.send(
        Server.sentences.delete(team.write("{number}", team.free, [team.sync]), Seen.of(1))
      )
    }

    tab = team.mia.open_tab("/history")
    summaries = tab.texts(css(".summary"))
    expect summaries.size == 30 and summaries[0] == "mia deleted “11”"
    expect tab.count(css(".summary a")) == 8
    tab.click("Older changes")
    expect tab.texts(css(".summary")) == ["Admin added the plan Paid", "Admin added the plan Free"]
  })
}

test "an entry keeps the name that it was made under, and says who that is now" {
  play(() => {
    team = MixedStates().team
    id = team.write("In sync.", team.free, [team.sync])
    rename_self(team.mia, "Mia Chan")
    rename_self(team.mia, "Mia Chen")
    team.mark(id, :plain)
    rename_self(team.mia, "MIA CHEN")
    team.mark(id, :draft)
    scenarios.kill()
    scenarios.start([])
    expect team.eli.open_tab("/sentences/{id}").texts(css(".summary")) == [
      "MIA CHEN took down “In sync.”",
      "Mia Chen published “In sync.”",
      "mia (now MIA CHEN) entered “In sync.”",
    ]
  })
}

test "a present name is left out if it's just in capitals, but not for a space or a wide letter" {
  play(() => {
    team = TwoPublished().team
    (name, author) = each(("MIA", "Mia"), ("M ia", "Mia (now M ia)"), ("Ｍia", "Mia (now Ｍia)"))
    rename_self(team.mia, name)
    expect team.eli.open_tab("/history").texts(css(".summary"))[0]
      == "{author} published “Export it.”"
  })
}

test "nobody can make an entry pass for a colleague's by borrowing their name" {
  play(() => {
    team = MixedStates().team
    id = team.write("In sync.", team.free, [team.sync])
    rename_self(team.mia, "Mia Chen")
    rename_self(team.eli, "mia")
    set_stage(team.eli, team.sync, team.free, :withdrawn)
    expect team.entries()[..2].map(it => (it.author, it.author_now))
      == [("mia", none), ("mia", some("Mia Chen"))]

    rename_self(team.eli, "eli")
    rename_self(team.mia, "mia")
    expect team.admin.open_tab("/history").texts(css(".summary"))[..2]
      == ["mia (now eli) changed the state of Sync", "mia entered “In sync.”"]
    expect team.sentence(id).author == "mia"
  })
}

test "an invitation can't rename or remove the author of an entry, who's named once they've left" {
  play(() => {
    team = MixedStates().team
    id = team.write("In sync.", team.free, [team.sync])
    mia = team.admin.send(Server.people.list()).first_where(it => it.name == "mia")
      else panic("Mia is on the team")
    expect team.admin.send(Server.people.invite("eli", mia.email, :marketer)) fails e
      and e.kind is :invalid
    expect team.admin.send(Server.people.withdraw(mia.id)) fails e and e.kind is :invalid
    team.admin.send(Server.people.set_disabled(mia.id, true))
    expect team.admin.send(Server.people.invite("eli", mia.email, :marketer)) fails e
      and e.kind is :invalid
    expect team.admin.send(Server.history.page(id, "")).entries.map(it => it.author) == ["mia"]
  })
}
