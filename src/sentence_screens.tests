// Scenes of the screens for one sentence.
import calls { Seen }
import test_tabs { css }
import server/scenarios { wait }
import ./browsing { pick_feature }
import ./features
import ./main { play }
import ./registers { AllAvailable, MixedStates }
import ./team { Team }
import ./sentences

with scenarios, test_tabs

test "a sentence's screen has its answer, its features, and its verdict on each plan" {
  play(() => {
    team = MixedStates().team
    _ = team.write("Export it all.", team.free, [team.sync, team.export])
    tab = team.mia.open_tab("/")
    tab.click("Export it all.")
    expect tab.is_visible("About the Free plan. Entered by mia.")
    expect tab.texts(css(".answer strong, .answer p")) == ["No", "On Free, Export is only planned."]
    expect tab.texts(css(".reliances a, .reliances .badge"))
      == ["Export", "Planned", "Sync", "Available"]
    expect tab.texts(css(".by-plan li > *")) == ["Free", "Unsupported", "Paid", "True"]

    tab.click("Delete")
    tab.click("Delete it")
    expect tab.address() == "/" and team.mia.send(Server.sentences.list()).is_empty()
  })
}

test "an engineer can read a sentence's screen, but has nothing to press" {
  play(() => {
    team = MixedStates().team
    tab = team.eli.open_tab("/sentences/{team.write("In sync.", team.free, [team.sync])}")
    expect tab.is_visible("Yes") and tab.count(css("main button, main .button")) == 0
  })
}

test "a feature's screen lists the sentences that rely on it" {
  play(() => {
    team = MixedStates().team
    _ = team.write("Apple", team.free, [team.sync, team.export])
    _ = team.write("Birch", team.free, [team.sync])
    _ = team.publish("Cedar", team.paid, [team.export])
    tab = team.eli.open_tab("/features/{team.export}")
    expect tab.texts(css(".relying .words, .relying .badge"))
      == ["Cedar", "True", "Apple", "Unsupported"]
  })
}

test "the form gives the verdict while a marketer fills it in" {
  play(() => {
    team = MixedStates().team
    tab = team.mia.open_tab("/")
    tab.click("New sentence")
    tab.type("Sentence", "Find it anywhere.")
    tab.type("The plan that it describes", "Paid")
    tab.click("Save draft")
    expect tab.is_visible("Choose at least one feature that it relies on.")

    pick_feature(tab, "Sync")
    expect tab.texts(css(".answer strong")) == ["Yes"]
    pick_feature(tab, "Search")
    expect tab.texts(css(".answer strong")) == ["Only with a trial label"]
    tab.type("The plan that it describes", "Free")
    expect tab.is_visible("On Free, Search has been withdrawn.")

    tab.click("Save draft")
    expect tab.is_visible("About the Free plan. Entered by mia.")
    expect tab.texts(css(".reliances a")) == ["Search", "Sync"]
  })
}

// What becomes of a feature while a form is open.
type Fate = left_out | chosen | deleted

fn delete_feature(team: Team, id: Str) {
  team.eli.send(Server.features.delete(Seen.of(team.eli.send(Server.features.one(id)))))
}

test "a chosen feature that's deleted doesn't turn the answer to yes, and can be removed" {
  play(() => {
    team = MixedStates().team
    tab = team.mia.open_tab("/sentences/new")
    tab.type("Sentence", "Find it anywhere.")
    tab.type("The plan that it describes", "Free")
    for name in ["Sync", "Search"] { pick_feature(tab, name) }
    delete_feature(team, team.search)
    wait(5s)
    expect tab.texts(css(".answer strong, .answer p"))
      == ["No", "A feature that it relies on has been deleted."]

    tab.click("Remove: Deleted feature")
    tab.click("Save draft")
    expect tab.texts(css(".reliances a")) == ["Sync"]
  })
}

test "each form shows every feature that's chosen, and says yes only if all of them are available" {
  set_time_limit(2m)
  play(() => {
    team = MixedStates().team
    rewording = "/sentences/{team.write("In sync.", team.paid, [team.sync])}/reword"
    is_new = each(true, false)
    tab = team.mia.open_tab(if is_new { "/sentences/new" } else { rewording })
    tab.type("The plan that it describes", "Paid")
    if is_new { pick_feature(tab, "Sync") }

    // On Paid, Export is available and Search is in trial.
    (export, search) = (each(Fate.all), each(Fate.all))
    others = [("Export", team.export, export), ("Search", team.search, search)]
    for (name, _, fate) in others {
      if fate is not :left_out { pick_feature(tab, name) }
    }

    for (_, id, fate) in others {
      if fate is :deleted { delete_feature(team, id) }
    }

    wait(5s)
    expect tab.count(css(".chip")) == 1 + [export, search].count(it => it is not :left_out)
    expect tab.is_visible("Yes") == (export is not :deleted and search is :left_out)
    if [export, search].has(:deleted) { expect not tab.is_visible("True") }
  })
}

test "a refused rewording is explained, and what was typed stays" {
  play(() => {
    team = MixedStates().team
    id = team.publish("Export it all.", team.paid, [team.export, team.sync])
    tab = team.mia.open_tab("/sentences/{id}")
    tab.click("Reword")
    tab.type("Sentence", "Free for all.")
    tab.type("The plan that it describes", "Free")
    tab.click("Save")
    expect tab.has_text(css("form"), "take the sentence down first")
    expect tab.value("Sentence") == "Free for all."

    tab.click(css(".chip:first-child .chip-remove"))  // That chip is Export.
    tab.click("Save")
    expect tab.is_visible("“Free for all.”") and tab.is_visible("Published")
  })
}

test "of two people who reword a sentence at once, the second is asked what to keep" {
  play(() => {
    team = MixedStates().team
    id = team.write("In sync.", team.free, [team.sync])
    address = "/sentences/{id}/reword"
    (first, second) = (team.admin.open_tab(address), team.mia.open_tab(address))
    first.type("Sentence", "Always in sync.")
    second.type("Sentence", "Never out of step.")
    first.click("Save")
    second.click("Save")
    expect second.has_text(css("form"), "This changed to “Always in sync.” while you were editing")
    expect team.sentence(id).wording.text == "Always in sync."
  })
}

test "of two people who change a sentence's features at once, the second sees what's now saved" {
  play(() => {
    AllAvailable { team, sync_for_free, .. } = AllAvailable()
    address = "/sentences/{sync_for_free}/reword"
    (first, second) = (team.admin.open_tab(address), team.mia.open_tab(address))
    pick_feature(first, "Export")
    pick_feature(second, "Search")
    first.click("Save")
    second.click("Save")
    expect second.is_visible("Keep mine") and second.is_visible("Use theirs")
    expect second.is_visible("As it's saved now, it relies on Export and Sync.")
    expect team.sentence(sync_for_free).wording.feature_ids == [team.sync, team.export]
  })
}

test "a draft that's published while it's being reworded stops the first save, and keeps the typing" {
  play(() => {
    team = MixedStates().team
    id = team.write("In sync.", team.free, [team.sync])
    tab = team.admin.open_tab("/sentences/{id}/reword")
    tab.type("Sentence", "Half an idea")
    team.mark(id, :plain)
    wait(5s)
    tab.click("Save")
    expect team.sentence(id).wording.text == "In sync."
    expect tab.has_text(css("form"), "has changed since")
      and tab.has_text(css("hgroup"), "published")

    tab.click("Save")
    expect team.sentence(id).wording.text == "Half an idea"
  })
}

test "an engineer who opens the form is told that it isn't for them" {
  play(() => {
    tab = MixedStates().team.eli.open_tab("/sentences/new")
    expect tab.is_visible("Only marketers can write or publish sentences.")
  })
}
