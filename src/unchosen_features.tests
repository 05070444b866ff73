// Scenes in which a feature is typed in a sentence's form, and not picked from the list.
import test_tabs { BrowserTab, css }
import server/scenarios
import ./main { play }
import ./sentence_screens { pick_feature }
import ./sentences
import ./startup { Startup }

with scenarios, test_tabs

const box = "The features that it relies on"

fn has_verdict(tab: BrowserTab) -> Bool { tab.count(css(".answer, .by-plan")) > 0 }

fn says_unchosen(tab: BrowserTab, part: Str) -> Bool {
  tab.has_text(css(part), "hasn't been chosen")
}

test "a rewording has no verdict, and isn't saved, until the feature that's typed is picked" {
  play(() => {
    Startup { team, sync_it, .. } = Startup()
    (tab, entries) = (team.mia.open_tab("/sentences/{sync_it}/reword"), team.entries())
    tab.type("Sentence", "Sync and search.")
    tab.type(box, "Search")
    tab.press("tab")
    expect not tab.is_visible("Yes") and not tab.is_visible("True") and says_unchosen(tab, "aside")

    tab.click("Save")
    expect team.sentence(sync_it).wording.text == "Sync it." and team.entries() == entries
    expect says_unchosen(tab, "form")
    expect tab.value("Sentence") == "Sync and search." and tab.value(box) == "Search"

    pick_feature(tab, "Search")
    expect tab.texts(css(".answer strong")) == ["No"] and not says_unchosen(tab, "main")
    tab.click("Save")
    expect tab.has_text(css("form"), "That can't be published. On Free, Search has been withdrawn.")

    tab.click("Remove: Search")
    tab.type("Sentence", "Sync it all.")
    tab.click("Save")
    expect team.sentence(sync_it).wording.text == "Sync it all."
  })
}

test "a draft isn't saved while the box has text that's no feature, but spaces don't count" {
  play(() => {
    team = Startup().team
    tab = team.mia.open_tab("/sentences/new")
    tab.type("Sentence", "Stripes in sync.")
    tab.type("The plan that it describes", "Free")
    pick_feature(tab, "Sync")
    tab.type(box, "Zebra")
    tab.click("Save draft")
    expect team.mia.send(Server.sentences.list()).size == 2
    tab.press_in(box, "enter")
    expect team.mia.send(Server.sentences.list()).size == 2 and not has_verdict(tab)

    tab.type(box, "  ")
    expect tab.texts(css(".answer strong")) == ["Yes"]
    tab.click("Save draft")
    saved = team.mia.send(Server.sentences.list())[2]
    expect saved.publication is :draft and saved.wording.feature_ids == [team.sync]
  })
}
