// Scenes in which a feature is typed in a sentence's form, and not picked from the list.
import test_tabs { BrowserTab, css }
import server/scenarios
import ./browsing { pick_feature }
import ./main { play }
import ./registers { TwoPublished }
import ./sentences

with scenarios, test_tabs

const box = "The features that it relies on"

fn has_verdict(tab: BrowserTab) -> Bool { tab.count(css(".answer, .by-plan")) > 0 }

fn says_unchosen(tab: BrowserTab, part: Str) -> Bool {
  tab.has_text(css(part), "hasn't been chosen")
}

test "a rewording has no verdict, and isn't saved, until the feature that's typed is picked" {
  play(() => {
    TwoPublished { team, sync_it, .. } = TwoPublished()
    (tab, entries) = (team.mia.open_tab("/sentences/{sync_it}/reword"), team.entries())
    tab.type("Sentence", "Sync and search.")
    tab.type(box, "Search")
    tab.press("tab")
    expect not tab.is_visible("Yes") and not tab.is_visible("True") and says_unchosen(tab, "aside")

    tab.click("Save")
    expect team.sentence(sync_it).wording.text == "Sync it." and team.entries() == entries
    expect says_unchosen(tab, "form")
    expect tab.value("Sentence") == "Sync and search." and tab.value(box) == "Search"

    pick_feature(tab, "Search")
    expect tab.texts(css(".answer strong")) == ["No"] and not says_unchosen(tab, "main")
    tab.click("Save")
    expect tab.has_text(css("form"), "That can't be published. On Free, Search has been withdrawn.")

    tab.click("Remove: Search")
    tab.type("Sentence", "Sync it all.")
    tab.click("Save")
    expect team.sentence(sync_it).wording.text == "Sync it all."
  })
}

test "a draft isn't saved while the box has text that's no feature, but spaces don't count" {
  play(() => {
    team = TwoPublished().team
    tab = team.mia.open_tab("/sentences/new")
    tab.type("Sentence", "Stripes in sync.")
    tab.type("The plan that it describes", "Free")
    pick_feature(tab, "Sync")
    tab.type(box, "Zebra")
    tab.click("Save draft")
    expect team.mia.send(Server.sentences.list()).size == 2
    tab.press_in(box, "enter")
    expect team.mia.send(Server.sentences.list()).size == 2 and not has_verdict(tab)

    tab.type(box, "  ")
    expect tab.texts(css(".answer strong")) == ["Yes"]
    tab.click("Save draft")
    saved = team.mia.send(Server.sentences.list())[2]
    expect saved.publication is :draft and saved.wording.feature_ids == [team.sync]
  })
}

table Typing | text: Str {
  nothing    | ""
  spaces     | " \u{a0}"
  part       | "e"
  chosen     | "Sync"
  withdrawn  | " search"
  unknown    | "Zebra"
}

type Key = tab | escape | down | enter | backspace

type Step =
  | type_in(Typing)
  | paste(Typing)
  | press(Key)
  | pick
  | remove
  | change_plan
  | reload
  | leave_and_return
  | save

type Steps = List<Step> where it.size <= 8

fn take_step(tab: BrowserTab, step: Step) {
  match step {
    :type_in(typing) => tab.type(box, typing.text)
    :paste(typing) => tab.paste(box, typing.text)
    :press(key) => tab.press_in(box, key.name)
    :pick => if tab.count(css("[role=option]")) > 0 { tab.click(css("[role=option]:first-child")) }
    :remove => if tab.count(css(".chip")) > 0 { tab.click(css(".chip:first-child .chip-remove")) }
    :change_plan => tab.type("The plan that it describes", "Paid")
    :reload => tab.reload()
    :leave_and_return => {
      tab.click("History")
      tab.back()
    }
    :save => tab.click(css("form .primary"))
  }
}

// This goes by what's on the screen, and not by what the page believes to be there.
test "whatever is done in the box, a verdict and a save cover all that it shows" (
  is_new: Bool,
  first: Typing,
  steps: Steps,
) {
  set_time_limit(2m)
  play(() => {
    team = TwoPublished().team
    id = team.write("In sync.", team.free, [team.sync])
    address = if is_new { "/sentences/new" } else { "/sentences/{id}/reword" }
    (tab, saved) = (team.mia.open_tab(address), team.mia.send(Server.sentences.list()))
    tab.type("Sentence", "New words.")
    tab.type("The plan that it describes", "Free")
    if is_new { pick_feature(tab, "Sync") }

    for step in [Step.type_in(first)] + steps + [Step.save] {
      (text, chips) = (tab.value(box), tab.texts(css(".chip")))
      take_step(tab, step)
      if tab.address() != address {
        names = tab.texts(css(".reliances a"))
        expect text.is_blank() and names.size == chips.size
        expect names.all(name => chips.any(chip => chip.contains(name)))
        return
      }

      has_text = not tab.value(box).is_blank()
      is_filled = tab.count(css(".chip")) > 0 and tab.value("The plan that it describes") != ""
      expect has_verdict(tab) == (is_filled and not has_text)
      expect says_unchosen(tab, "main") == has_text
      expect team.mia.send(Server.sentences.list()) == saved
      if step is :save {
        expect tab.value(box) == text and tab.texts(css(".chip")) == chips
        expect has_text or not is_filled or tab.value("Sentence") == ""
      }
    }
  })
}
