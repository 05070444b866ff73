// Steps that scenes take in a tab.
import test_tabs { BrowserTab, css }
import server/scenarios { wait }

// A tab that's offline hears of no changes. Once it's back, it sends the press as it was made.
pub fn press_and_reconnect(tab: BrowserTab, label: Str) {
  tab.click(label)
  tab.set_network(:ok)
  wait(10s)
}

pub fn pick_feature(form: BrowserTab, name: Str) {
  form.type("The features that it relies on", name)
  form.click(css("[role=option]"))
}

// Picks an item from someone's menu in People. `mailbox` is their address, up to the @.
pub fn change_person(people: BrowserTab, mailbox: Str, item: Str) {
  people.click("Change {mailbox}@example.com")
  people.click(item)
}

pub fn open_name(people: BrowserTab, mailbox: Str) {
  change_person(people, mailbox, "Change name…")
}

pub fn save_name(people: BrowserTab, name: Str) {
  people.type(css("dialog input"), name)
  people.click("Save")
}
