// A walk through every screen, dialog and message that has a name or someone's words in it. Add a
// new one here, and the tests of long text and of right-to-left names will cover it.
import calls { Seen }
import test_tabs { BrowserTab }
import server/scenarios { TestClient }
import ./account
import ./announcements { announce_withdrawal, march }
import ./browsing { save_name }
import ./features { FeatureDetails }
import ./people
import ./plans { PlanDetails }
import ./publishing
import ./sentences { Wording }
import ./stages { set_stage }

// What the tour's people type. `note` is also used for descriptions.
pub data Texts {
  person: Text,
  plan: Text,
  going: Text,
  gone: Text,
  words: Text = "Say it.",
  note: Text = "Sorry.",
  price: Text = "",
}

// The admin has published a sentence that relies on both features, and has a draft that relies on
// the one that's going. The other has since been withdrawn.
pub data Tour {
  admin: TestClient,
  texts: Texts,
  going: Text,
  gone: Text,
  published: Text,
  draft: Text,
}

const guest_address: Text = "{"g".repeat(60)}@example.com"

pub fn Tour.new(admin: TestClient, texts: Texts) -> Tour {
  account.rename_self(admin, texts.person)
  admin.send(Server.people.invite("Guest", guest_address, :viewer))
  plan = admin.send(Server.plans.list()).first_where(it => it.details.name == texts.plan)?.id
    else admin.send(Server.plans.add(PlanDetails { name: texts.plan, price: texts.price }))
  (going, gone) = (feature(admin, texts.going, texts.note), feature(admin, texts.gone, texts.note))
  for id in [going, gone] { set_stage(admin, id, plan, :available, note: texts.note) }

  wording = Wording { text: texts.words, plan_id: plan, feature_ids: [going, gone] }
  published = admin.send(Server.sentences.add(wording))
  admin.send(Server.publishing.mark(published, Seen.of(1), :plain, Seen.of([])))
  draft = admin.send(Server.sentences.add(Wording { ..wording, feature_ids: [going] }))
  announce_withdrawal(admin, going, [plan], march(15), note: texts.note)
  set_stage(admin, gone, plan, :withdrawn, note: texts.note)
  Tour { admin, texts, going, gone, published, draft }
}

// Returns the id of the feature with this name, which is added if there's none.
fn feature(admin: TestClient, name: Str, description: Str) -> Text {
  admin.send(Server.features.list()).first_where(it => it.details.name == name)?.id
    else admin.send(Server.features.add(FeatureDetails { name, description }))
}

// Calls `look` at each stop, with that stop's name. It ends by withdrawing the other feature too.
pub fn Tour.walk(self, tab: BrowserTab, look: fn(Str)) {
  for path in ["/", "/?column=unsupported", "/corrections", "/landing-page", "/history"] {
    tab.visit(path)
    look(path)
  }

  @walk_sentences(tab, look)
  @walk_admin(tab, look)
  @walk_features(tab, look)
}

fn Tour.walk_sentences(self, tab: BrowserTab, look: fn(Str)) {
  tab.visit("/sentences/{@draft}")
  tab.click("Mark published: {@texts.words}")
  look("publishing anyway")
  tab.visit("/sentences/{@published}")
  look("a sentence")
  tab.click("Reword")
  tab.click("Save")
  look("an unsupported rewording")
  tab.click("Remove: {@texts.gone}")
  tab.click("Save")
  look("a dropped feature")
  tab.press_in("The features that it relies on", "down")
  look("the features to pick from")
}

fn Tour.walk_admin(self, tab: BrowserTab, look: fn(Str)) {
  tab.visit("/plans")
  look("the plans")
  for button in ["Edit {@texts.plan}", "Delete {@texts.plan}"] { look_in_dialog(tab, button, look) }

  tab.visit("/people")
  look("the people")
  tab.click("Change {guest_address}")
  tab.click("Change name…")
  save_name(tab, @texts.person)
  look("a name that's taken")
  tab.visit("/account")
  look("the account")
}

fn Tour.walk_features(self, tab: BrowserTab, look: fn(Str)) {
  tab.visit("/features")
  look("the features")
  tab.visit("/features/{@going}")
  look("a feature")
  for button in ["Edit", "Delete", "Move the date on {@texts.plan}", "Call off on {@texts.plan}"] {
    look_in_dialog(tab, button, look)
  }

  tab.click("Withdraw…")
  look("withdrawing")
  tab.click("Withdraw it")
  look("a withdrawal")
}

fn look_in_dialog(tab: BrowserTab, button: Str, look: fn(Str)) {
  tab.click(button)
  look(button)
  tab.press("escape")
}
