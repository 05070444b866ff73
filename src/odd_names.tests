// Scenes in which someone tries a name that could pass for another's, or for nobody's.
import test_tabs { BrowserTab, css }
import server/scenarios
import ./account { own_name, rename_self }
import ./browsing { open_name }
import ./features { FeatureDetails, add_feature }
import ./main { play }
import ./people
import ./plans { PlanDetails, add_plan }
import ./registers { TwoPublished }
import ./team { Team }

with scenarios, test_tabs

type Form = own | invitation | by_admin

// Opens a form that would give Eli, or someone new, a name.
fn open_form(team: Team, form: Form) -> BrowserTab {
  if form is :own { return team.eli.open_tab("/account") }

  tab = team.admin.open_tab("/people")
  if form is :invitation {
    tab.click("Invite someone")
    tab.type("Their email", "new@example.com")
    tab.click("Viewer")
  } else {
    open_name(tab, "eli")
  }

  tab
}

fn expect_refused(team: Team, form: Form, refusals: [(Text, Text)]) {
  (tab, before) = (open_form(team, form), team.admin.send(Server.people.list()))
  field = css("input[name=name]")
  for (name, message) in refusals {
    tab.type(field, name)
    tab.press_in(field, "enter")
    expect team.admin.send(Server.people.list()) == before
    expect tab.texts(css(".field-error")) == [message] and tab.value(field) == name
  }
}

test "nobody is given a name that's blank, or passes for Mia's, and what was typed stays" {
  play(() => {
    (taken, blank) = ("There's already one called Mia.", "Enter a name of up to 100 characters.")
    expect_refused(TwoPublished().team, each(Form.all), [
      ("Mia\u{7}", taken),
      ("Mia\u{2800}", taken),
      ("\u{ff2d}ia", taken),
      ("M\u{456}a", "A name can't mix Latin letters with Cyrillic or Greek ones in one word."),
      ("\u{200e}", blank),
      ("\u{ad}", blank),
      ("\u{1}", blank),
      ("\u{2800}", blank),
      ("\u{3164}", blank),
    ])
  })
}

const turns_text = "A name can't have a character that changes the direction of the text around it."

test "no name may change the direction of text, and the refusal says so" {
  play(() => {
    team = TwoPublished().team
    expect_refused(team, each(Form.all), [("eli\u{202e}", turns_text), ("\u{202e}aiM", turns_text)])
    for name in ["mia\u{202e}", "\u{202e}ilE"] {
      expect rename_self(team.mia, name) fails e and e.message == turns_text
      expect add_plan(team.admin, name) fails e and e.message == turns_text
      expect add_feature(team.eli, name) fails e and e.message == turns_text
    }

    expect rename_self(team.mia, "سارة") succeeds
  })
}

test "accents and other alphabets tell names apart, but Turkish capitals and spaces don't" {
  play(() => {
    team = TwoPublished().team
    for name in ["Mía", "Иван Smith", "Ayşe Yılmaz"] { rename_self(team.eli, name) }
    for name in ["AYŞE YILMAZ", "AyşeYılmaz", "Ayşe\u{2800}Yılmaz"] {
      expect rename_self(team.mia, name) fails e
        and e.message == "There's already one called Ayşe Yılmaz."
    }

    rename_self(team.mia, "Ayse Yilmaz")
    expect (own_name(team.mia), own_name(team.eli)) == ("Ayse Yilmaz", "Ayşe Yılmaz")
  })
}

test "a plan's or a feature's name can't be blank or pass for another's, but can mix alphabets" {
  play(() => {
    team = TwoPublished().team
    blank = "Enter a name of up to 60 characters."
    for (name, message) in [
      ("\u{ad}", blank),
      ("Free\u{2800}", "There's already one called Free."),
    ] {
      expect add_plan(team.admin, name) fails e and e.message == message
      expect team.edit_plan(team.paid, PlanDetails { name, price: "" }) fails e
        and e.message == message
    }

    for (name, message) in [("\u{200e}", blank), ("SYN C", "There's already one called Sync.")] {
      expect add_feature(team.eli, name) fails e and e.message == message
      expect team.edit_feature(team.export, FeatureDetails { name, description: "" }) fails e
        and e.message == message
    }

    expect add_feature(team.eli, "μSync") succeeds
    expect add_plan(team.admin, "μFree") succeeds
  })
}
