// Nobody is asked to choose between their edit and a colleague's without seeing the colleague's.
import test_tabs { BrowserTab, css }
import server/scenarios { wait }
import ./browsing { pick_feature, press_and_reconnect }
import ./features { FeatureDetails }
import ./main { play }
import ./plans { PlanDetails }
import ./registers { AllAvailable }

with scenarios, test_tabs

// Each field of each form that edits something saved, and what a colleague puts in it.
table Field    | theirs: Str {
  words        | "Their words."
  plan         | "Paid"
  features     | "Export and Sync"
  plan_name    | "Their plan"
  price        | "$7"
  feature_name | "Their feature"
  description  | "Their description."
}

fn begin_editing(register: AllAvailable, field: Field) -> BrowserTab {
  tab = register.team.admin.open_tab(match field {
    :words | :plan | :features => "/sentences/{register.sync_for_free}/reword"
    :plan_name | :price => "/plans"
    :feature_name | :description => "/features/{register.team.sync}"
  })

  if field is :plan_name | :price { tab.click("Edit Free") }
  if field is :feature_name | :description { tab.click("Edit") }
  match field {
    :words => tab.type("Sentence", "Mine")
    :plan => tab.type("The plan that it describes", "Enterprise")
    :features => pick_feature(tab, "Search")
    :plan_name | :feature_name => tab.type("Name", "Mine")
    :price => tab.type("Price", "Mine")
    :description => tab.type("What it does", "Mine")
  }

  tab
}

fn save_theirs(register: AllAvailable, field: Field) {
  AllAvailable { team, sync_for_free, .. } = register
  match field {
    :words => team.reword(sync_for_free, field.theirs, team.free, [team.sync])
    :plan => team.reword(sync_for_free, "Sync for free.", team.paid, [team.sync])
    :features => team.reword(sync_for_free, "Sync for free.", team.free, [team.sync, team.export])
    :plan_name => team.edit_plan(team.free, PlanDetails { name: field.theirs, price: "$0" })
    :price => team.edit_plan(team.free, PlanDetails { name: "Free", price: field.theirs })
    :feature_name =>
      team.edit_feature(team.sync, FeatureDetails { name: field.theirs, description: "" })
    :description =>
      team.edit_feature(team.sync, FeatureDetails { name: "Sync", description: field.theirs })
  }
}

test "whichever field two people clash on, the second sees what the first has saved in it" {
  set_time_limit(2m)
  play(() => {
    (register, field) = (AllAvailable(), each(Field.all))
    tab = begin_editing(register, field)

    // The screen hears of the change before Save is pressed, or only afterwards.
    if each(false, true) { tab.set_network(:offline) }
    save_theirs(register, field)
    wait(2s)
    press_and_reconnect(tab, "Save")
    expect tab.is_visible("Use theirs")
    expect tab.texts(css(".field-error, .saved-now")).any(note => note.contains(field.theirs))
  })
}
