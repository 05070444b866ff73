import test_tabs { css }
import server/scenarios { TestClient }
import ./account { signed_in }
import ./main { play }
import ./people { invited }

// Adds a plan, and returns its id.
pub fn add_plan(admin: TestClient, name: Str, price: Str = "") -> Text {
  admin.send(Server.plans.add(PlanDetails { name, price }))
}

pub fn plan_names(client: TestClient) -> List<Text> {
  client.send(Server.plans.list()).map(plan => Text(plan.details.name))
}

test "an admin adds, renames and deletes a plan" with scenarios, test_tabs {
  play(() => {
    tab = signed_in("admin").open_tab("/plans")
    expect tab.is_visible("There are no price plans yet.")
    tab.type("New plan's name", "Team")
    tab.type("Its price", "$29 a month")
    tab.click("Add plan")
    tab.click("Edit Team")
    tab.type("Name", "Crew")
    tab.click("Save")
    expect tab.texts(css(".plan-name > *")) == ["Crew", "$29 a month"]
    tab.click("Delete Crew")
    tab.click("Delete it")
    expect tab.is_visible("There are no price plans yet.")
  })
}

test "two plans can't have names that look alike" with scenarios, test_tabs {
  play(() => {
    admin = signed_in("admin")
    _ = (add_plan(admin, "Free"), add_plan(admin, "Team"))
    expect add_plan(admin, " free") fails e and e.message == "There's already one called Free."
    tab = admin.open_tab("/plans")
    tab.click("Edit Team")
    tab.type("Name", "FREE")
    tab.click("Save")
    expect tab.is_visible("There's already one called Free.")
  })
}

test "a second space in a plan's name doesn't make it another name" with scenarios {
  play(() => {
    admin = signed_in("admin")
    _ = add_plan(admin, "Team Plus")
    expect add_plan(admin, "Team  Plus") fails e
      and e.message == "There's already one called Team Plus."
  })
}

test "plans stay in the order that an admin puts them in" with scenarios {
  play(() => {
    admin = signed_in("admin")
    (team, free) = (add_plan(admin, "Team"), add_plan(admin, "Free"))
    admin.send(Server.plans.move(free, team))
    _ = add_plan(admin, "Business")
    expect plan_names(admin) == ["Free", "Team", "Business"]
    admin.send(Server.plans.move(free, none))
    expect plan_names(admin) == ["Team", "Business", "Free"]
  })
}

test "the rest of the team can read the plans, but not change them" with scenarios, test_tabs {
  play(() => {
    free = add_plan(signed_in("admin"), "Free")
    (ann, _) = invited("ann", each(:viewer, :marketer, :engineer))
    tab = ann.open_tab("/plans")
    expect tab.is_visible("Free") and tab.count(css("main button")) == 0
    expect add_plan(ann, "Team") fails e
      and e.message == "Only an admin can change the price plans."
    expect ann.send(Server.plans.move(free, none)) fails e and e.kind is :forbidden
  })
}
