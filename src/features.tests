import test_tabs { css }
import server/scenarios { TestClient }
import ./account { signed_in }
import ./main { play }
import ./people { invited }
import ./plans { add_plan }

// Adds a feature, and returns its id.
pub fn add_feature(engineer: TestClient, name: Str) -> Text {
  engineer.send(Server.features.add(FeatureDetails { name, description: "" }))
}

test "a feature starts as planned on every plan, even one that's added later" with scenarios {
  play(() => {
    (admin, (eli, _)) = (signed_in("admin"), invited("eli", :engineer))
    _ = add_plan(admin, "Free")
    sync = add_feature(eli, "Sync")
    _ = add_plan(admin, "Team")
    expect eli.send(Server.features.one(sync)).plans.map(it => "{it.plan_name}: {it.stage.title}")
      == ["Free: Planned", "Team: Planned"]
  })
}

test "features are listed by name, and two can't share one" with scenarios {
  play(() => {
    (eli, _) = invited("eli", :engineer)
    for name in ["Sync", "export", "Audit log"] { _ = add_feature(eli, name) }
    expect add_feature(eli, "SYNC") fails e and e.message == "There's already one called Sync."
    expect eli.send(Server.features.list()).map(it => Text(it.details.name))
      == ["Audit log", "export", "Sync"]
  })
}

test "a feature isn't deleted from a screen that has its old name" with scenarios {
  play(() => {
    (eli, _) = invited("eli", :engineer)
    seen = eli.send(Server.features.one(add_feature(eli, "Sync")))
    renamed = FeatureDetails { name: "Backups", description: "" }
    _ = eli.send(Server.features.update(seen.id, Edit.of(seen.details, renamed)))
    expect eli.send(Server.features.delete(Seen.of(seen))) fails e and e.code == "changed_elsewhere"
    eli.send(Server.features.delete(Seen.of(eli.send(Server.features.one(seen.id)))))
    expect eli.send(Server.features.list()).is_empty()
  })
}

test "an engineer adds, edits and deletes a feature" with scenarios, test_tabs {
  play(() => {
    _ = add_plan(signed_in("admin"), "Free")
    tab = invited("eli", :engineer).0.open_tab("/features")
    expect tab.is_visible("There are no features yet.")
    tab.click("New feature")
    tab.type("Name", "Sync")
    tab.click("Add feature")
    expect tab.texts(css("td .badge")) == ["Planned"]

    tab.click("Sync")
    tab.click("Edit")
    tab.type("What it does", "Keeps devices in step.")
    tab.click("Save")
    expect tab.texts(css("hgroup > *")) == ["Sync", "Keeps devices in step."]
    tab.click("Delete")
    tab.click("Delete it")
    expect tab.address() == "/features" and tab.is_visible("There are no features yet.")
  })
}
