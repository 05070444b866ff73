import test_tabs { css }
import server/scenarios { TestClient }
import ./account { signed_in }
import ./features { add_feature }
import ./main { play }
import ./people { invited }
import ./plans { add_plan }

pub fn previewed(client: TestClient, feature_id: Str, plan_id: Str, stage: Stage) -> Seen<Preview> {
  Seen.of(client.send(Server.stages.preview(StageChange {
    feature_id,
    plan_ids: [plan_id],
    stage,
  })))
}

pub fn set_stage(
  engineer: TestClient,
  feature_id: Str,
  plan_id: Str,
  stage: Stage,
  note: Str = "",
) {
  engineer.send(Server.stages.confirm(previewed(engineer, feature_id, plan_id, stage), note))
}

// Returns a feature's state on each plan.
pub fn stages_of(client: TestClient, feature_id: Str) -> List<Stage> {
  client.send(Server.features.one(feature_id)).plans.map(it => it.stage)
}

test "an engineer sets a state on the plans that they tick, and no others"
    with scenarios, test_tabs {
  play(() => {
    (admin, (eli, _)) = (signed_in("admin"), invited("eli", :engineer))
    for name in ["Free", "Team", "Business"] { _ = add_plan(admin, name) }
    for name in ["Export", "Sync"] { _ = add_feature(eli, name) }
    tab = eli.open_tab("/features")
    tab.click("Sync on Team: Planned")
    tab.click("In trial")
    tab.click("On Business")
    tab.type("A note for the marketers (optional)", "Until May")
    tab.click("Put it in trial")
    expect tab.texts(css("td .badge"))
      == ["Planned", "Planned", "Planned", "Planned", "In trial", "In trial"]

    tab.click("Sync")
    bylines = tab.texts(css(".byline"))
    expect bylines[0] == "No engineer has set this yet."
    expect bylines[1].starts_with("Set by eli") and bylines[1].ends_with("“Until May”")
    tab.click("Withdraw…")
    tab.click("Withdraw it")
    expect tab.texts(css(".on-plan .badge")) == ["Planned", "Withdrawn", "Withdrawn"]
  })
}

test "a marketer isn't offered a change of state, and the server refuses one"
    with scenarios, test_tabs {
  play(() => {
    (admin, (mia, _)) = (signed_in("admin"), invited("mia", each(:marketer, :viewer)))
    (free, sync) = (add_plan(admin, "Free"), add_feature(admin, "Sync"))
    expect mia.open_tab("/features").count(css("td button, main header button")) == 0
    expect mia.open_tab("/features/{sync}").count(css("main button")) == 0
    expect set_stage(mia, sync, free, :available) fails e
      and e.message == "Only engineers can change features and their states."
    expect stages_of(mia, sync) == [:planned]
  })
}

test "a late confirmation can't undo what another engineer has done since" with scenarios {
  play(() => {
    (admin, (eli, _)) = (signed_in("admin"), invited("eli", :engineer))
    (free, sync) = (add_plan(admin, "Free"), add_feature(admin, "Sync"))
    set_stage(eli, sync, free, :available)
    late = previewed(eli, sync, free, :withdrawn)
    scenarios.wait(1s)
    set_stage(admin, sync, free, :withdrawn)
    set_stage(admin, sync, free, :available)
    expect eli.send(Server.stages.confirm(late, "")) fails e and e.message == out_of_date
    expect stages_of(eli, sync) == [:available]
  })
}

test "a state can't be set for a plan or a feature that doesn't exist" with scenarios {
  play(() => {
    admin = signed_in("admin")
    (free, sync) = (add_plan(admin, "Free"), add_feature(admin, "Sync"))
    (feature_id, plan_id) = each((Text("gone"), free), (sync, Text("gone")))
    var forged = copy previewed(admin, sync, free, :trial).value
    forged.change = StageChange { feature_id, plan_ids: [plan_id], stage: :trial }
    expect admin.send(Server.stages.confirm(Seen.of(forged), "")) fails e and e.kind is :not_found
  })
}
