import tasks
import test_tabs { css }
import server/scenarios { TestClient, becomes_true }
import ./account { signed_in }
import ./features { add_feature }
import ./main { play }
import ./people { invited }
import ./plans { add_plan }
import ./publishing
import ./registers { MixedStates }

pub fn previewed(client: TestClient, feature_id: Str, plan_id: Str, stage: Stage) -> Seen<Preview> {
  Seen.of(client.send(Server.stages.preview(StageChange {
    feature_id,
    plan_ids: [plan_id],
    stage,
  })))
}

pub fn set_stage(
  engineer: TestClient,
  feature_id: Str,
  plan_id: Str,
  stage: Stage,
  note: Str = "",
) {
  engineer.send(Server.stages.confirm(previewed(engineer, feature_id, plan_id, stage), note))
}

// Returns a feature's state on each plan.
pub fn stages_of(client: TestClient, feature_id: Str) -> List<Stage> {
  client.send(Server.features.one(feature_id)).plans.map(it => it.stage)
}

test "an engineer sets a state on the plans that they tick, and no others"
    with scenarios, test_tabs {
  play(() => {
    (admin, (eli, _)) = (signed_in("admin"), invited("eli", :engineer))
    for name in ["Free", "Team", "Business"] { _ = add_plan(admin, name) }
    for name in ["Export", "Sync"] { _ = add_feature(eli, name) }
    tab = eli.open_tab("/features")
    tab.click("Sync on Team: Planned")
    tab.click("In trial")
    tab.type("A note for the marketers (optional)", "Until May")
    tab.click("On Business")
    tab.click("Put it in trial")
    expect tab.texts(css("td .badge"))
      == ["Planned", "Planned", "Planned", "Planned", "In trial", "In trial"]

    tab.click("Sync")
    bylines = tab.texts(css(".byline"))
    expect bylines[0] == "No engineer has set this yet."
    expect bylines[1].starts_with("Set by eli") and bylines[1].ends_with("“Until May”")
    tab.click("Withdraw…")
    tab.click("Withdraw it")
    expect tab.texts(css(".on-plan .badge")) == ["Planned", "Withdrawn", "Withdrawn"]
  })
}

test "a marketer isn't offered a change of state, and the server refuses one"
    with scenarios, test_tabs {
  play(() => {
    (admin, (mia, _)) = (signed_in("admin"), invited("mia", each(:marketer, :viewer)))
    (free, sync) = (add_plan(admin, "Free"), add_feature(admin, "Sync"))
    expect mia.open_tab("/features").count(css("td button, main header button")) == 0
    expect mia.open_tab("/features/{sync}").count(css("main button")) == 0
    expect set_stage(mia, sync, free, :available) fails e
      and e.message == "Only engineers can change features and their states."
    expect stages_of(mia, sync) == [:planned]
  })
}

test "a late confirmation can't undo what another engineer has done since" with scenarios {
  play(() => {
    (admin, (eli, _)) = (signed_in("admin"), invited("eli", :engineer))
    (free, sync) = (add_plan(admin, "Free"), add_feature(admin, "Sync"))
    set_stage(eli, sync, free, :available)
    late = previewed(eli, sync, free, :withdrawn)
    scenarios.wait(1s)
    set_stage(admin, sync, free, :withdrawn)
    set_stage(admin, sync, free, :available)
    expect eli.send(Server.stages.confirm(late, "")) fails e and e.message == out_of_date
    expect stages_of(eli, sync) == [:available]
  })
}

test "a state can't be set for a plan or a feature that doesn't exist" with scenarios {
  play(() => {
    admin = signed_in("admin")
    (free, sync) = (add_plan(admin, "Free"), add_feature(admin, "Sync"))
    (feature_id, plan_id) = each((Text("gone"), free), (sync, Text("gone")))
    var forged = copy previewed(admin, sync, free, :trial).value
    forged.change = StageChange { feature_id, plan_ids: [plan_id], stage: :trial }
    expect admin.send(Server.stages.confirm(Seen.of(forged), "")) fails e and e.kind is :not_found
  })
}

test "before a withdrawal, an engineer sees just the published sentences that it would weaken"
    with scenarios, test_tabs {
  play(() => {
    team = MixedStates().team
    _ = team.publish("Plain", team.paid, [team.export, team.sync])
    _ = team.publish("Labeled", team.paid, [team.search, team.sync], publication: :labeled)
    _ = team.write("Draft", team.paid, [team.sync])
    _ = team.publish("Other plan", team.free, [team.sync])
    _ = team.publish("Other feature", team.paid, [team.export])

    tab = team.eli.open_tab("/features")
    tab.click("Sync on Paid: Available")
    tab.click("Withdrawn")
    expect tab.is_visible("2 published sentences would stop being true.")
    expect tab.texts(css(".weakened .words, .weakened .badge"))
      == ["Plain", "True", "Unsupported", "Labeled", "Needs a trial label", "Unsupported"]
    tab.click("On Free")
    expect tab.texts(css(".weakened .words")) == ["Plain", "Labeled", "Other plan"]

    // A step back to a trial is previewed too.
    tab.click("In trial")
    expect tab.texts(css(".weakened .words")) == ["Plain", "Other plan"]
    tab.click("Cancel")
    expect stages_of(team.eli, team.sync) == [:available, :available]
  })
}

test "a sentence that's published while the engineer reads the preview stops their first press"
    with scenarios, test_tabs {
  play(() => {
    team = MixedStates().team
    tab = team.eli.open_tab("/features/{team.sync}")
    tab.click("Withdraw…")
    expect tab.is_visible("No published sentence would stop being true.")
    _ = team.publish("Just in.", team.paid, [team.sync])
    expect becomes_true(5s, () => tab.texts(css(".weakened .words")) == ["Just in."])

    tab.click("Withdraw it")
    expect tab.has_text(css("body"), "has changed since")
    expect stages_of(team.eli, team.sync) == [:available, :available]
    tab.click("Withdraw it")
    expect stages_of(team.eli, team.sync) == [:withdrawn, :withdrawn]
  })
}

test "the server refuses a preview that lacks a published sentence, but not one that lacks a draft"
    with scenarios {
  play(() => {
    team = MixedStates().team
    confirming = Server.stages.confirm(previewed(team.eli, team.sync, team.paid, :withdrawn), "")
    id = team.publish("Just in.", team.paid, [team.sync])
    expect team.eli.send(confirming) fails e and e.message == out_of_date
    team.mark(id, :draft)
    team.eli.send(confirming)
  })
}

test "when a publication races a withdrawal, exactly one of them goes through" with scenarios {
  play(() => {
    team = MixedStates().team
    id = team.write("In sync.", team.paid, [team.sync])
    seen = previewed(team.eli, team.sync, team.paid, :withdrawn)
    simulate(only: [], () => {
      replies = tasks.map_index(2, i => match i {
        0 => team.mia.post_call(Server.publishing.mark(id, Seen.of(1), :plain, Seen.of([])))
        else => team.eli.post_call(Server.stages.confirm(seen, ""))
      })

      expect replies.count(reply => reply.status() == 200) == 1
      sentence = team.sentence(id)
      expect (sentence.publication, sentence.verdict) is (:plain, :holds) | (:draft, :unsupported)
    })
  })
}

test "a preview says which sentences will need correcting, and which can stay"
    with scenarios, test_tabs {
  play(() => {
    team = MixedStates().team
    _ = team.publish("Plain", team.paid, [team.sync])
    _ = team.publish("Labeled", team.paid, [team.sync], publication: :labeled)
    tab = team.eli.open_tab("/features/{team.sync}")
    tab.click("Change the state on Paid")
    tab.click("In trial")
    expect tab.texts(css(".outcome"))
      == ["Marketers will be asked to correct it.", "It already has a trial label, so it can stay."]
  })
}
