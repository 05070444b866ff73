import server/scenarios { kill, start }
import ./features { add_feature }
import ./main { play }
import ./plans
import ./registers { MixedStates }
import ./stages { set_stage }

test "a sentence is judged by its least ready feature, on its own plan" with scenarios {
  play(() => {
    team = MixedStates().team
    expect team.sentence(team.write("a", team.paid, [team.sync, team.export])).verdict is :holds
    expect team.sentence(team.write("b", team.free, [team.sync, team.export])).verdict
      is :unsupported
    expect team.sentence(team.write("c", team.paid, [team.sync, team.search])).verdict
      is :needs_label
    expect team.sentence(team.write("d", team.free, [team.sync, team.search])).verdict
      is :unsupported
  })
}

test "a verdict follows the features' states, and the sentence's wording" with scenarios {
  play(() => {
    team = MixedStates().team
    id = team.write("Export it all.", team.free, [team.export])
    set_stage(team.eli, team.export, team.free, :trial)
    expect team.sentence(id).verdict is :needs_label
    team.reword(id, "Export it all.", team.paid, [team.export])
    expect team.sentence(id).verdict is :holds
  })
}

test "a sentence needs a plan and features that exist, with none named twice" with scenarios {
  play(() => {
    team = MixedStates().team
    expect team.write("a", "gone", [team.sync]) fails e
      and e.message == "That plan has been deleted."
    expect team.write("a", team.free, [team.sync, "gone"]) fails e
      and e.message == "That feature has been deleted."
    expect team.write("a", team.free, [team.sync, team.sync]) fails e
      and e.message == "Choose each feature only once."

    var call = Server.sentences.add(Wording { text: "a", plan_id: team.free, feature_ids: ["x"] })
    call.body = call.body.replace(`["x"]`, "[]")
    expect team.mia.send(call) fails e and e.kind is :invalid
    expect team.mia.send(Server.sentences.list()).is_empty()
  })
}

test "a plan or a feature can't be deleted while a sentence names it" with scenarios {
  play(() => {
    team = MixedStates().team
    id = team.write("Always in sync.", team.free, [team.export, team.sync])
    delete_plan = Server.plans.delete(Seen.of(team.admin.send(Server.plans.list())[0]))
    delete_feature = Server.features.delete(Seen.of(team.eli.send(Server.features.one(team.sync))))
    expect team.admin.send(delete_plan) fails e and e.message.contains("1 sentence")
    expect team.eli.send(delete_feature) fails e and e.message.contains("1 sentence")

    team.mia.send(Server.sentences.delete(id, Seen.of(1)))
    team.eli.send(delete_feature)
    team.admin.send(delete_plan)
  })
}

test "a sentence is added once, even if it's sent again after the server is killed" with scenarios {
  play(() => {
    team = MixedStates().team
    same_call = team.mia.with_header("idempotency-key", "k1")
    adding =
      Server.sentences.add(Wording { text: "a", plan_id: team.free, feature_ids: [team.sync] })
    _ = same_call.send(adding)
    kill()
    start([])
    _ = same_call.send(adding)
    expect team.mia.send(Server.sentences.list()).map(it => it.verdict) == [:holds]
  })
}
