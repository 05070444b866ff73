import calls { Seen }
import server/access_test { Customer }
import server/scenarios { TestClient, anonymous }
import server/two_worlds
import ../share/stage_change { StageChange }
import ./acceptance
import ./account { signed_in }
import ./announcements { announce_withdrawal, call_off_withdrawal, march }
import ./corrections
import ./features { add_feature }
import ./history
import ./main { play }
import ./people { invited }
import ./plans { add_plan }
import ./publishing
import ./registers { MixedStates }
import ./sentences { Wording }
import ./stages { set_stage }

// The team shares one register, so what this checks is the roles. It finds each export by itself.
test "each route refuses the roles that it isn't for" with scenarios {
  set_time_limit(5m)

  // The sample only loads into an empty register, so sample.tests tries each role on it instead.
  access_test.run(play, set_up_team, [:shared("/*"), :untested("/_calls/sample/load")])
}

// This plays a scene twice, changing only a secret, and fails if any route then sends an outsider
// something different.
test "only an admin can tell what someone's email address is" with scenarios {
  set_time_limit(5m)
  two_worlds.run(play, worlds => {
    (admin, (bo, _)) = (signed_in("admin"), invited("bo"))
    _ = worlds.secretly_either(
      owner: admin,
      outsiders: [bo, anonymous()],
      () => admin.post_call(Server.people.invite("Ann", "ann@example.com", :viewer)),
      () => admin.post_call(Server.people.invite("Ann", "amy@example.com", :viewer)),
    )
  })
}

test "a visitor can't tell what's in the register" with scenarios {
  set_time_limit(5m)
  two_worlds.run(play, worlds => {
    team = MixedStates().team
    wording = Wording { text: "Coming soon.", plan_id: team.free, feature_ids: [team.export] }
    _ = worlds.secretly(owner: team.mia, outsiders: [anonymous()], () => {
      set_stage(team.eli, add_feature(team.eli, "Teleport"), add_plan(team.admin, "Gold"), :trial)
      team.mia.post_call(Server.sentences.add(wording))
    })
  })
}

test "a visitor can't tell that a sentence is published, or that it needs correcting"
    with scenarios {
  set_time_limit(5m)
  two_worlds.run(play, worlds => {
    team = MixedStates().team
    id = team.write("Export it all.", team.paid, [team.export])
    visitor = anonymous()
    _ = worlds.secretly(owner: team.mia, outsiders: [copy visitor], () => {
      team.mark(id, :plain)
      set_stage(team.eli, team.export, team.paid, :trial)
      team.mia.post_call(Server.corrections.list())
    })

    // A preview has too many inputs for the test to find the ones that would tell.
    change = StageChange { feature_id: team.export, plan_ids: [team.paid], stage: :withdrawn }
    expect visitor.post_call(Server.stages.preview(change)).status() == 401
    expect visitor.post_call(Server.announcements.preview(team.export, [team.paid])).status() == 401
    expect visitor.post_call(Server.acceptance.warnings(id, team.free, [team.sync])).status() == 401
    expect visitor.post_call(Server.history.page(id, "")).status() == 401
  })
}

const open_to_visitors = """
  /_calls/account/has_accounts /_calls/account/sign_in /_calls/reset/* /_calls/session
  /_calls/sign_out
  """

// Each role is refused all but what's listed for it, so a route that's added later is tested too.
const all_but_reading = """
  /_calls/* except {open_to_visitors} /_calls/account/*
  /_calls/plans/list /_calls/plans/published /_calls/features/list /_calls/features/one
  /_calls/stages/preview /_calls/sentences/list /_calls/sentences/one /_calls/corrections/*
  /_calls/publishing/supported_text /_calls/history/page /_calls/announcements/preview
  /_calls/announcements/today /_calls/acceptance/warnings
  """

// This is called twice, on one server.
fn set_up_team(name: Str) -> Customer {
  admin = signed_in("admin")
  (viewer, _) = invited(name)
  (marketer, _) = invited("marketer-{name}", :marketer)
  (engineer, _) = invited("engineer-{name}", :engineer)
  publish_one(admin, name)
  (leaver, leaver_id) = invited("left-{name}", :admin)
  admin.send(Server.people.set_disabled(leaver_id, true))
  Customer {
    people: [copy engineer, copy marketer, copy viewer],
    staff: [admin],
    staff_only: ["/_calls/people/*"],
    refused: [
      (leaver, "/_calls/* except {open_to_visitors}"),
      (viewer, all_but_reading),
      (marketer, "{all_but_reading} /_calls/sentences/* /_calls/publishing/*"),
      (engineer, "{all_but_reading} /_calls/features/* /_calls/stages/* /_calls/announcements/*"),
    ],
  }
}

// This gives the test some requests that work, for it to copy.
fn publish_one(admin: TestClient, name: Str) {
  (plan_id, feature_id) = (add_plan(admin, name), add_feature(admin, name))
  set_stage(admin, feature_id, plan_id, :available)
  wording = Wording { text: name, plan_id, feature_ids: [feature_id] }
  admin.send(
    Server.publishing.mark(
      admin.send(Server.sentences.add(wording)),
      Seen.of(1),
      :plain,
      Seen.of([]),
    )
  )
  announce_withdrawal(admin, feature_id, [plan_id], march(10))
  call_off_withdrawal(admin, feature_id, plan_id)
  announce_withdrawal(admin, feature_id, [plan_id], march(15))

  // These are spare, so they can be deleted.
  _ = admin.send(Server.sentences.add(wording))
  _ = (add_plan(admin, "spare {name}"), add_feature(admin, "spare {name}"))
}
