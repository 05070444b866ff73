// These tests break each rule in `State.rules` on purpose. The mutations never do, so nothing else
// would notice if a rule were weakened or removed. The same works for a rule that you add.

// Sync is available on Free, and one draft says so.
fn sample_state() -> State {
  var sample = State {}
  sample.plans.put("free", Plan { name: "Free", price: "" })
  sample.features.put("sync", Feature { name: "Sync", description: "" })
  sample.statuses.put(("sync", "free"), status(:available))
  sample.sentences.put("1", in_sync())
  sample
}

fn in_sync() -> Sentence {
  Sentence { text: "Always in sync.", plan_id: "free", feature_ids: ["sync"], author_id: "mia" }
}

// Returns whether the rules let `user_id` make this edit.
fn is_allowed(user_id: Str, role: Int = 0, make_edit: fn(edit State)) -> Bool {
  is_allowed_from(sample_state(), user_id, role, make_edit)
}

fn is_allowed_from(before: State, user_id: Str, role: Int, make_edit: fn(edit State)) -> Bool {
  var after = copy before, tx = saved_state.fake_tx(user_id, Moment.epoch(), role)
  make_edit(edit after)
  saved_state.run_rules(before, after, edit tx)
  tx.broken_rule is none
}

test "only an admin can set someone else's name" {
  expect is_allowed("ann", current => current.names.put("ann", "Ann"))
  expect not is_allowed("bo", current => current.names.put("ann", "Ann"))
  expect is_allowed("bo", Role.admin.rank(), current => current.names.put("ann", "Ann"))
}

test "only an admin can change the plans" {
  role = each(Role.all)
  plan = Plan { name: "Team", price: "" }
  expect is_allowed("ann", role.rank(), db => db.put_plan("team", plan)) == (role is :admin)
}

fn status(stage: Stage) -> Status {
  Status { stage, note: "", user_id: "eli", at: Moment.epoch() }
}

test "only an engineer or an admin can change a feature or its state" {
  role = each(Role.all)
  may = role is :engineer | :admin
  feature = Feature { name: "Export", description: "" }
  expect is_allowed("ann", role.rank(), db => db.put_feature("export", feature)) == may
  expect is_allowed("ann", role.rank(), db => db.statuses.put(("sync", "free"), status(:trial)))
    == may
}

test "only a marketer or an admin can change a sentence" {
  role = each(Role.all)
  may = role is :marketer | :admin
  expect is_allowed("ann", role.rank(), db => db.put_sentence("2", in_sync())) == may
  expect is_allowed("ann", role.rank(), db => db.remove_sentence("1")) == may
}

fn admin_may(make_edit: fn(edit State)) -> Bool { is_allowed("ann", Role.admin.rank(), make_edit) }

test "a sentence's plan and features exist" {
  expect not admin_may(db => db.put_sentence("1", Sentence { ..in_sync(), plan_id: "gone" }))
  expect not admin_may(db => db.put_sentence("1", Sentence {
    ..in_sync(),
    feature_ids: ["sync", "gone"],
  }))

  expect not admin_may(db => db.remove_plan("free"))
  expect not admin_may(db => db.remove_feature("sync"))
}

fn may_mark(stage: Stage, publication: readiness.Publication) -> Bool {
  admin_may(db => {
    db.statuses.put(("sync", "free"), status(stage))
    db.put_sentence("1", Sentence { ..in_sync(), publication })
  })
}

test "a sentence is only published as far as its features support it" {
  expect may_mark(:available, :plain) and may_mark(:trial, :labeled)
  expect not may_mark(:trial, :plain)
  expect not may_mark(each(:planned, :withdrawn), each(:plain, :labeled))
}

test "a published sentence isn't deleted, though its feature may be withdrawn" {
  var before = sample_state()
  before.put_sentence("1", Sentence { ..in_sync(), publication: each(:plain, :labeled) })
  admin = Role.admin.rank()
  expect not is_allowed_from(before, "ann", admin, db => db.remove_sentence("1"))
  expect is_allowed_from(
    before,
    "ann",
    admin,
    db => db.statuses.put(("sync", "free"), status(:withdrawn)),
  )
}

test "the history is only added to, in one's own name" {
  event = Event { area: :plans, subject_id: "free", action: "added", subject: "Free", detail: "" }
  entry = Entry { user_id: "ann", at: Moment.epoch(), event }
  var before = sample_state()
  before.history.put("1", Entry { ..entry, user_id: "bo" })
  admin = Role.admin.rank()
  expect is_allowed_from(before, "ann", admin, db => db.history.put("2", entry))
  expect not is_allowed_from(before, "bo", admin, db => db.history.put("2", entry))
  expect not is_allowed_from(before, "ann", admin, db => db.history.put("1", entry))
  expect not is_allowed_from(before, "bo", admin, db => db.history.remove("1"))
}
