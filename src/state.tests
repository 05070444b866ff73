// These tests break each rule in `State.rules` on purpose. The mutations never do, so nothing else
// would notice if a rule were weakened or removed. Each names the rule that it expects to break, so
// that one rule can't hide the loss of another. The same works for a rule that you add.
import time
import server/password_reset
import ../share/readiness { Publication }

// Sync is available on Free, and one sentence says so.
fn sample_state(publication: Publication = :draft) -> State {
  var sample = State {}
  sample.plans.put("free", Plan { name: "Free", price: "" })
  sample.features.put("sync", Feature { name: "Sync", description: "" })
  sample.statuses.put(("sync", "free"), status(:available))
  sample.sentences.put("1", Sentence { ..in_sync(), publication })
  sample
}

fn in_sync() -> Sentence {
  Sentence { text: "Always in sync.", plan_id: "free", feature_ids: ["sync"], author_id: "mia" }
}

fn revised() -> Sentence { Sentence { ..in_sync(), revision: 2 } }

fn status(stage: Stage) -> Status {
  Status { stage, note: "", user_id: "eli", at: Moment.epoch() }
}

fn announcement(day: time.Day = 15) -> Announcement {
  date = time.Date.of(2027, 3, day) else panic("March has 31 days")
  Announcement { date, note: "", user_id: "eli", at: Moment.epoch() }
}

fn entry_about(area: Duty, subject_id: Str) -> Entry {
  event = Event { area, subject_id, action: "changed", subject: "it", detail: "" }
  Entry { user_id: "ann", at: Moment.epoch(), event }
}

// Returns the rule that stops Ann from making this edit, or none if she may.
fn broken_rule(before: State, role: Role, make_edit: fn(edit State)) -> Text? {
  var after = copy before, tx = saved_state.fake_tx("ann", Moment.epoch(), role.rank())
  make_edit(edit after)
  saved_state.run_rules(before, after, edit tx)
  tx.broken_rule.map(rule => Text(rule.text()))
}

// The same for an edit of the sample, which is recorded in the history as a mutation's would be.
fn stops(role: Role, make_edit: fn(edit State)) -> Text? {
  before = sample_state()
  broken_rule(before, role, db => {
    make_edit(edit db)
    db.record_changes(before)
  })
}

fn State.record_changes(edit self, before: State) {
  for area in Duty.all {
    for id in ["1", "2", "sync", "export", "free", "team"] {
      if @has_changed(before, area, id) { @add_entry(area, id) }
    }
  }
}

fn State.add_entry(edit self, area: Duty, subject_id: Str) {
  @history.insert("{@history.size()}", entry_about(area, subject_id))
}

fn unless(is_allowed: Bool, rule: Str) -> Text? {
  if is_allowed { none } else { rule }
}

test "only an admin can set someone else's name" {
  role = each(Role.all)
  expect stops(role, db => db.names.put("ann", "Ann")) is none
  expect stops(role, db => db.names.put("bo", "Bo"))
    == unless(role is :admin, "only an admin can set someone else's name")
  expect stops(role, db => db.former_names.put(("bo", "0"), "Bo"))
    == unless(role is :admin, "only an admin can set someone else's name")
}

test "nobody is given a name that looks like someone else's" {
  rule = "nobody is given a name that looks like someone else's"
  var before = sample_state()
  before.names.put("bo", "Bo Li")
  before.names.put("cy", "Cy")
  expect broken_rule(before, :admin, db => db.names.put(each("ann", "cy"), "bo  li")) == rule
  expect broken_rule(before, :admin, db => db.names.put("bo", "BO LI")) is none

  // An earlier release let two people share a name, and that mustn't stop anything else.
  before.names.put("di", "Cy")
  expect broken_rule(before, :admin, db => db.names.put("ann", "Ann")) is none
}

test "no person, plan or feature is given a name that's blank, but one that has it keeps it" {
  (name, is_saved) = (each("\u{2800}", "\u{200e}"), each(false, true))
  var before = sample_state()
  if is_saved {
    before.names.put("ann", name)
    before.put_plan("free", Plan { name, price: "" })
    before.put_feature("sync", Feature { name, description: "" })
  }

  expect broken_rule(before, :admin, db => db.names.put("ann", name))
    == unless(is_saved, "nobody is given a name that's blank or misleading")
  outcome = broken_rule(before, :admin, db => {
    if each(false, true) {
      db.put_plan("free", Plan { name, price: "$5" })
    } else {
      db.put_feature("sync", Feature { name, description: "New." })
    }

    db.record_changes(before)
  })

  expect outcome
    == unless(is_saved, "no plan or feature is given a name that's blank or misleading")
}

test "an invitation only waits while its sender is an admin who isn't disabled" {
  var db = State {}, tx = saved_state.fake_tx("ann", Moment.epoch(), Role.admin.rank())
  allowed = members.allowed_by_app()
  bo = password_reset.invite(edit tx, "bo@example.com", allowed, database)
  rob = password_reset.invite(edit tx, "rob@example.com", allowed, database)
  (role, is_disabled, is_recorded) = (each(Role.all), each(false, true), each(false, true))
  members.set_role(edit tx, bo.id, role.rank(), allowed, database)
  if is_disabled { members.disable(edit tx, bo.id, allowed, database) }
  db.names.put(rob.id, "Rob")
  if is_recorded { db.inviters.put(rob.id, bo.id) }

  saved_state.run_rules(State {}, db, edit tx)
  expect tx.broken_rule.map(rule => Text(rule.text())) == unless(
    role is :admin and not is_disabled and is_recorded,
    "an invitation only waits while its sender is an admin who isn't disabled",
  )
}

test "only an admin can change the plans" {
  role = each(Role.all)
  expect stops(role, db => db.put_plan("team", Plan { name: "Team", price: "" }))
    == unless(role is :admin, "only an admin can change the plans")
}

test "only an engineer or an admin can change a feature or its state" {
  role = each(Role.all)
  rule = "only an engineer or an admin can change a feature or its state"
  expected = unless(role is :engineer | :admin, rule)
  feature = Feature { name: "Export", description: "" }
  expect stops(role, db => db.put_feature("export", feature)) == expected
  expect stops(role, db => db.statuses.put(("sync", "free"), status(:trial))) == expected
}

test "only an engineer or an admin can change an announcement" {
  role = each(Role.all)
  var before = sample_state()
  if each(false, true) {
    before.put_announcements("sync", ["free"], announcement(day: 10))
  }

  is_called_off = before.announcements.size() > 0 and each(false, true)
  outcome = broken_rule(before, role, db => {
    db.put_announcements("sync", ["free"], announcement())
    if is_called_off { db.remove_announcement("sync", "free") }
    db.record_changes(before)
  })

  expect outcome
    == unless(role is :engineer | :admin, "only an engineer or an admin can change an announcement")
}

test "a withdrawal is only announced while the feature is available or in trial" {
  rule = "a withdrawal is only announced while the feature is available or in trial"
  (stage, is_announced_first) = (each(Stage.all), each(false, true))
  var before = sample_state()
  if is_announced_first {
    before.put_announcements("sync", ["free"], announcement())
  } else {
    before.statuses.put(("sync", "free"), status(stage))
  }

  outcome = broken_rule(before, :engineer, db => {
    db.put_announcements("sync", ["free"], announcement())
    db.statuses.put(("sync", "free"), status(stage))
    db.record_changes(before)
  })

  expect outcome == unless(stage is :available | :trial, rule)
  expect stops(:engineer, db => db.put_announcements("sync", ["gone"], announcement())) == rule
}

test "only a marketer or an admin can change a sentence" {
  role = each(Role.all)
  expected = unless(role is :marketer | :admin, "only a marketer or an admin can change a sentence")
  expect stops(role, db => db.put_sentence("2", in_sync())) == expected
  expect stops(role, db => db.remove_sentence("1")) == expected
}

test "a sentence's plan and features exist" {
  wrong = each(
    Sentence { ..revised(), plan_id: "gone" },
    Sentence { ..revised(), feature_ids: ["sync", "gone"] },
  )
  expect stops(:admin, db => db.put_sentence("1", wrong)) == "a sentence's plan and features exist"
}

test "what a sentence names isn't deleted" {
  rule = "what a sentence names isn't deleted"
  expect stops(:admin, db => db.remove_plan("free")) == rule
  expect stops(:admin, db => db.remove_feature("sync")) == rule
}

fn stops_marking(stage: Stage, publication: Publication) -> Text? {
  stops(:admin, db => {
    db.statuses.put(("sync", "free"), status(stage))
    db.put_sentence("1", Sentence { ..revised(), publication })
  })
}

test "a sentence is only published as far as its features support it" {
  rule = "a sentence is only published as far as its features support it"
  expect stops_marking(:available, :plain) is none and stops_marking(:trial, :labeled) is none
  expect stops_marking(:trial, :plain) == rule
  expect stops_marking(each(:planned, :withdrawn), each(:plain, :labeled)) == rule
}

test "a published sentence doesn't lose a feature while its words stay the same" {
  rule = "a published sentence doesn't lose a feature while its words stay the same"
  (publication, text) = (each(Publication.all), each("Always in sync.", "ALWAYS in  sync.", "New."))
  var before = sample_state(publication: publication)
  before.put_feature("export", Feature { name: "Export", description: "" })
  before.statuses.put(("export", "free"), status(:available))
  choices: List<List<Text>> = [["sync"], ["export", "sync"], ["export"]]
  for feature_ids in choices {
    if text == in_sync().text and feature_ids == ["sync"] { continue }  // That's no change.
    outcome = broken_rule(before, :admin, db => {
      db.put_sentence("1", Sentence { ..revised(), text, feature_ids, publication })
      db.add_entry(:sentences, "1")
    })

    expect outcome
      == unless(publication is :draft or text == "New." or feature_ids.has("sync"), rule)
  }
}

test "each change to a sentence raises its revision" {
  revision = each(0, 1, 2)
  expect stops(:marketer, db => db.put_sentence("1", Sentence {
    ..in_sync(),
    text: "New.",
    revision,
  })) == unless(revision == 2, "each change to a sentence raises its revision")
}

// Records a change to Sync, by someone who was shown these sentences.
fn State.add_warning(edit self, warned_of: List<Text>) {
  @history.insert("{@history.size()}", Entry { ..entry_about(:features, "sync"), warned_of })
}

test "a published sentence isn't deleted, though its feature may be withdrawn" {
  before = sample_state(publication: each(:plain, :labeled))
  expect broken_rule(before, :admin, db => db.remove_sentence("1"))
    == "a published sentence isn't deleted"
  expect broken_rule(before, :admin, db => {
    db.statuses.put(("sync", "free"), status(:withdrawn))
    db.add_warning(["1"])
  }) is none
}

const warning_rule = "a published sentence is only weakened by someone who was warned of it"

test "a warning is needed just when a published sentence becomes less ready" {
  (publication, from, to) = (each(Publication.all), each(Stage.all), each(Stage.all))
  var before = sample_state(publication: publication)
  before.statuses.put(("sync", "free"), status(from))
  is_weakened = publication is not :draft
    and ((from, to) is (:available, :trial) | (:available | :trial, :planned | :withdrawn))

  outcome = broken_rule(before, :engineer, db => {
    db.statuses.put(("sync", "free"), status(to))
    db.record_changes(before)
  })

  expect outcome == unless(not is_weakened, warning_rule)
}

test "a warning has to be new, and to name every sentence, even if a state is just removed" {
  var before = sample_state(publication: :plain)
  before.put_sentence("2", Sentence { ..in_sync(), publication: :labeled })
  before.add_warning(["1", "2"])
  warnings: List<List<Text>> = [[], ["1"], ["2"], ["1", "2"]]
  for warned_of in warnings {
    outcome = broken_rule(before, :engineer, db => {
      db.statuses.remove(("sync", "free"))
      db.add_warning(warned_of)
    })

    expect outcome == unless(warned_of.size == 2, warning_rule)
  }
}

test "being shown a plan's sentences doesn't stand for a warning that they'd be weakened" {
  outcome = broken_rule(sample_state(publication: :plain), :admin, db => {
    db.put_plan("free", Plan { name: "Free", price: "$5" })
    db.history.put("shown", Entry { ..entry_about(:plans, "free"), warned_of: ["1"] })
    db.statuses.put(("sync", "free"), status(:withdrawn))
    db.add_entry(:features, "sync")
  })

  expect outcome == warning_rule
}

test "taking a sentence down in the same change doesn't spare the warning" {
  outcome = broken_rule(sample_state(publication: :plain), :admin, db => {
    db.statuses.put(("sync", "free"), status(:withdrawn))
    db.put_sentence("1", revised())
    db.add_entry(:features, "sync")
    db.add_entry(:sentences, "1")
  })

  expect outcome == warning_rule
}

const shown_rule =
  "a plan is only renamed or repriced by someone who was shown what's published on it"

test "a plan's new name or price needs a new warning, of just what's published on it" {
  var before = sample_state(publication: :plain)
  before.put_plan("team", Plan { name: "Team", price: "" })
  before.put_sentence("2", Sentence { ..in_sync(), publication: :labeled })
  before.put_sentence("3", in_sync())
  before.put_sentence("4", Sentence { ..in_sync(), plan_id: "team", publication: :plain })
  before.history.put("earlier", Entry { ..entry_about(:plans, "free"), warned_of: ["1", "2"] })
  plan = each(Plan { name: "Starter", price: "" }, Plan { name: "Free", price: "$5" })
  warnings: List<List<Text>> = [[], ["1"], ["2"], ["1", "2"], ["1", "2", "3"], ["1", "2", "4"]]
  for warned_of in warnings {
    outcome = broken_rule(before, :admin, db => {
      db.put_plan("free", plan)
      db.history.put("new", Entry { ..entry_about(:plans, "free"), warned_of })
    })

    expect outcome == unless(warned_of == ["1", "2"], shown_rule)
  }
}

const accepted_rule =
  "a published sentence only comes to rely on an announced withdrawal if its date was accepted"

// Sync and Export are available on Free and Team, and Sync is announced on both.
fn announced_state(sentence: Sentence) -> State {
  var sample = sample_state()
  sample.put_plan("team", Plan { name: "Team", price: "" })
  sample.put_feature("export", Feature { name: "Export", description: "" })
  for plan_id in ["free", "team"] {
    for id in ["sync", "export"] { sample.statuses.put((id, plan_id), status(:available)) }
    sample.put_announcements("sync", [plan_id], announcement())
  }

  sample.put_sentence("1", sentence)
  sample
}

test "an announced date has to be accepted by just the changes that newly publish a reliance on it" {
  published = Sentence { ..in_sync(), publication: :plain }
  (was, is_new) = each(
    (in_sync(), true),
    (Sentence { ..published, plan_id: "team" }, true),
    (Sentence { ..published, feature_ids: ["export"] }, true),
    (published, false),
  )
  publication = each(Publication.all)
  outcome = broken_rule(announced_state(was), :marketer, db => {
    db.put_sentence("1", Sentence { ..revised(), text: "New.", publication })
    db.add_entry(:sentences, "1")
  })

  expect outcome == unless(publication is :draft or not is_new, accepted_rule)
}

test "an acceptance has to be new, and of that sentence, feature and date" {
  right = Withdrawal { feature_id: "sync", date: announcement().date }
  var before = announced_state(in_sync())
  before.history.put("earlier", Entry { ..entry_about(:sentences, "2"), accepted: [right] })
  id = each("1", "2")
  accepted = each(
    right,
    Withdrawal { ..right, feature_id: "export" },
    Withdrawal { ..right, date: announcement(day: 8).date },
  )
  outcome = broken_rule(before, :marketer, db => {
    db.put_sentence("1", Sentence { ..revised(), text: "New." })
    db.put_sentence("2", Sentence { ..in_sync(), publication: :plain })
    db.record_changes(before)
    db.history.put("new", Entry { ..entry_about(:sentences, id), accepted: [accepted] })
  })

  expect outcome == unless(id == "2" and accepted == right, accepted_rule)
}

test "the history is only added to, in one's own name" {
  rule = "the history is only added to, in one's own name"
  own = entry_about(:plans, "free")
  other = Entry { ..own, user_id: "bo" }
  var before = sample_state()
  before.history.put("by ann", own)
  before.history.put("by bo", other)
  expect broken_rule(before, :admin, db => {
    db.put_plan("free", Plan { name: "Starter", price: "" })
    db.history.put("new", own)
  }) is none

  expect broken_rule(before, :admin, db => db.history.put("new", other)) == rule
  expect broken_rule(before, :admin, db => db.history.put("by bo", own)) == rule
  expect broken_rule(before, :admin, db => db.history.remove("by ann")) == rule
}

const name_rule = "an entry keeps the name that it was made under"

test "an author's name can't just be replaced or removed" {
  var before = sample_state()
  before.names.put("ann", "Ann")
  before.names.put("bo", "Bo")
  before.add_entry(:plans, "free")
  expect broken_rule(before, each(Role.all), db => db.names.put("ann", "Cy")) == name_rule
  expect broken_rule(before, :admin, db => db.names.remove("ann")) == name_rule
  expect broken_rule(before, :admin, db => db.names.put("bo", "Cy")) is none
  expect broken_rule(before, :admin, db => db.names.remove("bo")) is none
}

test "an author's old name has to be kept, for just the entries that were made under it" {
  var before = sample_state()
  before.names.put("ann", "Anne")
  before.history.put("2", entry_about(:plans, "free"))
  before.former_names.put(("ann", "3"), "Ann")
  before.history.put("5", entry_about(:plans, "free"))
  (given_up_at, kept) = (each("1", "4", "6"), each("Anne", "Cy"))
  outcome = broken_rule(before, :viewer, db => {
    db.former_names.put(("ann", given_up_at), kept)
    db.names.put("ann", "Annie")
  })

  expect outcome == unless(given_up_at == "6" and kept == "Anne", name_rule)
  expect broken_rule(before, :admin, db => db.former_names.put(("ann", "3"), "Cy")) == name_rule
  expect broken_rule(before, :admin, db => db.former_names.remove(("ann", "3"))) == name_rule
}

type SampleEdit =
  | add_sentence
  | reword
  | publish
  | delete_sentence
  | add_feature
  | rename_feature
  | delete_feature
  | set_state
  | clear_state
  | announce
  | call_off
  | add_plan
  | rename_plan
  | reprice
  | delete_plan

// Where the history has to record each edit.
table SampleEdit.subject(self) -> (Duty, Str) {
  :add_sentence                            => (:sentences, "2")
  :reword or :publish or :delete_sentence  => (:sentences, "1")
  :add_feature                             => (:features, "export")
  :rename_feature or :delete_feature       => (:features, "spare")
  :set_state or :clear_state               => (:features, "sync")
  :announce or :call_off                   => (:features, "sync")
  :add_plan                                => (:plans, "team")
  :rename_plan or :reprice or :delete_plan => (:plans, "spare")
}

fn State.make(edit self, change: SampleEdit) {
  match change {
    :add_sentence => @put_sentence("2", in_sync())
    :reword => @put_sentence("1", Sentence { ..revised(), text: "Mostly in sync." })
    :publish => @put_sentence("1", Sentence { ..revised(), publication: :plain })
    :delete_sentence => @remove_sentence("1")
    :add_feature => @put_feature("export", Feature { name: "Export", description: "" })
    :rename_feature => @put_feature("spare", Feature { name: "Renamed", description: "" })
    :delete_feature => @remove_feature("spare")
    :set_state => @statuses.put(("sync", "free"), status(:trial))
    :clear_state => @statuses.remove(("sync", "free"))
    :announce => @put_announcements("sync", ["free"], announcement())
    :call_off => @remove_announcement("sync", "spare")
    :add_plan => @put_plan("team", Plan { name: "Team", price: "" })
    :rename_plan => @put_plan("spare", Plan { name: "Renamed", price: "" })
    :reprice => @put_plan("spare", Plan { name: "Spare", price: "$5" })
    :delete_plan => @remove_plan("spare")
  }
}

test "each change needs a new entry in the history, about what was changed" {
  rule = "each change to a sentence, a feature or a plan is in the history"
  change = each(SampleEdit.all)
  (area, id) = change.subject()
  var before = sample_state()
  before.put_plan("spare", Plan { name: "Spare", price: "" })
  before.put_feature("spare", Feature { name: "Spare", description: "" })
  before.statuses.put(("sync", "spare"), status(:trial))
  before.statuses.put(("spare", "free"), status(:trial))
  before.put_announcements("sync", ["spare"], announcement())
  before.add_entry(area, id)  // An earlier entry doesn't count.
  expect broken_rule(before, :admin, db => db.make(change)) == rule

  for entry_area in Duty.all {
    for entry_id in [id, "free"] {
      outcome = broken_rule(before, :admin, db => {
        db.make(change)
        db.add_entry(entry_area, entry_id)
      })

      expect outcome == unless(entry_area == area and entry_id == id, rule)
    }
  }
}

test "each new entry in the history is about something that changed" {
  rule = "each new entry in the history is about something that changed"
  var before = sample_state()
  before.put_feature("export", Feature { name: "Export", description: "" })
  before.put_sentence("1", Sentence { ..in_sync(), feature_ids: ["sync", "export"] })
  (area, id) = each((Duty.sentences, "1"), (Duty.features, "sync"), (Duty.plans, "free"))
  outcome = broken_rule(before, :admin, db => {
    match area {
      :sentences => db.put_sentence(id, Sentence { ..revised(), feature_ids: ["export", "sync"] })
      :features => db.put_feature(id, Feature { name: "Sync", description: "" })
      :plans => db.put_plan(id, Plan { name: "Free", price: "", position: 3 })
    }

    db.add_entry(area, id)

    // A real change to something else is no excuse.
    db.statuses.put(("export", "free"), status(:trial))
    db.add_entry(:features, "export")
  })

  expect outcome == rule
}

test "the plans' order isn't in the history" {
  moved = Plan { name: "Free", price: "", position: 3 }
  before = sample_state(publication: each(Publication.all))
  expect broken_rule(before, :admin, db => db.put_plan("free", moved)) is none
}
