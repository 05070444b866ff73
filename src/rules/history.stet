// What the history has to have, and keep. The numbers are those in NOTES.md.
part of state

// Rule 10.
fn history_only_grows(before: State, after: State, edit tx: saved_state.Tx) {
  are_new_and_own = after.history.all_changes(before.history, (_, was, now) => {
    was is none and now?.user_id == tx.user_id
  })

  kept = tx.keeps_rule("the history is only added to, in one's own name", are_new_and_own)
  proved require kept
}

// Also rule 10. This isn't proved, since it rests on the order of new ids, and on the sign-in,
// which keeps out anyone who's only invited.
fn entries_keep_their_names(before: State, after: State, edit tx: saved_state.Tx) {
  keep_names = after.names.all_changes(before.names, (member_id, was, _) => {
    was is none or after.keeps_author(before, member_id)
  })
    and after.former_names.all_changes(
      before.former_names,
      (key, _, _) => after.keeps_author(before, key.0),
    )

  tx.guard_rule("an entry keeps the name that it was made under", keep_names)
}

// Whether each of this person's entries is under the name that it had in `before`.
fn State.keeps_author(self, before: State, user_id: Str) -> Bool {
  before.history.all().to_list().all(((id, entry)) => {
    entry.user_id != user_id or @name_on_entry(user_id, id) == before.name_on_entry(user_id, id)
  })
}

// The first half of rule 11.
fn changes_have_entries(before: State, after: State, edit tx: saved_state.Tx) {
  kept = tx.keeps_rule(
    "each change to a sentence, a feature or a plan is in the history",
    after.has_recorded_changes(before),
  )
  proved require kept
}

// Whether each row that has changed since `before` has a new entry in the history.
fn State.has_recorded_changes(self, before: State) -> Bool {
  claim if @is_recorded_since(before) { result }

  @sentences.all_changes(before.sentences, (id, _, _) => @has_recorded(before, :sentences, id))
    and @features.all_changes(before.features, (id, _, _) => @has_recorded(before, :features, id))
    and @plans.all_changes(before.plans, (id, was, now) => {
      is_same_plan(was, now) or @has_recorded(before, :plans, id)
    })
    and @statuses.all_changes(before.statuses, (key, _, _) => @has_recorded_on_plan(before, key))
    and @announcements.all_changes(
      before.announcements,
      (key, _, _) => @has_recorded_on_plan(before, key),
    )
}

// The entry for a deleted plan stands for the states and the announcements that went with it.
fn State.has_recorded_on_plan(self, before: State, key: (Text, Text)) -> Bool {
  (feature_id, plan_id) = key
  @has_recorded(before, :features, feature_id)
    or (not @plans.has(plan_id) and @has_recorded(before, :plans, plan_id))
}

fn State.has_recorded(self, before: State, area: Duty, subject_id: Str) -> Bool {
  @has_added(before, entry => entry.event.area == area and entry.event.subject_id == subject_id)
}

// Whether the history has such an entry that it didn't have in `before`.
fn State.has_added(self, before: State, is_wanted: fn(Entry) -> Bool) -> Bool {
  not @history.all_changes(before.history, (_, _, now) => {
    not (now is some(entry) and is_wanted(entry))
  })
}

// The second half of rule 11.
fn entries_have_changes(before: State, after: State, edit tx: saved_state.Tx) {
  are_truthful = after.history.all_changes(before.history, (_, _, now) => {
    entry = now else return true
    after.has_changed(before, entry.event.area, entry.event.subject_id)
  })

  kept =
    tx.keeps_rule("each new entry in the history is about something that changed", are_truthful)
  proved require kept
}

fn State.has_changed(self, before: State, area: Duty, id: Str) -> Bool {
  match area {
    :sentences => not is_same_sentence(before.sentences.get(id), @sentences.get(id))
    :features => before.features.get(id) != @features.get(id)
      or not @statuses.all_changes(before.statuses, ((feature_id, _), _, _) => feature_id != id)
      or not @announcements.all_changes(before.announcements, (key, _, _) => key.0 != id)
    :plans => not is_same_plan(before.plans.get(id), @plans.get(id))
  }
}

// A sentence's revision doesn't count, and nor does the order of its features.
fn is_same_sentence(was: Sentence?, now: Sentence?) -> Bool {
  (some(earlier), some(later)) = (was, now) else return was == now
  later == Sentence { ..earlier, feature_ids: later.feature_ids, revision: later.revision }
    and earlier.feature_ids.all(id => later.feature_ids.has(id))
    and later.feature_ids.all(id => earlier.feature_ids.has(id))
}

// A plan's place in the order doesn't count.
fn is_same_plan(was: Plan?, now: Plan?) -> Bool {
  was.map(it => Plan { ..it, position: 0 }) == now.map(it => Plan { ..it, position: 0 })
}
