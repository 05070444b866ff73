// Where a withdrawal may be announced, which is rule 9 of NOTES.md.
part of state

// Otherwise an old announcement would come back when its feature did.
fn only_offered_features_are_announced(before: State, after: State, edit tx: saved_state.Tx) {
  are_offered = after.announcements.all_changes(
    before.announcements,
    (key, _, _) => after.may_stay_announced(key),
  ) and after.statuses.all_changes(before.statuses, (key, _, _) => after.may_stay_announced(key))
  kept = tx.keeps_rule(
    "a withdrawal is only announced while the feature is available or in trial",
    are_offered,
  )
  proved require kept
}

fn State.may_stay_announced(self, key: (Text, Text)) -> Bool {
  not @announcements.has(key) or @statuses.get(key)?.stage is some(:available | :trial)
}
