// Who may change what, which is rule 1 of NOTES.md.
part of state

fn only_admins_name_others(before: State, after: State, edit tx: saved_state.Tx) {
  is_own = after.names.all_changes(before.names, (member_id, _, _) => member_id == tx.user_id)
    and after.former_names.all_changes(before.former_names, (key, _, _) => key.0 == tx.user_id)
  kept = tx.keeps_rule(
    "only an admin can set someone else's name",
    is_own or tx.role >= Role.admin.rank(),
  )
  proved require kept
}

fn only_admins_change_plans(before: State, after: State, edit tx: saved_state.Tx) {
  is_allowed =
    roles.with_rank(tx.role) is :admin or after.plans.all_changes(before.plans, (_, _, _) => false)
  kept = tx.keeps_rule("only an admin can change the plans", is_allowed)
  proved require kept
}

fn only_engineers_change_features(before: State, after: State, edit tx: saved_state.Tx) {
  are_unchanged = after.features.all_changes(before.features, (_, _, _) => false)
    and after.statuses.all_changes(before.statuses, (_, _, _) => false)
  is_allowed = roles.with_rank(tx.role) is :engineer | :admin or are_unchanged
  kept = tx.keeps_rule("only an engineer or an admin can change a feature or its state", is_allowed)
  proved require kept
}

fn only_engineers_change_announcements(before: State, after: State, edit tx: saved_state.Tx) {
  is_allowed = roles.with_rank(tx.role) is :engineer | :admin
    or after.announcements.all_changes(before.announcements, (_, _, _) => false)
  kept = tx.keeps_rule("only an engineer or an admin can change an announcement", is_allowed)
  proved require kept
}

fn only_marketers_change_sentences(before: State, after: State, edit tx: saved_state.Tx) {
  is_allowed = roles.with_rank(tx.role) is :marketer | :admin
    or after.sentences.all_changes(before.sentences, (_, _, _) => false)
  kept = tx.keeps_rule("only a marketer or an admin can change a sentence", is_allowed)
  proved require kept
}
