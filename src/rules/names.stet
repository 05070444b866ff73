// Which names may be given, and which invitations may wait. The numbers are those in NOTES.md.
part of state

// Rule 15. The screens show who did something by their name alone.
fn people_get_distinct_names(before: State, after: State, edit tx: saved_state.Tx) {
  are_distinct = after.names.all_changes(before.names, (member_id, _, now) => {
    name = now else return true
    after.names.all()
      .to_list()
      .all(((id, other)) => id == member_id or not sameness.is_same_for_new_name(other, name))
  })

  kept = tx.keeps_rule("nobody is given a name that looks like someone else's", are_distinct)
  proved require kept
}

// Also rule 15.
fn people_get_allowed_names(before: State, after: State, edit tx: saved_state.Tx) {
  are_allowed = after.names.all_new_values(
    before.names,
    it => it,
    name => naming.fault_in(name, :person) is none,
  )
  kept = tx.keeps_rule("nobody is given a name that's blank or misleading", are_allowed)
  proved require kept
}

// Also rule 15.
fn plans_and_features_get_allowed_names(before: State, after: State, edit tx: saved_state.Tx) {
  are_allowed = after.plans.all_new_values(
    before.plans,
    it => it.name,
    name => naming.fault_in(name, :plan_or_feature) is none,
  )
    and after.features.all_new_values(
      before.features,
      it => it.name,
      name => naming.fault_in(name, :plan_or_feature) is none,
    )
  kept = tx.keeps_rule("no plan or feature is given a name that's blank or misleading", are_allowed)
  proved require kept
}

// Rule 17. Otherwise an admin who's removed could come back by a second address. This isn't proved,
// since it rests on the sign-in's members. They have no `before`, so it reads every row.
fn invitations_need_an_active_sender(before: State, after: State, edit tx: saved_state.Tx) {
  has_sender = after.names.all_changes(before.names, (member_id, was, _) => {
    was is not none or after.inviters.has(member_id) or not is_invited(tx.members, member_id)
  })

  senders_are_admins = after.inviters.all().to_list().all(((member_id, sender_id)) => {
    not is_invited(tx.members, member_id) or is_active_admin(tx.members, sender_id)
  })

  tx.guard_rule(
    "an invitation only waits while its sender is an admin who isn't disabled",
    has_sender and senders_are_admins,
  )
}

fn is_invited(everyone: members.Members, id: Str) -> Bool { everyone.get(id)?.invited == true }

fn is_active_admin(everyone: members.Members, id: Str) -> Bool {
  everyone.get(id) is some(member)
    and roles.with_rank(member.role) is :admin
    and not member.disabled
}
