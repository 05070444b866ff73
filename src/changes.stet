// The only ways to edit the register's tables. `State.rules` checks whatever they do.
part of state

// The old name is kept for the entries that were made under it.
pub fn State.rename(edit self, edit tx: saved_state.Tx, user_id: Str, take name: UserName) {
  if @names.get(user_id) is some(was) { @former_names.insert((user_id, tx.new_id()), was) }
  @names.put(user_id, name)
}

pub fn State.remove_names(edit self, user_id: Str) {
  @names.remove(user_id)
  _ = @former_names.remove_range(:under(user_id))
}

pub fn State.insert_plan(edit self, id: Str, take plan: Plan) { @plans.insert(id, plan) }

pub fn State.put_plan(edit self, id: Str, take plan: Plan) { @plans.put(id, plan) }

pub fn State.arrange_plans(edit self, user: User, order: [Text]) {
  for position, id in order {
    invariant every any_id: Text {
      is_same_plan((old self).plans.row(any_id), @plans.row(any_id))
    }

    @plans.put(id, Plan { ..@plan(user, id), position })
  }
}

pub fn State.remove_plan(edit self, id: Str) {
  @plans.remove(id)
  for feature_id in @features.all().keys() {
    invariant every feature: Text, plan: Text {
      plan == id or @statuses.row((feature, plan)) == (old self).statuses.row((feature, plan))
    }

    invariant every feature: Text, plan: Text {
      plan == id or @announcement_row(feature, plan) == (old self).announcement_row(feature, plan)
    }

    @statuses.remove((feature_id, id))
    @announcements.remove((feature_id, id))
  }
}

pub fn State.insert_feature(edit self, id: Str, take feature: Feature) {
  @features.insert(id, feature)
}

pub fn State.put_feature(edit self, id: Str, take feature: Feature) { @features.put(id, feature) }

pub fn State.remove_feature(edit self, id: Str) {
  @features.remove(id)
  _ = @statuses.remove_range(:under(id))
  _ = @announcements.remove_range(:under(id))
}

// A plan where the feature already has that state keeps its old note and author. An announcement
// ends where the feature stops being offered.
pub fn State.change_stage(edit self, tx: saved_state.Tx, change: StageChange, note: Note) {
  // It does just what a preview expects, and touches no other feature, plan or sentence.
  claim every feature_id: Text, plan_id: Text {
    @saved_stage(feature_id, plan_id) == (old self).stage_after(change, feature_id, plan_id)
  }

  claim every sentence: Sentence {
    @right_verdict(sentence) == (old self).right_verdict_after(change, sentence)
  }

  claim identical(self, State { ..old self, statuses: @statuses, announcements: @announcements })
  claim @statuses.has_same_origin((old self).statuses)
  claim every feature_id: Text, plan_id: Text {
    @saved_stage(feature_id, plan_id) != (old self).saved_stage(feature_id, plan_id)
      or @statuses.row((feature_id, plan_id)) == (old self).statuses.row((feature_id, plan_id))
  }

  claim @announcements.has_same_origin((old self).announcements)
  claim @has_ended_announcements(old self)

  status = Status { stage: change.stage, note, user_id: tx.user_id, at: tx.now }
  for done, plan_id in change.plan_ids {
    invariant every feature: Text, plan: Text {
      is_done = feature == change.feature_id and change.plan_ids[..done].has(plan)
      @saved_stage(feature, plan)
        == if is_done { change.stage } else { (old self).saved_stage(feature, plan) }
    }

    invariant every feature: Text, plan: Text {
      @saved_stage(feature, plan) != (old self).saved_stage(feature, plan)
        or @statuses.row((feature, plan)) == (old self).statuses.row((feature, plan))
    }

    invariant @has_ended_announcements(old self)

    if @saved_stage(change.feature_id, plan_id) != change.stage {
      @statuses.put((change.feature_id, plan_id), status)
      if not change.stage.is_offered() { @announcements.remove((change.feature_id, plan_id)) }
    }
  }
}

pub fn State.put_announcements(
  edit self,
  feature_id: Str,
  plan_ids: [Text],
  announcement: Announcement,
) {
  for done, plan_id in plan_ids {
    invariant @announcements.has_same_origin((old self).announcements)
    invariant every feature: Text, plan: Text {
      is_done = feature == feature_id and plan_ids[..done].has(plan)
      @announcement_row(feature, plan)
        == if is_done { announcement } else { (old self).announcement_row(feature, plan) }
    }

    @announcements.put((feature_id, plan_id), announcement)
  }
}

pub fn State.remove_announcement(edit self, feature_id: Str, plan_id: Str) {
  @announcements.remove((feature_id, plan_id))
}

pub fn State.insert_sentence(edit self, id: Str, take sentence: Sentence) {
  @sentences.insert(id, sentence)
}

pub fn State.put_sentence(edit self, id: Str, take sentence: Sentence) {
  @sentences.put(id, sentence)
}

pub fn State.remove_sentence(edit self, id: Str) { @sentences.remove(id) }

pub fn State.record(edit self, edit tx: saved_state.Tx, take event: Event) {
  @history.insert(tx.new_id(), Entry { user_id: tx.user_id, at: tx.now, event })
}

// This vouches that the user has seen these sentences, so main.stet limits who may call it.
pub fn State.record_confirmation(
  edit self,
  edit tx: saved_state.Tx,
  take event: Event,
  take warned_of: List<Text>,
) {
  @history.insert(tx.new_id(), Entry { user_id: tx.user_id, at: tx.now, event, warned_of })
}

// This vouches that the user has seen these dates, so main.stet limits who may call it too.
pub fn State.record_acceptance(
  edit self,
  edit tx: saved_state.Tx,
  take event: Event,
  take accepted: List<Withdrawal>,
) {
  @history.insert(tx.new_id(), Entry { user_id: tx.user_id, at: tx.now, event, accepted })
}
