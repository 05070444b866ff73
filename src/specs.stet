// What claims in other files say about the saved rows, which are private. None of this is built.
part of state

// ## Rows

pub spec fn State.sentence_rows(self) -> [(Text, Sentence)] { @sentences.entries() }
pub spec fn State.sentence_row(self, id: Str) -> Sentence? { @sentences.row(id) }
pub spec fn State.plan_rows(self) -> [(Text, Plan)] { @plans.entries() }
pub spec fn State.plan_row(self, id: Str) -> Plan? { @plans.row(id) }
pub spec fn State.feature_rows(self) -> [(Text, Feature)] { @features.entries() }
pub spec fn State.feature_row(self, id: Str) -> Feature? { @features.row(id) }

pub spec fn State.stage_in_rows(self, feature_id: Str, plan_id: Str) -> Stage {
  if @statuses.row((feature_id, plan_id)) is some(status) { status.stage } else { :planned }
}

pub spec fn State.announcement_row(self, feature_id: Str, plan_id: Str) -> Announcement? {
  @announcements.row((feature_id, plan_id))
}

// Whether the register is as it was in `before`, apart from one sentence and the history.
pub spec fn State.differs_only_in_sentence(self, before: State, id: Str) -> Bool {
  identical(self, State { ..before, sentences: @sentences, history: @history })
    and every other: Text {
      other == id or @sentences.row(other) == before.sentences.row(other)
    }
}

// The same, apart from one plan and the history.
pub spec fn State.differs_only_in_plan(self, before: State, id: Str) -> Bool {
  identical(self, State { ..before, plans: @plans, history: @history })
    and every other: Text { other == id or @plans.row(other) == before.plans.row(other) }
}

// The same, apart from the features' states, their announcements and the history.
pub spec fn State.differs_only_in_stages(self, before: State) -> Bool {
  identical(self, State {
    ..before,
    statuses: @statuses,
    announcements: @announcements,
    history: @history,
  })
}

// The same, apart from the announcements and the history.
pub spec fn State.differs_only_in_announcements(self, before: State) -> Bool {
  identical(self, State { ..before, announcements: @announcements, history: @history })
}

// The same, apart from what one person is and was called.
pub spec fn State.differs_only_in_name(self, before: State, user_id: Str) -> Bool {
  identical(self, State { ..before, names: @names, former_names: @former_names })
    and every other: Text {
      other == user_id or @names.row(other) == before.names.row(other)
    }
}

// Rule 4 of NOTES.md, for one sentence and then for all of them.
pub spec fn State.has_rows_for(self, plan_id: Str, feature_ids: [Text]) -> Bool {
  @plans.row(plan_id) is not none and every id in feature_ids { @features.row(id) is not none }
}

pub spec fn State.is_valid(self) -> Bool {
  every id: Text {
    if @sentences.row(id) is some(sentence) {
      @has_rows_for(sentence.plan_id, sentence.feature_ids)
    }
  }
}

pub proof fn new_state_is_valid() { claim State {}.is_valid() }

// Whether each plan and feature has the name that it had in `before`, or one with no fault.
pub spec fn State.gives_only_allowed_names_since(self, before: State) -> Bool {
  every id: Text {
    (if @plans.row(id) is some(plan) {
      before.plans.row(id)?.name == plan.name
        or naming.fault_in(plan.name, :plan_or_feature) is none
    })
      and if @features.row(id) is some(feature) {
        before.features.row(id)?.name == feature.name
          or naming.fault_in(feature.name, :plan_or_feature) is none
      }
  }
}

// ## Verdicts
// These are rule 2 of NOTES.md. They call none of the code, so that they can't share its mistakes.

spec fn least_ready(feature_ids: [Text], stage_of: fn(Text) -> Stage) -> Verdict {
  if every id in feature_ids { stage_of(id) is :available } { return :holds }
  if any id in feature_ids { stage_of(id) is :planned | :withdrawn } { return :unsupported }
  :needs_label
}

pub spec fn State.right_verdict(self, sentence: Sentence) -> Verdict {
  least_ready(sentence.feature_ids, id => @stage_in_rows(id, sentence.plan_id))
}

pub spec fn State.right_verdict_after(self, change: StageChange, sentence: Sentence) -> Verdict {
  least_ready(sentence.feature_ids, id => {
    is_changed = id == change.feature_id and change.plan_ids.has(sentence.plan_id)
    if is_changed { change.stage } else { @stage_in_rows(id, sentence.plan_id) }
  })
}

// Whether that sentence needs no correcting.
pub spec fn State.supports(self, id: Str) -> Bool {
  if @sentences.row(id) is some(sentence) {
    @right_verdict(sentence).allows(sentence.publication)
  } else {
    true
  }
}

pub spec fn State.supports_every_sentence(self) -> Bool {
  every id: Text { @supports(id) }
}

// ## Announcements

pub spec fn State.relies_on_announced(self, sentence: Sentence) -> Bool {
  sentence.publication is not :draft
    and any id in sentence.feature_ids { @announcement_row(id, sentence.plan_id) is not none }
}

pub spec fn State.has_nothing_announced_published(self) -> Bool {
  every id: Text {
    if @sentences.row(id) is some(sentence) { not @relies_on_announced(sentence) }
  }
}

// Whether those have ended whose feature has become planned or withdrawn, and the rest are the
// same.
pub spec fn State.has_ended_announcements(self, before: State) -> Bool {
  every feature_id: Text, plan_id: Text {
    stage = @stage_in_rows(feature_id, plan_id)
    has_ended =
      stage is :planned | :withdrawn and stage != before.stage_in_rows(feature_id, plan_id)
    @announcement_row(feature_id, plan_id)
      == if has_ended { none } else { before.announcement_row(feature_id, plan_id) }
  }
}

// Whether each announced feature is offered, unless neither its announcement nor its state has
// changed since `before`.
pub spec fn State.announces_only_offered_since(self, before: State) -> Bool {
  every key: (Text, Text) {
    @announcements.row(key) is none
      or @statuses.row(key)?.stage is some(:available | :trial)
      or (@announcements.row(key) == before.announcements.row(key)
        and @statuses.row(key) == before.statuses.row(key))
  }
}

// Whether this sentence tells customers that they get that feature on that plan.
pub spec fn promises(sentence: Sentence, feature_id: Str, plan_id: Str) -> Bool {
  sentence.publication is not :draft
    and sentence.plan_id == plan_id
    and sentence.feature_ids.has(feature_id)
}

// The announced withdrawals of what `now` promises and `was` didn't, in the order of its features.
pub spec fn State.withdrawals_new_to(self, was: Sentence, now: Sentence) -> [Withdrawal] {
  now.feature_ids.filter_map(feature_id => {
    announcement = try @announcement_row(feature_id, now.plan_id)
    is_new = promises(now, feature_id, now.plan_id) and not promises(was, feature_id, now.plan_id)
    if is_new { Withdrawal { feature_id, date: announcement.date } } else { none }
  })
}

// Whether that sentence promises nothing new since `before` that's announced for any date but those
// that were shown.
pub spec fn State.has_no_surprise(self, before: State, id: Str, shown: [Withdrawal]) -> Bool {
  every feature_id: Text, plan_id: Text {
    if @announcement_row(feature_id, plan_id) is some(announcement)
        and @sentences.row(id) is some(now)
        and promises(now, feature_id, plan_id) {
      (before.sentences.row(id) is some(was) and promises(was, feature_id, plan_id))
        or any it in shown { it.feature_id == feature_id and it.date == announcement.date }
    }
  }
}

// ## The history

// Whether the history has only grown since `before`, and has a new entry for each row that changed.
pub spec fn State.is_recorded_since(self, before: State) -> Bool {
  @history.has_same_origin(before.history) and every id: Text {
    (before.history.row(id) is none or @history.row(id) == before.history.row(id))
      and (@sentences.row(id) == before.sentences.row(id) or @has_new_entry(before, :sentences, id))
      and (@features.row(id) == before.features.row(id) or @has_new_entry(before, :features, id))
      and (is_same_plan(before.plans.row(id), @plans.row(id)) or @has_new_entry(before, :plans, id))
      and every plan_id: Text {
        (@statuses.row((id, plan_id)) == before.statuses.row((id, plan_id))
            and @announcements.row((id, plan_id)) == before.announcements.row((id, plan_id)))
          or @has_new_entry(before, :features, id)
      }
  }
}

pub spec fn State.has_new_entries_only_by(self, before: State, user_id: Str) -> Bool {
  every id: Text {
    @history.row(id) == before.history.row(id) or @history.row(id)?.user_id == user_id
  }
}

// Whether each entry that's new since `before` is about a row that's there now.
pub spec fn State.has_new_entries_only_about_rows(self, before: State) -> Bool {
  every id: Text {
    if before.history.row(id) is none and @history.row(id) is some(entry) {
      match entry.event.area {
        :sentences => @sentences.row(entry.event.subject_id) is not none
        :features => @features.row(entry.event.subject_id) is not none
        :plans => @plans.row(entry.event.subject_id) is not none
      }
    }
  }
}

spec fn State.has_new_entry(self, before: State, area: Duty, subject_id: Str) -> Bool {
  any id: Text {
    before.history.row(id) is none
      and @history.row(id) is some(entry)
      and entry.event.area == area
      and entry.event.subject_id == subject_id
  }
}

// The ids of the published sentences that are less ready than they were in `before`.
pub spec fn State.weakened_since(self, before: State) -> [Text] {
  weakened = before.sentence_rows().filter(((_, sentence)) => {
    sentence.publication is not :draft
      and @right_verdict(sentence).is_worse_than(before.right_verdict(sentence))
  })

  weakened.map(((id, _)) => id)
}

// Whether a new entry warned of those sentences, if there are any.
pub spec fn State.was_warned_since(self, before: State) -> Bool {
  ids = @weakened_since(before)
  has_warning = any id: Text {
    before.history.row(id) is none
      and @history.row(id) is some(entry)
      and entry.event.area is :features
      and entry.warned_of == ids
  }

  @history.has_same_origin(before.history) and (ids.size == 0 or has_warning)
}

pub proof fn stays_recorded(first: State, second: State, third: State) {
  require second.is_recorded_since(first) and third.is_recorded_since(second)
  claim third.is_recorded_since(first)
}

pub proof fn needs_no_warning(before: State, after: State) {
  require every (_, sentence) in before.sentence_rows() {
    after.right_verdict(sentence) == before.right_verdict(sentence)
  }

  claim after.weakened_since(before).size == 0
}
