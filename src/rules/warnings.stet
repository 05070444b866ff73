// What someone has to be shown before a change, which its entry in the history then records. The
// numbers are those in NOTES.md.
part of state

// Rule 12.
fn weakened_sentences_were_shown(before: State, after: State, edit tx: saved_state.Tx) {
  kept = tx.keeps_rule(
    "a published sentence is only weakened by someone who was warned of it",
    after.has_warned_of_all_weakened(before),
  )
  proved require kept
}

// Whether a new entry warned of just the published sentences that are less ready than in `before`.
fn State.has_warned_of_all_weakened(self, before: State) -> Bool {
  claim if @was_warned_since(before) { result }

  // This spares most changes the walk, since only a feature's state can weaken a sentence.
  if @statuses.all_changes(before.statuses, (_, _, _) => false) { return true }

  weakened = before.sentences.all().to_list().filter(((_, sentence)) => {
    sentence.publication is not :draft and @judge(sentence).is_worse_than(before.judge(sentence))
  })

  ids = weakened.map(((id, _)) => id)
  prove ids == @weakened_since(before)
  ids.is_empty()
    or @has_added(before, entry => entry.event.area is :features and entry.warned_of == ids)
}

// Rule 13.
fn edited_plans_sentences_were_shown(before: State, after: State, edit tx: saved_state.Tx) {
  were_shown = after.plans.all_changes(before.plans, (id, was, now) => {
    was is none or now is none or is_same_plan(was, now) or after.has_shown_published(before, id)
  })

  kept = tx.keeps_rule(
    "a plan is only renamed or repriced by someone who was shown what's published on it",
    were_shown,
  )
  proved require kept
}

// Whether a new entry about this plan warned of just the sentences that were published on it.
fn State.has_shown_published(self, before: State, plan_id: Str) -> Bool {
  ids = before.sentences.all()
    .to_list()
    .filter(((_, sentence)) => sentence.plan_id == plan_id and sentence.publication is not :draft)
    .map(((id, _)) => id)
  ids.is_empty()
    or @has_added(before, entry => entry.event.subject_id == plan_id and entry.warned_of == ids)
}

// Rule 14.
fn announced_dates_were_accepted(before: State, after: State, edit tx: saved_state.Tx) {
  were_accepted = after.sentences.all_changes(before.sentences, (id, was, now) => {
    later = now else return true
    later.publication is :draft or later.feature_ids.all(feature_id => {
      announcement = after.announcements.get((feature_id, later.plan_id)) else return true
      relied_before = was is some(earlier)
        and earlier.publication is not :draft
        and earlier.plan_id == later.plan_id
        and earlier.feature_ids.has(feature_id)
      relied_before
        or after.has_accepted(before, id, Withdrawal { feature_id, date: announcement.date })
    })
  })

  kept = tx.keeps_rule(
    "a published sentence only comes to rely on an announced withdrawal if its date was accepted",
    were_accepted,
  )
  proved require kept
}

fn State.has_accepted(self, before: State, sentence_id: Str, announced: Withdrawal) -> Bool {
  @has_added(
    before,
    entry => entry.event.subject_id == sentence_id and entry.accepted.has(announced),
  )
}
