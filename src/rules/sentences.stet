// What a sentence may say, and how it may change. The numbers are those in NOTES.md.
part of state

// Rule 3. This is about sentences that change. An engineer can still withdraw a feature from under
// a published one, which then goes on the marketers' list.
fn published_sentences_are_supported(before: State, after: State, edit tx: saved_state.Tx) {
  are_supported = after.sentences.all_changes(before.sentences, (_, _, saved) => {
    sentence = saved else return true
    after.judge(sentence).allows(sentence.publication)
  })

  kept =
    tx.keeps_rule("a sentence is only published as far as its features support it", are_supported)
  proved require kept
}

// Rule 5. Otherwise dropping a withdrawn feature would clear a correction, and leave the promise.
fn same_words_keep_their_features(before: State, after: State, edit tx: saved_state.Tx) {
  keep_features = after.sentences.all_changes(before.sentences, (_, was, now) => {
    (some(earlier), some(later)) = (was, now) else return true
    earlier.publication is :draft
      or earlier.feature_ids.all(id => later.feature_ids.has(id))
      or not sameness.is_same_for_rewording(earlier.text, later.text)
  })

  kept = tx.keeps_rule(
    "a published sentence doesn't lose a feature while its words stay the same",
    keep_features,
  )
  proved require kept
}

// Rule 7 needs this, since a deleted sentence would be on the landing page and on no list.
fn published_sentences_stay(before: State, after: State, edit tx: saved_state.Tx) {
  only_drafts_go = after.sentences.all_changes(before.sentences, (_, was, now) => {
    now is not none or was?.publication == :draft
  })

  kept = tx.keeps_rule("a published sentence isn't deleted", only_drafts_go)
  proved require kept
}

// A screen's buttons send the revision that it showed, so that nothing is published unread.
fn revisions_rise(before: State, after: State, edit tx: saved_state.Tx) {
  have_risen = after.sentences.all_changes(before.sentences, (_, was, now) => {
    (some(earlier), some(later)) = (was, now) else return true
    later.revision > earlier.revision
  })

  kept = tx.keeps_rule("each change to a sentence raises its revision", have_risen)
  proved require kept
}

// ## Invariants
// These two are rule 4.

fn sentences_name_real_rows(before: State, after: State, edit checks: saved_state.Checks) {
  State { plans, features, sentences, .. } = after
  are_real = sentences.all_new_values(before.sentences, it => it.plan_id, id => plans.has(id))
    and sentences.all_new_values(
      before.sentences,
      it => it.feature_ids,
      ids => ids.all(id => features.has(id)),
    )
  kept = checks.keeps_rule("a sentence's plan and features exist", are_real)
  proved require kept
}

fn named_rows_stay(before: State, after: State, edit checks: saved_state.Checks) {
  State { plans, features, sentences, .. } = after
  have_stayed = plans.all_changes(
    before.plans,
    (id, _, _) => plans.has(id) or sentences.count_by(it => it.plan, id) == 0,
  )
    and features.all_changes(
      before.features,
      (id, _, _) => features.has(id) or sentences.count_by(it => it.feature, id) == 0,
    )
  kept = checks.keeps_rule("what a sentence names isn't deleted", have_stayed)
  proved require kept
}
