// Changing a feature's state takes two calls. The engineer asks for a preview, and then confirms
// just what that showed.
import calls { Seen }
import server/backend { Tx, User }
import ../share/entry_detail
import ../share/readiness { Publication, Stage, Verdict }
import ../share/roles
import ../share/stage_change { StageChange }
import ./change_mail
import ./features
import ./rows { Event, Note, Sentence }
import ./state { permit, State }

// A plan on which the feature would leave the state `from`. `since` tells that state from an
// earlier spell in it, so that a late confirmation can't undo someone else's correction.
pub data Move { key plan_id: Text, plan_name: Text, from: Stage, since: Moment? }

// A sentence whose verdict would change.
pub data Affected {
  key id: Text,
  text: Text,
  plan_name: Text,
  publication: Publication,
  before: Verdict,
  after: Verdict,
}

// `weakened` has the published sentences that would be less ready than they are.
pub data Preview {
  change: StageChange,
  feature_name: Text,
  moves: List<Move>,
  weakened: List<Affected>,
}

export query preview(user: User, db: State, change: StageChange) -> Preview {
  claim if succeeds {
    result.change == change and is_right(db, change, result.weakened)
  }

  claim if db.is_valid() {
    succeeds
      == (db.feature_row(change.feature_id) is not none
        and every id in change.plan_ids { db.plan_row(id) is not none })
  }

  preview_of(db, user, change)
}

// A preview lists just the published sentences that would be less ready, oldest first, and all that
// it says of each is right.
spec fn is_right(db: State, change: StageChange, shown: [Affected]) -> Bool {
  expected = db.sentence_rows().filter(((_, sentence)) => is_weakened(db, change, sentence))
  shown.size == expected.size
    and every i, (id, sentence) in expected { describes(db, change, shown[i], id, sentence) }
}

spec fn is_weakened(db: State, change: StageChange, sentence: Sentence) -> Bool {
  sentence.publication is not :draft
    and db.right_verdict_after(change, sentence).is_worse_than(db.right_verdict(sentence))
}

spec fn describes(
  db: State,
  change: StageChange,
  shown: Affected,
  id: Str,
  sentence: Sentence,
) -> Bool {
  shown.id == id
    and shown.text == sentence.text
    and db.plan_row(sentence.plan_id)?.name == shown.plan_name
    and shown.publication == sentence.publication
    and shown.before == db.right_verdict(sentence)
    and shown.after == db.right_verdict_after(change, sentence)
}

export mutation confirm(user: User, edit db: State, edit tx: Tx, seen: Seen<Preview>, note: Note) {
  // Every published sentence that ends up less ready was in the preview that the engineer saw.
  claim if succeeds {
    every (id, sentence) in db.sentence_rows() {
      if sentence.publication is not :draft
          and db.right_verdict(sentence).is_worse_than((old db).right_verdict(sentence)) {
        any shown in seen.value.weakened { shown.id == id and shown.text == sentence.text }
      }
    }
  }

  // Nor did the preview cry wolf. What it said of each sentence is what then happened.
  claim if succeeds {
    every shown in seen.value.weakened {
      db.sentence_row(shown.id) is some(sentence)
        and sentence.publication is not :draft
        and shown.before == (old db).right_verdict(sentence)
        and shown.after == db.right_verdict(sentence)
        and shown.after.is_worse_than(shown.before)
    }
  }

  claim if succeeds { is_right(old db, seen.value.change, seen.value.weakened) }

  // It accepts an engineer's preview that's up to date, and changes just the states that it named.
  claim if roles.with_rank(user.role) is :engineer | :admin
      and preview_of(old db, user, seen.value.change) returns current
      and current == seen.value {
    succeeds
  }

  claim if succeeds {
    asked = seen.value.change
    db.differs_only_in_stages(old db) and every feature_id: Text, plan_id: Text {
      is_named = feature_id == asked.feature_id and asked.plan_ids.has(plan_id)
      db.stage_in_rows(feature_id, plan_id)
        == if is_named { asked.stage } else { (old db).stage_in_rows(feature_id, plan_id) }
    }
  }

  // An announcement ends just where the feature becomes planned or withdrawn.
  claim if succeeds { db.has_ended_announcements(old db) }

  // The proofs of `State.rules` use these.
  claim if succeeds { db.is_recorded_since(old db) }
  claim if succeeds { db.was_warned_since(old db) }

  permit(user, :features)
  change = seen.value.change
  seen.check_unchanged(preview_of(db, user, change), message: out_of_date)
  db.change_stage(tx, change, note)
  warned_of = seen.value.weakened.map(it => it.id)

  // The sentences that have been weakened are the ones that the preview said would be.
  prove db.weakened_since(old db)
    == (old db).sentence_rows()
      .filter(((_, sentence)) => is_weakened(old db, change, sentence))
      .map(((id, _)) => id)
  prove db.weakened_since(old db) == warned_of

  if seen.value.moves.is_empty() { return }

  changed = event(seen.value, note)
  db.record_confirmation(edit tx, changed, warned_of)
  to_correct = seen.value.weakened.filter(it => not it.after.allows(it.publication))
  heading = "Published sentences that now need correcting:"
  change_mail.queue(db, edit tx, changed, heading, to_correct.map(it => (it.text, it.plan_name)))
}

fn event(confirmed: Preview, note: Str) -> Event {
  change = confirmed.change
  parts = confirmed.moves.map(move => {
    entry_detail.on_plan(move.plan_name, "{move.from.title} → {change.stage.title}")
  })

  features.event(
    "changed the state of",
    change.feature_id,
    confirmed.feature_name,
    detail: entry_detail.with_note(parts.join(" "), note),
  )
}

const out_of_date =
  "Someone has just changed what this would affect. Read it again before you confirm."

fn preview_of(db: State, user: User, change: StageChange) -> Preview {
  feature = db.feature(user, change.feature_id)
  Preview {
    change,
    feature_name: feature.name,
    moves: moves_in(db, user, change),
    weakened: weakened_by(db, user, change),
  }
}

fn moves_in(db: State, user: User, change: StageChange) -> List<Move> {
  claim if succeeds {
    result.is_empty() == every plan_id in change.plan_ids {
      db.stage(user, change.feature_id, plan_id) == change.stage
    }
  }

  var moves = List<Move>()
  plan_ids = Set.of(change.plan_ids)
  for plan_id in plan_ids {
    invariant moves.is_empty() == every id in change.plan_ids {
      _rest.has(id) or db.stage(user, change.feature_id, id) == change.stage
    }

    plan = db.plan(user, plan_id)
    from = db.stage(user, change.feature_id, plan_id)
    since = db.status(user, change.feature_id, plan_id)?.at
    if from != change.stage {
      moves.push(Move { plan_id, plan_name: plan.name, from, since })
    }
  }

  moves
}

fn weakened_by(db: State, user: User, change: StageChange) -> List<Affected> {
  claim if succeeds { is_right(db, change, result) }

  db.all_sentences(user)
    .filter(((_, sentence)) => would_weaken(db, user, change, sentence))
    .map(((id, sentence)) => Affected {
      id,
      text: sentence.text,
      plan_name: db.plan(user, sentence.plan_id).name,
      publication: sentence.publication,
      before: db.verdict(user, sentence),
      after: db.verdict_after(user, change, sentence),
    })
}

fn would_weaken(db: State, user: User, change: StageChange, sentence: Sentence) -> Bool {
  sentence.publication is not :draft
    and db.verdict_after(user, change, sentence).is_worse_than(db.verdict(user, sentence))
}
