// The marketers' lists of what to correct, now and soon. They're worked out from the sentences, the
// states and the announcements each time, so nothing can be dismissed while it's still wrong.
import server/backend { User }
import ./rows { Sentence }
import ./sentences { ListedSentence }
import ./state { State }

// The sentences in `soon` will promise too much once an announced withdrawal is made, and those in
// `too_modest` have a trial label that they no longer need.
pub data Corrections {
  overpromising: List<ListedSentence>,
  soon: List<ListedSentence>,
  too_modest: List<ListedSentence>,
}

export query list(user: User, db: State) -> Corrections {
  claim if succeeds {
    sentences.shows_all(result.overpromising, db, to_correct(db))
  }

  claim if succeeds {
    sentences.shows_all(result.too_modest, db, needlessly_labeled(db))
  }

  claim if succeeds {
    sentences.shows_all(result.soon, db, soonest_first(db, user))
  }

  claim if db.is_valid() { succeeds }

  // No published sentence that relies on an announced withdrawal is missed, or is on both lists.
  claim if succeeds {
    every (id, sentence) in db.sentence_rows() {
      if db.relies_on_announced(sentence) {
        (any shown in result.overpromising { shown.id == id })
          != any shown in result.soon { shown.id == id }
      }
    }
  }

  // Marketers hear of each sentence that promises a feature which customers can't simply use.
  claim if succeeds {
    every (id, sentence) in db.sentence_rows() {
      every feature_id in sentence.feature_ids {
        stage = db.stage_in_rows(feature_id, sentence.plan_id)
        sentence.publication is :draft
          or stage is :available
          or (stage is :trial and sentence.publication is :labeled)
          or any shown in result.overpromising { shown.id == id }
      }
    }
  }

  found = Corrections {
    overpromising: listed(db, user, overpromising(db, user)),
    soon: listed(db, user, soonest_first(db, user)),
    too_modest: listed(db, user, too_modest(db, user)),
  }

  prove every (id, sentence) in db.sentence_rows() {
    has_id(found.overpromising, id) == to_correct(db).has((id, sentence))
  }

  prove every (id, sentence) in db.sentence_rows() {
    has_id(found.soon, id) == to_correct_soon(db).has((id, sentence))
  }

  found
}

spec fn has_id(listing: [ListedSentence], id: Str) -> Bool {
  any shown in listing { shown.id == id }
}

fn listed(db: State, user: User, rows: [(Text, Sentence)]) -> List<ListedSentence> {
  proved require every (id, sentence) in rows { db.sentence_row(id) == sentence }
  claim if succeeds { sentences.shows_all(result, db, rows) }
  claim if succeeds {
    every (id, sentence) in db.sentence_rows() { has_id(result, id) == rows.has((id, sentence)) }
  }

  claim if db.is_valid() { succeeds }

  rows.map(((id, saved)) => sentences.listed(db, user, id, saved))
}

export query count(user: User, db: State) -> Int {
  claim succeeds and result == to_correct(db).size

  overpromising(db, user).size
}

export query count_soon(user: User, db: State) -> Int {
  claim succeeds and result == to_correct_soon(db).size

  threatened(db, user).size
}

spec fn to_correct(db: State) -> [(Text, Sentence)] {
  db.sentence_rows().filter(((_, sentence)) => {
    (sentence.publication, db.right_verdict(sentence)) is (:plain | :labeled, :unsupported)
      | (:plain, :needs_label)
  })
}

spec fn to_correct_soon(db: State) -> [(Text, Sentence)] {
  db.sentence_rows().filter(((_, sentence)) => {
    db.relies_on_announced(sentence)
      and (sentence.publication, db.right_verdict(sentence)) is (_, :holds)
        | (:labeled, :needs_label)
  })
}

spec fn is_due_by(db: State, sentence: Sentence, day: Int) -> Bool {
  any id in sentence.feature_ids {
    db.announcement_row(id, sentence.plan_id) is some(it) and it.date.day_number() <= day
  }
}

spec fn needlessly_labeled(db: State) -> [(Text, Sentence)] {
  db.sentence_rows().filter(
    ((_, sentence)) => sentence.publication is :labeled and db.right_verdict(sentence) is :holds
  )
}

fn overpromising(db: State, user: User) -> List<(Text, Sentence)> {
  claim result == to_correct(db)

  db.all_sentences(user)
    .filter(((_, sentence)) => not db.verdict(user, sentence).allows(sentence.publication))
}

// Gives the oldest first.
fn threatened(db: State, user: User) -> List<(Text, Sentence)> {
  claim result == to_correct_soon(db)

  db.all_sentences(user).filter(((_, sentence)) => {
    sentence.publication is not :draft
      and sentence.feature_ids.any(id => db.announcement(user, id, sentence.plan_id) is not none)
      and db.verdict(user, sentence).allows(sentence.publication)
  })
}

// The sort is stable, so the oldest comes first on a tie.
fn soonest_first(db: State, user: User) -> List<(Text, Sentence)> {
  claim is_permutation(result, to_correct_soon(db))
  claim every (id, sentence) in result { db.sentence_row(id) == sentence }
  claim every i in 1..result.size {
    every day: Int {
      if is_due_by(db, result[i].1, day) { is_due_by(db, result[i - 1].1, day) }
    }
  }

  threatened(db, user).sorted_by(((_, sentence)) => first_day(db, user, sentence))
}

fn first_day(db: State, user: User, sentence: Sentence) -> Int {
  claim every day: Int { is_due_by(db, sentence, day) == (result <= day) }

  announced = sentence.feature_ids.filter_map(id => db.announcement(user, id, sentence.plan_id))
  announced.map(it => it.date.day_number()).min() else panic("it relies on an announcement")
}

fn too_modest(db: State, user: User) -> List<(Text, Sentence)> {
  claim result == needlessly_labeled(db)

  db.all_sentences(user).filter(
    ((_, sentence)) => sentence.publication is :labeled and db.verdict(user, sentence) is :holds
  )
}
