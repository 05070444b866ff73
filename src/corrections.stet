// The marketers' lists of what to correct, now and soon. They're worked out from the sentences, the
// states and the announcements each time, so nothing can be dismissed while it's still wrong.
import time
import server/backend { User }
import ./rows { Sentence }
import ./sentences { ListedSentence }
import ./state { State }

// The sentences in `soon` will promise too much once an announced withdrawal is made, and those in
// `too_modest` have a trial label that they no longer need.
pub data Corrections {
  overpromising: List<ListedSentence>,
  soon: List<ListedSentence>,
  too_modest: List<ListedSentence>,
}

export query list(user: User, db: State) -> Corrections {
  claim if succeeds {
    sentences.shows_all(result.overpromising, db, to_correct(db))
  }

  claim if succeeds {
    sentences.shows_all(result.too_modest, db, needlessly_labeled(db))
  }

  claim if db.is_valid() { succeeds }

  // Marketers hear of each sentence that promises a feature which customers can't simply use.
  claim if succeeds {
    every (id, sentence) in db.sentence_rows() {
      every feature_id in sentence.feature_ids {
        stage = db.stage_in_rows(feature_id, sentence.plan_id)
        sentence.publication is :draft
          or stage is :available
          or (stage is :trial and sentence.publication is :labeled)
          or any shown in result.overpromising { shown.id == id }
      }
    }
  }

  Corrections {
    overpromising: overpromising(db, user)
      .map(((id, saved)) => sentences.listed(db, user, id, saved)),
    soon: threatened(db, user)
      .sorted_by(((_, saved)) => first_date(db, user, saved))
      .map(((id, saved)) => sentences.listed(db, user, id, saved)),
    too_modest: too_modest(db, user).map(((id, saved)) => sentences.listed(db, user, id, saved)),
  }
}

export query count(user: User, db: State) -> Int {
  claim succeeds and result == to_correct(db).size

  overpromising(db, user).size
}

export query count_soon(user: User, db: State) -> Int { threatened(db, user).size }

spec fn to_correct(db: State) -> [(Text, Sentence)] {
  db.sentence_rows().filter(((_, sentence)) => {
    (sentence.publication, db.right_verdict(sentence)) is (:plain | :labeled, :unsupported)
      | (:plain, :needs_label)
  })
}

spec fn needlessly_labeled(db: State) -> [(Text, Sentence)] {
  db.sentence_rows().filter(
    ((_, sentence)) => sentence.publication is :labeled and db.right_verdict(sentence) is :holds
  )
}

fn overpromising(db: State, user: User) -> List<(Text, Sentence)> {
  claim result == to_correct(db)

  db.all_sentences(user)
    .filter(((_, sentence)) => not db.verdict(user, sentence).allows(sentence.publication))
}

// Gives the oldest first.
fn threatened(db: State, user: User) -> List<(Text, Sentence)> {
  db.all_sentences(user).filter(((_, sentence)) => {
    sentence.publication is not :draft
      and sentence.feature_ids.any(id => db.announcement(user, id, sentence.plan_id) is not none)
      and db.verdict(user, sentence).allows(sentence.publication)
  })
}

fn first_date(db: State, user: User, sentence: Sentence) -> time.Date {
  dates = sentence.feature_ids.filter_map(id => db.announcement(user, id, sentence.plan_id)?.date)
  dates.min() else panic("a threatened sentence relies on an announcement")
}

fn too_modest(db: State, user: User) -> List<(Text, Sentence)> {
  claim result == needlessly_labeled(db)

  db.all_sentences(user).filter(
    ((_, sentence)) => sentence.publication is :labeled and db.verdict(user, sentence) is :holds
  )
}
