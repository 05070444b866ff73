// Marking a sentence as published, with a trial label or without, and taking it down again.
part landing_page_text

import calls { Seen }
import server/backend { Tx, User }
import ../share/readiness { Publication }
import ../share/roles
import ../share/withdrawal { Withdrawal }
import ./acceptance
import ./rows { Plan, Sentence }
import ./sentences
import ./state { permit, State }

// The verdict on the marketer's screen isn't sent, and plays no part. The sentence is judged again
// here, in the transaction that saves it.
export mutation mark(
  user: User,
  edit db: State,
  edit tx: Tx,
  id: Text,
  revision: Seen<Int>,
  publication: Publication,
  accepted: Seen<List<Withdrawal>>,
) {
  // It accepts just the marks that it should.
  claim if (old db).is_valid() {
    succeeds
      == (roles.with_rank(user.role) is :marketer | :admin
        and (old db).sentence_row(id) is some(saved)
        and saved.revision == revision.value
        and (old db).right_verdict(saved).allows(publication)
        and accepted.value == (old db).withdrawals_new_to(saved, Sentence { ..saved, publication }))
  }

  // A marketer is never told yes while the sentence promises too much.
  claim if succeeds { db.supports(id) }

  // Nor do they find out afterwards that a feature is going, or is going on another date.
  claim if succeeds { db.has_no_surprise(old db, id, accepted.value) }

  // It saves the mark that was asked for, and a change puts older screens out of date.
  claim if succeeds {
    (old db).sentence_row(id) is some(saved)
      and db.sentence_row(id)
        == if publication == saved.publication {
          saved
        } else {
          Sentence { ..saved, publication, revision: saved.revision + 1 }
        }
  }

  claim db.differs_only_in_sentence(old db, id)

  permit(user, :sentences)
  saved = db.sentence(user, id)
  revision.check_unchanged(saved.revision)
  marked = Sentence { ..saved, publication, revision: saved.revision + 1 }
  check_supported(db, user, marked)
  acceptance.check(db, user, saved, marked, accepted)
  if publication == saved.publication { return }

  db.put_sentence(id, marked)
  event = sentences.event(db, user, action(publication), id, marked, accepted: accepted.value)
  db.record_acceptance(edit tx, event, accepted.value)
}

table action(publication: Publication) -> Str {
  :draft   => "took down"
  :plain   => "published"
  :labeled => "published, with a trial label,"
}

// Refuses a sentence that would promise too much if it were saved as it is.
pub fn check_supported(db: State, user: User, sentence: Sentence, advice: Str = "") {
  // The rules would hold if everything were refused, so this claims exactly what's accepted.
  claim if db.verdict(user, sentence).allows(sentence.publication) { succeeds } else { fails }

  verdict = db.verdict(user, sentence)
  if verdict.allows(sentence.publication) { return }

  condition = if verdict is :needs_label { " without a trial label" } else { "" }
  fail calls.invalid(
    "That can't be published{condition}. {sentences.reason(db, user, sentence)}{advice}"
  )
}
