// Publishing in spite of an announced withdrawal. A mark or a rewording sends the withdrawals that
// the marketer has been shown, which at first is none. If that's refused, the page shows them.
import calls { Seen }
import server/backend { User }
import ../share/dates
import ../share/withdrawal { Withdrawal }
import ./rows { FeatureIds, Sentence }
import ./state { State }

pub data Warning { withdrawal: Withdrawal, feature_name: Text, plan_name: Text }

// What a marketer has to accept, for a saved sentence to be published with this plan and features.
export query warnings(
  user: User,
  db: State,
  id: Text,
  plan_id: Text,
  feature_ids: FeatureIds,
) -> List<Warning> {
  claim if succeeds {
    db.sentence_row(id) is some(was)
      and result.map(it => it.withdrawal)
        == db.withdrawals_new_to(was, Sentence { ..was, plan_id, feature_ids, publication: :plain })
  }

  saved = db.sentence(user, id)
  wanted = Sentence { ..saved, plan_id, feature_ids, publication: :plain }
  newly_relied_on(db, user, saved, wanted).map(withdrawal => Warning {
    withdrawal,
    feature_name: db.feature(user, withdrawal.feature_id).name,
    plan_name: db.plan(user, plan_id).name,
  })
}

// Call this after any other check, so that nobody is asked about a change that would be refused.
pub fn check(
  db: State,
  user: User,
  saved: Sentence,
  wanted: Sentence,
  accepted: Seen<List<Withdrawal>>,
) {
  claim succeeds == (accepted.value == db.withdrawals_new_to(saved, wanted))

  _ = accepted.check_unchanged(newly_relied_on(db, user, saved, wanted)) catch _ {
    message = "Read which withdrawals are announced, and confirm those first."
    fail calls.invalid(message).with_code(withdrawal.unaccepted)
  }
}

fn newly_relied_on(db: State, user: User, saved: Sentence, wanted: Sentence) -> List<Withdrawal> {
  claim result == db.withdrawals_new_to(saved, wanted)

  if wanted.publication is :draft { return [] }

  is_published_there = saved.publication is not :draft and saved.plan_id == wanted.plan_id
  wanted.feature_ids.filter_map(feature_id => {
    if is_published_there and saved.feature_ids.has(feature_id) { return none }
    Withdrawal { feature_id, date: (try db.announcement(user, feature_id, wanted.plan_id)).date }
  })
}

// What the history says of a withdrawal that was accepted.
pub fn describe(db: State, user: User, accepted: Withdrawal) -> Text {
  name = db.feature(user, accepted.feature_id).name
  "Accepted that {name} is to be withdrawn on {dates.in_words(accepted.date)}."
}
