// Giving notice that a feature will be withdrawn. As with a change of state, the engineer asks for
// a preview, and then confirms just what that showed. stages.stet makes the withdrawal itself.
import calls { Seen }
import time
import server/backend { Now, ServerZone, Tx, User }
import ../share/dates
import ./change_mail
import ./features { Announced }
import ./rows { Announcement, Event, Note }
import ./state { permit, State }

// An announcement is overdue once this is past its date. This takes no `db`, so that a screen which
// is left open keeps asking, and notices midnight although nothing has been saved.
export query today(_user: User, now: Now, zone: ServerZone) -> time.Date { zone.to_local(now).date }

// A plan that has been chosen, with the announcement that a new one would replace there.
pub data Chosen { key plan_id: Text, plan_name: Text, announced: Announced? }

// A published sentence that relies on the feature.
pub data Relying { key id: Text, text: Text, plan_id: Text, plan_name: Text }

// `plans` are in their usual order, and `relying` has the oldest first.
pub data Preview { feature_id: Text, plans: List<Chosen>, relying: List<Relying> }

export query preview(user: User, db: State, feature_id: Text, plan_ids: List<Text>) -> Preview {
  _ = db.feature(user, feature_id)
  for plan_id in plan_ids { _ = db.plan(user, plan_id) }

  plans = db.all_plans(user).filter(((id, _)) => plan_ids.has(id)).map(((plan_id, plan)) => Chosen {
    plan_id,
    plan_name: plan.name,
    announced: features.announced(db, user, feature_id, plan_id),
  })

  Preview { feature_id, plans, relying: relying_on(db, user, feature_id, plan_ids) }
}

fn relying_on(db: State, user: User, feature_id: Str, plan_ids: [Text]) -> List<Relying> {
  db.all_sentences(user)
    .filter(((_, sentence)) => {
      sentence.publication is not :draft
        and sentence.feature_ids.has(feature_id)
        and plan_ids.has(sentence.plan_id)
    })
    .map(((id, sentence)) => Relying {
      id,
      text: sentence.text,
      plan_id: sentence.plan_id,
      plan_name: db.plan(user, sentence.plan_id).name,
    })
}

export mutation announce(
  user: User,
  edit db: State,
  edit tx: Tx,
  zone: ServerZone,
  seen: Seen<Preview>,
  date: time.Date,
  note: Note,
) {
  permit(user, :features)
  Preview { feature_id, plans, .. } = seen.value
  current = preview(user, db, feature_id, plans.map(it => it.plan_id))
  seen.check_unchanged(current, message: out_of_date)
  check_date(date, zone.to_local(tx.now).date)
  check_offered(db, user, feature_id, plans)
  changed = plans.filter(it => it.announced?.date != date or it.announced?.set_by.note != note)
  if changed.is_empty() { return }

  announcement = Announcement { date, note, user_id: user.id, at: tx.now }
  for plan in changed { db.put_announcement(feature_id, plan.plan_id, announcement) }

  is_new = changed.any(it => it.announced is none)
  action = if is_new {
    "announced the withdrawal of"
  } else {
    "changed the announced withdrawal of"
  }

  detail = features.with_note(changed.map(it => describe(it, date)).join(" "), note)
  name = db.feature(user, feature_id).name
  event = features.event(action, feature_id, name, detail: detail)
  make_known(edit db, edit tx, user, event, changed.map(it => it.plan_id))
}

// Records a change to a feature's announcements on these plans, and mails what relies on them.
fn make_known(edit db: State, edit tx: Tx, user: User, event: Event, plan_ids: [Text]) {
  db.record(edit tx, event)
  relying = relying_on(db, user, event.subject_id, plan_ids).map(it => (it.text, it.plan_name))
  change_mail.queue(db, edit tx, event, "Published sentences that rely on it:", relying)
}

const out_of_date =
  "Someone has just changed these sentences or announcements. Read them again before you confirm."

fn check_date(date: time.Date, today: time.Date) {
  if date < today {
    fail calls.invalid("Choose today, {dates.in_words(today)}, or a later date.", field: "date")
  }
}

fn check_offered(db: State, user: User, feature_id: Str, plans: [Chosen]) {
  if plans.is_empty() { fail calls.invalid("Choose at least one plan.") }
  for plan in plans {
    if not db.stage(user, feature_id, plan.plan_id).is_offered() {
      fail calls.invalid(
        "It isn't available or in trial on {plan.plan_name}, so there's nothing to withdraw there."
      )
    }
  }
}

fn describe(plan: Chosen, date: time.Date) -> Text {
  change = match plan.announced {
    none => dates.in_words(date)
    some(was) if was.date == date => "still {dates.in_words(date)}"
    some(was) => "{dates.in_words(was.date)} → {dates.in_words(date)}"
  }

  "{plan.plan_name}: {change}."
}

export mutation call_off(
  user: User,
  edit db: State,
  edit tx: Tx,
  feature_id: Text,
  plan_id: Text,
  seen: Seen<Announced>,
) {
  permit(user, :features)
  (feature, plan) = (db.feature(user, feature_id), db.plan(user, plan_id))
  was = features.announced(db, user, feature_id, plan_id)
    else fail calls.invalid("That withdrawal is no longer announced.")
  seen.check_unchanged(was)
  db.remove_announcement(feature_id, plan_id)
  detail =
    features.with_note("{plan.name}: it was for {dates.in_words(was.date)}.", was.set_by.note)
  event = features.event("called off the withdrawal of", feature_id, feature.name, detail: detail)
  make_known(edit db, edit tx, user, event, [plan_id])
}
