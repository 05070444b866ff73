// Giving notice that a feature will be withdrawn. As with a change of state, the engineer asks for
// a preview, and then confirms just what that showed. stages.stet makes the withdrawal itself.
import calls { Seen }
import time
import server/backend { Now, ServerZone, Tx, User }
import ../share/dates
import ../share/direction { isolated }
import ../share/entry_detail
import ../share/roles
import ./change_mail
import ./features { Announced }
import ./rows { Announcement, Event, Note }
import ./state { permit, State }

// An announcement is overdue once this is past its date. This takes no `db`, so that a screen which
// is left open keeps asking, and notices midnight although nothing has been saved.
export query today(_user: User, now: Now, zone: ServerZone) -> time.Date { zone.to_local(now).date }

// A plan that has been chosen, with the announcement that a new one would replace there.
pub data Chosen { key plan_id: Text, plan_name: Text, announced: Announced? }

// A published sentence that relies on the feature.
pub data Relying { key id: Text, text: Text, plan_id: Text, plan_name: Text }

// `plans` are in their usual order, and `relying` has the oldest first.
pub data Preview { feature_id: Text, plans: List<Chosen>, relying: List<Relying> }

export query preview(user: User, db: State, feature_id: Text, plan_ids: List<Text>) -> Preview {
  claim if succeeds { is_all_relying(db, feature_id, plan_ids, result.relying) }
  claim if succeeds {
    result.feature_id == feature_id and result.has_present_announcements(db)
  }

  claim if succeeds { db.feature_row(feature_id) is not none }
  claim if succeeds {
    every id in plan_ids { db.plan_row(id) is not none }
  }

  _ = db.feature(user, feature_id)
  for plan_id in plan_ids { _ = db.plan(user, plan_id) }

  plans = db.all_plans(user).filter(((id, _)) => plan_ids.has(id)).map(((plan_id, plan)) => Chosen {
    plan_id,
    plan_name: plan.name,
    announced: features.announced(db, user, feature_id, plan_id),
  })

  Preview { feature_id, plans, relying: relying_on(db, user, feature_id, plan_ids) }
}

spec fn Preview.has_plan(self, id: Str) -> Bool {
  any it in @plans { it.plan_id == id }
}

spec fn Preview.has_present_announcements(self, db: State) -> Bool {
  every it in @plans {
    saved = db.announcement_row(@feature_id, it.plan_id)
    it.announced?.date == saved?.date and it.announced?.set_by.note == saved?.note
  }
}

// `shown` has just the published sentences that rely on the feature on those plans, in their words.
spec fn is_all_relying(db: State, feature_id: Str, plan_ids: [Text], shown: [Relying]) -> Bool {
  expected = db.sentence_rows().filter(((_, it)) => {
    state.promises(it, feature_id, it.plan_id) and plan_ids.has(it.plan_id)
  })

  shown.size == expected.size
    and every i, (id, sentence) in expected { shown[i].id == id and shown[i].text == sentence.text }
}

fn relying_on(db: State, user: User, feature_id: Str, plan_ids: [Text]) -> List<Relying> {
  claim if succeeds { is_all_relying(db, feature_id, plan_ids, result) }
  claim if every id in plan_ids { db.plan_row(id) is not none } { succeeds }

  db.all_sentences(user)
    .filter(((_, sentence)) => {
      sentence.publication is not :draft
        and sentence.feature_ids.has(feature_id)
        and plan_ids.has(sentence.plan_id)
    })
    .map(((id, sentence)) => Relying {
      id,
      text: sentence.text,
      plan_id: sentence.plan_id,
      plan_name: db.plan(user, sentence.plan_id).name,
    })
}

export mutation announce(
  user: User,
  edit db: State,
  edit tx: Tx,
  zone: ServerZone,
  seen: Seen<Preview>,
  date: time.Date,
  note: Note,
) {
  spec asked = seen.value
  spec may_announce = roles.with_rank(user.role) is :engineer | :admin
    and not (date < zone.to_local((old tx).now).date)
    and asked.plans.size > 0
    and every it in asked.plans {
      (old db).stage_in_rows(asked.feature_id, it.plan_id) is :available | :trial
    }

  // It accepts just the announcements that it should, and only if the preview is still right.
  claim if succeeds { may_announce and asked.has_present_announcements(old db) }
  claim if succeeds {
    is_all_relying(old db, asked.feature_id, asked.plans.map(it => it.plan_id), asked.relying)
  }

  claim if may_announce
      and preview(user, old db, asked.feature_id, asked.plans.map(it => it.plan_id)) returns shown
      and shown == asked {
    succeeds
  }

  // Each chosen plan then has that date and note. No state, sentence or other announcement changes.
  claim db.differs_only_in_announcements(old db)
  claim if succeeds {
    every feature_id: Text, plan_id: Text {
      now = db.announcement_row(feature_id, plan_id)
      if feature_id == asked.feature_id and asked.has_plan(plan_id) {
        now?.date == date and now?.note == note
      } else {
        now == (old db).announcement_row(feature_id, plan_id)
      }
    }
  }

  // Repeating it unchanged adds nothing.
  claim if every it in asked.plans {
    (old db).announcement_row(asked.feature_id, it.plan_id) is some(was)
      and was.date == date
      and was.note == note
  } {
    identical(db, old db)
  }

  permit(user, :features)
  Preview { feature_id, plans, .. } = seen.value
  current = preview(user, db, feature_id, plans.map(it => it.plan_id))
  seen.check_unchanged(current, message: out_of_date)
  check_date(date, zone.to_local(tx.now).date)
  check_offered(db, user, feature_id, plans)
  changed = plans.filter(it => it.announced?.date != date or it.announced?.set_by.note != note)
  if changed.is_empty() { return }

  announcement = Announcement { date, note, user_id: user.id, at: tx.now }
  changed_ids = changed.map(it => it.plan_id)
  db.put_announcements(feature_id, changed_ids, announcement)

  // So the entry is about something that changed.
  prove db.announcement_row(feature_id, changed_ids[0])
    != (old db).announcement_row(feature_id, changed_ids[0])

  is_new = changed.any(it => it.announced is none)
  action = if is_new {
    "announced the withdrawal of"
  } else {
    "changed the announced withdrawal of"
  }

  detail = entry_detail.with_note(changed.map(it => describe(it, date)).join(" "), note)
  name = db.feature(user, feature_id).name
  event = features.event(action, feature_id, name, detail: detail)
  make_known(edit db, edit tx, user, event, changed_ids)
}

// Records a change to a feature's announcements on these plans, and mails what relies on them.
fn make_known(edit db: State, edit tx: Tx, user: User, event: Event, plan_ids: [Text]) {
  db.record(edit tx, event)
  relying = relying_on(db, user, event.subject_id, plan_ids).map(it => (it.text, it.plan_name))
  change_mail.queue(db, edit tx, event, "Published sentences that rely on it:", relying)
}

const out_of_date =
  "Someone has just changed these sentences or announcements. Read them again before you confirm."

fn check_date(date: time.Date, today: time.Date) {
  if date < today {
    fail calls.invalid("Choose today, {dates.in_words(today)}, or a later date.", field: "date")
  }
}

fn check_offered(db: State, user: User, feature_id: Str, plans: [Chosen]) {
  if plans.is_empty() { fail calls.invalid("Choose at least one plan.") }
  for plan in plans {
    if not db.stage(user, feature_id, plan.plan_id).is_offered() {
      fail calls.invalid(
        "It isn't available or in trial on {isolated(plan.plan_name)}, so there's nothing to withdraw there."
      )
    }
  }
}

fn describe(plan: Chosen, date: time.Date) -> Text {
  change = match plan.announced {
    none => dates.in_words(date)
    some(was) if was.date == date => "still {dates.in_words(date)}"
    some(was) => "{dates.in_words(was.date)} → {dates.in_words(date)}"
  }

  entry_detail.on_plan(plan.plan_name, change)
}

export mutation call_off(
  user: User,
  edit db: State,
  edit tx: Tx,
  feature_id: Text,
  plan_id: Text,
  seen: Seen<Announced>,
) {
  // It ends just the announcement that was shown. No state, sentence or other announcement changes.
  claim db.differs_only_in_announcements(old db)
  claim if succeeds {
    (old db).announcement_row(feature_id, plan_id)?.date == seen.value.date
      and every feature: Text, plan: Text {
        is_named = feature == feature_id and plan == plan_id
        db.announcement_row(feature, plan)
          == if is_named { none } else { (old db).announcement_row(feature, plan) }
      }
  }

  permit(user, :features)
  (feature, plan) = (db.feature(user, feature_id), db.plan(user, plan_id))
  was = features.announced(db, user, feature_id, plan_id)
    else fail calls.invalid("That withdrawal is no longer announced.")
  seen.check_unchanged(was)
  db.remove_announcement(feature_id, plan_id)
  called_off = entry_detail.on_plan(plan.name, "it was for {dates.in_words(was.date)}")
  detail = entry_detail.with_note(called_off, was.set_by.note)
  event = features.event("called off the withdrawal of", feature_id, feature.name, detail: detail)
  make_known(edit db, edit tx, user, event, [plan_id])
}
