// The price plans, which admins keep.
import calls { Edit, Seen }
import server/backend { Tx, User }
import ../share/entry_detail
import ../share/ordering
import ../share/roles
import ./naming
import ./rows { Event, Name, Plan, Price }
import ./state { permit, State }

pub data PlanDetails { name: Name, price: Price }
pub data ListedPlan { key id: Text, details: PlanDetails }

fn PlanDetails.new(plan: Plan) -> PlanDetails { PlanDetails { name: plan.name, price: plan.price } }

fn ListedPlan.new(id: Str, plan: Plan) -> ListedPlan {
  ListedPlan { id, details: PlanDetails(plan) }
}

export query list(user: User, db: State) -> List<ListedPlan> {
  db.all_plans(user).map(((id, plan)) => ListedPlan(id, plan))
}

// A sentence that a plan's new name or price could make untrue.
pub data PublishedSentence { key id: Text, text: Text }

// What an admin is shown before they save a plan. Gives the oldest first.
export query published(user: User, db: State, id: Text) -> List<PublishedSentence> {
  claim succeeds and is_all_published(db, id, result)

  db.all_sentences(user)
    .filter(((_, sentence)) => sentence.plan_id == id and sentence.publication is not :draft)
    .map(((sentence_id, sentence)) => PublishedSentence { id: sentence_id, text: sentence.text })
}

spec fn is_all_published(db: State, plan_id: Str, shown: [PublishedSentence]) -> Bool {
  expected =
    db.sentence_rows().filter(((_, it)) => it.plan_id == plan_id and it.publication is not :draft)
  shown.size == expected.size
    and every i, (id, sentence) in expected { shown[i].id == id and shown[i].text == sentence.text }
}

export mutation add(user: User, edit db: State, edit tx: Tx, details: PlanDetails) -> Text {
  permit(user, :plans)
  id = tx.new_id()
  check_name(db, user, id, details.name)
  order = ids_in_order(db, user) + [id]
  db.insert_plan(id, Plan { name: details.name, price: details.price })
  db.arrange_plans(user, order)
  db.record(edit tx, event("added", id, details.name))
  id
}

export mutation update(
  user: User,
  edit db: State,
  edit tx: Tx,
  id: Text,
  seen: Seen<List<PublishedSentence>>,
  change: Edit<PlanDetails>,
) -> PlanDetails {
  // If the plan changes, the admin saw every sentence that's published on it, in its present words.
  claim if succeeds and db.plan_row(id) != (old db).plan_row(id) {
    every (sentence_id, sentence) in db.sentence_rows() {
      if sentence.plan_id == id and sentence.publication is not :draft {
        any shown in seen.value { shown.id == sentence_id and shown.text == sentence.text }
      }
    }
  }

  // It accepts an admin's edit if their screen is up to date, and any new name may be given.
  claim if roles.with_rank(user.role) is :admin
      and (old db).plan_row(id) is some(saved)
      and change.over(PlanDetails(saved)) returns typed
      and (typed.name == saved.name or check_name(old db, user, id, typed.name) returns _)
      and is_all_published(old db, id, seen.value) {
    succeeds
  }

  // Saving it unchanged succeeds, whatever has been published meanwhile, and adds nothing.
  claim if roles.with_rank(user.role) is :admin
      and (old db).plan_row(id) is some(saved)
      and change.over(PlanDetails(saved)) returns typed
      and typed == PlanDetails(saved) {
    succeeds and identical(db, old db)
  }

  // It saves what was typed. No sentence or state changes, and so no verdict does.
  claim if succeeds {
    (old db).plan_row(id) is some(saved)
      and change.over(PlanDetails(saved)) returns typed
      and db.plan_row(id) == Plan { ..saved, name: typed.name, price: typed.price }
      and db.differs_only_in_plan(old db, id)
  }

  permit(user, :plans)
  saved = db.plan(user, id)
  details = change.over(PlanDetails(saved))
  if details == PlanDetails(saved) { return details }

  if details.name != saved.name { check_name(db, user, id, details.name) }
  seen.check_unchanged(published(user, db, id), message: out_of_date)
  db.put_plan(id, Plan { ..saved, name: details.name, price: details.price })
  edited = event("edited", id, details.name, detail: change_from(saved, details))
  db.record_confirmation(edit tx, edited, seen.value.map(it => it.id))
  details
}

const out_of_date =
  "Someone has just changed what's published on this plan. Read it again before you save."

fn change_from(was: Plan, now: PlanDetails) -> Text {
  renaming = entry_detail.of_renaming(was.name, now.name)
  if was.price == now.price { return renaming }

  "{renaming} It had {describe(was.price)}, and now has {describe(now.price)}.".trim()
}

fn describe(price: Str) -> Text {
  if price.is_blank() { "no price" } else { "a price of “{price}”" }
}

// Puts a plan just before another, or else last.
export mutation move(user: User, edit db: State, id: Text, before: Text?) {
  permit(user, :plans)
  db.arrange_plans(user, ordering.moved(ids_in_order(db, user), id, before))
}

export mutation delete(user: User, edit db: State, edit tx: Tx, seen: Seen<ListedPlan>) {
  permit(user, :plans)
  id = seen.value.id
  seen.check_unchanged(ListedPlan(id, db.plan(user, id)))
  count = db.count_on_plan(user, id)
  if count != 0 {
    fail calls.invalid(
      "This plan can't be deleted while it's named by {count.with_noun("sentence", "sentences")}."
    )
  }

  db.remove_plan(id)
  db.record(edit tx, event("deleted", id, seen.value.details.name))

  // Its features' states go with it, but no sentence named it, so there's nothing to warn of.
  prove every (_, sentence) in db.sentence_rows() { sentence.plan_id != id }
  proof state.needs_no_warning(old db, db)
}

fn event(verb: Str, id: Str, name: Str, detail: Str = "") -> Event {
  Event { area: :plans, subject_id: id, action: "{verb} the plan", subject: name, detail }
}

fn ids_in_order(db: State, user: User) -> List<Text> { db.all_plans(user).map(((id, _)) => id) }

fn check_name(db: State, user: User, id: Str, name: Str) {
  naming.check_new(
    name,
    :plan_or_feature,
    id,
    db.all_plans(user).map(((other, plan)) => (other, Text(plan.name))),
  )
}
