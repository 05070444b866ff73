// The price plans, which admins keep.
import calls { Edit, Seen }
import server/backend { Tx, User }
import ../share/ordering
import ./naming
import ./rows { Event, Name, Plan, Price }
import ./state { permit, State }

pub data PlanDetails { name: Name, price: Price }
pub data ListedPlan { key id: Text, details: PlanDetails }

fn ListedPlan.new(id: Str, plan: Plan) -> ListedPlan {
  ListedPlan { id, details: PlanDetails { name: plan.name, price: plan.price } }
}

export query list(user: User, db: State) -> List<ListedPlan> {
  db.all_plans(user).map(((id, plan)) => ListedPlan(id, plan))
}

export mutation add(user: User, edit db: State, edit tx: Tx, details: PlanDetails) -> Text {
  permit(user, :plans)
  id = tx.new_id()
  check_name(db, user, id, details.name)
  order = ids_in_order(db, user) + [id]
  db.put_plan(id, Plan { name: details.name, price: details.price })
  db.arrange_plans(user, order)
  db.record(edit tx, event("added", id, details.name))
  id
}

export mutation update(
  user: User,
  edit db: State,
  edit tx: Tx,
  id: Text,
  change: Edit<PlanDetails>,
) -> PlanDetails {
  permit(user, :plans)
  saved = db.plan(user, id)
  details = change.over(ListedPlan(id, saved).details)
  check_name(db, user, id, details.name)
  db.put_plan(id, Plan { ..saved, name: details.name, price: details.price })
  db.record(
    edit tx,
    event("edited", id, details.name, detail: naming.change_from(saved.name, details.name)),
  )
  details
}

// Puts a plan just before another, or else last.
export mutation move(user: User, edit db: State, id: Text, before: Text?) {
  permit(user, :plans)
  db.arrange_plans(user, ordering.moved(ids_in_order(db, user), id, before))
}

export mutation delete(user: User, edit db: State, edit tx: Tx, seen: Seen<ListedPlan>) {
  permit(user, :plans)
  id = seen.value.id
  seen.check_unchanged(ListedPlan(id, db.plan(user, id)))
  count = db.count_on_plan(user, id)
  if count != 0 {
    fail calls.invalid(
      "This plan can't be deleted while it's named by {count.with_noun("sentence", "sentences")}."
    )
  }

  db.remove_plan(id)
  db.record(edit tx, event("deleted", id, seen.value.details.name))

  // Its features' states go with it, but no sentence named it, so there's nothing to warn of.
  prove every (_, sentence) in db.sentence_rows() { sentence.plan_id != id }
  proof state.needs_no_warning(old db, db)
}

fn event(verb: Str, id: Str, name: Str, detail: Str = "") -> Event {
  Event { area: :plans, subject_id: id, action: "{verb} the plan", subject: name, detail }
}

fn ids_in_order(db: State, user: User) -> List<Text> { db.all_plans(user).map(((id, _)) => id) }

fn check_name(db: State, user: User, id: Str, name: Str) {
  naming.check_unused(name, id, db.all_plans(user).map(((other, plan)) => (other, Text(plan.name))))
}
