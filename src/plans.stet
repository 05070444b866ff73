// The price plans.
import server/backend { User }
import ./rows { Name, Plan, Price }
import ./state { State }

pub data PlanDetails { name: Name, price: Price }
pub data ListedPlan { key id: Text, details: PlanDetails }

fn ListedPlan.new(id: Str, plan: Plan) -> ListedPlan {
  ListedPlan { id, details: PlanDetails { name: plan.name, price: plan.price } }
}

export query list(user: User, db: State) -> List<ListedPlan> {
  db.all_plans(user).map(((id, plan)) => ListedPlan(id, plan))
}
