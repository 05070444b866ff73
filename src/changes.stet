// The only ways to edit the register's tables. `State.rules` checks whatever they do.
part of state

pub fn State.put_plan(edit self, id: Str, take plan: Plan) { @plans.put(id, plan) }
pub fn State.remove_plan(edit self, id: Str) { @plans.remove(id) }
