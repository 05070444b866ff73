// The only ways to edit the register's tables. `State.rules` checks whatever they do.
part of state

pub fn State.put_plan(edit self, id: Str, take plan: Plan) { @plans.put(id, plan) }

pub fn State.remove_plan(edit self, id: Str) {
  @plans.remove(id)
  for feature_id in @features.all().keys() { @statuses.remove((feature_id, id)) }
}

pub fn State.put_feature(edit self, id: Str, take feature: Feature) { @features.put(id, feature) }

pub fn State.remove_feature(edit self, id: Str) {
  @features.remove(id)
  _ = @statuses.remove_range(:under(id))
}
