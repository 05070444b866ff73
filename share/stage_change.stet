import ./readiness { Stage }

// An engineer's wish to give one feature a new state, on one or more plans.
pub data StageChange { feature_id: Text, plan_ids: List<Text>, stage: Stage }
