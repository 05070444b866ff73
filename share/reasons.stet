// Explains a verdict, in the same words on a screen and in a refusal.
import ./direction { isolated }
import ./readiness { Stage }

// `features` has the name of each one that a sentence relies on, and its state on that plan. Only
// the least ready are mentioned, since they decide the verdict.
pub fn explain(plan_name: Str, features: [(Text, Stage)]) -> Text {
  verdict = readiness.verdict_of(features.map(((_, stage)) => stage))
  if verdict is :holds {
    return "Everything that it relies on is available on {isolated(plan_name)}."
  }

  least_ready = features.filter(((_, stage)) => stage.verdict() == verdict)
  clauses = least_ready.map(((name, stage)) => "{isolated(name)} {predicate(stage)}")
  "On {isolated(plan_name)}, {clauses.join(" and ")}."
}

table predicate(stage: Stage) -> Str {
  :planned   => "is only planned"
  :trial     => "is in trial"
  :available => "is available"
  :withdrawn => "has been withdrawn"
}

expect explain("Free", [("Sync", :available), ("Search", :trial)]) == "On Free, Search is in trial."

expect explain("Free", [("Sync", :planned), ("Search", :trial), ("Export", :withdrawn)])
  == "On Free, Sync is only planned and Export has been withdrawn."
