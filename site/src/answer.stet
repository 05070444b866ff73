// The answer to the app's question, for a saved sentence or for one that's being typed.
import ../../share/readiness { Stage, Verdict }
import ../../src/features { ListedFeature }
import ../../src/plans { ListedPlan }
import ./badges { verdict_tone, VerdictBadge, VerdictIcon }

pub view Answer(verdict: Verdict, reason: Str) {
  <div class="answer answer-{verdict.name}" role="status">
    <small>"Can we say that yet?"</small>
    <strong class={verdict_tone(verdict)}><VerdictIcon verdict={verdict}/>{reply(verdict)}</strong>
    <p>{reason}</p>
  </div>
}

table reply(verdict: Verdict) -> Str {
  :holds       => "Yes"
  :needs_label => "Only with a trial label"
  :unsupported => "No"
}

// Returns each feature's name, with its state on a plan.
pub fn stages_on(plan_id: Str, relied_on: [ListedFeature]) -> List<(Text, Stage)> {
  relied_on.map(feature => {
    stage = feature.plans.first_where(it => it.plan_id == plan_id)?.stage else :planned
    (Text(feature.details.name), stage)
  })
}

// Shows what the verdict would be for each plan, since a sentence may be true of a dearer one.
pub view VerdictsByPlan(all_plans: [ListedPlan], relied_on: [ListedFeature]) {
  <ul class="list by-plan">
    for plan in all_plans {
      stages = stages_on(plan.id, relied_on).map(((_, stage)) => stage)
      <li>
        <div>{plan.details.name}</div>
        <VerdictBadge verdict={readiness.verdict_of(stages)}/>
      </li>
    }
  </ul>
}
