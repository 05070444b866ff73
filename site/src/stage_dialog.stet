// The dialog in which an engineer changes a feature's state, after seeing what that would do.
import calls
import widgets/toasts
import ../../share/direction { isolated }
import ../../share/readiness { Stage }
import ../../share/stage_change { StageChange }
import ../../src/features { ListedFeature, OnPlan }
import ../../src/stages { Preview }
import ./consequences { Consequences }
import ./feature_sheet { FeatureSheet, NoteField, PlanBoxes, ticked_plans }
import ./form_parts { AwaitingSentences }

// Returns a start for the dialog that has one plan ticked, and nothing changed yet.
pub fn starting_from(feature: ListedFeature, on_plan: OnPlan) -> StageChange {
  StageChange { feature_id: feature.id, plan_ids: [on_plan.plan_id], stage: on_plan.stage }
}

// It opens with the state and the plans in `start` chosen.
pub view StageDialog(feature: ListedFeature, start: StageChange, on.close) {
  var stage = start.stage
  var note = ""
  var ticked = copy start.plan_ids
  live plan_ids = ticked_plans(feature, @ticked)
  live preview = Server.stages.preview(StageChange {
    feature_id: feature.id,
    plan_ids: @plan_ids,
    stage: @stage,
  })

  <FeatureSheet
    feature={feature}
    label="Change {feature.details.name}"
    action="Change the state of"
    on.close={on.close()}
  >
    <div class="segmented" role="group" aria-label="New state">
      for choice in Stage.all key choice {
        <button
          aria-pressed={@stage == choice}
          autofocus={choice == start.stage}
          on.click={@stage = choice}
        >
          {choice.title}
        </button>
      }
    </div>
    <PlanBoxes feature={feature} ticked={edit @ticked}/>
    if @preview is some(preview) {
      <Confirmation
        preview={preview}
        note={edit @note}
        key={"{@stage.name} {@plan_ids.join(" ")}"}
        on.close={on.close()}
      />
    } else {
      <AwaitingSentences failure={@preview.failure} on.cancel={on.close()}/>
    }
  </FeatureSheet>
}

view Confirmation(preview: Preview, edit note: Text, on.close) {
  live decision = calls.deciding_on(preview)
  live stage = preview.change.stage

  <form
    on.submit={
      plans = preview.moves.map(it => isolated(it.plan_name)).join(", ")
      done = "{isolated(preview.feature_name)} is now {@stage.title.lower_ascii()} on {plans}."
      await Server.stages.confirm(@decision.seen, form)
      toasts.show(done, kind: :success)
      await on.close()
    }
  >
    if preview.moves.is_empty() {
      <p class="empty">"Choose a new state, to see what it would do to the sentences."</p>
    } else {
      <Consequences preview={preview}/>
      <NoteField note={edit @note}/>
    }
    <footer>
      <button type="button" on.click={on.close()}>"Cancel"</button>
      if not preview.moves.is_empty() {
        <button class={if preview.weakened.is_empty() { "primary" } else { "danger" }}>
          {verb(@stage)}
        </button>
      }
    </footer>
  </form>
}

table verb(stage: Stage) -> Str {
  :planned   => "Move back to planned"
  :trial     => "Put it in trial"
  :available => "Make it available"
  :withdrawn => "Withdraw it"
}
