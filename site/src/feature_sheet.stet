// What the dialogs for changing a state and for announcing a withdrawal have in common.
import widgets/dialog
import ../../src/features { ListedFeature }
import ./badges { StageBadge }
import ./due_date { DueDate }
import ./form_parts { Field }
import ./inline_name { InlineName }

// Its heading is `action` and then the feature's name. `label` is for a screen reader.
pub view FeatureSheet(feature: ListedFeature, label: Str, action: Str, children: view(), on.close) {
  <dialog.Sheet side={:right} class="stage-sheet" aria-label={label} on.close={on.close()}>
    <div class="stack">
      <h2>"{action} " <InlineName name={feature.details.name}/></h2>
      children()
    </div>
  </dialog.Sheet>
}

pub view PlanBoxes(feature: ListedFeature, edit ticked: List<Text>) {
  <fieldset class="picks">
    <legend>"On these plans"</legend>
    for on_plan in feature.plans {
      <label>
        <input
          type="checkbox"
          aria-label="On {on_plan.plan_name}"
          checked={@ticked.has(on_plan.plan_id)}
          on.change={
            @ticked.retain(id => id != on_plan.plan_id)
            if checked { @ticked.push(on_plan.plan_id) }
          }
        />
        <span>{on_plan.plan_name} <DueDate announced={on_plan.announced}/></span>
        <small>"now"</small>
        <StageBadge stage={on_plan.stage}/>
      </label>
    }
  </fieldset>
}

// Puts the ticked plans in their usual order, and leaves out any that has been deleted.
pub fn ticked_plans(feature: ListedFeature, ticked: [Text]) -> List<Text> {
  feature.plans.map(it => it.plan_id).filter(id => ticked.has(id))
}

pub view NoteField(edit note: Text) {
  <Field
    label="A note for the marketers (optional)"
    name="note"
    value={edit @note}
    autocomplete="off"
  />
}
