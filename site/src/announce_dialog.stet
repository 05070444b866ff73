// The dialog in which an engineer announces a withdrawal, after seeing what relies on the feature.
import calls
import time
import widgets/toasts
import ../../src/announcements { Preview }
import ../../src/features { Announced, ListedFeature }
import ./due_date { Announcement }
import ./feature_sheet { FeatureSheet, NoteField, PlanBoxes, ticked_plans }
import ./form_parts { AwaitingSentences, Field, FormButtons }

// The plans that the dialog opens with, and the announcement whose date and note it starts from.
pub data Start { plan_ids: List<Text>, announced: Announced? = none }

pub view AnnounceDialog(feature: ListedFeature, start: Start, on.close) {
  var date: time.Date? = start.announced?.date
  var note = start.announced?.set_by.note else ""
  var ticked = copy start.plan_ids
  live plan_ids = ticked_plans(feature, @ticked)
  live preview = Server.announcements.preview(feature.id, @plan_ids)

  <FeatureSheet
    feature={feature}
    label="Announce a withdrawal"
    action="Announce the withdrawal of"
    on.close={on.close()}
  >
    <p class="muted">
      "This only gives notice. You'll still have to withdraw it when the time comes."
    </p>
    <PlanBoxes feature={feature} ticked={edit @ticked}/>
    if @preview is some(preview) {
      <Confirmation
        preview={preview}
        date={edit @date}
        note={edit @note}
        key={@plan_ids.join(" ")}
        on.close={on.close()}
      />
    } else {
      <AwaitingSentences failure={@preview.failure} on.cancel={on.close()}/>
    }
  </FeatureSheet>
}

view Confirmation(preview: Preview, edit date: time.Date?, edit note: Text, on.close) {
  live decision = calls.deciding_on(preview)

  <form
    on.submit={
      await Server.announcements.announce(@decision.seen, form)
      toasts.show("The withdrawal is announced.", kind: :success)
      await on.close()
    }
  >
    <AtStake preview={preview}/>
    <Field label="Date of the withdrawal" name="date" type="date" value={edit @date} required/>
    <NoteField note={edit @note}/>
    <FormButtons submit="Announce it" on.cancel={on.close()}/>
  </form>
}

view AtStake(preview: Preview) {
  live count = preview.relying.size
  live replaced = preview.plans.filter(it => it.announced is not none)

  if @count == 0 {
    <p class="alert success" role="status">"No published sentence relies on it there."</p>
  } else {
    <p class="alert warning" role="status">
      "{@count.with_noun("published sentence relies", "published sentences rely")} on it there."
    </p>
    <ul class="list at-stake">
      for sentence in preview.relying {
        <li>
          <div class="titled">
            <small class="plan-tag">{sentence.plan_name}</small>
            <p class="words">{sentence.text}</p>
          </div>
        </li>
      }
    </ul>
  }
  if not @replaced.is_empty() {
    <h3>"This replaces"</h3>
    <ul class="list replaced">
      for plan in @replaced {
        <li>
          <div class="titled">
            <small class="plan-tag">{plan.plan_name}</small>
            <Announcement announced={plan.announced}/>
          </div>
        </li>
      }
    </ul>
  }
}
