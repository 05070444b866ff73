// The dialogs that add a feature and edit one.
import editing { Draft }
import widgets/dialog
import ../../src/features { ListedFeature }
import ./form_parts { Field, FormButtons }

pub view NewFeatureDialog(on.close) {
  <dialog.Dialog aria-label="Add a feature" on.close={on.close()}>
    <form
      on.submit={
        _ = await Server.features.add(form)
        on.close()
      }
    >
      <h2>"Add a feature"</h2>
      <Field label="Name" name="name" required autocomplete="off"/>
      <Field label="What it does" name="description" autocomplete="off"/>
      <small class="muted">"It starts as planned on every plan."</small>
      <FormButtons submit="Add feature" on.cancel={on.close()}/>
    </form>
  </dialog.Dialog>
}

pub view FeatureEditor(feature: ListedFeature, on.close) {
  var draft = Draft.of(feature.details)

  <dialog.Dialog aria-label="Edit the feature" on.close={on.close()}>
    <form
      edits={edit @draft}
      key={feature.id}
      on.submit={
        await Server.features.update(feature.id, form)
        on.close()
      }
    >
      <h2>"Edit the feature"</h2>
      <Field label="Name" value={edit @draft.name} required/>
      <Field label="What it does" value={edit @draft.description}/>
      <FormButtons submit="Save" on.cancel={on.close()}/>
    </form>
  </dialog.Dialog>
}
