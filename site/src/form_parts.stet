// The parts that several forms share.
import calls { CallError }
import ./inline_name { InlineName }

// An input and its label. If what's typed is refused, Stet puts the reason after the label, inside
// the div.
pub view Field(label: Str, ...input) {<div><label>{label} <input .../></label></div>}

// Starts with a person's present name, and goes on showing that while another is typed. Typing
// isn't brought back after a reload, since the name may have changed meanwhile.
pub view NameField(label: Str, name: Str) {
  <div>
    <Field label={label} name="name" value={name} required autocomplete="off" data-never-store=""/>
    <small class="muted present-name">"Present name: " <InlineName name={name}/></small>
  </div>
}

pub view FormButtons(submit: Str, on.cancel) {
  <footer>
    <button type="button" on.click={on.cancel()}>"Cancel"</button>
    <button class="primary">{submit}</button>
  </footer>
}

// Stands in for a form until the sentences that it has to show have come, or says why they can't.
pub view AwaitingSentences(failure: CallError?, on.cancel) {
  <p class="muted" role="status">{failure?.message else "Checking the sentences…"}</p>
  <button on.click={on.cancel()}>"Cancel"</button>
}
