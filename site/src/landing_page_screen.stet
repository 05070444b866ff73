// The published sentences, laid out by plan as a pricing page would have them.
import icons { Icon }
import widgets/dialog
import widgets/toasts
import ../../src/plans { ListedPlan }
import ../../src/publishing
import ../../src/sentences { ListedSentence }
import ./copier { Copier }
import ./layout { Heading, Shell }

view LandingPageScreen() at "/landing-page" in Shell {
  live all_plans = await Server.plans.list()
  live listed = await Server.sentences.list()
  live published = @listed.filter(it => it.publication is not :draft)
  var uncopied: Text? = none

  fn copy_text() {
    text = await Server.publishing.supported_text() else {
      toasts.show("There's nothing we can say yet.")
      return
    }

    if await Copier.write(text) is :copied {
      toasts.show("Copied, with trial labels, and without anything unsupported.", kind: :success)
    } else {
      @uncopied = text
    }
  }

  <Heading title="Landing page" about="What we're telling customers now, plan by plan.">
    <button class="primary" disabled={@published.is_empty()} on.click={await copy_text()}>
      <Icon name={icons.clipboard}/>"Copy what we can say"
    </button>
  </Heading>
  if @all_plans.is_empty() { <p class="empty">"There are no price plans yet."</p> }
  <div class="tiles">
    for plan in @all_plans {
      <PlanCard plan={plan} promises={@published.filter(it => it.wording.plan_id == plan.id)}/>
    }
  </div>
  if @uncopied is some(text) { <CopyByHand text={text} on.close={@uncopied = none}/> }
}

// Some browsers won't copy once the page has waited for the server, or at all without HTTPS.
view CopyByHand(text: Str, on.close) {
  <dialog.Dialog aria-label="Copy the text" on.close={on.close()}>
    <div class="stack">
      <h2>"Copy the text"</h2>
      <label>
        "This browser wouldn't copy it, so select it here."
        <textarea rows="12" value={text} readonly autofocus></textarea>
      </label>
      <button on.click={on.close()}>"Done"</button>
    </div>
  </dialog.Dialog>
}

view PlanCard(plan: ListedPlan, promises: [ListedSentence]) {
  <div class="card plan-card">
    <h2>{plan.details.name}</h2>
    <p class="muted price">{plan.details.price}</p>
    if promises.is_empty() { <p class="empty">"Nothing is published about this plan."</p> }
    <ul>
      for sentence in promises { <Promise sentence={sentence}/> }
    </ul>
  </div>
}

view Promise(sentence: ListedSentence) {
  live is_wrong = not sentence.verdict.allows(sentence.publication)

  <li class.is-wrong={@is_wrong}>
    <span class="mark">
      <Icon name={if @is_wrong { icons.triangle_alert } else { icons.check }}/>
    </span>
    <div class="titled">
      <a class="words" href="/sentences/{sentence.id}">{sentence.wording.text}</a>
      if sentence.publication is :labeled { <span class="badge warning">"In trial"</span> }
      if @is_wrong { <span class="danger problem">{sentence.reason}</span> }
    </div>
  </li>
}
