// The price plans, in the order that the other screens show them.
import calls
import editing { Draft }
import icons { Icon }
import extra/sortable { Sortable }
import widgets/dialog
import ../../share/direction { isolated }
import ../../share/ordering
import ../../src/account
import ../../src/plans { ListedPlan, PublishedSentence }
import ./form_parts { AwaitingSentences, Field, FormButtons }
import ./layout { Heading, Shell }

view PlansScreen() at "/plans" in Shell {
  live me = await Server.account.me()
  live listed = await Server.plans.list()
  live may_change = @me.duties.has(:plans)

  <Heading
    title="Price plans"
    about="Each sentence describes one of these, and each feature has a state on every one."
  />
  <div class="with-aside">
    if @listed.is_empty() {
      <p class="empty">"There are no price plans yet."</p>
    } else if @may_change {
      <div><SortablePlans listed={@listed}/></div>
    } else {
      <ul class="list">
        for plan in @listed { <li><PlanName plan={plan}/></li> }
      </ul>
    }
    if @may_change { <NewPlanForm/> }
  </div>
}

view SortablePlans(listed: [ListedPlan]) {
  // A plan stays where it was dropped while the move is being saved.
  live shown = with_moves(listed, Server.plans.move.pending.map(it => (it.args.id, it.args.before)))

  <Sortable
    items={@shown}
    id={plan => plan.id}
    name={plan => plan.details.name}
    label="Price plans"
    by_handle_only={true}
    on.move={Server.plans.move(value.id, value.before)}
  >
    view row(plan) { <PlanRow plan={plan}/> }
  </Sortable>
}

fn with_moves(listed: [ListedPlan], moves: [(Text, Text?)]) -> List<ListedPlan> {
  var order = listed.map(plan => plan.id)
  for (id, before) in moves { order = ordering.moved(order, id, before) }
  order.filter_map(id => listed.first_where(plan => plan.id == id))
}

view PlanName(plan: ListedPlan) {
  <div class="plan-name">
    <strong>{plan.details.name}</strong> <small class="muted">{plan.details.price}</small>
  </div>
}

view PlanRow(plan: ListedPlan) {
  live name = plan.details.name
  live decision = calls.deciding_on(plan)
  var is_editing = false

  <div class="row plan-row">
    <PlanName plan={plan}/>
    <button class="ghost small end" aria-label="Edit {@name}" on.click={@is_editing = true}>
      "Edit"
    </button>
    <button
      class="ghost small"
      aria-label="Delete {@name}"
      on.click={
        detail = "Every feature's state on this plan goes with it."
        if await dialog.confirm(
          "Delete {isolated(@name)}?",
          detail: detail,
          accept: "Delete it",
          is_destructive: true,
        ) {
          await Server.plans.delete(@decision.seen)
        }
      }
    >
      "Delete"
    </button>
    if @is_editing { <PlanEditor plan={plan} on.close={@is_editing = false}/> }
  </div>
}

view NewPlanForm() {
  <form
    class="card short-form"
    on.submit={
      _ = await Server.plans.add(form)
      form.reset()
    }
  >
    <h2>"Add a plan"</h2>
    <Field label="New plan's name" name="name" placeholder="Team" required/>
    <Field label="Its price" name="price" placeholder="$29 a month"/>
    <small class="muted">"Every feature starts as planned on a new plan."</small>
    <footer><button class="primary"><Icon name={icons.plus}/>"Add plan"</button></footer>
  </form>
}

view PlanEditor(plan: ListedPlan, on.close) {
  live published = Server.plans.published(plan.id)

  <dialog.Dialog aria-label="Edit the plan" on.close={on.close()}>
    if @published is some(published) {
      <PlanForm plan={plan} published={published} on.close={on.close()}/>
    } else {
      <div class="stack">
        <AwaitingSentences failure={@published.failure} on.cancel={on.close()}/>
      </div>
    }
  </dialog.Dialog>
}

view PlanForm(plan: ListedPlan, published: List<PublishedSentence>, on.close) {
  live decision = calls.deciding_on(published)
  var draft = Draft.of(plan.details)

  <form
    edits={edit @draft}
    key={plan.id}
    on.submit={
      // allow(unchecked-edit): with no new name or price, there's no decision to stop.
      seen = if @draft.value() == plan.details { calls.Seen.of(published) } else { @decision.seen }
      await Server.plans.update(plan.id, seen, form)
      await on.close()
    }
  >
    <h2>"Edit the plan"</h2>
    <Field label="Name" value={edit @draft.name} required autofocus/>
    <Field label="Price" value={edit @draft.price}/>
    if not published.is_empty() {
      <p class="alert warning" role="status">
        "{published.size.with_noun("sentence is", "sentences are")} published on this plan. Check the words against a new name or price, since the app can't."
      </p>
      <ul class="list">
        for sentence in published { <li><p class="words">{sentence.text}</p></li> }
      </ul>
    }
    <FormButtons submit="Save" on.cancel={on.close()}/>
  </form>
}
