// One feature, with its state on each plan.
import calls
import router
import widgets/dialog
import ../../share/dates
import ../../share/direction { isolated }
import ../../share/stage_change { StageChange }
import ../../src/account
import ../../src/announcements
import ../../src/features { Announced, ListedFeature, OnPlan }
import ../../src/history
import ../../src/sentences { ListedSentence }
import ./announce_dialog { AnnounceDialog, Start }
import ./badges { StageBadge, VerdictBadge }
import ./byline { Byline }
import ./due_date { Announcement }
import ./feature_forms { FeatureEditor }
import ./history_screen { History }
import ./inline_name { InlineName }
import ./layout { Heading, Shell }
import ./stage_dialog { StageDialog, starting_from }

view FeatureScreen(id: Text) at "/features/{id}" in Shell {
  live me = await Server.account.me()
  live feature = await Server.features.one(id)
  live all_sentences = await Server.sentences.list()
  live changes = await Server.history.page(id, "")
  live may_change = @me.duties.has(:features)
  live offered_on = @feature.plans.filter(it => it.stage.is_offered()).map(it => it.plan_id)
  var changing: StageChange? = none
  var announcing: Start? = none

  <Heading title={@feature.details.name} about={@feature.details.description}>
    if @may_change {
      <div class="row"><FeatureButtons feature={@feature}/></div>
      if not @offered_on.is_empty() {
        <button on.click={@announcing = Start { plan_ids: @offered_on }}>
          "Announce a withdrawal…"
        </button>
        <button
          on.click={@changing = StageChange {
            feature_id: id,
            plan_ids: @offered_on,
            stage: :withdrawn,
          }}
        >
          "Withdraw…"
        </button>
      }
    }
  </Heading>
  <div class="tiles">
    for on_plan in @feature.plans {
      <div class="card stack on-plan">
        <div class="row">
          <h3>{on_plan.plan_name}</h3>
          <span class="end"><StageBadge stage={on_plan.stage}/></span>
        </div>
        <Byline set_by={on_plan.set_by}/>
        <Announcement announced={on_plan.announced}/>
        if @may_change and on_plan.announced is some(announced) {
          <AnnouncementButtons
            feature_id={id}
            on_plan={on_plan}
            announced={announced}
            on.replace={@announcing = Start { plan_ids: [on_plan.plan_id], announced }}
          />
        }
        if @may_change {
          <button
            class="small"
            aria-label="Change the state on {on_plan.plan_name}"
            on.click={@changing = starting_from(@feature, on_plan)}
          >
            "Change the state…"
          </button>
        }
      </div>
    }
  </div>
  <RelyingSentences relying={@all_sentences.filter(it => it.wording.feature_ids.has(id))}/>
  <section>
    <h2>"History"</h2>
    <History page={@changes} about={id}/>
  </section>
  if @changing is some(start) {
    <StageDialog feature={@feature} start={start} on.close={@changing = none}/>
  }
  if @announcing is some(start) {
    <AnnounceDialog feature={@feature} start={start} on.close={@announcing = none}/>
  }
}

view AnnouncementButtons(feature_id: Str, on_plan: OnPlan, announced: Announced, on.replace) {
  live decision = calls.deciding_on(announced)

  <div class="row">
    <button class="small" aria-label="Move the date on {on_plan.plan_name}" on.click={on.replace()}>
      "Move the date…"
    </button>
    <button
      class="small"
      aria-label="Call off on {on_plan.plan_name}"
      on.click={
        question = "Call off the withdrawal from {isolated(on_plan.plan_name)} on {dates.in_words(announced.date)}?"
        if await dialog.confirm(question, accept: "Call it off", decline: "Keep it") {
          await Server.announcements.call_off(feature_id, on_plan.plan_id, @decision.seen)
        }
      }
    >
      "Call off"
    </button>
  </div>
}

view RelyingSentences(relying: [ListedSentence]) {
  live published_first = relying.sorted_by(it => it.publication is :draft)

  <section>
    <h2>"Sentences that rely on it"</h2>
    if relying.is_empty() {
      <p class="empty">"No sentence relies on this feature yet."</p>
    }
    <ul class="list relying">
      for sentence in @published_first {
        <li>
          <div class="titled">
            <a class="words" href="/sentences/{sentence.id}">{sentence.wording.text}</a>
            <small><InlineName name={sentence.plan_name}/> " · {sentence.publication.title}"</small>
          </div>
          <VerdictBadge verdict={sentence.verdict}/>
        </li>
      }
    </ul>
  </section>
}

view FeatureButtons(feature: ListedFeature) {
  live decision = calls.deciding_on(feature)
  var is_editing = false

  <button class="ghost" on.click={@is_editing = true}>"Edit"</button>
  <button
    class="ghost"
    on.click={
      question = "Delete {isolated(feature.details.name)}?"
      if await dialog.confirm(question, accept: "Delete it", is_destructive: true) {
        await Server.features.delete(@decision.seen)
        router.push("/features")
      }
    }
  >
    "Delete"
  </button>
  if @is_editing {
    <FeatureEditor feature={feature} on.close={@is_editing = false}/>
  }
}
