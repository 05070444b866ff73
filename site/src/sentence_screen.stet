// One sentence, with the features that it relies on.
import calls
import router
import widgets/dialog
import ../../src/account
import ../../src/features
import ../../src/history
import ../../src/plans
import ../../src/sentences { ListedSentence, Reliance }
import ./answer { Answer, VerdictsByPlan }
import ./badges { PublicationMark, StageBadge }
import ./byline { Byline }
import ./due_date { Announcement }
import ./history_screen { History }
import ./inline_name { InlineName }
import ./layout { Shell }
import ./sentence_card { PublishButtons }

view SentenceScreen(id: Text) at "/sentences/{id}" in Shell {
  live me = await Server.account.me()
  live sentence = await Server.sentences.one(id)
  live all_plans = await Server.plans.list()
  live all_features = await Server.features.list()
  live changes = await Server.history.page(id, "")
  live relied_on = @all_features.filter(it => @sentence.wording.feature_ids.has(it.id))

  <title>{@sentence.wording.text}</title>
  <header>
    <hgroup>
      <h1>"“{@sentence.wording.text}”"</h1>
      <p>
        "About the " <InlineName name={@sentence.plan_name}/> " plan. "
        "Entered by " <InlineName name={@sentence.author}/> "."
      </p>
    </hgroup>
  </header>
  <div class="with-aside">
    <div class="stack">
      <div class="card row">
        <PublicationMark publication={@sentence.publication}/>
        if @me.duties.has(:sentences) {
          <PublishButtons sentence={@sentence}/>
          <EditButtons sentence={@sentence}/>
        }
      </div>
      <h2>"What it relies on"</h2>
      <RelianceList relied_on={@sentence.features}/>
      <h2>"History"</h2>
      <History page={@changes} about={id}/>
    </div>
    <aside class="stack">
      <Answer verdict={@sentence.verdict} reason={@sentence.reason}/>
      <h3>"If we said it of each plan"</h3>
      <VerdictsByPlan all_plans={@all_plans} relied_on={@relied_on}/>
    </aside>
  </div>
}

pub view RelianceList(relied_on: [Reliance]) {
  <ul class="list reliances">
    for feature in relied_on {
      <li>
        <div class="titled">
          <a href="/features/{feature.feature_id}">{feature.name}</a>
          <Byline set_by={feature.set_by}/>
          <Announcement announced={feature.announced}/>
        </div>
        <StageBadge stage={feature.stage}/>
      </li>
    }
  </ul>
}

view EditButtons(sentence: ListedSentence) {
  live decision = calls.deciding_on(sentence.revision)

  <a class="button ghost small" href="/sentences/{sentence.id}/reword">"Reword"</a>
  if sentence.publication is :draft {
    <button
      class="ghost small"
      on.click={
        if await dialog.confirm(
          "Delete this sentence?",
          accept: "Delete it",
          is_destructive: true,
        ) {
          await Server.sentences.delete(sentence.id, @decision.seen)
          router.push("/")
        }
      }
    >
      "Delete"
    </button>
  }
}
