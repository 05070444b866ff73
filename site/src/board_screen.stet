// The first screen, which sorts the sentences by their verdicts.
import icons { Icon }
import text_search
import widgets/tabs
import ../../share/readiness { Verdict }
import ../../src/account
import ../../src/plans
import ../../src/sentences { ListedSentence }
import ./badges { verdict_tone, VerdictIcon }
import ./first_steps { FirstSteps }
import ./layout { Heading, Shell }
import ./sentence_card { SentenceCard }

table Showing | title: Str {
  everything  | "All"
  published   | "Published"
  drafts      | "Drafts"
}

// `plan` is a plan's id, or "" for all of them. `column` is the only one that a phone has room for.
view BoardScreen(
  edit search: Text = "",
  edit plan: Text = "",
  edit showing: Showing = :everything,
  edit column: Verdict = :holds,
) at "/" in Shell {
  live me = await Server.account.me()
  live all_plans = await Server.plans.list()
  live listed = await Server.sentences.list()
  live may_write = @me.duties.has(:sentences)
  live to_correct = @listed.count(it => not it.verdict.allows(it.publication))
  live shown = @listed.filter(it => is_match(it, @search, @plan, @showing)).reversed()

  <Heading
    title="Sentences"
    about="Each is only as ready as its least ready feature, on the plan that it describes."
  >
    if @may_write {
      <a class="button primary" href="/sentences/new"><Icon name={icons.plus}/>"New sentence"</a>
    }
  </Heading>
  if @to_correct > 0 {
    <p class="alert danger row">
      <Icon name={icons.triangle_alert} class="wide-only"/>
      "The landing page promises more than the product does."
      <a class="end" href="/corrections">
        "Correct {@to_correct.with_noun("published sentence", "published sentences")}"
      </a>
    </p>
  }
  if @listed.is_empty() {
    <FirstSteps me={@me}/>
  } else {
    <div class="row filters">
      <input
        type="search"
        aria-label="Search"
        placeholder="Search words or features"
        value={edit @search}
      />
      <select aria-label="Plan" value={edit @plan}>
        <option value="">"Every plan"</option>
        for choice in @all_plans { <option value={choice.id}>{choice.details.name}</option> }
      </select>
      <div class="segmented" role="group" aria-label="Show">
        for choice in Showing.all key choice {
          <button aria-pressed={@showing == choice} on.click={@showing = choice}>
            {choice.title}
          </button>
        }
      </div>
    </div>
    <tabs.Tabs
      id="verdicts"
      class="verdict-tabs"
      aria-label="Verdict"
      items={Verdict.all}
      selected={@column}
      on.select={@column = value}
    >
      view label(verdict) {
        "{verdict.title} ({@shown.count(it => it.verdict == verdict)})"
      }
    </tabs.Tabs>
    <tabs.Panel id="verdicts">
      <div class="board">
        for verdict in Verdict.all key verdict {
          <Column
            verdict={verdict}
            cards={@shown.filter(it => it.verdict == verdict)}
            may_publish={@may_write}
            is_chosen={verdict == @column}
          />
        }
      </div>
    </tabs.Panel>
  }
}

fn is_match(sentence: ListedSentence, search: Str, plan_id: Str, showing: Showing) -> Bool {
  searched = "{sentence.wording.text} {sentence.features.map(it => it.name).join(" ")}"
  search.words().all(word => text_search.contains(searched, word))
    and (plan_id.is_empty() or sentence.wording.plan_id == plan_id)
    and (showing is :everything or (showing is :drafts) == (sentence.publication is :draft))
}

view Column(verdict: Verdict, cards: [ListedSentence], may_publish: Bool, is_chosen: Bool) {
  // Those that promise too much come first.
  live ordered = cards.sorted_by(it => it.verdict.allows(it.publication))

  <section
    class="column column-{verdict.name}"
    class.is-chosen={is_chosen}
    aria-label={verdict.title}
  >
    <h2 class={verdict_tone(verdict)}>
      <VerdictIcon verdict={verdict}/>
      {verdict.title}
      <span class="count">"{cards.size}"</span>
    </h2>
    <p class="muted">{meaning(verdict)}</p>
    if cards.is_empty() { <p class="empty">"None"</p> }
    <ul>
      for sentence in @ordered {
        <SentenceCard sentence={sentence} may_publish={may_publish}/>
      }
    </ul>
  </section>
}

table meaning(verdict: Verdict) -> Str {
  :holds       => "Every feature is available."
  :needs_label => "A feature is still in trial."
  :unsupported => "A feature is planned or withdrawn."
}
