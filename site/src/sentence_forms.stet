// The screens for entering a sentence and for rewording one. Both give the verdict as it's typed.
import calls
import editing { Draft }
import router
import text_search
import widgets/combobox { MultiSelect, Option }
import ../../share/direction { isolated }
import ../../share/readiness
import ../../share/reasons
import ../../src/acceptance { Warning }
import ../../src/features { ListedFeature }
import ../../src/sentences { Choices, ListedSentence, Wording }
import ./answer { Answer, stages_on, VerdictsByPlan }
import ./badges { StageBadge }
import ./due_date { DueDate }
import ./form_parts { FormButtons }
import ./layout { Heading, Shell }
import ./publish_anyway

view NewSentenceScreen() at "/sentences/new" in Shell {
  live choices = await Server.sentences.choices()
  var draft = Draft<Wording>.blank()
  var typed = ""  // in the features' box

  <Heading title="New sentence" about="It starts as a draft, so it doesn't have to be true yet."/>
  <div class="with-aside">
    <form
      class="card"
      edits={edit @draft}
      key={1}
      on.submit={
        id = await Server.sentences.add(form)
        router.push("/sentences/{id}")
      }
    >
      <WordingFields draft={edit @draft} typed={edit @typed} choices={@choices}/>
      <FormButtons submit="Save draft" on.cancel={router.push("/")}/>
    </form>
    <LiveAnswer draft={@draft} typed={@typed} choices={@choices}/>
  </div>
}

// What the server wants accepted, before it saves this wording over that revision.
data Question { revision: Int, wording: Wording, warnings: List<Warning> }

// New words leave the question standing, but another plan or feature needs a new one.
fn Question.is_about(self, revision: Int, draft: Draft<Wording>) -> Bool {
  @revision == revision
    and @wording.plan_id == draft.plan_id.text()
    and @wording.feature_ids == draft.feature_ids.map(id => Text(id.text()))
}

view RewordScreen(id: Text) at "/sentences/{id}/reword" in Shell {
  live choices = await Server.sentences.choices()
  live sentence = await Server.sentences.one(id)
  live decision = calls.deciding_on(@sentence.publication)
  var draft = Draft.of(@sentence.wording)
  var typed = ""  // in the features' box
  var question: Question? = none
  live warnings = if @question is some(asked) and asked.is_about(@sentence.revision, @draft) {
    some(asked.warnings)
  } else {
    none
  }

  <Heading
    title="Reword a sentence"
    about={
      if @sentence.publication is :draft {
        "It's a draft, so it doesn't have to be true yet."
      } else {
        "It's published, so the new wording has to be supported."
      }
    }
  />
  <div class="with-aside">
    <form
      class="card"
      edits={edit @draft}
      key={id}
      on.submit={
        // allow(unchecked-edit): these are the warnings that are shown, which no refresh changes.
        accepted = calls.Seen.of((@warnings else []).map(it => it.withdrawal))
        await Server.sentences.reword(id, @decision.seen, accepted, form) catch e {
          (revision, wording) = (@sentence.revision, @draft.value() else fail e)
          fetched = await publish_anyway.warnings_after(e, id, wording)
          @question = Question { revision, wording, warnings: fetched }
          return
        }

        router.push("/sentences/{id}")
      }
    >
      <WordingFields draft={edit @draft} typed={edit @typed} choices={@choices}/>
      <SavedFeatures sentence={@sentence} draft={@draft}/>
      // This isn't a dialog, after which the page would say that the typing may not have been
      // saved.
      if @warnings is some(warnings) {
        <p class="alert warning" role="alert">
          "This isn't saved yet. {publish_anyway.describe(warnings)}"
        </p>
      }
      <FormButtons
        submit={if @warnings is none { "Save" } else { "Save anyway" }}
        on.cancel={router.push("/sentences/{id}")}
      />
    </form>
    <LiveAnswer draft={@draft} typed={@typed} choices={@choices}/>
  </div>
}

// When two rewordings clash, the form quotes the other's words and plan, but not their features.
view SavedFeatures(sentence: ListedSentence, draft: Draft<Wording>) {
  if draft.feature_ids.map(id => Text(id.text())) != sentence.wording.feature_ids {
    names = sentence.features.map(it => it.name).sorted().map(it => isolated(it))
    <p class="saved-now" role="status">"As it's saved now, it relies on {names.join(" and ")}."</p>
  }
}

fn chosen_features(draft: Draft<Wording>, choices: Choices) -> List<ListedFeature> {
  choices.features.filter(feature => draft.feature_ids.any(id => id.value() == feature.id))
}

// A feature can be deleted after it's chosen. It stays in the draft until the marketer removes it.
fn deleted_ids(draft: Draft<Wording>, choices: Choices) -> List<Text> {
  draft.feature_ids
    .map(id => Text(id.text()))
    .filter(id => not choices.features.any(it => it.id == id))
}

view WordingFields(edit draft: Draft<Wording>, edit typed: Text, choices: Choices) {
  <div>
    <label>
      "Sentence"
      <textarea
        class="words"
        placeholder="Export every report to a spreadsheet."
        value={edit @draft.text}
        required
        autofocus
      ></textarea>
    </label>
  </div>
  <div>
    <label>
      "The plan that it describes"
      <select value={edit @draft.plan_id} required>
        <option value="">"Choose a plan"</option>
        for plan in choices.plans { <option value={plan.id}>{plan.details.name}</option> }
      </select>
    </label>
  </div>
  <FeaturePicker draft={edit @draft} typed={edit @typed} choices={choices}/>
}

fn as_option(feature: ListedFeature) -> Option {
  Option { value: feature.id, label: feature.details.name }
}

// Text that's left in the features' box looks like one of them, but isn't in the draft. So it stops
// both the verdict and the save.
fn unchosen_notice(typed: Str) -> Text? {
  if typed.is_blank() { return none }

  "The feature that you've typed hasn't been chosen. Pick it from the list, or clear the text."
}

view FeaturePicker(edit draft: Draft<Wording>, edit typed: Text, choices: Choices) {
  live matches = choices.features.filter(it => text_search.contains(it.details.name, @typed))
  live chips = chosen_features(@draft, choices).map(as_option)
    + deleted_ids(@draft, choices).map(id => Option { value: id, label: "Deleted feature" })

  fn choose(options: [Option]) {
    @draft.feature_ids.clear()
    for option in options { @draft.feature_ids.add().set(option.value) }
  }

  <div class="stack picker">
    <label for="relied-on">"The features that it relies on"</label>
    <MultiSelect
      id="relied-on"
      placeholder="Add a feature"
      form-part={edit @draft.feature_ids}
      form-problem={unchosen_notice(@typed)}
      chosen={@chips}
      options={@matches.map(as_option)}
      on.search={@typed = value}
      on.change={choose(value)}
    >
      view row(option) {
        {option.label}
        feature = @matches.first_where(it => it.id == option.value) else return
        on_plan = feature.plans.first_where(it => it.plan_id == @draft.plan_id.text()) else return
        <DueDate announced={on_plan.announced}/>
        <span class="end"><StageBadge stage={on_plan.stage}/></span>
      }
    </MultiSelect>
    for feature in chosen_features(@draft, choices) {
      on_plan = feature.plans.first_where(it => it.plan_id == @draft.plan_id.text()) else continue
      <DueDate announced={on_plan.announced} name={feature.details.name}/>
    }
  </div>
}

view LiveAnswer(draft: Draft<Wording>, typed: Str, choices: Choices) {
  live relied_on = chosen_features(draft, choices)

  <aside class="stack">
    if unchosen_notice(typed) is some(notice) {
      <p class="alert warning" role="status">{notice}</p>
    } else if not deleted_ids(draft, choices).is_empty() {
      <Answer verdict={:unsupported} reason="A feature that it relies on has been deleted."/>
    } else if choices.plans.first_where(it => it.id == draft.plan_id.text()) is some(plan)
        and not @relied_on.is_empty() {
      stages = stages_on(plan.id, @relied_on)
      <Answer
        verdict={readiness.verdict_of(stages.map(((_, stage)) => stage))}
        reason={reasons.explain(plan.details.name, stages)}
      />
      <h3>"If we said it of each plan"</h3>
      <VerdictsByPlan all_plans={choices.plans} relied_on={@relied_on}/>
    } else {
      <p class="empty">"Choose a plan and a feature, to see whether we can say that yet."</p>
    }
  </aside>
}
