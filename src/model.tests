// Runs generated steps on the real server and on a plain model of NOTES.md, and compares all that
// the team can read after each. The proofs take the store and the calls on trust, and this doesn't.
import calls { Edit, Seen }
import server/scenarios { TestClient, kill, start }
import ../share/readiness { Publication, Stage, Verdict }
import ../share/stage_change { StageChange }
import ./corrections
import ./history
import ./main { play }
import ./publishing
import ./sentences { Wording }
import ./stages
import ./team { Team }

type Plan = free | paid
type Feature = sync | export | search
type Slot = Int where 0 <= it < 4  // This picks a sentence, so that steps often meet on one.

type Retyping = untouched | shouted | new_words

type Step =
  | write(Plan, Feature, Feature)
  | reword(Slot, Retyping, Plan, Feature, Feature)
  | mark(Slot, Publication)
  | delete(Slot)
  | set_stage(Feature, Plan, Plan, Stage)
  | restart

type Steps = List<Step> where it.size <= 12

data Promise { id: Text, text: Text, plan: Plan, features: List<Feature>, publication: Publication }

data Model { stages: Map<(Feature, Plan), Stage>, promises: List<Promise>, entry_count: Int }

fn Model.verdict(self, promise: Promise) -> Verdict {
  states = promise.features.map(feature => @stages.get((feature, promise.plan)) else :planned)
  if states.has(:planned) or states.has(:withdrawn) { return :unsupported }
  if states.has(:trial) { :needs_label } else { :holds }
}

fn Model.says_too_much(self, promise: Promise) -> Bool {
  match promise.publication {
    :draft => false
    :plain => @verdict(promise) is not :holds
    :labeled => @verdict(promise) is :unsupported
  }
}

fn Model.section(self, plan: Plan, name: Str) -> Text? {
  var lines: List<Text> = [name]
  for promise in @promises {
    if promise.plan != plan or promise.publication is :draft { continue }
    match (@verdict(promise), promise.publication) {
      (:unsupported, _) => continue
      (:holds, :plain) => lines.push("- {promise.text}")
      else => lines.push("- {promise.text} (in trial)")
    }
  }

  if lines.size > 1 { lines.join("\n") } else { none }
}

fn plan_id(team: Team, plan: Plan) -> Text { [team.free, team.paid][Int(plan)] }

fn feature_id(team: Team, feature: Feature) -> Text {
  [team.sync, team.export, team.search][Int(feature)]
}

fn feature_ids(team: Team, features: [Feature]) -> List<Text> {
  features.map(feature => feature_id(team, feature))
}

fn one_or_two<T: Equal + Copy>(first: T, second: T) -> List<T> {
  if first == second { [first] } else { [first, second] }
}

fn Model.write(edit self, team: Team, plan: Plan, features: List<Feature>) {
  text = "Sentence {@entry_count}"
  id = team.write(text, plan_id(team, plan), feature_ids(team, features))
  @promises.push(Promise { id, text, plan, features, publication: :draft })
  @entry_count += 1
}

fn Model.reword(
  edit self,
  team: Team,
  at: Int,
  retyping: Retyping,
  plan: Plan,
  features: List<Feature>,
) {
  was = copy @promises[at]
  text = match retyping {
    :untouched => was.text
    :shouted => "{was.text.upper_ascii()} "
    :new_words => "Reworded {@entry_count}"
  }

  new = Promise { ..was, text, plan, features }
  drops_quietly = was.publication is not :draft
    and retyping is not :new_words
    and was.features.any(it => not features.has(it))
  is_refused =
    team.reword(new.id, new.text, plan_id(team, plan), feature_ids(team, features)) fails _
  expect is_refused == (drops_quietly or @says_too_much(new))
  is_same = (text, plan) == (was.text, was.plan) and Set.of(features) == Set.of(was.features)
  if is_refused or is_same { return }

  @promises[at] = new
  @entry_count += 1
}

fn Model.mark(edit self, team: Team, at: Int, publication: Publication) {
  new = Promise { ..@promises[at], publication }
  is_change = new != @promises[at]
  is_refused = team.mark(new.id, publication) fails _
  expect is_refused == @says_too_much(new)
  if is_refused or not is_change { return }

  @promises[at] = new
  @entry_count += 1
}

fn Model.delete(edit self, team: Team, at: Int) {
  id = copy @promises[at].id
  is_refused =
    team.mia.send(Server.sentences.delete(id, Seen.of(team.sentence(id).revision))) fails _
  expect is_refused == (@promises[at].publication is not :draft)
  if is_refused { return }

  @promises.remove(at)
  @entry_count += 1
}

fn Model.set_stage(edit self, team: Team, feature: Feature, plans: [Plan], stage: Stage) {
  was = copy self
  for plan in plans {
    if (@stages.get((feature, plan)) else :planned) != stage { @stages[(feature, plan)] = stage }
  }

  if @stages != was.stages { @entry_count += 1 }

  plan_ids = plans.map(plan => plan_id(team, plan))
  change = StageChange { feature_id: feature_id(team, feature), plan_ids, stage }
  preview = team.eli.send(Server.stages.preview(change))
  weakened = @promises.filter(it => {
    it.publication is not :draft
      and ((was.verdict(it), @verdict(it)) is (:holds, :needs_label)
        | (:holds | :needs_label, :unsupported))
  })

  expect preview.weakened.map(it => (it.text, it.before, it.after))
    == weakened.map(it => (it.text, was.verdict(it), @verdict(it)))
  team.eli.send(Server.stages.confirm(Seen.of(preview), ""))
}

fn Model.take_step(edit self, team: Team, step: Step) {
  count = @promises.size
  match step {
    :write(plan, first, second) => @write(team, plan, one_or_two(first, second))
    :reword(slot, retyping, plan, first, second) => if count > 0 {
      @reword(team, slot % count, retyping, plan, one_or_two(first, second))
    }
    :mark(slot, publication) => if count > 0 { @mark(team, slot % count, publication) }
    :delete(slot) => if count > 0 { @delete(team, slot % count) }
    :set_stage(feature, first, second, stage) =>
      @set_stage(team, feature, one_or_two(first, second), stage)
    :restart => {
      kill()
      start([])
    }
  }
}

fn Model.compare(self, reader: TestClient) {
  listed = reader.send(Server.sentences.list())
  expect listed.map(it => (Text(it.wording.text), it.publication, it.verdict))
    == @promises.map(it => (it.text, it.publication, @verdict(it)))

  to_correct = @promises.filter(it => @says_too_much(it)).map(it => it.id)
  too_modest = @promises.filter(it => it.publication is :labeled and @verdict(it) is :holds)
  found = reader.send(Server.corrections.list())
  expect found.overpromising.map(it => it.id) == to_correct
  expect found.too_modest.map(it => it.id) == too_modest.map(it => it.id)
  expect reader.send(Server.corrections.count()) == to_correct.size
  sections = [@section(:free, "Free"), @section(:paid, "Paid")].filter_map(it => it)
  expect reader.send(Server.publishing.supported_text())
    == if sections.is_empty() { none } else { sections.join("\n\n") }
  expect reader.send(Server.history.page("", "")).entries.size == @entry_count
}

test "the server agrees with a plain model of the register" (steps: Steps) with scenarios {
  set_time_limit(2m)
  play(() => {
    team = Team()
    var model = Model { stages: Map(), promises: [], entry_count: 10 }
    model.stages[(:sync, :free)] = :available
    model.stages[(:sync, :paid)] = :available
    model.stages[(:export, :paid)] = :available
    model.stages[(:search, :free)] = :withdrawn
    model.stages[(:search, :paid)] = :trial

    // Few random steps would publish anything, so this starts with something to break.
    opening: List<Step> = [
      :write(:paid, :sync, :export), :mark(0, :plain),
      :write(:paid, :sync, :search), :mark(1, :labeled),
      :write(:free, :sync, :sync), :mark(2, :plain),
    ]

    for step in opening { model.take_step(team, step) }
    for step in steps {
      model.take_step(team, step)
      model.compare(team.eli)
    }
  })
}
