// Runs generated steps on the real server and on a plain model of NOTES.md, and compares all that
// the team can read after each. The proofs take the store and the calls on trust, and this doesn't.
import calls { Edit, Seen }
import server/scenarios { TestClient, checkpoint, kill, start, wait }
import ../share/readiness { Publication, Stage, Verdict }
import ../share/stage_change { StageChange }
import ../share/withdrawal { Withdrawal }
import ./account { own_name }
import ./announcements { announce_withdrawal, call_off_withdrawal, march }
import ./corrections
import ./history
import ./main { play }
import ./people { id_of }
import ./publishing
import ./registers { MixedStates }
import ./sentences { Wording }
import ./stages
import ./team { Team }

type Plan = free | paid
type Feature = sync | export | search
type Slot = Int where 0 <= it < 4  // This picks a sentence, so that steps often meet on one.
type Day = Int where 1 <= it <= 3  // in March. There are few, so that there are ties and repeats.

type Retyping = untouched | shouted | new_words

type Person = admin | mia | eli

// They're few, so that people often want each other's names, and take those that are given up.
// The history goes by how a name reads, and whether it's free goes by its letters.
table Alias | text: Str  | reads_as: Str | letters: Str {
  mia       | "mia"      | "mia"         | "mia"
  loud_mia  | " MIA"     | "mia"         | "mia"
  odd_mia   | "Ｍ ıa"    | "ｍ ıa"       | "mia"
  eli       | "eli"      | "eli"         | "eli"
  sam       | "Sam"      | "sam"         | "sam"
  admin     | "Admin"    | "admin"       | "admin"
  nobody    | "\u{2800}" | ""            | ""
}

type Step =
  | write(Plan, Feature, Feature)
  | reword(Slot, Retyping, Plan, Feature, Feature)
  | mark(Slot, Publication)
  | delete(Slot)
  | set_stage(Feature, Plan, Plan, Stage)
  | announce(Feature, Plan, Plan, Day)
  | call_off(Feature, Plan)
  | rename_self(Person, Alias)
  | rename(Person, Person, Alias)  // The first renames the second.
  | restart

type Steps = List<Step> where it.size <= 12

data Promise { id: Text, text: Text, plan: Plan, features: List<Feature>, publication: Publication }

// `mails` has the words of the sentences in each mail that Mia should get. `authors` has who made
// each entry since the first ten, and their name at the time.
data Model {
  stages: Map<(Feature, Plan), Stage>,
  promises: List<Promise>,
  entry_count: Int,
  announced: Map<(Feature, Plan), Day> = Map(),
  mails: List<List<Text>> = [],
  names: List<Alias> = [:admin, :mia, :eli],
  authors: List<(Person, Alias)> = [],
}

fn Model.verdict(self, promise: Promise) -> Verdict {
  states = promise.features.map(feature => @stages.get((feature, promise.plan)) else :planned)
  if states.has(:planned) or states.has(:withdrawn) { return :unsupported }
  if states.has(:trial) { :needs_label } else { :holds }
}

fn Model.says_too_much(self, promise: Promise) -> Bool {
  match promise.publication {
    :draft => false
    :plain => @verdict(promise) is not :holds
    :labeled => @verdict(promise) is :unsupported
  }
}

// The announcements that a promise relies on, which is none until it's published.
fn Model.relied_on(self, promise: Promise) -> List<(Feature, Plan, Day)> {
  if promise.publication is :draft { return [] }
  promise.features.filter_map(it => (it, promise.plan, try @announced.get((it, promise.plan))))
}

// Tries a change with nothing accepted, and again with the right dates if that should be refused.
fn Model.is_refused(
  self,
  team: Team,
  was: Promise,
  new: Promise,
  save: fn(List<Withdrawal>) fails calls.CallError,
) -> Bool {
  accepted = @relied_on(new)
    .filter(it => not @relied_on(was).has(it))
    .map(((feature, _, day)) => Withdrawal {
      feature_id: feature_id(team, feature),
      date: march(day),
    })

  if not accepted.is_empty() { expect save([]) fails _ }
  save(accepted) fails _
}

fn Model.mail(edit self, listed: [Promise]) {
  if not listed.is_empty() { @mails.push(listed.map(it => Text(it.text))) }
}

fn Model.section(self, plan: Plan, name: Str) -> Text? {
  var lines: List<Text> = [name]
  for promise in @promises {
    if promise.plan != plan or promise.publication is :draft { continue }
    match (@verdict(promise), promise.publication) {
      (:unsupported, _) => continue
      (:holds, :plain) => lines.push("- {promise.text}")
      else => lines.push("- {promise.text} (in trial)")
    }
  }

  if lines.size > 1 { lines.join("\n") } else { none }
}

fn plan_id(team: Team, plan: Plan) -> Text { [team.free, team.paid][Int(plan)] }

fn feature_id(team: Team, feature: Feature) -> Text {
  [team.sync, team.export, team.search][Int(feature)]
}

fn feature_ids(team: Team, features: [Feature]) -> List<Text> {
  features.map(feature => feature_id(team, feature))
}

fn one_or_two<T: Equal + Copy>(first: T, second: T) -> List<T> {
  if first == second { [first] } else { [first, second] }
}

fn Model.write(edit self, team: Team, plan: Plan, features: List<Feature>) {
  text = "Sentence {@entry_count}"
  id = team.write(text, plan_id(team, plan), feature_ids(team, features))
  @promises.push(Promise { id, text, plan, features, publication: :draft })
  @entry_count += 1
}

fn Model.reword(
  edit self,
  team: Team,
  at: Int,
  retyping: Retyping,
  plan: Plan,
  features: List<Feature>,
) {
  was = copy @promises[at]
  text = match retyping {
    :untouched => was.text
    :shouted => "{was.text.upper_ascii()} "
    :new_words => "Reworded {@entry_count}"
  }

  new = Promise { ..was, text, plan, features }
  drops_quietly = was.publication is not :draft
    and retyping is not :new_words
    and was.features.any(it => not features.has(it))
  is_refused = @is_refused(team, was, new, accepted => {
    team.reword(new.id, text, plan_id(team, plan), feature_ids(team, features), accepted: accepted)
  })

  expect is_refused == (drops_quietly or @says_too_much(new))
  is_same = (text, plan) == (was.text, was.plan) and Set.of(features) == Set.of(was.features)
  if is_refused or is_same { return }

  @promises[at] = new
  @entry_count += 1
}

fn Model.mark(edit self, team: Team, at: Int, publication: Publication) {
  new = Promise { ..@promises[at], publication }
  is_change = new != @promises[at]
  is_refused =
    @is_refused(team, @promises[at], new, it => team.mark(new.id, publication, accepted: it))
  expect is_refused == @says_too_much(new)
  if is_refused or not is_change { return }

  @promises[at] = new
  @entry_count += 1
}

fn Model.delete(edit self, team: Team, at: Int) {
  id = copy @promises[at].id
  is_refused =
    team.mia.send(Server.sentences.delete(id, Seen.of(team.sentence(id).revision))) fails _
  expect is_refused == (@promises[at].publication is not :draft)
  if is_refused { return }

  @promises.remove(at)
  @entry_count += 1
}

fn Model.set_stage(edit self, team: Team, feature: Feature, plans: [Plan], stage: Stage) {
  was = copy self
  for plan in plans {
    if (@stages.get((feature, plan)) else :planned) != stage { @stages[(feature, plan)] = stage }
    if stage is :planned | :withdrawn { _ = @announced.swap_remove((feature, plan)) }
  }

  if @stages != was.stages { @entry_count += 1 }

  plan_ids = plans.map(plan => plan_id(team, plan))
  change = StageChange { feature_id: feature_id(team, feature), plan_ids, stage }
  preview = team.eli.send(Server.stages.preview(change))
  weakened = @promises.filter(it => {
    it.publication is not :draft
      and ((was.verdict(it), @verdict(it)) is (:holds, :needs_label)
        | (:holds | :needs_label, :unsupported))
  })

  expect preview.weakened.map(it => (it.text, it.before, it.after))
    == weakened.map(it => (it.text, was.verdict(it), @verdict(it)))
  team.eli.send(Server.stages.confirm(Seen.of(preview), ""))
  @mail(weakened.filter(it => @says_too_much(it)))
}

fn Model.announce(edit self, team: Team, feature: Feature, plans: [Plan], day: Day) {
  plan_ids = plans.map(plan => plan_id(team, plan))
  is_refused =
    announce_withdrawal(team.eli, feature_id(team, feature), plan_ids, march(day)) fails _
  expect is_refused == plans.any(it => @stages.get((feature, it)) is not some(:available | :trial))
  changed = plans.filter(plan => @announced.get((feature, plan)) != day)
  if is_refused or changed.is_empty() { return }

  for plan in changed { @announced[(feature, plan)] = day }
  @tell_of(feature, changed)
}

fn Model.call_off(edit self, team: Team, feature: Feature, plan: Plan) {
  if @announced.swap_remove((feature, plan)) is none { return }
  call_off_withdrawal(team.eli, feature_id(team, feature), plan_id(team, plan))
  @tell_of(feature, [plan])
}

fn Model.tell_of(edit self, feature: Feature, plans: [Plan]) {
  @entry_count += 1
  @mail(
    @promises.filter(
      it => it.publication is not :draft and it.features.has(feature) and plans.has(it.plan)
    )
  )
}

fn client(team: Team, person: Person) -> TestClient {
  [team.admin, team.mia, team.eli][Int(person)]
}

fn Model.name(self, person: Person) -> Alias { @names[Int(person)] }

fn Model.is_free(self, person: Person, name: Alias) -> Bool {
  name is not :nobody
    and Person.all.all(other => other == person or @name(other).letters != name.letters)
}

fn Model.rename_self(edit self, team: Team, person: Person, name: Alias) {
  is_refused = account.rename_self(client(team, person), name.text) fails _
  expect is_refused != @is_free(person, name)
  if not is_refused { @names[Int(person)] = name }
}

fn Model.rename(edit self, team: Team, caller: Person, person: Person, name: Alias) {
  seen = Seen.of(own_name(client(team, person)))
  call = Server.people.rename(id_of(team.admin, person.name), seen, name.text)
  is_refused = client(team, caller).send(call) fails _
  expect is_refused != (caller is :admin and @is_free(person, name))
  if not is_refused { @names[Int(person)] = name }
}

fn Model.take_step(edit self, team: Team, step: Step) {
  (count, earlier_entries) = (@promises.size, @entry_count)
  match step {
    :write(plan, first, second) => @write(team, plan, one_or_two(first, second))
    :reword(slot, retyping, plan, first, second) => if count > 0 {
      @reword(team, slot % count, retyping, plan, one_or_two(first, second))
    }
    :mark(slot, publication) => if count > 0 { @mark(team, slot % count, publication) }
    :delete(slot) => if count > 0 { @delete(team, slot % count) }
    :set_stage(feature, first, second, stage) =>
      @set_stage(team, feature, one_or_two(first, second), stage)
    :announce(feature, first, second, day) =>
      @announce(team, feature, one_or_two(first, second), day)
    :call_off(feature, plan) => @call_off(team, feature, plan)
    :rename_self(person, name) => @rename_self(team, person, name)
    :rename(caller, person, name) => @rename(team, caller, person, name)
    :restart => {
      wait(1s)  // A mail that's cut off by a crash may be sent twice.
      kill()
      start([])
    }
  }

  author = if step is :set_stage(..) | :announce(..) | :call_off(..) { Person.eli } else { :mia }
  if @entry_count > earlier_entries { @authors.push((author, @name(author))) }
}

fn Model.compare(self, reader: TestClient) {
  listed = reader.send(Server.sentences.list())
  expect listed.map(it => (Text(it.wording.text), it.publication, it.verdict))
    == @promises.map(it => (it.text, it.publication, @verdict(it)))

  to_correct = @promises.filter(it => @says_too_much(it)).map(it => it.id)
  too_modest = @promises.filter(it => it.publication is :labeled and @verdict(it) is :holds)
  found = reader.send(Server.corrections.list())
  expect found.overpromising.map(it => it.id) == to_correct
  expect found.too_modest.map(it => it.id) == too_modest.map(it => it.id)
  expect reader.send(Server.corrections.count()) == to_correct.size

  var soon = List<Text>()
  for day in 1..=3 {
    for promise in @promises {
      is_due = @relied_on(promise).any(((_, _, due)) => due == day)
      if is_due and not soon.has(promise.id) and not to_correct.has(promise.id) {
        soon.push(promise.id)
      }
    }
  }

  expect found.soon.map(it => it.id) == soon
  expect reader.send(Server.corrections.count_soon()) == soon.size
  sections = [@section(:free, "Free"), @section(:paid, "Paid")].filter_map(it => it)
  expect reader.send(Server.publishing.supported_text())
    == if sections.is_empty() { none } else { sections.join("\n\n") }
  entries = reader.send(Server.history.page("", "")).entries
  expect entries.size == @entry_count
  expect entries[..@authors.size].reversed().map(it => (it.author, it.author_now))
    == @authors.map(((person, was)) => {
      now = @name(person)
      (Text(was.text), if now.reads_as == was.reads_as { none } else { some(Text(now.text)) })
    })

  expect listed.all(it => it.author == @name(:mia).text)
}

test "the server agrees with a plain model of the register" (steps: Steps) with scenarios {
  set_time_limit(2m)
  play(() => {
    team = MixedStates().team
    since = checkpoint()
    var model = Model { stages: Map(), promises: [], entry_count: 10 }
    model.stages[(:sync, :free)] = :available
    model.stages[(:sync, :paid)] = :available
    model.stages[(:export, :paid)] = :available
    model.stages[(:search, :free)] = :withdrawn
    model.stages[(:search, :paid)] = :trial

    // Few random steps would publish anything, so this starts with something to break.
    opening: List<Step> = [
      :write(:paid, :sync, :export), :mark(0, :plain),
      :write(:paid, :sync, :search), :mark(1, :labeled),
      :write(:free, :sync, :sync), :mark(2, :plain),
      :announce(:export, :paid, :paid, 2),
    ]

    for step in opening { model.take_step(team, step) }
    for step in steps {
      model.take_step(team, step)
      model.compare(team.eli)
    }

    expect Person.all.map(it => own_name(client(team, it))) == model.names.map(it => Text(it.text))
    wait(10s)
    mailed = since.outgoing_calls("MAIL mia@example.com").map(it => {
      it.body.lines().filter_map(line => Text((try line.strip_prefix("- “")).cut_text("”").0))
    })

    expect mailed.sorted() == model.mails.sorted()
  })
}
