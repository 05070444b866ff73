// The sentences that marketers want on the landing page. A verdict is never saved, but worked out
// whenever it's needed, so it can't fall behind the features' states.
import calls { Edit, Seen }
import server/backend { Tx, User }
import ../share/direction { isolated }
import ../share/entry_detail
import ../share/readiness { Publication, Stage, Verdict }
import ../share/reasons
import ../share/roles
import ../share/withdrawal { Withdrawal }
import ./acceptance
import ./account
import ./features { Announced, ListedFeature, SetBy }
import ./plans { ListedPlan }
import ./publishing
import ./rows { Event, FeatureIds, Sentence, Words }
import ./sameness
import ./state { permit, State }

// What a marketer enters.
pub data Wording { text: Words, plan_id: Text, feature_ids: FeatureIds }

// A feature that a sentence relies on, with its state on the sentence's plan.
pub data Reliance {
  key feature_id: Text,
  name: Text,
  stage: Stage,
  set_by: SetBy?,
  announced: Announced?,
}

// `features` has the least ready first.
pub data ListedSentence {
  key id: Text,
  revision: Int,
  wording: Wording,
  plan_name: Text,
  features: List<Reliance>,
  verdict: Verdict,
  reason: Text,
  publication: Publication,
  author: Text,
}

fn Wording.new(sentence: Sentence) -> Wording {
  Wording { text: sentence.text, plan_id: sentence.plan_id, feature_ids: sentence.feature_ids }
}

// The form shows features by name, so a marketer can't have meant to change just their order.
fn Wording.leaves_unchanged(self, saved: Sentence) -> Bool {
  @text == saved.text
    and @plan_id == saved.plan_id
    and @feature_ids.all(id => saved.feature_ids.has(id))
    and saved.feature_ids.all(id => @feature_ids.has(id))
}

// Whether this says what's saved, with the right verdict, and each feature's state and date.
pub spec fn ListedSentence.shows(self, db: State, id: Str, sentence: Sentence) -> Bool {
  @id == id
    and @revision == sentence.revision
    and @wording.is_of(sentence)
    and db.plan_row(sentence.plan_id)?.name == @plan_name
    and @publication == sentence.publication
    and @verdict == db.right_verdict(sentence)
    and is_permutation(@features.map(it => it.feature_id), sentence.feature_ids)
    and every it in @features {
      it.stage == db.stage_in_rows(it.feature_id, sentence.plan_id)
        and it.announced?.date == db.announcement_row(it.feature_id, sentence.plan_id)?.date
    }
}

spec fn Wording.is_of(self, sentence: Sentence) -> Bool {
  @text == sentence.text and @plan_id == sentence.plan_id and @feature_ids == sentence.feature_ids
}

spec fn Wording.reorders(self, sentence: Sentence) -> Bool {
  @text == sentence.text
    and @plan_id == sentence.plan_id
    and every id: Text { @feature_ids.has(id) == sentence.feature_ids.has(id) }
}

// Whether its plan and features exist, and it names no feature twice.
spec fn Wording.fits(self, db: State) -> Bool {
  db.has_rows_for(@plan_id, @feature_ids) and @feature_ids.all_distinct(id => id)
}

spec fn Wording.may_replace(self, saved: Sentence, db: State) -> Bool {
  reworded = Sentence { ..saved, plan_id: @plan_id, feature_ids: @feature_ids }
  may_drop = saved.publication is :draft or not sameness.is_same_for_rewording(saved.text, @text)
  @fits(db)
    and db.right_verdict(reworded).allows(saved.publication)
    and (may_drop or every id in saved.feature_ids { @feature_ids.has(id) })
}

// Whether `listing` shows just these rows, in the same order.
pub spec fn shows_all(listing: [ListedSentence], db: State, rows: [(Text, Sentence)]) -> Bool {
  listing.size == rows.size
    and every i, (id, sentence) in rows { listing[i].shows(db, id, sentence) }
}

pub fn listed(db: State, user: User, id: Str, sentence: Sentence) -> ListedSentence {
  claim if succeeds { result.shows(db, id, sentence) }
  claim if db.has_rows_for(sentence.plan_id, sentence.feature_ids) { succeeds }

  relied_on = sentence.feature_ids.map(feature_id => Reliance {
    feature_id,
    name: db.feature(user, feature_id).name,
    stage: db.stage(user, feature_id, sentence.plan_id),
    set_by: features.set_by(db, user, feature_id, sentence.plan_id),
    announced: features.announced(db, user, feature_id, sentence.plan_id),
  })

  ListedSentence {
    id,
    revision: sentence.revision,
    wording: Wording(sentence),
    plan_name: db.plan(user, sentence.plan_id).name,
    features: relied_on.sorted_by(it => -Int(it.stage.verdict())),
    verdict: db.verdict(user, sentence),
    reason: reason(db, user, sentence),
    publication: sentence.publication,
    author: account.name_of(db, sentence.author_id),
  }
}

pub fn reason(db: State, user: User, sentence: Sentence) -> Text {
  named_stages = sentence.feature_ids.map(
    id => (Text(db.feature(user, id).name), db.stage(user, id, sentence.plan_id))
  )
  reasons.explain(db.plan(user, sentence.plan_id).name, named_stages)
}

// Gives the oldest first.
export query list(user: User, db: State) -> List<ListedSentence> {
  claim if succeeds { shows_all(result, db, db.sentence_rows()) }
  claim if db.is_valid() { succeeds }

  db.all_sentences(user).map(((id, sentence)) => listed(db, user, id, sentence))
}

export query one(user: User, db: State, id: Text) -> ListedSentence {
  claim if succeeds {
    db.sentence_row(id) is some(sentence) and result.shows(db, id, sentence)
  }

  claim if db.is_valid() and db.sentence_row(id) is not none { succeeds }

  listed(db, user, id, db.sentence(user, id))
}

pub data Choices { plans: List<ListedPlan>, features: List<ListedFeature> }

// What a sentence's form offers. Refusing this keeps others from filling in a form for nothing.
export query choices(user: User, db: State) -> Choices {
  permit(user, :sentences)
  Choices { plans: plans.list(user, db), features: features.list(user, db) }
}

export mutation add(user: User, edit db: State, edit tx: Tx, wording: Wording) -> Text {
  claim succeeds == (roles.with_rank(user.role) is :marketer | :admin and wording.fits(old db))
  claim if succeeds {
    db.sentence_row(result) is some(added)
      and wording.is_of(added)
      and added.publication is :draft
      and db.differs_only_in_sentence(old db, result)
  }

  permit(user, :sentences)
  check_references(db, user, wording)
  Wording { text, plan_id, feature_ids } = wording
  id = tx.new_id()
  sentence = Sentence { text, plan_id, feature_ids, author_id: user.id }
  db.insert_sentence(id, sentence)
  db.record(edit tx, event(db, user, "entered", id, sentence))
  id
}

// `publication` is what the form showed, so that words meant for a draft don't end up published.
export mutation reword(
  user: User,
  edit db: State,
  edit tx: Tx,
  id: Text,
  publication: Seen<Publication>,
  accepted: Seen<List<Withdrawal>>,
  change: Edit<Wording>,
) -> Wording {
  // It accepts just the wordings that it should. `over` fails if the form is out of date.
  claim if (old db).is_valid() {
    succeeds
      == (roles.with_rank(user.role) is :marketer | :admin
        and (old db).sentence_row(id) is some(saved)
        and saved.publication == publication.value
        and change.over(Wording(saved)) returns typed
        and typed.may_replace(saved, old db)
        and accepted.value == (old db).withdrawals_new_to(saved, Sentence {
          ..saved,
          plan_id: typed.plan_id,
          feature_ids: typed.feature_ids,
        }))
  }

  // A marketer is never told yes while the sentence promises too much.
  claim if succeeds { db.supports(id) }

  // Nor do they find out afterwards that a feature is going, or is going on another date.
  claim if succeeds { db.has_no_surprise(old db, id, accepted.value) }

  // It saves what was typed, unless that only reorders the features, and leaves the sentence as
  // published as it was.
  claim if succeeds {
    (old db).sentence_row(id) is some(saved)
      and change.over(Wording(saved)) returns typed
      and db.sentence_row(id) is some(now)
      and result.is_of(now)
      and (result == typed or (now == saved and typed.reorders(saved)))
      and now.publication == saved.publication
      and now.author_id == saved.author_id
      and (now == saved or now.revision > saved.revision)
  }

  claim db.differs_only_in_sentence(old db, id)

  permit(user, :sentences)
  saved = db.sentence(user, id)
  publication.check_unchanged(saved.publication)
  wording = change.over(Wording(saved))
  check_references(db, user, wording)
  Wording { text, plan_id, feature_ids } = wording
  reworded = Sentence { ..saved, text, plan_id, feature_ids, revision: saved.revision + 1 }
  dropped = dropped_names(db, user, saved, reworded)
  if not dropped.is_empty()
      and saved.publication is not :draft
      and sameness.is_same_for_rewording(saved.text, text) {
    names = dropped.map(it => isolated(it)).join(" and ")
    fail calls.invalid(
      "A published sentence can't drop {names} and keep its words. Change the words, or take the sentence down first."
    )
  }

  advice = " To save this wording, take the sentence down first."
  publishing.check_supported(db, user, reworded, advice: advice)
  acceptance.check(db, user, saved, reworded, accepted)
  if wording.leaves_unchanged(saved) { return Wording(saved) }

  db.put_sentence(id, reworded)
  action = "reworded a sentence as"
  recorded = event(db, user, action, id, reworded, dropped: dropped, accepted: accepted.value)
  db.record_acceptance(edit tx, recorded, accepted.value)
  wording
}

fn dropped_names(db: State, user: User, saved: Sentence, reworded: Sentence) -> List<Text> {
  dropped_ids = saved.feature_ids.filter(id => not reworded.feature_ids.has(id))
  dropped_ids.map(id => Text(db.feature(user, id).name))
}

export mutation delete(user: User, edit db: State, edit tx: Tx, id: Text, revision: Seen<Int>) {
  permit(user, :sentences)
  saved = db.sentence(user, id)
  revision.check_unchanged(saved.revision)

  // Otherwise it would stay on the landing page, with nothing here to watch it.
  if saved.publication is not :draft {
    fail calls.invalid("Take this sentence down before you delete it.")
  }

  db.remove_sentence(id)
  db.record(edit tx, event(db, user, "deleted", id, saved))
}

pub fn event(
  db: State,
  user: User,
  action: Str,
  id: Str,
  sentence: Sentence,
  dropped: [Text] = [],
  accepted: [Withdrawal] = [],
) -> Event {
  claim if db.has_rows_for(sentence.plan_id, sentence.feature_ids)
      and every it in accepted { sentence.feature_ids.has(it.feature_id) } {
    succeeds
  }

  names = sentence.feature_ids.map(feature_id => Text(db.feature(user, feature_id).name))
  var detail = entry_detail.of_sentence(db.plan(user, sentence.plan_id).name, names, dropped)
  for it in accepted { detail.add(" {acceptance.describe(db, user, it)}") }
  Event { area: :sentences, subject_id: id, action, subject: "“{sentence.text}”", detail }
}

// The plan or a feature may have been deleted while the form was open.
fn check_references(db: State, user: User, wording: Wording) {
  claim succeeds == wording.fits(db)

  _ = db.plan(user, wording.plan_id)
  for feature_id in wording.feature_ids { _ = db.feature(user, feature_id) }
  if Set.of(wording.feature_ids).size < wording.feature_ids.size {
    fail calls.invalid("Choose each feature only once.", field: "feature_ids")
  }
}
