// Marking a sentence as published, with a trial label or without, and taking it down again.
import calls { Seen }
import server/backend { Tx, User }
import ../share/readiness { Publication }
import ./rows { Sentence }
import ./sentences { ListedSentence }
import ./state { permit, State }

// The verdict on the marketer's screen isn't sent, and plays no part. The sentence is judged again
// here, in the transaction that saves it.
export mutation mark(
  user: User,
  edit db: State,
  edit tx: Tx,
  id: Text,
  revision: Seen<Int>,
  publication: Publication,
) {
  permit(user, :sentences)
  saved = db.sentence(user, id)
  revision.check_unchanged(saved.revision)
  if publication == saved.publication { return }

  marked = Sentence { ..saved, publication, revision: saved.revision + 1 }
  check_supported(db, user, marked)
  db.put_sentence(id, marked)
  db.record(edit tx, sentences.event(db, user, action(publication), id, marked))
}

table action(publication: Publication) -> Str {
  :draft   => "took down"
  :plain   => "published"
  :labeled => "published, with a trial label,"
}

// Gives the published sentences as text for the landing page, as they'd be once corrected.
export query supported_text(user: User, db: State) -> Text {
  published = sentences.list(user, db).filter(it => it.publication is not :draft)
  sections = db.all_plans(user).map(((plan_id, plan)) => {
    lines = published.filter(it => it.wording.plan_id == plan_id).filter_map(supported_line)
    ([Text(plan.name)] + lines).join("\n")
  })

  sections.join("\n\n")
}

fn supported_line(sentence: ListedSentence) -> Text? {
  if sentence.verdict is :unsupported { return none }
  has_label = sentence.verdict is :needs_label or sentence.publication is :labeled
  if has_label { "- {sentence.wording.text} (in trial)" } else { "- {sentence.wording.text}" }
}

// Refuses a sentence that would promise too much if it were saved as it is.
pub fn check_supported(db: State, user: User, sentence: Sentence, advice: Str = "") {
  // The rules would hold if everything were refused, so this claims exactly what's accepted.
  claim if db.verdict(user, sentence).allows(sentence.publication) { succeeds } else { fails }

  verdict = db.verdict(user, sentence)
  if verdict.allows(sentence.publication) { return }

  condition = if verdict is :needs_label { " without a trial label" } else { "" }
  fail calls.invalid(
    "That can't be published{condition}. {sentences.reason(db, user, sentence)}{advice}"
  )
}
