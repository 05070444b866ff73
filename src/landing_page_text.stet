// The text that's copied for the landing page, which is what customers end up reading.
part of publishing

// Gives the published sentences under their plans' names, as they'd be once corrected, or none if
// there's nothing that we can say.
export query supported_text(user: User, db: State) -> Text? {
  spec to_name = db.all_plans(user).filter(((id, _)) => has_something_to_say(db, id))
  claim succeeds and (result is none) == (to_name.size == 0)
  claim if succeeds and result is some(text) {
    text == to_name.map(((id, plan)) => right_section(db, id, plan)).join("\n\n")
  }

  claim if succeeds and result is some(text) { misleads_nobody(db, text) }

  rows = db.all_sentences(user)
  plans = db.all_plans(user)
  named = plans.filter(((id, _)) => has_supported_sentence(db, user, id, rows))
  prove every (id, plan) in named { db.plan_row(id) == plan and has_something_to_say(db, id) }
  prove named == to_name
  if named.is_empty() { return none }

  sections = named.map(((id, plan)) => section(db, user, id, plan, rows))
  prove sections == named.map(((id, plan)) => right_section(db, id, plan))
  proof joining_misleads_nobody(db, sections)
  sections.join("\n\n")
}

fn has_supported_sentence(db: State, user: User, plan_id: Str, rows: [(Text, Sentence)]) -> Bool {
  proved require rows == db.sentence_rows()
  claim result == has_something_to_say(db, plan_id)

  rows.any(((_, sentence)) => {
    sentence.plan_id == plan_id
      and sentence.publication is not :draft
      and db.verdict(user, sentence) is not :unsupported
  })
}

fn section(db: State, user: User, plan_id: Str, plan: Plan, rows: [(Text, Sentence)]) -> Text {
  proved require rows == db.sentence_rows() and db.plan_row(plan_id) == plan
  proved require has_something_to_say(db, plan_id)
  claim result == right_section(db, plan_id, plan)
  claim misleads_nobody(db, result)

  var text = without_line_breaks(plan.name)
  proof parts_join(text, '\n', [])
  for (_, sentence) in rows {
    invariant misleads_nobody(db, text)

    if sentence.plan_id != plan_id or sentence.publication is :draft { continue }
    verdict = db.verdict(user, sentence)
    if verdict is :unsupported { continue }

    words = without_line_breaks(sentence.text)
    has_label = verdict is :needs_label or sentence.publication is :labeled
    line = if has_label { "- {words} (in trial)" } else { "- {words}" }
    prove is_kept_promise(db, sentence, line)
    proof parts_join(text, '\n', line)
    text.add("\n{line}")
  }

  text
}

// A line break would part a sentence from its label, or pass for the start of another plan. So
// each becomes a space, and the rest stays just as it was typed.
fn without_line_breaks(text: Str) -> Text {
  claim not result.has('\n') and not result.has('\r')
  claim if every line_break in line_breaks { not text.contains(line_break) } { result == text }

  var line = Text(text)
  for line_break in line_breaks { line = line.replace(line_break, " ") }

  line
}

const line_breaks: List<Text> = ["\n", "\r", "\u{b}", "\u{c}", "\u{85}", "\u{2028}", "\u{2029}"]

// ## What the text has to be

spec fn right_section(db: State, plan_id: Str, plan: Plan) -> [u8] {
  without_line_breaks(plan.name).bytes + db.sentence_rows().flat_map(((_, sentence)) => {
    if sentence.plan_id == plan_id { right_line(db, sentence) } else { [] }
  })
}

spec fn right_line(db: State, sentence: Sentence) -> [u8] {
  words = without_line_breaks(sentence.text)
  match (sentence.publication, db.right_verdict(sentence)) {
    (:draft, _) | (_, :unsupported) => []
    (:plain, :holds) => "\n- {words}".bytes
    (:labeled, _) | (_, :needs_label) => "\n- {words} (in trial)".bytes
  }
}

// So the text names a plan exactly when it has a sentence under it.
pub proof fn is_named_just_if_it_has_a_line(db: State, plan_id: Str, plan: Plan) {
  claim has_something_to_say(db, plan_id)
    == (right_section(db, plan_id, plan) != without_line_breaks(plan.name).bytes)
}

// ## What a customer must never read

// Each line is blank, or the name of a plan that has something to say, or a whole promise that the
// product keeps.
spec fn misleads_nobody(db: State, text: [u8]) -> Bool {
  every line in text.parts('\n') {
    line.size == 0
      or (any id: Text {
        db.plan_row(id) is some(plan)
          and line == without_line_breaks(plan.name).bytes
          and has_something_to_say(db, id)
      })
      or any (_, sentence) in db.sentence_rows() { is_kept_promise(db, sentence, line) }
  }
}

// Some sentence about this plan is published, and customers can at least try what it relies on.
spec fn has_something_to_say(db: State, plan_id: Str) -> Bool {
  any (_, sentence) in db.sentence_rows() {
    sentence.plan_id == plan_id
      and sentence.publication is not :draft
      and every id in sentence.feature_ids { db.stage_in_rows(id, plan_id) is :available | :trial }
  }
}

// A marketer published these words, and customers can use each feature or are told of the trial.
spec fn is_kept_promise(db: State, sentence: Sentence, line: [u8]) -> Bool {
  words = without_line_breaks(sentence.text)
  has_label = line == "- {words} (in trial)".bytes
  sentence.publication is not :draft
    and (has_label or line == "- {words}".bytes)
    and every id in sentence.feature_ids {
      stage = db.stage_in_rows(id, sentence.plan_id)
      stage is :available or (stage is :trial and has_label)
    }
}

proof fn joining_misleads_nobody(db: State, sections: [Text]) {
  require every text in sections { misleads_nobody(db, text) }
  claim misleads_nobody(db, sections.join("\n\n"))

  if sections.size > 1 {
    earlier = sections[..sections.size - 1]
    last = sections[sections.size - 1]
    joining_misleads_nobody(db, earlier)
    parts_join(earlier.join("\n\n"), '\n', ['\n'] + last.bytes)
    parts_join([], '\n', last)
  }
}
