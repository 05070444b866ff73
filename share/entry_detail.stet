// Writes the detail of an entry in the history, and reads it back for a screen.
//
// A detail is saved as plain text, with nothing to mark where its names end. So `in_order` finds
// them by their punctuation. Write a list of names, or a plan's name before a date, only with the
// functions here. Saved entries never change, so `in_order` has to go on reading these forms.
import ./dates
import ./direction { left_to_right_mark }
import ./roles { Duty }

const between_names = ", "
const after_plan_name = ": "

// As in "On Free, relying on Sync, Search. Dropped Export."
pub fn of_sentence(plan_name: Str, relied_on: [Text], dropped: [Text]) -> Text {
  var detail = "On {plan_name}{between_names}relying on {relied_on.join(between_names)}."
  if not dropped.is_empty() { detail.add(" Dropped {dropped.join(between_names)}.") }
  detail
}

// As in "Free: 15 March 2027." Any date in `change` has to be from `dates.in_words`.
pub fn on_plan(plan_name: Str, change: Str) -> Text { "{plan_name}{after_plan_name}{change}." }

// Adds any note that the engineer gave.
pub fn with_note(detail: Str, note: Str) -> Text {
  if note.is_blank() { detail } else { "{detail} “{note}”" }
}

// What's said about an edit, which is nothing unless it changed the name.
pub fn of_renaming(old_name: Str, new_name: Str) -> Text {
  if old_name == new_name { "" } else { "It was called {old_name}." }
}

// The names can't be isolated, as they are elsewhere. Instead, overrides are left out, and a
// left-to-right mark goes wherever a name may be followed by another name or by a date. The words
// that follow one anywhere else already keep it in its place.
pub fn in_order(area: Duty, detail: Str) -> Text {
  text = direction.without_turns(detail)
  if not text.chars.any(direction.is_right_to_left) { return text }
  if area is :sentences {
    return text.replace(between_names, "{left_to_right_mark}{between_names}")
  }

  // The rest may quote a note or a price, whose own order has to stay.
  parts = text.split_text(after_plan_name).list()
  var marked = Text(parts[0])
  for part in parts[1..] {
    if dates.starts_with_date(part) { marked.add(left_to_right_mark) }
    marked.add("{after_plan_name}{part}")
  }

  marked
}
