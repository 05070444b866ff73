// Which names may be given to a person, a plan or a feature (rule 15 of NOTES.md). They're told
// apart by name, so two of a kind mustn't look alike.
import calls
import json { Json }
import unicode
import ../share/direction { isolated }
import ./rows { Name, UserName }
import ./sameness { is_blank_for_new_name, is_same_for_new_name }

pub table Kind    | if_blank: Str {
  person          | blank_user_name
  plan_or_feature | blank_name
}

// A name that only looks blank gets the same message as an empty one. A `where` can't name a
// constant as its message, so these are read from the types when the program is built.
const blank_user_name = message_if_empty<UserName>()
const blank_name = message_if_empty<Name>()

fn message_if_empty<T: Json + Owned>() -> Text {
  _ = json.decode<T>(`""`) catch e { return "{e}" }
  panic("an empty name was accepted")
}

// Says why this name can't be given, even if it's free. That isn't left to the names' types, since
// those that an earlier release saved have to stay.
pub fn fault_in(name: Str, kind: Kind) -> Text? {
  if name.chars.all(is_blank_for_new_name) { return kind.if_blank }
  if name.chars.any(direction.turns_text) {
    return "A name can't have a character that changes the direction of the text around it."
  }

  if kind is :person and mixes_alphabets(name) {
    return "A name can't mix Latin letters with Cyrillic or Greek ones in one word."
  }

  none
}

// Only a space that can be seen ends a word, so a hidden one can't part two alphabets.
fn is_gap(c: Char) -> Bool { unicode.category(c) is :space_separator or c is '\t' | '\n' }

fn mixes_alphabets(name: Str) -> Bool {
  for word in unicode.split_where(name, is_gap) {
    scripts = word.chars.list().filter(unicode.is_letter).map(unicode.script)
    if scripts.has(:latin) and (scripts.has(:cyrillic) or scripts.has(:greek)) { return true }
  }

  false
}

// Refuses a new `name` for the row `id` if it has a fault, or another has it. `rows` has each row's
// id and name.
pub fn check_new(name: Str, kind: Kind, id: Str, rows: [(Text, Text)]) {
  claim succeeds
    == (fault_in(name, kind) is none and every (other_id, other) in rows {
      other_id == id or not is_same_for_new_name(other, name)
    })

  if fault_in(name, kind) is some(fault) { fail calls.invalid(fault, field: "name") }
  for (other_id, other_name) in rows {
    if other_id != id and is_same_for_new_name(other_name, name) {
      fail calls.invalid("There's already one called {isolated(other_name)}.", field: "name")
    }
  }
}
