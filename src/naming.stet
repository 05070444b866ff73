// Plans, features and people are told apart by name, so two of a kind mustn't look alike. Nor does
// a sentence get new words by being typed another way.
import calls
import unicode

// Refuses `name` for the row `id` if another has it. `rows` has each row's id and name.
pub fn check_unused(name: Str, id: Str, rows: [(Text, Text)]) {
  claim succeeds
    == every (other_id, other) in rows { other_id == id or not look_alike(other, name) }

  for (other_id, other_name) in rows {
    if other_id != id and look_alike(other_name, name) {
      fail calls.invalid("There's already one called {other_name}.", field: "name")
    }
  }
}

pub fn look_alike(one: Str, other: Str) -> Bool { as_read(one) == as_read(other) }

// A browser draws any run of spaces or line breaks as one space, and some characters not at all.
fn as_read(name: Str) -> Text {
  visible = unicode.split_where(name, unicode.is_default_ignorable).join("")
  unicode.name_key(unicode.words(visible).join(" "))
}

// This is stricter than `look_alike`, since "Export it ." promises just what "Export it." does.
pub fn are_same_words(one: Str, other: Str) -> Bool { ink_of(one) == ink_of(other) }

fn ink_of(words: Str) -> Text {
  as_read(unicode.words(unicode.split_where(words, is_unmarked).join("")).join(""))
}

// A control character or an empty Braille cell leaves nothing to read.
fn is_unmarked(c: Char) -> Bool { unicode.category(c) is :control or c == '\u{2800}' }

// What the history says about an edit, which is nothing unless it changed the name.
pub fn change_from(old_name: Str, new_name: Str) -> Text {
  if old_name == new_name { "" } else { "It was called {old_name}." }
}
