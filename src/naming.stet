// Plans, features and people are told apart by name, so two of a kind mustn't look alike. Nor does
// a sentence get new words by being typed another way.
import calls
import unicode
import ../share/direction { isolated }

pub table Kind    | if_blank: Str {
  person          | "Enter a name of up to 100 characters."
  plan_or_feature | "Enter a name of up to 60 characters."
}

// Says why this name can't be given, even if it's free. That isn't left to the names' types, since
// those that an earlier release saved have to stay.
pub fn fault_in(name: Str, kind: Kind) -> Text? {
  if name.chars.all(draws_nothing) { return kind.if_blank }
  if name.chars.any(direction.turns_text) {
    return "A name can't have a character that changes the direction of the text around it."
  }

  if kind is :person and mixes_alphabets(name) {
    return "A name can't mix Latin letters with Cyrillic or Greek ones in one word."
  }

  none
}

// Only a space that can be seen ends a word, so a hidden one can't part two alphabets.
fn is_gap(c: Char) -> Bool { unicode.category(c) is :space_separator or c is '\t' | '\n' }

fn mixes_alphabets(name: Str) -> Bool {
  for word in unicode.split_where(name, is_gap) {
    scripts = word.chars.list().filter(unicode.is_letter).map(unicode.script)
    if scripts.has(:latin) and (scripts.has(:cyrillic) or scripts.has(:greek)) { return true }
  }

  false
}

fn draws_nothing(c: Char) -> Bool {
  // These blanks have no property in common: the marks around an annotation, the stand-in for an
  // object, and the fillers of Egyptian, Khitan and music.
  is_odd_blank =
    c is '\u{fff9}'..='\u{fffc}' | '\u{13430}'..='\u{13442}' | '\u{16fe4}' | '\u{1d159}'
  c.is_space() or unicode.is_default_ignorable(c) or is_unmarked(c) or is_odd_blank
}

// Refuses a new `name` for the row `id` if it has a fault, or another has it. `rows` has each row's
// id and name.
pub fn check_new(name: Str, kind: Kind, id: Str, rows: [(Text, Text)]) {
  claim succeeds
    == (fault_in(name, kind) is none
      and every (other_id, other) in rows { other_id == id or not look_alike(other, name) })

  if fault_in(name, kind) is some(fault) { fail calls.invalid(fault, field: "name") }
  for (other_id, other_name) in rows {
    if other_id != id and look_alike(other_name, name) {
      fail calls.invalid("There's already one called {isolated(other_name)}.", field: "name")
    }
  }
}

pub fn look_alike(one: Str, other: Str) -> Bool { letters_of(one) == letters_of(other) }

fn letters_of(name: Str) -> Text {
  drawn = unicode.split_where(name, draws_nothing).join("")
  var letters = "", base = ' '
  for c in unicode.nfd(unicode.name_key(drawn)).chars {
    plain = if c == 'ı' { 'i' } else { in_ordinary_width(c) }
    if unicode.mark_category(c) is none { base = plain }

    // İ has become an i and a separate dot, which another accent may come before.
    if base != 'i' or c != '\u{307}' { letters.push_char(plain) }
  }

  letters
}

// The full-width forms are in the order of ASCII. NFKC would also merge others, such as ² and 2.
fn in_ordinary_width(c: Char) -> Char {
  if c is '！'..='～' { Char(Int(c) - Int('！') + Int('!')) } else { c }
}

// Whether a change from one to the other is only in case, in wider spaces or in ignorable marks.
pub fn read_the_same(one: Str, other: Str) -> Bool { as_read(one) == as_read(other) }

// A browser draws any run of spaces or line breaks as one space, and some characters not at all.
fn as_read(name: Str) -> Text {
  visible = unicode.split_where(name, unicode.is_default_ignorable).join("")
  unicode.name_key(unicode.words(visible).join(" "))
}

// No space counts here, since "Export it ." promises just what "Export it." does.
pub fn are_same_words(one: Str, other: Str) -> Bool { ink_of(one) == ink_of(other) }

fn ink_of(words: Str) -> Text {
  as_read(unicode.words(unicode.split_where(words, is_unmarked).join("")).join(""))
}

// A control character or an empty Braille cell leaves nothing to read.
fn is_unmarked(c: Char) -> Bool { unicode.category(c) is :control or c == '\u{2800}' }

// What the history says about an edit, which is nothing unless it changed the name.
pub fn change_from(old_name: Str, new_name: Str) -> Text {
  if old_name == new_name { "" } else { "It was called {old_name}." }
}
