// The app has three tests of whether two texts are the same. Each ignores case, and whether an
// accent was typed apart from its letter. Beyond that, "Mia" is the same as these:
//
//                                      for the history   for a rewording   for a new name
//     "M\u{200b}ia", ignorable         yes               yes               yes
//     "M ia", a space                  no                yes               yes
//     "M\u{7}ia", a control            no                yes               yes
//     "M\u{fffc}ia", an odd blank      no                no                yes
//     "Ｍia", a full-width letter      no                no                yes
//     "Mıa", a Turkish i               no                no                yes
import unicode

// ## For the history
// An entry gives its author's present name too, unless that's the same (rule 10 of NOTES.md).

pub fn is_same_for_history(one: Str, other: Str) -> Bool { history_key(one) == history_key(other) }

// A browser draws any run of spaces or line breaks as one space.
fn history_key(name: Str) -> Text {
  unicode.name_key(unicode.words(without(name, is_blank_for_history)).join(" "))
}

// A browser doesn't draw these at all.
fn is_blank_for_history(c: Char) -> Bool { unicode.is_default_ignorable(c) }

// ## For a rewording
// A published sentence can't drop a feature while its words are the same (rule 5).

pub fn is_same_for_rewording(one: Str, other: Str) -> Bool {
  rewording_key(one) == rewording_key(other)
}

fn rewording_key(words: Str) -> Text { unicode.name_key(without(words, is_blank_for_rewording)) }

// "Export it ." promises just what "Export it." does. And a control character or an empty Braille
// cell leaves nothing to read.
fn is_blank_for_rewording(c: Char) -> Bool {
  is_blank_for_history(c) or c.is_space() or unicode.category(c) is :control or c == '\u{2800}'
}

// ## For a new name
// It's refused if another of its kind has the same (rule 15).

pub fn is_same_for_new_name(one: Str, other: Str) -> Bool {
  new_name_key(one) == new_name_key(other)
}

fn new_name_key(name: Str) -> Text {
  var letters = "", base = ' '
  for c in unicode.nfd(unicode.name_key(without(name, is_blank_for_new_name))).chars {
    plain = if c == 'ı' { 'i' } else { in_ordinary_width(c) }
    if unicode.mark_category(c) is none { base = plain }

    // İ has become an i and a separate dot, which another accent may come before.
    if base != 'i' or c != '\u{307}' { letters.push_char(plain) }
  }

  letters
}

// The odd blanks have no property in common: the marks around an annotation, the stand-in for an
// object, and the fillers of Egyptian, Khitan and music.
pub fn is_blank_for_new_name(c: Char) -> Bool {
  is_blank_for_rewording(c)
    or c is '\u{fff9}'..='\u{fffc}' | '\u{13430}'..='\u{13442}' | '\u{16fe4}' | '\u{1d159}'
}

// The full-width forms are in the order of ASCII. NFKC would also merge others, such as ² and 2.
fn in_ordinary_width(c: Char) -> Char {
  if c is '！'..='～' { Char(Int(c) - Int('！') + Int('!')) } else { c }
}

fn without(text: Str, is_blank: fn(Char) -> Bool) -> Text {
  unicode.split_where(text, is_blank).join("")
}
