// A browser orders a whole line at once. So a name that runs from right to left can pull the words
// beside it along, and one that was saved with an override can reverse all that follows.
// entry_detail.stet uses these for the history, whose names are saved among other words.

// Whether this begins or ends an embedding, an override or an isolate.
pub fn turns_text(c: Char) -> Bool { c is '\u{202a}'..='\u{202e}' or is_isolate_mark(c) }

pub fn without_turns(text: Str) -> Text {
  var kept = ""
  for c in text.chars {
    if not turns_text(c) { kept.push_char(c) }
  }

  kept
}

fn is_isolate_mark(c: Char) -> Bool { c is '\u{2066}'..='\u{2069}' }

// This draws nothing, but stops a name that runs from right to left from pulling in what follows.
pub const left_to_right_mark = "\u{200e}"

// These are the blocks that Unicode keeps for such scripts, and the right-to-left mark.
pub fn is_right_to_left(c: Char) -> Bool {
  c is '\u{590}'..='\u{8ff}' | '\u{200f}' | '\u{fb1d}'..='\u{fdff}' | '\u{fe70}'..='\u{fefe}'
    | '\u{10800}'..='\u{10fff}' | '\u{1e800}'..='\u{1efff}'
}

// A name for a message, where markup can't keep it apart. Most need nothing, and come back as is.
pub fn isolated(name: Str) -> Text {
  if not name.chars.any(c => turns_text(c) or is_right_to_left(c)) { return name }

  "\u{2068}{sealed(name)}\u{2069}"
}

// Leaves out what would let a name escape from a <bdi> or an isolate, which is an isolate of its
// own or the end of a paragraph.
pub fn sealed(name: Str) -> Text {
  var kept = ""
  for c in name.chars {
    ends_paragraph = c is '\n' | '\r' | '\u{1c}'..='\u{1e}' | '\u{85}' | '\u{2028}' | '\u{2029}'
    if not is_isolate_mark(c) {
      kept.push_char(if ends_paragraph { ' ' } else { c })
    }
  }

  kept
}

test isolated {
  "Ayşe\nYılmaz"              => "Ayşe\nYılmaz"
  "سارة"                      => "\u{2068}سارة\u{2069}"
  "Free\u{200f}"              => "\u{2068}Free\u{200f}\u{2069}"
  "a\u{2029}שרה"              => "\u{2068}a שרה\u{2069}"
  "\u{2069}a\u{202e}\u{2067}" => "\u{2068}a\u{202e}\u{2069}"
}
