// What a browser draws as one space, and what it doesn't draw at all.
pub const gaps: List<Text> = [" ", "  ", "\t", "\n", "\r\n", "\u{a0}", "\u{202f}", " \u{200b} "]

const unseen: List<Text> = [
  "",
  "\u{ad}",
  "\u{200b}",
  "\u{200e}",
  "\u{2060}",
  "\u{fe0f}",
  "\u{feff}",
]

// One way to type a name. Each number picks from a list above.
pub data Spelling { gap: u8, unseen: u8, is_upper: Bool, is_padded: Bool, has_loose_accents: Bool }

// No two of these words look alike.
pub type Word = to | go | togo | cafe | accented

pub fn Spelling.write(self, words: [Word]) -> Text {
  (gap, hidden) = (gaps[Int(@gap) % gaps.size], unseen[Int(@unseen) % unseen.size])
  accented = if @has_loose_accents { "caf{hidden}e\u{301}" } else { "caf{hidden}\u{e9}" }
  var name = words.map(it => if it is :accented { accented } else { "{it.name}{hidden}" }).join(gap)
  if @is_padded { name = "{hidden}{gap}{name}{gap}" }
  if @is_upper { unicode.upper(name) } else { name }
}

// This is the table at the top of sameness.stet.
fn is_same_as_mia(other: Str) -> List<Bool> {
  [
    is_same_for_history("Mia", other),
    is_same_for_rewording("Mia", other),
    is_same_for_new_name("Mia", other),
  ]
}

test is_same_as_mia {
  "MIA"         => [true, true, true]
  "M\u{200b}ia" => [true, true, true]
  "M ia"        => [false, true, true]
  "M\u{7}ia"    => [false, true, true]
  "M\u{fffc}ia" => [false, false, true]
  "Ｍia"        => [false, false, true]
  "Mıa"         => [false, false, true]
  "Mía"         => [false, false, false]
}

test "two names read the same just if they have the same words" (
  words: List<Word>,
  others: List<Word>,
  first: Spelling,
  second: Spelling,
) {
  expect is_same_for_history(first.write(words), second.write(words))
  expect is_same_for_history(first.write(words), second.write(others)) == (words == others)
}

// Each row has ways to write one letter. No two rows look alike, as far as the rules go.
const letters: List<List<Text>> = [
  ["i", "I", "\u{131}", "\u{130}", "I\u{307}", "i\u{307}", "\u{ff49}", "\u{ff29}"],
  ["\u{ed}", "\u{cd}", "i\u{301}", "\u{131}\u{301}", "\u{ff29}\u{301}"],
  ["\u{1ecb}", "\u{130}\u{323}", "\u{131}\u{323}"],
  ["l", "L", "\u{ff4c}"],
  ["z", "Z", "\u{ff5a}", "\u{ff3a}"],
  ["\u{17c}", "\u{17b}", "z\u{307}", "\u{ff5a}\u{200d}\u{307}"],
  ["2", "\u{ff12}"],
  ["\u{b2}"],
]

pub const blanks: List<Text> =
  gaps + unseen + ["\u{1}", "\u{7}", "\u{9f}", "\u{2800}", "\u{3000}", "\u{3164}", "\u{fffc}"]

// One letter of a name, how it's written, and what's hidden after it.
data Keystroke { letter: u8, way: u8, blank: u8 }

fn Keystroke.row(self) -> Int { Int(@letter) % letters.size }

fn written(keys: [Keystroke]) -> Text {
  keys
    .map(key => {
      ways = letters[key.row()]
      ways[Int(key.way) % ways.size] + blanks[Int(key.blank) % blanks.size]
    })
    .join("")
}

test "a name is taken just if it has the same letters" (
  keys: List<Keystroke>,
  others: List<Keystroke>,
  way: u8,
  blank: u8,
) {
  retyped = keys.map(key => Keystroke { ..key, way: key.way +% way, blank: key.blank +% blank })
  expect is_same_for_new_name(written(keys), written(retyped))
  expect is_same_for_new_name(written(keys), written(others))
    == (keys.map(it => it.row()) == others.map(it => it.row()))
}

test "two letters look alike just if they're in the same row" {
  for row, ways in letters {
    for other_row, other_ways in letters {
      expect ways.all(
        one => other_ways.all(other => is_same_for_new_name(one, other) == (row == other_row))
      )
    }
  }
}

test "a sentence's words are the same just if they have the same letters" (
  words: List<Word>,
  others: List<Word>,
  first: Spelling,
  second: Spelling,
) {
  expect is_same_for_rewording(first.write(words), second.write(words))
  expect is_same_for_rewording(first.write(words), second.write(others))
    == (words.map(it => it.name).join("") == others.map(it => it.name).join(""))
}

test "nothing blank makes new words, wherever it's put" {
  words = "Export it."
  for blank in gaps + unseen + ["\u{7}", "\u{7f}", "\u{2800}", "\u{3164}"] {
    for at in 0..=words.size {
      expect is_same_for_rewording(
        words,
        "{words.first_bytes(at)}{blank}{words.bytes[at..].utf8_lossy()}",
      )
    }
  }
}

expect not is_same_for_rewording("Export it.", "Export it!")
  and not is_same_for_rewording("For $5.", "For $6.")
