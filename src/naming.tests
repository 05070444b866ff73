// What a browser draws as one space, and what it doesn't draw at all.
const gaps: List<Text> = [" ", "  ", "\t", "\n", "\r\n", "\u{a0}", "\u{202f}", " \u{200b} "]

const unseen: List<Text> = [
  "",
  "\u{ad}",
  "\u{200b}",
  "\u{200e}",
  "\u{2060}",
  "\u{fe0f}",
  "\u{feff}",
]

// One way to type a name. Each number picks from a list above.
data Spelling { gap: u8, unseen: u8, is_upper: Bool, is_padded: Bool, has_loose_accents: Bool }

// No two of these words look alike, and nor does "to go" look like "togo".
type Word = to | go | togo | cafe | accented

fn Spelling.write(self, words: [Word]) -> Text {
  (gap, hidden) = (gaps[Int(@gap) % gaps.size], unseen[Int(@unseen) % unseen.size])
  accented = if @has_loose_accents { "caf{hidden}e\u{301}" } else { "caf{hidden}\u{e9}" }
  var name = words.map(it => if it is :accented { accented } else { "{it.name}{hidden}" }).join(gap)
  if @is_padded { name = "{hidden}{gap}{name}{gap}" }
  if @is_upper { unicode.upper(name) } else { name }
}

fn is_refused(name: Str, taken: Str) -> Bool { check_unused(name, "new", [("old", taken)]) fails _ }

test "a name is taken however it's typed" (words: List<Word>, first: Spelling, second: Spelling) {
  expect is_refused(first.write(words), second.write(words))
}

test "only a name that reads the same is taken" (
  words: List<Word>,
  others: List<Word>,
  first: Spelling,
  second: Spelling,
) {
  expect is_refused(first.write(words), second.write(others)) == (words == others)
}

expect not is_refused("to go", "togo") and not is_refused("cafe", "café")

test "a sentence's words are the same just if they have the same letters" (
  words: List<Word>,
  others: List<Word>,
  first: Spelling,
  second: Spelling,
) {
  expect are_same_words(first.write(words), second.write(words))
  expect are_same_words(first.write(words), second.write(others))
    == (words.map(it => it.name).join("") == others.map(it => it.name).join(""))
}

test "nothing blank makes new words, wherever it's put" {
  words = "Export it."
  for blank in gaps + unseen + ["\u{7}", "\u{7f}", "\u{2800}", "\u{3164}"] {
    for at in 0..=words.size {
      expect are_same_words(words, "{words.first_bytes(at)}{blank}{words.bytes[at..].utf8_lossy()}")
    }
  }
}

expect not are_same_words("Export it.", "Export it!") and not are_same_words("For $5.", "For $6.")
