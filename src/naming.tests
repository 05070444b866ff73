// What a browser draws as one space, and what it doesn't draw at all.
const gaps: List<Text> = [" ", "  ", "\t", "\n", "\r\n", "\u{a0}", "\u{202f}", " \u{200b} "]

const unseen: List<Text> = [
  "",
  "\u{ad}",
  "\u{200b}",
  "\u{200e}",
  "\u{2060}",
  "\u{fe0f}",
  "\u{feff}",
]

// One way to type a name. Each number picks from a list above.
data Spelling { gap: u8, unseen: u8, is_upper: Bool, is_padded: Bool, has_loose_accents: Bool }

// No two of these words look alike, and nor does "to go" look like "togo".
type Word = to | go | togo | cafe | accented

fn Spelling.write(self, words: [Word]) -> Text {
  (gap, hidden) = (gaps[Int(@gap) % gaps.size], unseen[Int(@unseen) % unseen.size])
  accented = if @has_loose_accents { "caf{hidden}e\u{301}" } else { "caf{hidden}\u{e9}" }
  var name = words.map(it => if it is :accented { accented } else { "{it.name}{hidden}" }).join(gap)
  if @is_padded { name = "{hidden}{gap}{name}{gap}" }
  if @is_upper { unicode.upper(name) } else { name }
}

fn is_refused(name: Str, taken: Str) -> Bool { check_unused(name, "new", [("old", taken)]) fails _ }

test "a name is taken however it's typed" (words: List<Word>, first: Spelling, second: Spelling) {
  expect is_refused(first.write(words), second.write(words))
}

test "only a name that reads the same is taken" (
  words: List<Word>,
  others: List<Word>,
  first: Spelling,
  second: Spelling,
) {
  expect is_refused(first.write(words), second.write(others)) == (words == others)
}

expect not is_refused("to go", "togo") and not is_refused("cafe", "café")
