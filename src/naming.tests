// What a browser draws as one space, and what it doesn't draw at all.
const gaps: List<Text> = [" ", "  ", "\t", "\n", "\r\n", "\u{a0}", "\u{202f}", " \u{200b} "]

const unseen: List<Text> = [
  "",
  "\u{ad}",
  "\u{200b}",
  "\u{200e}",
  "\u{2060}",
  "\u{fe0f}",
  "\u{feff}",
]

// One way to type a name. Each number picks from a list above.
data Spelling { gap: u8, unseen: u8, is_upper: Bool, is_padded: Bool, has_loose_accents: Bool }

// No two of these words look alike.
type Word = to | go | togo | cafe | accented

fn Spelling.write(self, words: [Word]) -> Text {
  (gap, hidden) = (gaps[Int(@gap) % gaps.size], unseen[Int(@unseen) % unseen.size])
  accented = if @has_loose_accents { "caf{hidden}e\u{301}" } else { "caf{hidden}\u{e9}" }
  var name = words.map(it => if it is :accented { accented } else { "{it.name}{hidden}" }).join(gap)
  if @is_padded { name = "{hidden}{gap}{name}{gap}" }
  if @is_upper { unicode.upper(name) } else { name }
}

fn is_refused(name: Str, taken: Str) -> Bool {
  check_new(name, :plan_or_feature, "new", [("old", taken)]) fails _
}

test "a name is taken however it's typed" (words: List<Word>, first: Spelling, second: Spelling) {
  expect is_refused(first.write(words), second.write(words))
}

test "two names read the same just if they have the same words" (
  words: List<Word>,
  others: List<Word>,
  first: Spelling,
  second: Spelling,
) {
  expect read_the_same(first.write(words), second.write(words))
  expect read_the_same(first.write(words), second.write(others)) == (words == others)
}

// Each row has ways to write one letter. No two rows look alike, as far as the rules go.
const letters: List<List<Text>> = [
  ["i", "I", "\u{131}", "\u{130}", "I\u{307}", "i\u{307}", "\u{ff49}", "\u{ff29}"],
  ["\u{ed}", "\u{cd}", "i\u{301}", "\u{131}\u{301}", "\u{ff29}\u{301}"],
  ["\u{1ecb}", "\u{130}\u{323}", "\u{131}\u{323}"],
  ["l", "L", "\u{ff4c}"],
  ["z", "Z", "\u{ff5a}", "\u{ff3a}"],
  ["\u{17c}", "\u{17b}", "z\u{307}", "\u{ff5a}\u{200d}\u{307}"],
  ["2", "\u{ff12}"],
  ["\u{b2}"],
]

const blanks: List<Text> =
  gaps + unseen + ["\u{1}", "\u{7}", "\u{9f}", "\u{2800}", "\u{3000}", "\u{3164}", "\u{fffc}"]

// One letter of a name, how it's written, and what's hidden after it.
data Keystroke { letter: u8, way: u8, blank: u8 }

fn Keystroke.row(self) -> Int { Int(@letter) % letters.size }

fn written(keys: [Keystroke]) -> Text {
  keys
    .map(key => {
      ways = letters[key.row()]
      ways[Int(key.way) % ways.size] + blanks[Int(key.blank) % blanks.size]
    })
    .join("")
}

test "a name is taken just if it has the same letters" (
  keys: List<Keystroke>,
  others: List<Keystroke>,
  way: u8,
  blank: u8,
) {
  retyped = keys.map(key => Keystroke { ..key, way: key.way +% way, blank: key.blank +% blank })
  expect look_alike(written(keys), written(retyped))
  expect look_alike(written(keys), written(others))
    == (keys.map(it => it.row()) == others.map(it => it.row()))
}

test "two letters look alike just if they're in the same row" {
  for row, ways in letters {
    for other_row, other_ways in letters {
      expect ways.all(one => other_ways.all(other => look_alike(one, other) == (row == other_row)))
    }
  }
}

// Unicode's own lists say what's blank here, so this doesn't depend on the samples above.
test "no space, control or ignorable character makes a name, or tells two apart" {
  ranges = unicode.property_ranges(each("White_Space", "Cc", "Default_Ignorable_Code_Point"))
    else panic("no such property")
  for range in ranges.chunks(2) {
    for code in range[0]..=range[1] {
      c = Char.of(code) else panic("not a character")
      expect look_alike("Mia", "{c}M{c}ia{c}") and fault_in("{c}{c}", :person) is not none
    }
  }
}

test "a name is refused just for the characters that turn the text around it" {
  for code in 0x2000..0x2070 {
    c = Char.of(code) else panic("not a character")
    turns = 0x202a <= code <= 0x202e or 0x2066 <= code <= 0x2069
    expect Kind.all.all(kind => (fault_in("שרה{c}Li", kind) is not none) == turns)
  }
}

test "a person's name mixes alphabets unless a space that can be seen parts them" {
  (latin, other) = (each("M", "\u{ff2d}", "\u{15f}"), each("\u{456}", "\u{39c}"))
  for between in blanks + ["-", "'", "\u{85}"] {
    is_parted = gaps.has(between) or between == "\u{3000}"
    for name in ["{latin}{between}{other}", "Jo {other}{between}{latin}"] {
      expect (fault_in(name, :person) is none) == is_parted
      expect fault_in(name, :plan_or_feature) is none
    }
  }
}

expect is_refused("to go", "togo")
  and not is_refused("cafe", "café")
  and not is_refused("EIi", "Eli")

test "a sentence's words are the same just if they have the same letters" (
  words: List<Word>,
  others: List<Word>,
  first: Spelling,
  second: Spelling,
) {
  expect are_same_words(first.write(words), second.write(words))
  expect are_same_words(first.write(words), second.write(others))
    == (words.map(it => it.name).join("") == others.map(it => it.name).join(""))
}

test "nothing blank makes new words, wherever it's put" {
  words = "Export it."
  for blank in gaps + unseen + ["\u{7}", "\u{7f}", "\u{2800}", "\u{3164}"] {
    for at in 0..=words.size {
      expect are_same_words(words, "{words.first_bytes(at)}{blank}{words.bytes[at..].utf8_lossy()}")
    }
  }
}

expect not are_same_words("Export it.", "Export it!") and not are_same_words("For $5.", "For $6.")
