import ./sameness { Spelling, Word, blanks, gaps }

fn is_refused(name: Str, taken: Str) -> Bool {
  check_new(name, :plan_or_feature, "new", [("old", taken)]) fails _
}

test "a name is taken however it's typed" (words: List<Word>, first: Spelling, second: Spelling) {
  expect is_refused(first.write(words), second.write(words))
}

// Unicode's own lists say what's blank here, so this doesn't depend on the samples above.
test "no space, control or ignorable character makes a name, or tells two apart" {
  ranges = unicode.property_ranges(each("White_Space", "Cc", "Default_Ignorable_Code_Point"))
    else panic("no such property")
  for range in ranges.chunks(2) {
    for code in range[0]..=range[1] {
      c = Char.of(code) else panic("not a character")
      expect is_same_for_new_name("Mia", "{c}M{c}ia{c}") and fault_in("{c}{c}", :person) is not none
    }
  }
}

test "a name is refused just for the characters that turn the text around it" {
  for code in 0x2000..0x2070 {
    c = Char.of(code) else panic("not a character")
    turns = 0x202a <= code <= 0x202e or 0x2066 <= code <= 0x2069
    expect Kind.all.all(kind => (fault_in("שרה{c}Li", kind) is not none) == turns)
  }
}

test "a person's name mixes alphabets unless a space that can be seen parts them" {
  (latin, other) = (each("M", "\u{ff2d}", "\u{15f}"), each("\u{456}", "\u{39c}"))
  for between in blanks + ["-", "'", "\u{85}"] {
    is_parted = gaps.has(between) or between == "\u{3000}"
    for name in ["{latin}{between}{other}", "Jo {other}{between}{latin}"] {
      expect (fault_in(name, :person) is none) == is_parted
      expect fault_in(name, :plan_or_feature) is none
    }
  }
}

expect is_refused("to go", "togo")
  and not is_refused("cafe", "café")
  and not is_refused("EIi", "Eli")
