fn is_same_name(a: Str, b: Str) -> Bool { find_match([copy a], unicode.trim(b)) == a }

// Each character that a command accepts in a name, and that Unicode has given a meaning.
fn for_each_char(check: fn(Char)) {
  for code in 0..0x110000 {
    char = Char.of(u32(code)) else continue
    if char.is_unsafe_to_print() or unicode.category(char) is :unassigned { continue }
    check(char)
  }
}

// An accent or a Hangul vowel takes no room, but changes the letter before it.
fn changes_a_letter(char: Char) -> Bool {
  not unicode.is_default_ignorable(char)
    and unicode.category(char) is :nonspacing_mark | :spacing_mark | :enclosing_mark | :other_letter
}

test "a character makes a new name just if it can be seen" {
  set_time_limit(120s)
  for_each_char(char => {
    can_be_seen = visible_count("{char}") > 0 or changes_a_letter(char)
    expect is_same_name("Jo", "Jo{char}") != can_be_seen
    expect is_same_name("Jo", "{char}Jo") != can_be_seen

    // Between words, one that can't be seen is either a gap or nothing.
    expect (is_same_name("Jo Li", "Jo{char}Li") or is_same_name("JoLi", "Jo{char}Li"))
      != can_be_seen
  })
}

test "every kind of space is a gap between words" {
  for_each_char(char => {
    if char.is_space() {
      expect is_same_name("Jo Li", "Jo{char}Li") and not is_same_name("JoLi", "Jo{char}Li")
    }
  })
}

test "every character matches its capital, its small form and its parts" {
  set_time_limit(120s)
  for_each_char(char => {
    name = "J{char}"
    for other in [unicode.upper(name), unicode.lower(name), unicode.nfd(name)] {
      expect is_same_name(name, other)
    }
  })
}

// The spellings in each group are one letter, and no two groups are.
const letters: List<Text> = [
  "i I ı İ I\u{307} i\u{307} i\u{200b}\u{307}",
  "í Í ı\u{301}",
  "ï Ï",
  "î Î",
  "ị Ị İ\u{323}",
  "α Α ά Ά \u{1f71}",
  "ε Ε έ Έ",
  "η Η ή Ή",
  "ι Ι ί Ί ϊ Ϊ ΐ Ι\u{344}",
  "ο Ο ό Ό",
  "υ Υ ύ Ύ ϋ Ϋ ΰ",
  "ω Ω ώ Ώ",
  "σ ς Σ",
  "ἀ ἄ Ἄ",
  "ὰ",
  "ᾶ",
  "e E",
  "é É",
  "o O",
  "ó Ó",
  "ö Ö",
  "z Z",
  "ż Ż",
  "s S",
  "ş Ş",
  "е Е",
  "ё Ё",
  "і І",
  "ї Ї",
  "'",
  "’",
]

test "only an i's dot and a Greek letter's tonos and diaeresis make no difference" {
  start = each("", "i", "ν")
  for first in letters {
    for second in letters {
      for a in first.words() {
        for b in second.words() {
          expect is_same_name("{start}{a}k", "{start}{b}k") == (first == second)
        }
      }
    }
  }
}

table Word | text: Str {
  jo       | "Jo"
  li       | "Li"
  joined   | "JoLi"
}

table Space | text: Str {
  plain     | " "
  no_break  | "\u{a0}"
  wide      | "\u{3000}"
  braille   | "\u{2800}"
}

// Blanks of which at least one is a space. Each of the others is one too, or else is invisible.
data Gap { before: List<Space?>, space: Space, after: List<Space?> }

fn Gap.text(self) -> Text {
  (@before + [some(@space)] + @after).map(blank => blank?.text else "\u{200b}").join("")
}

fn name_of(start: Gap?, words: [(Word, Gap)]) -> Text {
  (start?.text() else "") + words.map(((word, gap)) => word.text + gap.text()).join("")
}

test "a name is its words, whatever blanks are around and between them" (
  start: Gap?,
  words: List<(Word, Gap)>,
  others: List<Word>,
) {
  name = name_of(start, words)
  own = words.map(((word, _)) => word)
  for plain in [own, others] {
    expect is_same_name(plain.map(word => word.text).join(" "), name) == (plain == own)
  }
}
