fn is_same_name(a: Str, b: Str) -> Bool { spelling([copy a], b) == a }

// Each character that a command accepts in a name, and that Unicode has given a meaning.
fn for_each_char(check: fn(Char)) {
  for code in 0..0x110000 {
    char = Char.of(u32(code)) else continue
    if char.is_unsafe_to_print() or unicode.category(char) is :unassigned { continue }
    check(char)
  }
}

// An accent or a Hangul vowel takes no room, but changes the letter before it.
fn changes_a_letter(char: Char) -> Bool {
  not unicode.is_default_ignorable(char)
    and unicode.category(char) is :nonspacing_mark | :spacing_mark | :enclosing_mark | :other_letter
}

test "a character makes a new name just if it can be seen" {
  set_time_limit(120s)
  for_each_char(char => {
    can_be_seen = is_visible("{char}") or changes_a_letter(char)
    expect is_same_name("Jo", "Jo{char}") != can_be_seen
    expect is_same_name("Jo", "{char}Jo") != can_be_seen

    // Between words, one that can't be seen is either a gap or nothing.
    expect (is_same_name("Jo Li", "Jo{char}Li") or is_same_name("JoLi", "Jo{char}Li"))
      != can_be_seen
  })
}

test "every kind of space is a gap between words" {
  for_each_char(char => {
    if char.is_space() {
      expect is_same_name("Jo Li", "Jo{char}Li") and not is_same_name("JoLi", "Jo{char}Li")
    }
  })
}
