// When two names match, and when one is blank.
import unicode

// Two names match if they have the same key. It ignores all that the narrow key does, whether an i
// has a dot, and a Greek letter's tonos and diaeresis.
pub fn key(name: Str) -> Text {
  lowercase = narrow_key(name)
  if lowercase.is_ascii() { return lowercase }

  var plain = ""
  var letter: Char = ' '  // the one that an accent would be on
  for char in unicode.nfd(lowercase).chars {
    if unicode.category(char) is not :nonspacing_mark {
      letter = if char == 'ı' { 'i' } else { char }
      plain.push_char(letter)
    } else if not is_ignored_accent(char, letter) {
      plain.push_char(char)
    }
  }

  plain
}

const dot_above: Char = '\u{307}'
const tonos: Char = '\u{301}'
const diaeresis: Char = '\u{308}'

fn is_ignored_accent(accent: Char, letter: Char) -> Bool {
  if letter == 'i' { return accent == dot_above }
  (accent == tonos or accent == diaeresis)
    and unicode.is_letter(letter)
    and unicode.script(letter) is :greek
}

// This ignores case, outer spaces, invisible characters, and how many spaces of what kind make each
// gap.
fn narrow_key(name: Str) -> Text {
  var shown = ""
  for char in name.chars {
    if unicode.is_default_ignorable(char) or unicode.category(char) is :format { continue }
    if is_gap(char) and shown.ends_with(" ") { continue }
    shown.push_char(if is_gap(char) { ' ' } else { char })
  }

  unicode.name_key(shown)
}

// Earlier versions matched names narrowly, and the renames that they saved have to join just the
// marks that they did then. So neither of these may ever change: a new rule needs a new case.
pub type Matching = narrow | wide

pub fn matches(a: Str, b: Str, matching: Matching) -> Bool {
  claim result == are_one_name(a, b, matching)

  a == b or match matching {
    :narrow => narrow_key(a) == narrow_key(b)
    :wide => key(a) == key(b)
  }
}

pub spec fn are_one_name(a: Str, b: Str, matching: Matching) -> Bool {
  if matching is :narrow { narrow_key(a) == narrow_key(b) } else { key(a) == key(b) }
}

// Returns the known name that this one matches, if there is one.
pub fn find_match(known: [Text], name: Str) -> Text? {
  claim (result is not none) == matches_any(name, known)
  claim if result is some(found) { known.has(found) and key(found) == key(name) }
  claim if known.has(name) { result == name }

  // There's no choice to make unless two of the known names match.
  claim if has_no_clash(known) {
    every other in known { (result == other) == (key(other) == key(name)) }
  }

  // Two known names may match, as twins.stet explains. This order keeps each of them within reach,
  // by the spellings that reached it in an earlier version.
  if known.has(name) { return name }

  narrow = narrow_key(name)
  if known.first_where(other => narrow_key(other) == narrow) is some(found) { return found }

  name_key = key(name)
  known.first_where(other => key(other) == name_key)
}

// Whether the name matches any of these. It's usually spelled the same, which is quicker to find.
pub fn is_among(name: Str, known: [Text]) -> Bool {
  claim result == matches_any(name, known)

  if known.has(name) { return true }
  name_key = key(name)
  known.any(other => key(other) == name_key)
}

pub spec fn matches_any(name: Str, known: [Text]) -> Bool {
  opaque
  any other in known { other == name or key(other) == key(name) }
}

pub fn are_distinct(names: [Text]) -> Bool {
  claim result == names.all_distinct(name => key(name))

  Set.of(names.map(name => key(name))).size == names.size
}

pub spec fn has_no_clash(panel: [Text]) -> Bool { panel.all_distinct(name => key(name)) }

// How many of the name's characters put anything on the screen.
pub fn visible_count(name: Str) -> Int { name.char_list().count(char => not is_blank(char)) }

fn is_blank(char: Char) -> Bool {
  is_gap(char) or unicode.is_default_ignorable(char) or unicode.char_width(char) == 0
}

const empty_braille_cell: Char = '\u{2800}'

fn is_gap(char: Char) -> Bool { char.is_space() or char == empty_braille_cell }
