// Matches typed names to the meet's, so that "ann" can't split Ann's marks over two rows, and "j1"
// can't give J1 a second mark. The spelling that came first is the one that's kept.
import unicode
import ./meets { Change, Dive, Meet, Slot }

pub fn respell(meet: Meet, change: Change) -> Change {
  claim is_respelling(result, change)
  claim repeats_a_judge(change) or adds_no_second_spelling(meet, result)

  // A new mark takes the panel's spelling.
  claim if result is :record(slot, _)
      and meet.score_at(slot) is none
      and meet.panel_of(slot.event) is some(panel) {
    panel.has(slot.judge) or not matches_any(slot.judge, panel)
  }

  match change {
    :trim(event, trim) => :trim(respell_event(meet, event), trim)
    :record(slot, score) => :record(respell_slot(meet, slot), score)
    :correct(slot, score) => :correct(respell_slot(meet, slot), score)
    :withdraw(slot) => :withdraw(respell_slot(meet, slot))
    :panel(event, panel) =>
      :panel(respell_event(meet, event), panel.map(judge => copy unicode.trim(judge)))
    :rounds(event, count) => :rounds(respell_event(meet, event), count)
    :difficulty(dive, difficulty) => :difficulty(respell_dive(meet, dive), difficulty)
    :rename(event, from, to) => respell_rename(meet, respell_event(meet, event), from, to)
  }
}

// It's the same kind of change, with the same numbers, and each name matches the typed one.
pub spec fn is_respelling(change: Change, typed: Change) -> Bool {
  match typed {
    :trim(event, trim) =>
      change is :trim(name, kept) and is_respelled_name(name, event) and kept == trim
    :record(slot, score) =>
      change is :record(at, kept) and is_respelled_slot(at, slot) and kept == score
    :correct(slot, score) =>
      change is :correct(at, kept) and is_respelled_slot(at, slot) and kept == score
    :withdraw(slot) => change is :withdraw(at) and is_respelled_slot(at, slot)
    :panel(event, panel) => change is :panel(name, kept)
      and is_respelled_name(name, event)
      and kept.size == panel.size
      and every at, judge in panel { kept[at] == unicode.trim(judge) }
    :rounds(event, count) =>
      change is :rounds(name, kept) and is_respelled_name(name, event) and kept == count
    :difficulty(dive, difficulty) =>
      change is :difficulty(at, kept) and is_respelled_dive(at, dive) and kept == difficulty
    :rename(event, from, to) => change is :rename(name, old_name, new_name)
      and is_respelled_name(name, event)
      and is_respelled_name(old_name, from)
      and is_respelled_name(new_name, to)
  }
}

spec fn is_respelled_slot(slot: Slot, typed: Slot) -> Bool {
  is_respelled_dive(slot.dive(), typed.dive()) and is_respelled_name(slot.judge, typed.judge)
}

spec fn is_respelled_dive(dive: Dive, typed: Dive) -> Bool {
  is_respelled_name(dive.event, typed.event)
    and is_respelled_name(dive.competitor, typed.competitor)
    and dive.round == typed.round
}

spec fn is_respelled_name(name: Str, typed: Str) -> Bool {
  name == unicode.trim(typed) or key(name) == key(unicode.trim(typed))
}

// No two events have matching names, nor two competitors in an event, whatever their rounds, nor
// two of a dive's judges, nor two on a panel.
pub spec fn has_distinct_names(meet: Meet) -> Bool {
  (every a: Text, b: Text {
    if meet.events.has(a) and meet.events.has(b) { not clash(a, b) }
  })
    and (every a: Dive, b: Dive {
      if meet.sheet_of(a) is not none and meet.sheet_of(b) is not none { not dives_clash(a, b) }
    })
    and (every a: Slot, b: Slot {
      if meet.score_at(a) is not none and meet.score_at(b) is not none { not judges_clash(a, b) }
    })
    and (every event: Text {
      if meet.panel_of(event) is some(panel) { has_no_clash(panel) }
    })
}

pub spec fn has_no_clash(panel: [Text]) -> Bool { panel.all_distinct(name => key(name)) }

// It sets a panel with two names that match, which the command line never does.
pub spec fn repeats_a_judge(typed: Change) -> Bool {
  typed is :panel(_, panel) and not panel.all_distinct(name => key(unicode.trim(name)))
}

// These are two spellings of one name.
spec fn clash(a: Str, b: Str) -> Bool { a != b and key(a) == key(b) }

spec fn dives_clash(a: Dive, b: Dive) -> Bool {
  a.event == b.event and clash(a.competitor, b.competitor)
}

spec fn judges_clash(a: Slot, b: Slot) -> Bool { a.dive() == b.dive() and clash(a.judge, b.judge) }

pub spec fn adds_no_second_spelling(meet: Meet, change: Change) -> Bool {
  if not has_distinct_names(meet) { return true }
  if change is :panel(_, panel) and not has_no_clash(panel) { return false }
  match change {
    :trim(name, _) | :panel(name, _) | :rounds(name, _) => every other: Text {
      if meet.events.has(other) { not clash(other, name) }
    }
    :record(slot, _) | :correct(slot, _) | :withdraw(slot) =>
      competitor_fits(meet, slot.dive()) and judge_fits(meet, slot)
    :difficulty(dive, _) => competitor_fits(meet, dive)
    :rename(event, from, to) => every other: Dive {
      if meet.sheet_of(other) is not none and other.event == event and other.competitor != from {
        not clash(other.competitor, to)
      }
    }
  }
}

spec fn competitor_fits(meet: Meet, dive: Dive) -> Bool {
  every other: Dive {
    if meet.sheet_of(other) is not none { not dives_clash(other, dive) }
  }
}

spec fn judge_fits(meet: Meet, slot: Slot) -> Bool {
  every other: Slot {
    if meet.score_at(other) is not none { not judges_clash(other, slot) }
  }
}

pub fn respell_event(meet: Meet, typed: Str) -> Text { respell_name(meet.events.keys(), typed) }

fn respell_dive(meet: Meet, typed: Dive) -> Dive {
  claim is_respelled_dive(result, typed)
  claim if has_distinct_names(meet) { competitor_fits(meet, result) }

  event = respell_event(meet, typed.event)
  Dive { ..typed, event, competitor: respell_name(competitors_in(meet, event), typed.competitor) }
}

fn respell_slot(meet: Meet, typed: Slot) -> Slot {
  claim is_respelled_slot(result, typed)
  claim if meet.score_at(result) is none and meet.panel_of(result.event) is some(panel) {
    panel.has(result.judge) or not matches_any(result.judge, panel)
  }

  claim if has_distinct_names(meet) {
    competitor_fits(meet, result.dive()) and judge_fits(meet, result)
  }

  dive = respell_dive(meet, typed.dive())

  // An earlier version could put two names that now match on a panel. Each has its own marks.
  name = unicode.trim(typed.judge)
  panel = meet.panel_of(dive.event) else []
  listed = find_match(panel, name)
  marked = judges_of(meet, dive).filter(judge => find_match(panel, judge) == listed)

  // A mark that's there keeps its judge's spelling, and a new one takes the panel's.
  judge = find_match(marked, name) else listed else name
  Slot { event: dive.event, competitor: dive.competitor, judge, round: dive.round }
}

// The new name takes another competitor's spelling, but never the one that's being replaced.
fn respell_rename(meet: Meet, event: Str, typed_from: Str, typed_to: Str) -> Change {
  competitors = competitors_in(meet, event)
  from = respell_name(competitors, typed_from)

  // An exact spelling means this competitor, even if an earlier version saved another that matches.
  if unicode.trim(typed_to) == from { return :rename(event, from, from) }
  :rename(event, from, respell_name(competitors.filter(name => name != from), typed_to))
}

// Returns the competitor of each of the event's dives, in all of its rounds.
fn competitors_in(meet: Meet, event_name: Str) -> List<Text> {
  claim every dive: Dive {
    if dive.event == event_name and meet.sheet_of(dive) is not none { result.has(dive.competitor) }
  }

  claim every name in result {
    any dive: Dive {
      dive.event == event_name and dive.competitor == name and meet.sheet_of(dive) is not none
    }
  }

  event = meet.events.get(event_name) else return []
  prove every (round, competitor), _ in event.sheets {
    meet.sheet_of(Dive { event: event_name, competitor, round }) is not none
  }

  event.sheets.map(((_, competitor), _) => copy competitor)
}

fn judges_of(meet: Meet, dive: Dive) -> List<Text> {
  claim every slot: Slot {
    if slot.dive() == dive { result.has(slot.judge) == (meet.score_at(slot) is not none) }
  }

  event = meet.events.get(dive.event) else return []
  sheet = event.sheets.get((dive.round, dive.competitor)) else return []

  // The marks' own order moves with a correction, and which name matches first mustn't.
  sheet.marks.map(mark => mark.judge).sorted()
}

fn respell_name(known: [Text], typed: Str) -> Text {
  claim is_respelled_name(result, typed)
  claim known.has(result) or result == unicode.trim(typed)

  // A new spelling never matches one that's there already.
  claim known.has(result) or every name in known { key(name) != key(result) }

  trimmed = unicode.trim(typed)
  find_match(known, trimmed) else trimmed
}

// Returns the known name that this one means.
pub fn find_match(known: [Text], name: Str) -> Text? {
  claim (result is not none) == matches_any(name, known)
  claim if result is some(found) { known.has(found) and key(found) == key(name) }
  claim if known.has(name) { result == name }

  // There's no choice to make unless two of the known names match.
  claim if has_no_clash(known) {
    every other in known { (result == other) == (key(other) == key(name)) }
  }

  // An earlier version could save two names that now match. Each has to stay within reach, by the
  // spellings that reached it then.
  if known.has(name) { return name }

  narrow = narrow_key(name)
  if known.first_where(other => narrow_key(other) == narrow) is some(found) { return found }

  name_key = key(name)
  known.first_where(other => key(other) == name_key)
}

// Earlier versions matched names narrowly, and the renames that they saved have to join just the
// marks that they did then. So neither of these may ever change: a new rule needs a new case.
pub type Matching = narrow | wide

pub fn matches(a: Str, b: Str, matching: Matching) -> Bool {
  claim result == are_one_name(a, b, matching)

  a == b or match matching {
    :narrow => narrow_key(a) == narrow_key(b)
    :wide => key(a) == key(b)
  }
}

pub spec fn are_one_name(a: Str, b: Str, matching: Matching) -> Bool {
  if matching is :narrow { narrow_key(a) == narrow_key(b) } else { key(a) == key(b) }
}

// Whether the name matches any of these. It's usually spelled the same, which is quicker to find.
pub fn is_among(name: Str, known: [Text]) -> Bool {
  claim result == matches_any(name, known)

  if known.has(name) { return true }
  name_key = key(name)
  known.any(other => key(other) == name_key)
}

pub spec fn matches_any(name: Str, known: [Text]) -> Bool {
  opaque
  any other in known { other == name or key(other) == key(name) }
}

pub fn are_distinct(names: [Text]) -> Bool {
  claim result == names.all_distinct(name => key(name))

  Set.of(names.map(name => key(name))).size == names.size
}

const dot_above: Char = '\u{307}'
const tonos: Char = '\u{301}'
const diaeresis: Char = '\u{308}'

// Two names match if they have the same key. It ignores all that the narrow key does, whether an i
// has a dot, and a Greek letter's tonos and diaeresis.
fn key(name: Str) -> Text {
  lowercase = narrow_key(name)
  if lowercase.is_ascii() { return lowercase }

  var plain = ""
  var letter: Char = ' '  // the one that an accent would be on
  for char in unicode.nfd(lowercase).chars {
    if unicode.category(char) is not :nonspacing_mark {
      letter = if char == 'ı' { 'i' } else { char }
      plain.push_char(letter)
    } else if not is_ignored_accent(char, letter) {
      plain.push_char(char)
    }
  }

  plain
}

fn is_ignored_accent(accent: Char, letter: Char) -> Bool {
  if letter == 'i' { return accent == dot_above }
  (accent == tonos or accent == diaeresis)
    and unicode.is_letter(letter)
    and unicode.script(letter) is :greek
}

// This ignores case, outer spaces, invisible characters, and how many spaces of what kind make each
// gap.
fn narrow_key(name: Str) -> Text {
  var shown = ""
  for char in name.chars {
    if unicode.is_default_ignorable(char) or unicode.category(char) is :format { continue }
    if is_gap(char) and shown.ends_with(" ") { continue }
    shown.push_char(if is_gap(char) { ' ' } else { char })
  }

  unicode.name_key(shown)
}

expect respell_name(["Ann", "Zoë"], " ZOE\u{308} ") == "Zoë"
expect respell_name(["Ann", "Zoë"], " Zoe ") == "Zoe"

// Whether the name puts anything on the screen.
pub fn is_visible(name: Str) -> Bool { name.chars.any(char => not is_blank(char)) }

fn is_blank(char: Char) -> Bool {
  is_gap(char) or unicode.is_default_ignorable(char) or unicode.char_width(char) == 0
}

const empty_braille_cell: Char = '\u{2800}'

fn is_gap(char: Char) -> Bool { char.is_space() or char == empty_braille_cell }
