// Matches typed names to the meet's, so that "ann" can't split Ann's marks over two rows, and "j1"
// can't give J1 a second mark. The spelling that came first is the one that's kept.
import unicode
import ./meets { Change, Meet, Slot }

pub fn respell(meet: Meet, change: Change) -> Change {
  claim is_respelling(result, change)

  match change {
    :trim(event, trim) => :trim(respell_event(meet, event), trim)
    :record(slot, score) => :record(respell_slot(meet, slot), score)
    :correct(slot, score) => :correct(respell_slot(meet, slot), score)
    :withdraw(slot) => :withdraw(respell_slot(meet, slot))
  }
}

// It's the same kind of change, with the same mark or counts, and each name matches the typed one.
pub spec fn is_respelling(change: Change, typed: Change) -> Bool {
  match typed {
    :trim(event, trim) => change is :trim(name, kept) and is_spelling(name, event) and kept == trim
    :record(slot, score) => change is :record(at, kept) and is_same_slot(at, slot) and kept == score
    :correct(slot, score) =>
      change is :correct(at, kept) and is_same_slot(at, slot) and kept == score
    :withdraw(slot) => change is :withdraw(at) and is_same_slot(at, slot)
  }
}

spec fn is_same_slot(slot: Slot, typed: Slot) -> Bool {
  is_spelling(slot.event, typed.event)
    and is_spelling(slot.competitor, typed.competitor)
    and is_spelling(slot.judge, typed.judge)
}

spec fn is_spelling(name: Str, typed: Str) -> Bool {
  name == unicode.trim(typed) or key(name) == key(unicode.trim(typed))
}

pub fn respell_event(meet: Meet, typed: Str) -> Text { spelling(meet.events.keys(), typed) }

fn respell_slot(meet: Meet, typed: Slot) -> Slot {
  event = respell_event(meet, typed.event)
  competitor = spelling(competitors_in(meet, event), typed.competitor)
  Slot { event, competitor, judge: spelling(judges_of(meet, event, competitor), typed.judge) }
}

fn competitors_in(meet: Meet, event_name: Str) -> List<Text> {
  event = meet.events.get(event_name) else return []
  event.sheets.keys()
}

fn judges_of(meet: Meet, event_name: Str, competitor: Str) -> List<Text> {
  event = meet.events.get(event_name) else return []
  sheet = event.sheets.get(competitor) else return []
  sheet.marks.map(mark => mark.judge)
}

fn spelling(known: [Text], typed: Str) -> Text {
  claim is_spelling(result, typed)
  claim known.has(result) or result == unicode.trim(typed)

  // A new spelling never matches one that's there already.
  claim known.has(result) or every name in known { key(name) != key(result) }

  trimmed = unicode.trim(typed)

  // An earlier version could save two names that now match, and each has to stay within reach.
  if known.has(trimmed) { return trimmed }

  typed_key = key(trimmed)
  known.first_where(name => key(name) == typed_key) else trimmed
}

// Two names match if they have the same key. It ignores case, outer spaces and invisible
// characters.
fn key(name: Str) -> Text {
  var shown = ""
  for char in name.chars {
    if not unicode.is_default_ignorable(char) { shown.push_char(char) }
  }

  unicode.name_key(shown)
}

expect spelling(["Ann", "Zoë"], " ZOE\u{308} ") == "Zoë"
expect spelling(["Ann", "Zoë"], " Zoe ") == "Zoe"

// Whether the name puts anything on the screen.
pub fn is_visible(name: Str) -> Bool { name.chars.any(char => not is_blank(char)) }

const empty_braille_cell: Char = '\u{2800}'

fn is_blank(char: Char) -> Bool {
  char.is_space()
    or unicode.is_default_ignorable(char)
    or unicode.char_width(char) == 0
    or char == empty_braille_cell
}
