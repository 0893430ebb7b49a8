// Matches typed names to the meet's, so that "ann" can't split Ann's marks over two rows, and "j1"
// can't give J1 a second mark. The spelling that came first is the one that's kept.
import unicode
import ./meets { Change, Meet, Slot }

pub fn respell(meet: Meet, change: Change) -> Change {
  match change {
    :trim(event, trim) => :trim(respell_event(meet, event), trim)
    :record(slot, score) => :record(respell_slot(meet, slot), score)
    :correct(slot, score) => :correct(respell_slot(meet, slot), score)
    :withdraw(slot) => :withdraw(respell_slot(meet, slot))
  }
}

pub fn respell_event(meet: Meet, typed: Str) -> Text { spelling(meet.events.keys(), typed) }

fn respell_slot(meet: Meet, typed: Slot) -> Slot {
  event_name = respell_event(meet, typed.event)
  event = meet.events.get(event_name) else return typed
  competitor = spelling(event.sheets.keys(), typed.competitor)
  judges = if event.sheets.get(competitor) is some(sheet) {
    sheet.marks.map(mark => mark.judge)
  } else {
    List<Text>()
  }

  Slot { event: event_name, competitor, judge: spelling(judges, typed.judge) }
}

fn spelling(known: [Text], typed: Str) -> Text {
  trimmed = unicode.trim(typed)

  // An earlier version could save two names that now match, and each has to stay within reach.
  if known.has(trimmed) { return trimmed }

  typed_key = key(trimmed)
  known.first_where(name => key(name) == typed_key) else trimmed
}

// Two names match if they have the same key. It ignores case, outer spaces and invisible
// characters.
fn key(name: Str) -> Text {
  var shown = ""
  for char in name.chars {
    if not unicode.is_default_ignorable(char) { shown.push_char(char) }
  }

  unicode.name_key(shown)
}

expect spelling(["Ann", "Zoë"], " ZOE\u{308} ") == "Zoë"
expect spelling(["Ann", "Zoë"], " Zoe ") == "Zoe"

// Whether the name puts anything on the screen.
pub fn is_visible(name: Str) -> Bool { name.chars.any(char => not is_blank(char)) }

const empty_braille_cell: Char = '\u{2800}'

fn is_blank(char: Char) -> Bool {
  char.is_space()
    or unicode.is_default_ignorable(char)
    or unicode.char_width(char) == 0
    or char == empty_braille_cell
}
