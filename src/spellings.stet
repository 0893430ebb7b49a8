// Spells a typed change's names as the meet does, so that "ann" can't split Ann's marks over two
// rows, and "j1" can't give J1 a second mark.
//
// A name that the meet has keeps its spelling, and a new one is spelled as typed, less outer
// spaces. There are three exceptions. A panel is always spelled as typed, a new mark takes the
// panel's spelling, and a rename can give a competitor another spelling of their own name.
import unicode
import ./distinct_names {
  adds_no_second_spelling, competitor_fits, has_distinct_names, judge_fits, repeats_a_judge,
}
import ./meets { Change, Dive, Meet, Slot }
import ./names

pub fn respell(meet: Meet, change: Change) -> Change {
  claim is_respelling(result, change)
  claim repeats_a_judge(change) or adds_no_second_spelling(meet, result)

  // A new mark takes the panel's spelling.
  claim if result is :record(slot, _)
      and meet.score_at(slot) is none
      and meet.panel_of(slot.event) is some(panel) {
    panel.has(slot.judge) or not names.matches_any(slot.judge, panel)
  }

  match change {
    :trim(event, trim) => :trim(respell_event(meet, event), trim)
    :record(slot, score) => :record(respell_slot(meet, slot), score)
    :correct(slot, score) => :correct(respell_slot(meet, slot), score)
    :withdraw(slot) => :withdraw(respell_slot(meet, slot))
    :panel(event, panel) =>
      :panel(respell_event(meet, event), panel.map(judge => copy unicode.trim(judge)))
    :rounds(event, count) => :rounds(respell_event(meet, event), count)
    :difficulty(dive, difficulty) => :difficulty(respell_dive(meet, dive), difficulty)
    :rename(event, from, to) => respell_rename(meet, respell_event(meet, event), from, to)
  }
}

pub fn respell_event(meet: Meet, typed: Str) -> Text { respell_name(meet.events.keys(), typed) }

fn respell_dive(meet: Meet, typed: Dive) -> Dive {
  claim is_respelled_dive(result, typed)
  claim if has_distinct_names(meet) { competitor_fits(meet, result) }

  event = respell_event(meet, typed.event)
  Dive { ..typed, event, competitor: respell_name(competitors_in(meet, event), typed.competitor) }
}

fn respell_slot(meet: Meet, typed: Slot) -> Slot {
  claim is_respelled_slot(result, typed)
  claim if meet.score_at(result) is none and meet.panel_of(result.event) is some(panel) {
    panel.has(result.judge) or not names.matches_any(result.judge, panel)
  }

  claim if has_distinct_names(meet) {
    competitor_fits(meet, result.dive()) and judge_fits(meet, result)
  }

  dive = respell_dive(meet, typed.dive())

  // Twins on a panel (twins.stet) each have their own marks.
  name = unicode.trim(typed.judge)
  panel = meet.panel_of(dive.event) else []
  listed = names.find_match(panel, name)
  marked = judges_of(meet, dive).filter(judge => names.find_match(panel, judge) == listed)

  // A mark that's there keeps its judge's spelling, and a new one takes the panel's.
  judge = names.find_match(marked, name) else listed else name
  dive.slot_for(judge)
}

// The new name takes another competitor's spelling, but never the one that's being replaced.
fn respell_rename(meet: Meet, event: Str, typed_from: Str, typed_to: Str) -> Change {
  competitors = competitors_in(meet, event)
  from = respell_name(competitors, typed_from)

  // An exact spelling means this competitor, even if they have a twin.
  if unicode.trim(typed_to) == from { return :rename(event, from, from) }
  :rename(event, from, respell_name(competitors.filter(name => name != from), typed_to))
}

// Returns the known name that the typed one matches, or else the typed one.
fn respell_name(known: [Text], typed: Str) -> Text {
  claim is_respelled_name(result, typed)
  claim known.has(result) or result == unicode.trim(typed)

  // A new spelling never matches one that's there already.
  claim known.has(result) or every name in known { names.key(name) != names.key(result) }

  trimmed = unicode.trim(typed)
  names.find_match(known, trimmed) else trimmed
}

expect respell_name(["Ann", "Zoë"], " ZOE\u{308} ") == "Zoë"
expect respell_name(["Ann", "Zoë"], " Zoe ") == "Zoe"

// Returns the competitor of each of the event's dives, in all of its rounds.
fn competitors_in(meet: Meet, event_name: Str) -> List<Text> {
  claim every dive: Dive {
    if dive.event == event_name and meet.sheet_of(dive) is not none { result.has(dive.competitor) }
  }

  claim every name in result {
    any dive: Dive {
      dive.event == event_name and dive.competitor == name and meet.sheet_of(dive) is not none
    }
  }

  event = meet.events.get(event_name) else return []
  prove every key, _ in event.sheets { meet.sheet_of(key.dive_in(event_name)) is not none }

  event.sheets.map((key, _) => copy key.competitor)
}

fn judges_of(meet: Meet, dive: Dive) -> List<Text> {
  claim every slot: Slot {
    if slot.dive() == dive { result.has(slot.judge) == (meet.score_at(slot) is not none) }
  }

  event = meet.events.get(dive.event) else return []
  sheet = event.sheet_at(dive.round, dive.competitor) else return []

  // The marks' own order moves with a correction, and which name matches first mustn't.
  sheet.marks.map(mark => mark.judge).sorted()
}

// It's the same kind of change, with the same numbers, and each name matches the typed one.
pub spec fn is_respelling(change: Change, typed: Change) -> Bool {
  match typed {
    :trim(event, trim) =>
      change is :trim(name, kept) and is_respelled_name(name, event) and kept == trim
    :record(slot, score) =>
      change is :record(at, kept) and is_respelled_slot(at, slot) and kept == score
    :correct(slot, score) =>
      change is :correct(at, kept) and is_respelled_slot(at, slot) and kept == score
    :withdraw(slot) => change is :withdraw(at) and is_respelled_slot(at, slot)
    :panel(event, panel) => change is :panel(name, kept)
      and is_respelled_name(name, event)
      and kept.size == panel.size
      and every at, judge in panel { kept[at] == unicode.trim(judge) }
    :rounds(event, count) =>
      change is :rounds(name, kept) and is_respelled_name(name, event) and kept == count
    :difficulty(dive, difficulty) =>
      change is :difficulty(at, kept) and is_respelled_dive(at, dive) and kept == difficulty
    :rename(event, from, to) => change is :rename(name, old_name, new_name)
      and is_respelled_name(name, event)
      and is_respelled_name(old_name, from)
      and is_respelled_name(new_name, to)
  }
}

spec fn is_respelled_slot(slot: Slot, typed: Slot) -> Bool {
  is_respelled_dive(slot.dive(), typed.dive()) and is_respelled_name(slot.judge, typed.judge)
}

spec fn is_respelled_dive(dive: Dive, typed: Dive) -> Bool {
  is_respelled_name(dive.event, typed.event)
    and is_respelled_name(dive.competitor, typed.competitor)
    and dive.round == typed.round
}

spec fn is_respelled_name(name: Str, typed: Str) -> Bool {
  name == unicode.trim(typed) or names.key(name) == names.key(unicode.trim(typed))
}
