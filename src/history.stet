// What a log means, for the store's claims. None of this runs.
part of store

// Unlike a list in the code, this has no limit on its size.
spec data History { entries: List<Entry> }

// The lines hold some entries, whose changes make this meet when they're followed in order.
spec fn records(lines: [u8], meet: Meet) -> Bool {
  any history: History {
    is_log_of(lines, history.entries) and makes(history.entries, meet)
  }
}

spec fn makes(entries: [Entry], meet: Meet) -> Bool {
  meet_after(entries) is some(made) and identical(made, meet)
}

proof fn history_is_recorded(lines: [u8], history: History, meet: Meet) {
  require is_log_of(lines, history.entries), makes(history.entries, meet)
  claim records(lines, meet)
}

// There's one whole line for each entry, and nothing else.
spec fn is_log_of(lines: [u8], entries: [Entry]) -> Bool {
  parts = lines.parts('\n')
  parts.size == entries.size + 1
    and parts[entries.size].is_empty()
    and every at, entry in entries { is_line_of(parts[at], entry) }
}

spec fn is_line_of(line: [u8], entry: Entry) -> Bool {
  opaque
  is_utf8(json.unmarked(line)) and json.means_as_saved(json.unmarked(line), entry)
}

// This is none if an entry's change is refused, or its averages are wrong.
spec fn meet_after(entries: [Entry]) -> Meet? {
  last = entries.last() else return Meet()
  followed(try meet_after(entries[..entries.size - 1]), last)
}

fn followed(take meet: Meet, entry: Entry) -> Meet? {
  follow(edit meet, entry) catch _ { return none }
  meet
}

// Each mark, difficulty, trim, panel and number of rounds is what the last change to name it made
// it, so none is lost or invented. A rename names those of both its competitors.
pub proof fn last_change_stands(entries: [Entry]) {
  claim if meet_after(entries) is some(meet) {
    (every slot: Slot { meet.score_at(slot) == latest_score(entries, slot) })
      and (every dive: Dive { meet.difficulty_of(dive) == latest_difficulty(entries, dive) })
      and (every event: Text { meet.events.get(event)?.trim == latest_trim(entries, event) })
      and (every event: Text { meet.panel_of(event) == latest_panel(entries, event) })
      and every event: Text {
        (meet.rounds_in(event) else 1) == latest_rounds(entries, event)
      }
  }

  if not entries.is_empty() { last_change_stands(entries[..entries.size - 1]) }
}

spec fn latest_score(entries: [Entry], slot: Slot) -> Score? {
  last = try entries.last()
  match last.change {
    :record(named, score) | :correct(named, score) if named == slot => score
    :withdraw(named) if named == slot => none
    :rename(event, from, to) if event == slot.event and from != to => {
      earlier = entries[..entries.size - 1]
      if slot.competitor == from { return none }
      has_judge = any judge: Text {
        names.are_one_name(judge, slot.judge, last.matching)
          and latest_score(earlier, Slot { ..slot, judge }) is not none
      }

      latest_score(
        earlier,
        if slot.competitor != to or has_judge { slot } else { Slot { ..slot, competitor: from } },
      )
    }
    else => latest_score(entries[..entries.size - 1], slot)
  }
}

spec fn latest_difficulty(entries: [Entry], dive: Dive) -> Difficulty? {
  match (try entries.last()).change {
    :difficulty(named, difficulty) if named == dive => difficulty
    :rename(event, from, to) if event == dive.event and from != to => {
      earlier = entries[..entries.size - 1]
      if dive.competitor == from { return none }
      if dive.competitor != to { return latest_difficulty(earlier, dive) }
      latest_difficulty(earlier, dive)
        else latest_difficulty(earlier, Dive { ..dive, competitor: from })
    }
    else => latest_difficulty(entries[..entries.size - 1], dive)
  }
}

spec fn latest_trim(entries: [Entry], event: Text) -> Trim? {
  match (try entries.last()).change {
    :trim(named, trim) if named == event => trim
    else => latest_trim(entries[..entries.size - 1], event)
  }
}

spec fn latest_panel(entries: [Entry], event: Text) -> Panel? {
  match (try entries.last()).change {
    :panel(named, panel) if named == event => panel
    else => latest_panel(entries[..entries.size - 1], event)
  }
}

spec fn latest_rounds(entries: [Entry], event: Text) -> RoundCount {
  last = entries.last() else return 1
  match last.change {
    :rounds(named, count) if named == event => count
    else => latest_rounds(entries[..entries.size - 1], event)
  }
}

proof fn start_is_valid(entries: [Entry], start: [Entry]) {
  claim if start.is_prefix_of(entries) and meet_after(entries) is not none {
    meet_after(start) is not none
  }

  if start.size < entries.size { start_is_valid(entries[..entries.size - 1], start) }
}

spec fn leads_to(before: Meet, entry: Entry, after: Meet) -> Bool {
  followed(before, entry) is some(made) and identical(made, after)
}

proof fn one_more_line(lines: [u8], before: Meet, line: [u8], entry: Entry, after: Meet) {
  require records(lines, before), leads_to(before, entry, after)
  require json.spells(line, entry), not line.has('\n')
  claim records(lines + line + ['\n'], after)

  prove every history: History {
    if is_log_of(lines, history.entries) and makes(history.entries, before) {
      records(lines + line + ['\n'], after)
    }
  } by {
    log_grows(lines, history.entries, line, entry)

    // The longer log's history is the earlier one with this entry added.
    history_is_recorded(
      lines + line + ['\n'],
      History { entries: history.entries + [entry] },
      after,
    )
  }
}

proof fn log_grows(lines: [u8], entries: [Entry], line: [u8], entry: Entry) {
  require is_log_of(lines, entries), json.spells(line, entry), not line.has('\n')
  claim is_log_of(lines + line + ['\n'], entries + [entry])

  prove is_line_of(line, entry)

  parts_grow(lines, line)
}

proof fn parts_grow(lines: [u8], line: [u8]) {
  require lines.parts('\n').last() is some(end) and end.is_empty(), not line.has('\n')
  claim (lines + line + ['\n']).parts('\n')
    == lines.parts('\n')[..lines.parts('\n').size - 1] + [line, []]

  if lines.cut('\n') is (first, some(rest)) {
    parts_grow(rest, line)
    parts_join(first, '\n', rest + line + ['\n'])
  }
}

// A new meet has no two names that match, and `commit` keeps it so.
pub proof fn names_start_distinct(meet: Meet) {
  claim if records([], meet) { has_distinct_names(meet) }
}
