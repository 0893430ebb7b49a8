// The storage engine: a meet that's kept in a journal.
//
// Each line of the journal holds one change together with the averages that it led to, so the two
// are saved together or not at all.
part history, twins

import io
import json { Json }
import ./distinct_names { adds_no_second_spelling, has_distinct_names, repeats_a_judge }
import ./journal { JournalError }
import ./meets { Change, Dive, Event, Meet, Panel, Refusal, RoundCount, RoundNumber, Slot }
import ./names { Matching }
import ./sheets { Difficulty, Score, Trim }
import ./spellings

// Only a rename uses `matching`, and earlier versions' renames, which don't give it, were narrow.
// twins.stet says more.
data Entry { change: Change, averages: List<Average>, matching: Matching = :narrow }

Entry is Json {
  is_saved = true
  omits_defaults = true
}

// A dive's average in the event that was changed. It's none if the dive has too few marks.
data Average { competitor: Text, average: Score?, round: RoundNumber = 1 }

Average is Json {
  writes_null = true
  omits_defaults = true
}

spec fn Average.dive(self, event: Text) -> Dive {
  Dive { event, competitor: @competitor, round: @round }
}

// A committed line that this program wouldn't have written.
pub data InvalidEntry { line_number: Int, reason: InvalidReason }

pub table InvalidReason | message: Str {
  unreadable            | "it can't be understood"
  refused               | "its change doesn't fit the ones before it"
  wrong_averages        | "its averages don't match the marks"
}

pub fn load(folder: Path) -> Meet {
  claim never uses files except [files.read]
  claim if succeeds {
    last journal.read(folder) returned lines and records(lines, result)
  }

  lines = journal.read(folder)
  if lines.is_empty() { fail JournalError.no_journal }  // Its first change was never committed.
  replay(lines)
}

// A change as it was saved, with its names spelled the meet's way, and the meet with it made.
pub data Saved { change: Change, meet: Meet }

// The change is durable when this returns. If its round was only assumed, its event has to have no
// other. That's checked here, under the lock, since another command may be adding rounds.
pub fn commit(folder: Path, requested: Change, is_round_assumed: Bool = false) -> Saved {
  claim if succeeds { journal.Writer.append returned _ }
  claim if succeeds { spellings.is_respelling(result.change, requested) }
  claim if succeeds
      and is_round_assumed
      and requested is not :trim(_, _) | :panel(_, _) | :rounds(_, _) | :rename(_, _, _) {
    result.meet.rounds_in(result.change.event_name()) == 1
  }

  claim if succeeds and not repeats_a_judge(requested) {
    last replay returned loaded
      and (not has_distinct_names(loaded) or has_distinct_names(result.meet))
  }

  // The meet that's returned is the one that the log held, with just this change made. It's also
  // the one that the log holds with its new line.
  claim if succeeds {
    any journal.open(from) returned opened {
      from == folder
        and last replay returned loaded
        and records(opened.1, loaded)
        and leads_to(loaded, entry_for(result.meet, result.change), result.meet)
        and last journal.Writer.append(_, line) returned _
        and records(opened.1 + line.bytes + ['\n'], result.meet)
    }
  }

  // A change that's refused touches no file.
  claim never uses files except [
    files.read,
    io.lock,
    io.sync,
    journal.create,
    journal.Writer.append,
  ]
  claim if fails Refusal(_) { journal.create never called }
  claim if journal.Writer.append called { succeeds or fails io.Error(_) }
  claim if requested is not :trim(_, _) { journal.create never called }

  claim journal.open.calls.size <= 1
  claim journal.Writer.append.calls.size <= 1
  claim before journal.Writer.append(_, line) {
    last spellings.respell(change: typed) returned respelled
      and typed == requested
      and last apply_and_encode(change: applied) returned encoded
      and applied == respelled
      and line == encoded
  }

  can_start_meet = requested is :trim(_, _)
  if can_start_meet { journal.create(folder) }
  (writer, lines) = journal.open(folder)
  if lines.is_empty() and not can_start_meet { fail JournalError.no_journal }

  var meet = replay(lines)
  change = spellings.respell(meet, requested)
  if is_round_assumed and change.dive() is some(dive) { check_one_round(meet, dive.event) }
  check_twin_is_spared(lines, requested, change)

  spec earlier = meet
  new_line = apply_and_encode(edit meet, change)
  writer.append(new_line)
  proof one_more_line(lines, earlier, new_line.bytes, entry_for(meet, change), meet)
  Saved { change, meet }
}

fn check_one_round(meet: Meet, name: Str) {
  if meet.events.get(name) is some(event) and event.round_count > 1 {
    fail Refusal.round_needed(name, event.round_count)
  }
}

// Makes the change in memory, and returns the line that saves it.
fn apply_and_encode(edit meet: Meet, change: Change) -> Text {
  claim if succeeds and has_distinct_names(old meet) and adds_no_second_spelling(old meet, change) {
    has_distinct_names(meet)
  }

  claim if succeeds { json.spells(result, entry_for(meet, change)) }

  claim if succeeds { leads_to(old meet, entry_for(meet, change), meet) }

  // No average moves without being saved in this line.
  claim if succeeds {
    every dive: Dive {
      if meet.sheet_of(dive)?.average != (old meet).sheet_of(dive)?.average {
        averages_after(meet, change).any(stored => stored.dive(change.event_name()) == dive)
      }
    }
  }

  meet.apply(change, matching_for(meet, change))
  json.encode(entry_for(meet, change))
}

// Rebuilds the meet, and checks every stored average against the marks that it was stored with.
fn replay(lines: [u8]) -> Meet {
  claim if succeeds { records(lines, result) }
  claim every made: Meet {
    if records(lines, made) { succeeds and identical(result, made) }
  }

  var meet = Meet(), line_number = 0, rest = lines
  spec var done = List<Entry>()
  spec parts = lines.parts('\n')
  while not rest.is_empty() {
    invariant done.size < parts.size and rest.parts('\n') == parts[done.size..]
    invariant every at, entry in done { is_line_of(parts[at], entry) }
    invariant makes(done, meet)
    invariant every history: History {
      if is_log_of(lines, history.entries) { done.is_prefix_of(history.entries) }
    }

    line_number += 1
    (line, some(after)) = rest.cut('\n') else fail InvalidEntry { line_number, reason: :unreadable }
    rest = after
    prove line == parts[done.size]

    entry = decode(line) else fail InvalidEntry { line_number, reason: :unreadable }
    spec earlier = done
    spec done = done + [entry]
    prove done[..done.size - 1] == earlier
    prove every history: History {
      if is_log_of(lines, history.entries) { done.is_prefix_of(history.entries) }
    }

    prove every history: History {
      if done.is_prefix_of(history.entries) and meet_after(history.entries) is not none {
        meet_after(done) is not none
      }
    } by {
      start_is_valid(history.entries, done)
    }

    follow(edit meet, entry) catch InvalidReason(reason) {
      fail InvalidEntry { line_number, reason }
    }
  }

  proof history_is_recorded(lines, History { entries: done }, meet)
  meet
}

fn decode(line: [u8]) -> Entry? {
  claim if result is some(entry) { is_line_of(line, entry) }
  claim every entry: Entry {
    if is_line_of(line, entry) { result == entry }
  }

  json.decode_saved<Entry>(line) catch _ { return none }
}

fn follow(edit meet: Meet, entry: Entry) {
  meet.apply(entry.change, entry.matching) catch _ { fail InvalidReason.refused }
  if entry.averages != averages_after(meet, entry.change) { fail InvalidReason.wrong_averages }
}

fn entry_for(meet: Meet, change: Change) -> Entry {
  Entry { change, averages: averages_after(meet, change), matching: matching_for(meet, change) }
}

// Returns each average that the change may have moved, from a meet in which it has been made.
fn averages_after(meet: Meet, change: Change) -> List<Average> {
  claim result.all_distinct(stored => (stored.round, stored.competitor))
  claim every dive: Dive {
    result.any(stored => stored.dive(change.event_name()) == dive) == match change {
      :trim(event, _) => dive.event == event and meet.sheet_of(dive) is not none
      :record(slot, _) | :correct(slot, _) | :withdraw(slot) => dive == slot.dive()
      :rename(event, from, to) => dive.event == event
        and (dive.competitor == from or dive.competitor == to)
        and dive.round <= meet.events[event].round_count
      :panel(_, _) | :rounds(_, _) | :difficulty(_, _) => false
    }
  }

  claim every stored in result {
    match meet.sheet_of(stored.dive(change.event_name())) {
      some(sheet) => sheets.is_trimmed_average(
        stored.average,
        sheet.marks,
        meet.events[change.event_name()].trim,
      )
      none => stored.average is none
    }
  }

  match change {
    :trim(event, _) => meet.events[event].sheets.map((key, sheet) => Average {
      competitor: key.competitor,
      average: sheet.average,
      round: key.round,
    })
    :record(slot, _) | :correct(slot, _) | :withdraw(slot) => {
      average = meet.events[slot.event].sheet_at(slot.round, slot.competitor)?.average
      [Average { competitor: slot.competitor, average, round: slot.round }]
    }
    :rename(name, from, to) => {
      event = meet.events[name]
      if from == to {
        averages_of(event, to)
      } else {
        averages_of(event, from) + averages_of(event, to)
      }
    }
    :panel(_, _) | :rounds(_, _) | :difficulty(_, _) => []
  }
}

// Returns an average for each of the event's rounds, whether or not the competitor has a dive in
// it.
fn averages_of(event: Event, competitor: Str) -> List<Average> {
  claim every dive: Dive {
    result.any(stored => stored.dive(dive.event) == dive)
      == (dive.competitor == competitor and dive.round <= event.round_count)
  }

  List.filled_by(event.round_count, at => Average {
    competitor,
    average: event.sheet_at(at + 1, competitor)?.average,
    round: at + 1,
  })
}
