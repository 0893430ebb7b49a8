// The command that drives the storage engine in store.stet.
import cli
import io
import system
import ./arguments { Judges, Name, SavedName, TypedDifficulty, TypedName, TypedRound, TypedScore }
import ./distinct_names { repeats_a_judge }
import ./journal { JournalError }
import ./meets { Change, Dive, Refusal, RoundCount, RoundNumber, Slot }
import ./refusals
import ./report
import ./sheets { Count, Trim }
import ./spellings
import ./store

// Only the journal writes files, and only `commit` gives it lines.
claim never uses files except [files.read, journal.create, journal.open, journal.Writer.append]
claim never uses journal.Writer.append except [store.commit]

// Keeps judges' marks and each competitor's trimmed average in the folder MEET.
data Options { meet: cli.File, command: Command }

Options is cli.Cli { meet as "MEET", command as "COMMAND" }

type Command =
  | trim(event: Name, TrimOptions)      // open an event, or change how many marks it drops
  | panel(event: Name, judge: Judges)   // list the only judges who may mark an event
  | rounds(event: Name, n: RoundCount)  // set how many rounds an event has
  // enter a judge's mark
  | record(event: Name, competitor: Name, judge: Name, mark: TypedScore, DiveOptions)
  // replace a mark
  | correct(event: Name, competitor: Name, judge: Name, mark: TypedScore, DiveOptions)
  // remove a mark
  | withdraw(event: SavedName, competitor: SavedName, judge: SavedName, DiveOptions)
  // set a dive's degree of difficulty, or remove it with `none`
  | difficulty(event: Name, competitor: Name, dd: TypedDifficulty, DiveOptions)
  // rename a competitor, or join them to another
  | rename(event: SavedName, old: SavedName, new: Name)
  | show(event: Name?)      // print the averages, with dropped marks in parentheses
  | standings(event: Name)  // print each competitor's place, total and points

data TrimOptions {
  lowest: Count,   // drop the N lowest marks
  highest: Count,  // drop the N highest marks
}

data DiveOptions {
  round: TypedRound?,  // the dive's round, which is needed if the event has several
}

DiveOptions is cli.Cli { round as "--round R" }

const exit_refused: u8 = 1
const exit_storage_failed: u8 = 3
const exit_output_lost: u8 = 4

fn main() -> u8 {
  // Nothing is acknowledged until it has been done.
  claim before io.write_stdout(_) { run returned _ }
  claim never uses Stdout except [io.write_stdout, cli.read, cli.report]
  claim before run(folder, command) {
    last cli.read<Options> returned options
      and folder == options.meet.path()
      and command == options.command
  }

  options = cli.read<Options>("scores") catch e { return cli.report(with_mark_limit(e)) }
  meet = options.meet.text()
  output = run(options.meet.path(), options.command) catch e {
    return match e {
      Refusal(refusal) =>
        complain(exit_refused, refusals.explain(refusal, options.command.typed_round()))
      JournalError(:no_journal) =>
        complain(exit_refused, "there's no meet in {meet}; `trim` starts one")
      JournalError(damage) => complain(exit_storage_failed, "{meet} is damaged: {damage.message}")
      store.InvalidEntry(entry) => complain(
        exit_storage_failed,
        "{meet} is damaged at change {entry.line_number}: {entry.reason.message}",
      )
      io.Error(error) => complain(exit_storage_failed, "{error}")
    }
  }

  io.write_stdout(output) catch e {
    return complain(exit_output_lost, "the command succeeded, but its output was lost: {e}")
  }

  0
}

// Returns what to print.
fn run(folder: Path, command: Command) -> Text {
  claim if succeeds and command is not :show(_) | :standings(_) { save returned _ }
  claim if command is :show(_) | :standings(_) { save never called }
  claim save.calls.size <= 1
  claim before save(saved_in, change, _) { saved_in == folder and asks_for(command, change) }
  claim before save(_, change, _) { not repeats_a_judge(change) }
  claim before save(_, _, is_round_assumed) {
    if command is :record(_, _, _, _, options)
        | :correct(_, _, _, _, options)
        | :withdraw(_, _, _, options)
        | :difficulty(_, _, _, options) {
      is_round_assumed == (options.round is none)
    }
  }

  claim before save(_, change, _) {
    if change is :record(_, score) | :correct(_, score) { 0 <= score <= 10 }
  }

  claim before show(from, event) {
    from == folder and command is :show(typed) and event == typed
  }

  claim before show_standings(from, event) {
    from == folder and command is :standings(typed) and event == typed
  }

  round = command.typed_round() else 1
  change: Change = match command {
    :trim(event, options) =>
      :trim(event.text, Trim { lowest: options.lowest, highest: options.highest })
    :panel(event, judges) => :panel(event.text, judges.map(judge => judge.text))
    :rounds(event, count) => :rounds(event.text, count)
    :record(event, competitor, judge, mark, _) =>
      :record(slot_of(event, competitor, judge, round), mark)
    :correct(event, competitor, judge, mark, _) =>
      :correct(slot_of(event, competitor, judge, round), mark)
    :withdraw(event, competitor, judge, _) => :withdraw(slot_of(event, competitor, judge, round))
    :difficulty(event, competitor, typed, _) =>
      :difficulty(Dive { event: event.text, competitor: competitor.text, round }, typed.value)
    :rename(event, from, to) => :rename(event.text, from.text, to.text)
    :show(event) => return show(folder, event)
    :standings(event) => return show_standings(folder, event)
  }

  save(folder, change, is_round_assumed: command.typed_round() is none)
}

fn Command.typed_round(self) -> RoundNumber? {
  match self {
    :record(_, _, _, _, options) | :correct(_, _, _, _, options) | :withdraw(_, _, _, options) =>
      options.round?.number
    :difficulty(_, _, _, options) => options.round?.number
    :trim(_, _) | :panel(_, _) | :rounds(_, _) | :rename(_, _, _) | :show(_) | :standings(_) => none
  }
}

fn slot_of(event: TypedName, competitor: TypedName, judge: TypedName, round: RoundNumber) -> Slot {
  Slot { event: event.text, competitor: competitor.text, judge: judge.text, round }
}

fn save(folder: Path, requested: Change, is_round_assumed: Bool) -> Text {
  claim if succeeds {
    any store.commit(saved_in, committed, is_assumed) returned _ {
      saved_in == folder and committed == requested and is_assumed == is_round_assumed
    }
  }

  claim store.commit.calls.size <= 1

  store.Saved { change, meet } = store.commit(folder, requested, is_round_assumed)
  "saved\n" + match change {
    :trim(event, _) | :panel(event, _) | :rounds(event, _) | :rename(event, _, _) =>
      report.event_table(event, meet.events[event])
    :record(slot, _) | :correct(slot, _) | :withdraw(slot) =>
      report.dive_table(slot.dive(), meet.events[slot.event])
    :difficulty(dive, _) => report.dive_table(dive, meet.events[dive.event])
  }
}

fn show(folder: Path, only_event: Name?) -> Text {
  claim never uses files except [files.read]

  meet = store.load(folder)
  typed = only_event else return report.meet_table(meet)
  name = spellings.respell_event(meet, typed.text)
  report.event_table(name, meet.events.get(name) else fail Refusal.no_event(name))
}

fn show_standings(folder: Path, typed: Name) -> Text {
  claim never uses files except [files.read]
  claim before report.standings_table(name, event) {
    last store.load(folder) returned meet
      and name == spellings.respell_event(meet, typed.text)
      and meet.events.get(name) == event
  }

  meet = store.load(folder)
  name = spellings.respell_event(meet, typed.text)
  report.standings_table(name, meet.events.get(name) else fail Refusal.no_event(name))
}

// A mark such as 10.001 is refused before its range is checked, and the limit still has to be
// given.
fn with_mark_limit(take error: cli.Error) -> cli.Error {
  if "{error.name}" != "MARK" or error.reason is :unknown_command { return error }
  cli.invalid("scores", "MARK has to be a number from 0 to 10, with at most 2 decimal places")
}

fn complain(exit_code: u8, message: Str) -> u8 {
  io.report(exit_code, "scores: {system.unquoted_line(message)}")
}

// The change is the one that was typed.
spec fn asks_for(command: Command, change: Change) -> Bool {
  match change {
    :trim(name, trim) => command is :trim(event, options)
      and event.text == name
      and options.lowest == trim.lowest
      and options.highest == trim.highest
    :record(slot, score) => command is :record(event, competitor, judge, mark, options)
      and slot == slot_meant(event, competitor, judge, options)
      and score == mark
    :correct(slot, score) => command is :correct(event, competitor, judge, mark, options)
      and slot == slot_meant(event, competitor, judge, options)
      and score == mark
    :withdraw(slot) => command is :withdraw(event, competitor, judge, options)
      and slot == slot_meant(event, competitor, judge, options)
    :panel(name, panel) => command is :panel(event, judges)
      and event.text == name
      and judges.map(judge => judge.text) == panel
    :rounds(name, count) => command is :rounds(event, n) and event.text == name and n == count
    :difficulty(dive, difficulty) => command is :difficulty(event, competitor, typed, options)
      and dive
        == Dive { event: event.text, competitor: competitor.text, round: round_meant(options) }
      and difficulty == typed.value
    :rename(name, from, to) => command is :rename(event, old_name, new_name)
      and event.text == name
      and old_name.text == from
      and new_name.text == to
  }
}

spec fn slot_meant(
  event: TypedName,
  competitor: TypedName,
  judge: TypedName,
  options: DiveOptions,
) -> Slot {
  Slot {
    event: event.text,
    competitor: competitor.text,
    judge: judge.text,
    round: round_meant(options),
  }
}

spec fn round_meant(options: DiveOptions) -> RoundNumber { options.round?.number else 1 }
