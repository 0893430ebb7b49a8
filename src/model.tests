// A slow and obvious meet, written from the spec. It shares no code with the program.

// There are few of each, so that steps often meet and marks often tie.
type Small = Int where 0 <= it <= 2
type HalfPoints = Int where 12 <= it <= 21  // The last is over the limit.
pub type Judge = Int where 0 <= it <= 4
type Tenths = Int where 10 <= it <= 13
type Rounds = Int where 1 <= it <= 3

// A round of 0 stands for leaving out `--round`.
pub data Row { event: Bool, competitor: Bool, round: Small = 0 }

// The row as the model keeps it.
fn Row.dive(self) -> Row {
  if @round == 0 { Row { ..self, round: 1 } } else { self }
}

pub type Step =
  | trim(event: Bool, lowest: Small, highest: Small)
  | record(row: Row, judge: Judge, half_points: HalfPoints)
  | correct(row: Row, judge: Judge, half_points: HalfPoints)
  | withdraw(row: Row, judge: Judge)
  | panel(event: Bool, judges: Set<Judge>)
  | rounds(event: Bool, count: Rounds)
  | difficulty(row: Row, tenths: Tenths?)
  | rename(event: Bool, from: Bool, to: Bool)

// How each of a step's names is typed.
pub data Spellings {
  event: Spelling = :lower,
  competitor: Spelling = :lower,
  judge: Spelling = :lower,
  new_name: Spelling = :lower,
}

pub type Spelling =
  | lower
  | upper
  | spaced
  | separate_accent
  | invisible_end
  | doubled_space
  | pasted

// The name as it's saved, if this spelling comes first.
fn Spelling.kept(self, name: Str) -> Text {
  match self {
    :lower | :spaced | :pasted => "éıiί {name}"
    :upper => "ÉIİΙ {name.upper_ascii()}"
    :separate_accent => "e\u{301}ıi\u{307}ι\u{301} {name}"
    :invisible_end => "éıiί {name}\u{200b}"
    :doubled_space => "éıiί\u{a0} {name}"
  }
}

fn Spelling.typed(self, name: Str) -> Text {
  match self {
    :spaced => "' {@kept(name)}\u{a0}'"
    :pasted => "'\u{61c} éıiί\u{200e} {name} \u{200f}'"
    else => "'{@kept(name)}'"
  }
}

pub fn Step.arguments(self, spellings: Spellings) -> Text {
  match self {
    :trim(event, lowest, highest) =>
      "trim {spellings.event.typed("e{event}")} --lowest {lowest} --highest {highest}"
    :record(row, judge, halves) => "record {spellings.words(row, judge)} {points(halves * 50)}"
    :correct(row, judge, halves) => "correct {spellings.words(row, judge)} {points(halves * 50)}"
    :withdraw(row, judge) => "withdraw {spellings.words(row, judge)}"
    :panel(event, judges) => "panel {spellings.event.typed("e{event}")} "
      + judges.map(judge => spellings.judge.typed("j{judge}")).join(" ")
    :rounds(event, count) => "rounds {spellings.event.typed("e{event}")} {count}"
    :difficulty(row, tenths) =>
      "difficulty {spellings.dive_words(row)} {tenths.map(given => degree(given)) else "none"}"
    :rename(event, from, to) => "rename {spellings.dive_words(Row { event, competitor: from })} "
      + spellings.new_name.typed("c{to}")
  }
}

fn Spellings.words(self, row: Row, judge: Int) -> Text {
  "{@dive_words(row)} {@judge.typed("j{judge}")}"
}

fn Spellings.dive_words(self, row: Row) -> Text {
  names = "{@event.typed("e{row.event}")} {@competitor.typed("c{row.competitor}")}"
  if row.round == 0 { names } else { "{names} --round {row.round}" }
}

fn points(hundredths: Int) -> Text { "{hundredths / 100}.{(hundredths % 100).zero_pad(2)}" }

fn degree(tenths: Int) -> Text { "{tenths / 10}.{tenths % 10}" }

// Everything is found by its number, so the model never has to match names.
pub data Model { events: Map<Bool, ModelEvent> = Map(), rows: Map<Row, ModelRow> = Map() }
pub data ModelEvent { name: Text, lowest: Int, highest: Int, panel: Map<Int, Text>, rounds: Int }
pub data ModelRow { name: Text, marks: Map<Int, ModelMark> = Map(), tenths: Int? = none }
pub data ModelMark { judge: Text, hundredths: Int }

// What a refused step complains of.
pub data Complaint { message: Text, exit_code: u8 = 1 }

// Returns what the step prints, apart from its spacing.
pub fn Model.follow(edit self, step: Step, spellings: Spellings) -> Text {
  match step {
    :trim(event, lowest, highest) => {
      name = @events.get(event)?.name else spellings.event.kept("e{event}")
      panel = @events.get(event)?.panel else Map()
      rounds = @events.get(event)?.rounds else 1
      @events[event] = ModelEvent { name, lowest, highest, panel, rounds }
      "saved\n" + @shown_event(event)
    }
    :record(row, judge, halves) => {
      check_limit(halves)
      @check_round(row, spellings)
      @check_on_panel(row.event, judge, spellings)
      first_row = ModelRow { name: @competitor(row, spellings) }
      first_mark = ModelMark { judge: @new_judge(row, judge, spellings), hundredths: halves * 50 }
      _ = @rows.get_or_insert(row.dive(), first_row).marks.get_or_insert(judge, first_mark)

      mark = @rows[row.dive()].marks[judge]
      if mark.hundredths != halves * 50 {
        fail Complaint {
          message: "{mark.judge} already gave {first_row.name} {points(mark.hundredths)} "
            + "in {@occasion(row)}; `correct` changes it",
        }
      }

      @receipt(row)
    }
    :correct(row, judge, halves) => {
      check_limit(halves)
      @check_mark(row, judge, spellings)
      @rows[row.dive()].marks[judge].hundredths = halves * 50
      @receipt(row)
    }
    :withdraw(row, judge) => {
      @check_mark(row, judge, spellings)
      _ = @rows[row.dive()].marks.swap_remove(judge)
      @unlist_blank_rows()
      @receipt(row)
    }
    :panel(event, judges) => {
      @check_panel(event, judges, spellings)
      @events[event].panel =
        Map.of(judges.keys(), judge => (judge, spellings.judge.kept("j{judge}")))
      "saved\n" + @shown_event(event)
    }
    :rounds(event, count) => {
      @check_event(event, spellings)
      for row, found in @rows {
        if row.event != event or row.round <= count { continue }
        fail Complaint {
          message: "{@occasion(row)} can't be removed, since {found.name} has a dive in it",
        }
      }

      @events[event].rounds = count
      "saved\n" + @shown_event(event)
    }
    :difficulty(row, tenths) => {
      @check_round(row, spellings)
      name = @competitor(row, spellings)
      if tenths is none and @rows.get(row.dive())?.tenths is none {
        fail Complaint { message: "{name} has no difficulty in {@occasion(row)}" }
      }

      @rows.get_or_insert(row.dive(), ModelRow { name }).tenths = tenths
      @unlist_blank_rows()
      @receipt(row)
    }
    :rename(event, from, to) => {
      @check_rename(event, from, to, spellings)
      typed = Spellings { competitor: spellings.new_name }
      name = if from == to {
        typed.competitor.kept("c{to}")
      } else {
        @competitor(Row { event, competitor: to }, typed)
      }

      for row in @rows_of(event, from) { @move_row(row, Row { ..row, competitor: to }, name) }
      "saved\n" + @shown_event(event)
    }
  }
}

fn Model.rows_of(self, event: Bool, competitor: Bool) -> List<Row> {
  @rows.keys().filter(row => row.event == event and row.competitor == competitor)
}

fn Model.move_row(edit self, from: Row, to: Row, name: Text) {
  moved = ModelRow { ..@rows[from], name }
  if from == to or not @rows.has(to) {
    @rows =
      Map.of_pairs(@rows.map((row, found) => if row == from { (to, moved) } else { (row, found) }))
    return
  }

  for judge, mark in moved.marks { _ = @rows[to].marks.get_or_insert(judge, mark) }
  if @rows[to].tenths is none { @rows[to].tenths = moved.tenths }
  @rows.retain((row, _) => row != from)
}

fn Model.check_rename(self, event: Bool, from: Bool, to: Bool, spellings: Spellings) {
  @check_event(event, spellings)
  name = @competitor(Row { event, competitor: from }, spellings)
  rows = @rows_of(event, from)
  if rows.is_empty() {
    fail Complaint { message: "{name} has no dive in {@events[event].name}" }
  }

  for row in rows {
    other = @rows.get(Row { ..row, competitor: to }) else continue
    differing = @rows[row].marks.filter(
      (judge, mark) => other.marks.has(judge) and other.marks[judge].hundredths != mark.hundredths
    )
    lowest = differing.entry_list().min_by(each => (each.value.hundredths, each.value.judge[..]))
      else continue
    fail Complaint {
      message: "{lowest.value.judge} gave {name} {points(lowest.value.hundredths)} and {other.name} "
        + "{points(other.marks[lowest.key].hundredths)} in {@occasion(row)}; "
        + "`correct` or `withdraw` one of them first",
    }
  }
}

fn Model.unlist_blank_rows(edit self) {
  @rows.retain((_, kept) => not kept.marks.is_empty() or kept.tenths is not none)
}

// The name that they have in any round of the event, or else the one that was typed.
fn Model.competitor(self, row: Row, spellings: Spellings) -> Text {
  for other, found in @rows {
    if other.event == row.event and other.competitor == row.competitor { return found.name }
  }

  spellings.competitor.kept("c{row.competitor}")
}

fn Model.occasion(self, row: Row) -> Text {
  name = @events[row.event].name
  if row.round == 0 { name } else { "round {row.round} of {name}" }
}

// The judge's name, for a row that they haven't marked.
fn Model.new_judge(self, row: Row, judge: Int, spellings: Spellings) -> Text {
  @events[row.event].panel.get(judge) else spellings.judge.kept("j{judge}")
}

fn Model.check_on_panel(self, number: Bool, judge: Int, spellings: Spellings) {
  event = @events[number]
  if event.panel.is_empty() or event.panel.has(judge) { return }
  fail Complaint {
    message: "{spellings.judge.kept("j{judge}")} isn't on the panel for {event.name}, "
      + "which is {event.panel.values().join(", ")}",
  }
}

fn Model.check_panel(self, event: Bool, judges: Set<Judge>, spellings: Spellings) {
  if judges.is_empty() {
    fail Complaint { message: "JUDGE: needs at least one name (see --help)", exit_code: 2 }
  }

  @check_event(event, spellings)
  for row, found in @rows {
    if row.event != event { continue }
    var left_out = copy found.marks
    left_out.retain((judge, _) => not judges.keys().any(listed => listed == judge))
    if left_out.values().min_by(mark => (mark.hundredths, mark.judge[..])) is some(mark) {
      fail Complaint {
        message: "that panel leaves out {mark.judge}, who has marked {found.name} "
          + "in {if row.round == 1 { @events[event].name } else { @occasion(row) }}",
      }
    }
  }
}

fn check_limit(half_points: Int) {
  if half_points <= 20 { return }
  fail Complaint {
    message: "MARK has to be a number from 0 to 10, with at most 2 decimal places (see --help)",
    exit_code: 2,
  }
}

fn Model.check_event(self, event: Bool, spellings: Spellings) {
  if @events.has(event) { return }
  name = spellings.event.kept("e{event}")
  fail Complaint { message: "there's no event called {name}; `trim` opens one" }
}

fn Model.check_round(self, row: Row, spellings: Spellings) {
  @check_event(row.event, spellings)
  event = @events[row.event]
  if row.round == 0 and event.rounds > 1 {
    fail Complaint { message: "{event.name} has {event.rounds} rounds; `--round` says which one" }
  }

  // No step names a round past the second.
  if row.round > event.rounds { fail Complaint { message: "{event.name} has only 1 round" } }
}

fn Model.check_mark(self, row: Row, judge: Int, spellings: Spellings) {
  @check_round(row, spellings)
  if @rows.get(row.dive()) is some(found) and found.marks.has(judge) { return }
  judge_name = @new_judge(row, judge, spellings)
  fail Complaint {
    message: "{judge_name} hasn't marked {@competitor(row, spellings)} in {@occasion(row)}",
  }
}

fn Model.receipt(self, row: Row) -> Text {
  "saved\n" + @heading(row.event, row.dive().round) + @shown_row(row.dive())
}

// What `show` prints, apart from its spacing.
pub fn Model.shown(self) -> Text { @events.keys().map(event => @shown_event(event)).join("\n") }

fn Model.shown_event(self, event: Bool) -> Text {
  var tables = List<Text>()
  for round in 1..=@events[event].rounds {
    rows = @rows.keys().filter(row => row.event == event and row.round == round)
    tables.push(@heading(event, round) + rows.map(row => @shown_row(row)).join(""))
  }

  tables.join("\n")
}

fn Model.heading(self, number: Bool, round: Int) -> Text {
  event = @events[number]
  title = if event.rounds == 1 {
    event.name
  } else {
    "{event.name}, round {round} of {event.rounds}"
  }

  start = "{title} (drops {event.lowest} lowest, {event.highest} highest"
  if event.panel.is_empty() { return start + ")\n" }
  start + "; panel {event.panel.values().join(", ")})\n"
}

fn Model.shown_row(self, row: Row) -> Text {
  found = @rows.get(row) else return ""
  event = @events[row.event]
  (average, marks) = shown_marks(found.marks.values(), event.lowest, event.highest)
  var cells: List<Text> = [found.name, average]
  if found.tenths is some(tenths) {
    cells.push("DD {degree(tenths)}: {shown_points(@earned(row))}")
  } else if @rows.any((other, kept) => other.event == row.event and kept.tenths is not none) {
    cells.push("no DD")
  }

  cells.append(marks)
  for judge, name in event.panel {
    if not found.marks.has(judge) { cells.push("{name}=?") }
  }

  cells.join(" ") + "\n"
}

// What `standings` prints for the first event, apart from its spacing.
pub fn Model.standings(self) -> Text {
  var lines = List<(Int, Text, Text)>()
  for competitor in [false, true] {
    dive =
      @rows.keys().first_where(row => not row.event and row.competitor == competitor) else continue
    place = if @total(not competitor) > @total(competitor) { 2 } else { 1 }
    cells = @points_by_round(competitor).map(earned => shown_points(earned)).join(" ")
    lines.push((place, @rows[dive].name, "{points(@total(competitor))} {cells}"))
  }

  "{@events[false].name} standings\n"
    + lines.sorted().map(((place, name, rest)) => "{place} {name} {rest}\n").join("")
}

fn Model.points_by_round(self, competitor: Bool) -> List<Int?> {
  // No step names a third round, so it's always empty.
  by_round: List<Int?> = [
    @earned(Row { event: false, competitor, round: 1 }),
    @earned(Row { event: false, competitor, round: 2 }),
    none,
  ]
  by_round[..@events[false].rounds]
}

fn Model.total(self, competitor: Bool) -> Int {
  @points_by_round(competitor).sum(earned => earned else 0)
}

fn shown_points(hundredths: Int?) -> Text { hundredths.map(given => points(given)) else "?" }

// The dive's points, in hundredths.
fn Model.earned(self, row: Row) -> Int? {
  (found, event) = (try @rows.get(row), @events[row.event])
  if event.panel.keys().any(judge => not found.marks.has(judge)) { return none }
  if found.marks.size <= event.lowest + event.highest { return none }

  rising = found.marks.values().map(mark => mark.hundredths).sorted()
  counted = rising[event.lowest..rising.size - event.highest]
  thousandths = counted.sum() * 3 * (try found.tenths) / counted.size
  thousandths / 10 + (if thousandths % 10 >= 5 { 1 } else { 0 })
}

// Returns the average's cell and the marks'.
fn shown_marks(marks: [ModelMark], lowest: Int, highest: Int) -> (Text, List<Text>) {
  has_average = marks.size > lowest + highest
  var cells: List<Text> = List.filled(marks.size, ""), counted = List<Int>()
  for mark in marks {
    below = marks.count(
      other => other.hundredths < mark.hundredths
        or (other.hundredths == mark.hundredths and other.judge < mark.judge)
    )
    above = marks.size - 1 - below
    if has_average and (below < lowest or above < highest) {
      cells[below] = "({mark.judge}={points(mark.hundredths)})"
    } else {
      cells[below] = "{mark.judge}={points(mark.hundredths)}"
      counted.push(mark.hundredths)
    }
  }

  if not has_average { return ("no average yet", cells) }
  mean = (F64(counted.sum()) / F64(counted.size)).round().to_int() else panic("it's a small number")
  (points(mean), cells)
}
