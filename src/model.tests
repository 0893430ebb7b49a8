// A slow and obvious meet, written from the spec. It shares no code with the program.

// There are few of each, so that steps often meet and marks often tie.
type Small = Int where 0 <= it <= 2
type HalfPoints = Int where 12 <= it <= 17
type Judge = Int where 0 <= it <= 4
pub data Row { event: Bool, competitor: Bool }

pub type Step =
  | trim(event: Bool, lowest: Small, highest: Small)
  | record(row: Row, judge: Judge, half_points: HalfPoints)
  | correct(row: Row, judge: Judge, half_points: HalfPoints)
  | withdraw(row: Row, judge: Judge)

pub fn Step.arguments(self) -> Text {
  match self {
    :trim(event, lowest, highest) => "trim e{event} --lowest {lowest} --highest {highest}"
    :record(row, judge, halves) => "record {row.words()} j{judge} {points(halves * 50)}"
    :correct(row, judge, halves) => "correct {row.words()} j{judge} {points(halves * 50)}"
    :withdraw(row, judge) => "withdraw {row.words()} j{judge}"
  }
}

fn Row.words(self) -> Text { "e{@event} c{@competitor}" }
fn points(hundredths: Int) -> Text { "{hundredths / 100}.{(hundredths % 100).zero_pad(2)}" }

// `rows` gives each judge's mark in hundredths.
pub data Model { trims: Map<Bool, (Int, Int)> = Map(), rows: Map<Row, Map<Int, Int>> = Map() }

// Returns false if the step is refused.
pub fn Model.follow(edit self, step: Step) -> Bool {
  match step {
    :trim(event, lowest, highest) => @trims[event] = (lowest, highest)
    :record(row, judge, halves) => {
      if not @trims.has(row.event) { return false }
      return @rows.get_or_insert(row, Map()).get_or_insert(judge, halves * 50) == halves * 50
    }
    :correct(row, judge, halves) => {
      if not @has_mark(row, judge) { return false }
      @rows[row][judge] = halves * 50
    }
    :withdraw(row, judge) => {
      if not @has_mark(row, judge) { return false }
      _ = @rows[row].swap_remove(judge)
      @rows.retain((_, marks) => not marks.is_empty())
    }
  }

  true
}

fn Model.has_mark(self, row: Row, judge: Int) -> Bool {
  @rows.get(row) is some(marks) and marks.has(judge)
}

// What `show` prints, apart from its spacing.
pub fn Model.shown(self) -> Text {
  var text = ""
  for event, (lowest, highest) in @trims {
    text += "e{event} (drops {lowest} lowest, {highest} highest)\n"
    for row, marks in @rows {
      if row.event == event {
        text += "c{row.competitor} {shown_marks(marks, lowest, highest)}\n"
      }
    }
  }

  text
}

fn shown_marks(marks: Map<Int, Int>, lowest: Int, highest: Int) -> Text {
  has_average = marks.size > lowest + highest
  var cells: List<Text> = List.filled(marks.size, ""), counted = List<Int>()
  for judge, mark in marks {
    below = marks.count((other, theirs) => theirs < mark or (theirs == mark and other < judge))
    above = marks.size - 1 - below
    if has_average and (below < lowest or above < highest) {
      cells[below] = "(j{judge}={points(mark)})"
    } else {
      cells[below] = "j{judge}={points(mark)}"
      counted.push(mark)
    }
  }

  if not has_average { return "no average yet {cells.join(" ")}" }
  mean = (F64(counted.sum()) / F64(counted.size)).round().to_int() else panic("it's a small number")
  "{points(mean)} {cells.join(" ")}"
}
