// The text that the scorekeeper reads.
import unicode
import ./meets { Dive, Event, Meet, Panel, RoundNumber }
import ./points { Points }
import ./sheets { Sheet }
import ./standings { Standing }

pub fn meet_table(meet: Meet) -> Text {
  meet.events.map((name, event) => event_table(name, event)).join("\n")
}

pub fn event_table(name: Str, event: Event) -> Text {
  List.filled_by(event.round_count, at => round_table(name, event, at + 1)).join("\n")
}

fn round_table(name: Str, event: Event, round: RoundNumber) -> Text {
  shows_points = has_any_difficulty(event)
  var rows = List<List<Text>>()
  for key, sheet in event.sheets {
    if key.round == round {
      rows.push(row(key.competitor, sheet, event.panel, shows_points))
    }
  }

  heading(name, event, round) + aligned(rows)
}

// The round's table with only this dive's row, if it has one.
pub fn dive_table(dive: Dive, event: Event) -> Text {
  top = heading(dive.event, event, dive.round)
  sheet = event.sheet_at(dive.round, dive.competitor) else return top
  top + aligned([row(dive.competitor, sheet, event.panel, has_any_difficulty(event))])
}

fn has_any_difficulty(event: Event) -> Bool {
  event.sheets.any((_, sheet) => sheet.difficulty is not none)
}

fn heading(name: Str, event: Event, round: RoundNumber) -> Text {
  which = if event.round_count > 1 { ", round {round} of {event.round_count}" } else { "" }
  panel = event.panel.map(judges => "; panel {judges.join(", ")}") else ""
  "{name}{which} (drops {event.trim.lowest} lowest, {event.trim.highest} highest{panel})\n"
}

fn aligned(rows: [List<Text>]) -> Text { unicode.format_table(rows, [:left, :right]) }

fn row(competitor: Str, sheet: Sheet, panel: Panel?, shows_points: Bool) -> List<Text> {
  average = sheet.average.map(mean => mean.text()) else "no average yet"
  var cells: List<Text> = [competitor, average]
  if shows_points { cells.push(difficulty_cell(sheet, panel)) }
  for position, mark in sheet.marks {
    cell = "{mark.judge}={mark.score}"
    cells.push(if sheet.is_dropped(position) { "({cell})" } else { cell })
  }

  for judge in points.awaited(sheet, panel) { cells.push("{judge}=?") }
  cells
}

fn difficulty_cell(sheet: Sheet, panel: Panel?) -> Text {
  difficulty = sheet.difficulty else return "no DD"
  "DD {difficulty}: {points_cell(points.of_dive(sheet, panel))}"
}

fn points_cell(earned: Points?) -> Text { points.text(earned else return "?") }

pub fn standings_table(name: Str, event: Event) -> Text {
  rows = standings.of_event(event).map(standing => standing_row(standing))
  var alignments: List<unicode.Align> = [:right, :left, :right]
  alignments.grow_by(event.round_count, :right)
  "{name} standings\n" + unicode.format_table(rows, alignments)
}

fn standing_row(standing: Standing) -> List<Text> {
  tally = standing.tally
  start: List<Text> = ["{standing.place}", tally.competitor, points.text(tally.total)]
  start + tally.by_round.map(earned => points_cell(earned))
}
