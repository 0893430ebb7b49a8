// The text that the scorekeeper reads.
import unicode
import ./meets { Event, Meet, Panel }
import ./names
import ./sheets { Sheet }

pub fn meet_table(meet: Meet) -> Text {
  meet.events.map((name, event) => event_table(name, event)).join("\n")
}

pub fn event_table(name: Str, event: Event) -> Text {
  rows = event.sheets.map((competitor, sheet) => row(competitor, sheet, event.panel))
  heading(name, event) + aligned(rows)
}

// The event's table with only this competitor's row, if they have one.
pub fn competitor_table(name: Str, event: Event, competitor: Str) -> Text {
  sheet = event.sheets.get(competitor) else return heading(name, event)
  heading(name, event) + aligned([row(competitor, sheet, event.panel)])
}

fn heading(name: Str, event: Event) -> Text {
  panel = event.panel.map(judges => "; panel {judges.join(", ")}") else ""
  "{name} (drops {event.trim.lowest} lowest, {event.trim.highest} highest{panel})\n"
}

fn aligned(rows: [List<Text>]) -> Text { unicode.format_table(rows, [:left, :right]) }

fn row(competitor: Str, sheet: Sheet, panel: Panel?) -> List<Text> {
  average = sheet.average.map(mean => mean.text()) else "no average yet"
  var cells: List<Text> = [competitor, average]
  for position, mark in sheet.marks {
    cell = "{mark.judge}={mark.score}"
    cells.push(if sheet.is_dropped(position) { "({cell})" } else { cell })
  }

  if panel is some(judges) {
    for judge in awaited(judges, sheet) { cells.push("{judge}=?") }
  }

  cells
}

// The panel's judges whose marks aren't in, in its order.
fn awaited(panel: Panel, sheet: Sheet) -> List<Text> {
  marked = sheet.marks.map(mark => mark.judge)
  panel.filter(judge => not names.is_among(judge, marked))
}
