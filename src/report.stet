// The text that the scorekeeper reads.
import unicode
import ./meets { Event, Meet }
import ./sheets { Sheet }

pub fn meet_table(meet: Meet) -> Text {
  meet.events.map((name, event) => event_table(name, event)).join("\n")
}

pub fn event_table(name: Str, event: Event) -> Text {
  heading(name, event) + aligned(event.sheets.map((competitor, sheet) => row(competitor, sheet)))
}

// The event's table with only this competitor's row, if they have one.
pub fn competitor_table(name: Str, event: Event, competitor: Str) -> Text {
  sheet = event.sheets.get(competitor) else return heading(name, event)
  heading(name, event) + aligned([row(competitor, sheet)])
}

fn heading(name: Str, event: Event) -> Text {
  panel = event.panel.map(judges => "; panel {judges.join(", ")}") else ""
  "{name} (drops {event.trim.lowest} lowest, {event.trim.highest} highest{panel})\n"
}

fn aligned(rows: [List<Text>]) -> Text { unicode.format_table(rows, [:left, :right]) }

fn row(competitor: Str, sheet: Sheet) -> List<Text> {
  average = sheet.average.map(mean => mean.text()) else "no average yet"
  var cells: List<Text> = [competitor, average]
  for position, mark in sheet.marks {
    cell = "{mark.judge}={mark.score}"
    cells.push(if sheet.is_dropped(position) { "({cell})" } else { cell })
  }

  cells
}
