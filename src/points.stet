// What a dive is worth. Points aren't saved but worked out when they're needed, so they can't be
// out of date.
import ./meets { Panel }
import ./names
import ./sheets { Difficulty, Mark, Sheet }

// In hundredths. An earlier version saved marks so large that their points don't fit a Decimal.
pub type Points = i128 where it >= 0

pub fn text(points: Points) -> Text { "{points / 100}.{Int(points % 100).zero_pad(2)}" }

pub fn of_dive(sheet: Sheet, panel: Panel?) -> Points? {
  claim are_earned(result, sheet, panel)

  difficulty = try sheet.difficulty
  if sheet.average is none or not awaited(sheet, panel).is_empty() { return none }
  product(sheet.marks[sheet.trim.lowest..sheet.marks.size - sheet.trim.highest], difficulty)
}

// The mean times 3 times the difficulty. The one division comes last, and rounds halves up.
fn product(marks: [Mark], difficulty: Difficulty) -> Points {
  require not marks.is_empty()
  claim is_product(result, marks, difficulty)

  var total: i128 = 0
  for mark in marks { total += mark.score.units }

  divisor = 10 * i128(marks.size)  // A difficulty's units are tenths.
  (2 * total * 3 * difficulty.units + divisor) / (2 * divisor)
}

// The panel's judges whose marks aren't in, in its order.
pub fn awaited(sheet: Sheet, panel: Panel?) -> List<Text> {
  claim result.is_empty() == has_every_mark(sheet, panel)

  judges = panel else return []
  marked = sheet.marks.map(mark => names.find_match(judges, mark.judge))
  judges.filter(judge => not marked.any(name => name == judge))
}

pub spec fn are_earned(points: Points?, sheet: Sheet, panel: Panel?) -> Bool {
  difficulty = sheet.difficulty else return points is none
  (lowest, highest) = (sheet.trim.lowest, sheet.trim.highest)
  if sheet.marks.size <= lowest + highest or not has_every_mark(sheet, panel) {
    return points is none
  }

  points is some(earned)
    and is_product(earned, sheet.marks[lowest..sheet.marks.size - highest], difficulty)
}

spec fn has_every_mark(sheet: Sheet, panel: Panel?) -> Bool {
  if panel is some(judges) {
    every judge in judges {
      any mark in sheet.marks { names.find_match(judges, mark.judge) == judge }
    }
  }
}

// `points` is within half a hundredth of the exact product, and is the higher one if two are.
spec fn is_product(points: Points, marks: [Mark], difficulty: Difficulty) -> Bool {
  excess = points * 10 * marks.size - marks.sum(mark => mark.score.units) * 3 * difficulty.units
  -5 * marks.size < excess <= 5 * marks.size
}
