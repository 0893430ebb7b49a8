import ./sheets { Score, Trim }

const untrimmed = Trim { lowest: 0, highest: 0 }

// The judges are named j0, j1 and so on.
fn shown(
  scores: [Score],
  difficulty: Difficulty?,
  trim: Trim = untrimmed,
  panel: Panel? = none,
) -> Text {
  var sheet = Sheet(trim).with_difficulty(difficulty)
  for at, score in scores { sheet = sheet.with_score("j{at}", score) }
  of_dive(sheet, panel).map(points => text(points)) else "?"
}

test "points come from the exact mean, and are rounded once, halves up" {
  expect shown([7, 7.5, 7.5], 2.4) == "52.80"
  expect shown([6.25], 1.7) == "31.88"
  expect shown([0.01], 1.4) == "0.04" and shown([0.01], 1.5) == "0.05"
  expect shown([0], 1) == "0.00" and shown([10], 9.9) == "297.00"
}

test "dropped marks earn nothing" {
  expect shown([1, 7, 8, 10, 2], 2, Trim { lowest: 2, highest: 1 }) == "45.00"
}

test "points need a difficulty, an average and a mark from each judge on the panel" {
  expect shown([7], none) == "?" and shown([], 2) == "?"
  expect shown([7, 8], 2, Trim { lowest: 1, highest: 1 }) == "?"
  expect shown([7, 8], 2, panel: ["j0", "j1", "j2"]) == "?"
  expect shown([7, 8], 2, panel: ["J1", "J0"]) == "45.00"
}

test "the largest marks that an earlier version saved don't overflow" {
  expect shown([Score.units(Int.max_value()); 5], 9.9) == "2739341494945868414.68"
}
