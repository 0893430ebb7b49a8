const one_each = Trim { lowest: 1, highest: 1 }

// The judges are named a, b, c and so on.
fn sheet_of(trim: Trim, scores: [Score]) -> Sheet {
  var sheet = Sheet(trim)
  for at, score in scores { sheet = sheet.with_score("{Char(u8('a' + at))}", score) }
  sheet
}

fn Sheet.dropped_judges(self) -> List<Text> {
  var judges = List<Text>()
  for position, mark in @marks {
    if @is_dropped(position) { judges.push(mark.judge) }
  }

  judges
}

test "the highest and lowest marks don't count" {
  sheet = sheet_of(one_each, [7, 9.5, 2, 8])
  expect sheet.average == 7.5 and sheet.dropped_judges() == ["c", "b"]
}

test "the two ends can lose different numbers of marks" {
  sheet = sheet_of(Trim { lowest: 2, highest: 0 }, [7, 9.5, 2, 8])
  expect sheet.average == 8.75 and sheet.dropped_judges() == ["c", "a"]
}

test "too few marks give no average, and none is dropped" {
  sheet = sheet_of(one_each, [7, 8])
  expect sheet.average is none and sheet.dropped_judges().is_empty()
  expect sheet_of(Trim { lowest: 0, highest: 0 }, []).average is none
  expect sheet_of(Trim { lowest: Int.max_value(), highest: Int.max_value() }, [7]).average is none
}

test "a correction lets a dropped mark count again" {
  sheet = sheet_of(one_each, [6, 7, 8, 9]).with_score("b", some(10))
  expect sheet.average == 8.5 and sheet.dropped_judges() == ["a", "b"]
}

test "tied marks are ranked by judge, whatever order they came in" {
  var sheet = Sheet(one_each)
  for judge in each(["a", "b", "c"], ["c", "a", "b"], ["b", "c", "a"]) {
    sheet = sheet.with_score(judge, some(7))
  }

  expect sheet.average == 7 and sheet.dropped_judges() == ["a", "c"]
}

test "the average is rounded to the nearest hundredth, and halves up" {
  untrimmed = Trim { lowest: 0, highest: 0 }
  expect sheet_of(untrimmed, [7, 7, 8]).average == 7.33
  expect sheet_of(untrimmed, [7, 8, 8]).average == 7.67
  expect sheet_of(untrimmed, [7, 7, 7, 7.5]).average == 7.13
}

test "the largest marks don't overflow" {
  largest = Score.units(Int.max_value())
  expect sheet_of(one_each, [largest; 5]).average == largest
}
