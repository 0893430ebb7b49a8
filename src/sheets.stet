// One dive's marks, their trimmed average and its degree of difficulty.
import ./names { Matching }

pub type Score = Decimal(2) where it >= 0
pub data Mark { judge: Text, score: Score }

pub type Tenths = Decimal(1)
pub type Difficulty = Tenths where 1 <= it <= 9.9

// How many marks are dropped from each end.
pub data Trim { lowest: Count, highest: Count }
pub type Count = Int where it >= 0, "can't be negative"

// The marks are kept in rising order, so the dropped ones are at the two ends of the list.
pub type Sheet {
  pub readonly trim: Trim,
  pub readonly marks: List<Mark>,
  pub readonly average: Score?,
  pub readonly difficulty: Difficulty?,
}
  claim @marks.all_distinct(mark => mark.judge)
  claim is_rising(@marks)
  claim is_trimmed_average(@average, @marks, @trim)

spec fn is_rising(marks: [Mark]) -> Bool {
  every later in 0..marks.size {
    every earlier in 0..later { marks[earlier].score <= marks[later].score }
  }
}

pub spec fn is_trimmed_average(average: Score?, marks: [Mark], trim: Trim) -> Bool {
  if marks.size <= trim.lowest + trim.highest { return average is none }
  average is some(mean) and is_mean(mean, marks[trim.lowest..marks.size - trim.highest])
}

// `mean` is within half a hundredth of the exact mean, and is the higher one if two are.
spec fn is_mean(mean: Score, marks: [Mark]) -> Bool {
  excess = mean.units * marks.size - marks.sum(mark => mark.score.units)
  -marks.size < 2 * excess <= marks.size
}

pub fn Sheet.new(trim: Trim) -> Sheet {
  claim result.trim == trim and result.is_blank()

  ranked(trim, [], none)
}

pub fn Sheet.is_blank(self) -> Bool { @marks.is_empty() and @difficulty is none }

pub fn Sheet.score_from(self, judge: Str) -> Score? {
  claim (result is none) == @marks.all(mark => mark.judge != judge)
  claim every mark in @marks {
    if mark.judge == judge { result == mark.score }
  }

  @marks.first_where(mark => mark.judge == judge)?.score
}

// Returns the sheet with this judge's mark entered or replaced, or removed if `score` is none.
pub fn Sheet.with_score(self, judge: Str, score: Score?) -> Sheet {
  claim result.trim == @trim
    and result.difficulty == @difficulty
    and result.score_from(judge) == score
  claim every other: Text {
    other == judge or result.score_from(other) == @score_from(other)
  }

  var marks = @marks.filter(mark => mark.judge != judge)
  if score is some(given) { marks.push(Mark { judge, score: given }) }
  ranked(@trim, marks, @difficulty)
}

pub fn Sheet.with_trim(take self, trim: Trim) -> Sheet {
  claim result.trim == trim and result.difficulty == old @difficulty
  claim every judge: Text { result.score_from(judge) == (old self).score_from(judge) }

  ranked(trim, @marks, @difficulty)
}

pub fn Sheet.with_difficulty(take self, difficulty: Difficulty?) -> Sheet {
  Sheet { ..self, difficulty }
}

// Adds what the other sheet has and this one lacks: a difficulty, and other judges' marks.
pub fn Sheet.joined_by(self, other: Sheet, matching: Matching) -> Sheet {
  claim result.is_join_of(self, other, matching)
  claim @is_blank() or not result.is_blank()
  claim every mark in result.marks { @marks.has(mark) or other.marks.has(mark) }

  added = other.marks.filter(mark => not @has_judge(mark.judge, matching))
  joined = ranked(@trim, @marks + added, @difficulty else other.difficulty)
  prove every judge: Text { joined.has_joined_score(self, other, judge, matching) } by {
    joined_score(joined, self, other, judge, matching)
  }

  joined
}

pub spec fn Sheet.is_join_of(self, kept: Sheet, joining: Sheet, matching: Matching) -> Bool {
  @trim == kept.trim
    and @difficulty == (kept.difficulty else joining.difficulty)
    and every judge: Text { @has_joined_score(kept, joining, judge, matching) }
}

pub spec fn Sheet.has_joined_score(
  self,
  kept: Sheet,
  joining: Sheet,
  judge: Text,
  matching: Matching,
) -> Bool {
  opaque
  @score_from(judge)
    == if kept.is_marked_by(judge, matching) {
      kept.score_from(judge)
    } else {
      joining.score_from(judge)
    }
}

proof fn joined_score(joined: Sheet, kept: Sheet, joining: Sheet, judge: Text, matching: Matching) {
  require every mark in kept.marks { joined.marks.has(mark) }
  require every mark in joining.marks {
    kept.is_marked_by(mark.judge, matching) or joined.marks.has(mark)
  }

  require every mark in joined.marks {
    kept.marks.has(mark)
      or (joining.marks.has(mark) and not kept.is_marked_by(mark.judge, matching))
  }

  claim joined.has_joined_score(kept, joining, judge, matching)
}

fn Sheet.has_judge(self, judge: Str, matching: Matching) -> Bool {
  claim result == @is_marked_by(judge, matching)

  @marks.any(mark => names.matches(mark.judge, judge, matching))
}

pub spec fn Sheet.is_marked_by(self, judge: Str, matching: Matching) -> Bool {
  any name: Text {
    names.are_one_name(name, judge, matching) and @score_from(name) is not none
  }
}

// Returns a mark from each sheet, if one judge gave them different ones.
pub fn Sheet.conflict_with(self, other: Sheet, matching: Matching) -> (Mark, Mark)? {
  claim (result is none) == @agrees_with(other, matching)

  for own in @marks {
    for mark in other.marks {
      if mark.score != own.score and names.matches(mark.judge, own.judge, matching) {
        return (own, mark)
      }
    }
  }

  none
}

pub spec fn Sheet.agrees_with(self, other: Sheet, matching: Matching) -> Bool {
  every own in @marks {
    every mark in other.marks {
      if names.are_one_name(mark.judge, own.judge, matching) { mark.score == own.score }
    }
  }
}

// Every average is made here, from all the marks, so one that was dropped before may count again.
// Ties are ranked by the judge's name, so the order of entry never decides which mark is dropped.
fn ranked(trim: Trim, take marks: List<Mark>, difficulty: Difficulty?) -> Sheet {
  proved require marks.all_distinct(mark => mark.judge)
  claim result.trim == trim
    and result.difficulty == difficulty
    and is_permutation(result.marks, old marks)

  marks.sort_by(mark => (mark.score, mark.judge[..]))
  average = if leaves_any(trim, marks.size) {
    some(mean_of(marks[trim.lowest..marks.size - trim.highest]))
  } else {
    none
  }

  Sheet { trim, marks, average, difficulty }
}

fn leaves_any(trim: Trim, mark_count: Size) -> Bool { mark_count - trim.lowest > trim.highest }

// Rounds to the nearest hundredth, and halves up. The total is wide enough for any marks.
fn mean_of(marks: [Mark]) -> Score {
  require not marks.is_empty()
  claim is_mean(result, marks)

  var total: i128 = 0
  for mark in marks { total += mark.score.units }

  count = i128(marks.size)
  Score.units(Int((2 * total + count) / (2 * count)))
}

// Nothing is dropped until there are enough marks for an average.
pub fn Sheet.is_dropped(self, position: Size) -> Bool {
  require position < @marks.size
  claim result
    == (@marks.size > @trim.lowest + @trim.highest
      and not (@trim.lowest <= position < @marks.size - @trim.highest))

  @average is not none and (position < @trim.lowest or position >= @marks.size - @trim.highest)
}

// No judge can move the average by an extreme mark: it stays among the marks that count.
pub proof fn average_is_among_counted_marks(sheet: Sheet) {
  claim if sheet.average is some(average) {
    sheet.marks[sheet.trim.lowest].score
      <= average
      <= sheet.marks[sheet.marks.size - sheet.trim.highest - 1].score
  }
}
