// When a change is allowed and what it has to do, for the claims in meets.stet. None of this runs.
part of meets

spec fn is_allowed(meet: Meet, change: Change, matching: Matching) -> Bool {
  match change {
    :trim(_, _) => true
    :record(slot, score) => meet.has_round(slot.event, slot.round)
      and admits(meet.panel_of(slot.event), slot.judge)
      and (meet.score_at(slot) is none or meet.score_at(slot) == score)
    :correct(slot, _) | :withdraw(slot) => meet.score_at(slot) is not none
    :panel(event, panel) => meet.events.has(event) and every slot: Slot {
      if slot.event == event and meet.score_at(slot) is not none { admits(panel, slot.judge) }
    }
    :rounds(event, count) => meet.events.has(event) and every dive: Dive {
      if dive.event == event and meet.sheet_of(dive) is not none { dive.round <= count }
    }
    :difficulty(dive, some(_)) => meet.has_round(dive.event, dive.round)
    :difficulty(dive, none) => meet.difficulty_of(dive) is not none
    :rename(event, from, to) => can_rename(meet, event, from, to, matching)
  }
}

// An event without a panel takes any judge.
spec fn admits(panel: Panel?, judge: Str) -> Bool {
  if panel is some(judges) { names.matches_any(judge, judges) }
}

spec fn Change.affects(self, dive: Dive) -> Bool {
  match self {
    :trim(named, _) => named == dive.event
    :record(slot, _) | :correct(slot, _) | :withdraw(slot) => slot.dive() == dive
    :difficulty(named, _) => named == dive
    :rename(event, from, to) =>
      dive.event == event and (dive.competitor == from or dive.competitor == to)
    :panel(_, _) | :rounds(_, _) => false
  }
}

spec fn score_after(change: Change, slot: Slot, before: Score?) -> Score? {
  match change {
    :record(named, score) | :correct(named, score) if named == slot => score
    :withdraw(named) if named == slot => none
    else => before
  }
}

spec fn difficulty_after(meet: Meet, change: Change, dive: Dive) -> Difficulty? {
  before = meet.difficulty_of(dive)
  match change {
    :difficulty(named, difficulty) if named == dive => difficulty
    :rename(event, from, to) if event == dive.event and from != to => {
      if dive.competitor == from { return none }
      if dive.competitor != to { return before }
      before else meet.difficulty_of(Dive { ..dive, competitor: from })
    }
    else => before
  }
}

spec fn trim_after(change: Change, event: Text, before: Trim?) -> Trim? {
  if change is :trim(named, trim) and named == event { trim } else { before }
}

spec fn panel_after(change: Change, event: Text, before: Panel?) -> Panel? {
  if change is :panel(named, panel) and named == event { panel } else { before }
}

// An event starts with one round.
spec fn rounds_after(change: Change, event: Text, before: RoundCount?) -> RoundCount? {
  match change {
    :rounds(named, count) if named == event => count
    :trim(named, _) if named == event and before is none => 1
    else => before
  }
}

pub spec fn Change.event_name(self) -> Text {
  match self {
    :trim(event, _) | :panel(event, _) | :rounds(event, _) | :rename(event, _, _) => event
    :record(slot, _) | :correct(slot, _) | :withdraw(slot) => slot.event
    :difficulty(dive, _) => dive.event
  }
}

pub spec fn Meet.sheet_of(self, dive: Dive) -> Sheet? {
  (try @events.get(dive.event)).sheets.get(DiveKey {
    round: dive.round,
    competitor: dive.competitor,
  })
}

pub spec fn Meet.rounds_in(self, event: Str) -> RoundCount? { @events.get(event)?.round_count }

spec fn Meet.has_round(self, event: Str, round: RoundNumber) -> Bool {
  @rounds_in(event) is some(count) and round <= count
}
