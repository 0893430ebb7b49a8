// What a rename has to do, for the claims in renames.stet and meets.stet. None of this runs.
part of meets

spec fn can_rename(meet: Meet, event: Text, from: Text, to: Text, matching: Matching) -> Bool {
  opaque
  meet.has_competitor(event, from) and (from == to or judges_agree(meet, event, from, to, matching))
}

spec fn Meet.has_competitor(self, event: Text, competitor: Text) -> Bool {
  any round: RoundNumber { @sheet_of(Dive { event, competitor, round }) is not none }
}

// No judge gave the two competitors different marks in one round.
spec fn judges_agree(
  meet: Meet,
  event: Text,
  first: Text,
  second: Text,
  matching: Matching,
) -> Bool {
  every round: RoundNumber {
    if meet.sheet_of(Dive { event, competitor: first, round }) is some(a)
        and meet.sheet_of(Dive { event, competitor: second, round }) is some(b) {
      a.agrees_with(b, matching)
    }
  }
}

spec fn renamed_score(
  meet: Meet,
  event: Text,
  from: Text,
  to: Text,
  slot: Slot,
  matching: Matching,
) -> Score? {
  opaque
  if slot.event != event or from == to { return meet.score_at(slot) }
  if slot.competitor == from { return none }
  if slot.competitor != to or meet.has_judge_of(slot, matching) { return meet.score_at(slot) }
  meet.score_at(Slot { ..slot, competitor: from })
}

// The slot's dive has a mark from its judge, in any spelling.
spec fn Meet.has_judge_of(self, slot: Slot, matching: Matching) -> Bool {
  any judge: Text {
    names.are_one_name(judge, slot.judge, matching)
      and @score_at(Slot { ..slot, judge }) is not none
  }
}

// Whatever rows it joins, a rename never loses a judge's mark or changes what they gave.
pub proof fn rename_loses_no_mark(
  meet: Meet,
  from: Text,
  to: Text,
  slot: Slot,
  matching: Matching,
) {
  require can_rename(meet, slot.event, from, to, matching), meet.score_at(slot) is not none

  spec competitor = if slot.competitor == from { to } else { slot.competitor }
  claim any judge: Text {
    names.are_one_name(judge, slot.judge, matching)
      and renamed_score(meet, slot.event, from, to, Slot { ..slot, competitor, judge }, matching)
        == meet.score_at(slot)
  }
}

// This is the sheet that a rename leaves at the key.
spec fn Event.is_renamed_sheet(
  self,
  sheet: Sheet?,
  key: DiveKey,
  from: Str,
  to: Str,
  matching: Matching,
) -> Bool {
  if key.competitor == from { return sheet is none }
  if key.competitor != to { return sheet == @sheets.get(key) }
  match (@sheets.get(key), @sheet_at(key.round, from)) {
    (some(kept), some(joining)) =>
      sheet is some(joined) and joined.is_join_of(kept, joining, matching)
    (kept, joining) => sheet == (kept else joining)
  }
}

proof fn score_follows_sheets(
  before: Meet,
  after: Meet,
  from: Text,
  to: Text,
  slot: Slot,
  matching: Matching,
) {
  require from != to
  require before.events.get(slot.event) is some(event)
    and event.is_renamed_sheet(after.sheet_of(slot.dive()), slot.key(), from, to, matching)
  claim after.score_at(slot) == renamed_score(before, slot.event, from, to, slot, matching)

  if before.sheet_of(slot.dive()) is some(kept) {
    prove every judge: Text {
      before.score_at(Slot { ..slot, judge }) == kept.score_from(judge)
    }

    prove before.has_judge_of(slot, matching) == kept.is_marked_by(slot.judge, matching)
    if slot.competitor == to
        and before.sheet_of(Dive { ..slot.dive(), competitor: from }) is some(joining)
        and after.sheet_of(slot.dive()) is some(joined) {
      prove joined.has_joined_score(kept, joining, slot.judge, matching)
    }
  } else {
    prove not before.has_judge_of(slot, matching)
  }
}
