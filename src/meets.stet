// A meet's events and marks in memory, and the changes that the scorekeeper can make to them.
// `Meet.apply` is the way in. It hands each kind of change to a method below, or in renames.stet.
part change_rules, rename_rules, renames

import json { Json }
import ./names { Matching }
import ./sheets { Difficulty, Mark, Score, Sheet, Trim }

pub type Meet { pub readonly events: Map<Text, Event> = Map() }

// A dive has a sheet only while it has a mark or a difficulty. The sheets are in order of entry.
pub type Event {
  pub readonly trim: Trim,
  pub readonly sheets: Map<DiveKey, Sheet>,
  pub readonly panel: Panel? = none,
  pub readonly round_count: RoundCount = 1,
}
  claim every _, sheet in @sheets { sheet.trim == @trim and not sheet.is_blank() }
  claim every key, _ in @sheets { key.round <= @round_count }
  claim every _, sheet in @sheets {
    every mark in sheet.marks { admits(@panel, mark.judge) }
  }

// The only judges who may mark an event.
pub type Panel = List<Text> where not it.is_empty()

pub type RoundCount = Int where 1 <= it <= 20
pub type RoundNumber = Int where it >= 1

// One competitor's turn in one round of one event.
pub data Dive { event: Text, competitor: Text, round: RoundNumber }

// A dive without its event, which is how that event keeps it.
pub data DiveKey { round: RoundNumber, competitor: Text }

// The place for one judge's mark for one dive. It repeats the dive's fields, since that's how it's
// saved. Marks that were saved without a round are in the first.
pub data Slot { event: Text, competitor: Text, judge: Text, round: RoundNumber = 1 }
pub Slot is Json { omits_defaults = true }

fn Dive.key(self) -> DiveKey { DiveKey { round: @round, competitor: @competitor } }

pub fn Dive.slot_for(self, judge: Str) -> Slot {
  Slot { event: @event, competitor: @competitor, judge, round: @round }
}

pub fn DiveKey.dive_in(self, event: Str) -> Dive {
  Dive { event, competitor: @competitor, round: @round }
}

pub fn Slot.dive(self) -> Dive {
  Dive { event: @event, competitor: @competitor, round: @round }
}

fn Slot.key(self) -> DiveKey { DiveKey { round: @round, competitor: @competitor } }

pub type Change =
  | trim(event: Text, trim: Trim)  // This also opens the event, if it's new.
  | record(slot: Slot, score: Score)
  | correct(slot: Slot, score: Score)
  | withdraw(slot: Slot)  // This is for a mark that was entered in the wrong place.
  | panel(event: Text, panel: Panel)
  | rounds(event: Text, count: RoundCount)
  | difficulty(dive: Dive, difficulty: Difficulty?)  // None removes it.
  | rename(event: Text, from: Text, to: Text)  // If `to` has dives already, the two become one.

// The dive that's changed, unless the change is to a whole event.
pub fn Change.dive(self) -> Dive? {
  match self {
    :trim(_, _) | :panel(_, _) | :rounds(_, _) | :rename(_, _, _) => none
    :record(slot, _) | :correct(slot, _) | :withdraw(slot) => slot.dive()
    :difficulty(dive, _) => dive
  }
}

pub type Refusal =
  | no_event(Text)
  | no_round(event: Text, count: RoundCount)
  | round_needed(event: Text, count: RoundCount)  // The command didn't say which round.
  | no_mark(Slot)
  | already_marked(slot: Slot, score: Score)
  | twin_withdrawn(Slot)  // This mark has to be named exactly, since its twin was withdrawn.
  | not_on_panel(slot: Slot, panel: Panel)
  | left_off_panel(Slot)  // The new panel doesn't have this mark's judge.
  | round_in_use(Dive)    // This dive's round would be removed.
  | no_difficulty(Dive)
  | twin_cleared(Dive)  // This dive has to be named exactly, since its twin lost its difficulty.
  | no_competitor(event: Text, competitor: Text)
  | twin_renamed(event: Text, competitor: Text)  // They have to be named exactly, as above.
  | marks_conflict(dive: Dive, mark: Mark, to: Text, other: Mark)  // One judge marked both names.

pub fn Meet.new() -> Meet {
  claim result.events.is_empty()

  Meet {}
}

pub fn Meet.score_at(self, slot: Slot) -> Score? { (try @events.get(slot.event)).score_for(slot) }

pub fn Meet.difficulty_of(self, dive: Dive) -> Difficulty? {
  (try (try @events.get(dive.event)).sheets.get(dive.key())).difficulty
}

pub fn Meet.panel_of(self, event: Str) -> Panel? { (try @events.get(event)).panel }

// `competitor` is a Text since a Str would be copied, for every line that's loaded.
pub fn Event.sheet_at(self, round: RoundNumber, competitor: Text) -> read Sheet? {
  @sheets.get(DiveKey { round, competitor })
}

pub fn Event.lists(self, competitor: Str) -> Bool {
  claim result == any round: RoundNumber { @sheets.has(DiveKey { round, competitor }) }

  for round in 1..=@round_count {
    if @sheets.has(DiveKey { round, competitor }) { return true }
  }

  false
}

fn Event.score_for(self, slot: Slot) -> Score? {
  (try @sheets.get(slot.key())).score_from(slot.judge)
}

// Making a change twice has the same effect as making it once, so it can be retried after a crash.
// `matching` says which marks are from one judge, when a rename joins two rows.
pub fn Meet.apply(edit self, change: Change, matching: Matching) {
  claim succeeds == is_allowed(old self, change, matching)
  claim if fails { identical(self, old self) }
  claim if succeeds and change is not :rename(_, _, _) {
    every slot: Slot {
      @score_at(slot) == score_after(change, slot, (old self).score_at(slot))
    }
  }

  claim if succeeds and change is :rename(event, from, to) {
    every slot: Slot {
      @score_at(slot) == renamed_score(old self, event, from, to, slot, matching)
    }
  }

  claim if succeeds {
    every name: Text {
      @events.get(name)?.trim == trim_after(change, name, (old @events).get(name)?.trim)
    }
  }

  claim if succeeds {
    every name: Text {
      @panel_of(name) == panel_after(change, name, (old self).panel_of(name))
    }
  }

  claim if succeeds {
    every name: Text {
      @rounds_in(name) == rounds_after(change, name, (old self).rounds_in(name))
    }
  }

  claim if succeeds {
    every dive: Dive {
      @difficulty_of(dive) == difficulty_after(old self, change, dive)
    }
  }

  // Setting a difficulty changes no average, just as it changes no mark.
  claim if change is :difficulty(_, _) {
    every dive: Dive {
      @sheet_of(dive)?.average == (old self).sheet_of(dive)?.average
    }
  }

  // Setting a panel or the rounds changes no mark and no average.
  claim if change is :panel(_, _) | :rounds(_, _) {
    every dive: Dive { @sheet_of(dive) == (old self).sheet_of(dive) }
  }

  // A change to one dive touches no other, and a rename touches nobody else's.
  claim every dive: Dive {
    change.affects(dive) or @sheet_of(dive) == (old self).sheet_of(dive)
  }

  claim if change is :trim(_, _) {
    every dive: Dive {
      (@sheet_of(dive) is none) == ((old self).sheet_of(dive) is none)
    }
  }

  match change {
    :trim(event, trim) => @set_trim(event, trim)
    :record(slot, score) => @record(slot, score)
    :correct(slot, score) => @correct(slot, score)
    :withdraw(slot) => @withdraw(slot)
    :panel(event, panel) => @set_panel(event, panel)
    :rounds(event, count) => @set_rounds(event, count)
    :difficulty(dive, difficulty) => @set_difficulty(dive, difficulty)
    :rename(event, from, to) => @rename(event, from, to, matching)
  }
}

fn Meet.set_trim(edit self, name: Text, trim: Trim) {
  @events.get_or_insert(name, Event { trim, sheets: Map() }).set_trim(trim)
}

fn Meet.record(edit self, slot: Slot, score: Score) {
  edit event = @event_with_round(slot.event, slot.round)
  if event.panel is some(panel) and not names.is_among(slot.judge, panel) {
    fail Refusal.not_on_panel(slot, panel)
  }

  if event.score_for(slot) is some(earlier) and earlier != score {
    fail Refusal.already_marked(slot, earlier)
  }

  event.set_score(slot, score)
}

fn Meet.correct(edit self, slot: Slot, score: Score) {
  edit event = @event_with_round(slot.event, slot.round)
  if event.score_for(slot) is none { fail Refusal.no_mark(slot) }
  event.set_score(slot, score)
}

fn Meet.withdraw(edit self, slot: Slot) {
  edit event = @event_with_round(slot.event, slot.round)
  if event.score_for(slot) is none { fail Refusal.no_mark(slot) }
  key = slot.key()
  event.set_sheet(key, event.sheets[key].with_score(slot.judge, none))
}

fn Meet.set_panel(edit self, name: Text, panel: Panel) {
  edit event = @events.get(name) else fail Refusal.no_event(name)
  if event.mark_left_off(panel) is some((key, judge)) {
    fail Refusal.left_off_panel(key.dive_in(name).slot_for(judge))
  }

  event.panel = panel
}

fn Meet.set_rounds(edit self, name: Text, count: RoundCount) {
  edit event = @events.get(name) else fail Refusal.no_event(name)
  if event.dive_after(count) is some(key) { fail Refusal.round_in_use(key.dive_in(name)) }

  event.round_count = count
}

fn Meet.set_difficulty(edit self, dive: Dive, difficulty: Difficulty?) {
  edit event = @event_with_round(dive.event, dive.round)
  key = dive.key()
  sheet = event.sheets.get(key) else Sheet(event.trim)
  if difficulty is none and sheet.difficulty is none { fail Refusal.no_difficulty(dive) }
  event.set_sheet(key, sheet.with_difficulty(difficulty))
}

fn Meet.event_with_round(self, name: Str, round: RoundNumber) -> edit Event fails Refusal {
  edit event = @events.get(name) else fail Refusal.no_event(name)
  if round > event.round_count { fail Refusal.no_round(name, event.round_count) }
  event
}

// Returns the dive and the judge of a mark whose judge isn't on this panel.
fn Event.mark_left_off(self, panel: Panel) -> (DiveKey, Text)? {
  for key, sheet in @sheets {
    mark = sheet.marks.first_where(each => not names.is_among(each.judge, panel)) else continue
    return (key, mark.judge)
  }

  none
}

// Returns a dive that's in a later round than this one.
fn Event.dive_after(self, last_round: RoundNumber) -> DiveKey? {
  for key, _ in @sheets {
    if key.round > last_round { return key }
  }

  none
}

fn Event.set_trim(edit self, trim: Trim) {
  claim @trim == trim
  claim every slot: Slot { @score_for(slot) == (old self).score_for(slot) }
  claim every key: DiveKey {
    @sheets.get(key)?.difficulty == (old @sheets).get(key)?.difficulty
  }

  @trim = trim
  for _, edit sheet in @sheets { sheet = sheet.with_trim(trim) }
}

fn Event.set_score(edit self, slot: Slot, score: Score) {
  proved require admits(@panel, slot.judge), slot.round <= @round_count
  claim @trim == old @trim and @panel == old @panel and @round_count == old @round_count
  claim @score_for(slot) == score
  claim every other: Slot {
    if other.round != slot.round
        or other.competitor != slot.competitor
        or other.judge != slot.judge {
      @score_for(other) == (old self).score_for(other)
    }
  }

  edit sheet = @sheets.get_or_insert_by(slot.key(), () => Sheet(@trim))
  sheet = sheet.with_score(slot.judge, score)
}

fn Event.set_sheet(edit self, key: DiveKey, take sheet: Sheet) {
  proved require key.round <= @round_count, sheet.trim == @trim
  proved require every mark in sheet.marks { admits(@panel, mark.judge) }

  if sheet.is_blank() { @sheets.retain((other, _) => other != key) } else { @sheets[key] = sheet }
}
