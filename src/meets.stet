// A meet's events and marks in memory, and the changes that the scorekeeper can make to them.
import ./names
import ./sheets { Score, Sheet, Trim }

pub type Meet { pub readonly events: Map<Text, Event> = Map() }

// A competitor has a sheet only while they have a mark.
pub type Event {
  pub readonly trim: Trim,
  pub readonly sheets: Map<Text, Sheet>,
  pub readonly panel: Panel? = none,
}
  claim every _, sheet in @sheets { sheet.trim == @trim and not sheet.marks.is_empty() }
  claim every _, sheet in @sheets {
    every mark in sheet.marks { admits(@panel, mark.judge) }
  }

// The only judges who may mark an event.
pub type Panel = List<Text> where not it.is_empty()

// The place for one judge's mark for one competitor in one event.
pub data Slot { event: Text, competitor: Text, judge: Text }

pub type Change =
  | trim(event: Text, trim: Trim)  // This also opens the event, if it's new.
  | record(slot: Slot, score: Score)
  | correct(slot: Slot, score: Score)
  | withdraw(slot: Slot)  // This is for a mark that was entered in the wrong place.
  | panel(event: Text, panel: Panel)

pub type Refusal =
  | no_event(Text)
  | no_mark(Slot)
  | already_marked(slot: Slot, score: Score)
  | twin_withdrawn(Slot)  // This mark has to be named exactly, since its twin was withdrawn.
  | not_on_panel(slot: Slot, panel: Panel)
  | left_off_panel(Slot)  // The new panel doesn't have this mark's judge.

pub fn Meet.new() -> Meet {
  claim result.events.is_empty()

  Meet {}
}

pub fn Meet.score_at(self, slot: Slot) -> Score? {
  (try @events.get(slot.event)).score_for(slot.competitor, slot.judge)
}

pub fn Meet.panel_of(self, event: Str) -> Panel? { (try @events.get(event)).panel }

fn Event.score_for(self, competitor: Str, judge: Str) -> Score? {
  (try @sheets.get(competitor)).score_from(judge)
}

// Making a change twice has the same effect as making it once, so it can be retried after a crash.
pub fn Meet.apply(edit self, change: Change) {
  claim succeeds == is_allowed(old self, change)
  claim if fails { identical(self, old self) }
  claim if succeeds {
    every slot: Slot {
      @score_at(slot) == score_after(change, slot, (old self).score_at(slot))
    }
  }

  claim if succeeds {
    every name: Text {
      @events.get(name)?.trim == trim_after(change, name, (old @events).get(name)?.trim)
    }
  }

  claim if succeeds {
    every name: Text {
      @panel_of(name) == panel_after(change, name, (old self).panel_of(name))
    }
  }

  // Setting a panel changes no mark and no average.
  claim if change is :panel(_, _) {
    every event: Text, competitor: Text {
      @sheet_of(event, competitor) == (old self).sheet_of(event, competitor)
    }
  }

  claim every event: Text, competitor: Text {
    change.affects(event, competitor)
      or @sheet_of(event, competitor) == (old self).sheet_of(event, competitor)
  }

  claim if change is :trim(_, _) {
    every event: Text, competitor: Text {
      (@sheet_of(event, competitor) is none) == ((old self).sheet_of(event, competitor) is none)
    }
  }

  match change {
    :trim(name, trim) => @events.get_or_insert(name, Event { trim, sheets: Map() }).set_trim(trim)
    :record(slot, score) => {
      edit event = @events.get(slot.event) else fail Refusal.no_event(slot.event)
      if event.panel is some(panel) and not names.is_among(slot.judge, panel) {
        fail Refusal.not_on_panel(slot, panel)
      }

      if event.score_for(slot.competitor, slot.judge) is some(earlier) and earlier != score {
        fail Refusal.already_marked(slot, earlier)
      }

      event.set_score(slot.competitor, slot.judge, score)
    }
    :correct(slot, score) => {
      edit event = @events.get(slot.event) else fail Refusal.no_event(slot.event)
      if event.score_for(slot.competitor, slot.judge) is none { fail Refusal.no_mark(slot) }
      event.set_score(slot.competitor, slot.judge, score)
    }
    :withdraw(slot) => {
      edit event = @events.get(slot.event) else fail Refusal.no_event(slot.event)
      if event.score_for(slot.competitor, slot.judge) is none { fail Refusal.no_mark(slot) }
      event.remove_score(slot.competitor, slot.judge)
    }
    :panel(name, panel) => {
      edit event = @events.get(name) else fail Refusal.no_event(name)
      if event.mark_left_off(panel) is some((competitor, judge)) {
        fail Refusal.left_off_panel(Slot { event: name, competitor, judge })
      }

      event.panel = panel
    }
  }
}

// Returns the competitor and the judge of a mark whose judge isn't on this panel.
fn Event.mark_left_off(self, panel: Panel) -> (Text, Text)? {
  for competitor, sheet in @sheets {
    mark = sheet.marks.first_where(each => not names.is_among(each.judge, panel)) else continue
    return (competitor, mark.judge)
  }

  none
}

fn Event.set_trim(edit self, trim: Trim) {
  claim @trim == trim
  claim every competitor: Text, judge: Text {
    @score_for(competitor, judge) == (old self).score_for(competitor, judge)
  }

  @trim = trim
  for _, edit sheet in @sheets { sheet = sheet.with_trim(trim) }
}

fn Event.set_score(edit self, competitor: Str, judge: Str, score: Score) {
  proved require admits(@panel, judge)

  edit sheet = @sheets.get_or_insert(competitor, Sheet(@trim))
  sheet = sheet.with_score(judge, score)
}

fn Event.remove_score(edit self, competitor: Str, judge: Str) {
  require @sheets.has(competitor)

  rest = @sheets[competitor].with_score(judge, none)
  if rest.marks.is_empty() {
    @sheets.retain((name, _) => name != competitor)
  } else {
    @sheets[competitor] = rest
  }
}

pub spec fn Meet.sheet_of(self, event: Str, competitor: Str) -> Sheet? {
  (try @events.get(event)).sheets.get(competitor)
}

pub spec fn Change.event_name(self) -> Text {
  match self {
    :trim(event, _) | :panel(event, _) => event
    :record(slot, _) | :correct(slot, _) | :withdraw(slot) => slot.event
  }
}

spec fn Change.affects(self, event: Str, competitor: Str) -> Bool {
  match self {
    :trim(named, _) => named == event
    :record(slot, _) | :correct(slot, _) | :withdraw(slot) =>
      slot.event == event and slot.competitor == competitor
    :panel(_, _) => false
  }
}

spec fn is_allowed(meet: Meet, change: Change) -> Bool {
  match change {
    :trim(_, _) => true
    :record(slot, score) => meet.events.has(slot.event)
      and admits(meet.panel_of(slot.event), slot.judge)
      and (meet.score_at(slot) is none or meet.score_at(slot) == score)
    :correct(slot, _) | :withdraw(slot) => meet.score_at(slot) is not none
    :panel(event, panel) => meet.events.has(event) and every slot: Slot {
      if slot.event == event and meet.score_at(slot) is not none { admits(panel, slot.judge) }
    }
  }
}

// An event without a panel takes any judge.
spec fn admits(panel: Panel?, judge: Str) -> Bool {
  if panel is some(judges) { names.matches_any(judge, judges) }
}

spec fn score_after(change: Change, slot: Slot, before: Score?) -> Score? {
  match change {
    :record(named, score) | :correct(named, score) if named == slot => score
    :withdraw(named) if named == slot => none
    else => before
  }
}

spec fn trim_after(change: Change, event: Text, before: Trim?) -> Trim? {
  if change is :trim(named, trim) and named == event { trim } else { before }
}

spec fn panel_after(change: Change, event: Text, before: Panel?) -> Panel? {
  if change is :panel(named, panel) and named == event { panel } else { before }
}
