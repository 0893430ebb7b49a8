// What it means for a meet to have just one spelling of each name, for the claims. None of this
// runs.
import unicode
import ./meets { Change, Dive, Meet, Slot }
import ./names

// No two events have matching names, nor two competitors in an event, whatever their rounds, nor
// two of a dive's judges, nor two on a panel.
pub spec fn has_distinct_names(meet: Meet) -> Bool {
  (every a: Text, b: Text {
    if meet.events.has(a) and meet.events.has(b) { not clash(a, b) }
  })
    and (every a: Dive, b: Dive {
      if meet.sheet_of(a) is not none and meet.sheet_of(b) is not none { not dives_clash(a, b) }
    })
    and (every a: Slot, b: Slot {
      if meet.score_at(a) is not none and meet.score_at(b) is not none { not judges_clash(a, b) }
    })
    and (every event: Text {
      if meet.panel_of(event) is some(panel) { names.has_no_clash(panel) }
    })
}

// These are two spellings of one name.
spec fn clash(a: Str, b: Str) -> Bool { a != b and names.key(a) == names.key(b) }

spec fn dives_clash(a: Dive, b: Dive) -> Bool {
  a.event == b.event and clash(a.competitor, b.competitor)
}

spec fn judges_clash(a: Slot, b: Slot) -> Bool { a.dive() == b.dive() and clash(a.judge, b.judge) }

// It sets a panel with two names that match, which the command line never does.
pub spec fn repeats_a_judge(typed: Change) -> Bool {
  typed is :panel(_, panel) and not panel.all_distinct(name => names.key(unicode.trim(name)))
}

// If the meet has distinct names, it still will once the change is made.
pub spec fn adds_no_second_spelling(meet: Meet, change: Change) -> Bool {
  if not has_distinct_names(meet) { return true }
  if change is :panel(_, panel) and not names.has_no_clash(panel) { return false }
  match change {
    :trim(name, _) | :panel(name, _) | :rounds(name, _) => every other: Text {
      if meet.events.has(other) { not clash(other, name) }
    }
    :record(slot, _) | :correct(slot, _) | :withdraw(slot) =>
      competitor_fits(meet, slot.dive()) and judge_fits(meet, slot)
    :difficulty(dive, _) => competitor_fits(meet, dive)
    :rename(event, from, to) => every other: Dive {
      if meet.sheet_of(other) is not none and other.event == event and other.competitor != from {
        not clash(other.competitor, to)
      }
    }
  }
}

pub spec fn competitor_fits(meet: Meet, dive: Dive) -> Bool {
  every other: Dive {
    if meet.sheet_of(other) is not none { not dives_clash(other, dive) }
  }
}

pub spec fn judge_fits(meet: Meet, slot: Slot) -> Bool {
  every other: Slot {
    if meet.score_at(other) is not none { not judges_clash(other, slot) }
  }
}
