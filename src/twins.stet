// Earlier versions matched names narrowly, so they could save two that now match, such as Yılmaz
// and YILMAZ. Such names are twins. This version makes none, and keeps apart those that it finds:
//
// - Each is still reached by the spellings that reached it then, since `names.find_match` tries an
//   exact match and a narrow one first. Twins on a panel are two judges, each with their own marks.
// - A saved rename always joins the marks that it first did, by `matching_for`.
// - A command that has removed one twin doesn't take the other when it's run again, by
//   `check_twin_is_spared`.
part of store

import unicode

// How a new change tells whether two marks are from one judge. It's saved in the change's line.
fn matching_for(meet: Meet, change: Change) -> Matching {
  // Only a rename asks. The others get Entry's default, just to keep the field out of their lines.
  if change is :rename(event, _, _) { judge_matching(meet, event) } else { :narrow }
}

// Twins on a panel are two judges, and each of that event's marks is a narrow match for one name on
// it.
fn judge_matching(meet: Meet, event: Str) -> Matching {
  claim if has_distinct_names(meet) { result is :wide }

  if names.are_distinct(meet.panel_of(event) else []) { :wide } else { :narrow }
}

// What a change takes away from a competitor.
data Removal { event: Text, competitor: Text, target: Target }

type Target =
  | mark(round: RoundNumber, judge: Text)
  | difficulty(round: RoundNumber)
  | name(replacement: Text)

// Once a twin has gone, the command that removed it is respelled to mean the other one. So this
// refuses a change that could be such a command, run again after a crash.
fn check_twin_is_spared(lines: [u8], requested: Change, respelled: Change) {
  if is_named_exactly(requested, respelled) { return }
  removal = removal_in(respelled) else return
  if has_outlived_twin(lines, removal) { fail removal.refusal() }
}

// An exact spelling always means its own twin, so it can't be the command that removed the other.
// That's how the second one is reached, and it spares most changes another pass over the log.
fn is_named_exactly(requested: Change, respelled: Change) -> Bool {
  if respelled == requested { return true }

  // Only a rename's old name chooses between twins.
  (requested, respelled) is (:rename(_, typed, _), :rename(_, from, _))
    and unicode.trim(typed) == from
}

// Whether what this would remove was already there when its twin was removed.
fn has_outlived_twin(lines: [u8], removal: Removal) -> Bool {
  // A mark may have come from another name, so the dives of everyone in a rename are followed too.
  watched = Set.of(names_in_renames(lines) + [copy removal.competitor])
  var survivors = Set<Text>()  // the competitors for whom the answer is yes, so far
  latest = replay_dives_of(watched, lines, (meet, change) => {
    survivors.retain(name => removal.aimed_at(name).has_target(meet))
    if removal_in(change) is some(earlier) {
      for name in watched {
        if earlier.leaves_twin(removal.aimed_at(name), meet) { survivors.add(name) }
      }
    }

    if change is :rename(event, from, to)
        and survivors.has(from)
        and removal.moves_with_rename_in(event) {
      survivors.add(to)
    }
  })

  survivors.has(removal.competitor) and removal.has_target(latest)
}

fn removal_in(change: Change) -> Removal? {
  match change {
    :withdraw(Slot { event, competitor, judge, round }) => Removal {
      event,
      competitor,
      target: :mark(round, judge),
    }
    :difficulty(Dive { event, competitor, round }, none) => Removal {
      event,
      competitor,
      target: :difficulty(round),
    }
    :rename(event, from, to) if from != to => Removal { event, competitor: from, target: :name(to) }
    else => none
  }
}

fn Removal.aimed_at(self, competitor: Str) -> Removal { Removal { ..self, competitor } }

fn Removal.has_target(self, meet: Meet) -> Bool {
  event = meet.events.get(@event) else return false
  match @target {
    :mark(round, judge) => event.sheet_at(round, @competitor)?.score_from(judge) is not none
    :difficulty(round) => event.sheet_at(round, @competitor)?.difficulty is not none
    :name(_) => event.lists(@competitor)
  }
}

// Whether the command for this removal could also mean the other one, whose target is in the meet.
fn Removal.leaves_twin(self, other: Removal, meet: Meet) -> Bool {
  self != other and @matches(other) and other.has_target(meet)
}

fn Removal.matches(self, other: Removal) -> Bool {
  @event == other.event and match (@target, other.target) {
    (:mark(round, judge), :mark(other_round, other_judge)) => round == other_round
      and names.matches(@competitor, other.competitor, :wide)
      and names.matches(judge, other_judge, :wide)
    (:difficulty(round), :difficulty(other_round)) =>
      round == other_round and names.matches(@competitor, other.competitor, :wide)

    // Two renames of one competitor take away the same name, however the new one is spelled.
    (:name(replacement), :name(other_replacement)) => @competitor != other.competitor
      and names.matches(@competitor, other.competitor, :wide)
      and names.matches(replacement, other_replacement, :wide)
    else => false
  }
}

// A rename takes a competitor's marks and difficulties along, but not their name.
fn Removal.moves_with_rename_in(self, event: Str) -> Bool {
  @event == event and @target is :mark(_, _) | :difficulty(_)
}

fn Removal.refusal(self) -> Refusal {
  Removal { event, competitor, target } = self
  match target {
    :mark(round, judge) => :twin_withdrawn(Slot { event, competitor, judge, round })
    :difficulty(round) => :twin_cleared(Dive { event, competitor, round })
    :name(_) => :twin_renamed(event, competitor)
  }
}

// Rebuilds the meet with just these competitors' dives, which is much quicker than with all of
// them. They have to include everyone in a rename. `visit` gets every change, and the meet before
// it.
fn replay_dives_of(competitors: Set<Text>, lines: [u8], visit: fn(Meet, Change)) -> Meet {
  var meet = Meet()
  for line in lines.split('\n') {
    if line.is_empty() { continue }
    Entry { change, matching, .. } = entry_in(line)
    visit(meet, change)
    if change.dive() is some(dive) and not competitors.has(dive.competitor) { continue }
    meet.apply(change, matching) catch _ { panic("no change depends on a dive that's left out") }
  }

  meet
}

fn names_in_renames(lines: [u8]) -> List<Text> {
  var found = List<Text>()
  for line in lines.split('\n') {
    // Looking for the word first saves decoding every line.
    if line.contains("rename") and entry_in(line).change is :rename(_, from, to) {
      found += [from, to]
    }
  }

  found
}

fn entry_in(line: [u8]) -> Entry { decode(line) else panic("the lines have been replayed") }
