// Twins are two names that an earlier version saved, and that now match. A command that has removed
// one mustn't go on to the other when it's run again.
part of store

import unicode

fn check_no_twin_removed(lines: [u8], requested: Change, change: Change) {
  match change {
    :withdraw(slot) if has_outlived_twin(lines, change, slot.competitor) =>
      fail Refusal.twin_withdrawn(slot)
    :difficulty(dive, none) if has_outlived_twin(lines, change, dive.competitor) =>
      fail Refusal.twin_cleared(dive)
    :rename(event, from, to) if from != to => {
      is_exact = requested is :rename(_, typed, _) and unicode.trim(typed) == from
      if not is_exact and has_outlived_twin(lines, change, from) {
        fail Refusal.twin_renamed(event, from)
      }
    }
    else => {}
  }
}

// Whether this removes a competitor's mark, difficulty or name that was already there when its twin
// was removed. That command's names now match this one, which it would take too if it were run
// again after a crash.
fn has_outlived_twin(lines: [u8], removal: Change, competitor: Str) -> Bool {
  // A mark may have come from another name, so the dives of everyone in a rename are followed too.
  watched = Set.of(names_in_renames(lines) + [copy competitor])
  var meet = Meet()
  var survivors = Set<Text>()  // the competitors for whom the answer is yes, so far
  for line in lines.split('\n') {
    if line.is_empty() { continue }
    Entry { change, matching, .. } = entry_in(line)
    if change is :withdraw(_) | :difficulty(_, none) | :rename(_, _, _) {
      for name in watched {
        twin = aimed_at(name, removal)
        if names.remove_twins(change, twin) and has_target(meet, twin) { survivors.add(name) }
      }
    }

    // A mark or a difficulty goes with its dive.
    if change is :rename(event, from, to)
        and removal.dive()?.event == event
        and survivors.has(from) {
      survivors.add(to)
    }

    is_left_out = change.dive() is some(dive) and not watched.has(dive.competitor)
    if not is_left_out {
      meet.apply(change, matching) catch _ { panic("no change depends on a dive that's left out") }
    }

    survivors.retain(name => has_target(meet, aimed_at(name, removal)))
  }

  survivors.has(competitor)
}

fn names_in_renames(lines: [u8]) -> List<Text> {
  var found = List<Text>()
  for line in lines.split('\n') {
    // Looking for the word first saves decoding every line.
    if line.contains("rename") and entry_in(line).change is :rename(_, from, to) {
      found += [from, to]
    }
  }

  found
}

fn entry_in(line: [u8]) -> Entry { decode(line) else panic("the lines have been replayed") }

// Returns the same removal for another competitor.
fn aimed_at(competitor: Str, removal: Change) -> Change {
  match removal {
    :withdraw(slot) => :withdraw(Slot { ..slot, competitor })
    :difficulty(dive, none) => :difficulty(Dive { ..dive, competitor }, none)
    :rename(event, _, to) => :rename(event, competitor, to)
    else => panic("it's a removal")
  }
}

fn has_target(meet: Meet, removal: Change) -> Bool {
  match removal {
    :withdraw(slot) => meet.score_at(slot) is not none
    :difficulty(dive, none) => meet.difficulty_of(dive) is not none
    :rename(name, from, _) => meet.events.get(name) is some(event) and event.lists(from)
    else => panic("it's a removal")
  }
}
