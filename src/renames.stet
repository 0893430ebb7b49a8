// Renaming a competitor, which joins their rows to any that the new name has.
part of meets

fn Meet.rename(edit self, name: Text, from: Text, to: Text, matching: Matching) {
  claim succeeds == can_rename(old self, name, from, to, matching)
  claim if fails or from == to { identical(self, old self) }
  claim if succeeds {
    every slot: Slot {
      @score_at(slot) == renamed_score(old self, name, from, to, slot, matching)
    }
  }

  claim if succeeds {
    every dive: Dive {
      @difficulty_of(dive) == difficulty_after(old self, :rename(name, from, to), dive)
    }
  }

  // No third competitor's dive is touched, and no other event.
  claim every dive: Dive {
    if dive.event != name or (dive.competitor != from and dive.competitor != to) {
      @sheet_of(dive) == (old self).sheet_of(dive)
    }
  }

  claim every other: Text {
    @events.get(other)?.trim == (old @events).get(other)?.trim
      and @panel_of(other) == (old self).panel_of(other)
      and @rounds_in(other) == (old self).rounds_in(other)
  }

  edit event = @events.get(name) else fail Refusal.no_event(name)
  if not event.lists(from) { fail Refusal.no_competitor(name, from) }
  if from == to { return }
  if event.conflict_between(from, to, matching) is some((round, mark, other)) {
    fail Refusal.marks_conflict(Dive { event: name, competitor: from, round }, mark, to, other)
  }

  event.rename(from, to, matching)
  prove every slot: Slot {
    if slot.event == name {
      @score_at(slot) == renamed_score(old self, name, from, to, slot, matching)
    }
  } by {
    score_follows_sheets(old self, self, from, to, slot, matching)
  }
}

// Returns a round in which one judge gave these competitors different marks, and the two marks.
fn Event.conflict_between(
  self,
  first: Str,
  second: Str,
  matching: Matching,
) -> (RoundNumber, Mark, Mark)? {
  claim (result is none) == every round: RoundNumber {
    if @sheet_at(round, first) is some(a) and @sheet_at(round, second) is some(b) {
      a.agrees_with(b, matching)
    }
  }

  for DiveKey { round, competitor }, sheet in @sheets {
    if competitor != first { continue }
    other = @sheet_at(round, second) else continue
    if sheet.conflict_with(other, matching) is some((own, theirs)) { return (round, own, theirs) }
  }

  none
}

// The map is built again, since a row that only changes its name has to keep its place.
fn Event.rename(edit self, from: Str, to: Str, matching: Matching) {
  proved require from != to
  claim @trim == old @trim and @panel == old @panel and @round_count == old @round_count
  claim every key: DiveKey {
    (old self).is_renamed_sheet(@sheets.get(key), key, from, to, matching)
  }

  var renamed = Map<DiveKey, Sheet>()
  for old_key, sheet in @sheets {
    invariant every key, made in renamed { @is_renamed_sheet(made, key, from, to, matching) }
    invariant every _, made in renamed { made.trim == @trim and not made.is_blank() }
    invariant every _, made in renamed {
      every mark in made.marks { admits(@panel, mark.judge) }
    }

    invariant every key, _ in @sheets {
      _rest.has(key)
        or if key.competitor == from {
          @sheets.has(DiveKey { ..key, competitor: to })
            or renamed.has(DiveKey { ..key, competitor: to })
        } else {
          renamed.has(key)
        }
    }

    if old_key.competitor == from {
      new_key = DiveKey { round: old_key.round, competitor: to }
      if not @sheets.has(new_key) { renamed[new_key] = sheet }
    } else if old_key.competitor == to and @sheet_at(old_key.round, from) is some(joining) {
      renamed[old_key] = sheet.joined_by(joining, matching)
    } else {
      renamed[old_key] = sheet
    }
  }

  @sheets = renamed
}
