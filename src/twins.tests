// Changes to meets that have twins, which are names that an earlier version saved and that now
// match.
import system { FakeDisk }

with Fs, Disk, FileInfo, FileControl = FakeDisk.new()

// All but the last match, and an earlier version could save a mark under each.
table Name | text: Str {
  plain    | "i"
  upper    | "I"
  padded   | "i\u{200b}"
  dotless  | "ı"
  other    | "b"
}

fn Name.renamed(self, to: Name) -> Change { :rename("3m", @text, to.text) }

data Place { competitor: Name, judge: Name }

fn Place.slot(self) -> Slot {
  Slot { event: "3m", competitor: @competitor.text, judge: @judge.text }
}

type FirstOrSecond = Int where 1 <= it <= 2
type DiveChange = record | correct | withdraw | set_difficulty | clear_difficulty

fn DiveChange.at(self, competitor: Name, round: FirstOrSecond) -> Change {
  slot = Slot { ..Place { competitor, judge: :other }.slot(), round }
  match self {
    :record => :record(slot, 7)
    :correct => :correct(slot, 8)
    :withdraw => :withdraw(slot)
    :set_difficulty => :difficulty(slot.dive(), 2)
    :clear_difficulty => :difficulty(slot.dive(), none)
  }
}

// Saves a mark in each place, without matching its names to those that are there.
fn commit_unmatched(places: [Place]) {
  var meet = commit("meet", :trim("3m", Trim { lowest: 0, highest: 0 })).meet
  for place in places {
    (writer, _) = journal.open("meet")
    writer.append(apply_and_encode(edit meet, :record(place.slot(), 7)))
  }
}

// Gives each of three matching competitors a mark in round 1, which keeps their name in the event.
fn commit_twins() {
  commit_unmatched([Name.plain, Name.upper, Name.padded].map(competitor => Place {
    competitor,
    judge: :other,
  }))

  _ = commit("meet", :rounds("3m", 2))
}

// Given a spelling, this sets a panel that covers every Name. The dotless one gives a panel
// with two names that match, as an earlier version's could have.
fn commit_panel(spelling: Name?) {
  first = spelling else return
  second = if first is :other { Name.plain } else { Name.other }
  var panel: Panel = [first.text, second.text]
  if first is :dotless { panel.push(Name.upper.text) }
  _ = commit("meet", :panel("3m", panel))
}

fn check_repeat_does_nothing(change: Change) {
  _ = commit("meet", change) catch meets.Refusal(_) {}
  once = load("meet")
  _ = commit("meet", change) catch meets.Refusal(_) {}
  expect load("meet") == once
}

test "a change that's made again does nothing more, whatever names the meet has" (
  places: List<Place>,
  panel_spelling: Name?,
) {
  commit_unmatched(places)
  commit_panel(panel_spelling)
  for competitor in Name.all {
    for judge in Name.all {
      slot = Place { competitor, judge }.slot()
      for change in [Change.correct(slot, 8), Change.withdraw(slot), Change.record(slot, 9)] {
        check_repeat_does_nothing(change)
      }
    }
  }
}

test "a change that's made again does nothing more, in any round of matching competitors" (
  steps: List<(DiveChange, Name, FirstOrSecond)>,
) {
  commit_twins()
  for (kind, competitor, round) in steps { check_repeat_does_nothing(kind.at(competitor, round)) }
}

test "removing one of two matching competitors' difficulties again doesn't remove the other's" {
  commit_twins()
  for name in [Name.plain, Name.upper] { _ = commit("meet", DiveChange.set_difficulty.at(name, 2)) }
  for name in [Name.plain, Name.padded] { _ = commit("meet", DiveChange.withdraw.at(name, 1)) }

  removal = DiveChange.clear_difficulty.at(:plain, 2)
  once = commit("meet", removal).meet
  expect commit("meet", removal) fails Refusal.twin_cleared(_)
  expect load("meet") == once

  exact = DiveChange.clear_difficulty.at(:upper, 2)
  expect commit("meet", exact).change == exact
}

test "a correction that's made again doesn't move on to a second judge whose name matches" {
  commit_unmatched([
    Place { competitor: :plain, judge: :upper },
    Place { competitor: :plain, judge: :plain },
  ])
  change = Change.correct(Place { competitor: :plain, judge: :padded }.slot(), 8)
  for _ in 0..2 {
    expect commit("meet", change).meet.events["3m"].sheet_at(1, "i")?.average == 7.5
  }
}

test "every mark can be withdrawn by its own spelling, whatever names the meet has" (
  places: List<Place>,
  panel_spelling: Name?,
) {
  commit_unmatched(places)
  commit_panel(panel_spelling)
  for place in Set.of(places) {
    expect commit("meet", :withdraw(place.slot())).change == :withdraw(place.slot())
  }

  expect load("meet").events["3m"].sheets.is_empty()
}

test "a mark that never stood beside its twin can be withdrawn by any spelling" {
  commit_unmatched([
    Place { competitor: :plain, judge: :plain },
    Place { competitor: :upper, judge: :upper },
  ])
  for name in [Name.plain, Name.upper] {
    _ = commit("meet", :withdraw(Place { competitor: name, judge: name }.slot()))
  }

  entered = Place { competitor: each(Name.plain, Name.upper, Name.padded), judge: :upper }.slot()
  _ = commit("meet", :record(entered, 7))
  typed = Place { competitor: :padded, judge: :plain }.slot()
  expect commit("meet", :withdraw(typed)).change == :withdraw(entered)
}

test "one name on a panel covers two matching judges, and each mark keeps its own spelling" {
  (plain, upper) =
    (Place { competitor: :plain, judge: :plain }, Place { competitor: :plain, judge: :upper })
  commit_unmatched([plain, upper])
  commit_panel(each(Name.plain, Name.upper, Name.padded))

  meet = commit("meet", :correct(upper.slot(), 9)).meet
  expect meet.score_at(plain.slot()) == 7 and meet.score_at(upper.slot()) == 9
}

test "a rename that's made again does nothing more, whichever matching competitors there are" {
  present = Name.all.filter(_ => each(true, false))
  commit_unmatched(present.map(competitor => Place { competitor, judge: :other }))
  check_repeat_does_nothing(each(Name.all).renamed(each(Name.all)))
}

test "a rename or a withdrawal that's made again does nothing more, after any others" (
  places: List<Place>,
  steps: List<(Name, Name, Place)>,
) {
  commit_unmatched(places)
  for (from, to, place) in steps {
    check_repeat_does_nothing(from.renamed(to))
    check_repeat_does_nothing(:withdraw(place.slot()))
  }
}

test "a new name that matches two competitors means the other one, unless it's the old one exactly" {
  commit_unmatched([Name.plain, Name.upper].map(competitor => Place { competitor, judge: :other }))
  expect commit("meet", Name.plain.renamed(:plain)).change == Name.plain.renamed(:plain)
  expect commit("meet", Name.plain.renamed(:padded)).change == Name.plain.renamed(:upper)

  // This can't be that command again, so any spelling will do.
  expect commit("meet", Name.plain.renamed(:other)).change == Name.upper.renamed(:other)
}

test "a renamed competitor's twin follows them only if it's named exactly" {
  commit_twins()
  _ = commit("meet", Name.plain.renamed(:other))
  expect commit("meet", Name.plain.renamed(:other)) fails Refusal.twin_renamed("3m", "I")
  expect commit("meet", :rename("3M", " I ", "B")).change == Name.upper.renamed(:other)
}

test "a withdrawn mark's twin has to be named exactly, whether it was renamed before or since" {
  place = Place { competitor: :plain, judge: :plain }
  commit_unmatched([place, Place { ..place, judge: :upper }])
  (rename, again) =
    (Name.plain.renamed(:other), Change.withdraw(Place { ..place, competitor: :other }.slot()))
  for change in each([rename, again], [Change.withdraw(place.slot()), rename]) {
    _ = commit("meet", change)
  }

  expect commit("meet", again) fails Refusal.twin_withdrawn(_)
}

test "a difficulty that was renamed to a twin isn't removed in place of the other twin's" {
  commit_twins()
  for name in [Name.plain, Name.other] { _ = commit("meet", DiveChange.set_difficulty.at(name, 2)) }
  _ = commit("meet", Name.other.renamed(:upper))
  for name in [Name.plain, Name.padded] { _ = commit("meet", DiveChange.withdraw.at(name, 1)) }

  removal = DiveChange.clear_difficulty.at(:plain, 2)
  _ = commit("meet", removal)
  expect commit("meet", removal) fails Refusal.twin_cleared(_)
}

test "a competitor's earlier spelling isn't taken for a twin" {
  _ = commit("meet", :trim("3m", Trim { lowest: 0, highest: 0 }))
  (enter, remove) = each(
    (DiveChange.record, DiveChange.withdraw),
    (DiveChange.set_difficulty, DiveChange.clear_difficulty),
  )
  for change in [
    enter.at(:plain, 1),
    Name.padded.renamed(:upper),
    Name.padded.renamed(:plain),
    Name.padded.renamed(:upper),
    remove.at(:upper, 1),
    enter.at(:plain, 1),
    remove.at(:padded, 1),
  ] {
    _ = commit("meet", change)
  }

  expect load("meet").events["3m"].sheets.is_empty()
}
