import io
import system { FakeDisk }
import ./meets { Slot }
import ./sheets { Trim }

with Fs, Disk, FileInfo, FileControl = FakeDisk.new()

fn ann(judge: Str) -> Slot { Slot { event: "3m", competitor: "Ann", judge } }

fn commit_two_marks() -> Meet {
  _ = commit("meet", :trim("3m", Trim { lowest: 1, highest: 0 }))
  _ = commit("meet", :record(ann("a"), 6))
  commit("meet", :record(ann("b"), 7.5)).meet
}

test "what was committed is what's loaded" {
  committed = commit_two_marks()
  expect load("meet") == committed and committed.events["3m"].sheets[(1, "Ann")].average == 7.5
}

test "each line holds a change and the averages that it led to" {
  _ = commit_two_marks()
  _ = commit("meet", :trim("3m", Trim { lowest: 0, highest: 0 }))
  _ = commit("meet", :panel("3M", [" B ", "a"]))
  expect io.read_text("meet/changes.jsonl").lines() == [
    `{"change":{"trim":["3m",{"lowest":1,"highest":0}]},"averages":[]}`,
    `{"change":{"record":[{"event":"3m","competitor":"Ann","judge":"a"},6.00]},`
      + `"averages":[{"competitor":"Ann","average":null}]}`,
    `{"change":{"record":[{"event":"3m","competitor":"Ann","judge":"b"},7.50]},`
      + `"averages":[{"competitor":"Ann","average":7.50}]}`,
    `{"change":{"trim":["3m",{"lowest":0,"highest":0}]},`
      + `"averages":[{"competitor":"Ann","average":6.75}]}`,
    `{"change":{"panel":["3m",["B","a"]]},"averages":[]}`,
  ]
}

test "a line names a dive's round unless it's the first" {
  _ = commit_two_marks()
  _ = commit("meet", :rounds("3M", 2))
  _ = commit("meet", :record(Slot { ..ann("a"), competitor: "ANN", round: 2 }, 9))
  saved = commit("meet", :trim("3m", Trim { lowest: 0, highest: 0 }))
  expect load("meet") == saved.meet
  expect io.read_text("meet/changes.jsonl").lines()[3..] == [
    `{"change":{"rounds":["3m",2]},"averages":[]}`,
    `{"change":{"record":[{"event":"3m","competitor":"Ann","judge":"a","round":2},9.00]},`
      + `"averages":[{"competitor":"Ann","average":null,"round":2}]}`,
    `{"change":{"trim":["3m",{"lowest":0,"highest":0}]},"averages":`
      + `[{"competitor":"Ann","average":6.75},{"competitor":"Ann","average":9.00,"round":2}]}`,
  ]
}

test "a line sets a difficulty or removes it" {
  before = commit_two_marks()
  saved = commit("meet", :difficulty(Dive { event: "3M", competitor: "ANN", round: 1 }, 2.4))
  expect load("meet") == saved.meet
  _ = commit("meet", :difficulty(ann("a").dive(), none))
  expect load("meet") == before
  expect io.read_text("meet/changes.jsonl").lines()[3..] == [
    `{"change":{"difficulty":[{"event":"3m","competitor":"Ann","round":1},2.4]},"averages":[]}`,
    `{"change":{"difficulty":[{"event":"3m","competitor":"Ann","round":1},null]},"averages":[]}`,
  ]
}

test "one line holds a rename, and both names' averages in every round" {
  _ = commit_two_marks()
  _ = commit("meet", :rounds("3m", 2))
  saved = commit("meet", :rename("3M", "ANN", " Bo "))
  expect load("meet") == saved.meet
  expect io.read_text("meet/changes.jsonl").lines()[4..] == [
    `{"change":{"rename":["3m","Ann","Bo"]},"averages":[`
      + `{"competitor":"Ann","average":null},{"competitor":"Ann","average":null,"round":2},`
      + `{"competitor":"Bo","average":7.50},{"competitor":"Bo","average":null,"round":2}],`
      + `"matching":"wide"}`,
  ]
}

test "there's no meet until its first change is committed" {
  journal.create("meet")
  expect load("meet") fails JournalError.no_journal
  expect commit("meet", :record(ann("a"), 6)) fails JournalError.no_journal
}

test "a refused change writes nothing" {
  _ = commit_two_marks()
  before = copy Fs.files
  expect commit("meet", :record(ann("b"), 8)) fails meets.Refusal(_)
  expect Fs.files == before
}

test "a change that isn't saved leaves every file alone, whatever a crash left" (
  change: Change,
  is_round_assumed: Bool,
  has_marks: Bool,
  leftover: List<u8>?,
) {
  journal.create("meet")
  if has_marks { _ = commit_two_marks() }
  if leftover is some(end) { Fs.files.get_or_insert("meet/changes.jsonl", []).extend(end) }

  before = copy Fs.files
  _ = commit("meet", change, is_round_assumed) catch _ { expect Fs.files == before }
}

test "any name survives being saved" (name: Text) {
  _ = commit("meet", :trim(name, Trim { lowest: 0, highest: 0 }))
  slot = Slot { event: name, competitor: "{name}\n.", judge: name }
  saved = commit("meet", :record(slot, 7))
  expect load("meet") == saved.meet
  expect saved.change is :record(respelled, _) and saved.meet.score_at(respelled) == 7
}

test "a line with a good checksum is still checked against the marks" {
  _ = commit_two_marks()
  wrong_averages = [Average { competitor: "Ann", average: 7.5 }]
  (line, reason) = each(
    ("\{}", InvalidReason.unreadable),
    (json.encode(Entry { change: :correct(ann("c"), 9), averages: [] }), InvalidReason.refused),
    (json.encode(Entry { change: :panel("3m", ["a"]), averages: [] }), InvalidReason.refused),
    (
      json.encode(Entry { change: :correct(ann("b"), 9), averages: [] }),
      InvalidReason.wrong_averages,
    ),
    (
      json.encode(Entry { change: :correct(ann("b"), 9), averages: wrong_averages }),
      InvalidReason.wrong_averages,
    ),
  )
  (writer, _) = journal.open("meet")
  writer.append(line)
  expect load("meet") fails InvalidEntry { line_number: 4, reason }
}

test "a last line with no end is refused, since the next one would be joined to it" {
  line = json.encode(Entry { change: :trim("3m", Trim { lowest: 0, highest: 0 }), averages: [] })
  expect replay(line + "\n").events.has("3m")
  expect replay(line) fails InvalidEntry { line_number: 1, reason: :unreadable }
}

test "a head from before the first change is reported, and isn't taken for a new meet" {
  journal.create("meet")
  first_head = io.read("meet/head.json")
  _ = commit_two_marks()
  io.save("meet/head.json", first_head)
  expect load("meet") fails JournalError.stale_head
  expect commit("meet", :trim("1m", Trim { lowest: 0, highest: 0 })) fails JournalError.stale_head
}

test "changes that are committed just after a reader has read the head don't make it seem old" {
  before = commit_two_marks()
  earlier_head = io.read("meet/head.json")
  for judge in ["c", "d"] { _ = commit("meet", :record(ann(judge), 8)) }

  Fs.read.answer_next(:ok(earlier_head))
  expect load("meet") == before
}

test "what two power cuts in a row leave is never taken for damage" {
  set_time_limit(120s)
  _ = commit_two_marks()
  Disk.garbles_torn_writes = each(false, true)

  // The second line is the shorter, so that the end of the first may be left after it.
  for judge in ["c".repeat(600), "d"] {
    Disk.power_loss_after = each(1..5)
    _ = commit("meet", :record(ann(judge), 9)) catch io.Error(_) {}
    Disk.restart(each(0..10))
  }

  expect load("meet").score_at(ann("b")) == 7.5
  saved = commit("meet", :record(ann("e"), 8))
  expect load("meet") == saved.meet
}

test "a change that stops partway, and a power cut in the next, lose nothing that was saved" {
  set_time_limit(120s)
  _ = commit_two_marks()

  // This line runs into a new block of the disk, which a failed sync can leave as zeros.
  Fs.failing_changes = [each(0..10)]
  _ = commit("meet", :record(ann("c".repeat(5000)), 9)) catch io.Error(_) {}
  Fs.failing_changes = []

  Disk.power_loss_after = each(0..10)
  var is_acknowledged = true
  _ = commit("meet", :record(ann("d".repeat(5000)), 8)) catch io.Error(_) {
    is_acknowledged = false
  }

  Disk.restart(each(0..10))

  meet = load("meet")
  expect meet.score_at(ann("b")) == 7.5
  expect meet.score_at(ann("d".repeat(5000))) == 8 or not is_acknowledged
}

test "a withdrawal that's refused for having been made already outlasts a power cut" {
  _ = commit_two_marks()
  Fs.failing_changes = [each(0..10)]
  _ = commit("meet", :withdraw(ann("b"))) catch io.Error(_) {}
  Fs.failing_changes = []

  _ = commit("meet", :withdraw(ann("b"))) catch Refusal.no_mark(_) {}
  Disk.restart(each(0..10))
  expect load("meet").score_at(ann("b")) is none
}

// All but the last match, and an earlier version could save a mark under each.
table Name | text: Str {
  plain    | "i"
  upper    | "I"
  padded   | "i\u{200b}"
  dotless  | "ı"
  other    | "b"
}

data Place { competitor: Name, judge: Name }

fn Place.slot(self) -> Slot {
  Slot { event: "3m", competitor: @competitor.text, judge: @judge.text }
}

// Saves a mark in each place, without matching its names to those that are there.
fn commit_unmatched(places: [Place]) {
  var meet = commit("meet", :trim("3m", Trim { lowest: 0, highest: 0 })).meet
  for place in places {
    (writer, _) = journal.open("meet")
    writer.append(apply_and_encode(edit meet, :record(place.slot(), 7)))
  }
}

// Given a spelling, this sets a panel that covers every Name. The dotless one gives a panel
// with two names that match, as an earlier version's could have.
fn commit_panel(spelling: Name?) {
  first = spelling else return
  second = if first is :other { Name.plain } else { Name.other }
  var panel: Panel = [first.text, second.text]
  if first is :dotless { panel.push(Name.upper.text) }
  _ = commit("meet", :panel("3m", panel))
}

test "a change that's made again does nothing more, whatever names the meet has" (
  places: List<Place>,
  panel_spelling: Name?,
) {
  commit_unmatched(places)
  commit_panel(panel_spelling)
  for competitor in Name.all {
    for judge in Name.all {
      slot = Place { competitor, judge }.slot()
      for change in [Change.correct(slot, 8), Change.withdraw(slot), Change.record(slot, 9)] {
        _ = commit("meet", change) catch meets.Refusal(_) {}
        once = load("meet")
        _ = commit("meet", change) catch meets.Refusal(_) {}
        expect load("meet") == once
      }
    }
  }
}

type FirstOrSecond = Int where 1 <= it <= 2
type DiveChange = record | correct | withdraw | set_difficulty | clear_difficulty

fn DiveChange.at(self, competitor: Name, round: FirstOrSecond) -> Change {
  slot = Slot { ..Place { competitor, judge: :other }.slot(), round }
  match self {
    :record => :record(slot, 7)
    :correct => :correct(slot, 8)
    :withdraw => :withdraw(slot)
    :set_difficulty => :difficulty(slot.dive(), 2)
    :clear_difficulty => :difficulty(slot.dive(), none)
  }
}

// Gives each of three matching competitors a mark in round 1, which keeps their name in the event.
fn commit_twins() {
  commit_unmatched([Name.plain, Name.upper, Name.padded].map(competitor => Place {
    competitor,
    judge: :other,
  }))

  _ = commit("meet", :rounds("3m", 2))
}

test "a change that's made again does nothing more, in any round of matching competitors" (
  steps: List<(DiveChange, Name, FirstOrSecond)>,
) {
  commit_twins()
  for (kind, competitor, round) in steps {
    _ = commit("meet", kind.at(competitor, round)) catch meets.Refusal(_) {}
    once = load("meet")
    _ = commit("meet", kind.at(competitor, round)) catch meets.Refusal(_) {}
    expect load("meet") == once
  }
}

test "removing one of two matching competitors' difficulties again doesn't remove the other's" {
  commit_twins()
  for name in [Name.plain, Name.upper] { _ = commit("meet", DiveChange.set_difficulty.at(name, 2)) }
  for name in [Name.plain, Name.padded] { _ = commit("meet", DiveChange.withdraw.at(name, 1)) }

  removal = DiveChange.clear_difficulty.at(:plain, 2)
  once = commit("meet", removal).meet
  expect commit("meet", removal) fails Refusal.twin_cleared(_)
  expect load("meet") == once

  exact = DiveChange.clear_difficulty.at(:upper, 2)
  expect commit("meet", exact).change == exact
}

test "a correction that's made again doesn't move on to a second judge whose name matches" {
  commit_unmatched([
    Place { competitor: :plain, judge: :upper },
    Place { competitor: :plain, judge: :plain },
  ])
  change = Change.correct(Place { competitor: :plain, judge: :padded }.slot(), 8)
  for _ in 0..2 {
    expect commit("meet", change).meet.events["3m"].sheets[(1, "i")].average == 7.5
  }
}

test "every mark can be withdrawn by its own spelling, whatever names the meet has" (
  places: List<Place>,
  panel_spelling: Name?,
) {
  commit_unmatched(places)
  commit_panel(panel_spelling)
  for place in Set.of(places) {
    expect commit("meet", :withdraw(place.slot())).change == :withdraw(place.slot())
  }

  expect load("meet").events["3m"].sheets.is_empty()
}

test "a mark that never stood beside its twin can be withdrawn by any spelling" {
  commit_unmatched([
    Place { competitor: :plain, judge: :plain },
    Place { competitor: :upper, judge: :upper },
  ])
  for name in [Name.plain, Name.upper] {
    _ = commit("meet", :withdraw(Place { competitor: name, judge: name }.slot()))
  }

  entered = Place { competitor: each(Name.plain, Name.upper, Name.padded), judge: :upper }.slot()
  _ = commit("meet", :record(entered, 7))
  typed = Place { competitor: :padded, judge: :plain }.slot()
  expect commit("meet", :withdraw(typed)).change == :withdraw(entered)
}

test "one name on a panel covers two matching judges, and each mark keeps its own spelling" {
  (plain, upper) =
    (Place { competitor: :plain, judge: :plain }, Place { competitor: :plain, judge: :upper })
  commit_unmatched([plain, upper])
  commit_panel(each(Name.plain, Name.upper, Name.padded))

  meet = commit("meet", :correct(upper.slot(), 9)).meet
  expect meet.score_at(plain.slot()) == 7 and meet.score_at(upper.slot()) == 9
}

fn Name.renamed(self, to: Name) -> Change { :rename("3m", @text, to.text) }

fn check_repeat_does_nothing(change: Change) {
  _ = commit("meet", change) catch meets.Refusal(_) {}
  once = load("meet")
  _ = commit("meet", change) catch meets.Refusal(_) {}
  expect load("meet") == once
}

test "a rename that's made again does nothing more, whichever matching competitors there are" {
  present = Name.all.filter(_ => each(true, false))
  commit_unmatched(present.map(competitor => Place { competitor, judge: :other }))
  check_repeat_does_nothing(each(Name.all).renamed(each(Name.all)))
}

test "a rename or a withdrawal that's made again does nothing more, after any others" (
  places: List<Place>,
  steps: List<(Name, Name, Place)>,
) {
  commit_unmatched(places)
  for (from, to, place) in steps {
    check_repeat_does_nothing(from.renamed(to))
    check_repeat_does_nothing(:withdraw(place.slot()))
  }
}

test "a new name that matches two competitors means the other one, unless it's the old one exactly" {
  commit_unmatched([Name.plain, Name.upper].map(competitor => Place { competitor, judge: :other }))
  expect commit("meet", Name.plain.renamed(:plain)).change == Name.plain.renamed(:plain)
  expect commit("meet", Name.plain.renamed(:padded)).change == Name.plain.renamed(:upper)

  // This can't be that command again, so any spelling will do.
  expect commit("meet", Name.plain.renamed(:other)).change == Name.upper.renamed(:other)
}

test "a renamed competitor's twin follows them only if it's named exactly" {
  commit_twins()
  _ = commit("meet", Name.plain.renamed(:other))
  expect commit("meet", Name.plain.renamed(:other)) fails Refusal.twin_renamed("3m", "I")
  expect commit("meet", :rename("3M", " I ", "B")).change == Name.upper.renamed(:other)
}

test "a withdrawn mark's twin has to be named exactly, whether it was renamed before or since" {
  place = Place { competitor: :plain, judge: :plain }
  commit_unmatched([place, Place { ..place, judge: :upper }])
  (rename, again) =
    (Name.plain.renamed(:other), Change.withdraw(Place { ..place, competitor: :other }.slot()))
  for change in each([rename, again], [Change.withdraw(place.slot()), rename]) {
    _ = commit("meet", change)
  }

  expect commit("meet", again) fails Refusal.twin_withdrawn(_)
}

test "a difficulty that was renamed to a twin isn't removed in place of the other twin's" {
  commit_twins()
  for name in [Name.plain, Name.other] { _ = commit("meet", DiveChange.set_difficulty.at(name, 2)) }
  _ = commit("meet", Name.other.renamed(:upper))
  for name in [Name.plain, Name.padded] { _ = commit("meet", DiveChange.withdraw.at(name, 1)) }

  removal = DiveChange.clear_difficulty.at(:plain, 2)
  _ = commit("meet", removal)
  expect commit("meet", removal) fails Refusal.twin_cleared(_)
}

test "a competitor's earlier spelling isn't taken for a twin" {
  _ = commit("meet", :trim("3m", Trim { lowest: 0, highest: 0 }))
  (enter, remove) = each(
    (DiveChange.record, DiveChange.withdraw),
    (DiveChange.set_difficulty, DiveChange.clear_difficulty),
  )
  for change in [
    enter.at(:plain, 1),
    Name.padded.renamed(:upper),
    Name.padded.renamed(:plain),
    Name.padded.renamed(:upper),
    remove.at(:upper, 1),
    enter.at(:plain, 1),
    remove.at(:padded, 1),
  ] {
    _ = commit("meet", change)
  }

  expect load("meet").events["3m"].sheets.is_empty()
}
