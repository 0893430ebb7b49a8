import io
import system { FakeDisk }
import ./meets { Slot }
import ./sheets { Trim }

with Fs, Disk, FileInfo, FileControl = FakeDisk.new()

fn ann(judge: Str) -> Slot { Slot { event: "3m", competitor: "Ann", judge } }

fn commit_two_marks() -> Meet {
  _ = commit("meet", :trim("3m", Trim { lowest: 1, highest: 0 }))
  _ = commit("meet", :record(ann("a"), 6))
  commit("meet", :record(ann("b"), 7.5)).meet
}

test "what was committed is what's loaded" {
  committed = commit_two_marks()
  expect load("meet") == committed and committed.events["3m"].sheet_at(1, "Ann")?.average == 7.5
}

test "each line holds a change and the averages that it led to" {
  _ = commit_two_marks()
  _ = commit("meet", :trim("3m", Trim { lowest: 0, highest: 0 }))
  _ = commit("meet", :panel("3M", [" B ", "a"]))
  expect io.read_text("meet/changes.jsonl").lines() == [
    `{"change":{"trim":["3m",{"lowest":1,"highest":0}]},"averages":[]}`,
    `{"change":{"record":[{"event":"3m","competitor":"Ann","judge":"a"},6.00]},`
      + `"averages":[{"competitor":"Ann","average":null}]}`,
    `{"change":{"record":[{"event":"3m","competitor":"Ann","judge":"b"},7.50]},`
      + `"averages":[{"competitor":"Ann","average":7.50}]}`,
    `{"change":{"trim":["3m",{"lowest":0,"highest":0}]},`
      + `"averages":[{"competitor":"Ann","average":6.75}]}`,
    `{"change":{"panel":["3m",["B","a"]]},"averages":[]}`,
  ]
}

test "a line names a dive's round unless it's the first" {
  _ = commit_two_marks()
  _ = commit("meet", :rounds("3M", 2))
  _ = commit("meet", :record(Slot { ..ann("a"), competitor: "ANN", round: 2 }, 9))
  saved = commit("meet", :trim("3m", Trim { lowest: 0, highest: 0 }))
  expect load("meet") == saved.meet
  expect io.read_text("meet/changes.jsonl").lines()[3..] == [
    `{"change":{"rounds":["3m",2]},"averages":[]}`,
    `{"change":{"record":[{"event":"3m","competitor":"Ann","judge":"a","round":2},9.00]},`
      + `"averages":[{"competitor":"Ann","average":null,"round":2}]}`,
    `{"change":{"trim":["3m",{"lowest":0,"highest":0}]},"averages":`
      + `[{"competitor":"Ann","average":6.75},{"competitor":"Ann","average":9.00,"round":2}]}`,
  ]
}

test "a line sets a difficulty or removes it" {
  before = commit_two_marks()
  saved = commit("meet", :difficulty(Dive { event: "3M", competitor: "ANN", round: 1 }, 2.4))
  expect load("meet") == saved.meet
  _ = commit("meet", :difficulty(ann("a").dive(), none))
  expect load("meet") == before
  expect io.read_text("meet/changes.jsonl").lines()[3..] == [
    `{"change":{"difficulty":[{"event":"3m","competitor":"Ann","round":1},2.4]},"averages":[]}`,
    `{"change":{"difficulty":[{"event":"3m","competitor":"Ann","round":1},null]},"averages":[]}`,
  ]
}

test "one line holds a rename, and both names' averages in every round" {
  _ = commit_two_marks()
  _ = commit("meet", :rounds("3m", 2))
  saved = commit("meet", :rename("3M", "ANN", " Bo "))
  expect load("meet") == saved.meet
  expect io.read_text("meet/changes.jsonl").lines()[4..] == [
    `{"change":{"rename":["3m","Ann","Bo"]},"averages":[`
      + `{"competitor":"Ann","average":null},{"competitor":"Ann","average":null,"round":2},`
      + `{"competitor":"Bo","average":7.50},{"competitor":"Bo","average":null,"round":2}],`
      + `"matching":"wide"}`,
  ]
}

test "there's no meet until its first change is committed" {
  journal.create("meet")
  expect load("meet") fails JournalError.no_journal
  expect commit("meet", :record(ann("a"), 6)) fails JournalError.no_journal
}

test "a refused change writes nothing" {
  _ = commit_two_marks()
  before = copy Fs.files
  expect commit("meet", :record(ann("b"), 8)) fails meets.Refusal(_)
  expect Fs.files == before
}

test "a change that isn't saved leaves every file alone, whatever a crash left" (
  change: Change,
  is_round_assumed: Bool,
  has_marks: Bool,
  leftover: List<u8>?,
) {
  journal.create("meet")
  if has_marks { _ = commit_two_marks() }
  if leftover is some(end) { Fs.files.get_or_insert("meet/changes.jsonl", []).extend(end) }

  before = copy Fs.files
  _ = commit("meet", change, is_round_assumed) catch _ { expect Fs.files == before }
}

test "any name survives being saved" (name: Text) {
  _ = commit("meet", :trim(name, Trim { lowest: 0, highest: 0 }))
  slot = Slot { event: name, competitor: "{name}\n.", judge: name }
  saved = commit("meet", :record(slot, 7))
  expect load("meet") == saved.meet
  expect saved.change is :record(respelled, _) and saved.meet.score_at(respelled) == 7
}

test "a line with a good checksum is still checked against the marks" {
  _ = commit_two_marks()
  wrong_averages = [Average { competitor: "Ann", average: 7.5 }]
  (line, reason) = each(
    ("\{}", InvalidReason.unreadable),
    (json.encode(Entry { change: :correct(ann("c"), 9), averages: [] }), InvalidReason.refused),
    (json.encode(Entry { change: :panel("3m", ["a"]), averages: [] }), InvalidReason.refused),
    (
      json.encode(Entry { change: :correct(ann("b"), 9), averages: [] }),
      InvalidReason.wrong_averages,
    ),
    (
      json.encode(Entry { change: :correct(ann("b"), 9), averages: wrong_averages }),
      InvalidReason.wrong_averages,
    ),
  )
  (writer, _) = journal.open("meet")
  writer.append(line)
  expect load("meet") fails InvalidEntry { line_number: 4, reason }
}

test "a last line with no end is refused, since the next one would be joined to it" {
  line = json.encode(Entry { change: :trim("3m", Trim { lowest: 0, highest: 0 }), averages: [] })
  expect replay(line + "\n").events.has("3m")
  expect replay(line) fails InvalidEntry { line_number: 1, reason: :unreadable }
}

test "a head from before the first change is reported, and isn't taken for a new meet" {
  journal.create("meet")
  first_head = io.read("meet/head.json")
  _ = commit_two_marks()
  io.save("meet/head.json", first_head)
  expect load("meet") fails JournalError.stale_head
  expect commit("meet", :trim("1m", Trim { lowest: 0, highest: 0 })) fails JournalError.stale_head
}

test "changes that are committed just after a reader has read the head don't make it seem old" {
  before = commit_two_marks()
  earlier_head = io.read("meet/head.json")
  for judge in ["c", "d"] { _ = commit("meet", :record(ann(judge), 8)) }

  Fs.read.answer_next(:ok(earlier_head))
  expect load("meet") == before
}

test "what two power cuts in a row leave is never taken for damage" {
  set_time_limit(120s)
  _ = commit_two_marks()
  Disk.garbles_torn_writes = each(false, true)

  // The second line is the shorter, so that the end of the first may be left after it.
  for judge in ["c".repeat(600), "d"] {
    Disk.power_loss_after = each(1..5)
    _ = commit("meet", :record(ann(judge), 9)) catch io.Error(_) {}
    Disk.restart(each(0..10))
  }

  expect load("meet").score_at(ann("b")) == 7.5
  saved = commit("meet", :record(ann("e"), 8))
  expect load("meet") == saved.meet
}

test "a change that stops partway, and a power cut in the next, lose nothing that was saved" {
  set_time_limit(120s)
  _ = commit_two_marks()

  // This line runs into a new block of the disk, which a failed sync can leave as zeros.
  Fs.failing_changes = [each(0..10)]
  _ = commit("meet", :record(ann("c".repeat(5000)), 9)) catch io.Error(_) {}
  Fs.failing_changes = []

  Disk.power_loss_after = each(0..10)
  var is_acknowledged = true
  _ = commit("meet", :record(ann("d".repeat(5000)), 8)) catch io.Error(_) {
    is_acknowledged = false
  }

  Disk.restart(each(0..10))

  meet = load("meet")
  expect meet.score_at(ann("b")) == 7.5
  expect meet.score_at(ann("d".repeat(5000))) == 8 or not is_acknowledged
}

test "a withdrawal that's refused for having been made already outlasts a power cut" {
  _ = commit_two_marks()
  Fs.failing_changes = [each(0..10)]
  _ = commit("meet", :withdraw(ann("b"))) catch io.Error(_) {}
  Fs.failing_changes = []

  _ = commit("meet", :withdraw(ann("b"))) catch Refusal.no_mark(_) {}
  Disk.restart(each(0..10))
  expect load("meet").score_at(ann("b")) is none
}
