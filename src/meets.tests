const one_each = Trim { lowest: 1, highest: 1 }

fn ann(judge: Str) -> Slot { Slot { event: "3m", competitor: "Ann", judge } }

fn Meet.make(edit self, change: Change) { @apply(change, :wide) }

fn meet_with_marks() -> Meet {
  var meet = Meet()
  meet.make(:trim("3m", one_each))
  meet.make(:record(ann("a"), 6))
  meet.make(:record(ann("b"), 7))
  meet.make(:record(ann("c"), 9.5))
  meet
}

fn Meet.anns_average(self) -> Score? { @events["3m"].sheets[ann("a").key()].average }

test "a correction changes the average" {
  var meet = meet_with_marks()
  expect meet.anns_average() == 7
  meet.make(:correct(ann("b"), 5))
  expect meet.anns_average() == 6
}

test "a new trim applies to the marks that are already in" {
  var meet = meet_with_marks()
  meet.make(:trim("3m", Trim { lowest: 0, highest: 0 }))
  expect meet.anns_average() == 7.5
  meet.make(:trim("3m", Trim { lowest: 2, highest: 1 }))
  expect meet.anns_average() is none
}

test "a mark can be recorded again, but not with another score" {
  var meet = meet_with_marks()
  meet.make(:record(ann("b"), 7))
  expect meet.make(:record(ann("b"), 8)) fails Refusal.already_marked(ann("b"), 7)
  expect meet == meet_with_marks()
}

test "a mark needs an event, and a correction needs a mark" {
  var meet = meet_with_marks()
  expect meet.make(:record(Slot { ..ann("a"), event: "1m" }, 7)) fails Refusal.no_event("1m")
  expect meet.make(:correct(ann("d"), 7)) fails Refusal.no_mark(ann("d"))
  expect meet == meet_with_marks()
}

test "a panel needs an event, and every judge who has a mark in it" {
  var meet = meet_with_marks()
  bos_mark = Slot { ..ann("d"), competitor: "Bo" }
  meet.make(:record(bos_mark, 7))
  before = copy meet
  expect meet.make(:panel("1m", ["a"])) fails Refusal.no_event("1m")
  expect meet.make(:panel("3m", ["a", "c", "d"])) fails Refusal.left_off_panel(ann("b"))
  expect meet.make(:panel("3m", ["a", "b", "c"])) fails Refusal.left_off_panel(bos_mark)
  expect meet == before
}

test "a panel changes no mark, outlasts a trim, and refuses other judges until it's replaced" {
  var meet = meet_with_marks()
  panel: Panel = ["C", "B", "A"]
  meet.make(:panel("3m", panel))
  meet.make(:trim("3m", one_each))
  expect meet.events["3m"].sheets == meet_with_marks().events["3m"].sheets
  expect meet.make(:record(ann("d"), 8)) fails Refusal.not_on_panel(ann("d"), panel)

  meet.make(:panel("3m", panel + ["D"]))
  meet.make(:record(ann("d"), 8))
  expect meet.anns_average() == 7.5
}

test "a panel is only for its own event" {
  var meet = meet_with_marks()
  meet.make(:trim("1m", one_each))
  meet.make(:panel("1m", ["z"]))
  meet.make(:record(ann("d"), 8))
  expect meet.panel_of("3m") is none
}

fn in_round(round: RoundNumber, slot: Slot) -> Slot { Slot { ..slot, round } }

test "each round has its own marks, and they share the trim and the panel" {
  var meet = meet_with_marks()
  meet.make(:rounds("3m", 2))
  second = in_round(2, ann("d"))
  expect meet.make(:correct(in_round(2, ann("a")), 9)) fails Refusal.no_mark(_)
  meet.make(:record(second, 9))
  expect meet.anns_average() == 7 and meet.events["3m"].sheets[second.key()].average is none

  meet.make(:trim("3m", Trim { lowest: 0, highest: 0 }))
  expect meet.anns_average() == 7.5 and meet.events["3m"].sheets[second.key()].average == 9
  expect meet.make(:panel("3m", ["a", "b", "c"])) fails Refusal.left_off_panel(second)
}

test "a mark needs its round, and a round that has a mark can't be removed" {
  var meet = meet_with_marks()
  third = in_round(3, ann("a"))
  expect meet.make(:rounds("1m", 3)) fails Refusal.no_event("1m")
  expect meet.make(:record(third, 9)) fails Refusal.no_round("3m", 1)

  meet.make(:rounds("3m", 4))
  meet.make(:record(third, 9))
  meet.make(:rounds("3m", 3))
  expect meet.make(:rounds("3m", each(1, 2))) fails Refusal.round_in_use(third.dive())

  meet.make(:withdraw(third))
  meet.make(:rounds("3m", 1))
  expect meet == meet_with_marks()
}

test "a difficulty changes no mark, and outlasts changes to the marks and the trim" {
  var meet = meet_with_marks()
  dive = ann("a").dive()
  meet.make(:difficulty(dive, 2.4))
  meet.make(:difficulty(dive, 1.7))
  meet.make(:correct(ann("b"), 7))
  meet.make(:trim("3m", one_each))
  expect meet.events["3m"].sheet_at(1, "Ann")?.difficulty == 1.7 and meet.anns_average() == 7

  meet.make(:difficulty(dive, none))
  expect meet.make(:difficulty(dive, none)) fails Refusal.no_difficulty(dive)
  expect meet == meet_with_marks()
}

test "a difficulty alone keeps its dive listed, and its round from being removed" {
  var meet = meet_with_marks()
  slot = in_round(2, ann("a"))
  expect meet.make(:difficulty(slot.dive(), 2)) fails Refusal.no_round("3m", 1)
  meet.make(:rounds("3m", 2))
  meet.make(:difficulty(slot.dive(), 2))
  meet.make(:record(slot, 7))
  meet.make(:withdraw(slot))
  expect meet.make(:rounds("3m", 1)) fails Refusal.round_in_use(slot.dive())

  meet.make(:difficulty(slot.dive(), none))
  meet.make(:rounds("3m", 1))
  expect meet == meet_with_marks()
}

fn anne(judge: Str) -> Slot { Slot { ..ann(judge), competitor: "Anne" } }

test "a renamed row keeps its place, and rows that join take the new name's" {
  var meet = meet_with_marks()
  meet.make(:rounds("3m", 2))
  bo = Slot { ..ann("a"), competitor: "Bo" }
  for slot in [bo, anne("d"), in_round(2, ann("a")), in_round(2, bo)] {
    meet.make(:record(slot, 8))
  }

  meet.make(:rename("3m", "Ann", "Anne"))
  event = meet.events["3m"]
  expect event.sheets.map((key, _) => (key.round, copy key.competitor))
    == [(1, "Bo"), (1, "Anne"), (2, "Anne"), (2, "Bo")]
  expect event.sheet_at(1, "Anne")?.average == 7.5 and meet.score_at(in_round(2, anne("a"))) == 8
}

test "rows that join keep the new name's difficulty, or else the old one's" (
  anns: Difficulty?,
  annes: Difficulty,
) {
  var meet = meet_with_marks()
  if anns is not none { meet.make(:difficulty(ann("a").dive(), anns)) }
  meet.make(:difficulty(anne("a").dive(), annes))
  meet.make(:rename("3m", "Anne", "Ann"))
  expect meet.events["3m"].sheet_at(1, "Ann")?.difficulty == (anns else annes)
}

test "a judge's mark in both rows counts once if it's the same, and stops the rename if it isn't" {
  var meet = meet_with_marks()
  slot = anne(each("b", "B"))
  meet.make(:record(slot, 8))
  before = copy meet
  expect meet.make(:rename("3m", "Anne", "Ann")) fails Refusal.marks_conflict(_, _, _, _)
  expect meet == before

  meet.make(:correct(slot, 7))
  meet.make(:rename("3m", "Anne", "Ann"))
  expect meet == meet_with_marks()
}

test "a rename needs an event and a listed dive, and does nothing if the name stays" {
  var meet = meet_with_marks()
  expect meet.make(:rename("1m", "Ann", "Bo")) fails Refusal.no_event("1m")
  expect meet.make(:rename("3m", "Bo", each("Ann", "Bo"))) fails Refusal.no_competitor("3m", "Bo")
  meet.make(:rename("3m", "Ann", "Ann"))
  expect meet == meet_with_marks()
}
