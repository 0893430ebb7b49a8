// What the scorekeeper is told when a change or an event doesn't fit the meet.
import ./meets { Dive, Refusal, RoundNumber }

// `typed_round` is the command's `--round`, if it had one.
pub fn explain(refusal: Refusal, typed_round: RoundNumber?) -> Text {
  match refusal {
    :no_event(name) => "there's no event called {name}; `trim` opens one"
    :no_round(name, count) => "{name} has only {count.with_noun("round", "rounds")}"
    :round_needed(name, count) => "{name} has {count} rounds; `--round` says which one"
    :no_mark(slot) =>
      "{slot.judge} hasn't marked {slot.competitor} in " + occasion(slot.dive(), typed_round)
    :already_marked(slot, score) => "{slot.judge} already gave {slot.competitor} {score} in "
      + "{occasion(slot.dive(), typed_round)}; `correct` changes it"
    :twin_withdrawn(slot) => "a mark with matching names has already been withdrawn; to withdraw "
      + "{slot.judge}'s for {slot.competitor} in {occasion(slot.dive(), typed_round)} too, "
      + "copy its names from `show`"
    :not_on_panel(slot, panel) =>
      "{slot.judge} isn't on the panel for {slot.event}, which is {panel.join(", ")}"
    :left_off_panel(slot) => "that panel leaves out {slot.judge}, who has marked "
      + "{slot.competitor} in {occasion(slot.dive(), typed_round)}"
    :round_in_use(dive) => "round {dive.round} of {dive.event} can't be removed, "
      + "since {dive.competitor} has a dive in it"
    :no_difficulty(dive) => "{dive.competitor} has no difficulty in {occasion(dive, typed_round)}"
    :twin_cleared(dive) => "a difficulty under a matching name has already been removed; to remove "
      + "{dive.competitor}'s in {occasion(dive, typed_round)} too, copy that name from `show`"
    :no_competitor(event, competitor) => "{competitor} has no dive in {event}"
    :twin_renamed(event, competitor) => "a competitor with a matching name has already been "
      + "renamed; to rename {competitor} in {event} too, copy that name from `show`"
    :marks_conflict(dive, mark, to, other) => "{mark.judge} gave {dive.competitor} {mark.score} "
      + "and {to} {other.score} in round {dive.round} of {dive.event}; "
      + "`correct` or `withdraw` one of them first"
  }
}

fn occasion(dive: Dive, typed_round: RoundNumber?) -> Text {
  if dive.round == 1 and typed_round is none { return dive.event }
  "round {dive.round} of {dive.event}"
}
