// Runs commands beside the model in model.tests, and compares all that they print.
import server/scenarios { CommandResult }
import ../main { refusal, scores, with_no_meet }
import ../model { Complaint, Judge, Model, Row, Spelling, Spellings, Step }

fn check_against_model(steps: [(Step, Spellings)]) {
  with_no_meet(() => {
    var expected = Model {}
    for (step, spellings) in steps {
      answer = (CommandResult {
        stdout: expected.follow(step, spellings),
      }) catch Complaint(complaint) {
        CommandResult { ..refusal(complaint.message), exit_code: complaint.exit_code }
      }

      expect unaligned(scores(step.arguments(spellings))) == answer
      expect unaligned(scores("show")) == CommandResult { stdout: expected.shown() }
      expect unaligned(scores("standings 'éıiί efalse'"))
        == CommandResult { stdout: expected.standings() }
    }
  })
}

// Keeps the lines, but not the spaces that line up their columns.
fn unaligned(result: CommandResult) -> CommandResult {
  lines = result.stdout.split('\n').map(line => line.words().list().join(" "))
  CommandResult { ..result, stdout: lines.join("\n") }
}

fn spelled(steps: [Step], spelling: Spelling) -> List<(Step, Spellings)> {
  steps.map(
    step => (
      step,
      Spellings { event: spelling, competitor: spelling, judge: spelling, new_name: spelling },
    )
  )
}

const first_row = Row { event: false, competitor: false }
const first_dive = Row { ..first_row, round: 1 }
const second_dive = Row { ..first_row, round: 2 }

test "the commands agree with a simple model" (steps: List<(Step, Spellings)>) with scenarios {
  // One competitor starts with every judge's mark, so that even a short run has averages to move.
  var opening: List<Step> = [:trim(false, 1, 1)]
  for judge in 0..5 { opening.push(:record(first_row, judge, 16 - judge)) }

  check_against_model(opening.map(step => (step, Spellings {})) + steps)
}

test "each command and refusal agrees with the model for every two spellings" with scenarios {
  (first, second) = (each(Spelling.all), each(Spelling.all))
  opening: List<Step> = [:trim(false, 0, 0), :record(first_row, 0, 12), :record(first_row, 1, 13)]
  later: List<Step> = [
    :record(first_row, 0, 14),
    :record(first_row, 2, 12),
    :record(Row { event: true, competitor: false }, 0, 12),
    :correct(first_row, 1, 12),
    :correct(first_row, 1, 21),
    :correct(Row { event: false, competitor: true }, 1, 12),
    :trim(false, 1, 0),
    :withdraw(first_row, 0),
    :withdraw(first_row, 0),
  ]
  check_against_model(spelled(opening, first) + spelled(later, second))
}

test "panels agree with the model, however the marks, the panel and later steps are spelled"
    with scenarios {
  (first, second) = (each(Spelling.all), each(Spelling.all))
  second_row = Row { event: false, competitor: true }
  opening: List<Step> = [:trim(false, 0, 0), :record(first_row, 0, 12)]
  panels: List<Step> = [
    :panel(true, Set.of([0])),
    :panel(false, Set.of([1, 2])),
    :panel(false, Set.of([2, 0, 1])),
  ]
  later: List<Step> = [
    :record(first_row, 0, 14),
    :record(first_row, 1, 13),
    :record(second_row, 3, 13),
    :record(second_row, 0, 13),
    :correct(first_row, 2, 15),
    :trim(false, 1, 0),
    :withdraw(first_row, 1),
    :panel(false, Set.of([0, 3])),
    :record(first_row, 1, 13),
    :record(first_row, 3, 13),
  ]
  check_against_model(spelled(opening, first) + spelled(panels, second) + spelled(later, first))
}

test "the commands agree with the model in an event with rounds" (steps: List<(Step, Spellings)>)
    with scenarios {
  var opening: List<Step> = [:trim(false, 1, 0), :rounds(false, 2), :difficulty(second_dive, 13)]
  for judge in 0..2 {
    opening.push(:record(first_dive, judge, 16 - judge))
    opening.push(:record(second_dive, judge, 13 + judge))
  }

  check_against_model(spelled(opening, :lower) + steps)
}

test "rounds agree with the model for every two spellings" with scenarios {
  (first, second) = (each(Spelling.all), each(Spelling.all))
  opening: List<Step> = [:trim(false, 0, 0), :rounds(false, 3), :record(second_dive, 1, 12)]
  later: List<Step> = [
    :record(first_row, 0, 14),
    :record(first_dive, 0, 14),
    :record(second_dive, 1, 13),
    :correct(first_dive, 1, 13),
    :panel(false, Set.of([0])),
    :rounds(false, 1),
    :withdraw(second_dive, 1),
    :rounds(false, 1),
    :withdraw(first_dive, 0),
    :record(first_row, 0, 14),
  ]
  check_against_model(spelled(opening, first) + spelled(later, second))
}

test "difficulties agree with the model for every two spellings" with scenarios {
  (first, second) = (each(Spelling.all), each(Spelling.all))
  opening: List<Step> = [:trim(false, 0, 0), :rounds(false, 2), :difficulty(second_dive, 11)]
  later: List<Step> = [
    :record(first_dive, 0, 13),
    :difficulty(first_dive, none),
    :record(second_dive, 0, 13),
    :panel(false, Set.of([0, 1])),
    :record(second_dive, 1, 14),
    :difficulty(second_dive, 13),
    :trim(false, 1, 0),
    :withdraw(second_dive, 0),
    :withdraw(second_dive, 1),
    :rounds(false, 1),
    :difficulty(second_dive, none),
  ]
  check_against_model(spelled(opening, first) + spelled(later, second))
}

test "renames agree with the model for every two spellings" with scenarios {
  (first, second) = (each(Spelling.all), each(Spelling.all))
  other = Row { ..second_dive, competitor: true }
  opening: List<Step> = [
    :trim(false, 0, 0),
    :rounds(false, 2),
    :difficulty(first_dive, 11),
    :record(second_dive, 0, 12),
  ]
  later: List<Step> = [
    :record(other, 0, 13),
    :rename(false, false, true),
    :correct(other, 0, 12),
    :rename(false, true, false),
    :rename(false, true, false),
    :rename(false, false, false),
    :rename(false, false, true),
    :record(first_dive, 0, 14),
  ]
  check_against_model(spelled(opening, first) + spelled(later, second))
}

// Generated steps seldom give two competitors marks that can be joined, so these use just two
// scores.
test "any two competitors' rows join as they do in the model" (
  entries: List<(Bool, Bool, Judge?, Bool, Spellings)>,
) with scenarios {
  filling = entries.map(((competitor, is_first, judge, is_high, spellings)) => {
    row = Row { event: false, competitor, round: if is_first { 1 } else { 2 } }
    value = if is_high { 13 } else { 12 }
    (
      judge.map(marker => Step.record(row, marker, value)) else Step.difficulty(row, value),
      spellings,
    )
  })

  opening = spelled([:trim(false, 1, 0), :rounds(false, 2)], :lower)
  check_against_model(opening + filling + spelled([:rename(false, true, false)], :upper))
}
