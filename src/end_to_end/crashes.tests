// A change is saved whole or not at all, whatever fails and whenever it does.
import server/scenarios { check_all_or_nothing, start_command }
import ../main {
  MeetFiles, Sample, read_meet, scores, split_ann, with_meet, with_no_meet, write_meet,
}

// A command that's run again after it was committed adds a second line, with no further effect.
const history: List<Text> = ["meet/changes.jsonl", "meet/head.json"]

// This tries a kill, a power cut and a failing disk at each file operation, and during recovery.
fn check_survives_faults(arguments: Str) {
  check_all_or_nothing(arguments, reads: ["meet show", "meet standings 3m"], ignored_files: history)
}

test "whatever fails, a change and its averages are saved together or not at all" with scenarios {
  set_time_limit(120s)
  sample =
    each(Sample.retrim, Sample.record, Sample.correct, Sample.withdraw, Sample.panel, Sample.rounds)
  with_meet(() => check_survives_faults(sample.arguments))
}

test "whatever fails, a change to a dive in a later round is saved whole or not at all"
    with scenarios {
  set_time_limit(120s)
  command = each("difficulty 3m Ann 2.4", "difficulty 3m Ann none", "record 3m Ann J3 8")
  with_meet(() => {
    expect scores("rounds 3m 2").exit_code == 0
    for earlier in ["difficulty 3m Ann 2", "record 3m Ann J1 7", "record 3m Ann J2 6"] {
      expect scores("{earlier} --round 2").exit_code == 0
    }

    check_survives_faults("meet {command} --round 2")
  })
}

test "whatever fails, a rename is saved in every round or in none" with scenarios {
  set_time_limit(120s)
  name = each("Ann", "ANNE", "Bo")
  with_meet(() => {
    split_ann()
    check_survives_faults("meet rename 3m Anne {name}")
  })
}

test "whatever fails while an earlier crash is cleaned up, nothing is lost" with scenarios {
  set_time_limit(120s)
  torn = `{"change":{"rec`
  leftover = each(torn + "", torn + "x".repeat(500) + "\n")
  with_meet(() => {
    files = read_meet()
    write_meet(MeetFiles { ..files, log: files.log + leftover })
    check_survives_faults(Sample.correct.arguments)
  })
}

test "whatever fails, a new meet can be started" with scenarios {
  with_no_meet(() => check_survives_faults(Sample.open_event.arguments))
}

test "a change stays saved if nobody reads the answer" with scenarios {
  with_meet(() => {
    process = start_command("meet record 3m Bo J1 8")
    process.close_output()
    expect process.wait_for_exit(1m) == 4
    expect scores("show").stdout.contains("J1=8.00")
  })
}
