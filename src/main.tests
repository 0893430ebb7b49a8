// These tests run the real main on a simulated machine.
import crc
import server/scenarios { CommandResult, read_file, run_command, write_file }

pub fn scores(arguments: Str) -> CommandResult { run_command("meet {arguments}") }

pub fn printed(lines: [Text]) -> CommandResult { CommandResult { stdout: as_text(lines) } }

pub fn refusal(message: Str) -> CommandResult {
  CommandResult { exit_code: 1, stderr: "scores: {message}\n" }
}

pub fn as_text(lines: [Text]) -> Text { lines.join("\n") + "\n" }

pub fn with_no_meet(scene: fn()) { scenarios.run(main, autostart: false, scene) }

// Runs a test's commands on a meet in which Ann has three marks.
pub fn with_meet(scene: fn()) {
  with_no_meet(() => {
    expect scores("trim 3m --lowest 1 --highest 1") == CommandResult { stdout: "saved\n" + heading }
    for mark in ["J1 7", "J2 6", "J3 9.5"] { expect scores("record 3m Ann {mark}").exit_code == 0 }
    scene()
  })
}

pub const heading = "3m (drops 1 lowest, 1 highest)\n"

pub fn round_heading(round: Int, count: Int) -> Text {
  "3m, round {round} of {count} (drops 1 lowest, 1 highest)\n"
}

// Gives Ann and Anne a row each in round 1, and a mark each from J1 in round 2.
pub fn split_ann() {
  for command in [
    "rounds 3m 2",
    "record 3m Anne J4 8 --round 1",
    "difficulty 3m Anne 2 --round 1",
    "record 3m Ann J1 5 --round 2",
    "record 3m Anne j1 5 --round 2",
  ] {
    expect scores(command).exit_code == 0
  }
}

// What a meet's folder holds.
pub data MeetFiles { log: Text, head: Text }

// Runs a test's commands on a meet that was saved before it began.
pub fn with_saved_meet(files: MeetFiles, scene: fn()) {
  with_no_meet(() => {
    write_meet(files)
    scene()
  })
}

// Returns the log with a head that covers all of it.
pub fn committed(log: Str) -> MeetFiles {
  MeetFiles { log, head: "\{\"size\":{log.size},\"crc32\":{crc.crc32(0, log)}}" }
}

pub fn read_meet() -> MeetFiles {
  MeetFiles {
    log: read_file("meet/changes.jsonl") else panic("the meet has a log"),
    head: read_file("meet/head.json") else panic("the meet has a head"),
  }
}

pub fn write_meet(files: MeetFiles) {
  write_file("meet/changes.jsonl", files.log)
  write_file("meet/head.json", files.head)
}

// The commands have to leave both of the meet's files byte for byte as they were.
pub fn expect_no_change(commands: fn()) {
  before = read_meet()
  commands()
  expect read_meet() == before
}

// Saves an 8 from J1 without going through the command, so that the name isn't checked or matched.
pub fn add_first_mark_to_files(competitor: Str) {
  line = `{"change":{"record":[{"event":"3m","competitor":"NAME","judge":"J1"},8.00]},`
    + `"averages":[{"competitor":"NAME","average":null}]}`
  write_meet(committed(read_meet().log + line.replace("NAME", competitor) + "\n"))
}

// Each kind of command, as it would be run in `with_meet`.
pub table Sample | arguments: Str {
  open_event     | "meet trim 1m --lowest 0 --highest 0"
  retrim         | "meet trim 3m --lowest 0 --highest 1"
  record         | "meet record 3m Ann J4 8"
  rival          | "meet record 3m Ann J4 3"
  correct        | "meet correct 3m Ann J1 5"
  withdraw       | "meet withdraw 3m Ann J1"
  panel          | "meet panel 3m J1 J2 J3"
  rounds         | "meet rounds 3m 2"
  difficulty     | "meet difficulty 3m Ann 2.4"
  rename         | "meet rename 3m Ann Anne"
  show           | "meet show"
  standings      | "meet standings 3m"
}

test "a correction lets a dropped mark count again" with scenarios {
  with_meet(() => {
    expect scores("show").stdout == heading + "Ann  7.00  (J2=6.00)  J1=7.00  (J3=9.50)\n"
    expect scores("correct 3m Ann J1 5").stdout
      == "saved\n" + heading + "Ann  6.00  (J1=5.00)  J2=6.00  (J3=9.50)\n"
  })
}

test "withdrawing marks takes away the average, and then the competitor" with scenarios {
  with_meet(() => {
    expect scores("withdraw 3m Ann J1").stdout
      == "saved\n" + heading + "Ann  no average yet  J2=6.00  J3=9.50\n"
    expect scores("withdraw 3m Ann J1") == refusal("J1 hasn't marked Ann in 3m")
    expect scores("withdraw 3m Ann J2").exit_code == 0
    expect scores("withdraw 3m Ann J3").stdout == "saved\n" + heading
    expect scores("show").stdout == heading
  })
}

test "events are shown together or alone, each with its own trim" with scenarios {
  with_meet(() => {
    for command in ["trim 1m --lowest 0 --highest 1", "record 1m Bo J1 8"] {
      expect scores(command).exit_code == 0
    }

    second = "1m (drops 0 lowest, 1 highest)\nBo  no average yet  J1=8.00\n"
    expect scores("show 1m").stdout == second
    expect scores("show").stdout == scores("show 3m").stdout + "\n" + second
  })
}

test "a refusal says why, and changes nothing" with scenarios {
  with_meet(() => {
    expect_no_change(() => {
      expect scores("record 3m Ann J1 8")
        == refusal("J1 already gave Ann 7.00 in 3m; `correct` changes it")
      expect scores("correct 3m Ann J4 8") == refusal("J4 hasn't marked Ann in 3m")
      expect scores("record 1m Ann J1 8") == refusal("there's no event called 1m; `trim` opens one")
      expect scores("show 1m") == refusal("there's no event called 1m; `trim` opens one")
      expect run_command("meat record 3m Ann J1 8")
        == refusal("there's no meet in meat; `trim` starts one")
      expect run_command("meat show") == refusal("there's no meet in meat; `trim` starts one")
    })
  })
}

test "a bad mark, count or name is a usage error" with scenarios {
  with_meet(() => {
    for mark in ["-1", "7.555", "7,5", "seven", "92233720368547758.08"] {
      expect scores("record 3m Bo J1 {mark}").exit_code == 2
    }

    expect scores("trim 3m --lowest -1 --highest 1").exit_code == 2
    expect scores("record 3m ' ' J1 7").exit_code == 2
    expect scores("record 3m 'Bo\u{1b}' J1 7").exit_code == 2
  })
}

test "a mark runs from 0 to 10, and the message for any other gives the limit" with scenarios {
  command = each("record 3m Bo J1", "correct 3m Ann J1")
  (accepted, shown) = each(("0", "0.00"), ("9.99", "9.99"), ("10", "10.00"))
  with_meet(() => {
    expect_no_change(() => {
      for mark in ["10.01", "10.001", "75", "1e3", "92233720368547758.08", "-0.01"] {
        result = scores("{command} {mark}")
        expect result.exit_code == 2 and result.stderr.contains("from 0 to 10")
      }
    })

    expect scores("{command} {accepted}").stdout.contains("J1={shown}")
  })
}

test "an unknown command called MARK isn't taken for a bad mark" with scenarios {
  with_meet(() => {
    expect scores("MARK 3m Bo J1 7")
      == CommandResult { exit_code: 2, stderr: "scores: unknown command MARK (see --help)\n" }
  })
}

test "a panel refuses other judges, and can't leave out one who has a mark" with scenarios {
  with_meet(() => {
    expect scores("panel 3m J1 J2") == refusal("that panel leaves out J3, who has marked Ann in 3m")
    expect scores("panel 3M ' j3 ' J1 J2").stdout
      == "saved\n"
        + "3m (drops 1 lowest, 1 highest; panel j3, J1, J2)\n"
        + "Ann  7.00  (J2=6.00)  J1=7.00  (J3=9.50)\n"

    expect_no_change(() => {
      expect scores("record 3m Bo J11 8")
        == refusal("J11 isn't on the panel for 3m, which is j3, J1, J2")
      expect scores("panel 1m J1") == refusal("there's no event called 1m; `trim` opens one")
      expect run_command("meat panel 3m J1")
        == refusal("there's no meet in meat; `trim` starts one")
    })
  })
}

test "a panel with no judge, a bad name or two that match is a usage error" with scenarios {
  with_meet(() => {
    expect_no_change(() => {
      expect scores("panel 3m").exit_code == 2
      for more in ["' '", "'\u{200b}'", "'J4\u{1b}'", "J1", "' j1'", "'Jo Li' 'Jo  Li'"] {
        expect scores("panel 3m J1 J2 J3 {more}").exit_code == 2
      }
    })
  })
}

test "each round has its own table, in the order that it was entered" with scenarios {
  first = round_heading(1, 3) + "Ann  7.00  (J2=6.00)  J1=7.00  (J3=9.50)\n\n"
  with_meet(() => {
    expect scores("rounds 3M 3").stdout
      == "saved\n{first}{round_heading(2, 3)}\n{round_heading(3, 3)}"
    expect scores("record 3m 'Bo Li' J1 8 --round 3").exit_code == 0
    expect scores("record 3m ANN J1 5 --round 3").stdout
      == "saved\n{round_heading(3, 3)}Ann  no average yet  J1=5.00\n"
    expect scores("show").stdout
      == "{first}{round_heading(2, 3)}\n{round_heading(3, 3)}"
        + "Bo Li  no average yet  J1=8.00\n"
        + "Ann    no average yet  J1=5.00\n"
  })
}

test "a dive's round has to be one of its event's, and be named if there are several"
    with scenarios {
  command =
    each("record 3m Ann J4 8", "correct 3m Ann J1 8", "withdraw 3m Ann J1", "difficulty 3m Ann 2")
  with_meet(() => {
    expect scores("{command} --round 2") == refusal("3m has only 1 round")
    expect scores("rounds 3m 2").exit_code == 0
    expect_no_change(() => {
      expect scores(command) == refusal("3m has 2 rounds; `--round` says which one")
      for round in ["3", "21", "9".repeat(50)] {
        expect scores("{command} --round {round}") == refusal("3m has only 2 rounds")
      }

      for round in ["0", "-1", "1.5", "1e0", "two", "''", "-" + "9".repeat(50)] {
        expect scores("{command} --round {round}").exit_code == 2
      }
    })

    expect scores("{command} --round 1").stdout.starts_with("saved\n" + round_heading(1, 2))
  })
}

test "an event has 1 to 20 rounds, and only empty ones can be removed" with scenarios {
  with_meet(() => {
    before = scores("show").stdout
    for count in ["0", "21", "-1", "2.5", "two", ""] {
      expect scores("rounds 3m {count}").exit_code == 2
    }

    expect scores("rounds 1m 2") == refusal("there's no event called 1m; `trim` opens one")
    expect run_command("meat rounds 3m 2") == refusal("there's no meet in meat; `trim` starts one")
    for command in ["rounds 3m 20", "record 3m Bo J1 8 --round 20", "rounds 3m 20"] {
      expect scores(command).exit_code == 0
    }

    expect scores("rounds 3m 19")
      == refusal("round 20 of 3m can't be removed, since Bo has a dive in it")
    expect scores("withdraw 3m Bo J1 --round 20").stdout == "saved\n" + round_heading(20, 20)
    expect scores("rounds 3m 1").stdout == "saved\n" + before
  })
}

test "an event's rows have a cell for the difficulty just while any of its dives has one"
    with scenarios {
  with_meet(() => {
    before = scores("show")
    expect scores("difficulty 3m Bo 2").stdout == "saved\n{heading}Bo  no average yet  DD 2.0: ?\n"
    expect scores("correct 3m Ann J1 7").stdout
      == "saved\n{heading}Ann  7.00  no DD  (J2=6.00)  J1=7.00  (J3=9.50)\n"
    expect scores("difficulty 3m ann 2.4").exit_code == 0
    expect scores("show").stdout
      == heading
        + "Ann            7.00  DD 2.4: 50.40  (J2=6.00)  J1=7.00  (J3=9.50)\n"
        + "Bo   no average yet  DD 2.0: ?\n"

    expect scores("difficulty 3m bo none").stdout == "saved\n" + heading
    expect scores("difficulty 3m Ann none").stdout == "saved\n" + before.stdout
    expect scores("difficulty 3m Ann none") == refusal("Ann has no difficulty in 3m")
    expect scores("show") == before
  })
}

test "a difficulty runs from 1 to 9.9, and needs a meet and an event" with scenarios {
  with_meet(() => {
    expect_no_change(() => {
      for typed in ["0", "0.9", "10", "9.91", "2.45", "-2", "2,4", "None", "''", "9".repeat(50)] {
        result = scores("difficulty 3m Ann {typed}")
        expect result.exit_code == 2 and result.stderr.contains("from 1 to 9.9")
      }

      expect scores("difficulty 1m Ann 2")
        == refusal("there's no event called 1m; `trim` opens one")
      expect run_command("meat difficulty 3m Ann 2")
        == refusal("there's no meet in meat; `trim` starts one")
    })

    for (typed, cell) in [("1", "1.0: 21.00"), ("9.9", "9.9: 207.90"), ("2.40", "2.4: 50.40")] {
      expect scores("difficulty 3m Ann {typed}").stdout.contains("  DD {cell}  ")
    }
  })
}

test "equal totals share a place, are listed by name, and skip the places that they cover"
    with scenarios {
  with_no_meet(() => {
    for command in ["trim 3m --lowest 0 --highest 0", "rounds 3m 2"] {
      expect scores(command).exit_code == 0
    }

    expect scores("standings 3m") == printed(["3m standings"])
    expect scores("difficulty 3m Di 2 --round 2").exit_code == 0
    for (name, round, difficulty) in [
      ("Cy", 2, "2.4"),
      ("Bo Li", 1, "2.4"),
      ("Ann", 2, "2"),
      ("Ann", 1, "2.4"),
    ] {
      expect scores("difficulty 3m '{name}' {difficulty} --round {round}").exit_code == 0
      for mark in ["J1 7", "J2 7.5", "J3 7.5"] {
        expect scores("record 3m '{name}' {mark} --round {round}").exit_code == 0
      }
    }

    expect scores("standings 3m") == printed([
      "3m standings",
      "1  Ann    96.80  52.80  44.00",
      "2  Bo Li  52.80  52.80      ?",
      "2  Cy     52.80      ?  52.80",
      "4  Di      0.00      ?      ?",
    ])
  })
}

test "standings need a meet and an event, line up two-digit places, and change nothing"
    with scenarios {
  with_meet(() => {
    expect scores("standings 1m") == refusal("there's no event called 1m; `trim` opens one")
    expect run_command("meat standings 3m") == refusal("there's no meet in meat; `trim` starts one")
    expect scores("trim 3m --lowest 0 --highest 0").exit_code == 0
    for name in ["é", "b", "Z", "c1", "c2", "c3", "c10", "c4", "c5"] {
      for command in ["record 3m {name} J1 10", "difficulty 3m {name} 4"] {
        expect scores(command).exit_code == 0
      }
    }

    expect_no_change(() => {
      tied: List<Text> = ["Z  ", "b  ", "c1 ", "c10", "c2 ", "c3 ", "c4 ", "c5 ", "é  "]
      expect scores("standings 3m").stdout
        == "3m standings\n"
          + tied.map(name => " 1  {name}  120.00  120.00\n").join("")
          + "10  Ann    0.00       ?\n"
    })
  })
}

test "a rename needs a meet, an event, a listed dive and a good name, and takes no round"
    with scenarios {
  with_meet(() => {
    expect_no_change(() => {
      expect run_command("meat rename 3m Ann Bo")
        == refusal("there's no meet in meat; `trim` starts one")
      expect scores("rename 1m Ann Bo") == refusal("there's no event called 1m; `trim` opens one")
      expect scores("rename 3m Bo Ann") == refusal("Bo has no dive in 3m")
      for rest in ["", "''", "'\u{200b}'", "'Bo\u{1b}'", "Bo --round 1"] {
        expect scores("rename 3m Ann {rest}").exit_code == 2
      }
    })
  })
}

test "a judge's two different marks in one round stop the rename in every round" with scenarios {
  remedy = each("correct 3m Anne J1 5", "withdraw 3m Anne J1")
  with_meet(() => {
    split_ann()
    expect scores("correct 3m Anne J1 6 --round 2").exit_code == 0
    expect_no_change(() => {
      expect scores("rename 3m Anne Ann") == refusal(
        "j1 gave Anne 6.00 and Ann 5.00 in round 2 of 3m; `correct` or `withdraw` one of them first"
      )
    })

    expect scores("{remedy} --round 2").exit_code == 0
    expect scores("rename 3m Anne Ann").stdout
      == "saved\n{round_heading(1, 2)}"
        + "Ann  7.50  DD 2.0: 45.00  (J2=6.00)  J1=7.00  J4=8.00  (J3=9.50)\n"
        + "\n{round_heading(2, 2)}Ann  no average yet  no DD  J1=5.00\n"
  })
}
