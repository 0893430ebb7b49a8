// These tests run the real main on a simulated machine.
import crc
import server/scenarios { CommandResult, read_file, run_command, write_file }

pub fn scores(arguments: Str) -> CommandResult { run_command("meet {arguments}") }

pub fn printed(lines: [Text]) -> CommandResult { CommandResult { stdout: as_text(lines) } }

pub fn refusal(message: Str) -> CommandResult {
  CommandResult { exit_code: 1, stderr: "scores: {message}\n" }
}

pub fn as_text(lines: [Text]) -> Text { lines.join("\n") + "\n" }

pub fn with_no_meet(scene: fn()) { scenarios.run(main, autostart: false, scene) }

// Runs a test's commands on a meet in which Ann has three marks.
pub fn with_meet(scene: fn()) {
  with_no_meet(() => {
    expect scores("trim 3m --lowest 1 --highest 1") == CommandResult { stdout: "saved\n" + heading }
    for mark in ["J1 7", "J2 6", "J3 9.5"] { expect scores("record 3m Ann {mark}").exit_code == 0 }
    scene()
  })
}

pub const heading = "3m (drops 1 lowest, 1 highest)\n"

pub fn round_heading(round: Int, count: Int) -> Text {
  "3m, round {round} of {count} (drops 1 lowest, 1 highest)\n"
}

// Gives Ann and Anne a row each in round 1, and a mark each from J1 in round 2.
pub fn split_ann() {
  for command in [
    "rounds 3m 2",
    "record 3m Anne J4 8 --round 1",
    "difficulty 3m Anne 2 --round 1",
    "record 3m Ann J1 5 --round 2",
    "record 3m Anne j1 5 --round 2",
  ] {
    expect scores(command).exit_code == 0
  }
}

// What a meet's folder holds.
pub data MeetFiles { log: Text, head: Text }

// Runs a test's commands on a meet that was saved before it began.
pub fn with_saved_meet(files: MeetFiles, scene: fn()) {
  with_no_meet(() => {
    write_meet(files)
    scene()
  })
}

// Returns the log with a head that covers all of it.
pub fn committed(log: Str) -> MeetFiles {
  MeetFiles { log, head: "\{\"size\":{log.size},\"crc32\":{crc.crc32(0, log)}}" }
}

pub fn read_meet() -> MeetFiles {
  MeetFiles {
    log: read_file("meet/changes.jsonl") else panic("the meet has a log"),
    head: read_file("meet/head.json") else panic("the meet has a head"),
  }
}

pub fn write_meet(files: MeetFiles) {
  write_file("meet/changes.jsonl", files.log)
  write_file("meet/head.json", files.head)
}

// The commands have to leave both of the meet's files byte for byte as they were.
pub fn expect_no_change(commands: fn()) {
  before = read_meet()
  commands()
  expect read_meet() == before
}

// Saves an 8 from J1 without going through the command, so that the name isn't checked or matched.
pub fn add_first_mark_to_files(competitor: Str) {
  line = `{"change":{"record":[{"event":"3m","competitor":"NAME","judge":"J1"},8.00]},`
    + `"averages":[{"competitor":"NAME","average":null}]}`
  write_meet(committed(read_meet().log + line.replace("NAME", competitor) + "\n"))
}

// Each kind of command, as it would be run in `with_meet`.
pub table Sample | arguments: Str {
  open_event     | "meet trim 1m --lowest 0 --highest 0"
  retrim         | "meet trim 3m --lowest 0 --highest 1"
  record         | "meet record 3m Ann J4 8"
  rival          | "meet record 3m Ann J4 3"
  correct        | "meet correct 3m Ann J1 5"
  withdraw       | "meet withdraw 3m Ann J1"
  panel          | "meet panel 3m J1 J2 J3"
  rounds         | "meet rounds 3m 2"
  difficulty     | "meet difficulty 3m Ann 2.4"
  rename         | "meet rename 3m Ann Anne"
  show           | "meet show"
  standings      | "meet standings 3m"
}

test "a correction lets a dropped mark count again" with scenarios {
  with_meet(() => {
    expect scores("show").stdout == heading + "Ann  7.00  (J2=6.00)  J1=7.00  (J3=9.50)\n"
    expect scores("correct 3m Ann J1 5").stdout
      == "saved\n" + heading + "Ann  6.00  (J1=5.00)  J2=6.00  (J3=9.50)\n"
  })
}

test "withdrawing marks takes away the average, and then the competitor" with scenarios {
  with_meet(() => {
    expect scores("withdraw 3m Ann J1").stdout
      == "saved\n" + heading + "Ann  no average yet  J2=6.00  J3=9.50\n"
    expect scores("withdraw 3m Ann J1") == refusal("J1 hasn't marked Ann in 3m")
    expect scores("withdraw 3m Ann J2").exit_code == 0
    expect scores("withdraw 3m Ann J3").stdout == "saved\n" + heading
    expect scores("show").stdout == heading
  })
}

test "events are shown together or alone, each with its own trim" with scenarios {
  with_meet(() => {
    for command in ["trim 1m --lowest 0 --highest 1", "record 1m Bo J1 8"] {
      expect scores(command).exit_code == 0
    }

    second = "1m (drops 0 lowest, 1 highest)\nBo  no average yet  J1=8.00\n"
    expect scores("show 1m").stdout == second
    expect scores("show").stdout == scores("show 3m").stdout + "\n" + second
  })
}

test "a name matches whatever its case and the spaces around it" with scenarios {
  with_meet(() => {
    expect scores("record 3M ann j1 8")
      == refusal("J1 already gave Ann 7.00 in 3m; `correct` changes it")
    for command in [
      "trim 3M --lowest 1 --highest 1",
      "correct 3M ' ANN ' j1 8",
      "withdraw 3M ann j2",
      "record 3M ann J4 5",
    ] {
      expect scores(command).exit_code == 0
    }

    expect scores("show").stdout == heading + "Ann  8.00  (J4=5.00)  J1=8.00  (J3=9.50)\n"
    expect scores("show 3M") == scores("show")
  })
}

test "a refusal says why, and changes nothing" with scenarios {
  with_meet(() => {
    expect_no_change(() => {
      expect scores("record 3m Ann J1 8")
        == refusal("J1 already gave Ann 7.00 in 3m; `correct` changes it")
      expect scores("correct 3m Ann J4 8") == refusal("J4 hasn't marked Ann in 3m")
      expect scores("record 1m Ann J1 8") == refusal("there's no event called 1m; `trim` opens one")
      expect scores("show 1m") == refusal("there's no event called 1m; `trim` opens one")
      expect run_command("meat record 3m Ann J1 8")
        == refusal("there's no meet in meat; `trim` starts one")
      expect run_command("meat show") == refusal("there's no meet in meat; `trim` starts one")
    })
  })
}

test "a bad mark, count or name is a usage error" with scenarios {
  with_meet(() => {
    for mark in ["-1", "7.555", "7,5", "seven", "92233720368547758.08"] {
      expect scores("record 3m Bo J1 {mark}").exit_code == 2
    }

    expect scores("trim 3m --lowest -1 --highest 1").exit_code == 2
    expect scores("record 3m ' ' J1 7").exit_code == 2
    expect scores("record 3m 'Bo\u{1b}' J1 7").exit_code == 2
  })
}

test "a mark runs from 0 to 10, and the message for any other gives the limit" with scenarios {
  command = each("record 3m Bo J1", "correct 3m Ann J1")
  (accepted, shown) = each(("0", "0.00"), ("9.99", "9.99"), ("10", "10.00"))
  with_meet(() => {
    expect_no_change(() => {
      for mark in ["10.01", "10.001", "75", "1e3", "92233720368547758.08", "-0.01"] {
        result = scores("{command} {mark}")
        expect result.exit_code == 2 and result.stderr.contains("from 0 to 10")
      }
    })

    expect scores("{command} {accepted}").stdout.contains("J1={shown}")
  })
}

test "an unknown command called MARK isn't taken for a bad mark" with scenarios {
  with_meet(() => {
    expect scores("MARK 3m Bo J1 7")
      == CommandResult { exit_code: 2, stderr: "scores: unknown command MARK (see --help)\n" }
  })
}

test "a panel refuses other judges, and can't leave out one who has a mark" with scenarios {
  with_meet(() => {
    expect scores("panel 3m J1 J2") == refusal("that panel leaves out J3, who has marked Ann in 3m")
    expect scores("panel 3M ' j3 ' J1 J2").stdout
      == "saved\n"
        + "3m (drops 1 lowest, 1 highest; panel j3, J1, J2)\n"
        + "Ann  7.00  (J2=6.00)  J1=7.00  (J3=9.50)\n"

    expect_no_change(() => {
      expect scores("record 3m Bo J11 8")
        == refusal("J11 isn't on the panel for 3m, which is j3, J1, J2")
      expect scores("panel 1m J1") == refusal("there's no event called 1m; `trim` opens one")
      expect run_command("meat panel 3m J1")
        == refusal("there's no meet in meat; `trim` starts one")
    })
  })
}

test "a panel with no judge, a bad name or two that match is a usage error" with scenarios {
  with_meet(() => {
    expect_no_change(() => {
      expect scores("panel 3m").exit_code == 2
      for more in ["' '", "'\u{200b}'", "'J4\u{1b}'", "J1", "' j1'", "'Jo Li' 'Jo  Li'"] {
        expect scores("panel 3m J1 J2 J3 {more}").exit_code == 2
      }
    })
  })
}

test "each round has its own table, in the order that it was entered" with scenarios {
  first = round_heading(1, 3) + "Ann  7.00  (J2=6.00)  J1=7.00  (J3=9.50)\n\n"
  with_meet(() => {
    expect scores("rounds 3M 3").stdout
      == "saved\n{first}{round_heading(2, 3)}\n{round_heading(3, 3)}"
    expect scores("record 3m 'Bo Li' J1 8 --round 3").exit_code == 0
    expect scores("record 3m ANN J1 5 --round 3").stdout
      == "saved\n{round_heading(3, 3)}Ann  no average yet  J1=5.00\n"
    expect scores("show").stdout
      == "{first}{round_heading(2, 3)}\n{round_heading(3, 3)}"
        + "Bo Li  no average yet  J1=8.00\n"
        + "Ann    no average yet  J1=5.00\n"
  })
}

test "a dive's round has to be one of its event's, and be named if there are several"
    with scenarios {
  command =
    each("record 3m Ann J4 8", "correct 3m Ann J1 8", "withdraw 3m Ann J1", "difficulty 3m Ann 2")
  with_meet(() => {
    expect scores("{command} --round 2") == refusal("3m has only 1 round")
    expect scores("rounds 3m 2").exit_code == 0
    expect_no_change(() => {
      expect scores(command) == refusal("3m has 2 rounds; `--round` says which one")
      for round in ["3", "21", "9".repeat(50)] {
        expect scores("{command} --round {round}") == refusal("3m has only 2 rounds")
      }

      for round in ["0", "-1", "1.5", "1e0", "two", "''", "-" + "9".repeat(50)] {
        expect scores("{command} --round {round}").exit_code == 2
      }
    })

    expect scores("{command} --round 1").stdout.starts_with("saved\n" + round_heading(1, 2))
  })
}

test "an event has 1 to 20 rounds, and only empty ones can be removed" with scenarios {
  with_meet(() => {
    before = scores("show").stdout
    for count in ["0", "21", "-1", "2.5", "two", ""] {
      expect scores("rounds 3m {count}").exit_code == 2
    }

    expect scores("rounds 1m 2") == refusal("there's no event called 1m; `trim` opens one")
    expect run_command("meat rounds 3m 2") == refusal("there's no meet in meat; `trim` starts one")
    for command in ["rounds 3m 20", "record 3m Bo J1 8 --round 20", "rounds 3m 20"] {
      expect scores(command).exit_code == 0
    }

    expect scores("rounds 3m 19")
      == refusal("round 20 of 3m can't be removed, since Bo has a dive in it")
    expect scores("withdraw 3m Bo J1 --round 20").stdout == "saved\n" + round_heading(20, 20)
    expect scores("rounds 3m 1").stdout == "saved\n" + before
  })
}

test "an event's rows have a cell for the difficulty just while any of its dives has one"
    with scenarios {
  with_meet(() => {
    before = scores("show")
    expect scores("difficulty 3m Bo 2").stdout == "saved\n{heading}Bo  no average yet  DD 2.0: ?\n"
    expect scores("correct 3m Ann J1 7").stdout
      == "saved\n{heading}Ann  7.00  no DD  (J2=6.00)  J1=7.00  (J3=9.50)\n"
    expect scores("difficulty 3m ann 2.4").exit_code == 0
    expect scores("show").stdout
      == heading
        + "Ann            7.00  DD 2.4: 50.40  (J2=6.00)  J1=7.00  (J3=9.50)\n"
        + "Bo   no average yet  DD 2.0: ?\n"

    expect scores("difficulty 3m bo none").stdout == "saved\n" + heading
    expect scores("difficulty 3m Ann none").stdout == "saved\n" + before.stdout
    expect scores("difficulty 3m Ann none") == refusal("Ann has no difficulty in 3m")
    expect scores("show") == before
  })
}

test "a difficulty runs from 1 to 9.9, and needs a meet and an event" with scenarios {
  with_meet(() => {
    expect_no_change(() => {
      for typed in ["0", "0.9", "10", "9.91", "2.45", "-2", "2,4", "None", "''", "9".repeat(50)] {
        result = scores("difficulty 3m Ann {typed}")
        expect result.exit_code == 2 and result.stderr.contains("from 1 to 9.9")
      }

      expect scores("difficulty 1m Ann 2")
        == refusal("there's no event called 1m; `trim` opens one")
      expect run_command("meat difficulty 3m Ann 2")
        == refusal("there's no meet in meat; `trim` starts one")
    })

    for (typed, cell) in [("1", "1.0: 21.00"), ("9.9", "9.9: 207.90"), ("2.40", "2.4: 50.40")] {
      expect scores("difficulty 3m Ann {typed}").stdout.contains("  DD {cell}  ")
    }
  })
}

test "equal totals share a place, are listed by name, and skip the places that they cover"
    with scenarios {
  with_no_meet(() => {
    for command in ["trim 3m --lowest 0 --highest 0", "rounds 3m 2"] {
      expect scores(command).exit_code == 0
    }

    expect scores("standings 3m") == printed(["3m standings"])
    expect scores("difficulty 3m Di 2 --round 2").exit_code == 0
    for (name, round, difficulty) in [
      ("Cy", 2, "2.4"),
      ("Bo Li", 1, "2.4"),
      ("Ann", 2, "2"),
      ("Ann", 1, "2.4"),
    ] {
      expect scores("difficulty 3m '{name}' {difficulty} --round {round}").exit_code == 0
      for mark in ["J1 7", "J2 7.5", "J3 7.5"] {
        expect scores("record 3m '{name}' {mark} --round {round}").exit_code == 0
      }
    }

    expect scores("standings 3m") == printed([
      "3m standings",
      "1  Ann    96.80  52.80  44.00",
      "2  Bo Li  52.80  52.80      ?",
      "2  Cy     52.80      ?  52.80",
      "4  Di      0.00      ?      ?",
    ])
  })
}

test "standings need a meet and an event, line up two-digit places, and change nothing"
    with scenarios {
  with_meet(() => {
    expect scores("standings 1m") == refusal("there's no event called 1m; `trim` opens one")
    expect run_command("meat standings 3m") == refusal("there's no meet in meat; `trim` starts one")
    expect scores("trim 3m --lowest 0 --highest 0").exit_code == 0
    for name in ["é", "b", "Z", "c1", "c2", "c3", "c10", "c4", "c5"] {
      for command in ["record 3m {name} J1 10", "difficulty 3m {name} 4"] {
        expect scores(command).exit_code == 0
      }
    }

    expect_no_change(() => {
      tied: List<Text> = ["Z  ", "b  ", "c1 ", "c10", "c2 ", "c3 ", "c4 ", "c5 ", "é  "]
      expect scores("standings 3m").stdout
        == "3m standings\n"
          + tied.map(name => " 1  {name}  120.00  120.00\n").join("")
          + "10  Ann    0.00       ?\n"
    })
  })
}

test "a rename needs a meet, an event, a listed dive and a good name, and takes no round"
    with scenarios {
  with_meet(() => {
    expect_no_change(() => {
      expect run_command("meat rename 3m Ann Bo")
        == refusal("there's no meet in meat; `trim` starts one")
      expect scores("rename 1m Ann Bo") == refusal("there's no event called 1m; `trim` opens one")
      expect scores("rename 3m Bo Ann") == refusal("Bo has no dive in 3m")
      for rest in ["", "''", "'\u{200b}'", "'Bo\u{1b}'", "Bo --round 1"] {
        expect scores("rename 3m Ann {rest}").exit_code == 2
      }
    })
  })
}

test "a judge's two different marks in one round stop the rename in every round" with scenarios {
  remedy = each("correct 3m Anne J1 5", "withdraw 3m Anne J1")
  with_meet(() => {
    split_ann()
    expect scores("correct 3m Anne J1 6 --round 2").exit_code == 0
    expect_no_change(() => {
      expect scores("rename 3m Anne Ann") == refusal(
        "j1 gave Anne 6.00 and Ann 5.00 in round 2 of 3m; `correct` or `withdraw` one of them first"
      )
    })

    expect scores("{remedy} --round 2").exit_code == 0
    expect scores("rename 3m Anne Ann").stdout
      == "saved\n{round_heading(1, 2)}"
        + "Ann  7.50  DD 2.0: 45.00  (J2=6.00)  J1=7.00  J4=8.00  (J3=9.50)\n"
        + "\n{round_heading(2, 2)}Ann  no average yet  no DD  J1=5.00\n"
  })
}

test "a rename mends a name that only an earlier version could save" with scenarios {
  name = each("\u{200b}", "Bo  Li")
  with_meet(() => {
    expect scores("record 3m 'Bo Li' J2 6").exit_code == 0
    add_first_mark_to_files(name)
    expect scores("rename 3m '{name}' 'Bo Li'").stdout.lines()[3..]
      == ["Bo Li  no average yet  J2=6.00    J1=8.00"]
  })
}

test "a name that shows as nothing is a usage error" with scenarios {
  name = each("\u{200b}", " \u{feff}\u{a0}\u{2060}", "\u{ad}", "\u{3164}", "\u{2800}", "\u{301}")
  with_meet(() => {
    expect_no_change(() => {
      for command in [
        "trim '{name}' --lowest 0 --highest 0",
        "record 3m '{name}' J1 7",
        "record 3m Ann '{name}' 7",
        "difficulty 3m '{name}' 2",
      ] {
        result = scores(command)
        expect result.exit_code == 2 and result.stderr.contains("can't be blank")
      }
    })
  })
}

test "a name in any script is kept as it was typed, joiners and all" with scenarios {
  name = each("李", "Zoe\u{308}", "علی\u{200c}رضا", "🏊\u{200d}♀\u{fe0f}", "7", "?")
  with_meet(() => {
    expect scores("record 3m '{name}' J1 7").stdout
      == "saved\n{heading}{name}  no average yet  J1=7.00\n"
  })
}

test "a mark that an earlier version saved under an invisible name can be withdrawn"
    with scenarios {
  with_meet(() => {
    before = scores("show")
    add_first_mark_to_files("\u{200b}")
    expect scores("show").stdout.contains("J1=8.00")
    expect scores("withdraw 3m '\u{200b}' J1").exit_code == 0
    expect scores("show") == before
  })
}

test "an invisible character can't give a judge a second mark" with scenarios {
  judge = each("J1\u{200b}", "\u{feff} j1", "J\u{ad}1")
  with_meet(() => {
    expect scores("record 3m\u{200b} A\u{2060}nn '{judge}' 8")
      == refusal("J1 already gave Ann 7.00 in 3m; `correct` changes it")
  })
}

test "a pasted name with a direction mark means the name without it" with scenarios {
  with_meet(() => {
    expect scores("record \u{61c}3m Ann\u{200e} 'J4 \u{200f}' 8").stdout
      == "saved\n{heading}Ann  7.50  (J2=6.00)  J1=7.00  J4=8.00  (J3=9.50)\n"
  })
}

test "direction marks are left out before any other rule for names applies" with scenarios {
  mark = each("\u{200e}", "\u{200f}", "\u{61c}")
  with_meet(() => {
    for command in [
      "show ~3m",
      "standings 3~m",
      "show 1m~",
      "record 3m '~' J1 7",
      "withdraw 3m '~ ~' J1",
      "panel 3m J1 J2 J3 J3~",
      "rename 3m Ann Ann~",
    ] {
      expect scores(command.replace("~", mark)) == scores(command.replace("~", ""))
    }

    // It's still an exact spelling, which reaches the second of two names that match.
    add_first_mark_to_files("ANN")
    expect scores("withdraw 3m 'ANN {mark}' J1").stdout == "saved\n" + heading
  })
}

test "every other control character in a name is refused" with scenarios {
  with_meet(() => {
    for (first, last) in [(1, 0x1f), (0x7f, 0x9f), (0x2028, 0x202e), (0x2066, 0x2069)] {
      for code in first..=last {
        char = Char.of(u32(code)) else panic("it's a character")
        expect scores("record 3m 'A{char}nn\u{200e}' J1 7") == CommandResult {
          exit_code: 2,
          stderr: "scores: COMPETITOR: can't be blank or have control characters (see --help)\n",
        }
      }
    }
  })
}

test "a blank that isn't a plain space can't give a judge a second mark" with scenarios {
  judge = each("Jo\u{a0}Li", "Jo Li\u{2800}", "Jo Li\u{fff9}")
  with_meet(() => {
    expect scores("record 3m Ann 'Jo Li' 7").exit_code == 0
    expect scores("record 3m Ann '{judge}' 8")
      == refusal("Jo Li already gave Ann 7.00 in 3m; `correct` changes it")
  })
}

// A version that told I from ı, and ί from ι, saved these.
const turkish_and_greek_log: List<Text> = [
  `{"change":{"trim":["3m",{"lowest":1,"highest":1}]},"averages":[]}`,
  `{"change":{"record":[{"event":"3m","competitor":"Ann","judge":"Yılmaz"},9.00]},`
    + `"averages":[{"competitor":"Ann","average":null}]}`,
  `{"change":{"record":[{"event":"3m","competitor":"Ann","judge":"J2"},5.00]},`
    + `"averages":[{"competitor":"Ann","average":null}]}`,
  `{"change":{"record":[{"event":"3m","competitor":"Ann","judge":"J3"},6.00]},`
    + `"averages":[{"competitor":"Ann","average":6.00}]}`,
  `{"change":{"record":[{"event":"3m","competitor":"İpek","judge":"J1"},5.00]},`
    + `"averages":[{"competitor":"İpek","average":null}]}`,
  `{"change":{"record":[{"event":"3m","competitor":"Νίκος","judge":"J1"},8.00]},`
    + `"averages":[{"competitor":"Νίκος","average":null}]}`,
  `{"change":{"record":[{"event":"3m","competitor":"José","judge":"J1"},7.00]},`
    + `"averages":[{"competitor":"José","average":null}]}`,
]

test "a Turkish or Greek name in capitals is the same person" with scenarios {
  with_saved_meet(committed(as_text(turkish_and_greek_log)), () => {
    for (command, row) in [
      ("record 3m Ann YILMAZ 9", "Ann  6.00  (J2=5.00)  J3=6.00  (Yılmaz=9.00)"),
      ("record 3m ipek J2 6", "İpek  no average yet  J1=5.00  J2=6.00"),
      ("correct 3m ΝΙΚΟΣ J1 7", "Νίκος  no average yet  J1=7.00"),
      ("record 3m JOSE J1 4", "JOSE  no average yet  J1=4.00"),
      (
        "record \u{61c}3m Ann\u{200e} 'J4 \u{200f}' 7",
        "Ann  6.50  (J2=5.00)  J3=6.00  J4=7.00  (Yılmaz=9.00)",
      ),
    ] {
      expect scores(command) == CommandResult { stdout: "saved\n{heading}{row}\n" }
    }
  })
}

test "a new rename and a new panel take Yılmaz and YILMAZ for one judge" with scenarios {
  with_saved_meet(committed(as_text(turkish_and_greek_log[..4])), () => {
    before = scores("show")
    expect scores("panel 3m J2 J3 Yılmaz YILMAZ").exit_code == 2
    expect scores("record 3m Anne YILMAZ 8").exit_code == 0
    expect scores("rename 3m Anne Ann") == refusal(
      "YILMAZ gave Anne 8.00 and Ann 9.00 in round 1 of 3m; "
        + "`correct` or `withdraw` one of them first"
    )
    expect scores("correct 3m Anne yılmaz 9").exit_code == 0
    expect scores("rename 3m Anne Ann").stdout == "saved\n" + before.stdout
    expect scores("show") == before
  })
}

// That version let a panel have both Yılmaz and YILMAZ, and a rename put their marks in one row.
const twin_judges_log: List<Text> = [
  `{"change":{"trim":["3m",{"lowest":0,"highest":0}]},"averages":[]}`,
  `{"change":{"panel":["3m",["Yılmaz","YILMAZ"]]},"averages":[]}`,
  `{"change":{"record":[{"event":"3m","competitor":"Ann","judge":"Yılmaz"},9.00]},`
    + `"averages":[{"competitor":"Ann","average":9.00}]}`,
  `{"change":{"record":[{"event":"3m","competitor":"Anne","judge":"YILMAZ"},8.00]},`
    + `"averages":[{"competitor":"Anne","average":8.00}]}`,
  `{"change":{"rename":["3m","Anne","Ann"]},`
    + `"averages":[{"competitor":"Anne","average":null},{"competitor":"Ann","average":8.50}]}`,
]

const twin_heading = "3m (drops 0 lowest, 0 highest; panel Yılmaz, YILMAZ)\n"

test "a meet opens as it did, though its panel and a joined row have names that now match"
    with scenarios {
  with_saved_meet(committed(as_text(twin_judges_log)), () => {
    expect scores("show").stdout == twin_heading + "Ann  8.50  YILMAZ=8.00  Yılmaz=9.00\n"
    expect scores("correct 3m Ann Yılmaz 7").stdout
      == "saved\n{twin_heading}Ann  7.50  Yılmaz=7.00  YILMAZ=8.00\n"
  })
}

test "an earlier rename keeps both judges' marks, and each spelling reaches the one that it did"
    with scenarios {
  (mark, average) = each(("8.00", "8.50"), ("9.00", "9.00"))
  lines = twin_judges_log.filter(line => not line.contains("panel"))
  with_saved_meet(committed(as_text(lines).replace("8.00", mark).replace("8.50", average)), () => {
    expect scores("show").stdout.lines()[1] == "Ann  {average}  YILMAZ={mark}  Yılmaz=9.00"
    expect scores("correct 3m Ann yilmaz 5").stdout.lines()[2]
      == "Ann  7.00  YILMAZ=5.00  Yılmaz=9.00"
    expect scores("withdraw 3m Ann yılmaz").stdout.lines()[2] == "Ann  5.00  YILMAZ=5.00"
  })
}

test "two names on a saved panel are still two judges, and the points wait for both"
    with scenarios {
  second_mark = each("record 3m Ann YILMAZ 8", "record 3m Ann yilmaz 8", "rename 3m Anne Ann")
  with_saved_meet(committed(as_text(twin_judges_log[..4])), () => {
    expect scores("difficulty 3m Ann 2").stdout
      == "saved\n{twin_heading}Ann  9.00  DD 2.0: ?  Yılmaz=9.00  YILMAZ=?\n"
    for command in ["correct 3m Ann YILMAZ 8", "withdraw 3m Ann YILMAZ"] {
      expect scores(command) == refusal("YILMAZ hasn't marked Ann in 3m")
    }

    expect scores(second_mark).stdout
      == "saved\n{twin_heading}Ann  8.50  DD 2.0: 51.00  YILMAZ=8.00  Yılmaz=9.00\n"
  })
}

test "a doubled space doesn't split a competitor over two rows" with scenarios {
  with_meet(() => {
    expect scores("record 3m 'Bo Li' J1 7").exit_code == 0
    expect scores("record 3m 'Bo  Li' J2 8").stdout
      == "saved\n" + heading + "Bo Li  no average yet  J1=7.00  J2=8.00\n"
  })
}

test "a competitor whom an earlier version split by a doubled space keeps both rows"
    with scenarios {
  with_meet(() => {
    for competitor in ["Bo Li", "Bo  Li"] { add_first_mark_to_files(competitor) }
    expect scores("record 3m 'Bo Li' J2 6").exit_code == 0
    expect scores("correct 3m 'Bo  Li' J1 5").exit_code == 0
    expect scores("show").stdout.lines()[2..]
      == ["Bo Li   no average yet  J2=6.00    J1=8.00", "Bo  Li  no average yet  J1=5.00"]
  })
}

test "either of two matching names that an earlier version saved can be withdrawn" with scenarios {
  with_meet(() => {
    before = scores("show")
    add_first_mark_to_files("Ann\u{200b}")
    expect scores("withdraw 3m Ann J1").stdout
      == "saved\n" + heading + "Ann  no average yet  J2=6.00  J3=9.50\n"
    expect scores("withdraw 3m Ann\u{200b} J1").stdout == "saved\n" + heading
    expect scores("record 3m Ann J1 7").exit_code == 0
    expect scores("show") == before
  })
}

test "withdrawing one of two matching marks again doesn't remove the other" with scenarios {
  with_meet(() => {
    before = scores("show")
    add_first_mark_to_files("Ann\u{200b}")
    expect scores("withdraw 3m Ann\u{200b} J1").exit_code == 0
    expect scores("withdraw 3m Ann\u{200b} J1") == refusal(
      "a mark with matching names has already been withdrawn; "
        + "to withdraw J1's for Ann in 3m too, copy its names from `show`"
    )
    expect scores("show") == before
  })
}
