// Opening an event, and recording, correcting, withdrawing and showing its marks.
import server/scenarios { CommandResult, run_command }
import ../main { expect_no_change, heading, refusal, scores, with_meet }

test "a correction lets a dropped mark count again" with scenarios {
  with_meet(() => {
    expect scores("show").stdout == heading + "Ann  7.00  (J2=6.00)  J1=7.00  (J3=9.50)\n"
    expect scores("correct 3m Ann J1 5").stdout
      == "saved\n" + heading + "Ann  6.00  (J1=5.00)  J2=6.00  (J3=9.50)\n"
  })
}

test "withdrawing marks takes away the average, and then the competitor" with scenarios {
  with_meet(() => {
    expect scores("withdraw 3m Ann J1").stdout
      == "saved\n" + heading + "Ann  no average yet  J2=6.00  J3=9.50\n"
    expect scores("withdraw 3m Ann J1") == refusal("J1 hasn't marked Ann in 3m")
    expect scores("withdraw 3m Ann J2").exit_code == 0
    expect scores("withdraw 3m Ann J3").stdout == "saved\n" + heading
    expect scores("show").stdout == heading
  })
}

test "events are shown together or alone, each with its own trim" with scenarios {
  with_meet(() => {
    for command in ["trim 1m --lowest 0 --highest 1", "record 1m Bo J1 8"] {
      expect scores(command).exit_code == 0
    }

    second = "1m (drops 0 lowest, 1 highest)\nBo  no average yet  J1=8.00\n"
    expect scores("show 1m").stdout == second
    expect scores("show").stdout == scores("show 3m").stdout + "\n" + second
  })
}

test "a refusal says why, and changes nothing" with scenarios {
  with_meet(() => {
    expect_no_change(() => {
      expect scores("record 3m Ann J1 8")
        == refusal("J1 already gave Ann 7.00 in 3m; `correct` changes it")
      expect scores("correct 3m Ann J4 8") == refusal("J4 hasn't marked Ann in 3m")
      expect scores("record 1m Ann J1 8") == refusal("there's no event called 1m; `trim` opens one")
      expect scores("show 1m") == refusal("there's no event called 1m; `trim` opens one")
      expect run_command("meat record 3m Ann J1 8")
        == refusal("there's no meet in meat; `trim` starts one")
      expect run_command("meat show") == refusal("there's no meet in meat; `trim` starts one")
    })
  })
}

test "a bad mark, count or name is a usage error" with scenarios {
  with_meet(() => {
    for mark in ["-1", "7.555", "7,5", "seven", "92233720368547758.08"] {
      expect scores("record 3m Bo J1 {mark}").exit_code == 2
    }

    expect scores("trim 3m --lowest -1 --highest 1").exit_code == 2
    expect scores("record 3m ' ' J1 7").exit_code == 2
    expect scores("record 3m 'Bo\u{1b}' J1 7").exit_code == 2
  })
}

test "a mark runs from 0 to 10, and the message for any other gives the limit" with scenarios {
  command = each("record 3m Bo J1", "correct 3m Ann J1")
  (accepted, shown) = each(("0", "0.00"), ("9.99", "9.99"), ("10", "10.00"))
  with_meet(() => {
    expect_no_change(() => {
      for mark in ["10.01", "10.001", "75", "1e3", "92233720368547758.08", "-0.01"] {
        result = scores("{command} {mark}")
        expect result.exit_code == 2 and result.stderr.contains("from 0 to 10")
      }
    })

    expect scores("{command} {accepted}").stdout.contains("J1={shown}")
  })
}

test "an unknown command called MARK isn't taken for a bad mark" with scenarios {
  with_meet(() => {
    expect scores("MARK 3m Bo J1 7")
      == CommandResult { exit_code: 2, stderr: "scores: unknown command MARK (see --help)\n" }
  })
}
