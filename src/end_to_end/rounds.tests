// An event's rounds, and the difficulty of each dive in them.
import server/scenarios { run_command }
import ../main { expect_no_change, heading, refusal, round_heading, scores, with_meet }

test "each round has its own table, in the order that it was entered" with scenarios {
  first = round_heading(1, 3) + "Ann  7.00  (J2=6.00)  J1=7.00  (J3=9.50)\n\n"
  with_meet(() => {
    expect scores("rounds 3M 3").stdout
      == "saved\n{first}{round_heading(2, 3)}\n{round_heading(3, 3)}"
    expect scores("record 3m 'Bo Li' J1 8 --round 3").exit_code == 0
    expect scores("record 3m ANN J1 5 --round 3").stdout
      == "saved\n{round_heading(3, 3)}Ann  no average yet  J1=5.00\n"
    expect scores("show").stdout
      == "{first}{round_heading(2, 3)}\n{round_heading(3, 3)}"
        + "Bo Li  no average yet  J1=8.00\n"
        + "Ann    no average yet  J1=5.00\n"
  })
}

test "a dive's round has to be one of its event's, and be named if there are several"
    with scenarios {
  command =
    each("record 3m Ann J4 8", "correct 3m Ann J1 8", "withdraw 3m Ann J1", "difficulty 3m Ann 2")
  with_meet(() => {
    expect scores("{command} --round 2") == refusal("3m has only 1 round")
    expect scores("rounds 3m 2").exit_code == 0
    expect_no_change(() => {
      expect scores(command) == refusal("3m has 2 rounds; `--round` says which one")
      for round in ["3", "21", "9".repeat(50)] {
        expect scores("{command} --round {round}") == refusal("3m has only 2 rounds")
      }

      for round in ["0", "-1", "1.5", "1e0", "two", "''", "-" + "9".repeat(50)] {
        expect scores("{command} --round {round}").exit_code == 2
      }
    })

    expect scores("{command} --round 1").stdout.starts_with("saved\n" + round_heading(1, 2))
  })
}

test "an event has 1 to 20 rounds, and only empty ones can be removed" with scenarios {
  with_meet(() => {
    before = scores("show").stdout
    for count in ["0", "21", "-1", "2.5", "two", ""] {
      expect scores("rounds 3m {count}").exit_code == 2
    }

    expect scores("rounds 1m 2") == refusal("there's no event called 1m; `trim` opens one")
    expect run_command("meat rounds 3m 2") == refusal("there's no meet in meat; `trim` starts one")
    for command in ["rounds 3m 20", "record 3m Bo J1 8 --round 20", "rounds 3m 20"] {
      expect scores(command).exit_code == 0
    }

    expect scores("rounds 3m 19")
      == refusal("round 20 of 3m can't be removed, since Bo has a dive in it")
    expect scores("withdraw 3m Bo J1 --round 20").stdout == "saved\n" + round_heading(20, 20)
    expect scores("rounds 3m 1").stdout == "saved\n" + before
  })
}

test "an event's rows have a cell for the difficulty just while any of its dives has one"
    with scenarios {
  with_meet(() => {
    before = scores("show")
    expect scores("difficulty 3m Bo 2").stdout == "saved\n{heading}Bo  no average yet  DD 2.0: ?\n"
    expect scores("correct 3m Ann J1 7").stdout
      == "saved\n{heading}Ann  7.00  no DD  (J2=6.00)  J1=7.00  (J3=9.50)\n"
    expect scores("difficulty 3m ann 2.4").exit_code == 0
    expect scores("show").stdout
      == heading
        + "Ann            7.00  DD 2.4: 50.40  (J2=6.00)  J1=7.00  (J3=9.50)\n"
        + "Bo   no average yet  DD 2.0: ?\n"

    expect scores("difficulty 3m bo none").stdout == "saved\n" + heading
    expect scores("difficulty 3m Ann none").stdout == "saved\n" + before.stdout
    expect scores("difficulty 3m Ann none") == refusal("Ann has no difficulty in 3m")
    expect scores("show") == before
  })
}

test "a difficulty runs from 1 to 9.9, and needs a meet and an event" with scenarios {
  with_meet(() => {
    expect_no_change(() => {
      for typed in ["0", "0.9", "10", "9.91", "2.45", "-2", "2,4", "None", "''", "9".repeat(50)] {
        result = scores("difficulty 3m Ann {typed}")
        expect result.exit_code == 2 and result.stderr.contains("from 1 to 9.9")
      }

      expect scores("difficulty 1m Ann 2")
        == refusal("there's no event called 1m; `trim` opens one")
      expect run_command("meat difficulty 3m Ann 2")
        == refusal("there's no meet in meat; `trim` starts one")
    })

    for (typed, cell) in [("1", "1.0: 21.00"), ("9.9", "9.9: 207.90"), ("2.40", "2.4: 50.40")] {
      expect scores("difficulty 3m Ann {typed}").stdout.contains("  DD {cell}  ")
    }
  })
}
