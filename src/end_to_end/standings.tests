// The standings command.
import server/scenarios { run_command }
import ../main { expect_no_change, printed, refusal, scores, with_meet, with_no_meet }

test "equal totals share a place, are listed by name, and skip the places that they cover"
    with scenarios {
  with_no_meet(() => {
    for command in ["trim 3m --lowest 0 --highest 0", "rounds 3m 2"] {
      expect scores(command).exit_code == 0
    }

    expect scores("standings 3m") == printed(["3m standings"])
    expect scores("difficulty 3m Di 2 --round 2").exit_code == 0
    for (name, round, difficulty) in [
      ("Cy", 2, "2.4"),
      ("Bo Li", 1, "2.4"),
      ("Ann", 2, "2"),
      ("Ann", 1, "2.4"),
    ] {
      expect scores("difficulty 3m '{name}' {difficulty} --round {round}").exit_code == 0
      for mark in ["J1 7", "J2 7.5", "J3 7.5"] {
        expect scores("record 3m '{name}' {mark} --round {round}").exit_code == 0
      }
    }

    expect scores("standings 3m") == printed([
      "3m standings",
      "1  Ann    96.80  52.80  44.00",
      "2  Bo Li  52.80  52.80      ?",
      "2  Cy     52.80      ?  52.80",
      "4  Di      0.00      ?      ?",
    ])
  })
}

test "standings need a meet and an event, line up two-digit places, and change nothing"
    with scenarios {
  with_meet(() => {
    expect scores("standings 1m") == refusal("there's no event called 1m; `trim` opens one")
    expect run_command("meat standings 3m") == refusal("there's no meet in meat; `trim` starts one")
    expect scores("trim 3m --lowest 0 --highest 0").exit_code == 0
    for name in ["é", "b", "Z", "c1", "c2", "c3", "c10", "c4", "c5"] {
      for command in ["record 3m {name} J1 10", "difficulty 3m {name} 4"] {
        expect scores(command).exit_code == 0
      }
    }

    expect_no_change(() => {
      tied: List<Text> = ["Z  ", "b  ", "c1 ", "c10", "c2 ", "c3 ", "c4 ", "c5 ", "é  "]
      expect scores("standings 3m").stdout
        == "3m standings\n"
          + tied.map(name => " 1  {name}  120.00  120.00\n").join("")
          + "10  Ann    0.00       ?\n"
    })
  })
}
