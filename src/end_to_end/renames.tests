// Renaming a competitor, and joining two.
import server/scenarios { run_command }
import ../main { expect_no_change, refusal, round_heading, scores, split_ann, with_meet }

test "a rename needs a meet, an event, a listed dive and a good name, and takes no round"
    with scenarios {
  with_meet(() => {
    expect_no_change(() => {
      expect run_command("meat rename 3m Ann Bo")
        == refusal("there's no meet in meat; `trim` starts one")
      expect scores("rename 1m Ann Bo") == refusal("there's no event called 1m; `trim` opens one")
      expect scores("rename 3m Bo Ann") == refusal("Bo has no dive in 3m")
      for rest in ["", "''", "'\u{200b}'", "'Bo\u{1b}'", "Bo --round 1"] {
        expect scores("rename 3m Ann {rest}").exit_code == 2
      }
    })
  })
}

test "a judge's two different marks in one round stop the rename in every round" with scenarios {
  remedy = each("correct 3m Anne J1 5", "withdraw 3m Anne J1")
  with_meet(() => {
    split_ann()
    expect scores("correct 3m Anne J1 6 --round 2").exit_code == 0
    expect_no_change(() => {
      expect scores("rename 3m Anne Ann") == refusal(
        "j1 gave Anne 6.00 and Ann 5.00 in round 2 of 3m; `correct` or `withdraw` one of them first"
      )
    })

    expect scores("{remedy} --round 2").exit_code == 0
    expect scores("rename 3m Anne Ann").stdout
      == "saved\n{round_heading(1, 2)}"
        + "Ann  7.50  DD 2.0: 45.00  (J2=6.00)  J1=7.00  J4=8.00  (J3=9.50)\n"
        + "\n{round_heading(2, 2)}Ann  no average yet  no DD  J1=5.00\n"
  })
}
