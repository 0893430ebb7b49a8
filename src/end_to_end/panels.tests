// The panel command, and the judges that a panel refuses.
import server/scenarios { run_command }
import ../main { expect_no_change, refusal, scores, with_meet }

test "a panel refuses other judges, and can't leave out one who has a mark" with scenarios {
  with_meet(() => {
    expect scores("panel 3m J1 J2") == refusal("that panel leaves out J3, who has marked Ann in 3m")
    expect scores("panel 3M ' j3 ' J1 J2").stdout
      == "saved\n"
        + "3m (drops 1 lowest, 1 highest; panel j3, J1, J2)\n"
        + "Ann  7.00  (J2=6.00)  J1=7.00  (J3=9.50)\n"

    expect_no_change(() => {
      expect scores("record 3m Bo J11 8")
        == refusal("J11 isn't on the panel for 3m, which is j3, J1, J2")
      expect scores("panel 1m J1") == refusal("there's no event called 1m; `trim` opens one")
      expect run_command("meat panel 3m J1")
        == refusal("there's no meet in meat; `trim` starts one")
    })
  })
}

test "a panel with no judge, a bad name or two that match is a usage error" with scenarios {
  with_meet(() => {
    expect_no_change(() => {
      expect scores("panel 3m").exit_code == 2
      for more in ["' '", "'\u{200b}'", "'J4\u{1b}'", "J1", "' j1'", "'Jo Li' 'Jo  Li'"] {
        expect scores("panel 3m J1 J2 J3 {more}").exit_code == 2
      }
    })
  })
}
