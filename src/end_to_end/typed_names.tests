// Which names a command takes, and which of the meet's names each one means.
import server/scenarios { CommandResult }
import ../main { add_first_mark_to_files, expect_no_change, heading, refusal, scores, with_meet }

test "a name matches whatever its case and the spaces around it" with scenarios {
  with_meet(() => {
    expect scores("record 3M ann j1 8")
      == refusal("J1 already gave Ann 7.00 in 3m; `correct` changes it")
    for command in [
      "trim 3M --lowest 1 --highest 1",
      "correct 3M ' ANN ' j1 8",
      "withdraw 3M ann j2",
      "record 3M ann J4 5",
    ] {
      expect scores(command).exit_code == 0
    }

    expect scores("show").stdout == heading + "Ann  8.00  (J4=5.00)  J1=8.00  (J3=9.50)\n"
    expect scores("show 3M") == scores("show")
  })
}

test "a doubled space doesn't split a competitor over two rows" with scenarios {
  with_meet(() => {
    expect scores("record 3m 'Bo Li' J1 7").exit_code == 0
    expect scores("record 3m 'Bo  Li' J2 8").stdout
      == "saved\n" + heading + "Bo Li  no average yet  J1=7.00  J2=8.00\n"
  })
}

test "an invisible character can't give a judge a second mark" with scenarios {
  judge = each("J1\u{200b}", "\u{feff} j1", "J\u{ad}1")
  with_meet(() => {
    expect scores("record 3m\u{200b} A\u{2060}nn '{judge}' 8")
      == refusal("J1 already gave Ann 7.00 in 3m; `correct` changes it")
  })
}

test "a blank that isn't a plain space can't give a judge a second mark" with scenarios {
  judge = each("Jo\u{a0}Li", "Jo Li\u{2800}", "Jo Li\u{fff9}")
  with_meet(() => {
    expect scores("record 3m Ann 'Jo Li' 7").exit_code == 0
    expect scores("record 3m Ann '{judge}' 8")
      == refusal("Jo Li already gave Ann 7.00 in 3m; `correct` changes it")
  })
}

test "a name in any script is kept as it was typed, joiners and all" with scenarios {
  name = each("李", "Zoe\u{308}", "علی\u{200c}رضا", "🏊\u{200d}♀\u{fe0f}", "7", "?")
  with_meet(() => {
    expect scores("record 3m '{name}' J1 7").stdout
      == "saved\n{heading}{name}  no average yet  J1=7.00\n"
  })
}

test "a name that shows as nothing is a usage error" with scenarios {
  name = each("\u{200b}", " \u{feff}\u{a0}\u{2060}", "\u{ad}", "\u{3164}", "\u{2800}", "\u{301}")
  with_meet(() => {
    expect_no_change(() => {
      for command in [
        "trim '{name}' --lowest 0 --highest 0",
        "record 3m '{name}' J1 7",
        "record 3m Ann '{name}' 7",
        "difficulty 3m '{name}' 2",
      ] {
        result = scores(command)
        expect result.exit_code == 2 and result.stderr.contains("can't be blank")
      }
    })
  })
}

test "a pasted name with a direction mark means the name without it" with scenarios {
  with_meet(() => {
    expect scores("record \u{61c}3m Ann\u{200e} 'J4 \u{200f}' 8").stdout
      == "saved\n{heading}Ann  7.50  (J2=6.00)  J1=7.00  J4=8.00  (J3=9.50)\n"
  })
}

test "direction marks are left out before any other rule for names applies" with scenarios {
  mark = each("\u{200e}", "\u{200f}", "\u{61c}")
  with_meet(() => {
    for command in [
      "show ~3m",
      "standings 3~m",
      "show 1m~",
      "record 3m '~' J1 7",
      "withdraw 3m '~ ~' J1",
      "panel 3m J1 J2 J3 J3~",
      "rename 3m Ann Ann~",
    ] {
      expect scores(command.replace("~", mark)) == scores(command.replace("~", ""))
    }

    // It's still an exact spelling, which reaches the second of two names that match.
    add_first_mark_to_files("ANN")
    expect scores("withdraw 3m 'ANN {mark}' J1").stdout == "saved\n" + heading
  })
}

test "every other control character in a name is refused" with scenarios {
  with_meet(() => {
    for (first, last) in [(1, 0x1f), (0x7f, 0x9f), (0x2028, 0x202e), (0x2066, 0x2069)] {
      for code in first..=last {
        char = Char.of(u32(code)) else panic("it's a character")
        expect scores("record 3m 'A{char}nn\u{200e}' J1 7") == CommandResult {
          exit_code: 2,
          stderr: "scores: COMPETITOR: can't be blank or have control characters (see --help)\n",
        }
      }
    }
  })
}
