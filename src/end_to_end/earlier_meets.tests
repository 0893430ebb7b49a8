// Meets that earlier versions saved still open, and take today's commands. Each log and head is as
// that version wrote it, so don't bring them up to date.
import server/scenarios
import ../main { MeetFiles, as_text, printed, refusal, scores, with_saved_meet }

// A version with no limit on marks saved these, and J3's 75 was meant to be 7.5.
const unlimited_marks_log: List<Text> = [
  `{"change":{"trim":["3m",{"lowest":1,"highest":1}]},"averages":[]}`,
  `{"change":{"record":[{"event":"3m","competitor":"Ann","judge":"J1"},7.00]},`
    + `"averages":[{"competitor":"Ann","average":null}]}`,
  `{"change":{"record":[{"event":"3m","competitor":"Ann","judge":"j2"},6.00]},`
    + `"averages":[{"competitor":"Ann","average":null}]}`,
  `{"change":{"record":[{"event":"3m","competitor":"Ann","judge":"J3"},75.00]},`
    + `"averages":[{"competitor":"Ann","average":7.00}]}`,
  `{"change":{"record":[{"event":"3m","competitor":"Bo Li","judge":"J1"},8.00]},`
    + `"averages":[{"competitor":"Bo Li","average":null}]}`,
  `{"change":{"trim":["Tower",{"lowest":0,"highest":0}]},"averages":[]}`,
  `{"change":{"record":[{"event":"Tower","competitor":"Cy","judge":"Kim"},6.50]},`
    + `"averages":[{"competitor":"Cy","average":6.50}]}`,
]

const unlimited_marks_meet = MeetFiles {
  log: as_text(unlimited_marks_log),
  head: `{"size":767,"crc32":114354416}` + "\n",
}

test "a higher mark that's already saved shows and counts until it's changed" with scenarios {
  (command, row) = each(
    ("correct 3m Ann J3 7.5", "Ann  6.83  j2=6.00  J1=7.00  J3=7.50"),
    ("withdraw 3m Ann J3", "Ann  6.50  j2=6.00  J1=7.00"),
  )
  with_saved_meet(unlimited_marks_meet, () => {
    expect scores("show").stdout.lines() == [
      "3m (drops 1 lowest, 1 highest)",
      "Ann              7.00  (j2=6.00)  J1=7.00  (J3=75.00)",
      "Bo Li  no average yet  J1=8.00",
      "",
      "Tower (drops 0 lowest, 0 highest)",
      "Cy  6.50  Kim=6.50",
    ]
    expect scores("trim 3m --lowest 0 --highest 0").stdout.contains("29.33")
    expect scores(command).stdout.lines().last() == row
  })
}

test "a meet from an earlier version gets a panel, and its rows show the marks that aren't in"
    with scenarios {
  listed = "3m (drops 1 lowest, 1 highest; panel J1, J2, J3, J10)\n"
  with_saved_meet(unlimited_marks_meet, () => {
    expect scores("panel 3m J1 J2 J10")
      == refusal("that panel leaves out J3, who has marked Ann in 3m")
    expect scores("panel 3M J1 J2 J3 J10").stdout
      == "saved\n{listed}"
        + "Ann              7.00  (j2=6.00)  J1=7.00  (J3=75.00)  J10=?\n"
        + "Bo Li  no average yet  J1=8.00    J2=?     J3=?        J10=?\n"
    expect scores("record 3m Ann J11 8")
      == refusal("J11 isn't on the panel for 3m, which is J1, J2, J3, J10")
    expect scores("record 3m Ann j10 10").stdout
      == "saved\n{listed}Ann  8.50  (j2=6.00)  J1=7.00  J10=10.00  (J3=75.00)\n"
    expect scores("record 3m 'Bo  Li' J3 8.5").stdout
      == "saved\n{listed}Bo Li  no average yet  J1=8.00  J3=8.50  J2=?  J10=?\n"

    too_high = scores("record 3m 'Bo Li' J2 10.01")
    expect too_high.exit_code == 2 and too_high.stdout == "" and too_high.stderr.contains("10")
    expect scores("correct 3m Ann J3 7.5").stdout
      == "saved\n{listed}Ann  7.25  (j2=6.00)  J1=7.00  J3=7.50  (J10=10.00)\n"
    expect scores("show").stdout
      == listed
        + "Ann              7.25  (j2=6.00)  J1=7.00  J3=7.50  (J10=10.00)\n"
        + "Bo Li  no average yet  J1=8.00    J3=8.50  J2=?     J10=?\n"
        + "\nTower (drops 0 lowest, 0 highest)\nCy  6.50  Kim=6.50\n"
  })
}

// A version without rounds saved these.
const one_round_log: List<Text> = [
  `{"change":{"trim":["3m",{"lowest":0,"highest":0}]},"averages":[]}`,
  `{"change":{"record":[{"event":"3m","competitor":"Cy","judge":"J1"},9.00]},`
    + `"averages":[{"competitor":"Cy","average":9.00}]}`,
  `{"change":{"record":[{"event":"3m","competitor":"Bo Li","judge":"J1"},8.00]},`
    + `"averages":[{"competitor":"Bo Li","average":8.00}]}`,
  `{"change":{"record":[{"event":"3m","competitor":"Bo Li","judge":"J2"},8.50]},`
    + `"averages":[{"competitor":"Bo Li","average":8.25}]}`,
  `{"change":{"record":[{"event":"3m","competitor":"Bo Li","judge":"J3"},7.50]},`
    + `"averages":[{"competitor":"Bo Li","average":8.00}]}`,
  `{"change":{"record":[{"event":"3m","competitor":"Ann","judge":"J1"},7.00]},`
    + `"averages":[{"competitor":"Ann","average":7.00}]}`,
  `{"change":{"record":[{"event":"3m","competitor":"Ann","judge":"J2"},7.50]},`
    + `"averages":[{"competitor":"Ann","average":7.25}]}`,
  `{"change":{"record":[{"event":"3m","competitor":"Ann","judge":"J3"},7.50]},`
    + `"averages":[{"competitor":"Ann","average":7.33}]}`,
]

const one_round_meet = MeetFiles {
  log: as_text(one_round_log),
  head: `{"size":951,"crc32":3268904177}` + "\n",
}

test "a meet from an earlier version gets difficulties, a second round and standings"
    with scenarios {
  with_saved_meet(one_round_meet, () => {
    expect scores("difficulty 3m Ann 2.4") == printed([
      "saved",
      "3m (drops 0 lowest, 0 highest)",
      "Ann  7.33  DD 2.4: 52.80  J1=7.00  J2=7.50  J3=7.50",
    ])
    expect scores("difficulty 3m 'bo li' 2.2 --round 1") == printed([
      "saved",
      "3m (drops 0 lowest, 0 highest)",
      "Bo Li  8.00  DD 2.2: 52.80  J3=7.50  J1=8.00  J2=8.50",
    ])
    expect scores("rounds 3m 2") == printed([
      "saved",
      "3m, round 1 of 2 (drops 0 lowest, 0 highest)",
      "Cy     9.00  no DD          J1=9.00",
      "Bo Li  8.00  DD 2.2: 52.80  J3=7.50  J1=8.00  J2=8.50",
      "Ann    7.33  DD 2.4: 52.80  J1=7.00  J2=7.50  J3=7.50",
      "",
      "3m, round 2 of 2 (drops 0 lowest, 0 highest)",
    ])
    expect scores("difficulty 3m 'BO LI' 1.7 --round 2") == printed([
      "saved",
      "3m, round 2 of 2 (drops 0 lowest, 0 highest)",
      "Bo Li  no average yet  DD 1.7: ?",
    ])
    expect scores("record 3m 'Bo Li' J1 6.25 --round 2") == printed([
      "saved",
      "3m, round 2 of 2 (drops 0 lowest, 0 highest)",
      "Bo Li  6.25  DD 1.7: 31.88  J1=6.25",
    ])
    expect scores("standings 3m") == printed([
      "3m standings",
      "1  Bo Li  84.68  52.80  31.88",
      "2  Ann    52.80  52.80      ?",
      "3  Cy      0.00      ?      ?",
    ])
    expect scores("panel 3m J1 J2 J3") == printed([
      "saved",
      "3m, round 1 of 2 (drops 0 lowest, 0 highest; panel J1, J2, J3)",
      "Cy     9.00  no DD          J1=9.00  J2=?     J3=?",
      "Bo Li  8.00  DD 2.2: 52.80  J3=7.50  J1=8.00  J2=8.50",
      "Ann    7.33  DD 2.4: 52.80  J1=7.00  J2=7.50  J3=7.50",
      "",
      "3m, round 2 of 2 (drops 0 lowest, 0 highest; panel J1, J2, J3)",
      "Bo Li  6.25  DD 1.7: ?  J1=6.25  J2=?  J3=?",
    ])
    expect scores("standings 3M") == printed([
      "3m standings",
      "1  Ann    52.80  52.80  ?",
      "1  Bo Li  52.80  52.80  ?",
      "3  Cy      0.00      ?  ?",
    ])
  })
}

// A version without `rename` saved these, with Ann and Bo Li each under two names.
const split_log: List<Text> = [
  `{"change":{"trim":["3m",{"lowest":1,"highest":1}]},"averages":[]}`,
  `{"change":{"panel":["3m",["J1","J2","J3"]]},"averages":[]}`,
  `{"change":{"rounds":["3m",2]},"averages":[]}`,
  `{"change":{"record":[{"event":"3m","competitor":"Anne","judge":"J1"},9.00]},`
    + `"averages":[{"competitor":"Anne","average":null}]}`,
  `{"change":{"difficulty":[{"event":"3m","competitor":"bo li","round":1},2.0]},"averages":[]}`,
  `{"change":{"record":[{"event":"3m","competitor":"bo li","judge":"J1"},8.00]},`
    + `"averages":[{"competitor":"bo li","average":null}]}`,
  `{"change":{"record":[{"event":"3m","competitor":"bo li","judge":"J2"},8.50]},`
    + `"averages":[{"competitor":"bo li","average":null}]}`,
  `{"change":{"record":[{"event":"3m","competitor":"bo li","judge":"J3"},7.50]},`
    + `"averages":[{"competitor":"bo li","average":8.00}]}`,
  `{"change":{"difficulty":[{"event":"3m","competitor":"Ann","round":1},2.4]},"averages":[]}`,
  `{"change":{"record":[{"event":"3m","competitor":"Ann","judge":"J2"},7.00]},`
    + `"averages":[{"competitor":"Ann","average":null}]}`,
  `{"change":{"record":[{"event":"3m","competitor":"Ann","judge":"J3"},6.00]},`
    + `"averages":[{"competitor":"Ann","average":null}]}`,
  `{"change":{"difficulty":[{"event":"3m","competitor":"Anne","round":2},2.0]},"averages":[]}`,
  `{"change":{"record":[{"event":"3m","competitor":"Anne","judge":"J1","round":2},6.00]},`
    + `"averages":[{"competitor":"Anne","average":null,"round":2}]}`,
  `{"change":{"record":[{"event":"3m","competitor":"Anne","judge":"J2","round":2},6.50]},`
    + `"averages":[{"competitor":"Anne","average":null,"round":2}]}`,
  `{"change":{"record":[{"event":"3m","competitor":"Anne","judge":"J3","round":2},7.00]},`
    + `"averages":[{"competitor":"Anne","average":6.50,"round":2}]}`,
  `{"change":{"difficulty":[{"event":"3m","competitor":"bo li","round":2},3.0]},"averages":[]}`,
  `{"change":{"difficulty":[{"event":"3m","competitor":"Bo","round":2},2.8]},"averages":[]}`,
  `{"change":{"record":[{"event":"3m","competitor":"Bo","judge":"J1","round":2},5.00]},`
    + `"averages":[{"competitor":"Bo","average":null,"round":2}]}`,
  `{"change":{"record":[{"event":"3m","competitor":"Bo","judge":"J2","round":2},5.50]},`
    + `"averages":[{"competitor":"Bo","average":null,"round":2}]}`,
  `{"change":{"record":[{"event":"3m","competitor":"Bo","judge":"J3","round":2},4.00]},`
    + `"averages":[{"competitor":"Bo","average":5.00,"round":2}]}`,
  `{"change":{"trim":["Tower",{"lowest":0,"highest":0}]},"averages":[]}`,
  `{"change":{"record":[{"event":"Tower","competitor":"Anne","judge":"J1"},8.00]},`
    + `"averages":[{"competitor":"Anne","average":8.00}]}`,
]

const split_meet = MeetFiles {
  log: as_text(split_log),
  head: `{"size":2457,"crc32":2696719730}` + "\n",
}

test "a meet from an earlier version has its split competitors joined" with scenarios {
  with_saved_meet(split_meet, () => {
    expect scores("rename 3m anne ANN") == printed([
      "saved",
      "3m, round 1 of 2 (drops 1 lowest, 1 highest; panel J1, J2, J3)",
      "bo li  8.00  DD 2.0: 48.00  (J3=7.50)  J1=8.00  (J2=8.50)",
      "Ann    7.00  DD 2.4: 50.40  (J3=6.00)  J2=7.00  (J1=9.00)",
      "",
      "3m, round 2 of 2 (drops 1 lowest, 1 highest; panel J1, J2, J3)",
      "Ann              6.50  DD 2.0: 39.00  (J1=6.00)  J2=6.50  (J3=7.00)",
      "bo li  no average yet  DD 3.0: ?      J1=?       J2=?     J3=?",
      "Bo               5.00  DD 2.8: 42.00  (J3=4.00)  J1=5.00  (J2=5.50)",
    ])
    expect scores("standings 3m") == printed([
      "3m standings",
      "1  Ann    89.40  50.40  39.00",
      "2  bo li  48.00  48.00      ?",
      "3  Bo     42.00      ?  42.00",
    ])
    expect scores("rename 3m anne ANN") == refusal("anne has no dive in 3m")
    expect scores("rename 3M 'BO LI' ' Bo Li '") == printed([
      "saved",
      "3m, round 1 of 2 (drops 1 lowest, 1 highest; panel J1, J2, J3)",
      "Bo Li  8.00  DD 2.0: 48.00  (J3=7.50)  J1=8.00  (J2=8.50)",
      "Ann    7.00  DD 2.4: 50.40  (J3=6.00)  J2=7.00  (J1=9.00)",
      "",
      "3m, round 2 of 2 (drops 1 lowest, 1 highest; panel J1, J2, J3)",
      "Ann              6.50  DD 2.0: 39.00  (J1=6.00)  J2=6.50  (J3=7.00)",
      "Bo Li  no average yet  DD 3.0: ?      J1=?       J2=?     J3=?",
      "Bo               5.00  DD 2.8: 42.00  (J3=4.00)  J1=5.00  (J2=5.50)",
    ])
    expect scores("rename 3m Bo 'bo li'") == printed([
      "saved",
      "3m, round 1 of 2 (drops 1 lowest, 1 highest; panel J1, J2, J3)",
      "Bo Li  8.00  DD 2.0: 48.00  (J3=7.50)  J1=8.00  (J2=8.50)",
      "Ann    7.00  DD 2.4: 50.40  (J3=6.00)  J2=7.00  (J1=9.00)",
      "",
      "3m, round 2 of 2 (drops 1 lowest, 1 highest; panel J1, J2, J3)",
      "Ann    6.50  DD 2.0: 39.00  (J1=6.00)  J2=6.50  (J3=7.00)",
      "Bo Li  5.00  DD 3.0: 45.00  (J3=4.00)  J1=5.00  (J2=5.50)",
    ])

    blank = scores("rename 3m Ann ' '")
    expect blank.exit_code == 2 and blank.stdout == ""
    expect scores("record 3m Anne J1 5 --round 2") == printed([
      "saved",
      "3m, round 2 of 2 (drops 1 lowest, 1 highest; panel J1, J2, J3)",
      "Anne  no average yet  no DD  J1=5.00  J2=?  J3=?",
    ])
    expect scores("show Tower")
      == printed(["Tower (drops 0 lowest, 0 highest)", "Anne  8.00  J1=8.00"])
  })
}
