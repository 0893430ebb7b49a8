// Names that only an earlier version could save: invisible ones, and two that now match. Each log
// is as that version wrote it, so don't bring them up to date.
import server/scenarios { CommandResult }
import ../main {
  MeetFiles, add_first_mark_to_files, as_text, committed, expect_no_change, heading, printed,
  refusal, scores, with_meet, with_saved_meet,
}

test "a mark that an earlier version saved under an invisible name can be withdrawn"
    with scenarios {
  with_meet(() => {
    before = scores("show")
    add_first_mark_to_files("\u{200b}")
    expect scores("show").stdout.contains("J1=8.00")
    expect scores("withdraw 3m '\u{200b}' J1").exit_code == 0
    expect scores("show") == before
  })
}

test "a rename mends a name that only an earlier version could save" with scenarios {
  name = each("\u{200b}", "Bo  Li")
  with_meet(() => {
    expect scores("record 3m 'Bo Li' J2 6").exit_code == 0
    add_first_mark_to_files(name)
    expect scores("rename 3m '{name}' 'Bo Li'").stdout.lines()[3..]
      == ["Bo Li  no average yet  J2=6.00    J1=8.00"]
  })
}

test "a competitor whom an earlier version split by a doubled space keeps both rows"
    with scenarios {
  with_meet(() => {
    for competitor in ["Bo Li", "Bo  Li"] { add_first_mark_to_files(competitor) }
    expect scores("record 3m 'Bo Li' J2 6").exit_code == 0
    expect scores("correct 3m 'Bo  Li' J1 5").exit_code == 0
    expect scores("show").stdout.lines()[2..]
      == ["Bo Li   no average yet  J2=6.00    J1=8.00", "Bo  Li  no average yet  J1=5.00"]
  })
}

test "either of two matching names that an earlier version saved can be withdrawn" with scenarios {
  with_meet(() => {
    before = scores("show")
    add_first_mark_to_files("Ann\u{200b}")
    expect scores("withdraw 3m Ann J1").stdout
      == "saved\n" + heading + "Ann  no average yet  J2=6.00  J3=9.50\n"
    expect scores("withdraw 3m Ann\u{200b} J1").stdout == "saved\n" + heading
    expect scores("record 3m Ann J1 7").exit_code == 0
    expect scores("show") == before
  })
}

test "withdrawing one of two matching marks again doesn't remove the other" with scenarios {
  with_meet(() => {
    before = scores("show")
    add_first_mark_to_files("Ann\u{200b}")
    expect scores("withdraw 3m Ann\u{200b} J1").exit_code == 0
    expect scores("withdraw 3m Ann\u{200b} J1") == refusal(
      "a mark with matching names has already been withdrawn; "
        + "to withdraw J1's for Ann in 3m too, copy its names from `show`"
    )
    expect scores("show") == before
  })
}

// A version that told I from ı, and ί from ι, saved these.
const turkish_and_greek_log: List<Text> = [
  `{"change":{"trim":["3m",{"lowest":1,"highest":1}]},"averages":[]}`,
  `{"change":{"record":[{"event":"3m","competitor":"Ann","judge":"Yılmaz"},9.00]},`
    + `"averages":[{"competitor":"Ann","average":null}]}`,
  `{"change":{"record":[{"event":"3m","competitor":"Ann","judge":"J2"},5.00]},`
    + `"averages":[{"competitor":"Ann","average":null}]}`,
  `{"change":{"record":[{"event":"3m","competitor":"Ann","judge":"J3"},6.00]},`
    + `"averages":[{"competitor":"Ann","average":6.00}]}`,
  `{"change":{"record":[{"event":"3m","competitor":"İpek","judge":"J1"},5.00]},`
    + `"averages":[{"competitor":"İpek","average":null}]}`,
  `{"change":{"record":[{"event":"3m","competitor":"Νίκος","judge":"J1"},8.00]},`
    + `"averages":[{"competitor":"Νίκος","average":null}]}`,
  `{"change":{"record":[{"event":"3m","competitor":"José","judge":"J1"},7.00]},`
    + `"averages":[{"competitor":"José","average":null}]}`,
]

test "a Turkish or Greek name in capitals is the same person" with scenarios {
  with_saved_meet(committed(as_text(turkish_and_greek_log)), () => {
    for (command, row) in [
      ("record 3m Ann YILMAZ 9", "Ann  6.00  (J2=5.00)  J3=6.00  (Yılmaz=9.00)"),
      ("record 3m ipek J2 6", "İpek  no average yet  J1=5.00  J2=6.00"),
      ("correct 3m ΝΙΚΟΣ J1 7", "Νίκος  no average yet  J1=7.00"),
      ("record 3m JOSE J1 4", "JOSE  no average yet  J1=4.00"),
      (
        "record \u{61c}3m Ann\u{200e} 'J4 \u{200f}' 7",
        "Ann  6.50  (J2=5.00)  J3=6.00  J4=7.00  (Yılmaz=9.00)",
      ),
    ] {
      expect scores(command) == CommandResult { stdout: "saved\n{heading}{row}\n" }
    }
  })
}

test "a new rename and a new panel take Yılmaz and YILMAZ for one judge" with scenarios {
  with_saved_meet(committed(as_text(turkish_and_greek_log[..4])), () => {
    before = scores("show")
    expect scores("panel 3m J2 J3 Yılmaz YILMAZ").exit_code == 2
    expect scores("record 3m Anne YILMAZ 8").exit_code == 0
    expect scores("rename 3m Anne Ann") == refusal(
      "YILMAZ gave Anne 8.00 and Ann 9.00 in round 1 of 3m; "
        + "`correct` or `withdraw` one of them first"
    )
    expect scores("correct 3m Anne yılmaz 9").exit_code == 0
    expect scores("rename 3m Anne Ann").stdout == "saved\n" + before.stdout
    expect scores("show") == before
  })
}

// That version let a panel have both Yılmaz and YILMAZ, and a rename put their marks in one row.
const twin_judges_log: List<Text> = [
  `{"change":{"trim":["3m",{"lowest":0,"highest":0}]},"averages":[]}`,
  `{"change":{"panel":["3m",["Yılmaz","YILMAZ"]]},"averages":[]}`,
  `{"change":{"record":[{"event":"3m","competitor":"Ann","judge":"Yılmaz"},9.00]},`
    + `"averages":[{"competitor":"Ann","average":9.00}]}`,
  `{"change":{"record":[{"event":"3m","competitor":"Anne","judge":"YILMAZ"},8.00]},`
    + `"averages":[{"competitor":"Anne","average":8.00}]}`,
  `{"change":{"rename":["3m","Anne","Ann"]},`
    + `"averages":[{"competitor":"Anne","average":null},{"competitor":"Ann","average":8.50}]}`,
]

const twin_heading = "3m (drops 0 lowest, 0 highest; panel Yılmaz, YILMAZ)\n"

test "a meet opens as it did, though its panel and a joined row have names that now match"
    with scenarios {
  with_saved_meet(committed(as_text(twin_judges_log)), () => {
    expect scores("show").stdout == twin_heading + "Ann  8.50  YILMAZ=8.00  Yılmaz=9.00\n"
    expect scores("correct 3m Ann Yılmaz 7").stdout
      == "saved\n{twin_heading}Ann  7.50  Yılmaz=7.00  YILMAZ=8.00\n"
  })
}

test "an earlier rename keeps both judges' marks, and each spelling reaches the one that it did"
    with scenarios {
  (mark, average) = each(("8.00", "8.50"), ("9.00", "9.00"))
  lines = twin_judges_log.filter(line => not line.contains("panel"))
  with_saved_meet(committed(as_text(lines).replace("8.00", mark).replace("8.50", average)), () => {
    expect scores("show").stdout.lines()[1] == "Ann  {average}  YILMAZ={mark}  Yılmaz=9.00"
    expect scores("correct 3m Ann yilmaz 5").stdout.lines()[2]
      == "Ann  7.00  YILMAZ=5.00  Yılmaz=9.00"
    expect scores("withdraw 3m Ann yılmaz").stdout.lines()[2] == "Ann  5.00  YILMAZ=5.00"
  })
}

test "two names on a saved panel are still two judges, and the points wait for both"
    with scenarios {
  second_mark = each("record 3m Ann YILMAZ 8", "record 3m Ann yilmaz 8", "rename 3m Anne Ann")
  with_saved_meet(committed(as_text(twin_judges_log[..4])), () => {
    expect scores("difficulty 3m Ann 2").stdout
      == "saved\n{twin_heading}Ann  9.00  DD 2.0: ?  Yılmaz=9.00  YILMAZ=?\n"
    for command in ["correct 3m Ann YILMAZ 8", "withdraw 3m Ann YILMAZ"] {
      expect scores(command) == refusal("YILMAZ hasn't marked Ann in 3m")
    }

    expect scores(second_mark).stdout
      == "saved\n{twin_heading}Ann  8.50  DD 2.0: 51.00  YILMAZ=8.00  Yılmaz=9.00\n"
  })
}

test "a saved panel's second spelling is awaited, though the first has marked" with scenarios {
  files = MeetFiles {
    log: as_text(twin_judges_log[..3]),
    head: `{"size":259,"crc32":3530365367}` + "\n",
  }

  with_saved_meet(files, () => {
    expect scores("difficulty 3m Ann 2")
      == printed(["saved", twin_heading.trim(), "Ann  9.00  DD 2.0: ?  Yılmaz=9.00  YILMAZ=?"])
  })
}

// That version gave İpek and ipek a row each, and ipek's mark was then withdrawn.
const twin_competitors_log: List<Text> = [
  `{"change":{"trim":["3m",{"lowest":0,"highest":0}]},"averages":[]}`,
  `{"change":{"record":[{"event":"3m","competitor":"İpek","judge":"J1"},7.00]},`
    + `"averages":[{"competitor":"İpek","average":7.00}]}`,
  `{"change":{"record":[{"event":"3m","competitor":"ipek","judge":"J1"},8.00]},`
    + `"averages":[{"competitor":"ipek","average":8.00}]}`,
  `{"change":{"withdraw":{"event":"3m","competitor":"ipek","judge":"J1"}},`
    + `"averages":[{"competitor":"ipek","average":null}]}`,
]

const twin_competitors_meet = MeetFiles {
  log: as_text(twin_competitors_log),
  head: `{"size":444,"crc32":3873882441}` + "\n",
}

test "an earlier version's withdrawal, run again, doesn't take a mark whose name now matches"
    with scenarios {
  with_saved_meet(twin_competitors_meet, () => {
    expect_no_change(() => {
      expect scores("withdraw 3m ipek J1") == refusal(
        "a mark with matching names has already been withdrawn; "
          + "to withdraw J1's for İpek in 3m too, copy its names from `show`"
      )
    })
  })
}
