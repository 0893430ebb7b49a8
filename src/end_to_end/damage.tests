// Files that were altered or mixed up are reported and left as they are, but what a crash left
// isn't damage.
import server/scenarios { CommandResult, run_command }
import ../main {
  MeetFiles, Sample, as_text, expect_no_change, printed, read_meet, refusal, scores, with_meet,
  with_saved_meet, write_meet,
}

const wrong_checksum = CommandResult {
  exit_code: 3,
  stderr: "scores: meet is damaged: changes.jsonl doesn't match the checksum in head.json\n",
}

test "a mark that was altered on the disk is reported and not shown" with scenarios {
  with_meet(() => {
    files = read_meet()
    write_meet(MeetFiles { ..files, log: files.log.replace("9.50", "9.00") })
    expect scores("show") == wrong_checksum
  })
}

test "an old head is reported by every command, and no later mark is erased" with scenarios {
  (later_marks, sample) = (each(2, 3), each(Sample.all))
  with_meet(() => {
    old_head = read_meet().head
    for judge in 0..later_marks { expect scores("record 3m Bo K{judge} 8").exit_code == 0 }
    (files, shown) = (read_meet(), scores("show"))

    write_meet(MeetFiles { ..files, head: old_head })
    expect_no_change(() => {
      expect run_command(sample.arguments) == CommandResult {
        exit_code: 3,
        stderr: "scores: meet is damaged: "
          + "head.json is older than changes.jsonl, and leaves out saved changes\n",
      }
    })

    write_meet(files)
    expect scores("show") == shown
  })
}

const two_mark_log: List<Text> = [
  `{"change":{"trim":["3m",{"lowest":0,"highest":0}]},"averages":[]}`,
  `{"change":{"record":[{"event":"3m","competitor":"Ann","judge":"J1"},7.00]},`
    + `"averages":[{"competitor":"Ann","average":7.00}]}`,
  `{"change":{"record":[{"event":"3m","competitor":"Bo","judge":"J1"},8.00]},`
    + `"averages":[{"competitor":"Bo","average":8.00}]}`,
]

const one_change_old = MeetFiles {
  log: as_text(two_mark_log),
  head: `{"size":191,"crc32":1718866055}` + "\n",
}

test "a refusal under a head that's one change old doesn't erase that change" with scenarios {
  with_saved_meet(one_change_old, () => {
    expect_no_change(() => {
      expect scores("withdraw 3m Cy J1") == refusal("J1 hasn't marked Cy in 3m")
    })
  })
}

// Its rename took Yılmaz and YILMAZ for one judge.
const joined_log: List<Text> = [
  `{"change":{"trim":["3m",{"lowest":1,"highest":1}]},"averages":[]}`,
  `{"change":{"record":[{"event":"3m","competitor":"Ann","judge":"J3"},7.00]},`
    + `"averages":[{"competitor":"Ann","average":null}]}`,
  `{"change":{"record":[{"event":"3m","competitor":"Ann","judge":"J2"},7.00]},`
    + `"averages":[{"competitor":"Ann","average":null}]}`,
  `{"change":{"record":[{"event":"3m","competitor":"Ann","judge":"Yılmaz"},9.00]},`
    + `"averages":[{"competitor":"Ann","average":7.00}]}`,
  `{"change":{"record":[{"event":"3m","competitor":"Anne","judge":"YILMAZ"},9.00]},`
    + `"averages":[{"competitor":"Anne","average":null}]}`,
  `{"change":{"record":[{"event":"3m","competitor":"Anne","judge":"J1"},5.50]},`
    + `"averages":[{"competitor":"Anne","average":null}]}`,
  `{"change":{"rename":["3m","Anne","Ann"]},`
    + `"averages":[{"competitor":"Anne","average":null},{"competitor":"Ann","average":7.00}],`
    + `"matching":"wide"}`,
  `{"change":{"difficulty":[{"event":"3m","competitor":"Ann","round":1},2.5]},"averages":[]}`,
  `{"change":{"record":[{"event":"3m","competitor":"Bo","judge":"J2"},6.00]},`
    + `"averages":[{"competitor":"Bo","average":null}]}`,
  `{"change":{"rounds":["3m",2]},"averages":[]}`,
  `{"change":{"difficulty":[{"event":"3m","competitor":"Bo","round":2},3.0]},"averages":[]}`,
]

const joined_meet = MeetFiles {
  log: as_text(joined_log),
  head: `{"size":1197,"crc32":1821842545}` + "\n",
}

test "an altered mark is reported, even if every saved average still fits it" with scenarios {
  with_saved_meet(MeetFiles { ..joined_meet, log: joined_meet.log.replace("5.50", "6.50") }, () => {
    expect scores("standings 3m") == wrong_checksum
  })
}

test "a torn line isn't damage, and the meet goes on from the change before it" with scenarios {
  torn = `{"change":{"record":[{"event":"3m","compet`
  with_saved_meet(MeetFiles { ..joined_meet, log: joined_meet.log + torn }, () => {
    expect scores("trim 3m --lowest 2 --highest 0") == printed([
      "saved",
      "3m, round 1 of 2 (drops 2 lowest, 0 highest)",
      "Ann            8.00  DD 2.5: 60.00  (J1=5.50)  (J2=7.00)  J3=7.00  Yılmaz=9.00",
      "Bo   no average yet  no DD          J2=6.00",
      "",
      "3m, round 2 of 2 (drops 2 lowest, 0 highest)",
      "Bo  no average yet  DD 3.0: ?",
    ])
    expect scores("rename 3m Bo Ann") == refusal(
      "J2 gave Bo 6.00 and Ann 7.00 in round 1 of 3m; `correct` or `withdraw` one of them first"
    )
    expect scores("withdraw 3m ann YILMAZ --round 1") == printed([
      "saved",
      "3m, round 1 of 2 (drops 2 lowest, 0 highest)",
      "Ann  7.00  DD 2.5: 52.50  (J1=5.50)  (J2=7.00)  J3=7.00",
    ])
    expect scores("rounds 3m 1")
      == refusal("round 2 of 3m can't be removed, since Bo has a dive in it")
    expect scores("difficulty 3m Bo none --round 2")
      == printed(["saved", "3m, round 2 of 2 (drops 2 lowest, 0 highest)"])
  })
}
