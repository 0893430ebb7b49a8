// Files that were altered or mixed up are reported, and left as they are.
import server/scenarios { CommandResult, run_command }
import ../main {
  MeetFiles, Sample, as_text, expect_no_change, read_meet, refusal, scores, with_meet,
  with_saved_meet, write_meet,
}

test "a mark that was altered on the disk is reported and not shown" with scenarios {
  with_meet(() => {
    files = read_meet()
    write_meet(MeetFiles { ..files, log: files.log.replace("9.50", "9.00") })
    expect scores("show") == CommandResult {
      exit_code: 3,
      stderr: "scores: meet is damaged: changes.jsonl doesn't match the checksum in head.json\n",
    }
  })
}

test "an old head is reported by every command, and no later mark is erased" with scenarios {
  (later_marks, sample) = (each(2, 3), each(Sample.all))
  with_meet(() => {
    old_head = read_meet().head
    for judge in 0..later_marks { expect scores("record 3m Bo K{judge} 8").exit_code == 0 }
    (files, shown) = (read_meet(), scores("show"))

    write_meet(MeetFiles { ..files, head: old_head })
    expect_no_change(() => {
      expect run_command(sample.arguments) == CommandResult {
        exit_code: 3,
        stderr: "scores: meet is damaged: "
          + "head.json is older than changes.jsonl, and leaves out saved changes\n",
      }
    })

    write_meet(files)
    expect scores("show") == shown
  })
}

const two_mark_log: List<Text> = [
  `{"change":{"trim":["3m",{"lowest":0,"highest":0}]},"averages":[]}`,
  `{"change":{"record":[{"event":"3m","competitor":"Ann","judge":"J1"},7.00]},`
    + `"averages":[{"competitor":"Ann","average":7.00}]}`,
  `{"change":{"record":[{"event":"3m","competitor":"Bo","judge":"J1"},8.00]},`
    + `"averages":[{"competitor":"Bo","average":8.00}]}`,
]

const one_change_old = MeetFiles {
  log: as_text(two_mark_log),
  head: `{"size":191,"crc32":1718866055}` + "\n",
}

test "a refusal under a head that's one change old doesn't erase that change" with scenarios {
  with_saved_meet(one_change_old, () => {
    expect_no_change(() => {
      expect scores("withdraw 3m Cy J1") == refusal("J1 hasn't marked Cy in 3m")
    })
  })
}
