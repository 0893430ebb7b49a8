// Commands that run at the same time act as if they had taken turns.
import tasks
import server/scenarios { check_concurrent, power_loss, run_command }
import ../main { Sample, scores, split_ann, with_meet, with_no_meet }

test "two commands at once act as if one ran after the other" (first: Sample, second: Sample)
    with scenarios {
  with_meet(() => check_concurrent(first.arguments, second.arguments, reads: ["meet show"]))
}

test "a panel and a mark that it leaves out take turns" with scenarios {
  (first, second) = each((Sample.panel, Sample.record), (Sample.record, Sample.panel))
  with_meet(() => check_concurrent(first.arguments, second.arguments, reads: ["meet show"]))
}

test "a panel and a mark that it leaves out are never both saved, whatever fails" with scenarios {
  set_time_limit(120s)
  with_meet(() => {
    rivals = [Sample.panel, Sample.record]
    results = simulate(() => tasks.map_index(2, at => run_command(rivals[at].arguments)))
    power_loss()

    shown = scores("show")
    (has_panel, has_mark) = (shown.stdout.contains("panel"), shown.stdout.contains("J4"))
    expect shown.exit_code == 0 and not (has_panel and has_mark)
    expect has_panel or not results[0].stdout.starts_with("saved")
    expect has_mark or not results[1].stdout.starts_with("saved")
  })
}

test "a change to the rounds and a dive that it would refuse take turns" with scenarios {
  (count, first, second) = each(
    (1, "rounds 3m 2", "record 3m Ann J4 8"),
    (2, "rounds 3m 1", "record 3m Ann J4 8 --round 2"),
    (2, "rounds 3m 1", "difficulty 3m Bo 2 --round 2"),
  )
  with_meet(() => {
    expect scores("rounds 3m {count}").exit_code == 0
    check_concurrent("meet {first}", "meet {second}", reads: ["meet show"])
  })
}

test "a rename and a change to either of its names take turns" with scenarios {
  rival =
    each("record 3m Ann J4 3 --round 1", "record 3m Anne J2 3 --round 2", "rename 3m Ann Anne")
  with_meet(() => {
    split_ann()
    check_concurrent("meet rename 3m Anne Ann", "meet {rival}", reads: ["meet show"])
  })
}

test "a meet can be started while another command uses it" with scenarios {
  (first, second) = each(
    (Sample.open_event, Sample.retrim),
    (Sample.open_event, Sample.show),
    (Sample.show, Sample.open_event),
  )
  with_no_meet(() => {
    check_concurrent(first.arguments, second.arguments, reads: ["meet show"])
  })
}

test "several scorekeepers lose no acknowledged mark, whatever fails" with scenarios {
  set_time_limit(120s)
  with_meet(() => {
    results = simulate(() => tasks.map_index(3, judge => scores("record 3m Bo K{judge} {judge}")))

    // This change builds on whatever the failure left behind.
    expect scores("correct 3m Ann J1 5").exit_code == 0
    power_loss()

    shown = scores("show").stdout
    expect shown.contains("J1=5.00")
    for judge, result in results {
      if result.stdout.starts_with("saved") { expect shown.contains("K{judge}={judge}.00") }
    }
  })
}
