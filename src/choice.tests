import ./plan { Score }

fn worth(score: Score, output: Str) -> Passed {
  Passed { output: copy output.bytes, measured: [], score }
}

test "the standby only replaces no plan at all, or one that scores 0 and less than it does" {
  (run_score, standby_score, expected): (Score?, Score?, Source?) = each(
    (none, none, none),
    (none, some(0), some(:standby)),
    (some(0), none, some(:run(3))),
    (some(0), some(0), some(:run(3))),
    (some(0), some(1), some(:standby)),
    (some(1), some(2), some(:run(3))),
  )
  winner = run_score.map(score => Winner { penalty: 3, passed: worth(score, "run") })
  standby = standby_score.map(score => Standby.usable(worth(score, "standby")))
  choice = choose(winner, standby)
  expect choice?.source == expected
  if choice is some(chosen) {
    expect chosen.plan.output == if chosen.source is :standby { "standby" } else { "run" }
  }
}
