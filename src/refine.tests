import ./penalties { penalty_text }
import ./trials { Passed, Winner }

// Only the leader's penalty matters here, and not what became of any run.
fn after_trying(penalties: [Penalty], leader: Penalty?) -> Comparison {
  passed = Passed { output: [], measured: [], score: 0 }
  Comparison {
    trials: penalties.map(penalty => {
      Trial { penalty, round: 0, verdict: :run_failed(:timed_out), last_error: "" }
    }),
    winner: leader.map(penalty => Winner { penalty, passed }),
  }
}

fn narrowed(tried: [Penalty], leader: Penalty?) -> Text {
  next_penalties(after_trying(tried, leader)).map(penalty_text).join(" ")
}

test "a round tries halfway from the leader to its nearest neighbors" {
  expect narrowed([0, 3, 6, 7, 12], 6) == "4.5 6.5"
  expect narrowed([12, 0, 7, 6, 3], 6) == "4.5 6.5"
  expect narrowed([0, 3, 6], 0) == "1.5"
  expect narrowed([0, 3, 6], 6) == "4.5"
}

test "there's no narrowing without a leader and a neighbor" {
  expect narrowed([0, 3, 6], none) == ""
  expect narrowed([3], 3) == ""
}

test "halfway is rounded down, and isn't tried again" {
  expect narrowed([-0.000003, 0, 0.000003], 0) == "-0.000002 0.000001"
  expect narrowed([-0.000001, 0, 0.000001], 0) == ""
  expect narrowed([-0.000001, 0, 0.000002], 0) == "0.000001"
}

test "halfway doesn't overflow" {
  least = Penalty.units(Int.min_value())
  most = Penalty.units(Int.max_value())
  expect halfway(least, most) == -0.000001
  expect halfway(most - 2, most) == most - 1
  expect halfway(least, least + 2) == least + 1
}
