import ./penalties { penalty_text }
import ./trials { Passed, Winner }

// Only the leader's penalty matters here, and not what became of any run.
fn after_trying(penalties: [Penalty], leader: Penalty?) -> Comparison {
  passed = Passed { output: [], measured: [], score: 0 }
  Comparison {
    trials: penalties.map(penalty => {
      Trial { penalty, round: 0, verdict: :run_failed(:timed_out), last_error: "" }
    }),
    winner: leader.map(penalty => Winner { penalty, passed }),
  }
}

fn narrowed(tried: [Penalty], leader: Penalty?) -> Text {
  next_penalties(after_trying(tried, leader), 1, none).map(penalty_text).join(" ")
}

test "a round tries halfway from the leader to its nearest neighbors" {
  expect narrowed([0, 3, 6, 7, 12], 6) == "4.5 6.5"
  expect narrowed([12, 0, 7, 6, 3], 6) == "4.5 6.5"
  expect narrowed([0, 3, 6], 0) == "1.5"
  expect narrowed([0, 3, 6], 6) == "4.5"
}

test "there's no narrowing without a leader and a neighbor" {
  expect narrowed([0, 3, 6], none) == ""
  expect narrowed([3], 3) == ""
}

test "halfway is rounded down, and isn't tried again" {
  expect narrowed([-0.000003, 0, 0.000003], 0) == "-0.000002 0.000001"
  expect narrowed([-0.000001, 0, 0.000001], 0) == ""
  expect narrowed([-0.000001, 0, 0.000002], 0) == "0.000001"
}

test "halfway doesn't overflow" {
  least = Penalty.units(Int.min_value())
  most = Penalty.units(Int.max_value())
  expect halfway(least, most) == -0.000001
  expect halfway(most - 2, most) == most - 1
  expect halfway(least, least + 2) == least + 1
}

test "a round widens too, unless a larger penalty than the leader's has been tried" {
  expect next_penalties(after_trying([0, 4], none), 4, 99) == [8]
  expect next_penalties(after_trying([0, 4], 4), 4, 99) == [2, 8]
  expect next_penalties(after_trying([0, 4], 0), 4, 99) == [2]
}

// Returns what each round tries, if no plan ever passes.
fn widenings(start: Penalty, step: Step, up_to: Penalty) -> List<Penalty> {
  var so_far = after_trying([start], none), tried = List<Penalty>()
  while next_penalties(so_far, step, up_to) is [penalty] {
    tried.push(penalty)
    so_far.trials.push(Trial { ..so_far.trials[0], penalty, round: tried.size })
  }

  tried
}

test "each widening goes twice as far as the last, and stops at the limit" {
  expect widenings(4, 2, 40) == [6, 10, 18, 34, 40]
  expect widenings(4, 2, 34) == [6, 10, 18, 34]
  expect widenings(-9, 2, 0) == [-7, -3, 0]
  expect widenings(4, 2, 5) == [5]
  expect widenings(4, 2, 4) == []
}

test "widening doesn't overflow" {
  least = Penalty.units(Int.min_value())
  most = Penalty.units(Int.max_value())
  expect widenings(least, most, most) == [-0.000001, most]
  expect widenings(least, 0.000001, most).size == 64
}
