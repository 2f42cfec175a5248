// Decides which penalties the next round tries.
import ./penalties { Penalty, Step }
import ./trials { Comparison, Trial }

// Whether the next round has to try this penalty.
pub spec fn is_due(penalty: Penalty, so_far: Comparison, step: Step, up_to: Penalty?) -> Bool {
  tried = so_far.trials
  widens = up_to is some(limit) and is_widening(penalty, tried, step, limit)
  (every trial in tried { trial.penalty != penalty }) and match so_far.winner {
    none => widens
    some(leader) =>
      is_narrowing(penalty, tried, leader.penalty) or (widens and is_top(leader.penalty, tried))
  }
}

spec fn is_top(penalty: Penalty, tried: [Trial]) -> Bool {
  every trial in tried { trial.penalty <= penalty }
}

// Whether it's halfway from the leader to a tried penalty that has no other between them.
spec fn is_narrowing(penalty: Penalty, tried: [Trial], leader: Penalty) -> Bool {
  any neighbor in tried {
    neighbor.penalty != leader
      and 2 * penalty.units <= neighbor.penalty.units + leader.units < 2 * penalty.units + 2
      and every other in tried {
        not (neighbor.penalty < other.penalty < leader or leader < other.penalty < neighbor.penalty)
      }
  }
}

// Whether it's past the largest penalty by a step, or by twice as far as that one was past those
// of the rounds before it, or else is the limit that this would pass.
spec fn is_widening(penalty: Penalty, tried: [Trial], step: Step, limit: Penalty) -> Bool {
  any largest in tried {
    top = largest.penalty
    earlier = tried.filter(trial => trial.round < largest.round)
    is_top(top, tried)
      and top < penalty
      and if earlier.size == 0 {
        penalty.units == min(top.units + step.units, limit.units)
      } else {
        any before in earlier {
          is_top(before.penalty, earlier)
            and penalty.units
              == min(top.units + 2 * (top.units - before.penalty.units), limit.units)
        }
      }
  }
}

// Returns no penalties if there's nothing left to try.
pub fn next_penalties(so_far: Comparison, step: Step, up_to: Penalty?) -> List<Penalty> {
  claim if so_far.trials.all_distinct(trial => trial.penalty) {
    every penalty: Penalty { result.has(penalty) == is_due(penalty, so_far, step, up_to) }
  }

  var next = List<Penalty>()
  if so_far.winner is some(leader) { next.append(narrowing(so_far.trials, leader.penalty)) }

  may_widen = so_far.winner is none or so_far.is_won_by_largest()
  if may_widen and up_to is some(limit) and widening(so_far.trials, step, limit) is some(larger) {
    next.push(larger)
  }

  next
}

fn narrowing(tried: [Trial], leader: Penalty) -> List<Penalty> {
  claim every penalty: Penalty {
    result.has(penalty)
      == (is_narrowing(penalty, tried, leader)
        and every trial in tried { trial.penalty != penalty })
  }

  penalties = tried.map(trial => trial.penalty)
  var next = List<Penalty>()
  if penalties.filter(penalty => penalty < leader).max() is some(below) {
    next.push(halfway(below, leader))
  }

  if penalties.filter(penalty => penalty > leader).min() is some(above) {
    next.push(halfway(leader, above))
  }

  next.filter(penalty => not penalties.has(penalty))
}

// Rounds down, even below zero. The sum may be too large for a penalty.
fn halfway(low: Penalty, high: Penalty) -> Penalty {
  claim 2 * result.units <= low.units + high.units < 2 * result.units + 2

  Penalty.units(Int((i128(low.units) + i128(high.units)) >> 1))
}

// Returns none once the limit has been tried.
fn widening(tried: [Trial], step: Step, limit: Penalty) -> Penalty? {
  claim if tried.all_distinct(trial => trial.penalty) {
    every penalty: Penalty {
      (result == penalty) == is_widening(penalty, tried, step, limit)
    }
  }

  largest = try tried.max_by(trial => trial.penalty)
  if largest.penalty >= limit { return none }

  // Unless the largest is from round 0, the last widening went to it from the largest before.
  earlier = tried.filter(trial => trial.round < largest.round)
  distance = match earlier.max_by(trial => trial.penalty) {
    none => i128(step.units)
    some(before) => 2 * (i128(largest.penalty.units) - i128(before.penalty.units))
  }

  Penalty.units(Int(min(i128(largest.penalty.units) + distance, i128(limit.units))))
}
