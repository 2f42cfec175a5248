// Decides which penalties the next round tries.
import ./penalties { Penalty, Step }
import ./trials { Comparison, Trial }

// Returns no penalties if there's nothing left to try.
pub fn next_penalties(so_far: Comparison, step: Step, up_to: Penalty?) -> List<Penalty> {
  var next = List<Penalty>()
  if so_far.winner is some(leader) { next.append(narrowing(so_far.trials, leader.penalty)) }

  may_widen = so_far.winner is none or so_far.is_won_by_largest()
  if may_widen and up_to is some(limit) and widening(so_far.trials, step, limit) is some(larger) {
    next.push(larger)
  }

  next
}

fn narrowing(tried: [Trial], leader: Penalty) -> List<Penalty> {
  penalties = tried.map(trial => trial.penalty)
  var next = List<Penalty>()
  if penalties.filter(penalty => penalty < leader).max() is some(below) {
    next.push(halfway(below, leader))
  }

  if penalties.filter(penalty => penalty > leader).min() is some(above) {
    next.push(halfway(leader, above))
  }

  next.filter(penalty => not penalties.has(penalty))
}

// Rounds down, even below zero. The sum may be too large for a penalty.
fn halfway(low: Penalty, high: Penalty) -> Penalty {
  Penalty.units(Int((i128(low.units) + i128(high.units)) >> 1))
}

// Returns none once the limit has been tried.
fn widening(tried: [Trial], step: Step, limit: Penalty) -> Penalty? {
  largest = try tried.max_by(trial => trial.penalty)
  if largest.penalty >= limit { return none }

  // Unless the largest is from round 0, the last widening went to it from the largest before.
  earlier = tried.filter(trial => trial.round < largest.round)
  distance = match earlier.max_by(trial => trial.penalty) {
    none => i128(step.units)
    some(before) => 2 * (i128(largest.penalty.units) - i128(before.penalty.units))
  }

  Penalty.units(Int(min(i128(largest.penalty.units) + distance, i128(limit.units))))
}
