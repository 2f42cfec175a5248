// Decides which penalties the next round tries.
import ./penalties { Penalty }
import ./trials { Comparison, Trial }

// Returns no penalties if there's nothing left to try.
pub fn next_penalties(so_far: Comparison) -> List<Penalty> {
  var next = List<Penalty>()
  if so_far.winner is some(leader) { next.append(narrowing(so_far.trials, leader.penalty)) }
  next
}

fn narrowing(tried: [Trial], leader: Penalty) -> List<Penalty> {
  penalties = tried.map(trial => trial.penalty)
  var next = List<Penalty>()
  if penalties.filter(penalty => penalty < leader).max() is some(below) {
    next.push(halfway(below, leader))
  }

  if penalties.filter(penalty => penalty > leader).min() is some(above) {
    next.push(halfway(leader, above))
  }

  next.filter(penalty => not penalties.has(penalty))
}

// Rounds down, even below zero. The sum may be too large for a penalty.
fn halfway(low: Penalty, high: Penalty) -> Penalty {
  Penalty.units(Int((i128(low.units) + i128(high.units)) >> 1))
}
