// Makes the final choice, between the best run's plan and the standby.
import ./penalties { Penalty }
import ./standby { Standby }
import ./trials { Passed, Winner }

pub type Source = run(Penalty) | standby

// The plan that's printed, and that the report calls chosen.
pub data Choice { plan: read Passed, source: Source }

pub fn needs_standby(winner: Winner?) -> Bool {
  best = winner else return true
  best.passed.score <= 0
}

// Returns none if there's no plan that passes. A tie at 0 goes to the run.
pub fn choose(winner: Winner?, standby: Standby?) -> Choice? {
  if standby is some(:usable(plan))
      and (winner is none or (needs_standby(winner) and plan.score > 0)) {
    return Choice { plan, source: :standby }
  }

  best = try winner
  Choice { plan: best.passed, source: :run(best.penalty) }
}
