// Runs the range of penalties, and then the rounds that home in on the best of them.
import ./earth { Site }
import ./night { Night }
import ./penalties { Penalty, Range }
import ./refine
import ./runs { Limits, Run }
import ./trials { Comparison, Round }

// The range is round 0, and up to `rounds` more follow it. Without `up_to`, they never widen it.
pub data Search { range: Range, rounds: Round, up_to: Penalty? }

// `has_more` is whether another round would have had something to try.
pub data Outcome { comparison: Comparison, last_round: Round, has_more: Bool }

// The runs of all the rounds that are over.
pub spec fn ended_runs() -> [Run] {
  runs.run_all.calls.flat_map(call => if call.result is some(ended) { ended } else { [] })
}

pub fn Search.run(
  self,
  limits: Limits,
  night: Night,
  site: Site,
  command_for: fn(Penalty) -> Command,
) -> Outcome {
  // Rechecking waits until a round is over, so that it can't hold up a run past its timeout.
  range_runs = runs.run_all(:range(@range), limits, command_for)
  var comparison = trials.compare(range_runs, night, site), round: Round = 0
  loop {
    next = refine.next_penalties(comparison, @range.step, @up_to)
    if next.is_empty() or round == @rounds {
      return Outcome { comparison, last_round: round, has_more: not next.is_empty() }
    }

    round += 1
    round_runs = runs.run_all(:listed(next), limits, command_for)
    comparison.add(trials.compare(round_runs, night, site, round))
  }
}
