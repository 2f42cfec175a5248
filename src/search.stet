// Runs the range of penalties, and then the rounds that home in on the best of them.
part search_lemmas

import ./earth { Site }
import ./night { Night }
import ./penalties { Batch, Penalty, Range }
import ./refine { is_due }
import ./runs { Limits, Run }
import ./trials { Comparison, Round, Trial, is_choice, is_one_per_run }

// The range is round 0, and up to `rounds` more follow it. Without `up_to`, they never widen it.
pub data Search { range: Range, rounds: Round, up_to: Penalty? }

// `has_more` is whether another round would have had something to try.
pub data Outcome { comparison: Comparison, last_round: Round, has_more: Bool }

// The runs of all the rounds that are over.
pub spec fn ended_runs() -> [Run] {
  runs.run_all.calls.flat_map(call => if call.result is some(ended) { ended } else { [] })
}

// Whether this has each run so far under its own round, and the best of them as its winner.
spec fn is_up_to_date(so_far: Comparison, night: Night, site: Site) -> Bool {
  is_choice(so_far.winner, ended_runs(), night, site)
    and is_one_per_run(so_far.trials, ended_runs())
    and is_in_its_round(so_far.trials)
}

spec fn is_in_its_round(tried: [Trial]) -> Bool {
  every trial in tried { was_run_in(trial.round, trial.penalty) }
}

spec fn was_run_in(round: Round, penalty: Penalty) -> Bool {
  runs.run_all.calls.get(round) is some(call)
    and call.result is some(ended)
    and ended.any(run => run.penalty == penalty)
}

spec fn Search.allows(self, penalty: Penalty) -> Bool {
  @range.first <= penalty
    and (penalty <= @range.last or (@up_to is some(limit) and penalty <= limit))
}

pub fn Search.run(
  self,
  limits: Limits,
  night: Night,
  site: Site,
  command_for: fn(Penalty) -> Command,
) -> Outcome {
  // Round 0 is the range. Each later round is what's due after all the runs before it, which
  // doesn't depend on how many rounds are allowed.
  claim before runs.run_all(batch, _, _) {
    if runs.run_all.calls.size == 0 {
      batch == :range(@range)
    } else {
      last refine.next_penalties(so_far, _, _) returned _
        and is_up_to_date(so_far, night, site)
        and (any penalty: Penalty { batch.has(penalty) })
        and every penalty: Penalty {
          batch.has(penalty) == is_due(penalty, so_far, @range.step, @up_to)
        }
    }
  }

  // Whatever the runs do, no scheduler is given a penalty beyond those that were allowed.
  claim before runs.run_all(batch, _, _) {
    every penalty: Penalty {
      if batch.has(penalty) { @allows(penalty) }
    }
  }

  // Every scheduler is run as part of a round, and so is held to these limits.
  claim never uses programs except [runs.run_all]
  claim before runs.run_all(_, given, _) { given == limits }

  // It ends after the last round that's allowed, or sooner just if nothing is due.
  claim before runs.run_all(_, _, _) { runs.run_all.calls.size <= @rounds }
  claim if succeeds {
    is_up_to_date(result.comparison, night, site)
      and result.last_round == runs.run_all.calls.size - 1
      and (result.last_round == @rounds or not result.has_more)
      and result.has_more
        == any penalty: Penalty { is_due(penalty, result.comparison, @range.step, @up_to) }
  }

  // No penalty is run twice, and no round is left out of the choice because it couldn't start.
  claim if succeeds { ended_runs().all_distinct(run => run.penalty) }
  claim fails == (runs.run_all failed _)

  // Rechecking waits until a round is over, so that it can't hold up a run past its timeout.
  range_runs = runs.run_all(:range(@range), limits, command_for)
  prove ended_runs() == range_runs
  proof are_in_batch(range_runs, :range(@range))
  var comparison = trials.compare(range_runs, night, site), round: Round = 0
  loop {
    invariant runs.run_all.calls.size == round + 1 and round <= @rounds
    invariant is_choice(comparison.winner, ended_runs(), night, site)
    invariant is_one_per_run(comparison.trials, ended_runs())
    invariant is_in_its_round(comparison.trials)
    invariant every run in ended_runs() { @allows(run.penalty) }

    next = refine.next_penalties(comparison, @range.step, @up_to)
    prove if next.first() is some(penalty) { is_due(penalty, comparison, @range.step, @up_to) }

    if next.is_empty() or round == @rounds {
      return Outcome { comparison, last_round: round, has_more: not next.is_empty() }
    }

    proof only_allowed_are_due(self, comparison, ended_runs())

    round += 1
    spec earlier = ended_runs()
    spec due = next
    round_runs = runs.run_all(:listed(next), limits, command_for)
    prove ended_runs() == earlier + round_runs
    proof are_in_batch(round_runs, :listed(due))

    latest = trials.compare(round_runs, night, site, round)
    spec before = comparison
    spec added = latest
    prove is_in_its_round(before.trials)
    prove is_in_its_round(added.trials)
    comparison.add(latest)
    proof permutation_all(
      comparison.trials,
      before.trials + added.trials,
      trial => was_run_in(trial.round, trial.penalty),
    )
    proof rounds_add_up(before, added, comparison, earlier, round_runs, night, site)
  }
}
