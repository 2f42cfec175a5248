// Judges each run, and chooses among them.
import json
import ./earth { Site }
import ./night { Night }
import ./penalties { Penalty }
import ./plan { Plan, Score, weighted_time }
import ./priorities { Priority }
import ./recheck { Measured, Rejection, is_sound }
import ./runs { Failure, Run }

// `output` is the plan just as the scheduler printed it.
pub data Passed { output: List<u8>, measured: List<Measured>, score: Score }

// What's wrong with a plan, whether it's a run's or the standby.
pub type Flaw = not_a_plan(reason: Text) | rejected(Rejection)

pub type Verdict = passed(Passed) | run_failed(Failure) | flawed(Flaw)

pub type Round = Int where it >= 0, "can't be negative"

pub data Trial { penalty: Penalty, round: Round, verdict: Verdict, last_error: Text }

pub data Winner { penalty: Penalty, passed: Passed }

// There's no winner if no plan passed.
pub data Comparison { trials: List<Trial>, winner: Winner? }

// Whether there's a winner, and no larger penalty has been tried.
pub fn Comparison.is_won_by_largest(self) -> Bool {
  @winner is some(winner) and @trials.all(trial => trial.penalty <= winner.penalty)
}

// Returns the run's priority-weighted time, or none unless it finished and its plan is sound.
pub spec fn merit(run: Run, night: Night, site: Site) -> Int? {
  :finished(output) = run.ending else return none
  plan_merit(output, night, site)
}

// Returns the priority-weighted time of a plan as it's printed, or none unless it's sound.
pub spec fn plan_merit(output: [u8], night: Night, site: Site) -> Int? {
  if json.decode<Plan>(output) returns plan and is_sound(plan, night, site) {
    return plan.observations.sum(observation => weighted_time(night, observation))
  }

  none
}

// Fails unless this is a plan that passes. No plan is chosen without going through here.
pub fn check_plan(output: [u8], night: Night, site: Site) -> Passed fails Flaw {
  claim succeeds == (plan_merit(output, night, site) is not none)
  claim if succeeds {
    result.output == output and plan_merit(output, night, site) == result.score
  }

  plan = json.decode<Plan>(output) catch e { fail Flaw.not_a_plan("{e}") }
  measured = recheck.recheck(plan, night, site) catch rejection { fail Flaw.rejected(rejection) }
  Passed { output, measured, score: plan.score(night) }
}

fn judge(run: Run, night: Night, site: Site) -> Verdict {
  claim match result {
    :passed(passed) =>
      merit(run, night, site) == passed.score and run.ending == :finished(passed.output)
    else => merit(run, night, site) is none
  }

  match run.ending {
    :failed(failure) => :run_failed(failure)
    :finished(output) =>
      :passed(check_plan(output, night, site) catch flaw { return :flawed(flaw) })
  }
}

// Whether this plan is from a run that passes, and no run beats it or ties with a smaller penalty.
pub spec fn is_best(winner: Winner, all_runs: [Run], night: Night, site: Site) -> Bool {
  all_runs.any(run => {
    run.penalty == winner.penalty
      and run.ending == :finished(winner.passed.output)
      and merit(run, night, site) == winner.passed.score
  })
    and every rival in all_runs {
      if merit(rival, night, site) is some(score) {
        score < winner.passed.score
          or (score == winner.passed.score and winner.penalty <= rival.penalty)
      }
    }
}

// Whether this is the best of the runs, or is none because no run passes.
pub spec fn is_choice(choice: Winner?, all_runs: [Run], night: Night, site: Site) -> Bool {
  match choice {
    some(winner) => is_best(winner, all_runs, night, site)
    none => every run in all_runs { merit(run, night, site) is none }
  }
}

// Whether there's one trial for each run, and no two have the same penalty.
pub spec fn is_one_per_run(trials: [Trial], all_runs: [Run]) -> Bool {
  all_runs.all_distinct(run => run.penalty)
    and trials.all_distinct(trial => trial.penalty)
    and (every run in all_runs { trials.any(trial => trial.penalty == run.penalty) })
    and every trial in trials { all_runs.any(run => run.penalty == trial.penalty) }
}

// Compares the runs of one round.
pub fn compare(all_runs: [Run], night: Night, site: Site, round: Round = 0) -> Comparison {
  claim is_choice(result.winner, all_runs, night, site)
  claim if all_runs.all_distinct(run => run.penalty) { is_one_per_run(result.trials, all_runs) }
  claim every trial in result.trials { trial.round == round }

  var trials = List<Trial>(), winner: Winner? = none
  for at, run in all_runs {
    invariant is_choice(winner, all_runs[..at], night, site)
    invariant trials.size == at and every i in 0..at { trials[i].penalty == all_runs[i].penalty }

    verdict = judge(run, night, site)
    if verdict is :passed(passed) and takes_lead(passed.score, run.penalty, winner) {
      winner = Winner { penalty: run.penalty, passed }
    }

    trials.push(Trial { penalty: run.penalty, round, verdict, last_error: run.last_error })
  }

  Comparison { trials: trials.sorted_by(trial => trial.penalty), winner }
}

// Takes in another round, without rechecking any plan again.
pub fn Comparison.add(edit self, take later: Comparison) {
  claim is_permutation(@trials, old @trials + old later.trials)
  claim identical(@winner, better(old @winner, old later.winner))

  Comparison { trials, winner } = take later
  @trials.append(trials)
  @trials.sort_by(trial => trial.penalty)
  if take winner is some(rival) and takes_lead(rival.passed.score, rival.penalty, @winner) {
    @winner = rival
  }
}

pub spec fn better(one: Winner?, other: Winner?) -> Winner? {
  if other is some(rival) and takes_lead(rival.passed.score, rival.penalty, one) {
    other
  } else {
    one
  }
}

fn takes_lead(score: Score, penalty: Penalty, winner: Winner?) -> Bool {
  leader = winner else return true
  score > leader.passed.score or (score == leader.passed.score and penalty < leader.penalty)
}

// The same runs give the same plan, in whatever order and whichever rounds they ended.
pub proof fn reruns_agree(
  first: [Run],
  second: [Run],
  one: Winner?,
  other: Winner?,
  night: Night,
  site: Site,
) {
  require is_permutation(first, second)
  require every a in first {
    every b in first {
      if a.penalty == b.penalty { a == b }
    }
  }

  require is_choice(one, first, night, site) and is_choice(other, second, night, site)
  claim one?.penalty == other?.penalty and one?.passed.output == other?.passed.output
}

// Further runs never lose a plan, or give one that's worth less.
pub proof fn more_runs_are_no_worse(
  first: [Run],
  further: [Run],
  early: Winner,
  late: Winner?,
  night: Night,
  site: Site,
) {
  require is_best(early, first, night, site) and is_choice(late, first + further, night, site)
  claim late is some(winner) and winner.passed.score >= early.passed.score
}

// No plan gets credit for time that the night doesn't have, whatever its scheduler prints.
pub proof fn no_credit_beyond_the_night(run: Run, night: Night, site: Site, top: Priority) {
  require night.start < night.end
  require every _, target in night.targets { target.priority.millionths <= top.millionths }
  claim if merit(run, night, site) is some(score) {
    score <= top.millionths * (night.end.micros() - night.start.micros())
  }

  if run.ending is :finished(output)
      and json.decode<Plan>(output) returns made
      and is_sound(made, night, site) {
    plan.worth_at_most_the_time(made.observations, night, top.millionths, night.start, night.end)
  }
}
