// Tells the astronomer what became of each run, and the recomputed numbers of the chosen plan.
import printf
import time
import unicode
import ./choice { Choice, Source }
import ./penalties { penalty_text }
import ./plan { Score }
import ./recheck { Fault, Measured, Rejection }
import ./runs { Failure }
import ./search { Outcome }
import ./standby { Standby }
import ./trials { Comparison, Flaw, Passed, Trial }

// There's a `standby` only if it was needed. All text from a scheduler goes through format_table,
// which replaces its control characters.
pub fn text(outcome: Outcome, standby: Standby?, choice: Choice?, shows_rounds: Bool) -> Text {
  var report = trials_table(outcome.comparison.trials, choice?.source, shows_rounds)
  if shows_rounds {
    prospect = if outcome.has_more { "more rounds may help" } else { "nothing left to try" }
    report.add("Search ended after round {outcome.last_round}: {prospect}.\n")
  }

  if standby is some(consulted) and standby_problem(consulted) is some(problem) {
    report.add("\nThe standby plan can't be used: {printf.replace_control_chars(problem)}\n")
  }

  if choice is some(chosen) {
    report.add("\n{chosen_text(chosen.plan)}{closing_line(chosen.source, outcome.comparison)}")
  }

  report
}

fn closing_line(source: Source, comparison: Comparison) -> Text {
  match source {
    :run(_) if comparison.is_won_by_largest() =>
      "The chosen penalty is the largest tried, so the range may be too short.\n"
    :run(_) => ""
    :standby => {
      lacking = if comparison.winner is none { "that passes" } else { "that's worth anything" }
      "No run made a plan {lacking}, so the standby plan was chosen.\n"
    }
  }
}

fn standby_problem(standby: Standby) -> Text? {
  match standby {
    :usable(_) => none
    :unreadable(reason) => reason
    :too_large => "it's over --max-plan-bytes"
    :flawed(flaw) => flaw_text(flaw, :sentence)
  }
}

fn trials_table(tried: [Trial], chosen: Source?, shows_rounds: Bool) -> Text {
  var rows: List<List<Text>> = [["penalty", "priority-hours", "result"]]
  if shows_rounds { rows[0].insert(1, "round") }
  for trial in tried {
    var row = trial_row(trial, is_chosen: chosen == :run(trial.penalty))
    if shows_rounds { row.insert(1, "{trial.round}") }
    rows.push(row)
  }

  unicode.format_table(rows, if shows_rounds { [:right, :right, :right] } else { [:right, :right] })
}

fn trial_row(trial: Trial, is_chosen: Bool) -> List<Text> {
  penalty = penalty_text(trial.penalty)
  last_words = if trial.last_error.is_empty() { "" } else { " (it said: {trial.last_error})" }
  match trial.verdict {
    :passed(passed) => [penalty, hours(passed.score), if is_chosen { "chosen" } else { "passed" }]
    :run_failed(failure) => [penalty, "-", failure_text(failure) + last_words]
    :flawed(flaw) => [penalty, "-", flaw_text(flaw, :row(last_words))]
  }
}

// A run's flaw is told in its row of the table, and the standby's at the end of a sentence.
type Wording = row(last_words: Text) | sentence

table flaw_text(flaw: Flaw, wording: Wording) -> Text {
  :not_a_plan(reason)  | :row(last_words) => "not a plan: {reason}{last_words}"
  :not_a_plan(reason)  | :sentence        => "it isn't a plan: {reason}"
  :rejected(rejection) | :row(_)          => "rejected: {rejection_text(rejection)}"
  :rejected(rejection) | :sentence        => rejection_text(rejection)
}

fn rejection_text(rejection: Rejection) -> Text {
  observation = rejection.observation
  "{observation.target} from {stamp(observation.start)} {fault_text(rejection.fault)}"
}

fn failure_text(failure: Failure) -> Text {
  match failure {
    :timed_out => "killed: it ran past --timeout"
    :too_much_output => "killed: it printed more than --max-plan-bytes"
    :left_process => "killed: it left a process running"
    :exit_code(code) => "crashed: exit code {code}"
    :signal(number) => "crashed: signal {number}"
    :stopped => "stopped before it could finish"
  }
}

fn fault_text(fault: Fault) -> Text {
  match fault {
    :unknown_target => "isn't in the target list"
    :no_duration => "doesn't end after it starts"
    :outside_night => "isn't within the night"
    :below_horizon(at) => "is below the horizon at {clock(at)}"
    :high_airmass(at, airmass, limit) =>
      "has airmass {airmass.to_fixed(4)} at {clock(at)}, and needs under {limit}"
    :near_moon(at, degrees, required) =>
      "is {degrees.to_fixed(3)} deg from the moon at {clock(at)}, and needs {required}"
    :daylight(at) => "is in daylight at {clock(at)}"
    :overlaps(other) => "overlaps an observation of {other}"
  }
}

fn chosen_text(chosen: Passed) -> Text {
  if chosen.measured.is_empty() { return "The chosen plan observes nothing.\n" }

  var rows: List<List<Text>> = [["target", "start", "end", "airmass", "moon deg"]]
  for measured in chosen.measured { rows.push(measured_row(measured)) }
  "The chosen plan, as recomputed:\n{unicode.format_table(rows, [:left, :left, :left, :left, :right])}"
}

fn measured_row(measured: Measured) -> List<Text> {
  [
    measured.observation.target,
    stamp(measured.observation.start),
    stamp(measured.observation.end),
    "{measured.start_airmass.to_fixed(3)} to {measured.end_airmass.to_fixed(3)}",
    measured.moon_deg.to_fixed(2),
  ]
}

fn hours(score: Score) -> Text {
  priority_micros = F64(score) / 1e6  // A score counts in millionths of a priority.
  (priority_micros / F64(1h.micros())).to_fixed(3)
}

fn stamp(at: Moment) -> Text { time.format(at).replace(".000Z", "Z") }
fn clock(at: Moment) -> Text { "{time.time_of_day(at)}" }
