import ./choice { choose }
import ./helpers { kitt_peak, modest, observe, plan_of, tonight }
import ./plan { Observation }
import ./runs { Ending, Run }

const too_short = "The chosen penalty is the largest tried, so the range may be too short."

fn report_of(ended: [Run]) -> Text {
  comparison = trials.compare(ended, tonight(), kitt_peak)
  outcome = Outcome { comparison, last_round: 0, has_more: false }
  text(outcome, none, choose(outcome.comparison.winner, none), shows_rounds: false)
}

fn report_on(observations: [Observation]) -> Text {
  run = Run { penalty: 1, ending: :finished(plan_of(observations).into_bytes()) }
  report_of([run]).trim_end()
}

test "each fault is put in words" {
  (target, start, end, words) = each(
    ("M1", "05:00", "06:00", "M1 from 2027-01-18T05:00:00Z isn't in the target list"),
    ("M42", "05:00", "05:00", "doesn't end after it starts"),
    ("M42", "01:00", "03:00", "isn't within the night"),
    ("M42", "05:00", "12:00", "is below the horizon at 12:00:00"),
    ("M42", "05:00", "09:00", "at 09:00:00, and needs under 2"),
    ("M42", "03:30", "05:00", "overlaps an observation of M42"),
  )
  expect report_on([observe("M42", "03:00", "04:00"), observe(target, start, end)]).ends_with(words)
}

test "a winner that observes nothing is pointed out" {
  expect report_on([]).ends_with("0.000  chosen\n\nThe chosen plan observes nothing.\n{too_short}")
}

test "the range is called short just if no larger penalty than the winner's was tried" {
  good = Ending.finished(modest().into_bytes())
  killed = Ending.failed(:timed_out)
  (smaller, larger, is_short) =
    each((killed, good, true), (good, killed, false), (good, good, false), (killed, killed, false))
  ended = [Run { penalty: 2, ending: larger }, Run { penalty: 1, ending: smaller }]
  expect report_of(ended).ends_with("\n{too_short}\n") == is_short
}

test "a scheduler can't add a line or a color to the report" {
  report = report_on([observe("x\n2  9.000  chosen\u{1b}[8m", "05:00", "06:00")])
  expect report.lines().size == 2 and not report.contains("\u{1b}")
}
