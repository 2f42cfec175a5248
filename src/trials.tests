import random
import ./helpers { kitt_peak, plan_text, tonight }

fn printing(penalty: Penalty, output: [u8]) -> Run { Run { penalty, ending: :finished(output) } }

fn verdict_on(output: [u8]) -> Verdict { judge(printing(0, output), tonight(), kitt_peak) }

test "the scheduler's own numbers are ignored, whether they're too good or too bad" {
  flattering = plan_text("M45", "04:00", "05:00").replace(`"start"`, `"moon_deg":90,"start"`)
  expect verdict_on(flattering) is :flawed(:rejected(Rejection { fault: :near_moon(_, _, _), .. }))

  modest = plan_text("M42", "04:00", "05:00").replace(`"start"`, `"airmass":9,"start"`)
  expect verdict_on(modest) is :passed(passed) and passed.output == modest.bytes
}

test "output that's cut short, or could be read in two ways, isn't a plan" {
  good = plan_text("M42", "04:00", "05:00")
  for size in 0..good.size { expect verdict_on(good[..size]) is :flawed(:not_a_plan(_)) }

  expect verdict_on(
    each(
      "\{}",
      `{"observations":null}`,
      good + good,
      good.replace(`"target"`, `"target":"M45","target"`),
      good.replace("Z", ""),
    )
  ) is :flawed(:not_a_plan(_))
  expect verdict_on([0x80]) is :flawed(:not_a_plan(_))
}

// What a run may do, and the priority-hours that it's worth by hand.
table Outcome | hours: Int? {
  empty       | 0
  short       | 1
  long        | 2
  important   | 2
  moonlit     | none
  garbage     | none
  killed      | none
  crashed     | none
}

fn Outcome.ending(self) -> runs.Ending {
  output = match self {
    :empty => `{"observations":[]}`
    :short => plan_text("M42", "04:00", "05:00")
    :long => plan_text("M42", "04:00", "06:00")
    :important => plan_text("M81", "08:00", "09:00")
    :moonlit => plan_text("M45", "04:00", "05:00")
    :garbage => "done"
    :killed => return :failed(:timed_out)
    :crashed => return :failed(:signal(11))
  }

  :finished(output.into_bytes())
}

type Split = Int where 0 <= it <= 5

test "the first of the best plans wins, in any order of ending and in either round" (
  outcomes: [Outcome; 5],
  seed: u64,
  split: Split,
) {
  var all_runs = List<Run>(), expected: Penalty? = none, most = -1
  for index, outcome in outcomes {
    all_runs.push(Run { penalty: Penalty(index), ending: outcome.ending() })
    if outcome.hours is some(hours) and hours > most {
      most = hours
      expected = Penalty(index)
    }
  }

  var rng = random.new(seed)
  rng.shuffle(edit all_runs)
  comparison = compare(all_runs, tonight(), kitt_peak)
  expect comparison.winner?.penalty == expected
  expect comparison.trials.map(trial => trial.penalty.to_int(:down)) == [0, 1, 2, 3, 4]

  var in_rounds = compare(all_runs[..split], tonight(), kitt_peak)
  in_rounds.add(compare(all_runs[split..], tonight(), kitt_peak, round: 1))
  expect in_rounds.winner == comparison.winner
  expect in_rounds.trials == comparison.trials.map(trial => {
    Trial {
      ..trial,
      round: if all_runs[..split].any(run => run.penalty == trial.penalty) { 0 } else { 1 },
    }
  })
}
