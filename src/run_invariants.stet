// What stays true each time around the loops in `run_all`. Only its proof uses these.
part of runs

// Each penalty in the batch is in just one place: ended, running or still to be started.
spec fn is_accounted_for(
  runs: [Run],
  captures: Map<Penalty, Capture>,
  waiting: Penalty?,
  batch: Batch,
) -> Bool {
  (if waiting is some(next) { batch.has(next) })
    and running() == captures.size
    and (every start(penalty, _) returned _ { has_had_turn(penalty, batch, waiting) })
    and start never failed CannotStart { may_have_run: true, .. }
    and runs.all_distinct(run => run.penalty)
    and every penalty: Penalty {
      runs.count(run => run.penalty == penalty) + (if captures.has(penalty) { 1 } else { 0 })
        == if has_had_turn(penalty, batch, waiting) { 1 } else { 0 }
    }
}

// All that has been read so far is with the run that printed it.
spec fn is_recorded(
  runs: [Run],
  captures: Map<Penalty, Capture>,
  waiting: Penalty?,
  batch: Batch,
  limits: Limits,
) -> Bool {
  (every run in runs { is_faithful(run, limits) })
    and (every penalty, capture in captures {
      capture.holds(printed_by(penalty), limits.max_plan_bytes)
    })
    and every penalty: Penalty {
      has_had_turn(penalty, batch, waiting) or printed_by(penalty).size == 0
    }
}

spec fn has_had_turn(penalty: Penalty, batch: Batch, waiting: Penalty?) -> Bool {
  batch.has(penalty) and if waiting is some(next) { penalty < next } else { true }
}

spec fn Capture.holds(self, printed: [u8], max_bytes: Int) -> Bool {
  if @is_too_large {
    printed.size > max_bytes
  } else {
    @output == printed and printed.size <= max_bytes
  }
}
