// What stays true each time around the loops in runs.stet. Only their proofs use these.
part of runs

// No run is in the pool twice, and none has gone over the limit unnoticed.
spec fn Pool.is_consistent(self, limits: Limits) -> Bool {
  @ended.all_distinct(run => run.penalty)
    and (every run in @ended { not @captures.has(run.penalty) })
    and every _, capture in @captures {
      capture.is_too_large or capture.output.size <= limits.max_plan_bytes
    }
}

// Each penalty in the batch is in just one place: ended, running or still to be started.
spec fn Pool.is_accounted_for(self, next: Penalty?, batch: Batch) -> Bool {
  (if next is some(first) { batch.has(first) })
    and running() == @captures.size
    and (every start(penalty, _) returned _ { has_had_turn(penalty, batch, next) })
    and start never failed CannotStart { may_have_run: true, .. }
    and every penalty: Penalty {
      @runs_of(penalty) == if has_had_turn(penalty, batch, next) { 1 } else { 0 }
    }
}

// All that has been read so far is with the run that printed it.
spec fn Pool.is_recorded(self, next: Penalty?, batch: Batch, limits: Limits) -> Bool {
  (every run in @ended { is_faithful(run, limits) })
    and (every penalty, capture in @captures {
      capture.holds(printed_by(penalty), limits.max_plan_bytes)
    })
    and every penalty: Penalty {
      has_had_turn(penalty, batch, next) or printed_by(penalty).size == 0
    }
}

spec fn has_had_turn(penalty: Penalty, batch: Batch, next: Penalty?) -> Bool {
  batch.has(penalty) and if next is some(first) { penalty < first } else { true }
}

spec fn Pool.runs_of(self, penalty: Penalty) -> Int {
  @ended.count(run => run.penalty == penalty) + if @captures.has(penalty) { 1 } else { 0 }
}

spec fn Capture.holds(self, printed: [u8], max_bytes: Int) -> Bool {
  if @is_too_large {
    printed.size > max_bytes
  } else {
    @output == printed and printed.size <= max_bytes
  }
}

// A method's claims see only the events that it takes itself. So the rest of these say how those
// events lead on from the pool as it was `before`.

spec fn Pool.follows_from(self, before: Pool, limits: Limits) -> Bool {
  if before.is_consistent(limits) {
    @is_consistent(limits) and @keeps_runs_of(before) and @has_recorded_since(before, limits)
  }
}

spec fn Pool.may_stop(self, penalty: Penalty, limits: Limits) -> Bool {
  if @is_consistent(limits) { @overflows(penalty, limits) }
}

// Runs have only gone from running to ended, one for each exit.
spec fn Pool.keeps_runs_of(self, before: Pool) -> Bool {
  @captures.size == before.captures.size + running()
    and (every penalty: Penalty { @runs_of(penalty) == before.runs_of(penalty) })
    and every penalty, _ in @captures { before.captures.has(penalty) }
}

// Each run has gained just what it printed, and each that ended did so as its exit says.
spec fn Pool.has_recorded_since(self, before: Pool, limits: Limits) -> Bool {
  (every penalty: Penalty {
    before.captures.has(penalty) or printed_by(penalty).size == 0
  })
    and (every penalty, capture in @captures {
      capture.is_too_large == before.overflows(penalty, limits)
        and (capture.is_too_large or before.leads_to(penalty, capture.output))
    })
    and every run in @ended {
      if before.captures.has(run.penalty) {
        before.ends_as(run, limits)
      } else {
        before.ended.has(run)
      }
    }
}

// Whether what a running scheduler has printed since takes it over the limit.
spec fn Pool.overflows(self, penalty: Penalty, limits: Limits) -> Bool {
  @captures.get(penalty) is some(capture)
    and (capture.is_too_large
      or capture.output.size + printed_by(penalty).size > limits.max_plan_bytes)
}

spec fn Pool.leads_to(self, penalty: Penalty, output: [u8]) -> Bool {
  @captures.get(penalty) is some(capture) and output == capture.output + printed_by(penalty)
}

// This is `is_faithful`, for a run that may have printed some of its output already.
spec fn Pool.ends_as(self, run: Run, limits: Limits) -> Bool {
  any Children<Penalty>.next(_) returned some(:exited(penalty, exit)) {
    penalty == run.penalty and match run.ending {
      :finished(output) =>
        is_clean(exit) and not @overflows(penalty, limits) and @leads_to(penalty, output)
      :failed(_) => not is_clean(exit) or @overflows(penalty, limits)
    }
  }
}
