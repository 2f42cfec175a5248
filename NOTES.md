# Notes

## Open questions about the spec
There are none.

## Rules that must always hold
Those about the chosen plan hold across the runs of all rounds together.
1. In the chosen plan, even if it's the standby, every target's recomputed airmass is below its
   limit at both the start and the end of its observation. At that start, at each whole minute after
   it and at that end, the target is above the horizon and at least the required angle from the
   moon, and the sun's center isn't above the horizon. The minutes count from the start, and not by
   the clock.
2. A run that was killed, crashed or failed rechecking is never chosen.
3. No run's plan that passes observes more priority-weighted time than the chosen one. Among equally
   good plans the smallest penalty wins, whichever run finishes first.
4. No plan gets credit for time that the night doesn't have. However a plan books the night,
   rechecking it follows the moon through the night at most once.
5. A run that's found still going past its timeout is killed with all that it started. No run is
   stopped for what another one does, unless that one's start was cut off.
6. The penalties tried are exactly those of the range, and of each round's narrowing and widening.
   Each gets one run, however many jobs there are, whichever run ends first and however long it
   waits to start. So a start that was cut off isn't tried again, since its scheduler may have run.
7. More rounds never give a worse plan from the runs, if each penalty's run comes out the same.
8. The standby is chosen only when no run of any round made a plan that passes with a score over 0,
   and giving one never changes which penalties are tried.

## Other rules
Options and the target list:
- Penalties may be negative, and one with over six decimal places is refused. A scheduler gets them
  in their shortest form, such as 0.5 or 10.
- A negative or fractional `--refine` is refused before anything runs. So is an `--up-to` that's
  below `--to`, or that comes without a `--refine` over 0.
- A priority is rounded from the digits that are written. It can be 0, but one that's negative is
  refused even if it would round to 0.
- An airmass limit has to be over 1, and no two targets can have the same name.
- Every time needs its offset from UTC, and is read to the microsecond.
- Each scheduler reads the target list for itself, so the list mustn't be edited until the runs are
  over.

Runs:
- A run that's refused a start while others are going is tried again whatever the reason. Larger
  penalties wait behind it, and the report doesn't mention the wait. If the tool gives up on a
  start, in any round, there's no report.
- A run is killed with no warning, but counts if it ends by itself first, even if it's late. Runs
  are killed in turn, at a millisecond or two each. So one that takes about as long as the timeout
  may pass one time and be killed the next, and later rounds may then try other penalties.
- A run that's lost for leaving a process behind counts as killed. The wait for that process counts
  toward the run's timeout.
- Schedulers share the tool's environment, and get no input. While the tool is suspended, as by
  Ctrl-Z, they go on and none is killed.
- If a run's stet-exec process is killed, what it started lives on.

Plans:
- A plan has to be strict JSON, so a bare NaN or Infinity spoils it, even in a field that isn't
  read.
- A plan may list its observations in any order and repeat a target, and every visit counts.
- The moon counts even when it has set. Between two looks it can come 0.00001 degrees closer than a
  limit of 30, 0.0002 closer at its own edge, and 0.008 behind its disk.
- An observation that passes is paid for all of its time, even if its target dips past its airmass
  limit between the two ends.
- An empty plan can lead a round. If it's chosen, the report says that it observes nothing.
- Every finished run's plan is kept in memory until the choice is made, and twice if it passes.
- No timeout covers reading the standby, so if it's a pipe, the tool waits for its writer.

The report:
- It gives just one fault in a plan: an unknown target or a bad time if there is one, then an
  overlap, and then the first observation with a fault in the sky. Of those, its height at the start
  and then the end comes first. Next is the moon at its end, and then its earliest look that's too
  near the moon, its earliest in daylight and its earliest below the horizon.
- It rounds, but the tool compares exactly. So two scores that look alike may not be a tie, and
  29.9996 degrees is shown as 30.000 and still fails a limit of 30.
- For a run that failed or printed no plan, it adds the last line of the run's standard error. The
  rest of that stream is dropped.
- Only with a `--refine` over 0 does it give rounds. The last is the last that ran anything.
- It says why a standby can't be used after its table of runs, and before any run's plan that's
  chosen. If the standby and the best run's plan both score 0, it doesn't mention the standby.
- If nothing is chosen, the exit code is 1 even if the report couldn't be written.
