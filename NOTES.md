# Notes

## Open questions about the spec
- **Which night is it?** The spec doesn't say, and without an answer a plan could win by observing
  at noon or all week. The target list gives the night's start and end, and a plan that observes
  outside them fails. The sun isn't looked at.
- **Can observations overlap?** We take it that there's one telescope, so a plan with an overlap
  fails. Otherwise it would be paid twice for the same minutes.
- **Is priority 1 high or low?** The spec weighs time by priority, so a larger number counts for
  more. A list that ranks its best target as 1 has to be turned around first.
- **Does the moon count once it has set?** The spec says "every observation", so it does.
- **Does airmass matter in the middle of an observation?** The spec asks only about the start and
  the end. So a long observation of a target that dips under the pole and climbs again can pass, and
  is paid for all of its time, even if the target sets. At 60 degrees north in January, one of 15.5
  hours does. The alternative is to hold the limit at the target's lowest point too.
- **Is a look at the moon each minute enough?** Between looks it can come 0.00001 degrees closer than
  a limit of 30, 0.0002 closer at its own edge, and 0.008 behind its disk. We accept that, since
  positions are only good to 0.02. The alternative is to add a margin to every limit, which would
  also fail some plans that just meet it.
- **Does a run count if it ends late, but before it's killed?** It does, since the tool can't tell it
  from one that ended in time and was noticed late. Runs are killed in turn, at a millisecond or two
  each, and none is while the tool is suspended, as by Ctrl-Z. With 1,000 jobs on 4 CPUs, runs have
  passed half a second late, so a rerun could choose another plan. The alternative is to drop every
  run that's noticed late, and so lose some that were in time.
- **Does a plan fail if the scheduler's own airmass or moon numbers are wrong?** No. They're never
  read, and only the recomputed ones are held against the limits.

## Rules that must always hold
1. In the chosen plan, every target's recomputed airmass is below its limit, at both the start and
   the end of its observation.
2. In the chosen plan, every observation is at least the required angle from the moon, at its start,
   at each minute after that and at its end.
3. A run that was killed, crashed or failed rechecking is never chosen.
4. No plan that passes observes more priority-weighted time than the chosen one, and no plan gets
   credit for time that the night doesn't have.
5. Among equally good plans the smallest penalty wins, whichever run finishes first.
6. Every penalty gets one run, and a run that's found still going past its timeout is killed with
   all that it started. No run is stopped for what another one does, unless that one can't start.
7. However a plan books the night, rechecking it follows the moon through the night at most once.

## Other rules
- The penalties are `--from`, and each `--step` after it up to and including `--to`. They may be
  negative. A scheduler gets them in their shortest form, such as 0.5 or 10.
- Penalties and priorities have at most six decimal places, and more are refused. Scores are
  compared exactly, so two that look alike in the report may not be a tie.
- A priority can be 0 but not negative, an airmass limit has to be over 1, and no two targets can
  have the same name. Every time needs its offset from UTC, and is read to the microsecond.
- A target that's at or below the horizon at an observation's start or end fails, whatever its limit.
- A plan may list its observations in any order and repeat a target, and every visit counts.
- An empty plan passes, with a score of 0. If it's chosen, the report says that it observes nothing.
- The report gives just one fault in a plan: an unknown target or a bad time if there is one, then an
  overlap, and then airmass or the moon. It rounds, so 29.9996 degrees is shown as 30.000 and still
  fails a limit of 30.
- For a run that failed or printed no plan, the report adds the last line of its standard error. The
  rest of that stream is dropped.
- A plan has to be strict JSON, so a bare NaN or Infinity spoils it, even in a field that isn't read.
- Every finished run's plan is kept in memory until the choice is made, and twice if it passes.
- A run's timeout counts from its own start, and it's then killed with no warning. So a run that
  takes about as long as the timeout may pass one time and be killed the next.
- A run that exits, but leaves a process running for over a second, counts as killed. The wait for
  that process counts toward the run's timeout.
- If any run can't be started, as when the machine is out of processes, the others are killed and
  nothing is chosen.
- Schedulers share the tool's folder and environment, get no input, and are killed if the tool is.
  They aren't suspended with it. If a run's stet-exec process is killed, what it started lives on.
- Each scheduler reads the target list for itself. So if it's passed as `{targets}`, a pipe or a
  name such as /dev/stdin is refused. The list mustn't be edited until the runs are over.
