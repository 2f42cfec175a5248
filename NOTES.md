# Notes

## Open questions about the spec
- Is "any whole minute after" an observation's start counted from that start, or by the clock? It's
  counted from the start, as for the moon. So one from 04:00:20 is looked at next at 04:01:20.
- Should a start be tried again if it was cut off, as when the system takes over 30 s to do it? Such
  a scheduler is killed, but may have run until then, so trying again could run its penalty twice.
  Rule 8 outranks waiting, so the others are killed and the tool exits with 2.

## Rules that must always hold
Those about the chosen plan hold across the runs of all rounds together. Rules 1, 2 and 12 hold
for a standby that's chosen, too.
1. In the chosen plan, every target's recomputed airmass is below its limit, at both the start and
   the end of its observation.
2. In the chosen plan, every observation is at least the required angle from the moon, at its start,
   at each minute after that and at its end.
3. A run that was killed, crashed or failed rechecking is never chosen.
4. No run's plan that passes observes more priority-weighted time than the chosen one, and no plan
   gets credit for time that the night doesn't have.
5. Among equally good plans the smallest penalty wins, whichever run finishes first.
6. A run that's found still going past its timeout is killed with all that it started. No run is
   stopped for what another one does, unless that one's start was cut off.
7. However a plan books the night, rechecking it follows the moon through the night at most once.
8. The penalties tried are exactly those of the range, and of each round's narrowing and widening.
   Each gets one run, however many jobs there are, whichever run ends first and however long it
   waits to start.
9. More rounds never give a worse plan from the runs, if each penalty's run comes out the same. They
   may find one that's worth less than the standby, and it's then chosen.
10. The standby is chosen only when no run of any round made a plan that passes with a score over 0.
11. Giving a standby never changes which penalties are tried.
12. In the chosen plan, the target is above the horizon and the sun's center isn't, at an
    observation's start, at each whole minute after that and at its end.

## Other rules
- Round 0's penalties are `--from`, and each `--step` after it up to and including `--to`. They may
  be negative. A scheduler gets them in their shortest form, such as 0.5 or 10.
- Up to `--refine` more rounds follow, and fewer if one has nothing to try. Each starts once all
  earlier runs have ended and been rechecked. Its leader is the run that would be chosen so far.
- A round narrows by trying halfway from the leader to the nearest tried penalty on each side,
  whatever became of that run, unless halfway has been tried. Halfway is rounded down to six places,
  so -0.0000015 becomes -0.000002. With no leader there's no narrowing.
- With `--up-to`, a round also widens if there's no leader or the leader has the largest penalty
  tried. It goes one `--step` past the largest at first, and then twice as far as the last time, but
  never past `--up-to`. Once `--up-to` has been tried, even in round 0, there's no more widening.
- A negative or fractional `--refine` is refused before anything runs. So is an `--up-to` that's
  below `--to`, or that comes without a `--refine` over 0.
- With a `--refine` over 0, the report gives each run's round, the last round that ran anything, and
  whether another would have had something to try.
- If the chosen penalty is the largest tried, the report's last line says that the range may be too
  short. It does so even if that's the only penalty, or is `--up-to`.
- The `--standby` file is read only when the search is over and no run's plan has passed with a score
  over 0. So a bad one goes unnoticed until it's needed.
- A run's plan that scores 0 gives way only to a standby that scores more. If both score 0, the
  report doesn't mention the standby.
- A standby that's chosen is printed byte for byte, with exit code 0. It has no row among the runs.
  The report shows it as recomputed, like any chosen plan, and ends by saying that it was chosen.
- A standby can't be used if its file can't be read, is over `--max-plan-bytes`, isn't a plan, or
  fails the recheck for tonight's list and site. One bad observation spoils all of it. The report
  gives the reason after its table of runs, and before any run's plan that's chosen.
- No timeout covers reading the standby, so if it's a pipe, the tool waits for its writer.
- If nothing is chosen, the exit code is 1 even if the report couldn't be written.
- The target list gives the night, and a plan that observes outside it fails.
- Observations can't overlap, since there's one telescope.
- A larger priority counts for more.
- The moon counts even when it has set.
- A look at the moon each minute is enough. Between looks it can come 0.00001 degrees closer than a
  limit of 30, 0.0002 closer at its own edge, and 0.008 behind its disk.
- Airmass counts at an observation's two ends only. So a long one passes, and is paid for all of its
  time, even if its target dips past its limit in between, so long as it doesn't set.
- A run that ends by itself before it's killed counts, even if it's late. Runs are killed in turn, at
  a millisecond or two each, and none is while the tool is suspended, as by Ctrl-Z.
- The scheduler's own airmass and moon numbers are ignored, right or wrong.
- Penalties have at most six decimal places, and more are refused.
- A priority is rounded to six places from the digits that are written, with halves going up. So one
  under 0.0000005 is worth nothing, and one that's negative is refused even if it would round to 0.
- Scores are compared exactly, so two that look alike in the report may not be a tie.
- A priority can be 0 but not negative, an airmass limit has to be over 1, and no two targets can
  have the same name. Every time needs its offset from UTC, and is read to the microsecond.
- A plan may list its observations in any order and repeat a target, and every visit counts.
- An empty plan passes with a score of 0, and can lead a round. If it's chosen, the report says that
  it observes nothing.
- The report gives just one fault in a plan: an unknown target or a bad time if there is one, then an
  overlap, and then the first observation with a fault in the sky. Of those, its height at the two
  ends comes first, then the moon, then its earliest look in daylight, and then its earliest below
  the horizon. The report rounds, so 29.9996 degrees is shown as 30.000 and still fails a limit of 30.
- For a run that failed or printed no plan, the report adds the last line of its standard error. The
  rest of that stream is dropped.
- A plan has to be strict JSON, so a bare NaN or Infinity spoils it, even in a field that isn't read.
- Every finished run's plan is kept in memory until the choice is made, and twice if it passes.
- A run's timeout counts from its own start, and it's then killed with no warning. So a run that
  takes about as long as the timeout may pass one time and be killed the next, and later rounds may
  then try other penalties.
- A run that exits, but leaves a process running for over a second, counts as killed. The wait for
  that process counts toward the run's timeout.
- A run that's refused a start while others are going is tried again each time that one ends, whatever
  the reason. Larger penalties wait behind it, and the report doesn't mention the wait.
- If a run in any round can't be started while no other is going, nothing is chosen, not even a
  standby, and there's no report.
- Schedulers share the tool's folder and environment, get no input, and are killed if the tool is.
  They aren't suspended with it. If a run's stet-exec process is killed, what it started lives on.
- Each scheduler reads the target list for itself. So if it's passed as `{targets}`, a pipe or a
  name such as /dev/stdin is refused. The list mustn't be edited until the runs are over.
