# moontrials

Finds how much a night planner should penalize targets near the moon. It runs your scheduler once
for each penalty, kills the runs that take too long, and rechecks each plan's airmass, moon
separation and darkness by its own astronomy. Of the plans that pass, it prints the one with the most
priority-weighted time. It can also run more rounds, to home in on the best penalty, and fall
back on a standby plan if none is worth anything.

    stet build -o tmp/moontrials
    tmp/moontrials --targets example/night.json --latitude 31.96 --longitude -111.6 \
      --from 0 --to 12 --step 3 --timeout 30s \
      example/scheduler.py {targets} {latitude} {longitude} {penalty} > tmp/plan.json

The chosen plan goes to standard output, exactly as the scheduler wrote it. A report goes to
standard error, with times in UTC:

    penalty  priority-hours  result
          0               -  rejected: M45 from 2027-01-18T02:00:00Z is 3.700 deg from the moon at 03:00:00, and needs 30
          3               -  rejected: M1 from 2027-01-18T02:00:00Z is 28.477 deg from the moon at 03:00:00, and needs 35
          6          25.000  chosen
          9          22.000  passed
         12          19.000  passed

    The chosen plan, as recomputed:
    target    start                 end                   airmass         moon deg
    M42       2027-01-18T02:00:00Z  2027-01-18T03:00:00Z  1.960 to 1.526     42.41
    ...

Options come before the scheduler, and `--help` lists them. North and east are positive. By default
there's one run at a time for each CPU (`--jobs`), and each may take 5 minutes (`--timeout`) and
print 16 MiB (`--max-plan-bytes`). If a run can't start while others are going, as when too many files
are open, it's tried again once one of them ends. Its timeout counts from when it does start.

It exits with 0 if it chose a plan, 1 if none passed, 2 for a bad option or target list or a
scheduler that can't be started even alone, and 3 if the plan or the report couldn't be written.

## Homing in on the best penalty
The range is round 0, and `--refine ROUNDS` allows that many more. With `--up-to PENALTY`, they can
go past `--to`. Here the range is too short to have any plan that passes:

    tmp/moontrials --targets example/night.json --latitude 31.96 --longitude -111.6 \
      --from 0 --to 3 --step 3 --refine 4 --up-to 24 --timeout 30s \
      example/scheduler.py {targets} {latitude} {longitude} {penalty} > tmp/plan.json

The search widens to 6 and 12, and narrows in on where plans start to pass:

    penalty  round  priority-hours  result
          0      0               -  rejected: M45 from 2027-01-18T02:00:00Z is 3.700 deg from the moon at 03:00:00, and needs 30
          3      0               -  rejected: M1 from 2027-01-18T02:00:00Z is 28.477 deg from the moon at 03:00:00, and needs 35
        4.5      2               -  rejected: M1 from 2027-01-18T04:00:00Z is 27.731 deg from the moon at 05:00:00, and needs 35
       5.25      3               -  rejected: M1 from 2027-01-18T06:00:00Z is 26.887 deg from the moon at 07:00:00, and needs 35
      5.625      4          25.000  chosen
          6      1          25.000  passed
        7.5      4          25.000  passed
          9      3          22.000  passed
         12      2          19.000  passed
    Search ended after round 4: more rounds may help.

    The chosen plan, as recomputed:
    ...

A round starts once all earlier runs have ended and been rechecked. Its leader is the run that would
be chosen so far.
- **It narrows** by trying halfway from the leader to the nearest tried penalty on each side, rounded
  down to six places, unless that has been tried.
- **It widens** too, given `--up-to`, if there's no leader or the leader has the largest penalty
  tried. It goes one `--step` past the largest at first, and then twice as far each time, but no
  further than `--up-to`.

The search ends sooner if a round has nothing to try, and the plan is chosen from all rounds.

**The search can miss a better plan far from the leader,** since it only looks beside the leader and
past the end of the range. "Nothing left to try" doesn't mean that no penalty does better. A smaller
`--step` looks more widely.

With or without `--refine`, if the chosen penalty is the largest tried, the report ends by saying
that the range may be too short.

## Falling back on a standby plan
`--standby PATH` names a plan that you made earlier, in the form that a scheduler prints. If the
search is over and no run has made a plan that passes, the standby is printed byte for byte, and the
exit code is 0. Here the range is too short, so the first example's plan is chosen:

    tmp/moontrials --targets example/night.json --latitude 31.96 --longitude -111.6 \
      --from 0 --to 3 --step 3 --standby tmp/plan.json --timeout 30s \
      example/scheduler.py {targets} {latitude} {longitude} {penalty} > tmp/dusk.json

The report shows the runs and the standby's recomputed numbers, and ends with:

    No run made a plan that passes, so the standby plan was chosen.

If the best run's plan passes but scores exactly 0, as an empty one does, the standby is chosen if it
scores more. No row then says "chosen", and the report ends with:

    No run made a plan that's worth anything, so the standby plan was chosen.

**The standby is rechecked like any other plan,** against this run's target list and site, and is
held to `--max-plan-bytes`. If it fails, or its file is missing or isn't a plan, it can't be used. A
run's plan that scores 0 is then still chosen, and with none the exit code is 1. The report says why:

    The standby plan can't be used: M45 from 2027-01-18T02:00:00Z is 3.700 deg from the moon at 03:00:00, and needs 30

If any run's plan passes with a score over 0, the standby isn't even read. So more rounds may find a
plan that's worth less than the standby, and choose it. The standby doesn't make up for a scheduler
that can't be started. Don't send the output to the standby's own file, since the shell empties that
first.

## The target list
Positions are J2000, in degrees. A larger priority counts for more, and each is rounded to six
decimal places, with halves going up. Every field here is required, and you can add others for your
scheduler.

    {"start": "2027-01-17T19:00:00-07:00", "end": "2027-01-18T06:00:00-07:00", "targets": [
      {"name": "M42", "ra_deg": 83.82, "dec_deg": -5.39, "priority": 3,
       "airmass_limit": 2, "min_moon_deg": 30}
    ]}

## The scheduler
It's any program that prints a plan and exits with 0. In its arguments, `{penalty}`, `{targets}`,
`{latitude}` and `{longitude}` are filled in, and only the first is required. To be passed as
`{targets}`, the list has to be an ordinary file and not a pipe. The plan may have other fields,
which aren't read.

    {"observations": [
      {"target": "M42", "start": "2027-01-18T04:00:00Z", "end": "2027-01-18T05:00:00Z"}
    ]}

A plan passes if each observation
- is of a listed target, lies within the night, has some length and overlaps no other,
- has an airmass below the target's limit at both its start and its end,
- is at least `min_moon_deg` from the moon at its start, at each minute after that and at its end,
- has its target above the horizon at each of those moments, and
- isn't in daylight at any of them. That's when the sun's center is above the horizon, with
  no refraction, so twilight is allowed.

Airmass is the secant of the zenith angle, with no refraction. Separation is to the moon's center,
as seen from the site. Positions should be good to about 0.02 degrees for present-day dates, and no
tolerance is given, so have your scheduler keep a small margin. The sun's place is as good, which
puts a sunrise within about ten seconds at middle latitudes, but only minutes or more near the poles.

**The tool can't know that a longitude is wrong.** It only catches daylight, so a plan for the wrong
site still passes if it's dark there. With `--longitude 111.6`, the first example rejects four plans
and chooses the fifth, whose one observation is after sunset at that longitude.

## What's proved, and what's tested
Proved:
- **The penalties.** Round 0 has one run for each penalty from `--from` to `--to`, by `--step`. Each
  later round runs just the penalties that narrowing and widening call for. No penalty is run twice.
  None is below `--from`, or above `--to` unless `--up-to` allows it.
- **The commands.** Each run's command is built from its own penalty and your arguments, target list
  and site. That they're filled in correctly is only tested.
- **The rounds.** The search ends after `--refine` more rounds. It ends sooner only if the next
  round has nothing to try, or a run can't be started.
- **Waiting to start.** It never gets a penalty skipped, or started twice. The tool gives up on a
  start only if no other run is going, or if it was cut off and so may have run (see NOTES.md).
- **The limits.** There are never more than `--jobs` runs going, or one for each CPU without it.
  Each run is given `--timeout` as its time limit. No plan over `--max-plan-bytes` is printed.
- **The runs.** A run counts as finished exactly when its scheduler exited with 0, the run wasn't
  stopped, and all of its output was read and fit the limit. The printed plan is all the output of a
  finished run, unless it's the standby.
- **Stopping a run.** Before a run's time is up, the tool's own code stops it only if it prints too
  much, or if another's start was cut off. It can be stopped in other ways too (see below).
- **The recheck.** A finished run's plan, or a standby that's needed, passes exactly when it can be
  read and meets the conditions under "The scheduler". It's judged by your site, and by the
  `--targets` file as it was when the tool started. Only a plan that passes is printed.
- **The recheck's work.** For any plan, the moon is looked at no more than once for each minute of
  the night, plus twice for each observation.
- **The choice.** Of the runs that pass, in all rounds, the one with the most priority-weighted time
  is chosen, unless the standby is. A tie goes to the smallest penalty. So the order in which runs
  end doesn't matter, and adding runs never makes the best run's plan worse. No run's plan is
  credited with more than the whole night at the list's top priority.
- **The standby.** It's read only once the search is over and no run of any round has made a plan
  that passes with a score over 0. So it's chosen only then, and has no part in which penalties are
  tried. It replaces a run's plan that scores 0 exactly when it can be used and scores more. What's
  printed is just what was read from the `--standby` file.
- **The outcome.** If the search is over and any plan passes, the tool tries to write one. Given
  valid options, it exits with 0 only if that plan and a report were written. It exits with 1 only
  if no run's plan passes and there's no standby that can be used.

Where the proofs stop:
- They take the recomputed airmass, moon separation and sun's altitude as given. They say nothing of
  the sky between one minute's look and the next, and between an observation's two ends the
  airmass may be over its limit.
- They take the word of Stet's libraries for what the command line, the files and the JSON say, and
  for whether each process started, what it printed and how it ended.
- Those libraries also stop runs. **A run's plan is lost, even if it's good and in time,** if the
  run leaves a process going for over a second after it exits, or if it uses the terminal, as to ask
  for a password. All runs are stopped if the tool itself is ended.
- The proofs don't say how soon a run is killed once its time is up. One that ends first counts as
  finished (see NOTES.md).
- They don't say that the tool finishes, or that it can't panic.

Checked on every run: that output and exits come only from schedulers that are running, so that each
exits once. Otherwise the tool panics, and prints no plan.

Only tested:
- The astronomy, against Meeus's worked examples, two total eclipses, and the example scheduler's
  different formulas at 100 random sites. The sun is within 0.01 degrees at those eclipses and at
  2024's equinoxes and solstices, and within 0.02 of another formula at 300 dawns and dusks from 2000
  to 2050. It hasn't been compared with a full ephemeris.
- That between two looks the moon comes under 0.008 degrees closer than was seen.
- That a run really is killed, with all that it started, at its time limit, when it prints too much
  or when the tool is stopped. These are tried on real processes, and the first two in simulation.
- That rerunning the whole tool with more rounds never gives a worse plan from the runs, and that
  other `--jobs` and orders of ending, or a standby, give the same search. These follow from the
  rules above if each penalty's run comes out the same, but no claim compares two whole searches.
- That a run that can't start waits for another to end, and no longer, and that a start that's
  refused is told from one that's cut off.
- That all the `--jobs` are used, and the defaults of 5 minutes and 16 MiB.
- Filling in the scheduler's arguments, and its folder, environment and input.
- That a pipe, or one of the tool's own streams by its usual name, is refused as `{targets}`.
- Reading the options and the JSON, rounding priorities, what the report says, and the exit codes 2
  and 3.
