# moontrials

A night planner has one setting that's hard to guess: how much to penalize targets near the moon.
This tool finds out by trying. It runs your scheduler once for each penalty in a range, kills the
runs that take too long, and rechecks each plan by its own astronomy. Of the plans that pass, it
prints the one with the highest score, which is the sum of each observation's hours times its
target's priority. It can also home in on the best penalty, and fall back on a standby plan.

## Running it
From this folder, these commands build the tool and try five penalties with the example scheduler,
which needs Python 3:

    stet build -o tmp/moontrials
    tmp/moontrials --targets example/night.json --latitude 31.96 --longitude -111.6 \
      --from 0 --to 12 --step 3 --timeout 30s \
      example/scheduler.py {targets} {latitude} {longitude} {penalty} > tmp/plan.json

The chosen plan goes to standard output, exactly as the scheduler wrote it. A report goes to
standard error, with times in UTC:

    penalty  priority-hours  result
          0               -  rejected: M45 from 2027-01-18T02:00:00Z is 3.700 deg from the moon at 03:00:00, and needs 30
          3               -  rejected: M1 from 2027-01-18T02:00:00Z is 28.477 deg from the moon at 03:00:00, and needs 35
          6          25.000  chosen
          9          22.000  passed
         12          19.000  passed

    The chosen plan, as recomputed:
    target    start                 end                   airmass         moon deg
    M42       2027-01-18T02:00:00Z  2027-01-18T03:00:00Z  1.960 to 1.526     42.41
    ...

If the chosen penalty is the largest tried, the report ends by saying that the range may be too
short. Options come before the scheduler, and `--help` lists them. North and east are positive.

The tool exits with 0 if it chose a plan, and with 1 if none passed. It exits with 2 for a bad
option or target list, or if it gave up on starting a run, and with 3 if the plan or the report
couldn't be written.

## The target list
The list gives the night's start and end, and its targets. Positions are J2000, in degrees. A larger
priority counts for more, and each is rounded to six decimal places, with halves going up. Every
field here is required, and you can add others for your scheduler.

    {"start": "2027-01-17T19:00:00-07:00", "end": "2027-01-18T06:00:00-07:00", "targets": [
      {"name": "M42", "ra_deg": 83.82, "dec_deg": -5.39, "priority": 3,
       "airmass_limit": 2, "min_moon_deg": 30}
    ]}

## The scheduler and its plan
A scheduler is any program that prints a plan like this one and exits with 0. The plan may have
other fields, such as the scheduler's own airmass and moon numbers, but they aren't read.

    {"observations": [
      {"target": "M42", "start": "2027-01-18T04:00:00Z", "end": "2027-01-18T05:00:00Z"}
    ]}

In the scheduler's arguments, `{penalty}`, `{targets}`, `{latitude}` and `{longitude}` are filled
in, and only the first is required. To be passed as `{targets}`, the list has to be an ordinary
file, and not a pipe or a name such as /dev/stdin.

**All runs share one folder,** the one that you start the tool in. So a scheduler that uses a fixed
scratch file can get another run's plan. Putting `{penalty}` in the file's name avoids that.

## When a plan passes
A plan passes if each observation
- is of a listed target, lies within the night, has some length and overlaps no other,
- has an airmass below the target's limit at both its start and its end, though it may be over the
  limit in between,
- is at least `min_moon_deg` from the moon at its start, at each minute after that and at its end,
- has its target above the horizon at each of those moments, and
- isn't in daylight at any of them. Daylight is when the sun's center is above the horizon, with no
  refraction, so twilight is allowed.

Airmass is the secant of the zenith angle, with no refraction. Separation is to the moon's center,
as seen from the site. Positions should be good to about 0.02 degrees for present-day dates. The
moon's place, like the sun's, hasn't been compared with a real ephemeris, so the 0.02 degrees is an
estimate. That would put a sunrise within about ten seconds at middle latitudes, but only minutes or
more near the poles. The tool gives no tolerance, so have your scheduler keep a small margin.

**The tool can't know that a longitude is wrong.** It only catches daylight, so a plan for the wrong
site still passes if it's dark there. With `--longitude 111.6`, the first example rejects four plans
and chooses the fifth, whose one observation is after sunset at that longitude.

## Limits on the runs
By default there's one run at a time for each CPU (`--jobs`). Each is killed, with all that it
started, if it takes over 5 minutes (`--timeout`) or prints over 16 MiB (`--max-plan-bytes`). All
runs are killed if the tool itself is ended.

**A run's plan is lost, even if it's good and in time,** if the run leaves a process going for over
a second after it exits, or if it uses the terminal, as to ask for a password.

The system may *refuse* to start a run, as when too many files are open. That run is tried again
each time that another ends, and its timeout counts from when it does start. If no other run is
going, the tool gives up and chooses nothing.

A start can also be *cut off*, which means that it was abandoned partway, as when the system takes
over 30 seconds to do it. That scheduler may already have run, so it isn't tried again. The tool
kills the other runs and gives up.

## Homing in on the best penalty
The range from `--from` up to and including `--to` is round 0, and `--refine ROUNDS` allows that
many more. With `--up-to PENALTY`, they can go past `--to`. Here the range is too short to have any
plan that passes:

    tmp/moontrials --targets example/night.json --latitude 31.96 --longitude -111.6 \
      --from 0 --to 3 --step 3 --refine 4 --up-to 24 --timeout 30s \
      example/scheduler.py {targets} {latitude} {longitude} {penalty} > tmp/refined.json

The search widens to 6 and 12, and narrows in on where plans start to pass:

    penalty  round  priority-hours  result
          0      0               -  rejected: M45 from 2027-01-18T02:00:00Z is 3.700 deg from the moon at 03:00:00, and needs 30
          3      0               -  rejected: M1 from 2027-01-18T02:00:00Z is 28.477 deg from the moon at 03:00:00, and needs 35
        4.5      2               -  rejected: M1 from 2027-01-18T04:00:00Z is 27.731 deg from the moon at 05:00:00, and needs 35
       5.25      3               -  rejected: M1 from 2027-01-18T06:00:00Z is 26.887 deg from the moon at 07:00:00, and needs 35
      5.625      4          25.000  chosen
          6      1          25.000  passed
        7.5      4          25.000  passed
          9      3          22.000  passed
         12      2          19.000  passed
    Search ended after round 4: more rounds may help.

    The chosen plan, as recomputed:
    ...

A round starts once all earlier runs have ended and been rechecked. Its leader is the run that would
be chosen so far.
- **It narrows** by trying halfway from the leader to the nearest tried penalty on each side,
  whatever became of that run. Halfway is rounded down to six places, even below 0, and isn't tried
  twice.
- **It widens** too, given `--up-to`, if there's no leader or the leader has the largest penalty
  tried. It goes one `--step` past the largest at first, and then twice as far each time, but no
  further than `--up-to`.

The search ends sooner if a round has nothing to try, and the plan is chosen from all rounds.

**The search can miss a better plan far from the leader,** since it only looks beside the leader and
past the end of the range. "Nothing left to try" doesn't mean that no penalty does better. A smaller
`--step` looks more widely.

## Falling back on a standby plan
`--standby PATH` names a plan that you made earlier, in the form that a scheduler prints. If the
search is over and no run has made a plan that passes, the standby is printed byte for byte, and the
exit code is 0. Here the range is too short, so the first example's plan is chosen:

    tmp/moontrials --targets example/night.json --latitude 31.96 --longitude -111.6 \
      --from 0 --to 3 --step 3 --standby tmp/plan.json --timeout 30s \
      example/scheduler.py {targets} {latitude} {longitude} {penalty} > tmp/dusk.json

The standby has no row among the runs, but the report shows its recomputed numbers, and ends with:

    No run made a plan that passes, so the standby plan was chosen.

If the best run's plan passes but scores exactly 0, as an empty one does, the standby is chosen if
it scores more. No row then says "chosen", and the report ends with:

    No run made a plan that's worth anything, so the standby plan was chosen.

**The standby is rechecked like any other plan,** against this run's target list and site, and is
held to `--max-plan-bytes`. If it fails, or its file is missing or isn't a plan, it can't be used. A
run's plan that scores 0 is then still chosen, and with none the exit code is 1. The report says
why:

    The standby plan can't be used: M45 from 2027-01-18T02:00:00Z is 3.700 deg from the moon at 03:00:00, and needs 30

If any run's plan passes with a score over 0, the standby isn't even read. So more rounds may find a
plan that's worth less than the standby, and choose it. The standby doesn't make up for a scheduler
that can't be started. Don't send the output to the standby's own file, since the shell empties that
first.

## What's proved, and what's only tested
The compiler proves these for every input:
- Just the penalties that the range and the rounds call for are run, and none is run twice. Each
  run's command is built from its own penalty and your options.
- The search ends after `--refine` more rounds, and sooner only if there's nothing to try or the
  tool gives up on a start. It gives up only if no other run is going, or the start was cut off.
- There are never more than `--jobs` runs going, and each is given `--timeout`. Before then, the
  tool's own code stops a run only if it prints too much or another's start was cut off.
- A run's plan counts exactly when its scheduler exited with 0, the run wasn't stopped, and all of
  its output was read and fit `--max-plan-bytes`.
- Such a plan, or a standby that's needed, passes exactly when it can be read and meets the
  conditions above, for your list and site. Only a plan that passes is printed, and it's unchanged.
- The best run has the highest score of all the rounds, and a tie goes to the smallest penalty,
  whichever ends first. No plan scores more than the whole night would at the top priority.
- The standby is read only after a search in which no run's plan passed with a score over 0. If it
  can be used, it's then chosen unless a run's plan passed and the two tie at 0.
- If the search is over and any plan passes, the tool tries to write one. Given valid options, it
  exits with 0 only if a plan and a report were written, and with 1 only if there's no plan that
  passes.
- Rechecking a plan looks at the moon at most once for each minute of the night, plus twice for each
  observation.

The proofs take the recomputed airmass and angles as given, and say nothing of the sky between two
looks. They trust Stet's libraries to read options, files and JSON, and to start, stop and report on
processes. They don't say that the tool finishes, or that it can't crash. That output and exits come
only from running schedulers is checked on every run, and the tool stops with no plan if they don't.

These are only tested:
- The astronomy is compared with Meeus's worked examples, two total eclipses, 2024's equinoxes and
  solstices, and other formulas at 100 random sites and 300 dawns and dusks. Between two looks, the
  moon comes less than 0.008 degrees closer than was seen.
- Runs really are killed, all the `--jobs` are used, and a refused start waits only until a run ends
  and is told apart from one that was cut off.
- Two whole searches agree whatever their `--jobs` or standby, and more rounds never give a worse
  plan from the runs, so long as each penalty's run comes out the same.
- The options, their defaults and the JSON are read correctly, and priorities are rounded as
  described. Schedulers get the right arguments and surroundings, and a pipe is refused as
  `{targets}`.
- The report says the right things, and the exit codes 2 and 3 are used as described.
