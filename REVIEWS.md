# Reviews

## 2027-01-07, at 306bf95
**No bug found.** All of this was tried on the built tool:
- **Plans:** about 50 odd ones, each as a run's output and as the standby. They had repeated keys, a
  plan inside a plan, two in a row, a cut file, overlaps, odd offsets and years 0 and 9999.
- **The search:** 300 random ones against a new model, with ties, crashes, negative penalties and
  random `--jobs`. 85 ended on the standby. Also the widest range, and each option's edge.
- **The astronomy:** 6,000 observations from 1970 to 2061, at the poles and the date line too,
  against separately written formulas. Airmass agreed to the report's three places. The moon agreed
  to 0.07 degrees, which is as good as those formulas are, so the README's 0.02 is still unchecked.
- **Processes:** Python's multiprocessing, `tee`, `kill 0`, floods of errors, a scheduler removed
  between rounds, nohup, an empty environment, closed or full streams, and the tool piped into its
  own `--standby`. Also a standby that's replaced or emptied during the runs.
- **Size:** 40,000 runs took 43 s, and 1,500 jobs at once or 500,000 targets were no trouble. Twenty
  plans of 16 MB took 23 s and 1 GB of memory.

### For the owner to decide
None of these breaks the spec, and most follow from rules in README.md or NOTES.md. Each was seen,
and could cost observing time. The worst come first.

1. **An empty plan beats the standby.** A scheduler that logs "database is down", prints
   `{"observations":[]}` and exits with 0 is chosen over a standby worth 25 priority-hours. The exit
   code is 0, and the telescope sits idle. Only the report's "The chosen plan observes nothing"
   shows it, and the scheduler's message is dropped.
2. **The standby isn't looked at until it's needed.**
   - A misspelled path gives no warning on any night that a run passes.
   - `--standby plan.json > plan.json` destroys it. If the runs fail, there's then no plan at all.
   - A named pipe with no writer makes the tool wait past `--timeout`, with no report.
3. **Some failures skip a good standby,** and exit with 2. One is a priority of 0.3333333333333333,
   as a script would write a third. Another is a single run that can't start, even after others have
   passed. With a hard limit of 1,024 open files, that happens at about 200 jobs.
4. **A run that uses the terminal is stopped at once,** long before its timeout, as when it asks for
   a password. Try `sh -c 'stty -echo </dev/tty; cat plan.json' {penalty}` from a terminal. Its row
   only says "stopped before it could finish", under a line that advises `group: :inherit`, which
   an astronomer can't act on.
5. **A good plan is lost if its run leaves a process behind** for over a second, even one that has
   none of its output open: `sh -c 'cat plan.json; sleep 5 >/dev/null 2>&1 &' {penalty}`. It's also
   lost for a `NaN` in a field that isn't read, which Python's `json.dumps` writes by default.
6. **A target may set in the middle of an observation.** At latitude 60 and longitude 0, one at RA
   300 and declination 28 passes a limit of 3 from 2027-01-18T16:30Z to 08:00 the next day. It's
   paid for all 15.5 hours, though it's below the horizon at midnight.
7. **A list that's edited during the runs isn't noticed.** With M81's limit cut from 1.8 to 1.1
   meanwhile, a plan with it at airmass 1.48 is chosen, with no warning. And a link to /dev/stdin
   gets past the check on `{targets}`, so the schedulers read an empty list.
8. **Suspending the tool changes which runs pass.** With `--timeout 3s` and the tool stopped for 5
   s, a run that took 4 s was chosen. One that was ready in 1 s, with a plan too large for the pipe,
   was killed as having run past its timeout.
9. **If a run's stet-exec process is killed,** what the run started outlives the timeout and the
   tool.

## 2027-01-07, at cc39271
**No bug found.** The code is the same as above, so this review looked where that one didn't. All of
this was tried on the built tool:
- **The target list:** about 70 odd ones. They had numbers with exponents or at their limits, times
  in other forms, leap seconds, repeated and escaped keys, deep nesting, and odd names and encodings.
- **The command line:** scheduler arguments that look like the tool's options, bytes that aren't
  UTF-8, and file names with braces, newlines or `..` after a link. Also a standby whose link is
  moved during the runs, or whose folder is only made then.
- **Killing:** 3,600 runs that print a good plan and would exit with 0 once their child is killed,
  or have left one behind. None passed. Nothing outlived the timeout in a tree 300 deep or 1,500
  wide, one that kept forking, or the tool run inside itself. A plan of 15 MB got through among 40
  runs that flooded their errors.
- **The surroundings:** blocked and ignored signals, slow readers on nonblocking pipes, a terminal
  that hangs up, a file size limit, and the tool's own file or folder removed while it runs.
- **The moon:** at eight total eclipses from 1991 to 2028, none of them in the tests, it was within
  0.008 degrees of the sun. That supports the README's 0.02, but only at new moon. The eclipses'
  times and places were from memory, since there was no ephemeris to hand.
- **Size:** 1,000 plans of 960 exposures each took 9 s.

### For the owner to decide
These add to the nine above. None breaks the spec, each was seen, and the worst come first. They use
example/night.json and the README's site.

10. **Runs that use the same scratch file get each other's plans.** Take penalties 0 to 12 by 3, and
    `sh -c 'example/scheduler.py example/night.json 31.96 -111.6 $0 > out.json && cat out.json'
    {penalty}`. With `--jobs 1`, penalty 6 wins with 25 priority-hours. With four jobs, eight tries
    chose 0, 9 or 12, for as little as 19, and once nothing. The plan is still rechecked, but it may
    be credited to the wrong penalty. Only NOTES.md says that the runs share a folder.
11. **A wrong sign on the longitude gives a daytime plan,** with exit code 0 and no warning. With
    `--longitude 111.6` for a site at 111.6 west, the chosen plan has M31 at 05:00Z, which is about
    noon at the longitude given. The scheduler is told the same site, so the recheck agrees with it,
    and the sun isn't looked at.
12. **Nothing limits the whole search, and stopping it loses everything.** If the scheduler hangs on
    each of 121 penalties, four jobs take 31 timeouts to reach the standby. That was 31 s with
    `--timeout 1s`, so it's over two and a half hours by default, with nothing printed meanwhile.
    SIGTERM or Ctrl-C gives no plan, standby or report, even when other runs have made good plans.
13. **Two slips with `--standby` can leave the telescope idle.**
    - An empty path, as from `--standby "$(ls plans/*.json)"` on a day with no plan, exits with 2
      before anything runs, though the runs would pass. A missing file would have done no harm.
    - At the end of an existing command, `--standby plan.json` goes to the scheduler, with no
      warning. If the runs then fail, the exit code is 1 and the report doesn't mention a standby.
14. **Staring at one target can win.** Eight hours on M81 alone score 32, and beat the example
    scheduler's best plan, which scores 25. The list has no way to say how long a target needs.
15. **A scheduler can't read the tool's other open files.** An argument such as `<(make_config)`
    works from the shell, but under the tool the run fails with "/dev/fd/63: No such file or
    directory".
