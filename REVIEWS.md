# Reviews

## 2027-01-07, at 306bf95
**No bug found.** All of this was tried on the built tool:
- **Plans:** about 50 odd ones, each as a run's output and as the standby. They had repeated keys, a
  plan inside a plan, two in a row, a cut file, overlaps, odd offsets and years 0 and 9999.
- **The search:** 300 random ones against a new model, with ties, crashes, negative penalties and
  random `--jobs`. 85 ended on the standby. Also the widest range, and each option's edge.
- **The astronomy:** 6,000 observations from 1970 to 2061, at the poles and the date line too,
  against separately written formulas. Airmass agreed to the report's three places. The moon agreed
  to 0.07 degrees, which is as good as those formulas are, so the README's 0.02 is still unchecked.
- **Processes:** Python's multiprocessing, `tee`, `kill 0`, floods of errors, a scheduler removed
  between rounds, nohup, an empty environment, closed or full streams, and the tool piped into its
  own `--standby`. Also a standby that's replaced or emptied during the runs.
- **Size:** 40,000 runs took 43 s, and 1,500 jobs at once or 500,000 targets were no trouble. Twenty
  plans of 16 MB took 23 s and 1 GB of memory.

### For the owner to decide
None of these breaks the spec, and most follow from rules in README.md or NOTES.md. Each was seen,
and could cost observing time. The worst come first.

1. **An empty plan beats the standby.** A scheduler that logs "database is down", prints
   `{"observations":[]}` and exits with 0 is chosen over a standby worth 25 priority-hours. The exit
   code is 0, and the telescope sits idle. Only the report's "The chosen plan observes nothing"
   shows it, and the scheduler's message is dropped.
2. **The standby isn't looked at until it's needed.**
   - A misspelled path gives no warning on any night that a run passes.
   - `--standby plan.json > plan.json` destroys it. If the runs fail, there's then no plan at all.
   - A named pipe with no writer makes the tool wait past `--timeout`, with no report.
3. **Some failures skip a good standby,** and exit with 2. One is a priority of 0.3333333333333333,
   as a script would write a third. Another is a single run that can't start, even after others have
   passed. With a hard limit of 1,024 open files, that happens at about 200 jobs.
4. **A run that uses the terminal is stopped at once,** long before its timeout, as when it asks for
   a password. Try `sh -c 'stty -echo </dev/tty; cat plan.json' {penalty}` from a terminal. Its row
   only says "stopped before it could finish", under a line that advises `group: :inherit`, which
   an astronomer can't act on.
5. **A good plan is lost if its run leaves a process behind** for over a second, even one that has
   none of its output open: `sh -c 'cat plan.json; sleep 5 >/dev/null 2>&1 &' {penalty}`. It's also
   lost for a `NaN` in a field that isn't read, which Python's `json.dumps` writes by default.
6. **A target may set in the middle of an observation.** At latitude 60 and longitude 0, one at RA
   300 and declination 28 passes a limit of 3 from 2027-01-18T16:30Z to 08:00 the next day. It's
   paid for all 15.5 hours, though it's below the horizon at midnight.
7. **A list that's edited during the runs isn't noticed.** With M81's limit cut from 1.8 to 1.1
   meanwhile, a plan with it at airmass 1.48 is chosen, with no warning. And a link to /dev/stdin
   gets past the check on `{targets}`, so the schedulers read an empty list.
8. **Suspending the tool changes which runs pass.** With `--timeout 3s` and the tool stopped for 5
   s, a run that took 4 s was chosen. One that was ready in 1 s, with a plan too large for the pipe,
   was killed as having run past its timeout.
9. **If a run's stet-exec process is killed,** what the run started outlives the timeout and the
   tool.
