#!/usr/bin/env python3
"""Runs 300 schedulers at once, on 50,000 targets. Each prints more than a pipe holds."""
import json
import os
import subprocess
from datetime import datetime, timedelta, timezone
from pathlib import Path

dusk = datetime(2027, 1, 18, 2, tzinfo=timezone.utc)
slot = timedelta(seconds=30)
targets = [{"name": f"T{n}", "ra_deg": n % 360, "dec_deg": 85, "priority": 1, "airmass_limit": 3,
            "min_moon_deg": 30} for n in range(50_000)]
observations = [{"target": f"T{n * 30}", "start": (dusk + n * slot).isoformat(),
                 "end": (dusk + (n + 1) * slot).isoformat()} for n in range(1320)]
Path("night.json").write_text(json.dumps(
    {"start": dusk.isoformat(), "end": (dusk + 1320 * slot).isoformat(), "targets": targets}))
Path("best").write_text(json.dumps({"observations": observations[::-1]}))
Path("other").write_text(json.dumps({"observations": observations[1:]}))

options = "--latitude 31.96 --longitude -111.6 --from 1 --to 300 --step 1 --jobs 300".split()
script = "case {penalty} in 200 | 250) cat best ;; *) cat other ;; esac"
run = subprocess.run([os.environ["PROGRAM"], "--targets", "night.json", *options, "sh", "-c", script],
                     capture_output=True, text=True)
assert run.returncode == 0, run.stderr
assert run.stdout == Path("best").read_text()
assert run.stderr.count(" passed\n") == 299
assert run.stderr.splitlines()[200].split() == ["200", "11.000", "chosen"]

# The longest search widens across all the penalties that there are, and then narrows to a millionth.
# It ends by itself, with the smallest penalty that makes the best plan.
most = "9223372036854.775807"
search = [f"--from=-{most}", f"--to=-{most}", "--step=0.000001", f"--up-to={most}", "--refine=1000"]
edge = "p={penalty}; if [ ${p%.*} -ge 9000000000000 ]; then cat best; else exit 1; fi"
run = subprocess.run([os.environ["PROGRAM"], "--targets", "night.json", *options, *search, "sh", "-c",
                      edge], capture_output=True, text=True)
assert run.returncode == 0, run.stderr
assert run.stdout == Path("best").read_text()
rows = [line.split() for line in run.stderr.split("\n\n")[0].splitlines()]
assert [row[0] for row in rows if row[-1] == "chosen"] == ["9000000000000"], rows
assert rows[-2][:2] == [most, "64"] and rows[-1][-4:] == "nothing left to try.".split(), rows

# A plan that books every target for the whole night doesn't keep a good one waiting. Following the
# moon through each of those bookings would take minutes, and no timeout covers the recheck.
Path("other").write_text(json.dumps({"observations": [
    {"target": target["name"], "start": dusk.isoformat(), "end": (dusk + 1320 * slot).isoformat()}
    for target in targets]}))
run = subprocess.run([os.environ["PROGRAM"], "--targets", "night.json", *options, "--from=195",
                      "--to=200", "sh", "-c", script], capture_output=True, text=True, timeout=40)
assert run.returncode == 0, run.stderr
assert run.stdout == Path("best").read_text()
assert run.stderr.count(" overlaps an observation of ") == 5

# If all 300 runs crash, the standby is rechecked against the same list.
run = subprocess.run([os.environ["PROGRAM"], "--targets", "night.json", *options, "--standby=best",
                      "sh", "-c", "exit 1", "{penalty}"], capture_output=True, text=True)
assert run.returncode == 0, run.stderr
assert run.stdout == Path("best").read_text()
assert run.stderr.count(" crashed: exit code 1\n") == 300
assert run.stderr.count("\nT") == 1 + 1320, "expected a heading, and a row for each observation"
