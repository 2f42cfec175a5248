#!/usr/bin/env python3
"""Runs the README's examples, and compares the tool's astronomy with the example scheduler's, which
uses other formulas, at sites all over the world."""
import json
import os
import random
import runpy
import subprocess
from datetime import datetime, timedelta, timezone
from pathlib import Path

from almanac import sun_altitude

EXAMPLE = Path(__file__).resolve().parent.parent / "example"
look = runpy.run_path(str(EXAMPLE / "scheduler.py"))["look"]


def trials(targets, latitude, longitude, last, *rest):
    options = {"targets": targets, "latitude": latitude, "longitude": longitude,
               "from": 0, "to": last, "step": 3}
    words = [f"--{name}={value}" for name, value in options.items()]
    run = subprocess.run([os.environ["PROGRAM"], *words, *rest], capture_output=True, text=True)
    assert run.returncode == 0, run.stderr
    return [line.split() for line in run.stderr.splitlines()]


scheduler = [EXAMPLE / "scheduler.py", "{targets}", "{latitude}", "{longitude}", "{penalty}"]
rows = trials(EXAMPLE / "night.json", 31.96, -111.6, 12, *scheduler)
assert [row[:3] for row in rows[1:6]] == [
    ["0", "-", "rejected:"], ["3", "-", "rejected:"], ["6", "25.000", "chosen"],
    ["9", "22.000", "passed"], ["12", "19.000", "passed"]], rows

rows = trials(EXAMPLE / "night.json", 31.96, -111.6, 3, "--refine=4", "--up-to=24", *scheduler)
assert [" ".join(row[:4]) for row in rows[:10]] == [
    "penalty round priority-hours result", "0 0 - rejected:", "3 0 - rejected:",
    "4.5 2 - rejected:", "5.25 3 - rejected:", "5.625 4 25.000 chosen", "6 1 25.000 passed",
    "7.5 4 25.000 passed", "9 3 22.000 passed", "12 2 19.000 passed"], rows
assert " ".join(rows[10]) == "Search ended after round 4: more rounds may help.", rows

site_and_list = [EXAMPLE / "night.json", "31.96", "-111.6"]
Path("plan.json").write_bytes(subprocess.check_output([scheduler[0], *site_and_list, "6"]))
rows = trials(*site_and_list, 3, "--standby=plan.json", *scheduler)
assert " ".join(rows[-1]) == "No run made a plan that passes, so the standby plan was chosen.", rows

# With the longitude's sign wrong, only the last plan is all in the dark, at that longitude.
rows = trials(EXAMPLE / "night.json", 31.96, 111.6, 12, *scheduler)
daylight = "rejected: M31 from 2027-01-18T05:00:00Z is in daylight at 05:00:00"
assert [" ".join(row[2:]) for row in rows[1:6]] == [daylight] * 4 + ["chosen"], rows
assert rows[9][:3] == ["NGC", "2403", "2027-01-18T12:00:00Z"], rows

rng = random.Random(1)
minute = timedelta(minutes=1)
for _ in range(100):
    site = rng.uniform(-90, 90), rng.uniform(-180, 180)
    dusk = datetime(2020, 1, 1, tzinfo=timezone.utc) + rng.randrange(10_000_000) * minute
    while any(sun_altitude(*site, dusk + n * minute) > -0.1 for n in range(0, 600, 5)):
        dusk += 1500 * minute  # A day and an hour, to get through a polar summer.
    targets, observations, expected = [], [], []
    while len(targets) < 20:
        target = {"name": f"T{len(targets)}", "ra_deg": rng.uniform(0, 360),
                  "dec_deg": rng.uniform(-80, 80), "priority": 1, "airmass_limit": 9,
                  "min_moon_deg": 0}
        start = dusk + len(targets) * 30 * minute
        first, last = look(target, *site, start), look(target, *site, start + 5 * minute)
        if max(first[0], last[0]) < 3:
            targets.append(target)
            observations.append({"target": target["name"], "start": start.isoformat(),
                                 "end": (start + 5 * minute).isoformat()})
            expected.append((first[0], last[0], min(first[1], last[1])))

    Path("night.json").write_text(json.dumps(
        {"start": dusk.isoformat(), "end": (dusk + 600 * minute).isoformat(), "targets": targets}))
    Path("plan.0").write_text(json.dumps({"observations": observations}))
    rows = trials("night.json", *site, 0, "cat", "plan.{penalty}")
    assert " ".join(rows[-1]).endswith("so the range may be too short."), rows
    for row, (first, last, moon) in zip(rows[5:-1], expected, strict=True):
        assert abs(float(row[3]) - first) < 0.003, (site, row, first)
        assert abs(float(row[5]) - last) < 0.003, (site, row, last)
        assert abs(float(row[6]) - moon) < 0.5, (site, row, moon)
