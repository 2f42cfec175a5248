#!/usr/bin/env python3
"""Tries plans at dawn and dusk all over the world. By the Astronomical Almanac's formula, which the
tool doesn't use, the sun's center is 0.02 degrees above the horizon or below it."""
import json
import os
import random
import subprocess
from datetime import datetime, timedelta, timezone
from math import acos, asin, atan2, cos, degrees, radians, sin
from pathlib import Path

J2000 = datetime(2000, 1, 1, 12, tzinfo=timezone.utc)


def sun(days):
    """Returns its right ascension and declination, in radians."""
    anomaly = radians(357.528 + 0.9856003 * days)
    along = radians(280.460 + 0.9856474 * days + 1.915 * sin(anomaly) + 0.020 * sin(2 * anomaly))
    tilt = radians(23.439 - 0.0000004 * days)
    return atan2(cos(tilt) * sin(along), cos(along)), asin(sin(tilt) * sin(along))


rng = random.Random(1)
for _ in range(300):
    when = J2000 + timedelta(seconds=rng.randrange(50 * 365 * 86400))
    days = (when - J2000) / timedelta(days=1)
    ra, dec = sun(days)
    latitude, altitude = radians(rng.uniform(-66, 66)), radians(rng.choice([-0.02, 0.02]))
    is_dusk = rng.choice([False, True])
    from_noon = acos((sin(altitude) - sin(latitude) * sin(dec)) / (cos(latitude) * cos(dec)))
    overhead = degrees(ra + (from_noon if is_dusk else -from_noon)) % 360
    longitude = (overhead - 280.4606 - 360.98564737 * days + 180) % 360 - 180

    # The rest of the observation is on the dark side of that moment.
    length = timedelta(seconds=rng.randint(1, 600))
    start, end = (when, when + length) if is_dusk else (when - length, when)
    times = {"start": start.isoformat(), "end": end.isoformat()}
    target = {"name": "T", "ra_deg": overhead, "dec_deg": degrees(latitude), "priority": 1,
              "airmass_limit": 2, "min_moon_deg": 0}
    Path("night.json").write_text(json.dumps({**times, "targets": [target]}))
    Path("plan.0").write_text(json.dumps({"observations": [{**times, "target": "T"}]}))
    options = f"--latitude={degrees(latitude)} --longitude={longitude} --from=0 --to=0 --step=1"
    run = subprocess.run([os.environ["PROGRAM"], "--targets=night.json", *options.split(), "cat",
                          "plan.{penalty}"], capture_output=True, text=True)
    found = run.returncode, " is in daylight at " in run.stderr
    assert found == ((1, True) if altitude > 0 else (0, False)), (options, times, run.stderr)
