#!/usr/bin/env python3
"""Tries plans at dawn and dusk all over the world. By the Astronomical Almanac's formula, which the
tool doesn't use, the sun's center is 0.02 degrees above the horizon or below it."""
import json
import os
import random
import subprocess
from datetime import timedelta
from math import acos, cos, degrees, radians, sin
from pathlib import Path

from almanac import J2000, sidereal_degrees, sun

rng = random.Random(1)
for _ in range(300):
    when = J2000 + timedelta(seconds=rng.randrange(50 * 365 * 86400))
    ra, dec = sun(when)
    latitude, altitude = radians(rng.uniform(-66, 66)), radians(rng.choice([-0.02, 0.02]))
    is_dusk = rng.choice([False, True])
    from_noon = acos((sin(altitude) - sin(latitude) * sin(dec)) / (cos(latitude) * cos(dec)))
    overhead = degrees(ra + (from_noon if is_dusk else -from_noon)) % 360
    longitude = (overhead - sidereal_degrees(when) + 180) % 360 - 180

    # The rest of the observation is on the dark side of that moment.
    length = timedelta(seconds=rng.randint(1, 600))
    start, end = (when, when + length) if is_dusk else (when - length, when)
    times = {"start": start.isoformat(), "end": end.isoformat()}
    target = {"name": "T", "ra_deg": overhead, "dec_deg": degrees(latitude), "priority": 1,
              "airmass_limit": 2, "min_moon_deg": 0}
    Path("night.json").write_text(json.dumps({**times, "targets": [target]}))
    Path("plan.0").write_text(json.dumps({"observations": [{**times, "target": "T"}]}))
    options = f"--latitude={degrees(latitude)} --longitude={longitude} --from=0 --to=0 --step=1"
    run = subprocess.run([os.environ["PROGRAM"], "--targets=night.json", *options.split(), "cat",
                          "plan.{penalty}"], capture_output=True, text=True)
    found = run.returncode, " is in daylight at " in run.stderr
    assert found == ((1, True) if altitude > 0 else (0, False)), (options, times, run.stderr)
