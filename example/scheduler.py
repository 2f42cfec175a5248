#!/usr/bin/env python3
"""A small greedy scheduler to try the tool with: scheduler.py TARGETS LATITUDE LONGITUDE PENALTY

It keeps to the airmass limits, but only the penalty steers it away from the moon. Its astronomy is
the Astronomical Almanac's short formulas, which put the moon within about half a degree.
"""
import json
import math
import sys
from datetime import datetime, timedelta, timezone

SLOT = timedelta(hours=1)
J2000 = datetime(2000, 1, 1, 12, tzinfo=timezone.utc)


def sin(degrees):
    return math.sin(math.radians(degrees))


def cos(degrees):
    return math.cos(math.radians(degrees))


def vector(longitude, latitude):
    return (cos(latitude) * cos(longitude), cos(latitude) * sin(longitude), sin(latitude))


def dot(a, b):
    return sum(x * y for x, y in zip(a, b))


def moon_in_earth_radii(days):
    t = days / 36525
    anomaly, evection = 135.0 + 477198.87 * t, 259.3 - 413335.36 * t
    variation, center = 235.7 + 890534.22 * t, 269.9 + 954397.74 * t
    longitude = (218.32 + 481267.881 * t + 6.29 * sin(anomaly) - 1.27 * sin(evection)
                 + 0.66 * sin(variation) + 0.21 * sin(center)
                 - 0.19 * sin(357.5 + 35999.05 * t) - 0.11 * sin(186.5 + 966404.03 * t))
    latitude = (5.13 * sin(93.3 + 483202.02 * t) + 0.28 * sin(228.2 + 960400.89 * t)
                - 0.28 * sin(318.3 + 6003.15 * t) - 0.17 * sin(217.6 - 407332.21 * t))
    parallax = (0.9508 + 0.0518 * cos(anomaly) + 0.0095 * cos(evection)
                + 0.0078 * cos(variation) + 0.0028 * cos(center))
    x, y, z = (part / sin(parallax) for part in vector(longitude, latitude))
    return (x, cos(23.44) * y - sin(23.44) * z, sin(23.44) * y + cos(23.44) * z)


def look(target, latitude, longitude, when):
    """Returns the target's airmass, and its degrees from the moon."""
    days = (when - J2000) / timedelta(days=1)
    ra, dec, years = target["ra_deg"], target["dec_deg"], days / 365.25
    star = vector(ra + years * (0.012812 + 0.005568 * sin(ra) * sin(dec) / cos(dec)),
                  dec + years * 0.005568 * cos(ra))
    zenith = vector(280.4606 + 360.98564737 * days + longitude, latitude)
    moon = [far - here for far, here in zip(moon_in_earth_radii(days), zenith)]
    height = dot(star, zenith)
    return (1 / height if height > 0 else math.inf,
            math.degrees(math.acos(dot(star, moon) / math.hypot(*moon))))


def schedule(night, latitude, longitude, penalty):
    waiting = list(night["targets"])
    end = datetime.fromisoformat(night["start"])
    while end + SLOT <= datetime.fromisoformat(night["end"]):
        start, end = end, end + SLOT
        choices = []
        for target in waiting:
            first, last = (look(target, latitude, longitude, when) for when in (start, end))
            airmass, moon = max(first[0], last[0]), min(first[1], last[1])
            value = target["priority"] - penalty * max(0, 1 - moon / 60)
            if airmass < target["airmass_limit"] and value > 0:
                choices.append((value, target, airmass, moon))
        if choices:
            _, target, airmass, moon = max(choices, key=lambda choice: choice[0])
            waiting.remove(target)
            yield {"target": target["name"], "start": start.isoformat(), "end": end.isoformat(),
                   "airmass": round(airmass, 4), "moon_deg": round(moon, 2)}


if __name__ == "__main__":
    with open(sys.argv[1]) as file:
        observations = list(schedule(json.load(file), *map(float, sys.argv[2:])))
    print(json.dumps({"observations": observations}, indent=2))
