"""The Astronomical Almanac's short formulas for the sun, good to 0.01 degrees from 1950 to 2050."""
from datetime import datetime, timedelta, timezone
from math import asin, atan2, cos, degrees, radians, sin

J2000 = datetime(2000, 1, 1, 12, tzinfo=timezone.utc)


def sun(when):
    """Returns its right ascension and declination, in radians."""
    days = (when - J2000) / timedelta(days=1)
    anomaly = radians(357.528 + 0.9856003 * days)
    along = radians(280.460 + 0.9856474 * days + 1.915 * sin(anomaly) + 0.020 * sin(2 * anomaly))
    tilt = radians(23.439 - 0.0000004 * days)
    return atan2(cos(tilt) * sin(along), cos(along)), asin(sin(tilt) * sin(along))


def sidereal_degrees(when):
    return 280.4606 + 360.98564737 * ((when - J2000) / timedelta(days=1))


def sun_altitude(latitude, longitude, when):
    ra, dec = sun(when)
    north, from_noon = radians(latitude), radians(sidereal_degrees(when) + longitude) - ra
    return degrees(asin(sin(north) * sin(dec) + cos(north) * cos(dec) * cos(from_noon)))
