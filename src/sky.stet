// How a target looks from a site: the numbers that a plan is rechecked by.
import ./earth { Latitude, Site, Vector }
import ./moon
import ./sun

pub type RightAscension = F64 where 0.0 <= it <= 360.0, "has to be from 0 to 360 degrees"

// A J2000 position, in degrees.
pub data Star { right_ascension: RightAscension, declination: Latitude }

fn Star.direction(self, at: Moment) -> Vector {
  earth.precession(at).rotate(earth.unit_vector(@right_ascension, @declination))
}

// Returns the secant of the zenith angle, or none if the star isn't above the horizon. The secant
// is negative there, and so would be under any limit.
pub fn airmass(site: Site, star: Star, at: Moment) -> F64? {
  sine_of_altitude = site.zenith(at).dot(star.direction(at))
  if sine_of_altitude > 0.0 { 1.0 / sine_of_altitude } else { none }
}

// Returns the degrees from the star to the moon's center. Seen from the site, the moon is up to a
// degree from where it is for the Earth's center.
pub fn moon_separation(site: Site, star: Star, at: Moment) -> F64 {
  earth.degrees_between(star.direction(at), moon.position(at) - site.position(at))
}

// Returns the degrees from the horizon up to the sun's center, with no refraction.
pub fn sun_altitude(site: Site, at: Moment) -> F64 {
  90.0 - earth.degrees_between(site.zenith(at), sun.position(at) - site.position(at))
}
