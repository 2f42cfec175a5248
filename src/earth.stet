// The turning Earth: where a site is at some moment, and which way is up there.
//
// Every vector is in the equatorial frame of date, in which z points to the mean celestial pole and
// x to the mean equinox. Nutation, aberration and UT1 - UTC are left out, and each is under 0.006
// degrees. The formulas are from Meeus, Astronomical Algorithms, 2nd edition.
import vectors { Vec3, vec3 }
import extra/space { Quat }

pub type Vector = Vec3<F64>

pub type Latitude = F64 where -90.0 <= it <= 90.0, "has to be from -90 to 90 degrees"
pub type Longitude = F64 where -180.0 <= it <= 180.0, "has to be from -180 to 180 degrees"

// North and east are positive.
pub data Site { latitude: Latitude, longitude: Longitude }

const j2000 = Moment.from_seconds(946_728_000)
const seconds_per_day = 86_400.0
const days_per_century = 36_525.0

// How far Terrestrial Time has been ahead of UTC since the leap second of 2016.
const terrestrial_time_lead = 69.184s

// Returns the Julian centuries of Terrestrial Time since J2000, which the series are written in.
pub fn centuries(at: Moment) -> F64 {
  (at - j2000 + terrestrial_time_lead).float_seconds() / seconds_per_day / days_per_century
}

// Evaluates a polynomial whose constant term comes first.
pub fn polynomial(x: F64, coefficients: [F64]) -> F64 {
  var total = 0.0
  for coefficient in reverse coefficients { total = total * x + coefficient }
  total
}

// Returns the unit vector at this longitude and latitude, in degrees.
pub fn unit_vector(longitude: F64, latitude: F64) -> Vector {
  around = space.direction_from_degrees(longitude)
  above = space.direction_from_degrees(latitude)
  vec3(above.x * around.x, above.x * around.y, above.y)
}

// Returns the unit vector at these degrees along and above the ecliptic, `t` centuries after J2000.
pub fn from_ecliptic(t: F64, longitude: F64, latitude: F64) -> Vector {
  obliquity = polynomial(t, [23.4392911, -0.0130042])
  tilt = Quat.from_rotation_vector(vec3(obliquity.to_radians(), 0.0, 0.0))
  tilt.rotate(unit_vector(longitude, latitude))
}

pub fn degrees_between(a: Vector, b: Vector) -> F64 { space.angle_between(a, b).to_degrees() }

// Returns Greenwich mean sidereal time in degrees, with its whole turns left in (Meeus 12.4).
fn sidereal_angle(at: Moment) -> F64 {
  days = (at - j2000).float_seconds() / seconds_per_day
  drift = polynomial(days / days_per_century, [0.0, 0.0, 0.000387933, -1.0 / 38_710_000.0])
  280.46061837 + 360.98564736629 * days + drift
}

// Returns the rotation that takes a catalog's J2000 direction to the frame of date (Meeus 21.3).
pub fn precession(at: Moment) -> Quat<F64> {
  t = centuries(at)
  zeta = from_arcseconds(polynomial(t, [0.0, 2306.2181, 0.30188, 0.017998]))
  theta = from_arcseconds(polynomial(t, [0.0, 2004.3109, -0.42665, -0.041833]))
  z = from_arcseconds(polynomial(t, [0.0, 2306.2181, 1.09468, 0.018203]))
  Quat.from_euler(:zyz, zeta, -theta, z)
}

fn from_arcseconds(angle: F64) -> F64 { (angle / 3600.0).to_radians() }

pub fn Site.zenith(self, at: Moment) -> Vector {
  unit_vector(sidereal_angle(at) + @longitude, @latitude)
}

const equatorial_radius = 6378.137
const polar_radius = 6356.752

// Returns kilometers from the Earth's center to sea level. The height of a mountain would shift the
// moon by under 0.001 degrees.
pub fn Site.position(self, at: Moment) -> Vector {
  radii = vec3(equatorial_radius, equatorial_radius, polar_radius)
  stretched = @zenith(at).times(radii)
  stretched.times(radii) / stretched.length()
}
