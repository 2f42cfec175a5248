// Where the sun is, to about 0.01 degrees, by chapter 25 of Meeus's Astronomical Algorithms.
import ./earth { Vector, polynomial }

// The distance only matters for parallax, which is under 0.003 degrees.
const mean_distance = 149_597_871.0

// How many degrees behind its true place the sun is seen, since its light takes time to arrive.
const aberration = 0.00569

// Returns degrees along the ecliptic of date.
fn true_longitude(t: F64) -> F64 {
  anomaly = polynomial(t, [357.52911, 35_999.05029, -0.0001537]).to_radians()
  polynomial(t, [280.46646, 36_000.76983, 0.0003032])
    + polynomial(t, [1.914602, -0.004817, -0.000014]) * anomaly.sin()
    + polynomial(t, [0.019993, -0.000101]) * (2.0 * anomaly).sin()
    + 0.000289 * (3.0 * anomaly).sin()
}

// Returns kilometers from the Earth's center, in the equatorial frame of date.
pub fn position(at: Moment) -> Vector {
  t = earth.centuries(at)
  earth.from_ecliptic(t, true_longitude(t) - aberration, 0.0) * mean_distance
}
