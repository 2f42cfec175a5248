// Where the moon is, to about 0.003 degrees, by chapter 47 of Meeus's Astronomical Algorithms.
import ./earth { Vector, polynomial }

// The angles that the moon's motion depends on, in degrees.
type Orbit {
  mean_longitude: F64,
  elongation: F64,
  sun_anomaly: F64,
  moon_anomaly: F64,
  from_node: F64,
  // The eccentricity of the Earth's orbit, as a fraction of what it was in 2000.
  eccentricity: F64,
}

fn Orbit.new(t: F64) -> Orbit {
  Orbit {
    mean_longitude: polynomial(t, [218.3164477, 481_267.88123421, -0.0015786, 1.0 / 538_841.0]),
    elongation: polynomial(t, [297.8501921, 445_267.1114034, -0.0018819, 1.0 / 545_868.0]),
    sun_anomaly: polynomial(t, [357.5291092, 35_999.0502909, -0.0001536]),
    moon_anomaly: polynomial(t, [134.9633964, 477_198.8675055, 0.0087414, 1.0 / 69_699.0]),
    from_node: polynomial(t, [93.2720950, 483_202.0175233, -0.0036539]),
    eccentricity: polynomial(t, [1.0, -0.002516, -0.0000074]),
  }
}

// The multiples of the elongation, the sun's anomaly, the moon's anomaly and the angle from the
// node that add up to a term's phase, and then the term's amplitude.
type Term = (Int, Int, Int, Int, Int)

fn Orbit.sum(self, terms: [Term], wave: fn(F64) -> F64) -> F64 {
  var total = 0.0
  for (d, m, n, f, amplitude) in terms {
    phase =
      F64(d) * @elongation + F64(m) * @sun_anomaly + F64(n) * @moon_anomaly + F64(f) * @from_node
    total += F64(amplitude) * @eccentricity.powi(m.abs()) * wave(phase)
  }

  total
}

fn sine(degrees: F64) -> F64 { degrees.to_radians().sin() }
fn cosine(degrees: F64) -> F64 { degrees.to_radians().cos() }

// Degrees along and above the ecliptic of date, and kilometers from the Earth's center.
type EclipticPosition { longitude: F64, latitude: F64, distance: F64 }

fn ecliptic_position(t: F64) -> EclipticPosition {
  orbit = Orbit(t)
  mean = orbit.mean_longitude

  // These terms come from Venus, Jupiter and the Earth's flattening.
  a1 = 119.75 + 131.849 * t
  a2 = 53.09 + 479_264.290 * t
  a3 = 313.45 + 481_266.484 * t
  along = 3958.0 * sine(a1) + 1962.0 * sine(mean - orbit.from_node) + 318.0 * sine(a2)
  above = -2235.0 * sine(mean)
    + 382.0 * sine(a3)
    + 175.0 * (sine(a1 - orbit.from_node) + sine(a1 + orbit.from_node))
    + 127.0 * sine(mean - orbit.moon_anomaly)
    - 115.0 * sine(mean + orbit.moon_anomaly)

  EclipticPosition {
    longitude: mean + (orbit.sum(longitude_terms, sine) + along) / 1e6,
    latitude: (orbit.sum(latitude_terms, sine) + above) / 1e6,
    distance: 385_000.56 + orbit.sum(distance_terms, cosine) / 1e3,
  }
}

// Returns kilometers from the Earth's center, in the equatorial frame of date.
pub fn position(at: Moment) -> Vector {
  t = earth.centuries(at)
  moon = ecliptic_position(t)
  earth.from_ecliptic(t, moon.longitude, moon.latitude) * moon.distance
}

// Table 47.A, in millionths of a degree.
const longitude_terms: List<Term> = [
  (0, 0, 1, 0, 6288774),
  (2, 0, -1, 0, 1274027),
  (2, 0, 0, 0, 658314),
  (0, 0, 2, 0, 213618),
  (0, 1, 0, 0, -185116),
  (0, 0, 0, 2, -114332),
  (2, 0, -2, 0, 58793),
  (2, -1, -1, 0, 57066),
  (2, 0, 1, 0, 53322),
  (2, -1, 0, 0, 45758),
  (0, 1, -1, 0, -40923),
  (1, 0, 0, 0, -34720),
  (0, 1, 1, 0, -30383),
  (2, 0, 0, -2, 15327),
  (0, 0, 1, 2, -12528),
  (0, 0, 1, -2, 10980),
  (4, 0, -1, 0, 10675),
  (0, 0, 3, 0, 10034),
  (4, 0, -2, 0, 8548),
  (2, 1, -1, 0, -7888),
  (2, 1, 0, 0, -6766),
  (1, 0, -1, 0, -5163),
  (1, 1, 0, 0, 4987),
  (2, -1, 1, 0, 4036),
  (2, 0, 2, 0, 3994),
  (4, 0, 0, 0, 3861),
  (2, 0, -3, 0, 3665),
  (0, 1, -2, 0, -2689),
  (2, 0, -1, 2, -2602),
  (2, -1, -2, 0, 2390),
  (1, 0, 1, 0, -2348),
  (2, -2, 0, 0, 2236),
  (0, 1, 2, 0, -2120),
  (0, 2, 0, 0, -2069),
  (2, -2, -1, 0, 2048),
  (2, 0, 1, -2, -1773),
  (2, 0, 0, 2, -1595),
  (4, -1, -1, 0, 1215),
  (0, 0, 2, 2, -1110),
  (3, 0, -1, 0, -892),
  (2, 1, 1, 0, -810),
  (4, -1, -2, 0, 759),
  (0, 2, -1, 0, -713),
  (2, 2, -1, 0, -700),
  (2, 1, -2, 0, 691),
  (2, -1, 0, -2, 596),
  (4, 0, 1, 0, 549),
  (0, 0, 4, 0, 537),
  (4, -1, 0, 0, 520),
  (1, 0, -2, 0, -487),
  (2, 1, 0, -2, -399),
  (0, 0, 2, -2, -381),
  (1, 1, 1, 0, 351),
  (3, 0, -2, 0, -340),
  (4, 0, -3, 0, 330),
  (2, -1, 2, 0, 327),
  (0, 2, 1, 0, -323),
  (1, 1, -1, 0, 299),
  (2, 0, 3, 0, 294),
]

// Table 47.A, in meters.
const distance_terms: List<Term> = [
  (0, 0, 1, 0, -20905355),
  (2, 0, -1, 0, -3699111),
  (2, 0, 0, 0, -2955968),
  (0, 0, 2, 0, -569925),
  (0, 1, 0, 0, 48888),
  (0, 0, 0, 2, -3149),
  (2, 0, -2, 0, 246158),
  (2, -1, -1, 0, -152138),
  (2, 0, 1, 0, -170733),
  (2, -1, 0, 0, -204586),
  (0, 1, -1, 0, -129620),
  (1, 0, 0, 0, 108743),
  (0, 1, 1, 0, 104755),
  (2, 0, 0, -2, 10321),
  (0, 0, 1, -2, 79661),
  (4, 0, -1, 0, -34782),
  (0, 0, 3, 0, -23210),
  (4, 0, -2, 0, -21636),
  (2, 1, -1, 0, 24208),
  (2, 1, 0, 0, 30824),
  (1, 0, -1, 0, -8379),
  (1, 1, 0, 0, -16675),
  (2, -1, 1, 0, -12831),
  (2, 0, 2, 0, -10445),
  (4, 0, 0, 0, -11650),
  (2, 0, -3, 0, 14403),
  (0, 1, -2, 0, -7003),
  (2, -1, -2, 0, 10056),
  (1, 0, 1, 0, 6322),
  (2, -2, 0, 0, -9884),
  (0, 1, 2, 0, 5751),
  (2, -2, -1, 0, -4950),
  (2, 0, 1, -2, 4130),
  (4, -1, -1, 0, -3958),
  (3, 0, -1, 0, 3258),
  (2, 1, 1, 0, 2616),
  (4, -1, -2, 0, -1897),
  (0, 2, -1, 0, -2117),
  (2, 2, -1, 0, 2354),
  (4, 0, 1, 0, -1423),
  (0, 0, 4, 0, -1117),
  (4, -1, 0, 0, -1571),
  (1, 0, -2, 0, -1739),
  (0, 0, 2, -2, -4421),
  (0, 2, 1, 0, 1165),
  (2, 0, -1, -2, 8752),
]

// Table 47.B, in millionths of a degree.
const latitude_terms: List<Term> = [
  (0, 0, 0, 1, 5128122),
  (0, 0, 1, 1, 280602),
  (0, 0, 1, -1, 277693),
  (2, 0, 0, -1, 173237),
  (2, 0, -1, 1, 55413),
  (2, 0, -1, -1, 46271),
  (2, 0, 0, 1, 32573),
  (0, 0, 2, 1, 17198),
  (2, 0, 1, -1, 9266),
  (0, 0, 2, -1, 8822),
  (2, -1, 0, -1, 8216),
  (2, 0, -2, -1, 4324),
  (2, 0, 1, 1, 4200),
  (2, 1, 0, -1, -3359),
  (2, -1, -1, 1, 2463),
  (2, -1, 0, 1, 2211),
  (2, -1, -1, -1, 2065),
  (0, 1, -1, -1, -1870),
  (4, 0, -1, -1, 1828),
  (0, 1, 0, 1, -1794),
  (0, 0, 0, 3, -1749),
  (0, 1, -1, 1, -1565),
  (1, 0, 0, 1, -1491),
  (0, 1, 1, 1, -1475),
  (0, 1, 1, -1, -1410),
  (0, 1, 0, -1, -1344),
  (1, 0, 0, -1, -1335),
  (0, 0, 3, 1, 1107),
  (4, 0, 0, -1, 1021),
  (4, 0, -1, 1, 833),
  (0, 0, 1, -3, 777),
  (4, 0, -2, 1, 671),
  (2, 0, 0, -3, 607),
  (2, 0, 2, -1, 596),
  (2, -1, 1, -1, 491),
  (2, 0, -2, 1, -451),
  (0, 0, 3, -1, 439),
  (2, 0, 2, 1, 422),
  (2, 0, -3, -1, 421),
  (2, 1, -1, 1, -366),
  (2, 1, 0, 1, -351),
  (4, 0, 0, 1, 331),
  (2, -1, 1, 1, 315),
  (2, -2, 0, -1, 302),
  (0, 0, 1, 3, -283),
  (2, 1, 1, -1, -229),
  (1, 1, 0, -1, 223),
  (1, 1, 0, 1, 223),
  (0, 1, -2, -1, -220),
  (2, 1, -1, -1, -220),
  (1, 0, 1, 1, -185),
  (2, -1, -2, -1, 181),
  (0, 1, 2, 1, -177),
  (4, 0, -2, -1, 176),
  (4, -1, -1, -1, 166),
  (1, 0, 1, -1, -164),
  (4, 0, 1, -1, 132),
  (1, 0, -1, -1, -119),
  (4, -1, 0, -1, 115),
  (2, -2, 0, 1, 107),
]
