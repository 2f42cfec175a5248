import ./helpers { is_near, utc }

// At this moment the frame of date is J2000's, and sidereal time at Greenwich is 280.46 degrees.
fn epoch() -> Moment { utc("2000-01-01T12:00:00Z") }

const overhead = Star { right_ascension: 280.46061837, declination: 0.0 }

fn airmass_at(latitude: Latitude, longitude: earth.Longitude) -> F64? {
  airmass(Site { latitude, longitude }, overhead, epoch())
}

test "airmass is 1 overhead, and 2 at an altitude of 30 degrees" {
  expect airmass_at(0.0, 0.0) is some(straight_up) and is_near(straight_up, 1.0, within: 1e-9)

  (latitude, longitude) = each((60.0, 0.0), (-60.0, 0.0), (0.0, 60.0), (0.0, -60.0))
  expect airmass_at(latitude, longitude) is some(slant) and is_near(slant, 2.0, within: 1e-6)
}

test "a star below the horizon has no airmass" {
  expect airmass_at(0.0, 89.9) is some(low) and low > 500.0
  expect airmass_at(0.0, each(90.1, 180.0, -180.0, -90.1)) is none
}

test "the catalog position is precessed" {
  // By 2027 the pole has moved 0.1504 degrees, at 38.13 degrees from the way to Polaris, which was
  // 0.7359 away. The law of cosines puts it 0.6245 away.
  polaris = Star { right_ascension: 37.9546, declination: 89.2641 }
  direction = polaris.direction(utc("2027-01-07T00:00:00Z"))
  expect is_near(earth.degrees_between(direction, earth.unit_vector(0.0, 90.0)), 0.6245, 1e-4)
}

test "airmass is never under 1" (site: Site, star: Star, at: Moment) {
  if airmass(site, star, at) is some(found) { expect found >= 1.0 - 1e-12 }
}

// Returns the J2000 position of what has these coordinates of date.
fn star_of_date(right_ascension: F64, declination: F64, at: Moment) -> Star {
  v = earth.precession(at).inverse().rotate(earth.unit_vector(right_ascension, declination))
  Star { right_ascension: v.y.atan2(v.x).to_degrees(), declination: v.z.asin().to_degrees() }
}

// NASA's time and place of greatest eclipse, and the sun's position and altitude there.
table Eclipse | at: Str                | latitude: F64 | longitude: F64 | ra: F64  | dec: F64 | altitude: F64 {
  kentucky    | "2017-08-21T18:25:32Z" | 36.967        | -87.672        | 151.0163 | 11.8619  | 63.9
  durango     | "2024-04-08T18:17:20Z" | 25.290        | -104.138       | 17.9038  | 7.5915   | 69.8
}

test "the moon covers the sun in a total eclipse, but not from the other side of the world" {
  eclipse = each(Eclipse.all)
  at = utc(eclipse.at)
  site = Site { latitude: eclipse.latitude, longitude: eclipse.longitude }
  sun = star_of_date(eclipse.ra, eclipse.dec, at)
  expect moon_separation(site, sun, at) < 0.005
  expect moon_separation(Site { ..site, latitude: -site.latitude }, sun, at) > 0.7

  expected = 1.0 / eclipse.altitude.to_radians().sin()
  expect airmass(site, sun, at) is some(found) and is_near(found, expected, within: 0.001)
}

test "the sun is in its place and at its altitude in a total eclipse" {
  eclipse = each(Eclipse.all)
  at = utc(eclipse.at)
  expect earth.degrees_between(sun.position(at), earth.unit_vector(eclipse.ra, eclipse.dec)) < 0.01

  site = Site { latitude: eclipse.latitude, longitude: eclipse.longitude }
  expect is_near(sun_altitude(site, at), eclipse.altitude, within: 0.05)

  antipode = Site { latitude: -site.latitude, longitude: site.longitude + 180.0 }
  expect is_near(sun_altitude(antipode, at), -eclipse.altitude, within: 0.06)
}

test "the sun always has an altitude" (site: Site, at: Moment) {
  expect -90.0 <= sun_altitude(site, at) <= 90.0
}

test "a separation is always an angle" (site: Site, star: Star, at: Moment) {
  expect 0.0 <= moon_separation(site, star, at) <= 180.0
}
