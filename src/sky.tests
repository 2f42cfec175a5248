import ./helpers { is_near, utc }

// At this moment the frame of date is J2000's, and sidereal time at Greenwich is 280.46 degrees.
fn epoch() -> Moment { utc("2000-01-01T12:00:00Z") }

const overhead = Star { right_ascension: 280.46061837, declination: 0.0 }

fn airmass_at(latitude: Latitude, longitude: earth.Longitude) -> F64? {
  airmass(Site { latitude, longitude }, overhead, epoch())
}

test "airmass is 1 overhead, and 2 at an altitude of 30 degrees" {
  expect airmass_at(0.0, 0.0) is some(straight_up) and is_near(straight_up, 1.0, within: 1e-9)

  (latitude, longitude) = each((60.0, 0.0), (-60.0, 0.0), (0.0, 60.0), (0.0, -60.0))
  expect airmass_at(latitude, longitude) is some(slant) and is_near(slant, 2.0, within: 1e-6)
}

test "a star below the horizon has no airmass" {
  expect airmass_at(0.0, 89.9) is some(low) and low > 500.0
  expect airmass_at(0.0, each(90.1, 180.0, -180.0, -90.1)) is none
}

test "the catalog position is precessed" {
  // By 2027 the pole has moved 0.1504 degrees, at 38.13 degrees from the way to Polaris, which was
  // 0.7359 away. The law of cosines puts it 0.6245 away.
  polaris = Star { right_ascension: 37.9546, declination: 89.2641 }
  direction = polaris.direction(utc("2027-01-07T00:00:00Z"))
  expect is_near(earth.degrees_between(direction, earth.unit_vector(0.0, 90.0)), 0.6245, 1e-4)
}

test "airmass is never under 1" (site: Site, star: Star, at: Moment) {
  if airmass(site, star, at) is some(found) { expect found >= 1.0 - 1e-12 }
}
