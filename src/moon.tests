import ./helpers { is_near, utc }

// The example is at midnight in Terrestrial Time.
fn example_time() -> Moment { utc("1992-04-12T00:00:00Z") - 69.184s }

// These are all the digits that the book gives, so a wrong term would show.
test "the series match Meeus's example 47.a" {
  moon = ecliptic_position(earth.centuries(example_time()))
  expect is_near(moon.longitude + 103.0 * 360.0, 133.162655, within: 2e-6)
  expect is_near(moon.latitude, -3.229126, within: 2e-6)
  expect is_near(moon.distance, 368_409.7, within: 0.1)
}

test "its right ascension and declination match too, but for nutation" {
  expected = earth.unit_vector(134.688470, 13.768368)
  expect earth.degrees_between(position(example_time()), expected) < 0.005
}
