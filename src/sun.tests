import ./helpers { is_near, utc }

// The examples are at midnight in Terrestrial Time.
fn example_time() -> Moment { utc("1992-10-13T00:00:00Z") - 69.184s }

test "the longitude matches Meeus's example 25.a" {
  longitude = true_longitude(earth.centuries(example_time()))
  expect is_near(longitude + 7.0 * 360.0, 199.90988, within: 2e-5)
}

test "the position is near that of the full theory, in example 25.b" {
  expected = earth.unit_vector(198.378121, -7.783817)
  expect earth.degrees_between(position(example_time()), expected) < 0.005
}

test "the sun is where it should be at each equinox and solstice of 2024" {
  (at, right_ascension, declination) = each(
    ("2024-03-20T03:06:00Z", 0.0, 0.0),
    ("2024-06-20T20:51:00Z", 90.0, 23.438),
    ("2024-09-22T12:44:00Z", 180.0, 0.0),
    ("2024-12-21T09:20:00Z", 270.0, -23.438),
  )
  expected = earth.unit_vector(right_ascension, declination)
  expect earth.degrees_between(position(utc(at)), expected) < 0.01
}
