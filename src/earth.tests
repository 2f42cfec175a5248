// The expected values are the worked examples in Meeus.
import ./helpers { is_near, utc }

test "sidereal time matches example 12.b" {
  angle = sidereal_angle(utc("1987-04-10T19:21:00Z"))
  expect degrees_between(unit_vector(angle, 0.0), unit_vector(128.7378734, 0.0)) < 1e-6
}

test "Theta Persei precesses as in example 21.b" {
  moved = precession(utc("2028-11-13T04:33:36Z")).rotate(unit_vector(41.054063, 49.227750))
  expect degrees_between(moved, unit_vector(41.547214, 49.348483)) < 2e-6
}

test "Venus is as high over Washington as in example 13.b" {
  washington = Site { latitude: 38.921389, longitude: -77.065556 }
  venus = unit_vector(347.3193375, -6.719892)
  altitude = 90.0 - degrees_between(washington.zenith(utc("1987-04-10T19:21:00Z")), venus)
  expect is_near(altitude, 15.1249, within: 0.002)  // The book includes nutation.
}
