import ./earth
import ./helpers { is_near, kitt_peak, observe, tonight, tonight_at }
import ./moon

fn fault_in(
  observations: [Observation],
  night: Night = tonight(),
  site: Site = kitt_peak,
) -> Fault? {
  _ = recheck(Plan { observations }, night, site) catch rejection { return rejection.fault }
  none
}

test "a plan may be empty, be out of order, repeat a target and run to the night's end" {
  expect fault_in([]) is none
  expect fault_in([
    observe("M81", "06:00", "13:00"),
    observe("M42", "04:00", "05:00"),
    observe("M42", "05:00", "06:00"),
  ]) is none
}

test "airmass counts at both the start and the end" {
  expect fault_in([observe("M42", "02:00", "05:00")]) is none
  expect fault_in([observe("M81", "02:00", "06:00")]) is some(:high_airmass(early, _, _))
    and early == tonight_at("02:00")
  expect fault_in([observe("M42", "05:00", "09:00")]) is some(:high_airmass(late, _, _))
    and late == tonight_at("09:00")
  expect fault_in([observe("Omega Cen", "04:00", "05:00")]) == :below_horizon(tonight_at("04:00"))
}

test "one bad observation spoils a plan" {
  plan = [observe("M42", "04:00", "05:00"), observe("M45", "05:00", "06:00")]
  expect fault_in(plan) is some(:near_moon(_, degrees, _)) and degrees < 6.0
}

test "an airmass at the limit fails, and an angle at the limit passes" {
  observations: List<Observation> = [observe("M42", "05:00", "07:00")]
  var night = tonight()
  measured = recheck(Plan { observations }, night, kitt_peak)[0]

  night.targets["M42"].min_moon_deg = measured.moon_deg
  expect fault_in(observations, night) is none

  night.targets["M42"].airmass_limit = measured.end_airmass
  expect fault_in(observations, night) is some(:high_airmass(_, _, _))
}

test "the moon counts in the middle of an observation" {
  // The moon passes 0.3 degrees from this spot at about 04:00.
  var night = tonight()
  night.targets["M45"] = Target {
    ..night.targets["M45"],
    ra_deg: 53.0,
    dec_deg: 24.7,
    min_moon_deg: 0.5,
  }

  long = observe("M45", "02:00", "06:00")
  target = night.targets["M45"]
  for at in [long.start, long.end] {
    expect sky.moon_separation(kitt_peak, target.star(), at) > 0.6
  }

  expect fault_in([long], night) is some(:near_moon(_, _, _))

  // A look each minute finds nearly what a look each second does.
  night.targets["M45"].min_moon_deg = 0.0
  var least = 180.0
  for second in 0..=4 * 3600 {
    least = min(least, sky.moon_separation(kitt_peak, target.star(), long.start + second * 1s))
  }

  expect least > 0.25
  expect is_near(check_sky(long, night, kitt_peak).moon_deg, least, within: 0.0002)
}

// Returns a target that the moon passes at this moment, that many degrees to one side.
fn passed_by_moon(site: Site, at: Moment, degrees: F64) -> Target {
  toward = moon.position(at) - site.position(at)
  aside = toward.cross(moon.position(at + 1s) - site.position(at + 1s))
  angle = degrees.to_radians()
  of_date = toward * (angle.cos() / toward.length()) + aside * (angle.sin() / aside.length())
  target_toward(of_date, at)
}

// Returns a target in this direction of date, which the moon may come as near as it likes.
fn target_toward(of_date: earth.Vector, at: Moment) -> Target {
  v = earth.precession(at).inverse().rotate(of_date)
  Target {
    ..tonight().targets["M45"],
    ra_deg: (v.y.atan2(v.x).to_degrees() + 360.0) % 360.0,
    dec_deg: v.z.asin().to_degrees(),
    min_moon_deg: 0.0,
  }
}

type HourOfSaros = Int where 0 <= it <= 18 * 366 * 24

test "the most that the moon can gain halfway between two looks" (site: Site, hour: HourOfSaros) {
  (degrees, most) = each((0.0, 0.008), (0.25, 0.0002), (30.0, 0.00001))
  at = tonight_at("00:00") + hour * 1h
  target = passed_by_moon(site, at, degrees)
  expect is_near(sky.moon_separation(site, target.star(), at), degrees, within: 1e-6)
  expect least_separation(target, site, at - 150s, at + 150s) < degrees + most
}

type FarNorth = Int where 75 <= it <= 85
type Hundredths = Int where -100 <= it <= 100
type Hours = Int where 5 <= it <= 9

// In the polar night, a target is lowest at about 00:00, when it's `clearance` above the horizon.
test "a target that skims the horizon fails just if it sets" (
  latitude: FarNorth,
  clearance: Hundredths,
  before: Hours,
  after: Hours,
) {
  site = Site { latitude: F64(latitude), longitude: 0.0 }
  lowest = tonight_at("00:00")
  declination = 90.0 - site.latitude + (F64(clearance) + 0.5) / 100.0
  overhead = site.zenith(lowest)
  of_date = earth.unit_vector(overhead.y.atan2(overhead.x).to_degrees() + 180.0, declination)
  var night = Night { ..tonight(), start: lowest - 12h }
  night.targets["M45"] = Target { ..target_toward(of_date, lowest), airmass_limit: 99.0 }

  long = Observation { target: "M45", start: lowest - before * 1h, end: lowest + after * 1h }
  match fault_in([long], night, site) {
    none => expect clearance >= 0
    some(fault) =>
      expect clearance < 0 and fault is :below_horizon(at) and long.start < at <= lowest
  }
}

test "a plan gets no credit for time that can't be observed" {
  expect fault_in([observe("M1", "04:00", "05:00")]) == :unknown_target
  expect fault_in([observe("M42", "05:00", each("05:00", "04:00"))]) == :no_duration
  expect fault_in([observe("M42", "01:59", "05:00")]) == :outside_night
  expect fault_in([observe("M81", "12:00", "13:01")]) == :outside_night
  expect fault_in([observe("M81", "05:59", "07:00"), observe("M42", "04:00", "06:00")])
    == :overlaps("M42")
}

// The sun's center sets at 00:42:15 and rises at 14:30:44.
test "the sun counts at the start, and at an end that isn't a whole minute after it" {
  var night = Night { ..tonight(), start: tonight_at("00:00"), end: tonight_at("15:00") }
  night.targets["M81"].airmass_limit = 9.0
  expect fault_in([observe("M81", "00:43", "14:30")], night) is none
  expect fault_in([observe("M81", "00:42", "14:30")], night) == :daylight(tonight_at("00:42"))

  end = tonight_at("14:30") + 55s
  late = Observation { target: "M81", start: tonight_at("14:00"), end }
  expect fault_in([late], night) == :daylight(end)
}

// At this site the target sets at about 22:40, and the sun is up from 08:51 to about 15:30.
test "the height at the ends is reported first, then the moon, then daylight, then setting" {
  site = Site { latitude: 60.0, longitude: 0.0 }
  long = Observation { target: "M45", start: tonight_at("16:30"), end: tonight_at("16:30") + 24h }
  var night = Night { ..tonight(), end: long.end }
  night.targets["M45"] = Target {
    ..night.targets["M45"],
    ra_deg: 300.0,
    dec_deg: 28.0,
    airmass_limit: 1.01,
    min_moon_deg: 180.0,
  }

  expect fault_in([long], night, site) is some(:high_airmass(start, _, _)) and start == long.start

  night.targets["M45"].airmass_limit = 9.0
  expect fault_in([long], night, site) is some(:near_moon(end, _, _)) and end == long.end

  night.targets["M45"].min_moon_deg = 0.0
  expect fault_in([long], night, site) == :daylight(tonight_at("08:51") + 24h)

  until_dawn = Observation { ..long, end: tonight_at("08:00") + 24h }
  expect fault_in([until_dawn], night, site) == :below_horizon(tonight_at("22:39"))
}
