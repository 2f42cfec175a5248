// Holds a plan against the target list, by our own astronomy.
import ./earth { Site }
import ./night { Night, Target }
import ./plan { Observation, Plan, booked_micros, fit_in_the_time, is_one_at_a_time }
import ./sky

// How often the moon, the sun and the target's height are looked at during an observation. Its ends
// aren't enough: between them the moon can pass the target, a whole day can go by, or the target
// can set and rise again.
//
// The moon moves at most half an arcminute from the nearest look, so for a target outside its disk
// the separation can't dip 0.0002 degrees below the least that was seen. The sun or a target that
// crosses the horizon and comes back between two looks can only have grazed it.
const look_interval = 1m

pub type Fault =
  | unknown_target
  | no_duration
  | outside_night
  | below_horizon(at: Moment)
  | high_airmass(at: Moment, airmass: F64, limit: F64)
  | near_moon(at: Moment, degrees: F64, required: F64)
  | daylight(at: Moment)
  | overlaps(other: Text)

pub data Rejection { observation: Observation, fault: Fault }

// The recomputed numbers of an observation that passed.
pub data Measured { observation: Observation, start_airmass: F64, end_airmass: F64, moon_deg: F64 }

// What it means for a plan to pass.
pub spec fn is_sound(plan: Plan, night: Night, site: Site) -> Bool {
  plan.observations.all(observation => is_allowed(observation, night, site))
    and is_one_at_a_time(plan.observations)
}

spec fn is_allowed(observation: Observation, night: Night, site: Site) -> Bool {
  target = night.targets.get(observation.target) else return false
  night.start <= observation.start < observation.end <= night.end
    and is_high_enough(target, site, observation.start)
    and is_high_enough(target, site, observation.end)
    and stays_clear_of_moon(target, site, observation.start, observation.end)
    and stays_dark(site, observation.start, observation.end)
    and stays_up(target, site, observation.start, observation.end)
}

spec fn is_high_enough(target: Target, site: Site, at: Moment) -> Bool {
  sky.airmass(site, target.star(), at) is some(airmass) and airmass < target.airmass_limit
}

spec fn stays_clear_of_moon(target: Target, site: Site, start: Moment, end: Moment) -> Bool {
  is_clear_of_moon(target, site, end) and every minute in 0..=(end - start) / 1m {
    is_clear_of_moon(target, site, start + minute * 1m)
  }
}

spec fn is_clear_of_moon(target: Target, site: Site, at: Moment) -> Bool {
  sky.moon_separation(site, target.star(), at) >= target.min_moon_deg
}

spec fn stays_dark(site: Site, start: Moment, end: Moment) -> Bool {
  is_dark(site, end)
    and every minute in 0..=(end - start) / 1m { is_dark(site, start + minute * 1m) }
}

// Twilight counts as dark.
spec fn is_dark(site: Site, at: Moment) -> Bool { sky.sun_altitude(site, at) <= 0.0 }

// Only a target above the horizon has an airmass. How large it is only matters at the ends.
spec fn stays_up(target: Target, site: Site, start: Moment, end: Moment) -> Bool {
  every minute in 0..=(end - start) / 1m {
    sky.airmass(site, target.star(), start + minute * 1m) is not none
  }
}

// Fails with the first fault that it finds. The report gives only that one, so a user sees the
// order of the checks here and in `check_sky`.
pub fn recheck(plan: Plan, night: Night, site: Site) -> List<Measured> fails Rejection {
  claim succeeds == is_sound(plan, night, site)

  // No timeout covers this, so however a plan books the night, the moon is only followed through it
  // once. Each observation may add a look at each of its ends.
  claim if night.start < night.end {
    sky.moon_separation.calls.size <= (night.end - night.start) / 1m + 2 * plan.observations.size
  }

  for observation in plan.observations {
    check_booking(observation, night) catch fault { fail Rejection { observation, fault } }
  }

  if plan.find_overlap() is some((first, second)) {
    fail Rejection { observation: second, fault: :overlaps(first.target) }
  }

  var measured = List<Measured>()
  for at, observation in plan.observations {
    invariant (sky.moon_separation.calls.size - 2 * at) * 1m.micros()
      <= booked_micros(plan.observations[..at])

    proof fit_in_the_time(plan.observations[..=at], night.start, night.end)

    measured.push(check_sky(observation, night, site) catch fault {
      fail Rejection { observation, fault }
    })
  }

  measured
}

// Finds the faults that need no astronomy.
fn check_booking(observation: Observation, night: Night) {
  if not night.targets.has(observation.target) { fail Fault.unknown_target }
  if observation.end <= observation.start { fail Fault.no_duration }
  if observation.start < night.start or observation.end > night.end { fail Fault.outside_night }
}

// Returns the recomputed numbers, or fails with the first fault in this order:
// 1. The airmass at the start, and then at the end.
// 2. The moon at the end, and then minute by minute.
// 3. Daylight minute by minute, and then at the end.
// 4. The horizon minute by minute. The end needs no look, since it had an airmass.
fn check_sky(observation: Observation, night: Night, site: Site) -> Measured {
  require night.targets.has(observation.target)
  require night.start <= observation.start < observation.end <= night.end
  claim succeeds == is_allowed(observation, night, site)
  claim sky.moon_separation.calls.size <= (observation.end - observation.start) / 1m + 2

  target = night.targets[observation.target]
  (start, end) = (observation.start, observation.end)
  start_airmass = checked_airmass(target, site, start)
  end_airmass = checked_airmass(target, site, end)
  moon_deg = least_separation(target, site, start, end)
  check_stays_dark(site, start, end)
  check_stays_up(target, site, start, end)

  Measured { observation, start_airmass, end_airmass, moon_deg }
}

// Looks at the start, and at each whole minute after it. That only includes the end if it's one.
inline fn each_minute(start: Moment, end: Moment, look: fn(Moment) fails Fault) {
  for step in 0..=(end - start) / look_interval { look(start + step * look_interval) }
}

fn checked_airmass(target: Target, site: Site, at: Moment) -> F64 {
  airmass = sky.airmass(site, target.star(), at) else fail Fault.below_horizon(at)
  if airmass < target.airmass_limit { return airmass }
  fail Fault.high_airmass(at, airmass, target.airmass_limit)
}

fn least_separation(target: Target, site: Site, start: Moment, end: Moment) -> F64 {
  require start < end
  claim succeeds == stays_clear_of_moon(target, site, start, end)
  claim sky.moon_separation.calls.size <= (end - start) / 1m + 2

  var least = checked_separation(target, site, end)
  each_minute(start, end, at => least = min(least, checked_separation(target, site, at)))
  least
}

fn checked_separation(target: Target, site: Site, at: Moment) -> F64 {
  degrees = sky.moon_separation(site, target.star(), at)
  if degrees >= target.min_moon_deg { return degrees }
  fail Fault.near_moon(at, degrees, target.min_moon_deg)
}

fn check_stays_dark(site: Site, start: Moment, end: Moment) {
  require start < end
  claim succeeds == stays_dark(site, start, end)

  each_minute(start, end, at => check_dark(site, at))
  check_dark(site, end)
}

fn check_dark(site: Site, at: Moment) {
  if sky.sun_altitude(site, at) <= 0.0 { return }
  fail Fault.daylight(at)
}

fn check_stays_up(target: Target, site: Site, start: Moment, end: Moment) {
  require start < end
  claim succeeds == stays_up(target, site, start, end)

  each_minute(start, end, at => {
    if sky.airmass(site, target.star(), at) is none { fail Fault.below_horizon(at) }
  })
}
