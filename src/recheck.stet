// Holds a plan against the target list, by our own astronomy.
import ./earth { Site }
import ./night { Night, Target }
import ./plan { Observation, Plan, booked_micros, fit_in_the_time, is_one_at_a_time }
import ./sky

// How often the sky is looked at during an observation. The moon moves at most half an arcminute
// from the nearest look. For a target outside its disk, the separation then can't dip 0.0002
// degrees below the least that was seen.
const look_interval = 1m

pub type Fault =
  | unknown_target
  | no_duration
  | outside_night
  | below_horizon(at: Moment)
  | high_airmass(at: Moment, airmass: F64, limit: F64)
  | near_moon(at: Moment, degrees: F64, required: F64)
  | daylight(at: Moment)
  | overlaps(other: Text)

pub data Rejection { observation: Observation, fault: Fault }

// The recomputed numbers of an observation that passed.
pub data Measured { observation: Observation, start_airmass: F64, end_airmass: F64, moon_deg: F64 }

// What it means for a plan to pass.
pub spec fn is_sound(plan: Plan, night: Night, site: Site) -> Bool {
  plan.observations.all(observation => is_allowed(observation, night, site))
    and is_one_at_a_time(plan.observations)
}

spec fn is_allowed(observation: Observation, night: Night, site: Site) -> Bool {
  target = night.targets.get(observation.target) else return false
  night.start <= observation.start < observation.end <= night.end
    and is_high_enough(target, site, observation.start)
    and is_high_enough(target, site, observation.end)
    and stays_clear_of_moon(target, site, observation.start, observation.end)
    and stays_dark(site, observation.start, observation.end)
    and stays_up(target, site, observation.start, observation.end)
}

spec fn is_high_enough(target: Target, site: Site, at: Moment) -> Bool {
  sky.airmass(site, target.star(), at) is some(airmass) and airmass < target.airmass_limit
}

spec fn stays_clear_of_moon(target: Target, site: Site, start: Moment, end: Moment) -> Bool {
  is_clear_of_moon(target, site, end) and every minute in 0..=(end - start) / 1m {
    is_clear_of_moon(target, site, start + minute * 1m)
  }
}

spec fn is_clear_of_moon(target: Target, site: Site, at: Moment) -> Bool {
  sky.moon_separation(site, target.star(), at) >= target.min_moon_deg
}

spec fn stays_dark(site: Site, start: Moment, end: Moment) -> Bool {
  is_dark(site, end)
    and every minute in 0..=(end - start) / 1m { is_dark(site, start + minute * 1m) }
}

// Twilight counts as dark.
spec fn is_dark(site: Site, at: Moment) -> Bool { sky.sun_altitude(site, at) <= 0.0 }

// Only a target above the horizon has an airmass. How large it is only matters at the ends.
spec fn stays_up(target: Target, site: Site, start: Moment, end: Moment) -> Bool {
  every minute in 0..=(end - start) / 1m {
    sky.airmass(site, target.star(), start + minute * 1m) is not none
  }
}

// Fails with the first fault that it finds.
pub fn recheck(plan: Plan, night: Night, site: Site) -> List<Measured> fails Rejection {
  claim succeeds == is_sound(plan, night, site)

  // No timeout covers this, so however a plan books the night, the moon is only followed through it
  // once. Each observation may add a look at each of its ends.
  claim if night.start < night.end {
    sky.moon_separation.calls.size <= (night.end - night.start) / 1m + 2 * plan.observations.size
  }

  for observation in plan.observations {
    check_booking(observation, night) catch fault { fail Rejection { observation, fault } }
  }

  if plan.find_overlap() is some((first, second)) {
    fail Rejection { observation: second, fault: :overlaps(first.target) }
  }

  var measured = List<Measured>()
  for at, observation in plan.observations {
    invariant (sky.moon_separation.calls.size - 2 * at) * 1m.micros()
      <= booked_micros(plan.observations[..at])

    proof fit_in_the_time(plan.observations[..=at], night.start, night.end)

    measured.push(measure(observation, night, site) catch fault {
      fail Rejection { observation, fault }
    })
  }

  measured
}

// Finds the faults that need no astronomy.
fn check_booking(observation: Observation, night: Night) {
  if not night.targets.has(observation.target) { fail Fault.unknown_target }
  if observation.end <= observation.start { fail Fault.no_duration }
  if observation.start < night.start or observation.end > night.end { fail Fault.outside_night }
}

fn measure(observation: Observation, night: Night, site: Site) -> Measured {
  require night.targets.has(observation.target)
  require night.start <= observation.start < observation.end <= night.end
  claim succeeds == is_allowed(observation, night, site)
  claim sky.moon_separation.calls.size <= (observation.end - observation.start) / 1m + 2

  target = night.targets[observation.target]
  measured = Measured {
    observation,
    start_airmass: checked_airmass(target, site, observation.start),
    end_airmass: checked_airmass(target, site, observation.end),
    moon_deg: least_separation(target, site, observation.start, observation.end),
  }

  check_stays_dark(site, observation.start, observation.end)
  check_stays_up(target, site, observation.start, observation.end)
  measured
}

fn checked_airmass(target: Target, site: Site, at: Moment) -> F64 {
  airmass = sky.airmass(site, target.star(), at) else fail Fault.below_horizon(at)
  if airmass < target.airmass_limit { return airmass }
  fail Fault.high_airmass(at, airmass, target.airmass_limit)
}

// The ends aren't enough, since the moon can pass a target and be far enough away again by the end.
fn least_separation(target: Target, site: Site, start: Moment, end: Moment) -> F64 {
  require start < end
  claim succeeds == stays_clear_of_moon(target, site, start, end)
  claim sky.moon_separation.calls.size <= (end - start) / 1m + 2

  var least = checked_separation(target, site, end)
  for step in 0..=(end - start) / look_interval {
    least = min(least, checked_separation(target, site, start + step * look_interval))
  }

  least
}

fn checked_separation(target: Target, site: Site, at: Moment) -> F64 {
  degrees = sky.moon_separation(site, target.star(), at)
  if degrees >= target.min_moon_deg { return degrees }
  fail Fault.near_moon(at, degrees, target.min_moon_deg)
}

// The ends aren't enough, since a whole day may lie between them.
fn check_stays_dark(site: Site, start: Moment, end: Moment) {
  require start < end
  claim succeeds == stays_dark(site, start, end)

  for step in 0..=(end - start) / look_interval { check_dark(site, start + step * look_interval) }
  check_dark(site, end)
}

fn check_dark(site: Site, at: Moment) {
  if sky.sun_altitude(site, at) <= 0.0 { return }
  fail Fault.daylight(at)
}

// The end was looked at for its airmass, but a target can set and rise again before then.
fn check_stays_up(target: Target, site: Site, start: Moment, end: Moment) {
  require start < end
  claim succeeds == stays_up(target, site, start, end)

  for step in 0..=(end - start) / look_interval {
    at = start + step * look_interval
    if sky.airmass(site, target.star(), at) is none { fail Fault.below_horizon(at) }
  }
}
