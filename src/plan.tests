import ./night { Target }
import ./priorities { Millionths, Priority }

fn observe(target: Str, from_minute: Int, minutes: Int) -> Observation {
  start = Moment.epoch() + from_minute * 1m
  Observation { target, start, end: start + minutes * 1m }
}

fn night_with(priorities: [(Text, Millionths)]) -> Night {
  targets = Map.of(
    priorities,
    ((name, millionths)) => (
      name,
      Target {
        name,
        ra_deg: 0.0,
        dec_deg: 0.0,
        priority: Priority { millionths },
        airmass_limit: 2.0,
        min_moon_deg: 0.0,
      },
    ),
  )
  Night { start: Moment.epoch(), end: Moment.epoch() + 12h, targets }
}

test "time is weighted by priority, with no rounding" {
  night = night_with([("a", 100_000), ("b", 200_000), ("c", 300_000)])
  two = Plan { observations: [observe("a", 0, 1), observe("b", 1, 1)] }
  one = Plan { observations: [observe("c", 0, 1)] }
  expect two.score(night) == 18_000_000_000_000
  expect one.score(night) == two.score(night)
}

test "the largest priority for ten thousand years doesn't overflow" {
  night = night_with([("a", Int.max_value())])
  expect Plan { observations: [observe("a", 0, 10_000 * 366 * 24 * 60)] }.score(night) > 0
}

type Minute = Int where 0 <= it <= 30
type Length = Int where 1 <= it <= 5

test "there's an overlap just when some minute is booked twice" (slots: List<(Minute, Length)>) {
  plan = Plan { observations: slots.map(((from, minutes)) => observe("a", from, minutes)) }
  var is_booked_twice = false
  for minute in 0..36 {
    if slots.count(((from, minutes)) => from <= minute < from + minutes) > 1 {
      is_booked_twice = true
    }
  }

  expect (plan.find_overlap() is not none) == is_booked_twice
}
