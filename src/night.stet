// The night's target list, as the astronomer writes it.
import json { Json }
import ./earth { Latitude }
import ./sky { RightAscension, Star }

// Priorities are exact, so that rounding can't break a tie between two plans.
pub type Priority = Decimal(6) where it >= 0, "can't be negative"
pub type AirmassLimit = F64 where it > 1.0, "has to be over 1, the airmass straight overhead"
pub type Separation = F64 where 0.0 <= it <= 180.0, "has to be from 0 to 180 degrees"

// No limit has a default, so a misspelled one is an error. Other fields are for the scheduler.
pub data Target {
  name: Text,
  ra_deg: RightAscension,
  dec_deg: Latitude,
  priority: Priority,
  airmass_limit: AirmassLimit,
  min_moon_deg: Separation,
}

data TargetList { start: Moment, end: Moment, targets: List<Target> }
  where start < end, "the night has to end after it starts"

TargetList is Json

pub data Night { start: Moment, end: Moment, targets: Map<Text, Target> }

pub data RepeatedTarget { name: Text }

pub RepeatedTarget is Shown {
  fn text(self) -> LogLine { "the target {@name} is listed twice" }
}

pub fn Night.parse(source: [u8]) -> Night {
  list = json.decode<TargetList>(source, accepts_non_finite: false)
  var targets = Map<Text, Target>()
  for target in list.targets {
    if targets.has(target.name) { fail RepeatedTarget { name: target.name } }
    targets[target.name] = target
  }

  Night { start: list.start, end: list.end, targets }
}

pub fn Target.star(self) -> Star { Star { right_ascension: @ra_deg, declination: @dec_deg } }
