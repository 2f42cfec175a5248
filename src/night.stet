// The night's target list, as the astronomer writes it.
import json { Json }
import ./earth { Latitude }
import ./priorities { Priority }
import ./sky { RightAscension, Star }

pub type AirmassLimit = F64 where it > 1.0, "has to be over 1, the airmass straight overhead"
pub type Separation = F64 where 0.0 <= it <= 180.0, "has to be from 0 to 180 degrees"

// No limit has a default, so a misspelled one is an error. Other fields are for the scheduler.
pub data Target {
  name: Text,
  ra_deg: RightAscension,
  dec_deg: Latitude,
  priority: Priority,
  airmass_limit: AirmassLimit,
  min_moon_deg: Separation,
}

data TargetList { start: Moment, end: Moment, targets: List<Target> }
  where start < end, "the night has to end after it starts"

TargetList is Json

pub data Night { start: Moment, end: Moment, targets: Map<Text, Target> }

pub data RepeatedTarget { name: Text }

pub RepeatedTarget is Shown {
  fn text(self) -> LogLine { "the target {@name} is listed twice" }
}

// Whether the night has the list's times, and just its targets, each with the limits that it was
// given.
pub spec fn is_read_from(night: Night, source: [u8]) -> Bool {
  json.decode<TargetList>(source, accepts_non_finite: false) returns list
    and night.start == list.start
    and night.end == list.end
    and night.targets.size == list.targets.size
    and every target in list.targets {
      night.targets.get(target.name) is some(kept) and identical(kept, target)
    }
}

pub fn Night.parse(source: [u8]) -> Night {
  claim if succeeds { is_read_from(result, source) }

  list = json.decode<TargetList>(source, accepts_non_finite: false)
  var targets = Map<Text, Target>()
  for target in list.targets {
    if targets.has(target.name) { fail RepeatedTarget { name: target.name } }
    targets[target.name] = target
  }

  Night { start: list.start, end: list.end, targets }
}

pub fn Target.star(self) -> Star { Star { right_ascension: @ra_deg, declination: @dec_deg } }
