// A plan, as a scheduler prints it, and what it's worth.
import json { Json }
import ./night { Night }

// The scheduler's own airmass and moon numbers have no fields here, so nothing can trust them.
pub data Observation { target: Text, start: Moment, end: Moment }

pub data Plan { observations: List<Observation> }

pub Plan is Json

// Priority-weighted time, in millionths of a priority times microseconds.
pub type Score = i128

pub fn Observation.duration(self) -> Duration { @end - @start }

pub fn Plan.score(self, night: Night) -> Score {
  require @observations.all(observation => night.targets.has(observation.target))
  claim result == @observations.sum(observation => weighted_time(night, observation))

  var total: Score = 0
  for observation in @observations {
    priority = night.targets[observation.target].priority
    total += i128(priority.millionths) * i128(observation.duration().micros())
  }

  total
}

pub spec fn weighted_time(night: Night, observation: Observation) -> Int {
  target = night.targets.get(observation.target) else return 0
  target.priority.millionths * (observation.end.micros() - observation.start.micros())
}

// Returns two observations that need the telescope at the same time, if there are any. One may
// start at the moment that another ends.
pub fn Plan.find_overlap(self) -> (Observation, Observation)? {
  require @observations.all(observation => observation.start < observation.end)
  claim (result is none) == is_one_at_a_time(@observations)

  in_order = @observations.sorted_by(observation => observation.start)
  for at in 1..in_order.size {
    if in_order[at].start < in_order[at - 1].end { return (in_order[at - 1], in_order[at]) }
  }

  none
}

pub spec fn is_one_at_a_time(observations: [Observation]) -> Bool {
  every i, a in observations {
    every j, b in observations { i == j or a.end <= b.start or b.end <= a.start }
  }
}

spec fn length_micros(observation: Observation) -> Int {
  observation.end.micros() - observation.start.micros()
}

pub spec fn booked_micros(observations: [Observation]) -> Int { observations.sum(length_micros) }

// Observations that take turns between two moments add up to at most all of that time.
pub proof fn fit_in_the_time(observations: [Observation], from: Moment, until: Moment) {
  require from <= until
  require every observation in observations { from <= observation.start < observation.end <= until }
  require is_one_at_a_time(observations)
  claim booked_micros(observations) <= until.micros() - from.micros()
  decreases observations.size

  // The others have all ended by the time that the last one starts.
  if observations.find_max_by(observation => observation.start.micros()) is some(at) {
    fit_in_the_time(observations.without(at), from, observations[at].start)
    sum_without(observations, at, length_micros)
  }
}

// So they're worth at most all of that time at the top priority.
pub proof fn worth_at_most_the_time(
  observations: [Observation],
  night: Night,
  top: Int,
  from: Moment,
  until: Moment,
) {
  require from <= until and top >= 0
  require every _, target in night.targets { target.priority.millionths <= top }
  require every observation in observations { from <= observation.start < observation.end <= until }
  require is_one_at_a_time(observations)
  claim observations.sum(observation => weighted_time(night, observation))
    <= top * (until.micros() - from.micros())

  fit_in_the_time(observations, from, until)
  sum_le(observations, one => weighted_time(night, one), one => top * length_micros(one))
  sum_scaled(observations, top, length_micros, one => top * length_micros(one))
}
