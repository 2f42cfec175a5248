// Targets, times and plans for tests. tool.tests has the helpers that start the tool.
import json
import time
import ./earth { Site }
import ./night { Night }
import ./plan { Observation, Plan }

pub fn utc(text: Str) -> Moment { time.parse(text) else panic("a test's time is valid") }

pub fn is_near(actual: F64, expected: F64, within: F64) -> Bool {
  (actual - expected).abs() <= within
}

pub const kitt_peak = Site { latitude: 31.96, longitude: -111.6 }

// The moon is a few days short of full, and near the Pleiades (M45). M42 is highest at about 05:15,
// and M81 is high from then on. Omega Centauri rises at about 10:00. Polaris passes all night.
pub const target_list = """
  \{"start": "2027-01-18T02:00:00Z", "end": "2027-01-18T13:00:00Z", "targets": [
    \{"name": "M42", "ra_deg": 83.82, "dec_deg": -5.39, "priority": 1, "airmass_limit": 2, "min_moon_deg": 20},
    \{"name": "M45", "ra_deg": 56.75, "dec_deg": 24.12, "priority": 5, "airmass_limit": 2, "min_moon_deg": 20},
    \{"name": "M81", "ra_deg": 148.89, "dec_deg": 69.07, "priority": 2, "airmass_limit": 2, "min_moon_deg": 20},
    \{"name": "Omega Cen", "ra_deg": 201.7, "dec_deg": -47.48, "priority": 9, "airmass_limit": 2, "min_moon_deg": 20},
    \{"name": "Polaris", "ra_deg": 37.95, "dec_deg": 89.26, "priority": 1, "airmass_limit": 3, "min_moon_deg": 30}
  ]}
  """

pub fn tonight() -> Night {
  Night.parse(target_list) catch e { panic("{e}") }
}

// Takes a time such as "04:30".
pub fn tonight_at(clock: Str) -> Moment { utc("2027-01-18T{clock}:00Z") }

pub fn observe(target: Str, start: Str, end: Str) -> Observation {
  Observation { target, start: tonight_at(start), end: tonight_at(end) }
}

// What a scheduler prints for these observations.
pub fn plan_of(observations: [Observation]) -> Text { json.encode(Plan { observations }) }

// A plan with one observation.
pub fn plan_text(target: Str, start: Str, end: Str) -> Text {
  plan_of([observe(target, start, end)])
}

// A plan with one observation, which ends on the next day.
pub fn overnight_plan(target: Str, start: Str, end: Str) -> Text {
  plan_of([Observation { target, start: tonight_at(start), end: tonight_at(end) + 24h }])
}

// It passes, and is worth 2 priority-hours.
pub fn modest() -> Text { plan_text("M42", "04:00", "06:00") }

// It would be worth 10, but is too near the moon.
pub fn moonlit() -> Text { plan_text("M45", "04:00", "06:00") }

pub const empty_plan = `{"observations":[]}`

// A target list with these times and targets.
pub fn list_text(start: Str, end: Str, targets: [Text]) -> Text {
  "\{\"start\": \"{start}\", \"end\": \"{end}\", \"targets\": [{targets.join(", ")}]}"
}

// By default it's where Polaris is, and so passes at any time of a northern night.
pub fn target_text(name: Str, priority: Str = "1", ra: F64 = 37.95, dec: F64 = 89.26) -> Text {
  "\{\"name\": \"{name}\", \"ra_deg\": {ra}, \"dec_deg\": {dec}, \"priority\": {priority},"
    + ` "airmass_limit": 3, "min_moon_deg": 30}`
}
