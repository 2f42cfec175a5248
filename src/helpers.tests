import time

pub fn utc(text: Str) -> Moment { time.parse(text) else panic("a test's time is valid") }

pub fn is_near(actual: F64, expected: F64, within: F64) -> Bool {
  (actual - expected).abs() <= within
}
