// Priorities, which a list may give to any number of places.
import decimal
import json { RawJson }

// Priorities are exact, so that rounding can't break a tie between two plans.
pub type Priority = Decimal(6) where it >= 0

// The sign is judged before rounding, so a number just under 0 is refused too.
pub type ListedPriority = Numeral
  where not it.is_negative, "can't be negative", it.nearest is not none, "is out of range"

// A JSON number, which may be in quotes. It never goes through a float, which would change one of
// over 15 digits.
pub type Numeral { source: RawJson, is_negative: Bool, nearest: Priority? }

pub Numeral is StandIn {
  rejection = "must be a number"

  fn stand_in(self) -> RawJson { @source }

  fn from_stand_in(take source: RawJson) -> Numeral? {
    number = try json.Number.of(json.try_decode<Text>(source.text()) else source.json())
    written = try decimal.split(number.source)
    (digits, scale) = written.significant()
    is_negative = written.is_negative and not digits.is_empty()
    Numeral { source, is_negative, nearest: nearest_priority(digits, scale) }
  }
}

pub fn ListedPriority.rounded(self) -> Priority {
  @nearest else panic("a listed priority is in range")
}

const places = 6
const max_int_digits = 19

// Rounds `digits` times 10^`scale`, with halves going up. The first digit isn't 0. Returns none if
// the result is too large.
fn nearest_priority(digits: Str, scale: Int) -> Priority? {
  kept = digits.size + scale + places
  if kept < 0 { return 0 }
  if kept > max_int_digits { return none }

  padded = digits.pad_end(kept + 1, '0')
  millionths = try "0{padded[..kept]}".to_int()
  Priority.units(try millionths.checked_add(if padded[kept] >= '5' { 1 } else { 0 }))
}
