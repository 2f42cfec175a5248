// Priorities, which a list may give to any number of places.
import decimal
import format
import json { Json, RawJson }

const places = 6
const max_int_digits = 19

pub type Millionths = Int where it >= 0

// Priorities are exact, so that rounding can't break a tie between two plans. It's a record and not
// a Decimal, since JSON's reader for those refuses a seventh place.
pub data Priority { millionths: Millionths }

table Refusal  | message: Str {
  not_a_number | "must be a number"
  negative     | "can't be negative"
  too_large    | "is out of range"
}

// The reader is written out because a StandIn could give only one of those messages.
pub Priority is Json, format.AsWritten {
  fn get_from<I: format.Reader of json.In>(edit input: I, depth: format.Levels) -> Priority? {
    source = try Json.get_from<RawJson>(edit input, depth)
    read_priority(source) catch refusal { return input.read_or_unfit(none, refusal.message) }
  }

  // The tool never writes one, but Json asks for both.
  fn put_to(self, edit out: json.Out, _: format.Levels) { out.put_units(@millionths, places) }
}

// Reads a JSON number, which may be in quotes. It never goes through a float, which would change
// one of over 15 digits.
fn read_priority(source: RawJson) -> Priority fails Refusal {
  unquoted = json.try_decode<Text>(source.text()) else source.json()
  number = json.Number.of(unquoted) else fail :not_a_number
  written = decimal.split(number.source) else fail :not_a_number
  (digits, scale) = written.significant()

  // The sign is judged before rounding, so a number just under 0 is refused too.
  if written.is_negative and not digits.is_empty() { fail :negative }
  Priority { millionths: nearest_millionths(digits, scale) else fail :too_large }
}

// Rounds `digits` times 10^`scale`, with halves going up. The first digit isn't 0. Returns none if
// the result is too large.
fn nearest_millionths(digits: Str, scale: Int) -> Int? {
  kept = digits.size + scale + places
  if kept < 0 { return 0 }
  if kept > max_int_digits { return none }

  padded = digits.pad_end(kept + 1, '0')
  millionths = try "0{padded[..kept]}".to_int()
  millionths.checked_add(if padded[kept] >= '5' { 1 } else { 0 })
}
