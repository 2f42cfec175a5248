import server/scenarios
import ./helpers { list_text, plan_text, target_text }
import ./priorities { Millionths }
import ./tool { run_plans, with_tool }

const m42 = `{"name": "M42", "ra_deg": 83.82, "dec_deg": -5.39, "priority": 2.5,`
  + ` "airmass_limit": 2, "min_moon_deg": 30}`

const dusk = "2027-01-14T19:00:00-07:00"
const dawn = "2027-01-15T13:00:00Z"

fn complaint(source: Str) -> Text {
  _ = Night.parse(source) catch e { return "{e}" }
  "accepted"
}

test "a list is read, with fields that only the scheduler knows" {
  night = Night.parse(list_text(dusk, dawn, [m42.replace("}", `, "filter": "r"}`)]))
  expect night.end - night.start == 11h
  expect night.targets["M42"] == Target {
    name: "M42",
    ra_deg: 83.82,
    dec_deg: -5.39,
    priority: Priority { millionths: 2_500_000 },
    airmass_limit: 2.0,
    min_moon_deg: 30.0,
  }
}

test "a bad value is refused, and its field is named" {
  (good, bad, field) = each(
    ("83.82", "361", "ra_deg"),
    ("-5.39", "-91", "dec_deg"),
    ("2.5", "-1", "priority"),
    ("2.5", "-0.0000001", "priority"),
    (": 2,", ": 1,", "airmass_limit"),
    (": 2,", `: "Infinity",`, "airmass_limit"),
    (": 30", ": 181", "min_moon_deg"),
    (": 30", `: "NaN"`, "min_moon_deg"),
    ("min_moon_deg", "min_moon", "min_moon_deg"),
  )
  expect complaint(list_text(dusk, dawn, [m42.replace(good, bad)])).contains("targets[0].{field}")
}

// Returns the priority in millionths, or why it's refused.
fn priority_read_from(number: Str) -> Text {
  night = Night.parse(list_text(dusk, dawn, [m42.replace("2.5", number)])) catch e {
    return "{e}".trim_prefix(`"targets[0].priority": `)
  }

  "{night.targets["M42"].priority.millionths}"
}

test "priorities at the edges" {
  (number, expected) = each(
    ("0.3333333333333333", "333333"),
    ("0.9999995", "1000000"),
    ("5e-07", "1"),
    ("5e-324", "0"),
    ("1e-99999999999999999999", "0"),
    ("0e99999999999999999999", "0"),
    ("-0.0", "0"),
    ("1E+2", "100000000"),
    (`"2.5"`, "2500000"),
    ("9223372036854.7758074", "9223372036854775807"),
    ("9223372036854.7758075", "is out of range"),
    ("1e99999999999999999999", "is out of range"),
    ("-5e-324", "can't be negative"),
    (`"NaN"`, "must be a number"),
    (`"+1"`, "must be a number"),
    ("true", "must be a number"),
  )
  expect priority_read_from(number) == expected
}

type Digit = Int where 0 <= it <= 9
type Shift = Int where -30 <= it <= 30

// Writes a JSON number with these digits, whose point is `shift` places from where it belongs.
fn spelled(digits: Str, places: Int, shift: Shift) -> Text {
  padded = "0".repeat(40) + digits + "0".repeat(max(shift - places, 0))
  point = 40 + digits.size - places + shift
  whole = padded[..point]
  fraction = if point < padded.size { ".{padded[point..]}" } else { "" }
  exponent = if shift == 0 { "" } else { "e{-shift}" }
  "{whole[min(whole.bytes.skip(0, "0"), point - 1)..]}{fraction}{exponent}"
}

test "any number is read as the nearest millionth, unless it's negative or too large" (
  millionths: Millionths,
  further: List<Digit>,
  shift: Shift,
) {
  beyond = each("", "4".pad_end(25, '9'), "5") + further.map(digit => "{digit}").join("")
  number = spelled("{millionths}{beyond}", places: 6 + beyond.size, shift: shift)
  nearest = if beyond < "5" { some(millionths) } else { millionths.checked_add(1) }
  expect priority_read_from(number)
    == if nearest is some(units) { "{units}" } else { "is out of range" }

  is_zero = millionths == 0 and beyond.bytes.all(digit => digit == '0')
  expect priority_read_from("-{number}") == if is_zero { "0" } else { "can't be negative" }
}

test "a computed priority is rounded to six places, and scores are then compared exactly"
    with scenarios {
  priorities: List<Str> = ["0.666666", "0.6666666666666666", "0.666667", "0.6666674"]
  plans = priorities.map(name => plan_text(name, "02:00", "05:00"))
  targets = priorities.map(priority => target_text(name: priority, priority: priority))
  list = list_text("2027-01-18T02:00:00Z", "2027-01-18T12:00:00Z", targets)
  with_tool(list, () => {
    result = run_plans(plans)
    expect result.exit_code == 0 and result.stdout == plans[1]
  })
}

test "a name can't have two sets of limits" {
  expect complaint(list_text(dusk, dawn, [m42, m42])) == "the target M42 is listed twice"
}

test "a night can't run backward" {
  expect complaint(list_text(dusk, "2027-01-14T13:00:00Z", [m42]))
    .contains("has to end after it starts")
}
