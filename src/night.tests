const m42 = `{"name": "M42", "ra_deg": 83.82, "dec_deg": -5.39, "priority": 2.5,`
  + ` "airmass_limit": 2, "min_moon_deg": 30}`

fn listing(targets: Str) -> Text {
  times = `"start": "2027-01-14T19:00:00-07:00", "end": "2027-01-15T13:00:00Z"`
  "\{{times}, \"targets\": [{targets}]}"
}

fn complaint(source: Str) -> Text {
  _ = Night.parse(source) catch e { return "{e}" }
  "accepted"
}

test "a list is read, with fields that only the scheduler knows" {
  night = Night.parse(listing(m42.replace("}", `, "filter": "r"}`)))
  expect night.end - night.start == 11h
  expect night.targets["M42"] == Target {
    name: "M42",
    ra_deg: 83.82,
    dec_deg: -5.39,
    priority: 2.5,
    airmass_limit: 2.0,
    min_moon_deg: 30.0,
  }
}

test "a bad value is refused, and its field is named" {
  (good, bad, field) = each(
    ("83.82", "361", "ra_deg"),
    ("-5.39", "-91", "dec_deg"),
    ("2.5", "-1", "priority"),
    ("2.5", "0.1234567", "priority"),
    (": 2,", ": 1,", "airmass_limit"),
    (": 2,", `: "Infinity",`, "airmass_limit"),
    (": 30", ": 181", "min_moon_deg"),
    (": 30", `: "NaN"`, "min_moon_deg"),
    ("min_moon_deg", "min_moon", "min_moon_deg"),
  )
  expect complaint(listing(m42.replace(good, bad))).contains("targets[0].{field}")
}

test "a name can't have two sets of limits" {
  expect complaint(listing("{m42}, {m42}")) == "the target M42 is listed twice"
}

test "a night can't run backward" {
  expect complaint(listing(m42).replace("01-15", "01-14")).contains("has to end after it starts")
}
