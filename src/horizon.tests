// These tests give the real main plans that observe while the sun is up, or the target is down.
import server/scenarios
import ./earth { Site }
import ./helpers { kitt_peak, list_text, overnight_plan, plan_text, target_text }
import ./tool { run_plans, verdicts, with_tool }

with scenarios

test "with the longitude's sign wrong, neither a run's plan nor the standby is chosen" {
  list = list_text("2027-01-18T02:00:00Z", "2027-01-18T12:00:00Z", [target_text("Polaris")])
  with_tool(list, standby: plan_text("Polaris", "02:00", "08:00"), () => {
    result = run_plans(
      [plan_text("Polaris", "05:00", "06:00"), plan_text("Polaris", "09:00", "12:00")],
      "--standby afternoon.json",
      Site { ..kitt_peak, longitude: 111.6 },
    )
    expect result.exit_code == 1 and result.stdout == ""
    expect result.stderr == """
      penalty  priority-hours  result
            0               -  rejected: Polaris from 2027-01-18T05:00:00Z is in daylight at 05:00:00
            1               -  rejected: Polaris from 2027-01-18T09:00:00Z is in daylight at 09:00:00

      The standby plan can't be used: Polaris from 2027-01-18T02:00:00Z is in daylight at 02:00:00
      moontrials: no run made a plan that passes

      """
  })
}

// By the Astronomical Almanac's formula, the sun's center sets at 00:42:15 and rises at 14:30:44.
test "twilight is allowed, but daylight isn't, even between two dark ends" {
  list = list_text("2027-01-18T00:00:00Z", "2027-01-19T04:00:00Z", [target_text("Polaris")])
  with_tool(list, () => {
    result = run_plans([
      overnight_plan("Polaris", "13:00", "02:00"),
      plan_text("Polaris", "10:00", "15:00"),
      plan_text("Polaris", "01:00", "03:00"),
      plan_text("Polaris", "02:00", "03:00"),
    ])
    expect result.exit_code == 0 and result.stdout == plan_text("Polaris", "01:00", "03:00")
    expect verdicts(result) == [
      "0 - rejected: Polaris from 2027-01-18T13:00:00Z is in daylight at 14:31:00",
      "1 - rejected: Polaris from 2027-01-18T10:00:00Z is in daylight at 14:31:00",
      "2 2.000 chosen",
      "3 1.000 passed",
    ]
  })
}

test "a target that sets isn't paid for the night, but one that only dips past its limit is" {
  targets: List<Text> = [
    target_text("Sets", "2", 300.0, 28.0),
    target_text("Dips", "1", 300.0, 40.0),
  ]
  plans: List<Text> = [
    overnight_plan("Sets", "16:30", "08:00"),
    overnight_plan("Dips", "16:30", "08:00"),
    plan_text("Sets", "16:30", "17:30"),
  ]
  list = list_text("2027-01-18T16:00:00Z", "2027-01-19T08:00:00Z", targets)
  with_tool(list, () => {
    result = run_plans(plans, site: Site { latitude: 60.0, longitude: 0.0 })
    expect result.exit_code == 0 and result.stdout == plans[1]
    expect verdicts(result) == [
      "0 - rejected: Sets from 2027-01-18T16:30:00Z is below the horizon at 22:39:00",
      "1 15.500 chosen",
      "2 2.000 passed",
    ]
  })
}
