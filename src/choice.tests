// These tests give the real main a target list and some plans, and see which it chooses.
import server/scenarios { CommandResult, run_command }
import ./helpers { list_text, plan_text, prints, target_text, verdicts }
import ./main

with scenarios

// Runs the penalties from 0 up, each of which prints its plan.
fn choose(site: Str, list: Str, plans: [Text], standby: Str? = none) -> CommandResult {
  run_as_written()  // A damaged range can have millions of penalties.
  var options = "--targets night.json {site} --from 0 --to {plans.size - 1} --step 1"
  var result: CommandResult? = none
  scenarios.run(main.main, autostart: false, () => {
    scenarios.write_file("night.json", list)
    if standby is some(plan) {
      scenarios.write_file("afternoon.json", plan)
      options.add(" --standby afternoon.json")
    }

    for penalty, plan in plans { Exec.register("planner", prints(plan), ["{penalty}"]) }
    result = run_command("{options} planner \{penalty}")
  })

  result else panic("the scene has run")
}

test "with the longitude's sign wrong, neither a run's plan nor the standby is chosen" {
  result = choose(
    "--latitude 31.96 --longitude 111.6",
    list_text("2027-01-18T02:00:00Z", "2027-01-18T12:00:00Z", [target_text("Polaris")]),
    [plan_text("Polaris", "05:00", "06:00"), plan_text("Polaris", "09:00", "12:00")],
    standby: plan_text("Polaris", "02:00", "08:00"),
  )
  expect result.exit_code == 1 and result.stdout == ""
  expect result.stderr == """
    penalty  priority-hours  result
          0               -  rejected: Polaris from 2027-01-18T05:00:00Z is in daylight at 05:00:00
          1               -  rejected: Polaris from 2027-01-18T09:00:00Z is in daylight at 09:00:00

    The standby plan can't be used: Polaris from 2027-01-18T02:00:00Z is in daylight at 02:00:00
    moontrials: no run made a plan that passes

    """
}

// By the Astronomical Almanac's formula, the sun's center sets at 00:42:15 and rises at 14:30:44.
test "twilight is allowed, but daylight isn't, even between two dark ends" {
  result = choose(
    "--latitude 31.96 --longitude -111.6",
    list_text("2027-01-18T00:00:00Z", "2027-01-19T04:00:00Z", [target_text("Polaris")]),
    [
      plan_text("Polaris", "13:00", "02:00").replace("18T02", "19T02"),
      plan_text("Polaris", "10:00", "15:00"),
      plan_text("Polaris", "01:00", "03:00"),
      plan_text("Polaris", "02:00", "03:00"),
    ],
  )
  expect result.exit_code == 0 and result.stdout == plan_text("Polaris", "01:00", "03:00")
  expect verdicts(result) == [
    "0 - rejected: Polaris from 2027-01-18T13:00:00Z is in daylight at 14:31:00",
    "1 - rejected: Polaris from 2027-01-18T10:00:00Z is in daylight at 14:31:00",
    "2 2.000 chosen",
    "3 1.000 passed",
  ]
}

test "a computed priority is rounded to six places, and scores are then compared exactly" {
  priorities: List<Str> = ["0.666666", "0.6666666666666666", "0.666667", "0.6666674"]
  plans = priorities.map(name => plan_text(name, "02:00", "05:00"))
  targets = priorities.map(priority => target_text(name: priority, priority: priority))
  list = list_text("2027-01-18T02:00:00Z", "2027-01-18T12:00:00Z", targets)
  result = choose("--latitude 31.96 --longitude -111.6", list, plans)
  expect result.exit_code == 0 and result.stdout == plans[1]
}

test "a target that sets isn't paid for the night, but one that only dips past its limit is" {
  targets: List<Text> = [
    target_text("Sets", "2", 300.0, 28.0),
    target_text("Dips", "1", 300.0, 40.0),
  ]
  plans: List<Text> = [
    plan_text("Sets", "16:30", "08:00").replace("18T08", "19T08"),
    plan_text("Dips", "16:30", "08:00").replace("18T08", "19T08"),
    plan_text("Sets", "16:30", "17:30"),
  ]
  list = list_text("2027-01-18T16:00:00Z", "2027-01-19T08:00:00Z", targets)
  result = choose("--latitude 60 --longitude 0", list, plans)
  expect result.exit_code == 0 and result.stdout == plans[1]
  expect verdicts(result) == [
    "0 - rejected: Sets from 2027-01-18T16:30:00Z is below the horizon at 22:39:00",
    "1 15.500 chosen",
    "2 2.000 passed",
  ]
}
