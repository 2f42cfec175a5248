// The owner's worked cases, each given to the real main.
import server/scenarios { CommandResult, run_command }
import ./earth { Site }
import ./helpers { list_text, overnight_plan, plan_text, target_text }
import ./tool { command_line, prints, run_plans, verdicts, with_tool }

with scenarios

// Polaris is worth 1 an hour, and passes all night.
fn polaris_and_m42(m42_priority: Str = "3") -> Text {
  m42 = target_text("M42", m42_priority, 83.82, -5.39).replace(`limit": 3`, `limit": 2`)
  list_text("2027-01-18T02:00:00Z", "2027-01-18T12:00:00Z", [target_text("Polaris"), m42])
}

test "plans of different targets tie, and the smaller penalty wins though it ends last" {
  slow = plan_text("Polaris", "02:00", "05:00")
  with_tool(polaris_and_m42(), () => {
    Exec.register("planner", prints(plan_text("Polaris", "02:00", "04:00")), ["0"])
    Exec.register("planner", prints(slow, after: 1s), ["3"])
    Exec.register("planner", prints(plan_text("M42", "04:00", "05:00")), ["6"])
    result = run_command(command_line("--from 0 --to 6 --step 3 --jobs 3"))
    expect result.exit_code == 0 and result.stdout == slow
    expect verdicts(result) == ["0 2.000 passed", "3 3.000 chosen", "6 3.000 passed"]
  })
}

test "observations may touch but not overlap by a second, whatever their order and offsets" {
  m42 = `{"target":"M42","start":"2027-01-18T04:00:00Z","end":"2027-01-18T06:00:00Z"}`
  early = `{"target":"Polaris","start":"2027-01-17T22:59:59-07:00","end":"2027-01-18T12:00:00Z"}`
  on_time = `{"target":"Polaris","start":"2027-01-17T23:00:00-07:00","end":"2027-01-18T10:00:00Z"}`
  plans: List<Text> = [
    "\{\"observations\":[{m42},{early}]}",
    "\{\"observations\":[{on_time},{m42}]}",
    plan_text("Polaris", "02:00", "11:00"),
  ]
  with_tool(polaris_and_m42(), () => {
    result = run_plans(plans)
    expect result.exit_code == 0 and result.stdout == plans[1]
    expect verdicts(result) == [
      "0 - rejected: Polaris from 2027-01-18T05:59:59Z overlaps an observation of M42",
      "1 10.000 chosen",
      "2 9.000 passed",
    ]
  })
}

test "a scheduler's own numbers neither save nor spoil its plan, and are printed as they were" {
  plans: List<Text> = [
    plan_text("M42", "05:00", "09:00").replace("}]", `,"airmass":1.3}]`),
    plan_text("M42", "05:00", "07:00").replace("}]", `,"airmass":9,"moon_deg":1}]`),
    plan_text("Polaris", "02:00", "07:00"),
  ]
  with_tool(polaris_and_m42(), () => {
    result = run_plans(plans)
    expect result.exit_code == 0 and result.stdout == plans[1]
    expect verdicts(result)[0].ends_with("at 09:00:00, and needs under 2")
  })
}

test "a newline counts toward --max-plan-bytes" {
  plans: List<Text> = [
    plan_text("Polaris", "02:00", "12:00") + "\n\n",
    plan_text("Polaris", "02:00", "06:00") + "\n",
    plan_text("Polaris", "02:00", "03:00") + "\n",
  ]
  with_tool(polaris_and_m42(), () => {
    result = run_plans(plans, "--max-plan-bytes {plans[1].size}")
    expect result.exit_code == 0 and result.stdout == plans[1]
    expect verdicts(result)[0] == "0 - killed: it printed more than --max-plan-bytes"
  })
}

test "a negative penalty is passed in its shortest form, and a later --standby is the scheduler's" {
  with_tool(polaris_and_m42(), () => {
    Exec.register("planner", prints(plan_text("Polaris", "02:00", "03:00")))
    arguments = `{penalty} --list={targets} {latitude},{longitude} --standby {other}`
    result = run_command(command_line("--from -0.50 --to 0.5 --step 0.5", arguments))
    expect result.exit_code == 0 and verdicts(result)[0] == "-0.5 1.000 chosen"
    expect Exec.calls[0].join(" ")
      == `planner -0.5 --list=night.json 31.96,-111.6 --standby {other}`
  })
}

test "a standby that's over --max-plan-bytes by its newline can't be used" {
  plan = plan_text("Polaris", "02:00", "12:00")
  with_tool(polaris_and_m42(), standby: "{plan}\n", () => {
    options = "--from 0 --to 6 --step 3 --standby afternoon.json --max-plan-bytes {plan.size}"
    result = run_command(command_line(options))
    expect result.exit_code == 1 and result.stdout == ""
    expect result.stderr.contains("The standby plan can't be used: it's over --max-plan-bytes")
  })
}

// By the Astronomical Almanac's formula, the sun's center rises between 08:50 and 08:51.
test "daylight is the fault that's reported, though the target sets before then" {
  sets = target_text("Sets", "2", 300.0, 28.0)
  with_tool(list_text("2027-01-18T16:00:00Z", "2027-01-19T11:00:00Z", [sets]), () => {
    site = Site { latitude: 60.0, longitude: 0.0 }
    result = run_plans([overnight_plan("Sets", "16:30", "10:00")], site: site)
    expect result.exit_code == 1 and result.stdout == ""
    expect verdicts(result)[0]
      == "0 - rejected: Sets from 2027-01-18T16:30:00Z is in daylight at 08:51:00"
  })
}

test "a priority just under 0 spoils the list, even if no plan would use its target" {
  with_tool(polaris_and_m42(m42_priority: "-1e-07"), () => {
    result = run_plans([plan_text("Polaris", "02:00", "03:00")])
    message = `moontrials: night.json: "targets[1].priority": can't be negative`
    expect result == CommandResult { exit_code: 2, stderr: "{message}\n" }
  })
}
