// These tests run the real main on a simulated machine, with scripted schedulers.
import exec { Script }
import server/scenarios { CommandResult, run_command, start_command }
import ./helpers { plan_text, target_list }

const setup = "--targets night.json --latitude 31.96 --longitude -111.6 --from 0 --to 1 --step 0.25"
const usual = setup + ` --timeout 10s --jobs 3 planner {penalty}`

fn with_tool(scene: fn()) {
  files: List<(Str, [u8])> = [("night.json", target_list.bytes), ("bad.json", "\{}".bytes)]
  scenarios.run(main, autostart: false, files: files, scene)
}

fn prints(plan: Str, after: Duration = 0s) -> Script {
  Script { steps: [:sleep(after), :stdout(plan)] }
}

fn good_plan() -> Text { plan_text("M42", "04:00", "06:00") }

// Three runs print a plan that's worth more than the good one, and the good one is made twice.
fn mixed_runs() -> List<(Text, Script)> {
  best = plan_text("M81", "06:00", "12:00")
  [
    ("0", prints(plan_text("M45", "04:00", "06:00"))),
    ("0.25", Script { steps: [:stdout(best), :stderr("oops\n")], code: 1 }),
    ("0.5", Script { steps: [:stdout(best), :sleep(1h)] }),
    ("0.75", prints(good_plan(), after: 5s)),
    ("1", prints(plan_text("M81", "08:00", "09:00"))),
  ]
}

test "the best plan that passes is printed, though a rival with a larger penalty ends first"
    with scenarios {
  with_tool(() => {
    for (penalty, script) in mixed_runs() { Exec.register("planner", script, [penalty]) }
    result = run_command(usual)
    expect result.exit_code == 0 and result.stdout == good_plan()
  })
}

test "if nothing passes, no plan is printed" with scenarios {
  with_tool(() => {
    Exec.register("planner", prints(plan_text("M45", "04:00", "06:00")))
    result = run_command(usual)
    expect result.exit_code == 1 and result.stdout == ""
    expect result.stderr.ends_with("moontrials: no run made a plan that passes\n")
  })
}

test "the scheduler's arguments are filled in, and its options are left to it" with scenarios {
  with_tool(() => {
    Exec.register("planner", prints(good_plan()))
    _ = run_command(setup + ` planner --to {targets} --site={latitude},{longitude} {penalty} {x}`)
    expect Exec.calls.map(call => call[4]) == ["0", "0.25", "0.5", "0.75", "1"]
    expect Exec.calls[0] == ["planner", "--to", "night.json", "--site=31.96,-111.6", "0", `{x}`]
  })
}

test "a mistake in the setup is named before anything runs" with scenarios {
  (good, bad, message) = each(
    ("night.json", "gone.json", "gone.json: no such file or folder"),
    ("night.json", "bad.json", "bad.json: "),
    ("31.96", "91", "--latitude"),
    ("31.96", "NaN", "--latitude"),
    ("-111.6", "181", "--longitude"),
    ("--from 0", "--from 2", "--from is above --to"),
    ("0.25", "0", "--step"),
    ("10s", "0s", "--timeout"),
    ("--jobs 3", "--jobs 0", "--jobs"),
    (`{penalty}`, "1", `has to contain {penalty}`),
  )
  with_tool(() => {
    result = run_command(usual.replace(good, bad))
    expect result.exit_code == 2 and result.stdout == "" and Exec.calls.is_empty()
    expect result.stderr.contains(message)
  })
}

test "a missing scheduler is a mistake in the setup" with scenarios {
  with_tool(() => {
    Exec.only_scripts = true
    message = "moontrials: can't start planner for penalty 0: no such file or folder\n"
    expect run_command(usual) == CommandResult { exit_code: 2, stderr: message }
  })
}

test "a plan that can't be written isn't a success" with scenarios {
  with_tool(() => {
    Exec.register("planner", prints(good_plan(), after: 1s))
    process = start_command(usual)
    process.close_output()
    expect process.wait_for_exit(1m) == 3
  })
}
