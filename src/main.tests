// These tests run the real main on a simulated machine, with scripted schedulers.
import exec { Script }
import server/scenarios { CommandResult, run_command, start_command }
import ./helpers { modest, moonlit, plan_text, target_list }
import ./tool { command_line, prints, verdicts, with_tool }

with scenarios

const quarters = "--from 0 --to 1 --step 0.25"
const usual: Text = command_line("{quarters} --timeout 10s --jobs 3")

fn runner_up() -> Text { plan_text("M81", "08:00", "09:00") }

// Three runs print a plan that's worth more than the modest one, and the runner-up ties with it.
fn mixed_runs() -> List<(Text, Script)> {
  best = plan_text("M81", "06:00", "12:00")
  [
    ("0", prints(moonlit())),
    ("0.25", Script { steps: [:stdout(best), :stderr("oops\n")], code: 1 }),
    ("0.5", Script { steps: [:stdout(best), :sleep(1h)] }),
    ("0.75", prints(modest(), after: 5s)),
    ("1", prints(runner_up())),
  ]
}

test "the best plan that passes is printed, though a rival with a larger penalty ends first" {
  with_tool(tries_damage: true, () => {
    for (penalty, script) in mixed_runs() { Exec.register("planner", script, [penalty]) }
    result = run_command(usual)
    expect result.exit_code == 0 and result.stdout == modest()
    expect result.stderr == """
      penalty  priority-hours  result
            0               -  rejected: M45 from 2027-01-18T04:00:00Z is 2.592 deg from the moon at 06:00:00, and needs 20
         0.25               -  crashed: exit code 1 (it said: oops)
          0.5               -  killed: it ran past --timeout
         0.75           2.000  chosen
            1           2.000  passed

      The chosen plan, as recomputed:
      target  start                 end                   airmass         moon deg
      M42     2027-01-18T04:00:00Z  2027-01-18T06:00:00Z  1.330 to 1.286     41.76

      """
  })
}

test "if nothing passes, no plan is printed" {
  with_tool(tries_damage: true, () => {
    Exec.register("planner", prints(moonlit()))
    result = run_command(usual)
    expect result.exit_code == 1 and result.stdout == ""
    expect result.stderr.ends_with("moontrials: no run made a plan that passes\n")
  })
}

test "the scheduler's arguments are filled in, and its options are left to it" {
  with_tool(tries_damage: true, () => {
    Exec.register("planner", prints(modest()))
    _ = run_command(
      command_line(quarters, `--to {targets} --site={latitude},{longitude} {penalty} {x}`)
    )
    expect Exec.calls.map(call => call[4]) == ["0", "0.25", "0.5", "0.75", "1"]
    expect Exec.calls[0] == ["planner", "--to", "night.json", "--site=31.96,-111.6", "0", `{x}`]
  })
}

test "the scheduler is told of a site in any quarter of the world" {
  latitude = each("-30.2407", "28.7606")
  longitude = each("-70.7366", "149.0644")
  with_tool(() => {
    Exec.register("planner", prints(modest()))
    line = command_line(quarters, `{latitude} {longitude} {penalty}`)
    _ = run_command(line.replace("31.96", latitude).replace("-111.6", longitude))
    expect Exec.calls[0] == ["planner", latitude, longitude, "0"]
  })
}

test "each penalty from --from to --to reaches the scheduler, in every place that's marked" {
  (range, penalties) = each(
    ("--from -1.5 --to 1 --step 0.75", "-1.5 -0.75 0 0.75"),
    ("--from 10 --to 30 --step 10", "10 20 30"),
    ("--from 0.999999 --to 1.000001 --step 0.000001", "0.999999 1 1.000001"),
    ("--from 7 --to 7 --step 100", "7"),
  )
  with_tool(() => {
    Exec.register("planner", prints(modest()))
    result = run_command(command_line(range, `{penalty} {penalty}/{penalty}.log`))
    expect Exec.calls.map(call => call.join(" "))
      == penalties.words().map(word => "planner {word} {word}/{word}.log")
    expect verdicts(result).map(row => row.cut(' ').0).join(" ") == penalties
  })
}

test "the target list's name isn't taken for a mark or an option" {
  (name, passed) = each((`{penalty}{latitude}.json`, `{penalty}{latitude}.json`), ("-n", "./-n"))
  with_tool(tries_damage: true, () => {
    scenarios.write_file(name, target_list)
    Exec.register("planner", prints(modest()))
    _ = run_command(command_line("{quarters} --targets={name}", `{targets} {penalty}`))
    expect Exec.calls[0] == ["planner", passed, "0"]
  })
}

test "as many run at once as --jobs says, or one for each CPU" {
  (option, jobs) = each(("--jobs 1", 1), ("--jobs 3", 3), ("--jobs 13", 13), ("", 4))
  with_tool(tries_damage: true, () => {
    Exec.register("planner", prints(modest(), after: 10s))
    process = start_command(command_line("--from 0 --to 1 --step 0.05 {option}"))

    // We look halfway through each round of the 21 runs.
    scenarios.wait(5s)
    for round in 1..=21.ceil_div(jobs) {
      expect Exec.calls.size == min(round * jobs, 21) and process.exit_code() is none
      scenarios.wait(10s)
    }

    expect process.exit_code() == 0 and process.stdout() == modest()
  })
}

test "a run gets as long as --timeout says, or 5 minutes" {
  (option, limit) = each(("--timeout 2s", 2s), ("--timeout 20m", 20m), ("", 5m))
  with_tool(tries_damage: true, () => {
    Exec.register("planner", prints(modest(), after: limit + 10ms), ["0"])
    Exec.register("planner", prints(modest(), after: limit - 10ms), ["1"])
    result = run_command(command_line("--from 0 --to 1 --step 1 {option}"))
    expect verdicts(result) == ["0 - killed: it ran past --timeout", "1 2.000 chosen"]
  })
}

test "a run may print as much as --max-plan-bytes says" {
  limit = each(200, 100_000)
  with_tool(tries_damage: true, () => {
    Exec.register("planner", prints(modest().pad_end(limit + 1)), ["0"])
    Exec.register("planner", prints(modest().pad_end(limit)), ["1"])
    result = run_command(command_line("--from 0 --to 1 --step 1 --max-plan-bytes {limit}"))
    expect verdicts(result)
      == ["0 - killed: it printed more than --max-plan-bytes", "1 2.000 chosen"]
    expect result.stdout == modest().pad_end(limit)
  })
}

test "a mistake in the setup is named before anything runs" {
  (good, bad, message) = each(
    ("night.json", "gone.json", "gone.json: no such file or folder"),
    ("night.json", "bad.json", "bad.json: "),
    ("31.96", "91", "--latitude"),
    ("31.96", "NaN", "--latitude"),
    ("-111.6", "181", "--longitude"),
    ("--from 0", "--from 2", "--from is above --to"),
    ("0.25", "0", "--step"),
    ("--jobs 3", "--refine -1", "--refine"),
    ("--jobs 3", "--refine 1.5", "--refine"),
    ("--jobs 3", "--refine 2 --up-to 0.999999", "--up-to is below --to"),
    ("--jobs 3", "--refine 0 --up-to 5", "--up-to needs a --refine"),
    ("--jobs 3", "--up-to 5", "--up-to needs a --refine"),
    ("10s", "0s", "--timeout"),
    ("--jobs 3", "--jobs 0", "--jobs"),
    ("--jobs 3", "--max-plan-bytes 0", "--max-plan-bytes"),
    (`{penalty}`, "1", `has to contain {penalty}`),
  )
  with_tool(tries_damage: true, () => {
    scenarios.write_file("bad.json", "\{}")
    result = run_command(usual.replace(good, bad))
    expect result.exit_code == 2 and result.stdout == "" and Exec.calls.is_empty()
    expect result.stderr.contains(message)
  })
}

test "a list that's passed on as \{targets} has to be an ordinary file" {
  (name, problem) = each(
    ("gone.json", "no such file or folder"),
    ("/dev/stdin", `has to be an ordinary file, to be passed as {targets}`),
  )
  with_tool(tries_damage: true, () => {
    result = run_command(usual.replace("night.json", name) + ` --list={targets}`)
    expect result == CommandResult { exit_code: 2, stderr: "moontrials: {name}: {problem}\n" }
    expect Exec.calls.is_empty()
  })
}

test "a missing scheduler is a mistake in the setup" {
  with_tool(tries_damage: true, () => {
    Exec.only_scripts = true
    message = "moontrials: can't start gone for penalty 0: no such file or folder\n"
    expect run_command(usual.replace("planner", "gone"))
      == CommandResult { exit_code: 2, stderr: message }
  })
}

test "if one run can't start, nothing is chosen from those that did" {
  with_tool(tries_damage: true, () => {
    Exec.register("planner", prints(modest(), after: 1s))
    Exec.register("planner", Script { runnable: false }, ["1"])
    message = "moontrials: can't start planner for penalty 1: it isn't a program\n"
    expect run_command(usual) == CommandResult { exit_code: 2, stderr: message }
  })
}

test "a run that exits with 0 but prints no plan is reported with its last words" {
  set_time_limit(120s)  // A rerun with damaged options can have thousands of penalties.
  with_tool(tries_damage: true, () => {
    Exec.register("planner", Script { steps: [:stdout("\{}"), :stderr("gave up\n")] })
    result = run_command(usual)
    expect result.exit_code == 1 and result.stdout == ""
    row = verdicts(result)[0]
    expect row.starts_with("0 - not a plan: ") and row.ends_with(" (it said: gave up)")
  })
}

test "a plan that can't be written isn't a success" {
  with_tool(tries_damage: true, () => {
    Exec.register("planner", prints(modest(), after: 1s))
    process = start_command(usual)
    process.close_output()
    expect process.wait_for_exit(1m) == 3
  })
}

// A fault may crash any run, so the report says which of the two good plans were made.
test "whatever fails, the best plan that was made is printed" {
  with_tool(tries_damage: true, () => {
    for (penalty, script) in mixed_runs() { Exec.register("planner", script, [penalty]) }
    result = simulate(() => run_command(usual))
    expect modest().starts_with(result.stdout) or runner_up().starts_with(result.stdout)
    if result.exit_code is 1 | 2 { expect result.stdout == "" }
    if result.exit_code != 0 { return }

    rows = result.stderr.lines()
    for row in rows[1..=3] {
      expect not row.contains("passed") and not row.contains("chosen")
    }

    expect result.stdout == if rows[4].contains("2.000") { modest() } else { runner_up() }
    if not rows[4].contains("2.000") {
      expect rows[4].contains("crashed") or rows[4].contains("killed")
    }
  })
}
