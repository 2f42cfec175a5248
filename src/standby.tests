// These tests run the real main with a standby, and scripted schedulers.
import exec { Script }
import server/scenarios { CommandResult, run_command, start_command }
import ./helpers { empty_plan, modest, moonlit, observe, plan_of, plan_text, target_list }
import ./tool { command_line, prints, started, verdicts, with_tool }

with scenarios

const chosen_line = "No run made a plan that passes, so the standby plan was chosen.\n"

// It's worth 12 priority-hours, and isn't laid out as the tool would write it.
const afternoon = """
  \{ "made": "this afternoon",
    "observations": [
      \{"target": "M81", "start": "2027-01-17T23:00:00-07:00", "end": "2027-01-18T05:00:00-07:00"}
    ]
  }

  """

const range = "--from 0 --to 6 --step 3"
const usual: Text = "{range} --standby afternoon.json"

test "if every run crashes, the standby is printed byte for byte" {
  with_tool(standby: afternoon, () => {
    result = run_command(command_line(usual))
    expect result.exit_code == 0 and result.stdout == afternoon
    expect result.stderr == """
      penalty  priority-hours  result
            0               -  crashed: exit code 1
            3               -  crashed: exit code 1
            6               -  crashed: exit code 1

      The chosen plan, as recomputed:
      target  start                 end                   airmass         moon deg
      M81     2027-01-18T06:00:00Z  2027-01-18T12:00:00Z  1.482 to 1.354     67.32
      No run made a plan that passes, so the standby plan was chosen.

      """
  })
}

test "the standby waits for the whole search, however its runs fail" {
  with_tool(standby: afternoon, () => {
    for penalty in ["0", "3"] { Exec.register("planner", prints(moonlit()), [penalty]) }
    Exec.register("planner", Script { steps: [:stdout(modest())], code: 7 }, ["6"])
    Exec.register("planner", Script { steps: [:stdout(modest()), :sleep(30s)] }, ["9"])
    Exec.register("planner", prints("sorry"), ["12"])
    result = run_command(command_line("{usual} --timeout 2s --refine 5 --up-to 12"))
    expect result.exit_code == 0 and result.stdout == afternoon and started() == "0 3 6 9 12"
    expect verdicts(result)[6..] == [] and result.stderr.ends_with(chosen_line)
    expect verdicts(result)[5] == "Search ended after round 2: nothing left to try."
  })
}

test "a run's plan that's worth anything comes first, and the standby isn't mentioned" {
  contents: Str? = each(some(afternoon), some("sorry"), none)
  made = each(modest(), modest().replace("06:00:00.000Z", "04:00:00.000001Z"))
  with_tool(standby: contents, () => {
    Exec.register("planner", prints(made), ["3"])
    result = run_command(command_line(usual))
    expect result.exit_code == 0 and result.stdout == made
    expect result == run_command(command_line(range))
  })
}

test "the standby beats a plan that's empty, or only observes targets of priority 0" {
  made = each(empty_plan, modest())
  list = target_list.replace(`"priority": 1,`, `"priority": 0,`)
  with_tool(list, standby: afternoon, () => {
    Exec.register("planner", prints(made), ["6"])
    result = run_command(command_line(usual))
    expect result.exit_code == 0 and result.stdout == afternoon
    expect result.stderr == """
      penalty  priority-hours  result
            0               -  crashed: exit code 1
            3               -  crashed: exit code 1
            6           0.000  passed

      The chosen plan, as recomputed:
      target  start                 end                   airmass         moon deg
      M81     2027-01-18T06:00:00Z  2027-01-18T12:00:00Z  1.482 to 1.354     67.32
      No run made a plan that's worth anything, so the standby plan was chosen.

      """
  })
}

test "an empty plan is chosen if the standby can't be used, and the report says why" {
  with_tool(standby: moonlit(), () => {
    Exec.register("planner", prints(empty_plan), ["6"])
    result = run_command(command_line(usual))
    expect result.exit_code == 0 and result.stdout == empty_plan
    expect result.stderr == """
      penalty  priority-hours  result
            0               -  crashed: exit code 1
            3               -  crashed: exit code 1
            6           0.000  chosen

      The standby plan can't be used: M45 from 2027-01-18T04:00:00Z is 2.592 deg from the moon at 06:00:00, and needs 20

      The chosen plan observes nothing.
      The chosen penalty is the largest tried, so the range may be too short.

      """
  })
}

test "an empty plan is chosen if the standby is worth nothing too" {
  with_tool(standby: `{"made":"this afternoon","observations":[]}`, () => {
    Exec.register("planner", prints(empty_plan))
    result = run_command(command_line(usual))
    expect result.exit_code == 0 and result.stdout == empty_plan
    expect result == run_command(command_line(range))
  })
}

test "an empty plan still leads a round, which may find one that beats the standby" {
  with_tool(standby: afternoon, () => {
    Exec.register("planner", prints(empty_plan), ["6"])
    Exec.register("planner", prints(modest()), ["4.5"])
    result = run_command(command_line("{usual} --refine 1"))
    expect result.exit_code == 0 and result.stdout == modest() and started() == "0 3 6 4.5"
  })
}

test "the standby isn't a leader, so the search widens until a run passes" {
  with_tool(standby: afternoon, () => {
    Exec.register("planner", prints(modest()), ["15"])
    result = run_command(command_line("{usual} --refine 2 --up-to 24"))
    expect result.exit_code == 0 and result.stdout == modest() and started() == "0 3 6 9 15"
    expect result.stderr.ends_with("so the range may be too short.\n")
  })
}

test "a standby that's missing, isn't a plan or fails the recheck can't be used" {
  twice = plan_of([observe("M42", "04:00", "06:00"), observe("M81", "05:00", "07:00")])
  (contents, reason): (Text?, Str) = each(
    (none, "afternoon.json: no such file or folder"),
    (some(""), "it isn't a plan: "),
    (some(afternoon[..80]), "it isn't a plan: "),
    (some(target_list), "it isn't a plan: "),
    (
      some(moonlit()),
      "M45 from 2027-01-18T04:00:00Z is 2.592 deg from the moon at 06:00:00, and needs 20",
    ),
    (some(plan_text("M42", "05:00", "09:00")), "M42 from 2027-01-18T05:00:00Z has airmass "),
    (
      some(modest().replace("-18T", "-17T")),
      "M42 from 2027-01-17T04:00:00Z isn't within the night",
    ),
    (
      some(plan_text("M1", "04:00", "06:00")),
      "M1 from 2027-01-18T04:00:00Z isn't in the target list",
    ),
    (some(twice), "M81 from 2027-01-18T05:00:00Z overlaps an observation of M42"),
  )
  with_tool(standby: contents, () => {
    result = run_command(command_line(usual))
    expect result.exit_code == 1 and result.stdout == "" and verdicts(result).size == 3
    lines = result.stderr.lines()
    expect lines[5].starts_with("The standby plan can't be used: {reason}")
    expect lines[6..] == ["moontrials: no run made a plan that passes"]
  })
}

test "a standby is held to --max-plan-bytes" {
  with_tool(standby: afternoon, () => {
    expect run_command(command_line("{usual} --max-plan-bytes {afternoon.size}")).stdout
      == afternoon
    result = run_command(command_line("{usual} --max-plan-bytes {afternoon.size - 1}"))
    expect result.exit_code == 1 and result.stdout == ""
    expect result.stderr.contains("\nThe standby plan can't be used: it's over --max-plan-bytes\n")
  })
}

test "a standby that observes nothing is pointed out" {
  with_tool(standby: empty_plan, () => {
    result = run_command(command_line(usual))
    expect result.exit_code == 0 and result.stdout == empty_plan
    expect result.stderr.ends_with("\nThe chosen plan observes nothing.\n{chosen_line}")
  })
}

test "a standby can't add a line or a color to the report" {
  with_tool(standby: plan_text("x\n{chosen_line}\u{1b}[8m", "04:00", "06:00"), () => {
    result = run_command(command_line(usual))
    expect result.stderr.lines().size == 7 and not result.stderr.contains("\u{1b}")
  })
}

test "a scheduler that can't start isn't made up for by the standby, in any round" {
  penalty = each("0", "9")
  with_tool(standby: afternoon, () => {
    Exec.register("planner", Script { runnable: false }, [penalty])
    message = "moontrials: can't start planner for penalty {penalty}: it isn't a program\n"
    expect run_command(command_line("{usual} --refine 1 --up-to 9"))
      == CommandResult { exit_code: 2, stderr: message }
  })
}

test "a standby that can't be written isn't a success" {
  with_tool(standby: afternoon, () => {
    Exec.register("planner", Script { steps: [:sleep(1s)], code: 1 })
    process = start_command(command_line(usual))
    process.close_output()
    expect process.wait_for_exit(1m) == 3
  })
}

// A fault may crash the one good run, so the report says whether its plan was made.
test "whatever fails, the standby is printed only if it passes and no run's plan did" {
  contents = each(afternoon, moonlit())
  last_run = each(prints(modest(), after: 1s), Script { code: 1 })
  with_tool(standby: contents, () => {
    Exec.register("planner", last_run, ["9"])
    result = simulate(() => run_command(command_line("{usual} --refine 1 --up-to 9")))
    expect modest().starts_with(result.stdout) or afternoon.starts_with(result.stdout)
    if result.exit_code is 1 | 2 { expect result.stdout == "" }
    if result.exit_code != 0 { return }

    expect started() == "0 3 6 9"
    was_made = verdicts(result)[3].contains("2.000")
    expect result.stdout == if was_made { modest() } else { afternoon }
    expect result.stderr.ends_with(chosen_line) == not was_made
  })
}
