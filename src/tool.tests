// Starts the real main on a simulated machine, with scripted schedulers.
import exec { Script }
import server/scenarios { CommandResult, run_command }
import ./earth { Site }
import ./helpers { kitt_peak, target_list }
import ./main

with scenarios

// The machine has `list` as night.json, and any `standby` as afternoon.json. Every run of its
// scheduler, planner, crashes unless the scene registers another script.
//
// With `tries_damage`, a thorough run repeats the test with damaged files and options. That's off
// by default, since a damaged range can have millions of penalties.
pub fn with_tool(
  list: Str = target_list,
  standby: Str? = none,
  tries_damage: Bool = false,
  scene: fn(),
) {
  if not tries_damage { run_as_written() }

  files: List<(Str, [u8])> = [("night.json", list.bytes)]
  scenarios.run(main.main, autostart: false, files: files, () => {
    if standby is some(plan) { scenarios.write_file("afternoon.json", plan) }
    Exec.register("planner", Script { code: 1 })
    scene()
  })
}

pub fn command_line(options: Str, arguments: Str = `{penalty}`, site: Site = kitt_peak) -> Text {
  "--targets night.json --latitude {site.latitude} --longitude {site.longitude} {options}"
    + " planner {arguments}"
}

pub fn prints(plan: Str, after: Duration = 0s) -> Script {
  Script { steps: [:sleep(after), :stdout(plan)] }
}

// Runs the penalties from 0 up, each of which prints its plan.
pub fn run_plans(plans: [Text], options: Str = "", site: Site = kitt_peak) -> CommandResult {
  for penalty, plan in plans { Exec.register("planner", prints(plan), ["{penalty}"]) }
  run_command(command_line("--from 0 --to {plans.size - 1} --step 1 {options}", site: site))
}

// Returns the penalties that were run, in order, with spaces between them.
pub fn started() -> Text { Exec.calls.map(call => call[1]).join(" ") }

// Returns the rows of the report's first table, without its padding.
pub fn verdicts(result: CommandResult) -> List<Text> {
  table_text = result.stderr.cut_text("\n\n").0
  table_text.lines()[1..].map(row => row.words().list().join(" "))
}
