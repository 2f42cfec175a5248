// Reads the command line and the target list, runs the trials, and prints the chosen plan.
part main_specs

import cli
import io
import system
import unix
import ./choice { Choice, choose, needs_standby }
import ./earth { Latitude, Longitude, Site }
import ./night { Night, is_read_from }
import ./penalties { Penalty, Range, Step, penalty_text }
import ./report
import ./runs { Limits, Positive }
import ./scheduler
import ./search { Outcome, Search, ended_runs }
import ./standby { Standby }
import ./trials { Round, Winner }

type Timeout = Duration where it > 0s, "has to be over 0s"

// Runs SCHEDULER once for each moon penalty, rechecks the plans, and prints the best one.
// In its arguments, {penalty}, {targets}, {latitude} and {longitude} are filled in.
data Options {
  targets: cli.File,                    // the night's target list, in JSON
  latitude: Latitude,                   // of the site, north of the equator
  longitude: Longitude,                 // of the site, east of Greenwich
  from: Penalty,                        // the smallest penalty to try
  to: Penalty,                          // the largest
  step: Step,                           // the gap between penalties
  refine: Round = 0,                    // how many more rounds may home in on the best penalty
  up_to: Penalty?,                      // let those rounds go past --to, as far as this
  standby: cli.File?,                   // a plan to fall back on, if no run's is worth anything
  timeout: Timeout = 5m,                // kill a run that takes longer than this
  jobs: Positive?,                      // how many runs at once, if not one for each CPU
  max_plan_bytes: Positive = 16 << 20,  // kill a run that prints more than this
  scheduler: cli.Setting,
  arguments: cli.Rest,
}
  where from <= to, "--from is above --to",
    (up_to else to) >= to, "--up-to is below --to",
    up_to is none or refine > 0, "--up-to needs a --refine over 0"

Options is cli.Cli {
  latitude as "--latitude DEGREES",
  longitude as "--longitude DEGREES",
  from as "--from PENALTY",
  to as "--to PENALTY",
  step as "--step PENALTY",
  refine as "--refine ROUNDS",
  up_to as "--up-to PENALTY",
  standby as "--standby PATH",
  scheduler as "SCHEDULER",
  arguments as "ARGUMENT"
}

type Problem = bad_setup(Text) | no_plan | output_lost(what: Text, why: Text)

fn run_trials(options: Options) {
  // What's printed is the best plan of all the runs, or else the standby as a last resort. Wherever
  // it came from, it keeps tonight's limits.
  claim before io.write_stdout(printed) {
    is_best_of_the_runs(printed, options.site()) or is_last_resort(printed, options.site())
  }

  claim before io.write_stdout(printed) { passes_tonight(printed, options.site()) }

  // The standby isn't read until the search has ended with nothing of worth, so it can't sway it.
  // But the telescope isn't left idle, or with no plan, while the standby would do better.
  claim before Standby.read(_, _, night, site) {
    Search.run returned _ and no_run_is_worth_anything(night, site)
  }

  claim before io.write_stdout(printed) {
    options.standby is none or wastes_no_standby(printed, options.site())
  }

  claim if fails :no_plan and options.standby is not none {
    Standby.read called and Standby.read never returned :usable(_)
  }

  // Success means that the report and one plan were written in full. Once the search is over, only
  // a failed write can keep a plan that passes from being printed.
  claim io.write_stdout.calls.size <= 1
  claim if succeeds {
    io.write_stdout returned _ and Stderr.write called and Stderr.write never returned :failed(_)
  }

  claim if fails :no_plan { has_searched_in_vain(options.site()) }
  claim if fails :bad_setup(_) { Search.run never returned _ }
  claim if fails :output_lost(_, _) { io.write_stdout called }

  // Each step is given these options and the list that was read, and nothing goes around a step.
  claim before set_up(given) { identical(given, options) }
  claim before run_search(given, night) { identical(given, options) and is_as_read(night) }
  claim before consult_standby(given, night, _) { identical(given, options) and is_as_read(night) }
  claim run_search.calls.size <= 1
  claim never uses read_night except [set_up]
  claim never uses programs except [run_search]
  claim never uses Standby.read except [consult_standby]
  claim never uses files except [check_shareable, read_night, runs.start, Standby.read]
  claim never uses Stdout except [io.write_stdout]

  night = set_up(options)
  outcome = run_search(options, night)
  standby = consult_standby(options, night, outcome.comparison.winner)
  choice = choose(outcome.comparison.winner, standby)
  deliver(report.text(outcome, standby, choice, shows_rounds: options.refine > 0), choice)
}

// Checks what can be checked before anything runs, and returns the night's list.
fn set_up(options: Options) -> Night {
  claim before read_night(file) { identical(file, options.targets) }

  arguments = options.arguments.texts()
  if not scheduler.passes_penalty(arguments) {
    fail Problem.bad_setup(`one of the scheduler's arguments has to contain {penalty}`)
  }

  if scheduler.passes_targets(arguments) { check_shareable(options.targets) }

  read_night(options.targets)
}

fn read_night(file: cli.File) -> Night {
  claim if succeeds {
    any io.read(path, _) returned source {
      identical(path, file.path()) and is_read_from(result, source)
    }
  }

  source = io.read(file.path()) catch e { fail Problem.bad_setup(e.unquoted()) }
  Night.parse(source) catch e { fail Problem.bad_setup("{file.text()}: {e}") }
}

// In a scheduler these name its own streams, even if ours come from a file.
const own_streams: List<Text> = ["/dev/stdin", "/dev/fd/", "/proc/self/fd/"]

// Fails if the schedulers wouldn't find what we read there. A pipe can be read only once.
fn check_shareable(file: cli.File) {
  stat = io.stat(file.path()) catch e { fail Problem.bad_setup(e.unquoted()) }
  is_special = stat is some(found) and found.kind is not :file
  if is_special or own_streams.any(prefix => file.text().starts_with(prefix)) {
    fail Problem.bad_setup("{file.text()}: has to be an ordinary file, to be passed as \{targets}")
  }
}

fn run_search(options: Options, night: Night) -> Outcome {
  // There's one search, as it was asked for, and nothing else is run.
  claim Search.run.calls.size <= 1
  claim never uses programs except [Search.run]
  claim before Search.run(asked, _, judged_by, place, _) {
    asked == options.search() and identical(place, options.site()) and identical(judged_by, night)
  }

  // The limits are those on the command line.
  claim before Search.run(_, given, _, _, _) {
    given.timeout == options.timeout
      and given.max_plan_bytes == options.max_plan_bytes
      and match options.jobs {
        some(jobs) => given.jobs == jobs
        none => any Process.cpu_count() returned cpus { given.jobs == cpus }
      }
  }

  // Each run's command is filled in with its own penalty, and with the list and the site that its
  // plan will be judged by.
  claim before runs.start(penalty, command) {
    last scheduler.command(penalty: penalty) returned filled and identical(filled, command)
  }

  claim before scheduler.command(_, words, list, place, _) {
    words == options.arguments.texts()
      and identical(list, options.targets.path())
      and identical(place, options.site())
  }

  arguments = options.arguments.texts()
  site = site_of(options)
  range = Range { first: options.from, last: options.to, step: options.step }
  limits = Limits {
    jobs: options.jobs else Process.cpu_count(),
    timeout: options.timeout,
    max_plan_bytes: options.max_plan_bytes,
  }

  request = Search { range, rounds: options.refine, up_to: options.up_to }
  request.run(limits, night, site, penalty => {
    scheduler.command(options.scheduler.setting(), arguments, options.targets.path(), site, penalty)
  }) catch e {
    name = options.scheduler.text()
    fail Problem.bad_setup("can't start {name} for penalty {penalty_text(e.penalty)}: {e.reason}")
  }
}

// Returns none unless there's a standby, and it's needed.
fn consult_standby(options: Options, night: Night, winner: Winner?) -> Standby? {
  // It's the one that --standby names, and is judged as the runs are.
  claim before Standby.read(path, max_bytes, judged_by, place) {
    options.standby is some(file)
      and identical(path, file.path())
      and max_bytes == options.max_plan_bytes
      and identical(place, options.site())
      and identical(judged_by, night)
  }

  if not needs_standby(winner) { return none }
  file = try options.standby
  Standby.read(file.path(), options.max_plan_bytes, night, site_of(options))
}

fn site_of(options: Options) -> Site {
  Site { latitude: options.latitude, longitude: options.longitude }
}

// Prints the report, and then the chosen plan.
fn deliver(report_text: Str, choice: Choice?) {
  reported = Stderr.write(report_text)

  chosen = choice else fail Problem.no_plan
  io.write_stdout(chosen.plan.output) catch e { fail Problem.output_lost("plan", "{e}") }

  // Only the report shows that some runs were killed, so losing it isn't a success.
  if reported is :failed(cause) { fail Problem.output_lost("report", "{cause}") }
}

fn complain(exit_code: u8, message: Str) -> u8 {
  io.report(exit_code, "moontrials: {system.unquoted_line(message)}")
}

fn main() -> u8 {
  // A valid command line is carried out once, as it was read, and the exit code tells the outcome.
  claim cli.read<Options> failed _ or run_trials called
  claim before run_trials(given) {
    any cli.read<Options>(_, _, _, _, _) returned parsed { identical(given, parsed) }
  }

  claim run_trials.calls.size <= 1
  claim never uses Stdout except [cli.read, cli.report, run_trials]
  claim if run_trials called {
    (result == 0) == (run_trials returned _) and (result == 1) == (run_trials failed :no_plan)
  }

  options = cli.read<Options>("moontrials") catch e { return cli.report(e) }
  run_trials(options) catch problem {
    return match problem {
      :no_plan => complain(1, "no run made a plan that passes")
      :bad_setup(message) => complain(2, message)
      :output_lost(what, why) => complain(3, "the {what} wasn't all written: {why}")
    }
  }

  0
}
