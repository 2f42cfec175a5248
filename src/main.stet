// Reads the command line and the target list, runs the trials, and prints the chosen plan.
import cli
import io
import system
import unix
import ./choice { choose, needs_standby }
import ./earth { Latitude, Longitude, Site }
import ./night { Night, is_read_from }
import ./penalties { Penalty, Range, Step, penalty_text }
import ./report
import ./runs { Limits, Positive }
import ./scheduler
import ./search { Search, ended_runs }
import ./standby { Standby }
import ./trials { Round }

type Timeout = Duration where it > 0s, "has to be over 0s"

// Runs SCHEDULER once for each moon penalty, rechecks the plans, and prints the best one.
// In its arguments, {penalty}, {targets}, {latitude} and {longitude} are filled in.
data Options {
  targets: cli.File,                    // the night's target list, in JSON
  latitude: Latitude,                   // of the site, north of the equator
  longitude: Longitude,                 // of the site, east of Greenwich
  from: Penalty,                        // the smallest penalty to try
  to: Penalty,                          // the largest
  step: Step,                           // the gap between penalties
  refine: Round = 0,                    // how many more rounds may home in on the best penalty
  up_to: Penalty?,                      // let those rounds go past --to, as far as this
  standby: cli.File?,                   // a plan to fall back on, if no run's is worth anything
  timeout: Timeout = 5m,                // kill a run that takes longer than this
  jobs: Positive?,                      // how many runs at once, if not one for each CPU
  max_plan_bytes: Positive = 16 << 20,  // kill a run that prints more than this
  scheduler: cli.Setting,
  arguments: cli.Rest,
}
  where from <= to, "--from is above --to",
    (up_to else to) >= to, "--up-to is below --to",
    up_to is none or refine > 0, "--up-to needs a --refine over 0"

Options is cli.Cli {
  latitude as "--latitude DEGREES",
  longitude as "--longitude DEGREES",
  from as "--from PENALTY",
  to as "--to PENALTY",
  step as "--step PENALTY",
  refine as "--refine ROUNDS",
  up_to as "--up-to PENALTY",
  standby as "--standby PATH",
  scheduler as "SCHEDULER",
  arguments as "ARGUMENT"
}

type Problem = bad_setup(Text) | no_plan | output_lost(what: Text, why: Text)

fn read_night(file: cli.File) -> Night {
  claim if succeeds {
    any io.read(path, _) returned source {
      identical(path, file.path()) and is_read_from(result, source)
    }
  }

  source = io.read(file.path()) catch e { fail Problem.bad_setup(e.unquoted()) }
  Night.parse(source) catch e { fail Problem.bad_setup("{file.text()}: {e}") }
}

// In a scheduler these name its own streams, even if ours come from a file.
const own_streams: List<Text> = ["/dev/stdin", "/dev/fd/", "/proc/self/fd/"]

// Fails if the schedulers wouldn't find what we read there. A pipe can be read only once.
fn check_shareable(file: cli.File) {
  stat = io.stat(file.path()) catch e { fail Problem.bad_setup(e.unquoted()) }
  is_special = stat is some(found) and found.kind is not :file
  if is_special or own_streams.any(prefix => file.text().starts_with(prefix)) {
    fail Problem.bad_setup("{file.text()}: has to be an ordinary file, to be passed as \{targets}")
  }
}

// What the astronomer asked for. The code builds these itself, so that the claims can check it.
spec fn Options.search(self) -> Search {
  Search { range: Range { first: @from, last: @to, step: @step }, rounds: @refine, up_to: @up_to }
}

spec fn Options.site(self) -> Site { Site { latitude: @latitude, longitude: @longitude } }

spec fn no_run_passes(night: Night, site: Site) -> Bool {
  every run in ended_runs() { trials.merit(run, night, site) is none }
}

spec fn is_worth_anything(output: [u8], night: Night, site: Site) -> Bool {
  trials.plan_merit(output, night, site) is some(score) and score > 0
}

spec fn no_run_is_worth_anything(night: Night, site: Site) -> Bool {
  every run in ended_runs() {
    if trials.merit(run, night, site) is some(score) { score <= 0 }
  }
}

fn run_trials(options: Options) {
  // What's printed is the best plan of all the runs of a whole search, by this target list and at
  // this site. It can only be the standby if none of them passes, or if it's worth something and
  // none of them is.
  claim never uses Stdout except [io.write_stdout]
  claim before io.write_stdout(printed) {
    any read_night(_) returned listed {
      any Search.run(_, _, _, _, _) returned found {
        (found.comparison.winner is some(best)
            and printed == best.passed.output
            and trials.is_best(best, ended_runs(), listed, options.site()))
          or (no_run_is_worth_anything(listed, options.site())
            and (no_run_passes(listed, options.site())
              or is_worth_anything(printed, listed, options.site()))
            and any Standby.read(_, _, _, _) returned :usable(standby) {
              printed == standby.output
            })
      }
    }
  }

  // Wherever a plan came from, the telescope never gets one that breaks tonight's limits.
  claim before io.write_stdout(printed) {
    any read_night(_) returned listed {
      trials.plan_merit(printed, listed, options.site()) is not none
    }
  }

  // Nor does it get one that's worth nothing, while there's a standby that's worth something.
  claim before io.write_stdout(printed) {
    any read_night(_) returned listed {
      options.standby is none
        or is_worth_anything(printed, listed, options.site())
        or (Standby.read called
          and every Standby.read(_, _, _, _) returned standby {
            if standby is :usable(plan) {
              not is_worth_anything(plan.output, listed, options.site())
            }
          })
    }
  }

  // The standby is the one that --standby names, and is judged as the runs are.
  claim before Standby.read(path, max_bytes, judged_by, place) {
    options.standby is some(file)
      and identical(path, file.path())
      and max_bytes == options.max_plan_bytes
      and identical(place, options.site())
      and last read_night returned listed
      and identical(judged_by, listed)
  }

  // It isn't even read until the search has ended with nothing of worth, so it can't sway it.
  claim never uses files except [check_shareable, read_night, runs.start, Standby.read]
  claim before Standby.read(_, _, judged_by, place) {
    Search.run returned _ and no_run_is_worth_anything(judged_by, place)
  }

  // The search is the one that was asked for, and its leaders are judged as the printed plan is.
  claim before Search.run(asked, _, judged_by, place, _) {
    asked == options.search()
      and identical(place, options.site())
      and last read_night returned listed
      and identical(judged_by, listed)
  }

  // Success means that the report and one plan were written in full.
  claim io.write_stdout.calls.size <= 1
  claim if succeeds {
    io.write_stdout returned _ and Stderr.write called and Stderr.write never returned :failed(_)
  }

  // It only says that no plan passes once the search is over.
  claim if fails :no_plan {
    any read_night(_) returned listed {
      Search.run returned _ and no_run_passes(listed, options.site())
    }
  }

  // Nor does it give up while there's a standby that can be used.
  claim if fails :no_plan and options.standby is not none {
    Standby.read called and Standby.read never returned :usable(_)
  }

  // Once the search is over, only a failed write can keep a plan that passes from being printed.
  claim if fails :bad_setup(_) { Search.run never returned _ }
  claim if fails :output_lost(_, _) { io.write_stdout called }

  // The target list is the one that --targets names.
  claim before read_night(file) { identical(file, options.targets) }

  // The limits are those on the command line.
  claim before Search.run(_, given, _, _, _) {
    given.timeout == options.timeout
      and given.max_plan_bytes == options.max_plan_bytes
      and match options.jobs {
        some(jobs) => given.jobs == jobs
        none => any Process.cpu_count() returned cpus { given.jobs == cpus }
      }
  }

  // Each run's command is filled in with its own penalty, and with the list and the site that its
  // plan will be judged by. Nothing else is run.
  claim before runs.start(penalty, command) {
    last scheduler.command(penalty: penalty) returned filled and identical(filled, command)
  }

  claim before scheduler.command(_, words, list, place, _) {
    words == options.arguments.texts()
      and identical(list, options.targets.path())
      and identical(place, options.site())
  }

  claim never uses programs except [runs.run_all]
  claim never uses programs except [Search.run]
  claim Search.run.calls.size <= 1

  arguments = options.arguments.texts()
  if not scheduler.passes_penalty(arguments) {
    fail Problem.bad_setup(`one of the scheduler's arguments has to contain {penalty}`)
  }

  if scheduler.passes_targets(arguments) { check_shareable(options.targets) }

  night = read_night(options.targets)
  site = Site { latitude: options.latitude, longitude: options.longitude }
  range = Range { first: options.from, last: options.to, step: options.step }
  limits = Limits {
    jobs: options.jobs else Process.cpu_count(),
    timeout: options.timeout,
    max_plan_bytes: options.max_plan_bytes,
  }

  request = Search { range, rounds: options.refine, up_to: options.up_to }
  outcome = request.run(limits, night, site, penalty => {
    scheduler.command(options.scheduler.setting(), arguments, options.targets.path(), site, penalty)
  }) catch e {
    name = options.scheduler.text()
    fail Problem.bad_setup("can't start {name} for penalty {penalty_text(e.penalty)}: {e.reason}")
  }

  winner = outcome.comparison.winner
  var standby: Standby? = none
  if needs_standby(winner) and options.standby is some(file) {
    standby = Standby.read(file.path(), options.max_plan_bytes, night, site)
  }

  choice = choose(winner, standby)
  reported = Stderr.write(report.text(outcome, standby, choice, shows_rounds: options.refine > 0))

  chosen = choice else fail Problem.no_plan
  io.write_stdout(chosen.plan.output) catch e { fail Problem.output_lost("plan", "{e}") }

  // Only the report shows that some runs were killed, so losing it isn't a success.
  if reported is :failed(cause) { fail Problem.output_lost("report", "{cause}") }
}

fn complain(exit_code: u8, message: Str) -> u8 {
  io.report(exit_code, "moontrials: {system.unquoted_line(message)}")
}

fn main() -> u8 {
  // A valid command line is carried out once, as it was read, and the exit code tells the outcome.
  claim cli.read<Options> failed _ or run_trials called
  claim before run_trials(given) {
    any cli.read<Options>(_, _, _, _, _) returned parsed { identical(given, parsed) }
  }

  claim run_trials.calls.size <= 1
  claim never uses Stdout except [cli.read, cli.report, run_trials]
  claim if run_trials called {
    (result == 0) == (run_trials returned _) and (result == 1) == (run_trials failed :no_plan)
  }

  options = cli.read<Options>("moontrials") catch e { return cli.report(e) }
  run_trials(options) catch problem {
    return match problem {
      :no_plan => complain(1, "no run made a plan that passes")
      :bad_setup(message) => complain(2, message)
      :output_lost(what, why) => complain(3, "the {what} wasn't all written: {why}")
    }
  }

  0
}
