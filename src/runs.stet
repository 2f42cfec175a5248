// Runs the scheduler once for each penalty, several at a time.
part run_invariants

import children { Children }
import exec { Exec }
import tasks
import unix { FileInfo }
import ./penalties { Batch, Penalty }

pub type Positive = Int where it > 0, "has to be over 0"

pub data Limits { jobs: Positive, timeout: Duration, max_plan_bytes: Positive }

// Only a run that finished keeps what it printed, so no other can be mistaken for a plan.
pub type Ending = finished(output: List<u8>) | failed(Failure)

pub type Failure =
  | timed_out
  | too_much_output
  | exit_code(Int)
  | signal(Int)
  | left_process  // It exited with 0, but what it left behind may have had more to print.
  | stopped

// `last_error` is the last line of the run's standard error.
pub data Run { penalty: Penalty, ending: Ending, last_error: Text = "" }

// One attempt to start a scheduler failed. That's the machine's failure or the astronomer's, and
// not a verdict on the penalty. `Pool.try_start` decides whether to try again. If not, the search
// ends, since to carry on without that run would be to choose from only some of the range.
pub data CannotStart { penalty: Penalty, reason: Text, may_have_run: Bool = false }

const kept_error_bytes = 1000

// How long a scheduler's helper processes get to follow it when it exits.
const helper_grace = 1s

// What a running scheduler has printed so far.
type Capture { output: List<u8> = [], errors: List<u8> = [], is_too_large: Bool = false }

// The schedulers of one batch. Each that's running has a capture, and the rest have `ended`.
type Pool {
  schedulers: Children<Penalty>,
  captures: Map<Penalty, Capture> = Map(),
  ended: List<Run> = [],
}

// Whether there's exactly one run for each penalty in the batch, and no other.
pub spec fn is_one_per_penalty(runs: [Run], batch: Batch) -> Bool {
  every penalty: Penalty {
    runs.count(run => run.penalty == penalty) == if batch.has(penalty) { 1 } else { 0 }
  }
}

// Returns a run for each penalty, in the order that they ended.
pub fn run_all(batch: Batch, limits: Limits, command_for: fn(Penalty) -> Command) -> List<Run> {
  claim if succeeds { is_one_per_penalty(result, batch) }
  claim if succeeds { result.all_distinct(run => run.penalty) }  // `reruns_agree` needs this.
  claim if succeeds {
    every run in result { is_faithful(run, limits) }
  }

  // A scheduler is watched under the penalty that it was started for.
  claim before Children<Penalty>.add(key: penalty) { last start(penalty, _) returned _ }

  // Each run is started with the timeout, in a way that lets all of its processes be killed.
  claim before exec.start(_, options) { options.group is :tree(_) }
  claim before Children<Penalty>.add(timeout: allowed) { allowed == limits.timeout }
  claim Children<Penalty>.set_time_limit never called

  // Until its time is up, a run is left alone unless it has printed too much.
  claim before Children<Penalty>.stop(key: penalty) {
    printed_by(penalty).size > limits.max_plan_bytes
  }

  claim Children<Penalty>.pause never called and Children<Penalty>.stop_all never called
  claim never uses Exec.signal except [exec.start, Children.add, Children.wait, Children.stop]

  // However a run ends, the others go on.
  claim if fails {
    exec.start returned :not_runnable or exec.start returned :failed(_)
  }

  // A start that's refused only ends the search if no run is going. One that timed out, was
  // canceled or broke may have run, so it can't be tried again.
  claim if fails {
    running() == 0
      or (last exec.start returned :failed(:busy | :canceled | :other)
        and last FileInfo.take_cause returned none)
  }

  // A penalty is only tried again if its scheduler is known not to have run.
  claim before start(penalty, _) {
    start(penalty) never returned _ and start never failed CannotStart { may_have_run: true, .. }
  }

  // A run is only started while there's room for it.
  claim before exec.start(_, _) { running() < limits.jobs }

  var pool = Pool { schedulers: Children.new(max_queued_bytes: 0) }, next: Penalty? = batch.first()
  while next is not none or not pool.captures.is_empty() {
    invariant pool.is_consistent(limits)
    invariant pool.is_accounted_for(next, batch)
    invariant pool.is_recorded(next, batch, limits)

    if next is some(penalty)
        and pool.captures.size < limits.jobs
        and pool.try_start(penalty, command_for(penalty), limits) {
      next = batch.after(penalty)
      pool.catch_up(limits)
    } else {
      // Whether the --jobs are all in use or a start was refused, only an exit can make room.
      pool.wait_for_an_exit(limits)
    }
  }

  pool.ended
}

// Returns false if the start was refused, and is worth trying again once another run has ended.
fn Pool.try_start(edit self, penalty: Penalty, command: Command, limits: Limits) -> Bool {
  started = start(penalty, command) catch e {
    if @captures.is_empty() or e.may_have_run { fail e }
    return false
  }

  if not @schedulers.add(penalty, started, timeout: limits.timeout) { panic("penalties differ") }
  @captures[penalty] = Capture {}
  true
}

// Only a wait reads output and enforces timeouts, and starting many runs can take seconds. So this
// comes after each start, and only takes what's ready.
fn Pool.catch_up(edit self, limits: Limits) {
  tasks.limit_waits(0s, () => @schedulers.wait())
  @record_events(limits)
}

// Keeps reading from all the runs until one of them has ended.
fn Pool.wait_for_an_exit(edit self, limits: Limits) {
  claim @follows_from(old self, limits)
  claim before Children<Penalty>.stop(key: penalty) { (old self).may_stop(penalty, limits) }

  ended_before = @ended.size
  while @ended.size == ended_before {
    invariant @follows_from(old self, limits)

    @schedulers.wait()
    @record_events(limits)
  }
}

// Takes in all that the last wait found.
fn Pool.record_events(edit self, limits: Limits) {
  claim @follows_from(old self, limits)
  claim before Children<Penalty>.stop(key: penalty) { (old self).may_stop(penalty, limits) }

  while @schedulers.next() is some(event) {
    invariant @follows_from(old self, limits)

    match event {
      :output(penalty, bytes) => {
        @captures[penalty].add_output(bytes, limits.max_plan_bytes)
        if @captures[penalty].is_too_large { @schedulers.stop(penalty) }
      }
      :error(penalty, bytes) => @captures[penalty].add_errors(bytes)
      :exited(penalty, exit) => {
        capture = @captures.swap_remove(penalty) else panic("a run exits once")
        @ended.push(Run { penalty, last_error: capture.last_error(), ending: capture.ending(exit) })
      }
      :writable(_) => {}
    }
  }
}

// Whether the run counts as finished just if its own scheduler exited with 0 by itself and printed
// no more than the limit, and then has all that was printed.
spec fn is_faithful(run: Run, limits: Limits) -> Bool {
  any Children<Penalty>.next(_) returned some(:exited(penalty, exit)) {
    penalty == run.penalty and match run.ending {
      :finished(output) =>
        is_clean(exit) and output == printed_by(penalty) and output.size <= limits.max_plan_bytes
      :failed(_) => not is_clean(exit) or printed_by(penalty).size > limits.max_plan_bytes
    }
  }
}

spec fn is_clean(exit: exec.RunResult) -> Bool { exit.status is :exited(0) and exit.complete }

// All the standard output that has been read from the scheduler with this penalty.
spec fn printed_by(penalty: Penalty) -> [u8] {
  Children<Penalty>.next.calls.flat_map(call => {
    if call.result is some(some(:output(from, bytes))) and from == penalty { bytes } else { [] }
  })
}

// How many schedulers have been started, and haven't been seen to exit.
spec fn running() -> Int {
  exec.start.calls.count(call => call.result is some(:started(_)))
    - Children<Penalty>.next.calls.count(call => call.result is some(some(:exited(_, _))))
}

fn start(penalty: Penalty, command: Command) -> exec.StartResult {
  claim before exec.start(given, _) { identical(given, command) }

  // A scheduler may be a script, and in a tree all that it starts is killed with it.
  options = exec.Start { output: :pipe, error: :pipe, group: :tree(helper_grace) }

  // Otherwise `take_cause` could find the cause of an earlier failure, and a start that was cut off
  // would look like one that was refused, and be tried again.
  FileInfo.forget_causes()
  match exec.start(command, options) {
    :started(child) => :started(child)
    :not_runnable => fail CannotStart { penalty, reason: "it isn't a program" }
    :failed(cause) => {
      // Unless the system itself refused, as when it's out of processes, these are starts that were
      // cut off. The child is killed, but may have run until then.
      may_have_run = cause is :busy | :canceled | :other and FileInfo.take_cause(cause) is none
      fail CannotStart { penalty, reason: "{cause}", may_have_run }
    }
  }
}

fn Capture.add_output(edit self, bytes: [u8], max_bytes: Int) {
  if bytes.size > max_bytes - @output.size { @is_too_large = true }
  if not @is_too_large { @output.extend(bytes) }
}

fn Capture.add_errors(edit self, bytes: [u8]) {
  @errors = copy concat([@errors, bytes]).last_items(kept_error_bytes)
}

fn Capture.last_error(self) -> Text {
  text = @errors.utf8_lossy()
  text.trim().lines().last() else ""
}

fn Capture.ending(take self, exit: exec.RunResult) -> Ending {
  // A run has finished just if it exited with 0 by itself, and we have all that it printed.
  claim (result is :finished(_))
    == (exit.status is :exited(0) and exit.complete and not old @is_too_large)

  if @is_too_large { return :failed(:too_much_output) }
  match exit.status {
    :exited(0) if exit.complete => :finished(@output)
    :exited(0) => :failed(:left_process)
    :exited(code) => :failed(:exit_code(code))
    :killed(signal) => :failed(:signal(signal))
    :timed_out => :failed(:timed_out)
    :too_large => :failed(:too_much_output)
    :needs_terminal | :canceled | :not_runnable | :failed(_) => :failed(:stopped)
  }
}
