import exec { FakeExec, FakeStreams, Script, Scripts }
import system { FakeDisk }
import unix { SystemError }
import ./penalties { Range }

with Exec, Scripts = FakeExec.new(), Net = FakeStreams.new(), FileInfo = FakeDisk.new()

// Runs the penalties from 0 up, each of which plays its script.
fn play(scripts: [Script], jobs: Positive = 9) -> List<Run> {
  for index, script in scripts { Exec.register("scheduler", script, ["{index}"]) }
  range = Range { first: 0, last: Penalty(scripts.size - 1), step: 1 }
  limits = Limits { jobs, timeout: 1m, max_plan_bytes: 10 }
  run_all(:range(range), limits, penalty => "scheduler {penalty.to_int(:down)}")
}

fn finished(output: Str) -> Ending { :finished(copy output.bytes) }

test "runs that print at the same time each keep their own output" {
  runs = play([
    Script { steps: [:stdout("a"), :sleep(2s), :stdout("b"), :sleep(2s), :stdout("c")] },
    Script { steps: [:sleep(1s), :stdout("x"), :stderr("hm"), :sleep(2s), :stdout("y")] },
  ])
  expect runs == [
    Run { penalty: 1, ending: finished("xy"), last_error: "hm" },
    Run { penalty: 0, ending: finished("abc") },
  ]
}

test "an overlong run is killed, even if it has printed a plan and ignores signals" {
  began = Clock.monotonic()
  runs = play([Script { steps: [:stdout("plan"), :sleep(1h)], ignores_signals: true }])
  expect runs == [Run { penalty: 0, ending: :failed(:timed_out) }]
  expect 1m <= Clock.monotonic() - began < 61s
}

test "an overlong run gets no warning" {
  _ = play([Script { steps: [:sleep(1h)] }])
  expect Exec.signals.first() == :kill
}

// A fake child can't leave a process behind, so test/run.sh tries that.
test "what a run leaves behind gets a second to end" {
  _ = play([Script {}])
  expect Exec.start_settings[0].group is :tree(grace) and grace == 1s
}

test "a crash keeps its last words, and not its output" {
  noise = "x".repeat(5000)
  runs = play([Script { steps: [:stdout("plan"), :stderr("{noise}\nno sky\n")], code: 3 }])
  expect runs == [Run { penalty: 0, ending: :failed(:exit_code(3)), last_error: "no sky" }]
}

test "last words may come in pieces" {
  runs = play([Script { steps: [:stderr("hm\nno "), :sleep(1s), :stderr("sky")], code: 3 }])
  expect runs[0].last_error == "no sky"
}

test "a run that prints too much is killed at once" {
  began = Clock.monotonic()
  runs = play([
    Script { steps: [:stdout("12345"), :sleep(1s), :stdout("67890")] },
    Script { steps: [:stdout("12345"), :sleep(2s), :stdout("678901"), :sleep(1h)] },
  ])
  expect runs.map(run => run.ending) == [finished("1234567890"), :failed(:too_much_output)]
  expect Clock.monotonic() - began < 3s
}

test "only so many run at once, and waiting for a turn doesn't count against the timeout" {
  (jobs, rounds) = each((1, 6), (2, 3), (5, 2), (6, 1))
  began = Clock.monotonic()
  runs = play(List.filled(6, Script { steps: [:sleep(50s)] }), jobs)
  expect runs.count(run => run.ending == finished("")) == 6
  expect (Clock.monotonic() - began) / 50s == rounds
}

test "no exit code costs the other runs their plans" {
  code = each(1..=255)
  healthy = Script { steps: [:sleep(1s), :stdout("plan")] }
  runs = play([healthy, Script { code }, healthy], jobs: 2).sorted_by(run => run.penalty)
  expect runs.map(run => run.ending)
    == [finished("plan"), :failed(:exit_code(code)), finished("plan")]
}

test "a scheduler that still can't start once the others have ended ends the search" {
  began = Clock.monotonic()
  expect play([Script { steps: [:sleep(1h)] }, Script { runnable: false }]) fails CannotStart {
    reason: "it isn't a program",
    ..,
  }

  expect Exec.calls.map(call => call[1]) == ["0", "1", "1"] and Clock.monotonic() - began >= 1m
}

// Runs penalties 0 and 1, and lets `spoil` decide what becomes of the second start.
fn run_two(spoil: fn()) -> List<Run> {
  Exec.register("scheduler", Script { steps: [:sleep(1s)] })
  limits = Limits { jobs: 2, timeout: 1m, max_plan_bytes: 10 }
  run_all(:listed([0, 1]), limits, _ => {
    if Exec.spawn.calls.size == 1 { spoil() }
    "scheduler"
  })
}

test "a run waits if the machine is out of processes or memory" {
  (failure, errno) = each((system.FsError.busy, 11), (system.FsError.other, 12))
  runs = run_two(() => {
    Exec.spawn.answer_next(:failed(failure))
    FileInfo.take_cause.answer_next(SystemError { number: errno })
  })

  expect runs.map(run => run.penalty) == [0, 1] and Exec.spawn.calls.size == 3
}

test "a start that was cut off isn't tried again, since it may have run" {
  expect run_two(() => {
    Exec.spawn.answer_next(each(:timed_out, :canceled, :malformed))
  }) fails CannotStart { may_have_run: true, .. }

  expect Exec.spawn.calls.size == 2
}

test "a run that can't start is tried again once another ends, and then has its whole timeout" {
  began = Clock.monotonic()
  Exec.register_once("scheduler", Script { runnable: false }, ["1"])
  runs = play(List.filled(3, Script { steps: [:stdout("hi"), :sleep(50s)] }))
  expect runs.size == 3 and runs.all(run => run.ending == finished("hi"))
  expect Exec.calls.map(call => call[1]) == ["0", "1", "1", "2"]
  expect 100s <= Clock.monotonic() - began < 101s
}

type Jobs = Int where 1 <= it <= 4

table Pace | time: Duration {
  quick    | 0s
  slow     | 59s
  stuck    | 61s
}

test "every penalty runs once" (paces: List<Pace>, jobs: Jobs) {
  if paces.is_empty() { return }
  runs = play(paces.map(pace => Script { steps: [:sleep(pace.time)] }), jobs)
  expect Exec.calls.size == paces.size and runs.size == paces.size
  for index, run in runs.sorted_by(run => run.penalty) {
    expect run.penalty == Penalty(index)
    expect run.ending == if paces[index] is :stuck { :failed(:timed_out) } else { finished("") }
  }
}

test "however few runs the machine has room for, each runs once, as soon as there's room" (
  paces: List<Pace>,
  jobs: Jobs,
  room: Jobs,
) {
  if paces.is_empty() { return }
  for index, pace in paces {
    Exec.register("scheduler", Script { steps: [:sleep(pace.time)] }, ["{index}"])
  }

  range = Range { first: 0, last: Penalty(paces.size - 1), step: 1 }
  limits = Limits { jobs, timeout: 1m, max_plan_bytes: 10 }
  began = Clock.monotonic()
  var ends = List<Duration>(), refusals = 0
  runs = run_all(:range(range), limits, penalty => {
    index = penalty.to_int(:down)
    now = Clock.monotonic() - began
    if ends.count(end => end > now) >= room {
      Exec.spawn.answer_next(:failed(:too_many))
      refusals += 1
    } else {
      // It has only waited if all the places were taken until just now.
      if now >= 1s { expect ends.count(end => end > now - 1s) >= min(jobs, room) }
      ends.push(now + min(paces[index].time, 1m))
    }

    "scheduler {index}"
  })

  expect Exec.calls.map(call => call[1]) == List.filled_by(paces.size, index => "{index}")
  expect runs.size == paces.size and refusals < paces.size
  for index, run in runs.sorted_by(run => run.penalty) {
    expect run.penalty == Penalty(index)
    expect run.ending == if paces[index] is :stuck { :failed(:timed_out) } else { finished("") }
  }
}

test "each listed penalty runs once, however the list is written" (listed: List<i8>, jobs: Jobs) {
  Exec.register("scheduler", Script {})
  penalties = listed.map(number => Penalty(Int(number)))
  limits = Limits { jobs, timeout: 1m, max_plan_bytes: 10 }
  runs = run_all(:listed(penalties), limits, penalty => "scheduler --at={penalty.to_int(:down)}")
  expect runs.map(run => run.penalty).sorted() == Set.of(penalties).keys().sorted()
  expect Exec.calls.size == runs.size
}

test "the first runs are watched while the rest are being started" {
  Exec.register("scheduler", Script {})
  Exec.register("scheduler", Script { steps: [:sleep(5s)] }, ["0"])
  limits = Limits { jobs: 10, timeout: 2s, max_plan_bytes: 10 }
  runs = run_all(:range(Range { first: 0, last: 9, step: 1 }), limits, penalty => {
    _ = tasks.sleep(1s)  // This stands for a slow start.
    "scheduler {penalty.to_int(:down)}"
  })

  expect runs.size == 10
  for run in runs {
    expect run.ending == if run.penalty == 0 { :failed(:timed_out) } else { finished("") }
  }
}
