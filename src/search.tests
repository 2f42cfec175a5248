// These tests run whole searches through the real main, with scripted schedulers.
import exec { Script }
import random
import server/scenarios { CommandResult, run_command, start_command }
import ./helpers { empty_plan, moonlit, plan_text }
import ./penalties { Penalty, penalty_text }
import ./tool { command_line, prints, started, verdicts, with_tool }

with scenarios

// Returns a plan that passes, and is worth this many priority-hours.
fn polaris(hours: Int) -> Text {
  if hours == 0 { return empty_plan }
  plan_text("Polaris", "02:00", "{(2 + hours).zero_pad(2)}:00")
}

// Each script is for some penalties, with spaces between them. Any other penalty would win.
fn prepare_search(options: Str, scripts: [(Str, Script)]) -> Text {
  Exec.register("planner", prints(polaris(10)))
  for (penalties, script) in scripts {
    for penalty in penalties.words() { Exec.register("planner", script, [penalty]) }
  }

  command_line(options)
}

fn run_search(options: Str, scripts: [(Str, Script)]) -> CommandResult {
  run_command(prepare_search(options, scripts))
}

test "rounds home in on the penalty where plans start to pass" {
  with_tool(() => {
    result = run_search("--from 0 --to 12 --step 3 --refine 3", [
      ("0 3 3.75", prints(moonlit())),
      ("4.125 4.5 4.875", prints(polaris(5))),
      ("5.25 6 7.5", prints(polaris(4))),
      ("9 12", prints(polaris(3))),
    ])
    expect result.exit_code == 0 and result.stdout == polaris(5)
    expect result.stderr == """
      penalty  round  priority-hours  result
            0      0               -  rejected: M45 from 2027-01-18T04:00:00Z is 2.592 deg from the moon at 06:00:00, and needs 20
            3      0               -  rejected: M45 from 2027-01-18T04:00:00Z is 2.592 deg from the moon at 06:00:00, and needs 20
         3.75      2               -  rejected: M45 from 2027-01-18T04:00:00Z is 2.592 deg from the moon at 06:00:00, and needs 20
        4.125      3           5.000  chosen
          4.5      1           5.000  passed
        4.875      3           5.000  passed
         5.25      2           4.000  passed
            6      0           4.000  passed
          7.5      1           4.000  passed
            9      0           3.000  passed
           12      0           3.000  passed
      Search ended after round 3: more rounds may help.

      The chosen plan, as recomputed:
      target   start                 end                   airmass         moon deg
      Polaris  2027-01-18T02:00:00Z  2027-01-18T07:00:00Z  1.857 to 1.875     64.64

      """
  })
}

test "a run that was killed or crashed is a neighbor, but never a leader" {
  with_tool(() => {
    result = run_search("--from 0 --to 4 --step 2 --refine 2 --timeout 2s --jobs 1", [
      ("0 0.5", prints(polaris(2))),
      ("1", prints(polaris(3))),
      ("1.5", Script { steps: [:stdout(polaris(9))], code: 3 }),
      ("2", Script { steps: [:stdout(polaris(9)), :sleep(8s)] }),
      ("4", prints(polaris(1))),
    ])
    expect result.exit_code == 0 and result.stdout == polaris(3)
    expect verdicts(result) == [
      "0 0 2.000 passed",
      "0.5 2 2.000 passed",
      "1 1 3.000 chosen",
      "1.5 2 - crashed: exit code 3",
      "2 0 - killed: it ran past --timeout",
      "4 0 1.000 passed",
      "Search ended after round 2: more rounds may help.",
    ]
  })
}

test "the search ends when halfway has been tried, even in its last round" {
  rounds = each(2, 1000, Int.max_value())
  with_tool(() => {
    result = run_search("--from -0.000003 --to 0 --step 0.000003 --refine {rounds}", [
      ("-0.000003 -0.000001", prints(moonlit())),
      ("-0.000002 0", prints(polaris(2))),
    ])
    expect result.exit_code == 0 and started() == "-0.000003 0 -0.000002 -0.000001"
    expect verdicts(result)[1] == "-0.000002 1 2.000 chosen"
    expect verdicts(result)[4..] == ["Search ended after round 2: nothing left to try."]
  })
}

test "with no leader there's nothing to narrow in on" {
  with_tool(() => {
    result = run_search("--from 0 --to 6 --step 3 --refine 5", [("0 3 6", prints(moonlit()))])
    expect result.exit_code == 1 and result.stdout == "" and started() == "0 3 6"
    expect verdicts(result)[3] == "Search ended after round 0: nothing left to try."
  })
}

test "with no leader the search widens, as far as --up-to" {
  with_tool(() => {
    result = run_search("--from 0 --to 5 --step 2 --refine 4 --up-to 15", [
      ("0 2 4 6 10", prints(moonlit())),
      ("12.5 15", prints(polaris(4))),
    ])
    expect result.exit_code == 0 and started() == "0 2 4 6 10 15 12.5"
    expect verdicts(result)[5..] == [
      "12.5 4 4.000 chosen",
      "15 3 4.000 passed",
      "Search ended after round 4: more rounds may help.",
    ]
    expect not result.stderr.contains("too short")
  })
}

test "while the largest penalty leads, a round both narrows and widens" {
  with_tool(() => {
    result = run_search("--from 0 --to 2 --step 2 --refine 2 --up-to 100", [
      ("0 1", prints(polaris(1))),
      ("2 3", prints(polaris(2))),
      ("4", prints(polaris(3))),
      ("8", prints(polaris(4))),
    ])
    expect result.exit_code == 0 and result.stdout == polaris(4) and started() == "0 2 1 4 3 8"
    expect result.stderr.ends_with("so the range may be too short.\n")
  })
}

test "--up-to may equal --to, and is then only tried if the steps missed it" {
  (to, tried, round) = each((4, "0 2 4", 0), (5, "0 2 4 5", 1))
  with_tool(() => {
    options = "--from 0 --to {to} --step 2 --refine 9 --up-to {to}"
    result = run_search(options, [(tried, prints(moonlit()))])
    expect result.exit_code == 1 and started() == tried
    expect verdicts(result).has("Search ended after round {round}: nothing left to try.")
  })
}

test "with no rounds, only the range is tried, and it may be called short" {
  option = each("", "--refine 0")
  with_tool(() => {
    result = run_search("--from 0 --to 6 --step 3 {option}", [
      ("0 3", prints(moonlit())),
      ("6", prints(polaris(4))),
    ])
    expect result.exit_code == 0 and result.stdout == polaris(4) and started() == "0 3 6"
    expect verdicts(result)[2..] == ["6 4.000 chosen"]
    expect result.stderr.ends_with("so the range may be too short.\n")
  })
}

test "a round waits for the slowest run before it, and then shares the --jobs" {
  (jobs, counts) = each((1, [1, 2, 2, 3, 4, 5]), (3, [3, 3, 5, 5, 5, 5]))
  with_tool(() => {
    process = start_command(prepare_search("--from 0 --to 4 --step 2 --refine 1 --jobs {jobs}", [
      ("0 1 3 4", prints(polaris(1), after: 10s)),
      ("2", prints(polaris(2), after: 20s)),
    ]))
    scenarios.wait(5s)
    for count in counts {
      expect Exec.calls.size == count
      scenarios.wait(10s)
    }

    expect process.exit_code() == 0 and started() == "0 2 4 1 3"
  })
}

test "a later round is held to --timeout and --max-plan-bytes" {
  with_tool(() => {
    result = run_search("--from 0 --to 4 --step 2 --refine 1 --timeout 2s --max-plan-bytes 200", [
      ("0 4", prints(moonlit())),
      ("2", prints(polaris(1))),
      ("1", prints(polaris(9), after: 2010ms)),
      ("3", prints(polaris(9).pad_end(201))),
    ])
    expect result.stdout == polaris(1)
    expect verdicts(result)[1..=3] == [
      "1 1 - killed: it ran past --timeout",
      "2 0 1.000 chosen",
      "3 1 - killed: it printed more than --max-plan-bytes",
    ]
  })
}

test "if a later round's run can't start, the leader isn't chosen" {
  with_tool(() => {
    result = run_search("--from 0 --to 4 --step 4 --refine 3", [("1", Script { runnable: false })])
    message = "moontrials: can't start planner for penalty 1: it isn't a program\n"
    expect result == CommandResult { exit_code: 2, stderr: message }
  })
}

// What a run may do, and the priority-hours that it's worth.
table Fate | hours: Int? {
  idle     | 0
  poor     | 1
  fair     | 2
  good     | 3
  rejected | none
  crashed  | none
  killed   | none
}

fn Fate.script(self, delay: Duration) -> Script {
  match self {
    :idle | :poor | :fair | :good => prints(polaris(@hours else panic("it passes")), after: delay)
    :rejected => prints(moonlit(), after: delay)
    :crashed => Script { steps: [:sleep(delay), :stdout(polaris(9))], code: 1 }
    :killed => Script { steps: [:stdout(polaris(9)), :sleep(1h)] }
  }
}

// A search of a few millionths on each side of 0, so that halfway is often rounded.
type Gap = Int where 0 <= it <= 12
type Few = Int where 1 <= it <= 6
data World { below: Gap, span: Gap, step: Few, rounds: Few, beyond: Gap?, fates: [Fate; 13] }

fn World.from(self) -> Int { -@below }
fn World.to(self) -> Int { @from() + @span }
fn World.up_to(self) -> Int? { @beyond.map(gap => @to() + 2 * gap) }
fn World.fate(self, penalty: Int) -> Fate { @fates[penalty.floor_mod(13)] }
fn millionths(count: Int) -> Text { penalty_text(Penalty.units(count)) }

data Modeled { round_of: Map<Int, Int>, leader: Int?, last_line: Text }

// The search as README.md describes it, a millionth at a time.
fn World.model(self, rounds: Int) -> Modeled {
  var round_of = Map<Int, Int>(), round = 0, reach: Int = @step, has_hit_limit = false
  for penalty in @from()..=@to() by @step { round_of[penalty] = 0 }
  loop {
    tried = round_of.keys().sorted()
    largest = tried[tried.size - 1]
    var leader: Int? = none, most = -1, next = List<Int>()
    for penalty in tried {
      if @fate(penalty).hours is some(hours) and hours > most {
        leader = penalty
        most = hours
      }
    }

    if leader is some(best) {
      for at in 1..tried.size {
        if best == tried[at - 1] or best == tried[at] {
          next.push((tried[at - 1] + tried[at]).floor_div(2))
        }
      }
    }

    if @up_to() is some(limit) and not has_hit_limit and (leader is none or leader == largest) {
      has_hit_limit = largest + reach > limit
      next.push(if has_hit_limit { limit } else { largest + reach })
      reach *= 2
    }

    next.retain(penalty => not round_of.has(penalty))
    if next.is_empty() or round == rounds {
      prospect = if next.is_empty() { "nothing left to try" } else { "more rounds may help" }
      return Modeled {
        round_of,
        leader,
        last_line: "Search ended after round {round}: {prospect}.",
      }
    }

    round += 1
    for penalty in next { round_of[penalty] = round }
  }
}

// Each run takes a time that's drawn from the seed.
fn World.register(self, seed: u64) {
  var rng = random.new(seed)
  for penalty in @from()..=(@up_to() else @to()) {
    script = @fate(penalty).script(Duration.from_seconds(rng.below(9)))
    Exec.register("planner", script, [millionths(penalty)])
  }
}

// What --standby may name. Those that pass are worth nothing, less than a poor run's plan, or more
// than a good one's.
type StandbyFile = not_given | missing | cut_short | moonlit | idle | meager | splendid

fn StandbyFile.contents(self) -> Text? {
  match self {
    :not_given | :missing => none
    :cut_short => some(polaris(8)[..40])
    :moonlit => moonlit()
    :idle => `{"made":"this afternoon","observations":[]}`
    :meager => plan_text("Polaris", "02:00", "02:30")
    :splendid => polaris(8)
  }
}

fn World.command(self, rounds: Int, jobs: Int, standby: StandbyFile = :not_given) -> Text {
  var options = "--from {millionths(@from())} --to {millionths(@to())} --step {millionths(@step)}"
  if standby is not :not_given { options.add(" --standby afternoon.json") }
  if rounds > 0 and @up_to() is some(limit) { options.add(" --up-to {millionths(limit)}") }
  command_line("{options} --refine {rounds} --jobs {jobs} --timeout 10s")
}

// The model's search knows nothing of the standby.
test "a search agrees with the model, whichever run ends first" (
  world: World,
  standby: StandbyFile,
  jobs: Few,
  seed: u64,
) {
  set_time_limit(120s)
  with_tool(standby: standby.contents(), () => {
    world.register(seed)
    result = run_command(world.command(world.rounds, jobs, standby))
    expected = world.model(world.rounds)
    tried = expected.round_of.keys().sorted()
    expect Exec.calls.map(call => call[1]).sorted() == tried.map(millionths).sorted()

    hours = if expected.leader is some(best) { world.fate(best).hours } else { none }
    is_standby_read = standby is not :not_given and (hours is none or hours == 0)
    is_standby_chosen =
      is_standby_read and (standby is :meager | :splendid or (standby is :idle and hours is none))
    chosen = if is_standby_chosen { none } else { expected.leader }

    rows = verdicts(result)
    for at, penalty in tried {
      expect rows[at].starts_with("{millionths(penalty)} {expected.round_of[penalty]} ")
      expect rows[at].ends_with(" chosen") == (chosen == penalty)
    }

    expect rows[tried.size] == expected.last_line
    expect result.stderr.ends_with("too short.\n") == (chosen == tried.last())
    expect result.stderr.ends_with("so the standby plan was chosen.\n") == is_standby_chosen
    expect result.stderr.contains("worth anything") == (is_standby_chosen and hours == 0)
    expect result.stderr.contains("standby")
      == (is_standby_chosen or (is_standby_read and standby is :missing | :cut_short | :moonlit))
    match hours {
      _ if is_standby_chosen => expect result.exit_code == 0 and standby.contents() == result.stdout
      none => expect result.exit_code == 1 and result.stdout == ""
      some(most) => expect result.exit_code == 0 and result.stdout == polaris(most)
    }
  })
}

test "more rounds never give a worse plan" (world: World, seed: u64) {
  set_time_limit(120s)
  with_tool(() => {
    world.register(seed)
    worst_first = ["", polaris(0), polaris(1), polaris(2), polaris(3)]
    ranks = List.filled_by(5, rounds => {
      result = run_command(world.command(rounds, jobs: 1 + rounds))
      worst_first.find(result.stdout) else panic("no run prints another plan")
    })

    expect ranks.is_sorted()
  })
}

// A fault may crash any run and so turn the search, but the report says which plans were made.
test "whatever fails, no penalty runs twice, and the best plan of any round is printed" {
  with_tool(() => {
    world = World {
      below: 0,
      span: 4,
      step: 4,
      rounds: 3,
      beyond: 6,
      fates: [
        :rejected,
        :poor,
        :killed,
        :fair,
        :poor,
        :good,
        :crashed,
        :fair,
        :fair,
        :poor,
        :poor,
        :good,
        :killed,
      ],
    }

    world.register(1)
    result = simulate(() => run_command(world.command(world.rounds, jobs: 2)))
    expect Set.of(Exec.calls.map(call => call[1])).size == Exec.calls.size
    if result.exit_code is 1 | 2 { expect result.stdout == "" }
    if result.exit_code != 0 { return }

    passing = verdicts(result).filter(row => row.ends_with(" passed") or row.ends_with(" chosen"))
    most =
      [1, 2, 3, 9].filter(hours => passing.any(row => row.contains(" {hours}.000 "))).max() else 0
    expect 1 <= most <= 3 and result.stdout == polaris(most)
    expect passing.first_where(row => row.contains(" {most}.000 ")) is some(row)
      and row.ends_with(" chosen")
  })
}
