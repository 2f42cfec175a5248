#!/bin/sh
# Runs the built program, $PROGRAM, on real processes that misbehave. It starts in an empty folder.
set -eu

fail() { echo "$1"; cat report; exit 1; }

cat > night.json <<'END'
{"start": "2027-01-18T02:00:00Z", "end": "2027-01-18T13:00:00Z", "targets": [
  {"name": "M81", "ra_deg": 148.89, "dec_deg": 69.07, "priority": 2,
   "airmass_limit": 2, "min_moon_deg": 20}
]}
END

# `./planner PENALTY ROLE...` plays the first role for penalty 1, the second for 2, and so on.
# Between those penalties it prints nothing. Most that misbehave first print the best plan of all.
cat > planner <<'END'
#!/bin/sh
case $1 in *.*) exit ;; esac
shift "$1"
role=$1

plan() {
  printf '{"observations": [{"target": "M81", "role": "%s",\n' "$role"
  printf '  "start": "2027-01-18T06:00:00Z", "end": "2027-01-18T%s:00Z"}]}\n' "$1"
}
best() { plan 12:00; }
good() { plan 08:00; }
poor() { plan 07:00; }
pad() { { echo "$1"; yes ''; } | head -c "$2"; }
note_child() { echo $! > "pid.$role"; }

case $role in
  good | as_good) good ;;
  good_but_slow) sleep 1; good ;;
  has_brief_helper) poor; sleep 0.1 & ;;
  logs_a_lot) yes progress | head -c 20000000 >&2; good ;;
  fills_16_mib) pad "$(good)" $((16 * 1024 * 1024)) ;;
  over_16_mib) pad "$(best)" $((16 * 1024 * 1024 + 1)) ;;
  kills_itself) best; kill -KILL $$ ;;
  exits_with_7) best; echo 'out of luck' >&2; exit 7 ;;
  floods_output) best; yes '' ;;
  floods_errors) best; yes >&2 ;;
  leaves_quiet_child) best; sleep 60 > /dev/null 2>&1 & note_child ;;
  leaves_child_on_pipe) best; sleep 60 & ;;
  hangs) best; sleep 60 & note_child; wait ;;
  hangs_silently) sleep 60 & note_child; wait ;;
  resists_killing) best; trap '' TERM; setsid sleep 60 & note_child; wait ;;
  closes_streams) best; exec >&- 2>&-; sleep 60 ;;
  pauses) best; kill -STOP $$ ;;
  tells_surroundings) echo "$SEEING in $(pwd -P) with [$(cat)]" >&2; exit 1 ;;
  disables_planner) until [ -s pid.hangs_silently ]; do sleep 0.1; done; good; chmod -x planner ;;
esac
END
chmod +x planner

# `trials 'ROLE...' OPTION...` runs one penalty for each role, in place of the shell that calls it.
trials() { trials_to report "$@"; }

# The first argument is the file for the report.
trials_to() {
  errors=$1
  roles=$2
  shift 2
  exec "$PROGRAM" --targets night.json --latitude 31.96 --longitude -111.6 --jobs 8 \
    --from 1 --to $(($(echo $roles | wc -w))) --step 1 "$@" \
    ./planner '{penalty}' $roles > chosen 2> "$errors"
}

plan_of() { ./planner 1 "$1"; }
expect_chosen() { plan_of "$1" | cmp - chosen || fail "expected the plan of $1, byte for byte"; }

# `expect_row 'ROLE...' ROLE PATTERN` looks in the report for what became of one of those roles.
expect_row() {
  numbered=$(printf '%s\n' $1 | grep -nx "$2") || fail "$2 isn't among the roles"
  grep -q "^ *${numbered%:*}  *$3" report || fail "expected the row of $2 to match $3"
}

# Waits up to ten seconds for a command to succeed.
soon() {
  for _ in $(seq 100); do
    if "$@"; then return 0; fi
    sleep 0.1
  done
  return 1
}

child_is_gone() { [ -s "pid.$1" ] && ! kill -0 "$(cat "pid.$1")" 2> /dev/null; }

crashes='kills_itself exits_with_7'
mixed="resists_killing $crashes floods_output leaves_quiet_child good_but_slow good"

all="$mixed has_brief_helper leaves_child_on_pipe"
(trials "$all" --timeout 6s) || fail "expected a plan"
expect_chosen good_but_slow
expect_row "$all" resists_killing '.* ran past'
expect_row "$all" kills_itself '.* signal 9'
expect_row "$all" exits_with_7 '.* code 7 (it said: out of luck)'
expect_row "$all" floods_output '.* printed more'
expect_row "$all" leaves_quiet_child '.* left a process'
expect_row "$all" good_but_slow '.* chosen'
expect_row "$all" good '.* passed'
expect_row "$all" has_brief_helper '.* passed'
expect_row "$all" leaves_child_on_pipe '.* left a process'
child_is_gone resists_killing || fail "a process outlived the run that timed out"
child_is_gone leaves_quiet_child || fail "a process outlived the run that left it"

code=0
(trials "$crashes") || code=$?
[ "$code" = 1 ] && [ ! -s chosen ] || fail "expected exit code 1 and no plan, but got $code"

# A report that's lost isn't a success, though the plan is still printed.
if [ -w /dev/full ]; then
  code=0
  (trials_to /dev/full good) || code=$?
  [ "$code" = 3 ] || fail "expected exit code 3 for a lost report, but got $code"
  expect_chosen good
fi

# A plan may be 16 MiB by default, and one byte more needs the option.
large='over_16_mib fills_16_mib'
(trials "$large") || fail "expected a plan of 16 MiB"
expect_chosen fills_16_mib
expect_row "$large" over_16_mib '.* printed more'
(trials "$large" --max-plan-bytes 16777217) || fail "expected a plan of over 16 MiB"
expect_chosen over_16_mib

# The standby may be as large as a run's plan, and may be a link. It's only needed if no run passes.
plan_of fills_16_mib > afternoon
ln -s afternoon standby
(trials "$crashes" --standby standby) || fail "expected the standby"
cmp afternoon chosen || fail "expected the standby, byte for byte"
tail -n 1 report | grep -q 'so the standby plan was chosen.$' || fail "expected word of the standby"
plan_of over_16_mib > oversized
for unusable in oversized /dev/zero gone gone/plan .; do
  code=0
  (trials "$crashes" --standby "$unusable") || code=$?
  [ "$code" = 1 ] && [ ! -s chosen ] || fail "expected exit code 1 for $unusable, but got $code"
  grep -q "^The standby plan can't be used: ." report || fail "expected a reason for $unusable"
  (trials good --standby "$unusable") || fail "expected no need of $unusable"
  expect_chosen good
done

if [ -w /dev/full ]; then
  code=0
  (trials_to /dev/full "$crashes" --standby standby) || code=$?
  [ "$code" = 3 ] || fail "expected exit code 3 for a standby's lost report, but got $code"
  cmp afternoon chosen || fail "expected the standby, though the report was lost"
fi

# A scheduler shares the tool's folder and environment, but not its input.
echo typed | (export SEEING=good; trials tells_surroundings) || true
grep -qF "(it said: good in $(pwd -P) with [])" report || fail "expected the tool's surroundings"

# A run may log as much as it likes.
(trials logs_a_lot --timeout 30s) || fail "expected the plan of a run that logs a lot"

# A run can't dodge the timeout by flooding its errors, closing its streams or pausing.
if (trials 'floods_errors closes_streams pauses' --timeout 1s); then fail "expected no plan"; fi
[ "$(grep -c 'ran past' report)" = 3 ] || fail "expected three runs to time out"

# A later round's run is killed like any other, and the search goes on from it. Round 0 steps over
# the run that hangs, round 1 tries it, and round 2 tries halfway from the leader to it.
rounds='good hangs as_good'
(trials "$rounds" --step 2 --refine 2 --timeout 3s) || fail "expected a plan from round 0"
expect_chosen good
expect_row "$rounds" hangs '1 .* ran past'
grep -q '^ *1.5  *2 .* not a plan' report || fail "expected round 2 to try 1.5"
child_is_gone hangs || fail "a process outlived a later round's run"

# The third run is refused a start, waits until the first has timed out, and is refused again. The
# second's good plan isn't chosen.
code=0
(trials 'hangs_silently disables_planner good' --jobs 2 --timeout 3s) || code=$?
[ "$code" = 2 ] && [ ! -s chosen ] || fail "expected exit code 2 and no plan, but got $code"
soon child_is_gone hangs_silently || fail "a process outlived its timeout while a start waited"
chmod +x planner

# However the tool is stopped, it takes the schedulers with it and prints no plan.
for signal in TERM KILL; do
  rm pid.resists_killing
  trials "$mixed" &
  tool=$!
  soon test -s pid.resists_killing || fail "the scheduler didn't start"
  kill -s "$signal" "$tool"
  if wait "$tool" || [ -s chosen ]; then fail "expected no plan after SIG$signal"; fi
  soon child_is_gone resists_killing || fail "a scheduler outlived the tool after SIG$signal"
done
