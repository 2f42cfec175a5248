#!/bin/sh
# Runs the built program, $PROGRAM, on real processes that misbehave. It starts in an empty folder.
set -eu

fail() { echo "$1"; cat report; exit 1; }

cat > night.json <<'END'
{"start": "2027-01-18T02:00:00Z", "end": "2027-01-18T13:00:00Z", "targets": [
  {"name": "M81", "ra_deg": 148.89, "dec_deg": 69.07, "priority": 2,
   "airmass_limit": 2, "min_moon_deg": 20}
]}
END

# Each run that misbehaves first prints a plan that's better than the winner's.
cat > planner <<'END'
#!/bin/sh
plan() {
  printf '{"observations": [{"target": "M81", "run": %s,\n' "$1"
  printf '  "start": "2027-01-18T06:00:00Z", "end": "2027-01-18T%s:00Z"}]}\n' "$2"
}
pad() { { echo "$1"; yes ''; } | head -c "$2"; }
case $1 in
  1) plan 1 12:00; trap '' TERM; setsid sleep 60 & echo $! > pid.1; wait ;;
  2) plan 2 12:00; kill -KILL $$ ;;
  3) plan 3 12:00; echo 'out of luck' >&2; exit 7 ;;
  4) plan 4 12:00; yes '' ;;
  5) plan 5 12:00; sleep 60 > /dev/null 2>&1 & echo $! > pid.5 ;;
  6) sleep 1; plan 6 08:00 ;;
  7) plan 7 08:00 ;;
  8) plan 8 07:00; sleep 0.1 & ;;
  9) plan 9 12:00; sleep 60 & ;;
  10) pad "$(plan 10 12:00)" $((16 * 1024 * 1024 + 1)) ;;
  11) pad "$(plan 11 08:00)" $((16 * 1024 * 1024)) ;;
  12) echo "$SEEING in $(pwd -P) with [$(cat)]" >&2; exit 1 ;;
  13) plan 13 12:00; yes >&2 ;;
  14) plan 14 12:00; exec >&- 2>&-; sleep 60 ;;
  15) plan 15 12:00; kill -STOP $$ ;;
  16) sleep 60 & echo $! > pid.16; wait ;;
  17) until [ -s pid.16 ]; do sleep 0.1; done; plan 17 08:00; chmod -x planner ;;
  19) yes progress | head -c 20000000 >&2; plan 19 08:00 ;;
  20 | 22) plan "$1" 08:00 ;;
  21) plan 21 12:00; sleep 60 & echo $! > pid.21; wait ;;
esac
END
chmod +x planner

trials() { trials_to report "$@"; }

# The first argument is the file for the report.
trials_to() {
  errors=$1
  shift
  exec "$PROGRAM" --targets night.json --latitude 31.96 --longitude -111.6 --step 1 --jobs 8 "$@" \
    ./planner '{penalty}' > chosen 2> "$errors"
}

# Waits up to ten seconds for a command to succeed.
soon() {
  for _ in $(seq 100); do
    if "$@"; then return 0; fi
    sleep 0.1
  done
  return 1
}

is_gone() { ! kill -0 "$(cat "$1")" 2> /dev/null; }

(trials --from 1 --to 9 --timeout 6s) || fail "expected a plan"
./planner 6 | cmp - chosen || fail "expected the plan for penalty 6, byte for byte"
for row in '1 .* ran past' '2 .* signal 9' '3 .* code 7 (it said: out of luck)' '4 .* printed more' \
  '5 .* left a process' '6 .* chosen' '7 .* passed' '8 .* passed' '9 .* left a process'; do
  grep -q "^ *$row" report || fail "expected the row $row"
done
is_gone pid.1 || fail "a process outlived the run that timed out"
is_gone pid.5 || fail "a process outlived the run that left it"

code=0
(trials --from 2 --to 3) || code=$?
[ "$code" = 1 ] && [ ! -s chosen ] || fail "expected exit code 1 and no plan, but got $code"

# A report that's lost isn't a success, though the plan is still printed.
if [ -w /dev/full ]; then
  code=0
  (trials_to /dev/full --from 7 --to 7) || code=$?
  [ "$code" = 3 ] || fail "expected exit code 3 for a lost report, but got $code"
  ./planner 7 | cmp - chosen || fail "expected the plan for penalty 7, byte for byte"
fi

# A plan may be 16 MiB by default, and one byte more needs the option.
(trials --from 10 --to 11) || fail "expected a plan of 16 MiB"
./planner 11 | cmp - chosen || fail "expected the plan for penalty 11, byte for byte"
grep -q '^ *10 .* printed more' report || fail "expected the run for penalty 10 to be killed"
(trials --from 10 --to 11 --max-plan-bytes 16777217) || fail "expected a plan of over 16 MiB"
./planner 10 | cmp - chosen || fail "expected the plan for penalty 10, byte for byte"

# The standby may be as large as a run's plan, and may be a link. It's only needed if no run passes.
./planner 11 > afternoon
ln -s afternoon standby
(trials --from 2 --to 3 --standby standby) || fail "expected the standby"
cmp afternoon chosen || fail "expected the standby, byte for byte"
tail -n 1 report | grep -q 'so the standby plan was chosen.$' || fail "expected word of the standby"
./planner 10 > oversized
for unusable in oversized /dev/zero gone gone/plan .; do
  code=0
  (trials --from 2 --to 3 --standby "$unusable") || code=$?
  [ "$code" = 1 ] && [ ! -s chosen ] || fail "expected exit code 1 for $unusable, but got $code"
  grep -q "^The standby plan can't be used: ." report || fail "expected a reason for $unusable"
  (trials --from 7 --to 7 --standby "$unusable") || fail "expected no need of $unusable"
  ./planner 7 | cmp - chosen || fail "expected the plan for penalty 7, byte for byte"
done

if [ -w /dev/full ]; then
  code=0
  (trials_to /dev/full --from 2 --to 3 --standby standby) || code=$?
  [ "$code" = 3 ] || fail "expected exit code 3 for a standby's lost report, but got $code"
  cmp afternoon chosen || fail "expected the standby, though the report was lost"
fi

# A scheduler shares the tool's folder and environment, but not its input.
echo typed | (export SEEING=good; trials --from 12 --to 12) || true
grep -qF "(it said: good in $(pwd -P) with [])" report || fail "expected the tool's surroundings"

# A run may log as much as it likes.
(trials --from 19 --to 19 --timeout 30s) || fail "expected the plan of a run that logs a lot"

# A run can't dodge the timeout by flooding its errors, closing its streams or pausing.
if (trials --from 13 --to 15 --timeout 1s); then fail "expected no plan"; fi
[ "$(grep -c 'ran past' report)" = 3 ] || fail "expected three runs to time out"

# A later round's run is killed like any other, and the search goes on from it.
(trials --from 20 --to 22 --step 2 --refine 2 --timeout 3s) || fail "expected a plan from round 0"
./planner 20 | cmp - chosen || fail "expected the plan for penalty 20, byte for byte"
for row in '21  *1 .* ran past' '20.5  *2 .* not a plan'; do
  grep -q "^ *$row" report || fail "expected the row $row"
done
is_gone pid.21 || fail "a process outlived a later round's run"

# The run for 17 keeps the next from starting, even once 16 has timed out. Its good plan isn't chosen.
code=0
(trials --from 16 --to 18 --jobs 2 --timeout 3s) || code=$?
[ "$code" = 2 ] && [ ! -s chosen ] || fail "expected exit code 2 and no plan, but got $code"
soon is_gone pid.16 || fail "a scheduler outlived a failed start"
chmod +x planner

# However the tool is stopped, it takes the schedulers with it and prints no plan.
for signal in TERM KILL; do
  rm pid.1
  trials --from 1 --to 7 &
  tool=$!
  soon test -s pid.1 || fail "the scheduler didn't start"
  kill -s "$signal" "$tool"
  if wait "$tool" || [ -s chosen ]; then fail "expected no plan after SIG$signal"; fi
  soon is_gone pid.1 || fail "a scheduler outlived the tool after SIG$signal"
done
