#!/usr/bin/env python3
"""Asks for more jobs than the limit on open files has room for."""
import os
import subprocess
from concurrent.futures import ThreadPoolExecutor
from pathlib import Path

NIGHT = Path(__file__).resolve().parent.parent / "example" / "night.json"


def trials(open_files, count, timeout, script):
    """Returns the tool's run, and the penalties that were started."""
    log = Path(f"started.{open_files}")
    log.write_text("")
    options = f"--latitude 31.96 --longitude -111.6 --from 0 --to {count - 1} --step 1"
    options += f" --jobs {count} --timeout {timeout}"
    script = f"echo $0 >> {log}; " + script + """; echo '{"observations": []}'"""
    run = subprocess.run(
        ["sh", "-c", f'ulimit -n {open_files} && exec "$@"', "sh", os.environ["PROGRAM"],
         "--targets", NIGHT, *options.split(), "sh", "-c", script, "{penalty}"],
        capture_output=True, text=True, timeout=50)
    return run, sorted(map(int, log.read_text().split()))


run, started = trials(1024, 300, "30s", "sleep 2")
assert run.returncode == 0 and run.stderr.count(" passed\n") == 299, run.stderr
assert started == list(range(300)), started

# Find the fewest files that a run starts with. That may be two too few for the next, since the tool
# opens two of its own in the background, and on a busy machine the first run gets in before that.
least = next(open_files for open_files in range(12, 100) if trials(open_files, 1, "30s", "true")[1])

run, started = trials(least - 3, 5, "30s", "true")
assert run.returncode == 2 and not run.stdout and not started, run.stderr
assert "for penalty 0: too many files are open" in run.stderr, run.stderr

# With room for one run or a few, the files run out at each point of a start. The first run has to be
# killed while there are none to spare.
stuck = "if [ $0 = 0 ]; then sleep 60; fi"
with ThreadPoolExecutor(12) as pool:
    for run, started in pool.map(lambda more: trials(least + more, 5, "3s", stuck), range(2, 14)):
        assert run.returncode == 0 and started == list(range(5)), (started, run.stderr)
        assert run.stderr.count(" ran past ") == 1 and run.stderr.count(" passed\n") == 3, run.stderr
