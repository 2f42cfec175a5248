#!/usr/bin/env python3
"""Asks for more jobs than the limit on open files has room for."""
import os
import resource
import subprocess
from pathlib import Path

NIGHT = Path(__file__).resolve().parent.parent / "example" / "night.json"


def trials(open_files, count, timeout, script):
    """Returns the tool's run, and the penalties that were started."""
    Path("started").write_text("")
    options = f"--latitude 31.96 --longitude -111.6 --from 0 --to {count - 1} --step 1"
    options += f" --jobs {count} --timeout {timeout}"
    script = "echo $0 >> started; " + script + """; echo '{"observations": []}'"""
    run = subprocess.run(
        [os.environ["PROGRAM"], "--targets", NIGHT, *options.split(), "sh", "-c", script, "{penalty}"],
        preexec_fn=lambda: resource.setrlimit(resource.RLIMIT_NOFILE, (open_files, open_files)),
        capture_output=True, text=True, timeout=50)
    return run, sorted(map(int, Path("started").read_text().split()))


run, started = trials(1024, 300, "30s", "sleep 2")
assert run.returncode == 0 and run.stderr.count(" passed\n") == 299, run.stderr
assert started == list(range(300)), started
