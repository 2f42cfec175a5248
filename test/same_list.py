#!/usr/bin/env python3
"""Checks that a scheduler which is given {targets} finds the list that the tool read, or isn't run."""
import os
import shlex
import subprocess
from pathlib import Path

NIGHT = (Path(__file__).resolve().parent.parent / "example" / "night.json").read_text()
Path("night.json").write_text(NIGHT)


def outcome(line, given):
    """Runs a shell line that ends with the list's name, and says what the scheduler saw."""
    seen = Path("seen")
    seen.unlink(missing_ok=True)
    options = "--latitude 0 --longitude 0 --from 0 --to 0 --step 1 --timeout 5s"
    scheduler = ["sh", "-c", """cat "$1" > seen; echo '{"observations": []}'""", "{penalty}", given]
    tool = f"{shlex.quote(os.environ['PROGRAM'])} {options} --targets"
    run = subprocess.run(["sh", "-c", f"{line.format(tool)} {shlex.join(scheduler)}"],
                         capture_output=True, text=True, timeout=60)
    if run.returncode == 2 and not run.stdout and not seen.exists() and "{targets}" in run.stderr:
        return "refused"
    if run.returncode == 0 and seen.read_text() == NIGHT:
        return "same list"
    return f"exit code {run.returncode}, and the scheduler read {seen.stat().st_size} bytes"


FILES = ["{} night.json", "{} link.json", '{} "$PWD/night.json"', "< night.json {} night.json"]
STREAMS = ["cp night.json fifo & trap 'kill $! 2> /dev/null' EXIT; {} fifo"]
for name in ["/dev/stdin", "/dev/fd/0", "/dev/fd/7", "/proc/self/fd/7"]:
    STREAMS += ["cat night.json | 7<&0 {} " + name, "< night.json 7<&0 {} " + name]

Path("link.json").symlink_to("night.json")
os.mkfifo("fifo")
wrong = []
for line in FILES + STREAMS:
    # Any source will do if the scheduler has its own copy.
    for given in ["{targets}", "night.json"]:
        found = outcome(line, given)
        if found != ("refused" if line in STREAMS and given == "{targets}" else "same list"):
            wrong.append(f"{line} with {given}: {found}")

assert not wrong, "\n".join(wrong)
