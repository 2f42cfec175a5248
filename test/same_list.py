#!/usr/bin/env python3
"""Checks that a scheduler which is given {targets} finds the list that the tool read, or isn't run."""
import os
import shlex
import subprocess
from pathlib import Path

NIGHT = (Path(__file__).resolve().parent.parent / "example" / "night.json").read_text()
Path("night.json").write_text(NIGHT)


def outcome(line, given):
    """Runs a shell line that ends with the list's name, and says what the scheduler saw."""
    seen = Path("seen")
    seen.unlink(missing_ok=True)
    options = "--latitude 0 --longitude 0 --from 0 --to 0 --step 1 --timeout 5s"
    scheduler = ["sh", "-c", """cat "$1" > seen; echo '{"observations": []}'""", "{penalty}", given]
    tool = f"{shlex.quote(os.environ['PROGRAM'])} {options} --targets"
    run = subprocess.run(["sh", "-c", f"{line.format(tool)} {shlex.join(scheduler)}"],
                         capture_output=True, text=True, timeout=60)
    if run.returncode == 2 and not run.stdout and not seen.exists() and "{targets}" in run.stderr:
        return "refused"
    if run.returncode == 0 and seen.read_text() == NIGHT:
        return "same list"
    return f"exit code {run.returncode}, and the scheduler read {seen.stat().st_size} bytes"


found = outcome("cat night.json | {} /dev/stdin", "{targets}")
assert found == "refused", found
