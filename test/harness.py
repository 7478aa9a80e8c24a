"""What the scripts here share. Importing it also lets them import the old module, door_register."""
import os
import subprocess
import sys
from pathlib import Path
from time import monotonic

PROJECT = Path(__file__).resolve().parent.parent
SAMPLE = PROJECT / "sample"

# The largest runs take seconds. A rerouting that renumbered everything in each round would take hours.
TIME_LIMIT = 120

sys.dont_write_bytecode = True
sys.path.insert(0, str(PROJECT / "legacy"))


def attempt(*arguments, stdout=subprocess.PIPE):
    """Runs the built program, $PROGRAM, and prints how long it took. Returns the finished process."""
    command = [os.environ["PROGRAM"], *arguments]
    began = monotonic()
    done = subprocess.run(command, stdout=stdout, stderr=subprocess.PIPE, encoding="utf-8", timeout=TIME_LIMIT)
    print(*arguments[:3], f"took {monotonic() - began:.1f} s")
    return done


def run(*arguments):
    """Returns the output of a run that has to succeed."""
    done = attempt(*arguments)
    assert (done.returncode, done.stderr) == (0, ""), (done.returncode, done.stderr)
    return done.stdout
