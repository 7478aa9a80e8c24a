#!/usr/bin/env python3
"""Checks that each command of the built program, $PROGRAM, says so when its output is lost."""
from pathlib import Path

from harness import SAMPLE, attempt

MAP, REGISTER = SAMPLE / "map.json", SAMPLE / "register.csv"


def check_loss(arguments, message):
    with open("/dev/full", "w") as full:
        done = attempt(*arguments, stdout=full)
    expected = f'doorcodes: {message}: "standard output": the disk is full\n'
    assert (done.returncode, done.stderr) == (2, expected), done


for out, arguments in [("started", ["start", MAP]), ("updated", ["update", MAP, REGISTER])]:
    check_loss([*arguments, "--out", out], "the register is saved, but the report was lost")
    assert Path(out).read_text() == REGISTER.read_text()

check_loss(["update", MAP, REGISTER, "--preview"], "the preview was lost")
check_loss(["directions", MAP, REGISTER, "KB-1/1"], "the directions were lost")
