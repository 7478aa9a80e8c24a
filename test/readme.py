#!/usr/bin/env python3
"""Runs README.md's examples in order on the built program, $PROGRAM, and compares their whole output."""
import re
import shlex
import shutil
from textwrap import dedent

from harness import PROJECT, SAMPLE, run

page = (PROJECT / "README.md").read_text(encoding="utf-8")
examples = re.findall(r"^    \$ out/doorcodes (.*)\n((?:    .*\n)*)", page, re.MULTILINE)
assert len(examples) == page.count("out/doorcodes ") > 0

shutil.copytree(SAMPLE, "sample")
for arguments, output in examples:
    assert run(*shlex.split(arguments)) == dedent(output), arguments
