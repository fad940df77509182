#!/usr/bin/env python3
"""Runs each command that README.md shows with its output, and compares the two."""
import os
import pathlib
import re
import textwrap

from harness import lanes

PROJECT = pathlib.Path(__file__).resolve().parent.parent
os.chdir(PROJECT)
readme = pathlib.Path("README.md").read_text()

runs = re.findall(r"^ {4}\$ lanes (.*)\n((?: {4}[^$].*\n)+)", readme, re.M)
assert len(runs) >= 5, "the examples should be found"
for arguments, shown in runs:
    result = lanes(*arguments.split())
    assert (result.returncode, result.stdout + result.stderr) == (0, textwrap.dedent(shown)), result

_comment, unit = pathlib.Path("examples/mail.unit").read_text().split("\n", 1)
assert textwrap.indent(unit, "    ") in readme, "the first run should show its whole unit"
