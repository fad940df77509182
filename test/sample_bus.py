#!/usr/bin/env python3
"""Compiles README.md's bus.h with real headers, as firmware that copied it would."""
import os
import pathlib
import re
import shutil
import subprocess
import sys
import textwrap

from hardware import lanes, save

PROJECT = pathlib.Path(__file__).resolve().parent.parent


def check_compiles(unit, processor, code, level="-O2"):
    """The optimizer mustn't warn of an access, or put a trap in its place."""
    result = lanes("header", unit, processor)
    assert result.returncode == 0, result.stderr
    save("unit.h", [result.stdout])
    save("firmware.c", ['#include "bus.h"', '#include "unit.h"', *code])
    subprocess.run(["cc", level, "-Wall", "-Werror", "-S", "firmware.c"], check=True)
    assembly = pathlib.Path("firmware.s").read_text()
    assert not re.search(r"^\s+(ud2|brk|udf|ebreak|trap)\b", assembly, re.M), assembly


if not shutil.which("cc"):
    save(os.environ["SKIP_FILE"], ["there's no C compiler called cc"])
    sys.exit()

sample = re.search(r"bus\.h:\n\n((?: {4}.*\n|\n)+)", (PROJECT / "README.md").read_text()).group(1)
save("bus.h", [textwrap.dedent(sample)])

check_compiles(PROJECT / "examples/dashboard.unit", "engine",
               ["uint16_t speed(void) { return status_get_speed(); }"])

save("unit", ["processor p little widths 32", "record a at 0 little", "u32 x at 0", "u32 y at 4"])
check_compiles("unit", "p", ["void put(const struct a *a) { a_write(a); }"])
