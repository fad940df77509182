#!/usr/bin/env python3
"""Compiles whole writes that have long runs of padding, and checks that they stay small."""
import os
import shutil
import subprocess
import sys

from hardware import WIDTHS, lanes, save

BUS = ["#include <stdint.h>"] + [
    f"uint64_t load{width}(uint64_t); void store{width}(uint64_t, uint64_t);" for width in WIDTHS]


def code_size(processor):
    """Returns how many bytes the whole write of the record `a` compiles to."""
    result = lanes("header", "unit", processor)
    assert result.returncode == 0, result.stderr
    save("write.c", [*BUS, result.stdout, "void put(const struct a *a) { a_write(a); }"])
    subprocess.run(["cc", "-Os", "-c", "write.c"], check=True)
    return int(subprocess.check_output(["size", "write.o"], text=True).splitlines()[1].split()[0])


if not (shutil.which("cc") and shutil.which("size")):
    save(os.environ["SKIP_FILE"], ["there's no C compiler called cc, or no size"])
    sys.exit()

for width in [32, 8]:
    for base in [0x10000, 2**64 - 65536]:
        save("unit", [f"processor p little widths {width}",
                      f"record a at {base:#x} little size 65536", "u32 x at 0"])
        size = code_size("p")
        assert size < 1000, f"{size} bytes with {width}-bit stores at {base:#x}"
