#!/usr/bin/env python3
"""Compiles README.md's bus.h with real headers, as firmware that copied it would."""
import pathlib
import re
import subprocess
import textwrap

from compiler import cc, exported, skip_without
from hardware import WIDTHS
from harness import lanes, save

PROJECT = pathlib.Path(__file__).resolve().parent.parent

# A program here can't have memory at 0, so the accesses are run on a buffer, wherever that is.
ROUND_TRIP = """
#include <stdlib.h>
#include <string.h>
#include "bus.h"

int main(void) {
  uintN_t *memory = calloc(3, sizeof *memory), value = (uintN_t)0x0123456789abcdef;
  uintN_t expected[3] = {0, value, 0};
  storeN((uintptr_t)(memory + 1), value);
  return memcmp(memory, expected, sizeof expected) || loadN((uintptr_t)(memory + 1)) != value;
}
"""


def check_compiles(unit, processor, code, level="-O2"):
    """The optimizer mustn't warn of an access, or put a trap in its place."""
    result = lanes("header", unit, processor)
    assert result.returncode == 0, result.stderr
    save("unit.h", [result.stdout])
    save("firmware.c", ['#include "bus.h"', '#include "unit.h"', *code])
    cc("-std=c99", level, "-S", "firmware.c")
    assembly = pathlib.Path("firmware.s").read_text()
    assert not re.search(r"^\s+(ud2|brk|udf|ebreak|trap)\b", assembly, re.M), assembly


skip_without("cc")

sample = re.search(r"bus\.h:\n\n((?: {4}.*\n|\n)+)", (PROJECT / "README.md").read_text()).group(1)
save("bus.h", [textwrap.dedent(sample)])

check_compiles(PROJECT / "examples/dashboard.unit", "engine",
               [exported("uint16_t speed(void)", "return status_get_speed();")])

save("unit", ["processor p little widths 32", "record a at 0 little", "u32 x at 0", "u32 y at 4"])
check_compiles("unit", "p", [exported("void put(const struct a *a)", "a_write(a);")])

# Every kind of function, at every width, from the first address to the last.
for width in WIDTHS:
    lines, code = [f"processor p little widths {width}"], []
    for index, base in enumerate([0, 0x100, 0xfc0, 0x2000, 2**31, 2**32, 2**64 - 128]):
        lines += [f"record r{index} at {base} little size 128", "u32 x at 0", "u24 y at 5"]
        code += [re.sub(r"\bR", f"r{index}", line) for line in [
            exported("void R_take(struct R *r)", "R_read(r);"),
            exported("void R_put(const struct R *r)", "R_write(r);"),
            exported("void R_copy(void)", "R_set_x(R_get_y()); R_set_y(R_get_x());")]]
    save("unit", lines)
    for level in ["-O0", "-Os", "-O2", "-O3"]:
        check_compiles("unit", "p", code, level)

    save("round_trip.c", [ROUND_TRIP.replace("N", str(width))])
    cc("-O2", "round_trip.c", "-o", "round_trip")
    subprocess.run(["./round_trip"], check=True)
