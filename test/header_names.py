#!/usr/bin/env python3
"""Tries awkward names in a header. Each has to be refused at its line, or else compile."""
import re
import subprocess

from compiler import cc, skip_without
from harness import lanes, save

STANDARDS = ["c99", "c11", "c17", "c2x", "gnu99", "gnu17"]

# From section 6.4.1 of C23, since the compiler may be too old to know them all.
KEYWORDS = """alignas alignof auto bool break case char const constexpr continue default do double
    else enum extern false float for goto if inline int long nullptr register restrict return short
    signed sizeof static static_assert struct switch thread_local true typedef typeof typeof_unqual
    union unsigned void volatile while _Alignas _Alignof _Atomic _BitInt _Bool _Complex _Decimal128
    _Decimal32 _Decimal64 _Generic _Imaginary _Noreturn _Static_assert _Thread_local""".split()

HARMLESS = """v t value record read write get set main defined include load32 store32 load8 swap16
    uint8_t uint64_t INT8_C INTERVAL_MAX _spare a-b errno""".split()

FIRMWARE = """
#include <stdint.h>
uint32_t load32(uint64_t address);
#define store32(address, value) (void)load32((address) + (value))
#include "first.h"
#include "unit.h"
#include "first.h"
"""

START = ["processor p big widths 32", "record first at 0 little", "u24 x at 1"]


def header(lines):
    save("unit", START + lines)
    return lanes("header", "unit", "p")


def macros(standard):
    output = subprocess.run(["cc", f"-std={standard}", "-dM", "-E", "-"], text=True, check=True,
                            input="#include <stdint.h>\n", capture_output=True).stdout
    return set(re.findall(r"#define (\w+)", output))


def is_accepted(lines, line_number):
    result = header(lines)
    if result.returncode != 0:
        assert (result.returncode, result.stdout) == (2, ""), lines
        assert result.stderr.startswith(f"lanes: unit:{line_number}: "), result.stderr
    return result.returncode == 0


skip_without("cc")

first = header([]).stdout
save("first.h", [first])
padded = header(["record padded at 0x20000 big size 64", "u8 x at 0"]).stdout
names = {*KEYWORDS, *HARMLESS, "asm", *re.findall(r"\w+", first + padded)}
for standard in STANDARDS:
    names |= macros(standard)

records = [name for name in sorted(names)
           if is_accepted([f"record {name} at 8 big", "u8 x at 0"], 4)]
fields = [name for name in sorted(names) if is_accepted([f"u8 {name} at 8"], 4)]
assert set(HARMLESS) <= set(records) & set(fields)
assert not set(KEYWORDS) & {*records, *fields}

lines = ["record all at 0x10 little size 4096"]
lines += [f"u24 {name} at {3 * at}" for at, name in enumerate(fields)]
for at, name in enumerate(records):
    lines += [f"record {name} at {0x10000 + at} big", "u8 y at 0"]
result = header(lines)
assert result.returncode == 0, result.stderr
save("unit.h", [result.stdout])
save("firmware.c", [FIRMWARE])
for standard in STANDARDS:
    cc(f"-std={standard}", "-c", "firmware.c")
