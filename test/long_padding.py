#!/usr/bin/env python3
"""Compiles whole writes that have long runs of padding, and checks their size and accesses."""
import re
import subprocess

from compiler import cc, exported, skip_without
from hardware import WIDTHS
from harness import lanes, save, sections, shown_accesses, try_seeds
from units import random_processors

BUS = ["#include <stdint.h>"] + [
    f"uint64_t load{width}(uint64_t); void store{width}(uint64_t, uint64_t);" for width in WIDTHS]

# Prints each access, as if memory were all ones. The macros put no parentheses around an argument,
# so the two negations would spoil an address that's a bare sum.
LOGGING_BUS = """
#define loadN(a) (printf("loadN(0x%" PRIx64 "\\n", (uint64_t)a), UINTN_MAX)
#define storeN(a, v) \\
  { printf("storeN(0x%" PRIx64 " %" PRIx64 "\\n", -(-(uint64_t)a), (uint64_t)v); }
"""


def code_size(processor):
    """Returns how many bytes the whole write of the record `a` compiles to."""
    result = lanes("header", "unit", processor)
    assert result.returncode == 0, result.stderr
    save("write.c", [*BUS, result.stdout, exported("void put(const struct a *a)", "a_write(a);")])
    cc("-Os", "-c", "write.c")
    return int(subprocess.check_output(["size", "write.o"], text=True).splitlines()[1].split()[0])


def check_accesses(rng, processor, path, span, cells):
    """The whole write makes the accesses that transfers shows, and zeroes just the padding."""
    # A small processor's uintptr_t may be narrower than its addresses.
    save("run.c", ["#include <inttypes.h>", "#include <stdio.h>",
                   rng.choice(["", "#define uintptr_t uint32_t", "#define uintptr_t uint16_t"]),
                   *[re.sub(r"N\b|N(?=_)", str(width), LOGGING_BUS) for width in path.widths],
                   lanes("header", "unit", processor).stdout,
                   "int main(void) { struct a a = {0x5a, 0x5a}; a_write(&a); }"])
    cc("-std=c99", "run.c", "-o", "run")
    made = [line.split() for line in subprocess.check_output("./run", text=True).splitlines()]
    shown = sections("transfers", f"-p{processor}")["a"]
    assert [access for access, *_ in made] == shown_accesses(shown, processor, "write")

    memory = {}
    for access, *value in made:
        if value:
            width, address = access.removeprefix("store").split("(")
            path.store(memory, int(width), int(address, 16), int(value[0], 16))
    changed = {cell: byte for cell, byte in memory.items() if byte != 0xFF}
    assert changed == {**dict.fromkeys(span, 0), **dict.fromkeys(cells, 0x5A)}


def check_random_span(seed, rng):
    """Tries any length behind any bridges, across the addresses where C's constants change type."""
    unit = random_processors(rng)
    size = rng.choice([65536, rng.randint(2, 65536)] if seed < 12 else range(2, 600))
    edge = rng.choice([0, 2**15, 2**16, 2**31, 2**32, 2**63, 2**64 + size])
    base = min(max(edge - rng.randrange(size), 0), 2**64 - size)
    offsets = rng.sample(range(size), 2)
    lines = [*unit.lines, f"record a at {base:#x} little size {size}"]
    save("unit", [*lines, "u8 x at 0"])
    assert code_size("p0") < 1000
    save("unit", [*lines, f"u8 x at {offsets[0]}", f"u8 y at {offsets[1]} last"])
    cells = [base + offset for offset in offsets]
    check_accesses(rng, "p0", unit.paths["p0"], range(base, base + size), cells)


skip_without("cc", "size")

for width in [32, 8]:
    for base in [0x10000, 2**64 - 65536]:
        save("unit", [f"processor p little widths {width}",
                      f"record a at {base:#x} little size 65536", "u32 x at 0"])
        size = code_size("p")
        assert size < 1000, f"{size} bytes with {width}-bit stores at {base:#x}"

# A loop's address has to suit the firmware wherever a constant would.
save("unit", ["processor p big widths 32", "record a at 0x10000 big size 4096", "u32 x at 0"])
for store in ["void store32(uint32_t address, uint32_t value);",
              "#define store32(address, value) (*(volatile uint32_t *)address = value)"]:
    save("write.c", ["#include <stdint.h>", "uint32_t load32(uint32_t address);", store,
                     lanes("header", "unit", "p").stdout])
    cc("-c", "write.c")

try_seeds(120, check_random_span)
