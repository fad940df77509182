#!/usr/bin/env python3
"""Compiles the recipes of random units as C, and runs them on a model of their hardware.

The proofs stop short of the printed text, and round_trip.py reads that as Python, which has no
64-bit limit and no undefined shifts.
"""
import random
import subprocess

from compiler import cc, skip_without
from hardware import WIDTHS
from harness import save, sections
from units import random_unsized_unit

PRELUDE = r"""
#include <assert.h>
#include <stdint.h>
#include <string.h>

// Five lines of memory from `base`, and for each size of access, where each lane of a line goes.
static uint8_t memory[80], expected[80];
static uint64_t base;
static const uint8_t (*wiring)[16];

static uint8_t *cell(unsigned size, uint64_t address, unsigned place) {
  assert(address % size == 0 && address - base < sizeof memory);
  assert(wiring[size][0] != wiring[size][1]);  // The path allows this width.
  return &memory[(address - base) / 16 * 16 + wiring[size][address % 16 + place]];
}

static uint64_t load(unsigned size, uint64_t address) {
  uint64_t value = 0;
  for (unsigned place = 0; place < size; place++)
    value |= (uint64_t)*cell(size, address, place) << 8 * place;
  return value;
}

static void store(unsigned size, uint64_t address, uint64_t value) {
  for (unsigned place = 0; place < size; place++)
    *cell(size, address, place) = (uint8_t)(value >> 8 * place);
}

static uint64_t swap(unsigned size, uint64_t value) {
  uint64_t swapped = 0;
  for (unsigned place = 0; place < size; place++)
    swapped = swapped << 8 | (value >> 8 * place & 0xff);
  return swapped;
}
"""


def wiring_table(path):
    rows = []
    for width in path.widths:
        cells = [cell for at in range(0, 16, width // 8) for cell in path.cells(width, at)]
        rows.append(f"[{width // 8}] = {{{', '.join(map(str, cells))}}}")
    return ", ".join(rows)


def unit_checks(rng):
    """Returns C in which each processor writes each field, and the next one reads it back."""
    unit = random_unsized_unit(rng)
    save("unit", unit.lines)
    printed = sections("recipes")

    def recipe(field, name, direction):
        rows = [line.split(None, 2) for line in printed[field.full_name]]
        return [f"wiring = {name};"] + [row[2] for row in rows if row[:2] == [name, direction]]

    base = min(unit.owners()) // 16 * 16
    code = [f"static const uint8_t {name}[9][16] = {{{wiring_table(path)}}};"
            for name, path in unit.paths.items()]
    code += [f"uint64_t v, t; (void)t; base = {base:#x};"]
    names = list(unit.paths)
    for field in unit.fields():
        for writer, reader in zip(names, names[1:] + names[:1]):
            value = rng.getrandbits(64)
            code += [f"expected[{cell - base}] = {byte};"
                     for cell, byte in zip(field.cells, value.to_bytes(8, "little"))]
            code += [f"v = {value:#x};", *recipe(field, writer, "write")]
            code += ["assert(memcmp(memory, expected, sizeof memory) == 0);"]
            code += ["v = t = ~v;", *recipe(field, reader, "read")]
            code += [f"assert(v == {value % 256**len(field.cells):#x});"]
    return code


skip_without("cc")

rng = random.Random(1)
source = [PRELUDE]
for width in WIDTHS:
    for name in ["load", "store", "swap"]:
        source.append(f"#define {name}{width}(...) {name}({width // 8}, __VA_ARGS__)")
units = range(40)
for unit in units:
    source += [f"static void unit{unit}(void) {{", *unit_checks(rng), "}"]
source += ["int main(void) {"]
source += [f"memory[{at}] = expected[{at}] = {rng.randrange(256)};" for at in range(80)]
source += [f"unit{unit}();" for unit in units] + ["}"]
save("recipes.c", source)

# The warnings include a shift by too much, and operators that a reader could misgroup.
cc("-std=c99", "recipes.c", "-o", "recipes")
subprocess.run(["./recipes"], check=True)
