#!/usr/bin/env python3
"""Compiles the headers of random units, and runs their functions on a model of the hardware."""
import ctypes
import os
import random
import re
import shutil
import subprocess
import sys
from ctypes import c_int, c_uint64

from hardware import WARNINGS, lanes, padding_of, random_records, save, sections, shown_accesses

BUS = """
#include <stdint.h>
extern uint64_t (*bus_load)(int, uint64_t);
extern void (*bus_store)(int, uint64_t, uint64_t);
"""

# Ways to define the accesses. The last evaluates its arguments twice, and has names of its own.
STYLES = [
    """static inline uint64_t loadN(uint64_t a) { return bus_load(N, a); }
       static inline void storeN(uint64_t a, uint64_t v) { bus_store(N, a, v); }""",
    """static inline uintN_t loadN(uint64_t a) { return (uintN_t)bus_load(N, a); }
       static inline void storeN(uint64_t a, uintN_t v) { bus_store(N, a, v); }""",
    """#define loadN(a) (uintN_t)bus_load(N, a)
       #define storeN(a, x) bus_store(N, a, x)""",
    """#define loadN(a) ((void)(a), bus_load(N, a))
       #define storeN(a, x) { uint64_t t = x, v = x, value = x; \\
                              bus_store(N, a, t & v & value); }""",
]


def firmware(rng, name, path, records):
    """Returns C that includes one processor's headers, and lets Python call what they define."""
    style = rng.choice(STYLES)
    code = [BUS] + [style.replace("N", str(width)) for width in path.widths]
    choices = [[f"-r{record}"] for record in records] + [[f"-r{record}" for record in records]]
    for index, options in enumerate(rng.sample(choices, len(choices))):
        result = lanes("header", "unit", name, *options)
        assert result.returncode == 0, result.stderr
        save(f"{name}_{index}.h", [result.stdout])
        code += [f'#include "{name}_{index}.h"'] * 2

    def export(function, body):
        code.append(f"void {name}_{function}(uint64_t *v);")
        code.append(f"void {name}_{function}(uint64_t *v) {{ {' '.join(body)} }}")

    for record, fields in records.items():
        members = [(index, field, f"uint{max(8, 8 << (len(cells) - 1).bit_length())}_t")
                   for index, (field, cells) in enumerate(fields.items())]
        fill = [f"struct {record} r;"]
        fill += [f"{{ {kind} *m = &r.{field}; *m = ({kind})v[{index}]; }}"
                 for index, field, kind in members]
        export(f"{record}_write", fill + [f"{record}_write((const struct {record} *)&r);"])
        export(f"{record}_read", fill + [f"{record}_read(&r);"]
               + [f"v[{index}] = r.{field};" for index, field, _ in members])
        for field in fields:
            export(f"{record}_get_{field}", [f"v[0] = {record}_get_{field}();"])
            export(f"{record}_set_{field}", [f"{record}_set_{field}(v[0]);"])
    return code


class Unit:
    """Every processor's firmware, linked into one program, with the memory that they share."""

    def __init__(self, rng, seed, paths, records):
        for name, path in paths.items():
            save(f"{name}.c", firmware(rng, name, path, records[name]))
        # A second file of the same program has one of the headers too.
        name = next(iter(paths))
        save("bus.c", [BUS, BUS.replace("extern ", "")]
             + [STYLES[0].replace("N", str(width)) for width in paths[name].widths]
             + [f'#include "{name}_{index}.h"' for index in range(len(records[name]) + 1)])
        standard = ["-std=c99", "-std=c11", "-std=c17", "-std=c2x"][seed % 4]
        sources = ["bus.c"] + [f"{name}.c" for name in paths]
        subprocess.run(["cc", standard, rng.choice(["-O0", "-O2"]), *WARNINGS, "-shared", "-fPIC",
                        *sources, "-o", f"unit{seed}.so"], check=True)

        self.paths, self.rng = paths, rng
        self.library = ctypes.CDLL(f"./unit{seed}.so")
        self.load = ctypes.CFUNCTYPE(c_uint64, c_int, c_uint64)(self.on_load)
        self.store = ctypes.CFUNCTYPE(None, c_int, c_uint64, c_uint64)(self.on_store)
        for symbol, callback in [("bus_load", self.load), ("bus_store", self.store)]:
            pointer = ctypes.c_void_p.in_dll(self.library, symbol)
            pointer.value = ctypes.cast(callback, ctypes.c_void_p).value

    def on_load(self, width, address):
        self.accesses.append(f"load{width}({address:#x}")
        return self.path.load(next(self.views, self.memory), width, address)

    def on_store(self, width, address, value):
        self.accesses.append(f"store{width}({address:#x}")
        self.path.store(self.memory, width, address, value)
        self.history.append(dict(self.memory))

    def call(self, name, function, count, views=()):
        """Calls a function on random values, and returns them as it leaves them.

        Its loads see each of `views` in turn. `history` gets memory as it is after each store.
        """
        self.path, self.views = self.paths[name], iter(views)
        self.accesses, self.history = [], [dict(self.memory)]
        values = (c_uint64 * count)(*[self.rng.getrandbits(64) for _ in range(count)])
        getattr(self.library, f"{name}_{function}")(values)
        return list(values)


def unrolled(header):
    """Returns a header's text with a line for each store that a loop makes."""
    def stores(loop):
        length, step, store, start = loop.groups()
        return "".join(f"{store}({int(start, 16) + offset:#x})\n"
                       for offset in range(0, int(length, 16), int(step)))

    return re.sub(r"for .* < (\w+);.* \+= (\d)\) {\n +(store\d+)\(\((\w+) .*;\n", stores, header)


def values_in(memory, fields):
    return [int.from_bytes(bytes(memory[cell] for cell in cells), "little")
            for cells in fields.values()]


def check_writes(unit, name, function, fields, shown, padding=()):
    expected = {**unit.memory, **dict.fromkeys(padding, 0)}
    for cells, value in zip(fields.values(), unit.call(name, function, len(fields))):
        expected.update(zip(cells, value.to_bytes(8, "little")))
    assert unit.memory == expected, f"{name}'s {function} wrote wrongly"
    assert unit.accesses == shown_accesses(shown, name, "write"), (name, function, unit.accesses)


def check_reads(unit, name, function, fields, shown):
    found = unit.call(name, function, len(fields))
    assert found == values_in(unit.memory, fields), f"{name}'s {function} read wrongly"
    assert unit.accesses == shown_accesses(shown, name, "read"), (name, function, unit.accesses)


def check_overlap(unit, writer, reader, record, fields, last):
    """A read sees one state of a write for some of its loads, and a later state for the rest."""
    unit.call(writer, f"{record}_write", len(fields))
    history, position = unit.history, list(fields).index(last)
    old, new = values_in(history[0], fields), values_in(history[-1], fields)
    unit.call(reader, f"{record}_read", len(fields))
    loads = len(unit.accesses)
    for state in history:
        for early in range(loads + 1):
            for views in [[history[0]] * early + [state] * loads, [state] * early]:
                found = unit.call(reader, f"{record}_read", len(fields), views)
                assert found[position] == old[position] or found == new, (writer, reader, record)


def check_unit(rng, seed, paths, records, lasts, spans):
    # Each processor gets the records that transfers doesn't refuse for it.
    usable = {name: {record: fields for record, fields in records.items()
                     if lanes("transfers", "unit", f"-p{name}", f"-r{record}").returncode == 0}
              for name in paths}
    paths = {name: path for name, path in paths.items() if usable[name]}
    unit = Unit(rng, seed, paths, usable)
    used = [cell for fields in records.values() for cells in fields.values() for cell in cells]
    used += [cell for span, _ in spans.values() for cell in span]
    unit.memory = {cell // 16 * 16 + lane: rng.randrange(256)
                   for cell in used for lane in range(16)}
    recipes = sections("recipes")
    for name in paths:
        for record, fields in usable[name].items():
            shown = sections("transfers", f"-p{name}", f"-r{record}")[record]
            padding = padding_of(record, records, spans)
            assert not any(cell in padding for others in records.values()
                           for cells in others.values() for cell in cells), "a field would be lost"

            # Stale bytes are left in the padding, before the whole write and again after it.
            unit.memory.update({cell: rng.randrange(1, 256) for cell in padding})
            check_writes(unit, name, f"{record}_write", fields, shown, padding)
            unit.memory.update({cell: rng.randrange(1, 256) for cell in padding})
            check_reads(unit, name, f"{record}_read", fields, shown)
            for field, cells in fields.items():
                recipe = recipes[f"{record}.{field}"]
                check_writes(unit, name, f"{record}_set_{field}", {field: cells}, recipe)
                setter = unit.accesses
                check_reads(unit, name, f"{record}_get_{field}", {field: cells}, recipe)
                if record in lasts and field == lasts[record][0]:
                    assert sum("store" in each for each in setter) == 1, (name, record, setter)
                    assert len(unit.accesses) == 1, (name, record, unit.accesses)
                shown += [line for line in recipe if line.split()[0] == name]

            # The header's stores have the same comments as the ones that are shown, in order.
            stores = r"(store\d+\(0x\w+).*?( +//.*)?\n"
            header = unrolled(lanes("header", "unit", name, f"-r{record}").stdout)
            assert re.findall(stores, header) \
                == re.findall(stores, "\n".join(shown) + "\n"), (name, record)

            for reader in paths:
                if record in lasts and record in usable[reader]:
                    check_overlap(unit, name, reader, record, fields, lasts[record][0])


if not shutil.which("cc"):
    save(os.environ["SKIP_FILE"], ["there's no C compiler called cc"])
    sys.exit()

for seed in range(80):
    rng = random.Random(seed)
    lines, *described = random_records(rng, has_sizes=seed >= 40)
    save("unit", lines)
    try:
        check_unit(rng, seed, *described)
    except Exception:
        print(f"With seed {seed}:", *lines, sep="\n")
        raise
