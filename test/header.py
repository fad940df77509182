#!/usr/bin/env python3
"""Compiles the headers of random units, and runs their functions on a model of the hardware."""
import ctypes
import re
from ctypes import c_int, c_uint64

from compiler import cc, exported, skip_without
from harness import lanes, save, sections, shown_accesses, try_seeds
from units import random_unit

BUS = """
#include <stdint.h>
extern uint64_t (*bus_load)(int, uint64_t);
extern void (*bus_store)(int, uint64_t, uint64_t);
"""

# Ways to define the accesses. The last evaluates its arguments twice, and has names of its own.
STYLES = [
    """static inline uint64_t loadN(uint64_t a) { return bus_load(N, a); }
       static inline void storeN(uint64_t a, uint64_t v) { bus_store(N, a, v); }""",
    """static inline uintN_t loadN(uint64_t a) { return (uintN_t)bus_load(N, a); }
       static inline void storeN(uint64_t a, uintN_t v) { bus_store(N, a, v); }""",
    """#define loadN(a) (uintN_t)bus_load(N, a)
       #define storeN(a, x) bus_store(N, a, x)""",
    """#define loadN(a) ((void)(a), bus_load(N, a))
       #define storeN(a, x) { uint64_t t = x, v = x, value = x; \\
                              bus_store(N, a, t & v & value); }""",
]


def firmware(rng, name, path, records):
    """Returns C that includes one processor's headers, and lets Python call what they define."""
    style = rng.choice(STYLES)
    code = [BUS] + [style.replace("N", str(width)) for width in path.widths]
    each_record = [f"-r{record.name}" for record in records]
    choices = [[option] for option in each_record] + [each_record]
    for index, options in enumerate(rng.sample(choices, len(choices))):
        result = lanes("header", "unit", name, *options)
        assert result.returncode == 0, result.stderr
        save(f"{name}_{index}.h", [result.stdout])
        code += [f'#include "{name}_{index}.h"'] * 2

    def export(function, body):
        code.append(exported(f"void {name}_{function}(uint64_t *v)", " ".join(body)))

    for record in records:
        tag = record.name
        members = [(index, field.name, f"uint{max(8, 8 << (len(field.cells) - 1).bit_length())}_t")
                   for index, field in enumerate(record.fields)]
        fill = [f"struct {tag} r;"]
        fill += [f"{{ {kind} *m = &r.{member}; *m = ({kind})v[{index}]; }}"
                 for index, member, kind in members]
        export(f"{tag}_write", fill + [f"{tag}_write((const struct {tag} *)&r);"])
        export(f"{tag}_read", fill + [f"{tag}_read(&r);"]
               + [f"v[{index}] = r.{member};" for index, member, _ in members])
        for field in record.fields:
            export(f"{tag}_get_{field.name}", [f"v[0] = {tag}_get_{field.name}();"])
            export(f"{tag}_set_{field.name}", [f"{tag}_set_{field.name}(v[0]);"])
    return code


class Board:
    """Every processor's firmware, linked into one program, with the memory that they share."""

    def __init__(self, rng, seed, paths, records):
        for name, path in paths.items():
            save(f"{name}.c", firmware(rng, name, path, records[name]))
        # A second file of the same program has one of the headers too.
        name = next(iter(paths))
        save("bus.c", [BUS, BUS.replace("extern ", "")]
             + [STYLES[0].replace("N", str(width)) for width in paths[name].widths]
             + [f'#include "{name}_{index}.h"' for index in range(len(records[name]) + 1)])
        standard = ["-std=c99", "-std=c11", "-std=c17", "-std=c2x"][seed % 4]
        sources = ["bus.c"] + [f"{name}.c" for name in paths]
        level = rng.choice(["-O0", "-O2"])
        cc(standard, level, "-shared", "-fPIC", *sources, "-o", f"unit{seed}.so")

        self.paths, self.rng = paths, rng
        self.library = ctypes.CDLL(f"./unit{seed}.so")
        self.load = ctypes.CFUNCTYPE(c_uint64, c_int, c_uint64)(self.on_load)
        self.store = ctypes.CFUNCTYPE(None, c_int, c_uint64, c_uint64)(self.on_store)
        for symbol, callback in [("bus_load", self.load), ("bus_store", self.store)]:
            pointer = ctypes.c_void_p.in_dll(self.library, symbol)
            pointer.value = ctypes.cast(callback, ctypes.c_void_p).value

    def on_load(self, width, address):
        self.accesses.append(f"load{width}({address:#x}")
        return self.path.load(next(self.views, self.memory), width, address)

    def on_store(self, width, address, value):
        self.accesses.append(f"store{width}({address:#x}")
        self.path.store(self.memory, width, address, value)
        self.history.append(dict(self.memory))

    def call(self, name, function, count, views=()):
        """Calls a function on random values, and returns them as it leaves them.

        Its loads see each of `views` in turn. `history` gets memory as it is after each store.
        """
        self.path, self.views = self.paths[name], iter(views)
        self.accesses, self.history = [], [dict(self.memory)]
        values = (c_uint64 * count)(*[self.rng.getrandbits(64) for _ in range(count)])
        getattr(self.library, f"{name}_{function}")(values)
        return list(values)


def unrolled(header):
    """Returns a header's text with a line for each store that a loop makes."""
    def stores(loop):
        length, step, store, start = loop.groups()
        return "".join(f"{store}({int(start, 16) + offset:#x})\n"
                       for offset in range(0, int(length, 16), int(step)))

    return re.sub(r"for .* < (\w+);.* \+= (\d)\) {\n +(store\d+)\(\((\w+) .*;\n", stores, header)


def values_in(memory, fields):
    return [int.from_bytes(bytes(memory[cell] for cell in field.cells), "little")
            for field in fields]


def check_writes(board, name, function, fields, shown, padding=()):
    expected = {**board.memory, **dict.fromkeys(padding, 0)}
    for field, value in zip(fields, board.call(name, function, len(fields))):
        expected.update(zip(field.cells, value.to_bytes(8, "little")))
    assert board.memory == expected, f"{name}'s {function} wrote wrongly"
    assert board.accesses == shown_accesses(shown, name, "write"), (name, function, board.accesses)


def check_reads(board, name, function, fields, shown):
    found = board.call(name, function, len(fields))
    assert found == values_in(board.memory, fields), f"{name}'s {function} read wrongly"
    assert board.accesses == shown_accesses(shown, name, "read"), (name, function, board.accesses)


def check_overlap(board, writer, reader, record):
    """A read sees one state of a write for some of its loads, and a later state for the rest."""
    fields = record.fields
    board.call(writer, f"{record.name}_write", len(fields))
    history, position = board.history, fields.index(record.last())
    old, new = values_in(history[0], fields), values_in(history[-1], fields)
    board.call(reader, f"{record.name}_read", len(fields))
    loads = len(board.accesses)
    for state in history:
        for early in range(loads + 1):
            for views in [[history[0]] * early + [state] * loads, [state] * early]:
                found = board.call(reader, f"{record.name}_read", len(fields), views)
                assert found[position] == old[position] or found == new, (writer, reader, record)


def check_unit(seed, rng):
    unit = random_unit(rng, has_sizes=seed >= 40)
    save("unit", unit.lines)

    # Each processor gets the records that transfers doesn't refuse for it.
    usable = {name: [record for record in unit.records
                     if lanes("transfers", "unit", f"-p{name}", f"-r{record.name}").returncode == 0]
              for name in unit.paths}
    paths = {name: path for name, path in unit.paths.items() if usable[name]}
    board = Board(rng, seed, paths, usable)
    used = [*unit.owners(), *[cell for record in unit.records for cell in record.span]]
    board.memory = {cell // 16 * 16 + lane: rng.randrange(256)
                    for cell in used for lane in range(16)}
    recipes = sections("recipes")
    for name in paths:
        for record in usable[name]:
            tag, padding = record.name, record.padding()
            shown = sections("transfers", f"-p{name}", f"-r{tag}")[tag]
            assert padding.isdisjoint(unit.owners()), "a field would be lost"

            # Stale bytes are left in the padding, before the whole write and again after it.
            board.memory.update({cell: rng.randrange(1, 256) for cell in padding})
            check_writes(board, name, f"{tag}_write", record.fields, shown, padding)
            board.memory.update({cell: rng.randrange(1, 256) for cell in padding})
            check_reads(board, name, f"{tag}_read", record.fields, shown)
            for field in record.fields:
                recipe = recipes[field.full_name]
                check_writes(board, name, f"{tag}_set_{field.name}", [field], recipe)
                setter = board.accesses
                check_reads(board, name, f"{tag}_get_{field.name}", [field], recipe)
                if field.is_last:
                    assert sum("store" in each for each in setter) == 1, (name, tag, setter)
                    assert len(board.accesses) == 1, (name, tag, board.accesses)
                shown += [line for line in recipe if line.split()[0] == name]

            # The header's stores have the same comments as the ones that are shown, in order.
            stores = r"(store\d+\(0x\w+).*?( +//.*)?\n"
            header = unrolled(lanes("header", "unit", name, f"-r{tag}").stdout)
            assert re.findall(stores, header) \
                == re.findall(stores, "\n".join(shown) + "\n"), (name, tag)

            for reader in paths:
                if record.last() and record in usable[reader]:
                    check_overlap(board, name, reader, record)


skip_without("cc")

try_seeds(80, check_unit)
