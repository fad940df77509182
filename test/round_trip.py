#!/usr/bin/env python3
"""Runs the recipes, exactly as they're printed, on a model of random units' hardware.

It checks what paths and layout print against the same model.
"""
import re
from collections import defaultdict
from functools import partial

from hardware import WIDTHS
from harness import save, sections, try_seeds
from units import random_unit


def swap(size, value):
    return int.from_bytes((value % 256**size).to_bytes(size, "little"), "big")


def run(statements, path, memory, value=None):
    names = {"v": value}
    for width in WIDTHS:
        names[f"load{width}"] = partial(path.load, memory, width)
        names[f"store{width}"] = partial(path.store, memory, width)
        names[f"swap{width}"] = partial(swap, width // 8)
    for statement in statements:
        exec(statement.split("//")[0], names)
    return names["v"] % 2**64


def accessed_cells(statement, path):
    width, address = re.search(r"(?:load|store)(\d+)\((\w+)", statement).groups()
    return set(path.cells(int(width), int(address, 16)))


def check_warning(statement, path, cells, unit):
    owners = {cell: field.full_name for cell, field in unit.owners().items()}
    spare = accessed_cells(statement, path) - set(cells)
    _, warned, names = statement.partition("// not atomic: rewrites ")
    assert set(names.split(", ") if warned else []) == {
        owners.get(cell, "unnamed bytes") for cell in spare}, statement


def check_shortest(statements, path, cells, is_write, is_last):
    """No set of the accesses that the hardware can make does better than the recipe.

    For a last field, any single store is better than several.
    """
    def spare(reached):
        return len(reached - set(cells)) if is_write else 0

    best, single = {frozenset(): (0, 0)}, []
    for line in {cell // 16 * 16 for cell in cells}:
        for width in path.widths:
            for address in range(line, line + 16, width // 8):
                reached = set(path.cells(width, address))
                if reached.isdisjoint(cells):
                    continue
                if is_last and reached.issuperset(cells):
                    single.append((spare(reached), 1))
                for carried, (spare_so_far, count) in list(best.items()):
                    more = carried | reached.intersection(cells)
                    score = (spare_so_far + spare(reached), count + 1)
                    best[more] = min(score, best.get(more, score))
    found = sum(spare(accessed_cells(statement, path)) for statement in statements), len(statements)
    assert found == min(single or [best[frozenset(cells)]]), f"{statements} isn't the shortest"

    # Each line makes one access, and a load as well if it has spare bytes to put back.
    for statement in statements:
        expected = 2 if spare(accessed_cells(statement, path)) else 1
        assert len(re.findall(r"(?:load|store)\d+\(", statement)) == expected, statement


def check_recipes(rng, unit):
    printed, paths = sections("recipes"), unit.paths
    assert list(printed) == [field.full_name for field in unit.fields()]
    memory = {cell // 16 * 16 + lane: rng.randrange(256)
              for cell in unit.owners() for lane in range(16)}
    for field in unit.fields():
        cells, recipes = field.cells, defaultdict(list)
        for line in printed[field.full_name]:
            processor, direction, statement = line.split(None, 2)
            recipes[processor, direction].append(statement)
        for (processor, direction), statements in recipes.items():
            check_shortest(statements, paths[processor], cells, direction == "write", field.is_last)
        for writer, path in paths.items():
            # The value has stray bits above the field's size, which mustn't be stored.
            value = rng.getrandbits(64)
            expected = {**memory, **dict(zip(cells, value.to_bytes(8, "little")))}
            run(recipes[writer, "write"], path, memory, value)
            assert memory == expected, f"{writer} wrote {field.full_name} wrongly"
            for statement in recipes[writer, "write"]:
                check_warning(statement, path, cells, unit)
            for reader in paths:
                found = run(recipes[reader, "read"], paths[reader], memory)
                assert found == value % 256**len(cells), f"{reader} read {field.full_name} wrongly"


def check_layout(unit):
    printed, paths = sections("layout"), unit.paths
    for field in unit.fields():
        views = [(name, width) for name in paths for width in paths[name].widths]
        assert len(printed[field.full_name]) == len(views)
        for (name, width), line in zip(views, printed[field.full_name]):
            assert line.split()[:2] == [name, f"{width}-bit"], line
            found = []
            for address, ranges in re.findall(r"(0x\w+)(?:\[(.*?)\])?", line):
                reached = paths[name].cells(width, int(address, 16))
                for bits in (ranges or f"{width - 1}:0").split(","):
                    high, low = map(int, bits.split(":"))
                    found += reached[low // 8:high // 8 + 1][::-1]
            assert found == field.cells[::-1], f"{field.full_name}: {line}"


def check_paths(paths):
    printed = sections("paths")
    for name, path in paths.items():
        assert [line.split() for line in printed[name]] == [
            [f"{width}-bit"] + [f"{path.load(range(16), width, address):0{width // 4}x}"
                                for address in range(0, 16, width // 8)]
            for width in path.widths], name


def check_unit(_seed, rng):
    unit = random_unit(rng, has_sizes=False)
    save("unit", unit.lines)
    check_paths(unit.paths)
    check_layout(unit)
    check_recipes(rng, unit)


try_seeds(300, check_unit)
