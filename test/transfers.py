#!/usr/bin/env python3
"""Compares what transfers prints for random units with a search over a model of the hardware."""
from harness import lanes, save, try_seeds
from units import random_unit


def best_accesses(path, cells, is_write):
    """Returns the address and width of each access in the best set that carries all the cells."""
    chosen = []
    for line in {cell // 16 * 16 for cell in cells}:
        wanted = frozenset(cell for cell in cells if cell // 16 * 16 == line)
        options = [(address, width, frozenset(path.cells(width, address)))
                   for width in path.widths for address in range(line, line + 16, width // 8)]
        best = {frozenset(): ((0, 0), [])}

        def search(left):
            if left not in best:
                ways = []
                for address, width, reached in options:
                    if min(left) in reached:
                        (first, second), rest = search(left - reached)
                        cost = (len(reached - wanted), 1) if is_write else (1, width)
                        total = first + cost[0], second + cost[1]
                        ways.append((total, rest + [(address, width)]))
                best[left] = min(ways)
            return best[left]

        chosen += search(wanted)[1]
    return sorted(chosen)


def expected_lines(unit, name, record):
    """Returns the lines for one processor and record, or None if its last field is split."""
    path, padding = unit.paths[name], record.padding()
    owners = {cell: field.full_name for cell, field in unit.owners().items()}
    lines = []
    for verb, is_write in [("read   load", False), ("write  store", True)]:
        with_last, others = [], []
        own = record.cells() | padding if is_write else record.cells()
        for address, width in best_accesses(path, own, is_write):
            reached = set(path.cells(width, address))
            carried = [field for field in record.fields if reached & set(field.cells)]
            names = [field.name for field in carried]
            if is_write and reached & padding:
                names.append("(padding)")
            line = f"  {name}  {verb}{width}({address:#x})  {', '.join(names)}"
            spare = dict.fromkeys(owners.get(cell, "unnamed bytes")
                                  for cell in sorted(reached - own))
            if is_write and spare:
                line += f"  // not atomic: rewrites {', '.join(spare)}"
            (with_last if record.last() in carried else others).append(line)
        if len(with_last) > 1:
            return None
        lines += others + with_last if is_write else with_last + others
    return lines


def clashing_line(unit, record):
    """Returns the line that's refused if another record has a field in this one's padding."""
    owners = unit.owners()
    for cell in sorted(record.padding()):
        if cell in owners:
            return max(record.line_number, owners[cell].line_number)


def check(unit, shown_paths, shown_records):
    """Returns why the command was refused, if it was."""
    options = [f"-p{name}" for name in shown_paths] + [f"-r{each.name}" for each in shown_records]
    result = lanes("transfers", "unit", *options)

    def expect_refusal(line_number):
        assert (result.returncode, result.stdout) == (2, ""), options
        assert result.stderr.startswith(f"lanes: unit:{line_number}: "), result.stderr

    expected = []
    for record in shown_records or unit.records:
        expected.append(record.name)
        if line_number := clashing_line(unit, record):
            expect_refusal(line_number)
            return "padding"
        for name in shown_paths or unit.paths:
            accesses = expected_lines(unit, name, record)
            if accesses is None:
                expect_refusal(record.last().line_number)
                return "last"
            expected += accesses
    assert (result.returncode, result.stdout.splitlines()) == (0, expected), (options, expected)


def check_unit(rng, has_sizes):
    """Checks the whole unit, and then one record for each processor. Returns what each gave."""
    unit = random_unit(rng, has_sizes)
    save("unit", unit.lines)
    return [check(unit, [], [])] + [
        check(unit, [name], [rng.choice(unit.records)]) for name in unit.paths]


for has_sizes in [False, True]:
    refusals = sum(try_seeds(300, lambda _seed, rng: check_unit(rng, has_sizes)), [])
    assert refusals.count("last") > 100 and refusals.count(None) > len(refusals) / 2, \
        "both outcomes should be common"
    assert not has_sizes or refusals.count("padding") > 50, "so should a field in padding"
