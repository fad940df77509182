#!/usr/bin/env python3
"""Compares what transfers prints for random units with a search over a model of the hardware."""
import random

from hardware import lanes, padding_of, random_records, save


def best_accesses(path, cells, is_write):
    """Returns the address and width of each access in the best set that carries all the cells."""
    chosen = []
    for line in {cell // 16 * 16 for cell in cells}:
        wanted = frozenset(cell for cell in cells if cell // 16 * 16 == line)
        options = [(address, width, frozenset(path.cells(width, address)))
                   for width in path.widths for address in range(line, line + 16, width // 8)]
        best = {frozenset(): ((0, 0), [])}

        def search(left):
            if left not in best:
                ways = []
                for address, width, reached in options:
                    if min(left) in reached:
                        (first, second), rest = search(left - reached)
                        cost = (len(reached - wanted), 1) if is_write else (1, width)
                        total = first + cost[0], second + cost[1]
                        ways.append((total, rest + [(address, width)]))
                best[left] = min(ways)
            return best[left]

        chosen += search(wanted)[1]
    return sorted(chosen)


def expected_lines(name, path, record, records, last, padding):
    """Returns the lines for one record and processor, or None if its last field is split."""
    owners = {cell: f"{owner}.{field}" for owner, fields in records.items()
              for field, cells in fields.items() for cell in cells}
    held = {cell for cells in records[record].values() for cell in cells}
    lines = []
    for verb, is_write in [("read   load", False), ("write  store", True)]:
        with_last, others = [], []
        own = held | padding if is_write else held
        for address, width in best_accesses(path, own, is_write):
            reached = set(path.cells(width, address))
            carried = [field for field, cells in records[record].items() if reached & set(cells)]
            if is_write and reached & padding:
                carried.append("(padding)")
            line = f"  {name}  {verb}{width}({address:#x})  {', '.join(carried)}"
            spare = dict.fromkeys(owners.get(cell, "unnamed bytes")
                                  for cell in sorted(reached - own))
            if is_write and spare:
                line += f"  // not atomic: rewrites {', '.join(spare)}"
            (with_last if last in carried else others).append(line)
        if len(with_last) > 1:
            return None
        lines += others + with_last if is_write else with_last + others
    return lines


def clashing_line(record, lines, records, spans):
    """Returns the line that's refused if another record has a field in this one's padding."""
    for cell in sorted(padding_of(record, records, spans)):
        for owner, fields in records.items():
            for index, cells in enumerate(fields.values()):
                if cell in cells:
                    start = [line.split()[:2] for line in lines].index(["record", owner]) + 1
                    return max(spans[record][1], start + 1 + index)


def check(shown_paths, shown_records, lines, paths, records, lasts, spans):
    """Returns why the command was refused, if it was."""
    options = [f"-p{name}" for name in shown_paths] + [f"-r{name}" for name in shown_records]
    result = lanes("transfers", "unit", *options)

    def expect_refusal(line_number):
        assert (result.returncode, result.stdout) == (2, ""), options
        assert result.stderr.startswith(f"lanes: unit:{line_number}: "), result.stderr

    expected = []
    for record in shown_records or records:
        expected.append(record)
        if line_number := clashing_line(record, lines, records, spans):
            expect_refusal(line_number)
            return "padding"
        last, line_number = lasts.get(record, (None, None))
        padding = padding_of(record, records, spans)
        for name in shown_paths or paths:
            accesses = expected_lines(name, paths[name], record, records, last, padding)
            if accesses is None:
                expect_refusal(line_number)
                return "last"
            expected += accesses
    assert (result.returncode, result.stdout.splitlines()) == (0, expected), (options, expected)


for has_sizes in [False, True]:
    refusals = []
    for seed in range(300):
        rng = random.Random(seed)
        unit = random_records(rng, has_sizes)
        lines, paths, records, *_ = unit
        save("unit", lines)
        try:
            refusals.append(check([], [], *unit))
            for name in paths:
                refusals.append(check([name], [rng.choice(list(records))], *unit))
        except Exception:
            print(f"With seed {seed}:", *lines, sep="\n")
            raise
    assert refusals.count("last") > 100 and refusals.count(None) > len(refusals) / 2, \
        "both outcomes should be common"
    assert not has_sizes or refusals.count("padding") > 50, "so should a field in padding"
