#!/usr/bin/env python3
"""Captures patterns on a model of random hardware, and replays them on every candidate wiring."""
import itertools
import random

from hardware import WIDTHS, Path
from harness import lanes, save
from units import bridge_lines, processor_line, random_bridge, random_widths


def random_loads(rng, path):
    """Returns a capture's lines, and each of its loads with the memory that it saw."""
    lines, loads = ["processor p"], []
    for _ in range(rng.randint(1, 2)):
        base = rng.choice([0, 0x100, 2**64 - 32])
        pattern = rng.choices(range(rng.choice([2, 4, 256])), k=32)
        memory = dict(enumerate(pattern, base))
        lines.append(f"memory {base:#x} {bytes(pattern).hex(' ')}")
        for _ in range(rng.randint(1, 3)):
            width = rng.choice(path.widths)
            address = base + rng.randrange(0, 32, width // 8)
            misread_bit = rng.random() < 0.05
            value = path.load(memory, width, address) ^ misread_bit
            loads.append((memory, width, address, value))
            lines.append(f"load{width} {address:#x} = {value:#x}")
    return lines, loads


def explains(path, loads):
    return all(width in path.widths and path.load(memory, width, address) == value
               for memory, width, address, value in loads)


def first_difference(paths):
    """Returns what to say of the first path that isn't like the first of all."""
    for path in paths[1:]:
        for width in WIDTHS:
            if (width in path.widths) != (width in paths[0].widths):
                return f"only some of these allow {width}-bit accesses"
            if loads := telling_loads([paths[0], path], [width]):
                return loads[0]
    return "these wirings all move bytes alike, so no capture can tell them apart"


def telling_loads(paths, widths):
    """Returns the advice for each load that all the paths allow, and that would rule some out."""
    return [f"to rule some out, capture a load{width} at offset {offset} of 16 different bytes"
            for width in widths if all(width in path.widths for path in paths)
            for offset in range(0, 16, width // 8)
            if len({path.load(range(16), width, offset) for path in paths}) > 1]


match_counts, dead_ends = set(), 0
for seed in range(500):
    rng = random.Random(seed)
    bridges = {f"b{index}": random_bridge(rng) for index in range(5)}
    order, widths = rng.choice(["little", "big"]), random_widths(rng)
    stages = [rng.sample(list(bridges), rng.randint(1, 4)) for _ in range(rng.randint(0, 4))]
    paths = {names: Path(order, widths, [bridges[name] for name in names])
             for names in itertools.product(*stages)}
    usable = [path for path in paths.values() if path.widths]
    if not usable:
        continue

    unit = bridge_lines(bridges) + [processor_line("p", order, widths, list(map("|".join, stages)))]
    capture, loads = random_loads(rng, rng.choice(usable))
    save("unit", unit)
    save("capture", capture)
    matches = [names for names, path in paths.items() if explains(path, loads)]
    result = lanes("identify", "unit", "capture")
    context = "\n".join([f"With seed {seed}:", *unit, *capture, result.stdout, result.stderr])
    assert result.stdout.splitlines() == [
        " ".join(["p", "via", *names]) if names else "p" for names in matches], context
    assert result.returncode == (0 if matches else 1), context
    match_counts.add(len(matches))

    if len(matches) > 1:
        listed = [paths[names] for names in matches]
        first, helpful = first_difference(listed), telling_loads(listed, WIDTHS)
        is_dead_end = bool(helpful) and first not in helpful
        dead_ends += is_dead_end
        expected = helpful if is_dead_end else [first]
        assert result.stderr in [f"lanes: {advice}\n" for advice in expected], context

assert {0, 1, 2, 10} <= match_counts, "the captures should match none, one and many"
assert dead_ends >= 10, "the first difference should often be one that a board may not show"
