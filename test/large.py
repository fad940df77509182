#!/usr/bin/env python3
"""Runs each command on input that's far larger than a real unit's, and prints the times."""
import random
import time

from hardware import WIDTHS, Path
from harness import lanes, save
from units import bridge_lines, processor_line, random_step

rng = random.Random(1)


def timed(label, *arguments):
    start = time.monotonic()
    result = lanes(*arguments)
    print(f"{label}: {time.monotonic() - start:.2f} s")
    assert result.returncode == 0, result.stderr
    return result.stdout


def capture_lines(path, line_count):
    lines = ["processor p"]
    for base in range(0, 16 * line_count, 16):
        pattern = rng.sample(range(256), 16)
        memory = dict(enumerate(pattern, base))
        lines.append(f"memory {base:#x} {bytes(pattern).hex(' ')}")
        for width in WIDTHS:
            for address in range(base, base + 16, width // 8):
                lines.append(f"load{width} {address:#x} = {path.load(memory, width, address):#x}")
    return lines


def check_identify(label, bridges, stages, truth, line_count):
    via = ["|".join(stage) for stage in stages]
    save("unit", bridge_lines(bridges) + [processor_line("p", "big", WIDTHS, via)])
    path = Path("big", WIDTHS, [bridges[name] for name in truth])
    save("capture", capture_lines(path, line_count))
    found = timed(label, "identify", "unit", "capture").splitlines()
    assert f"p via {' '.join(truth)}" in found


bridges = {f"b{index}": {width: [random_step(rng, width) for _ in range(3)] for width in WIDTHS}
           for index in range(10)}
names = list(bridges)

lines = bridge_lines(bridges)
for index in range(8):
    lines.append(processor_line(f"p{index}", "big", WIDTHS[index % 4:], rng.choices(names, k=5)))
for record in range(200):
    lines.append(f"record r{record} at {record * 1024} little")
    lines += [f"  u{8 * rng.randint(1, 8)} f{field} at {9 * field}" for field in range(100)]
save("unit", lines)
assert timed("paths", "paths", "unit").count("\n") == 8 + 20
assert timed("layout of 20,000 fields", "layout", "unit").count("\n") == 20_000 * (1 + 20)
assert timed("their recipes", "recipes", "unit").count(" read   ") >= 20_000 * 8
assert timed("their transfers", "transfers", "unit").count(" write  ") >= 200 * 8 * 100
assert timed("their header", "header", "unit", "p0").count("_get_f") == 20_000

fields = [f"  u{8 * rng.randint(1, 8)} f{field} at {9 * field}" for field in range(50_000)]
save("unit", ["processor p big widths 16 64", "record r at 0 little", *fields, "u8 z at 8 last"])
shown = timed("transfers of one record of 50,000 fields", "transfers", "unit").splitlines()
assert [at for at, line in enumerate(shown) if " z" in line] == [1, len(shown) - 1]
assert timed("its header", "header", "unit", "p").count("_get_f") == 50_000

# The largest spans, end to end up to the last address, stored a byte at a time.
lines = ["processor p big widths 8"]
for record in range(10):
    base = 2**64 - 65536 * (record + 1)
    lines += [f"record r{record} at {base} big size 65536", "u8 z at 9 last"]
save("unit", lines)
shown = timed("transfers of 10 records of 65,536 bytes", "transfers", "unit")
assert shown.count("(padding)") == 10 * 65535 and shown.endswith(" z\n")
assert timed("their header", "header", "unit", "p").count("lanes_offset < 0xfff6;") == 10

check_identify("30,000 loads", bridges, [names] * 2, names[:2], 1000)
check_identify("100 million unrelated wirings", bridges, [names] * 8, rng.choices(names, k=8), 1)

# The capture has address bit 3 flipped, which no mix of these bridges does.
flips = {f"x{index}": {width: [f"xor {rng.randrange(0, 8, width // 8)}"] for width in WIDTHS}
         for index in range(10)}
save("unit", bridge_lines(flips) + [processor_line("p", "big", WIDTHS, ["|".join(flips)] * 30)])
save("capture", capture_lines(Path("big", WIDTHS, [{width: ["xor 8"] for width in WIDTHS}]), 1))
result = lanes("identify", "unit", "capture")
assert (result.returncode, result.stdout) == (1, ""), "none of 10^30 wirings should match"

# Nothing gets past the last stage, so the choices before it needn't be tried.
via = ["|".join(names)] * 30 + ["cut"]
save("unit", bridge_lines({**bridges, "cut": {}}) + [processor_line("p", "big", WIDTHS, via)])
assert lanes("identify", "unit", "capture").returncode == 1
