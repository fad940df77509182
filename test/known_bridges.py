#!/usr/bin/env python3
"""Checks that known bridges add little to the time that identify takes."""
import resource

from harness import lanes, save

BRIDGES = """
bridge b0
  32: order 2 3 1 0, xor 12
  64: order 3 5 0 1 6 4 2 7, xor 8
bridge b1
  32: order 0 2 3 1, xor 4
  64: order 6 2 1 3 5 0 7 4, xor 0
bridge b2
  32: order 1 0 2 3, xor 4
  64: order 2 6 1 7 4 0 3 5, xor 0
bridge b3
  32: order 3 1 0 2, xor 12
  64: order 2 1 7 0 5 6 4 3, xor 0
bridge b4
  32: order 2 1 3 0, xor 8
  64: order 2 3 6 1 0 4 5 7, xor 8
bridge b5
  32: order 0 2 1 3, xor 12
  64: order 0 3 7 1 4 5 2 6, xor 8
bridge b6
  32: order 2 3 1 0, xor 0
  64: order 5 6 2 0 3 4 7 1, xor 8
bridge b7
  32: order 1 3 2 0, xor 8
  64: order 5 2 1 0 7 6 3 4, xor 0
bridge b8
  32: order 0 3 1 2, xor 4
  64: order 5 6 2 3 4 0 7 1, xor 8
bridge b9
  32: order 2 0 3 1, xor 12
  64: order 1 7 3 2 6 0 5 4, xor 0
bridge mirror
  32: reverse
  64: reverse
bridge crossed
  32: swap-halves
  64: swap-words
bridge plain
  32: straight
  64: straight
bridge turned
  32: order 1 2 3 0
  64: swap-bytes
"""

CAPTURE = """
processor p
memory 0x200 a0 a1 a2 a3 a4 a5 a6 a7 a8 a9 aa ab ac ad ae af
load32 0x200 = 0xa1a3a2a0
load32 0x204 = 0xa5a7a6a4
load32 0x208 = 0xa9abaaa8
load32 0x20c = 0xadafaeac
load64 0x200 = 0xa4a7a0a5a1a3a2a6
load64 0x208 = 0xacafa8ada9abaaae
"""

MATCHES = """
b2 b9 b4 b1 b8 b5 b7 b8
b3 b1 b1 b7 b2 b8 b2 b6
b3 b2 b2 b4 b8 b4 b5 b1
b3 b2 b2 b6 b7 b9 b8 b9
b3 b5 b0 b5 b4 b1 b6 b0
b4 b2 b6 b6 b2 b3 b6 b1
b6 b1 b6 b6 b3 b5 b5 b4
b6 b4 b0 b6 b7 b8 b5 b2
b6 b6 b7 b8 b0 b4 b5 b2
b6 b8 b5 b1 b4 b4 b3 b6
b7 b9 b2 b8 b7 b7 b5 b7
b9 b1 b0 b2 b7 b7 b5 b9
""".strip().splitlines()

UNCERTAIN = "|".join(f"b{index}" for index in range(10))


def identify(via):
    """Returns the result, and the processor time, which other programs affect less than a clock."""
    save("unit", [BRIDGES, f"processor p little widths 32 64 via {' '.join(via)}"])
    start = resource.getrusage(resource.RUSAGE_CHILDREN).ru_utime
    result = lanes("identify", "unit", "capture")
    return result, resource.getrusage(resource.RUSAGE_CHILDREN).ru_utime - start


def check_time(label, seconds, without):
    print(f"{label}: {seconds:.2f} s, and {without:.2f} s without them")
    assert seconds < 2 * without + 0.5, f"{label} took {seconds / without:.0f} times as long"


save("capture", [CAPTURE])
plain, without = identify([UNCERTAIN] * 8)
result, seconds = identify([UNCERTAIN] * 8 + ["mirror", "turned", "plain", "crossed"])
assert result.stdout.splitlines() == [
    f"p via {match} mirror turned plain crossed" for match in MATCHES]
assert result.returncode == 0 and "alike" in result.stderr, result.stderr
check_time("four known bridges at the end", seconds, without)

# These cancel out, so they leave the same matches and advice wherever they're put.
KNOWN = ["mirror", "crossed", "crossed", "mirror"] * 3


def with_known(stages, gaps):
    return [name for gap in range(len(stages) + 1)
            for name in KNOWN * (gap in gaps) + stages[gap:gap + 1]]


assert plain.stdout
for gaps in [[0], [4], [7], [8], range(9)]:
    result, seconds = identify(with_known([UNCERTAIN] * 8, gaps))
    assert [line.split()[2:] for line in result.stdout.splitlines()] == [
        with_known(line.split()[2:], gaps) for line in plain.stdout.splitlines()]
    assert result.stderr == plain.stderr
    check_time(f"known bridges after {list(gaps)} uncertain ones", seconds, without)
