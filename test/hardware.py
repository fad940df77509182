"""A plain model of the hardware, written from README.md, and random units to try on it.

It follows one access at a time through the bridges, and composes no permutations.
"""
import os
import re
import subprocess

WIDTHS = [8, 16, 32, 64]

WARNINGS = ["-pedantic", "-Wall", "-Wextra", "-Wconversion", "-Wshadow", "-Wstrict-prototypes",
            "-Wmissing-prototypes", "-Wundef", "-Werror"]


def lanes(*arguments):
    return subprocess.run([os.environ["PROGRAM"], *arguments], capture_output=True, text=True)


def save(name, lines):
    with open(name, "w") as file:
        file.write("\n".join(lines) + "\n")


def swap_pairs(data, size):
    parts = [data[at:at + size] for at in range(0, len(data), size)]
    return [byte for at in range(0, len(parts), 2) for byte in parts[at + 1] + parts[at]]


def take_step(step, address, data):
    """Returns the address and the bytes of an access after one step of a bridge."""
    name, *words = step.split()
    numbers = [int(word) for word in words]
    if name == "reverse":
        data = data[::-1]
    elif name == "order":
        data = [data[numbers.index(place)] for place in range(len(data))]
    elif name == "xor":
        address ^= numbers[0]
    elif name == "swap-address-bits":
        bits = [address >> bit & 1 for bit in range(64)]
        bits[numbers[0]], bits[numbers[1]] = bits[numbers[1]], bits[numbers[0]]
        address = sum(value << bit for bit, value in enumerate(bits))
    elif name != "straight":
        data = swap_pairs(data, {"swap-bytes": 1, "swap-halves": 2, "swap-words": 4}[name])
    return address, data


class Path:
    """A processor and its bridges. Each bridge maps a width to a list of steps."""

    def __init__(self, order, widths, bridges):
        self.order, self.bridges = order, bridges
        self.widths = [width for width in widths if all(width in bridge for bridge in bridges)]

    def cells(self, width, address):
        """Returns where in memory each byte of an access is, least significant first."""
        assert width in self.widths, f"the path doesn't allow width {width}"
        assert address % (width // 8) == 0, f"{address:#x} isn't aligned for width {width}"
        data = list(range(width // 8))
        if self.order == "big":
            data.reverse()
        for bridge in self.bridges:
            for step in bridge[width]:
                address, data = take_step(step, address, data)
        return [address + data.index(byte) for byte in range(width // 8)]

    def load(self, memory, width, address):
        return int.from_bytes(bytes(memory[cell] for cell in self.cells(width, address)), "little")

    def store(self, memory, width, address, value):
        for byte, cell in enumerate(self.cells(width, address)):
            memory[cell] = value >> 8 * byte & 0xFF


def random_step(rng, width):
    size = width // 8
    # To keep an access aligned, the bits have to be both below its width, or neither.
    first_bit = rng.randrange(4)
    second_bit = rng.choice([bit for bit in range(4) if (2**bit < size) == (2**first_bit < size)])
    return rng.choice([
        "straight",
        "reverse",
        "order " + " ".join(map(str, rng.sample(range(size), size))),
        f"xor {rng.randrange(0, 16, size)}",
        f"swap-address-bits {first_bit} {second_bit}",
        *["swap-bytes", "swap-halves", "swap-words"][:size.bit_length() - 1],
    ])


def random_bridge(rng):
    widths = [width for width in WIDTHS if rng.random() < 0.8]
    return {width: [random_step(rng, width) for _ in range(rng.randint(1, 2))] for width in widths}


def random_widths(rng):
    return sorted(rng.sample(WIDTHS, rng.randint(1, 4)))


def bridge_lines(bridges):
    lines = []
    for name, bridge in bridges.items():
        lines.append(f"bridge {name}")
        lines += [f"  {width}: {', '.join(steps)}" for width, steps in bridge.items()]
    return lines


def processor_line(name, order, widths, via):
    line = f"processor {name} {order} widths {' '.join(map(str, widths))}"
    return f"{line} via {' '.join(via)}" if via else line


def random_paths(rng):
    """Returns the lines that describe some bridges and processors, and their paths by name."""
    bridges = {f"b{index}": random_bridge(rng) for index in range(4)}
    lines, paths = bridge_lines(bridges), {}
    while len(paths) < 4:
        order, widths = rng.choice(["little", "big"]), random_widths(rng)
        via = rng.choices(list(bridges), k=rng.randint(0, 3))
        path = Path(order, widths, [bridges[name] for name in via])
        if path.widths:
            name = f"p{len(paths)}"
            paths[name] = path
            lines.append(processor_line(name, order, widths, via))
    return lines, paths


def random_field(rng, paths, layout, base, room):
    """Returns the offset and the cells of a field that's declared in the `room` bytes from base."""
    if layout == "like p0":
        size = rng.choice(paths["p0"].widths) // 8
        offset = rng.randrange(-base % size, room, size)
        return offset, paths["p0"].cells(8 * size, base + offset)
    size = rng.randint(1, 8)
    offset = rng.randint(0, room - size)
    cells = [base + offset + byte for byte in range(size)]
    return offset, cells[::-1] if layout == "big" else cells


def random_unit(rng):
    """Returns a description's lines, its paths by name, and the cells of each of its fields."""
    (lines, paths), fields = random_paths(rng), {}
    base = rng.choice([0, 0x1008, 2**64 - 64])
    for record, layout in enumerate(["like p0", "little", "big"]):
        lines.append(f"record r{record} at {base:#x} {layout}")
        for field in range(5):
            offset, cells = random_field(rng, paths, layout, base, 64)
            if not any(cell in taken for taken in fields.values() for cell in cells):
                fields[f"r{record}.f{field}"] = cells
                lines.append(f"  u{8 * len(cells)} f{field} at {offset}")
    return lines, paths, fields


def random_sized_unit(rng):
    """Like random_unit, but most records have a size, and it also returns their spans and lines.

    Each record begins close to the end of the one before, so some share bytes of their spans.
    """
    (lines, paths), fields, spans = random_paths(rng), {}, {}
    base = rng.choice([0, 0x1008, 2**64 - 128]) + rng.randrange(8)
    for record in ["r0", "r1", "r2"]:
        members = {}
        while not members:
            layout = rng.choice(["like p0", "little", "big"])
            span = range(base, base + rng.randint(1, 32))
            for field in range(rng.randint(1, 6)):
                offset, cells = random_field(rng, paths, layout, base, len(span) + 8)
                taken = {cell for cells in fields.values() for cell in cells}
                if all(cell in span and cell not in taken for cell in cells):
                    fields[f"{record}.f{field}"] = cells
                    members[field] = f"  u{8 * len(cells)} f{field} at {offset}"
        lines.append(f"record {record} at {base:#x} {layout}")
        if rng.random() < 0.8:
            lines[-1] += f" size {len(span)}"
            spans[record] = span, len(lines)
        lines += members.values()
        base = max(0, span.stop + rng.randint(-3, 2))
    return lines, paths, fields, spans


def random_records(rng, has_sizes):
    """Like random_unit, but groups the fields by record, and adds the last fields and the spans."""
    lines, paths, fields, spans = random_sized_unit(rng) if has_sizes else (*random_unit(rng), {})
    records = {}
    for name, cells in fields.items():
        record, field = name.split(".")
        records.setdefault(record, {})[field] = cells

    # A small field is less often split, so it's more often chosen.
    lasts = {}
    for record, members in records.items():
        if rng.random() < 0.7:
            last = min(rng.choices(list(members), k=3), key=lambda field: len(members[field]))
            start = [line.split()[:2] for line in lines].index(["record", record])
            at = start + 1 + list(members).index(last)
            lines[at] += " last"
            lasts[record] = last, at + 1
    return lines, paths, records, lasts, spans


def padding_of(record, records, spans):
    span, _ = spans.get(record, ([], None))
    return set(span) - {cell for cells in records[record].values() for cell in cells}


def sections(command, *options):
    """Returns the indented lines that a command prints under each heading."""
    result = lanes(command, "unit", *options)
    assert result.returncode == 0, result.stderr
    found = {}
    for line in result.stdout.splitlines():
        if line.startswith(" "):
            body.append(line)
        else:
            body = found[line.split(":")[0]] = []
    return found


def shown_accesses(lines, name, direction):
    """Lists the accesses in what transfers or recipes printed, with a load before each merge."""
    accesses = []
    for line in lines:
        if line.split()[:2] == [name, direction]:
            access = re.search(r"(load|store)\d+\(\w+", line).group()
            accesses += [access.replace("store", "load")] * ("not atomic" in line) + [access]
    return accesses
