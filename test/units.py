"""Draws random units, each as a description and as the model's view of it."""
from dataclasses import dataclass

from hardware import WIDTHS, Path


@dataclass
class Field:
    name: str
    full_name: str
    cells: list  # where in memory each byte is, least significant first
    line_number: int
    is_last: bool = False


@dataclass
class Record:
    name: str
    line_number: int
    span: range  # empty if it has no size
    fields: list

    def cells(self):
        return {cell for field in self.fields for cell in field.cells}

    def padding(self):
        return set(self.span) - self.cells()

    def last(self):
        return next((field for field in self.fields if field.is_last), None)


@dataclass
class Unit:
    lines: list  # of its description
    paths: dict  # by their processors' names
    records: list  # those that have fields

    def fields(self):
        return [field for record in self.records for field in record.fields]

    def owners(self):
        """Returns the field that has each cell."""
        return {cell: field for field in self.fields() for cell in field.cells}

    def add_record(self, name, base, layout, span, places):
        """`places` has the offset and the cells of each field, by its name."""
        size = f" size {len(span)}" if span else ""
        self.lines.append(f"record {name} at {base:#x} {layout}{size}")
        record = Record(name, len(self.lines), span, [])
        for field, (offset, cells) in places.items():
            self.lines.append(f"  u{8 * len(cells)} {field} at {offset}")
            record.fields.append(Field(field, f"{name}.{field}", cells, len(self.lines)))
        if places:
            self.records.append(record)


def random_step(rng, width):
    size = width // 8
    # To keep an access aligned, the bits have to be both below its width, or neither.
    first_bit = rng.randrange(4)
    second_bit = rng.choice([bit for bit in range(4) if (2**bit < size) == (2**first_bit < size)])
    return rng.choice([
        "straight",
        "reverse",
        "order " + " ".join(map(str, rng.sample(range(size), size))),
        f"xor {rng.randrange(0, 16, size)}",
        f"swap-address-bits {first_bit} {second_bit}",
        *["swap-bytes", "swap-halves", "swap-words"][:size.bit_length() - 1],
    ])


def random_bridge(rng):
    widths = [width for width in WIDTHS if rng.random() < 0.8]
    return {width: [random_step(rng, width) for _ in range(rng.randint(1, 2))] for width in widths}


def random_widths(rng):
    return sorted(rng.sample(WIDTHS, rng.randint(1, 4)))


def bridge_lines(bridges):
    lines = []
    for name, bridge in bridges.items():
        lines.append(f"bridge {name}")
        lines += [f"  {width}: {', '.join(steps)}" for width, steps in bridge.items()]
    return lines


def processor_line(name, order, widths, via):
    line = f"processor {name} {order} widths {' '.join(map(str, widths))}"
    return f"{line} via {' '.join(via)}" if via else line


def random_processors(rng):
    """Returns a unit that has some bridges and processors, and no records yet."""
    bridges = {f"b{index}": random_bridge(rng) for index in range(4)}
    lines, paths = bridge_lines(bridges), {}
    while len(paths) < 4:
        order, widths = rng.choice(["little", "big"]), random_widths(rng)
        via = rng.choices(list(bridges), k=rng.randint(0, 3))
        path = Path(order, widths, [bridges[name] for name in via])
        if path.widths:
            name = f"p{len(paths)}"
            paths[name] = path
            lines.append(processor_line(name, order, widths, via))
    return Unit(lines, paths, [])


def random_field(rng, paths, layout, base, room):
    """Returns the offset and the cells of a field that's declared in the `room` bytes from base."""
    if layout == "like p0":
        size = rng.choice(paths["p0"].widths) // 8
        offset = rng.randrange(-base % size, room, size)
        return offset, paths["p0"].cells(8 * size, base + offset)
    size = rng.randint(1, 8)
    offset = rng.randint(0, room - size)
    cells = [base + offset + byte for byte in range(size)]
    return offset, cells[::-1] if layout == "big" else cells


def random_unsized_unit(rng):
    """Its records have no size, and their fields lie among each other's."""
    unit, taken = random_processors(rng), set()
    base = rng.choice([0, 0x1008, 2**64 - 64])
    for name, layout in [("r0", "like p0"), ("r1", "little"), ("r2", "big")]:
        places = {}
        for index in range(5):
            offset, cells = random_field(rng, unit.paths, layout, base, 64)
            if taken.isdisjoint(cells):
                taken.update(cells)
                places[f"f{index}"] = offset, cells
        unit.add_record(name, base, layout, range(0), places)
    return unit


def random_sized_unit(rng):
    """Most of its records have a size.

    Each record begins close to the end of the one before, so some share bytes of their spans.
    """
    unit, taken = random_processors(rng), set()
    base = rng.choice([0, 0x1008, 2**64 - 128]) + rng.randrange(8)
    for name in ["r0", "r1", "r2"]:
        places = {}
        while not places:
            layout = rng.choice(["like p0", "little", "big"])
            span = range(base, base + rng.randint(1, 32))
            for index in range(rng.randint(1, 6)):
                offset, cells = random_field(rng, unit.paths, layout, base, len(span) + 8)
                if all(cell in span for cell in cells) and taken.isdisjoint(cells):
                    taken.update(cells)
                    places[f"f{index}"] = offset, cells
        unit.add_record(name, base, layout, span if rng.random() < 0.8 else range(0), places)
        base = max(0, span.stop + rng.randint(-3, 2))
    return unit


def random_unit(rng, has_sizes):
    """Most of its records have a last field."""
    unit = random_sized_unit(rng) if has_sizes else random_unsized_unit(rng)
    for record in unit.records:
        if rng.random() < 0.7:
            # A small field is less often split, so it's more often chosen.
            last = min(rng.choices(record.fields, k=3), key=lambda field: len(field.cells))
            last.is_last = True
            unit.lines[last.line_number - 1] += " last"
    return unit
