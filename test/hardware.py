"""A plain model of the hardware, written from README.md.

It follows one access at a time through the bridges, and composes no permutations.
"""
WIDTHS = [8, 16, 32, 64]


def swap_pairs(data, size):
    parts = [data[at:at + size] for at in range(0, len(data), size)]
    return [byte for at in range(0, len(parts), 2) for byte in parts[at + 1] + parts[at]]


def take_step(step, address, data):
    """Returns the address and the bytes of an access after one step of a bridge."""
    name, *words = step.split()
    numbers = [int(word) for word in words]
    if name == "reverse":
        data = data[::-1]
    elif name == "order":
        data = [data[numbers.index(place)] for place in range(len(data))]
    elif name == "xor":
        address ^= numbers[0]
    elif name == "swap-address-bits":
        bits = [address >> bit & 1 for bit in range(64)]
        bits[numbers[0]], bits[numbers[1]] = bits[numbers[1]], bits[numbers[0]]
        address = sum(value << bit for bit, value in enumerate(bits))
    elif name != "straight":
        data = swap_pairs(data, {"swap-bytes": 1, "swap-halves": 2, "swap-words": 4}[name])
    return address, data


class Path:
    """A processor and its bridges. Each bridge maps a width to a list of steps."""

    def __init__(self, order, widths, bridges):
        self.order, self.bridges = order, bridges
        self.widths = [width for width in widths if all(width in bridge for bridge in bridges)]

    def cells(self, width, address):
        """Returns where in memory each byte of an access is, least significant first."""
        assert width in self.widths, f"the path doesn't allow width {width}"
        assert address % (width // 8) == 0, f"{address:#x} isn't aligned for width {width}"
        data = list(range(width // 8))
        if self.order == "big":
            data.reverse()
        for bridge in self.bridges:
            for step in bridge[width]:
                address, data = take_step(step, address, data)
        return [address + data.index(byte) for byte in range(width // 8)]

    def load(self, memory, width, address):
        return int.from_bytes(bytes(memory[cell] for cell in self.cells(width, address)), "little")

    def store(self, memory, width, address, value):
        for byte, cell in enumerate(self.cells(width, address)):
            memory[cell] = value >> 8 * byte & 0xFF
