// The things that a bridge can do to an access, each as a permutation of byte lanes.
import ./lanes { Lane, Permutation, line_size }

pub type ByteCount = Int where 1 <= it <= 8

// A byte's place in a value, where 0 is the least significant.
pub type Place = u8 where it < 8

pub type AddressBit = Int where 0 <= it < 4

pub table Width | bytes: ByteCount {
  bits8         | 1
  bits16        | 2
  bits32        | 4
  bits64        | 8
}

pub fn Width.bits(self) -> Int { 8 * @bytes }

pub type Step =
  | straight
  | reverse             // all the bytes of the access
  | swap_bytes          // within each 16-bit half word
  | swap_halves         // within each 32-bit word
  | swap_words          // within the 64-bit access
  | order(List<Place>)  // where each byte of the access goes
  | xor(Lane)           // flips address bits
  | swap_address_bits(AddressBit, AddressBit)

// Why a step makes no sense at some width.
pub table Misfit | message: Str {
  too_narrow     | "there's nothing that size to swap in the access"
  misaligned     | "it would misalign the access"
  bad_order      | "it has to name each byte of the access once, counting from 0"
}

// Where README.md says that a step sends the byte at some position of the access at `address`.
spec fn Step.destination(self, address: Int, position: Int, size: Int) -> Int {
  match self {
    :straight => address + position
    :reverse => address + size - 1 - position
    :swap_bytes => address + if position % 2 < 1 { position + 1 } else { position - 1 }
    :swap_halves => address + if position % 4 < 2 { position + 2 } else { position - 2 }
    :swap_words => address + if position < 4 { position + 4 } else { position - 4 }
    :order(places) => address + (places.get(position) else 0)
    :xor(mask) => (u8.wrap(address) ^ mask) + position
    :swap_address_bits(a, b) =>
      address + ((address >> a) % 2 - (address >> b) % 2) * ((1 << b) - (1 << a)) + position
  }
}

pub fn Step.at(self, width: Width) -> Permutation {
  // A step is only refused for a reason that's true. Which orders are accepted is only tested.
  claim match self {
    :straight | :reverse => succeeds
    :swap_bytes => succeeds == (width.bits() >= 16)
    :swap_halves => succeeds == (width.bits() >= 32)
    :swap_words => succeeds == (width.bits() == 64)
    :order(_) => true
    :xor(_) | :swap_address_bits(_, _) => succeeds == every address in 0..line_size {
      if address % width.bytes == 0 { @destination(address, 0, width.bytes) % width.bytes == 0 }
    }
  }

  claim if succeeds {
    every lane in 0..line_size {
      position = lane % width.bytes
      result.forward[lane] == @destination(lane - position, position, width.bytes)
    }
  }

  // Every step takes an aligned access to an aligned access.
  claim if succeeds {
    every lane in 0..line_size {
      result.forward[lane] / width.bytes == result.forward[lane - lane % width.bytes] / width.bytes
    }
  }

  match self {
    :straight => Permutation.straight()
    :reverse => reversal(width)
    :swap_bytes => swap_parts(1, width)
    :swap_halves => swap_parts(2, width)
    :swap_words => swap_parts(4, width)
    :order(places) => reorder(places, width)
    :xor(mask) => {
      if mask % width.bytes != 0 { fail Misfit.misaligned }
      flip(mask)
    }
    :swap_address_bits(a, b) => {
      // Bits below the width are zero in an aligned address, so exchanging two changes nothing.
      if 1 << max(a, b) < width.bytes { return Permutation.straight() }
      if 1 << min(a, b) < width.bytes { fail Misfit.misaligned }
      swap_bits(a, b)
    }
  }
}

pub fn reversal(width: Width) -> Permutation { flip(Lane(width.bytes - 1)) }

fn swap_parts(part_size: Lane, width: Width) -> Permutation {
  if part_size >= width.bytes { fail Misfit.too_narrow }
  flip(part_size)
}

fn reorder(places: [Place], width: Width) -> Permutation {
  size = width.bytes
  if places.size != size or places.any(place => place >= size) { fail Misfit.bad_order }
  forward = lanes.table_of(lane => Lane(lane - lane % size + places[lane % size]))
  Permutation.of(forward) else fail Misfit.bad_order
}

fn flip(mask: Lane) -> Permutation {
  Permutation.of(lanes.table_of(lane => lane ^ mask)) else panic("flipping bits twice undoes it")
}

fn swap_bits(a: AddressBit, b: AddressBit) -> Permutation {
  both = u8((1 << a) | (1 << b))
  forward =
    lanes.table_of(lane => if (lane >> a) & 1 == (lane >> b) & 1 { lane } else { lane ^ both })
  Permutation.of(forward) else panic("swapping bits twice undoes it")
}
