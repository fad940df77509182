// Permutations of the byte lanes in a line, which is an aligned block of 16 bytes.

pub const line_size = 16

// A byte's position in its line.
pub type Lane = u8 where it < line_size

// Keeps both directions, since reading a wiring backward is as common as reading it forward.
pub type Permutation {
  pub readonly forward: [Lane; line_size],
  pub readonly back: [Lane; line_size],
}
  // No byte is lost or doubled.
  claim are_inverses(@forward, @back)

spec fn are_inverses(forward: [Lane; line_size], back: [Lane; line_size]) -> Bool {
  every lane in 0..line_size { back[forward[lane]] == lane and forward[back[lane]] == lane }
}

const in_order: [Lane; line_size] = [0, 1, 2, 3, 4, 5, 6, 7, 8, 9, 10, 11, 12, 13, 14, 15]

pub fn Permutation.straight() -> Permutation {
  claim every lane in 0..line_size { result.forward[lane] == lane }

  Permutation { forward: in_order, back: in_order }
}

// Returns none if two lanes have the same destination.
pub fn Permutation.of(forward: [Lane; line_size]) -> Permutation? {
  claim if result is some(made) { made.forward == forward }

  var back = in_order
  for lane in in_order { back[forward[lane]] = lane }
  if not in_order.all(lane => back[forward[lane]] == lane and forward[back[lane]] == lane) {
    return none
  }

  Permutation { forward, back }
}

// Returns the permutation that moves each byte by this one, and then by `next`.
pub inline fn Permutation.then(self, next: Permutation) -> Permutation {
  claim every lane in 0..line_size { result.forward[lane] == next.forward[@forward[lane]] }

  Permutation {
    forward: table_of(lane => next.forward[@forward[lane]]),
    back: table_of(lane => @back[next.back[lane]]),
  }
}

// Lists the destination of each lane.
pub inline fn table_of(destination: fn(Lane) -> Lane) -> [Lane; line_size] {
  var table = in_order
  for lane in 0..line_size { table[lane] = destination(Lane(lane)) }
  table
}
