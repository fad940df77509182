// What a processor, a bridge or a whole path does to the bytes of an access, at each width.
import ./lanes { Lane, Permutation, line_size }
import ./steps { Place, Width }

pub type ByteOrder = little | big

// A width without a permutation isn't allowed.
pub type Wiring { by_width: [Permutation?; 4] }

// Allows no width at all.
pub fn Wiring.new() -> Wiring { Wiring { by_width: [none; 4] } }

// Allows every width and moves no byte, so composing it with another wiring gives that one.
pub fn Wiring.straight() -> Wiring {
  claim every width: Width {
    every lane: Lane { result.exit(width, lane) == lane }
  }

  Wiring { by_width: [Permutation.straight(); 4] }
}

// A processor is the first stage of its path. The byte at place p of a value at address a enters
// on the lane of a + p, so a big-endian processor reverses each access.
pub fn Wiring.of_processor(order: ByteOrder, widths: [Width]) -> Wiring {
  claim every width: Width { result.allows(width) == widths.has(width) }
  claim every width in widths {
    every lane: Lane {
      place = lane % width.bytes
      result.exit(width, lane) is some(exit)
        and exit == lane - place + if order is :big { width.bytes - 1 - place } else { place }
    }
  }

  var wiring = Wiring.new()
  for width in widths {
    wiring.allow(width, match order {
      :little => Permutation.straight()
      :big => steps.reversal(width)
    })
  }

  wiring
}

pub fn Wiring.allow(edit self, width: Width, lanes: Permutation) { @by_width[Int(width)] = lanes }

pub fn Wiring.at(self, width: Width) -> Permutation? { @by_width[Int(width)] }

pub fn Wiring.allows(self, width: Width) -> Bool { @at(width) is not none }

// The lane where a byte comes out, or none if the width isn't allowed.
pub spec fn Wiring.exit(self, width: Width, lane: Lane) -> Lane? { (try @at(width)).forward[lane] }

// Returns the wiring of this stage followed by `next`, which is nearer to memory. It's
// vectorized because `identify` calls it for every match.
pub simd fn Wiring.then(self, next: Wiring) -> Wiring {
  claim every width: Width {
    result.allows(width) == (@allows(width) and next.allows(width))
  }

  claim every width: Width {
    if result.at(width) is some(both) and @at(width) is some(near) and next.at(width) is some(far) {
      every lane in 0..line_size { both.forward[lane] == far.forward[near.forward[lane]] }
    }
  }

  var joined = Wiring.new()
  for index in 0..4 {
    if @by_width[index] is some(near) and next.by_width[index] is some(far) {
      joined.by_width[index] = near.then(far)
    }
  }

  joined
}

// A path at one of its widths.
pub data Route { width: Width, lanes: Permutation }

pub fn Wiring.route(self, width: Width) -> Route? {
  claim result?.lanes == @at(width)
  claim if result is some(route) { route.width == width }

  Route { width, lanes: try @at(width) }
}

// Narrowest first.
pub fn Wiring.routes(self) -> List<Route> {
  claim every route in result { @route(route.width) == route }
  claim result.is_empty() == Width.all.all(width => not @allows(width))

  Width.all.filter_map(width => @route(width))
}

// One byte of the value that a processor loads from or stores to an address.
pub data Spot { address: u64, place: Place }

// A spot that an access of this width can have.
pub spec fn is_aligned(spot: Spot, width: Width) -> Bool {
  spot.address % width.bytes == 0 and spot.place < width.bytes
}

// Returns the address of the byte of memory that a spot is wired to.
pub fn Route.reach(self, spot: Spot) -> u64 {
  proved require is_aligned(spot, @width)

  // The byte stays in its line, and comes out where the permutation takes its lane.
  claim result / line_size == spot.address / line_size
  claim result % line_size == @lanes.forward[(spot.address + spot.place) % line_size]

  lane = spot.address % line_size + spot.place
  line_of(spot.address) + @lanes.forward[lane]
}

// Returns the spot that's wired to the byte of memory at `cell`.
pub fn Route.locate(self, cell: u64) -> Spot {
  claim is_aligned(result, @width)
  claim @reach(result) == cell

  lane = @lanes.back[cell % line_size]
  place = Place(lane % @width.bytes)
  Spot { address: line_of(cell) + (lane - place), place }
}

pub fn line_of(address: u64) -> u64 { address - address % line_size }

// No two spots are wired to the same byte of memory, so a store can't overwrite its own bytes.
pub proof fn spots_stay_apart(route: Route, a: Spot, b: Spot) {
  require is_aligned(a, route.width), is_aligned(b, route.width)

  claim if route.reach(a) == route.reach(b) { a == b }
}
