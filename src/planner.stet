// Chooses the loads or stores that carry a value of up to 8 bytes, given the cell of each byte.
//
// For `recipe`, that value is one field. For `transfer`, it's all that a record has in one word of
// memory, which may be bytes of several fields and of padding.
import ./memory { Cells, are_distinct }
import ./shuffle { ByteSet, Moves, Term }
import ./steps { Place, Width }
import ./wiring { Route, Spot, Wiring, is_aligned }

pub type Direction = reading | writing

// What decides between plans that are otherwise as good.
pub type TieBreak = fewest_operations | narrowest

// A load or a store. `places` says where in it each byte of the value is, if it's there.
pub type Access { pub readonly width: Width, pub readonly address: u64, pub readonly places: Moves }
  where address % u64(width.bytes) == 0
  claim shuffle.are_possible(@places, 8, @width.bytes)

// Whether one access by some of these routes holds all of the cells.
pub spec fn fit_one_access(cells: Cells, routes: [Route]) -> Bool {
  any route in routes { are_together(cells, route) }
}

pub spec fn are_together(cells: Cells, route: Route) -> Bool {
  every cell in cells { route.locate(cell).address == route.locate(cells[0]).address }
}

// Returns accesses that carry the cells, in order of address. A read takes as few as it can. A
// write touches as few other bytes as it can, and then takes as few as that allows.
pub fn plan(
  path: Wiring,
  cells: Cells,
  direction: Direction,
  tie_break: TieBreak = :fewest_operations,
) -> List<Access> {
  proved require Width.all.any(width => path.allows(width)), are_distinct(cells)

  claim never panics
  claim terminates
  claim every access in result { path.allows(access.width) }
  claim every access in result { is_wired_to(access, path, cells) }
  claim carry_all(result, cells.size)
  claim if direction is :reading and fit_one_access(cells, path.routes()) { result.size == 1 }

  // Each access lies wholly inside one access of each wider width. So the best plan for the bytes
  // in a wide access is either that access, or the best one that was found without it.
  routes = path.routes()
  var chosen = cover(routes[0], cells)
  for at, route in routes[1..] {
    invariant every access in chosen { is_wired_to(access, path, cells) }
    invariant carry_all(chosen, cells.size)
    invariant if direction is :reading and fit_one_access(cells, routes[..at + 1]) {
      chosen.size == 1
    }

    for wide in cover(route, cells) { widen_if_better(edit chosen, wide, direction, tie_break) }
  }

  chosen.sort_by(access => access.address)
  chosen
}

// Puts a wide access in place of the narrower ones inside it, if that costs less.
fn widen_if_better(
  edit chosen: List<Access>,
  wide: Access,
  direction: Direction,
  tie_break: TieBreak,
) {
  claim chosen.size <= (old chosen).size + 1
  claim every access in chosen { access == wide or (old chosen).has(access) }
  claim every size in 0..=8 {
    if carry_all(old chosen, size) { carry_all(chosen, size) }
  }

  claim if direction is :reading and (old chosen).size >= 1 {
    1 <= chosen.size <= (old chosen).size
      and if every narrow in old chosen { wide.includes(narrow) } { chosen.size == 1 }
  }

  replaced = chosen.filter(narrow => wide.includes(narrow))
  if cost([wide], direction, tie_break) < cost(replaced, direction, tie_break) {
    chosen.retain(narrow => not wide.includes(narrow))
    chosen.push(wide)
  }
}

// The access is aligned, and each byte of the value that it carries is wired to that byte's cell.
pub spec fn is_wired_to(access: Access, path: Wiring, cells: [u64]) -> Bool {
  path.route(access.width) is some(route) and is_wired_by(access, route, cells)
}

spec fn is_wired_by(access: Access, route: Route, cells: [u64]) -> Bool {
  access.width == route.width
    and access.address % u64(access.width.bytes) == 0
    and every byte in 0..8 {
      if access.places[byte] is some(place) {
        spot = Spot { address: access.address, place }
        byte < cells.size and is_aligned(spot, route.width) and route.reach(spot) == cells[byte]
      }
    }
}

// Each of the value's first `size` bytes is in some access.
pub spec fn carry_all(accesses: [Access], size: Int) -> Bool {
  size <= 8 and every byte in 0..size {
    any access in accesses { access.places[byte] is not none }
  }
}

// Returns the accesses of one width that hold any of the cells.
pub fn cover(route: Route, cells: Cells) -> List<Access> {
  proved require are_distinct(cells)

  claim result.size <= cells.size
  claim if are_together(cells, route) { result.size == 1 }
  claim every access in result { is_wired_by(access, route, cells) }
  claim carry_all(result, cells.size)

  var accesses = List<Access>()
  for byte in 0..cells.size {
    invariant if byte > 0 and are_together(cells, route) {
      accesses.size == 1 and every each in 0..cells.size { accesses[0].places[each] is not none }
    }

    if not accesses.any(access => access.places[byte] is not none) {
      accesses.push(access_to(route, cells, byte))
    }
  }

  accesses
}

// Returns the access that holds one byte of the value, along with whatever others it holds.
pub fn access_to(route: Route, cells: Cells, wanted: Size) -> Access {
  require wanted < cells.size
  proved require are_distinct(cells)

  claim is_wired_by(result, route, cells)
  claim result.address == route.locate(cells[wanted]).address
  claim every byte, cell in cells {
    (result.places[byte] is not none) == (route.locate(cell).address == result.address)
  }

  address = route.locate(cells[wanted]).address
  var places: Moves = [none; 8]
  for byte, cell in cells {
    spot = route.locate(cell)
    if spot.address == address { places[byte] = spot.place }
  }

  Access { width: route.width, address, places }
}

// Whether this carries every byte of the value that the other does.
fn Access.includes(self, other: Access) -> Bool {
  claim result == every byte in 0..8 { other.places[byte] is none or @places[byte] is not none }

  for byte in 0..8 {
    if other.places[byte] is not none and @places[byte] is none { return false }
  }

  true
}

// Lower is better. Costs add up part by part, and are compared in the order of their parts.
fn cost(accesses: [Access], direction: Direction, tie_break: TieBreak) -> (Int, Int, Int) {
  spare = accesses.sum(access => access.spare_bytes().count_ones())
  operations = match tie_break {
    :fewest_operations =>
      accesses.sum(access => access.terms(direction).sum(term => 1 + term.operations()))
    :narrowest => 0
  }

  match direction {
    :reading => (accesses.size, operations, spare)
    :writing => (spare, accesses.size, operations)
  }
}

// The bytes of the access that aren't the value's, and that a store has to put back as they were.
pub fn Access.spare_bytes(self) -> ByteSet {
  claim every place in 0..8 {
    shuffle.has(result, place) == (place < @width.bytes and not @places.has(Place(place)))
  }

  var spare = ByteSet((1 << @width.bytes) - 1)
  for move in @places {
    if move is some(place) { spare &= ~(u8(1) << place) }
  }

  spare
}

// The addresses in memory of the spare bytes.
pub fn Access.spare_cells(self, path: Wiring) -> List<u64> { @cells_at(@spare_bytes(), path) }

// The addresses in memory of some of the access's bytes.
pub fn Access.cells_at(self, places: ByteSet, path: Wiring) -> List<u64> {
  route = path.route(@width) else panic("the access was planned for this path")
  var cells = List<u64>()
  for place in 0..@width.bytes {
    if shuffle.has(places, place) {
      cells.push(route.reach(Spot { address: @address, place: Place(place) }))
    }
  }

  cells
}

// For a read, these take what was loaded to the value. For a write, they take the value to what's
// stored, and ignore any stray bits above its size.
pub fn Access.terms(self, direction: Direction) -> List<Term> {
  claim never panics
  claim terminates
  claim result.size <= 8
  claim every loaded: u64 {
    if direction is :reading and shuffle.fits(loaded, @width.bytes) {
      every byte in 0..8 {
        byte_of(shuffle.value_of(result, loaded), byte)
          == if @places[byte] is some(place) { byte_of(loaded, place) } else { 0 }
      }
    }
  }

  claim every value: u64 {
    if direction is :writing {
      shuffle.is_moved(value, @places, shuffle.value_of(result, value), @width.bytes)
    }
  }

  match direction {
    :reading => shuffle.terms(inverse(@places), @width.bytes, 8)
    :writing => shuffle.terms(@places, 8, @width.bytes)
  }
}

fn inverse(moves: Moves) -> Moves {
  proved require shuffle.are_possible(moves, 8, 8)

  claim every from in 0..8 {
    every to in 0..8 { (result[to] == Place(from)) == (moves[from] == Place(to)) }
  }

  var back: Moves = [none; 8]
  for from, move in moves {
    if move is some(to) { back[to] = Place(from) }
  }

  back
}
