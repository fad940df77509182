import random
import ./description
import ./memory { Memory }
import ./steps { Place, Step }
import ./wiring { Route, Spot }

// Returns a record with these fields. `place` is the rest of its own line.
fn placed(lines: Str, place: Str = "at 0 little") -> PlacedRecord {
  Memory.of(description.parse("record r {place}\n{lines}")).records[0]
}

// Shows each transfer's width and address, and the positions of the fields that it carries.
fn outline(transfers: [Transfer]) -> Text {
  transfers
    .map(each => "{each.width().bits()}@{each.address()}{each.pieces.map(piece => piece.field)}")
    .join(" ")
}

const any_width = Wiring.of_processor(:little, Width.all)

test "neighboring fields share an access, and are listed in the description's order" {
  record = placed("u16 a at 2\nu8 b at 0\nu8 c at 1")
  expect outline(plan(any_width, record, each(Direction.all))) == "32@0[0, 1, 2]"
}

test "a read takes in a gap to save a load, and a write doesn't" {
  record = placed("u8 a at 0\nu16 b at 6\nu16 c at 10")
  expect outline(plan(any_width, record, :reading)) == "64@0[0, 1] 16@10[2]"
  expect outline(plan(any_width, record, :writing)) == "8@0[0] 16@6[1] 16@10[2]"
}

test "a read takes the narrowest load, even if a wider one would need no swap" {
  var path = Wiring.of_processor(:big, [:bits16])
  path.allow(:bits32, Step.straight.at(:bits32))
  expect outline(plan(path, placed("u16 a at 2"), :reading)) == "16@2[0]"
}

test "accesses go by the processor's addresses, and the narrower is first at the same one" {
  var path = Wiring.of_processor(:little, [:bits32])
  path.allow(:bits8, Step.xor(8).at(:bits8))
  record = placed("u32 a at 0\nu8 b at 8\nu8 c at 7")
  expect outline(plan(path, record, :writing)) == "8@0[1] 32@0[0] 8@15[2]"
}

test "the last field's load moves to the front and its store to the end, and the rest stay put" {
  record = placed("u8 a at 0\nu8 b at 8 last\nu8 c at 9\nu8 d at 16\nu8 e at 24")
  expect outline(plan(any_width, record, :reading)) == "16@8[1, 2] 8@0[0] 8@16[3] 8@24[4]"
  expect outline(plan(any_width, record, :writing)) == "8@0[0] 8@16[3] 8@24[4] 16@8[1, 2]"
}

test "a last field that only the stores would split is refused, unless its neighbors fill the gap" {
  expect check_last("p", any_width, placed("u24 a at 0 last")) fails Mistake {
    line_number: 2,
    message: "r.a is marked last, but p would split it into 2 stores",
  }

  check_last("p", any_width, placed("u24 a at 0 last\nu8 b at 3"))
}

test "a write carries the padding too, before the last field, and a read doesn't" {
  record = placed("u8 a at 0\nu16 b at 10 last", "at 0 little size 19")
  expect outline(plan(any_width, record, :reading)) == "16@10[1] 8@0[0]"
  expect outline(plan(any_width, record, :writing)) == "64@0[0] 16@16[] 8@18[] 64@8[1]"
}

test "padding can fill out the store of a last field that would otherwise be split" {
  field = "u24 a at 0 last"
  expect check_last("p", any_width, placed(field, "at 0 little size 3")) fails Mistake {
    line_number: 2,
    ..,
  }

  check_last("p", any_width, placed(field, "at 0 little size 4"))
}

test "a span may end at the last address" {
  first = u64.max_value() - 8
  record = placed("u8 a at 0", "at {first} little size 9")
  expect outline(plan(any_width, record, :writing)) == "8@{first}[0] 64@{first + 1}[]"
}

// The cells that an access touches, found from the path alone.
fn touched(route: Route, address: u64) -> List<u64> {
  List.filled_by(route.width.bytes, place => route.reach(Spot { address, place: Place(place) }))
}

// What one access adds to the cost of a whole read or write, by the ticket's words.
fn score(reached: [u64], cells: [u64], direction: Direction) -> (Int, Int) {
  match direction {
    :reading => (1, reached.size)
    :writing => (reached.count(cell => not cells.has(cell)), 1)
  }
}

// Returns the best score of any set of aligned accesses that carries all of the cells, which have
// to lie in the first two lines. It uses none of the planner's code, and lets accesses overlap.
fn best_possible(path: Wiring, cells: [u64], direction: Direction) -> (Int, Int) {
  // For each set of the cells, the best way so far to carry just those.
  var best = List<(Int, Int)?>()
  best.grow_to(1 << cells.size, none)
  best[0] = (0, 0)
  for route in path.routes() {
    for address in 0..32 by route.width.bytes {
      reached = touched(route, u64(address))
      var carried = 0
      for index, cell in cells {
        if reached.has(cell) { carried |= 1 << index }
      }

      if carried == 0 { continue }
      (first, second) = score(reached, cells, direction)
      for set in 0..best.size {
        so_far = best[set] else continue
        total = (so_far.0 + first, so_far.1 + second)
        if best[set | carried] is some(known) and known <= total { continue }
        best[set | carried] = total
      }
    }
  }

  best[best.size - 1] else panic("any one width reaches every byte")
}

fn expect_best(path: Wiring, record: PlacedRecord, direction: Direction) {
  var cells = record.fields.flat_map(field => field.cells)
  if direction is :writing and record.span is some(bounds) {
    for cell in bounds.first..=bounds.last { cells.push_unique(cell) }
  }

  var total = (0, 0), carried = List<u64>()
  for transfer in plan(path, record, direction) {
    route = path.route(transfer.width()) else panic("the path doesn't allow the width")
    reached = touched(route, transfer.address())
    (first, second) = score(reached, cells, direction)
    total = (total.0 + first, total.1 + second)
    carried.extend(reached.filter(cell => cells.has(cell)))
  }

  expect carried.sorted() == cells.sorted()
  expect total == best_possible(path, cells, direction)
}

test "no set of accesses does better, for any bytes of a word with any widths" {
  set_time_limit(120s)
  for allowed in 1..16 {
    path = Wiring.of_processor(:big, Width.all.filter(width => (allowed >> Int(width)) & 1 == 1))
    for used in 1..256 {
      var lines = ""
      for offset in 0..8 {
        if (used >> offset) & 1 == 1 { lines.add("u8 f{offset} at {offset}\n") }
      }

      for direction in Direction.all { expect_best(path, placed(lines), direction) }
    }
  }
}

test "no set of accesses does better, for a span of up to 9 bytes at any offset with any widths" {
  set_time_limit(120s)
  for allowed in 1..16 {
    path = Wiring.of_processor(:big, Width.all.filter(width => (allowed >> Int(width)) & 1 == 1))
    for first in 8..16 {
      for size in 1..=9 {
        record = placed("u8 a at {size / 2}", "at {first} little size {size}")
        for direction in Direction.all { expect_best(path, record, direction) }
      }
    }
  }
}

test "no set of accesses does better, through any bridge and across words and lines" (
  rules: List<(Width, Step)>,
  seed: u32,
  direction: Direction,
) {
  var path = Wiring.new(), rng = random.new(seed)
  for (width, step) in rules {
    path.allow(width, step.at(width) catch _ { continue })
  }

  if path.routes().is_empty() { return }

  // The search above doubles with each byte, so the record has at most 12.
  var lines = "", offset = rng.below(16), left = 12
  while left > 0 and offset < 32 {
    size = min(1 + rng.below(min(left, 8)), 32 - offset)
    lines.add("u{8 * size} f{offset} at {offset}\n")
    offset += size + rng.below(4)
    left -= size
  }

  expect_best(path, placed(lines), direction)
}
