import random
import ./best_accesses { Score, best_possible, path_of, paths_with_any_widths, total, touched }
import ./description
import ./memory { Memory }
import ./steps { Step }

// Returns a record with these fields. `place` is the rest of its own line.
fn placed(lines: Str, place: Str = "at 0 little") -> PlacedRecord {
  Memory.of(description.parse("record r {place}\n{lines}")).records[0]
}

// Shows each transfer's width and address, and the positions of the fields that it carries.
fn outline(transfers: [Transfer]) -> Text {
  transfers
    .map(each => "{each.width().bits()}@{each.address()}{each.pieces.map(piece => piece.field)}")
    .join(" ")
}

const any_width = Wiring.of_processor(:little, Width.all)

test "neighboring fields share an access, and are listed in the description's order" {
  record = placed("u16 a at 2\nu8 b at 0\nu8 c at 1")
  expect outline(plan(any_width, record, each(Direction.all))) == "32@0[0, 1, 2]"
}

test "a read takes in a gap to save a load, and a write doesn't" {
  record = placed("u8 a at 0\nu16 b at 6\nu16 c at 10")
  expect outline(plan(any_width, record, :reading)) == "64@0[0, 1] 16@10[2]"
  expect outline(plan(any_width, record, :writing)) == "8@0[0] 16@6[1] 16@10[2]"
}

test "a read takes the narrowest load, even if a wider one would need no swap" {
  var path = Wiring.of_processor(:big, [:bits16])
  path.allow(:bits32, Step.straight.at(:bits32))
  expect outline(plan(path, placed("u16 a at 2"), :reading)) == "16@2[0]"
}

test "accesses go by the processor's addresses, and the narrower is first at the same one" {
  var path = Wiring.of_processor(:little, [:bits32])
  path.allow(:bits8, Step.xor(8).at(:bits8))
  record = placed("u32 a at 0\nu8 b at 8\nu8 c at 7")
  expect outline(plan(path, record, :writing)) == "8@0[1] 32@0[0] 8@15[2]"
}

test "the last field's load moves to the front and its store to the end, and the rest stay put" {
  record = placed("u8 a at 0\nu8 b at 8 last\nu8 c at 9\nu8 d at 16\nu8 e at 24")
  expect outline(plan(any_width, record, :reading)) == "16@8[1, 2] 8@0[0] 8@16[3] 8@24[4]"
  expect outline(plan(any_width, record, :writing)) == "8@0[0] 8@16[3] 8@24[4] 16@8[1, 2]"
}

test "a last field that only the stores would split is refused, unless its neighbors fill the gap" {
  expect check_last("p", any_width, placed("u24 a at 0 last")) fails Mistake {
    line_number: 2,
    message: "r.a is marked last, but p would split it into 2 stores",
  }

  check_last("p", any_width, placed("u24 a at 0 last\nu8 b at 3"))
}

test "a write carries the padding too, before the last field, and a read doesn't" {
  record = placed("u8 a at 0\nu16 b at 10 last", "at 0 little size 19")
  expect outline(plan(any_width, record, :reading)) == "16@10[1] 8@0[0]"
  expect outline(plan(any_width, record, :writing)) == "64@0[0] 16@16[] 8@18[] 64@8[1]"
}

test "padding can fill out the store of a last field that would otherwise be split" {
  field = "u24 a at 0 last"
  expect check_last("p", any_width, placed(field, "at 0 little size 3")) fails Mistake {
    line_number: 2,
    ..,
  }

  check_last("p", any_width, placed(field, "at 0 little size 4"))
}

test "a span may end at the last address" {
  first = u64.max_value() - 8
  record = placed("u8 a at 0", "at {first} little size 9")
  expect outline(plan(any_width, record, :writing)) == "8@{first}[0] 64@{first + 1}[]"
}

// A whole read takes the fewest loads, and then the fewest bytes. A whole write touches the fewest
// other bytes, and then takes the fewest stores.
fn score(reached: [u64], cells: [u64], direction: Direction) -> Score {
  match direction {
    :reading => (1, reached.size)
    :writing => (reached.count(cell => not cells.has(cell)), 1)
  }
}

fn expect_best(path: Wiring, record: PlacedRecord, direction: Direction) {
  var cells = record.fields.flat_map(field => field.cells)
  if direction is :writing and record.span is some(bounds) {
    for cell in bounds.first..=bounds.last { cells.push_unique(cell) }
  }

  touches = plan(path, record, direction).map(each => touched(path, each.width(), each.address()))
  carried = touches.flat_map(reached => reached.filter(cell => cells.has(cell)))
  expect carried.sorted() == cells.sorted()
  expect total(touches.map(reached => score(reached, cells, direction)))
    == best_possible(path, cells, reached => score(reached, cells, direction))
}

test "no set of accesses does better, for any bytes of a word with any widths" {
  set_time_limit(120s)
  for path in paths_with_any_widths() {
    for used in 1..256 {
      var lines = ""
      for offset in 0..8 {
        if (used >> offset) & 1 == 1 { lines.add("u8 f{offset} at {offset}\n") }
      }

      for direction in Direction.all { expect_best(path, placed(lines), direction) }
    }
  }
}

test "no set of accesses does better, for a span of up to 9 bytes at any offset with any widths" {
  set_time_limit(120s)
  for path in paths_with_any_widths() {
    for first in 8..16 {
      for size in 1..=9 {
        record = placed("u8 a at {size / 2}", "at {first} little size {size}")
        for direction in Direction.all { expect_best(path, record, direction) }
      }
    }
  }
}

test "no set of accesses does better, through any bridge and across words and lines" (
  rules: List<(Width, Step)>,
  seed: u32,
  direction: Direction,
) {
  path = path_of(rules) else return
  var rng = random.new(seed)

  // The model's time doubles with each byte, so the record has at most 12.
  var lines = "", offset = rng.below(16), left = 12
  while left > 0 and offset < 32 {
    size = min(1 + rng.below(min(left, 8)), 32 - offset)
    lines.add("u{8 * size} f{offset} at {offset}\n")
    offset += size + rng.below(4)
    left -= size
  }

  expect_best(path, placed(lines), direction)
}
