import random
import ./steps { ByteCount, Step }

// Shows a plan as the width and address of each access.
fn outline(widths: [Width], cells: Cells, direction: Direction) -> Text {
  accesses = plan(Wiring.of_processor(:little, widths), cells, direction)
  accesses.map(access => "{access.width.bits()}@{access.address}").join(" ")
}

test "a field that fits an access is read and written by just that one" {
  expect outline(Width.all, [2, 3], each(Direction.all)) == "16@2"
  expect outline(Width.all, [7, 6, 5, 4], each(Direction.all)) == "32@4"
}

test "a read takes in spare bytes to save a load, and a write doesn't" {
  expect outline(Width.all, [1, 2, 3], :reading) == "32@0"
  expect outline(Width.all, [1, 2, 3], :writing) == "8@1 16@2"
}

test "a write that has to touch spare bytes touches the fewest" {
  expect outline([:bits16, :bits64], [1, 2, 3], :writing) == "16@0 16@2"
  expect outline([:bits32, :bits64], [3, 4], :writing) == "64@0"
}

test "a field may cross from one line to the next" {
  expect outline([:bits64], [15, 16], each(Direction.all)) == "64@8 64@16"
}

// What a plan costs: the bytes outside the field that it stores, and then its accesses.
type Score = (Int, Int)

// The cells that an access touches, found from the path alone.
fn touched(route: Route, address: u64) -> List<u64> {
  List.filled_by(route.width.bytes, place => route.reach(Spot { address, place: Place(place) }))
}

fn spare_count(reached: [u64], cells: Cells, direction: Direction) -> Int {
  if direction is :writing { reached.count(cell => not cells.has(cell)) } else { 0 }
}

// Returns the best score of any set of aligned accesses that carries the whole field, which has to
// lie in the first two lines. It uses none of the planner's code, and lets accesses overlap.
fn best_possible(path: Wiring, cells: Cells, direction: Direction) -> Score {
  // For each set of the field's bytes, the best way so far to carry just those.
  var best = List<Score?>()
  best.grow_to(1 << cells.size, none)
  best[0] = (0, 0)
  for route in path.routes() {
    for address in 0..32 by route.width.bytes {
      reached = touched(route, u64(address))
      var carried = 0
      for byte, cell in cells {
        if reached.has(cell) { carried |= 1 << byte }
      }

      if carried == 0 { continue }
      spare = spare_count(reached, cells, direction)
      for set in 0..best.size {
        (spare_so_far, count) = best[set] else continue
        score = (spare_so_far + spare, count + 1)
        if best[set | carried] is some(known) and known <= score { continue }
        best[set | carried] = score
      }
    }
  }

  best[best.size - 1] else panic("any one width reaches every byte")
}

fn planned(path: Wiring, cells: Cells, direction: Direction) -> Score {
  accesses = plan(path, cells, direction)
  spare = accesses.sum(access => {
    route = path.route(access.width) else panic("the path doesn't allow the width")
    spare_count(touched(route, access.address), cells, direction)
  })

  (spare, accesses.size)
}

test "the best possible scores, worked by hand" {
  path = Wiring.of_processor(:little, [:bits8, :bits32])
  expect best_possible(path, [1, 2, 3, 4, 5, 6, 7, 8], :reading) == (0, 3)
  expect best_possible(path, [1, 2, 3, 4, 5, 6, 7, 8], :writing) == (0, 5)
  expect best_possible(Wiring.of_processor(:big, [:bits32]), [15, 16], :writing) == (6, 2)
}

test "no set of accesses does better, for any field at any offset with any widths" {
  set_time_limit(120s)
  for allowed in 1..16 {
    widths = Width.all.filter(width => (allowed >> Int(width)) & 1 == 1)
    path = Wiring.of_processor(:big, widths)
    for size in 1..=8 {
      for start in 0..16 {
        cells: Cells = List.filled_by(size, byte => u64(start + byte))
        for direction in Direction.all {
          expect planned(path, cells, direction) == best_possible(path, cells, direction)
        }
      }
    }
  }
}

test "no set of accesses does better, through any bridge and however a field is scattered" (
  rules: List<(Width, Step)>,
  size: ByteCount,
  seed: u32,
  direction: Direction,
) {
  var path = Wiring.new(), rng = random.new(seed)
  for (width, step) in rules {
    path.allow(width, step.at(width) catch _ { continue })
  }

  if path.routes().is_empty() { return }

  // The field's bytes are scattered over the end of one line and the start of the next, or further.
  var nearby = if rng.below(2) == 0 {
    List.filled_by(10, index => u64(8 + index))
  } else {
    List.filled_by(32, index => u64(index))
  }

  rng.shuffle(edit nearby)
  cells: Cells = copy nearby[..size]
  expect planned(path, cells, direction) == best_possible(path, cells, direction)
}
