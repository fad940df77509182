import random
import ./steps { Step }

// Shows a recipe as the width and address of each access.
fn outline(widths: [Width], cells: Cells, direction: Direction) -> Text {
  accesses = plan(Wiring.of_processor(:little, widths), cells, direction)
  accesses.map(access => "{access.width.bits()}@{access.address}").join(" ")
}

test "a field that fits an access is read and written by just that one" {
  expect outline(Width.all, [2, 3], each(Direction.all)) == "16@2"
  expect outline(Width.all, [7, 6, 5, 4], each(Direction.all)) == "32@4"
}

test "a read takes in spare bytes to save a load, and a write doesn't" {
  expect outline(Width.all, [1, 2, 3], :reading) == "32@0"
  expect outline(Width.all, [1, 2, 3], :writing) == "8@1 16@2"
}

test "a write that has to touch spare bytes touches the fewest" {
  expect outline([:bits16, :bits64], [1, 2, 3], :writing) == "16@0 16@2"
  expect outline([:bits32, :bits64], [3, 4], :writing) == "64@0"
}

test "a field may cross from one line to the next" {
  expect outline([:bits64], [15, 16], each(Direction.all)) == "64@8 64@16"
}

// Returns the fewest (spare bytes, accesses) of any set of the accesses that carries the whole
// field. Spare bytes count only for a write.
fn best_by_trying_all(accesses: [Access], size: Int, direction: Direction) -> (Int, Int) {
  var best = (Int.max_value(), 0)
  for subset in 0..1 << accesses.size {
    var taken = List<Access>()
    for index, access in accesses {
      if (subset >> index) & 1 == 1 { taken.push(access) }
    }

    var carries_all = true
    for byte in 0..size {
      if taken.all(access => access.places[byte] is none) { carries_all = false }
    }

    if carries_all and score(taken, direction) < best { best = score(taken, direction) }
  }

  best
}

fn score(accesses: [Access], direction: Direction) -> (Int, Int) {
  spare = accesses.sum(access => access.width.bytes - access.places.count(at => at is not none))
  (if direction is :writing { spare } else { 0 }, accesses.size)
}

type SmallSize = Int where 1 <= it <= 4

test "no set of accesses does better" (
  rules: List<(Width, Step)>,
  size: SmallSize,
  seed: u32,
  direction: Direction,
) {
  var path = Wiring.new(), rng = random.new(seed)
  for (width, step) in rules {
    path.allow(width, step.at(width) catch _ { continue })
  }

  if path.routes().is_empty() { return }

  // The field's bytes are scattered over the end of one line and the start of the next.
  var nearby = List.filled_by(10, index => u64(8 + index))
  rng.shuffle(edit nearby)
  cells: Cells = copy nearby[..size]
  possible = path.routes().flat_map(route => cover(route, cells))
  expect score(plan(path, cells, direction), direction)
    == best_by_trying_all(possible, size, direction)
}
