import random
import ./best_accesses { Score, best_possible, path_of, paths_with_any_widths, total, touched }
import ./steps { ByteCount, Step }

// Shows a plan as the width and address of each access.
fn outline(widths: [Width], cells: Cells, direction: Direction) -> Text {
  accesses = plan(Wiring.of_processor(:little, widths), cells, direction)
  accesses.map(access => "{access.width.bits()}@{access.address}").join(" ")
}

test "a field that fits an access is read and written by just that one" {
  expect outline(Width.all, [2, 3], each(Direction.all)) == "16@2"
  expect outline(Width.all, [7, 6, 5, 4], each(Direction.all)) == "32@4"
}

test "a read takes in spare bytes to save a load, and a write doesn't" {
  expect outline(Width.all, [1, 2, 3], :reading) == "32@0"
  expect outline(Width.all, [1, 2, 3], :writing) == "8@1 16@2"
}

test "a write that has to touch spare bytes touches the fewest" {
  expect outline([:bits16, :bits64], [1, 2, 3], :writing) == "16@0 16@2"
  expect outline([:bits32, :bits64], [3, 4], :writing) == "64@0"
}

test "a field may cross from one line to the next" {
  expect outline([:bits64], [15, 16], each(Direction.all)) == "64@8 64@16"
}

// An access costs the other bytes that it stores, and then counts as one access.
fn score(reached: [u64], cells: Cells, direction: Direction) -> Score {
  (if direction is :writing { reached.count(cell => not cells.has(cell)) } else { 0 }, 1)
}

fn best(path: Wiring, cells: Cells, direction: Direction) -> Score {
  best_possible(path, cells, reached => score(reached, cells, direction))
}

fn planned(path: Wiring, cells: Cells, direction: Direction) -> Score {
  accesses = plan(path, cells, direction)
  total(accesses.map(each => score(touched(path, each.width, each.address), cells, direction)))
}

test "the best possible scores, worked by hand" {
  path = Wiring.of_processor(:little, [:bits8, :bits32])
  expect best(path, [1, 2, 3, 4, 5, 6, 7, 8], :reading) == (0, 3)
  expect best(path, [1, 2, 3, 4, 5, 6, 7, 8], :writing) == (0, 5)
  expect best(Wiring.of_processor(:big, [:bits32]), [15, 16], :writing) == (6, 2)
}

test "no set of accesses does better, for any field at any offset with any widths" {
  set_time_limit(120s)
  for path in paths_with_any_widths() {
    for size in 1..=8 {
      for start in 0..16 {
        cells: Cells = List.filled_by(size, byte => u64(start + byte))
        for direction in Direction.all {
          expect planned(path, cells, direction) == best(path, cells, direction)
        }
      }
    }
  }
}

test "no set of accesses does better, through any bridge and however a field is scattered" (
  rules: List<(Width, Step)>,
  size: ByteCount,
  seed: u32,
  direction: Direction,
) {
  path = path_of(rules) else return
  var rng = random.new(seed)

  // The field's bytes are scattered over the end of one line and the start of the next, or further.
  var nearby = if rng.below(2) == 0 {
    List.filled_by(10, index => u64(8 + index))
  } else {
    List.filled_by(32, index => u64(index))
  }

  rng.shuffle(edit nearby)
  cells: Cells = copy nearby[..size]
  expect planned(path, cells, direction) == best(path, cells, direction)
}
