fn text_of(places: [Place?], source_size: ByteCount, target_size: ByteCount) -> Text {
  var moves: Moves = [none; 8]
  for from, to in places { moves[from] = to }
  expression(terms(moves, source_size, target_size), "x")
}

test "common movements get the expressions that a person would write" {
  expect text_of([0, 1, 2, 3], 4, 8) == "x"
  expect text_of([3, 2, 1, 0], 4, 8) == "swap32(x)"
  expect text_of([0, 1], 4, 8) == "x & 0xffff"
  expect text_of([none, none, 0, 1], 4, 8) == "x >> 16"
  expect text_of([none, 0], 4, 8) == "(x >> 8) & 0xff"
  expect text_of([3, 2], 8, 4) == "swap16(x) << 16"
  expect text_of([2, 3, 0, 1], 4, 4) == "(x >> 16) | (x << 16)"
  expect text_of([1, 0, 3, 2, 5, 4, 7, 6], 8, 8)
    == "((x >> 8) & 0xff00ff00ff00ff) | ((x << 8) & 0xff00ff00ff00ff00)"
}

fn low_bytes(value: u64, size: Int) -> u64 { value & (u64.max_value() >> (64 - 8 * size)) }

fn evaluate(term: Term, source: u64) -> u64 {
  swapped = if term.swap is some(size) { source.swap_bytes() >> (64 - 8 * size) } else { source }
  shifted = if term.shift >= 0 {
    swapped <<% (8 * term.shift)
  } else {
    swapped >> (-8 * term.shift)
  }

  shifted & (term.mask else u64.max_value())
}

// Each byte of the source has a bit of its own, so any stray byte shows in the result.
const marked: u64 = 0x8040201008040201

// Tries every way to move or leave out the bytes from `from` on, and returns how many there were.
fn try_moves(edit moves: Moves, from: Int, source_size: ByteCount, target_size: ByteCount) -> Int {
  if from == source_size {
    var expected = u64(0), found = u64(0)
    for place, move in moves {
      if move is some(to) { expected |= u64(1) << (place + 8 * to) }
    }

    for term in terms(moves, source_size, target_size) {
      found |= evaluate(term, low_bytes(marked, source_size))
    }

    expect low_bytes(found, target_size) == expected
    return 1
  }

  var count = try_moves(edit moves, from + 1, source_size, target_size)
  for to in 0..target_size {
    if moves.has(Place(to)) { continue }
    moves[from] = Place(to)
    count += try_moves(edit moves, from + 1, source_size, target_size)
    moves[from] = none
  }

  count
}

test "every movement between an access and a 64-bit value is made exactly" {
  set_time_limit(120s)
  for (size, ways) in [(1, 9), (2, 73), (4, 3393), (8, 1_441_729)] {
    var moves: Moves = [none; 8]
    expect try_moves(edit moves, 0, size, 8) == ways
    if size < 8 { expect try_moves(edit moves, 0, 8, size) == ways }
  }
}
