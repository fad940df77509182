part of shuffle

// The run has some bytes, and they all move by the same distance or are mirrored about one point.
spec fn Run.is_in(self, moves: Moves) -> Bool {
  @sources != 0
    and (every from in 0..8 {
      if has(@sources, from) { moves[from] is not none }
    })
    and every a in 0..8 {
      every b in 0..8 {
        if has(@sources, a)
            and has(@sources, b)
            and moves[a] is some(to_a)
            and moves[b] is some(to_b) {
          if @is_mirrored { to_a + a == to_b + b } else { to_a - a == to_b - b }
        }
      }
    }
}

// Like `is_moved`, but only the moves of the bytes in `done` have been made.
spec fn is_partly_moved(source: u64, moves: Moves, done: ByteSet, target: u64, size: Int) -> Bool {
  (every from in 0..8 {
    if moves[from] is some(to) {
      byte_of(target, to) == if has(done, from) { byte_of(source, from) } else { 0 }
    }
  })
    and every to in 0..8 {
      if to < size and (every from in 0..8 { moves[from] != Place(to) }) {
        byte_of(target, to) == 0
      }
    }
}

spec fn swapped_place(swap: SwapSize?, place: Int) -> Int {
  if swap is some(size) { size - 1 - place } else { place }
}

proof fn bytes_of_term(term: Term, source: u64) {
  claim every to in 0..8 {
    at = to - term.shift
    byte = if 0 <= at < (term.swap else 8) {
      byte_of(source, swapped_place(term.swap, at))
    } else {
      0
    }

    byte_of(term.value(source), to)
      == if term.mask is some(mask) { byte & byte_of(mask, to) } else { byte }
  }

  swapped = if term.swap is some(size) { source.swap_bytes() >> (64 - 8 * size) } else { source }
  shifted = if term.shift >= 0 {
    swapped <<% (8 * term.shift)
  } else {
    swapped >> (-8 * term.shift)
  }

  if term.swap is some(size) { bytes_of_swap(source, size) }
  if term.shift >= 0 {
    bytes_of_shifts(swapped, term.shift)
  } else {
    bytes_of_shifts(swapped, -term.shift)
  }

  if term.mask is some(mask) { bytes_of_and(shifted, mask) }
}

proof fn bytes_of_swap(value: u64, size: SwapSize) {
  claim every place in 0..8 {
    byte_of(value.swap_bytes() >> (64 - 8 * size), place)
      == if place < size { byte_of(value, size - 1 - place) } else { 0 }
  } by bits
}

proof fn bytes_of_shifts(value: u64, count: Int) {
  require 0 <= count < 8

  claim every place in 0..8 {
    byte_of(value <<% (8 * count), place)
      == if place >= count { byte_of(value, place - count) } else { 0 }
  } by bits

  claim every place in 0..8 {
    byte_of(value >> (8 * count), place)
      == if place + count < 8 { byte_of(value, place + count) } else { 0 }
  } by bits
}

pub proof fn bytes_of_and(a: u64, b: u64) {
  claim every place in 0..8 {
    byte_of(a & b, place) == byte_of(a, place) & byte_of(b, place)
  }
}

proof fn fills_range(set: ByteSet, start: Int, end: Int) {
  require 0 <= start <= end <= 8
  require every place in 0..8 {
    if has(set, place) { start <= place < end }
  }

  claim if set.count_ones() >= end - start {
    every place in 0..8 { has(set, place) == (start <= place < end) }
  }
}

pub proof fn bytes_of_or(a: u64, b: u64) {
  claim every place in 0..8 {
    byte_of(a | b, place) == byte_of(a, place) | byte_of(b, place)
  }
}

proof fn parts_join(
  source: u64,
  moves: Moves,
  a: ByteSet,
  with_a: u64,
  b: ByteSet,
  with_b: u64,
  size: Int,
) {
  require is_partly_moved(source, moves, a, with_a, size),
    is_partly_moved(source, moves, b, with_b, size)

  claim is_partly_moved(source, moves, a | b, with_a | with_b, size)

  bytes_of_or(with_a, with_b)
  prove every from in 0..8 { has(a | b, from) == (has(a, from) or has(b, from)) }
}

proof fn term_moves_byte(term: Term, source: u64, from: Int, to: Int) {
  require 0 <= from < (term.swap else 8),
    0 <= to < 8,
    to == term.shift + swapped_place(term.swap, from)
  require if term.mask is some(mask) { byte_of(mask, to) == 0xff }

  claim byte_of(term.value(source), to) == byte_of(source, from)

  bytes_of_term(term, source)
}

// The term takes each byte of a run to its target, and nothing else to the target's low bytes.
proof fn term_makes_run(
  term: Term,
  source: u64,
  moves: Moves,
  sources: ByteSet,
  targets: ByteSet,
  source_size: Int,
  target_size: Int,
) {
  require are_possible(moves, source_size, target_size), fits(source, source_size)
  require every place in 0..8 {
    has(targets, place) == any from in 0..8 { has(sources, from) and moves[from] == Place(place) }
  }

  require every from in 0..8 {
    if has(sources, from) and moves[from] is some(to) {
      from < (term.swap else 8) and to == term.shift + swapped_place(term.swap, from)
    }
  }

  require every to in 0..8 {
    if term.mask is some(mask) {
      byte_of(mask, to) == if has(targets, to) { 0xff } else { 0 }
    } else {
      has(targets, to)
        == (term.shift <= to < min((term.swap else source_size) + term.shift, target_size))
    }
  }

  claim is_partly_moved(source, moves, sources, term.value(source), target_size)

  bytes_of_term(term, source)
  value = term.value(source)
  prove every to in 0..8 {
    if to < target_size and not has(targets, to) { byte_of(value, to) == 0 }
  }

  prove every from in 0..8 {
    if has(sources, from) and moves[from] is some(to) {
      byte_of(value, to) == byte_of(source, from)
    }
  } by {
    if moves[from] is some(to) { term_moves_byte(term, source, from, to) }
  }
}
