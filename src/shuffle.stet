// Turns a movement of bytes between two numbers into a short expression of swaps, shifts and masks.
import ./steps { ByteCount, Place }

part proofs/shuffle

// For each byte of a source, its place in a target, or none if it's left out.
pub type Moves = [Place?; 8]

// C leaves a shift by the whole 64 bits undefined.
type Shift = Int where -8 < it < 8

type SwapSize = Int where it is 2 | 4 | 8

// Takes the source's low `swap` bytes in reverse order, unless `swap` is none. Then it shifts left
// by `shift` bytes, or right if that's negative, and applies the mask.
pub data Term { swap: SwapSize?, shift: Shift, mask: u64? }

// What a term comes to in C, where every value has 64 bits.
pub spec fn Term.value(self, source: u64) -> u64 {
  swapped = if @swap is some(size) { source.swap_bytes() >> (64 - 8 * size) } else { source }
  shifted = if @shift >= 0 { swapped <<% (8 * @shift) } else { swapped >> (-8 * @shift) }
  if @mask is some(mask) { shifted & mask } else { shifted }
}

// What the terms come to when they're joined by `|`.
pub spec fn value_of(terms: [Term], source: u64) -> u64 {
  last = terms.last() else return 0
  value_of(terms[..terms.size - 1], source) | last.value(source)
}

// Only the low `size` bytes may be nonzero.
pub spec fn fits(value: u64, size: Int) -> Bool {
  every place in 0..8 { place < size or byte_of(value, place) == 0 }
}

// The moves stay inside the source and the target, and no two have the same target.
pub spec fn are_possible(moves: Moves, source_size: Int, target_size: Int) -> Bool {
  every from in 0..8 {
    if moves[from] is some(to) {
      from < source_size
        and to < target_size
        and every other in 0..8 { other == from or moves[other] != to }
    }
  }
}

// Each of the target's low `size` bytes is the byte that's moved there, or zero if there's none.
pub spec fn is_moved(source: u64, moves: Moves, target: u64, size: Int) -> Bool {
  (every from in 0..8 {
    if moves[from] is some(to) { byte_of(target, to) == byte_of(source, from) }
  })
    and every to in 0..8 {
      if to < size and (every from in 0..8 { moves[from] != Place(to) }) {
        byte_of(target, to) == 0
      }
    }
}

// Bit p is set if the byte at place p is included.
pub type ByteSet = u8

// Returns terms whose bitwise or makes these moves, and has zeros in the target's other bytes. The
// sizes say which bytes of the source may be nonzero, and which bytes of the target are kept.
pub fn terms(moves: Moves, source_size: ByteCount, target_size: ByteCount) -> List<Term> {
  proved require are_possible(moves, source_size, target_size)

  claim never panics
  claim terminates
  claim result.size <= 8
  claim every source: u64 {
    if fits(source, source_size) {
      is_moved(source, moves, value_of(result, source), target_size)
    }
  }

  var found = List<Term>(), left = moves
  spec var done = ByteSet(0)
  while largest_run(left) is some(run) {
    decreases 8 - done.count_ones()
    invariant found.size <= done.count_ones()
    invariant every from in 0..8 {
      left[from] == if has(done, from) { none } else { moves[from] }
    }

    invariant every source: u64 {
      if fits(source, source_size) {
        is_partly_moved(source, moves, done, value_of(found, source), target_size)
      }
    }

    term = run.term(moves, source_size, target_size)
    prove every source: u64 {
      if fits(source, source_size) {
        is_partly_moved(
          source,
          moves,
          done | run.sources,
          value_of(found + [term], source),
          target_size,
        )
      }
    } by {
      parts_join(
        source,
        moves,
        done,
        value_of(found, source),
        run.sources,
        term.value(source),
        target_size,
      )
    }

    found.push(term)
    spec done |= run.sources
    for from in 0..8 {
      if has(run.sources, from) { left[from] = none }
    }
  }

  found
}

// Bytes that one term can move: either all by the same distance, or all mirrored about one point.
data Run { sources: ByteSet, is_mirrored: Bool }

// Prefers a run that isn't mirrored, which needs no swap.
fn largest_run(moves: Moves) -> Run? {
  claim if result is some(run) {
    run.is_in(moves)
  } else {
    every from in 0..8 { moves[from] is none }
  }

  var by_distance = [ByteSet(0); 15], by_mirror = [ByteSet(0); 15]
  for from, move in moves {
    invariant every index in 0..15 {
      every place in 0..8 {
        has(by_distance[index], place)
          == (place < from and moves[place] is some(to) and 7 + to - place == index)
      }
    }

    invariant every index in 0..15 {
      every place in 0..8 {
        has(by_mirror[index], place)
          == (place < from and moves[place] is some(to) and to + place == index)
      }
    }

    to = move else continue
    by_distance[7 + to - from] |= u8(1) << from
    by_mirror[to + from] |= u8(1) << from
  }

  straight = largest(by_distance)
  mirrored = largest(by_mirror)
  if straight == 0 { return none }
  is_mirrored = mirrored.count_ones() > straight.count_ones()
  Run { sources: if is_mirrored { mirrored } else { straight }, is_mirrored }
}

fn largest(sets: [ByteSet; 15]) -> ByteSet {
  claim result == 0 or sets.has(result)
  claim if result == 0 {
    every set in sets { set == 0 }
  }

  var best = ByteSet(0)
  for set in sets {
    if set.count_ones() > best.count_ones() { best = set }
  }

  best
}

fn Run.term(self, moves: Moves, source_size: ByteCount, target_size: ByteCount) -> Term {
  proved require are_possible(moves, source_size, target_size) and @is_in(moves)

  claim every source: u64 {
    if fits(source, source_size) {
      is_partly_moved(source, moves, @sources, result.value(source), target_size)
    }
  }

  var targets = ByteSet(0), swap: SwapSize? = none, shift: Shift = 0
  if @is_mirrored {
    swap = if @sources < 1 << 2 { 2 } else if @sources < 1 << 4 { 4 } else { 8 }
  }

  for from, move in moves {
    invariant every place in 0..8 {
      has(targets, place)
        == any seen in 0..from { has(@sources, seen) and moves[seen] == Place(place) }
    }

    if move is some(to) and has(@sources, from) {
      targets |= u8(1) << to
      shift = to - if swap is some(size) { size - 1 - from } else { from }
    }
  }

  // A mask is only needed if the shift brings along other bytes too.
  arriving = min((swap else source_size) + shift, target_size) - max(shift, 0)
  term = Term {
    swap,
    shift,
    mask: if arriving > targets.count_ones() { mask_of(targets) } else { none },
  }

  proof fills_range(targets, max(shift, 0), min((swap else source_size) + shift, target_size))
  prove every source: u64 {
    if fits(source, source_size) {
      is_partly_moved(source, moves, @sources, term.value(source), target_size)
    }
  } by {
    term_makes_run(term, source, moves, @sources, targets, source_size, target_size)
  }

  term
}

pub fn has(set: ByteSet, place: Int) -> Bool { (set >> place) & 1 == 1 }

pub fn mask_of(set: ByteSet) -> u64 {
  claim every place in 0..8 {
    byte_of(result, place) == if has(set, place) { 0xff } else { 0 }
  }

  var mask = u64(0)
  for place in 0..8 {
    if has(set, place) { mask |= u64(0xff) << (8 * place) }
  }

  mask
}

pub fn Term.operations(self) -> Int {
  Int(@swap is not none) + Int(@shift != 0) + Int(@mask is not none)
}

// Writes the term as in C. If it's an operand, it gets any parentheses that a reader would want.
pub fn Term.text(self, source: Str, is_operand: Bool, swap_name: Str = "swap") -> Text {
  var text = if @swap is some(size) { "{swap_name}{8 * size}({source})" } else { "{source}" }
  if @shift > 0 { text.add(" << {8 * @shift}") }
  if @shift < 0 { text.add(" >> {-8 * @shift}") }
  if @mask is some(mask) {
    if @shift != 0 { text = "({text})" }
    text.add(" & 0x{mask.hex(1)}")
  }

  if is_operand and (@shift != 0 or @mask is not none) { "({text})" } else { text }
}

pub fn expression(terms: [Term], source: Str, swap_name: Str = "swap") -> Text {
  terms.map(term => term.text(source, is_operand: terms.size > 1, swap_name: swap_name)).join(" | ")
}
