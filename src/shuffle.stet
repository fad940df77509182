// Turns a movement of bytes between two numbers into a short expression of swaps, shifts and masks.
import ./steps { ByteCount, Place }

// For each byte of a source, its place in a target, or none if it's left out.
pub type Moves = [Place?; 8]

// Takes the source's low `swap` bytes in reverse order, unless `swap` is none. Then it shifts left
// by `shift` bytes, or right if that's negative, and applies the mask.
pub data Term { swap: ByteCount?, shift: Int, mask: u64? }

// Bit p is set if the byte at place p is included.
pub type ByteSet = u8

// Returns terms whose bitwise or makes these moves, and has zeros in the target's other bytes. The
// sizes say which bytes of the source may be nonzero, and which bytes of the target are kept.
pub fn terms(moves: Moves, source_size: ByteCount, target_size: ByteCount) -> List<Term> {
  var found = List<Term>(), left = moves
  while largest_run(left) is some(run) {
    found.push(run.term(moves, source_size, target_size))
    for from in 0..8 {
      if has(run.sources, from) { left[from] = none }
    }
  }

  found
}

// Bytes that one term can move: either all by the same distance, or all mirrored about one point.
data Run { sources: ByteSet, is_mirrored: Bool }

// Prefers a run that isn't mirrored, which needs no swap.
fn largest_run(moves: Moves) -> Run? {
  var by_distance = [ByteSet(0); 15], by_mirror = [ByteSet(0); 15]
  for from, move in moves {
    to = move else continue
    by_distance[7 + to - from] |= u8(1) << from
    by_mirror[to + from] |= u8(1) << from
  }

  straight = largest(by_distance)
  mirrored = largest(by_mirror)
  if straight == 0 { return none }
  is_mirrored = mirrored.count_ones() > straight.count_ones()
  Run { sources: if is_mirrored { mirrored } else { straight }, is_mirrored }
}

fn largest(sets: [ByteSet; 15]) -> ByteSet {
  var best = ByteSet(0)
  for set in sets {
    if set.count_ones() > best.count_ones() { best = set }
  }

  best
}

fn Run.term(self, moves: Moves, source_size: ByteCount, target_size: ByteCount) -> Term {
  var targets = ByteSet(0), swap: ByteCount? = none, shift = 0
  if @is_mirrored {
    swap = if @sources < 1 << 2 { 2 } else if @sources < 1 << 4 { 4 } else { 8 }
  }

  for from, move in moves {
    if move is some(to) and has(@sources, from) {
      targets |= u8(1) << to
      shift = to - if swap is some(size) { size - 1 - from } else { from }
    }
  }

  // A mask is only needed if the shift brings along other bytes too.
  arriving = min((swap else source_size) + shift, target_size) - max(shift, 0)
  Term { swap, shift, mask: if arriving > targets.count_ones() { mask_of(targets) } else { none } }
}

fn has(set: ByteSet, place: Int) -> Bool { (set >> place) & 1 == 1 }

pub fn mask_of(set: ByteSet) -> u64 {
  claim every place in 0..8 {
    (result >> (8 * place)) & 0xff == if has(set, place) { 0xff } else { 0 }
  }

  var mask = u64(0)
  for place in 0..8 {
    if has(set, place) { mask |= u64(0xff) << (8 * place) }
  }

  mask
}

pub fn Term.operations(self) -> Int {
  Int(@swap is not none) + Int(@shift != 0) + Int(@mask is not none)
}

// Writes the term as in C. If it's an operand, it gets any parentheses that a reader would want.
pub fn Term.text(self, source: Str, is_operand: Bool) -> Text {
  var text = if @swap is some(size) { "swap{8 * size}({source})" } else { "{source}" }
  if @shift > 0 { text.add(" << {8 * @shift}") }
  if @shift < 0 { text.add(" >> {-8 * @shift}") }
  if @mask is some(mask) {
    if @shift != 0 { text = "({text})" }
    text.add(" & 0x{mask.hex(1)}")
  }

  if is_operand and (@shift != 0 or @mask is not none) { "({text})" } else { text }
}

pub fn expression(terms: [Term], source: Str) -> Text {
  terms.map(term => term.text(source, is_operand: terms.size > 1)).join(" | ")
}
