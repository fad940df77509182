import random
import ./lanes { line_size }

// Returns the destination of each lane, as one hex digit.
fn digits(permutation: Permutation) -> Text {
  permutation.forward.map(lane => Int(lane).hex(1)).join("")
}

test "each step, worked by hand" {
  expect digits(Step.straight.at(:bits32)) == "0123456789abcdef"
  expect digits(Step.reverse.at(:bits8)) == "0123456789abcdef"
  expect digits(Step.reverse.at(:bits32)) == "32107654ba98fedc"
  expect digits(Step.swap_bytes.at(:bits32)) == "1032547698badcfe"
  expect digits(Step.swap_halves.at(:bits64)) == "23016745ab89efcd"
  expect digits(Step.swap_words.at(:bits64)) == "45670123cdef89ab"
  expect digits(Step.order([1, 2, 3, 0]).at(:bits32)) == "123056749ab8defc"
  expect digits(Step.xor(6).at(:bits16)) == "67452301efcdab89"
  expect digits(Step.swap_address_bits(1, 3).at(:bits16)) == "018945cd23ab67ef"
}

test "a step that doesn't fit its width is refused" {
  expect Step.swap_bytes.at(:bits8) fails :too_narrow
  expect Step.swap_halves.at(:bits16) fails :too_narrow
  expect Step.swap_words.at(:bits32) fails :too_narrow
  expect Step.xor(3).at(:bits16) fails :misaligned
  expect Step.swap_address_bits(3, 1).at(:bits32) fails :misaligned
  expect Step.order([1, 0]).at(:bits32) fails :bad_order
  expect Step.order([1, 1]).at(:bits16) fails :bad_order
  expect Step.order([2, 1]).at(:bits16) fails :bad_order
}

test "the order of steps matters" {
  rotate = Step.order([1, 2, 3, 0]).at(:bits32)
  swap = Step.swap_bytes.at(:bits32)
  expect digits(rotate.then(swap)) == "032147658ba9cfed"
  expect digits(swap.then(rotate)) == "21036547a98bedcf"
}

test "a step keeps the bytes of an access together" (step: Step, width: Width) {
  forward = (step.at(width) catch _ { return }).forward
  for lane in 0..line_size {
    expect forward[lane] / width.bytes == forward[lane - lane % width.bytes] / width.bytes
  }
}

test "an order is accepted just if it names each byte once" (
  width: Width,
  seed: u32,
  slip: (Place, Place)?,
) {
  in_order = List.filled_by(width.bytes, place => Place(place))
  var places = copy in_order, rng = random.new(seed)
  rng.shuffle(edit places)
  if slip is some((at, place)) {
    if at < places.size { places[at] = place } else { places.push(place) }
  }

  if places.sorted() == in_order {
    expect Step.order(places).at(width).forward[..width.bytes] == places.map(place => Lane(place))
  } else {
    expect Step.order(places).at(width) fails :bad_order
  }
}
