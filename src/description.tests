// Returns the line number and message with which a description is refused.
fn refusal(text: Str) -> Text {
  for _, processor in (parse(text) catch e { return "{e.line_number}: {e.message}" }).processors {
    _ = processor.path() catch e { return "{e.line_number}: {e.message}" }
  }

  "accepted"
}

test "a path is composed from its processor, its bridges and their steps, in order" {
  description = parse("""
    bridge rotate  # Comments and blank lines are skipped.

      32: order 1 2 3 0, swap-bytes
    bridge flip
      8 32: xor 0x8
    processor host big widths 8 32 via rotate flip
    """)
  path = description.processors["host"].path()
  expect not path.allows(:bits8)
  expect path.at(:bits32) is some(lanes) and lanes.forward[..4] == [9, 10, 11, 8]
}

test "crossing the two lowest address bits moves bytes, and leaves whole words alone" {
  bridge = parse("bridge crossed\n8 32: swap-address-bits 0 1").bridges["crossed"]
  expect bridge.at(:bits8) is some(lanes) and lanes.forward[..4] == [0, 2, 1, 3]
  expect bridge.at(:bits32) == Permutation.straight()
}

test "a bad bridge is refused" {
  expect refusal("bridge") == "1: expected 'bridge NAME'"
  expect refusal("bridge a\n\nbridge a") == "3: there's already a bridge called a"
  expect refusal("bridge a.b").starts_with("1: 'a.b' isn't a name")
  expect refusal("bridge a\n8 straight") == "2: expected 'WIDTH...: STEP, STEP...'"
  expect refusal("bridge a\n: straight") == "2: expected at least one width"
  expect refusal("bridge a\n24: reverse") == "2: '24' isn't a width, which is 8, 16, 32 or 64"
  expect refusal("bridge a\n8: xor 1\n8: xor 2") == "3: this bridge already has a line for width 8"
  expect refusal("bridge a\n8: reverse,").starts_with("2: '' isn't a step")
  expect refusal("bridge a\n8: xor 16") == "2: 16 is too large here, where it has to be below 16"
  expect refusal("bridge a\n8: swap-address-bits 0 4").starts_with("2: 4 is too large")
  expect refusal("bridge a\n8 16: xor 3")
    == "2: 'xor 3' can't be done at width 16: it would misalign the access"
}

test "a bad processor is refused" {
  expect refusal("processor p big 8").starts_with("1: expected 'processor NAME")
  expect refusal("processor p middle widths 8").starts_with("1: 'middle' isn't a byte order")
  expect refusal("processor p big widths") == "1: expected at least one width"
  expect refusal("processor p big widths 8 via") == "1: expected a bridge after 'via'"
  expect refusal("processor p big widths 8 via a") == "1: no bridge called 'a' is described above"
  expect refusal("processor p big widths 8\nprocessor p big widths 8")
    == "2: there's already a processor called p"
  expect refusal("bridge a\n16: reverse\nprocessor p big widths 8 via a")
    == "3: no width is allowed all the way from p to memory"
  expect refusal("bridge a\nprocessor p big widths 8\n8: straight").starts_with("3: expected")
}

test "a bad record is refused" {
  expect refusal("record r at 0").starts_with("1: expected 'record NAME at ADDRESS'")
  expect refusal("record r at 0 like p") == "1: no processor called 'p' is described above"
  expect refusal("record r at 0 big\nrecord r at 8 big") == "2: there's already a record called r"
  expect refusal("record r at 0 big\nu8 x") == "2: expected 'TYPE NAME at OFFSET'"
  expect refusal("record r at 0 big\nu12 x at 0").starts_with("2: 'u12' isn't a type")
  expect refusal("record r at 0 big\nu8 x at 0\nu8 x at 1")
    == "3: this record already has a field called x"
}

test "a field's line may end with last, which is also still a name" {
  fields = parse("record r at 0 big\nu8 last at 0\nu8 ready at 1 last").records["r"].fields
  expect not fields["last"].is_last and fields["ready"].is_last
  expect refusal("record r at 0 big\nu8 x at 0 " + each("first", "last last", "Last"))
    == "2: expected 'TYPE NAME at OFFSET'"
}

test "each record may have one last field" {
  expect refusal("record r at 0 big\nu8 x at 0 last\nrecord s at 1 big\nu8 x at 0 last")
    == "accepted"
  expect refusal("record r at 0 big\nu8 x at 0 last\nu8 y at 1 last")
    == "3: this record already has a field that's marked last"
}

test "a field may end at the last address, but not after it" {
  top = "record r at 0xfffffffffffffff8 big\n"
  expect refusal(top + each("u64 x at 0", "u8 x at 7")) == "accepted"
  expect refusal(top + each("u64 x at 1", "u8 x at 8")) == "2: {past_the_end}"
}

fn span_of(line: Str) -> (u64, u64)? {
  span = try parse("processor size big widths 8\n{line}").records["r"].span
  (span.first, span.last)
}

test "a record's line may end with its size, and size is also still a name" {
  layout = each("little", "big", "like size")
  expect span_of("record r at 0x110 {layout}") is none
  expect span_of("record r at 0x110 {layout} size {each("12", "0xc")}") == (0x110, 0x11b)
  expect refusal("record size at 0 big size 1\nu8 size at 0") == "accepted"
}

test "a size comes last, once, and is a number from 1 to 65536" {
  expect span_of("record r at 0 big size 1") == (0, 0)
  expect span_of("record r at 0 big size 65536") == (0, 0xffff)
  word = each("0", "65537", "-1", "0x", "size", "0x10000000000000001")
  expect refusal("record r at 0 big size {word}")
    == "1: '{word}' isn't a size, which is a number from 1 to 65536"
  for ending in ["size 4", "big size", "size 4 big", "big size 4 size 4", "big Size 4"] {
    expect refusal("record r at 0 {ending}").starts_with("1: expected 'record NAME at ADDRESS'")
  }
}

test "a span may end at the last address, but not after it" {
  top = "record r at 0xfffffffffffffffc big size"
  expect span_of("{top} 4") == (0xfffffffffffffffc, u64.max_value())
  expect refusal("{top} 5") == "1: the record runs past the end of the 64-bit address space"
}

const two_bridges = "bridge a\n8: xor 1\nbridge b\n8: xor 2\nprocessor p big widths 8 via "

test "a stage may have several candidates" {
  processor = parse(two_bridges + "a|b a").processors["p"]
  expect processor.path_with([0, 0]).at(:bits8) is some(lanes) and lanes.forward[0] == 0
  expect processor.path_with([1, 0]).at(:bits8) is some(other) and other.forward[0] == 3
}

test "but then the path can't be used until one is chosen" {
  expect refusal(two_bridges + "a a|b").starts_with("5: the path of p still has candidates")
}

test "bad candidates are refused" {
  expect refusal(two_bridges + "a|b|a") == "5: a is a candidate twice in 'a|b|a'"
  expect refusal(two_bridges + "a | b")
    == "5: expected a bridge on each side of '|', with no spaces"
}
