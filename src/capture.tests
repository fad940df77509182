const start = "processor p\nmemory 0x10 aa bb aa 00 00 00 00 00 00 00 00 00 00 00 00 cc\n"

fn read(text: Str) -> Evidence {
  parse(text, description.parse("processor p big widths 8 16")).evidence
}

fn sources(text: Str, width: Width) -> Sources {
  read(text).by_width[Int(width)] else panic("it was used")
}

fn refusal(text: Str) -> Text {
  _ = read(text) catch e { return "{e.line_number}: {e.message}" }
  "accepted"
}

test "each byte of a load could have come from any lane that holds it" {
  text = start + "load16 0x12 = 0xccaa"
  expect sources(text, :bits16)[..5] == [any_lane, any_lane, 0b101, 1 << 15, any_lane]
  expect read(text).by_width[Int(Width.bits8)] is none
}

test "a load sees the latest memory above it, and every load of a lane counts" {
  expect sources(start + "load8 0x10 = 0xaa\nmemory 0x12 dd\nload8 0x10 = 0xdd", :bits8)[0] == 0b100
  expect sources(start + "load8 0x10 = 0xaa\nload8 0x10 = 0xbb", :bits8)[0] == 0
}

test "a bad capture is refused" {
  expect refusal("") == "1: the capture has no loads"
  expect refusal(start) == "2: the capture has no loads"
  expect refusal(start.replace("\n", "\r")) == "2: the capture has no loads"
  expect refusal("processor q") == "1: there's no processor called q"
  expect refusal("load8 0x0 = 0x0") == "1: expected 'processor NAME' before the first load"
  expect refusal(start + "processor p") == "3: a capture is from only one processor"
  expect refusal(start + "store8 0x10 = 0x1").starts_with("3: expected 'processor NAME', ")
  expect refusal(start + "memory 0x0 100").starts_with("3: '100' isn't a byte")
  expect refusal(start + "memory 0xffffffffffffffff 00 01").starts_with("3: the bytes run past")
  expect refusal(start + "load32 0x10 = 0x0") == "3: p has no 32-bit loads"
  expect refusal(start + "load16 0x11 = 0x0") == "3: the address isn't a multiple of 2"
  expect refusal(start + "load8 0x10 = 0x100") == "3: the value doesn't fit in 8 bits"
  expect refusal(start + "load8 0x10 = 0XAA").starts_with("3: '0XAA' needs 0x")
  for word in ["0x", "0x1g", "0x-1", "0x0x1", "0x10000000000000000"] {
    expect refusal(start + "load8 0x10 = {word}")
      == "3: '{word}' isn't a number from 0 to 0xffffffffffffffff"
  }

  expect refusal(start + "memory 0x20 01\nload8 0x20 = 0x1")
    == "4: the memory lines above have to give all 16 bytes from 0x20"
}

// A number as a person or a debugger might write it.
data Spelling { form: Form, padding: Padding }
type Form = with_0x | with_0x_in_capitals | bare_hexadecimal | decimal
type Padding = Size where it <= 20

fn Spelling.has_0x(self) -> Bool { @form is :with_0x | :with_0x_in_capitals }

fn Spelling.of(self, number: u64) -> Text {
  zeros = "0".repeat(@padding)
  match @form {
    :with_0x => "0x{zeros}{number.hex(1)}"
    :with_0x_in_capitals => "0x{zeros}{number.hex(1).upper_ascii()}"
    :bare_hexadecimal => "{zeros}{number.hex(1)}"
    :decimal => "{zeros}{number}"
  }
}

test "however its numbers are written, a capture means what its writer did or is refused" (
  address: u64,
  first_byte: u8,
  source: lanes.Lane,
  memory_address: Spelling,
  load_address: Spelling,
  value: Spelling,
) {
  bytes = List.filled_by(line_size, lane => first_byte +% u8(lane))
  text = """
    processor p
    memory {memory_address.of(line_of(address))} {bytes.map(byte => byte.hex(2)).join(" ")}
    load8 {load_address.of(address)} = {value.of(bytes[source])}
    """

  if [memory_address, load_address, value].all(spelling => spelling.has_0x()) {
    var expected = [any_lane; line_size]
    expected[address % line_size] = 1 << source
    expect sources(text, :bits8) == expected
  } else {
    expect refusal(text).contains("needs 0x")
    expect refusal(text).starts_with(if memory_address.has_0x() { "3: " } else { "2: " })
  }
}
