import sim

// Its bridge moves single bytes, but leaves wider accesses where they are.
const lopsided = """
  bridge odd
    8: xor 3
    16 32: straight
  processor host big widths 8 16 32 via odd

  """

fn cells_of(records: Str) -> List<Cells> {
  memory = Memory.of(description.parse(lopsided + records))
  memory.records.flat_map(record => record.fields.map(field => field.cells))
}

test "a little or big record lies at its declared addresses" {
  expect cells_of("record r at 0x10 little\nu24 a at 1") == [[0x11, 0x12, 0x13]]
  expect cells_of("record r at 0x10 big\nu24 a at 1\nu8 b at 0") == [[0x13, 0x12, 0x11], [0x10]]
}

test "a record that's like a processor lies where that processor's stores land" {
  expect cells_of("record r at 0x10 like host\nu8 a at 0\nu32 b at 4")
    == [[0x13], [0x17, 0x16, 0x15, 0x14]]
}

test "such a record needs fields that its processor can store plainly" {
  field = each("u64 a at 0", "u24 a at 0", "u16 a at 1")
  expect cells_of("record r at 0 like host\n{field}") fails Mistake { line_number: 6, .. }
}

test "fields that share a byte are refused, even in different records" {
  expect cells_of("record r at 0 big\nu32 a at 0\nrecord s at 3 big\nu8 b at 0") fails Mistake {
    line_number: 8,
    message: "s.b and r.a would share the byte at 0x3",
  }
}

test "so are fields that only collide beyond a bridge" {
  expect cells_of("record r at 0 like host\nu8 a at 0\nu16 b at 2") fails Mistake {
    line_number: 7,
    message: "r.b and r.a would share the byte at 0x3",
  }
}

test "a field may end with its record's span, but not after it" {
  record = "record r at 0x10 {each("little", "big")} size 4\n"
  expect cells_of(record + each("u32 a at 0", "u8 a at 3")).size == 1
  expect cells_of(record + each("u32 a at 1", "u8 a at 4")) fails Mistake {
    line_number: 6,
    message: "r.a would have a byte at 0x14, outside its record's 0x10 to 0x13",
  }
}

test "what has to be in the span is where a field lands, and not where it's declared" {
  expect cells_of("record r at 0x10 like host size 1\nu8 a at 3") == [[0x10]]
  expect cells_of("record r at 0x10 like host size 3\nu8 a at 0") fails Mistake {
    line_number: 6,
    ..,
  }

  expect cells_of("record r at 0x12 like host size 8\nu8 a at 0") fails Mistake {
    line_number: 6,
    ..,
  }
}

fn check_padding_of_r(records: Str) {
  memory = Memory.of(description.parse(lopsided + records))
  memory.check_padding(memory.records.first_where(record => record.name == "r") else panic("no r"))
}

const padded = "record r at 0x10 big size 4\nu8 a at 1\n"

test "another record's field may lie beside a span, but not in it" {
  check_padding_of_r(padded + "record s at 0 big\nu8 x at 0xf\nu8 y at 0x14")
  for (offset, cell) in [("0xf", "0x10"), ("0x13", "0x13")] {
    expect check_padding_of_r(padded + "record s at 0 big\nu16 x at {offset}") fails Mistake {
      line_number: 8,
      message: "a whole write of r would zero s.x, which has a byte in its padding at {cell}",
    }
  }
}

test "the span's line is refused if it's the later, and a field counts where it lands" {
  expect check_padding_of_r(
    "record s at 0 like host\nu8 x at 3\nrecord r at 0 big size 2\nu8 a at 1"
  ) fails Mistake { line_number: 7, .. }
  check_padding_of_r("record s at 0 like host\nu8 x at 0\nrecord r at 0 big size 2\nu8 a at 1")
}

test "spans may share padding, even up to the last address" {
  check_padding_of_r(padded + "record s at 0x12 big size 4\nu8 x at 2")
  check_padding_of_r(
    "record s at 0xffffffffffffffff big size 1\n"
      + "record r at 0xfffffffffffffffe big size 2\nu8 a at 0"
  )
}

// The bytes of heap that it takes to read a description and place its fields.
fn heap_for(text: Str) -> Int {
  sim.bytes_allocated(() => { _ = Memory.of(description.parse(text)) })
}

test "many records can be like a processor with a long path" {
  var text = "bridge b\n8: straight\nprocessor p big widths 8 via{" b".repeat(500)}\n"
  for index in 0..500 { text.add("record r{index} at {index} like p\nu8 x at 0\n") }
  expect heap_for(text) < 2 * heap_for(text.replace("like p", "big"))
}

// Each stage has every bridge as a candidate, except on the path that the records are like.
fn unit_of(bridges: Int, stages: Int, records: Int, fields: Int, layout: Str) -> Text {
  names = List.filled_by(bridges, index => "b{index}")
  var text = names.map(name => "bridge {name}\n8: straight\n").join("")
  text.add("processor known big widths 8 via{" b0".repeat(stages)}\n")
  text.add("processor unknown big widths 8 via{" {names.join("|")}".repeat(stages)}\n")
  for record in 0..records {
    text.add("record r{record} at {record * fields} {layout}\n")
    for field in 0..fields { text.add("u8 f{field} at {field}\n") }
  }

  text
}

test "memory grows in step with a description, whichever of its parts are many" {
  text = unit_of(each(1, 200), each(1, 200), each(1, 200), each(1, 200), each("big", "like known"))
  expect heap_for(text) <= 200 * text.size
}
