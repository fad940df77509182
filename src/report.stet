// The text that the commands print.
import ./ambiguity { Verdict }
import ./description { Processor }
import ./lanes { line_size }
import ./memory { Memory, PlacedField, PlacedRecord }
import ./planner { Access }
import ./recipe
import ./shuffle
import ./steps { Place, Width }
import ./transfer { Transfer }
import ./viewer { Viewer }
import ./wiring { Route, Spot }

// Shows each width's permutation as what its loads would return if memory held 00 01 02 and so on.
pub fn path(viewer: Viewer) -> Text {
  var text = "{viewer.name}\n"
  for route in viewer.path.routes() { text.add("  {width_label(route)} {counting_loads(route)}\n") }
  text
}

fn counting_loads(route: Route) -> Text {
  var text = ""
  size = route.width.bytes
  for index in 0..line_size / size {
    text.add(" ")
    for place in reverse 0..size {
      text.add(route.reach(Spot { address: u64(index * size), place: Place(place) }).hex(2))
    }
  }

  text
}

// Shows where a field appears to each processor, at each of its widths.
pub fn layout(field: PlacedField, viewers: [Viewer]) -> Text {
  cells = field.cells.reversed().map(hex).join(" ")
  var text =
    "{field.full_name}: {type_name(field)} declared at {hex(field.address)}, in memory at {cells}\n"
  name_width = longest_name(viewers)
  for viewer in viewers {
    for route in viewer.path.routes() {
      pieces = appearance(route, field.cells)
      text.add("  {viewer.name.pad_end(name_width)}  {width_label(route)}  {pieces}\n")
    }
  }

  text
}

// Bytes that are next to each other, and in the same order, in both a field and an access.
data Run { address: u64, high: Place, low: Place }

// Lists the bits that make up a field, most significant first, as in "0x104[7:0]
// 0x100[23:16,31:24]".
fn appearance(route: Route, cells: [u64]) -> Text {
  var runs = List<Run>()
  for cell in reverse cells {
    spot = route.locate(cell)
    if edit runs.last() is some(run) and run.address == spot.address and run.low == spot.place + 1 {
      run.low = spot.place
    } else {
      runs.push(Run { address: spot.address, high: spot.place, low: spot.place })
    }
  }

  runs.chunks_by(run => run.address).map(together => bit_ranges(together, route.width)).join(" ")
}

// The runs are all in one access. If they're the whole of it, in order, this is just its address.
fn bit_ranges(runs: [Run], width: Width) -> Text {
  address = hex(runs[0].address)
  if runs[0].high - runs[0].low + 1 == width.bytes { return address }
  ranges = runs.map(run => "{8 * run.high + 7}:{8 * run.low}").join(",")
  "{address}[{ranges}]"
}

// Shows how each processor reads and writes a field, whose value is called v.
pub fn recipes(field: PlacedField, viewers: [Viewer], memory: Memory) -> Text {
  var text = "{field.full_name}: {type_name(field)}\n"
  name_width = longest_name(viewers)
  for viewer in viewers {
    name = viewer.name.pad_end(name_width)
    for index, access in recipe.for_field(viewer.path, field, :reading) {
      text.add("  {name}  read   {load_statement(access, is_first: index == 0)}\n")
    }

    for access in recipe.for_field(viewer.path, field, :writing) {
      comment = warning(access.spare_cells(viewer.path), memory)
      text.add("  {name}  write  {store_statement(access)}{comment}\n")
    }
  }

  text
}

// A value that's used more than once is kept in t, so that it's loaded only once.
fn load_statement(access: Access, is_first: Bool) -> Text {
  terms = access.terms(:reading)
  assign = if is_first { "v =" } else { "v |=" }
  if terms.size == 1 { return "{assign} {shuffle.expression(terms, load(access))};" }
  "t = {load(access)}; {assign} {shuffle.expression(terms, "t")};"
}

fn store_statement(access: Access) -> Text {
  terms = access.terms(:writing)
  spare = access.spare_bytes()
  value = if spare == 0 {
    shuffle.expression(terms, "v")
  } else {
    merged = terms.map(term => term.text("v", is_operand: true)).join(" | ")
    "({load(access)} & {hex(shuffle.mask_of(spare))}) | {merged}"
  }

  "store{access.width.bits()}({hex(access.address)}, {value});"
}

fn load(access: Access) -> Text { "load{access.width.bits()}({hex(access.address)})" }

// Shows how each processor reads and writes all of a record's fields together.
pub fn transfers(record: PlacedRecord, viewers: [Viewer], memory: Memory) -> Text {
  var text = "{record.name}\n"
  name_width = longest_name(viewers)
  for viewer in viewers {
    name = viewer.name.pad_end(name_width)
    for each in transfer.plan(viewer.path, record, :reading) {
      text.add("  {name}  read   load{cargo(each, record, has_padding: false)}\n")
    }

    for each in transfer.plan(viewer.path, record, :writing) {
      comment = warning(each.spare_cells(viewer.path), memory)

      // Only a record with a span has padding, and testing for that saves looking at each store.
      has_padding = record.span is not none and each.has_padding()
      text.add("  {name}  write  store{cargo(each, record, has_padding)}{comment}\n")
    }
  }

  text
}

// What follows "load" or "store", as in "32(0x104)  speed, gear".
fn cargo(transfer: Transfer, record: PlacedRecord, has_padding: Bool) -> Text {
  var names = transfer.pieces.map(piece => record.fields[piece.field].name[..])
  if has_padding { names.push("(padding)") }
  "{transfer.width().bits()}({hex(transfer.address())})  {names.join(", ")}"
}

// A store that puts spare bytes back would undo another processor's write to them in between.
pub fn warning(spare_cells: [u64], memory: Memory) -> Text {
  if spare_cells.is_empty() { return "" }
  var neighbors = List<Str>()
  for cell in spare_cells.sorted() {
    neighbors.push_unique(
      if memory.field_at(cell) is some(field) { field.full_name } else { "unnamed bytes" }
    )
  }

  "  // not atomic: rewrites {neighbors.join(", ")}"
}

// Names the chosen bridges, as they'd be written in the processor's line of the description.
pub fn choice(processor: Processor, choices: [Size]) -> Text {
  if choices.is_empty() { return "{processor.name}\n" }
  var text = "{processor.name} via"
  for stage, chosen in choices { text.add(" {processor.stages[stage][chosen].name}") }
  text + "\n"
}

// What `identify` says after its list, if anything.
pub fn advice(verdict: Verdict) -> Text? {
  match verdict {
    :no_match => "none of the candidates explains the capture"
    :one_match => none
    :all_alike => "these wirings all move bytes alike, so no capture can tell them apart"
    :differ(:in_width(width)) => "only some of these allow {width.bits()}-bit accesses"
    :differ(:in_load(width, offset)) =>
      "to rule some out, capture a load{width.bits()} at offset {offset} of 16 different bytes"
  }
}

fn longest_name(viewers: [Viewer]) -> Size { viewers.map(viewer => viewer.name.size).max() else 0 }

fn type_name(field: PlacedField) -> Text { "u{8 * field.cells.size}" }

pub fn hex(number: u64) -> Text { "0x{number.hex(1)}" }

fn width_label(route: Route) -> Text { "{route.width.bits()}-bit".pad_start(6) }
