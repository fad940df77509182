// Works out which bytes of shared memory hold each field.
import ./description { Description, Field, Span }
import ./steps { Place, Width }
import ./syntax { Mistake }
import ./wiring { ByteOrder, Spot, Wiring }

// The address in memory of each byte of a field, least significant first.
pub type Cells = List<u64> where 1 <= it.size <= 8

pub spec fn are_distinct(cells: [u64]) -> Bool {
  every a in 0..cells.size {
    every b in 0..a { cells[a] != cells[b] }
  }
}

pub type PlacedField {
  pub readonly record: Text,
  pub readonly name: Text,    // as in status.speed
  pub readonly address: u64,  // as declared
  pub readonly cells: Cells,
  pub readonly is_last: Bool,
  pub readonly line_number: Int,
}
  // A field's bytes are all at different addresses.
  claim are_distinct(@cells)

// The field's name without its record's, as in speed.
pub fn PlacedField.own_name(self) -> Str { @name[@record.size + 1..] }

fn PlacedField.check_within(self, span: Span) {
  claim succeeds == every cell in @cells { span.first <= cell <= span.last }

  if @cells.first_where(cell => not span.has(cell)) is some(cell) {
    message = "{@name} would have a byte at 0x{cell.hex(1)}, "
      + "outside its record's 0x{span.first.hex(1)} to 0x{span.last.hex(1)}"
    fail Mistake { line_number: @line_number, message }
  }
}

pub type Memory {
  pub readonly fields: List<PlacedField> = [],
  pub readonly spans: Map<Text, Span> = Map(),  // for each record that has a size
  owners: Map<u64, Size> = Map(),  // for each cell in use, its field's position in `fields`
}
  // No two fields share a byte.
  claim every a, first in @fields {
    every b, second in @fields {
      a == b or every cell in first.cells { not second.cells.has(cell) }
    }
  }
  // The owners agree with the fields.
  claim every position, field in @fields {
    every cell in field.cells { @owners.get(cell) == position }
  }
  claim every cell, position in @owners {
    position < @fields.size and @fields[position].cells.has(cell)
  }

// Fails if two fields would share a byte, or if one would lie outside its record's span.
pub fn Memory.of(unit: Description) -> Memory {
  var memory = Memory {}, paths = Map<Text, Wiring>()
  for record_name, record in unit.records {
    placement: Placement = match record.layout {
      :ordered(order) => :ordered(order)
      :like(owner) =>
        :stored_through(paths.get_or_insert_by(owner, () => unit.processors[owner].path()))
    }

    if record.span is some(span) { memory.spans[record_name] = span }
    for field_name, field in record.fields {
      placed = PlacedField {
        record: record_name,
        name: "{record_name}.{field_name}",
        address: field.address,
        cells: placement.cells(field),
        is_last: field.is_last,
        line_number: field.line_number,
      }

      if record.span is some(span) { placed.check_within(span) }
      memory.add(placed)
    }
  }

  memory
}

// Returns the fields of each record that has any.
pub fn Memory.records(self) -> List<[PlacedField]> { @fields.chunks_by(field => field.record[..]) }

pub fn Memory.owner(self, cell: u64) -> read PlacedField? {
  claim match result {
    some(owner) => @fields.has(owner) and owner.cells.has(cell)
    none => every field in @fields { not field.cells.has(cell) }
  }

  @fields[try @owners.get(cell)]
}

// Fails if a whole write of this record would zero another record's field.
pub fn Memory.check_padding(self, record: Str) {
  claim fails
    == (@spans.get(record) is some(span) and any other in @fields {
      other.record != record and any cell in other.cells { span.has(cell) }
    })

  span = @spans.get(record) else return
  for cell in span.first..=span.last {
    if @owner(cell) is some(other) and other.record != record {
      message = "a whole write of {record} would zero {other.name}, "
        + "which has a byte in its padding at 0x{cell.hex(1)}"
      fail Mistake { line_number: max(span.line_number, other.line_number), message }
    }
  }
}

fn Memory.add(edit self, take field: PlacedField) {
  claim fails == any other in old @fields {
    any cell in field.cells { other.cells.has(cell) }
  }

  claim if succeeds { @fields == old @fields + [field] }

  for cell in field.cells {
    if @owner(cell) is some(other) {
      message = "{field.name} and {other.name} would share the byte at 0x{cell.hex(1)}"
      fail Mistake { line_number: field.line_number, message }
    }
  }

  for byte, cell in field.cells {
    invariant every other: u64 {
      @owners.get(other)
        == if field.cells[..byte].has(other) { @fields.size } else { (old @owners).get(other) }
    }

    @owners[cell] = @fields.size
  }

  @fields.push(field)
}

// A record's layout, with its owner's path composed.
type Placement = ordered(ByteOrder) | stored_through(Wiring)

fn Placement.cells(self, field: Field) -> Cells {
  claim if succeeds { result.size == field.size and are_distinct(result) }
  claim if self is :stored_through(path) {
    if stored_cells(path, field) is some(cells) { succeeds and result == cells } else { fails }
  }

  claim if self is :ordered(order) {
    succeeds and every byte, cell in result {
      cell == field.address + if order is :big { field.size - 1 - byte } else { byte }
    }
  }

  match self {
    :ordered(:little) => List.filled_by(field.size, place => field.address + u64(place))
    :ordered(:big) =>
      List.filled_by(field.size, place => field.address + u64(field.size - 1 - place))
    :stored_through(path) => stored_cells(path, field) else fail Mistake {
      line_number: field.line_number,
      message: "the record's processor can't store this field with one aligned access",
    }
  }
}

// Returns where one plain store of the whole field lands, or none if the path can't make it.
fn stored_cells(path: Wiring, field: Field) -> Cells? {
  claim (result is not none) == any width: Width {
    path.allows(width) and width.bytes == field.size and field.address % width.bytes == 0
  }

  claim if result is some(cells) { cells.size == field.size and are_distinct(cells) }
  claim if result is some(cells) {
    any route in path.routes() {
      route.width.bytes == field.size and every byte, cell in cells {
        route.locate(cell) == Spot { address: field.address, place: Place(byte) }
      }
    }
  }

  route = try path.route(try Width.all.first_where(width => width.bytes == field.size))
  if field.address % u64(field.size) != 0 { return none }
  List.filled_by(field.size, place => route.reach(Spot {
    address: field.address,
    place: Place(place),
  }))
}
