// Works out which bytes of shared memory hold each field.
import ./description { Description, Field, Record, Span }
import ./steps { Place, Width }
import ./syntax { Mistake }
import ./wiring { ByteOrder, Spot, Wiring }

// The address in memory of each byte of a value, least significant first.
pub type Cells = List<u64> where 1 <= it.size <= 8

pub spec fn are_distinct(cells: [u64]) -> Bool {
  every a in 0..cells.size {
    every b in 0..a { cells[a] != cells[b] }
  }
}

pub type PlacedField {
  pub readonly name: Text,       // as in speed
  pub readonly full_name: Text,  // as in status.speed
  pub readonly address: u64,     // as declared
  pub readonly cells: Cells,
  pub readonly is_last: Bool,
  pub readonly line_number: Int,
}
  // A field's bytes are all at different addresses.
  claim are_distinct(@cells)

pub spec fn PlacedField.overlaps(self, other: PlacedField) -> Bool {
  any cell in @cells { other.cells.has(cell) }
}

fn PlacedField.check_within(self, span: Span) {
  claim succeeds == every cell in @cells { span.first <= cell <= span.last }

  if @cells.first_where(cell => not span.has(cell)) is some(cell) {
    message = "{@full_name} would have a byte at 0x{cell.hex(1)}, "
      + "outside its record's 0x{span.first.hex(1)} to 0x{span.last.hex(1)}"
    fail Mistake { line_number: @line_number, message }
  }
}

pub type PlacedRecord {
  pub readonly name: Text,
  pub readonly line_number: Int,
  pub readonly span: Span?,  // if it has a size
  pub readonly fields: List<PlacedField>,
}
  claim are_apart(@fields)

// No two of the fields share a byte.
pub spec fn are_apart(fields: [PlacedField]) -> Bool {
  every a, first in fields {
    every b, second in fields { a == b or not first.overlaps(second) }
  }
}

// A record's position in a Memory, and a field's position in that record.
data Owner { record: Size, field: Size }

pub type Memory {
  pub readonly records: List<PlacedRecord> = [],  // those that have fields
  owners: Map<u64, Owner> = Map(),                // for each cell in use
}
  // Fields of different records share no byte either.
  claim every a, first in @records {
    every b, second in @records {
      a == b or every field in first.fields {
        every other in second.fields { not field.overlaps(other) }
      }
    }
  }
  // The owners agree with the fields.
  claim every at, record in @records {
    every position, field in record.fields {
      every cell in field.cells { @owners.get(cell) == Owner { record: at, field: position } }
    }
  }
  claim every cell, owner in @owners {
    owner.record < @records.size
      and owner.field < @records[owner.record].fields.size
      and @records[owner.record].fields[owner.field].cells.has(cell)
  }

// Fails if two fields would share a byte, or if one would lie outside its record's span.
pub fn Memory.of(unit: Description) -> Memory {
  var memory = Memory {}, paths = Map<Text, Wiring>()
  memory.records.reserve_exact(unit.records.size)
  for name, record in unit.records {
    placement: Placement = match record.layout {
      :ordered(order) => :ordered(order)
      :like(owner) =>
        :stored_through(paths.get_or_insert_by(owner, () => unit.processors[owner].path()))
    }

    if not record.fields.is_empty() { memory.add_record(name, record, placement) }
  }

  memory
}

fn Memory.add_record(edit self, name: Str, record: Record, placement: Placement) {
  var fields = List<PlacedField>()
  fields.reserve_exact(record.fields.size)
  @records.push(PlacedRecord { name, line_number: record.line_number, span: record.span, fields })
  for field_name, field in record.fields {
    placed = PlacedField {
      name: field_name,
      full_name: "{name}.{field_name}",
      address: field.address,
      cells: placement.cells(field),
      is_last: field.is_last,
      line_number: field.line_number,
    }

    if record.span is some(span) { placed.check_within(span) }
    @add_field(placed)
  }
}

// Adds a field to the latest record.
fn Memory.add_field(edit self, take field: PlacedField) {
  require not @records.is_empty()

  claim fails == any record in old @records {
    any other in record.fields { field.overlaps(other) }
  }

  claim if succeeds {
    @records.size == (old @records).size and every at, before in old @records {
      @records[at].name == before.name
        and @records[at].span == before.span
        and @records[at].fields
          == if at == @records.size - 1 { before.fields + [field] } else { before.fields }
    }
  }

  for cell in field.cells {
    if @field_at(cell) is some(other) {
      message = "{field.full_name} and {other.full_name} would share the byte at 0x{cell.hex(1)}"
      fail Mistake { line_number: field.line_number, message }
    }
  }

  latest = @records.size - 1
  owner = Owner { record: latest, field: @records[latest].fields.size }
  for byte, cell in field.cells {
    invariant every other: u64 {
      @owners.get(other)
        == if field.cells[..byte].has(other) { owner } else { (old @owners).get(other) }
    }

    @owners[cell] = owner
  }

  @records[latest].fields.push(field)
}

pub fn Memory.field_at(self, cell: u64) -> read PlacedField? {
  claim match result {
    some(field) => field.cells.has(cell) and any record in @records { record.fields.has(field) }
    none => every record in @records {
      every field in record.fields { not field.cells.has(cell) }
    }
  }

  owner = try @owners.get(cell)
  @records[owner.record].fields[owner.field]
}

// Fails if a whole write of this record would zero another record's field.
pub fn Memory.check_padding(self, record: PlacedRecord) {
  claim fails
    == (record.span is some(span) and any other in @records {
      other.name != record.name and any field in other.fields {
        any cell in field.cells { span.has(cell) }
      }
    })

  span = record.span else return
  for cell in span.first..=span.last {
    if @owners.get(cell) is some(owner) and @records[owner.record].name != record.name {
      field = @records[owner.record].fields[owner.field]
      message = "a whole write of {record.name} would zero {field.full_name}, "
        + "which has a byte in its padding at 0x{cell.hex(1)}"
      fail Mistake { line_number: max(span.line_number, field.line_number), message }
    }
  }
}

// A record's layout, with its owner's path composed.
type Placement = ordered(ByteOrder) | stored_through(Wiring)

fn Placement.cells(self, field: Field) -> Cells {
  claim if succeeds { result.size == field.size and are_distinct(result) }
  claim if self is :stored_through(path) {
    if stored_cells(path, field) is some(cells) { succeeds and result == cells } else { fails }
  }

  claim if self is :ordered(order) {
    succeeds and every byte, cell in result {
      cell == field.address + if order is :big { field.size - 1 - byte } else { byte }
    }
  }

  match self {
    :ordered(:little) => List.filled_by(field.size, place => field.address + u64(place))
    :ordered(:big) =>
      List.filled_by(field.size, place => field.address + u64(field.size - 1 - place))
    :stored_through(path) => stored_cells(path, field) else fail Mistake {
      line_number: field.line_number,
      message: "the record's processor can't store this field with one aligned access",
    }
  }
}

// Returns where one plain store of the whole field lands, or none if the path can't make it.
fn stored_cells(path: Wiring, field: Field) -> Cells? {
  claim (result is not none) == any width: Width {
    path.allows(width) and width.bytes == field.size and field.address % width.bytes == 0
  }

  claim if result is some(cells) { cells.size == field.size and are_distinct(cells) }
  claim if result is some(cells) {
    any route in path.routes() {
      route.width.bytes == field.size and every byte, cell in cells {
        route.locate(cell) == Spot { address: field.address, place: Place(byte) }
      }
    }
  }

  route = try path.route(try Width.all.first_where(width => width.bytes == field.size))
  if field.address % u64(field.size) != 0 { return none }
  List.filled_by(field.size, place => route.reach(Spot {
    address: field.address,
    place: Place(place),
  }))
}
