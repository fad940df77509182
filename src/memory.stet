// Works out which bytes of shared memory hold each field.
import ./description { Description, Field }
import ./steps { Place, Width }
import ./syntax { Mistake }
import ./wiring { ByteOrder, Spot, Wiring }

// The address in memory of each byte of a field, least significant first.
pub type Cells = List<u64> where 1 <= it.size <= 8

pub data PlacedField {
  record: Text,
  name: Text,    // as in status.speed
  address: u64,  // as declared
  cells: Cells,
}

pub type Memory {
  pub readonly fields: List<PlacedField> = [],
  owners: Map<u64, Size> = Map(),  // for each cell in use, its field's position in `fields`
}

// Fails if two fields would share a byte.
pub fn Memory.of(unit: Description) -> Memory {
  var memory = Memory {}
  for record_name, record in unit.records {
    placement: Placement = match record.layout {
      :ordered(order) => :ordered(order)
      :like(owner) => :stored_through(owner.path())
    }

    for field_name, field in record.fields {
      name = "{record_name}.{field_name}"
      cells = placement.cells(field)
      placed = PlacedField { record: record_name, name, address: field.address, cells }
      memory.add(placed, field.line_number)
    }
  }

  memory
}

pub fn Memory.owner(self, cell: u64) -> read PlacedField? { @fields[try @owners.get(cell)] }

fn Memory.add(edit self, take field: PlacedField, line_number: Int) {
  for cell in field.cells {
    if @owner(cell) is some(other) {
      message = "{field.name} and {other.name} would share the byte at 0x{cell.hex(1)}"
      fail Mistake { line_number, message }
    }
  }

  for cell in field.cells { @owners[cell] = @fields.size }
  @fields.push(field)
}

// A record's layout, with its owner's path composed.
type Placement = ordered(ByteOrder) | stored_through(Wiring)

fn Placement.cells(self, field: Field) -> Cells {
  match self {
    :ordered(:little) => List.filled_by(field.size, place => field.address + u64(place))
    :ordered(:big) =>
      List.filled_by(field.size, place => field.address + u64(field.size - 1 - place))
    :stored_through(path) => stored_cells(path, field) else fail Mistake {
      line_number: field.line_number,
      message: "the record's processor can't store this field with one aligned access",
    }
  }
}

// Returns where one plain store of the whole field lands, or none if the path can't make it.
fn stored_cells(path: Wiring, field: Field) -> Cells? {
  route = try path.route(try Width.all.first_where(width => width.bytes == field.size))
  if field.address % u64(field.size) != 0 { return none }
  List.filled_by(field.size, place => route.reach(Spot {
    address: field.address,
    place: Place(place),
  }))
}
