// What the hardware does when it runs a recipe, and the proof that values read back through it.
// Nothing here is built into the program.
import ./description { Span }
import ./memory { Cells, Memory, PlacedField, PlacedRecord, are_apart, are_distinct }
import ./planner { Access, carry_all, is_wired_to }
import ./recipe { for_field }
import ./shuffle { ByteSet, mask_of, value_of }
import ./steps { Place }
import ./transfer { Piece, Transfer, any_carries, any_covers, covers, is_padding }
import ./viewer { Viewer }
import ./wiring { Spot, Wiring }

part whole_records, proofs/machine, proofs/whole_records

// The contents of shared memory. A byte that isn't listed is zero.
pub spec data Ram { bytes: SpecMap<u64, u8> }

spec fn Ram.at(self, cell: u64) -> u8 { @bytes.get(cell) else 0 }

// The cell that's wired to one place of an access, or none if the path can't make such an access.
spec fn cell_at(path: Wiring, access: Access, place: Int) -> u64? {
  route = try path.route(access.width)
  if place < 0 or place >= access.width.bytes { return none }
  route.reach(Spot { address: access.address, place: Place(place) })
}

spec fn with_byte(value: u64, place: Int, byte: u8) -> u64 {
  opaque

  require 0 <= place < 8

  claim every each in 0..8 {
    byte_of(result, each) == if each == place { byte } else { byte_of(value, each) }
  } by bits

  (value & ~(u64(0xff) <<% (8 * place))) | (u64(byte) <<% (8 * place))
}

// What `loadN` returns.
spec fn Ram.load(self, path: Wiring, access: Access) -> u64 {
  claim every place in 0..8 {
    byte_of(result, place) == if cell_at(path, access, place) is some(cell) { @at(cell) } else { 0 }
  }

  var value = u64(0)
  for place in 0..8 {
    // The bytes below this place have been loaded. Saying so makes the proof much quicker.
    invariant every each in 0..8 {
      byte_of(value, each)
        == if each < place and cell_at(path, access, each) is some(cell) { @at(cell) } else { 0 }
    }

    if cell_at(path, access, place) is some(cell) { value = with_byte(value, place, @at(cell)) }
  }

  value
}

// Memory after `storeN`.
spec fn Ram.store(self, path: Wiring, access: Access, value: u64) -> Ram {
  claim every place in 0..8 {
    if cell_at(path, access, place) is some(cell) { result.at(cell) == byte_of(value, place) }
  }

  claim every cell: u64 {
    if every place in 0..8 { cell_at(path, access, place) != cell } { result.at(cell) == @at(cell) }
  }

  var bytes = @bytes
  for place in 0..8 {
    if cell_at(path, access, place) is some(cell) {
      bytes = bytes.with_entry(cell, byte_of(value, place))
    }
  }

  Ram { bytes }
}

// The value of v after the lines `v |= TERMS(loadN(ADDRESS))`, starting from zero.
spec fn Ram.after_loads(self, path: Wiring, loads: [Access]) -> u64 {
  last = loads.last() else return 0
  @after_loads(path, loads[..loads.size - 1]) | value_of(last.terms(:reading), @load(path, last))
}

// The value of `(loadN(ADDRESS) & SPARE) | TERMS(v)`, which is just `TERMS(v)` if no byte is spare.
spec fn Ram.merged(self, path: Wiring, store: Access, v: u64) -> u64 {
  (@load(path, store) & mask_of(store.spare_bytes())) | value_of(store.terms(:writing), v)
}

// Memory after the lines `storeN(ADDRESS, MERGED)`.
spec fn Ram.after_stores(self, path: Wiring, stores: [Access], v: u64) -> Ram {
  last = stores.last() else return self
  before = @after_stores(path, stores[..stores.size - 1], v)
  before.store(path, last, before.merged(path, last, v))
}

// A read gives the bytes in the field's cells, with zeros above them.
pub proof fn reads_its_field(ram: Ram, reader: Viewer, field: PlacedField) {
  claim every byte in 0..8 {
    byte_of(ram.after_loads(reader.path, for_field(reader.path, field, :reading)), byte)
      == if field.cells.get(byte) is some(cell) { ram.at(cell) } else { 0 }
  }

  if for_field(reader.path, field, :reading) returns loads {
    loads_gather(ram, reader.path, loads, field.cells)
  }
}

// A write puts the value's bytes in the field's cells, and leaves every other byte of memory alone.
pub proof fn writes_only_its_field(ram: Ram, writer: Viewer, field: PlacedField, v: u64) {
  spec after = ram.after_stores(writer.path, for_field(writer.path, field, :writing), v)
  claim every byte, cell in field.cells { after.at(cell) == byte_of(v, byte) }
  claim every cell: u64 { field.cells.has(cell) or after.at(cell) == ram.at(cell) }

  if for_field(writer.path, field, :writing) returns stores {
    stores_scatter(ram, writer.path, stores, field.cells, v)
  }
}

spec fn low_bytes(value: u64, size: Int) -> u64 {
  require 1 <= size <= 8

  value & (u64.max_value() >> (64 - 8 * size))
}

// A value that any processor writes is the one that any other reads, cut to the field's size.
pub proof fn value_reads_back(
  ram: Ram,
  writer: Viewer,
  reader: Viewer,
  field: PlacedField,
  v: u64,
) {
  spec after = ram.after_stores(writer.path, for_field(writer.path, field, :writing), v)
  spec found = after.after_loads(reader.path, for_field(reader.path, field, :reading))
  claim found == low_bytes(v, field.cells.size)

  writes_only_its_field(ram, writer, field, v)
  reads_its_field(after, reader, field)
  bytes_of_low(v, field.cells.size)
  same_bytes_are_equal(found, low_bytes(v, field.cells.size))
}

// Writing one field doesn't change what anyone reads from another, in its record or any other. Each
// is given by its record's position, and then its own.
pub proof fn other_fields_survive(
  ram: Ram,
  writer: Viewer,
  reader: Viewer,
  placed: Memory,
  written: (Size, Size),
  other: (Size, Size),
  v: u64,
) {
  require written.0 < placed.records.size, written.1 < placed.records[written.0].fields.size
  require other.0 < placed.records.size, other.1 < placed.records[other.0].fields.size
  require written != other

  spec written_field = placed.records[written.0].fields[written.1]
  spec other_field = placed.records[other.0].fields[other.1]
  spec stores = for_field(writer.path, written_field, :writing)
  spec loads = for_field(reader.path, other_field, :reading)
  spec after = ram.after_stores(writer.path, stores, v)
  claim after.after_loads(reader.path, loads) == ram.after_loads(reader.path, loads)

  writes_only_its_field(ram, writer, written_field, v)
  reads_its_field(ram, reader, other_field)
  reads_its_field(after, reader, other_field)
  same_bytes_are_equal(after.after_loads(reader.path, loads), ram.after_loads(reader.path, loads))
}

// A store with no spare bytes is printed without a warning. It touches nothing outside its field,
// so it can't undo another processor's write, however the two are timed.
pub proof fn plain_stores_stay_inside(writer: Viewer, field: PlacedField) {
  claim every store in for_field(writer.path, field, :writing) {
    every place in 0..8 {
      if store.spare_bytes() == 0 and cell_at(writer.path, store, place) is some(cell) {
        field.cells.has(cell)
      }
    }
  }
}
