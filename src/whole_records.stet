// What the hardware does when it runs a whole read or write, and the proof that records read back.
part of machine

// The value of the pieces' `TERMS(record->member)`, joined by `|`.
spec fn packed(pieces: [Piece], values: [u64]) -> u64 {
  last = pieces.last() else return 0
  packed(pieces[..pieces.size - 1], values)
    | value_of(last.access.terms(:writing), values.get(last.field) else 0)
}

// Memory after `storeN(ADDRESS, (loadN(ADDRESS) & SPARE) | PACKED)`.
spec fn Ram.after_transfer(self, path: Wiring, store: Transfer, values: [u64]) -> Ram {
  kept = @load(path, store.access) & mask_of(store.spare_bytes())
  @store(path, store.access, kept | packed(store.pieces, values))
}

spec fn Ram.after_transfers(self, path: Wiring, stores: [Transfer], values: [u64]) -> Ram {
  last = stores.last() else return self
  @after_transfers(path, stores[..stores.size - 1], values).after_transfer(path, last, values)
}

// A whole write puts each value's bytes in its field's cells, and leaves every byte alone that's
// neither a field's nor in the span.
pub proof fn writes_only_its_record(ram: Ram, writer: Viewer, record: PlacedRecord, values: [u64]) {
  require values.size == record.fields.size

  claim if transfer.plan(writer.path, record, :writing) returns stores {
    every position, field in record.fields {
      every byte, cell in field.cells {
        ram.after_transfers(writer.path, stores, values).at(cell) == byte_of(values[position], byte)
      }
    }
  }

  claim if transfer.plan(writer.path, record, :writing) returns stores {
    every cell: u64 {
      (any field in record.fields { field.cells.has(cell) })
        or (record.span is some(bounds) and bounds.first <= cell <= bounds.last)
        or ram.after_transfers(writer.path, stores, values).at(cell) == ram.at(cell)
    }
  }

  if transfer.plan(writer.path, record, :writing) returns stores {
    transfers_scatter(ram, writer.path, stores, record.fields, record.span, values)
  }
}

// After a whole write by any processor, the record's padding is all zero, whatever was there.
pub proof fn padding_is_zeroed(
  ram: Ram,
  writer: Viewer,
  record: PlacedRecord,
  values: [u64],
  cell: u64,
) {
  require values.size == record.fields.size
  require record.span is some(bounds) and bounds.first <= cell <= bounds.last
  require every field in record.fields { not field.cells.has(cell) }

  claim if transfer.plan(writer.path, record, :writing) returns stores {
    ram.after_transfers(writer.path, stores, values).at(cell) == 0
  }

  if transfer.plan(writer.path, record, :writing) returns stores {
    transfers_scatter(ram, writer.path, stores, record.fields, record.span, values)
  }
}

// A whole write that's accepted never changes another record's field, even by zeroing padding.
pub proof fn other_records_survive(
  ram: Ram,
  writer: Viewer,
  placed: Memory,
  record: PlacedRecord,
  values: [u64],
  other: PlacedRecord,
) {
  require placed.records.has(record), values.size == record.fields.size
  require placed.records.has(other), other.name != record.name

  claim if placed.check_padding(record) returns _
      and transfer.plan(writer.path, record, :writing) returns stores {
    every field in other.fields {
      every cell in field.cells {
        ram.after_transfers(writer.path, stores, values).at(cell) == ram.at(cell)
      }
    }
  }

  writes_only_its_record(ram, writer, record, values)
}

// The value of one field's `TERMS(loadN(ADDRESS))`, for those of the pieces that are that field's.
spec fn Ram.unpacked(self, path: Wiring, pieces: [Piece], field: Int) -> u64 {
  @after_loads(path, pieces.filter(piece => piece.field == field).map(piece => piece.access))
}

// The value of one field's member after a whole read. The first loads see memory as it is in
// `views`, one each, and the rest see this memory.
spec fn Ram.gathered(self, views: [Ram], path: Wiring, loads: [Transfer], field: Int) -> u64 {
  last = loads.last() else return 0
  seen = views.get(loads.size - 1) else self
  @gathered(views, path, loads[..loads.size - 1], field) | seen.unpacked(path, last.pieces, field)
}

// A whole read gives each member just what that field's own recipe would.
pub proof fn reads_each_field(ram: Ram, reader: Viewer, record: PlacedRecord, position: Size) {
  require position < record.fields.size

  spec alone =
    ram.after_loads(reader.path, for_field(reader.path, record.fields[position], :reading))
  claim if transfer.plan(reader.path, record, :reading) returns loads {
    ram.gathered([], reader.path, loads, position) == alone
  }

  if transfer.plan(reader.path, record, :reading) returns loads {
    transfers_gather(ram, [], reader.path, loads, record.fields, position, ram)
    reads_its_field(ram, reader, record.fields[position])
    same_bytes_are_equal(ram.gathered([], reader.path, loads, position), alone)
  }
}

// What any processor writes whole, any other reads back, cut to each field's size. With
// `value_reads_back` and `reads_each_field`, that covers every mix of whole and by field.
pub proof fn record_reads_back(
  ram: Ram,
  writer: Viewer,
  reader: Viewer,
  record: PlacedRecord,
  values: [u64],
  position: Size,
) {
  require values.size == record.fields.size, position < record.fields.size

  spec cells = record.fields[position].cells
  spec wanted = low_bytes(values[position], cells.size)
  claim if transfer.plan(writer.path, record, :writing) returns stores
      and transfer.plan(reader.path, record, :reading) returns loads
      and for_field(reader.path, record.fields[position], :reading) returns own_loads {
    after = ram.after_transfers(writer.path, stores, values)
    after.gathered([], reader.path, loads, position) == wanted
      and after.after_loads(reader.path, own_loads) == wanted
  }

  if transfer.plan(writer.path, record, :writing) returns stores {
    after = ram.after_transfers(writer.path, stores, values)
    writes_only_its_record(ram, writer, record, values)
    reads_its_field(after, reader, record.fields[position])
    reads_each_field(after, reader, record, position)
    bytes_of_low(values[position], cells.size)
    same_bytes_are_equal(
      after.after_loads(reader.path, for_field(reader.path, record.fields[position], :reading)),
      wanted,
    )
  }
}

// If a record is accepted, its last field's own recipes are one store and one load. So nobody can
// see half of it change, whether they use the whole record or just that field.
pub proof fn last_is_never_torn(viewer: Viewer, record: PlacedRecord, last: Size) {
  require last < record.fields.size, record.fields[last].is_last

  claim if transfer.check_last(viewer.name, viewer.path, record) returns _
      and transfer.plan(viewer.path, record, :reading) returns _ {
    for_field(viewer.path, record.fields[last], :writing).size == 1
      and for_field(viewer.path, record.fields[last], :reading).size == 1
  }

  if transfer.check_last(viewer.name, viewer.path, record) returns _
      and transfer.plan(viewer.path, record, :reading) returns loads {
    last_fits_one_access(viewer.path, loads, record.fields, last)
  }
}

// Memory goes through these views as the stores are made. `made` counts those that each one has.
spec fn Ram.passes_through(
  self,
  views: [Ram],
  made: [Size],
  path: Wiring,
  stores: [Transfer],
  values: [u64],
) -> Bool {
  views.size == made.size and every at, count in made {
    made[0] <= count <= stores.size and views[at] == @after_transfers(path, stores[..count], values)
  }
}

// If a whole read overlaps a whole write, and its last field isn't what was there before, then each
// of its fields has that write's value. Each load may come at any point of the write, so long as
// none is earlier than the first.
pub proof fn last_brings_the_rest(
  ram: Ram,
  writer: Viewer,
  reader: Viewer,
  record: PlacedRecord,
  values: [u64],
  views: [Ram],
  made: [Size],
  last: Size,
  position: Size,
) {
  require values.size == record.fields.size, position < record.fields.size
  require last < record.fields.size, record.fields[last].is_last

  claim if transfer.check_last(writer.name, writer.path, record) returns _
      and transfer.check_last(reader.name, reader.path, record) returns _
      and transfer.plan(writer.path, record, :writing) returns stores
      and transfer.plan(reader.path, record, :reading) returns loads
      and views.size == loads.size
      and ram.passes_through(views, made, writer.path, stores, values) {
    ram.gathered(views, reader.path, loads, last) == ram.gathered([], reader.path, loads, last)
      or ram.gathered(views, reader.path, loads, position)
        == low_bytes(values[position], record.fields[position].cells.size)
  }

  if transfer.check_last(writer.name, writer.path, record) returns _
      and transfer.check_last(reader.name, reader.path, record) returns _
      and transfer.plan(writer.path, record, :writing) returns stores
      and transfer.plan(reader.path, record, :reading) returns loads
      and views.size == loads.size
      and ram.passes_through(views, made, writer.path, stores, values) {
    if made[0] == stores.size {
      after = ram.after_transfers(writer.path, stores, values)
      writes_only_its_record(ram, writer, record, values)
      transfers_gather(ram, views, reader.path, loads, record.fields, position, after)
      bytes_of_low(values[position], record.fields[position].cells.size)
      same_bytes_are_equal(
        ram.gathered(views, reader.path, loads, position),
        low_bytes(values[position], record.fields[position].cells.size),
      )
    } else {
      prove every at in 0..made[0] { not stores[at].has_last(record.fields) } by {
        counts_both(stores, record.fields, at, stores.size - 1)
      }

      prove every at in 1..loads.size { not loads[at].has_last(record.fields) } by {
        counts_both(loads, record.fields, 0, at)
      }

      early_read_sees_no_change(
        ram,
        views,
        writer.path,
        stores[..made[0]],
        reader.path,
        loads,
        record.fields,
        record.span,
        values,
        last,
      )
    }
  }
}
