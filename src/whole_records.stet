// What the hardware does when it runs a whole read or write, and the proof that records read back.
part of machine

// The record's fields share no byte.
spec fn are_apart(fields: [PlacedField]) -> Bool {
  every a, first in fields {
    every b, second in fields {
      a == b or every cell in first.cells { not second.cells.has(cell) }
    }
  }
}

// The value of the pieces' `TERMS(record->member)`, joined by `|`.
spec fn packed(pieces: [Piece], values: [u64]) -> u64 {
  last = pieces.last() else return 0
  packed(pieces[..pieces.size - 1], values)
    | value_of(last.access.terms(:writing), values.get(last.field) else 0)
}

// Memory after `storeN(ADDRESS, (loadN(ADDRESS) & SPARE) | PACKED)`.
spec fn Ram.after_transfer(self, path: Wiring, store: Transfer, values: [u64]) -> Ram {
  access = store.pieces[0].access
  kept = @load(path, access) & mask_of(store.spare_bytes())
  @store(path, access, kept | packed(store.pieces, values))
}

spec fn Ram.after_transfers(self, path: Wiring, stores: [Transfer], values: [u64]) -> Ram {
  last = stores.last() else return self
  @after_transfers(path, stores[..stores.size - 1], values).after_transfer(path, last, values)
}

// A whole write puts each value's bytes in its field's cells, and leaves every other byte alone.
pub proof fn writes_only_its_record(
  ram: Ram,
  writer: Viewer,
  fields: [PlacedField],
  values: [u64],
) {
  require are_apart(fields), values.size == fields.size

  claim if transfer.plan(writer.path, fields, :writing) returns stores {
    every position, field in fields {
      every byte, cell in field.cells {
        ram.after_transfers(writer.path, stores, values).at(cell) == byte_of(values[position], byte)
      }
    }
  }

  claim if transfer.plan(writer.path, fields, :writing) returns stores {
    every cell: u64 {
      (any field in fields { field.cells.has(cell) })
        or ram.after_transfers(writer.path, stores, values).at(cell) == ram.at(cell)
    }
  }

  if transfer.plan(writer.path, fields, :writing) returns stores {
    transfers_scatter(ram, writer.path, stores, fields, values)
  }
}

// So any of the records that are placed in memory may be written.
pub proof fn records_are_apart(placed: Memory) {
  claim if placed.records() returns records {
    every fields in records { are_apart(fields) }
  }

  if placed.records() returns records { parts_are_apart(placed.fields, records) }
}
