part of machine

// Whichever piece has this place, the byte that it puts there is `wanted`.
spec fn all_put(pieces: [Piece], values: [u64], place: Int, wanted: u8) -> Bool {
  every piece in pieces {
    place < piece.access.width.bytes and every byte in 0..8 {
      if piece.access.places[byte] is some(to) and to == place {
        byte_of(values.get(piece.field) else 0, byte) == wanted
      }
    }
  }
}

spec fn fills(piece: Piece, place: Int) -> Bool {
  any byte in 0..8 { piece.access.places[byte] is some(to) and to == place }
}

proof fn packed_byte(pieces: [Piece], values: [u64], place: Int, wanted: u8) {
  require 0 <= place < 8, all_put(pieces, values, place, wanted)

  claim byte_of(packed(pieces, values), place)
    == if any piece in pieces { fills(piece, place) } { wanted } else { 0 }

  if pieces.last() is some(last) {
    earlier = pieces[..pieces.size - 1]
    value = values.get(last.field) else 0
    moved = value_of(last.access.terms(:writing), value)
    packed_byte(earlier, values, place, wanted)
    prove byte_of(moved, place) == if fills(last, place) { wanted } else { 0 }
    either_has_byte(packed(earlier, values), moved, place, wanted)
  }
}

proof fn masked_byte(loaded: u64, spare: ByteSet, moved: u64, place: Int) {
  require 0 <= place < 8
  require not shuffle.has(spare, place) or byte_of(moved, place) == 0

  claim byte_of((loaded & mask_of(spare)) | moved, place)
    == byte_of(if shuffle.has(spare, place) { loaded } else { moved }, place)
}

// Whichever field has this cell, the byte of its value that belongs there is `wanted`.
spec fn belongs(fields: [PlacedField], values: [u64], cell: u64, wanted: u8) -> Bool {
  every position, field in fields {
    every byte, own in field.cells {
      if own == cell { byte_of(values.get(position) else 0, byte) == wanted }
    }
  }
}

proof fn transfer_sets_place(
  ram: Ram,
  path: Wiring,
  store: Transfer,
  fields: [PlacedField],
  values: [u64],
  place: Int,
  cell: u64,
  wanted: u8,
) {
  require store.is_wired_to(path, fields), belongs(fields, values, cell, wanted)
  require 0 <= place < 8, cell_at(path, store.access, place) == cell

  claim ram.after_transfer(path, store, values).at(cell)
    == if store.moves(fields, cell) {
      wanted
    } else if covers(store.access, path, cell) {
      0
    } else {
      ram.at(cell)
    }

  lead = store.access
  prove every piece in store.pieces {
    every byte in 0..8 {
      if piece.access.places[byte] is some(to) {
        (to == place) == (fields[piece.field].cells.get(byte) == cell)
      }
    }
  }

  prove every piece in store.pieces {
    shuffle.has(piece.access.spare_bytes(), place) == not fills(piece, place)
  }

  packed_byte(store.pieces, values, place, wanted)
  masked_byte(ram.load(path, lead), store.spare_bytes(), packed(store.pieces, values), place)
}

proof fn transfer_sets_cell(
  ram: Ram,
  path: Wiring,
  store: Transfer,
  fields: [PlacedField],
  values: [u64],
  cell: u64,
  wanted: u8,
) {
  require store.is_wired_to(path, fields), belongs(fields, values, cell, wanted)

  claim ram.after_transfer(path, store, values).at(cell)
    == if store.moves(fields, cell) {
      wanted
    } else if covers(store.access, path, cell) {
      0
    } else {
      ram.at(cell)
    }

  lead = store.access
  if range_list(0, 8).first_where(place => cell_at(path, lead, place) == cell) is some(place) {
    transfer_sets_place(ram, path, store, fields, values, place, cell, wanted)
  } else {
    prove every place in 0..8 { cell_at(path, lead, place) != cell }
    prove every piece in store.pieces {
      every byte in 0..8 {
        if piece.access.places[byte] is some(place) {
          cell_at(path, lead, place) == fields[piece.field].cells.get(byte)
        }
      }
    }
  }
}

spec fn are_stores_of(
  stores: [Transfer],
  path: Wiring,
  fields: [PlacedField],
  span: Span?,
) -> Bool {
  every store in stores {
    store.is_wired_to(path, fields) and store.stays_in(path, fields, span)
  }
}

proof fn transfers_set_cell(
  ram: Ram,
  path: Wiring,
  stores: [Transfer],
  fields: [PlacedField],
  span: Span?,
  values: [u64],
  cell: u64,
  wanted: u8,
) {
  require are_stores_of(stores, path, fields, span)
  require belongs(fields, values, cell, wanted), wanted == 0 or not is_padding(cell, fields, span)

  claim ram.after_transfers(path, stores, values).at(cell)
    == if any store in stores {
      store.moves(fields, cell) or covers(store.access, path, cell)
    } {
      wanted
    } else {
      ram.at(cell)
    }

  if stores.last() is some(last) {
    earlier = stores[..stores.size - 1]
    transfers_set_cell(ram, path, earlier, fields, span, values, cell, wanted)
    before = ram.after_transfers(path, earlier, values)
    transfer_sets_cell(before, path, last, fields, values, cell, wanted)
  }
}

proof fn transfers_set_byte(
  ram: Ram,
  path: Wiring,
  stores: [Transfer],
  fields: [PlacedField],
  span: Span?,
  values: [u64],
  position: Size,
  byte: Size,
) {
  require are_stores_of(stores, path, fields, span)
  require are_apart(fields), values.size == fields.size
  require position < fields.size, byte < fields[position].cells.size

  spec cell = fields[position].cells[byte]
  claim ram.after_transfers(path, stores, values).at(cell)
    == if any_carries(stores, position, byte) {
      byte_of(values[position], byte)
    } else {
      ram.at(cell)
    }

  prove every other, field in fields {
    every index, own in field.cells {
      if own == cell { other == position and index == byte }
    }
  }

  transfers_set_cell(ram, path, stores, fields, span, values, cell, byte_of(values[position], byte))
}

proof fn transfers_scatter(
  ram: Ram,
  path: Wiring,
  stores: [Transfer],
  fields: [PlacedField],
  span: Span?,
  values: [u64],
) {
  require are_stores_of(stores, path, fields, span)
  require are_apart(fields), values.size == fields.size

  spec after = ram.after_transfers(path, stores, values)
  claim every position, field in fields {
    every byte, cell in field.cells {
      after.at(cell)
        == if any_carries(stores, position, byte) {
          byte_of(values[position], byte)
        } else {
          ram.at(cell)
        }
    }
  } by {
    transfers_set_byte(ram, path, stores, fields, span, values, position, byte)
  }

  claim every cell: u64 {
    if every field in fields { not field.cells.has(cell) } {
      after.at(cell)
        == if is_padding(cell, fields, span) and any_covers(stores, path, cell) {
          0
        } else {
          ram.at(cell)
        }
    }
  } by {
    wanted = if is_padding(cell, fields, span) { 0 } else { ram.at(cell) }
    transfers_set_cell(ram, path, stores, fields, span, values, cell, wanted)
  }
}

proof fn pieces_gather(
  ram: Ram,
  path: Wiring,
  load: Transfer,
  fields: [PlacedField],
  position: Size,
) {
  require load.is_wired_to(path, fields), position < fields.size

  claim every byte in 0..8 {
    byte_of(ram.unpacked(path, load.pieces, position), byte)
      == if load.carries(position, byte) and fields[position].cells.get(byte) is some(cell) {
        ram.at(cell)
      } else {
        0
      }
  }

  accesses = load.pieces.filter(piece => piece.field == position).map(piece => piece.access)
  loads_gather(ram, path, accesses, fields[position].cells)
  prove every byte in 0..8 { carries(accesses, byte) == load.carries(position, byte) }
}

// Each load that carries a byte of the field finds it as it is in `source`.
spec fn Ram.agrees(
  self,
  views: [Ram],
  loads: [Transfer],
  cells: Cells,
  position: Int,
  source: Ram,
) -> Bool {
  every at, load in loads {
    every byte, cell in cells {
      if load.carries(position, byte) { (views.get(at) else self).at(cell) == source.at(cell) }
    }
  }
}

proof fn transfers_gather(
  ram: Ram,
  views: [Ram],
  path: Wiring,
  loads: [Transfer],
  fields: [PlacedField],
  position: Size,
  source: Ram,
) {
  require every load in loads { load.is_wired_to(path, fields) }
  require position < fields.size, ram.agrees(views, loads, fields[position].cells, position, source)

  spec cells = fields[position].cells
  claim every byte in 0..8 {
    byte_of(ram.gathered(views, path, loads, position), byte)
      == if any_carries(loads, position, byte) and cells.get(byte) is some(cell) {
        source.at(cell)
      } else {
        0
      }
  }

  if loads.last() is some(last) {
    earlier = loads[..loads.size - 1]
    seen = views.get(loads.size - 1) else ram
    so_far = ram.gathered(views, path, earlier, position)
    picked = seen.unpacked(path, last.pieces, position)
    transfers_gather(ram, views, path, earlier, fields, position, source)
    pieces_gather(seen, path, last, fields, position)
    prove every byte in 0..8 {
      byte_of(so_far | picked, byte)
        == if any_carries(loads, position, byte) and cells.get(byte) is some(cell) {
          source.at(cell)
        } else {
          0
        }
    } by {
      wanted = if cells.get(byte) is some(cell) { source.at(cell) } else { 0 }
      either_has_byte(so_far, picked, byte, wanted)
    }
  }
}

proof fn counts_both(transfers: [Transfer], fields: [PlacedField], a: Int, b: Int) {
  require 0 <= a < b < transfers.size

  claim if transfers[a].has_last(fields) and transfers[b].has_last(fields) {
    transfers.count(each => each.has_last(fields)) > 1
  }
}

// If only one transfer has the last field, then that one access holds all of it.
proof fn last_fits_one_access(path: Wiring, loads: [Transfer], fields: [PlacedField], last: Size) {
  require last < fields.size, fields[last].is_last
  require every load in loads { load.is_wired_to(path, fields) }
  require every byte in 0..fields[last].cells.size { any_carries(loads, last, byte) }
  require loads.count(each => each.has_last(fields)) <= 1

  claim planner.fit_one_access(fields[last].cells, path.routes())

  cells = fields[last].cells
  prove any_carries(loads, last, 0)
  if loads.find_where(load => load.carries(last, 0)) is some(at)
      and path.route(loads[at].width()) is some(route) {
    prove every other in 0..loads.size { other == at or not loads[other].has_last(fields) } by {
      if other != at { counts_both(loads, fields, min(at, other), max(at, other)) }
    }

    prove every byte in 0..cells.size { loads[at].carries(last, byte) }
    prove every byte in 0..cells.size {
      route.locate(cells[byte]).address == loads[at].address()
    } by {
      if loads[at].pieces.first_where(
        piece => piece.field == last and piece.access.places[byte] is not none
      ) is some(piece) and piece.access.places[byte] is some(place) {
        wiring.spots_stay_apart(route, route.locate(cells[byte]), Spot {
          address: loads[at].address(),
          place,
        })
      }
    }

    prove planner.are_together(cells, route)
    prove path.routes().has(route)
  }
}

// Only the first load has the last field, and it comes after stores that don't.
proof fn early_read_sees_no_change(
  ram: Ram,
  views: [Ram],
  writer: Wiring,
  stores: [Transfer],
  reader: Wiring,
  loads: [Transfer],
  fields: [PlacedField],
  span: Span?,
  values: [u64],
  last: Size,
) {
  require are_apart(fields), values.size == fields.size, last < fields.size, fields[last].is_last
  require are_stores_of(stores, writer, fields, span)
  require every store in stores { not store.has_last(fields) }
  require every load in loads { load.is_wired_to(reader, fields) }
  require every at in 1..loads.size { not loads[at].has_last(fields) }
  require views.size > 0, views[0] == ram.after_transfers(writer, stores, values)

  claim ram.gathered(views, reader, loads, last) == ram.gathered([], reader, loads, last)

  prove every byte in 0..8 { not any_carries(stores, last, byte) }

  transfers_scatter(ram, writer, stores, fields, span, values)
  transfers_gather(ram, views, reader, loads, fields, last, ram)
  transfers_gather(ram, [], reader, loads, fields, last, ram)
  same_bytes_are_equal(
    ram.gathered(views, reader, loads, last),
    ram.gathered([], reader, loads, last),
  )
}
