part of machine

spec fn carries(accesses: [Access], byte: Int) -> Bool {
  opaque

  require 0 <= byte < 8

  any access in accesses { access.places[byte] is not none }
}

proof fn loads_gather(ram: Ram, path: Wiring, loads: [Access], cells: Cells) {
  require every load in loads { is_wired_to(load, path, cells) }

  claim every byte in 0..8 {
    byte_of(ram.after_loads(path, loads), byte)
      == if carries(loads, byte) and cells.get(byte) is some(cell) { ram.at(cell) } else { 0 }
  }

  if loads.last() is some(last) {
    earlier = loads[..loads.size - 1]
    gathered = ram.after_loads(path, earlier)
    picked = value_of(last.terms(:reading), ram.load(path, last))
    loads_gather(ram, path, earlier, cells)
    load_picks(ram, path, last, cells)
    prove every byte in 0..8 {
      byte_of(gathered | picked, byte)
        == if carries(loads, byte) and cells.get(byte) is some(cell) { ram.at(cell) } else { 0 }
    } by {
      wanted = if cells.get(byte) is some(cell) { ram.at(cell) } else { 0 }
      either_has_byte(gathered, picked, byte, wanted)
    }
  }
}

proof fn either_has_byte(a: u64, b: u64, place: Int, byte: u8) {
  require 0 <= place < 8
  require byte_of(a, place) == 0 or byte_of(a, place) == byte
  require byte_of(b, place) == 0 or byte_of(b, place) == byte

  claim byte_of(a | b, place) == max(byte_of(a, place), byte_of(b, place))
}

proof fn load_picks(ram: Ram, path: Wiring, load: Access, cells: Cells) {
  require is_wired_to(load, path, cells)

  claim every byte in 0..8 {
    byte_of(value_of(load.terms(:reading), ram.load(path, load)), byte)
      == if load.places[byte] is not none and cells.get(byte) is some(cell) {
        ram.at(cell)
      } else {
        0
      }
  }

  prove shuffle.fits(ram.load(path, load), load.width.bytes)
}

proof fn stores_scatter(ram: Ram, path: Wiring, stores: [Access], cells: Cells, v: u64) {
  require every store in stores { is_wired_to(store, path, cells) }
  require are_distinct(cells)

  claim every byte, cell in cells {
    if carries(stores, byte) {
      ram.after_stores(path, stores, v).at(cell) == byte_of(v, byte)
    }
  }

  claim every cell: u64 {
    cells.has(cell) or ram.after_stores(path, stores, v).at(cell) == ram.at(cell)
  }

  if stores.last() is some(last) {
    earlier = stores[..stores.size - 1]
    stores_scatter(ram, path, earlier, cells, v)
    store_merges(ram.after_stores(path, earlier, v), path, last, cells, v)
  }
}

proof fn store_merges(ram: Ram, path: Wiring, store: Access, cells: Cells, v: u64) {
  require is_wired_to(store, path, cells), are_distinct(cells)

  spec after = ram.store(path, store, ram.merged(path, store, v))
  claim every byte, cell in cells {
    after.at(cell) == if store.places[byte] is not none { byte_of(v, byte) } else { ram.at(cell) }
  }

  claim every cell: u64 { cells.has(cell) or after.at(cell) == ram.at(cell) }

  merged_bytes(ram, path, store, v)
  prove every byte in 0..8 {
    if store.places[byte] is some(place) {
      byte < cells.size and cell_at(path, store, place) == cells[byte]
    }
  }

  prove every cell: u64 {
    after.at(cell) == ram.at(cell)
      or any byte in 0..cells.size { store.places[byte] is not none and cells[byte] == cell }
  }
}

proof fn merged_bytes(ram: Ram, path: Wiring, store: Access, v: u64) {
  claim every byte in 0..8 {
    if store.places[byte] is some(place) {
      byte_of(ram.merged(path, store, v), place) == byte_of(v, byte)
    }
  }

  claim every place in 0..8 {
    if cell_at(path, store, place) is some(cell) and not store.places.has(Place(place)) {
      byte_of(ram.merged(path, store, v), place) == ram.at(cell)
    }
  }

  loaded = ram.load(path, store)
  mask = mask_of(store.spare_bytes())
  moved = value_of(store.terms(:writing), v)
  prove shuffle.is_moved(v, store.places, moved, store.width.bytes)
  prove every place in 0..8 {
    byte_of(mask, place)
      == if place < store.width.bytes and not store.places.has(Place(place)) { 0xff } else { 0 }
  }

  // The field's value adds nothing to the spare bytes that the mask keeps.
  prove every place in 0..8 {
    if place < store.width.bytes and not store.places.has(Place(place)) {
      byte_of(moved, place) == 0
    }
  }

  prove ram.merged(path, store, v) == (loaded & mask) | moved
  shuffle.bytes_of_and(loaded, mask)
  shuffle.bytes_of_or(loaded & mask, moved)
  prove every place in 0..8 {
    if byte_of(mask, place) == 0xff and byte_of(moved, place) == 0 {
      byte_of((loaded & mask) | moved, place) == byte_of(loaded, place)
    }
  } by bits
}

proof fn same_bytes_are_equal(a: u64, b: u64) {
  require every place in 0..8 { byte_of(a, place) == byte_of(b, place) }

  claim a == b
}

proof fn bytes_of_low(value: u64, size: Int) {
  require 1 <= size <= 8

  claim every place in 0..8 {
    byte_of(low_bytes(value, size), place) == if place < size { byte_of(value, place) } else { 0 }
  }
}
