// Chooses the loads that read all of a record's fields together, and the stores that write them.
import ./description { Span }
import ./memory { Cells, PlacedField, PlacedRecord, are_distinct }
import ./planner { Access, Direction }
import ./shuffle { ByteSet }
import ./steps { Width }
import ./syntax { Mistake }
import ./wiring { Wiring }

// A field's share of a load or a store. `field` is its position in its record.
pub data Piece { field: Size, access: Access }

// One load or store. `access` has all that it carries of a record, including any padding. Each
// piece sees it from its own field's side, and they're in the fields' order.
pub data Transfer { access: Access, pieces: List<Piece> }

pub fn Transfer.width(self) -> Width { @access.width }

pub fn Transfer.address(self) -> u64 { @access.address }

// The pieces are all of one access, and each is wired to its own field's cells.
pub spec fn Transfer.is_wired_to(self, path: Wiring, fields: [PlacedField]) -> Bool {
  path.allows(@width()) and every piece in @pieces {
    piece.field < fields.size
      and piece.access.width == @width()
      and piece.access.address == @address()
      and planner.is_wired_to(piece.access, path, fields[piece.field].cells)
  }
}

// Whether it carries this byte of the field at this position.
pub spec fn Transfer.carries(self, field: Int, byte: Int) -> Bool {
  0 <= byte < 8 and any piece in @pieces {
    piece.field == field and piece.access.places[byte] is not none
  }
}

pub spec fn any_carries(transfers: [Transfer], field: Int, byte: Int) -> Bool {
  any each in transfers { each.carries(field, byte) }
}

// Whether this cell is in the span, and none of the fields holds it.
pub spec fn is_padding(cell: u64, fields: [PlacedField], span: Span?) -> Bool {
  span is some(bounds)
    and bounds.first <= cell <= bounds.last
    and every field in fields { not field.cells.has(cell) }
}

// Whether this cell is one that the access is made for, and not a spare one.
pub spec fn covers(access: Access, path: Wiring, cell: u64) -> Bool {
  path.route(access.width) is some(route)
    and route.locate(cell).address == access.address
    and access.places.has(route.locate(cell).place)
}

// Whether one of its pieces carries a byte of a field to or from this cell.
pub spec fn Transfer.moves(self, fields: [PlacedField], cell: u64) -> Bool {
  any piece in @pieces {
    any byte in 0..8 {
      piece.access.places[byte] is not none
        and fields.get(piece.field) is some(field)
        and field.cells.get(byte) == cell
    }
  }
}

// Each cell that it covers is a piece's, or else is padding.
pub spec fn Transfer.stays_in(self, path: Wiring, fields: [PlacedField], span: Span?) -> Bool {
  every cell: u64 {
    if covers(@access, path, cell) { @moves(fields, cell) or is_padding(cell, fields, span) }
  }
}

pub spec fn any_covers(transfers: [Transfer], path: Wiring, cell: u64) -> Bool {
  any each in transfers { covers(each.access, path, cell) }
}

pub spec fn Transfer.has_last(self, fields: [PlacedField]) -> Bool {
  any piece in @pieces { fields.get(piece.field) is some(field) and field.is_last }
}

fn Transfer.carries_last(self, fields: [PlacedField]) -> Bool {
  claim result == @has_last(fields)

  @pieces.any(piece => fields[piece.field].is_last)
}

// The bytes that aren't any piece's.
fn Transfer.gaps(self) -> ByteSet {
  claim every place in 0..8 {
    shuffle.has(result, place)
      == (place < @width().bytes
        and every piece in @pieces { shuffle.has(piece.access.spare_bytes(), place) })
  }

  var gaps = ByteSet((1 << @width().bytes) - 1)
  for piece in @pieces { gaps &= piece.access.spare_bytes() }

  gaps
}

// The gaps that a store has to put back as they were. The others are padding, and get zeros.
pub fn Transfer.spare_bytes(self) -> ByteSet { @gaps() & @access.spare_bytes() }

pub fn Transfer.has_padding(self) -> Bool { (@gaps() & ~@access.spare_bytes()) != 0 }

// The addresses in memory of the spare bytes.
pub fn Transfer.spare_cells(self, path: Wiring) -> List<u64> {
  @access.cells_at(@spare_bytes(), path)
}

// Returns a record's loads or stores, in the order in which they're made. A read takes the fewest
// loads, and then the narrowest. A write carries the fields and the rest of any span. It touches
// the fewest other bytes, and then takes the fewest stores.
pub fn plan(path: Wiring, record: PlacedRecord, direction: Direction) -> List<Transfer> {
  proved require Width.all.any(width => path.allows(width))

  claim every each in result {
    path.allows(each.width()) and each.is_wired_to(path, record.fields)
  }

  claim every position, field in record.fields {
    every byte in 0..field.cells.size { any_carries(result, position, byte) }
  }

  claim every each in result { each.stays_in(path, record.fields, record.span) }
  claim every cell: u64 {
    if direction is :writing and is_in(record.span, cell) { any_covers(result, path, cell) }
  }

  // No other field's load is before the last field's, and no other field's store is after it.
  claim every later, second in result {
    every first in result[..later] {
      match direction {
        :reading => first.has_last(record.fields) or not second.has_last(record.fields)
        :writing => second.has_last(record.fields) or not first.has_last(record.fields)
      }
    }
  }

  padded = if direction is :writing { record.span } else { none }
  words = fields_by_word(record.fields, padded)
  var transfers = List<Transfer>()
  for word, positions in words {
    invariant every position, field in record.fields {
      every byte, cell in field.cells {
        _rest.has(word_of(cell)) or any_carries(transfers, position, byte)
      }
    }

    invariant every cell: u64 {
      if is_in(padded, cell) {
        _rest.has(word_of(cell)) or any_covers(transfers, path, cell)
      }
    }

    transfers.append(plan_word(word, path, record.fields, positions, padded, direction))
  }

  transfers.sort_by(
    each => (turn(each, record.fields, direction), each.address(), each.width().bytes)
  )
  transfers
}

// The last field is loaded before the others, and stored after them.
fn turn(transfer: Transfer, fields: [PlacedField], direction: Direction) -> Int {
  if not transfer.carries_last(fields) { 0 } else if direction is :reading { -1 } else { 1 }
}

// Fails if the processor's loads or stores would split the record's last field, since a reader
// could then see half of it change.
pub fn check_last(processor: Str, path: Wiring, record: PlacedRecord) {
  proved require Width.all.any(width => path.allows(width))

  claim fails == any direction in Direction.all {
    plan(path, record, direction).count(each => each.has_last(record.fields)) > 1
  }

  last = record.fields.first_where(field => field.is_last) else return
  for direction in Direction.all {
    count = plan(path, record, direction).count(each => each.carries_last(record.fields))
    if count > 1 {
      accesses = if direction is :reading { "loads" } else { "stores" }
      message =
        "{last.full_name} is marked last, but {processor} would split it into {count} {accesses}"
      fail Mistake { line_number: last.line_number, message }
    }
  }
}

// A word is an aligned block of memory, as large as the widest access.
const word_size = 8

fn word_of(cell: u64) -> u64 { cell - cell % word_size }

// No access reaches two words, so the record's bytes in each are planned as one value.
fn plan_word(
  word: u64,
  path: Wiring,
  fields: [PlacedField],
  positions: [Size],
  span: Span?,
  direction: Direction,
) -> List<Transfer> {
  proved require Width.all.any(width => path.allows(width)), word % word_size == 0
  proved require every position in positions { position < fields.size }

  proved require every position, field in fields {
    every cell in field.cells {
      if word_of(cell) == word { positions.has(position) }
    }
  }

  claim every each in result { each.is_wired_to(path, fields) }
  claim every each in result { each.stays_in(path, fields, span) }
  claim every cell: u64 {
    if word_of(cell) == word and is_in(span, cell) { any_covers(result, path, cell) }
  }

  claim every position in positions {
    every byte, cell in fields[position].cells {
      if word_of(cell) == word { any_carries(result, position, byte) }
    }
  }

  cells = cells_in(word, fields, positions, span)
  accesses = planner.plan(path, cells, direction, tie_break: :narrowest)
  prove every index, cell in cells {
    every access in accesses {
      if access.places[index] is not none {
        reaches(access, path, cell) and covers(access, path, cell)
      }
    }
  }

  accesses.map(access => share_out(access, path, fields, positions))
}

spec fn reaches(access: Access, path: Wiring, cell: u64) -> Bool {
  path.route(access.width) is some(route) and route.locate(cell).address == access.address
}

// For the address of each word that holds any of the fields or the span, lists its fields'
// positions.
fn fields_by_word(fields: [PlacedField], span: Span?) -> Map<u64, List<Size>> {
  claim every _, positions in result {
    every position in positions { position < fields.size }
  }

  claim every position, field in fields {
    every cell in field.cells {
      result.get(word_of(cell)) is some(positions) and positions.has(position)
    }
  }

  claim every cell: u64 {
    if is_in(span, cell) { result.has(word_of(cell)) }
  }

  claim every word, _ in result { word % word_size == 0 }

  var words = Map<u64, List<Size>>()
  for position, field in fields {
    for cell in field.cells { words.get_or_insert(word_of(cell), []).push_unique(position) }
  }

  if span is some(bounds) {
    for index in bounds.first / word_size..=bounds.last / word_size {
      _ = words.get_or_insert(index * word_size, [])
    }
  }

  words
}

fn is_in(span: Span?, cell: u64) -> Bool { span is some(bounds) and bounds.has(cell) }

// Returns the cells of a word that are in the span, or that hold the fields at these positions.
fn cells_in(word: u64, fields: [PlacedField], positions: [Size], span: Span?) -> Cells {
  proved require every position in positions { position < fields.size }

  proved require word % word_size == 0

  claim are_distinct(result)
  claim every cell: u64 {
    result.has(cell)
      == (word_of(cell) == word
        and (is_in(span, cell) or any position in positions { fields[position].cells.has(cell) }))
  }

  claim every position in positions {
    every cell in fields[position].cells {
      if word_of(cell) == word { result.has(cell) }
    }
  }

  var cells = List<u64>()
  for offset in 0..word_size {
    cell = word + u64(offset)
    if is_in(span, cell) or positions.any(position => fields[position].cells.has(cell)) {
      cells.push(cell)
    }
  }

  cells
}

// Finds what an access carries of each of the fields at these positions.
fn share_out(access: Access, path: Wiring, fields: [PlacedField], positions: [Size]) -> Transfer {
  proved require every position in positions { position < fields.size }

  claim result.access == access and result.is_wired_to(path, fields)
  claim every position in positions {
    every byte, cell in fields[position].cells {
      if reaches(access, path, cell) { result.carries(position, byte) }
    }
  }

  route = path.route(access.width) else panic("the access was planned for this path")
  var pieces = List<Piece>()
  for at, field in positions {
    invariant every position in positions[..at] {
      every byte, cell in fields[position].cells {
        if reaches(access, path, cell) {
          any piece in pieces {
            piece.field == position and piece.access.places[byte] is not none
          }
        }
      }
    }

    cells = fields[field].cells
    if cells.find_where(cell => route.locate(cell).address == access.address) is some(byte) {
      pieces.push(Piece { field, access: planner.access_to(route, cells, byte) })
    }
  }

  Transfer { access, pieces }
}
