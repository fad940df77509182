// Chooses the loads that read all of a record's fields together, and the stores that write them.
import ./memory { Cells, PlacedField }
import ./recipe { Access, Direction }
import ./shuffle { ByteSet }
import ./steps { Width }
import ./syntax { Mistake }
import ./wiring { Wiring }

// A field's share of a load or a store. `field` is its position in its record.
pub data Piece { field: Size, access: Access }

// One load or store, which each piece sees from its own field's side. They're in the fields' order.
pub data Transfer { pieces: List<Piece> } where pieces.size > 0

pub fn Transfer.width(self) -> Width { @pieces[0].access.width }

pub fn Transfer.address(self) -> u64 { @pieces[0].access.address }

pub fn Transfer.carries_last(self, fields: [PlacedField]) -> Bool {
  @pieces.any(piece => fields[piece.field].is_last)
}

// The bytes that aren't any piece's, and that a store has to put back as they were.
pub fn Transfer.spare_bytes(self) -> ByteSet {
  var spare = ByteSet(0xff)
  for piece in @pieces { spare &= piece.access.spare_bytes() }
  spare
}

// The addresses in memory of the spare bytes.
pub fn Transfer.spare_cells(self, path: Wiring) -> List<u64> {
  @pieces[0].access.cells_at(@spare_bytes(), path)
}

// Returns a record's loads or stores, in the order in which they're made. A read takes the fewest
// loads, and then the narrowest. A write touches the fewest bytes outside the fields, and then
// takes the fewest stores.
pub fn plan(path: Wiring, fields: [PlacedField], direction: Direction) -> List<Transfer> {
  proved require Width.all.any(width => path.allows(width))

  // No access reaches two words, so the record's bytes in each are planned as if they were a field.
  var transfers = List<Transfer>()
  for word, positions in fields_by_word(fields) {
    cells = cells_in(word, fields, positions)
    for access in recipe.plan(path, cells, direction, tie_break: :narrowest) {
      transfers.push(share_out(access, path, fields, positions))
    }
  }

  transfers.sort_by(each => (turn(each, fields, direction), each.address(), each.width().bytes))
  transfers
}

// The last field is loaded before the others, and stored after them.
fn turn(transfer: Transfer, fields: [PlacedField], direction: Direction) -> Int {
  if not transfer.carries_last(fields) { 0 } else if direction is :reading { -1 } else { 1 }
}

// Fails if the processor's loads or stores would split the record's last field, since a reader
// could then see half of it change.
pub fn check_last(processor: Str, path: Wiring, fields: [PlacedField]) {
  proved require Width.all.any(width => path.allows(width))

  last = fields.first_where(field => field.is_last) else return
  for direction in Direction.all {
    count = plan(path, fields, direction).count(each => each.carries_last(fields))
    if count > 1 {
      accesses = if direction is :reading { "loads" } else { "stores" }
      message = "{last.name} is marked last, but {processor} would split it into {count} {accesses}"
      fail Mistake { line_number: last.line_number, message }
    }
  }
}

// A word is an aligned block of memory, as large as the widest access.
const word_size = 8

// For the address of each word that holds any of the fields, lists their positions.
fn fields_by_word(fields: [PlacedField]) -> Map<u64, List<Size>> {
  var words = Map<u64, List<Size>>()
  for position, field in fields {
    for cell in field.cells {
      words.get_or_insert(cell - cell % word_size, []).push_unique(position)
    }
  }

  words
}

// Returns the cells of a word that hold the fields at these positions.
fn cells_in(word: u64, fields: [PlacedField], positions: [Size]) -> Cells {
  var cells = List<u64>()
  for offset in 0..word_size {
    cell = word + u64(offset)
    if positions.any(position => fields[position].cells.has(cell)) { cells.push(cell) }
  }

  cells
}

// Finds what an access carries of each of the fields at these positions.
fn share_out(access: Access, path: Wiring, fields: [PlacedField], positions: [Size]) -> Transfer {
  route = path.route(access.width) else panic("the access was planned for this path")
  var pieces = List<Piece>()
  for field in positions {
    cells = fields[field].cells
    if cells.find_where(cell => route.locate(cell).address == access.address) is some(byte) {
      pieces.push(Piece { field, access: recipe.access_to(route, cells, byte) })
    }
  }

  Transfer { pieces }
}
