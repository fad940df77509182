// The C header through which one processor's firmware exchanges records.
//
// The firmware's loadN and storeN may be careless macros. So each is called in a statement of its
// own, on arguments that are safe to evaluate twice, and the header's own names begin with lanes_.
import fnv
import ./c_names
import ./memory { Memory, PlacedField, PlacedRecord }
import ./planner { Direction }
import ./recipe
import ./report { hex }
import ./shuffle
import ./steps { ByteCount, Width }
import ./transfer { Piece, Transfer }
import ./viewer { Viewer }

// What comes before the records.
pub fn opening(viewer: Viewer) -> Text {
  widths = viewer.path.routes().map(route => "{route.width.bits()}").join(", ")
  """
    // Shared records for the processor {viewer.name}, written by 'lanes header'.
    // Before including this, define loadN(address) and storeN(address, value) for N = {widths}.
    // They have to reach memory in the order in which they're called.
    #include <stdint.h>

    {guarded("swaps", swaps)}
    """
}

const swaps = """
  static inline uint64_t lanes_swap16(uint64_t lanes_bits) \{
    return ((lanes_bits & 0xff) << 8) | ((lanes_bits >> 8) & 0xff);
  }

  static inline uint64_t lanes_swap32(uint64_t lanes_bits) \{
    return (lanes_swap16(lanes_bits) << 16) | lanes_swap16(lanes_bits >> 16);
  }

  static inline uint64_t lanes_swap64(uint64_t lanes_bits) \{
    return (lanes_swap32(lanes_bits) << 32) | lanes_swap32(lanes_bits >> 32);
  }

  """

// Keeps code from being compiled twice, whichever headers it's in. The guard has the code's hash,
// so a different record of the same name is an error, and isn't skipped. It's defined as itself, so
// that it can't change a member that has its name.
fn guarded(name: Str, code: Str) -> Text {
  guard = "LANES_{name}_{fnv.hash_64(code).hex(16)}"
  "#ifndef {guard}\n#define {guard} {guard}\n\n{code}\n#endif\n"
}

// A record's struct and its functions.
pub fn record(placed: PlacedRecord, viewer: Viewer, memory: Memory) -> Text {
  PlacedRecord { name, fields, .. } = placed
  tag = c_names.identifier(name)
  members = fields.map(field => "  {type_for(field.cells.size)} {member(field)};\n").join("")
  var parts: List<Text> = [
    "struct {tag} \{\n{members}};\n",
    function(
      "void {c_names.reader(name)}(struct {tag} *lanes_record)",
      loads(
        transfer.plan(viewer.path, placed, :reading),
        fields,
        field => "lanes_record->{member(field)}",
      ),
    ),
    function(
      "void {c_names.writer(name)}(const struct {tag} *lanes_record)",
      stores(
        transfer.plan(viewer.path, placed, :writing),
        viewer,
        memory,
        position => "(uint64_t)lanes_record->{member(fields[position])}",
      ),
    ),
  ]

  for field in fields {
    parts.push(getter(name, field, viewer))
    parts.push(setter(name, field, viewer, memory))
  }

  "\n{guarded(tag, parts.join("\n"))}"
}

fn getter(record_name: Str, field: PlacedField, viewer: Viewer) -> Text {
  kind = type_for(field.cells.size)
  statements = loads(recipe_as_transfers(field, viewer, :reading), [field], _ => "lanes_value")
  function(
    "{kind} {c_names.getter(record_name, field.name)}(void)",
    "  {kind} lanes_value;\n{statements}  return lanes_value;\n",
  )
}

fn setter(record_name: Str, field: PlacedField, viewer: Viewer, memory: Memory) -> Text {
  function(
    "void {c_names.setter(record_name, field.name)}(uint64_t lanes_value)",
    stores(recipe_as_transfers(field, viewer, :writing), viewer, memory, _ => "lanes_value"),
  )
}

// A field's recipe, as the transfers of a record that has only that field.
fn recipe_as_transfers(field: PlacedField, viewer: Viewer, direction: Direction) -> List<Transfer> {
  accesses = recipe.for_field(viewer.path, field, direction)
  accesses.map(access => Transfer { access, pieces: [Piece { field: 0, access }] })
}

fn function(signature: Str, body: Str) -> Text {
  "static inline {signature} \{\n  uint64_t lanes_bits;\n{body}}\n"
}

// Returns the statements that make the loads, and put each field in its `target`.
fn loads(transfers: [Transfer], fields: [PlacedField], target: fn(PlacedField) -> Text) -> Text {
  var text = "", is_begun = List.filled(fields.size, false)
  for each in transfers {
    text.add(load(each))
    for piece in each.pieces {
      field = fields[piece.field]
      assign = if is_begun[piece.field] { "|=" } else { "=" }
      value = expression(piece, :reading, "lanes_bits")
      text.add("  {target(field)} {assign} ({type_for(field.cells.size)})({value});\n")
      is_begun[piece.field] = true
    }
  }

  text
}

// A shorter run of padding has a statement for each store.
const min_stores_in_loop = 8

// Returns the statements that make the stores. `source` gives a field's value as a uint64_t.
fn stores(transfers: [Transfer], viewer: Viewer, memory: Memory, source: fn(Size) -> Text) -> Text {
  var text = "", at = 0
  while at < transfers.size {
    count = padding_run(transfers[at..])
    if count >= min_stores_in_loop {
      text.add(padding_loop(transfers[at], count))
      at += count
    } else {
      text.add(store(transfers[at], viewer, memory, source))
      at += 1
    }
  }

  text
}

// Padding is neither kept nor filled, so it's stored as zero.
fn store(transfer: Transfer, viewer: Viewer, memory: Memory, source: fn(Size) -> Text) -> Text {
  var text = ""
  spare = transfer.spare_bytes()
  if spare != 0 {
    text.add("{load(transfer)}  lanes_bits &= {hex(shuffle.mask_of(spare))};\n")
  } else if transfer.pieces.is_empty() {
    text.add("  lanes_bits = 0;\n")
  }

  for index, piece in transfer.pieces {
    assign = if spare == 0 and index == 0 { "=" } else { "|=" }
    text.add("  lanes_bits {assign} {expression(piece, :writing, source(piece.field))};\n")
  }

  comment = report.warning(transfer.spare_cells(viewer.path), memory)
  text + "  {store_call(transfer.width(), hex(transfer.address()))};{comment}\n"
}

// A loop adds an offset to a constant, and a small processor may do that in as few as 16 bits. So
// each loop stays within one aligned block of this size, where the sum can't overflow.
const loop_block_size = 0x10000

// Counts the stores at the start that one loop can make.
fn padding_run(transfers: [Transfer]) -> Size {
  claim result <= transfers.size
  claim every index, each in transfers[..result] {
    each.pieces.is_empty()
      and each.spare_bytes() == 0
      and each.width() == transfers[0].width()
      and each.address() == transfers[0].address() + index * each.width().bytes
  }

  first = transfers.first() else return 0
  for index, each in transfers {
    is_next = each.width() == first.width()
      and each.address() / loop_block_size == first.address() / loop_block_size
      and i128(each.address()) - first.address() == index * first.width().bytes
    if not (is_next and each.pieces.is_empty() and each.spare_bytes() == 0) { return index }
  }

  transfers.size
}

// The offset is narrow and is cast to a uintptr_t. So, as with a constant, the firmware gets no
// warning if it casts the address to a pointer, or passes it to a narrower parameter that it fits.
fn padding_loop(first: Transfer, count: Size) -> Text {
  step = first.width().bytes
  length = hex(u64(count * step))
  """
      lanes_bits = 0;
      for (unsigned lanes_offset = 0; lanes_offset < {length}; lanes_offset += {step}) \{
        {store_call(first.width(), "({hex(first.address())} + (uintptr_t)lanes_offset)")};
      }

    """
}

fn store_call(width: Width, address: Str) -> Text {
  "store{width.bits()}({address}, ({type_for(width.bytes)})lanes_bits)"
}

fn load(transfer: Transfer) -> Text {
  "  lanes_bits = load{transfer.width().bits()}({hex(transfer.address())});\n"
}

fn expression(piece: Piece, direction: Direction, source: Str) -> Text {
  shuffle.expression(piece.access.terms(direction), source, swap_name: "lanes_swap")
}

fn member(field: PlacedField) -> Text { c_names.identifier(field.name) }

// The smallest of C's unsigned types that holds this many bytes.
fn type_for(size: ByteCount) -> Text {
  width = Width.all.first_where(each => each.bytes >= size) else panic("64 bits hold 8 bytes")
  "uint{width.bits()}_t"
}
