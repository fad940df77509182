// Reads a captured test pattern, and boils it down to what it says about each lane.
import ./description { Description, Processor }
import ./lanes { line_size }
import ./steps { Place, Width }
import ./syntax { refuse }
import ./wiring { Spot, Wiring, line_of }

// Bit n is set if lane n is included.
pub type LaneSet = u16

// For each of the processor's lanes, the lanes of memory that it could be wired to.
pub type Sources = [LaneSet; line_size]

pub const any_lane: LaneSet = 0xffff

// However many loads there were, this is all that they show. A width that none used has no entry.
pub data Evidence { by_width: [Sources?; 4] = [none; 4] }

// A stage that doesn't allow the width of some load can't have been on its path.
pub fn Evidence.is_carried_by(self, stage: Wiring) -> Bool {
  Width.all.all(width => @by_width[Int(width)] is none or stage.allows(width))
}

// Whether the path allows each width that was used, and takes each lane somewhere that fits.
pub spec fn Evidence.admits(self, path: Wiring) -> Bool {
  every width: Width {
    if @by_width[Int(width)] is some(sources) {
      path.at(width) is some(lanes)
        and every lane in 0..line_size { has_lane(sources[lane], lanes.forward[lane]) }
    }
  }
}

pub spec fn has_lane(set: LaneSet, lane: Int) -> Bool { has_bit(set, lane) }

// One load of a capture, with what its line of memory held at the time.
pub data Load { width: Width, address: u64, value: u64, line: [u8?; line_size] }
  where address % u64(width.bytes) == 0

// Whether the load would return its value through this path.
pub spec fn Load.is_explained_by(self, path: Wiring) -> Bool {
  path.route(@width) is some(route) and every place in 0..@width.bytes {
    cell = route.reach(Spot { address: @address, place: Place(place) })
    @line[cell % line_size] == byte_of(@value, place)
  }
}

pub type Capture {
  pub readonly processor: Processor,
  pub readonly evidence: Evidence = Evidence {},
  pub readonly loads: ProofOnly<List<Load>> = proof_only([]),
}
  // The evidence rules out just the paths that some load does.
  claim every path: Wiring {
    @evidence.admits(path) == every load in @loads { load.is_explained_by(path) }
  }

// What's known of memory, by the address of each line.
type Pattern = Map<u64, [u8?; line_size]>

pub fn parse(text: Str, unit: Description) -> Capture {
  // A debugger shows bare hexadecimal, which the reader of a unit's numbers would take for decimal.
  claim never uses syntax.number

  var capture: Capture? = none, pattern: Pattern = Map()
  syntax.each_line(text, (_, line) => {
    words = line.words().list()
    match words {
      ["processor", name] => {
        if capture is not none { refuse("a capture is from only one processor") }
        processor = unit.processors.get(name) else refuse("there's no processor called {name}")
        capture = Capture { processor }
      }
      ["memory", address, _, ..] => fill(edit pattern, parse_number(address), words[2..])
      [load, address, "=", value] if load.starts_with("load") => {
        edit started = capture else refuse("expected 'processor NAME' before the first load")
        width = syntax.width(load.trim_prefix("load"))
        if not started.processor.wiring.allows(width) {
          refuse("{started.processor.name} has no {width.bits()}-bit loads")
        }

        started.add(Load.of(pattern, width, parse_number(address), parse_number(value)))
      }
      else =>
        refuse("expected 'processor NAME', 'memory ADDRESS BYTE...' or 'loadN ADDRESS = VALUE'")
    }
  })

  if capture is some(finished) and finished.evidence != Evidence {} { return finished }

  fail syntax.Mistake {
    line_number: syntax.last_line_number(text),
    message: "the capture has no loads",
  }
}

fn fill(edit pattern: Pattern, start: u64, words: [Str]) {
  for offset, word in words {
    address = start.checked_add(u64(offset))
      else refuse("the bytes run past the end of the 64-bit address space")
    byte = parse_byte(word) else refuse("'{word}' isn't a byte, which is two hexadecimal digits")
    pattern.get_or_insert(line_of(address), [none; line_size])[address % line_size] = byte
  }
}

// Reads an address or a value. Without its 0x, nothing would say which base was meant.
fn parse_number(word: Str) -> u64 {
  claim succeeds == (word.starts_with("0x") and syntax.is_hex(word.bytes[2..]))
  claim if succeeds { result == value_of_digits(word.bytes[2..], 16) }

  digits = word.strip_prefix("0x")
    else refuse("'{word}' needs 0x, since a capture's numbers are hexadecimal")
  syntax.hex(digits) else syntax.refuse_number(word)
}

fn parse_byte(word: Str) -> u8? {
  claim (result is not none) == (word.size == 2 and syntax.is_hex(word.bytes))
  claim if result is some(byte) { byte == value_of_digits(word.bytes, 16) }

  if word.size == 2 { u8(try syntax.hex(word)) } else { none }
}

fn Load.of(pattern: Pattern, width: Width, address: u64, value: u64) -> Load {
  if address % u64(width.bytes) != 0 { refuse("the address isn't a multiple of {width.bytes}") }
  if value.bit_width() > width.bits() { refuse("the value doesn't fit in {width.bits()} bits") }

  // A wiring can take a byte from anywhere in the line, so a gap in it could explain anything.
  line = pattern.get(line_of(address)) else [none; line_size]
  if line.has(none) {
    refuse("the memory lines above have to give all 16 bytes from 0x{line_of(address).hex(1)}")
  }

  Load { width, address, value, line }
}

fn Capture.add(edit self, load: Load) {
  claim @loads == old @loads + [load]

  @evidence.add(load)
  @loads = proof_only(@loads + [load])
}

fn Evidence.add(edit self, load: Load) {
  claim every path: Wiring {
    @admits(path) == ((old self).admits(path) and load.is_explained_by(path))
  }

  first = Int(load.address % line_size)
  var sources = @by_width[Int(load.width)] else [any_lane; line_size]
  spec before = sources
  for place in 0..load.width.bytes {
    invariant every lane in 0..line_size {
      every to in 0..line_size {
        has_lane(sources[lane], to)
          == (has_lane(before[lane], to)
            and if first <= lane < first + place {
              load.line[to] == byte_of(load.value, lane - first)
            })
      }
    }

    sources[first + place] &= lanes_holding(load.line, u8.wrap(load.value >> (8 * place)))
  }

  @by_width[Int(load.width)] = sources
}

fn lanes_holding(line: [u8?; line_size], byte: u8) -> LaneSet {
  claim every lane in 0..line_size { has_lane(result, lane) == (line[lane] == byte) }

  var found = LaneSet(0)
  for lane in 0..line_size { found |= u16(line[lane] == byte) << lane }
  found
}
