// Reads a captured test pattern, and boils it down to what it says about each lane.
import ./description { Description, Processor }
import ./lanes { line_size }
import ./steps { Width }
import ./syntax { refuse }
import ./wiring { Wiring, line_of }

// Bit n is set if lane n is included.
pub type LaneSet = u16

// For each of the processor's lanes, the lanes of memory that it could be wired to.
pub type Sources = [LaneSet; line_size]

pub const any_lane: LaneSet = 0xffff

// However many loads there were, this is all that they show. A width that none used has no entry.
pub data Evidence { by_width: [Sources?; 4] = [none; 4] }

// A stage that doesn't allow the width of some load can't have been on its path.
pub fn Evidence.is_carried_by(self, stage: Wiring) -> Bool {
  Width.all.all(width => @by_width[Int(width)] is none or stage.allows(width))
}

pub data Capture { processor: Processor, evidence: Evidence }

// What's known of memory, by the address of each line.
type Pattern = Map<u64, [u8?; line_size]>

pub fn parse(text: Str, unit: Description) -> Capture {
  var processor: Processor? = none, pattern: Pattern = Map(), evidence = Evidence {}
  syntax.each_line(text, (_, line) => {
    words = line.words().list()
    match words {
      ["processor", name] => {
        if processor is not none { refuse("a capture is from only one processor") }
        processor = unit.processors.get(name) else refuse("there's no processor called {name}")
      }
      ["memory", address, _, ..] => fill(edit pattern, syntax.number(address), words[2..])
      [load, address, "=", value] if load.starts_with("load") => {
        loader = processor else refuse("expected 'processor NAME' before the first load")
        width = syntax.width(load.trim_prefix("load"))
        if not loader.wiring.allows(width) {
          refuse("{loader.name} has no {width.bits()}-bit loads")
        }

        evidence.add_load(pattern, width, syntax.number(address), syntax.number(value))
      }
      else =>
        refuse("expected 'processor NAME', 'memory ADDRESS BYTE...' or 'loadN ADDRESS = VALUE'")
    }
  })

  if processor is some(loader) and evidence != Evidence {} {
    return Capture { processor: loader, evidence }
  }

  fail syntax.Mistake {
    line_number: max(text.lines().size, 1),
    message: "the capture has no loads",
  }
}

fn fill(edit pattern: Pattern, start: u64, words: [Str]) {
  for offset, word in words {
    address = start.checked_add(u64(offset))
      else refuse("the bytes run past the end of the 64-bit address space")
    byte = parse_byte(word) else refuse("'{word}' isn't a byte, which is two hexadecimal digits")
    pattern.get_or_insert(line_of(address), [none; line_size])[address % line_size] = byte
  }
}

fn parse_byte(word: Str) -> u8? {
  if word.size == 2 { u8(try syntax.hex(word)) } else { none }
}

fn Evidence.add_load(edit self, pattern: Pattern, width: Width, address: u64, value: u64) {
  if address % u64(width.bytes) != 0 { refuse("the address isn't a multiple of {width.bytes}") }
  if value.bit_width() > width.bits() { refuse("the value doesn't fit in {width.bits()} bits") }

  // A wiring can take a byte from anywhere in the line, so a gap in it could explain anything.
  line = pattern.get(line_of(address)) else [none; line_size]
  if line.has(none) {
    refuse("the memory lines above have to give all 16 bytes from 0x{line_of(address).hex(1)}")
  }

  var sources = @by_width[Int(width)] else [any_lane; line_size]
  for place, byte in value.le_bytes()[..width.bytes] {
    sources[Int(address % line_size) + place] &= lanes_holding(line, byte)
  }

  @by_width[Int(width)] = sources
}

fn lanes_holding(line: [u8?; line_size], byte: u8) -> LaneSet {
  claim every lane in 0..line_size { ((result >> lane) & 1 == 1) == (line[lane] == byte) }

  var found = LaneSet(0)
  for lane in 0..line_size { found |= u16(line[lane] == byte) << lane }
  found
}
