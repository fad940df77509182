// Reads the engineer's description of a unit. README.md gives the format.
import ./lanes { Lane, Permutation }
import ./steps { AddressBit, ByteCount, Place, Step, Width }
import ./syntax { refuse }
import ./wiring { ByteOrder, Wiring }

pub data Bridge { name: Text, wiring: Wiring }

// The bridges that may be at one point of a path. If that's known, there's only one.
pub type Candidates = List<Bridge> where it.size > 0

pub data Processor {
  name: Text,
  line_number: Int,
  wiring: Wiring,
  stages: List<Candidates>,  // from the processor to memory
}

// How a record's fields lie in memory.
pub type Layout =
  | ordered(ByteOrder)  // at their declared addresses, in this order
  | like(Text)          // wherever the named processor's plain stores put them

// A whole write stores the field that `is_last` after the others, and a whole read loads it first.
// Its own recipe writes it with one store, if the path has one that holds it.
pub data Field { line_number: Int, address: u64, size: ByteCount, is_last: Bool }
  where address <= u64.max_value() - u64(size - 1)

// The bytes of memory that a record with a size takes up, and the line that says so.
pub data Span { line_number: Int, first: u64, last: u64 }

pub fn Span.has(self, cell: u64) -> Bool { @first <= cell <= @last }

const max_span_size = 65536

pub data Record {
  line_number: Int,
  base: u64,
  layout: Layout,
  span: Span?,
  fields: Map<Text, Field> = Map(),
}

pub data Description {
  bridges: Map<Text, Wiring> = Map(),
  processors: Map<Text, Processor> = Map(),
  records: Map<Text, Record> = Map(),
}

// Whether `choices` picks one of the candidates at each stage.
pub spec fn Processor.is_choice(self, choices: [Size]) -> Bool {
  choices.size == @stages.size
    and every stage, candidates in @stages { choices[stage] < candidates.size }
}

// Follows one byte from the processor through its first `count` bridges, one at a time. This is the
// lane where it comes out, or none if one of them doesn't allow the width.
pub spec fn Processor.trace(self, choices: [Size], count: Int, width: Width, lane: Lane) -> Lane? {
  if count <= 0 { return @wiring.exit(width, lane) }
  bridge = try (try @stages.get(count - 1)).get(try choices.get(count - 1))
  bridge.wiring.exit(width, try @trace(choices, count - 1, width, lane))
}

// Whether the path takes each byte where the processor and then each chosen bridge would take it.
pub spec fn Processor.has_path(self, choices: [Size], path: Wiring) -> Bool {
  every width: Width {
    every lane: Lane {
      path.exit(width, lane) == @trace(choices, @stages.size, width, lane)
    }
  }
}

// Composes the processor's path to memory, with the candidate at each stage that `choices` gives.
// This is the plain way. `identify` has faster ones, and its tests use this as their model.
pub fn Processor.path_with(self, choices: [Size]) -> Wiring {
  require choices.size == @stages.size

  claim @is_choice(choices) and @has_path(choices, result)
  claim every width: Width {
    result.allows(width)
      == (@wiring.allows(width)
        and every stage, candidates in @stages { candidates[choices[stage]].wiring.allows(width) })
  }

  var path = @wiring
  for stage, candidates in @stages {
    // So far the path is the processor and the bridges before this stage.
    invariant every width: Width {
      every lane: Lane {
        path.exit(width, lane) == @trace(choices, stage, width, lane)
      }
    }

    path = path.then(candidates[choices[stage]].wiring)
  }

  path
}

// Whether the processor has this width, and so does every bridge that may be on its path.
pub spec fn Processor.carries(self, width: Width) -> Bool {
  @wiring.allows(width) and every candidates in @stages {
    every bridge in candidates { bridge.wiring.allows(width) }
  }
}

// Whether the processor's bridges are all known, and this is the path through them.
pub spec fn Processor.has_only_path(self, path: Wiring) -> Bool {
  (every candidates in @stages { candidates.size == 1 })
    and @has_path(@stages.map(_ => Size(0)), path)
    and every width: Width { path.allows(width) == @carries(width) }
}

// Composes the processor's path, which has to be known and usable.
pub fn Processor.path(self) -> Wiring {
  claim never panics
  claim terminates
  claim if succeeds { Width.all.any(width => result.allows(width)) }
  claim if succeeds { @has_only_path(result) }
  claim succeeds
    == ((every candidates in @stages { candidates.size == 1 })
      and any width in Width.all { @carries(width) })

  if @stages.any(candidates => candidates.size > 1) {
    message = "the path of {@name} still has candidates. Find its wiring with 'lanes identify'"
    fail syntax.Mistake { line_number: @line_number, message }
  }

  path = @path_with(@stages.map(_ => Size(0)))
  if not Width.all.any(width => path.allows(width)) {
    message = "no width is allowed all the way from {@name} to memory"
    fail syntax.Mistake { line_number: @line_number, message }
  }

  path
}

// The declaration that the lines being read belong to.
type Section = outside | bridge(Text) | record(Text)

pub fn parse(text: Str) -> Description {
  var description = Description {}, section = Section.outside
  syntax.each_line(text, (line_number, line) => {
    words = line.words().list()
    match words[0] {
      "bridge" => section = :bridge(description.add_bridge(words))
      "record" => section = :record(description.add_record(line_number, words))
      "processor" => {
        description.add_processor(line_number, words)
        section = :outside
      }
      else => match section {
        :bridge(name) => add_rule(edit description.bridges[name], line)
        :record(name) => description.records[name].add_field(line_number, words)
        :outside => refuse("expected 'bridge', 'processor' or 'record'")
      }
    }
  })

  description
}

// Returns the bridge's name.
fn Description.add_bridge(edit self, words: [Str]) -> Text {
  [_, name] = words else refuse("expected 'bridge NAME'")
  if @bridges.has(name) { refuse("there's already a bridge called {name}") }
  @bridges[syntax.name(name)] = Wiring.new()
  name
}

// Reads a line such as "16 32: reverse, xor 4".
fn add_rule(edit bridge: Wiring, line: Str) {
  (widths, some(list)) = line.cut(':') else refuse("expected 'WIDTH...: STEP, STEP...'")
  for width in parse_widths(widths.words().list()) {
    if bridge.allows(width) {
      refuse("this bridge already has a line for width {width.bits()}")
    }

    var lanes = Permutation.straight()
    for text in list.split(',') {
      step = parse_step(text.trim())
      lanes = lanes.then(step.at(width) catch misfit {
        refuse("'{text.trim()}' can't be done at width {width.bits()}: {misfit.message}")
      })
    }

    bridge.allow(width, lanes)
  }
}

fn parse_widths(words: [Str]) -> List<Width> {
  if words.is_empty() { refuse("expected at least one width") }
  words.map(syntax.width)
}

fn parse_step(text: Str) -> Step {
  words = text.words().list()
  match words {
    ["straight"] => :straight
    ["reverse"] => :reverse
    ["swap-bytes"] => :swap_bytes
    ["swap-halves"] => :swap_halves
    ["swap-words"] => :swap_words
    ["order", ..] => :order(words[1..].map(word => Place(number_below(8, word))))
    ["xor", mask] => :xor(Lane(number_below(16, mask)))
    ["swap-address-bits", a, b] =>
      :swap_address_bits(AddressBit(number_below(4, a)), AddressBit(number_below(4, b)))
    else => refuse("'{text}' isn't a step. The steps are {step_forms}")
  }
}

const step_forms = "straight, reverse, swap-bytes, swap-halves, swap-words, order BYTE..., "
  + "xor MASK and swap-address-bits BIT BIT"

fn number_below(limit: u8, word: Str) -> u8 {
  number = syntax.number(word)
  if number >= limit {
    refuse("{word} is too large here, where it has to be below {limit}")
  }

  u8(number)
}

fn Description.add_processor(edit self, line_number: Int, words: [Str]) {
  [_, name, order, "widths", ..] =
    words else refuse("expected 'processor NAME little|big widths WIDTH... [via BRIDGE...]'")
  if @processors.has(name) { refuse("there's already a processor called {name}") }
  rest = words[4..]
  via = rest.find("via") else rest.size
  if via == rest.size - 1 { refuse("expected a bridge after 'via'") }

  @processors[name] = Processor {
    name: syntax.name(name),
    line_number,
    wiring: Wiring.of_processor(parse_order(order), parse_widths(rest[..via])),
    stages: rest[min(via + 1, rest.size)..].map(word => @parse_candidates(word)),
  }
}

fn parse_order(word: Str) -> ByteOrder {
  ByteOrder.from_name(word) else refuse("'{word}' isn't a byte order, which is little or big")
}

// Reads a word such as "mirror|munge".
fn Description.parse_candidates(self, word: Str) -> Candidates {
  var names = Set<Text>()
  word.split('|').map(name => {
    if name.is_empty() {
      refuse("expected a bridge on each side of '|', with no spaces")
    }

    if not names.add(name) { refuse("{name} is a candidate twice in '{word}'") }
    wiring = @bridges.get(name) else refuse("no bridge called '{name}' is described above")
    Bridge { name, wiring }
  })
}

// Returns the record's name.
fn Description.add_record(edit self, line_number: Int, words: [Str]) -> Text {
  has_size = words is [_, _, _, _, .., "size", _]
  layout: Layout = match words[..words.size - 2 * Int(has_size)] {
    [_, _, "at", _, "like", owner] => {
      if not @processors.has(owner) { refuse("no processor called '{owner}' is described above") }
      :like(owner)
    }
    [_, _, "at", _, order] => :ordered(parse_order(order))
    else => refuse("expected 'record NAME at ADDRESS', and then little, big or 'like PROCESSOR'")
  }

  name = syntax.name(words[1])
  if @records.has(name) { refuse("there's already a record called {name}") }
  base = syntax.number(words[3])
  span = if has_size { parse_span(line_number, base, words[words.size - 1]) } else { none }
  @records[name] = Record { line_number, base, layout, span }
  name
}

fn parse_span(line_number: Int, first: u64, word: Str) -> Span {
  size = syntax.number(word) catch _ { refuse_size(word) }
  if not (1 <= size <= max_span_size) { refuse_size(word) }
  last = first.checked_add(size - 1)
    else refuse("the record runs past the end of the 64-bit address space")
  Span { line_number, first, last }
}

fn refuse_size(word: Str) -> never {
  refuse("'{word}' isn't a size, which is a number from 1 to {max_span_size}")
}

fn Record.add_field(edit self, line_number: Int, words: [Str]) {
  is_last = words is [_, _, _, _, "last"]
  [kind, name, "at", offset] =
    words[..words.size - Int(is_last)] else refuse("expected 'TYPE NAME at OFFSET'")
  size = parse_size(kind)
  if @fields.has(name) { refuse("this record already has a field called {name}") }
  address = @base.checked_add(syntax.number(offset)) else refuse(past_the_end)
  if address > u64.max_value() - u64(size - 1) { refuse(past_the_end) }
  if is_last and @fields.any((_, field) => field.is_last) {
    refuse("this record already has a field that's marked last")
  }

  @fields[syntax.name(name)] = Field { line_number, address, size, is_last }
}

const past_the_end = "the field runs past the end of the 64-bit address space"

fn parse_size(word: Str) -> ByteCount {
  for size in 1..=8 {
    if word == "u{8 * size}" { return size }
  }

  refuse("'{word}' isn't a type, which is u8, u16, u24, u32, u40, u48, u56 or u64")
}
