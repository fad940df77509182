# lanes

Works out how a shared record appears to each processor, when the bridges between them and memory
move bytes differently for each access width. It prints short recipes for reading and writing each
field, and can identify a path's wiring from a captured test pattern.

Build it with `stet build -o tmp/lanes`, and put tmp/ on your PATH.

| Command | What it prints |
|-|-|
| `lanes paths UNIT` | Each processor's composed permutation at each width, as what it would load if memory held 00 01 02 … 0f |
| `lanes layout UNIT` | Where each field appears to each processor, at each width |
| `lanes recipes UNIT` | How each processor reads and writes each field |
| `lanes identify UNIT CAPTURE` | Every candidate wiring that explains the capture |

`-p NAME` limits the first three to a processor, and `-r NAME` limits `layout` and `recipes` to a
record. Both can be repeated. The exit code is 0 for success, 1 if no wiring explains a capture, 2
for input that can't be used, and 3 if output was lost.

## Describing a unit

    bridge munge
      8:  xor 3
      16: xor 2
      32: straight

    processor engine little widths 8 16 32
    processor gauges big    widths 8 16 32 via munge

    record status at 0x100 like gauges
      u32 distance at 0
      u16 speed    at 4

examples/dashboard.unit is a longer one. `#` starts a comment, numbers are decimal or begin with
`0x`, and a name has to be described above the line that uses it.

A **bridge** has a line `WIDTH...: STEP, STEP...` for the widths that it carries, out of 8, 16, 32
and 64. The steps happen in order, on the way to memory.

| Step | What it does to an access |
|-|-|
| `straight` | Nothing |
| `reverse` | Reverses its bytes |
| `swap-bytes` | Swaps the two bytes of each 16-bit half word |
| `swap-halves` | Swaps the two half words of each 32-bit word |
| `swap-words` | Swaps its two 32-bit words |
| `order 1 2 3 0` | Sends its first byte to position 1, its second to position 2, and so on |
| `xor MASK` | Flips those of the address bits 0 to 3 that are in MASK |
| `swap-address-bits A B` | Exchanges two of the address bits 0 to 3 |

A **processor** is `little` or `big` endian, and lists its bridges after `via`, nearest first. Its
path allows the widths that it and all those bridges have.

A **record**'s fields are `u8`, `u16`, `u24` and so on up to `u64`, at any offset. If it's `little`
or `big`, they lie in memory at their declared addresses in that order. If it's `like` a processor,
they lie wherever that processor's plain stores put them.

## Layouts and recipes

    $ lanes layout examples/dashboard.unit -r trip -p chimes
    trip.number: u8 declared at 0x110, in memory at 0x110
      chimes  32-bit  0x110[15:8]
    trip.fuel: u24 declared at 0x111, in memory at 0x113 0x112 0x111
      chimes  32-bit  0x110[23:16,31:24,7:0]
    trip.time: u32 declared at 0x116, in memory at 0x119 0x118 0x117 0x116
      chimes  32-bit  0x118[7:0,15:8] 0x114[23:16,31:24]

A field's parts are listed most significant first. `0x110[15:8]` is bits 15 to 8 of the value that's
loaded from 0x110, and an address alone is that whole value.

    $ lanes recipes examples/dashboard.unit -r status -p display
    status.distance: u32
      display  read   v = load32(0x100);
      display  write  store32(0x100, v);
    status.speed: u16
      display  read   v = load16(0x106);
      display  write  store16(0x106, v);
    status.gear: u8
      display  read   v = load16(0x104) & 0xff;
      display  write  store16(0x104, (load16(0x104) & 0xff00) | (v & 0xff));  // not atomic: rewrites status.lamps
    status.lamps: u8
      display  read   v = load16(0x104) >> 8;
      display  write  store16(0x104, (load16(0x104) & 0xff) | (v << 8));  // not atomic: rewrites status.gear

Recipes are C, in which `v` is the field's value, `t` is a temporary, and **every value is a
`uint64_t`**, including what `loadN` and `swapN` return. `loadN` and `storeN` are one N-bit access in
the processor's own byte order. `storeN` and `swapN` use the low N bits of their argument, and
`swapN` reverses those bytes.

A read takes the fewest loads. A write touches the fewest bytes outside its field, and then takes
the fewest stores. Recipes take no locks: a store marked `not atomic` can undo another processor's
write to the fields that it names, and a recipe of several lines can be seen half done.

## Identifying a wiring

Where you aren't sure of a bridge, list the candidates, as in `via plain|munge|mirror plain|flipped`.
Then put a pattern in memory, and write down what the processor loads:

    processor radio
    memory 0x200 a0 a1 a2 a3 a4 a5 a6 a7 a8 a9 aa ab ac ad ae af
    load32 0x200 = 0xa3a2a1a0
    load8  0x204 = 0xa7

Each load needs the whole aligned 16 bytes around it in the `memory` lines above it.

    $ lanes identify examples/prototype.unit examples/radio.capture
    radio via plain flipped
    radio via munge mirror
    lanes: these wirings all move bytes alike, so no capture can tell them apart

The last line is on standard error. If the wirings do differ, it says how to tell some of them apart.

## What's proved, and what's tested

Proved, for every call that returns (that none panics is only tested):
- No permutation loses or doubles a byte. Joining two stages moves each byte by one and then the
  other, and allows just the widths that both allow.
- The accesses chosen for a recipe are aligned, have widths that the composed path allows, and
  between them carry every byte of the field.
- Given a field whose bytes are at different addresses, each byte that any path's loads pick out
  comes from the address where any other path's stores put that byte, and no other byte of the value.

Only tested:
- Reading the files, what each step does, composing all of a path's stages, placing fields, and
  refusing fields that overlap.
- The swaps, shifts and masks, which are tried for every way of moving bytes between an access and a
  value, and all the printed text. On random units, the recipes are run as printed on a separate
  model of the hardware. Each value has to read back through every processor, and each write has to
  leave all other bytes alone.
- That recipes take the fewest accesses, against trying every set of them for fields of up to 4 bytes.
- That `identify` lists exactly the wirings that explain a capture, against trying each one.

The recipes of 20,000 fields for 8 processors take under 2 seconds. `identify` tries about 100
million wirings a second. With bridges that only reverse, swap and xor, it skips the choices that
repeat a dead end, so dozens of uncertain stages are no trouble. With `order` or
`swap-address-bits` it may have to try every combination.
