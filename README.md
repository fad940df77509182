# lanes

`lanes` is a command for engineers whose processors share memory through bridges that move bytes
around. A bridge may reverse bytes, swap half words or flip low address bits, and do so differently
for each width of access. So one field can appear at a different place to each processor.

You describe the processors, bridges and shared records in a *unit* file. `lanes` then prints the
loads and stores with which each processor reaches each field, as short recipes or as a C header.
If you aren't sure how a board is wired, it can also work that out from a captured test pattern.

## A first run

Build it from the top of this project, and put it on your PATH:

    stet build -o tmp/lanes
    export PATH="$PWD/tmp:$PATH"

In examples/mail.unit, two processors share a message, and one of them is behind a bridge:

    bridge munge
      8:  xor 3
      16: xor 2
      32: straight

    processor engine little widths 8 16 32
    processor gauges big    widths 8 16 32 via munge

    record mail at 0x2000 little
      u32 sender at 0
      u8  ready  at 4 last
      u8  kind   at 5
      u32 body   at 8

This asks how gauges reads and writes each field, whose value is called `v`:

    $ lanes recipes examples/mail.unit -p gauges
    mail.sender: u32
      gauges  read   v = swap32(load32(0x2000));
      gauges  write  store32(0x2000, swap32(v));
    mail.ready: u8
      gauges  read   v = load8(0x2007);
      gauges  write  store8(0x2007, v);
    mail.kind: u8
      gauges  read   v = load8(0x2006);
      gauges  write  store8(0x2006, v);
    mail.body: u32
      gauges  read   v = swap32(load32(0x2008));
      gauges  write  store32(0x2008, swap32(v));

Because of its bridge, gauges finds `ready` at 0x2007, although it's at 0x2004 in memory. It's also
big endian, so it swaps the wider fields. To get these accesses as C functions, run
`lanes header examples/mail.unit gauges`.

## Commands

| Command | What it prints |
|-|-|
| `lanes paths UNIT` | Each processor's composed permutation at each width, as what it would load if memory held 00 01 02 … 0f |
| `lanes layout UNIT` | Where each field appears to each processor, at each width |
| `lanes recipes UNIT` | How each processor reads and writes each field |
| `lanes transfers UNIT` | How each processor reads and writes all of a record's fields together |
| `lanes header UNIT PROCESSOR` | A C header with those transfers and recipes, for that processor's firmware |
| `lanes identify UNIT CAPTURE` | Every candidate wiring that explains the capture |

`-p NAME` limits the first four to a processor, and `-r NAME` limits `layout`, `recipes`,
`transfers` and `header` to a record. Both can be repeated. Each processor is shown once, in the
order in which they're first named.

The exit code is 0 for success, 1 if no wiring explains a capture, 2 for input that can't be used,
and 3 if output was lost. If its reader goes away, as with `| head`, it ends quietly with 141.

## Describing a unit

A unit lists bridges, processors and records, as above or in examples/dashboard.unit. `#` starts a
comment, numbers are decimal or begin with `0x`, and a name has to be described above the line that
uses it.

A **bridge** has a line `WIDTH...: STEP, STEP...` for the widths that it carries, out of 8, 16, 32
and 64. The steps happen in order, on the way to memory. One that would misalign an access, or swap
parts that it doesn't have, is refused.

| Step | What it does to an access |
|-|-|
| `straight` | Nothing |
| `reverse` | Reverses its bytes |
| `swap-bytes` | Swaps the two bytes of each 16-bit half word |
| `swap-halves` | Swaps the two half words of each 32-bit word |
| `swap-words` | Swaps its two 32-bit words |
| `order 1 2 3 0` | Sends its first byte to position 1, its second to position 2, and so on |
| `xor MASK` | Flips those of the address bits 0 to 3 that are in MASK |
| `swap-address-bits A B` | Exchanges two of the address bits 0 to 3 |

A **processor** is `little` or `big` endian, and lists its bridges after `via`, nearest first. Its
path allows the widths that it and all those bridges have.

A **record**'s fields are `u8`, `u16`, `u24` and so on up to `u64`, at any offset. If it's `little`
or `big`, they lie in memory at their declared addresses in that byte order. If it's `like` a
processor, as in `record status at 0x100 like gauges`, they lie wherever that processor's plain
stores put them, and each has to be one aligned access that its path allows. No two fields may
share a byte. One field's line in each record may end with `last`, which marks the field that a
reader polls.

A record's line may end with `size N`, where N is from 1 to 65536. The record then spans the N bytes
of memory from its address, whatever its layout, and can't run past the last address. Each of its
fields has to lie wholly within that span in memory. The span's other bytes are its **padding**.

## Layouts and recipes

    $ lanes layout examples/dashboard.unit -r trip -p chimes
    trip.number: u8 declared at 0x110, in memory at 0x110
      chimes  32-bit  0x110[15:8]
    trip.fuel: u24 declared at 0x111, in memory at 0x113 0x112 0x111
      chimes  32-bit  0x110[23:16,31:24,7:0]
    trip.time: u32 declared at 0x116, in memory at 0x119 0x118 0x117 0x116
      chimes  32-bit  0x118[7:0,15:8] 0x114[23:16,31:24]

A field's parts are listed most significant first. `0x110[15:8]` is bits 15 to 8 of the value that's
loaded from 0x110, and an address alone is that whole value.

    $ lanes recipes examples/dashboard.unit -r status -p display
    status.distance: u32
      display  read   v = load32(0x100);
      display  write  store32(0x100, v);
    status.speed: u16
      display  read   v = load16(0x106);
      display  write  store16(0x106, v);
    status.gear: u8
      display  read   v = load16(0x104) & 0xff;
      display  write  store16(0x104, (load16(0x104) & 0xff00) | (v & 0xff));  // not atomic: rewrites status.lamps
    status.lamps: u8
      display  read   v = load16(0x104) >> 8;
      display  write  store16(0x104, (load16(0x104) & 0xff) | (v << 8));  // not atomic: rewrites status.gear

Recipes are C, in which `v` is the field's value, `t` is a temporary, and **every value is a
`uint64_t`**, including what `loadN` and `swapN` return. `loadN` and `storeN` are one N-bit access in
the processor's own byte order. `storeN` and `swapN` use the low N bits of their argument, and
`swapN` reverses those bytes. A write ignores any bits of `v` above the field's size.

A read takes the fewest loads. A write touches the fewest bytes outside its field, and then takes
the fewest stores. But a `last` field is written by one store wherever the path allows one that
holds all of it. That's the narrowest such store, even if it has to merge other bytes.

**Recipes take no locks.** A store that loads and merges other bytes is marked `not atomic`, and can
undo another processor's write to the fields that it names. A recipe of several lines can be seen
half done. A load, here or in a transfer, may take in bytes outside its field or record, so don't
use one on registers that change when they're read.

## Exchanging whole records

A transfer moves all of a record's fields together. Here engine posts a message and gauges polls for
it:

    $ lanes transfers examples/mail.unit
    mail
      engine  read   load16(0x2004)  ready, kind
      engine  read   load32(0x2000)  sender
      engine  read   load32(0x2008)  body
      engine  write  store32(0x2000)  sender
      engine  write  store32(0x2008)  body
      engine  write  store16(0x2004)  ready, kind
      gauges  read   load16(0x2006)  ready, kind
      gauges  read   load32(0x2000)  sender
      gauges  read   load32(0x2008)  body
      gauges  write  store32(0x2000)  sender
      gauges  write  store32(0x2008)  body
      gauges  write  store16(0x2006)  ready, kind

Each line lists the fields that its access carries, wholly or partly. A read takes the fewest loads,
and then the narrowest. A write touches the fewest bytes outside the record's fields and padding,
and then takes the fewest stores. A store that covers such bytes loads and merges them, and is
marked `not atomic`.

Accesses go in order of the processor's addresses, except that the `last` field is loaded first and
stored last. So if a whole read overlaps one whole write, and finds that field changed from what it
held just before that write, it gets all of that write's values. A `last` field that a processor's
whole read or write would split between accesses is refused. So in any header, its setter makes one
store and its getter one load.

**`last` relies on accesses reaching memory in the order they're made,** both stores and loads. If
the compiler, a cache, a write buffer or a bridge could reorder them, your `loadN` and `storeN` have
to prevent it, with `volatile` and whatever barriers the processor needs. It's no lock, either: a
read can get one write's `last` field with some of the next write's values. So a writer has to wait
until its message has been taken, as engine does below.

## C headers

Each processor gets its own header:

    $ lanes header examples/mail.unit engine > engine_mail.h
    $ lanes header examples/mail.unit gauges > gauges_mail.h

Its firmware defines `loadN` and `storeN` for the widths that its path allows, and then includes it.
They may be functions or macros, and a load may return `uint64_t` or its own width's unsigned type.
Here both processors can use this bus.h:

    #include <stdint.h>

    // Hides the address from the optimizer, which could take a low one for a null pointer.
    static inline volatile void *bus_pointer(uintptr_t address) {
      volatile uintptr_t hidden = address;
      return (volatile void *)hidden;
    }

    #define AT(type, address) (*(volatile type *)bus_pointer((uintptr_t)(address)))
    #define load8(address) AT(uint8_t, address)
    #define load16(address) AT(uint16_t, address)
    #define load32(address) AT(uint32_t, address)
    #define load64(address) AT(uint64_t, address)
    #define store8(address, value) (AT(uint8_t, address) = (value))
    #define store16(address, value) (AT(uint16_t, address) = (value))
    #define store32(address, value) (AT(uint32_t, address) = (value))
    #define store64(address, value) (AT(uint64_t, address) = (value))

It works at low addresses too, including 0. If you cast an address straight to a pointer, GCC may
warn of an access below 0x1000, and turn one at 0 into a trap.

engine.c posts a message:

    #include "bus.h"
    #include "engine_mail.h"

    void post(uint32_t body) {
      struct mail message = { .sender = 1, .ready = 1, .kind = 7, .body = body };
      while (mail_get_ready()) {}  // The one before hasn't been taken yet.
      mail_write(&message);
    }

gauges.c takes it:

    #include "bus.h"
    #include "gauges_mail.h"

    uint32_t take(void) {
      struct mail message;
      do mail_read(&message); while (!message.ready);
      mail_set_ready(0);
      return message.body;
    }

A header has these for each record and field:

| Name | What it has |
|-|-|
| `struct mail` | A member for each field, of the smallest `uintN_t` that holds it |
| `mail_read(struct mail *)`, `mail_write(const struct mail *)` | The accesses that `transfers` shows, and a load before each merge |
| `mail_get_ready()`, `mail_set_ready(value)` | The accesses that `recipes` shows for the field |

As in a recipe, a write ignores bits above a field's size, and a comment marks each store that isn't
atomic. A header is C99 or later. It can be included twice, beside others for the same processor,
and in several files of one program. Its other names begin with `lanes_` or `LANES_`.

A `-` in a name becomes `_`. `header` refuses the line of a name that still wouldn't compile, like
`default` or `4wd`, and the later line of two whose names would collide. It only checks the records
that it prints, so headers made with `-r` can collide, as those of `door-lock` and `door_lock`
would. The compiler reports that, if a file includes both.

## Padding

If a record has a `size`, a whole write stores zero in all of its padding, and so needn't merge it.
In examples/dashboard.unit, chimes writes `trip` with two stores that aren't atomic. If its line is
`record trip at 0x110 little size 12`, there are none:

    chimes  write  store32(0x110)  number, fuel
    chimes  write  store32(0x114)  time, (padding)
    chimes  write  store32(0x118)  time, (padding)

A store that carries only padding lists `(padding)` alone. Layouts, recipes, getters, setters,
structs and whole reads are the same with or without a size, and a `not atomic` comment calls
padding `unnamed bytes`.

A header zeroes a long run of padding in a loop, so its code doesn't grow with the run. It still
makes each store that `transfers` lists, in the same order. So `storeN` has to accept an address
that isn't a constant.

`transfers` and `header` refuse to show a record that has another record's field in its padding,
since a whole write would zero that field and doesn't go around it. The other commands accept it,
and so do those two if `-r` leaves that record out.

**A `like` record's span is in memory too,** so its padding may lie outside the N bytes that its own
processor sees at that address. With `record a at 0x100 like gauges size 6` and `u32 x at 0`, gauges
zeroes the padding by `store16(0x106)`. That clears whatever it keeps just past its six bytes, and
leaves its own 0x104 as it was. A span that begins and ends at multiples of 16 is the same bytes to
every processor.

## Identifying a wiring

Where you aren't sure of a bridge, list the candidates, as in `via plain|munge|mirror plain|flipped`.
Then make a *capture*: put a pattern in memory, and write down what one processor loads.

    processor radio
    memory 0x200 a0 a1 a2 a3 a4 a5 a6 a7 a8 a9 aa ab ac ad ae af
    load32 0x200 = 0xa3a2a1a0
    load8  0x204 = 0xa7

Every address and every load's value has to begin with `0x`, even if it's 0, or its line is refused.
The bytes of a `memory` line are two hexadecimal digits each, with no `0x`. Each load needs the
whole aligned 16 bytes around it in the `memory` lines above it.

    $ lanes identify examples/prototype.unit examples/radio.capture
    radio via plain flipped
    radio via munge mirror
    lanes: these wirings all move bytes alike, so no capture can tell them apart

The last line is on standard error. If the wirings do differ, it says how to tell some of them
apart. It suggests a load of a width that they all allow, if any would rule some out. Otherwise it
can only name a width or a load that your board may not have.

## Speed

The recipes of 20,000 fields for 8 processors take under 2 seconds, and their transfers or a header
take under 1.

`identify` is meant for up to about a billion wirings. More can take very long, with no sign of
progress. Known bridges add almost nothing to its time. If the bridges only reverse, swap and xor,
it skips repeated dead ends, at up to about 5 MB for each stage, and can rule out dozens of
uncertain stages in seconds. It still has to print every match. With `order` or `swap-address-bits`
it may have to try every wiring. On one x86-64 machine, it tried from 260 million a second (3 stages
of 1,000 candidates) down to 14 million (30 stages of 2), or from 35 down to 9 without AVX-512. The
bridges and the capture matter too.

## What's proved, and what's only tested

The proofs begin once the files have been read and stop before the text is printed, apart from the
last one listed. They use the model of loads and stores in src/machine.stet, and suppose that reads
and writes run one at a time, except where one is said to overlap another.

**These are proved:**
- **Values read back.** What one processor writes, whole or by field, any other reads back either
  way, cut to the field's size. Every access is aligned, and has a width that its path allows.
- **Writes stay in bounds.** A field's write changes no other byte, and a store of it that doesn't
  merge never even touches one. A whole write zeroes its padding, and changes nothing else but its
  own fields. Padding is refused exactly when another record has a field there.
- **`last` brings the rest.** If a whole read overlaps one whole write, and finds `last` changed
  from just before that write, it gets all of that write's values. A change since the reader's
  previous read isn't enough. Accesses have to be indivisible and in order, with no other writer.
- **`last` isn't torn.** It's refused exactly when a whole read or write would split it. Otherwise
  its own recipes are one store and one load.
- **Paths follow the hardware.** A step moves bytes as the table says, and keeps an access together.
  Except for `order`, it's refused exactly when it would misalign an access or has no two parts to
  swap. A path follows its bridges in order, and allows just the widths that they and the processor
  share. That no byte is lost or doubled is checked at run time for a step, and proved for a path.
- **Fields lie where their layout puts them.** The checks for an overlap, for a byte outside the
  span and for a `like` field that isn't one allowed access each refuse exactly those fields.
- **`identify` finds every match,** once, in order, and no other. It calls them alike only if they
  are, and a width or load that it names tells some apart. If a load that they all allow would rule
  some out, it names such a load.
- **A capture's numbers are read as hexadecimal,** or refused. If any file is refused, nothing goes
  to standard output.

**These are only tested:**
- **The rest of the input** is only tested, including which word is read as what, which `order`
  steps are refused, putting a line's steps together, line numbers, options and exit codes.
- **The code between the proved parts** gives each record its own fields, names, layout, path and
  span, calls the checks, pairs each captured load with its memory, and joins `identify`'s steps.
- **The printed text** includes all of the C and the `not atomic` marks. The recipes and headers of
  random units are run on a separate model of the hardware. The sample bus.h is compiled for
  addresses from 0 up, but isn't run at them.
- **The fewest and narrowest accesses** are compared with an exhaustive search. Their order, apart
  from `last`, is only tested too, and so is which advice `identify` gives if several would do.
- **Speed, a header's code size and that the search ends** are only tested, and so is that no
  run-time check fails. Composing a known path and planning a recipe are proved to finish without
  a panic.

To check all of this, run `stet prove --thorough` and `stet test --thorough --scripts`. The scripts
in test/ need python3, and those that compile C are skipped if there's no `cc`.
