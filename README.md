# lanes

Works out how a shared record appears to each processor, when the bridges between them and memory
move bytes differently for each access width. It prints short recipes for reading and writing each
field, and C headers through which firmware exchanges whole records. It can also identify a path's
wiring from a captured test pattern.

Build it with `stet build -o tmp/lanes`, and put tmp/ on your PATH.

| Command | What it prints |
|-|-|
| `lanes paths UNIT` | Each processor's composed permutation at each width, as what it would load if memory held 00 01 02 … 0f |
| `lanes layout UNIT` | Where each field appears to each processor, at each width |
| `lanes recipes UNIT` | How each processor reads and writes each field |
| `lanes transfers UNIT` | How each processor reads and writes all of a record's fields together |
| `lanes header UNIT PROCESSOR` | A C header with those transfers and recipes, for that processor's firmware |
| `lanes identify UNIT CAPTURE` | Every candidate wiring that explains the capture |

`-p NAME` limits the first four to a processor, and `-r NAME` limits `layout`, `recipes`,
`transfers` and `header` to a record. Both can be repeated. Each processor is shown once, in the
order in which they're first named.

The exit code is 0 for success, 1 if no wiring explains a capture, 2 for input that can't be used,
and 3 if output was lost. If its reader goes away, as with `| head`, it ends quietly with 141.

## Describing a unit

    bridge munge
      8:  xor 3
      16: xor 2
      32: straight

    processor engine little widths 8 16 32
    processor gauges big    widths 8 16 32 via munge

    record status at 0x100 like gauges
      u32 distance at 0
      u16 speed    at 4

examples/dashboard.unit is a longer one. `#` starts a comment, numbers are decimal or begin with
`0x`, and a name has to be described above the line that uses it.

A **bridge** has a line `WIDTH...: STEP, STEP...` for the widths that it carries, out of 8, 16, 32
and 64. The steps happen in order, on the way to memory.

| Step | What it does to an access |
|-|-|
| `straight` | Nothing |
| `reverse` | Reverses its bytes |
| `swap-bytes` | Swaps the two bytes of each 16-bit half word |
| `swap-halves` | Swaps the two half words of each 32-bit word |
| `swap-words` | Swaps its two 32-bit words |
| `order 1 2 3 0` | Sends its first byte to position 1, its second to position 2, and so on |
| `xor MASK` | Flips those of the address bits 0 to 3 that are in MASK |
| `swap-address-bits A B` | Exchanges two of the address bits 0 to 3 |

A **processor** is `little` or `big` endian, and lists its bridges after `via`, nearest first. Its
path allows the widths that it and all those bridges have.

A **record**'s fields are `u8`, `u16`, `u24` and so on up to `u64`, at any offset. If it's `little`
or `big`, they lie in memory at their declared addresses in that order. If it's `like` a processor,
they lie wherever that processor's plain stores put them. One field's line in each record may end
with `last`, which marks the field that a reader polls.

A record's line may end with `size N`, where N is from 1 to 65536. The record then spans the N bytes
of memory from its address, whatever its layout, and can't run past the last address. Each of its
fields has to lie wholly within that span in memory. The span's other bytes are its **padding**.

## Layouts and recipes

    $ lanes layout examples/dashboard.unit -r trip -p chimes
    trip.number: u8 declared at 0x110, in memory at 0x110
      chimes  32-bit  0x110[15:8]
    trip.fuel: u24 declared at 0x111, in memory at 0x113 0x112 0x111
      chimes  32-bit  0x110[23:16,31:24,7:0]
    trip.time: u32 declared at 0x116, in memory at 0x119 0x118 0x117 0x116
      chimes  32-bit  0x118[7:0,15:8] 0x114[23:16,31:24]

A field's parts are listed most significant first. `0x110[15:8]` is bits 15 to 8 of the value that's
loaded from 0x110, and an address alone is that whole value.

    $ lanes recipes examples/dashboard.unit -r status -p display
    status.distance: u32
      display  read   v = load32(0x100);
      display  write  store32(0x100, v);
    status.speed: u16
      display  read   v = load16(0x106);
      display  write  store16(0x106, v);
    status.gear: u8
      display  read   v = load16(0x104) & 0xff;
      display  write  store16(0x104, (load16(0x104) & 0xff00) | (v & 0xff));  // not atomic: rewrites status.lamps
    status.lamps: u8
      display  read   v = load16(0x104) >> 8;
      display  write  store16(0x104, (load16(0x104) & 0xff) | (v << 8));  // not atomic: rewrites status.gear

Recipes are C, in which `v` is the field's value, `t` is a temporary, and **every value is a
`uint64_t`**, including what `loadN` and `swapN` return. `loadN` and `storeN` are one N-bit access in
the processor's own byte order. `storeN` and `swapN` use the low N bits of their argument, and
`swapN` reverses those bytes.

A read takes the fewest loads. A write touches the fewest bytes outside its field, and then takes
the fewest stores. But a `last` field is written by one store wherever the path allows one that
holds all of it. That's the narrowest such store, even if it has to merge other bytes.

Recipes take no locks: a store marked `not atomic` can undo another processor's write to the fields
that it names, and a recipe of several lines can be seen half done.

## Exchanging whole records

In examples/mail.unit, engine posts a message and gauges polls for it:

    record mail at 0x2000 little
      u32 sender at 0
      u8  ready  at 4 last
      u8  kind   at 5
      u32 body   at 8

    $ lanes transfers examples/mail.unit
    mail
      engine  read   load16(0x2004)  ready, kind
      engine  read   load32(0x2000)  sender
      engine  read   load32(0x2008)  body
      engine  write  store32(0x2000)  sender
      engine  write  store32(0x2008)  body
      engine  write  store16(0x2004)  ready, kind
      gauges  read   load16(0x2006)  ready, kind
      gauges  read   load32(0x2000)  sender
      gauges  read   load32(0x2008)  body
      gauges  write  store32(0x2000)  sender
      gauges  write  store32(0x2008)  body
      gauges  write  store16(0x2006)  ready, kind

Each line lists the fields that its access carries, wholly or partly. A read takes the fewest loads,
and then the narrowest. A write touches the fewest bytes outside the record's fields and padding,
and then takes the fewest stores. A store that covers such bytes loads and merges them, and is
marked `not atomic`.

Accesses go in order of the processor's addresses, except that the `last` field is loaded first and
stored last. So if a whole read overlaps one whole write, and finds that field changed from what it
held just before that write, it gets all of that write's values. A `last` field that a processor's
whole read or write would split between accesses is refused. So in any header, its setter makes one
store and its getter one load.

**`last` relies on accesses reaching memory in the order they're made,** both stores and loads. If
the compiler, a cache, a write buffer or a bridge could reorder them, your `loadN` and `storeN` have
to prevent it, with `volatile` and whatever barriers the processor needs. It's no lock, either: a
read can get one write's `last` field with some of the next write's values. So a writer has to wait
until its message has been taken, as engine does below.

Each processor gets its own header:

    $ lanes header examples/mail.unit engine > engine_mail.h
    $ lanes header examples/mail.unit gauges > gauges_mail.h

Its firmware defines `loadN` and `storeN` for the widths that its path allows, and then includes it.
They may be functions or macros, and a load may return `uint64_t` or its own width's unsigned type.
Here both processors can use this bus.h:

    #include <stdint.h>

    // Hides the address from the optimizer, which could take a low one for a null pointer.
    static inline volatile void *bus_pointer(uintptr_t address) {
      volatile uintptr_t hidden = address;
      return (volatile void *)hidden;
    }

    #define AT(type, address) (*(volatile type *)bus_pointer((uintptr_t)(address)))
    #define load8(address) AT(uint8_t, address)
    #define load16(address) AT(uint16_t, address)
    #define load32(address) AT(uint32_t, address)
    #define load64(address) AT(uint64_t, address)
    #define store8(address, value) (AT(uint8_t, address) = (value))
    #define store16(address, value) (AT(uint16_t, address) = (value))
    #define store32(address, value) (AT(uint32_t, address) = (value))
    #define store64(address, value) (AT(uint64_t, address) = (value))

It works at low addresses too, including 0. If you cast an address straight to a pointer, GCC may
warn of an access below 0x1000, and turn one at 0 into a trap.

In engine.c:

    #include "bus.h"
    #include "engine_mail.h"

    void post(uint32_t body) {
      struct mail message = { .sender = 1, .ready = 1, .kind = 7, .body = body };
      while (mail_get_ready()) {}  // The one before hasn't been taken yet.
      mail_write(&message);
    }

In gauges.c:

    #include "bus.h"
    #include "gauges_mail.h"

    uint32_t take(void) {
      struct mail message;
      do mail_read(&message); while (!message.ready);
      mail_set_ready(0);
      return message.body;
    }

| For each record and field, the header has | |
|-|-|
| `struct mail` | A member for each field, of the smallest `uintN_t` that holds it |
| `mail_read(struct mail *)`, `mail_write(const struct mail *)` | The accesses that `transfers` shows, and a load before each merge |
| `mail_get_ready()`, `mail_set_ready(value)` | The accesses that `recipes` shows for the field |

A write ignores bits above a field's size, and a comment marks each store that isn't atomic. A
header is C99 or later. It can be included twice, beside others for the same processor, and in
several files of one program. Its other names begin with `lanes_` or `LANES_`.

A `-` in a name becomes `_`. `header` refuses the line of a name that still wouldn't compile, like
`default` or `4wd`, and the later line of two whose names would collide. It only checks the records
that it prints, so headers made with `-r` can collide, as those of `door-lock` and `door_lock`
would. The compiler reports that, if a file includes both.

### Padding

If a record has a `size`, a whole write stores zero in all of its padding, and so needn't merge it.
In examples/dashboard.unit, chimes writes `trip` with two stores that aren't atomic. If its line is
`record trip at 0x110 little size 12`, there are none:

    chimes  write  store32(0x110)  number, fuel
    chimes  write  store32(0x114)  time, (padding)
    chimes  write  store32(0x118)  time, (padding)

A store that carries only padding lists `(padding)` alone. Layouts, recipes, getters, setters,
structs and whole reads are the same with or without a size, and a `not atomic` comment calls
padding `unnamed bytes`.

A header zeroes a long run of padding in a loop, so its code doesn't grow with the run. It still
makes each store that `transfers` lists, in the same order. So `storeN` has to accept an address
that isn't a constant.

`transfers` and `header` refuse to show a record that has another record's field in its padding,
since a whole write would zero that field and doesn't go around it. The other commands accept it,
and so do those two if `-r` leaves that record out.

**A `like` record's span is in memory too,** so its padding may lie outside the N bytes that its own
processor sees at that address. With `record a at 0x100 like gauges size 6` and `u32 x at 0`, gauges
zeroes the padding by `store16(0x106)`. That clears whatever it keeps just past its six bytes, and
leaves its own 0x104 as it was. A span that begins and ends at multiples of 16 is the same bytes to
every processor.

## Identifying a wiring

Where you aren't sure of a bridge, list the candidates, as in `via plain|munge|mirror plain|flipped`.
Then put a pattern in memory, and write down what the processor loads:

    processor radio
    memory 0x200 a0 a1 a2 a3 a4 a5 a6 a7 a8 a9 aa ab ac ad ae af
    load32 0x200 = 0xa3a2a1a0
    load8  0x204 = 0xa7

Every address and every load's value has to begin with `0x`, even if it's 0, or its line is refused.
The bytes of a `memory` line are two hexadecimal digits each, with no `0x`. Each load needs the
whole aligned 16 bytes around it in the `memory` lines above it.

    $ lanes identify examples/prototype.unit examples/radio.capture
    radio via plain flipped
    radio via munge mirror
    lanes: these wirings all move bytes alike, so no capture can tell them apart

The last line is on standard error. If the wirings do differ, it says how to tell some of them
apart. It suggests a load of a width that they all allow, if any would rule some out. Otherwise it
can only name a width or a load that your board may not have.

## What's proved, and what's tested

Apart from those under "Input and output", the proofs begin once the files have been read, and stop
before the text is printed.

**Values read back** (src/machine.stet, which also defines what a load and a store do).
- Proved: for any value and any contents of memory, what one processor's recipe writes is what any
  other's reads, cut to the field's size. That includes the swaps, shifts and masks.
- Proved: a write leaves every byte outside its field as it was, so other fields read the same.
  Both of these are about recipes that run one at a time. A store that doesn't load and merge never
  even touches a byte outside its field.
- Only tested: that the printed C says what was proved, and which stores are marked `not atomic`
  with which names. On random units, the recipes are run as printed on a separate model of the
  hardware, both by Python and by a C compiler, if there is one.

**Whole records** (src/whole_records.stet).
- Proved: what one processor writes, whole or by field, any other reads back, either way. A whole
  write by any processor leaves its record's padding all zero, and every byte outside its fields
  and padding as it was. These are about reads and writes that run one at a time.
- Proved: a record's padding is refused exactly when another record has a field there. Otherwise a
  whole write changes no other record's field.
- Proved: if a whole read overlaps one whole write, and finds the `last` field changed from what it
  held just before that write, it gets all of that write's values. That supposes that each access
  is indivisible, that they reach memory in order, and that nothing else writes meanwhile. It isn't
  enough that the field has changed since the reader's previous read.
- Proved: a `last` field is refused exactly when a whole read or write would split it between
  accesses. If it isn't refused, its own recipes are one store and one load. That the store is the
  narrowest is only tested.
- Proved: transfers use only aligned accesses that the path allows.
- Only tested: that each record gets its own fields, `last` and span from the description, and that
  its padding and `last` are checked whenever `transfers` or `header` shows it. So are the order of
  the other accesses, and what `transfers` prints, including which stores are marked `not atomic`.
- Only tested: everything about the header's text. If there's a C compiler, the headers of random
  units are compiled as C99 to C2x with warnings as errors, and run on the model of the hardware,
  with each access compared to `transfers` and `recipes`. So are whole writes of up to 65,536 bytes,
  which have to compile to under 1 KB for one field. C's keywords, the compiler's macros and the
  header's own words are each tried as a name. The sample bus.h is compiled with headers for
  addresses from 0 up, and has to give no warning and no trap. It isn't run at those addresses.

**Paths and widths.**
- Checked each time that a step's permutation is made: it loses or doubles no byte. It's proved that
  composing them keeps that true.
- Proved: a step that's accepted moves bytes as the table above says, and keeps an access together.
  A step other than `order` is refused exactly when it would misalign an access, or the access is
  too narrow to have the two parts that it swaps.
- Proved: a path takes each byte where its processor and then each of its bridges would, in order.
  It allows just the widths that they all have, and a recipe uses only aligned accesses of those.
- Only tested: which `order` steps are refused, putting the steps of one line together, and what
  `paths` and `layout` print.

**Fields.**
- Proved: each kind of layout puts a field where it should, with its bytes at different addresses.
  A field is refused as an overlap exactly when it would share a byte with an earlier one.
- Proved: a `like` record has a place for a field exactly when the field is one aligned access that
  the path allows.
- Proved: a field is refused as outside its span exactly when one of its bytes is outside it.
- Only tested: that every described field is placed, by its own record's layout and under its own
  name, that it's checked against its own record's span, and that a `like` record gets its own
  processor's path.

**Identifying.**
- Proved: the search finds every choice of candidates under which each load would return its
  captured value. It finds each once, in order, and finds no other. It first merges the known
  bridges into the stages before them, and that changes neither the matches nor their order.
- Proved: the matches are only called alike if they all are, and the width or load that's named does
  tell some apart. If a load that they all allow would rule some out, such a load is suggested.
- Only tested: that the search ends, that each load is paired with the memory above it, that each
  match is printed by its bridges' names and counted in the advice, and which advice is chosen when
  several would do. So is the code that joins these proved steps together, and that known bridges
  add little time.

**The fewest accesses** is only tested, against the best of all the aligned accesses that a path
allows. That's done for every size of field at every offset with every set of widths, for scattered
fields behind random bridges, and for the printed recipes of random units. For whole records, it's
done for every set of bytes in 8 and every span of up to 9 with every set of widths, behind random
bridges, and for the printed transfers of random units, with and without sizes.

**Input and output.**
- Proved: a capture's numbers are read as hexadecimal. An address or a value counts as a number
  exactly when it's `0x` and up to 64 bits in hexadecimal, and a byte exactly when it's two
  hexadecimal digits.
- Proved: nothing goes to standard output when a file is refused.
- Only tested: the rest of reading the files, including which word is read as what, what else is
  refused and its line number. So are which processors `-p` shows, and the exit codes.

Composing a known path and planning a recipe are proved to finish without a panic. Elsewhere,
indexes and arithmetic that the compiler can't prove safe are checked at run time, and it's only
tested that none of those checks fails.

The tests need python3.

The recipes of 20,000 fields for 8 processors take under 2 seconds, and their transfers or a header
under 1.

Known bridges add almost nothing to `identify`'s time, wherever they are on the path. With bridges
that only reverse, swap and xor, it skips the choices that repeat a dead end, so it can rule out
dozens of uncertain stages in seconds. Remembering those takes up to about 5 MB for each stage, and
it still has to print every match. With `order` or `swap-address-bits` it may have to try every
combination. It's meant for up to about a billion of those. More can take very long, with no sign of
progress.

It tries from about 10 to 260 million wirings a second, and is slower with many stages of few
candidates. These rates are for a billion wirings of bridges with a random `order`, on one x86-64
machine. The bridges and the capture matter too, and other runs of the last shape reached 50.

| Stages | Candidates at each | Million wirings a second | Without AVX-512 |
|-|-|-|-|
| 3 | 1,000 | 260 | 35 |
| 9 | 10 | 125 | 29 |
| 15 | 4 | 50 | 18 |
| 30 | 2 | 14 | 9 |
