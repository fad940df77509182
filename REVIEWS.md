# Reviews

## 2027-01-09, at 389947a (after `size` and padding)

**No bug found.**

### What was tried
- 3,000 random units, against a model of the hardware that was written afresh from README.md. They
  had every kind of step and layout, sizes, `last`, records that interleave, names such as `size` and
  `last`, and addresses around 0, 2^31, 2^32, 2^63 and 2^64. Layouts, recipes and transfers all
  agreed with it, including the fewest accesses, their order, `(padding)` and `not atomic`.
- About 1,500 of their headers, included twice, compiled by GCC with `-Wall -Wextra -pedantic
  -Wconversion -Wshadow -Werror`, and run over stale padding. Headers made with `-r` whose names
  collide do fail to compile together.
- About 2,600 random captures, many with repeated bytes and later `memory` lines, against trying
  every wiring.
- Odd sizes, a span that ends at the last address, a byte order mark, Unicode spaces and line
  separators, a file that's empty, doubled or cut short, a link, a pipe, and a full or closed output.
- 100,000 records, 100,000 fields in one record, and a span of 65,536 one-byte fields, each for 8
  processors: under 2 s for each command. 64 spans of 65,536 bytes take 5 s in `transfers`.

### For the owner to decide
None of these breaks the spec, but each could hurt a user. Each was seen by running it.

1. **A new value in `last` doesn't show that a polling reader has a whole message.** Take
   `u32 body at 0` and `u32 seq at 4 last`, with 32-bit accesses. The reader has seen seq 1. The
   writer finishes {seq 2, body 2}, and begins {seq 3, body 3}. A whole read between those two stores
   gets seq 2 with body 3. It overlapped only one write, and to the firmware the field has changed.
   Rule 9 of NOTES.md holds only if "change" means from the value just before the overlapped write.
   So the writer has to wait for the reader, as in README.md's mail example. Is that enough, or should
   a counter be safe to use without waiting?
2. **A setter can split a `last` field, with no refusal or comment.** For `processor p little widths
   8 32` and `record a at 0x100 little size 4` with `u16 seq at 1 last`, the padding lets `a_write`
   use one store, so the header is accepted. But `a_set_seq` makes two, and a read between them saw
   0x100 while the field went from 0x1ff to 0x200. README.md says that `last` only matters to whole
   records, yet its example clears the flag with a setter. Should `header` refuse or mark this?
3. **A `not atomic` store can undo another record's `last` flag, and so lose a message.** With only
   32-bit accesses, `door at 0x120 little size 3` and `horn at 0x123 little` with `u8 on at 0 last`,
   a 1 that's put in `horn.on` during `door_write` goes back to 0. The store is marked, as for any
   field. Should rewriting a `last` field be refused?
4. **A field in another record's padding** (the open question in NOTES.md). With `a at 0 little size
   8` holding `u8 x at 0`, and `b at 4 little` holding `u8 y at 0`, `transfers` refuses the unit, but
   `recipes` and `transfers -r b` accept it without a word. Nothing that's printed zeroes `b.y`, but
   whoever works only on `b` doesn't learn of the clash.
5. **Padding is zeroed by a statement for each store, with no loop.** With `size 65536`, the write
   function is 115 KB of x86-64 code at `-Os` for a 32-bit path, and 524 KB for an 8-bit one. That
   may not fit in a small processor's flash.
6. **`identify` can be five times slower than README.md's 100 million wirings a second.** With
   `order` steps and no match, a billion wirings took 7 s as 9 stages of 10 candidates, but about 50 s
   as 30 stages of 2.

## 2027-01-09, at af7aa0b (a second look, where the first didn't)

**No bug found.**

### What was tried
- The build from before `size` (e3c48b1) against today's, on 1,000 random units with no size and
  3,000 damaged copies. Output, messages and exit codes were all the same.
- 500 units with and without their sizes: where both were accepted, only whole writes changed in
  the header, and `paths`, `layout` and `recipes` never did. Headers made with `-r` are the very
  pieces of the whole one.
- Following `identify`'s advice, a load at a time, on 975 random paths. The true wiring was always
  listed, and each load that was added ruled some out.
- 100 headers at `-O2`, at `-Os` with `-ffreestanding -fanalyzer`, and as C++, both with README.md's
  bus.h and with careless macros. Only bus.h drew warnings (point 2).
- The command line: names such as `help`, `-`, `--` and `-h`, odd file names, a folder, and swapped
  files. Also numbers such as `+4`, `1_0`, `0X4` and `010`.
- A reader or a writer that stalls for two minutes, a non-blocking pipe, a full or closed standard
  error, and Ctrl-C during a search.
- 200,000 fields or captured lines at strides up to 2^44, 50,000 processors, 10,000 `-r` options, a
  path of 500,000 bridges, 100,000 candidates, and 10 million matches: under 4 s each. Ruling out 48
  stages of 16 candidates that only swap and xor took 5 s.

### For the owner to decide
Each was seen by running it. The six points above are still open.

1. **Known bridges after the uncertain ones slow `identify` down a lot, though they add no
   wirings.** Take 10 bridges, each with a random `order` at 32 and 64 bits, as the candidates for
   each of 9 stages, and a capture of every load in one line. Those billion wirings take 7 s, and
   still do with four `straight` bridges in front. With one such bridge at the end they take 39 s,
   and with four, 125 s, for the same 1,015 matches. That's 8 million a second, where README.md says
   about 100 million. It isn't counted as a bug only because a real path is unlikely to have 13
   bridges. If one might, it should be mended.
2. **README.md's bus.h isn't safe to copy for low addresses.** With the header of
   examples/dashboard.unit, whose records are at 0x100, GCC 12 at `-O2 -Wall` warns
   `-Warray-bounds` on a call of `status_get_speed`, so `-Werror` fails. For `record a at 0 little`
   with `u32 x at 0` and `u32 y at 4`, it compiles `a_read` and `a_write` to one access and then a
   trap, since address 0 is a null pointer. The fault is in the macros and not in the header, and
   README.md only offers them for mail at 0x2000. Should it warn of this?
3. **A `like` record's padding can lie outside the struct that its own processor sees.** With
   examples/mail.unit's gauges, `record a at 0x100 like gauges size 6` and `u32 x at 0`, gauges
   zeroes the padding by `store16(0x106)`. So it clears whatever it keeps at 0x106, just past its six
   bytes, and leaves its own 0x104 stale. That's the span in memory, as the ticket asks, but nothing
   warns of it unless 0x106 is a described field.
4. **`identify`'s advice can be a dead end.** Take `narrow` (`32: straight`), `wide` (`8 32:
   straight`) and `odd` (`32: xor 4`) as candidates, and a `load32` that fits all three. It only says
   "only some of these allow 8-bit accesses". If the board lacks them, a capture has no way to say
   so, and the `load32` that would tell `narrow` from `odd` isn't suggested until `wide` is deleted
   by hand. The advice named a width that the true path lacks for 158 of the 975 paths above.
