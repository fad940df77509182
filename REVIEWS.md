# Reviews

## 2027-01-09, at 389947a (after `size` and padding)

**No bug found.**

### What was tried
- 3,000 random units, against a model of the hardware that was written afresh from README.md. They
  had every kind of step and layout, sizes, `last`, records that interleave, names such as `size` and
  `last`, and addresses around 0, 2^31, 2^32, 2^63 and 2^64. Layouts, recipes and transfers all
  agreed with it, including the fewest accesses, their order, `(padding)` and `not atomic`.
- About 1,500 of their headers, included twice, compiled by GCC with `-Wall -Wextra -pedantic
  -Wconversion -Wshadow -Werror`, and run over stale padding. Headers made with `-r` whose names
  collide do fail to compile together.
- About 2,600 random captures, many with repeated bytes and later `memory` lines, against trying
  every wiring.
- Odd sizes, a span that ends at the last address, a byte order mark, Unicode spaces and line
  separators, a file that's empty, doubled or cut short, a link, a pipe, and a full or closed output.
- 100,000 records, 100,000 fields in one record, and a span of 65,536 one-byte fields, each for 8
  processors: under 2 s for each command. 64 spans of 65,536 bytes take 5 s in `transfers`.

### For the owner to decide
None of these breaks the spec, but each could hurt a user. Each was seen by running it.

1. **A new value in `last` doesn't show that a polling reader has a whole message.** Take
   `u32 body at 0` and `u32 seq at 4 last`, with 32-bit accesses. The reader has seen seq 1. The
   writer finishes {seq 2, body 2}, and begins {seq 3, body 3}. A whole read between those two stores
   gets seq 2 with body 3. It overlapped only one write, and to the firmware the field has changed.
   Rule 9 of NOTES.md holds only if "change" means from the value just before the overlapped write.
   So the writer has to wait for the reader, as in README.md's mail example. Is that enough, or should
   a counter be safe to use without waiting?
2. **A setter can split a `last` field, with no refusal or comment.** For `processor p little widths
   8 32` and `record a at 0x100 little size 4` with `u16 seq at 1 last`, the padding lets `a_write`
   use one store, so the header is accepted. But `a_set_seq` makes two, and a read between them saw
   0x100 while the field went from 0x1ff to 0x200. README.md says that `last` only matters to whole
   records, yet its example clears the flag with a setter. Should `header` refuse or mark this?
3. **A `not atomic` store can undo another record's `last` flag, and so lose a message.** With only
   32-bit accesses, `door at 0x120 little size 3` and `horn at 0x123 little` with `u8 on at 0 last`,
   a 1 that's put in `horn.on` during `door_write` goes back to 0. The store is marked, as for any
   field. Should rewriting a `last` field be refused?
4. **A field in another record's padding** (the open question in NOTES.md). With `a at 0 little size
   8` holding `u8 x at 0`, and `b at 4 little` holding `u8 y at 0`, `transfers` refuses the unit, but
   `recipes` and `transfers -r b` accept it without a word. Nothing that's printed zeroes `b.y`, but
   whoever works only on `b` doesn't learn of the clash.
5. **Padding is zeroed by a statement for each store, with no loop.** With `size 65536`, the write
   function is 115 KB of x86-64 code at `-Os` for a 32-bit path, and 524 KB for an 8-bit one. That
   may not fit in a small processor's flash.
6. **`identify` can be five times slower than README.md's 100 million wirings a second.** With
   `order` steps and no match, a billion wirings took 7 s as 9 stages of 10 candidates, but about 50 s
   as 30 stages of 2.
