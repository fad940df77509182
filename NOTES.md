# Notes

## Open questions about the spec
None.

## Rules that must always hold
1. What one processor writes, whole or by field, every other reads back identically, either way.
2. Writing a field or a whole record never changes any other byte of memory, if writes run one at a
   time. A record's padding is part of it, but another record's field never is.
3. A recipe or a transfer uses only aligned accesses, of widths that its path allows.
4. No path loses or doubles a byte, and a field is shown where the hardware really delivers it.
5. Every candidate wiring that explains a test pattern is listed, once, and no other is.
6. A line that can't work is refused with its number, before anything is printed.
7. Every number in a capture is read as hexadecimal, or its line is refused, apart from the width in
   `loadN`.
8. Naming a processor again changes nothing in the output.
9. If a whole read overlaps one whole write, and finds the `last` field changed from what it held
   just before that write, it gets all of that write's values. So a writer still has to wait for its
   reader.
10. A header's functions make just the accesses that `transfers` and `recipes` show, in that order,
    plus one load for each merge.
11. Every header that's printed compiles without warnings, as C99 and as each later C.
12. After a whole write by any processor, the record's padding is all zero.
13. In any header, a `last` field is set by one store and got by one load.
14. If a load that every listed wiring allows would rule some out, `identify` suggests one that
    does.

## Other rules that a user would notice
- The low address bits are bits 0 to 3, so a byte never leaves its aligned 16-byte line. A bridge
  may flip or exchange those bits, but not tie one to 0 or 1.
- A bridge never splits or widens an access.
- A field that a path can't store by itself is written by load, merge and store. That's marked
  `not atomic`, and isn't refused, even if it rewrites another record's `last` field.
- A capture is the known contents of memory, and one processor's loads from it.
- About a billion combinations of candidates is enough for `identify`. It doesn't refuse more.
- A line ends with LF, CR LF or CR, and a file may mix them. Files are UTF-8, but a comment may hold
  any bytes.
- Every processor addresses the same memory from 0, and addresses have 64 bits.
- Two fields may not share a byte of memory, even if they're in different records. `layout`,
  `recipes`, `transfers` and `header` check that of every record, whichever `-r` names.
- Records are always shown in the description's order, and one with no fields prints nothing.
  It isn't in a header either, so its name isn't checked.
- A field of a `like` record has to be one aligned access that the processor's path allows.
- Another record's field in a record's padding is refused at the later of the two lines.
- Two records' spans may share padding, and the span of a record with no fields may cover anything.
- Whether a write would split a `last` field is judged with the padding, which can fill out a store.
- A step that would misalign an access is refused, and so is `swap-bytes`, `swap-halves` or
  `swap-words` in an access with no two such parts. Exchanging two address bits that are both below
  the width, such as 0 and 1 at 32 bits, changes nothing.
- Every command but `identify` refuses a processor that still has candidates or whose path allows no
  width, unless it isn't shown. Those that show records also refuse a record that's like it.
- A write ignores any bits of `v` above the field's size.
- A load in a recipe or a transfer may take in bytes outside the field or the record, so they're for
  memory, and not for registers that change when they're read.
- Among a field's reads with the fewest loads, one with few swaps, shifts and masks is chosen. That
  count isn't always the lowest possible.
- A whole read's loads are the narrowest if they take in the fewest bytes in all.
- A bridge can send accesses of two widths from one address to different bytes. If a transfer has
  both, the narrower comes first.
- Besides C's keywords up to C23, `header` refuses the limits that <stdint.h> defines, such as
  `SIZE_MAX`, and `NULL`, `asm`, `i386`, `linux` and `unix`, which usual builds take. It also
  refuses what C keeps for the compiler: a name that begins with `__`, or with `_` and a capital.
- `header` accepts a name that only the firmware's own macros or other headers would break, such as
  `errno` or `load32`.
- A header makes a loop of 8 or more stores of padding alone, if they have one width, consecutive
  addresses and no merge. A loop never crosses a multiple of 0x10000.
- A getter returns its member's type, and a setter takes a `uint64_t`, like a recipe's `v`.
- A file that includes two different versions of one record, such as those of two processors, fails
  to compile. It never silently gets the first.
- In a capture, a later `memory` line replaces the bytes of an earlier one for the loads below it.
- A capture with no loads, or with a load that's misaligned or of a width that the processor lacks,
  is refused. A candidate that lacks the width of some load is ruled out.
- `identify` lists wirings in the order of the description's candidates, the last stage changing
  fastest. If the processor has no bridges and the capture fits, it prints the name alone.
- `identify`'s advice is the narrowest difference between the first wiring and the next that's
  unlike it. If rule 14 needs another, it's a load of the narrowest width that would do.
