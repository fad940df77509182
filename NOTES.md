# Notes

## Open questions about the spec
None.

## Rules that must always hold
1. What one processor writes, whole or by field, every other reads back identically, either way.
2. Writing a field or a whole record never changes any other byte of memory, if writes run one at a
   time. A record's padding is part of it, but another record's field never is.
3. A recipe or a transfer uses only aligned accesses, of widths that its path allows.
4. No path loses or doubles a byte, and a field is shown where the hardware really delivers it.
5. Every candidate wiring that explains a test pattern is listed, once, and no other is.
6. A line that can't work is refused with its number, before anything is printed.
7. Every number in a capture is read as hexadecimal, or its line is refused, apart from the width in
   `loadN`.
8. Naming a processor again changes nothing in the output.
9. If a whole read overlaps one whole write, and finds the `last` field changed from what it held
   just before that write, it gets all of that write's values. So a writer still has to wait for its
   reader.
10. A header's functions make just the accesses that `transfers` and `recipes` show, in that order,
    plus one load for each merge.
11. Every header that's printed compiles without warnings, as C99 and as each later C.
12. After a whole write by any processor, the record's padding is all zero.
13. In any header, a `last` field is set by one store and got by one load.
14. If a load that every listed wiring allows would rule some out, `identify` suggests one that
    does. Its advice is the narrowest difference between the first wiring and the next that's unlike
    it, unless that would break this. Then it's a load of the narrowest width that would do.

## Other rules that a user would notice
- A line ends with LF, CR LF or CR, and a file may mix them. Files are UTF-8, but a comment may hold
  any bytes.
- Every processor addresses the same memory from 0, and addresses have 64 bits.
- A bridge never splits or widens an access, or takes a byte out of its aligned 16-byte line.
  Exchanging two address bits that are both below the width, such as 0 and 1 at 32 bits, changes
  nothing.
- Every command but `identify` refuses a processor that still has candidates or whose path allows no
  width, unless it isn't shown. Those that show records also refuse a record that's like it.
- `layout`, `recipes`, `transfers` and `header` check every record's fields for overlaps, even with
  other records', and against its span, whichever `-r` names.
- Records are always shown in the description's order. One with no fields prints nothing, so its
  name isn't checked for a header, and its span may cover anything.
- Two records' spans may share padding. Another record's field there is refused at the later of the
  two lines.
- A store that isn't atomic is never refused for that, even if it rewrites another record's `last`
  field.
- Whether a write would split a `last` field is judged with the padding, which can fill out a store.
- Among reads with the fewest loads, a recipe uses one with few swaps, shifts and masks, though not
  always the fewest possible. A transfer uses one that takes in the fewest bytes in all.
- A bridge can send accesses of two widths from one address to different bytes. If a transfer has
  both, the narrower comes first.
- Besides C's keywords up to C23, `header` refuses the limits that <stdint.h> defines, such as
  `SIZE_MAX`, and `NULL`, `asm`, `i386`, `linux`, `unix` and any name that begins with `__`, or with
  `_` and a capital. It accepts one that only the firmware's own macros or other headers would
  break, such as `errno` or `load32`.
- A header makes a loop of 8 or more stores of padding alone, if they have one width, consecutive
  addresses and no merge. A loop never crosses a multiple of 0x10000.
- A getter returns its member's type, and a setter takes a `uint64_t`, like a recipe's `v`.
- A file that includes two different versions of one record, such as those of two processors, fails
  to compile. It never silently gets the first.
- In a capture, a later `memory` line replaces the bytes of an earlier one for the loads below it.
- A capture with no loads, or with a load that's misaligned or of a width that the processor lacks,
  is refused. A candidate that lacks the width of some load is ruled out.
- `identify` lists wirings in the order of the description's candidates, the last stage changing
  fastest. If the processor has no bridges and the capture fits, it prints the name alone.
