# Notes

## Open questions about the spec
None.

## Rules that must always hold
1. A value written by one processor's recipe reads back identically through every other's.
2. Writing one field never changes any other byte of memory, if recipes run one at a time.
3. A recipe uses only aligned accesses, of widths that its path allows.
4. No path loses or doubles a byte, and a field is shown where the hardware really delivers it.
5. Every candidate wiring that explains a test pattern is listed, once, and no other is.
6. A line that can't work is refused with its number, before anything is printed.
7. Every number in a capture is read as hexadecimal, or its line is refused, apart from the width in
   `loadN`.
8. Naming a processor again changes nothing in the output.

## Other rules that a user would notice
- The low address bits are bits 0 to 3, so a byte never leaves its aligned 16-byte line. A bridge
  may flip or exchange those bits, but not tie one to 0 or 1.
- A bridge never splits or widens an access.
- A field that a path can't store by itself is written by load, merge and store. That's marked
  `not atomic`, and isn't refused.
- A capture is the known contents of memory, and one processor's loads from it.
- About a billion combinations of candidates is enough for `identify`. It doesn't refuse more.
- A line ends with LF, CR LF or CR, and a file may mix them. Files are UTF-8, but a comment may hold
  any bytes.
- Every processor addresses the same memory from 0, and addresses have 64 bits.
- Two fields may not share a byte of memory, even if they're in different records. `layout` and
  `recipes` check every record, whichever `-r` names.
- Records are always shown in the description's order, and one with no fields prints nothing.
- A field of a `like` record has to be one aligned access that the processor's path allows.
- A step that would misalign an access is refused, and so is `swap-bytes`, `swap-halves` or
  `swap-words` in an access with no two such parts. Exchanging two address bits that are both below
  the width, such as 0 and 1 at 32 bits, changes nothing.
- `paths`, `layout` and `recipes` refuse a processor that still has candidates or whose path allows
  no width, unless `-p` leaves it out. `layout` and `recipes` also refuse a record that's like it.
- A write ignores any bits of `v` above the field's size.
- A load in a recipe may take in bytes outside the field or the record, so recipes are for memory,
  and not for registers that change when they're read.
- Among reads with the fewest loads, one with few swaps, shifts and masks is chosen. That count
  isn't always the lowest possible.
- In a capture, a later `memory` line replaces the bytes of an earlier one for the loads below it.
- A capture with no loads, or with a load that's misaligned or of a width that the processor lacks,
  is refused. A candidate that lacks the width of some load is ruled out.
- `identify` lists wirings in the order of the description's candidates, the last stage changing
  fastest. If the processor has no bridges and the capture fits, it prints the name alone.
