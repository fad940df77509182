# Notes

## Open questions about the spec
- **How low are "low address bits"?** Taken as the lowest four, so a byte never leaves its aligned
  16-byte line. A bridge may flip or exchange those bits. It may not tie one to 0 or 1, since that
  isn't a permutation.
- **Can a bridge split or widen an access?** Taken as no. A path allows a width only if its
  processor and each of its bridges do, and every access is aligned.
- **What if a path can't store a field by itself?** The recipe loads the surrounding word, merges
  the field in and stores it back, and says that this isn't atomic. It doesn't refuse. So in
  examples/dashboard.unit, display's write of `gear` can undo engine's write of `lamps` if they
  overlap in time. The alternative is to refuse a write that would rewrite another field.
- **What is a captured test pattern?** Taken as the known contents of memory, and the values that
  one processor's loads returned from it.
- **How many candidates must `identify` handle?** Taken as up to about a billion combinations, which
  take seconds. With `order` or `swap-address-bits`, twelve stages of ten candidates could take an
  hour or more, even if the capture has a typo that nothing can explain, and it shows no progress.
  The alternative is a search that works from both ends, which needs more memory and a new proof.

## Rules that must always hold
1. A value written by one processor's recipe reads back identically through every other's.
2. Writing one field never changes any other byte of memory, if recipes run one at a time.
3. A recipe uses only aligned accesses, of widths that its path allows.
4. No path loses or doubles a byte, and a field is shown where the hardware really delivers it.
5. Every candidate wiring that explains a test pattern is listed, once, and no other is.
6. A line that can't work is refused with its number, before anything is printed.
7. Every number in a capture is read as hexadecimal, or its line is refused, apart from the width in
   `loadN`.
8. Naming a processor again changes nothing in the output.

## Other rules that a user would notice
- A line ends with LF, CR LF or CR, and a file may mix them. Files are UTF-8, but a comment may hold
  any bytes.
- Every processor addresses the same memory from 0, and addresses have 64 bits.
- Two fields may not share a byte of memory, even if they're in different records. `layout` and
  `recipes` check every record, whichever `-r` names.
- Records are always shown in the description's order, and one with no fields prints nothing.
- A field of a `like` record has to be one aligned access that the processor's path allows.
- A step that would misalign an access is refused, and so is `swap-bytes`, `swap-halves` or
  `swap-words` in an access with no two such parts. Exchanging two address bits that are both below
  the width, such as 0 and 1 at 32 bits, changes nothing.
- `paths`, `layout` and `recipes` refuse a processor that still has candidates or whose path allows
  no width, unless `-p` leaves it out. `layout` and `recipes` also refuse a record that's like it.
- A write ignores any bits of `v` above the field's size.
- A load in a recipe may take in bytes outside the field or the record, so recipes are for memory,
  and not for registers that change when they're read.
- Among reads with the fewest loads, one with few swaps, shifts and masks is chosen. That count
  isn't always the lowest possible.
- In a capture, a later `memory` line replaces the bytes of an earlier one for the loads below it.
- A capture with no loads, or with a load that's misaligned or of a width that the processor lacks,
  is refused. A candidate that lacks the width of some load is ruled out.
- `identify` lists wirings in the order of the description's candidates, the last stage changing
  fastest. If the processor has no bridges and the capture fits, it prints the name alone.
