# Notes

## Open questions about the spec
- **How low are "low address bits"?** Taken as the lowest four, so a byte never leaves its aligned
  16-byte line. A bridge may flip or exchange those bits. It may not tie one to 0 or 1, since that
  isn't a permutation.
- **Can a bridge split or widen an access?** Taken as no. A path allows a width only if its
  processor and each of its bridges do, and every access is aligned.
- **What if a path can't store a field by itself?** The recipe loads the surrounding word, merges
  the field in and stores it back, and says that this isn't atomic. It doesn't refuse.
- **What is a captured test pattern?** Taken as the known contents of memory, and the values that
  one processor's loads returned from it.

## Rules that must always hold
1. A value written by one processor's recipe reads back identically through every other's.
2. Writing one field never changes any other byte of memory.
3. A recipe uses only aligned accesses, of widths that its path allows.
4. No path loses or doubles a byte, and a field is shown where the hardware really delivers it.
5. Every candidate wiring that explains a test pattern is listed, once, and no other is.
6. A description that can't work is refused with its line number, and nothing is printed for it.
