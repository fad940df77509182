# A message that one processor posts, and another polls for.
bridge munge
  8:  xor 3
  16: xor 2
  32: straight

processor engine little widths 8 16 32
processor gauges big    widths 8 16 32 via munge

record mail at 0x2000 little
  u32 sender at 0
  u8  ready  at 4 last
  u8  kind   at 5
  u32 body   at 8
