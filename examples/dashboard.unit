# Four processors of a dashboard, and the bridges between them and their shared memory.

# Keeps the value of every access by moving the narrow ones within their 32-bit word.
bridge munge
  8:  xor 3
  16: xor 2
  32: straight

# Reverses each access. It has no byte strobes, so it can't carry a single byte.
bridge mirror
  16 32 64: reverse

# A 32-bit port whose half words were wired the wrong way round.
bridge crossed
  32: swap-halves

processor engine  little widths 8 16 32
processor gauges  big    widths 8 16 32    via munge
processor display little widths 16 32 64   via mirror
processor chimes  big    widths 32         via crossed

# The gauges processor declares this one as a plain struct, so it lies where its stores land.
record status at 0x100 like gauges
  u32 distance at 0
  u16 speed    at 4
  u8  gear     at 6
  u8  lamps    at 7

# This one is packed, and has the same byte order in memory whoever writes it.
record trip at 0x110 little
  u8  number at 0
  u24 fuel   at 1
  u32 time   at 6
