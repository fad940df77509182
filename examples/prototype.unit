# A prototype board, where nobody is sure which two parts lie between the radio and memory.

bridge plain
  8 16 32: straight

bridge munge
  8:  xor 3
  16: xor 2
  32: straight

bridge mirror
  8 16 32: reverse

# Reverses the whole 32-bit bus, whatever the width of the access.
bridge flipped
  8:  xor 3
  16: xor 2, reverse
  32: reverse

processor radio big widths 8 16 32 via plain|munge|mirror plain|mirror|flipped
