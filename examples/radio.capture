# What the radio loaded from a pattern that a debugger had put in memory.
processor radio
memory 0x200 a0 a1 a2 a3 a4 a5 a6 a7 a8 a9 aa ab ac ad ae af
load32 0x200 = 0xa3a2a1a0
load8  0x204 = 0xa7
