import server/scenarios { run_command, write_file }
import ./tool { printed, with_tool }

test "paths shows what each width would load from a counting pattern" with scenarios {
  with_tool(() => {
    expect run_command("paths dashboard") == printed("""
      engine
         8-bit  00 01 02 03 04 05 06 07 08 09 0a 0b 0c 0d 0e 0f
        16-bit  0100 0302 0504 0706 0908 0b0a 0d0c 0f0e
        32-bit  03020100 07060504 0b0a0908 0f0e0d0c
      gauges
         8-bit  03 02 01 00 07 06 05 04 0b 0a 09 08 0f 0e 0d 0c
        16-bit  0203 0001 0607 0405 0a0b 0809 0e0f 0c0d
        32-bit  00010203 04050607 08090a0b 0c0d0e0f
      display
        16-bit  0001 0203 0405 0607 0809 0a0b 0c0d 0e0f
        32-bit  00010203 04050607 08090a0b 0c0d0e0f
        64-bit  0001020304050607 08090a0b0c0d0e0f
      chimes
        32-bit  02030001 06070405 0a0b0809 0e0f0c0d
      """)
    expect run_command("paths dashboard -p chimes")
      == printed("chimes\n  32-bit  02030001 06070405 0a0b0809 0e0f0c0d")
  })
}

test "a bridge's steps are composed in order, whichever way its lines end" with scenarios {
  with_tool(() => {
    write_file(
      "unit",
      "# Mixed line ends\rbridge twist\r\n  8: swap-address-bits 0 3\r\n"
        + "  32: order 1 2 3 0, xor 4\r\n  64: swap-words, swap-bytes\r\n"
        + "bridge munge\r\n  8: xor 3\r\n  16: xor 2\r\n  32: straight\r\n"
        + "processor dial little widths 8 16 32 64 via twist\n"
        + "processor gauges big widths 8 16 32 via munge\n",
    )
    expect run_command("paths unit") == printed("""
      dial
         8-bit  00 08 02 0a 04 0c 06 0e 01 09 03 0b 05 0d 07 0f
        32-bit  04070605 00030201 0c0f0e0d 080b0a09
        64-bit  0203000106070405 0a0b08090e0f0c0d
      gauges
         8-bit  03 02 01 00 07 06 05 04 0b 0a 09 08 0f 0e 0d 0c
        16-bit  0203 0001 0607 0405 0a0b 0809 0e0f 0c0d
        32-bit  00010203 04050607 08090a0b 0c0d0e0f
      """)
  })
}
