import server/scenarios { run_command, write_file }
import ./tool { printed, twisted, with_tool }

test "layout shows the bits that hold each field, at each width" with scenarios {
  with_tool(() => {
    expect run_command("layout dashboard -r trip -p gauges -p chimes") == printed("""
      trip.number: u8 declared at 0x110, in memory at 0x110
        gauges   8-bit  0x113
        gauges  16-bit  0x112[15:8]
        gauges  32-bit  0x110[31:24]
        chimes  32-bit  0x110[15:8]
      trip.fuel: u24 declared at 0x111, in memory at 0x113 0x112 0x111
        gauges   8-bit  0x110 0x111 0x112
        gauges  16-bit  0x110[7:0,15:8] 0x112[7:0]
        gauges  32-bit  0x110[7:0,15:8,23:16]
        chimes  32-bit  0x110[23:16,31:24,7:0]
      trip.time: u32 declared at 0x116, in memory at 0x119 0x118 0x117 0x116
        gauges   8-bit  0x11a 0x11b 0x114 0x115
        gauges  16-bit  0x11a[7:0,15:8] 0x114[7:0,15:8]
        gauges  32-bit  0x118[23:16,31:24] 0x114[7:0,15:8]
        chimes  32-bit  0x118[7:0,15:8] 0x114[23:16,31:24]
      """)
  })
}

test "layout follows a field that's scattered over two lines of memory" with scenarios {
  with_tool(() => {
    write_file("unit", twisted)
    expect run_command("layout unit") == printed("""
      status.speed: u16 declared at 0x104, in memory at 0x106 0x107
        dial     8-bit  0x106 0x10e
        dial    32-bit  0x100[15:8,23:16]
        dial    64-bit  0x100[31:16]
        gauges   8-bit  0x105 0x104
        gauges  16-bit  0x104
        gauges  32-bit  0x104[15:0]
      trip.time: u40 declared at 0x10d, in memory at 0x10d 0x10e 0x10f 0x110 0x111
        dial     8-bit  0x10d 0x107 0x10f 0x110 0x118
        dial    32-bit  0x108[7:0,15:8,23:16] 0x114[31:24,7:0]
        dial    64-bit  0x108[7:0,31:16] 0x110[47:32]
        gauges   8-bit  0x10e 0x10d 0x10c 0x113 0x112
        gauges  16-bit  0x10e[7:0] 0x10c 0x112
        gauges  32-bit  0x10c[23:0] 0x110[31:16]
      """)
  })
}
