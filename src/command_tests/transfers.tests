import server/scenarios { CommandResult, run_command, write_file }
import ./tool {
  printed, refused, small_and_wide, split_count, trip_of_12, twisted, with_tool,
  write_dashboard_with,
}

test "transfers shows the accesses that carry each whole record" with scenarios {
  with_tool(() => {
    expect run_command("transfers dashboard -p chimes -p display") == printed("""
      status
        chimes   read   load32(0x100)  distance
        chimes   read   load32(0x104)  speed, gear, lamps
        chimes   write  store32(0x100)  distance
        chimes   write  store32(0x104)  speed, gear, lamps
        display  read   load64(0x100)  distance, speed, gear, lamps
        display  write  store64(0x100)  distance, speed, gear, lamps
      trip
        chimes   read   load32(0x110)  number, fuel
        chimes   read   load32(0x114)  time
        chimes   read   load32(0x118)  time
        chimes   write  store32(0x110)  number, fuel
        chimes   write  store32(0x114)  time  // not atomic: rewrites unnamed bytes
        chimes   write  store32(0x118)  time  // not atomic: rewrites unnamed bytes
        display  read   load64(0x110)  number, fuel, time
        display  read   load16(0x118)  time
        display  write  store32(0x110)  number, fuel
        display  write  store16(0x116)  time
        display  write  store16(0x118)  time
      """)
  })
}

test "a whole write names the other records that it rewrites, even if they aren't shown"
    with scenarios {
  with_tool(() => {
    write_dashboard_with("""
      record left at 0x200 big
        u16 level at 4
        u8 mode at 0
        u8 fault at 2
      record unused at 0x300 big
      record right at 0x200 little
        u8 mode at 1
      """)
    expect run_command("transfers unit -p gauges -p display -r left -r unused") == printed("""
      left
        gauges   read   load32(0x200)  mode, fault
        gauges   read   load16(0x206)  level
        gauges   write  store8(0x201)  fault
        gauges   write  store8(0x203)  mode
        gauges   write  store16(0x206)  level
        display  read   load64(0x200)  level, mode, fault
        display  write  store32(0x200)  mode, fault  // not atomic: rewrites right.mode, unnamed bytes
        display  write  store16(0x204)  level
      """)
    expect run_command("transfers unit -r unused") == CommandResult {}
  })
}

test "transfers refuses what recipes refuses" with scenarios {
  with_tool(() => {
    write_file("empty", "")
    for arguments in ["x", "empty", "prototype", "dashboard -p radio", "dashboard -r radio"] {
      result = run_command("transfers {arguments}")
      expect result.exit_code == 2 and result == run_command("recipes {arguments}")
    }
  })
}

// The last field.

test "the last field is loaded first and stored last" with scenarios {
  with_tool(() => {
    write_dashboard_with("""
      record mail at 0x100 little
        u32 sender at 0
        u8 ready at 4 last
        u8 kind at 5
        u32 body at 8
      """)
    expect run_command("transfers unit -p gauges -p display") == printed("""
      mail
        gauges   read   load16(0x106)  ready, kind
        gauges   read   load32(0x100)  sender
        gauges   read   load32(0x108)  body
        gauges   write  store32(0x100)  sender
        gauges   write  store32(0x108)  body
        gauges   write  store16(0x106)  ready, kind
        display  read   load64(0x100)  sender, ready, kind
        display  read   load32(0x108)  body
        display  write  store32(0x100)  sender
        display  write  store32(0x108)  body
        display  write  store16(0x104)  ready, kind
      """)
  })
}

test "a last field that would be split is refused, if its record and processor are shown"
    with scenarios {
  with_tool(() => {
    write_file("unit", small_and_wide)
    expect run_command("transfers unit") == refused(split_count)
    expect run_command("transfers unit -p wide -p small") == refused(split_count)
    expect run_command("transfers unit -p wide") == printed("""
      mail
        wide  read   load16(0x102)  count
        wide  read   load8(0x100)  kind
        wide  read   load8(0x104)  body
        wide  write  store8(0x100)  kind
        wide  write  store8(0x104)  body
        wide  write  store16(0x102)  count
      """)
    write_file("unit", small_and_wide + "\nrecord other at 0 big\nu8 x at 0 last")
    expect run_command("transfers unit -p small -r other")
      == printed("other\n  small  read   load8(0x0)  x\n  small  write  store8(0x0)  x")
  })
}

// Padding.

test "a whole write stores a record's padding in place of merging it" with scenarios {
  with_tool(() => {
    write_dashboard_with(trip_of_12)
    expect run_command("transfers unit") == printed("""
      trip
        engine   read   load32(0x110)  number, fuel
        engine   read   load16(0x116)  time
        engine   read   load16(0x118)  time
        engine   write  store32(0x110)  number, fuel
        engine   write  store32(0x114)  time, (padding)
        engine   write  store32(0x118)  time, (padding)
        gauges   read   load32(0x110)  number, fuel
        gauges   read   load16(0x114)  time
        gauges   read   load16(0x11a)  time
        gauges   write  store32(0x110)  number, fuel
        gauges   write  store32(0x114)  time, (padding)
        gauges   write  store32(0x118)  time, (padding)
        display  read   load64(0x110)  number, fuel, time
        display  read   load16(0x118)  time
        display  write  store64(0x110)  number, fuel, time, (padding)
        display  write  store32(0x118)  time, (padding)
        chimes   read   load32(0x110)  number, fuel
        chimes   read   load32(0x114)  time
        chimes   read   load32(0x118)  time
        chimes   write  store32(0x110)  number, fuel
        chimes   write  store32(0x114)  time, (padding)
        chimes   write  store32(0x118)  time, (padding)
      """)
  })
}

test "padding alone is stored too, before the last field" with scenarios {
  with_tool(() => {
    write_dashboard_with("""
      record mail at 0x2000 like gauges size 0x10
        u8 ready at 0 last
        u16 body at 4
      record spare at 0x3000 big size 65536
      """)
    expect run_command("transfers unit -p gauges -p display") == printed("""
      mail
        gauges   read   load8(0x2000)  ready
        gauges   read   load16(0x2004)  body
        gauges   write  store32(0x2004)  body, (padding)
        gauges   write  store32(0x2008)  (padding)
        gauges   write  store32(0x200c)  (padding)
        gauges   write  store32(0x2000)  ready, (padding)
        display  read   load64(0x2000)  ready, body
        display  write  store64(0x2008)  (padding)
        display  write  store64(0x2000)  ready, body, (padding)
      """)
  })
}

test "a store that reaches outside the span is merged and marked" with scenarios {
  with_tool(() => {
    write_dashboard_with("""
      record door at 0x200 big size 7
        u16 code at 0
        u8 open at 4
      record horn at 0x207 little
        u8 on at 0
      """)
    expect run_command("transfers unit -p engine -p chimes") == printed("""
      door
        engine  read   load16(0x200)  code
        engine  read   load8(0x204)  open
        engine  write  store32(0x200)  code, (padding)
        engine  write  store16(0x204)  open, (padding)
        engine  write  store8(0x206)  (padding)
        chimes  read   load32(0x200)  code
        chimes  read   load32(0x204)  open
        chimes  write  store32(0x200)  code, (padding)
        chimes  write  store32(0x204)  open, (padding)  // not atomic: rewrites horn.on
      horn
        engine  read   load8(0x207)  on
        engine  write  store8(0x207)  on
        chimes  read   load32(0x204)  on
        chimes  write  store32(0x204)  on  // not atomic: rewrites door.open, unnamed bytes
      """)
  })
}

test "a whole write that would zero another record's field is refused, and nothing else is"
    with scenarios {
  with_tool(() => {
    records = trip_of_12 + "record all at 0 big size 65536\nrecord horn at 0x114 big\nu8 on at 0"
    write_dashboard_with(records)
    for command in ["transfers unit", "transfers unit -r trip", "header unit engine -r trip"] {
      expect run_command(command) == refused(
        "unit:29: a whole write of trip would zero horn.on, which has a byte in its padding at 0x114"
      )
    }

    for command in [
      "layout unit",
      "recipes unit",
      "transfers unit -r horn -r all",
      "header unit engine -r horn",
    ] {
      write_dashboard_with(records)
      result = run_command(command)
      write_dashboard_with(records.replace(" size 12", "").replace(" size 65536", ""))
      expect result.exit_code == 0 and result == run_command(command)
    }
  })
}

test "a span that covers an earlier record's field is refused at its own line" with scenarios {
  with_tool(() => {
    write_file("unit", twisted + "record horn at 0x100 little size 7\n  u8 on at 0\n")
    expect run_command("transfers unit") == refused(
      "unit:15: a whole write of horn would zero status.speed, "
        + "which has a byte in its padding at 0x106"
    )
  })
}
