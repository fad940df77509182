import server/scenarios { run_command, write_file }
import ./tool { printed, refused, small_and_wide, twisted, with_tool }

test "recipes swap, merge and split as each path needs" with scenarios {
  with_tool(() => {
    write_file(
      "unit",
      """
        bridge crossed
          32: swap-halves
        processor a big widths 8 16
        processor b little widths 8 32 via crossed
        record r at 0 little
          u32 x at 0
          u8 y at 4
          u8 z at 5
        """,
    )
    expect run_command("recipes unit") == printed("""
      r.x: u32
        a  read   v = swap16(load16(0x0));
        a  read   v |= swap16(load16(0x2)) << 16;
        a  write  store16(0x0, swap16(v));
        a  write  store16(0x2, swap32(v));
        b  read   t = load32(0x0); v = (t >> 16) | ((t << 16) & 0xffff0000);
        b  write  store32(0x0, ((v >> 16) & 0xffff) | (v << 16));
      r.y: u8
        a  read   v = load8(0x4);
        a  write  store8(0x4, v);
        b  read   v = (load32(0x4) >> 16) & 0xff;
        b  write  store32(0x4, (load32(0x4) & 0xff00ffff) | ((v << 16) & 0xff0000));  // not atomic: rewrites r.z, unnamed bytes
      r.z: u8
        a  read   v = load8(0x5);
        a  write  store8(0x5, v);
        b  read   v = load32(0x4) >> 24;
        b  write  store32(0x4, (load32(0x4) & 0xffffff) | (v << 24));  // not atomic: rewrites r.y, unnamed bytes
      """)
  })
}

test "a recipe may mix widths" with scenarios {
  with_tool(() => {
    write_file("unit", twisted)
    expect run_command("recipes unit -r trip") == printed("""
      trip.time: u40
        dial    read   v = (swap32(load32(0x108)) << 8) & 0xffffff0000;
        dial    read   v |= (load64(0x110) >> 32) & 0xffff;
        dial    write  store8(0x107, v >> 24);
        dial    write  store8(0x10d, v >> 32);
        dial    write  store8(0x10f, v >> 16);
        dial    write  store8(0x110, v >> 8);
        dial    write  store8(0x118, v);
        gauges  read   v = (load32(0x10c) << 16) & 0xffffff0000;
        gauges  read   v |= load16(0x112);
        gauges  write  store16(0x10c, v >> 16);
        gauges  write  store8(0x10e, v >> 32);
        gauges  write  store16(0x112, v);
      """)
  })
}

test "fields that share a byte are refused, even if -r names neither record" with scenarios {
  with_tool(() => {
    write_file("unit", twisted + "record horn at 0x100 little\n  u8 on at 7\n")
    expect run_command("recipes unit -r trip")
      == refused("unit:16: horn.on and status.speed would share the byte at 0x107")
  })
}

test "the commands that go field by field accept a last field that has to be split" with scenarios {
  with_tool(() => {
    write_file("unit", small_and_wide)
    write_file("plain", small_and_wide.replace(" last", ""))
    expect run_command("recipes unit -p small") == printed("""
      mail.kind: u8
        small  read   v = load8(0x100);
        small  write  store8(0x100, v);
      mail.count: u16
        small  read   v = load8(0x102);
        small  read   v |= load8(0x103) << 8;
        small  write  store8(0x102, v);
        small  write  store8(0x103, v >> 8);
      mail.body: u8
        small  read   v = load8(0x104);
        small  write  store8(0x104, v);
      """)
    for command in ["paths", "layout", "recipes"] {
      expect run_command("{command} unit") == run_command("{command} plain")
    }
  })
}

test "a last field is written by the narrowest store that holds all of it, if there is one"
    with scenarios {
  with_tool(() => {
    write_file(
      "unit",
      "processor p little widths 8 32\nrecord a at 0x100 little size 4\nu16 seq at 1 last",
    )
    expect run_command("recipes unit") == printed("""
      a.seq: u16
        p  read   v = (load32(0x100) >> 8) & 0xffff;
        p  write  store32(0x100, (load32(0x100) & 0xff0000ff) | ((v << 8) & 0xffff00));  // not atomic: rewrites unnamed bytes
      """)
    expect run_command("header unit p").stdout.contains("""
      static inline void a_set_seq(uint64_t lanes_value) \{
        uint64_t lanes_bits;
        lanes_bits = load32(0x100);
        lanes_bits &= 0xff0000ff;
        lanes_bits |= (lanes_value << 8) & 0xffff00;
        store32(0x100, (uint32_t)lanes_bits);  // not atomic: rewrites unnamed bytes
      }
      """)

    write_file(
      "unit",
      """
        processor p little widths 8 32 64
        record a at 0x100 little
          u8  x     at 0
          u16 seq   at 1 last
          u16 plain at 5
        record b at 0x200 little
          u16 seq at 3 last
        record c at 0x300 little
          u16 seq at 7 last
        record d at 0x400 little
          u8 ready at 1 last
        """,
    )
    expect run_command("recipes unit") == printed("""
      a.x: u8
        p  read   v = load8(0x100);
        p  write  store8(0x100, v);
      a.seq: u16
        p  read   v = (load32(0x100) >> 8) & 0xffff;
        p  write  store32(0x100, (load32(0x100) & 0xff0000ff) | ((v << 8) & 0xffff00));  // not atomic: rewrites a.x, unnamed bytes
      a.plain: u16
        p  read   v = (load32(0x104) >> 8) & 0xffff;
        p  write  store8(0x105, v);
        p  write  store8(0x106, v >> 8);
      b.seq: u16
        p  read   v = (load64(0x200) >> 24) & 0xffff;
        p  write  store64(0x200, (load64(0x200) & 0xffffff0000ffffff) | ((v << 24) & 0xffff000000));  // not atomic: rewrites unnamed bytes
      c.seq: u16
        p  read   v = load8(0x307);
        p  read   v |= load8(0x308) << 8;
        p  write  store8(0x307, v);
        p  write  store8(0x308, v >> 8);
      d.ready: u8
        p  read   v = load8(0x401);
        p  write  store8(0x401, v);
      """)
  })
}

test "a recipe leaves padding alone, and calls it unnamed bytes" with scenarios {
  with_tool(() => {
    write_file(
      "unit",
      "processor p little widths 32\nrecord a at 0xfffffffffffffffc little size 4\nu8 x at 0",
    )
    expect run_command("recipes unit") == printed("""
      a.x: u8
        p  read   v = load32(0xfffffffffffffffc) & 0xff;
        p  write  store32(0xfffffffffffffffc, (load32(0xfffffffffffffffc) & 0xffffff00) | (v & 0xff));  // not atomic: rewrites unnamed bytes
      """)
  })
}
