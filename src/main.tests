// These tests run the real main on a simulated machine.
import server/scenarios { CommandResult, run_command, start_command, write_file }

const dashboard: [u8] = embed "../examples/dashboard.unit"
const prototype: [u8] = embed "../examples/prototype.unit"
const radio: [u8] = embed "../examples/radio.capture"

fn with_tool(scene: fn()) {
  files = [("dashboard", dashboard), ("prototype", prototype), ("radio", radio)]
  scenarios.run(main, autostart: false, files: files, scene)
}

fn printed(lines: Str) -> CommandResult { CommandResult { stdout: "{lines}\n" } }

fn refused(message: Str) -> CommandResult {
  CommandResult { exit_code: 2, stderr: "lanes: {message}\n" }
}

test "paths shows what each width would load from a counting pattern" with scenarios {
  with_tool(() => {
    expect run_command("paths dashboard") == printed("""
      engine
         8-bit  00 01 02 03 04 05 06 07 08 09 0a 0b 0c 0d 0e 0f
        16-bit  0100 0302 0504 0706 0908 0b0a 0d0c 0f0e
        32-bit  03020100 07060504 0b0a0908 0f0e0d0c
      gauges
         8-bit  03 02 01 00 07 06 05 04 0b 0a 09 08 0f 0e 0d 0c
        16-bit  0203 0001 0607 0405 0a0b 0809 0e0f 0c0d
        32-bit  00010203 04050607 08090a0b 0c0d0e0f
      display
        16-bit  0001 0203 0405 0607 0809 0a0b 0c0d 0e0f
        32-bit  00010203 04050607 08090a0b 0c0d0e0f
        64-bit  0001020304050607 08090a0b0c0d0e0f
      chimes
        32-bit  02030001 06070405 0a0b0809 0e0f0c0d
      """)
    expect run_command("paths dashboard -p chimes")
      == printed("chimes\n  32-bit  02030001 06070405 0a0b0809 0e0f0c0d")
  })
}

test "layout shows the bits that hold each field, at each width" with scenarios {
  with_tool(() => {
    expect run_command("layout dashboard -r trip -p gauges -p chimes") == printed("""
      trip.number: u8 declared at 0x110, in memory at 0x110
        gauges   8-bit  0x113
        gauges  16-bit  0x112[15:8]
        gauges  32-bit  0x110[31:24]
        chimes  32-bit  0x110[15:8]
      trip.fuel: u24 declared at 0x111, in memory at 0x113 0x112 0x111
        gauges   8-bit  0x110 0x111 0x112
        gauges  16-bit  0x110[7:0,15:8] 0x112[7:0]
        gauges  32-bit  0x110[7:0,15:8,23:16]
        chimes  32-bit  0x110[23:16,31:24,7:0]
      trip.time: u32 declared at 0x116, in memory at 0x119 0x118 0x117 0x116
        gauges   8-bit  0x11a 0x11b 0x114 0x115
        gauges  16-bit  0x11a[7:0,15:8] 0x114[7:0,15:8]
        gauges  32-bit  0x118[23:16,31:24] 0x114[7:0,15:8]
        chimes  32-bit  0x118[7:0,15:8] 0x114[23:16,31:24]
      """)
  })
}

test "recipes swap, merge and split as each path needs" with scenarios {
  with_tool(() => {
    write_file(
      "unit",
      """
        bridge crossed
          32: swap-halves
        processor a big widths 8 16
        processor b little widths 8 32 via crossed
        record r at 0 little
          u32 x at 0
          u8 y at 4
          u8 z at 5
        """,
    )
    expect run_command("recipes unit") == printed("""
      r.x: u32
        a  read   v = swap16(load16(0x0));
        a  read   v |= swap16(load16(0x2)) << 16;
        a  write  store16(0x0, swap16(v));
        a  write  store16(0x2, swap32(v));
        b  read   t = load32(0x0); v = (t >> 16) | ((t << 16) & 0xffff0000);
        b  write  store32(0x0, ((v >> 16) & 0xffff) | (v << 16));
      r.y: u8
        a  read   v = load8(0x4);
        a  write  store8(0x4, v);
        b  read   v = (load32(0x4) >> 16) & 0xff;
        b  write  store32(0x4, (load32(0x4) & 0xff00ffff) | ((v << 16) & 0xff0000));  // not atomic: rewrites r.z, unnamed bytes
      r.z: u8
        a  read   v = load8(0x5);
        a  write  store8(0x5, v);
        b  read   v = load32(0x4) >> 24;
        b  write  store32(0x4, (load32(0x4) & 0xffffff) | (v << 24));  // not atomic: rewrites r.y, unnamed bytes
      """)
  })
}

test "transfers shows the accesses that carry each whole record" with scenarios {
  with_tool(() => {
    expect run_command("transfers dashboard -p chimes -p display") == printed("""
      status
        chimes   read   load32(0x100)  distance
        chimes   read   load32(0x104)  speed, gear, lamps
        chimes   write  store32(0x100)  distance
        chimes   write  store32(0x104)  speed, gear, lamps
        display  read   load64(0x100)  distance, speed, gear, lamps
        display  write  store64(0x100)  distance, speed, gear, lamps
      trip
        chimes   read   load32(0x110)  number, fuel
        chimes   read   load32(0x114)  time
        chimes   read   load32(0x118)  time
        chimes   write  store32(0x110)  number, fuel
        chimes   write  store32(0x114)  time  // not atomic: rewrites unnamed bytes
        chimes   write  store32(0x118)  time  // not atomic: rewrites unnamed bytes
        display  read   load64(0x110)  number, fuel, time
        display  read   load16(0x118)  time
        display  write  store32(0x110)  number, fuel
        display  write  store16(0x116)  time
        display  write  store16(0x118)  time
      """)
  })
}

// Writes a unit that has the dashboard's processors, and these records in place of its own.
fn write_dashboard_with(records: Str) {
  write_file("unit", "{dashboard.utf8_lossy().cut_text("record status").0}{records}")
}

test "a whole write names the other records that it rewrites, even if they aren't shown"
    with scenarios {
  with_tool(() => {
    write_dashboard_with("""
      record left at 0x200 big
        u16 level at 4
        u8 mode at 0
        u8 fault at 2
      record unused at 0x300 big
      record right at 0x200 little
        u8 mode at 1
      """)
    expect run_command("transfers unit -p gauges -p display -r left -r unused") == printed("""
      left
        gauges   read   load32(0x200)  mode, fault
        gauges   read   load16(0x206)  level
        gauges   write  store8(0x201)  fault
        gauges   write  store8(0x203)  mode
        gauges   write  store16(0x206)  level
        display  read   load64(0x200)  level, mode, fault
        display  write  store32(0x200)  mode, fault  // not atomic: rewrites right.mode, unnamed bytes
        display  write  store16(0x204)  level
      """)
    expect run_command("transfers unit -r unused") == CommandResult {}
  })
}

test "transfers refuses what recipes refuses" with scenarios {
  with_tool(() => {
    write_file("empty", "")
    for arguments in ["x", "empty", "prototype", "dashboard -p radio", "dashboard -r radio"] {
      result = run_command("transfers {arguments}")
      expect result.exit_code == 2 and result == run_command("recipes {arguments}")
    }
  })
}

test "identify lists every wiring that explains a capture" with scenarios {
  with_tool(() => {
    expect run_command("identify prototype radio") == CommandResult {
      stdout: "radio via plain flipped\nradio via munge mirror\n",
      stderr: "lanes: these wirings all move bytes alike, so no capture can tell them apart\n",
    }

    write_file("less", "processor radio\nmemory 0x0{" 00".repeat(15)} 01\nload8 0xf = 0x1")
    expect run_command("identify prototype less") == CommandResult {
      stdout: "radio via plain plain\nradio via plain mirror\nradio via munge flipped\n"
        + "radio via mirror plain\nradio via mirror mirror\n",
      stderr: "lanes: to rule some out, capture a load16 at offset 0 of 16 different bytes\n",
    }

    // No wiring moves the byte at 0x204 and leaves the one at 0x200.
    write_file("more", concat([radio, "load8 0x200 = 0xa0"]))
    expect run_command("identify prototype more") == CommandResult {
      exit_code: 1,
      stderr: "lanes: none of the candidates explains the capture\n",
    }
  })
}

test "identify says how to tell the matches apart" with scenarios {
  with_tool(() => {
    write_file(
      "unit",
      """
        bridge plain
          8 16: straight
        bridge crossed
          8: straight
          16: swap-address-bits 2 3
        bridge narrow
          8: straight
        processor a big widths 8 16 via plain|crossed
        processor b big widths 8 16 via plain|narrow
        """,
    )
    loads = "memory 0x0{" 00".repeat(16)}\nload8 0x0 = 0x0"
    write_file("capture", "processor a\n{loads}")
    expect run_command("identify unit capture") == CommandResult {
      stdout: "a via plain\na via crossed\n",
      stderr: "lanes: to rule some out, capture a load16 at offset 4 of 16 different bytes\n",
    }

    write_file("capture", "processor b\n{loads}")
    expect run_command("identify unit capture") == CommandResult {
      stdout: "b via plain\nb via narrow\n",
      stderr: "lanes: only some of these allow 16-bit accesses\n",
    }
  })
}

test "identify suggests a load that every listed wiring allows, if one would help" with scenarios {
  bridges = """
    bridge narrow
      32: straight
    bridge wide
      8 32: straight
    bridge twisted
      8: xor 1
      32: straight
    bridge odd
      32: xor 4
    """
  loads = "memory 0x200 a0 a1 a2 a3 a0 a1 a2 a3 a8 a9 aa ab ac ad ae af\nload32 0x200 = 0xa3a2a1a0"
  load32 = "to rule some out, capture a load32 at offset 0 of 16 different bytes"
  load8 = load32.replace("load32", "load8")
  with_tool(() => {
    for (candidates, advice) in [
      ("narrow|wide|odd", load32),
      ("wide|twisted|odd", load32),
      // No load that they all allow tells these apart, so the advice is their first difference.
      ("narrow|wide", "only some of these allow 8-bit accesses"),
      ("wide|twisted|narrow", load8),
    ] {
      unit = "{bridges}\nprocessor radio little widths 8 32 via {candidates}"
      expect identify_radio(unit, loads) == CommandResult {
        stdout: candidates.split('|').map(name => "radio via {name}\n").join(""),
        stderr: "lanes: {advice}\n",
      }
    }
  })
}

const near_or_far = """
  bridge near
    8: xor 1
  bridge far
    8: xor 7
  processor radio big widths 8 via near|far
  """

const from_0x10 = "10 11 12 13 14 15 16 17 18 19 1a 1b 1c 1d 1e 1f"
const from_0x00 = "00 01 02 03 04 05 06 07 08 09 0a 0b 0c 0d 0e 0f"

fn identify_radio(unit: Str, lines: Str) -> CommandResult {
  write_file("unit", unit)
  write_file("capture", "processor radio\n{lines}\n")
  run_command("identify unit capture")
}

fn needs_0x(line_number: Int, word: Str) -> CommandResult {
  refused("capture:{line_number}: '{word}' needs 0x, since a capture's numbers are hexadecimal")
}

test "a captured address or value is refused without its 0x, even if it's 0" with scenarios {
  with_tool(() => {
    pattern = "memory 0x200 {from_0x10}\n"
    expect identify_radio(near_or_far, pattern + "load8 0x200 = 0x17") == printed("radio via far")
    expect identify_radio(near_or_far, pattern + "load8 0x200 = 17") == needs_0x(3, "17")
    expect identify_radio(near_or_far, pattern + "load8 0x200 = 0x17\nload8 513 = 0x16")
      == needs_0x(4, "513")
    expect identify_radio(near_or_far, "memory 512 {from_0x10}\nload8 0x200 = 0x17")
      == needs_0x(2, "512")
    expect identify_radio(near_or_far, "memory 0x0 {from_0x00}\nload8 0x1 = 0") == needs_0x(3, "0")
  })
}

test "a value that's copied from paths is refused until it's given its 0x" with scenarios {
  with_tool(() => {
    unit = """
      bridge plain
        32: straight
      bridge mirror
        32: reverse
      processor radio little widths 32 via plain|mirror
      """
    pattern = "memory 0x200 {from_0x00}\n"
    expect identify_radio(unit, pattern + "load32 0x200 = 03020100") == needs_0x(3, "03020100")
    expect identify_radio(unit, pattern + "load32 0x200 = 0x03020100") == printed("radio via plain")
  })
}

test "-r picks records, and -p can leave out a processor whose path isn't known" with scenarios {
  with_tool(() => {
    write_file(
      "unit",
      """
        bridge plain
          8: straight
        bridge munge
          8: xor 3
        processor a big widths 8 via munge
        processor b big widths 8 via plain
        processor unknown big widths 8 via plain|munge
        record r at 0 like a
          u8 x at 0
        record s at 4 big
          u8 x at 0
        record t at 8 like b
          u8 x at 0
        """,
    )
    expect run_command("layout unit -p a -r t -r r") == printed("""
      r.x: u8 declared at 0x0, in memory at 0x3
        a   8-bit  0x0
      t.x: u8 declared at 0x8, in memory at 0x8
        a   8-bit  0xb
      """)
    expect run_command("recipes unit -p a -r s") == printed("""
      s.x: u8
        a  read   v = load8(0x7);
        a  write  store8(0x7, v);
      """)
  })
}

test "a processor that's named twice is shown once, where it was first named" with scenarios {
  with_tool(() => {
    write_file(
      "unit",
      """
        processor a little widths 16
        processor b big widths 16
        record r at 256 little
          u16 x at 10
        """,
    )
    expect run_command("recipes unit -p a -p a") == printed("""
      r.x: u16
        a  read   v = load16(0x10a);
        a  write  store16(0x10a, v);
      """)
    expect run_command("paths unit -p b -p a -p b") == printed("""
      b
        16-bit  0001 0203 0405 0607 0809 0a0b 0c0d 0e0f
      a
        16-bit  0100 0302 0504 0706 0908 0b0a 0d0c 0f0e
      """)
  })
}

type DashboardProcessor = engine | gauges | display | chimes
type DashboardRecord = status | trip

test "only the first mention of a name counts, and it sets a processor's place" (
  processors: List<DashboardProcessor>,
  records: List<DashboardRecord>,
) with scenarios {
  named = processors.map(processor => "{processor.name}")
  var first_named = List<Text>()
  for name in named { first_named.push_unique(name) }
  each_p = named.map(name => " -p {name}").join("")
  first_p = first_named.map(name => " -p {name}").join("")
  each_r = records.map(record => " -r {record.name}").join("")
  first_r = DashboardRecord.all
    .filter(record => records.has(record))
    .map(record => " -r {record.name}")
    .join("")

  with_tool(() => {
    for (repeated, once) in [
      ("paths dashboard{each_p}", "paths dashboard{first_p}"),
      ("layout dashboard{each_p}{each_r}", "layout dashboard{first_p}{first_r}"),
      ("recipes dashboard{each_p}{each_r}", "recipes dashboard{first_p}{first_r}"),
      ("transfers dashboard{each_p}{each_r}", "transfers dashboard{first_p}{first_r}"),
    ] {
      result = run_command(repeated)
      expect result.exit_code == 0 and result == run_command(once)
      expect first_named.is_empty() or processors_in(result.stdout) == first_named
    }
  })
}

// Lists the dashboard's processors that some output shows, in the order in which they first appear.
fn processors_in(output: Str) -> List<Text> {
  var shown = List<Text>()
  for word in output.words() {
    if DashboardProcessor.from_name(word) is not none { shown.push_unique(word) }
  }

  shown
}

// The narrower processor can't carry `count` in one access.
const small_and_wide = """
  processor small little widths 8
  processor wide big widths 8 16
  record mail at 0x100 little
    u8 kind at 0
    u16 count at 2 last
    u8 body at 4
  """

test "the last field is loaded first and stored last" with scenarios {
  with_tool(() => {
    write_dashboard_with("""
      record mail at 0x100 little
        u32 sender at 0
        u8 ready at 4 last
        u8 kind at 5
        u32 body at 8
      """)
    expect run_command("transfers unit -p gauges -p display") == printed("""
      mail
        gauges   read   load16(0x106)  ready, kind
        gauges   read   load32(0x100)  sender
        gauges   read   load32(0x108)  body
        gauges   write  store32(0x100)  sender
        gauges   write  store32(0x108)  body
        gauges   write  store16(0x106)  ready, kind
        display  read   load64(0x100)  sender, ready, kind
        display  read   load32(0x108)  body
        display  write  store32(0x100)  sender
        display  write  store32(0x108)  body
        display  write  store16(0x104)  ready, kind
      """)
  })
}

const split_count = "unit:5: mail.count is marked last, but small would split it into 2 loads"

test "a last field that would be split is refused, if its record and processor are shown"
    with scenarios {
  with_tool(() => {
    write_file("unit", small_and_wide)
    expect run_command("transfers unit") == refused(split_count)
    expect run_command("transfers unit -p wide -p small") == refused(split_count)
    expect run_command("transfers unit -p wide") == printed("""
      mail
        wide  read   load16(0x102)  count
        wide  read   load8(0x100)  kind
        wide  read   load8(0x104)  body
        wide  write  store8(0x100)  kind
        wide  write  store8(0x104)  body
        wide  write  store16(0x102)  count
      """)
    write_file("unit", small_and_wide + "\nrecord other at 0 big\nu8 x at 0 last")
    expect run_command("transfers unit -p small -r other")
      == printed("other\n  small  read   load8(0x0)  x\n  small  write  store8(0x0)  x")
  })
}

test "header refuses what transfers would for its processor" with scenarios {
  with_tool(() => {
    write_file("unit", small_and_wide)
    write_file("empty", "")
    expect run_command("header unit small") == refused(split_count)
    expect run_command("header unit wide").exit_code == 0
    for (file, rest) in [
      ("x", "a"),
      ("empty", "a"),
      ("prototype", "radio"),
      ("dashboard", "radio"),
      ("dashboard", "engine -r radio"),
    ] {
      result = run_command("header {file} {rest}")
      expect result.exit_code == 2 and result == run_command("transfers {file} -p {rest}")
    }
  })
}

test "header refuses the later of two names that collide, and other commands don't" with scenarios {
  with_tool(() => {
    write_file(
      "unit",
      """
        processor a little widths 8
        record door-lock at 0x100 little
          u8 left-front at 0
          u8 rear at 1
          u8 left_front at 2
        """,
    )
    expect run_command("header unit a")
      == refused("unit:5: the header already has door_lock_get_left_front, from line 3")
    for command in ["paths", "layout", "recipes", "transfers"] {
      expect run_command("{command} unit").exit_code == 0
    }
  })
}

// Lists the structs that a header defines.
fn structs_in(header_text: Str) -> List<Str> {
  header_text.lines().filter_map(line => (try line.strip_prefix("struct ")).strip_suffix(" \{"))
}

test "a header has the chosen records that have fields, and only their names matter"
    with scenarios {
  with_tool(() => {
    write_dashboard_with("""
      record a at 0 big
        u8 x at 0
      record default at 1 big
      record b at 1 big
        u8 x at 0
      record 4wd at 2 big
        u8 x at 0
      """)
    expect run_command("header unit engine")
      == refused("unit:28: 4wd can't be a name in C, since it begins with a digit")
    expect run_command("transfers unit").exit_code == 0
    result = run_command("header unit engine -r b -r default -r a -r b")
    expect result.exit_code == 0 and structs_in(result.stdout) == ["a", "b"]
  })
}

test "the commands that go field by field accept a last field that has to be split" with scenarios {
  with_tool(() => {
    write_file("unit", small_and_wide)
    write_file("plain", small_and_wide.replace(" last", ""))
    expect run_command("recipes unit -p small") == printed("""
      mail.kind: u8
        small  read   v = load8(0x100);
        small  write  store8(0x100, v);
      mail.count: u16
        small  read   v = load8(0x102);
        small  read   v |= load8(0x103) << 8;
        small  write  store8(0x102, v);
        small  write  store8(0x103, v >> 8);
      mail.body: u8
        small  read   v = load8(0x104);
        small  write  store8(0x104, v);
      """)
    for command in ["paths", "layout", "recipes"] {
      expect run_command("{command} unit") == run_command("{command} plain")
    }
  })
}

test "a last field is written by the narrowest store that holds all of it, if there is one"
    with scenarios {
  with_tool(() => {
    write_file(
      "unit",
      "processor p little widths 8 32\nrecord a at 0x100 little size 4\nu16 seq at 1 last",
    )
    expect run_command("recipes unit") == printed("""
      a.seq: u16
        p  read   v = (load32(0x100) >> 8) & 0xffff;
        p  write  store32(0x100, (load32(0x100) & 0xff0000ff) | ((v << 8) & 0xffff00));  // not atomic: rewrites unnamed bytes
      """)
    expect run_command("header unit p").stdout.contains("""
      static inline void a_set_seq(uint64_t lanes_value) \{
        uint64_t lanes_bits;
        lanes_bits = load32(0x100);
        lanes_bits &= 0xff0000ff;
        lanes_bits |= (lanes_value << 8) & 0xffff00;
        store32(0x100, (uint32_t)lanes_bits);  // not atomic: rewrites unnamed bytes
      }
      """)

    write_file(
      "unit",
      """
        processor p little widths 8 32 64
        record a at 0x100 little
          u8  x     at 0
          u16 seq   at 1 last
          u16 plain at 5
        record b at 0x200 little
          u16 seq at 3 last
        record c at 0x300 little
          u16 seq at 7 last
        record d at 0x400 little
          u8 ready at 1 last
        """,
    )
    expect run_command("recipes unit") == printed("""
      a.x: u8
        p  read   v = load8(0x100);
        p  write  store8(0x100, v);
      a.seq: u16
        p  read   v = (load32(0x100) >> 8) & 0xffff;
        p  write  store32(0x100, (load32(0x100) & 0xff0000ff) | ((v << 8) & 0xffff00));  // not atomic: rewrites a.x, unnamed bytes
      a.plain: u16
        p  read   v = (load32(0x104) >> 8) & 0xffff;
        p  write  store8(0x105, v);
        p  write  store8(0x106, v >> 8);
      b.seq: u16
        p  read   v = (load64(0x200) >> 24) & 0xffff;
        p  write  store64(0x200, (load64(0x200) & 0xffffff0000ffffff) | ((v << 24) & 0xffff000000));  // not atomic: rewrites unnamed bytes
      c.seq: u16
        p  read   v = load8(0x307);
        p  read   v |= load8(0x308) << 8;
        p  write  store8(0x307, v);
        p  write  store8(0x308, v >> 8);
      d.ready: u8
        p  read   v = load8(0x401);
        p  write  store8(0x401, v);
      """)
  })
}

const every_command: List<Text> = [
  "paths unit",
  "layout unit",
  "recipes unit",
  "transfers unit",
  "header unit a",
  "identify unit radio",
]

test "every command refuses a record's second last" with scenarios {
  with_tool(() => {
    write_file(
      "unit",
      """
        processor a little widths 8
        record mail at 0x100 little
          u8 ready at 0 last
          u8 body at 1
          u8 done at 2 last
        """,
    )
    for command in every_command {
      expect run_command(command)
        == refused("unit:5: this record already has a field that's marked last")
    }
  })
}

test "every command refuses a size that's out of range, or that runs past the last address"
    with scenarios {
  with_tool(() => {
    for (lines, message) in [
      ("0x100 little size 0", "'0' isn't a size, which is a number from 1 to 65536"),
      (
        "0x100 little size 65537\nu8 x at 0",
        "'65537' isn't a size, which is a number from 1 to 65536",
      ),
      (
        "0xfffffffffffffffc little size 5\nu8 x at 0",
        "the record runs past the end of the 64-bit address space",
      ),
    ] {
      write_file("unit", "processor a little widths 32\nrecord a at {lines}")
      for command in every_command { expect run_command(command) == refused("unit:2: {message}") }
    }
  })
}

const trip_of_12 = """
  record trip at 0x110 little size 12
    u8 number at 0
    u24 fuel at 1
    u32 time at 6

  """

test "a whole write stores a record's padding in place of merging it" with scenarios {
  with_tool(() => {
    write_dashboard_with(trip_of_12)
    expect run_command("transfers unit") == printed("""
      trip
        engine   read   load32(0x110)  number, fuel
        engine   read   load16(0x116)  time
        engine   read   load16(0x118)  time
        engine   write  store32(0x110)  number, fuel
        engine   write  store32(0x114)  time, (padding)
        engine   write  store32(0x118)  time, (padding)
        gauges   read   load32(0x110)  number, fuel
        gauges   read   load16(0x114)  time
        gauges   read   load16(0x11a)  time
        gauges   write  store32(0x110)  number, fuel
        gauges   write  store32(0x114)  time, (padding)
        gauges   write  store32(0x118)  time, (padding)
        display  read   load64(0x110)  number, fuel, time
        display  read   load16(0x118)  time
        display  write  store64(0x110)  number, fuel, time, (padding)
        display  write  store32(0x118)  time, (padding)
        chimes   read   load32(0x110)  number, fuel
        chimes   read   load32(0x114)  time
        chimes   read   load32(0x118)  time
        chimes   write  store32(0x110)  number, fuel
        chimes   write  store32(0x114)  time, (padding)
        chimes   write  store32(0x118)  time, (padding)
      """)
  })
}

test "padding alone is stored too, before the last field" with scenarios {
  with_tool(() => {
    write_dashboard_with("""
      record mail at 0x2000 like gauges size 0x10
        u8 ready at 0 last
        u16 body at 4
      record spare at 0x3000 big size 65536
      """)
    expect run_command("transfers unit -p gauges -p display") == printed("""
      mail
        gauges   read   load8(0x2000)  ready
        gauges   read   load16(0x2004)  body
        gauges   write  store32(0x2004)  body, (padding)
        gauges   write  store32(0x2008)  (padding)
        gauges   write  store32(0x200c)  (padding)
        gauges   write  store32(0x2000)  ready, (padding)
        display  read   load64(0x2000)  ready, body
        display  write  store64(0x2008)  (padding)
        display  write  store64(0x2000)  ready, body, (padding)
      """)
  })
}

test "a store that reaches outside the span is merged and marked" with scenarios {
  with_tool(() => {
    write_dashboard_with("""
      record door at 0x200 big size 7
        u16 code at 0
        u8 open at 4
      record horn at 0x207 little
        u8 on at 0
      """)
    expect run_command("transfers unit -p engine -p chimes") == printed("""
      door
        engine  read   load16(0x200)  code
        engine  read   load8(0x204)  open
        engine  write  store32(0x200)  code, (padding)
        engine  write  store16(0x204)  open, (padding)
        engine  write  store8(0x206)  (padding)
        chimes  read   load32(0x200)  code
        chimes  read   load32(0x204)  open
        chimes  write  store32(0x200)  code, (padding)
        chimes  write  store32(0x204)  open, (padding)  // not atomic: rewrites horn.on
      horn
        engine  read   load8(0x207)  on
        engine  write  store8(0x207)  on
        chimes  read   load32(0x204)  on
        chimes  write  store32(0x204)  on  // not atomic: rewrites door.open, unnamed bytes
      """)
  })
}

test "a field outside its span is refused wherever records are shown, whichever they are"
    with scenarios {
  with_tool(() => {
    status = "record status at 0x100 like gauges size 6\nu32 distance at 0\nu16 speed at 4"
    write_dashboard_with(trip_of_12 + status)
    for command in ["layout unit", "recipes unit", "transfers unit", "header unit engine"] {
      expect run_command("{command} -r trip") == refused(
        "unit:29: status.speed would have a byte at 0x107, outside its record's 0x100 to 0x105"
      )
    }

    expect run_command("paths unit") == run_command("paths dashboard")
  })
}

test "a whole write that would zero another record's field is refused, and nothing else is"
    with scenarios {
  with_tool(() => {
    records = trip_of_12 + "record all at 0 big size 65536\nrecord horn at 0x114 big\nu8 on at 0"
    write_dashboard_with(records)
    for command in ["transfers unit", "transfers unit -r trip", "header unit engine -r trip"] {
      expect run_command(command) == refused(
        "unit:29: a whole write of trip would zero horn.on, which has a byte in its padding at 0x114"
      )
    }

    for command in [
      "layout unit",
      "recipes unit",
      "transfers unit -r horn -r all",
      "header unit engine -r horn",
    ] {
      write_dashboard_with(records)
      result = run_command(command)
      write_dashboard_with(records.replace(" size 12", "").replace(" size 65536", ""))
      expect result.exit_code == 0 and result == run_command(command)
    }
  })
}

test "a recipe leaves padding alone, and calls it unnamed bytes" with scenarios {
  with_tool(() => {
    write_file(
      "unit",
      "processor p little widths 32\nrecord a at 0xfffffffffffffffc little size 4\nu8 x at 0",
    )
    expect run_command("recipes unit") == printed("""
      a.x: u8
        p  read   v = load32(0xfffffffffffffffc) & 0xff;
        p  write  store32(0xfffffffffffffffc, (load32(0xfffffffffffffffc) & 0xffffff00) | (v & 0xff));  // not atomic: rewrites unnamed bytes
      """)
  })
}

test "input that can't be used is refused, and nothing is printed" with scenarios {
  with_tool(() => {
    expect run_command("paths x") == refused("\"x\": no such file or folder")
    expect run_command("paths dashboard -p radio") == refused("there's no processor called radio")
    expect run_command("layout dashboard -r radio") == refused("there's no record called radio")
    expect run_command("identify dashboard radio")
      == refused("radio:2: there's no processor called radio")
    expect run_command("paths prototype") == refused(
      "prototype:20: the path of radio still has candidates. Find its wiring with 'lanes identify'"
    )
    write_file("empty", "")
    expect run_command("layout empty") == refused("no field is described")
    expect run_command("paths empty") == refused("no processor is described")
    write_file("cut", "bridge b\nprocessor p big widths 8\nprocessor q big widths 8 via b")
    expect run_command("paths cut")
      == refused("cut:3: no width is allowed all the way from q to memory")
  })
}

test "a mistake on the last line is refused with its number, and nothing is printed"
    with scenarios {
  with_tool(() => {
    write_file("unit", concat([
      dashboard,
      "\n# Blank lines and comments count.\n  u16 late at 8\n",
    ]))
    for command in [
      "layout unit",
      "recipes unit",
      "recipes unit -r status",
      "transfers unit -r status",
      "header unit engine -r status",
    ] {
      expect run_command(command)
        == refused("unit:36: trip.late and trip.time would share the byte at 0x118")
    }

    write_file("capture", concat([radio, "load16 0x201 = 0x0"]))
    expect run_command("identify prototype capture")
      == refused("capture:6: the address isn't a multiple of 2")
  })
}

test "a comment that ends with a carriage return doesn't hide the load after it" with scenarios {
  with_tool(() => {
    write_file("more", concat([radio, "# From the serial console\rload8 0x200 = 0xa0\r"]))
    expect run_command("identify prototype more") == CommandResult {
      exit_code: 1,
      stderr: "lanes: none of the candidates explains the capture\n",
    }
  })
}

test "a line that isn't UTF-8 is refused with its number, unless that's in its comment"
    with scenarios {
  with_tool(() => {
    latin1_micro = [u8(0xb5)]
    write_file("unit", concat([dashboard, "  u8 ", latin1_micro, "s at 12"]))
    expect run_command("paths unit") == refused("unit:34: this line isn't UTF-8 text")
    write_file("unit", concat([dashboard, "  u8 delay at 12  # in ", latin1_micro, "s"]))
    expect run_command("paths unit") == run_command("paths dashboard")
  })
}

test "identify names a processor alone if it has no bridges" with scenarios {
  with_tool(() => {
    start = "processor engine\nmemory 0x0 01{" 00".repeat(15)}\n"
    write_file("fits", start + "load16 0x0 = 0x1")
    expect run_command("identify dashboard fits") == printed("engine")
    write_file("swapped", start + "load16 0x0 = 0x100")
    expect run_command("identify dashboard swapped").exit_code == 1
  })
}

test "a reader that goes away ends the tool with 141" with scenarios {
  with_tool(() => {
    for command in ["paths dashboard", "--help"] {
      process = start_command(command)
      process.close_output()
      expect process.wait_for_exit(1m) == 141
    }
  })
}

test "help is printed for the command that it follows" with scenarios {
  with_tool(() => {
    expect run_command("paths --help") == printed("""
      usage: lanes paths [options] UNIT
      show each processor's permutation at each width
        -p, --processor NAME  only this processor (can be repeated)
        -h, --help
      """)
  })
}

// Puts another word in place of one of a file's words, or cuts the file short there.
fn damaged(file: [u8], position: u16, new_word: Str?) -> Text {
  var words = file.utf8_lossy().split(' ').map(word => "{word}")
  index = Int(position) % words.size
  if new_word is some(word) { words[index] = word } else { words.truncate(index) }
  words.join(" ")
}

// Words that mean something somewhere in a file, and numbers at the edges of their ranges.
const awkward_words: List<Text> = [
  "", "\n", "#", ":", "|", ",", "é", "0", "1", "15", "16", "64", "-1", "0x", "0xfffffffffffffff0",
  "0xffffffffffffffff", "via", "like", "order", "bridge", "record", "processor", "u64", "u24",
  "last", "0 last", "size", "little size 12\n", "big size 65536\n",
]

test "damaged input gets an answer or a refusal, and never a panic" (position: u16, choice: u8?)
    with scenarios {
  word = choice.map(index => awkward_words[index % awkward_words.size])
  with_tool(() => {
    write_file("unit", damaged(dashboard, position, word))
    write_file("candidates", damaged(prototype, position, word))
    write_file("capture", damaged(radio, position, word))
    for command in [
      "paths unit", "layout unit", "recipes unit", "transfers unit", "header unit chimes",
    ] {
      result = run_command(command)
      expect result.exit_code == if result.stdout.is_empty() { 2 } else { 0 }
    }

    for command in ["identify candidates radio", "identify prototype capture"] {
      result = run_command(command)
      expect if result.stdout.is_empty() {
        result.exit_code is 1 | 2
      } else {
        result.exit_code == 0
      }
    }
  })
}

test "no bytes matter in a comment, and any line of nonsense is refused with its number" (
  bytes: List<u8>,
) with scenarios {
  noise = bytes.filter(byte => byte != '\n' and byte != '\r')
  with_tool(() => {
    for (file, command, next_line) in [
      (prototype, "identify noisy radio", 21),
      (radio, "identify prototype noisy", 6),
    ] {
      write_file("noisy", concat([file, "#", noise]))
      expect run_command(command) == run_command("identify prototype radio")

      write_file("noisy", concat([file, "?", noise]))
      result = run_command(command)
      expect result.exit_code == 2 and result.stdout.is_empty()
      expect result.stderr.starts_with("lanes: noisy:{next_line}: ")
    }
  })
}
