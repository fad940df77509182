// What several commands have in common. Each one's own tests are in command_tests/.
import server/scenarios { run_command, start_command, write_file }
import ./command_tests/tool {
  dashboard, printed, prototype, radio, refused, trip_of_12, with_tool, write_dashboard_with,
}

const every_command: List<Text> = [
  "paths unit",
  "layout unit",
  "recipes unit",
  "transfers unit",
  "header unit a",
  "identify unit radio",
]

type DashboardProcessor = engine | gauges | display | chimes
type DashboardRecord = status | trip

// Lists the dashboard's processors that some output shows, in the order in which they first appear.
fn processors_in(output: Str) -> List<Text> {
  var shown = List<Text>()
  for word in output.words() {
    if DashboardProcessor.from_name(word) is not none { shown.push_unique(word) }
  }

  shown
}

// Puts another word in place of one of a file's words, or cuts the file short there.
fn damaged(file: [u8], position: u16, new_word: Str?) -> Text {
  var words = file.utf8_lossy().split(' ').map(word => "{word}")
  index = Int(position) % words.size
  if new_word is some(word) { words[index] = word } else { words.truncate(index) }
  words.join(" ")
}

// Words that mean something somewhere in a file, and numbers at the edges of their ranges.
const awkward_words: List<Text> = [
  "", "\n", "#", ":", "|", ",", "é", "0", "1", "15", "16", "64", "-1", "0x", "0xfffffffffffffff0",
  "0xffffffffffffffff", "via", "like", "order", "bridge", "record", "processor", "u64", "u24",
  "last", "0 last", "size", "little size 12\n", "big size 65536\n",
]

// The command line and the output.

test "-r picks records, and -p can leave out a processor whose path isn't known" with scenarios {
  with_tool(() => {
    write_file(
      "unit",
      """
        bridge plain
          8: straight
        bridge munge
          8: xor 3
        processor a big widths 8 via munge
        processor b big widths 8 via plain
        processor unknown big widths 8 via plain|munge
        record r at 0 like a
          u8 x at 0
        record s at 4 big
          u8 x at 0
        record t at 8 like b
          u8 x at 0
        """,
    )
    expect run_command("layout unit -p a -r t -r r") == printed("""
      r.x: u8 declared at 0x0, in memory at 0x3
        a   8-bit  0x0
      t.x: u8 declared at 0x8, in memory at 0x8
        a   8-bit  0xb
      """)
    expect run_command("recipes unit -p a -r s") == printed("""
      s.x: u8
        a  read   v = load8(0x7);
        a  write  store8(0x7, v);
      """)
  })
}

test "a processor that's named twice is shown once, where it was first named" with scenarios {
  with_tool(() => {
    write_file(
      "unit",
      """
        processor a little widths 16
        processor b big widths 16
        record r at 256 little
          u16 x at 10
        """,
    )
    expect run_command("recipes unit -p a -p a") == printed("""
      r.x: u16
        a  read   v = load16(0x10a);
        a  write  store16(0x10a, v);
      """)
    expect run_command("paths unit -p b -p a -p b") == printed("""
      b
        16-bit  0001 0203 0405 0607 0809 0a0b 0c0d 0e0f
      a
        16-bit  0100 0302 0504 0706 0908 0b0a 0d0c 0f0e
      """)
  })
}

test "only the first mention of a name counts, and it sets a processor's place" (
  processors: List<DashboardProcessor>,
  records: List<DashboardRecord>,
) with scenarios {
  named = processors.map(processor => "{processor.name}")
  var first_named = List<Text>()
  for name in named { first_named.push_unique(name) }
  each_p = named.map(name => " -p {name}").join("")
  first_p = first_named.map(name => " -p {name}").join("")
  each_r = records.map(record => " -r {record.name}").join("")
  first_r = DashboardRecord.all
    .filter(record => records.has(record))
    .map(record => " -r {record.name}")
    .join("")

  with_tool(() => {
    for (repeated, once) in [
      ("paths dashboard{each_p}", "paths dashboard{first_p}"),
      ("layout dashboard{each_p}{each_r}", "layout dashboard{first_p}{first_r}"),
      ("recipes dashboard{each_p}{each_r}", "recipes dashboard{first_p}{first_r}"),
      ("transfers dashboard{each_p}{each_r}", "transfers dashboard{first_p}{first_r}"),
    ] {
      result = run_command(repeated)
      expect result.exit_code == 0 and result == run_command(once)
      expect first_named.is_empty() or processors_in(result.stdout) == first_named
    }
  })
}

test "help is printed for the command that it follows" with scenarios {
  with_tool(() => {
    expect run_command("paths --help") == printed("""
      usage: lanes paths [options] UNIT
      show each processor's permutation at each width
        -p, --processor NAME  only this processor (can be repeated)
        -h, --help
      """)
  })
}

test "a reader that goes away ends the tool with 141" with scenarios {
  with_tool(() => {
    for command in ["paths dashboard", "--help"] {
      process = start_command(command)
      process.close_output()
      expect process.wait_for_exit(1m) == 141
    }
  })
}

// Input that's refused.

test "input that can't be used is refused, and nothing is printed" with scenarios {
  with_tool(() => {
    expect run_command("paths x") == refused("\"x\": no such file or folder")
    expect run_command("paths dashboard -p radio") == refused("there's no processor called radio")
    expect run_command("layout dashboard -r radio") == refused("there's no record called radio")
    expect run_command("identify dashboard radio")
      == refused("radio:2: there's no processor called radio")
    expect run_command("paths prototype") == refused(
      "prototype:20: the path of radio still has candidates. Find its wiring with 'lanes identify'"
    )
    write_file("empty", "")
    expect run_command("layout empty") == refused("no field is described")
    expect run_command("paths empty") == refused("no processor is described")
    write_file("cut", "bridge b\nprocessor p big widths 8\nprocessor q big widths 8 via b")
    expect run_command("paths cut")
      == refused("cut:3: no width is allowed all the way from q to memory")
  })
}

test "a mistake on the last line is refused with its number, and nothing is printed"
    with scenarios {
  with_tool(() => {
    write_file("unit", concat([
      dashboard,
      "\n# Blank lines and comments count.\n  u16 late at 8\n",
    ]))
    for command in [
      "layout unit",
      "recipes unit",
      "recipes unit -r status",
      "transfers unit -r status",
      "header unit engine -r status",
    ] {
      expect run_command(command)
        == refused("unit:36: trip.late and trip.time would share the byte at 0x118")
    }

    write_file("capture", concat([radio, "load16 0x201 = 0x0"]))
    expect run_command("identify prototype capture")
      == refused("capture:6: the address isn't a multiple of 2")
  })
}

test "a line that isn't UTF-8 is refused with its number, unless that's in its comment"
    with scenarios {
  with_tool(() => {
    latin1_micro = [u8(0xb5)]
    write_file("unit", concat([dashboard, "  u8 ", latin1_micro, "s at 12"]))
    expect run_command("paths unit") == refused("unit:34: this line isn't UTF-8 text")
    write_file("unit", concat([dashboard, "  u8 delay at 12  # in ", latin1_micro, "s"]))
    expect run_command("paths unit") == run_command("paths dashboard")
  })
}

test "every command refuses a record's second last" with scenarios {
  with_tool(() => {
    write_file(
      "unit",
      """
        processor a little widths 8
        record mail at 0x100 little
          u8 ready at 0 last
          u8 body at 1
          u8 done at 2 last
        """,
    )
    for command in every_command {
      expect run_command(command)
        == refused("unit:5: this record already has a field that's marked last")
    }
  })
}

test "every command refuses a size that's out of range, or that runs past the last address"
    with scenarios {
  with_tool(() => {
    for (lines, message) in [
      ("0x100 little size 0", "'0' isn't a size, which is a number from 1 to 65536"),
      (
        "0x100 little size 65537\nu8 x at 0",
        "'65537' isn't a size, which is a number from 1 to 65536",
      ),
      (
        "0xfffffffffffffffc little size 5\nu8 x at 0",
        "the record runs past the end of the 64-bit address space",
      ),
    ] {
      write_file("unit", "processor a little widths 32\nrecord a at {lines}")
      for command in every_command { expect run_command(command) == refused("unit:2: {message}") }
    }
  })
}

test "a field outside its span is refused wherever records are shown, whichever they are"
    with scenarios {
  with_tool(() => {
    status = "record status at 0x100 like gauges size 6\nu32 distance at 0\nu16 speed at 4"
    write_dashboard_with(trip_of_12 + status)
    for command in ["layout unit", "recipes unit", "transfers unit", "header unit engine"] {
      expect run_command("{command} -r trip") == refused(
        "unit:29: status.speed would have a byte at 0x107, outside its record's 0x100 to 0x105"
      )
    }

    expect run_command("paths unit") == run_command("paths dashboard")
  })
}

// Damaged input.

test "damaged input gets an answer or a refusal, and never a panic" (position: u16, choice: u8?)
    with scenarios {
  word = choice.map(index => awkward_words[index % awkward_words.size])
  with_tool(() => {
    write_file("unit", damaged(dashboard, position, word))
    write_file("candidates", damaged(prototype, position, word))
    write_file("capture", damaged(radio, position, word))
    for command in [
      "paths unit", "layout unit", "recipes unit", "transfers unit", "header unit chimes",
    ] {
      result = run_command(command)
      expect result.exit_code == if result.stdout.is_empty() { 2 } else { 0 }
    }

    for command in ["identify candidates radio", "identify prototype capture"] {
      result = run_command(command)
      expect if result.stdout.is_empty() {
        result.exit_code is 1 | 2
      } else {
        result.exit_code == 0
      }
    }
  })
}

test "no bytes matter in a comment, and any line of nonsense is refused with its number" (
  bytes: List<u8>,
) with scenarios {
  noise = bytes.filter(byte => byte != '\n' and byte != '\r')
  with_tool(() => {
    for (file, command, next_line) in [
      (prototype, "identify noisy radio", 21),
      (radio, "identify prototype noisy", 6),
    ] {
      write_file("noisy", concat([file, "#", noise]))
      expect run_command(command) == run_command("identify prototype radio")

      write_file("noisy", concat([file, "?", noise]))
      result = run_command(command)
      expect result.exit_code == 2 and result.stdout.is_empty()
      expect result.stderr.starts_with("lanes: noisy:{next_line}: ")
    }
  })
}
