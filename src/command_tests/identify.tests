import server/scenarios { CommandResult, run_command, write_file }
import ./tool { printed, radio, refused, with_tool }

const near_or_far = """
  bridge near
    8: xor 1
  bridge far
    8: xor 7
  processor radio big widths 8 via near|far
  """

const from_0x10 = "10 11 12 13 14 15 16 17 18 19 1a 1b 1c 1d 1e 1f"
const from_0x00 = "00 01 02 03 04 05 06 07 08 09 0a 0b 0c 0d 0e 0f"

fn identify_radio(unit: Str, lines: Str) -> CommandResult {
  write_file("unit", unit)
  write_file("capture", "processor radio\n{lines}\n")
  run_command("identify unit capture")
}

fn needs_0x(line_number: Int, word: Str) -> CommandResult {
  refused("capture:{line_number}: '{word}' needs 0x, since a capture's numbers are hexadecimal")
}

// The wirings and the advice.

test "identify lists every wiring that explains a capture" with scenarios {
  with_tool(() => {
    expect run_command("identify prototype radio") == CommandResult {
      stdout: "radio via plain flipped\nradio via munge mirror\n",
      stderr: "lanes: these wirings all move bytes alike, so no capture can tell them apart\n",
    }

    write_file("less", "processor radio\nmemory 0x0{" 00".repeat(15)} 01\nload8 0xf = 0x1")
    expect run_command("identify prototype less") == CommandResult {
      stdout: "radio via plain plain\nradio via plain mirror\nradio via munge flipped\n"
        + "radio via mirror plain\nradio via mirror mirror\n",
      stderr: "lanes: to rule some out, capture a load16 at offset 0 of 16 different bytes\n",
    }

    // No wiring moves the byte at 0x204 and leaves the one at 0x200.
    write_file("more", concat([radio, "load8 0x200 = 0xa0"]))
    expect run_command("identify prototype more") == CommandResult {
      exit_code: 1,
      stderr: "lanes: none of the candidates explains the capture\n",
    }
  })
}

test "identify names a processor alone if it has no bridges" with scenarios {
  with_tool(() => {
    start = "processor engine\nmemory 0x0 01{" 00".repeat(15)}\n"
    write_file("fits", start + "load16 0x0 = 0x1")
    expect run_command("identify dashboard fits") == printed("engine")
    write_file("swapped", start + "load16 0x0 = 0x100")
    expect run_command("identify dashboard swapped").exit_code == 1
  })
}

test "known bridges are named in their places among the chosen ones" with scenarios {
  unit = """
    bridge plain
      8 32: straight
    bridge turn
      8: xor 1
      32: order 1 2 3 0
    bridge mirror
      8 32: reverse
    processor radio big widths 8 32 via turn plain|turn|mirror mirror turn plain|turn|mirror
    """
  start = """
    memory 0x200 a0 a1 a2 a3 a4 a5 a6 a7 a8 a9 aa ab ac ad ae af
    load32 0x200 = 0xa3a2a1a0
    memory 0x204 11 22
    """
  with_tool(() => {
    expect identify_radio(unit, "{start}\nload8 0x204 = 0x11") == CommandResult {
      stdout: "radio via turn plain mirror turn plain\nradio via turn turn mirror turn turn\n",
      stderr: "lanes: these wirings all move bytes alike, so no capture can tell them apart\n",
    }

    // The second memory line has replaced this byte.
    expect identify_radio(unit, "{start}\nload8 0x204 = 0xa4") == CommandResult {
      exit_code: 1,
      stderr: "lanes: none of the candidates explains the capture\n",
    }
  })
}

test "identify says how to tell the matches apart" with scenarios {
  with_tool(() => {
    write_file(
      "unit",
      """
        bridge plain
          8 16: straight
        bridge crossed
          8: straight
          16: swap-address-bits 2 3
        bridge narrow
          8: straight
        processor a big widths 8 16 via plain|crossed
        processor b big widths 8 16 via plain|narrow
        """,
    )
    loads = "memory 0x0{" 00".repeat(16)}\nload8 0x0 = 0x0"
    write_file("capture", "processor a\n{loads}")
    expect run_command("identify unit capture") == CommandResult {
      stdout: "a via plain\na via crossed\n",
      stderr: "lanes: to rule some out, capture a load16 at offset 4 of 16 different bytes\n",
    }

    write_file("capture", "processor b\n{loads}")
    expect run_command("identify unit capture") == CommandResult {
      stdout: "b via plain\nb via narrow\n",
      stderr: "lanes: only some of these allow 16-bit accesses\n",
    }
  })
}

test "identify suggests a load that every listed wiring allows, if one would help" with scenarios {
  bridges = """
    bridge narrow
      32: straight
    bridge wide
      8 32: straight
    bridge twisted
      8: xor 1
      32: straight
    bridge odd
      32: xor 4
    """
  loads = "memory 0x200 a0 a1 a2 a3 a0 a1 a2 a3 a8 a9 aa ab ac ad ae af\nload32 0x200 = 0xa3a2a1a0"
  load32 = "to rule some out, capture a load32 at offset 0 of 16 different bytes"
  load8 = load32.replace("load32", "load8")
  with_tool(() => {
    for (candidates, advice) in [
      ("narrow|wide|odd", load32),
      ("wide|twisted|odd", load32),
      // No load that they all allow tells these apart, so the advice is their first difference.
      ("narrow|wide", "only some of these allow 8-bit accesses"),
      ("wide|twisted|narrow", load8),
    ] {
      unit = "{bridges}\nprocessor radio little widths 8 32 via {candidates}"
      expect identify_radio(unit, loads) == CommandResult {
        stdout: candidates.split('|').map(name => "radio via {name}\n").join(""),
        stderr: "lanes: {advice}\n",
      }
    }
  })
}

// Reading the capture.

test "a captured address or value is refused without its 0x, even if it's 0" with scenarios {
  with_tool(() => {
    pattern = "memory 0x200 {from_0x10}\n"
    expect identify_radio(near_or_far, pattern + "load8 0x200 = 0x17") == printed("radio via far")
    expect identify_radio(near_or_far, pattern + "load8 0x200 = 17") == needs_0x(3, "17")
    expect identify_radio(near_or_far, pattern + "load8 0x200 = 0x17\nload8 513 = 0x16")
      == needs_0x(4, "513")
    expect identify_radio(near_or_far, "memory 512 {from_0x10}\nload8 0x200 = 0x17")
      == needs_0x(2, "512")
    expect identify_radio(near_or_far, "memory 0x0 {from_0x00}\nload8 0x1 = 0") == needs_0x(3, "0")
  })
}

test "a value that's copied from paths is refused until it's given its 0x" with scenarios {
  with_tool(() => {
    unit = """
      bridge plain
        32: straight
      bridge mirror
        32: reverse
      processor radio little widths 32 via plain|mirror
      """
    pattern = "memory 0x200 {from_0x00}\n"
    expect identify_radio(unit, pattern + "load32 0x200 = 03020100") == needs_0x(3, "03020100")
    expect identify_radio(unit, pattern + "load32 0x200 = 0x03020100") == printed("radio via plain")
  })
}

test "a comment that ends with a carriage return doesn't hide the load after it" with scenarios {
  with_tool(() => {
    write_file("more", concat([radio, "# From the serial console\rload8 0x200 = 0xa0\r"]))
    expect run_command("identify prototype more") == CommandResult {
      exit_code: 1,
      stderr: "lanes: none of the candidates explains the capture\n",
    }
  })
}
