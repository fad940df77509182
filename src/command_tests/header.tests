import server/scenarios { run_command, write_file }
import ./tool { refused, small_and_wide, split_count, with_tool, write_dashboard_with }

// Lists the structs that a header defines.
fn structs_in(header_text: Str) -> List<Str> {
  header_text.lines().filter_map(line => (try line.strip_prefix("struct ")).strip_suffix(" \{"))
}

test "a header has the chosen records that have fields, and only their names matter"
    with scenarios {
  with_tool(() => {
    write_dashboard_with("""
      record a at 0 big
        u8 x at 0
      record default at 1 big
      record b at 1 big
        u8 x at 0
      record 4wd at 2 big
        u8 x at 0
      """)
    expect run_command("header unit engine")
      == refused("unit:28: 4wd can't be a name in C, since it begins with a digit")
    expect run_command("transfers unit").exit_code == 0
    result = run_command("header unit engine -r b -r default -r a -r b")
    expect result.exit_code == 0 and structs_in(result.stdout) == ["a", "b"]
  })
}

test "header refuses what transfers would for its processor" with scenarios {
  with_tool(() => {
    write_file("unit", small_and_wide)
    write_file("empty", "")
    expect run_command("header unit small") == refused(split_count)
    expect run_command("header unit wide").exit_code == 0
    for (file, rest) in [
      ("x", "a"),
      ("empty", "a"),
      ("prototype", "radio"),
      ("dashboard", "radio"),
      ("dashboard", "engine -r radio"),
    ] {
      result = run_command("header {file} {rest}")
      expect result.exit_code == 2 and result == run_command("transfers {file} -p {rest}")
    }
  })
}

test "header refuses the later of two names that collide, and other commands don't" with scenarios {
  with_tool(() => {
    write_file(
      "unit",
      """
        processor a little widths 8
        record door-lock at 0x100 little
          u8 left-front at 0
          u8 rear at 1
          u8 left_front at 2
        """,
    )
    expect run_command("header unit a")
      == refused("unit:5: the header already has door_lock_get_left_front, from line 3")
    for command in ["paths", "layout", "recipes", "transfers"] {
      expect run_command("{command} unit").exit_code == 0
    }
  })
}
