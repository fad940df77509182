import server/scenarios { run_command, write_file }
import ./tool { printed, refused, small_and_wide, split_count, with_tool, write_dashboard_with }

// Lists the structs that a header defines.
fn structs_in(header_text: Str) -> List<Str> {
  header_text.lines().filter_map(line => (try line.strip_prefix("struct ")).strip_suffix(" \{"))
}

test "a header has the swaps and then each record, under guards that hash their code"
    with scenarios {
  with_tool(() => {
    write_file(
      "unit",
      """
        processor p big widths 32
        record door-lock at 0x200 little size 42
          u8 ready at 0 last
          u16 code at 4
        """,
    )
    expect run_command("header unit p") == printed("""
      // Shared records for the processor p, written by 'lanes header'.
      // Before including this, define loadN(address) and storeN(address, value) for N = 32.
      // They have to reach memory in the order in which they're called.
      #include <stdint.h>

      #ifndef LANES_swaps_963f3764609c44db
      #define LANES_swaps_963f3764609c44db LANES_swaps_963f3764609c44db

      static inline uint64_t lanes_swap16(uint64_t lanes_bits) \{
        return ((lanes_bits & 0xff) << 8) | ((lanes_bits >> 8) & 0xff);
      }

      static inline uint64_t lanes_swap32(uint64_t lanes_bits) \{
        return (lanes_swap16(lanes_bits) << 16) | lanes_swap16(lanes_bits >> 16);
      }

      static inline uint64_t lanes_swap64(uint64_t lanes_bits) \{
        return (lanes_swap32(lanes_bits) << 32) | lanes_swap32(lanes_bits >> 32);
      }

      #endif

      #ifndef LANES_door_lock_5faa74ba59fe82ee
      #define LANES_door_lock_5faa74ba59fe82ee LANES_door_lock_5faa74ba59fe82ee

      struct door_lock \{
        uint8_t ready;
        uint16_t code;
      };

      static inline void door_lock_read(struct door_lock *lanes_record) \{
        uint64_t lanes_bits;
        lanes_bits = load32(0x200);
        lanes_record->ready = (uint8_t)(lanes_bits >> 24);
        lanes_bits = load32(0x204);
        lanes_record->code = (uint16_t)(lanes_swap32(lanes_bits) & 0xffff);
      }

      static inline void door_lock_write(const struct door_lock *lanes_record) \{
        uint64_t lanes_bits;
        lanes_bits = lanes_swap16((uint64_t)lanes_record->code) << 16;
        store32(0x204, (uint32_t)lanes_bits);
        lanes_bits = 0;
        for (unsigned lanes_offset = 0; lanes_offset < 0x20; lanes_offset += 4) \{
          store32((0x208 + (uintptr_t)lanes_offset), (uint32_t)lanes_bits);
        }
        lanes_bits = load32(0x228);
        lanes_bits &= 0xffff;
        store32(0x228, (uint32_t)lanes_bits);  // not atomic: rewrites unnamed bytes
        lanes_bits = (uint64_t)lanes_record->ready << 24;
        store32(0x200, (uint32_t)lanes_bits);
      }

      static inline uint8_t door_lock_get_ready(void) \{
        uint64_t lanes_bits;
        uint8_t lanes_value;
        lanes_bits = load32(0x200);
        lanes_value = (uint8_t)(lanes_bits >> 24);
        return lanes_value;
      }

      static inline void door_lock_set_ready(uint64_t lanes_value) \{
        uint64_t lanes_bits;
        lanes_bits = load32(0x200);
        lanes_bits &= 0xffffff;
        lanes_bits |= lanes_value << 24;
        store32(0x200, (uint32_t)lanes_bits);  // not atomic: rewrites unnamed bytes
      }

      static inline uint16_t door_lock_get_code(void) \{
        uint64_t lanes_bits;
        uint16_t lanes_value;
        lanes_bits = load32(0x204);
        lanes_value = (uint16_t)(lanes_swap32(lanes_bits) & 0xffff);
        return lanes_value;
      }

      static inline void door_lock_set_code(uint64_t lanes_value) \{
        uint64_t lanes_bits;
        lanes_bits = load32(0x204);
        lanes_bits &= 0xffff;
        lanes_bits |= lanes_swap16(lanes_value) << 16;
        store32(0x204, (uint32_t)lanes_bits);  // not atomic: rewrites unnamed bytes
      }

      #endif
      """)
  })
}

test "a header has the chosen records that have fields, and only their names matter"
    with scenarios {
  with_tool(() => {
    write_dashboard_with("""
      record a at 0 big
        u8 x at 0
      record default at 1 big
      record b at 1 big
        u8 x at 0
      record 4wd at 2 big
        u8 x at 0
      """)
    expect run_command("header unit engine")
      == refused("unit:28: 4wd can't be a name in C, since it begins with a digit")
    expect run_command("transfers unit").exit_code == 0
    result = run_command("header unit engine -r b -r default -r a -r b")
    expect result.exit_code == 0 and structs_in(result.stdout) == ["a", "b"]
  })
}

test "header refuses what transfers would for its processor" with scenarios {
  with_tool(() => {
    write_file("unit", small_and_wide)
    write_file("empty", "")
    expect run_command("header unit small") == refused(split_count)
    expect run_command("header unit wide").exit_code == 0
    for (file, rest) in [
      ("x", "a"),
      ("empty", "a"),
      ("prototype", "radio"),
      ("dashboard", "radio"),
      ("dashboard", "engine -r radio"),
    ] {
      result = run_command("header {file} {rest}")
      expect result.exit_code == 2 and result == run_command("transfers {file} -p {rest}")
    }
  })
}

test "header refuses the later of two names that collide, and other commands don't" with scenarios {
  with_tool(() => {
    write_file(
      "unit",
      """
        processor a little widths 8
        record door-lock at 0x100 little
          u8 left-front at 0
          u8 rear at 1
          u8 left_front at 2
        """,
    )
    expect run_command("header unit a")
      == refused("unit:5: the header already has door_lock_get_left_front, from line 3")
    for command in ["paths", "layout", "recipes", "transfers"] {
      expect run_command("{command} unit").exit_code == 0
    }
  })
}
