import ./description

// Returns the part of a header that's for a unit's first record, for its processor p.
fn code_for(text: Str) -> Text {
  unit = description.parse(text)
  memory = Memory.of(unit)
  record(memory.records[0], Viewer.of(unit.processors["p"]), memory)
}

const door_lock = """
  processor p big widths 16
  record door-lock at 0x10 little
    u8 is-open at 0 last
    u24 code at 1
  """

test "a record gets a struct, and functions for the whole of it and for each field" {
  code = code_for(door_lock.replace("u24 code at 1", "u16 code at 2"))
  guard = code.words().get(1) else ""
  expect guard.starts_with("LANES_door_lock_")
  expect code.replace(guard, "GUARD") == """

    #ifndef GUARD
    #define GUARD GUARD

    struct door_lock \{
      uint8_t is_open;
      uint16_t code;
    };

    static inline void door_lock_read(struct door_lock *lanes_record) \{
      uint64_t lanes_bits;
      lanes_bits = load16(0x10);
      lanes_record->is_open = (uint8_t)(lanes_bits >> 8);
      lanes_bits = load16(0x12);
      lanes_record->code = (uint16_t)(lanes_swap16(lanes_bits));
    }

    static inline void door_lock_write(const struct door_lock *lanes_record) \{
      uint64_t lanes_bits;
      lanes_bits = lanes_swap16((uint64_t)lanes_record->code);
      store16(0x12, (uint16_t)lanes_bits);
      lanes_bits = load16(0x10);
      lanes_bits &= 0xff;
      lanes_bits |= (uint64_t)lanes_record->is_open << 8;
      store16(0x10, (uint16_t)lanes_bits);  // not atomic: rewrites unnamed bytes
    }

    static inline uint8_t door_lock_get_is_open(void) \{
      uint64_t lanes_bits;
      uint8_t lanes_value;
      lanes_bits = load16(0x10);
      lanes_value = (uint8_t)(lanes_bits >> 8);
      return lanes_value;
    }

    static inline void door_lock_set_is_open(uint64_t lanes_value) \{
      uint64_t lanes_bits;
      lanes_bits = load16(0x10);
      lanes_bits &= 0xff;
      lanes_bits |= lanes_value << 8;
      store16(0x10, (uint16_t)lanes_bits);  // not atomic: rewrites unnamed bytes
    }

    static inline uint16_t door_lock_get_code(void) \{
      uint64_t lanes_bits;
      uint16_t lanes_value;
      lanes_bits = load16(0x12);
      lanes_value = (uint16_t)(lanes_swap16(lanes_bits));
      return lanes_value;
    }

    static inline void door_lock_set_code(uint64_t lanes_value) \{
      uint64_t lanes_bits;
      lanes_bits = lanes_swap16(lanes_value);
      store16(0x12, (uint16_t)lanes_bits);
    }

    #endif

    """
}

test "a whole write zeroes the padding, and nothing else in the header changes" {
  unit = "processor p big widths 16\nrecord r at 0x10 little\nu8 x at 0"
  plain = code_for(unit)
  padded = code_for(unit.replace("little", "little size 5"))
  expect padded.split_text("\n\n").filter(part => not plain.contains(part))[1..] == [
    """
      static inline void r_write(const struct r *lanes_record) \{
        uint64_t lanes_bits;
        lanes_bits = (uint64_t)lanes_record->x << 8;
        store16(0x10, (uint16_t)lanes_bits);
        lanes_bits = 0;
        store16(0x12, (uint16_t)lanes_bits);
        lanes_bits = load16(0x14);
        lanes_bits &= 0xff;
        store16(0x14, (uint16_t)lanes_bits);  // not atomic: rewrites unnamed bytes
      }
      """,
  ]
}

test "a long run of padding is zeroed by a loop, which may end at the last address" {
  code = code_for("""
    processor p little widths 8 32
    record r at 0xffffffffffffffd3 little size 45
      u8 ready at 0 last
    """)
  expect code.contains("""
    static inline void r_write(const struct r *lanes_record) \{
      uint64_t lanes_bits;
      lanes_bits = 0;
      for (unsigned lanes_offset = 0; lanes_offset < 0x2c; lanes_offset += 4) \{
        store32((0xffffffffffffffd4 + (uintptr_t)lanes_offset), (uint32_t)lanes_bits);
      }
      lanes_bits = (uint64_t)lanes_record->ready;
      store8(0xffffffffffffffd3, (uint8_t)lanes_bits);
    }
    """)
}

test "a member has the smallest type that holds its field" {
  (bits, held_in) =
    each((8, 8), (16, 16), (24, 32), (32, 32), (40, 64), (48, 64), (56, 64), (64, 64))
  expect code_for(door_lock.replace("u24", "u{bits}")).contains("\n  uint{held_in}_t code;\n")
}

test "records that have the same name in C get different guards" {
  other = door_lock.replace("door-lock at 0x10", "door_lock at 0x20")
  expect code_for(door_lock).lines()[1] != code_for(other).lines()[1]
}
