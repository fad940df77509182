import ./description
import ./memory { Memory }

// Returns the line number and message with which a header of these records is refused.
fn refusal(lines: [Str]) -> Text {
  var declared = Declared.new()
  for record in Memory.of(description.parse(lines.join("\n"))).records {
    declared.add_record(record) catch e { return "{e.line_number}: {e.message}" }
  }

  "accepted"
}

test "a name that wouldn't compile is refused, for a record or a field" {
  (name, problem) = each(
    ("4wd", "it begins with a digit"),
    ("default", "it's a keyword"),
    ("bool", "it's a keyword"),
    ("static-assert", "it's a keyword"),
    ("_Bool", "such names are kept for the compiler"),
    ("--LINE--", "such names are kept for the compiler"),
    ("SIZE-MAX", "it's a macro"),
    ("INT_LEAST8_MIN", "it's a macro"),
    ("UINTPTR_WIDTH", "it's a macro"),
    ("unix", "it's a macro"),
  )
  message = "{name.replace("-", "_")} can't be a name in C, since {problem}"
  expect refusal(["record {name} at 0 big", "u8 x at 0"]) == "1: {message}"
  expect refusal(["record r at 0 big", "u8 x at 0", "u8 {name} at 1"]) == "3: {message}"
}

test "a name that only looks like those is accepted" {
  name = each("wd4", "Default", "_spare", "MAX", "INTERVAL_MAX", "UINT8_MIN", "INT8_C", "uint8_t")
  expect refusal(["record {name} at 0 big", "u8 {name} at 0"]) == "accepted"
}

test "a record's functions can't have names that are kept for the compiler either" {
  expect refusal(["record - at 0 big", "u8 x at 0"]).starts_with("1: __read can't be a name")
  expect refusal(["record r at 0 big", "u8 - at 0"]) == "accepted"
}

test "the later of two names that collide is refused" {
  expect refusal(["record r at 0 big", "u8 a-b at 0", "u8 a_b at 1"])
    == "3: the header already has r_get_a_b, from line 2"
  expect refusal(["record a-b at 0 big", "u8 x at 0", "record a_b at 1 big", "u8 y at 0"])
    == "3: the header already has a_b_read, from line 1"
}

test "functions can collide even if their records' names don't" {
  expect refusal(["record a at 0 big", "u8 read at 0", "record a_get at 1 big", "u8 x at 0"])
    == "3: the header already has a_get_read, from line 2"
  expect refusal(["record a_set at 0 big", "u8 x at 0", "record a at 1 big", "u8 write at 0"])
    == "4: the header already has a_set_write, from line 1"
  expect refusal(["record a at 0 big", "u8 b_set_c at 0", "record a_get_b at 1 big", "u8 c at 0"])
    == "4: the header already has a_get_b_set_c, from line 2"
}

test "C keeps structs, members and functions apart, and capitals from small letters" {
  lines = ["record a at 0 big", "u8 a_read at 0", "record a_read at 1 big", "u8 a_read at 0"]
  expect refusal(lines) == "accepted"
  expect refusal(["record a at 0 big", "u8 x at 0", "u8 X at 1", "record A at 2 big", "u8 x at 0"])
    == "accepted"
}
