// What the input files have in common: lines of words, comments, names and numbers.
import ./steps { Width }

// A problem with the line that's being read.
pub data BadLine { message: Text }

pub data Mistake { line_number: Int, message: Text }

pub fn refuse(message: Str) -> never { fail BadLine { message } }

// What utf8_lossy leaves in place of bytes that aren't UTF-8.
const undecoded = "\u{fffd}"

// A line ends with LF, CR LF or CR. This makes them all LF.
fn with_line_feeds(text: Str) -> Text { text.replace("\r\n", "\n").replace("\r", "\n") }

pub fn last_line_number(text: Str) -> Int { max(with_line_feeds(text).lines().size, 1) }

// Passes on each line that isn't blank, without its comment, and adds its number to a failure.
pub fn each_line(text: Str, handle: fn(Int, Str) fails BadLine) {
  for index, whole in with_line_feeds(text).lines() {
    (line, _) = whole.cut('#')
    if line.is_blank() { continue }
    line_number = index + 1
    if line.contains(undecoded) {
      fail Mistake { line_number, message: "this line isn't UTF-8 text" }
    }

    handle(line_number, line.trim()) catch e { fail Mistake { line_number, message: e.message } }
  }
}

pub fn name(word: Str) -> Text {
  if word.is_empty() or not word.bytes.all(c => c.is_letter() or c.is_digit() or c is '_' | '-') {
    refuse("'{word}' isn't a name, which is made of ASCII letters, digits, _ and -")
  }

  word
}

// Reads a decimal number, or a hexadecimal one after 0x.
pub fn number(word: Str) -> u64 {
  value = if word.strip_prefix("0x") is some(digits) { hex(digits) } else { word.to_u64() }
  value else refuse_number(word)
}

pub fn refuse_number(word: Str) -> never {
  refuse("'{word}' isn't a number from 0 to 0xffffffffffffffff")
}

// Whether these are the hexadecimal digits of a number that fits in 64 bits.
pub spec fn is_hex(digits: [u8]) -> Bool {
  digits.size > 0
    and (every digit in digits { digit_of(digit) < 16 })
    and value_of_digits(digits, 16) <= u64.max_value()
}

pub fn hex(digits: Str) -> u64? {
  claim (result is not none) == is_hex(digits.bytes)
  claim if result is some(value) { value == value_of_digits(digits.bytes, 16) }

  if digits.is_empty() { return none }
  var value = u64(0)
  for at, digit in digits.bytes {
    invariant value == value_of_digits(digits.bytes[..at], 16)

    proof valued_on(digits.bytes, 16, at + 1)
    value = (try value.checked_mul(16)) | u64(try digit.to_digit(16))
  }

  value
}

pub fn width(word: Str) -> Width {
  Width.all.first_where(each => word == "{each.bits()}")
    else refuse("'{word}' isn't a width, which is 8, 16, 32 or 64")
}

test "numbers are decimal or hexadecimal, and fit in 64 bits" {
  expect number("010") == 10 and number("0x1F") == 31
  expect number("0xffffffffffffffff") == u64.max_value()
  expect number(each("", "0x", "-1", "1f", "0x1g", "0x10000000000000000")) fails BadLine { .. }
}
