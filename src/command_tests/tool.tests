// Runs the real main on a simulated machine, for the tests of each command in this folder and for
// those in main.tests, which are about several commands.
import server/scenarios { CommandResult, write_file }
import ../main

pub const dashboard: [u8] = embed "../../examples/dashboard.unit"
pub const prototype: [u8] = embed "../../examples/prototype.unit"
pub const radio: [u8] = embed "../../examples/radio.capture"

pub fn with_tool(scene: fn()) {
  files = [("dashboard", dashboard), ("prototype", prototype), ("radio", radio)]
  scenarios.run(main.main, autostart: false, files: files, scene)
}

pub fn printed(lines: Str) -> CommandResult { CommandResult { stdout: "{lines}\n" } }

pub fn refused(message: Str) -> CommandResult {
  CommandResult { exit_code: 2, stderr: "lanes: {message}\n" }
}

// Writes a unit that has the dashboard's processors, and these records in place of its own.
pub fn write_dashboard_with(records: Str) {
  write_file("unit", "{dashboard.utf8_lossy().cut_text("record status").0}{records}")
}

// The narrower processor can't carry `count` in one access.
pub const small_and_wide = """
  processor small little widths 8
  processor wide big widths 8 16
  record mail at 0x100 little
    u8 kind at 0
    u16 count at 2 last
    u8 body at 4
  """

pub const split_count = "unit:5: mail.count is marked last, but small would split it into 2 loads"

pub const trip_of_12 = """
  record trip at 0x110 little size 12
    u8 number at 0
    u24 fuel at 1
    u32 time at 6

  """

// Its bridge twist moves the bytes of each width differently.
pub const twisted = """
  bridge twist
    8: swap-address-bits 0 3
    32: order 1 2 3 0, xor 4
    64: swap-words, swap-bytes
  bridge munge
    8: xor 3
    16: xor 2
    32: straight
  processor dial little widths 8 16 32 64 via twist
  processor gauges big widths 8 16 32 via munge
  record status at 0x100 like gauges
    u16 speed at 4
  record trip at 0x108 big
    u40 time at 5

  """
