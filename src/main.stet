// The command line of lanes. This is the only module that reads files or prints.
import cli
import io
import system
import ./ambiguity { Verdict }
import ./c_names
import ./capture { Capture }
import ./description { Description }
import ./header
import ./identify
import ./memory { Memory, PlacedRecord }
import ./report
import ./syntax
import ./transfer
import ./viewer { Viewer }

// Works out how shared memory appears to processors whose bridges move bytes around.
data Options { command: Command }

type Command =
  | paths(unit: cli.File, PathOptions)  // show each processor's permutation at each width
  | layout(unit: cli.File, FieldOptions)  // show where each field appears to each processor
  | recipes(unit: cli.File, FieldOptions)  // show how each processor reads and writes each field
  | transfers(unit: cli.File, FieldOptions)  // show how each processor exchanges whole records
  | header(unit: cli.File, processor: Text, HeaderOptions)  // print a C header for a processor
  | identify(unit: cli.File, capture: cli.File)  // list the wirings that explain a test pattern

data PathOptions {
  processor: List<Text>,  // only this processor
}

data FieldOptions {
  processor: List<Text>,  // only this processor
  record: List<Text>,     // only this record
}

data HeaderOptions {
  record: List<Text>,  // only this record
}

Options is cli.Cli { command as "COMMAND" }
PathOptions is cli.Cli { processor as "-p --processor NAME" }
HeaderOptions is cli.Cli { record as "-r --record NAME" }

FieldOptions is cli.Cli {
  processor as "-p --processor NAME", record as "-r --record NAME"
}

// Input that can't be used, with the message for the user.
data Refusal { message: Text }

// Reads a file and passes on its text, adding the file's name to any mistake that's found in it.
fn with_file<T: Owned>(file: cli.File, use: fn(Str) -> T fails syntax.Mistake | Refusal) -> T {
  contents = io.read(file.path()) catch e { fail Refusal { message: "{e}" } }
  use(contents.utf8_lossy()) catch syntax.Mistake(mistake) {
    fail Refusal { message: "{file.text()}:{mistake.line_number}: {mistake.message}" }
  }
}

// Returns the processors with these names, once each, or all of them if there are no names.
fn choose_viewers(unit: Description, names: [Text]) -> List<Viewer> {
  if unit.processors.is_empty() { fail Refusal { message: "no processor is described" } }
  if names.is_empty() {
    return unit.processors.map((_, processor) => Viewer.of(processor))
  }

  Set.of(names).map(name => Viewer.of(unit.processors.get(name)
    else fail Refusal { message: "there's no processor called {name}" }))
}

// What a command is asked to show.
data Selection {
  memory: Memory,            // has every record, since a store may rewrite one that isn't shown
  record_names: List<Text>,  // all are shown if there are none
  viewers: List<Viewer>,
}

// Fails if a name is unknown, if any record's field can't be placed, or if a chosen processor has
// no usable path.
fn Selection.parse(text: Str, processor_names: [Text], record_names: [Text]) -> Selection {
  unit = description.parse(text)
  for name in record_names {
    if not unit.records.has(name) { fail Refusal { message: "there's no record called {name}" } }
  }

  memory = Memory.of(unit)
  if memory.records.is_empty() { fail Refusal { message: "no field is described" } }
  Selection { memory, record_names, viewers: choose_viewers(unit, processor_names) }
}

// In the description's order.
fn Selection.records(self) -> List<read PlacedRecord> {
  var chosen = List<read PlacedRecord>()
  for record in @memory.records {
    if @record_names.is_empty() or @record_names.has(record.name) { chosen.push(record) }
  }

  chosen
}

fn Selection.check_padding_and_last(self) {
  for record in @records() {
    @memory.check_padding(record)
    for viewer in @viewers { transfer.check_last(viewer.name, viewer.path, record) }
  }
}

fn Selection.check_c_names(self) {
  var declared = c_names.Declared.new()
  for record in @records() { declared.add_record(record) }
}

// Returns the exit code.
fn print_wirings(captured: Capture) -> u8 {
  var verdict = Verdict.no_match
  io.with_stdout(add => {
    verdict =
      identify.each_wiring(captured, choices => add(report.choice(captured.processor, choices)))
  })

  exit_code: u8 = if verdict is :no_match { 1 } else { 0 }
  if report.advice(verdict) is some(message) { say(exit_code, message) } else { exit_code }
}

// Prints a message on standard error, and returns the exit code.
fn say(exit_code: u8, message: Str) -> u8 {
  io.report(exit_code, "lanes: {system.unquoted_line(message)}")
}

// Returns the exit code.
fn run(command: Command) -> u8 {
  // Each command checks all of its input before it prints anything.
  claim if fails Refusal(_) { io.with_stdout never called }
  claim never uses Stdout except [io.with_stdout]

  match command {
    :paths(file, options) => {
      viewers = with_file(file, text => choose_viewers(description.parse(text), options.processor))
      io.with_stdout(add => for viewer in viewers { add(report.path(viewer)) })
    }
    :layout(file, options) => {
      shown = with_file(file, text => Selection.parse(text, options.processor, options.record))
      io.with_stdout(
        add => for record in shown.records() {
          for field in record.fields { add(report.layout(field, shown.viewers)) }
        }
      )
    }
    :recipes(file, options) => {
      shown = with_file(file, text => Selection.parse(text, options.processor, options.record))
      io.with_stdout(
        add => for record in shown.records() {
          for field in record.fields { add(report.recipes(field, shown.viewers, shown.memory)) }
        }
      )
    }
    :transfers(file, options) => {
      shown = with_file(file, text => {
        selection = Selection.parse(text, options.processor, options.record)
        selection.check_padding_and_last()
        selection
      })

      io.with_stdout(
        add => for record in shown.records() {
          add(report.transfers(record, shown.viewers, shown.memory))
        }
      )
    }
    :header(file, processor, options) => {
      shown = with_file(file, text => {
        selection = Selection.parse(text, [processor], options.record)
        selection.check_padding_and_last()
        selection.check_c_names()
        selection
      })

      viewer = shown.viewers[0]
      io.with_stdout(add => {
        add(header.opening(viewer))
        for record in shown.records() { add(header.record(record, viewer, shown.memory)) }
      })
    }
    :identify(unit_file, capture_file) => {
      unit = with_file(unit_file, text => description.parse(text))
      return print_wirings(with_file(capture_file, text => capture.parse(text, unit)))
    }
  }

  0
}

// Returns the exit code.
fn run_command_line() -> u8 {
  options = cli.read<Options>("lanes", prints_help: false) catch e {
    if e.reason is not :help { return cli.report(e) }
    io.with_stdout(add => for line in e.help { add("{line.unquoted()}\n") })
    return 0
  }

  run(options.command)
}

fn main() -> u8 {
  // Nothing is printed except by io.with_stdout, which fails if its output is lost.
  claim never uses Stdout except [io.with_stdout, cli.read, cli.report]
  claim Console.line never called and Console.print never called  // not even by those two

  run_command_line() catch failure {
    match failure {
      Refusal(refusal) => say(2, refusal.message)
      io.Error(e) => say(3, "the output is incomplete: {e}")
    }
  }
}
