// What records and fields are called in a C header, and which names can't be used there.
import ./memory { PlacedRecord }
import ./syntax { Mistake }

pub fn identifier(name: Str) -> Text { name.replace("-", "_") }

pub fn reader(record: Str) -> Text { identifier("{record}_read") }

pub fn writer(record: Str) -> Text { identifier("{record}_write") }

pub fn getter(record: Str, field: Str) -> Text { identifier("{record}_get_{field}") }

pub fn setter(record: Str, field: Str) -> Text { identifier("{record}_set_{field}") }

// The functions that a header has so far, each with the line that it comes from.
pub type Declared { lines: Map<Text, Int> = Map() }

pub fn Declared.new() -> Declared { Declared {} }

// Fails at the first line whose name wouldn't compile, or would collide with an earlier one. Two
// structs or two members can only collide if their functions do.
pub fn Declared.add_record(edit self, record: PlacedRecord) {
  check(identifier(record.name), record.line_number)
  @add_functions([reader(record.name), writer(record.name)], record.line_number)
  for field in record.fields {
    check(identifier(field.name), field.line_number)
    functions = [getter(record.name, field.name), setter(record.name, field.name)]
    @add_functions(functions, field.line_number)
  }
}

fn Declared.add_functions(edit self, names: [Text], line_number: Int) {
  for name in names {
    check(name, line_number)
    if @lines.get(name) is some(earlier) {
      fail Mistake { line_number, message: "the header already has {name}, from line {earlier}" }
    }

    @lines[name] = line_number
  }
}

fn check(name: Str, line_number: Int) {
  if problem_with(name) is some(problem) {
    fail Mistake { line_number, message: "{name} can't be a name in C, since {problem}" }
  }
}

fn problem_with(name: Str) -> Str? {
  if name.bytes is ['0'..='9', ..] { return "it begins with a digit" }
  if name.bytes is ['_', '_' | 'A'..='Z', ..] { return "such names are kept for the compiler" }
  if keywords.has(name) { return "it's a keyword" }
  if is_stdint_limit(name) or usual_macros.has(name) { return "it's a macro" }
  none
}

// Those of C99 to C23 that don't begin with an underscore, and `asm`, which most compilers add.
const keywords = Set<Text>.of([
  "alignas", "alignof", "asm", "auto", "bool", "break", "case", "char", "const", "constexpr",
  "continue", "default", "do", "double", "else", "enum", "extern", "false", "float", "for", "goto",
  "if", "inline", "int", "long", "nullptr", "register", "restrict", "return", "short", "signed",
  "sizeof", "static", "static_assert", "struct", "switch", "thread_local", "true", "typedef",
  "typeof", "typeof_unqual", "union", "unsigned", "void", "volatile", "while",
])

// Some compilers' <stdint.h> brings in NULL, and GCC and Clang may define the others by default.
const usual_macros: List<Text> = ["NULL", "i386", "linux", "unix"]

// Whether <stdint.h> may define this as a type's limit or width. Its other names are types, and
// macros that take an argument, and neither of those gets in the way of a struct or a member.
fn is_stdint_limit(name: Str) -> Bool {
  (kind, some(limit)) = name.cut_last('_') else return false
  is_signed = kind is "PTRDIFF" | "SIG_ATOMIC" | "WCHAR" | "WINT" or is_sized(kind, "INT")
  match limit {
    "MIN" => is_signed
    "MAX" | "WIDTH" => is_signed or kind == "SIZE" or is_sized(kind, "UINT")
    else => false
  }
}

// Whether this is `stem` and then a size, as in INT8, INT_FAST16 or INTPTR.
fn is_sized(kind: Str, stem: Str) -> Bool {
  size = kind.strip_prefix(stem) else return false
  bits = size.strip_prefix("_LEAST") else size.strip_prefix("_FAST") else size
  size is "PTR" | "MAX" or bits.to_u64() is not none
}
