table Ending | characters: Str {
  lf         | "\n"
  cr_lf      | "\r\n"
  cr         | "\r"
}

data Line { word: u8?, comment: Text?, ending: Ending }

test "every line is read with its number, whatever the comments and line endings" (
  lines: List<Line>,
) {
  var text = "", written = List<(Int, Text)>()
  for index, line in lines {
    text.add(" ")  // Or else a blank line's LF would join the CR before it.
    if line.word is some(word) {
      text.add("{word}")
      written.push((index + 1, "{word}"))
    }

    if line.comment is some(comment) { text.add("#" + comment.replace("\r", "").replace("\n", "")) }
    text.add(line.ending.characters)
  }

  var found = List<(Int, Text)>()
  each_line(text, (line_number, line) => found.push((line_number, "{line}")))
  expect found == written
}
