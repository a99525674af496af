// Something that the clerk has to correct, in a file or at the prompt.
pub data Problem { message: Text }

// A problem on one line of a file.
pub data BadLine { line_number: Int, message: Text }

// Calls `handle` with each line that isn't blank or a comment. Runs of spaces and tabs become one
// space, and the ends are trimmed.
pub fn each_line(text: Str, handle: fn(Str) fails Problem) {
  for index, written in text.lines() {
    line = tidy(written)
    if is_skipped(line) { continue }
    handle(line) catch e { fail BadLine { line_number: index + 1, message: e.message } }
  }
}

pub fn tidy(line: Str) -> Text {
  line.replace("\t", " ").split(' ').filter(part => not part.is_empty()).join(" ")
}

pub fn is_skipped(line: Str) -> Bool { line.is_empty() or line.starts_with("#") }
