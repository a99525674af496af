part line_lemmas

// Something that the clerk has to correct, in a file or at the prompt.
pub data Problem { message: Text }

// A problem on one line of a file.
pub data BadLine { line_number: Int, message: Text }

pub data Line { number: Int, text: Text }

// The lines that aren't blank or a comment. Runs of spaces and tabs become one space, and the ends
// are trimmed.
pub fn numbered(text: Str) -> List<Line> {
  claim result.map(line => line.text) == kept_lines(text)

  written = text.lines()
  var found = List<Line>()
  for index, each in written {
    invariant found.map(line => line.text) == kept(written[..index])

    line = tidy(each)
    if not is_skipped(line) { found.push(Line { number: index + 1, text: line }) }
  }

  proof lines_are_kept(text, written)
  found
}

pub fn Line.blame(self, problem: Problem) -> BadLine {
  BadLine { line_number: @number, message: problem.message }
}

pub fn each_line(text: Str, handle: fn(Str) fails Problem) {
  for line in numbered(text) {
    handle(line.text) catch e { fail line.blame(e) }
  }
}

// Words with one space between them, as `numbered` would give them back.
pub spec fn is_tidy(text: [u8]) -> Bool {
  every at, byte in text {
    byte is not '\t' | '\n' | '\r'
      and (byte != ' ' or (0 < at < text.size - 1 and text[at + 1] != ' '))
  }
}

pub spec fn tidied(line: [u8]) -> [u8] {
  line.replace("\t", " ").parts(' ').filter(part => part.size > 0).join(" ")
}

// What `numbered` keeps, given the lines as they're written.
pub spec fn kept(written: [[u8]]) -> [[u8]] {
  written.map(line => tidied(line)).filter(line => line.size > 0 and not is_comment(line))
}

spec fn is_comment(line: [u8]) -> Bool {
  line.size > 0
    and line[0] == '#'
    and every each in line_breaks { not line[..line.size - 1].contains(each) }
}

pub spec fn kept_lines(text: [u8]) -> [[u8]] { kept(unmarked(text).line_list()) }

spec fn unmarked(text: [u8]) -> [u8] {
  if text.starts_with("\u{feff}") { text[3..] } else { text }
}

// Joins the parts that aren't empty, with a space between them.
pub fn spaced(parts: [Str]) -> Text {
  claim if every part in parts { is_tidy(part) } { is_tidy(result) }
  claim result == parts.filter(part => part.size > 0).join(" ")

  kept = parts.filter(part => not part.is_empty())
  prove if every part in parts { is_tidy(part) } { is_tidy(kept.join(" ")) } by {
    joining_is_tidy(kept)
  }

  kept.join(" ")
}

pub fn tidy(line: Str) -> Text {
  claim result == tidied(line)

  line.replace("\t", " ").split(' ').filter(part => not part.is_empty()).join(" ")
}

// Only LF ends a line here, but an editor may start a new one at any of these.
const line_breaks: List<Text> = ["\r", "\u{b}", "\u{c}", "\u{85}", "\u{2028}", "\u{2029}"]

// What follows a break doesn't look like part of a comment, so that line is left to be refused. Its
// last byte hides nothing, and may be the CR of a file that lacks its last LF.
pub fn is_skipped(line: Str) -> Bool {
  claim result == (line.size == 0 or is_comment(line))

  if not line.starts_with("#") { return line.is_empty() }
  not line_breaks.any(each => line.bytes[..line.size - 1].contains(each))
}
