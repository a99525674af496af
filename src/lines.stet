// Something that the clerk has to correct, in a file or at the prompt.
pub data Problem { message: Text }

// A problem on one line of a file.
pub data BadLine { line_number: Int, message: Text }

// Calls `handle` with each line that isn't blank or a comment. Runs of spaces and tabs become one
// space, and the ends are trimmed.
pub fn each_line(text: Str, handle: fn(Str) fails Problem) {
  for index, written in text.lines() {
    line = tidy(written)
    if is_skipped(line) { continue }
    handle(line) catch e { fail BadLine { line_number: index + 1, message: e.message } }
  }
}

// Words with one space between them, as `each_line` would give them back.
pub spec fn is_tidy(text: [u8]) -> Bool {
  every at, byte in text {
    byte is not '\t' | '\n' | '\r'
      and (byte != ' ' or (0 < at < text.size - 1 and text[at + 1] != ' '))
  }
}

pub spec fn tidied(line: [u8]) -> [u8] {
  line.replace("\t", " ").parts(' ').filter(part => part.size > 0).join(" ")
}

pub proof fn tidy_text_is_kept(text: [u8]) {
  require is_tidy(text)
  claim tidied(text) == text

  if text.size > 0 {
    prove text.replace("\t", " ") == text
    no_part_is_empty(text)
    prove text.parts(' ').filter(part => part.size > 0) == text.parts(' ')
    parts_rejoin(text, text.parts(' '), " ")
  }
}

proof fn no_part_is_empty(text: [u8]) {
  require is_tidy(text), text.size > 0
  decreases text.size
  claim every part in text.parts(' ') { part.size > 0 }

  end = text.find_or_end(' ')
  if end < text.size { no_part_is_empty(text[end + 1..]) }
}

pub proof fn joining_is_tidy(parts: [[u8]]) {
  require every part in parts { part.size > 0 and is_tidy(part) }
  claim is_tidy(parts.join(" ")) and (parts.size == 0 or parts.join(" ").size > 0)

  if parts.size > 1 { joining_is_tidy(parts[..parts.size - 1]) }
}

// Joins the parts that aren't empty, with a space between them.
pub fn spaced(parts: [Str]) -> Text {
  claim if every part in parts { is_tidy(part) } { is_tidy(result) }
  claim result == parts.filter(part => part.size > 0).join(" ")

  kept = parts.filter(part => not part.is_empty())
  prove if every part in parts { is_tidy(part) } { is_tidy(kept.join(" ")) } by {
    joining_is_tidy(kept)
  }

  kept.join(" ")
}

pub fn tidy(line: Str) -> Text {
  claim result == tidied(line)

  line.replace("\t", " ").split(' ').filter(part => not part.is_empty()).join(" ")
}

pub fn is_skipped(line: Str) -> Bool { line.is_empty() or line.starts_with("#") }
