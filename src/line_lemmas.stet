// Steps in the proof that a line which is added to a file is read back as it was written.
part of lines

pub proof fn tidy_text_is_kept(text: [u8]) {
  require is_tidy(text)
  claim tidied(text) == text

  if text.size > 0 { no_part_is_empty(text) }
}

proof fn no_part_is_empty(text: [u8]) {
  require is_tidy(text), text.size > 0
  decreases text.size
  claim every part in text.parts(' ') { part.size > 0 }

  end = text.find_or_end(' ')
  if end < text.size { no_part_is_empty(text[end + 1..]) }
}

pub proof fn joining_is_tidy(parts: [[u8]]) {
  require every part in parts { part.size > 0 and is_tidy(part) }
  claim is_tidy(parts.join(" ")) and (parts.size == 0 or parts.join(" ").size > 0)

  if parts.size > 1 { joining_is_tidy(parts[..parts.size - 1]) }
}

pub proof fn lines_are_kept(text: Str, written: [Str]) {
  require written == text.lines()
  claim kept(written) == kept_lines(text)
}

pub spec fn is_ended(text: [u8]) -> Bool { text.size == 0 or text[text.size - 1] == '\n' }

proof fn lines_join(text: [u8], more: [u8]) {
  require is_ended(text)
  decreases text.size
  claim (text + more).line_list() == text.line_list() + more.line_list()

  if text.size > 0 {
    end = text.find_or_end('\n')
    lines_join(text[end + 1..], more)
  }
}

pub proof fn a_line_is_added(text: [u8], line: [u8]) {
  require is_ended(text), is_tidy(line), line.size > 0, line[0] != '#'
  require text.size > 0 or line[0] < 128
  claim kept_lines(text + line + "\n") == kept_lines(text) + [line]

  prove unmarked(text + line + "\n") == unmarked(text) + (line + "\n")

  lines_join(unmarked(text), line + "\n")
  prove (line + "\n").find_or_end('\n') == line.size
  prove (line + "\n").line_list() == [line]
  tidy_text_is_kept(line)
}

// A CR at the very end of a file is part of its last line, until an LF follows it.
pub proof fn ending_the_last_line(text: [u8]) {
  require not is_ended(text)
  require every line in kept_lines(text) { is_tidy(line) }
  claim kept_lines(text + "\n") == kept_lines(text)

  body = unmarked(text)
  prove unmarked(text + "\n") == body + "\n"
  start = (body.find_last_where(byte => byte == '\n') else -1) + 1
  (ended, last) = (body[..start], body[start..])
  prove body == ended + last and body + "\n" == ended + (last + "\n")
  lines_join(ended, last)
  lines_join(ended, last + "\n")
  prove kept(body.line_list()) == kept(ended.line_list()) + kept(last.line_list())
  ending_one_line(last)
}

proof fn ending_one_line(line: [u8]) {
  require not line.has('\n')
  require every each in kept(line.line_list()) { is_tidy(each) }
  claim kept((line + "\n").line_list()) == kept(line.line_list())

  prove (line + "\n").find_or_end('\n') == line.size

  if line.size == 0 {
    prove (line + "\n").line_list() == [line]
    tidy_text_is_kept(line)
  } else if line[line.size - 1] == '\r' {
    rest = line[..line.size - 1]
    prove line == rest + "\r"
    prove line.line_list() == [line] and (line + "\n").line_list() == [rest]
    only_a_comment_ends_in_cr(rest)
    prove is_comment(tidied(line))
    a_comment_may_be_cut(tidied(line), tidied(rest))
  } else {
    prove line.line_list() == [line] and (line + "\n").line_list() == [line]
  }
}

proof fn a_comment_may_be_cut(comment: [u8], start: [u8]) {
  require is_comment(comment), start.is_prefix_of(comment)
  claim start.size == 0 or is_comment(start)
}

proof fn only_a_comment_ends_in_cr(rest: [u8]) {
  spec (shorter, longer) = (tidied(rest), tidied(rest + "\r"))
  claim longer == shorter + "\r" or (shorter.size > 0 and longer == shorter + " \r")

  plain = rest.replace("\t", " ")
  parts = plain.parts(' ')
  (before, last) = (parts[..parts.size - 1], parts[parts.size - 1])
  the_last_part_grows(plain)
  words = before.filter(part => part.size > 0)
  prove longer == (words + [last + "\r"]).join(" ")
  prove shorter == if last.size > 0 { (words + [last]).join(" ") } else { words.join(" ") }
  prove words.size == 0 or words.join(" ").size > 0
}

proof fn the_last_part_grows(text: [u8]) {
  decreases text.size

  spec parts = text.parts(' ')
  claim (text + "\r").parts(' ') == parts[..parts.size - 1] + [parts[parts.size - 1] + "\r"]

  end = text.find_or_end(' ')
  if end < text.size { the_last_part_grows(text[end + 1..]) }
}
