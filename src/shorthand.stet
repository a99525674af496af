// Reads the clerks' shorthand. This replaces `read_sheet` in python/amendment_sheet.py, and has to
// accept exactly the same sheets. The bill's lines have the same numbers and words.
import scan { Scanner }
import ./entry { Action, Entry, Number, Place, is_id, is_well_formed }
import ./lines { Problem, is_tidy }

const letters_and_digits = ascii_set_where(c => c is 'a'..='z' | 'A'..='Z' | '0'..='9')
const id_bytes = ascii_set_where(c => letters_and_digits.has(c) or c is '.' | '_' | '/' | '-')
const digits = ascii_set("0123456789")

// Returns the entries in the sheet's order, or fails at the first bad line.
pub fn read_sheet(text: Str) -> List<Entry> {
  claim if succeeds {
    every entry in result { is_well_formed(entry) }
  }

  var entries = List<Entry>()
  lines.each_line(text, line => entries.push(read_entry(line)))
  entries
}

fn read_entry(line: Str) -> Entry {
  claim if succeeds { is_well_formed(result) }

  check_printable(line)
  var scanner = scan.new(line)
  id = read_id(edit scanner)
  parent: Text? = if scanner.eat(" to ") { read_id(edit scanner) } else { none }
  start = read_place(edit scanner)
  thru: Place? = if scanner.eat(" thru") { read_place(edit scanner) } else { none }
  action = read_action(edit scanner)
  affected = read_words(edit scanner)
  inserted = if scanner.eat(" insert ") { read_words(edit scanner) } else { "" }

  if not scanner.is_at_end() {
    fail expected("`insert` and its words, or the end of the line")
  }

  if action == :after and inserted.is_empty() { fail expected("`insert` and its words") }
  if action == :after and thru is not none { fail expected("`strike` after `thru` and its place") }
  Entry { id, parent, start, thru, action, affected, inserted }
}

// Reads a line of the bill, such as `p3 l12 give notice`, as its page, its number and its words.
pub fn read_bill_line(line: Str) -> (Number, Number, List<Text>) {
  check_printable(line)

  // The spaces are those that stand around a place in an entry.
  padded = " {line} "
  var scanner = scan.new(padded)
  (page, number) = read_page_and_line(edit scanner)
  if not scanner.eat(" ") { fail expected("a space after the line's number") }
  (page, number, scanner.rest.words().map(word => "{word}"))
}

fn check_printable(line: Str) {
  if line.char_list().any(c => is_unprintable(c)) {
    fail Problem { message: "the line has a control character" }
  }
}

// Control characters, line separators and changes of direction could disguise a question.
fn is_unprintable(c: Char) -> Bool {
  Int(c) is 0..=0x1f | 0x7f..=0x9f | 0x2028..=0x202e | 0x2066..=0x2069
}

fn read_id(edit scanner: Scanner) -> Text {
  claim if succeeds { is_id(result) }

  id = scanner.eat_while(id_bytes)
  if id.is_empty() or not letters_and_digits.has(id[0]) { fail expected("an id, such as A1") }
  id
}

fn read_page_and_line(edit scanner: Scanner) -> (Number, Number) {
  page = read_number(edit scanner, " p") else fail expected("a page, such as p3")
  line = read_number(edit scanner, " l") else fail expected("a line, such as l12")
  (page, line)
}

fn read_place(edit scanner: Scanner) -> Place {
  (page, line) = read_page_and_line(edit scanner)
  word = read_number(edit scanner, " w") else fail expected("a word's number, such as w4")
  Place { page, line, word }
}

fn read_number(edit scanner: Scanner, prefix: Str) -> Number? {
  if not scanner.eat(prefix) { return none }
  written = scanner.eat_while(digits)
  if written.starts_with("0") { return none }
  Number.of(try written.to_int())
}

fn read_action(edit scanner: Scanner) -> Action {
  if scanner.eat(" strike ") { return :strike }
  if scanner.eat(" after ") { return :after }
  fail expected("`strike` or `after`, and the affected words")
}

fn read_words(edit scanner: Scanner) -> Text {
  claim if succeeds { is_tidy(result) }

  if not scanner.eat("\"") { fail expected("words in quotes") }
  var words = ""
  loop {
    words.add(scanner.eat_until('"'))
    if not scanner.eat("\"") { fail expected("a closing quote") }
    if not scanner.eat("\"") { break }
    words.push('"')
  }

  // Only a plain space separates words, so a no-break space is a word. `is_blank` would refuse it.
  if words.trim().is_empty() { fail expected("words between the quotes") }
  lines.spaced(words.words().list())
}

fn expected(what: Str) -> Problem { Problem { message: "expected {what}" } }
