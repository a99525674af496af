// One line of a sheet, as the clerk wrote it. Both readers produce these.
import ./lines { is_tidy }

pub type Number = Int where 1 <= it <= 999_999_999  // The shorthand has up to nine digits.

// In an amendment to an amendment, `word` counts the words that the parent inserts.
pub data Place { page: Number, line: Number, word: Number }

pub Place is Shown {
  fn text(self) -> Text { "p{@page} l{@line} w{@word}" }
}

// A page, a line and a word's number, which may be counted on past the end of the line.
pub type Position = (Int, Int, Int)

pub fn Place.position(self) -> Position { (@page, @line, @word) }

pub fn Place.shares_line(self, other: Place) -> Bool { @page == other.page and @line == other.line }

pub type Action = strike | after

pub data Entry {
  id: Text,
  parent: Text?,
  start: Place,
  thru: Place?,  // the last word struck, if the passage is too long to quote in full
  action: Action,
  affected: Text,
  inserted: Text,  // empty if the entry only strikes
}

// The position of the last word that the entry names. Without `thru`, the quote is counted along
// the line that it starts on.
pub fn Entry.end(self) -> Position {
  if @thru is some(end) { return end.position() }
  (@start.page, @start.line, @start.word + @affected.words().count() - 1)
}

// What the minutes need of an entry, to write it on one line and find it again by its id.
pub spec fn is_well_formed(entry: Entry) -> Bool {
  is_id(entry.id)
    and (entry.parent is none or (entry.parent is some(parent) and is_id(parent)))
    and is_tidy(entry.affected)
    and is_tidy(entry.inserted)
}

pub spec fn is_id(text: [u8]) -> Bool {
  text.size > 0 and every byte in text { byte > ' ' and byte is not ':' | '#' }
}
