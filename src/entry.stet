// One line of a sheet, as the clerk wrote it. Both readers produce these.

pub type Number = Int where 1 <= it <= 999_999_999  // The shorthand has up to nine digits.

// In an amendment to an amendment, `word` counts the words that the parent inserts.
pub data Place { page: Number, line: Number, word: Number }

pub Place is Shown {
  fn text(self) -> Text { "p{@page} l{@line} w{@word}" }
}

pub type Action = strike | after

pub data Entry {
  id: Text,
  parent: Text?,
  start: Place,
  thru: Place?,  // the last word struck, if the passage is too long to quote in full
  action: Action,
  affected: Text,
  inserted: Text,  // empty if the entry only strikes
}
