import ./lines { BadLine }

const sheet = """
  A1 p3 l12 w4 strike "thirty days" insert "sixty días"
  A2 to A1 p3 l12 w1 after "sixty" insert "so-called ""working"" bank"
  3.b/x p3 l30 w8 thru p999999999 l2 w3 strike "The ... end."
  """

expect compare(sheet) == :agree(3)
expect compare("") == :agree(0)
expect compare("{sheet}\nnonsense") fails BadLine { line_number: 4, .. }

// Whichever way it goes, both readers have to go the same way.
fn expect_agreement(text: Str) {
  verdict = compare(text) catch _ { return }
  expect verdict is :agree(_)
}

const pieces: List<Text> = [
  "",
  " ",
  "\t",
  "\n",
  "\r",
  "\r\n",
  "\"",
  "\"\"",
  "#",
  "0",
  "7",
  "a",
  "-",
  "é",
  "٣",
  "\u{a0}",
  "\u{0}",
  "\u{c}",
  "\u{85}",
  "\u{200b}",
  "\u{200f}",
  "\u{2028}",
  "\u{202e}",
  "\u{2069}",
  "\u{3000}",
  "\u{feff}",
  " to A1",
  " thru p1 l1 w1",
  " insert \"x\"",
]

fn spliced(text: Str, at: Int, removed: Int, piece: Str) -> Text {
  characters = text.char_list().map(c => "{c}")
  characters[..at].join("") + piece + characters[min(at + removed, characters.size)..].join("")
}

test "the readers agree on every slip of one character" {
  set_time_limit(120s)
  for at in 0..=sheet.char_count() {
    for piece in pieces {
      for removed in 0..=1 { expect_agreement(spliced(sheet, at, removed, piece)) }
    }
  }
}

test "the readers agree after several slips" (slips: [(u8, u8, u8); 3]) {
  var text = copy sheet
  for (at, removed, piece) in slips {
    place = Int(at) % (text.char_count() + 1)
    text = spliced(text, place, removed % 8, pieces[Int(piece) % pieces.size])
  }

  expect_agreement(text)
}

test "the readers agree on any text, alone or as an entry's words" (text: Text) {
  expect_agreement(text)
  expect_agreement("A1 p1 l1 w1 strike \"{text}\"")
}

test "a no-break space is a word to both readers" {
  line = "A1 p1 l1 w1 strike \"a\" insert \"\u{a0}\""
  expect compare(line) == :agree(1)
  expect shorthand.read_sheet(line)[0].inserted == "\u{a0}"
}

// A slip in a long quote leaves other words there, so it can't show what counts as an empty one.
test "the readers agree on every quote of one or two pieces" {
  set_time_limit(120s)
  for first in pieces {
    for second in pieces {
      expect_agreement("A1 p1 l1 w1 strike \"{first}{second}\"")
      expect_agreement("A1 p1 l1 w1 after \"a\" insert \"{first}{second}\"")
    }
  }
}

test "the readers agree on every comment that ends in one or two pieces" {
  set_time_limit(120s)
  for first in pieces + ["\u{b}", "\u{2029}"] {
    for second in pieces {
      expect_agreement("# Bill{first}{second}")
      expect_agreement("# Bill{first}{second}\n{sheet}")
    }
  }
}

test "each field that differs is named" {
  var entries = shorthand.read_sheet(sheet)
  entries[1].parent = none
  entries[1].start.line = 21
  Legacy.read_sheet.answer_next(:entries(entries))
  expect compare(sheet)
    == :differ(["entry 2: parent was [] and is [A1]; start was [p3 l21 w1] and is [p3 l12 w1]"])
}

test "a lost entry or a one-sided refusal is a difference" {
  Legacy.read_sheet.answer_next(:entries([]))
  expect compare(sheet) == :differ(["the old reader finds 0 entries, and the new one 3"])
  Legacy.read_sheet.answer_next(:bad_line(2))
  expect compare(sheet) == :differ(["only the old reader stops at line 2"])
  Legacy.read_sheet.answer_next(:entries([]))
  expect compare("A1")
    == :differ(["only the new reader stops at line 1: expected a page, such as p3"])
}

test "a writer that refuses, drops or garbles entries is caught" {
  Legacy.write_sheet.answer_next(each(none, some(""), some("nonsense")))
  expect compare(sheet)
    == :differ(["the new reader doesn't get these entries back from the old writer"])
}
