import ./lines { BadLine }

test "each word gets its place, and lines may be empty or skipped" {
  bill = Bill.read("p9 l9 a \"b\np9 l10\np10 l2 # c\"\"")
  expect bill.lines == [(9, 9), (9, 10), (10, 2)]
  expect bill.words == ["a", "\"b", "#", "c\"\""]
  expect bill.places.map(place => "{place}") == ["p9 l9 w1", "p9 l9 w2", "p10 l2 w1", "p10 l2 w2"]
}

test "comments and spacing make no difference to a bill" {
  expect Bill.read("\u{feff}# Bill\r\n\r\n p3\tl12  give \t notice \r\n")
    == Bill.read("p3 l12 give notice")
  expect Bill.read("# Bill").lines.is_empty()
}

expect Bill.read("p1 l1 a\u{a0}b \u{a0}").words == ["a\u{a0}b", "\u{a0}"]
expect Bill.read("p999999999 l999999999").lines == [(999_999_999, 999_999_999)]

const mistakes: List<(Text, Text)> = [
  ("give notice", "expected a page, such as p3"),
  ("p04 l1 a", "expected a page, such as p3"),
  ("p1000000000 l1 a", "expected a page, such as p3"),
  ("p4", "expected a line, such as l12"),
  ("p4 l0 a", "expected a line, such as l12"),
  ("p4 l1st a", "expected a space after the line's number"),
  ("p3 l12 a", "expected a place after p3 l12"),
  ("p3 l11 a", "expected a place after p3 l12"),
  ("p2 l13", "expected a place after p3 l12"),
  ("p4 l1 a\rp4 l2 b", "the line has a control character"),
  ("p4 l1 a\u{202e}b", "the line has a control character"),
  ("# Part 2\u{c}p4 l1 a", "the line has a control character"),
]

test "a bad line of the bill is refused by its number in the file" {
  (line, message) = mistakes[each(0..mistakes.size)]
  _ = Bill.read("# Bill\np3 l12\n\n{line}\nnonsense") catch e {
    expect e == BadLine { line_number: 4, message }
    return
  }

  panic("accepted {line}")
}
