import ./lines { BadLine }

test "every field is read" {
  text = `A2 to A1 p3 l30 w8 thru p4 l2 w3 strike "The ... end." insert "the ""Act"""`
  expect read_sheet(text) == [
    Entry {
      id: "A2",
      parent: "A1",
      start: Place { page: 3, line: 30, word: 8 },
      thru: Place { page: 4, line: 2, word: 3 },
      action: :strike,
      affected: "The ... end.",
      inserted: `the "Act"`,
    },
  ]
}

test "comments and spacing make no difference" {
  untidy = "\u{feff}# Bill\r\n\r\n A1\tp3  l12 w4 after \" thirty  días \" insert \"more\" \r\n"
  expect read_sheet(untidy) == read_sheet(`A1 p3 l12 w4 after "thirty días" insert "more"`)
  expect read_sheet("").is_empty()
}

const mistakes: List<(Text, Text)> = [
  (`-1 p1 l1 w1 strike "a"`, "an id, such as A1"),
  (`A1 p0 l1 w1 strike "a"`, "a page, such as p3"),
  (`A1 p1 l1000000000 w1 strike "a"`, "a line, such as l12"),
  (`A1 p1 l1 w99999999999999999999 strike "a"`, "a word's number, such as w4"),
  (`A1 p1 l1 w1 delete "a"`, "`strike` or `after`, and the affected words"),
  (`A1 p1 l1 w1 strike a`, "words in quotes"),
  (`A1 p1 l1 w1 strike "a""`, "a closing quote"),
  (`A1 p1 l1 w1 strike "a" insert " "`, "words between the quotes"),
  (`A1 p1 l1 w1 strike "a" "b"`, "`insert` and its words, or the end of the line"),
  (`A1 p1 l1 w1 after "a"`, "`insert` and its words"),
  (`A1 p1 l1 w1 thru p1 l2 w1 after "a" insert "b"`, "`strike` after `thru` and its place"),
]

test "a mistake is reported with its line, and what was expected" {
  for (line, wanted) in mistakes {
    _ = read_sheet("# Bill\n{line}\nnonsense") catch e {
      expect e == BadLine { line_number: 2, message: "expected {wanted}" }
      continue
    }

    panic("accepted {line}")
  }
}

expect read_sheet("A1 p1 l1 w1 strike \"\u{1b}[2J\"") fails BadLine { line_number: 1, .. }

test "a sheet with old Mac line endings isn't read as one long comment" {
  expect read_sheet("# Bill\rA1 p1 l1 w1 strike \"a\"\r") fails BadLine { line_number: 1, .. }
}
