import ./shorthand
import ./span { Point }

fn after_adopting(written: [Str]) -> Text {
  var changes = List<Change>()
  for line in written {
    entry = shorthand.read_sheet("B to A p1 l1 {line}")[0]
    changes.push(Change { span: Span.of_entry(entry), wording: entry.inserted })
  }

  amended("a b c", changes)
}

test "words are struck, replaced and inserted" {
  expect after_adopting([]) == "a b c"
  expect after_adopting([`w1 strike "a b c"`]) == ""
  expect after_adopting([`w2 strike "b" insert "x y"`]) == "a x y c"
  expect after_adopting([`w3 after "c" insert "x"`]) == "a b c x"
}

test "word numbers count the original words, whatever was adopted first" {
  expect after_adopting([`w1 strike "a" insert "x y"`, `w3 strike "c"`]) == "x y b"
  expect after_adopting([`w2 after "b" insert "y"`, `w2 strike "b" insert "x"`]) == "a x y c"
}

test "insertions at one place follow each other, and a wider change replaces what's inside it" {
  insertions = [`w1 after "a" insert "y"`, `w1 after "a" insert "x"`]
  expect after_adopting(insertions) == "a y x b c"
  expect after_adopting([insertions[0], `w2 strike "b"`, `w1 strike "a b" insert "z"`]) == "z c"
}

test "a great many changes are applied without comparing each with every other" {
  count = 200_000
  changes = List.filled_by(count, at => {
    word = Point { page: 1, line: 1, slot: 2 * (count - at) }
    Change { span: Span { first: word, last: word }, wording: "x" }
  })

  expect amended("a ".repeat(count).trim(), changes) == "x ".repeat(count).trim()
}
