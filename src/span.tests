import ./shorthand

fn span(written: Str) -> Span { Span.of_entry(shorthand.read_sheet("A1 {written}")[0]) }

const cases: List<(Text, Overlap)> = [
  (`p3 l12 w4 strike "d e f"`, :same),
  (`p3 l12 w4 thru p3 l12 w6 strike "d ... f"`, :same),
  (`p3 l12 w6 strike "f"`, :inside),
  (`p3 l12 w4 after "d e" insert "x"`, :inside),
  (`p2 l30 w9 thru p4 l1 w1 strike "a ... z"`, :around),
  (`p3 l12 w6 strike "f g"`, :crossing),
  (`p3 l11 w9 thru p3 l12 w4 strike "a ... d"`, :crossing),
  (`p3 l12 w7 strike "g"`, :apart),
  (`p3 l12 w3 after "c" insert "x"`, :apart),
  (`p3 l12 w6 after "f" insert "x"`, :apart),
  (`p3 l13 w4 strike "d e f"`, :apart),
  (`p4 l12 w4 strike "d e f"`, :apart),
]

test "each way of lying against words 4 to 6" {
  (written, expected) = cases[each(0..cases.size)]
  expect span(written).overlap(span(`p3 l12 w4 strike "d e f"`)) == expected
}

test "an insertion's place doesn't depend on how many words are quoted before it" {
  insertion = span(`p1 l1 w2 after "b" insert "y"`)
  expect span(`p1 l1 w1 after "a b" insert "x"`) == insertion and insertion.is_gap()
  expect not span(`p1 l1 w1 strike "a"`).is_gap()
}

expect span(`p2 l1 w1 thru p1 l9 w9 strike "a"`) fails Problem {
  message: "A1 ends before it starts",
}
