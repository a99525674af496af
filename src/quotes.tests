import ./samples { agenda_of }

fn complaint(sheet: Str) -> Text {
  _ = agenda_of(sheet) catch e {
    return if e is Problem(problem) { problem.message } else { "{e}" }
  }

  "accepted"
}

fn of_parent(from: Int, to: Int, quote: Str) -> Text {
  complaint("""
    B1 p1 l1 w1 strike "a" insert "x y z y w"
    B2 to B1 p1 l1 w{from} thru p1 l1 w{to} strike "{quote}"
    """)
}

test "a passage of a parent may be quoted in full, with dots, or by its opening words" {
  quote = each("x y z y", "x ... y", "x … y", "... z y", "x y ...", "x ... z ... y", "x y", "...")
  expect of_parent(1, 4, quote) == "accepted"
}

test "a quote that doesn't stand for its parent's passage is refused" {
  quote = each(
    "nothing like it",
    "y z",
    "x z",
    "x y z y w",
    "x ... w",
    "x ... z",
    "y ... y",
    "x ... w ... y",
    "x ... z y ... y",
    "x ... z ... z ... y",
    "x...y",
    "X ...",
  )
  expect of_parent(1, 4, quote) == "B2 misquotes what B1 inserts at word 1"
}

expect of_parent(1, 2, "nothing like it") == "B2 misquotes what B1 inserts at word 1"
expect of_parent(2, 2, "y ... y") == "B2 misquotes what B1 inserts at word 2"
expect of_parent(2, 5, "y ... w") == "accepted"

fn beside_others(passage: Str) -> Text {
  complaint("""
    A p1 l1 w2 strike "b c"
    B p2 l5 w1 after "x y" insert "z"
    C {passage}
    """)
}

test beside_others {
  `p1 l1 w1 thru p2 l5 w2 strike "a b ... v w x y"` => "accepted"
  `p1 l1 w1 thru p2 l5 w2 strike "a ... q ... y"`   => "accepted"
  `p1 l1 w1 thru p2 l5 w2 strike "a b"`             => "accepted"
  `p1 l1 w2 thru p1 l1 w3 strike "b ... c"`         => "accepted"
  `p1 l1 w1 thru p2 l5 w2 strike "a b d ... y"`     => "A and C quote different words at p1 l1 w3"
  `p1 l1 w2 thru p1 l1 w3 strike "nothing like"`    => "A and C quote different words at p1 l1 w2"
  `p1 l1 w1 thru p2 l5 w1 strike "a ... y"`         => "B and C quote different words at p2 l5 w1"
  `p1 l1 w2 thru p2 l5 w2 strike "b...y"`           => "A and C quote different words at p1 l1 w2"
  `p1 l1 w2 thru p2 l5 w2 strike "b . . . y"`       => "A and C quote different words at p1 l1 w3"
  `p1 l1 w1 thru p1 l1 w2 strike "a b c"`           => "C quotes more words than its passage has"
}

test "without `thru`, dots in the bill are a mistake, and in a parent a word like any other" {
  expect beside_others(`p1 l1 w2 strike "... c"`)
    == "C has dots in the words that it strikes, so it needs `thru`"
  expect beside_others(`to B p2 l5 w1 strike "..."`) == "C misquotes what B inserts at word 1"
}

// What a quote is drawn from. The longer pieces make dots, and near misses, common.
table Piece      | written: Str {
  letter         | "a"
  stop           | "."
  two_stops      | ".."
  spaced_stop    | ". "
  spaced_stops   | ". ."
  ellipsis       | "…"
  space          | " "
  tab            | "\t"
  no_break_space | "\u{a0}"
}

// An ellipsis, or three stops that are all joined, or all have spaces or tabs between them.
fn shows_dots(quote: Str) -> Bool {
  between_stops = quote.split('.').list()
  for at in 2..between_stops.size - 1 {
    gaps = between_stops[at - 1..=at]
    if gaps.all(gap => gap.is_empty()) { return true }
    if gaps.all(gap => not gap.is_empty() and gap.trim().is_empty()) { return true }
  }

  quote.char_list().has('…')
}

test "dots are refused just where the bill is quoted without `thru`" (pieces: [Piece; 4]) {
  quote = pieces.map(piece => piece.written).join("")
  if quote.trim().is_empty() { return }

  (strike, after) = if shows_dots(quote) {
    (
      "A has dots in the words that it strikes, so it needs `thru`",
      "A has dots in its `after`: quote only the words just before the insertion",
    )
  } else {
    ("accepted", "accepted")
  }

  expect complaint("A p1 l1 w1 strike \"{quote}\"") == strike
  expect complaint("A p1 l1 w1 after \"{quote}\" insert \"x\"") == after
  expect complaint("""
    A p1 l1 w1 thru p1 l2 w9 strike "{quote}" insert "{quote}"
    A1 to A p1 l1 w1 strike "{quote}"
    A2 to A p1 l1 w1 after "{quote}" insert "x"
    B p2 l1 w1 strike "b" insert "{quote}"
    """)
    == "accepted"
}
