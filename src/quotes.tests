import ./samples { agenda_of }

fn complaint(sheet: Str) -> Text {
  _ = agenda_of(sheet) catch e {
    return if e is Problem(problem) { problem.message } else { "{e}" }
  }

  "accepted"
}

fn of_parent(from: Int, to: Int, quote: Str) -> Text {
  complaint("""
    B1 p1 l1 w1 strike "a" insert "x y z y w"
    B2 to B1 p1 l1 w{from} thru p1 l1 w{to} strike "{quote}"
    """)
}

test "a passage of a parent may be quoted in full, with dots, or by its opening words" {
  quote = each("x y z y", "x ... y", "x … y", "... z y", "x y ...", "x ... z ... y", "x y", "...")
  expect of_parent(1, 4, quote) == "accepted"
}

test "any other quote of it is refused" {
  quote = each(
    "nothing like it",
    "y z",
    "x z",
    "x y z y w",
    "x ... w",
    "x ... z",
    "y ... y",
    "x ... w ... y",
    "x ... z y ... y",
    "x ... z ... z ... y",
    "x...y",
    "X ...",
  )
  expect of_parent(1, 4, quote) == "B2 misquotes what B1 inserts at word 1"
}

expect of_parent(1, 2, "nothing like it") == "B2 misquotes what B1 inserts at word 1"
expect of_parent(2, 2, "y ... y") == "B2 misquotes what B1 inserts at word 2"
expect of_parent(2, 5, "y ... w") == "accepted"
