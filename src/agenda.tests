import ./samples { agenda_of, usual_rules }

const sheet = """
  late p10 l1 w1 strike "z"
  grandchild to child p2 l1 w1 strike "y"
  wide p2 l1 w1 strike "a b c" insert "w x"
  narrow p2 l1 w1 strike "a"
  second to wide p2 l1 w2 strike "x"
  child to wide p2 l1 w1 strike "w" insert "y"
  tie p2 l1 w1 strike "a" insert "v"
  early p1 l9 w9 after "q" insert "r"
  """

fn ids(order: Order) -> Text {
  agenda_of(sheet, Rules { ..usual_rules, order }).amendments.map(each => each.entry.id).join(" ")
}

expect ids(:wider_first) == "early grandchild child second wide narrow tie late"
expect ids(:narrower_first) == "early narrow tie grandchild child second wide late"
expect ids(:as_listed) == "late second grandchild child wide narrow tie early"
expect agenda_of("").amendments.is_empty()

const mistakes: List<(Text, Text)> = [
  (`tie p9 l1 w1 strike "a"`, "tie is on the sheet twice"),
  (`X to Y p9 l1 w1 strike "a"`, "X amends Y, which isn't on the sheet"),
  (`X to X p9 l1 w1 strike "a" insert "a"`, "the parents of X go round in a circle"),
  (`X to grandchild p2 l1 w1 strike "y"`, "X is of degree 4, and the rules allow 3"),
  (`X to wide p2 l2 w1 strike "w"`, "X amends wide, so it has to be at p2 l1"),
  (`X to wide p2 l1 w1 thru p3 l1 w1 strike "w"`, "X amends wide, so it has to be at p2 l1"),
  (`X to wide p2 l1 w1 thru p2 l1 w3 strike "w"`, "X names word 3, but wide doesn't insert one"),
  (`X to narrow p2 l1 w1 strike "a"`, "X names word 1, but narrow doesn't insert one"),
  (`X to wide p2 l1 w1 strike "x"`, "X misquotes what wide inserts at word 1"),
  (`X to wide p2 l1 w2 after "x y" insert "z"`, "X misquotes what wide inserts at word 2"),
  (`X to wide p2 l1 w2 thru p2 l1 w1 strike "x"`, "X ends before it starts"),
  (`X p2 l1 w2 strike "b d"`, "wide and X quote different words at p2 l1 w3"),
]

test "a sheet that contradicts itself or the rules is refused" {
  (line, message) = mistakes[each(0..mistakes.size)]
  _ = agenda_of("{sheet}\n{line}") catch problem {
    expect problem is Problem(p) and p.message == message
    return
  }

  panic("accepted {line}")
}

test "a long passage's quote may be shortened" {
  expect agenda_of("{sheet}\nX p2 l1 w1 thru p2 l9 w4 strike \"a ... end\"").find("X") is not none
}
