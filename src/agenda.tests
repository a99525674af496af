import ./samples { agenda_of, usual_rules }

const sheet = """
  late p10 l1 w1 strike "z"
  grandchild to child p2 l1 w1 strike "y"
  wide p2 l1 w1 strike "a b c" insert "w x"
  narrow p2 l1 w1 strike "a"
  second to wide p2 l1 w2 strike "x"
  child to wide p2 l1 w1 strike "w" insert "y"
  tie p2 l1 w1 strike "a" insert "v"
  early p1 l9 w9 after "q" insert "r"
  """

fn ids(order: Order) -> Text {
  agenda_of(sheet, Rules { ..usual_rules, order }).amendments.map(each => each.entry.id).join(" ")
}

expect ids(:wider_first) == "early grandchild child second wide narrow tie late"
expect ids(:narrower_first) == "early narrow tie grandchild child second wide late"
expect ids(:as_listed) == "late second grandchild child wide narrow tie early"
expect agenda_of("").amendments.is_empty()

const mistakes: List<(Text, Text)> = [
  (`tie p9 l1 w1 strike "a"`, "tie is on the sheet twice"),
  (`X to Y p9 l1 w1 strike "a"`, "X amends Y, which isn't on the sheet"),
  (`X to X p9 l1 w1 strike "a" insert "a"`, "the parents of X go round in a circle"),
  (`X to grandchild p2 l1 w1 strike "y"`, "X is of degree 4, and the rules allow 3"),
]

test "a sheet that can't be put in order is refused" {
  (line, message) = mistakes[each(0..mistakes.size)]
  _ = agenda_of("{sheet}\n{line}") catch problem {
    expect problem is Problem(p) and p.message == message
    return
  }

  panic("accepted {line}")
}
