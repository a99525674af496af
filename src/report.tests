import ./samples { agenda_of, usual_rules }
import ./sitting { Outcome }

const sheet = """
  A p1 l1 w1 strike "a" insert "x"
  B p1 l1 w1 strike "a b" insert "y"
  C p1 l1 w1 strike "a" insert "z"
  C1 to C p1 l1 w1 strike "z"
  D p2 l1 w1 after "d" insert "x"
  E p2 l1 w1 after "d" insert "y"
  E1 to E p2 l1 w1 strike "y" insert "x"
  F p3 l1 w1 after "f" insert "x"
  F1 to F p3 l1 w1 strike "x"
  G p4 l1 w1 strike "g" insert "x"
  G1 to G p4 l1 w1 strike "x"
  """

const results: List<(Text, Outcome)> = [
  ("A", :adopted),
  ("B", :adopted),
  ("G", :withdrawn),
  ("D", :rejected),
  ("E1", :adopted),
  ("F1", :adopted),
]

test "each amendment is listed once, and each fall is explained" {
  var sitting = Sitting.new(agenda_of(sheet), usual_rules)
  for (id, result) in results {
    sitting.record(sitting.agenda.find(id) else panic("{id}"), result)
  }

  expect status(sitting).join("\n") == """
    A decided: adopted in decision 1, and then replaced by B
    C1 fallen: it amends C, which fell when A was adopted in decision 1
    C fallen: it competes with A, which was adopted in decision 1
    B decided: adopted in decision 2
    D decided: rejected in decision 4
    E1 decided: adopted in decision 5
    E fallen: as amended, it is identical to D, which was rejected in decision 4
    F1 decided: adopted in decision 6
    F pending: page 3, line 1, word 1, after "f" insert nothing
    G1 fallen: it amends G, which was withdrawn in decision 3
    G withdrawn: in decision 3
    """
  expect next_question(sitting)
    == `Next question: F as amended: page 3, line 1, word 1, after "f" insert nothing`
}

expect next_question(Sitting.new(agenda_of(""), usual_rules)) == "No question remains."

test "a question prints the quotes inside its words as they are" {
  sitting = Sitting.new(agenda_of(`A p1 l1 w1 strike "the ""Act""" insert """Law"""`), usual_rules)
  expect question(sitting, 0) == `page 1, line 1, word 1, strike "the "Act"" and insert ""Law""`
}
