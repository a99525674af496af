import ./rules { Fate }
import ./samples { agenda_of, usual_rules }

fn sitting_of(sheet: Str, rules: Rules = usual_rules) -> Sitting {
  Sitting.new(agenda_of(sheet, rules), rules)
}

fn Sitting.position(self, id: Str) -> Size { @agenda.find(id) else panic("no {id}") }
fn Sitting.enter(edit self, id: Str, outcome: Outcome) { @record(@position(id), outcome) }
fn Sitting.standing(self, id: Str) -> Standing { @standings[@position(id)] }

const overlapping = """
  A p1 l1 w2 strike "b c" insert "x"
  copy p1 l1 w2 strike "b c" insert "x"
  rival p1 l1 w2 strike "b c" insert "y"
  crossing p1 l1 w3 strike "c d"
  inner p1 l1 w2 strike "b"
  outer p1 l1 w1 strike "a b c d"
  next p1 l1 w4 strike "d"
  """

test "an adoption drops what's identical, competing or nested" {
  wider_than_adopted = each(Fate.all)
  var sitting = sitting_of(overlapping, Rules { ..usual_rules, wider_than_adopted })
  sitting.enter("A", :adopted)
  expect sitting.standing("A") == :decided(0)
  expect sitting.standing("copy") == :fallen(:overtaken(:identical), 0)
  expect sitting.standing("rival") == :fallen(:overtaken(:competing), 0)
  expect sitting.standing("crossing") == :fallen(:overtaken(:competing), 0)
  expect sitting.standing("inner") == :fallen(:overtaken(:nested), 0)
  expect sitting.standing("next") == :pending
  expect sitting.standing("outer")
    == if wider_than_adopted == :falls { :fallen(:overtaken(:wider), 0) } else { :pending }
}

test "a rejection drops only what's identical, if the rules say so, and a withdrawal nothing" {
  identical_to_rejected = each(Fate.all)
  outcome = each(Outcome.rejected, Outcome.withdrawn)
  var sitting = sitting_of(overlapping, Rules { ..usual_rules, identical_to_rejected })
  sitting.enter("A", outcome)
  does_copy_fall = outcome == :rejected and identical_to_rejected == :falls
  expect (sitting.standing("copy") == :fallen(:overtaken(:identical), 0)) == does_copy_fall
  expect sitting.standings.count(each => each == :pending) == if does_copy_fall { 5 } else { 6 }
}

const family = """
  A p1 l1 w1 after "a" insert "x"
  B p1 l1 w1 after "a" insert "y"
  B1 to B p1 l1 w1 strike "y" insert "z"
  B2 to B1 p1 l1 w1 strike "z" insert "x"
  """

test "a vote waits for the amendments to it, and nothing is decided twice" {
  var sitting = sitting_of(family)
  expect sitting.enter("B1", :adopted) fails :waits_for(1)
  sitting.enter("B2", :rejected)
  expect sitting.enter("B2", each(Outcome.all)) fails :not_pending
  expect sitting.decisions.size == 1
}

test "amendments go with a parent that falls or is withdrawn" {
  var sitting = sitting_of(family, Rules { ..usual_rules, rival_insertion: :falls })
  (id, outcome) = each(("A", Outcome.adopted), ("B", Outcome.withdrawn))
  sitting.enter(id, outcome)
  expect ["B1", "B2"].all(child => sitting.standing(child) == :fallen(:with_parent, 0))
}

test "a proposal that's amended into one already voted on falls by that earlier vote" {
  var sitting = sitting_of(family)
  sitting.enter("A", each(Outcome.adopted, Outcome.rejected))
  sitting.enter("B2", :adopted)
  sitting.enter("B1", :adopted)
  expect sitting.standing("B") == :fallen(:overtaken(:identical), 0)
  expect sitting.next_question() is none
}

test "a copy of a rejected proposal waits while it can still be amended" {
  var sitting = sitting_of(family.replace("\"y\"", "\"x\""))
  sitting.enter("A", :rejected)
  expect sitting.standing("B") == :pending
  sitting.enter("B1", :withdrawn)
  expect sitting.standing("B") == :fallen(:overtaken(:identical), 0)
}

test "rejecting a proposal as amended doesn't reject its original wording" {
  var sitting = sitting_of("{family}\nC p1 l1 w1 after \"a\" insert \"y\"")
  sitting.enter("B2", :rejected)
  sitting.enter("B1", :adopted)
  sitting.enter("B", :rejected)
  expect sitting.standing("C") == :pending
}

test "words that only look the same aren't identical" {
  (one, other) = each(("Minister's", "Minister’s"), ("r\u{ed}o", "ri\u{301}o"))
  var sitting = sitting_of("""
    A p1 l1 w1 strike "a" insert "{one}"
    B p1 l1 w1 strike "a" insert "{other}"
    """)
  sitting.enter("A", :rejected)
  expect sitting.standing("B") == :pending
}
