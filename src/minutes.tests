import ./lines { BadLine }
import ./rules { Fate }
import ./samples { agenda_of, usual_rules }

const sheet = """
  A p1 l1 w1 strike "a" insert "x"
  A1 to A p1 l1 w1 strike "x" insert "y: z"
  B p1 l1 w1 strike "a"
  C p2 l1 w1 strike "c"
  """

// Minutes that are already saved look like this, and have to stay readable.
const saved = """
  rules: identical_to_rejected falls, wider_than_adopted stands, rival_insertion stands
  A1 adopted: in A, word 1, strike "x" and insert "y: z"
  A adopted: page 1, line 1, word 1, strike "a" and insert "y: z"
  """

fn reopen(text: Str, on: Str = sheet) -> Minutes { Minutes.read(agenda_of(on), usual_rules, text) }

fn complaint(text: Str, on: Str) -> Text {
  _ = reopen(text, on) catch BadLine(bad) { return "{bad.line_number}: {bad.message}" }
  "accepted"
}

test "results are written down, and read back to the same sitting" {
  start = each("", "# Tuesday")
  var minutes = reopen(start)
  expect minutes.enter("A1 adopted") == [0]
  expect minutes.enter("A adopted") == [1, 2]
  expect minutes.text == "{start}\n{saved}\n".trim_start()
  expect reopen(minutes.text) == minutes
}

test "whatever a file was left ending in, the next result reads back" {
  start = each("", "\u{feff}", "\u{feff}# Tuesday\n", "{saved}\r\n", "{saved} \t", "{saved}\n")
  var minutes = reopen(start + each("", " ", "\n\t", "\n# Lunch\r"))
  _ = minutes.enter("C withdrawn")
  expect reads_back(minutes)
}

test "a result gets its own line, even if the file lacks its last line ending" {
  var minutes = reopen(saved)
  _ = minutes.enter("C withdrawn")
  expect minutes.text == "{saved}\nC withdrawn: page 2, line 1, word 1, strike \"c\"\n"
}

const refusals: List<(Text, Text)> = [
  ("A1", "expected an id, and then adopted, rejected or withdrawn"),
  ("A1 adopted twice", "expected an id, and then adopted, rejected or withdrawn"),
  ("Z adopted", "Z isn't on the sheet"),
  ("A adopted", "the question is on A1, not A"),
  ("B rejected", "the question is on A1, not B"),
  ("C adopted", "C isn't pending (C withdrawn: in decision 1)"),
  ("A1 A", "expected an id, and then adopted, rejected or withdrawn"),
  ("adopted", "expected an id, and then adopted, rejected or withdrawn"),
  ("A1 C withdrawn", "C isn't pending (C withdrawn: in decision 1)"),
  ("A1 B A1 withdrawn", "A1 is named twice"),
  ("A1 A B adopted", "B would fall before its turn in the bloc, by the result on A"),
]

test "a result that's refused changes nothing" {
  var minutes = reopen("")
  _ = minutes.enter("C withdrawn")
  before = copy minutes
  (typed, message) = refusals[each(0..refusals.size)]
  _ = minutes.enter(typed) catch problem {
    expect problem.message == message and minutes == before
    return
  }

  panic("accepted {typed}")
}

test "a late amendment joins the sitting, and may fall by an earlier decision" {
  minutes = reopen(saved, "L p1 l1 w1 strike \"a\" insert \"w\"\n{sheet}")
  expect report.status(minutes.sitting)[0]
    == "L fallen: it competes with A, which was adopted in decision 2"
}

test "an entry that has fallen may be corrected or removed" {
  fallen = `B p1 l1 w1 strike "a"`
  expect reopen(saved).sitting.standings[2] == :fallen(:overtaken(:competing), 1)

  corrected = reopen(saved, sheet.replace(fallen, `B p1 l1 w2 strike "b"`))
  expect report.status(corrected.sitting)[2] == `B pending: page 1, line 1, word 2, strike "b"`

  removed = reopen(saved, sheet.replace(fallen, ""))
  expect removed.sitting.standings == [:decided(0), :decided(1), :pending]
}

const ways_out = "take the late amendment off the sheet, or take back that vote"

test "minutes that don't fit the sheet or the rules are refused" {
  expect complaint(saved, sheet.replace("y: z", "w"))
    == "2: going by the sheet, this would be `A1 adopted: in A, word 1, strike \"x\" and insert \"w\"`"
  expect complaint(saved, sheet.replace("A1", "A9")) == "2: A1 isn't on the sheet"
  expect complaint(saved, "{sheet}\nA2 to A p1 l1 w1 after \"x\" insert \"w\"")
    == "3: A2 amends A, which has been voted on: {ways_out}"
  expect complaint("{saved}\nB adopted", sheet).starts_with("4: B isn't pending")
  expect complaint(saved.replace("falls", "stands"), sheet).starts_with("1: minutes kept under")
}

test "a late amendment revives a proposal that fell as identical to a rejected one" {
  twins = "X p1 l1 w1 strike \"a\" insert \"x\"\nY p1 l1 w1 strike \"a\" insert \"x\""
  var minutes = reopen("", twins)
  expect minutes.enter("X rejected") == [0, 1]
  revived = reopen(minutes.text, "{twins}\nY1 to Y p1 l1 w1 strike \"x\"")
  expect revived.sitting.standings == [:decided(0), :pending, :pending]
}

const twin_insertions = "X p1 l1 w1 after \"a\" insert \"x\"\nY p1 l1 w1 after \"a\" insert \"x\""

// Where Y stands if it fell as identical to X, and then got an amendment.
fn twin_after_late_amendment(twins: Str, result: Str, rival_insertion: Fate) -> Text {
  rules = Rules { ..usual_rules, rival_insertion }
  var minutes = Minutes.read(agenda_of(twins), rules, "")
  expect minutes.enter(result) == [0, 1]
  late = agenda_of("{twins}\nY1 to Y p1 l1 w1 strike \"x\"")
  report.status(Minutes.read(late, rules, minutes.text).sitting)[2]
}

test "a late amendment revives a copy of an adopted insertion, if rival insertions stand" {
  expect twin_after_late_amendment(twin_insertions, "X adopted", :stands)
    == `Y pending: page 1, line 1, word 1, after "a" insert "x"`
}

test "a late amendment leaves a copy of an adopted strike, or a barred rival, fallen" {
  expect twin_after_late_amendment(twin_insertions, "X adopted", :falls)
    == "Y fallen: it inserts at the same place as X, which was adopted in decision 1"
  expect twin_after_late_amendment(
    twin_insertions.replace("after", "strike"),
    "X adopted",
    each(Fate.all),
  ) == "Y fallen: it competes with X, which was adopted in decision 1"
}

test "a revived copy falls again unless it's changed" {
  var minutes = reopen("", twin_insertions)
  _ = minutes.enter(each("X adopted", "X rejected"))
  minutes = reopen(minutes.text, "{twin_insertions}\nY1 to Y p1 l1 w1 strike \"x\"")
  expect minutes.enter("Y1 rejected") == [1, 2]
  expect minutes.sitting.standings[2] == :fallen(:overtaken(:identical), 0)
}

test "a late amendment to a parent that's been voted on is taken if it would have fallen first" {
  minutes = reopen(saved, "{sheet}\nA2 to A p1 l1 w1 strike \"x\"")
  expect report.status(minutes.sitting)[1]
    == "A2 fallen: it competes with A1, which was adopted in decision 1"
}

const twins_of_twins = """
  X p1 l1 w1 strike "a" insert "x"
  Y p1 l1 w1 strike "a" insert "x"
  Y1 to Y p1 l1 w1 strike "x" insert "y"
  Y2 to Y p1 l1 w1 strike "x" insert "y"
  Y3 to Y2 p1 l1 w1 strike "y"
  """

test "a fall may leave its parent identical in turn, and a late amendment revives both" {
  var minutes = reopen("", twins_of_twins)
  _ = minutes.enter("X rejected")
  _ = minutes.enter("Y1 rejected")
  expect minutes.enter("Y3 rejected").map(at => minutes.sitting.id(at)).join(" ") == "Y3 Y2 Y"

  revived = reopen(minutes.text, "{twins_of_twins}\nY4 to Y2 p1 l1 w1 strike \"y\" insert \"z\"")
  expect revived.sitting.standings
    == [:decided(0), :decided(1), :decided(2), :pending, :pending, :pending]
}

test "if a late amendment revives one to a parent that's been voted on, that one is named" {
  twins = """
    P p1 l1 w1 strike "a" insert "x"
    X to P p1 l1 w1 strike "x" insert "y"
    Y to P p1 l1 w1 strike "x" insert "y"
    """

  var minutes = reopen("", twins)
  _ = minutes.enter("X rejected")
  _ = minutes.enter("P adopted")
  expect complaint(minutes.text, "{twins}\nL to Y p1 l1 w1 strike \"y\"")
    == "3: Y amends P, which has been voted on: {ways_out}"
}

test "a withdrawal reports the amendments that come before it and fall with it" {
  var minutes = reopen("")
  expect minutes.enter("A withdrawn") == [1, 0]
}

test "a bloc may have a parent with the amendments to it, which are decided first" {
  var minutes = reopen("")
  expect minutes.enter("A A1 adopted") == [0, 1, 2]
  expect minutes.text == "{saved}\n"
}

test "a bloc isn't withdrawn if that would make one of its own fall" {
  var minutes = reopen("", twins_of_twins)
  _ = minutes.enter("X rejected")
  expect minutes.enter("Y Y1 Y2 withdrawn") fails Problem {
    message: "Y would fall before its turn in the bloc, by the result on X",
  }

  expect minutes.enter("Y Y1 withdrawn") == [1, 4, 2, 3]
}

test "a line of the minutes has just one id" {
  expect complaint(saved.replace("A1 adopted", "A1 C adopted"), sheet)
    == "2: expected an id, and then adopted, rejected or withdrawn"
}
