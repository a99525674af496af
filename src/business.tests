// Tests of which sheets the commands take, with the bill and without it.
import server/scenarios { CommandResult, read_file, remove_file, run_command, write_file }
import ./scenes {
  bill_file, check_command, fits, fitting_sheet, needs_thru, replace_in, sheet, slip, slipped_sheet,
  status_command, stopped, vote_command, vote_with_bill, with_bill, with_sheet,
}

const shortened = `A1 p4 l1 w1 strike "The Minister ... by order."`
const inside_it = `A2 p4 l3 w2 strike "may" insert "shall"`

// Dots without `thru`.

test "the chamber isn't asked to amend a shortened passage that it has just struck" with scenarios {
  with_thru = """
    The minutes have 0 decisions.
    Next question: A1: page 4, line 1, word 1 through page 4, line 6, word 9, strike "The Minister ... by order."
    A1 decided: adopted in decision 1
    A2 fallen: it is nested in A1, which was adopted in decision 1
    No question remains.
    """

  with_sheet("{shortened}\n{inside_it}", :wider_first, () => {
    expect run_command(vote_command, input: "A1 adopted\n") == needs_thru("A1")
    expect read_file("minutes") is none
    expect run_command("compare sheet")
      == CommandResult { stdout: "Both readers agree on 2 entries.\n" }

    replace_in("sheet", "w1 strike", "w1 thru p4 l6 w9 strike")
    expect run_command(vote_command, input: "A1 adopted\n")
      == CommandResult { stdout: "{with_thru}\n" }
  })
}

test "each command refuses dots without `thru`, however they're written" with scenarios {
  (line, refusal) = each(
    (`A3 p5 l1 w1 strike "The Minister…by order." insert "The Agency decides."`, needs_thru("A3")),
    (`B4 p5 l1 w1 strike "The Minister . . . by order."`, needs_thru("B4")),
    (
      `B7 p4 l1 w1 after "The Minister ... by order." insert "The order is public."`,
      stopped("sheet: B7 has dots in its `after`: quote only the words just before the insertion"),
    ),
  )
  with_sheet(inside_it, () => {
    expect run_command(vote_command, input: "A2 rejected").exit_code == 0
    write_file("sheet", "{inside_it}\n{line}")
    for command in ["order sheet rules", vote_command, status_command] {
      expect run_command(command) == refusal
    }
  })
}

test "dots may be inserted, struck from a parent, or struck from the bill with `thru`"
    with scenarios {
  dotted = """
    C1 p1 l2 w1 after "U.S.A." insert "on the ... day"
    C2 to C1 p1 l2 w3 strike "..." insert "first"
    C3 p2 l1 w1 thru p2 l1 w3 strike "Salaries ...... $500"
    """

  expected = """
    1. C2: in C1, word 3, strike "..." and insert "first"
    2. C1: page 1, line 2, word 1, after "U.S.A." insert "on the ... day"
    3. C3: page 2, line 1, word 1 through page 2, line 1, word 3, strike "Salaries ...... $500"
    """

  with_sheet(dotted, () => {
    expect run_command("order sheet rules") == CommandResult { stdout: "{expected}\n" }
  })
}

// The sheet against the bill.

test "check passes a sheet that quotes the bill truly" with scenarios {
  with_bill(fitting_sheet, :wider_first, () => { expect run_command(check_command) == fits })
}

test "check lists the wrong entries in the sheet's order, and lets the bill settle their quarrels"
    with scenarios {
  entries = """
    B1 p4 l1 w3 strike "may" insert "shall"
    B2 p3 l12 w5 strike "thirty days" insert "sixty days"
    B3 p3 l12 w5 strike "days" insert "weeks"
    B4 p3 l12 w7 strike "the discharge" insert "a spill"
    B5 p3 l12 w7 after "the discharge" insert "of waste"
    B6 p3 l12 w9 strike "the"
    B7 p3 l13 w5 strike "board" insert "authority"
    B8 p4 l1 w1 thru p4 l4 w1 strike "The Minister ... order."
    B9 p4 l1 w1 thru p4 l3 w2 strike "The Minister ... order."
    B10 p3 l14 w1 after "river" insert "and harbour"
    """

  expected = """
    B2: the bill has "days of" at p3 l12 w5; try p3 l12 w4
    B4: the bill has "the" at p3 l12 w7; try p3 l12 w7 thru p3 l13 w1
    B5: the bill has "the" at p3 l12 w7
    B6: the bill has no p3 l12 w9
    B7: the bill has "board." at p3 l13 w5
    B8: the bill has "The Minister may extend the time by" at p4 l1 w1
    B9: the bill has no p4 l3 w2
    B10: the bill has no p3 l14 w1; try p3 l13 w4
    """

  with_bill(entries, :wider_first, () => {
    expect run_command(check_command) == CommandResult { exit_code: 1, stdout: "{expected}\n" }
  })
}

test "check refuses a bad bill" with scenarios {
  with_bill(`A1 p3 l12 w1 strike "give"`, :wider_first, () => {
    write_file("bill", "# Extract\np3 l12 give notice\np3 l13 in writing\np3 l13 to the board.\n")
    expect run_command(check_command) == stopped("bill: line 4: expected a place after p3 l13")
    expect run_command("check sheet rules other") == stopped("other: no such file or folder")
  })
}

test "check refuses what order refuses, even beside a wrong entry" with scenarios {
  mistake = each(
    `A1 p4 l2 w1 strike "extend"`,
    `X p4 l2`,
    `X to Y p4 l2 w1 strike "extend"`,
    `X to A2 p3 l12 w1 strike "ninety"`,
    `X to A1 p3 l12 w2 strike "sixty"`,
    `X p4 l2 w1 strike "extend ... time"`,
    `X p4 l2 w2 thru p4 l1 w1 strike "the"`,
    `X p4 l2 w1 thru p4 l2 w2 strike "extend the time"`,
  )
  with_bill("{sheet}\n{mistake}", :wider_first, () => {
    refusal = run_command("order sheet rules")
    expect refusal.exit_code == 2 and run_command(check_command) == refusal
    write_file("sheet", "{sheet}\nW p3 l12 w4 strike \"forty\"\n{mistake}")
    expect run_command(check_command).stderr == refusal.stderr.replace("line 5", "line 6")
  })
}

test "check passes no sheet that order refuses, even if the bill has dots of its own"
    with scenarios {
  entries = """
    A1 p1 l1 w1 thru p1 l1 w5 strike "Pay ... $5"
    A2 p1 l1 w5 strike "day" insert "week"
    """

  with_bill(entries, :wider_first, "p1 l1 Pay ... $5 a day", () => {
    refusal = stopped("sheet: A1 and A2 quote different words at p1 l1 w5")
    expect run_command("order sheet rules") == refusal and run_command(check_command) == refusal
    replace_in("sheet", "$5", "$5 a day")
    expect run_command(check_command) == fits
  })
}

test "with the bill, a wrong entry is a mistake in the sheet" with scenarios {
  with_bill(slipped_sheet, :wider_first, () => {
    expect run_command(vote_with_bill, input: "C1 adopted\n") == stopped(slip)
    expect read_file("minutes") is none

    // That holds once it's decided too, and if another entry disagrees with it.
    expect run_command(vote_command, input: "C1 rejected\n").exit_code == 0
    replace_in("sheet", "C2", "C0 p3 l12 w1 strike \"give\"\nC5 p1 l1 w1 strike \"x\"\nC2")
    expect run_command(vote_with_bill)
      == stopped("{slip}\namendments: sheet: C5: the bill has no p1 l1 w1")
  })
}

test "a bill that the sheet fits changes nothing at the desk" with scenarios {
  with_bill(fitting_sheet, :as_listed, () => {
    results = "A2 adopted\nA9 adopted\nA1 adopted\nA7 withdrawn\n"
    expected = (run_command(vote_command, input: results), read_file("minutes"))
    remove_file("minutes")
    expect (run_command(vote_with_bill, input: results), read_file("minutes")) == expected
  })
}

// Which of several mistakes is named.

const too_long = `L p4 l2 w1 thru p4 l2 w2 strike "extend the time"`
const disagreeing = `D p3 l12 w4 strike "forty"`
const misquoting = `M to A1 p3 l12 w2 strike "sixty"`

test "without the bill, quotes of it are judged in the sheet's order, and before those of a parent"
    with scenarios {
  (mistakes, message) = each(
    ("{too_long}\n{disagreeing}", "L quotes more words than its passage has"),
    ("{disagreeing}\n{too_long}", "A1 and D quote different words at p3 l12 w4"),
    ("{misquoting}\n{too_long}", "L quotes more words than its passage has"),
    ("{misquoting}\n{disagreeing}", "A1 and D quote different words at p3 l12 w4"),
    ("{disagreeing}\n{disagreeing}", "D is on the sheet twice"),
  )
  with_sheet("{sheet}\n{mistakes}", () => {
    expect run_command("order sheet rules") == stopped("sheet: {message}")
  })
}

test "with the bill, any other mistake in the sheet comes before different words or a bad bill"
    with scenarios {
  (mistakes, message) = each(
    ("{disagreeing}\n{too_long}", "L quotes more words than its passage has"),
    ("{misquoting}\n{too_long}", "L quotes more words than its passage has"),
    ("{disagreeing}\n{misquoting}", "M misquotes what A1 inserts at word 2"),
    ("{too_long}\n{too_long}", "L is on the sheet twice"),
  )
  with_bill("{sheet}\n{mistakes}", :wider_first, each(bill_file, "nonsense"), () => {
    expect run_command(check_command) == stopped("sheet: {message}")
  })
}
