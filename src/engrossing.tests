// Tests of the `engross` command. model.tests also compares random engrossed bills with a model.
import server/scenarios { CommandResult, run_command, write_file }
import ./scenes {
  check_command, engross_command, enter, fits, fitting_sheet, replace_in, slip, slipped_sheet,
  status_command, stopped, vote_with_bill, with_bill,
}

fn amend_the_bill() {
  enter(["A9 adopted", "A5 rejected", "A2 adopted", "A1 adopted", "A3 adopted", "A4 adopted"])
  enter(["A6 adopted", "A7 adopted"])
}

test "engross works in what was adopted, and its output is a bill" with scenarios {
  expected = """
    # Decisions: 8. Pending: 1.
    p3 l11 Whoever releases "trade waste" shall
    p3 l12 give notice within ninety days in writing at most of the
    p3 l13 discharge to the river authority, on its own
    p3 l14
    p4 l1
    p4 l2
    p4 l4 order.
    """

  with_bill(fitting_sheet, :narrower_first, () => {
    amend_the_bill()
    expect run_command(engross_command) == CommandResult { stdout: "{expected}\n" }
    write_file("bill", expected)
    write_file("sheet", `B1 p3 l12 w4 thru p4 l4 w1 strike "ninety ... own order."`)
    expect run_command(check_command) == fits
  })
}

test "--marked shows what each amendment struck and inserted" with scenarios {
  expected = [
    "# Decisions: 8. Pending: 1.",
    `p3 l11 [A9: An owner who] {A9: Whoever} releases "trade waste" shall`,
    `p3 l12 give notice within [A1: thirty days] {A1: ninety days} {A3: in writing} {A4: at most} of the`,
    `p3 l13 discharge to the river [A7: board.] {A7: authority, on its own}`,
    "p3 l14",
    "p4 l1 [A7: The Minister may]",
    "p4 l2 [A7: extend the time]",
    "p4 l4 [A7: by] order.",
  ].join("\n")

  with_bill(fitting_sheet, :narrower_first, () => {
    amend_the_bill()
    expect run_command("{engross_command} --marked") == CommandResult { stdout: "{expected}\n" }
  })
}

test "an empty wording gets no braces, and a replacement comes before an earlier insertion"
    with scenarios {
  entries = """
    A p1 l1 w1 after "a" insert "x"
    A1 to A p1 l1 w1 strike "x"
    B p1 l1 w2 after "b" insert "y"
    C p1 l1 w2 strike "b" insert "z"
    D p1 l1 w3 strike "c"
    E p1 l1 w4 strike "d"
    """

  with_bill(entries, :as_listed, "p1 l1 a b c d", () => {
    enter(["A1", "A", "B", "C", "D", "E"].map(id => "{id} adopted"))
    expect run_command(engross_command).stdout.lines()[1..] == ["p1 l1 a z y"]
    expect run_command("{engross_command} --marked").stdout.lines()[1..]
      == [`p1 l1 a [C: b] {C: z} {B: y} [D: c] [E: d]`]
  })
}

test "engross passes over a wrong entry that wasn't adopted" with scenarios {
  expected = """
    # Decisions: 4. Pending: 0.
    p3 l11 An owner who releases "trade waste" shall
    p3 l12 give notice within thirty days of a spill
    p3 l13 of oil to the river board.
    p3 l14
    p4 l1 The Minister may
    p4 l2
    p4 l4 by order.
    """

  with_bill(slipped_sheet, :wider_first, () => {
    enter([each("C1 rejected", "C1 withdrawn"), "C2 adopted", "C3 adopted", "C4 adopted"])
    expect run_command(engross_command) == CommandResult { stdout: "{expected}\n" }
  })
}

test "engross stops at a wrong adopted amendment, even a replaced one" with scenarios {
  with_bill(slipped_sheet, :narrower_first, () => {
    enter(["C1 adopted", "C2 adopted"])
    expect run_command(engross_command) == stopped(slip)

    replace_in("sheet", "C3", "C5 p3 l11 w7 thru p3 l12 w3 strike \"shall\"\nC3")
    enter(["C5 adopted"])
    expect run_command(status_command).stdout.contains("and then replaced by C5")
    expect run_command(engross_command) == stopped(slip)
  })
}

test "engross refuses what status refuses, and a bad bill" with scenarios {
  (name, was, now) = each(
    ("sheet", "ninety", "eighty"),
    ("sheet", "A8", "X p4 l4 w2 strike \"law.\"\nA8"),
    ("rules", "= falls", "= stands"),
    ("minutes", "A5 rejected", "A5 lost"),
  )
  with_bill(fitting_sheet, :narrower_first, () => {
    expect run_command(engross_command) == stopped("minutes: no such file or folder")
    amend_the_bill()
    expect run_command("engross sheet rules minutes rules")
      == stopped("rules: line 1: expected a page, such as p3")
    replace_in(name, was, now)
    refusal = run_command(status_command)
    expect refusal.exit_code == 2 and run_command(engross_command) == refusal
  })
}

// A bill that has already been engrossed.

const a6 = `A6 p4 l1 w2 after "Minister" insert "or an inspector"`

fn already_engrossed(line_number: Int) -> CommandResult {
  stopped(
    "bill: line {line_number}: already engrossed: "
      + "give the original bill, or delete this line to begin a new stage"
  )
}

// How an editor or a mail program may leave a file.
type Handling = crlf | byte_order_mark | respaced | titled | heading_last | last_lf_lost

fn handled(text: Str, handling: Handling) -> Text {
  match handling {
    :crlf => text.lines().map(line => "{line}\r\n").join("")
    :last_lf_lost => handled(text, :heading_last) + "\r"  // Only a comment may end in a lone CR.
    :byte_order_mark => "\u{feff}{text}"
    :respaced => text.lines().map(line => " {line.replace(" ", " \t")}\t\n").join("")
    :titled => "# Decisions: 0. Pending: 9.\n\n" + text.lines().map(line => "{line}\n").join("")
    :heading_last => {
      written = text.lines()
      (
        written.filter(line => not line.contains("#")) + written.filter(line => line.contains("#"))
      ).join("\n")
    }
  }
}

test "engross refuses its own output" with scenarios {
  with_bill(a6, :wider_first, () => {
    enter(["A6 adopted"])
    write_file("bill", run_command(engross_command).stdout)
    expect run_command(engross_command) == already_engrossed(1)
  })
}

test "an engrossed bill is refused ahead of any wrong entry, wherever its heading is"
    with scenarios {
  with_bill(`A1 p3 l12 w4 strike "thirty days" insert "sixty days"`, :wider_first, () => {
    enter(["A1 adopted"])
    write_file(
      "bill",
      "# Clean Water Bill, latest print\r\n\r\n# Decisions: 10. Pending: 3.\r\n"
        + "p3 l12 give notice within sixty days of the\r\n",
    )
    expect run_command("{engross_command} --marked") == already_engrossed(3)
  })
}

test "a heading with no decisions, or a line that's only like one, doesn't stop engross"
    with scenarios {
  comment = each(
    "# Decisions: 2 are expected today.",
    "# Decisions: 2. Pending: 0. So we hope.",
    "# Decisions: 2. Pending: some.",
    "# Decisions: -2. Pending: 0.",
    "# Decisions: . Pending: 0.",
  )
  quoted = "p4 l2 # Decisions: 1. Pending: 0.\n"
  with_bill(a6, :wider_first, () => {
    enter(["A6 adopted"])
    write_file("bill", "# Decisions: 0. Pending: 1.\n{comment}\np4 l1 The Minister may\n{quoted}")
    expect run_command(engross_command) == CommandResult {
      stdout: "# Decisions: 1. Pending: 0.\np4 l1 The Minister or an inspector may\n{quoted}",
    }
  })
}

test "an engrossed bill begins a new stage, once its heading is deleted" with scenarios {
  text = "p4 l1 The Minister or an inspector may\np4 l2 extend the time\n"
  printed = """
    The minutes have 0 decisions.
    Next question: R1: page 4, line 1, word 5, strike "inspector" and insert "officer"
    R1 decided: adopted in decision 1
    No question remains.
    """

  with_bill(`R1 p4 l1 w5 strike "inspector" insert "officer"`, :wider_first, () => {
    write_file("bill", "# Decisions: 1. Pending: 0.\n{text}")
    expect run_command(check_command) == fits
    expect run_command(vote_with_bill, input: "R1 adopted\n")
      == CommandResult { stdout: "{printed}\n" }
    write_file("bill", text)
    expect run_command(engross_command) == CommandResult {
      stdout: "# Decisions: 1. Pending: 0.\n{text.replace("inspector", "officer")}",
    }
  })
}

test "whatever was decided, and however the print is handled, engross never amends it again"
    with scenarios {
  count = each(0, 1, 10)
  style = each("", " --marked")
  handlings = [each(Handling.all), each(Handling.all)]
  entries = List.filled_by(11, at => `N p4 l1 w2 after "Minister" insert "N"`.replace("N", "N{at}"))
  with_bill(entries.join("\n"), :as_listed, () => {
    write_file("minutes", "")
    enter(List.filled_by(count, at => "N{at} adopted"))
    printed = run_command(engross_command + style)
    var bill = printed.stdout
    for handling in handlings {
      bill = handled(bill.trim_prefix("\u{feff}").trim_end(), handling)
    }

    write_file("bill", bill)
    heading = bill.lines().find_where(line => line.contains("{count}.")) else panic("no heading")
    expect run_command(engross_command + style)
      == if count == 0 { printed } else { already_engrossed(heading + 1) }
  })
}
