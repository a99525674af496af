// Tests of a desk that stays open while other desks, or the clerk, change its files.
import server/scenarios {
  CommandResult, becomes_true, check_all_or_nothing, check_concurrent, read_file, read_file_bytes,
  remove_file, run_command, set_disk_fault, start_command, wait, write_file,
}
import ./scenes {
  answer, bill_file, enter, needs_thru, not_recorded, open_desk, replace_in, sheet, slip,
  status_command, stopped, take_back_last_result, vote_command, vote_with_bill, with_bill,
  with_sheet,
}

const late_amendment = `A5 to A1 p3 l12 w2 strike "days" insert "weeks"`

const put_a2 = `Next question: A2: in A1, word 1, strike "sixty" and insert "ninety"`

fn a1_inserting(words: Str) -> Text {
  "page 3, line 12, word 4, strike \"thirty days\" and insert \"{words}\""
}

// Saving results, and sharing the minutes.

test "a desk answers as results are typed, and sees what another has recorded" with scenarios {
  with_sheet(() => {
    desk = start_command(vote_command)
    expect becomes_true(1s, () => desk.stdout().contains("Next question: A2"))
    expect run_command(vote_command, input: "A2 rejected\n").exit_code == 0

    desk.type_text("A2 adopted\n")
    expect becomes_true(1s, () => desk.stdout().contains("Next question: A1:"))
    expect desk.stderr().contains("A2 isn't pending (A2 decided: rejected in decision 1)")

    // What was announced survives a kill.
    desk.type_text("A1 adopted\n")
    expect becomes_true(1s, () => desk.stdout().contains("A1 decided"))
    desk.signal(:kill)
    expect run_command(status_command).stdout.contains("A1 decided: adopted in decision 2")
  })
}

test "two desks that enter results at once lose none, and decide nothing twice" with scenarios {
  second = each("A2 rejected", "A4 withdrawn", "A1 withdrawn")
  with_sheet(
    () => check_concurrent(
      vote_command,
      vote_command,
      first_input: "A2 adopted",
      second_input: second,
    )
  )
}

test "whatever fails, a result is saved whole or not at all" with scenarios {
  with_sheet(() => {
    expect run_command(vote_command, input: "A2 adopted").exit_code == 0
    check_all_or_nothing(vote_command, input: "A1 adopted", reads: [status_command])
  })
}

test "a result that's still being saved hasn't vanished if the file is edited meanwhile"
    with scenarios {
  with_sheet(() => {
    desk = open_desk()
    _ = answer(desk, "A4 withdrawn")
    set_disk_fault(:slow(100ms))
    desk.type_text("A2 adopted\n")
    wait(50ms * each(0..20))
    write_file("minutes", "# Tuesday\n{read_file("minutes") else ""}")
    expect becomes_true(10s, () => desk.stdout().contains("A2 decided: adopted in decision 2"))
    expect desk.stderr() == ""
  })
}

// Keeping up with the sheet and the bill.

test "an open desk takes no vote on a parent whose late amendment is waiting" with scenarios {
  with_sheet(() => {
    desk = open_desk()
    _ = answer(desk, "A2 rejected")
    write_file("sheet", "{sheet}\n{late_amendment}")
    expect answer(desk, "A1 adopted") == CommandResult {
      stdout: "Next question: A5: in A1, word 2, strike \"days\" and insert \"weeks\"\n",
      stderr: not_recorded(["the question is on A5, not A1"]),
    }

    expect run_command(status_command).stdout.contains("A1 pending")
  })
}

test "an open desk carries on after another has decided a late amendment" with scenarios {
  with_sheet(() => {
    desk = open_desk()
    write_file("sheet", "{sheet}\n{late_amendment}")
    expect run_command(vote_command, input: "A2 rejected\nA5 adopted").exit_code == 0
    expect answer(desk, "A1 adopted").stdout.starts_with("A1 decided: adopted in decision 3\n")
  })
}

test "an open desk stops at dots without `thru`, and doesn't record the result" with scenarios {
  with_sheet(() => {
    desk = open_desk()
    _ = answer(desk, "A2 rejected")
    before = read_file("minutes")
    write_file("sheet", "{sheet}\nA5 p5 l1 w1 strike \"The Minister...by order.\"")
    expect answer(desk, each("A1 adopted", "A4 withdrawn", "A9 adopted")) == needs_thru("A5")
    expect read_file("minutes") == before
  })
}

test "an open desk stops at a wrong late amendment, or a bill that no longer fits" with scenarios {
  (name, was, now, message) = each(
    ("sheet", "A4", "C1 p3 l12 w1 strike \"notice\"\nA4", slip),
    ("bill", "The Minister", "Minister", `sheet: A4: the bill has "may" at p4 l1 w2; try p4 l1 w1`),
    ("bill", "p4 l4", "p4 l2", "bill: line 9: expected a place after p4 l2"),
  )
  with_bill(sheet, :wider_first, () => {
    desk = open_desk(vote_with_bill)
    replace_in("bill", "river", "harbour")
    expect answer(desk, "A2 rejected").stdout.starts_with("A2 decided")
    before = read_file("minutes")
    replace_in(name, was, now)
    expect answer(desk, "A1 adopted") == stopped(message) and read_file("minutes") == before
  })
}

test "an open desk judges a late amendment by the bill as it now is" with scenarios {
  with_bill(sheet, :wider_first, () => {
    desk = open_desk(vote_with_bill)
    write_file("bill", "{bill_file}\np5 l1 Schedule")
    write_file("sheet", "{sheet}\nA5 p5 l1 w1 strike \"Schedule\"")
    expect answer(desk, "A5 withdrawn").stdout.starts_with("A5 withdrawn: in decision 1\n")
  })
}

// Warning of words that have changed.

test "a vote is refused once if another desk has adopted a late amendment to the question"
    with scenarios {
  with_sheet(() => {
    desk = open_desk()
    _ = answer(desk, "A2 adopted")
    write_file("sheet", "{sheet}\n{late_amendment}")
    enter(["A5 adopted"])
    refusal = answer(desk, "A1 adopted")
    expect refusal.stderr == not_recorded(["A1 has changed since it was put"])
    expect refusal.stdout.ends_with("insert \"ninety weeks\"\n")
    expect answer(desk, "A1 adopted").stdout.starts_with("A1 decided: adopted in decision 3\n")
  })
}

test "a bloc isn't recorded against other words than the desk put" with scenarios {
  // In the last two, the question on the screen is no longer the next.
  (was, now) = each(
    ("sixty days", "sixty weeks"),
    ("sixty days\"", "sixty weeks\"\nA5 p1 l1 w1 strike \"a\""),
    ("A4", "{late_amendment}\nA4"),
  )
  typed = if now.contains("A5") { "A4 A1 A5 adopted" } else { "A4 A1 adopted" }
  with_sheet(() => {
    replace_in("sheet", "A2 to", "# A2 to")
    desk = open_desk()
    replace_in("sheet", was, now)
    expect answer(desk, typed).stderr == not_recorded(["A1 has changed since it was put"])
    expect read_file("minutes") is none
    expect answer(desk, typed).stdout.contains("A1 decided: adopted")
  })
}

test "a bloc is refused once if it names an amendment that has been corrected" with scenarios {
  with_sheet(() => {
    desk = open_desk()
    replace_in("sheet", "sixty days", "sixty years")
    expect answer(desk, "A2 A1 adopted") == CommandResult {
      stdout: "{put_a2}\n",
      stderr: not_recorded(["A1 has changed: {a1_inserting("sixty years")}"]),
    }

    expect read_file("minutes") is none
    expect answer(desk, "A2 A1 adopted").stdout.contains("A1 decided: adopted in decision 2")
  })
}

test "a vote is refused once on a corrected question that only another desk put" with scenarios {
  with_sheet(() => {
    desk = open_desk()
    enter(["A2 adopted"])
    replace_in("sheet", "sixty days", "sixty years")
    expect answer(desk, "A1 adopted") == CommandResult {
      stdout: "Next question: A1 as amended: {a1_inserting("ninety years")}\n",
      stderr: not_recorded(["A1 has changed: {a1_inserting("ninety years")}"]),
    }

    expect answer(desk, "A1 adopted").stdout.starts_with("A1 decided: adopted in decision 2\n")
  })
}

test "each corrected amendment gets a line, in voting order" with scenarios {
  passage = `A5 p5 l1 w1 thru p5 l6 w9 strike "The Minister ... by order."`
  with_sheet("{sheet}\n{passage}", () => {
    desk = open_desk()
    replace_in("sheet", "p5 l6 w9", "p5 l6 w8")
    replace_in("sheet", "sixty days", "sixty years")
    replace_in("sheet", "\"ninety\"", "\"nine\"")
    replace_in("sheet", "alone", "jointly")
    expect answer(desk, "A5 A1 A2 rejected").stderr == not_recorded([
      "A2 has changed since it was put",
      "A1 has changed: {a1_inserting("sixty years")}",
      "A5 has changed: page 5, line 1, word 1 through page 5, line 6, word 8, "
        + `strike "The Minister ... by order."`,
    ])
    expect answer(desk, "A5 A1 A2 rejected").stderr == ""

    // That vote didn't name A4, and the desk then put A3.
    expect answer(desk, "A3 A4 rejected").stderr
      == not_recorded([`A4 has changed: page 4, line 1, word 2, after "Minister" insert "jointly"`])
  })
}

test "a corrected question that's no longer the next is shown before its vote is taken"
    with scenarios {
  with_sheet(() => {
    desk = open_desk()
    replace_in("sheet", "\"ninety\"", "\"nine\"\nL1 p1 l1 w1 strike \"a\"")
    expect answer(desk, "L1 A2 adopted") == CommandResult {
      stdout: "A2 pending: in A1, word 1, strike \"sixty\" and insert \"nine\"\n"
        + "Next question: L1: page 1, line 1, word 1, strike \"a\"\n",
      stderr: not_recorded(["A2 has changed since it was put"]),
    }

    expect answer(desk, "L1 A2 adopted").stdout.contains("A2 decided: adopted in decision 2")
  })
}

test "no warning is due for a withdrawal, or once a vote has led to the corrected question"
    with scenarios {
  with_sheet(() => {
    desk = open_desk()
    replace_in("sheet", "sixty days", "sixty years")
    replace_in("sheet", "alone", "jointly")
    replace_in("sheet", "A3 p3 l12 w4", "# Moved\nA3  p3 l12 w4")
    for typed in ["A4 withdrawn", "A2 adopted", "A3 A1 rejected"] {
      expect answer(desk, typed).stderr == ""
    }
  })
}

test "neither a withdrawal nor another refusal uses up the warning of a correction" with scenarios {
  with_sheet(() => {
    desk = open_desk()
    replace_in("sheet", "\"ninety\"", "\"nine\"")
    first = each("A2 adoptd", "A4 withdrawn", "A1 adopted", "A2 A9 adopted")
    expect answer(desk, first).stdout.ends_with("insert \"nine\"\n")
    expect answer(desk, "A2 adopted").stderr == not_recorded(["A2 has changed since it was put"])
    expect answer(desk, "A2 adopted").stdout.starts_with("A2 decided: adopted")
  })
}

test "a sitting without corrections gets no warning after a slip or a withdrawal" with scenarios {
  expected = """
    The minutes have 0 decisions.
    {put_a2}
    {put_a2}
    A6 withdrawn: in decision 1
    {put_a2}
    A2 decided: adopted in decision 2
    A1 decided: adopted in decision 3
    No question remains.
    """

  entries = """
    A1 p3 l12 w4 strike "thirty days" insert "sixty years"
    A2 to A1 p3 l12 w1 strike "sixty" insert "ninety"
    A6 p4 l1 w2 after "Minister" insert "or an inspector"
    """

  with_sheet(entries, :wider_first, () => {
    expect run_command(vote_command, input: "A2 adoptd\nA6 withdrawn\nA2 A1 adopted\n")
      == CommandResult {
        exit_code: 1,
        stdout: "{expected}\n",
        stderr: not_recorded(["expected an id, and then adopted, rejected or withdrawn"]),
      }
  })
}

// Warning of decisions that have vanished.

test "a desk names the results that have vanished, whatever is typed, and then carries on"
    with scenarios {
  with_sheet(() => {
    desk = open_desk()
    _ = answer(desk, "A2 A1 adopted")
    write_file("minutes", "")
    expect answer(desk, each("A4 withdrawn", "A2 adopted", "A9 adopted", "adoptd"))
      == CommandResult {
        stdout: "{put_a2}\n",
        stderr: not_recorded(["the minutes no longer have A2 adopted, A1 adopted"]),
      }

    expect read_file("minutes") == ""
    expect answer(desk, "A4 withdrawn").stdout.starts_with("A4 withdrawn: in decision 1\n")
  })
}

test "a decision has vanished if its line is changed, but not if it's only moved or respaced"
    with scenarios {
  with_sheet("{sheet}\nA5 p5 l1 w1 strike \"Schedule\"", () => {
    enter(["A5 withdrawn", "A4 withdrawn"])
    desk = open_desk()
    [heading, a5, a4] = (read_file("minutes") else "").lines() else panic("two were decided")
    write_file("minutes", "\u{feff}{heading}\r\n# Lunch\r\n  {a4}\r\n{a5.replace(" ", "\t")}")
    expect answer(desk, "A3 withdrawn").stderr == ""

    // The desk sees another's decision even when it refuses a result.
    enter(["A2 adopted"])
    _ = answer(desk, "adoptd")
    replace_in("minutes", "A4", "# A4")
    for name in ["sheet", "minutes"] { replace_in(name, "\"ninety\"", "\"nine\"") }

    expect answer(desk, "A1 adopted").stderr
      == not_recorded(["the minutes no longer have A4 withdrawn, A2 adopted"])
  })
}

test "a result that another desk has replaced has vanished, and the question is put afresh"
    with scenarios {
  with_sheet(() => {
    desk = open_desk()
    expect answer(desk, "A2 adopted").stdout.ends_with("insert \"ninety days\"\n")

    // Another clerk corrects that result while the chamber votes on "ninety days".
    take_back_last_result()
    enter(["A2 rejected"])
    before = read_file("minutes")
    refusal = answer(desk, "A1 adopted")
    expect refusal.stderr == not_recorded(["the minutes no longer have A2 adopted"])
    expect refusal.stdout.ends_with("insert \"sixty days\"\n") and read_file("minutes") == before

    expect answer(desk, "A1 rejected").stdout.starts_with("A1 decided: rejected in decision 2\n")
  })
}

test "a vanished result is named ahead of a correction, whose warning isn't used up"
    with scenarios {
  with_sheet(() => {
    desk = open_desk()
    _ = answer(desk, "A4 withdrawn")
    take_back_last_result()
    replace_in("sheet", "\"ninety\"", "\"nine\"")
    for reason in ["the minutes no longer have A4 withdrawn", "A2 has changed since it was put"] {
      expect answer(desk, "A2 adopted").stderr == not_recorded([reason])
    }

    expect answer(desk, "A2 adopted").stdout.starts_with("A2 decided: adopted in decision 1\n")
  })
}

test "an open desk sees a result taken back, and stops if the file is damaged" with scenarios {
  with_sheet(() => {
    expect run_command(vote_command, input: "A2 adopted\n").exit_code == 0
    desk = start_command(vote_command)
    expect becomes_true(1s, () => desk.stdout().contains("Next question: A1 as amended"))

    write_file("minutes", (read_file("minutes") else "").lines()[0])
    expect answer(desk, "A2 rejected").stderr
      == not_recorded(["the minutes no longer have A2 adopted"])
    expect answer(desk, "A2 rejected").stdout.starts_with("A2 decided: rejected in decision 1")

    write_file("minutes", [0xff])
    expect answer(desk, "A1 adopted").stderr.starts_with("amendments: minutes: ")
    expect read_file_bytes("minutes") == [0xff] and not desk.stdout().contains("A1 decided")
  })
}

test "an open desk stops if its minutes have gone, and doesn't start the sitting again"
    with scenarios {
  with_sheet(() => {
    desk = open_desk()
    _ = answer(desk, "A2 adopted")
    expect answer(desk, "A1 adopted").stdout.contains("A3 fallen")
    remove_file("minutes")
    expect answer(desk, "A3 withdrawn") == stopped("minutes: no such file or folder")
    expect read_file("minutes") is none
  })
}

test "minutes that have a mistake, or go missing once they're emptied, stop the desk"
    with scenarios {
  with_sheet(() => {
    desk = open_desk()
    _ = answer(desk, "A2 A1 adopted")
    if each(true, false) {
      replace_in("minutes", "A2 adopted", "# A2 adopted")
      expect answer(desk, "A4 withdrawn") == run_command(status_command)
      expect desk.wait_for_exit(1s) == 2
    } else {
      write_file("minutes", "")
      _ = answer(desk, "A4 withdrawn")
      remove_file("minutes")
      expect answer(desk, "A4 withdrawn") == stopped("minutes: no such file or folder")
    }
  })
}
