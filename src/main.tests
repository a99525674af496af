// Tests of `compare`, `order`, `vote` and `status`, each run from start to end. The tests of whole
// commands go on in business.tests, blocs.tests, desk.tests and engrossing.tests.
import server/scenarios { CommandResult, read_file, run_command, write_file }
import ./scenes {
  not_recorded, rules_file, sheet, status_command, stopped, take_back_last_result, vote_command,
  with_sheet,
}

// All that Unicode counts as a line break, so all that an editor may show as one.
const line_breaks: List<Text> = [
  "\n",
  "\r\n",
  "\r",
  "\u{b}",
  "\u{c}",
  "\u{85}",
  "\u{2028}",
  "\u{2029}",
]

test "compare runs both readers" with scenarios {
  with_sheet(() => {
    expect run_command("compare sheet")
      == CommandResult { stdout: "Both readers agree on 4 entries.\n" }
    write_file("sheet", "\nA1 p3")
    expect run_command("compare sheet") == stopped("sheet: line 2: expected a line, such as l12")
    expect run_command("compare other") == stopped("other: no such file or folder")
  })
}

test "order lists the votes, and finds nested, identical and competing proposals" with scenarios {
  more = """
    A5 p3 l12 w5 thru p3 l14 w2 strike "days ... notice."
    A6 p4 l1 w2 after "Minister" insert "alone"
    A7 p4 l1 w1 after "The Minister" insert "jointly"
    A8 p3 l13 w1 strike "written"
    A9 to A3 p3 l12 w1 thru p3 l12 w2 strike "ninety days"
    """

  expected = """
    1. A2: in A1, word 1, strike "sixty" and insert "ninety"
    2. A1: page 3, line 12, word 4, strike "thirty days" and insert "sixty days"
       competes with A3, A5
    3. A9: in A3, word 1 through 2, strike "ninety days"
    4. A3: page 3, line 12, word 4, strike "thirty days" and insert "ninety days"
       competes with A1, A5
    5. A8: page 3, line 13, word 1, strike "written"
       is nested in A5
    6. A5: page 3, line 12, word 5 through page 3, line 14, word 2, strike "days ... notice."
       competes with A1, A3
       contains A8
    7. A4: page 4, line 1, word 2, after "Minister" insert "alone"
       is identical to A6
       inserts at the same place as A7
    8. A6: page 4, line 1, word 2, after "Minister" insert "alone"
       is identical to A4
       inserts at the same place as A7
    9. A7: page 4, line 1, word 1, after "The Minister" insert "jointly"
       inserts at the same place as A4, A6
    """

  with_sheet("{sheet}\n{more}", () => {
    expect run_command("order sheet rules") == CommandResult { stdout: "{expected}\n" }
  })
}

test "a sitting asks each question, explains each fall, and can be resumed" with scenarios {
  first = """
    The minutes have 0 decisions.
    Next question: A2: in A1, word 1, strike "sixty" and insert "ninety"
    A2 decided: adopted in decision 1
    Next question: A1 as amended: page 3, line 12, word 4, strike "thirty days" and insert "ninety days"
    A1 decided: rejected in decision 2
    A3 fallen: it is identical to A1 as amended, which was rejected in decision 2
    Next question: A4: page 4, line 1, word 2, after "Minister" insert "alone"
    """

  last = """
    A2 decided: adopted in decision 1
    A1 decided: rejected in decision 2
    A3 fallen: it is identical to A1 as amended, which was rejected in decision 2
    A4 withdrawn: in decision 3
    No question remains.
    """

  with_sheet(() => {
    expect run_command(status_command) == stopped("minutes: no such file or folder")
    expect run_command(vote_command, input: "A2 adopted\n\n  A1\trejected\r\n")
      == CommandResult { stdout: "{first}\n" }
    expect run_command(vote_command, input: "A4 withdrawn").stdout
      .starts_with("The minutes have 2 ")
    expect run_command(status_command) == CommandResult { stdout: "{last}\n" }
  })
}

test "a refused result isn't saved, and the sitting goes on" with scenarios {
  with_sheet(() => {
    refused = run_command(vote_command, input: "A1 adopted\n")
    expect refused.stderr == not_recorded(["the question is on A2, not A1"])
    expect refused.exit_code == 1 and read_file("minutes") is none

    mixed = run_command(vote_command, input: concat([[0xff], " adopted\nA2 rejected\n"]))
    expect mixed.exit_code == 1 and mixed.stdout.contains("A2 decided: rejected in decision 1")
  })
}

test "a result announces all that it drops, at any depth and by any decision" with scenarios {
  more = """
    A5 p3 l12 w5 strike "days" insert "weeks"
    A6 to A5 p3 l12 w1 after "weeks" insert "or so"
    A7 p4 l1 w2 after "Minister" insert "only"
    A8 to A7 p4 l1 w1 strike "only" insert "alone"
    """

  expected = """
    A1 decided: adopted in decision 2
    A3 fallen: it competes with A1, which was adopted in decision 2
    A6 fallen: it amends A5, which fell when A1 was adopted in decision 2
    A5 fallen: it is nested in A1, which was adopted in decision 2
    Next question: A4: page 4, line 1, word 2, after "Minister" insert "alone"
    A4 decided: adopted in decision 3
    Next question: A8: in A7, word 1, strike "only" and insert "alone"
    A8 decided: adopted in decision 4
    A7 fallen: as amended, it is identical to A4, which was adopted in decision 3
    No question remains.
    """

  with_sheet("{sheet}\n{more}", :as_listed, () => {
    expect run_command(vote_command, input: "A2 rejected").exit_code == 0
    run = run_command(vote_command, input: "A1 adopted\nA4 adopted\nA8 adopted")
    expect run.stdout.lines()[2..].join("\n") == expected
  })
}

test "an amendment that comes after its parent's vote is refused with a way out" with scenarios {
  parent = `A1 p3 l12 w4 strike "thirty days" insert "sixty days"`
  refusal = stopped(
    "minutes: line 2: L1 amends A1, which has been voted on: "
      + "take the late amendment off the sheet, or take back that vote"
  )

  with_sheet(parent, () => {
    expect run_command(vote_command, input: each("A1 adopted", "A1 rejected")).exit_code == 0
    write_file("sheet", "{parent}\nL1 to A1 p3 l12 w2 strike \"days\" insert \"weeks\"")
    expect run_command(status_command) == refusal
    expect run_command(vote_command, input: "L1 withdrawn") == refusal

    take_back_last_result()
    expect run_command(vote_command, input: "L1 adopted\nA1 adopted").exit_code == 0
  })
}

test "a mistake names the file that it's in" with scenarios {
  with_sheet(() => {
    write_file("rules", rules_file.replace("2", "1"))
    expect run_command("order sheet rules")
      == stopped("sheet: A2 is of degree 2, and the rules allow 1")
    expect run_command("order rules sheet") == stopped("sheet: line 1: expected `name = value`")
  })
}

test "a file that isn't minutes is never written over" with scenarios {
  with_sheet(() => {
    name = each("sheet", "rules")
    before = read_file(name)
    expect run_command("vote sheet rules {name}", input: "A2 adopted\n").exit_code == 2
    expect read_file(name) == before
  })
}

test "whatever ends a comment, the line after it is read or refused, and never lost"
    with scenarios {
  comment = "# Tuesday" + line_breaks[each(0..line_breaks.size)]
  is_read = comment.ends_with("\n")
  with_sheet(() => {
    expect run_command(vote_command, input: "{comment}A2 adopted").exit_code
      == if is_read { 0 } else { 1 }
    expect run_command(vote_command, input: "A4 withdrawn").exit_code == 0
    status = run_command(status_command)
    for name in ["sheet", "rules", "minutes"] {
      text = read_file(name) else panic("no {name}")
      (earlier, some(last)) = text.trim_end().cut_last('\n') else panic("{name} has one line")
      write_file(name, "{earlier}\n{comment}{last}")
      run = run_command(status_command)
      if is_read {
        expect run == status
      } else {
        expect run.exit_code == 2 and run.stderr.starts_with("amendments: {name}: line ")
      }

      write_file(name, text)
    }
  })
}
