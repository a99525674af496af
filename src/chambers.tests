// Tests of whole commands on one sheet, under the rules of different chambers.
import server/scenarios { CommandResult, run_command, write_file }
import ./rules { Rules }
import ./samples { usual_rules }
import ./scenes { not_recorded, status_command, stopped, vote_command, with_sheet }

const deposit_sheet = """
  A1 p1 l1 w1 thru p1 l2 w3 strike "A landlord ... days" insert "The deposit is due at once"
  A2 p1 l2 w2 strike "thirty days" insert "ten days"
  A3 p1 l2 w2 strike "thirty days" insert "ten days"
  A4 p1 l2 w3 strike "days or" insert "weeks and"
  A5 p2 l1 w2 after "fine" insert "at most"
  A6 p2 l1 w1 after "a fine" insert "in cash"
  A7 to A1 p1 l1 w5 strike "at once" insert "on demand"
  A8 to A6 p2 l1 w1 strike "in cash" insert "at most"
  """

const usual = Rules { ..usual_rules, max_degree: 2, order: :wider_first }

// Runs the scene with just these entries of `deposit_sheet`, in the order given.
fn with_chamber(ids: Str, chosen: Rules, scene: fn()) {
  entries = ids.words().map(id => {
    "{deposit_sheet.lines().first_where(line => line.starts_with("{id} ")) else panic("no {id}")}\n"
  })

  with_sheet(entries.join(""), () => {
    write_file(
      "rules",
      """
        max_degree = {chosen.max_degree}
        order = {chosen.order.name}
        identical_to_rejected = {chosen.identical_to_rejected.name}
        wider_than_adopted = {chosen.wider_than_adopted.name}
        rival_insertion = {chosen.rival_insertion.name}
        """,
    )
    scene()
  })
}

test "narrower_first lists a passage after the amendments nested in it" with scenarios {
  expected = """
    1. A2: page 1, line 2, word 2, strike "thirty days" and insert "ten days"
       is identical to A3
       is nested in A1
       competes with A4
    2. A3: page 1, line 2, word 2, strike "thirty days" and insert "ten days"
       is identical to A2
       is nested in A1
       competes with A4
    3. A1: page 1, line 1, word 1 through page 1, line 2, word 3, strike "A landlord ... days" and insert "The deposit is due at once"
       contains A2, A3
       competes with A4
    4. A4: page 1, line 2, word 3, strike "days or" and insert "weeks and"
       competes with A2, A3, A1
    5. A5: page 2, line 1, word 2, after "fine" insert "at most"
       inserts at the same place as A6
    6. A6: page 2, line 1, word 1, after "a fine" insert "in cash"
       inserts at the same place as A5
    """

  chosen = Rules { ..usual, order: :narrower_first }
  with_chamber("A1 A2 A3 A4 A5 A6", chosen, () => {
    expect run_command("order sheet rules") == CommandResult { stdout: "{expected}\n" }
  })
}

test "an adoption drops a wider amendment and a rival insertion, if the rules say so"
    with scenarios {
  expected = """
    The minutes have 0 decisions.
    Next question: A2: page 1, line 2, word 2, strike "thirty days" and insert "ten days"
    A2 decided: adopted in decision 1
    A3 fallen: it is identical to A2, which was adopted in decision 1
    A7 fallen: it amends A1, which fell when A2 was adopted in decision 1
    A1 fallen: it contains A2, which was adopted in decision 1
    A4 fallen: it competes with A2, which was adopted in decision 1
    Next question: A5: page 2, line 1, word 2, after "fine" insert "at most"
    A5 decided: adopted in decision 2
    A6 fallen: it inserts at the same place as A5, which was adopted in decision 2
    No question remains.
    """

  chosen = Rules {
    ..usual,
    order: :narrower_first,
    wider_than_adopted: :falls,
    rival_insertion: :falls,
  }

  with_chamber("A1 A2 A3 A4 A5 A6 A7", chosen, () => {
    expect run_command(vote_command, input: "A2 adopted\nA5 adopted\n")
      == CommandResult { stdout: "{expected}\n" }
  })
}

test "a rejected proposal may be put again, and then be replaced by a wider one" with scenarios {
  expected = """
    The minutes have 0 decisions.
    Next question: A5: page 2, line 1, word 2, after "fine" insert "at most"
    A5 decided: rejected in decision 1
    Next question: A3: page 1, line 2, word 2, strike "thirty days" and insert "ten days"
    A3 decided: rejected in decision 2
    Next question: A2: page 1, line 2, word 2, strike "thirty days" and insert "ten days"
    A2 decided: adopted in decision 3
    Next question: A1: page 1, line 1, word 1 through page 1, line 2, word 3, strike "A landlord ... days" and insert "The deposit is due at once"
    A1 decided: adopted in decision 4
    No question remains.
    """

  listed = """
    A5 decided: rejected in decision 1
    A3 decided: rejected in decision 2
    A2 decided: adopted in decision 3, and then replaced by A1
    A1 decided: adopted in decision 4
    No question remains.
    """

  chosen = Rules { ..usual, order: :as_listed, identical_to_rejected: :stands }
  with_chamber("A5 A3 A2 A1", chosen, () => {
    expect run_command(vote_command, input: "A5 rejected\nA3 rejected\nA2 adopted\nA1 adopted\n")
      == CommandResult { stdout: "{expected}\n" }
    expect run_command(status_command) == CommandResult { stdout: "{listed}\n" }
  })
}

test "an insertion that's amended into a rejected one falls, whatever words it quotes"
    with scenarios {
  expected = """
    The minutes have 0 decisions.
    Next question: A5: page 2, line 1, word 2, after "fine" insert "at most"
    A5 decided: rejected in decision 1
    Next question: A8: in A6, word 1, strike "in cash" and insert "at most"
    A8 decided: adopted in decision 2
    A6 fallen: as amended, it is identical to A5, which was rejected in decision 1
    No question remains.
    """

  with_chamber("A5 A6 A8", usual, () => {
    expect run_command(vote_command, input: "A5 rejected\nA8 adopted\n")
      == CommandResult { stdout: "{expected}\n" }
  })
}

test "a bloc is taken once it has neither a parent that waits nor a rival that would fall"
    with scenarios {
  expected = """
    The minutes have 0 decisions.
    Next question: A2: page 1, line 2, word 2, strike "thirty days" and insert "ten days"
    Next question: A2: page 1, line 2, word 2, strike "thirty days" and insert "ten days"
    Next question: A2: page 1, line 2, word 2, strike "thirty days" and insert "ten days"
    A2 decided: adopted in decision 1
    A8 decided: adopted in decision 2
    A6 decided: adopted in decision 3
    A4 fallen: it competes with A2, which was adopted in decision 1
    No question remains.
    """

  complaints = not_recorded([
    "A8 amends A6, and has to be decided first",
    "A4 would fall before its turn in the bloc, by the result on A2",
  ])

  with_chamber("A2 A4 A6 A8", usual, () => {
    expect run_command(vote_command, input: "A2 A6 adopted\nA4 A2 adopted\nA6 A8 A2 adopted\n")
      == CommandResult { stdout: "{expected}\n", stderr: complaints, exit_code: 1 }
  })
}

test "a chamber may allow no amendments to amendments" with scenarios {
  chosen = Rules { ..usual, max_degree: 1 }
  with_chamber("A1 A7", chosen, () => {
    expect run_command("order sheet rules")
      == stopped("sheet: A7 is of degree 2, and the rules allow 1")
  })
}

test "minutes that were kept under other rules are refused" with scenarios {
  saved = """
    rules: identical_to_rejected falls, wider_than_adopted stands, rival_insertion stands
    A2 rejected: page 1, line 2, word 2, strike "thirty days" and insert "ten days"
    """

  chosen = Rules { ..usual, identical_to_rejected: :stands }
  with_chamber("A2 A3", chosen, () => {
    write_file("minutes", "{saved}\n")
    expect run_command(status_command) == stopped(
      "minutes: line 1: minutes kept under these rules begin with "
        + "`rules: identical_to_rejected stands, wider_than_adopted stands, rival_insertion stands`"
    )
  })
}
