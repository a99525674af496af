// Tests of `vote` with lines that give one result to several amendments.
import server/scenarios {
  CommandResult, check_all_or_nothing, check_concurrent, read_file, run_command,
}
import ./scenes {
  engross_command, enter, not_recorded, status_command, vote_command, vote_with_bill, with_bill,
  with_sheet,
}

const government_sheet = """
  G1 p1 l1 w6 after "deposit" insert "with interest"
  G2 p2 l1 w4 strike "$500" insert "$2,000"
  G3 p2 l1 w7 strike "July." insert "October."
  B1 p1 l2 w2 strike "thirty days" insert "fourteen days"
  B2 to B1 p1 l2 w1 strike "fourteen" insert "ten"
  B3 p2 l1 w4 strike "$500" insert "$100"
  B4 p2 l1 w7 strike "July." insert "October."
  """

const deposit_bill = """
  p1 l1 A landlord shall return the deposit
  p1 l2 within thirty days or pay
  p2 l1 a fine of $500 from 1 July.
  """

const put_g1 = `Next question: G1: page 1, line 1, word 6, after "deposit" insert "with interest"`
const put_b2 = `Next question: B2: in B1, word 1, strike "fourteen" and insert "ten"`

fn with_government(scene: fn()) { with_sheet(government_sheet, :wider_first, scene) }

test "a bloc is recorded in voting order, and read back like any other decisions" with scenarios {
  announced = """
    The minutes have 0 decisions.
    {put_g1}
    G1 decided: adopted in decision 1
    G2 decided: adopted in decision 2
    G3 decided: adopted in decision 3
    B3 fallen: it competes with G2, which was adopted in decision 2
    B4 fallen: it is identical to G3, which was adopted in decision 3
    {put_b2}
    """

  saved = """
    rules: identical_to_rejected falls, wider_than_adopted stands, rival_insertion stands
    G1 adopted: page 1, line 1, word 6, after "deposit" insert "with interest"
    G2 adopted: page 2, line 1, word 4, strike "$500" and insert "$2,000"
    G3 adopted: page 2, line 1, word 7, strike "July." and insert "October."
    """

  listed = """
    G1 decided: adopted in decision 1
    B2 pending: in B1, word 1, strike "fourteen" and insert "ten"
    B1 pending: page 1, line 2, word 2, strike "thirty days" and insert "fourteen days"
    G2 decided: adopted in decision 2
    B3 fallen: it competes with G2, which was adopted in decision 2
    G3 decided: adopted in decision 3
    B4 fallen: it is identical to G3, which was adopted in decision 3
    {put_b2}
    """

  engrossed = """
    # Decisions: 3. Pending: 2.
    p1 l1 A landlord shall return the deposit with interest
    p1 l2 within thirty days or pay
    p2 l1 a fine of $2,000 from 1 October.
    """

  with_bill(government_sheet, :wider_first, deposit_bill, () => {
    expect run_command(vote_with_bill, input: each("G3 G1 G2 adopted\n", " G2\tG3  G1 adopted"))
      == CommandResult { stdout: "{announced}\n" }
    expect read_file("minutes") == "{saved}\n"
    expect run_command(status_command) == CommandResult { stdout: "{listed}\n" }
    expect run_command(engross_command) == CommandResult { stdout: "{engrossed}\n" }
    expect run_command(vote_command).stdout == "The minutes have 3 decisions.\n{put_b2}\n"
  })
}

test "a bloc may be rejected, or withdrawn without the next question" with scenarios {
  expected = """
    The minutes have 0 decisions.
    {put_g1}
    B1 withdrawn: in decision 1
    B3 withdrawn: in decision 2
    B2 fallen: it amends B1, which was withdrawn in decision 1
    {put_g1}
    G1 decided: rejected in decision 3
    G2 decided: rejected in decision 4
    Next question: G3: page 2, line 1, word 7, strike "July." and insert "October."
    """

  with_government(() => {
    expect run_command(vote_command, input: "B3 B1 withdrawn\nG2 G1 rejected\n")
      == CommandResult { stdout: "{expected}\n" }
  })
}

test "a bloc may have a question as amended" with scenarios {
  expected = """
    The minutes have 0 decisions.
    {put_g1}
    G1 decided: rejected in decision 1
    {put_b2}
    B2 decided: adopted in decision 2
    Next question: B1 as amended: page 1, line 2, word 2, strike "thirty days" and insert "ten days"
    B1 decided: rejected in decision 3
    G3 decided: rejected in decision 4
    B4 fallen: it is identical to G3, which was rejected in decision 4
    Next question: G2: page 2, line 1, word 4, strike "$500" and insert "$2,000"
    """

  with_government(() => {
    expect run_command(vote_command, input: "G1 rejected\nB2 adopted\nG3 B1 rejected\n")
      == CommandResult { stdout: "{expected}\n" }
  })
}

test "what overlaps two of a bloc falls by the first" with scenarios {
  entries = """
    A1 p1 l1 w1 strike "A landlord" insert "An owner"
    A2 p1 l1 w2 strike "landlord shall" insert "tenant may"
    A3 p1 l1 w3 strike "shall return" insert "must repay"
    """

  expected = """
    The minutes have 0 decisions.
    Next question: A1: page 1, line 1, word 1, strike "A landlord" and insert "An owner"
    A1 decided: adopted in decision 1
    A3 decided: adopted in decision 2
    A2 fallen: it competes with A1, which was adopted in decision 1
    No question remains.
    """

  with_sheet(entries, :wider_first, () => {
    expect run_command(vote_command, input: "A3 A1 adopted\n")
      == CommandResult { stdout: "{expected}\n" }
  })
}

test "a bloc's lines are as status has them, even if one of it replaces another" with scenarios {
  entries = """
    N p1 l1 w2 strike "b" insert "x"
    W p1 l1 w1 strike "a b c" insert "y"
    """

  with_sheet(entries, :narrower_first, () => {
    expect run_command(vote_command, input: "W N adopted").stdout.lines()[2..] == [
      "N decided: adopted in decision 1, and then replaced by W",
      "W decided: adopted in decision 2",
      "No question remains.",
    ]
  })
}

test "the desk carries on after a bloc with a bad id" with scenarios {
  results = "G1 G2 G9 adopted\nG1 G2 G2 adopted\nG3 withdrawn\nG1 G2 G3 adopted\nG1 G2 adopted\n"
  printed = """
    The minutes have 0 decisions.
    {put_g1}
    {put_g1}
    {put_g1}
    G3 withdrawn: in decision 1
    {put_g1}
    {put_g1}
    G1 decided: adopted in decision 2
    G2 decided: adopted in decision 3
    B3 fallen: it competes with G2, which was adopted in decision 3
    {put_b2}
    """

  complaints = not_recorded([
    "G9 isn't on the sheet",
    "G2 is named twice",
    "G3 isn't pending (G3 withdrawn: in decision 1)",
  ])

  with_government(() => {
    expect run_command(vote_command, input: results)
      == CommandResult { exit_code: 1, stdout: "{printed}\n", stderr: complaints }
  })
}

test "a bloc that lacks the question, or can't be decided in turn, is refused whole"
    with scenarios {
  (typed, message) = each(
    ("G2 G3 adopted", "the question is on G1, not G2 or G3"),
    ("G1 B1 adopted", "B2 amends B1, and has to be decided first"),
    ("G1 B1 rejected", "B2 amends B1, and has to be decided first"),
    ("B3 G2 G1 adopted", "B3 would fall before its turn in the bloc, by the result on G2"),
    ("G1 G3 B4 rejected", "B4 would fall before its turn in the bloc, by the result on G3"),
  )
  with_government(() => {
    expect run_command(vote_command, input: typed) == CommandResult {
      exit_code: 1,
      stdout: "The minutes have 0 decisions.\n{put_g1}\n{put_g1}\n",
      stderr: not_recorded([message]),
    }

    expect read_file("minutes") is none
  })
}

test "whatever fails, a bloc is saved whole or not at all" with scenarios {
  with_government(() => {
    enter(["B1 withdrawn"])
    check_all_or_nothing(vote_command, input: "G3 G1 G2 adopted", reads: [status_command])
  })
}

test "a bloc that's entered at the same time as another is never split" with scenarios {
  second = each("G1 B3 rejected", "G3 B1 withdrawn", "B3 B4 withdrawn")
  with_government(() => {
    check_concurrent(
      vote_command,
      vote_command,
      first_input: "G3 G1 G2 adopted",
      second_input: second,
    )
  })
}
