// What the tests of whole commands share. They run the real main on a simulated machine.
import server/scenarios {
  CommandResult, HostProcess, becomes_true, read_file, run_command, start_command, write_file,
}
import ./main
import ./rules { Order }

pub const sheet = """
  A1 p3 l12 w4 strike "thirty days" insert "sixty days"
  A2 to A1 p3 l12 w1 strike "sixty" insert "ninety"
  A3 p3 l12 w4 strike "thirty days" insert "ninety days"
  A4 p4 l1 w2 after "Minister" insert "alone"
  """

pub const rules_file = """
  max_degree = 2
  order = narrower_first
  identical_to_rejected = falls
  wider_than_adopted = stands
  rival_insertion = stands
  """

pub const bill_file = """
  # Clean Water Bill
  p3 l11 An owner who releases "trade waste" shall
  p3 l12 give notice  within thirty days of the
  p3 l13 discharge to the river board.
  p3 l14

  p4 l1 The Minister may
  p4 l2 extend the time
  p4 l4 by order.
  """

// Every entry quotes `bill_file` truly.
pub const fitting_sheet = [
  `A1 p3 l12 w4 strike "thirty days" insert "sixty days"`,
  `A2 to A1 p3 l12 w1 strike "sixty" insert "ninety"`,
  `A3 p3 l12 w5 after "days" insert "in writing"`,
  `A4 p3 l12 w4 after "thirty days" insert "at most"`,
  `A5 p3 l11 w5 strike """trade waste""" insert "sewage"`,
  `A6 p4 l1 w2 after "Minister" insert "or an inspector"`,
  `A7 p3 l13 w5 thru p4 l4 w1 strike "board. The ... by" insert "authority, on its own"`,
  `A8 p4 l4 w2 strike "order." insert "motion."`,
  `A9 p3 l11 w1 thru p3 l11 w3 strike "An owner" insert "Whoever"`,
].join("\n")

// C1 misquotes `bill_file`, and `slip` is the complaint about it.
pub const slipped_sheet = """
  C1 p3 l12 w1 strike "notice" insert "warning"
  C2 p3 l12 w7 thru p3 l13 w1 strike "the discharge" insert "a spill"
  C3 p3 l13 w1 after "discharge" insert "of oil"
  C4 p4 l2 w1 strike "extend the time"
  """

pub const slip = `sheet: C1: the bill has "give" at p3 l12 w1; try p3 l12 w2`

// Runs the scene on a machine whose only files are `sheet` and `rules`.
pub fn with_sheet(entries: Str = sheet, order: Order = :narrower_first, scene: fn()) {
  chosen = rules_file.replace("narrower_first", order.name)
  scenarios.run(main.main, autostart: false, files: [("sheet", entries), ("rules", chosen)], scene)
}

// Runs the scene on a machine that also has `bill`.
pub fn with_bill(entries: Str, order: Order, bill: Str = bill_file, scene: fn()) {
  with_sheet(entries, order, () => {
    write_file("bill", bill)
    scene()
  })
}

pub const vote_command = "vote sheet rules minutes"
pub const vote_with_bill = "{vote_command} bill"
pub const status_command = "status sheet rules minutes"
pub const check_command = "check sheet rules bill"
pub const engross_command = "engross sheet rules minutes bill"

// Records the results at a desk of their own.
pub fn enter(results: [Text]) {
  expect run_command(vote_command, input: results.join("\n")).exit_code == 0
}

pub fn replace_in(name: Str, was: Str, now: Str) {
  write_file(name, (read_file(name) else panic("no {name}")).replace(was, now))
}

pub fn stopped(message: Str) -> CommandResult {
  CommandResult { exit_code: 2, stderr: "amendments: {message}\n" }
}

pub fn not_recorded(reasons: [Text]) -> Text {
  reasons.map(reason => "amendments: not recorded: {reason}\n").join("")
}

pub fn needs_thru(id: Str) -> CommandResult {
  stopped("sheet: {id} has dots in the words that it strikes, so it needs `thru`")
}

pub const fits = CommandResult { stdout: "The sheet fits the bill.\n" }

// Deletes the last line of the minutes, if there are any.
pub fn take_back_last_result() {
  if read_file("minutes") is some(text) { write_file("minutes", text.trim_end().cut_last('\n').0) }
}

// Starts `vote`, and waits for its first question.
pub fn open_desk(command: Str = vote_command) -> HostProcess {
  desk = start_command(command)
  expect becomes_true(1s, () => desk.stdout().lines().size == 2)
  desk
}

// Types a result, and returns what the desk says to it. If the desk stops, that's its exit code.
pub fn answer(desk: HostProcess, typed: Str) -> CommandResult {
  (printed, complained) = (desk.stdout().size, desk.stderr().size)
  desk.type_text("{typed}\n")
  exit_code = desk.wait_for_exit(1s) else 0
  CommandResult { exit_code, stdout: desk.stdout()[printed..], stderr: desk.stderr()[complained..] }
}
