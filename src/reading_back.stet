// What a file of minutes means, and the proof that they read back to the sitting that wrote them.
part of minutes

// Whatever was entered, the text is accepted when it's read again, and gives the same sitting.
pub fn reads_back(minutes: Minutes) -> Bool {
  claim succeeds and result

  Minutes.read(minutes.sitting.agenda, minutes.sitting.rules, minutes.text) == minutes
}

// The sitting that these lines record, or none if they aren't minutes of this agenda and rules.
spec fn sitting_from(agenda: Agenda, rules: Rules, written: [[u8]]) -> Sitting? {
  last = written.last() else return opening(agenda, rules)
  before = try sitting_from(agenda, rules, written[..written.size - 1])
  if written.size > 1 { return after_line(before, last) }
  if last == heading(rules) { before } else { none }
}

spec fn after_line(sitting: Sitting, line: [u8]) -> Sitting? {
  (at, outcome) = try result_in(sitting.agenda, line.cut(':').0)
  if written_as(sitting, at, outcome) is some(expected) and line == expected {
    recorded(sitting, at, outcome)
  } else {
    none
  }
}

spec fn result_in(agenda: Agenda, text: [u8]) -> (Size, Outcome)? {
  (id, rest) = text.cut(' ')
  word = try rest
  at = try agenda.amendments.find_where(each => each.entry.id == id)
  if word == "adopted" { return (at, :adopted) }
  if word == "rejected" { return (at, :rejected) }
  if word == "withdrawn" { (at, :withdrawn) } else { none }
}

// A recursive spec function can only call code whose result is optional.
fn opening(agenda: Agenda, rules: Rules) -> Sitting? { Sitting.new(agenda, rules) }

fn written_as(sitting: Sitting, at: Size, outcome: Outcome) -> Text? {
  minute(sitting, at, outcome)
}

fn recorded(sitting: Sitting, at: Size, outcome: Outcome) -> Sitting? {
  var after = copy sitting
  after.record(at, outcome) catch _ { return none }
  after
}

proof fn a_bad_line_spoils_all(agenda: Agenda, rules: Rules, written: [[u8]], count: Int) {
  require 0 <= count <= written.size
  decreases written.size
  claim if sitting_from(agenda, rules, written[..count]) is none {
    sitting_from(agenda, rules, written) is none
  }

  if count < written.size {
    a_bad_line_spoils_all(agenda, rules, written[..written.size - 1], count)
  }
}

proof fn every_line_is_tidy(agenda: Agenda, rules: Rules, written: [[u8]]) {
  require sitting_from(agenda, rules, written) is not none
  claim every line in written { is_tidy(line) }

  if written.size > 0 {
    every_line_is_tidy(agenda, rules, written[..written.size - 1])
  }
}

proof fn a_result_reads_back(agenda: Agenda, at: Size, outcome: Outcome, word: [u8], rest: [u8]) {
  require at < agenda.amendments.size, word == outcome.name

  spec id = agenda.amendments[at].entry.id.bytes
  claim result_in(agenda, (id + " " + word + ":" + rest).cut(':').0) == (at, outcome)
}
