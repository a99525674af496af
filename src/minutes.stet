// The saved record of a sitting: the rules that decide what falls, and then a line for each result.
// Everything else is worked out again from those lines.
part entering, reading_back

import ./agenda { Agenda }
import ./lines { Problem, is_tidy, kept_lines }
import ./report
import ./rules { Rules }
import ./sitting { Decision, Outcome, Sitting, Standing, keeps_settled }

pub type Minutes { pub readonly sitting: Sitting, pub readonly text: Text }
  // However the results came in, no needless question has been put, and none is waiting to be.
  claim @sitting.is_in_order()

  // The text holds the whole sitting.
  claim sitting_from(@sitting.agenda, @sitting.rules, kept_lines(@text)) == @sitting

// Fails if the results were recorded under other rules, or for other questions than the sheet's.
// They needn't be in today's voting order, since amendments may have been added to the sheet since.
pub fn Minutes.read(agenda: Agenda, rules: Rules, text: Str) -> Minutes {
  claim succeeds == (sitting_from(agenda, rules, kept_lines(text)) is not none)
  claim if succeeds {
    result.text == text and result.sitting.agenda == agenda and result.sitting.rules == rules
  }

  var sitting = Sitting.new(agenda, rules)
  for at, line in lines.numbered(text) {
    invariant sitting.is_in_order() and sitting.agenda == agenda and sitting.rules == rules
    invariant sitting_from(agenda, rules, kept_lines(text)[..at]) == sitting

    prove kept_lines(text)[at] == line.text
    prove kept_lines(text)[..at + 1][..at] == kept_lines(text)[..at]
    proof a_bad_line_spoils_all(agenda, rules, kept_lines(text), at + 1)
    if at > 0 {
      replay(edit sitting, line.text) catch e { fail line.blame(e) }
    } else if line.text != heading(rules) {
      message = "minutes kept under these rules begin with `{heading(rules)}`"
      fail line.blame(Problem { message })
    }
  }

  Minutes { sitting, text }
}

fn heading(rules: Rules) -> Text {
  claim is_tidy(result) and result.starts_with("rules")

  "rules: identical_to_rejected {rules.identical_to_rejected.name}, "
    + "wider_than_adopted {rules.wider_than_adopted.name}, "
    + "rival_insertion {rules.rival_insertion.name}"
}

// Saved minutes are compared with this line, so changing its words would make them unreadable.
fn minute(sitting: Sitting, at: Size, outcome: Outcome) -> Text {
  require at < sitting.standings.size
  claim is_tidy(result) and result.size > 0 and result[0] != '#'
  claim result_in(sitting.agenda, result.bytes.cut(':').0) == (at, outcome)

  proof a_result_reads_back(
    sitting.agenda,
    at,
    outcome,
    outcome.name,
    " " + report.question(sitting, at),
  )
  "{sitting.id(at)} {outcome.name}: {report.question(sitting, at)}"
}

fn replay(edit sitting: Sitting, line: Str) {
  claim if succeeds {
    after_line(old sitting, line) == sitting
  } else {
    after_line(old sitting, line) is none
  }

  (at, outcome) = read_result(sitting, line.cut(':').0)
  expected = minute(sitting, at, outcome)
  record(edit sitting, at, outcome)
  if line != expected {
    fail Problem { message: "going by the sheet, this would be `{expected}`" }
  }
}

// Adds a result such as "A1 adopted", and returns its amendment and then those that now fall.
pub fn Minutes.enter(edit self, typed: Str) -> List<Size> {
  // A result only adds to the minutes, and one that's refused leaves them alone.
  claim @text.starts_with(old @text)
  claim if fails { self == old self }

  // A valid result is always taken, and all that it settles is reported.
  claim succeeds == is_acceptable(old @sitting, typed)
  claim if succeeds { takes_result(old @sitting, typed, @sitting) }
  claim if succeeds { is_news(result, old @sitting, @sitting) }

  (at, outcome) = read_result(@sitting, typed)

  // A vote on anything else is most likely a mistyped id.
  is_vote = outcome != :withdrawn and @sitting.standings[at] == :pending
  if is_vote and @sitting.next_question() is some(next) and next != at {
    fail Problem { message: "the question is on {@sitting.id(next)}, not {@sitting.id(at)}" }
  }

  before = @sitting.standings
  @add(at, outcome)
  [at] + others_changed(before, @sitting.standings, at)
}

// Records one decision, and writes its line.
fn Minutes.add(edit self, at: Size, outcome: Outcome) {
  require at < @sitting.standings.size
  claim @text.starts_with(old @text)
  claim if succeeds {
    recorded(old @sitting, at, outcome) == @sitting
  } else {
    recorded(old @sitting, at, outcome) is none and self == old self
  }

  spec (was, kept) = (@sitting, kept_lines(@text))
  line = minute(@sitting, at, outcome)
  record(edit @sitting, at, outcome)
  prove after_line(was, line) == @sitting
  proof every_line_is_tidy(was.agenda, was.rules, kept)
  added = preamble(@text, @sitting.rules)
  spec headed = @text + added
  proof lines.a_line_is_added(headed, line)
  @text += "{added}{line}\n"
  prove sitting_from(was.agenda, was.rules, kept_lines(headed)) == was
}

// A question as it's put to the chamber.
pub data Question { id: Text, words: Text }

pub fn Minutes.next_question(self) -> Question? {
  at = try @sitting.next_question()
  Question { id: @sitting.id(at), words: report.question(@sitting, at) }
}

// A correction to the sheet or the minutes may have reworded the question since the desk put it.
pub fn Minutes.check_against_put(self, typed: Str, put: Question) {
  (at, outcome) = read_result(@sitting, typed)
  is_its_vote = outcome != :withdrawn and @sitting.id(at) == put.id
  if is_its_vote and @next_question() is some(now) and now.id == put.id and now.words != put.words {
    fail Problem { message: "{put.id} has changed since it was put" }
  }
}

fn others_changed(before: [Standing], after: [Standing], decided: Size) -> List<Size> {
  require before.size == after.size
  claim every at in result { at < after.size }
  claim every at, standing in after {
    result.count_of(at) == if at != decided and standing != before[at] { 1 } else { 0 }
  }

  var changed = List<Size>()
  for at, standing in after {
    if at != decided and standing != before[at] { changed.push(at) }
  }

  changed
}

// What has to be added before the next result. The file may be new, or edited by hand.
fn preamble(text: Str, rules: Rules) -> Text {
  proved require every line in kept_lines(text) { is_tidy(line) }
  claim (text + result).size > 0 and lines.is_ended(text + result)
  claim if kept_lines(text).size > 0 {
    kept_lines(text + result) == kept_lines(text)
  } else {
    kept_lines(text + result) == [heading(rules)]
  }

  line_end = if text.is_empty() or text.ends_with("\n") { "" } else { "\n" }
  has_heading = text.lines().any(line => not lines.is_skipped(lines.tidy(line)))
  proof lines.lines_are_kept(text, text.lines())
  prove has_heading == (kept_lines(text).size > 0)
  prove kept_lines(text + line_end) == kept_lines(text) by {
    if not lines.is_ended(text) { lines.ending_the_last_line(text) }
  }

  proof lines.a_line_is_added(text + line_end, heading(rules))
  if has_heading { line_end } else { "{line_end}{heading(rules)}\n" }
}

fn read_result(sitting: Sitting, text: Str) -> (Size, Outcome) {
  claim if succeeds {
    result_in(sitting.agenda, text) == result
  } else {
    result_in(sitting.agenda, text) is none
  }

  (id, word) = text.cut(' ')
  outcome = Outcome.from_name(word else "")
    else fail Problem { message: "expected an id, and then adopted, rejected or withdrawn" }

  at = sitting.agenda.find(id) else fail Problem { message: "{id} isn't on the sheet" }
  (at, outcome)
}

fn record(edit sitting: Sitting, at: Size, outcome: Outcome) {
  claim if succeeds {
    recorded(old sitting, at, outcome) == sitting
  } else {
    recorded(old sitting, at, outcome) is none
  }

  sitting.record(at, outcome) catch refusal {
    id = sitting.id(at)
    fail Problem {
      message: match refusal {
        :not_pending => "{id} isn't pending ({report.status_line(sitting, at)})"
        // Only a saved vote gets here, since `enter` takes a vote on the next question alone.
        :waits_for(child) => "{sitting.id(child)} amends {id}, which has been voted on: "
          + "take the late amendment off the sheet, or take back that vote"
      },
    }
  }
}
