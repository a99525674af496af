// The saved record of a sitting: the rules that decide what falls, and then a line for each result.
// Everything else is worked out again from those lines.
import ./agenda { Agenda }
import ./lines { Problem }
import ./report
import ./rules { Rules }
import ./sitting { Outcome, Sitting }

pub type Minutes { pub readonly sitting: Sitting, pub readonly text: Text }
  // However the results came in, no needless question has been put, and none is waiting to be.
  claim @sitting.is_in_order()

// Fails if the results were recorded under other rules, or for other questions than the sheet's.
// They needn't be in today's voting order, since amendments may have been added to the sheet since.
pub fn Minutes.read(agenda: Agenda, rules: Rules, text: Str) -> Minutes {
  var sitting = Sitting.new(agenda, rules), has_heading = false
  lines.each_line(text, line => {
    invariant sitting.is_in_order()

    if has_heading {
      replay(edit sitting, line)
    } else if line != heading(rules) {
      fail Problem { message: "minutes kept under these rules begin with `{heading(rules)}`" }
    }

    has_heading = true
  })

  Minutes { sitting, text }
}

fn heading(rules: Rules) -> Text {
  "rules: identical_to_rejected {rules.identical_to_rejected.name}, "
    + "wider_than_adopted {rules.wider_than_adopted.name}, "
    + "rival_insertion {rules.rival_insertion.name}"
}

// Saved minutes are compared with this line, so changing its words would make them unreadable.
fn minute(sitting: Sitting, at: Size, outcome: Outcome) -> Text {
  "{sitting.id(at)} {outcome.name}: {report.question(sitting, at)}"
}

fn replay(edit sitting: Sitting, line: Str) {
  (at, outcome) = read_result(sitting, line.cut(':').0)
  expected = minute(sitting, at, outcome)
  record(edit sitting, at, outcome)
  if line != expected {
    fail Problem { message: "going by the sheet, this would be `{expected}`" }
  }
}

// Adds a result such as "A1 adopted", and returns its amendment and then those that now fall.
pub fn Minutes.enter(edit self, typed: Str) -> List<Size> {
  // A result only adds to the minutes, and one that's refused leaves them alone.
  claim @text.starts_with(old @text)
  claim if fails { self == old self }

  (at, outcome) = read_result(@sitting, typed)

  // A vote on anything else is most likely a mistyped id.
  is_vote = outcome != :withdrawn and @sitting.standings[at] == :pending
  if is_vote and @sitting.next_question() is some(next) and next != at {
    fail Problem { message: "the question is on {@sitting.id(next)}, not {@sitting.id(at)}" }
  }

  before = @sitting.standings
  line = minute(@sitting, at, outcome)
  record(edit @sitting, at, outcome)
  @text += "{preamble(@text, @sitting.rules)}{line}\n"

  var changed: List<Size> = [at]
  for other, standing in @sitting.standings {
    if other != at and standing != before[other] { changed.push(other) }
  }

  changed
}

// What has to be added before the next result. The file may be new, or edited by hand.
fn preamble(text: Str, rules: Rules) -> Text {
  line_end = if text.is_empty() or text.ends_with("\n") { "" } else { "\n" }
  has_heading = text.lines().any(line => not lines.is_skipped(lines.tidy(line)))
  if has_heading { line_end } else { "{line_end}{heading(rules)}\n" }
}

fn read_result(sitting: Sitting, text: Str) -> (Size, Outcome) {
  (id, word) = text.cut(' ')
  outcome = Outcome.from_name(word else "")
    else fail Problem { message: "expected an id, and then adopted, rejected or withdrawn" }

  at = sitting.agenda.find(id) else fail Problem { message: "{id} isn't on the sheet" }
  (at, outcome)
}

fn record(edit sitting: Sitting, at: Size, outcome: Outcome) {
  sitting.record(at, outcome) catch refusal {
    id = sitting.id(at)
    fail Problem {
      message: match refusal {
        :not_pending => "{id} isn't pending ({report.status_line(sitting, at)})"
        :waits_for(child) => "{sitting.id(child)} has to be decided before {id}, which it amends"
      },
    }
  }
}
