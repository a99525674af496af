// The saved record of a sitting: the rules that decide what falls, and then a line for each result.
// Everything else is worked out again from those lines.
part minutes_lemmas, minutes_terms, reading_back

import ./agenda { Agenda }
import ./lines { Line, Problem, is_tidy, kept_lines }
import ./report
import ./rules { Rules }
import ./sitting { Outcome, Sitting, Standing, keeps_settled }
import ./typed_line {
  bloc_in, ids_in, is_rising, is_timely, not_pending, outcome_in, position_of, read_bloc,
  read_outcome,
}

pub type Minutes { pub readonly sitting: Sitting, pub readonly text: Text }
  // However the results came in, no needless question has been put, and none is waiting to be.
  claim @sitting.is_in_order()

  // The text holds the whole sitting.
  claim sitting_from(@sitting.agenda, @sitting.rules, kept_lines(@text)) == @sitting

// Fails if the results were recorded under other rules, or for other questions than the sheet's.
// They needn't be in today's voting order, since amendments may have been added to the sheet since.
pub fn Minutes.read(agenda: Agenda, rules: Rules, text: Str) -> Minutes {
  claim succeeds == (sitting_from(agenda, rules, kept_lines(text)) is not none)
  claim if succeeds {
    result.text == text and result.sitting.agenda == agenda and result.sitting.rules == rules
  }

  var sitting = Sitting.new(agenda, rules)
  (some(first), decisions) = heading_and_decisions(text) else return Minutes { sitting, text }
  proof a_bad_line_spoils_all(agenda, rules, kept_lines(text), 1)
  if first.text != heading(rules) {
    message = "minutes kept under these rules begin with `{heading(rules)}`"
    fail first.blame(Problem { message })
  }

  for at, line in decisions {
    invariant sitting.is_in_order() and sitting.agenda == agenda and sitting.rules == rules
    invariant sitting_from(agenda, rules, kept_lines(text)[..at + 1]) == sitting

    prove kept_lines(text)[at + 1] == line.text
    prove kept_lines(text)[..at + 2][..at + 1] == kept_lines(text)[..at + 1]
    proof a_bad_line_spoils_all(agenda, rules, kept_lines(text), at + 2)
    replay(edit sitting, line.text) catch e { fail line.blame(e) }
  }

  Minutes { sitting, text }
}

// The first line is the heading, whatever it says, and each line after it is a decision.
pub fn heading_and_decisions(text: Str) -> (Line?, List<Line>) {
  claim if result.0 is some(first) {
    kept_lines(text).size == result.1.size + 1
      and kept_lines(text)[0] == first.text
      and every at, line in result.1 { kept_lines(text)[at + 1] == line.text }
  } else {
    kept_lines(text).size == 0 and result.1.is_empty()
  }

  var written = lines.numbered(text)
  if written.is_empty() { return (none, []) }
  first = written.remove(0)
  (first, written)
}

// The start of a decision's line, such as "A1 adopted".
pub fn result_part(line: Str) -> Str { line.cut(':').0 }

fn heading(rules: Rules) -> Text {
  claim is_tidy(result) and result.starts_with("rules")

  "rules: identical_to_rejected {rules.identical_to_rejected.name}, "
    + "wider_than_adopted {rules.wider_than_adopted.name}, "
    + "rival_insertion {rules.rival_insertion.name}"
}

// Saved minutes are compared with this line, so changing its words would make them unreadable.
fn minute(sitting: Sitting, at: Size, outcome: Outcome) -> Text {
  require at < sitting.standings.size
  claim is_tidy(result) and result.size > 0 and result[0] != '#'
  claim result_in(sitting.agenda, result.bytes.cut(':').0) == (at, outcome)

  proof a_result_reads_back(
    sitting.agenda,
    at,
    outcome,
    outcome.name,
    " " + report.question(sitting, at),
  )
  "{sitting.id(at)} {outcome.name}: {report.question(sitting, at)}"
}

fn replay(edit sitting: Sitting, line: Str) {
  claim if succeeds {
    after_line(old sitting, line) == sitting
  } else {
    after_line(old sitting, line) is none
  }

  (at, outcome) = read_saved_result(sitting, result_part(line))
  expected = minute(sitting, at, outcome)
  record(edit sitting, at, outcome)
  if line != expected {
    fail Problem { message: "going by the sheet, this would be `{expected}`" }
  }
}

// Unlike a typed line, a saved one has just one id.
fn read_saved_result(sitting: Sitting, text: Str) -> (Size, Outcome) {
  claim if succeeds {
    result_in(sitting.agenda, text) == result
  } else {
    result_in(sitting.agenda, text) is none
  }

  (id, word) = text.cut(' ')
  outcome = read_outcome(word else "")
  (position_of(sitting, id), outcome)
}

// Adds a result such as "A1 adopted" or "A3 A1 adopted". Returns its amendments and then those that
// now fall, both in voting order.
pub fn Minutes.enter(edit self, typed: Str) -> List<Size> {
  // A result only adds to the minutes, and one that's refused leaves them alone.
  claim @text.starts_with(old @text)
  claim if fails { self == old self }

  // A valid result is always taken, and all that it settles is reported.
  claim succeeds == is_acceptable(old @sitting, typed)
  claim if ids_in(typed).size == 1 { succeeds == is_timely(old @sitting, typed) }
  claim if succeeds { takes_result(old @sitting, typed, @sitting) }
  claim if succeeds { is_news(result, old @sitting, @sitting) }

  (bloc, outcome) = read_bloc(@sitting, typed)
  before = @sitting.standings
  spec was = @sitting

  // One decision can't fail partway, so it's spared the copy that a bloc needs.
  if bloc is [at] { @add(at, outcome) } else { self = @with_bloc(bloc, outcome) }

  proof a_bloc_is_added(was, bloc, outcome, @sitting)
  fallen = others_changed(before, @sitting.standings, bloc)
  proof the_news_is_whole(was, bloc, outcome, fallen, @sitting)
  bloc + fallen
}

// Each amendment has to be ready for its result once those before it have had theirs.
fn Minutes.with_bloc(self, bloc: [Size], outcome: Outcome) -> Minutes {
  proved require every at in bloc { at < @sitting.standings.size }
  claim if succeeds {
    after_bloc(@sitting, bloc, outcome) == result.sitting and result.text.starts_with(@text)
  } else {
    after_bloc(@sitting, bloc, outcome) is none
  }

  var draft = copy self
  for turn, at in bloc {
    invariant after_bloc(@sitting, bloc[..turn], outcome) == draft.sitting

    proof one_refusal_spoils_all(@sitting, bloc, outcome, turn + 1)
    check_turn(draft.sitting, at, outcome)
    draft.add(at, outcome)
  }

  draft
}

fn check_turn(sitting: Sitting, at: Size, outcome: Outcome) {
  require at < sitting.standings.size
  claim if fails { recorded(sitting, at, outcome) is none }

  id = sitting.id(at)
  if sitting.standings[at] is :fallen(_, decision) {
    cause = sitting.id(sitting.decisions[decision].amendment)
    fail Problem {
      message: "{id} would fall before its turn in the bloc, by the result on {cause}",
    }
  }

  if outcome != :withdrawn and sitting.pending_child(at) is some(child) {
    fail Problem { message: "{sitting.id(child)} amends {id}, and has to be decided first" }
  }
}

// Records one decision, and writes its line.
fn Minutes.add(edit self, at: Size, outcome: Outcome) {
  require at < @sitting.standings.size
  claim @text.starts_with(old @text)
  claim if succeeds {
    recorded(old @sitting, at, outcome) == @sitting
  } else {
    recorded(old @sitting, at, outcome) is none and self == old self
  }

  claim if (old @sitting).next_question() == at { succeeds }
  claim if (old @sitting).standings[at] == :pending and outcome == :withdrawn { succeeds }

  spec (was, kept) = (@sitting, kept_lines(@text))
  (line, has_decisions) = (minute(@sitting, at, outcome), not @sitting.decisions.is_empty())
  record(edit @sitting, at, outcome)
  prove after_line(was, line) == @sitting
  proof every_line_is_tidy(was.agenda, was.rules, kept)
  added = preamble(@text, @sitting.rules, has_decisions)
  spec headed = @text + added
  proof lines.a_line_is_added(headed, line)
  @text += "{added}{line}\n"
  prove sitting_from(was.agenda, was.rules, kept_lines(headed)) == was
}

fn others_changed(before: [Standing], after: [Standing], bloc: [Size]) -> List<Size> {
  require before.size == after.size
  claim is_rising(result) and every at in result { at < after.size }
  claim every at, standing in after {
    result.count_of(at) == if standing != before[at] and not bloc.has(at) { 1 } else { 0 }
  }

  var changed = List<Size>()
  for at, standing in after {
    if standing != before[at] and not bloc.has(at) { changed.push(at) }
  }

  changed
}

// What has to be added before the next result. The file may be new, or edited by hand.
fn preamble(text: Str, rules: Rules, has_decisions: Bool) -> Text {
  proved require not has_decisions or kept_lines(text).size > 0
  proved require every line in kept_lines(text) { is_tidy(line) }
  claim (text + result).size > 0 and lines.is_ended(text + result)
  claim if kept_lines(text).size > 0 {
    kept_lines(text + result) == kept_lines(text)
  } else {
    kept_lines(text + result) == [heading(rules)]
  }

  line_end = if text.is_empty() or text.ends_with("\n") { "" } else { "\n" }

  // Splitting long minutes into lines would be too slow to do for every decision.
  has_heading = has_decisions or text.lines().any(line => not lines.is_skipped(lines.tidy(line)))
  proof lines.lines_are_kept(text, text.lines())
  prove has_heading == (kept_lines(text).size > 0)
  prove kept_lines(text + line_end) == kept_lines(text) by {
    if not lines.is_ended(text) { lines.ending_the_last_line(text) }
  }

  proof lines.a_line_is_added(text + line_end, heading(rules))
  if has_heading { line_end } else { "{line_end}{heading(rules)}\n" }
}

fn record(edit sitting: Sitting, at: Size, outcome: Outcome) {
  claim if succeeds {
    recorded(old sitting, at, outcome) == sitting
  } else {
    recorded(old sitting, at, outcome) is none
  }

  sitting.record(at, outcome) catch refusal {
    fail match refusal {
      :not_pending => not_pending(sitting, at)
      // Only a saved vote gets here, since `enter` refuses a typed one in other words.
      :waits_for(child) => Problem {
        message: "{sitting.id(child)} amends {sitting.id(at)}, which has been voted on: "
          + "take the late amendment off the sheet, or take back that vote",
      }
    }
  }
}
