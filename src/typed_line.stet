// Reads what the clerk types at the prompt: one or more ids, and their outcome. A line of the
// minutes begins with an id and an outcome too, so its mistakes are told in the same words.
part typed_line_lemmas

import ./agenda { Agenda }
import ./lines { Problem }
import ./report
import ./sitting { Outcome, Sitting }

// Returns the pending amendments that a typed line names, in voting order, and their outcome.
pub fn read_bloc(sitting: Sitting, typed: Str) -> (List<Size>, Outcome) {
  claim succeeds == is_timely(sitting, typed)
  claim if succeeds {
    result.0 == bloc_in(sitting.agenda, typed) and outcome_in(typed) == result.1
  }

  claim if succeeds {
    result.0.size == ids_in(typed).size > 0 and is_rising(result.0)
  }

  claim if succeeds {
    every at in result.0 { sitting.standings.get(at) == :pending }
  }

  claim if succeeds and result.1 != :withdrawn {
    sitting.next_question() is some(next) and result.0.has(next)
  }

  (named, word) = typed.cut_last(' ')
  outcome = read_outcome(word else "")
  ids = named.split(' ').list()
  prove ids == ids_in(typed)
  var bloc = List<Size>()
  for index, id in ids {
    invariant are_named(sitting, bloc, ids[..index])

    at = position_of(sitting, id)
    if bloc.has(at) { fail Problem { message: "{id} is named twice" } }
    if sitting.standings[at] != :pending { fail not_pending(sitting, at) }
    bloc.push(at)
  }

  // A vote that leaves out the question most likely has a mistyped id.
  if outcome != :withdrawn and sitting.next_question() is some(next) and not bloc.has(next) {
    fail Problem { message: "the question is on {sitting.id(next)}, not {ids.join(" or ")}" }
  }

  spec as_typed = bloc
  bloc.sort()
  proof sorting_gives_the_bloc(sitting, typed, as_typed, bloc)
  (bloc, outcome)
}

pub fn read_outcome(word: Str) -> Outcome {
  Outcome.from_name(word)
    else fail Problem { message: "expected an id, and then adopted, rejected or withdrawn" }
}

pub fn position_of(sitting: Sitting, id: Str) -> Size {
  sitting.agenda.find(id) else fail Problem { message: "{id} isn't on the sheet" }
}

pub fn not_pending(sitting: Sitting, at: Size) -> Problem {
  Problem { message: "{sitting.id(at)} isn't pending ({report.status_line(sitting, at)})" }
}

// A typed line's words, except for the last.
pub spec fn ids_in(typed: [u8]) -> [[u8]] {
  (named, rest) = typed.cut_last(' ')
  if rest is none { [] } else { named.parts(' ') }
}

pub spec fn outcome_in(typed: [u8]) -> Outcome? {
  word = try typed.cut_last(' ').1
  if word == "adopted" { return :adopted }
  if word == "rejected" { return :rejected }
  if word == "withdrawn" { :withdrawn } else { none }
}

// The amendments that the line names, in voting order.
pub spec fn bloc_in(agenda: Agenda, typed: [u8]) -> [Int] {
  range_list(0, agenda.amendments.size)
    .filter(at => ids_in(typed).has(agenda.amendments[at].entry.id))
}

pub spec fn is_rising(positions: [Int]) -> Bool {
  every i in 1..positions.size { positions[i - 1] < positions[i] }
}

// The line names pending amendments, once each. If it's a vote, one of them is the next question.
pub spec fn is_timely(sitting: Sitting, typed: [u8]) -> Bool {
  outcome = outcome_in(typed) else return false
  ids = ids_in(typed)
  (every index, id in ids { is_pending(sitting, id) and not ids[..index].has(id) })
    and (outcome == :withdrawn
      or (sitting.next_question() is some(next) and ids.has(sitting.id(next))))
}

spec fn is_pending(sitting: Sitting, id: [u8]) -> Bool {
  any at, each in sitting.agenda.amendments {
    each.entry.id == id and sitting.standings[at] == :pending
  }
}
