// Words what the clerk sees.
part explanations

import ./agenda { Agenda }
import ./entry { Entry, Place, is_well_formed }
import ./lines { is_tidy }
import ./relation { Relation }
import ./sitting { Decision, Reason, Sitting, encloses }

// Lists the amendments in voting order, each with those that it overlaps as the sheet has them.
pub fn voting_order(agenda: Agenda) -> List<Text> {
  numbers = wording_numbers(agenda)
  var printed = List<Text>()
  for at, own in agenda.amendments {
    printed.push("{at + 1}. {own.entry.id}: {motion(own.entry, own.entry.inserted)}")
    for kind, ids in related(agenda, numbers, at) {
      printed.push("   {kind.phrase} {ids.join(", ")}")
    }
  }

  printed
}

// Gives amendments the same number exactly when they insert the same words, since long wordings
// would be slow to compare for every pair. Hashes, as in Sitting, wouldn't do: equal ones prove
// nothing, so the words would still be read for every pair of copies, and `order` lists them all.
fn wording_numbers(agenda: Agenda) -> List<Size> {
  var first_with = Map<Text, Size>(), numbers = List<Size>()
  for at, each in agenda.amendments {
    numbers.push(first_with.get_or_insert(each.entry.inserted, at))
  }

  numbers
}

fn related(agenda: Agenda, numbers: [Size], at: Size) -> Map<Relation, List<Text>> {
  own = agenda.amendments[at]
  var ids = Map<Relation, List<Text>>()
  for other_at, other in agenda.amendments {
    if other_at == at or other.parent != own.parent { continue }
    is_same_wording = numbers[at] == numbers[other_at]
    kind = Relation.between(own.span, other.span, is_same_wording) else continue
    ids.get_or_insert(kind, []).push(other.entry.id)
  }

  ids
}

// What the amendment would do, if it inserts `wording`.
pub fn motion(entry: Entry, wording: Str) -> Text {
  claim if is_well_formed(entry) and is_tidy(wording) { is_tidy(result) and result.size > 0 }

  start = entry.start
  from = if entry.parent is some(parent) {
    "in {parent}, word {start.word}"
  } else {
    spelled(start)
  }

  through = match entry.thru {
    none => ""
    some(end) => if entry.parent is none {
      " through {spelled(end)}"
    } else {
      " through {end.word}"
    }
  }

  change = match entry.action {
    :strike if wording.is_empty() => "strike \"{entry.affected}\""
    :strike => "strike \"{entry.affected}\" and insert \"{wording}\""
    :after if wording.is_empty() => "after \"{entry.affected}\" insert nothing"
    :after => "after \"{entry.affected}\" insert \"{wording}\""
  }

  "{from}{through}, {change}"
}

fn spelled(place: Place) -> Text { "page {place.page}, line {place.line}, word {place.word}" }

// The motion as it now stands, with whatever amendments to it were adopted.
pub fn question(sitting: Sitting, at: Size) -> Text {
  claim is_tidy(result) and result.size > 0

  motion(sitting.agenda.amendments[at].entry, sitting.wordings[at])
}

pub fn next_question(sitting: Sitting) -> Text {
  claim if sitting.next_question() is some(at) {
    result
      == "Next question: "
        + id_of(sitting, at)
        + if_amended(sitting, at, " as amended")
        + ": "
        + question(sitting, at)
  } else {
    result == "No question remains."
  }

  at = sitting.next_question() else return "No question remains."
  note = if is_amended(sitting, at) { " as amended" } else { "" }
  "Next question: {sitting.id(at)}{note}: {question(sitting, at)}"
}

fn is_amended(sitting: Sitting, at: Size) -> Bool {
  sitting.wordings[at] != sitting.agenda.amendments[at].entry.inserted
}

// A line for each amendment, in voting order.
pub fn status(sitting: Sitting) -> List<Text> {
  claim result.size == sitting.agenda.amendments.size
  claim every at, line in result { lists(line, sitting, at) }

  List.filled_by(sitting.standings.size, at => status_line(sitting, at))
}

// What's said after a result: a line for each amendment that it settled, and what comes next.
pub fn news(sitting: Sitting, changed: [Size]) -> List<Text> {
  claim result.size == changed.size + 1 and result[changed.size] == next_question(sitting)
  claim every index, at in changed {
    at < sitting.standings.size and lists(result[index], sitting, at)
  }

  changed.map(at => status_line(sitting, at)) + [next_question(sitting)]
}

pub fn status_line(sitting: Sitting, at: Size) -> Text {
  require at < sitting.standings.size
  claim lists(result, sitting, at)

  detail = match sitting.standings[at] {
    :pending => "pending: {question(sitting, at)}"
    :decided(decision) => "decided: {outcome(sitting, decision)}{replacement(sitting, decision)}"
    :withdrawn(decision) => "withdrawn: in decision {decision + 1}"
    :fallen(reason, decision) => "fallen: {explanation(sitting, at, reason, decision)}"
  }

  "{sitting.id(at)} {detail}"
}

fn outcome(sitting: Sitting, decision: Size) -> Text {
  "{sitting.decisions[decision].outcome.name} in decision {decision + 1}"
}

// Names the wider amendment, if any, that was adopted over an adopted one.
fn replacement(sitting: Sitting, decision: Size) -> Text {
  if sitting.decisions[decision].outcome != :adopted { return "" }
  own = sitting.agenda.amendments[sitting.decisions[decision].amendment]
  wider = sitting.decisions[decision + 1..].first_where(later => {
    other = sitting.agenda.amendments[later.amendment]
    later.outcome == :adopted
      and other.parent == own.parent
      and own.span.overlap(other.span) == :inside
  }) else return ""

  ", and then replaced by {sitting.id(wider.amendment)}"
}

fn explanation(sitting: Sitting, at: Size, reason: Reason, decision: Size) -> Text {
  cause = sitting.decisions[decision].amendment
  event = "was {outcome(sitting, decision)}"
  match reason {
    :overtaken(relation) => {
      if relation != :identical {
        return "it {relation.phrase} {sitting.id(cause)}, which {event}"
      }

      subject = if is_amended(sitting, at) { "as amended, it" } else { "it" }
      note = if is_amended(sitting, cause) { " as amended" } else { "" }
      "{subject} {relation.phrase} {sitting.id(cause)}{note}, which {event}"
    }
    :with_parent => {
      parent = sitting.parent(at) else panic("only an amendment with a parent falls with one")
      if parent == cause { return "it amends {sitting.id(parent)}, which {event}" }
      "it amends {sitting.id(parent)}, which fell when {sitting.id(cause)} {event}"
    }
  }
}
