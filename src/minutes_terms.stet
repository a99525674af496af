// The terms of the claims about what a typed result adds to the minutes.
part of minutes

// The sitting once each amendment has had its result in turn, or none if one of them can't.
spec fn after_bloc(sitting: Sitting, bloc: [Int], outcome: Outcome) -> Sitting? {
  last = bloc.last() else return sitting
  before = try after_bloc(sitting, bloc[..bloc.size - 1], outcome)
  if 0 <= last < before.standings.size { recorded(before, last, outcome) } else { none }
}

spec fn after_result(sitting: Sitting, typed: [u8]) -> Sitting? {
  after_bloc(sitting, bloc_in(sitting.agenda, typed), try outcome_in(typed))
}

spec fn is_acceptable(sitting: Sitting, typed: [u8]) -> Bool {
  is_timely(sitting, typed) and after_result(sitting, typed) is not none
}

// Just the result that was typed is added, and whatever was settled stays as it was.
spec fn takes_result(before: Sitting, typed: [u8], after: Sitting) -> Bool {
  outcome = outcome_in(typed) else return false
  adds_bloc(before, bloc_in(before.agenda, typed), outcome, after)
}

spec fn adds_bloc(before: Sitting, bloc: [Int], outcome: Outcome, after: Sitting) -> Bool {
  after.agenda == before.agenda
    and after.rules == before.rules
    and after.decisions.size == before.decisions.size + bloc.size
    and after.decisions.starts_with(before.decisions)
    and keeps_settled(before.standings, after.standings)
    and (every at, words in before.wordings {
      after.wordings[at] == words or amends(before.agenda, bloc, outcome, at)
    })
    and every turn, at in bloc {
      decision = after.decisions[before.decisions.size + turn]
      decision.amendment == at and decision.outcome == outcome
    }
}

pub spec fn amends(agenda: Agenda, bloc: [Int], outcome: Outcome, parent: Int) -> Bool {
  outcome == :adopted and any at in bloc {
    agenda.amendments.get(at) is some(each) and each.parent is some(found) and found == parent
  }
}

// The amendments that were just decided, and then each other one that has changed, which fell.
spec fn is_news(changed: [Int], before: Sitting, after: Sitting) -> Bool {
  count = after.decisions.size - before.decisions.size
  before.standings.size == after.standings.size
    and 0 < count <= changed.size
    and (every turn in 0..count {
      changed[turn] == after.decisions[before.decisions.size + turn].amendment
    })
    and is_rising(changed[count..])
    and (every at in changed { 0 <= at < after.standings.size })
    and (every at in changed[count..] { after.standings[at] is :fallen(_, _) })
    and every at, standing in after.standings {
      changed.count_of(at) == if standing == before.standings[at] { 0 } else { 1 }
    }
}

// `after` is the sitting in the saved text with one more result, and `changed` is the news of it.
pub spec fn was_entered(saved: [u8], typed: [u8], changed: [Size], after: Sitting) -> Bool {
  before = sitting_from(after.agenda, after.rules, kept_lines(saved)) else return false
  takes_result(before, typed, after) and is_news(changed, before, after)
}
