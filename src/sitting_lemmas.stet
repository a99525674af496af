// Steps in the proof that no question is put twice.
part of sitting

// `after` has one more decision, on an amendment that was pending, which may reword its parent.
spec fn adds_decision(before: Sitting, after: Sitting, decision: Decision) -> Bool {
  after.agenda == before.agenda
    and after.rules == before.rules
    and after.decisions == before.decisions + [decision]
    and decision.amendment < before.standings.size
    and before.standings[decision.amendment] == :pending
    and keeps_settled(before.standings, after.standings)
    and every at in 0..before.wordings.size {
      after.wordings[at] == before.wordings[at]
        or before.agenda.amendments[decision.amendment].parent == at
    }
}

proof fn only_the_parent_can_repeat(
  before: Sitting,
  closed: Sitting,
  after: Sitting,
  decision: Decision,
) {
  require adds_decision(before, closed, decision), only_drops(closed, after)
  require before.has_no_repeat(none)

  spec parent = before.agenda.amendments[decision.amendment].parent

  require keeps_waiting(before, closed, parent), keeps_waiting(closed, after, parent)
  require every at in 0..after.standings.size {
    not (after.is_ready(at) and after.is_answered_by(at, decision))
  }

  claim after.has_no_repeat(parent)

  prove every at in 0..after.standings.size {
    if parent != at and after.is_ready(at) { before.is_ready(at) }
  }
}
