// The terms of the claims about entering a result.
part of minutes

// A vote on the next question, or the withdrawal of anything that's pending.
spec fn is_acceptable(sitting: Sitting, typed: [u8]) -> Bool {
  (at, outcome) = result_in(sitting.agenda, typed) else return false
  if outcome == :withdrawn {
    sitting.standings[at] == :pending
  } else {
    sitting.next_question() == at
  }
}

// Just the result that was typed is added, and whatever was settled stays as it was.
spec fn takes_result(before: Sitting, typed: [u8], after: Sitting) -> Bool {
  (at, outcome) = result_in(before.agenda, typed) else return false
  after.agenda == before.agenda
    and after.rules == before.rules
    and after.decisions == before.decisions + [Decision { amendment: at, outcome }]
    and keeps_settled(before.standings, after.standings)
}

// The amendment that was decided last, and then each other one that has changed, once.
spec fn is_news(changed: [Size], before: Sitting, after: Sitting) -> Bool {
  before.standings.size == after.standings.size
    and changed.size > 0
    and after.decisions.last()?.amendment == changed[0]
    and (every at in changed { at < after.standings.size })
    and every at, standing in after.standings {
      changed.count_of(at) == if standing == before.standings[at] { 0 } else { 1 }
    }
}

// `after` is the sitting in the saved text with one more result, and `changed` is the news of it.
pub spec fn was_entered(saved: [u8], typed: [u8], changed: [Size], after: Sitting) -> Bool {
  before = sitting_from(after.agenda, after.rules, kept_lines(saved)) else return false
  takes_result(before, typed, after) and is_news(changed, before, after)
}
