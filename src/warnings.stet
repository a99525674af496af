// What an open desk warns of. Each warning refuses a result once, and the clerk may type it again.
//
// - A corrected entry is owed a warning from when `read` notices it. Only two things use that up:
//   `warn` refuses a vote on it, or `move_on` finds that a vote has made it the next question.
// - A question that's reworded in another way, or a decision that vanishes, is found by comparing
//   with what the desk last put or saw. Any answer from the desk brings both up to date.
part of desk

// The entries that were corrected under the desk, and the warnings that it owes for them.
type Corrections {
  // each as it was last read, even if it has left the sheet
  entries: Map<Text, Entry>,
  owed: Set<Text>,  // the ids that need a warning before their vote
}

spec fn Corrections.has_read(self, agenda: Agenda) -> Bool {
  every each in agenda.amendments { @entries.get(each.entry.id) == each.entry }
}

// Every entry that has changed since `before` needs a warning, and none that did has ceased to.
spec fn Corrections.follows(self, before: Corrections) -> Bool {
  (every id in before.owed { @owed.has(id) })
    and every id, was in before.entries { @entries.get(id) == was or @owed.has(id) }
}

fn Corrections.new(agenda: Agenda) -> Corrections {
  claim result.has_read(agenda) and result.owed.is_empty()

  entries = Map.of(agenda.amendments, each => (each.entry.id, each.entry))
  Corrections { entries, owed: Set() }
}

fn Corrections.read(edit self, agenda: Agenda) {
  claim @has_read(agenda) and @follows(old self)

  for each in agenda.amendments {
    id = each.entry.id
    if @entries.put(id, each.entry) is some(was) and was != each.entry { @owed.add(id) }
  }
}

// A question as it's put to the chamber.
data Question { id: Text, words: Text }

fn question_put(sitting: Sitting) -> Question? {
  at = try sitting.next_question()
  Question { id: sitting.id(at), words: report.question(sitting, at) }
}

// Refuses a vote on amendments that the chamber may have heard in other words.
fn Corrections.check_vote(edit self, sitting: Sitting, typed: Str, put: Question?) {
  changed = @changed_in(sitting, typed, put)
  if not changed.is_empty() { fail @warn(sitting, changed, put?.id) }
}

// The amendments that the line votes on and that need a warning, in voting order. Those are the
// corrected ones, and the question that the desk put if it's reworded.
fn Corrections.changed_in(self, sitting: Sitting, typed: Str, put: Question?) -> List<Size> {
  claim if succeeds {
    every at in 0..sitting.standings.size {
      if is_voted_on(sitting.agenda, typed, at) and not result.has(at) {
        not @owed.has(sitting.id(at))
          and if put is some(question) and sitting.id(at) == question.id {
            report.question(sitting, at) == question.words
              and not adopts_amendment_to(sitting.agenda, typed, at)
          }
      }
    }
  }

  (bloc, outcome) = read_bloc(sitting, typed)
  if outcome == :withdrawn { return [] }
  bloc.filter(at => {
    if @owed.has(sitting.id(at)) { return true }
    question = put else return false

    // A bloc would reword the question too, by adopting an amendment to it that has come since.
    sitting.id(at) == question.id
      and (report.question(sitting, at) != question.words
        or (outcome == :adopted and bloc.any(each => sitting.parent(each) == at)))
  })
}

spec fn is_voted_on(agenda: Agenda, typed: [u8], at: Int) -> Bool {
  outcome_in(typed) != :withdrawn and bloc_in(agenda, typed).has(at)
}

spec fn adopts_amendment_to(agenda: Agenda, typed: [u8], at: Int) -> Bool {
  outcome_in(typed) is some(outcome) and amends(agenda, bloc_in(agenda, typed), outcome, at)
}

// Refuses a vote for the amendments in it that have changed. `put` is the id on the screen.
fn Corrections.warn(edit self, sitting: Sitting, changed: [Size], put: Str?) -> Refused {
  require every at in changed { at < sitting.standings.size }
  claim identical(@entries, old @entries)

  // A warning is used up only by showing the new words.
  claim every id in old @owed {
    @owed.has(id) or any at in changed {
      sitting.id(at) == id and gives_new_words(result, sitting, at)
    }
  }

  var refused = Refused { reasons: [] }
  for at in changed {
    id = sitting.id(at)
    is_corrected = @owed.swap_remove(id)
    if id != put {
      refused.reasons.push("{id} has changed: {report.question(sitting, at)}")
      continue
    }

    // This message has no words, so they need a line of their own unless they're about to be put.
    refused.reasons.push("{id} has changed since it was put")
    if is_corrected and sitting.next_question() != at {
      refused.notes.push(report.status_line(sitting, at))
    }
  }

  refused
}

spec fn gives_new_words(refused: Refused, sitting: Sitting, at: Size) -> Bool {
  sitting.next_question() == at
    or (any reason in refused.reasons { reason.ends_with(report.question(sitting, at)) })
    or any note in refused.notes { report.lists(note, sitting, at) }
}

// For when a result has been announced, along with the next question. After a vote, the chamber
// hears that question afresh, so it needs no warning. A withdrawal can come while the question is
// already being debated in its old words, so the warning is kept.
fn Corrections.move_on(edit self, sitting: Sitting) {
  claim identical(@entries, old @entries)
  claim every id in old @owed {
    @owed.has(id) or (sitting.next_question() is some(next) and sitting.id(next) == id)
  }

  claim if sitting.decisions.last()?.outcome == :withdrawn { identical(@owed, old @owed) }

  if sitting.decisions.last()?.outcome == :withdrawn { return }
  if sitting.next_question() is some(next) { @owed.swap_remove(sitting.id(next)) }
}

// Refuses any result if the minutes in `seen` have a decision that those in `text` lack.
fn check_nothing_vanished(seen: Str, text: Str) {
  claim succeeds == keeps_decisions(seen, text)

  if text == seen { return }
  (_, decisions) = heading_and_decisions(seen)
  kept = Set.of(lines.numbered(text).map(line => line.text))
  lost = decisions.filter(line => not kept.has(line.text)).map(line => "{result_part(line.text)}")
  if not lost.is_empty() {
    fail Refused { reasons: ["the minutes no longer have {lost.join(", ")}"] }
  }
}

// Each line but the first, which is the heading, is a decision.
spec fn keeps_decisions(seen: [u8], text: [u8]) -> Bool {
  every at, line in kept_lines(seen) { at == 0 or kept_lines(text).has(line) }
}
