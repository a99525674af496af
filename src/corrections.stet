// The entries that were corrected under an open desk, and the warnings that it owes for them.
import ./agenda { Agenda }
import ./desk { Refused }
import ./entry { Entry }
import ./report
import ./sitting { Sitting }

pub type Corrections {
  // each as it was last read, even if it has left the sheet
  pub readonly entries: Map<Text, Entry>,
  pub readonly owed: Set<Text>,  // the ids that need a warning before their vote
}

pub spec fn Corrections.has_read(self, agenda: Agenda) -> Bool {
  every each in agenda.amendments { @entries.get(each.entry.id) == each.entry }
}

// Every entry that has changed since `before` needs a warning, and none that did has ceased to.
pub spec fn Corrections.follows(self, before: Corrections) -> Bool {
  (every id in before.owed { @owed.has(id) })
    and every id, was in before.entries { @entries.get(id) == was or @owed.has(id) }
}

pub fn Corrections.new(agenda: Agenda) -> Corrections {
  claim result.has_read(agenda) and result.owed.is_empty()

  entries = Map.of(agenda.amendments, each => (each.entry.id, each.entry))
  Corrections { entries, owed: Set() }
}

pub fn Corrections.read(edit self, agenda: Agenda) {
  claim @has_read(agenda) and @follows(old self)

  for each in agenda.amendments {
    id = each.entry.id
    if @entries.put(id, each.entry) is some(was) and was != each.entry { @owed.add(id) }
  }
}

// For when a vote has been recorded, and the desk has put the next question.
pub fn Corrections.move_on(edit self, sitting: Sitting) {
  claim identical(@entries, old @entries)
  claim every id in old @owed {
    @owed.has(id) or (sitting.next_question() is some(next) and sitting.id(next) == id)
  }

  if sitting.next_question() is some(next) { @owed.swap_remove(sitting.id(next)) }
}

// Refuses a vote for the amendments in it that have changed. `put` is the id on the screen.
pub fn Corrections.warn(edit self, sitting: Sitting, changed: [Size], put: Str?) -> Refused {
  require every at in changed { at < sitting.standings.size }
  claim identical(@entries, old @entries)

  // A warning is used up only by showing the new words.
  claim every id in old @owed {
    @owed.has(id) or any at in changed { sitting.id(at) == id and shows(result, sitting, at) }
  }

  var refused = Refused { reasons: [] }
  for at in changed {
    id = sitting.id(at)
    is_corrected = @owed.swap_remove(id)
    if id != put {
      refused.reasons.push("{id} has changed: {report.question(sitting, at)}")
      continue
    }

    // This message has no words, so they need a line of their own unless they're about to be put.
    refused.reasons.push("{id} has changed since it was put")
    if is_corrected and sitting.next_question() != at {
      refused.notes.push(report.status_line(sitting, at))
    }
  }

  refused
}

spec fn shows(refused: Refused, sitting: Sitting, at: Size) -> Bool {
  sitting.next_question() == at
    or (any reason in refused.reasons { reason.ends_with(report.question(sitting, at)) })
    or any note in refused.notes { report.lists(note, sitting, at) }
}
