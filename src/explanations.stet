// The terms of the report's claims: what an amendment's line has to say, word for word. Sitting's
// claims make the standing true, and these make the line tell it. Of the code that words a line,
// they call only `question`.
part of report

pub spec fn lists(line: [u8], sitting: Sitting, at: Size) -> Bool {
  id = id_of(sitting, at)
  match sitting.standings[at] {
    :pending => line == id + " pending: " + question(sitting, at)
    :decided(by) => line == id + " decided: " + event(sitting, by) + sequel(sitting, by)
    :withdrawn(by) => line == id + " withdrawn: in decision " + signed_decimal(by + 1)
    :fallen(reason, by) =>
      line == id + " fallen: " + why(sitting, at, reason, by) + " was " + event(sitting, by)
  }
}

spec fn id_of(sitting: Sitting, at: Size) -> [u8] { sitting.agenda.amendments[at].entry.id }

spec fn if_amended(sitting: Sitting, at: Size, note: [u8]) -> [u8] {
  if sitting.wordings[at] == sitting.agenda.amendments[at].entry.inserted { "" } else { note }
}

// Decisions are numbered from 1, as the results in the minutes are.
spec fn event(sitting: Sitting, by: Size) -> [u8] {
  number = signed_decimal(by + 1)
  match sitting.decisions[by].outcome {
    :adopted => "adopted in decision " + number
    :rejected => "rejected in decision " + number
    :withdrawn => "withdrawn in decision " + number
  }
}

spec fn sequel(sitting: Sitting, by: Size) -> [u8] {
  later = sitting.decisions[by + 1..]
  first = later.find_where(each => replaces(sitting, each, sitting.decisions[by])) else return ""
  ", and then replaced by " + id_of(sitting, later[first].amendment)
}

spec fn replaces(sitting: Sitting, later: Decision, earlier: Decision) -> Bool {
  outer = sitting.agenda.amendments.get(later.amendment) else return false
  inner = sitting.agenda.amendments.get(earlier.amendment) else return false
  later.outcome == :adopted
    and earlier.outcome == :adopted
    and outer.parent == inner.parent
    and encloses(outer.span, inner.span)
}

// This names the amendment that was decided, and leads up to what became of it.
spec fn why(sitting: Sitting, at: Size, reason: Reason, by: Size) -> [u8] {
  cause = sitting.decisions[by].amendment
  decided = id_of(sitting, cause)
  parent = sitting.agenda.amendments[at].parent else at
  match reason {
    :overtaken(:identical) => if_amended(sitting, at, "as amended, ")
      + "it is identical to "
      + decided
      + if_amended(sitting, cause, " as amended")
      + ", which"
    :overtaken(:competing) => "it competes with " + decided + ", which"
    :overtaken(:rival_insertion) => "it inserts at the same place as " + decided + ", which"
    :overtaken(:nested) => "it is nested in " + decided + ", which"
    :overtaken(:wider) => "it contains " + decided + ", which"
    :with_parent if sitting.standings[parent] is :withdrawn(_) =>
      "it amends " + id_of(sitting, parent) + ", which"
    :with_parent => "it amends " + id_of(sitting, parent) + ", which fell when " + decided
  }
}
