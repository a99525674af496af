// Words what the clerk sees.
import ./agenda { Agenda }
import ./entry { Entry, Place }
import ./relation { Relation }

// Lists the amendments in voting order, each with those that it overlaps as the sheet has them.
pub fn voting_order(agenda: Agenda) -> List<Text> {
  var printed = List<Text>()
  for at, own in agenda.amendments {
    printed.push("{at + 1}. {own.entry.id}: {motion(own.entry, own.entry.inserted)}")
    for kind, ids in related(agenda, at) { printed.push("   {kind.phrase} {ids.join(", ")}") }
  }

  printed
}

fn related(agenda: Agenda, at: Size) -> Map<Relation, List<Text>> {
  own = agenda.amendments[at]
  var ids = Map<Relation, List<Text>>()
  for other_at, other in agenda.amendments {
    if other_at == at or other.parent != own.parent { continue }
    is_same_wording = own.entry.inserted == other.entry.inserted
    kind = Relation.between(own.span, other.span, is_same_wording) else continue
    ids.get_or_insert(kind, []).push(other.entry.id)
  }

  ids
}

// What the amendment would do, if it inserts `wording`.
pub fn motion(entry: Entry, wording: Str) -> Text {
  start = entry.start
  from = if entry.parent is some(parent) {
    "in {parent}, word {start.word}"
  } else {
    spelled(start)
  }

  through = match entry.thru {
    none => ""
    some(end) => if entry.parent is none {
      " through {spelled(end)}"
    } else {
      " through {end.word}"
    }
  }

  change = match entry.action {
    :strike if wording.is_empty() => "strike \"{entry.affected}\""
    :strike => "strike \"{entry.affected}\" and insert \"{wording}\""
    :after if wording.is_empty() => "after \"{entry.affected}\" insert nothing"
    :after => "after \"{entry.affected}\" insert \"{wording}\""
  }

  "{from}{through}, {change}"
}

fn spelled(place: Place) -> Text { "page {place.page}, line {place.line}, word {place.word}" }
