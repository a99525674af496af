// The terms of the claims about engrossing: what each line has to say, word for word. They go by
// the places that the entries name, and call none of the code that works the amendments in.
part of engrossing

spec fn entry_at(sitting: Sitting, at: Size) -> Entry { sitting.agenda.amendments[at].entry }

spec fn amends_bill(sitting: Sitting, decision: Decision) -> Bool {
  decision.outcome == :adopted
    and sitting.agenda.amendments.get(decision.amendment) is some(own)
    and own.parent is none
}

spec fn adoptions(sitting: Sitting) -> [Size] {
  claim every at in result { at < sitting.standings.size }

  sitting.decisions.filter(each => amends_bill(sitting, each)).map(each => each.amendment)
}

spec fn is_replaced(sitting: Sitting, at: Size) -> Bool {
  amendments = sitting.agenda.amendments
  own = amendments.get(at) else return false
  any wider in adoptions(sitting) {
    amendments.get(wider) is some(other) and encloses(other.span, own.span)
  }
}

// The amendments that count: strikes and then insertions, each in the order of their adoption.
spec fn counted(sitting: Sitting) -> [Size] {
  claim every at in result { at < sitting.standings.size }

  kept = adoptions(sitting).filter(at => not is_replaced(sitting, at))
  kept.filter(at => entry_at(sitting, at).action == :strike)
    + kept.filter(at => entry_at(sitting, at).action == :after)
}

// A replacement goes at the first word struck, and an insertion at the last word quoted.
spec fn goes_at(entry: Entry, place: Place) -> Bool {
  if entry.action == :strike { entry.start == place } else { ends_at(entry, place) }
}

spec fn is_struck(sitting: Sitting, place: Place) -> Bool {
  any at in counted(sitting) { strikes(entry_at(sitting, at), place) }
}

spec fn added_at(sitting: Sitting, place: Place) -> [Size] {
  counted(sitting).filter(at => goes_at(entry_at(sitting, at), place))
}

spec fn wordings_of(sitting: Sitting, positions: [Size]) -> [[u8]] {
  positions.map(at => if at < sitting.wordings.size { sitting.wordings[at].bytes } else { [] })
}

// What stands where the bill had this word.
spec fn text_at(sitting: Sitting, bill: Bill, index: Int) -> [[u8]] {
  place = bill.places[index]
  kept: [[u8]] = if is_struck(sitting, place) { [] } else { [bill.words[index]] }
  kept + wordings_of(sitting, added_at(sitting, place))
}

spec fn indexes_on(bill: Bill, page: Int, line: Int) -> [Int] {
  range_list(0, bill.places.size)
    .filter(index => bill.places[index].page == page and bill.places[index].line == line)
}

pub spec fn amended_line(sitting: Sitting, bill: Bill, page: Int, line: Int) -> [u8] {
  written(page, line, indexes_on(bill, page, line).flat_map(index => text_at(sitting, bill, index)))
}

spec fn written(page: Int, line: Int, parts: [[u8]]) -> [u8] {
  label = "p" + signed_decimal(page) + " l" + signed_decimal(line)
  text = parts.filter(part => part.size > 0).join(" ")
  if text.size == 0 { label } else { label + " " + text }
}

pub spec fn fits_adopted(sitting: Sitting, bill: Bill) -> Bool {
  every at in adoptions(sitting) { fit.quotes_bill(entry_at(sitting, at), bill) }
}

// The harm, seen from the chamber: an adopted wording that's left out, or printed twice.
pub proof fn each_is_applied_once(sitting: Sitting, bill: Bill, at: Size) {
  require fits_adopted(sitting, bill), adoptions(sitting).has(at), not is_replaced(sitting, at)
  claim counted(sitting).count_of(at) == 1
  claim bill.places.count(place => goes_at(entry_at(sitting, at), place)) == 1

  is_adopted_once(sitting, sitting.decisions.size, at)
  prove adoptions(sitting).count_of(at) == 1
  prove adoptions(sitting).filter(each => not is_replaced(sitting, each)).count_of(at) == 1
  entry = entry_at(sitting, at)
  index = bill.places.find_where(place => goes_at(entry, place)) else -1
  count_differs_at(bill.places, index, place => goes_at(entry, place), _ => false)
}

// No word is struck twice, and no wording lands inside a passage that another amendment strikes.
pub proof fn none_collide(sitting: Sitting, one: Size, other: Size) {
  require sitting.is_in_order(),
    counted(sitting).has(one),
    counted(sitting).has(other),
    one != other

  spec (a, b) = (sitting.agenda.amendments[one].span, sitting.agenda.amendments[other].span)
  claim a.overlap(b) == :apart or (a == b and a.is_gap())
}
