// Steps in the proof that the cells give each line its text.
part of engrossing

// The cell has just these amendments worked in.
spec fn has_worked_in(
  cell: Cell,
  sitting: Sitting,
  done: [Size],
  word: [u8],
  place: Place,
) -> Bool {
  cell.word == word
    and (cell.struck_by is not none) == done.any(at => strikes(entry_at(sitting, at), place))
    and cell.added == done.filter(at => goes_at(entry_at(sitting, at), place))
}

proof fn line_is_a_run(bill: Bill, page: Int, line: Int, from: Int, to: Int) {
  require 0 <= from <= to <= bill.places.size
  require every at, place in bill.places {
    (from <= at < to) == (place.page == page and place.line == line)
  }

  claim indexes_on(bill, page, line) == range_list(from, to)

  prove range_list(0, bill.places.size)
    == range_list(0, from) + range_list(from, to) + range_list(to, bill.places.size)
}

spec fn cell_text(sitting: Sitting, cell: Cell) -> [[u8]] {
  kept: [[u8]] = if cell.struck_by is none { [cell.word] } else { [] }
  kept + wordings_of(sitting, cell.added)
}

spec fn are_cells_of(cells: [Cell], sitting: Sitting, bill: Bill) -> Bool {
  cells.size == bill.words.size and every index, cell in cells {
    cell.word == bill.words[index]
      and (cell.struck_by is not none) == is_struck(sitting, bill.places[index])
      and cell.added == added_at(sitting, bill.places[index])
  }
}

proof fn is_adopted_once(sitting: Sitting, count: Int, at: Size) {
  require 0 <= count <= sitting.decisions.size, at < sitting.standings.size
  decreases count
  claim sitting.decisions[..count]
      .filter(each => amends_bill(sitting, each))
      .map(each => each.amendment)
      .count_of(at)
    <= if sitting.standings[at] is :decided(by) and by < count { 1 } else { 0 }

  if count > 0 { is_adopted_once(sitting, count - 1, at) }
}
