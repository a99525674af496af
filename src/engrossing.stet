// The bill as amended so far.
part amended_text, engrossing_lemmas

import ./bill { Bill }
import ./entry { Entry, Number, Place }
import ./fit
import ./lines { BadLine, spaced }
import ./sitting { Decision, Sitting, encloses }
import ./span { ends_at, strikes }

// The entries of the adopted amendments to the bill, even those that were replaced.
pub fn adopted_entries(sitting: Sitting) -> List<Entry> {
  claim result == adoptions(sitting).map(at => entry_at(sitting, at))
  claim every entry in result { entry.parent is none }

  adopted(sitting).map(at => sitting.agenda.amendments[at].entry)
}

// Their positions in the agenda, in the order of their adoption.
fn adopted(sitting: Sitting) -> List<Size> {
  claim result == adoptions(sitting)

  sitting.decisions
    .filter(each => each.outcome == :adopted and sitting.parent(each.amendment) is none)
    .map(each => each.amendment)
}

// Those that no wider one has replaced. Strikes come first, since an insertion after a struck word
// follows the words that replace it, whichever was adopted first.
fn in_force(sitting: Sitting) -> List<Size> {
  claim result == counted(sitting)

  (amendments, all) = (sitting.agenda.amendments, adopted(sitting))
  spans = all.map(at => amendments[at].span)
  kept = all.filter(at => not spans.any(other => amendments[at].span.overlap(other) == :inside))
  prove every at in all {
    spans.any(other => amendments[at].span.overlap(other) == :inside) == is_replaced(sitting, at)
  }

  prove kept == adoptions(sitting).filter(at => not is_replaced(sitting, at))
  kept.filter(at => amendments[at].entry.action == :strike)
    + kept.filter(at => amendments[at].entry.action == :after)
}

// A word of the bill, the amendment that strikes it, and those whose wordings follow its place.
data Cell { word: Text, struck_by: Size? = none, added: List<Size> = [] }

fn cells_of(sitting: Sitting, bill: Bill) -> List<Cell> {
  proved require fits_adopted(sitting, bill)
  claim are_cells_of(result, sitting, bill)

  changes = in_force(sitting)
  var cells = bill.words.map(word => Cell { word })
  for done, at in changes {
    invariant every index, cell in cells {
      has_worked_in(cell, sitting, changes[..done], bill.words[index], bill.places[index])
    }

    work_in(edit cells, sitting.agenda.amendments[at].entry, at, bill)
  }

  cells
}

fn work_in(edit cells: List<Cell>, entry: Entry, at: Size, bill: Bill) {
  proved require cells.size == bill.words.size
  claim cells.size == old cells.size
  claim every index, cell in cells {
    (was, place) = ((old cells)[index], bill.places[index])
    cell.word == was.word
      and cell.struck_by == (if strikes(entry, place) { some(at) } else { was.struck_by })
      and cell.added == if goes_at(entry, place) { was.added + [at] } else { was.added }
  }

  (first, last) = fit.locate(entry, bill) else panic("adopted amendments are checked first")
  match entry.action {
    :strike => {
      for index in first..last + 1 { cells[index].struck_by = at }
      cells[first].added.push(at)
    }
    :after => cells[last].added.push(at)
  }
}

// A heading, and then each line of the bill.
pub fn engross(sitting: Sitting, bill: Bill, is_marked: Bool) -> List<Text> {
  proved require fits_adopted(sitting, bill)
  claim result.size == bill.lines.size + 1
  claim every number, (page, line) in bill.lines {
    is_marked or result[number + 1] == amended_line(sitting, bill, page, line)
  }

  cells = cells_of(sitting, bill)
  pending = sitting.standings.count(standing => standing == :pending)
  heading = "# Decisions: {sitting.decisions.size}. Pending: {pending}."
  [heading] + bill.lines.map(((page, line)) => line_of(sitting, bill, cells, page, line, is_marked))
}

// An insertion still fits the bill once it's been made, so only the heading gives such a bill away.
pub fn check_not_engrossed(text: Str) {
  claim succeeds == every line in text.lines() { not counts_decisions(line) }

  index = text.lines().find_where(line => counts_decisions(line)) else return
  fail BadLine {
    line_number: index + 1,
    message: "already engrossed: give the original bill, or delete this line to begin a new stage",
  }
}

// Whether this is a heading that `engross` prints once anything has been decided.
pub fn counts_decisions(line: Str) -> Bool {
  ["#", "Decisions:", decisions, "Pending:", pending] = line.words().list() else return false
  is_count(decisions) and is_count(pending) and decisions.bytes.any(byte => byte is '1'..='9')
}

fn is_count(word: Str) -> Bool {
  digits = word.strip_suffix(".") else return false
  not digits.is_empty() and digits.bytes.all(byte => byte.is_digit())
}

fn line_of(
  sitting: Sitting,
  bill: Bill,
  cells: [Cell],
  page: Number,
  line: Number,
  is_marked: Bool,
) -> Text {
  proved require are_cells_of(cells, sitting, bill)
  claim is_marked or result == amended_line(sitting, bill, page, line)

  (from, to) = (bill.count_before((page, line, 1)), bill.count_before((page, line + 1, 1)))
  own = cells[from..to]
  proof line_is_a_run(bill, page, line, from, to)
  proof flat_map_same(
    own,
    cell => cell_text(sitting, cell),
    range_list(from, to),
    index => text_at(sitting, bill, index),
  )
  parts = if is_marked { marked(sitting, own) } else { plain(sitting, own) }
  labeled(page, line, parts)
}

fn labeled(page: Number, line: Number, parts: [Text]) -> Text {
  claim result == written(page, line, parts)

  (label, text) = ("p{page} l{line}", spaced(parts))
  if text.is_empty() { label } else { "{label} {text}" }
}

fn plain(sitting: Sitting, cells: [Cell]) -> List<Text> {
  claim result == cells.flat_map(cell => cell_text(sitting, cell))

  cells.flat_map(cell => {
    kept: List<Text> = if cell.struck_by is none { [cell.word] } else { [] }
    kept + cell.added.map(at => sitting.wordings[at])
  })
}

fn marked(sitting: Sitting, cells: [Cell]) -> List<Text> {
  cells.chunks_by(cell => cell.struck_by).flat_map(run => {
    at = run[0].struck_by else return run.flat_map(cell => [cell.word] + braces(sitting, cell))
    bracket = "[{sitting.id(at)}: {run.map(cell => cell.word).join(" ")}]"
    [bracket] + run.flat_map(cell => braces(sitting, cell))
  })
}

fn braces(sitting: Sitting, cell: Cell) -> List<Text> {
  cell.added
    .filter(at => not sitting.wordings[at].is_empty())
    .map(at => "\{{sitting.id(at)}: {sitting.wordings[at]}}")
}
