// The bill as amended so far.
import ./bill { Bill }
import ./entry { Entry, Number }
import ./fit
import ./lines { spaced }
import ./sitting { Sitting }

// The entries of the adopted amendments to the bill, even those that were replaced.
pub fn adopted_entries(sitting: Sitting) -> List<Entry> {
  adopted(sitting).map(at => sitting.agenda.amendments[at].entry)
}

// Their positions in the agenda, in the order of their adoption.
fn adopted(sitting: Sitting) -> List<Size> {
  sitting.decisions
    .filter(each => each.outcome == :adopted and sitting.parent(each.amendment) is none)
    .map(each => each.amendment)
}

// Those that no wider one has replaced. Strikes come first, since an insertion after a struck word
// follows the words that replace it, whichever was adopted first.
fn in_force(sitting: Sitting) -> List<Size> {
  (amendments, all) = (sitting.agenda.amendments, adopted(sitting))
  spans = all.map(at => amendments[at].span)
  kept = all.filter(at => not spans.any(other => amendments[at].span.overlap(other) == :inside))
  kept.filter(at => amendments[at].entry.action == :strike)
    + kept.filter(at => amendments[at].entry.action == :after)
}

// A word of the bill, the amendment that strikes it, and those whose wordings follow its place.
data Cell { word: Text, struck_by: Size? = none, added: List<Size> = [] }

fn cells_of(sitting: Sitting, bill: Bill) -> List<Cell> {
  var cells = bill.words.map(word => Cell { word })
  for at in in_force(sitting) {
    entry = sitting.agenda.amendments[at].entry
    (first, last) = fit.locate(entry, bill) else panic("adopted amendments are checked first")
    match entry.action {
      :strike => {
        for index in first..last + 1 { cells[index].struck_by = at }
        cells[first].added.push(at)
      }
      :after => cells[last].added.push(at)
    }
  }

  cells
}

// A heading, and then each line of the bill. No adopted amendment may be wrong.
pub fn engross(sitting: Sitting, bill: Bill, is_marked: Bool) -> List<Text> {
  cells = cells_of(sitting, bill)
  pending = sitting.standings.count(standing => standing == :pending)
  heading = "# Decisions: {sitting.decisions.size}. Pending: {pending}."
  [heading] + bill.lines.map(((page, line)) => {
    own = cells[bill.count_before((page, line, 1))..bill.count_before((page, line + 1, 1))]
    parts = if is_marked { marked(sitting, own) } else { plain(sitting, own) }
    spaced(["p{page} l{line}"] + parts)
  })
}

fn plain(sitting: Sitting, cells: [Cell]) -> List<Text> {
  cells.flat_map(cell => {
    kept: List<Text> = if cell.struck_by is none { [cell.word] } else { [] }
    kept + cell.added.map(at => sitting.wordings[at])
  })
}

fn marked(sitting: Sitting, cells: [Cell]) -> List<Text> {
  cells.chunks_by(cell => cell.struck_by).flat_map(run => {
    at = run[0].struck_by else return run.flat_map(cell => [cell.word] + braces(sitting, cell))
    bracket = "[{sitting.id(at)}: {run.map(cell => cell.word).join(" ")}]"
    [bracket] + run.flat_map(cell => braces(sitting, cell))
  })
}

fn braces(sitting: Sitting, cell: Cell) -> List<Text> {
  cell.added
    .filter(at => not sitting.wordings[at].is_empty())
    .map(at => "\{{sitting.id(at)}: {sitting.wordings[at]}}")
}
