// Runs random sittings beside a slow model that's written from README.md's rules. The model shares
// no logic with the program: it keeps the text as cells, and works everything out afresh each time.
import random { Rng }
import ./rules { Fate, Order, Rules }
import ./samples { agenda_of }
import ./sitting { Outcome, Sitting }

// Word n of a text is cell 2n, counting from 0, and the gap after it is cell 2n + 1.
data Draft { parent: Size?, cells: List<Int>, words: List<Text> }

data Model {
  drafts: List<Draft>,
  rules: Rules,
  results: List<(Size, Outcome)> = [],
  fates: List<Text>,  // "pending", an outcome, or a reason and the result that it points to
}

fn Model.is_open(self, at: Size) -> Bool {
  for child, draft in @drafts {
    if draft.parent == at and @fates[child] == "pending" { return true }
  }

  false
}

fn Model.wording(self, at: Size) -> Text {
  var cells = @drafts[at].words.flat_map(word => [word, ""])
  for (child, outcome) in @results {
    if outcome != :adopted or @drafts[child].parent != at { continue }
    affected = @drafts[child].cells
    if affected[0] % 2 == 0 {
      for cell in affected { cells[cell] = "" }
    }

    cells[affected[0]] += " {@wording(child)}"
  }

  cells.join(" ").words().list().join(" ")
}

fn Model.reason(self, at: Size, voted: Size, outcome: Outcome) -> Text? {
  (own, other) = (@drafts[at].cells, @drafts[voted].cells)
  if outcome == :withdrawn or @drafts[at].parent != @drafts[voted].parent { return none }
  if own == other and not @is_open(at) and @wording(at) == @wording(voted) {
    if outcome == :adopted or @rules.identical_to_rejected == :falls { return "identical" }
  }

  shared = own.count(cell => other.has(cell))
  if outcome == :rejected or shared == 0 { return none }
  if own == other and own[0] % 2 == 1 {
    return if @rules.rival_insertion == :falls { "rival_insertion" } else { none }
  }

  if shared == other.size < own.size {
    return if @rules.wider_than_adopted == :falls { "wider" } else { none }
  }

  if shared == own.size < other.size { "nested" } else { "competing" }
}

fn Model.fate_of_pending(self, at: Size) -> Text {
  if @drafts[at].parent is some(parent) and @fates[parent] != "pending" {
    return "with_parent {@results.size - 1}"
  }

  for number, (voted, outcome) in @results {
    if @reason(at, voted, outcome) is some(reason) { return "{reason} {number}" }
  }

  "pending"
}

// Parents are drafted before their amendments, so each pass meets them first.
fn Model.enter(edit self, at: Size, outcome: Outcome) {
  @results.push((at, outcome))
  @fates[at] = outcome.name
  for _ in 0..@drafts.size {
    for each in 0..@drafts.size {
      if @fates[each] == "pending" { @fates[each] = @fate_of_pending(each) }
    }
  }
}

fn pick<T: Copy>(edit rng: Rng, choices: [T]) -> T { choices[rng.below(choices.size)] }

// The texts are short and have few different words, so that amendments often overlap or match.
fn random_sheet(edit rng: Rng) -> (List<Draft>, Text) {
  var drafts = List<Draft>(), sheet = ""
  for at in 0..rng.below(12) {
    candidate = rng.below(2 * at + 1)
    is_child = candidate < at and not drafts[candidate].words.is_empty()
    parent: Size? = if is_child { candidate } else { none }
    text: List<Text> = if is_child { drafts[candidate].words } else { ["a", "b", "c"] }
    first = rng.below(text.size)
    last = first + rng.below(text.size - first)
    inserted: Text = pick(edit rng, ["", "x", "y", "x y", "x y x"])
    is_insertion = not inserted.is_empty() and rng.below(3) == 0

    sheet += if is_child { "A{at} to A{candidate}" } else { "A{at}" }
    sheet += " p1 l1 w{first + 1} {if is_insertion { "after" } else { "strike" }}"
    sheet += " \"{text[first..=last].join(" ")}\""
    sheet += if inserted.is_empty() { "\n" } else { " insert \"{inserted}\"\n" }
    cells: List<Int> = if is_insertion {
      [2 * last + 1]
    } else {
      List.filled_by(2 * (last - first) + 1, offset => 2 * first + offset)
    }

    drafts.push(Draft { parent, cells, words: inserted.words().map(word => "{word}") })
  }

  (drafts, sheet)
}

fn position(sitting: Sitting, draft: Size) -> Size {
  sitting.agenda.find("A{draft}") else panic("A{draft} was lost")
}

fn fate(sitting: Sitting, at: Size) -> Text {
  match sitting.standings[at] {
    :pending => "pending"
    :decided(decision) | :withdrawn(decision) => sitting.decisions[decision].outcome.name
    :fallen(:with_parent, decision) => "with_parent {decision}"
    :fallen(:overtaken(relation), decision) => "{relation.name} {decision}"
  }
}

// Returns how each amendment ended.
fn run_sitting(seed: u64) -> List<Text> {
  var rng = random.new(seed)
  (drafts, sheet) = random_sheet(edit rng)
  rules = Rules {
    max_degree: 12,
    order: pick(edit rng, Order.all),
    identical_to_rejected: pick(edit rng, Fate.all),
    wider_than_adopted: pick(edit rng, Fate.all),
    rival_insertion: pick(edit rng, Fate.all),
  }

  var sitting = Sitting.new(agenda_of(sheet, rules), rules)
  var model = Model { drafts, rules, fates: drafts.map(_ => "pending") }
  while sitting.next_question() is some(next) {
    next_draft = sitting.agenda.amendments[next].entry.id[1..].to_int() else panic("an odd id")
    expect not model.is_open(next_draft)

    // Some results are for any amendment at all, which may have to be refused.
    draft = if rng.below(3) == 0 { rng.below(drafts.size) } else { next_draft }
    outcome = pick(edit rng, [Outcome.adopted, :adopted, :rejected, :rejected, :withdrawn])
    at = position(sitting, draft)
    if model.fates[draft] == "pending" and (outcome == :withdrawn or not model.is_open(draft)) {
      sitting.record(at, outcome)
      model.enter(draft, outcome)
    } else {
      expect sitting.record(at, outcome) fails _
    }

    for each in 0..drafts.size {
      expect fate(sitting, position(sitting, each)) == model.fates[each]
      expect sitting.wordings[position(sitting, each)] == model.wording(each)
    }
  }

  model.fates
}

test "any sitting goes as the model says" (seed: u64) { _ = run_sitting(seed) }

test "so do a thousand fixed ones, which between them end in every way" {
  set_time_limit(120s)
  var endings = Set<Text>()
  for seed in 0..1000 {
    for ending in run_sitting(u64(seed)) { endings.add(ending.cut(' ').0) }
  }

  expect endings.keys().sorted().join(" ")
    == "adopted competing identical nested rejected rival_insertion wider with_parent withdrawn"
}
