// Runs random sittings beside a slow model that's written from README.md's rules. The model shares
// no logic with the program: it keeps the text as cells, and works everything out afresh each time.
import random { Rng }
import ./agenda { Agenda }
import ./bill { Bill }
import ./engrossing
import ./fit
import ./lines { BadLine, Problem }
import ./minutes { Minutes }
import ./report
import ./rules { Fate, Order, Rules }
import ./samples { agenda_of }
import ./sitting { Outcome, Sitting }

// Word n of a text is cell 2n, counting from 0, and the gap after it is cell 2n + 1.
// The bill is one such text, whatever its pages and lines.
data Draft {
  parent: Size?,
  cells: List<Int>,
  words: List<Text>,
  line: Text,  // the page and the line, which amendments to it have to give
  written: Text,
  row: Int,  // the sheet is sorted by this, so a parent may come after its amendments
}

data Model {
  drafts: List<Draft>,
  rules: Rules,
  results: List<(Size, Outcome)> = [],
  fates: List<Text>,  // "pending", an outcome, or a reason and the result that it points to
}

fn Model.as_listed(self) -> List<Size> {
  List<Size>.filled_by(@drafts.size, at => at).sorted_by(at => @drafts[at].row)
}

fn Model.agenda(self) -> Agenda {
  agenda_of(@as_listed().map(at => @drafts[at].written).join("\n"), @rules)
}

fn Model.goes_first(self, one: Size, other: Size) -> Bool {
  (a, b) = (@drafts[one].cells, @drafts[other].cells)
  (a_end, b_end) = (a[a.size - 1], b[b.size - 1])
  match @rules.order {
    :wider_first => if a[0] == b[0] { a.size > b.size } else { a[0] < b[0] }
    :narrower_first => if a_end == b_end { a.size < b.size } else { a_end < b_end }
    :as_listed => false
  }
}

// Everything below this parent, or below the bill.
fn Model.voting_order(self, parent: Size?) -> List<Size> {
  var left = @as_listed().filter(at => @drafts[at].parent == parent), order = List<Size>()
  while left.find_where(at => not left.any(other => @goes_first(other, at))) is some(found) {
    next = left.remove(found)
    order += @voting_order(next) + [next]
  }

  order
}

fn Model.is_open(self, at: Size) -> Bool {
  for child, draft in @drafts {
    if draft.parent == at and @fates[child] == "pending" { return true }
  }

  false
}

fn Model.wording(self, at: Size) -> Text {
  var cells = @drafts[at].words.flat_map(word => [word, ""])
  for (child, outcome) in @results {
    if outcome != :adopted or @drafts[child].parent != at { continue }
    affected = @drafts[child].cells
    if affected[0] % 2 == 0 {
      for cell in affected { cells[cell] = "" }
    }

    cells[affected[0]] += " {@wording(child)}"
  }

  cells.join(" ").words().list().join(" ")
}

fn Model.reason(self, at: Size, voted: Size, outcome: Outcome) -> Text? {
  (own, other) = (@drafts[at].cells, @drafts[voted].cells)
  if outcome == :withdrawn or @drafts[at].parent != @drafts[voted].parent { return none }
  if own == other and not @is_open(at) and @wording(at) == @wording(voted) {
    if outcome == :adopted or @rules.identical_to_rejected == :falls { return "identical" }
  }

  shared = own.count(cell => other.has(cell))
  if outcome == :rejected or shared == 0 { return none }
  if own == other and own[0] % 2 == 1 {
    return if @rules.rival_insertion == :falls { "rival_insertion" } else { none }
  }

  if shared == other.size < own.size {
    return if @rules.wider_than_adopted == :falls { "wider" } else { none }
  }

  if shared == own.size < other.size { "nested" } else { "competing" }
}

fn Model.fate_of_pending(self, at: Size) -> Text {
  if @drafts[at].parent is some(parent) and @fates[parent] != "pending" {
    return "with_parent {@results.size - 1}"
  }

  for number, (voted, outcome) in @results {
    if @reason(at, voted, outcome) is some(reason) { return "{reason} {number}" }
  }

  "pending"
}

fn Model.allows(self, at: Size, outcome: Outcome) -> Bool {
  @fates[at] == "pending" and (outcome == :withdrawn or not @is_open(at))
}

// Parents are drafted before their amendments, so each pass meets them first.
fn Model.enter(edit self, at: Size, outcome: Outcome) {
  @results.push((at, outcome))
  @fates[at] = outcome.name
  for _ in 0..@drafts.size {
    for each in 0..@drafts.size {
      if @fates[each] == "pending" { @fates[each] = @fate_of_pending(each) }
    }
  }
}

fn pick<T: Copy>(edit rng: Rng, choices: [T]) -> T { choices[rng.below(choices.size)] }

// Votes are commoner than withdrawals, which make little fall.
fn random_outcome(edit rng: Rng) -> Outcome {
  pick(edit rng, [Outcome.adopted, :adopted, :rejected, :rejected, :withdrawn])
}

// Later lines and pages start with lower numbers, and 10 would sort before 9 as text.
const bill_places: List<Text> = [
  "p9 l9 w1", "p9 l9 w2", "p9 l9 w3", "p9 l10 w1", "p10 l1 w1", "p10 l1 w2",
]

const bill_words: List<Text> = ["a", "b", "c", "d", "e", "f"]

fn line_of(place: Str) -> Str { place.cut_last(' ').0 }

// The texts are short and have few different words, so that amendments often overlap or match.
fn random_draft(edit rng: Rng, earlier: [Draft]) -> Draft {
  candidate = rng.below(2 * earlier.size + 1)
  is_child = candidate < earlier.size and not earlier[candidate].words.is_empty()
  parent: Size? = if is_child { candidate } else { none }
  text = if is_child { earlier[candidate].words } else { bill_words }
  places = if is_child {
    List.filled_by(text.size, at => "{earlier[candidate].line} w{at + 1}")
  } else {
    bill_places
  }

  // Half of them start where a sibling does, and most of those end there too.
  siblings = earlier.filter(each => each.parent == parent)
  var first = rng.below(text.size), last = first + rng.below(text.size - first)
  if not siblings.is_empty() and rng.below(2) == 0 {
    cells = pick(edit rng, siblings).cells
    first = cells[0] / 2
    last = if rng.below(4) > 0 { cells[cells.size - 1] / 2 } else { max(first, last) }
  }

  inserted: Text = pick(edit rng, ["", "x", "y", "x y", "x y x"])
  is_insertion = not inserted.is_empty() and rng.below(3) == 0
  if is_insertion and line_of(places[first]) != line_of(places[last]) { first = last }

  var written = if is_child { "A{earlier.size} to A{candidate}" } else { "A{earlier.size}" }
  written += " {places[first]}"
  var quote = text[first..=last].join(" ")
  if not is_insertion and (line_of(places[first]) != line_of(places[last]) or rng.below(3) == 0) {
    written += " thru {places[last]}"
    if first < last and rng.below(2) == 0 { quote = "{text[first]} ... {text[last]}" }
  }

  written += " {if is_insertion { "after" } else { "strike" }} \"{quote}\""
  if not inserted.is_empty() { written += " insert \"{inserted}\"" }
  cells: List<Int> = if is_insertion {
    [2 * last + 1]
  } else {
    List.filled_by(2 * (last - first) + 1, offset => 2 * first + offset)
  }

  words = inserted.words().map(word => "{word}")
  Draft { parent, cells, words, line: line_of(places[first]), written, row: rng.below(1000) }
}

fn random_model(edit rng: Rng) -> Model {
  var drafts = List<Draft>()
  for _ in 0..rng.below(12) { drafts.push(random_draft(edit rng, drafts)) }

  rules = Rules {
    max_degree: 12,
    order: pick(edit rng, Order.all),
    identical_to_rejected: pick(edit rng, Fate.all),
    wider_than_adopted: pick(edit rng, Fate.all),
    rival_insertion: pick(edit rng, Fate.all),
  }

  Model { drafts, rules, fates: drafts.map(_ => "pending") }
}

fn position(sitting: Sitting, draft: Size) -> Size {
  sitting.agenda.find("A{draft}") else panic("A{draft} was lost")
}

fn fate(sitting: Sitting, at: Size) -> Text {
  match sitting.standings[at] {
    :pending => "pending"
    :decided(decision) | :withdrawn(decision) => sitting.decisions[decision].outcome.name
    :fallen(:with_parent, decision) => "with_parent {decision}"
    :fallen(:overtaken(relation), decision) => "{relation.name} {decision}"
  }
}

fn expect_as_in(model: Model, sitting: Sitting) {
  for each in 0..model.drafts.size {
    expect fate(sitting, position(sitting, each)) == model.fates[each]
    expect sitting.wordings[position(sitting, each)] == model.wording(each)
  }
}

// The lines of `bill_places`, with empty ones around them.
const bill_lines: List<Text> = ["p9 l1", "p9 l9", "p9 l10", "p9 l11", "p10 l1", "p11 l1"]

fn words_on(line: Str) -> List<Size> {
  List<Size>.filled_by(bill_words.size, at => at).filter(at => line_of(bill_places[at]) == line)
}

// Makes each adopted change in turn, as a clerk would, wiping out whatever it strikes.
fn Model.engrossed(self, is_marked: Bool) -> List<Text> {
  var added = List<Text>.filled(2 * bill_words.size, "")
  var struck_by = List<Text>.filled(bill_words.size, "")
  for (at, outcome) in @results {
    if outcome != :adopted or @drafts[at].parent is not none { continue }
    (cells, wording) = (@drafts[at].cells, @wording(at))
    if cells[0] % 2 == 0 {
      for cell in cells {
        added[cell] = ""
        struck_by[cell / 2] = "A{at}"
      }
    }

    if wording.is_empty() { continue }
    added[cells[0]] += if is_marked { " \{A{at}: {wording}}" } else { " {wording}" }
  }

  pending = @fates.count(fate => fate == "pending")
  var printed: List<Text> = ["# Decisions: {@results.size}. Pending: {pending}."]
  for line in bill_lines {
    var text = copy line
    for at in words_on(line) {
      fellows = words_on(line).filter(other => struck_by[other] == struck_by[at])
      if struck_by[at].is_empty() {
        text += " {bill_words[at]}"
      } else if is_marked and at == fellows[0] {
        text += " [{struck_by[at]}: {fellows.map(each => bill_words[each]).join(" ")}]"
      }

      text += "{added[2 * at]}{added[2 * at + 1]}"
    }

    printed.push(text)
  }

  printed
}

fn expect_engrossed_as_in(model: Model, sitting: Sitting) {
  written = bill_lines.map(line => "{line} {words_on(line).map(at => bill_words[at]).join(" ")}")
  bill = Bill.read(written.join("\n"))
  expect fit.complaints(sitting.agenda.amendments.map(each => each.entry), bill).is_empty()
  for is_marked in [false, true] {
    printed = engrossing.engross(sitting, bill, is_marked)
    expect printed == model.engrossed(is_marked)
    expect Bill.read(printed.join("\n")).lines == bill.lines
  }
}

// Returns how each amendment ended.
fn run_sitting(seed: u64) -> List<Text> {
  var rng = random.new(seed)
  var model = random_model(edit rng)
  (drafts, order) = (model.drafts, model.voting_order(none))
  var sitting = Sitting.new(model.agenda(), model.rules)
  expect sitting.agenda.amendments.map(each => each.entry.id) == order.map(at => "A{at}")

  while order.first_where(at => model.fates[at] == "pending") is some(next_draft) {
    expect sitting.next_question() == position(sitting, next_draft)
    expect not model.is_open(next_draft)

    // Some results are for any amendment at all, which may have to be refused.
    draft = if rng.below(3) == 0 { rng.below(drafts.size) } else { next_draft }
    outcome = random_outcome(edit rng)
    at = position(sitting, draft)
    if model.allows(draft, outcome) {
      sitting.record(at, outcome)
      model.enter(draft, outcome)
    } else {
      expect sitting.record(at, outcome) fails _
    }

    expect_as_in(model, sitting)
  }

  expect sitting.next_question() is none
  expect_engrossed_as_in(model, sitting)
  model.fates
}

// Each overlap that `order` lists, as in "A1 contains A2".
fn listed_relations(agenda: Agenda) -> List<Text> {
  var found = List<Text>(), id = ""
  for line in report.voting_order(agenda) {
    if not line.starts_with(" ") {
      id = line.cut(':').0.cut(' ').1 else ""
      continue
    }

    (phrase, ids) = line.trim().cut_text(" A")
    for other in "A{ids else ""}".split_text(", ") { found.push("{id} {phrase} {other}") }
  }

  found
}

fn Model.relation(self, one: Size, other: Size) -> Text? {
  (a, b) = (@drafts[one], @drafts[other])
  shared = a.cells.count(cell => b.cells.has(cell))
  if one == other or a.parent != b.parent or shared == 0 { return none }
  if a.cells == b.cells and a.words == b.words { return "is identical to" }
  if a.cells == b.cells and a.cells[0] % 2 == 1 { return "inserts at the same place as" }
  if shared == a.cells.size < b.cells.size { return "is nested in" }
  if shared == b.cells.size < a.cells.size { "contains" } else { "competes with" }
}

test "`order` names just the overlaps that the model finds" (seed: u64) {
  var rng = random.new(seed)
  model = random_model(edit rng)
  var expected = List<Text>()
  for one in 0..model.drafts.size {
    for other in 0..model.drafts.size {
      if model.relation(one, other) is some(phrase) { expected.push("A{one} {phrase} A{other}") }
    }
  }

  expect listed_relations(model.agenda()).sorted() == expected.sorted()
}

test "any sitting goes as the model says" (seed: u64) { _ = run_sitting(seed) }

test "a thousand fixed sittings go as the model says, and between them end in every way" {
  set_time_limit(120s)
  var endings = Set<Text>()
  for seed in 0..1000 {
    for ending in run_sitting(u64(seed)) { endings.add(ending.cut(' ').0) }
  }

  expect endings.keys().sorted().join(" ")
    == "adopted competing identical nested rejected rival_insertion wider with_parent withdrawn"
}

test "if a shortened passage of the bill loses its `thru`, that's the complaint" (seed: u64) {
  var rng = random.new(seed)
  model = random_model(edit rng)
  for at, draft in model.drafts {
    (start, some(rest)) = draft.written.cut_text(" thru ") else continue
    (_, some(words)) = rest.cut_text(" strike ") else panic("only a strike has `thru`")
    if draft.parent is not none or not words.contains("...") { continue }

    var slipped = copy model
    slipped.drafts[at].written = "{start} strike {words}"
    _ = slipped.agenda() catch Problem(problem) {
      expect problem.message == "A{at} has dots in the words that it strikes, so it needs `thru`"
      continue
    }

    panic("accepted {slipped.drafts[at].written}")
  }
}

// The same results, as if the late amendment had been on the sheet all along. They stop before the
// first one that it would have ruled out.
fn Model.with_late(self, late: Draft) -> Model {
  drafts = @drafts + [late]
  var again = Model { drafts, rules: @rules, fates: drafts.map(_ => "pending") }
  for (at, outcome) in @results {
    if not again.allows(at, outcome) { break }
    again.enter(at, outcome)
  }

  again
}

// The refusal has to name the first vote that the late amendment would have held up, and an
// amendment that was waiting for it. Both of the ways out that it offers have to work.
fn expect_a_way_out(model: Model, again: Model, text: Str) {
  (voted, _) = model.results[again.results.size]
  waiting = again.voting_order(voted)
      .first_where(at => again.drafts[at].parent == voted and again.fates[at] == "pending")
    else panic("nothing holds up A{voted}")

  earlier = text.lines()[..=again.results.size]
  _ = Minutes.read(again.agenda(), model.rules, text) catch BadLine(bad) {
    expect bad.line_number == earlier.size + 1
    expect bad.message
      == "A{waiting} amends A{voted}, which has been voted on: "
        + "take the late amendment off the sheet, or take back that vote"
    expect_as_in(model, Minutes.read(model.agenda(), model.rules, text).sitting)
    expect_as_in(again, Minutes.read(again.agenda(), model.rules, earlier.join("\n")).sitting)
    return
  }

  panic("accepted a late amendment, though A{waiting} holds up A{voted}")
}

// Adds an amendment partway through a sitting. Returns what that did, as in "identical to pending".
fn run_late_amendment(seed: u64) -> List<Text> {
  var rng = random.new(seed)
  var model = random_model(edit rng)
  var minutes = Minutes.read(model.agenda(), model.rules, "")
  for _ in 0..=rng.below(6) {
    next = model.voting_order(none).first_where(at => model.fates[at] == "pending") else break
    outcome = random_outcome(edit rng)
    _ = minutes.enter("A{next} {outcome.name}")
    model.enter(next, outcome)
  }

  again = model.with_late(random_draft(edit rng, model.drafts))
  agenda = again.agenda()
  if again.results.size < model.results.size {
    expect_a_way_out(model, again, minutes.text)
    return ["refused"]
  }

  sitting = Minutes.read(agenda, model.rules, minutes.text).sitting
  expect_as_in(again, sitting)
  expect_engrossed_as_in(again, sitting)
  var effects = List<Text>()
  for at, was in model.fates {
    now = again.fates[at]
    if now == "pending" and was != now { effects.push("{was.cut(' ').0} revived") }

    // No recorded result changes, and nothing that was pending is settled without a new one.
    if was == "pending" or Outcome.from_name(was) is not none { expect now == was }
  }

  effects
}

test "a late amendment counts as if it had always been on the sheet" (seed: u64) {
  expect run_late_amendment(seed)
    .all(effect => effect == "refused" or effect == "identical revived")
}

test "in a thousand fixed sittings, a late amendment revives only what fell as identical" {
  set_time_limit(120s)
  var effects = Set<Text>()
  for seed in 0..1000 { effects.extend(run_late_amendment(u64(seed))) }

  expect effects.keys().sorted() == ["identical revived", "refused"]
}

// A bloc names pending amendments once each, and a vote includes the next question. They're decided
// in voting order, and each has to be ready for its result in its turn.
fn Model.after_bloc(self, named: [Size], outcome: Outcome) -> Model? {
  waiting = @voting_order(none).filter(at => @fates[at] == "pending")
  bloc = waiting.filter(at => named.has(at))
  if bloc.size != named.size or (outcome != :withdrawn and bloc[0] != waiting[0]) { return none }

  var after = copy self
  for at in bloc {
    if not after.allows(at, outcome) { return none }
    after.enter(at, outcome)
  }

  after
}

// Mostly the next question and others that are pending, in any order, and now and then a slip.
fn random_bloc(edit rng: Rng, model: Model, waiting: [Size]) -> List<Size> {
  var named = List<Size>()
  for turn, at in waiting {
    if rng.below(8) < if turn == 0 { 7 } else { 2 } { named.push(at) }
  }

  if named.is_empty() or rng.below(8) == 0 { named.push(rng.below(model.drafts.size)) }
  rng.shuffle(edit named)
  named
}

// Returns what became of each line that had several ids.
fn run_blocs(seed: u64) -> List<Text> {
  var rng = random.new(seed)
  var model = random_model(edit rng), endings = List<Text>()
  var minutes = Minutes.read(model.agenda(), model.rules, "")
  order = model.voting_order(none)
  while model.fates.has("pending") {
    waiting = order.filter(at => model.fates[at] == "pending")
    named = random_bloc(edit rng, model, waiting)
    outcome = random_outcome(edit rng)
    typed = "{named.map(at => "A{at}").join(" ")} {outcome.name}"
    (before, expected) = (copy minutes, model.after_bloc(named, outcome))
    changed = minutes.enter(typed) catch problem {
      expect expected is none and minutes == before
      if named.size > 1 { endings.push(problem.message) }
      continue
    }

    model = expected else panic("accepted {typed}")
    fallen = waiting.filter(at => model.fates[at] != "pending" and not named.has(at))
    expect changed
      == (waiting.filter(at => named.has(at)) + fallen).map(at => position(minutes.sitting, at))
    expect_as_in(model, minutes.sitting)
    expect Minutes.read(model.agenda(), model.rules, minutes.text) == minutes
    if named.size > 1 { endings.push("all {outcome.name}") }
  }

  expect_engrossed_as_in(model, minutes.sitting)
  endings
}

test "any sitting with blocs goes as the model says" (seed: u64) { _ = run_blocs(seed) }

test "five hundred fixed sittings go as the model says, with blocs taken and refused in every way" {
  set_time_limit(120s)
  var endings = List<Text>()
  for seed in 0..500 { endings += run_blocs(u64(seed)) }

  taken = Outcome.all.map(outcome => "all {outcome.name}")
  refused: List<Text> = ["named twice", "isn't pending", "question is on", "fall", "decided first"]
  for phrase in taken + refused { expect endings.any(ending => ending.contains(phrase)) }
}
