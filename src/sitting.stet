// Where each amendment stands, as results are recorded.
part guarantees, sitting_lemmas

import xxh
import ./agenda { Agenda }
import ./lines { is_tidy }
import ./relation { Relation }
import ./rules { Rules }
import ./span { Span, covers }
import ./wording { Change }

pub type Outcome = adopted | rejected | withdrawn

// `amendment` is a position in the agenda.
pub data Decision { amendment: Size, outcome: Outcome }

// An amendment falls by its relation to the one that was decided, or because its parent has gone.
pub type Reason = overtaken(Relation) | with_parent

// `decision` is a position in the list of decisions.
pub type Standing =
  | pending
  | decided(decision: Size)
  | withdrawn(decision: Size)
  | fallen(reason: Reason, decision: Size)

pub type Refusal = not_pending | waits_for(amendment: Size)

pub type Sitting {
  pub readonly agenda: Agenda,
  pub readonly rules: Rules,
  pub readonly decisions: List<Decision>,
  pub readonly standings: List<Standing>,  // one for each amendment in the agenda
  pub readonly wordings: List<Text>,       // what each inserts, with the amendments adopted to it

  // These tell long wordings apart without reading them. `order` numbers its wordings instead, but
  // here they change with each adoption, and a hash is renewed without looking at any other. Equal
  // hashes still have the words read, but that's rare, since a copy falls once it's found.
  hashes: List<u64>,
}
  // Each amendment has exactly one standing.
  claim @standings.size == @agenda.amendments.size and @wordings.size == @standings.size

  // No hash is out of date.
  claim @hashes.size == @wordings.size
  claim every at, words in @wordings { @hashes[at] == xxh.xxh64(words) }

  // However it's amended, a wording fits on one line of the minutes.
  claim every words in @wordings { is_tidy(words) }

  // A wording is the sheet's own until an amendment to it is adopted.
  claim every at, words in @wordings {
    words == @agenda.amendments[at].entry.inserted or @has_adopted_child(at)
  }

  // An amendment to an amendment is settled before its parent's vote, and never outlasts it.
  claim every at in 0..@standings.size { @has_its_place(at) }

  // Every decision is in its amendment's standing, so nothing is decided twice.
  claim every number in 0..@decisions.size { @has_taken_effect(number) }

  // Nothing stops being pending except by a recorded decision, and each fall's reason is true.
  claim every at in 0..@standings.size { @is_accounted_for(at) }

  // Nobody loses the chance to amend a proposal because it began as a copy of another.
  claim every at in 0..@standings.size { not @fell_with_a_copy(at) }

pub fn Sitting.new(take agenda: Agenda, rules: Rules) -> Sitting {
  claim result.agenda == old agenda and result.rules == rules and result.decisions.is_empty()
  claim result.standings.all(standing => standing == :pending)
  claim result.is_in_order()

  standings = List.filled(agenda.amendments.size, Standing.pending)
  wordings = agenda.amendments.map(each => each.entry.inserted)
  hashes = wordings.map(words => xxh.xxh64(words))
  Sitting { agenda, rules, decisions: [], standings, wordings, hashes }
}

pub fn Sitting.next_question(self) -> Size? {
  // There's a question as long as anything is pending, and `record` can't refuse a vote on it.
  claim (result is none) == not @standings.has(:pending)
  claim if result is some(at) { @standings[at] == :pending and not @is_waiting(at) }

  @standings.find(:pending)
}

// Any pending amendment may be withdrawn, but a vote has to wait for the amendments to it.
pub fn Sitting.record(edit self, at: Size, outcome: Outcome) {
  require at < @standings.size
  claim fails
    == ((old self).standings[at] != :pending
      or (outcome != :withdrawn and (old self).is_waiting(at)))
  claim if fails { self == old self }
  claim if succeeds {
    @decisions == old @decisions + [Decision { amendment: at, outcome }]
  }

  claim @agenda == old @agenda and @rules == old @rules
  claim keeps_settled(old @standings, @standings)

  // What was voted on keeps the wording that it had then.
  claim every other, was in old @standings {
    if was != :pending or other == at { @wordings[other] == (old @wordings)[other] }
  }

  // Only an adoption changes a wording, and only its parent's.
  claim every other in 0..@wordings.size {
    @wordings[other] == (old @wordings)[other] or (outcome == :adopted and @parent(at) == other)
  }

  // Nothing stays pending whose words an adopted amendment has changed, unless a rule says so.
  claim if (old self).has_no_stale_question() { @has_no_stale_question() }

  // A proposal that has become identical to one already answered falls, so none is put twice.
  claim if (old self).is_in_order() { @is_in_order() }

  if @standings[at] != :pending { fail Refusal.not_pending }
  if outcome != :withdrawn and @pending_child(at) is some(child) { fail Refusal.waits_for(child) }

  decision = @decisions.size
  @close(at, outcome)
  spec closed = self
  @drop_overtaken(decision)
  prove if (old self).is_in_order() { @has_no_repeat(@parent(at)) } by {
    only_the_parent_can_repeat(old self, closed, self, @decisions[decision])
  }

  @reconsider_ancestors(at)
}

pub fn Sitting.id(self, at: Size) -> Str { @agenda.amendments[at].entry.id }

pub fn Sitting.parent(self, at: Size) -> Size? { @agenda.amendments[at].parent }

pub fn Sitting.pending_child(self, at: Size) -> Size? {
  require at < @standings.size
  claim (result is not none) == @is_waiting(at)

  for child in 0..at {
    if @standings[child] == :pending and @parent(child) == at { return child }
  }

  none
}

fn Sitting.close(edit self, at: Size, outcome: Outcome) {
  proved require at < @standings.size and @standings[at] == :pending
  proved require outcome == :withdrawn or not @is_waiting(at)
  claim @decisions == old @decisions + [Decision { amendment: at, outcome }]
  claim @agenda == old @agenda and @rules == old @rules
  claim keeps_settled(old @standings, @standings)
  claim keeps_waiting(old self, self, @parent(at))
  claim every other in 0..@wordings.size {
    @wordings[other] == (old @wordings)[other] or (outcome == :adopted and @parent(at) == other)
  }

  decision = @decisions.size
  @decisions.push(Decision { amendment: at, outcome })
  @standings[at] = if outcome == :withdrawn { :withdrawn(decision) } else { :decided(decision) }
  if outcome == :withdrawn { drop_orphans(edit @standings, @agenda, at, decision) }
  if outcome == :adopted and @parent(at) is some(parent) {
    @wordings[parent] = as_amended(@agenda, @decisions, @wordings, parent)
    @hashes[parent] = xxh.xxh64(@wordings[parent])
  }
}

fn as_amended(agenda: Agenda, decisions: [Decision], wordings: [Text], at: Size) -> Text {
  proved require every words in wordings { is_tidy(words) }
  claim is_tidy(result)

  var changes = List<Change>()
  for decision in decisions {
    child = agenda.amendments[decision.amendment]
    if decision.outcome == :adopted and child.parent == at {
      changes.push(Change { span: child.span, wording: wordings[decision.amendment] })
    }
  }

  wording.amended(agenda.amendments[at].entry.inserted, changes)
}

fn Sitting.drop_overtaken(edit self, decision: Size) {
  require decision < @decisions.size
  claim only_drops(old self, self)
  claim every at, standing in @standings {
    if standing == :pending { can_follow(@agenda, @rules, at, @decisions[decision]) }
  }

  claim keeps_waiting(old self, self, @parent(@decisions[decision].amendment))
  claim every at in 0..@standings.size {
    not (@is_ready(at) and @is_answered_by(at, @decisions[decision]))
  }

  for at in 0..@standings.size {
    invariant every done in 0..at {
      not (@is_ready(done) and @is_answered_by(done, @decisions[decision]))
    }

    @drop_if_overtaken(at, decision)
  }
}

// Once the last amendment to a proposal is out of the way, the proposal's wording is final, and may
// turn out to be one that the chamber has already voted on.
fn Sitting.reconsider_ancestors(edit self, at: Size) {
  require at < @standings.size
  claim only_drops(old self, self)
  claim if (old self).has_no_repeat(@parent(at)) { @has_no_repeat(none) }

  var current = at
  while @parent(current) is some(parent) {
    // Only the next ancestor can be a repeat. If it falls, its own parent may become one.
    invariant if (old self).has_no_repeat(@parent(at)) { @has_no_repeat(@parent(current)) }

    @reconsider(parent)
    if @standings[parent] == :pending { return }
    current = parent
  }
}

fn Sitting.reconsider(edit self, at: Size) {
  require at < @standings.size
  claim only_drops(old self, self)
  claim if (old self).has_no_repeat(at) { @has_no_repeat(@parent(at)) }

  for decision in 0..@decisions.size {
    invariant only_drops(old self, self) and keeps_waiting(old self, self, @parent(at))
    invariant every done in 0..decision {
      not (@is_ready(at) and @is_answered_by(at, @decisions[done]))
    }

    @drop_if_overtaken(at, decision)
  }
}

fn Sitting.drop_if_overtaken(edit self, at: Size, decision: Size) {
  require at < @standings.size and decision < @decisions.size
  claim only_drops(old self, self)
  claim if @standings[at] == :pending { can_follow(@agenda, @rules, at, @decisions[decision]) }
  claim not (@is_ready(at) and @is_answered_by(at, @decisions[decision]))
  claim keeps_waiting(old self, self, @parent(at))
  claim if @parent(at) != @parent(@decisions[decision].amendment) { self == old self }

  if @standings[at] != :pending { return }
  relation = @overtaken_by(at, @decisions[decision]) else return
  @standings[at] = :fallen(:overtaken(relation), decision)
  drop_orphans(edit @standings, @agenda, at, decision)
}

// Returns the relation by which a decision makes a vote on this amendment needless, if it does.
fn Sitting.overtaken_by(self, at: Size, decision: Decision) -> Relation? {
  require at < @standings.size and decision.amendment < @standings.size
  claim if result is some(relation) { @is_true_reason(at, relation, decision) }
  claim if result is none { can_follow(@agenda, @rules, at, decision) }
  claim (result == :identical) == (@is_answered_by(at, decision) and not @is_waiting(at))

  own = @agenda.amendments[at]
  other = @agenda.amendments[decision.amendment]

  // If an identical proposal survives the decision, they all do. Asking that first keeps a sheet
  // with thousands of copies quick.
  if own.parent != other.parent or not falls(:identical, decision.outcome, @rules) { return none }

  // A proposal that can still be amended isn't yet identical to anything.
  is_same_wording = own.span == other.span
    and @hashes[at] == @hashes[decision.amendment]
    and @wordings[at] == @wordings[decision.amendment]
    and @pending_child(at) is none
  relation = try Relation.between(own.span, other.span, is_same_wording)
  if falls(relation, decision.outcome, @rules) { relation } else { none }
}

fn falls(relation: Relation, outcome: Outcome, rules: Rules) -> Bool {
  match outcome {
    :withdrawn => false
    :rejected => relation == :identical and rules.identical_to_rejected == :falls
    :adopted => match relation {
      :identical | :competing | :nested => true
      :wider => rules.wider_than_adopted == :falls
      :rival_insertion => rules.rival_insertion == :falls
    }
  }
}

// Drops what's pending below an amendment that has gone. Going backward meets parents first.
fn drop_orphans(edit standings: List<Standing>, agenda: Agenda, gone: Size, decision: Size) {
  proved require gone < standings.size == agenda.amendments.size
  proved require went_unvoted(standings[gone], decision)
  proved require every at in 0..standings.size {
    if is_orphan(standings, agenda, at) { agenda.amendments[at].parent == gone }
  }

  claim standings.size == old standings.size
  claim every at in 0..standings.size { not is_orphan(standings, agenda, at) }
  claim every at in 0..standings.size {
    is_same_or_orphaned(old standings, standings, agenda, at, decision)
  }

  for at in reverse 0..gone {
    // The amendments that are still to come are untouched.
    invariant every left in 0..at { standings[left] == (old standings)[left] }

    // Those already passed can't be orphaned later, since their parents were passed before them.
    invariant every done in at..standings.size {
      not is_orphan(standings, agenda, done)
        and is_same_or_orphaned(old standings, standings, agenda, done, decision)
    }

    parent = agenda.amendments[at].parent else continue
    if standings[at] == :pending and standings[parent] != :pending {
      standings[at] = :fallen(:with_parent, decision)
    }
  }
}
