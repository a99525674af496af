// The terms of Sitting's claims. They say what a reason means in the text itself, and call none of
// the code that finds relations or applies the rules.
part of sitting

spec fn is_settled_before(standing: Standing, decision: Int) -> Bool {
  match standing {
    :pending => false
    :decided(by) | :withdrawn(by) | :fallen(_, by) => by < decision
  }
}

spec fn went_unvoted(standing: Standing, decision: Int) -> Bool {
  match standing {
    :withdrawn(by) | :fallen(_, by) => by == decision
    :pending | :decided(_) => false
  }
}

spec fn Sitting.has_its_place(self, at: Size) -> Bool {
  parent = @agenda.amendments[at].parent else return true
  match @standings[parent] {
    :pending => true
    :decided(vote) => is_settled_before(@standings[at], vote)
    :withdrawn(_) | :fallen(_, _) => @standings[at] != :pending
  }
}

spec fn Sitting.has_taken_effect(self, number: Size) -> Bool {
  decision = @decisions[number]
  decision.amendment < @standings.size and match @standings[decision.amendment] {
    :decided(by) => by == number and decision.outcome != :withdrawn
    :withdrawn(by) => by == number and decision.outcome == :withdrawn
    :pending | :fallen(_, _) => false
  }
}

spec fn Sitting.is_accounted_for(self, at: Size) -> Bool {
  match @standings[at] {
    :pending => true
    :decided(by) | :withdrawn(by) => by < @decisions.size and @decisions[by].amendment == at
    :fallen(:with_parent, by) => by < @decisions.size
      and @agenda.amendments[at].parent is some(parent)
      and went_unvoted(@standings[parent], by)
    :fallen(:overtaken(relation), by) =>
      by < @decisions.size and @is_true_reason(at, relation, @decisions[by])
  }
}

spec fn Sitting.fell_with_a_copy(self, at: Size) -> Bool {
  @standings[at] is :fallen(:with_parent, _)
    and @agenda.amendments[at].parent is some(parent)
    and @standings[parent] is :fallen(:overtaken(:identical), _)
}

spec fn Sitting.is_true_reason(self, at: Size, relation: Relation, decision: Decision) -> Bool {
  if decision.amendment >= @standings.size { return false }
  own = @agenda.amendments[at]
  other = @agenda.amendments[decision.amendment]
  is_adopted = decision.outcome == :adopted
  own.parent == other.parent and match relation {
    :identical => own.span == other.span
      and @wordings[at] == @wordings[decision.amendment]
      and (is_adopted or (decision.outcome == :rejected and @rules.identical_to_rejected == :falls))
    :competing => is_adopted and competes(own.span, other.span)
    :nested => is_adopted and encloses(other.span, own.span)
    :wider => is_adopted and encloses(own.span, other.span) and @rules.wider_than_adopted == :falls
    :rival_insertion =>
      is_adopted and share_a_gap(own.span, other.span) and @rules.rival_insertion == :falls
  }
}

spec fn meet(a: Span, b: Span) -> Bool { covers(a, b.first) or covers(b, a.first) }
spec fn share_a_gap(a: Span, b: Span) -> Bool { a == b and a.is_gap() }

pub spec fn encloses(outer: Span, inner: Span) -> Bool {
  outer != inner and covers(outer, inner.first) and covers(outer, inner.last)
}

spec fn competes(a: Span, b: Span) -> Bool {
  meet(a, b) and not (encloses(a, b) or encloses(b, a) or share_a_gap(a, b))
}

// True if a vote on this amendment still makes sense after the decision.
spec fn can_follow(agenda: Agenda, rules: Rules, at: Size, decision: Decision) -> Bool {
  own = agenda.amendments[at]
  other = agenda.amendments[decision.amendment]
  decision.outcome != :adopted
    or own.parent != other.parent
    or not meet(own.span, other.span)
    or (encloses(own.span, other.span) and rules.wider_than_adopted == :stands)
    or (share_a_gap(own.span, other.span) and rules.rival_insertion == :stands)
}

spec fn Sitting.has_no_stale_question(self) -> Bool {
  every at, standing in @standings {
    every decision in @decisions {
      if standing == :pending { can_follow(@agenda, @rules, at, decision) }
    }
  }
}

// True if the chamber has answered this very question, and the rules don't let it be asked again.
spec fn Sitting.is_answered_by(self, at: Size, decision: Decision) -> Bool {
  if decision.amendment >= @standings.size { return false }
  own = @agenda.amendments[at]
  other = @agenda.amendments[decision.amendment]
  own.parent == other.parent
    and own.span == other.span
    and @wordings[at] == @wordings[decision.amendment]
    and match decision.outcome {
      :adopted => true
      :rejected => @rules.identical_to_rejected == :falls
      :withdrawn => false
    }
}

spec fn Sitting.is_ready(self, at: Size) -> Bool {
  @standings[at] == :pending and not @is_waiting(at)
}

spec fn Sitting.is_repeat(self, at: Size) -> Bool {
  @is_ready(at) and any decision in @decisions { @is_answered_by(at, decision) }
}

// Nothing that's ready for a vote has been answered already, except perhaps `exempt`.
spec fn Sitting.has_no_repeat(self, exempt: Size?) -> Bool {
  every at in 0..@standings.size { exempt == at or not @is_repeat(at) }
}

// The harm, seen from the minutes: a vote on a question that was answered, or on changed words.
spec fn Sitting.has_no_needless_vote(self) -> Bool {
  every number, vote in @decisions {
    every earlier in 0..number {
      vote.outcome == :withdrawn
        or (not @is_answered_by(vote.amendment, @decisions[earlier])
          and can_follow(@agenda, @rules, vote.amendment, @decisions[earlier]))
    }
  }
}

// Everything that should fall has fallen, and always did so before it came to a vote.
pub spec fn Sitting.is_in_order(self) -> Bool {
  @has_no_stale_question() and @has_no_repeat(none) and @has_no_needless_vote()
}

// Among what's still pending, only `exempt` can have lost its last pending amendment.
spec fn keeps_waiting(before: Sitting, after: Sitting, exempt: Size?) -> Bool {
  every child, amendment in before.agenda.amendments {
    if amendment.parent is some(parent)
        and exempt != parent
        and after.standings[parent] == :pending {
      after.standings[child] == before.standings[child]
    }
  }
}

pub spec fn keeps_settled(before: [Standing], after: [Standing]) -> Bool {
  before.size == after.size and every at, was in before { was == :pending or after[at] == was }
}

// The two differ only in amendments that were pending.
spec fn only_drops(before: Sitting, after: Sitting) -> Bool {
  after.agenda == before.agenda
    and after.rules == before.rules
    and after.decisions == before.decisions
    and after.wordings == before.wordings
    and keeps_settled(before.standings, after.standings)
}

spec fn Sitting.is_waiting(self, at: Size) -> Bool {
  any child in 0..@standings.size {
    @standings[child] == :pending and @agenda.amendments[child].parent == at
  }
}

spec fn Sitting.has_adopted_child(self, at: Size) -> Bool {
  any decision in @decisions {
    decision.outcome == :adopted
      and @agenda.amendments.get(decision.amendment) is some(child)
      and child.parent == at
  }
}

spec fn is_orphan(standings: [Standing], agenda: Agenda, at: Size) -> Bool {
  standings[at] == :pending
    and agenda.amendments[at].parent is some(parent)
    and standings[parent] != :pending
}

spec fn is_same_or_orphaned(
  before: [Standing],
  after: [Standing],
  agenda: Agenda,
  at: Size,
  decision: Size,
) -> Bool {
  after[at] == before[at]
    or (before[at] == :pending
      and after[at] == :fallen(:with_parent, decision)
      and agenda.amendments[at].parent is some(parent)
      and went_unvoted(after[parent], decision))
}
