// A sheet's amendments, checked against each other and put in voting order.
part ordering

import ./entry { Entry, is_well_formed }
import ./lines { Problem }
import ./quotes
import ./rules { Order, Rules }
import ./span { Span, is_span_of, negated }

// `parent` is a position in the agenda.
pub data Amendment { entry: Entry, span: Span, parent: Size? }

pub type Agenda { pub readonly amendments: List<Amendment> }
  // An amendment comes before the one that it amends.
  claim every at, amendment in @amendments {
    if amendment.parent is some(parent) { at < parent < @amendments.size }
  }

  // It amends the bill exactly when its entry names no parent.
  claim every each in @amendments { (each.parent is none) == (each.entry.parent is none) }

  // Its span is just the words that its entry names.
  claim every amendment in @amendments { is_span_of(amendment.span, amendment.entry) }

  // Where the bill's words are counted from a quote, that quote has no dots.
  claim every amendment in @amendments { not quotes.hides_its_end(amendment.entry) }

  // Its entry can be written in the minutes.
  claim every amendment in @amendments { is_well_formed(amendment.entry) }

  // What an amendment quotes of its parent is there, at the place that it names.
  claim every amendment in @amendments {
    if amendment.parent is some(parent) {
      parent < @amendments.size and quotes.quotes_parent(amendment.entry, @amendments[parent].entry)
    }
  }

  // An id names one amendment.
  claim every a, one in @amendments {
    every b, other in @amendments { a == b or one.entry.id != other.entry.id }
  }

pub fn Agenda.new(entries: [Entry], rules: Rules) -> Agenda {
  proved require every entry in entries { is_well_formed(entry) }

  // The agenda has each of the sheet's entries exactly once, with the parent that the sheet names.
  claim if succeeds { is_permutation(result.entries(), entries) }

  claim if succeeds {
    every each in result.amendments { names_parent(result.entries(), each) }
  }

  // Amendments to the same text come in the order that the rules give, and ties as on the sheet.
  claim if succeeds { follows_order(result.entries(), entries, rules.order) }

  ordered = in_voting_order(entries, rules)
  quotes.check_against_each_other(entries)
  linked_to_parents(ordered)
}

// Gives the same agenda as `new`, but takes entries that quote different words at one place, so
// that the bill can say which of them is wrong.
pub fn Agenda.for_bill(entries: [Entry], rules: Rules) -> Agenda {
  proved require every entry in entries { is_well_formed(entry) }
  claim if succeeds { is_permutation(result.entries(), entries) }
  claim if succeeds and quotes.check_against_each_other(entries) succeeds {
    Agenda.new(entries, rules) == result
  }

  ordered = in_voting_order(entries, rules)
  for entry in entries { quotes.check_length(entry) }
  linked_to_parents(ordered)
}

fn linked_to_parents(ordered: [Entry]) -> Agenda {
  proved require every entry in ordered {
    is_well_formed(entry) and not quotes.hides_its_end(entry)
  }

  proved require has_parents_last(ordered)
  claim if succeeds {
    result.entries() == ordered and every each in result.amendments { names_parent(ordered, each) }
  }

  positions = positions_by_id(ordered)
  var amendments = List<Amendment>()
  for at, entry in ordered {
    invariant amendments.size == at
    invariant every done, each in amendments {
      each.entry == ordered[done]
        and names_parent(ordered, each)
        and is_span_of(each.span, each.entry)
    }

    invariant every each in amendments {
      if each.parent is some(found) {
        found < ordered.size and quotes.quotes_parent(each.entry, ordered[found])
      }
    }

    parent = find_parent(entry, positions)
    if parent is some(found) { quotes.check_against_parent(entry, ordered[found]) }

    amendments.push(Amendment { entry, span: Span.of_entry(entry), parent })
  }

  Agenda { amendments }
}

spec fn Agenda.entries(self) -> [Entry] { @amendments.map(each => each.entry) }

spec fn names_parent(entries: [Entry], amendment: Amendment) -> Bool {
  parent = amendment.parent else return amendment.entry.parent is none
  parent < entries.size and amendment.entry.parent == entries[parent].id
}

pub fn Agenda.find(self, id: Str) -> Size? { @amendments.find_where(each => each.entry.id == id) }

fn positions_by_id(entries: [Entry]) -> Map<Text, Size> {
  claim if succeeds {
    every id, at in result { at < entries.size and entries[at].id == id }
  }

  claim if succeeds {
    every at, entry in entries { result.get(entry.id) == at }
  }

  var positions = Map<Text, Size>()
  for at, entry in entries {
    if positions.has(entry.id) { fail Problem { message: "{entry.id} is on the sheet twice" } }
    positions[entry.id] = at
  }

  positions
}

fn find_parent(entry: Entry, positions: Map<Text, Size>) -> Size? {
  id = entry.parent else return none
  some(positions.get(id)
    else fail Problem { message: "{entry.id} amends {id}, which isn't on the sheet" })
}

// An entry's key has the ranks of its ancestors, and then its own. That keeps each family together.
// The key ends with a number above every rank, which puts a parent after its own amendments.
fn in_voting_order(entries: [Entry], rules: Rules) -> List<Entry> {
  claim if succeeds { is_permutation(result, entries) }
  claim if succeeds {
    follows_order(result, entries, rules.order) and has_parents_last(result)
  }

  claim if succeeds {
    every entry in entries { not quotes.hides_its_end(entry) }
  }

  // This comes before all other checks, since dots that are counted as words would hide where an
  // entry ends, and look like a misquote.
  quotes.check_for_dots(entries)
  positions = positions_by_id(entries)
  ranks = ranks_by(entries, rules.order)
  var keys = List<List<Size>>()
  spec var chains: [[Size]] = []
  for at, entry in entries {
    invariant chains.size == at and keys.size == at

    ancestors = lineage(entries, positions, at)
    if ancestors.size > rules.max_degree {
      fail Problem {
        message: "{entry.id} is of degree {ancestors.size}, and the rules allow {rules.max_degree}",
      }
    }

    keys.push(ancestors.map(ancestor => ranks[ancestor]) + [entries.size])
    spec chains += [ancestors]
  }

  sorted = in_order_of(keys)
  proof keys_follow_order(entries, ranks, rules.order, chains, keys)
  prove every i in 0..sorted.size {
    every j in 0..=i {
      not has_to_precede(entries, sorted[i], sorted[j], rules.order)
    }
  }

  ordered = sorted.map(at => entries[at])
  proof picks_each_once(entries, sorted, ordered)
  ordered
}

// Returns the keys' positions, from the lowest key to the highest.
fn in_order_of(keys: [List<Size>]) -> List<Int> {
  claim is_permutation(result, range_list(0, keys.size))
  claim result.size == keys.size and every at in result { 0 <= at < keys.size }
  claim every i in 0..result.size {
    every j in 0..=i { not keys[result[i]] < keys[result[j]] }
  }

  var sorted = List.filled_by(keys.size, at => at)
  sorted.sort_by(at => keys[at])
  sorted
}

// Returns the positions from the amendment to the bill down to this entry.
fn lineage(entries: [Entry], positions: Map<Text, Size>, at: Size) -> List<Size> {
  proved require at < entries.size
  proved require every id, found in positions { found < entries.size and entries[found].id == id }
  claim if succeeds { is_lineage(result, entries, at) }

  var chain: List<Size> = [at]
  while find_parent(entries[chain[chain.size - 1]], positions) is some(parent) {
    invariant chain.size > 0 and chain[0] == at and every each in chain { each < entries.size }
    invariant every step in 1..chain.size {
      entries[chain[step - 1]].parent == entries[chain[step]].id
    }

    if chain.size == entries.size {
      fail Problem { message: "the parents of {entries[at].id} go round in a circle" }
    }

    chain.push(parent)
  }

  chain.reversed()
}

// Gives each entry a different rank. Ties keep the sheet's order.
fn ranks_by(entries: [Entry], order: Order) -> List<Size> {
  claim if succeeds { are_ranks(result, entries, order) }

  var spans = List<Span>()
  for at, entry in entries {
    invariant spans.size == at
      and every done, each in spans { (each.first, each.last) == span.ends_of(entries[done]) }

    spans.push(Span.of_entry(entry))
  }

  var sorted = List.filled_by(entries.size, at => at)
  match order {
    :wider_first => sorted.sort_by(at => (spans[at].first, negated(spans[at].last)))
    :narrower_first => sorted.sort_by(at => (spans[at].last, negated(spans[at].first)))
    :as_listed => {}
  }

  prove sorted.size == entries.size and every at in sorted { 0 <= at < entries.size }
  prove every at in 0..entries.size { sorted.has(at) }
  prove every later, b in sorted {
    every earlier in 0..later { goes_first(entries, sorted[earlier], b, order) }
  }

  var ranks = List<Size>.filled(entries.size, 0)
  for rank, at in sorted {
    invariant ranks.size == entries.size and every done in 0..rank { ranks[sorted[done]] == done }

    ranks[at] = rank
  }

  prove every at, rank in ranks { rank < sorted.size and sorted[rank] == at }
  ranks
}
