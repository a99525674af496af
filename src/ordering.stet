// What the voting order has to be, and why sorting by keys gives it.
part of agenda

// Of two different entries on the sheet, exactly one goes first.
spec fn goes_first(entries: [Entry], a: Int, b: Int, order: Order) -> Bool {
  (a_first, a_last) = span.ends_of(entries[a])
  (b_first, b_last) = span.ends_of(entries[b])
  if a_first == b_first and a_last == b_last { return a < b }
  match order {
    :wider_first => if a_first == b_first { b_last < a_last } else { a_first < b_first }
    :narrower_first => if a_last == b_last { b_first < a_first } else { a_last < b_last }
    :as_listed => a < b
  }
}

spec fn has_to_precede(entries: [Entry], a: Int, b: Int, order: Order) -> Bool {
  entries[a].parent == entries[b].id
    or (entries[a].parent == entries[b].parent and goes_first(entries, a, b, order))
}

spec fn follows_order(ordered: [Entry], entries: [Entry], order: Order) -> Bool {
  every a, one in entries {
    every b, other in entries {
      every i, x in ordered {
        every j, y in ordered {
          if x.id == one.id and y.id == other.id and has_to_precede(entries, a, b, order) { i < j }
        }
      }
    }
  }
}

spec fn has_parents_last(ordered: [Entry]) -> Bool {
  every i, child in ordered {
    every j, parent in ordered {
      if child.parent == parent.id { i < j }
    }
  }
}

spec fn are_ranks(ranks: [Size], entries: [Entry], order: Order) -> Bool {
  ranks.size == entries.size
    and (every rank in ranks { rank < entries.size })
    and every a in 0..entries.size {
      every b in 0..entries.size {
        if goes_first(entries, a, b, order) { ranks[a] < ranks[b] }
      }
    }
}

spec fn is_lineage(chain: [Size], entries: [Entry], at: Int) -> Bool {
  chain.size > 0
    and chain[chain.size - 1] == at
    and (every each in chain { each < entries.size })
    and entries[chain[0]].parent is none
    and every step in 1..chain.size { entries[chain[step]].parent == entries[chain[step - 1]].id }
}

spec fn is_key(key: [Size], chain: [Size], ranks: [Size]) -> Bool {
  key.size == chain.size + 1
    and key[chain.size] == ranks.size
    and every step, each in chain { each < ranks.size and key[step] == ranks[each] }
}

spec fn has_unique_ids(entries: [Entry]) -> Bool {
  every a, one in entries {
    every b, other in entries { a == b or one.id != other.id }
  }
}

proof fn one_lineage(entries: [Entry], at: Int, one: [Size], other: [Size]) {
  require has_unique_ids(entries), is_lineage(one, entries, at), is_lineage(other, entries, at)
  decreases one.size
  claim one == other

  if one.size > 1 and other.size > 1 {
    one_lineage(entries, one[one.size - 2], one[..one.size - 1], other[..other.size - 1])
  }
}

proof fn keys_follow_order(
  entries: [Entry],
  ranks: [Size],
  order: Order,
  chains: [[Size]],
  keys: [[Size]],
) {
  require has_unique_ids(entries), are_ranks(ranks, entries, order)
  require chains.size == entries.size, keys.size == entries.size
  require every at, chain in chains {
    is_lineage(chain, entries, at) and is_key(keys[at], chain, ranks)
  }

  claim every a in 0..entries.size {
    every b in 0..entries.size {
      if has_to_precede(entries, a, b, order) { keys[a] < keys[b] }
    }
  } by {
    two_keys(entries, ranks, order, a, chains[a], keys[a], b, chains[b], keys[b])
  }
}

proof fn two_keys(
  entries: [Entry],
  ranks: [Size],
  order: Order,
  a: Int,
  a_chain: [Size],
  a_key: [Size],
  b: Int,
  b_chain: [Size],
  b_key: [Size],
) {
  require has_unique_ids(entries), are_ranks(ranks, entries, order)
  require is_lineage(a_chain, entries, a), is_key(a_key, a_chain, ranks)
  require is_lineage(b_chain, entries, b), is_key(b_key, b_chain, ranks)
  require has_to_precede(entries, a, b, order)
  claim a_key < b_key

  shared = a_chain.size - 1
  if entries[a].parent == entries[b].id {
    one_lineage(entries, b, a_chain[..shared], b_chain)
  } else if shared > 0 {
    one_lineage(entries, a_chain[shared - 1], a_chain[..shared], b_chain[..b_chain.size - 1])
  }
}

proof fn picks_each_once(entries: [Entry], positions: [Int], picked: [Entry]) {
  require is_permutation(positions, range_list(0, entries.size)), picked.size == positions.size
  require every index, at in positions { 0 <= at < entries.size and picked[index] == entries[at] }
  claim is_permutation(picked, entries)

  if entries.size > 0 {
    prove range_list(0, entries.size).map(at => entries.get(at) else entries[0]) == entries
    prove positions.map(at => entries.get(at) else entries[0]) == picked
  }
}
