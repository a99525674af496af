// Steps in the proof that a typed line's amendments are put in voting order.
part of typed_line

// Each id names the pending amendment at the same index, and no two name the same one.
spec fn are_named(sitting: Sitting, named: [Int], ids: [[u8]]) -> Bool {
  named.size == ids.size and every index, at in named {
    0 <= at < sitting.standings.size
      and sitting.agenda.amendments[at].entry.id == ids[index]
      and sitting.standings[at] == :pending
      and every earlier in 0..index { named[earlier] != at }
  }
}

proof fn sorting_gives_the_bloc(sitting: Sitting, typed: [u8], named: [Int], ordered: [Int]) {
  require are_named(sitting, named, ids_in(typed))
  require is_permutation(ordered, named),
    every i in 1..ordered.size { ordered[i - 1] <= ordered[i] }
  claim is_rising(ordered) and ordered == bloc_in(sitting.agenda, typed)

  bloc = bloc_in(sitting.agenda, typed)
  picks_in_order(sitting.agenda, ids_in(typed), sitting.standings.size)
  prove is_rising(ordered)
  prove every at in ordered { bloc.has(at) }
  prove every at in bloc { ordered.has(at) }
  prove is_rising(bloc)
  same_members_sorted(ordered, bloc, (a, b) => a < b)
}

proof fn picks_in_order(agenda: Agenda, ids: [[u8]], count: Int) {
  require 0 <= count <= agenda.amendments.size
  decreases count

  spec picked = range_list(0, count).filter(at => ids.has(agenda.amendments[at].entry.id))
  claim is_rising(picked) and every at in picked { 0 <= at < count }
  claim every at in 0..count { picked.has(at) == ids.has(agenda.amendments[at].entry.id) }

  if count > 0 { picks_in_order(agenda, ids, count - 1) }
}
