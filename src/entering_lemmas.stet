// Steps in the proof that a bloc is entered as it was typed.
part of minutes

// Each id names the pending amendment at the same index, and no two name the same one.
spec fn are_named(sitting: Sitting, named: [Int], ids: [[u8]]) -> Bool {
  named.size == ids.size and every index, at in named {
    0 <= at < sitting.standings.size
      and sitting.agenda.amendments[at].entry.id == ids[index]
      and sitting.standings[at] == :pending
      and every earlier in 0..index { named[earlier] != at }
  }
}

proof fn sorting_gives_the_bloc(sitting: Sitting, typed: [u8], named: [Int], ordered: [Int]) {
  require are_named(sitting, named, ids_in(typed))
  require is_permutation(ordered, named),
    every i in 1..ordered.size { ordered[i - 1] <= ordered[i] }
  claim is_rising(ordered) and ordered == bloc_in(sitting.agenda, typed)

  bloc = bloc_in(sitting.agenda, typed)
  picks_in_order(sitting.agenda, ids_in(typed), sitting.standings.size)
  prove is_rising(ordered)
  prove every at in ordered { bloc.has(at) }
  prove every at in bloc { ordered.has(at) }
  prove is_rising(bloc)
  same_members_sorted(ordered, bloc, (a, b) => a < b)
}

proof fn picks_in_order(agenda: Agenda, ids: [[u8]], count: Int) {
  require 0 <= count <= agenda.amendments.size
  decreases count

  spec picked = range_list(0, count).filter(at => ids.has(agenda.amendments[at].entry.id))
  claim is_rising(picked) and every at in picked { 0 <= at < count }
  claim every at in 0..count { picked.has(at) == ids.has(agenda.amendments[at].entry.id) }

  if count > 0 { picks_in_order(agenda, ids, count - 1) }
}

proof fn one_refusal_spoils_all(sitting: Sitting, bloc: [Int], outcome: Outcome, count: Int) {
  require 0 <= count <= bloc.size
  decreases bloc.size
  claim if after_bloc(sitting, bloc[..count], outcome) is none {
    after_bloc(sitting, bloc, outcome) is none
  }

  if count < bloc.size {
    one_refusal_spoils_all(sitting, bloc[..bloc.size - 1], outcome, count)
  }
}

proof fn a_bloc_is_added(before: Sitting, bloc: [Int], outcome: Outcome, after: Sitting) {
  require after_bloc(before, bloc, outcome) == after
  decreases bloc.size
  claim adds_bloc(before, bloc, outcome, after)

  if bloc.size > 0 and after_bloc(before, bloc[..bloc.size - 1], outcome) is some(between) {
    a_bloc_is_added(before, bloc[..bloc.size - 1], outcome, between)
  }
}

proof fn the_news_is_whole(
  before: Sitting,
  bloc: [Int],
  outcome: Outcome,
  fallen: [Int],
  after: Sitting,
) {
  require adds_bloc(before, bloc, outcome, after), bloc.size > 0, is_rising(bloc), is_rising(fallen)
  require every at in bloc { before.standings.get(at) == :pending }
  require every at in fallen { 0 <= at < after.standings.size }
  require every at, standing in after.standings {
    fallen.count_of(at) == if standing != before.standings[at] and not bloc.has(at) { 1 } else { 0 }
  }

  claim is_news(bloc + fallen, before, after)

  prove every at in bloc { after.standings[at] != :pending and bloc.count_of(at) == 1 }
}
