// Steps in the proof that a bloc is entered as it was typed.
part of minutes

proof fn one_refusal_spoils_all(sitting: Sitting, bloc: [Int], outcome: Outcome, count: Int) {
  require 0 <= count <= bloc.size
  decreases bloc.size
  claim if after_bloc(sitting, bloc[..count], outcome) is none {
    after_bloc(sitting, bloc, outcome) is none
  }

  if count < bloc.size {
    one_refusal_spoils_all(sitting, bloc[..bloc.size - 1], outcome, count)
  }
}

proof fn a_bloc_is_added(before: Sitting, bloc: [Int], outcome: Outcome, after: Sitting) {
  require after_bloc(before, bloc, outcome) == after
  decreases bloc.size
  claim adds_bloc(before, bloc, outcome, after)

  if bloc.size > 0 and after_bloc(before, bloc[..bloc.size - 1], outcome) is some(between) {
    a_bloc_is_added(before, bloc[..bloc.size - 1], outcome, between)
  }
}

proof fn the_news_is_whole(
  before: Sitting,
  bloc: [Int],
  outcome: Outcome,
  fallen: [Int],
  after: Sitting,
) {
  require adds_bloc(before, bloc, outcome, after), bloc.size > 0, is_rising(bloc), is_rising(fallen)
  require every at in bloc { before.standings.get(at) == :pending }
  require every at in fallen { 0 <= at < after.standings.size }
  require every at, standing in after.standings {
    fallen.count_of(at) == if standing != before.standings[at] and not bloc.has(at) { 1 } else { 0 }
  }

  claim is_news(bloc + fallen, before, after)

  prove every at in bloc { after.standings[at] != :pending and bloc.count_of(at) == 1 }
}
