// Why the chosen arrangement is the best. Ranks are in the order of the weaver's preferences, and
// each arrangement is either planned or has a bound that can't beat the best rank so far.
part of arrangements

spec fn outcome(cord: Cord) -> Outcome { outcome_of(cord.card, cord.wishes, cord.turns) }

spec fn outcome_in(rank: Rank, written: Card) -> Outcome {
  is_s = (written.threading == :s) != rank.is_flipped
  Outcome {
    card: Card { threading: if is_s { :s } else { :z }, holes: rank.holes },
    score: scored(rank.cost),
    starts_forward: not rank.starts_backward,
  }
}

spec fn is_rank_of(rank: Rank, outcome: Outcome, written: Card) -> Bool {
  outcome_in(rank, written) == outcome and rank.is_changed == (outcome.card != written)
}

spec fn beats(rank: Rank, other: Card, written: Cord) -> Bool {
  beats_card(outcome_in(rank, written.card), other, written.card, written.wishes, written.limit)
}

spec fn is_sound(candidate: Candidate, written: Cord) -> Bool {
  candidate.bound.is_changed == (outcome_in(candidate.bound, written.card).card != written.card)
    and beats(candidate.bound, candidate.card, written)
}

// Of a card's best plans, the planner's starts forward if any does.
proof fn own_plan_is_preferred(cord: Cord, written: Card) {
  claim beats_card(outcome(cord), cord.card, written, cord.wishes, cord.limit)
}

// Finds which thread each of the first three holes has picked.
spec fn order_of(threads: [Yarn; 4], holes: [Yarn; 4]) -> Int {
  claim 0 <= result < 24

  a = if threads[0] == holes[0] {
    0
  } else if threads[1] == holes[0] {
    6
  } else if threads[2] == holes[0] {
    12
  } else {
    18
  }

  b = if reordered(threads, a)[1] == holes[1] {
    0
  } else if reordered(threads, a + 2)[1] == holes[1] {
    2
  } else {
    4
  }

  a + b + if reordered(threads, a + b)[2] == holes[2] { 0 } else { 1 }
}

proof fn no_order_is_missed(card: Card, other: Card) {
  claim if has_same_threads(other, card) {
    reordered(card.holes, order_of(card.holes, other.holes)) == other.holes
  }
}
