// Chooses how to thread each card: the order of its four threads, and S or Z.
part proofs/arrangements

import ./bands { Band, Cord }
import ./cards { Card, Turn, Yarn }
import ./planner { Cost, scored }
import ./rules {
  Outcome, beats_card, has_same_threads, is_best_arrangement, is_no_worse, outcome_of,
}

// Returns one of the 24 orders of four threads. Its number picks one of the four for hole A, one of
// the other three for B, and one of the last two for C.
fn reordered(threads: [Yarn; 4], order: Int) -> [Yarn; 4] {
  require 0 <= order < 24

  var holes = threads
  holes.swap(0, order / 6)
  holes.swap(1, 1 + order / 2 % 3)
  holes.swap(2, 2 + order % 2)
  holes
}

// Lists each different way to thread a card once. There are fewer than 48 if it has a yarn twice.
fn arrangements_of(card: Card) -> List<Card> {
  claim every other in result { has_same_threads(other, card) }
  claim every other: Card {
    if has_same_threads(other, card) { result.has(other) }
  }

  var found = List<Card>()
  for order in 0..24 {
    invariant every done in 0..order {
      found.has(Card { threading: :s, holes: reordered(card.holes, done) })
        and found.has(Card { threading: :z, holes: reordered(card.holes, done) })
    }

    holes = reordered(card.holes, order)
    found.push_unique(Card { threading: :s, holes })
    found.push_unique(Card { threading: :z, holes })
  }

  prove every other: Card {
    if has_same_threads(other, card) { found.has(other) }
  } by {
    no_order_is_missed(card, other)
  }

  found
}

// The arrangement of least rank is chosen. Ranks are compared field by field, in this order.
data Rank {
  cost: Cost,
  is_changed: Bool,
  starts_backward: Bool,
  is_flipped: Bool,
  holes: [Yarn; 4],
}

Rank is Ordered

fn Rank.new(card: Card, cost: Cost, first_turn: Turn, written: Card) -> Rank {
  Rank {
    cost,
    is_changed: card != written,
    starts_backward: first_turn == :backward,
    is_flipped: card.threading != written.threading,
    holes: card.holes,
  }
}

fn rank_of(cord: Cord, written: Card) -> Rank {
  require cord.turns.size > 0
  claim is_rank_of(result, outcome(cord), written)

  Rank(cord.card, cord.cost(), cord.turns[0], written)
}

// An arrangement, and a rank that no plan for it can beat under any limit.
data Candidate { card: Card, bound: Rank }

fn Candidate.new(card: Card, written: Cord) -> Candidate {
  claim result.card == card and is_sound(result, written)

  least_cost = planner.cost_without_limit(card, written.wishes)
  Candidate { card, bound: Rank(card, least_cost, :forward, written.card) }
}

// A plan takes far longer to find than a bound, above all under a high limit. So the most promising
// arrangements are planned first, and most of the others needn't be.
fn best_cord(written: Cord) -> Cord {
  require written.turns.size > 0
  claim result.wishes == written.wishes and result.limit == written.limit
  claim has_same_threads(result.card, written.card)
  claim is_best_arrangement(outcome(result), written.card, written.wishes, written.limit)

  var candidates = arrangements_of(written.card).map(card => Candidate(card, written))
  candidates.sort_by(candidate => candidate.bound)
  var best = written, best_rank = rank_of(written, written.card)
  for at, candidate in candidates {
    // The best so far is a plan for the same job, with the same threads, and nothing seen beats it.
    invariant best.wishes == written.wishes and best.limit == written.limit
    invariant has_same_threads(best.card, written.card)
    invariant is_rank_of(best_rank, outcome(best), written.card)
    invariant beats(best_rank, written.card, written)
    invariant every done in candidates[..at] { beats(best_rank, done.card, written) }

    if candidate.card == written.card or best_rank <= candidate.bound { continue }
    cord = Cord(candidate.card, written.wishes, written.limit)
    rank = rank_of(cord, written.card)
    proof own_plan_is_preferred(cord, written.card)
    if rank < best_rank {
      best = cord
      best_rank = rank
    }
  }

  best
}

// Plans the band again, with the best arrangement of each card that isn't kept. This stays on one
// core, since a program that has threads allocates more slowly even in a run that doesn't arrange.
pub fn arrange(written: Band, is_kept: [Bool]) -> Band {
  claim result.cords.size == written.cords.size
  claim result.rows == written.rows and result.limit == written.limit
  claim every at, cord in result.cords {
    before = written.cords[at]
    cord.wishes == before.wishes
      and cord.limit == before.limit
      and has_same_threads(cord.card, before.card)
      and if is_kept[at] {
        cord == before
      } else {
        is_best_arrangement(outcome(cord), before.card, before.wishes, before.limit)
      }
  }

  // The weaver never gets a worse card than she wrote, or rethreads one for no gain.
  claim every at, cord in result.cords {
    before = written.cords[at]
    cord.card == before.card or not is_no_worse(before.score(), cord.score())
  }

  cords = List.filled_by(written.cords.size, at => {
    if is_kept[at] { written.cords[at] } else { best_cord(written.cords[at]) }
  })

  Band { dyes: written.dyes, cords, rows: written.rows, limit: written.limit }
}
