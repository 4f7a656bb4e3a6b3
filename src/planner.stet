// Finds the best turns for one card. Cards don't affect each other, so each is planned by itself.
//
// All that the rest of a plan depends on is the row, the twist so far and the last turn. So the
// planner works back from the last row, finds the best turn for each of those states, and then
// follows its choices from the first row.
part proofs/planner

import ./cards { Card, Turn, Wish, slant_of }
import ./rules {
  Score, is_best_plan, is_best_without_limit, is_no_worse, is_rough, is_wrong, score_of,
  stays_within, twist_after, is_tie_at, unwinding_turn, unwinds_at_ties,
}

// The most quarter turns of twist that a card may build up in either direction. No card could move
// under a limit of 0.
pub type Limit = Int where it >= 1, "has to be at least 1"

// What a plan gives up. Costs are compared field by field, in this order.
pub data Cost { wrong_colors: Int = 0, reversals: Int = 0, rough_slants: Int = 0 }

Cost is Ordered

pub spec fn scored(cost: Cost) -> Score {
  Score {
    wrong_colors: cost.wrong_colors,
    reversals: cost.reversals,
    rough_slants: cost.rough_slants,
  }
}

pub fn Cost.plus(self, other: Cost) -> Cost {
  Cost {
    wrong_colors: @wrong_colors + other.wrong_colors,
    reversals: @reversals + other.reversals,
    rough_slants: @rough_slants + other.rough_slants,
  }
}

// A value for each way that the card may have been turned in the row before.
data ByLastTurn<T> { forward: T, backward: T }

fn ByLastTurn.after(self, last: Turn) -> read T {
  match last {
    :forward => @forward
    :backward => @backward
  }
}

// What it costs to make one turn in this row. The first row ignores `last`.
fn turn_cost(card: Card, wishes: [Wish], row: Int, twist: Int, last: Turn, turn: Turn) -> Cost {
  claim scored(result) == turn_score(card, wishes, row, twist, last, turn)

  wish = wishes[row]
  misses_yarn = wish.yarn is some(yarn) and yarn != card.shows(twist, turn)
  misses_slant = wish.slant is some(slant) and slant != slant_of(card.threading, turn)
  Cost {
    wrong_colors: if misses_yarn { 1 } else { 0 },
    reversals: if row > 0 and turn != last { 1 } else { 0 },
    rough_slants: if misses_slant { 1 } else { 0 },
  }
}

// The most twist that a card can have after this many rows. A table for that point in the band has
// an entry for each twist from minus this to plus this.
fn reach(rows_woven: Int, limit: Limit) -> Int { min(rows_woven, limit) }

data Choice { turn: Turn, cost: Cost }

// Chooses the turn for one state. `ahead` has the least cost of the later rows for each twist.
fn choose(
  card: Card,
  wishes: [Wish],
  limit: Limit,
  ahead: [ByLastTurn<Cost>],
  row: Int,
  twist: Int,
  last: Turn,
) -> Choice {
  proved require 0 <= row < wishes.size and twist.abs() <= reach(row, limit)
  proved require are_least_costs(ahead, card, wishes, limit, row + 1)
  claim scored(result.cost) == least(card, wishes, limit, row, twist, last)
  claim is_best_turn(card, wishes, limit, row, twist, last, result.turn)

  at = twist + reach(row + 1, limit)
  if twist == limit {
    return Choice {
      turn: :backward,
      cost: turn_cost(card, wishes, row, twist, last, :backward).plus(ahead[at - 1].backward),
    }
  }

  forward = turn_cost(card, wishes, row, twist, last, :forward).plus(ahead[at + 1].forward)
  if twist == -limit { return Choice { turn: :forward, cost: forward } }
  backward = turn_cost(card, wishes, row, twist, last, :backward).plus(ahead[at - 1].backward)

  // Where nothing else decides, the card unwinds.
  if backward < forward or (backward == forward and twist > 0) {
    Choice { turn: :backward, cost: backward }
  } else {
    Choice { turn: :forward, cost: forward }
  }
}

// Returns the best turn for each row, twist and last turn.
fn choose_all(card: Card, wishes: [Wish], limit: Limit) -> List<List<ByLastTurn<Turn>>> {
  claim result.size == wishes.size
  claim every row, turns in result { are_best_turns(turns, card, wishes, limit, row) }

  var choices = List.filled(wishes.size, List<ByLastTurn<Turn>>())
  var ahead = List.filled(2 * reach(wishes.size, limit) + 1, ByLastTurn {
    forward: Cost {},
    backward: Cost {},
  })

  for row in reverse 0..wishes.size {
    // Only the latest row's costs are kept, since the row before it needs no others.
    invariant are_least_costs(ahead, card, wishes, limit, row)

    most = reach(row, limit)
    var costs = List<ByLastTurn<Cost>>(), turns = List<ByLastTurn<Turn>>()
    costs.reserve(2 * most + 1)
    turns.reserve(2 * most + 1)
    for at in 0..2 * most + 1 {
      invariant costs.size == at and turns.size == at
      invariant every done, entry in costs {
        is_least_entry(entry, card, wishes, limit, row, done - most)
      }

      invariant every done, entry in turns {
        is_best_entry(entry, card, wishes, limit, row, done - most)
      }

      forward = choose(card, wishes, limit, ahead, row, at - most, :forward)
      backward = choose(card, wishes, limit, ahead, row, at - most, :backward)
      costs.push(ByLastTurn { forward: forward.cost, backward: backward.cost })
      turns.push(ByLastTurn { forward: forward.turn, backward: backward.turn })
    }

    choices[row] = turns
    ahead = costs
  }

  choices
}

pub fn best_turns(card: Card, wishes: [Wish], limit: Limit) -> List<Turn> {
  claim is_best_plan(result, card, wishes, limit)
  claim unwinds_at_ties(result, card, wishes, limit)

  // However good a run of turns in one direction would look, the card is never overwound by it.
  claim every rows in 0..=result.size {
    (result[..rows].count_of(:forward) - result[..rows].count_of(:backward)).abs() <= limit
  }

  claim terminates

  choices = choose_all(card, wishes, limit)
  var turns = List<Turn>(), twist = 0, last = Turn.forward
  for row in 0..wishes.size {
    invariant turns.size == row
      and twist == twist_after(turns, row)
      and last == last_turn(turns, row)

    // What's been given up so far, plus the least that's still to come, never changes.
    invariant added(
      score_of(card, wishes, turns, row),
      least(card, wishes, limit, row, twist, last),
    ) == least(card, wishes, limit, 0, 0, :forward)

    // Every tie so far has gone to the unwinding turn.
    invariant takes_best_turns(turns, card, wishes, limit)

    spec before = turns
    turn = choices[row][twist + reach(row, limit)].after(last)
    prove is_best_turn(card, wishes, limit, row, twist, last, turn)
    last = turn
    twist += last.twist
    turns.push(last)
    proof later_turns_change_nothing(card, wishes, before, last)
  }

  prove every other: List<Turn> {
    if other.size == wishes.size and stays_within(other, limit) {
      is_no_worse(
        least(card, wishes, limit, 0, 0, :forward),
        score_of(card, wishes, other, wishes.size),
      )
    }
  } by {
    no_plan_beats_least(card, wishes, limit, other, 0)
  }

  prove every other: List<Turn> {
    every row, turn in turns {
      if is_tie_at(turns, other, row, card, wishes, limit) {
        turn == unwinding_turn(twist_after(turns, row))
      }
    }
  } by {
    tie_is_unwound(card, wishes, limit, turns, other, row)
  }

  turns
}

// Returns what the best plan would cost if twist didn't matter. A card then has only four states,
// so this is much quicker than planning under a huge limit.
pub fn cost_without_limit(card: Card, wishes: [Wish]) -> Cost {
  claim is_best_without_limit(scored(result), card, wishes)

  // No plan does better under any limit.
  claim every turns: List<Turn> {
    if turns.size == wishes.size {
      is_no_worse(scored(result), score_of(card, wishes, turns, wishes.size))
    }
  }

  var ahead = List.filled(4, ByLastTurn { forward: Cost {}, backward: Cost {} })
  for row in reverse 0..wishes.size {
    // A position's entry stands for every twist that leaves the card in that position.
    invariant are_unlimited_costs(ahead, card, wishes, row)

    ahead = List.filled_by(4, position => ByLastTurn {
      forward: least_without_limit(card, wishes, ahead, row, position, :forward),
      backward: least_without_limit(card, wishes, ahead, row, position, :backward),
    })
  }

  prove every turns: List<Turn> {
    if is_best_plan(turns, card, wishes, wishes.size + 1) {
      score_of(card, wishes, turns, wishes.size)
        == least(card, wishes, wishes.size + 1, 0, 0, :forward)
    }
  } by {
    best_plan_scores_least(card, wishes, wishes.size + 1, turns)
  }

  prove every turns: List<Turn> {
    if turns.size == wishes.size {
      is_no_worse(
        least(card, wishes, wishes.size + 1, 0, 0, :forward),
        score_of(card, wishes, turns, wishes.size),
      )
    }
  } by {
    no_plan_beats_least(card, wishes, wishes.size + 1, turns, 0)
  }

  ahead[0].forward
}

fn least_without_limit(
  card: Card,
  wishes: [Wish],
  ahead: [ByLastTurn<Cost>],
  row: Int,
  position: Int,
  last: Turn,
) -> Cost {
  proved require 0 <= row < wishes.size and 0 <= position < 4
  proved require are_unlimited_costs(ahead, card, wishes, row + 1)
  claim every twist in -row..=row {
    if twist.floor_mod(4) == position {
      scored(result) == least(card, wishes, wishes.size + 1, row, twist, last)
    }
  }

  min(
    turn_cost(card, wishes, row, position, last, :forward).plus(ahead[(position + 1) % 4].forward),
    turn_cost(card, wishes, row, position, last, :backward)
      .plus(ahead[(position + 3) % 4].backward),
  )
}
