// Why the planner's answer is the best. Its tables hold `least`, following its choices scores
// exactly `least`, and no plan within the limit scores less than that.
part of planner

spec fn added(a: Score, b: Score) -> Score {
  Score {
    wrong_colors: a.wrong_colors + b.wrong_colors,
    reversals: a.reversals + b.reversals,
    rough_slants: a.rough_slants + b.rough_slants,
  }
}

spec fn last_turn(turns: [Turn], row: Int) -> Turn {
  if 0 < row <= turns.size { turns[row - 1] } else { :forward }
}

spec fn turn_score(
  card: Card,
  wishes: [Wish],
  row: Int,
  twist: Int,
  last: Turn,
  turn: Turn,
) -> Score {
  has_row = 0 <= row < wishes.size
  Score {
    wrong_colors: if has_row and is_wrong(card, wishes[row], twist, turn) { 1 } else { 0 },
    reversals: if row > 0 and turn != last { 1 } else { 0 },
    rough_slants: if has_row and is_rough(card, wishes[row], turn) { 1 } else { 0 },
  }
}

// The least score of the rows from `row` on.
spec fn least(card: Card, wishes: [Wish], limit: Int, row: Int, twist: Int, last: Turn) -> Score {
  decreases wishes.size - row

  if row >= wishes.size {
    return Score { wrong_colors: 0, reversals: 0, rough_slants: 0 }
  }

  forward = added(
    turn_score(card, wishes, row, twist, last, :forward),
    least(card, wishes, limit, row + 1, twist + 1, :forward),
  )
  backward = added(
    turn_score(card, wishes, row, twist, last, :backward),
    least(card, wishes, limit, row + 1, twist - 1, :backward),
  )
  if twist >= limit { return backward }
  if twist <= -limit or is_no_worse(forward, backward) { forward } else { backward }
}

spec fn leads_to_least(
  card: Card,
  wishes: [Wish],
  limit: Int,
  row: Int,
  twist: Int,
  last: Turn,
  turn: Turn,
) -> Bool {
  next = twist + turn.twist
  -limit <= next <= limit
    and least(card, wishes, limit, row, twist, last) == added(
      turn_score(card, wishes, row, twist, last, turn),
      least(card, wishes, limit, row + 1, next, turn),
    )
}

// The turn leads to the least score, and is the unwinding one if that does too.
spec fn is_best_turn(
  card: Card,
  wishes: [Wish],
  limit: Int,
  row: Int,
  twist: Int,
  last: Turn,
  turn: Turn,
) -> Bool {
  unwinding = unwinding_turn(twist)
  leads_to_least(card, wishes, limit, row, twist, last, turn)
    and (turn == unwinding or not leads_to_least(card, wishes, limit, row, twist, last, unwinding))
}

spec fn takes_best_turns(turns: [Turn], card: Card, wishes: [Wish], limit: Int) -> Bool {
  every row, turn in turns {
    is_best_turn(card, wishes, limit, row, twist_after(turns, row), last_turn(turns, row), turn)
  }
}

spec fn is_least_entry(
  entry: ByLastTurn<Cost>,
  card: Card,
  wishes: [Wish],
  limit: Int,
  row: Int,
  twist: Int,
) -> Bool {
  scored(entry.forward) == least(card, wishes, limit, row, twist, :forward)
    and scored(entry.backward) == least(card, wishes, limit, row, twist, :backward)
}

spec fn is_best_entry(
  entry: ByLastTurn<Turn>,
  card: Card,
  wishes: [Wish],
  limit: Int,
  row: Int,
  twist: Int,
) -> Bool {
  is_best_turn(card, wishes, limit, row, twist, :forward, entry.forward)
    and is_best_turn(card, wishes, limit, row, twist, :backward, entry.backward)
}

spec fn are_least_costs(
  costs: [ByLastTurn<Cost>],
  card: Card,
  wishes: [Wish],
  limit: Int,
  row: Int,
) -> Bool {
  most = min(row, limit)
  costs.size == 2 * most + 1
    and every at, entry in costs { is_least_entry(entry, card, wishes, limit, row, at - most) }
}

spec fn are_best_turns(
  turns: [ByLastTurn<Turn>],
  card: Card,
  wishes: [Wish],
  limit: Int,
  row: Int,
) -> Bool {
  most = min(row, limit)
  turns.size == 2 * most + 1
    and every at, entry in turns { is_best_entry(entry, card, wishes, limit, row, at - most) }
}

proof fn later_turns_change_nothing(card: Card, wishes: [Wish], turns: [Turn], next: Turn) {
  claim every rows in 0..=turns.size {
    twist_after(turns + [next], rows) == twist_after(turns, rows)
  }

  claim every rows in 0..=turns.size {
    score_of(card, wishes, turns + [next], rows) == score_of(card, wishes, turns, rows)
  }
}

// However well a plan is finished from some row, it can't do better than `least` says.
proof fn no_plan_beats_least(card: Card, wishes: [Wish], limit: Int, turns: [Turn], row: Int) {
  require turns.size == wishes.size and stays_within(turns, limit) and 0 <= row <= turns.size
  claim is_no_worse(
    added(
      score_of(card, wishes, turns, row),
      least(card, wishes, limit, row, twist_after(turns, row), last_turn(turns, row)),
    ),
    score_of(card, wishes, turns, turns.size),
  )
  decreases turns.size - row

  if row < turns.size { no_plan_beats_least(card, wishes, limit, turns, row + 1) }
}

proof fn best_turns_score_least(card: Card, wishes: [Wish], limit: Int, turns: [Turn], row: Int) {
  require turns.size == wishes.size and 0 <= row <= turns.size
  require takes_best_turns(turns, card, wishes, limit)
  claim added(
    score_of(card, wishes, turns, row),
    least(card, wishes, limit, row, twist_after(turns, row), last_turn(turns, row)),
  ) == score_of(card, wishes, turns, turns.size)
  decreases turns.size - row

  if row < turns.size { best_turns_score_least(card, wishes, limit, turns, row + 1) }
}

proof fn same_start(card: Card, wishes: [Wish], turns: [Turn], other: [Turn], rows: Int) {
  require 0 <= rows <= turns.size and rows <= other.size and turns[..rows] == other[..rows]
  claim twist_after(turns, rows) == twist_after(other, rows)
  claim last_turn(turns, rows) == last_turn(other, rows)
  claim score_of(card, wishes, turns, rows) == score_of(card, wishes, other, rows)

  if rows > 0 { same_start(card, wishes, turns, other, rows - 1) }
}

// If another plan branches off and does as well, its turn there leads to the least score too.
proof fn tie_is_unwound(
  card: Card,
  wishes: [Wish],
  limit: Int,
  turns: [Turn],
  other: [Turn],
  row: Int,
) {
  require takes_best_turns(turns, card, wishes, limit)
  claim if is_tie_at(turns, other, row, card, wishes, limit) {
    turns[row] == unwinding_turn(twist_after(turns, row))
  }

  if is_tie_at(turns, other, row, card, wishes, limit) {
    same_start(card, wishes, turns, other, row)
    best_turns_score_least(card, wishes, limit, turns, row)
    no_plan_beats_least(card, wishes, limit, other, row + 1)
    prove leads_to_least(
      card,
      wishes,
      limit,
      row,
      twist_after(turns, row),
      last_turn(turns, row),
      other[row],
    )
  }
}

// Under a limit that's out of reach, twists that differ by whole turns have the same least score.
spec fn are_unlimited_costs(
  costs: [ByLastTurn<Cost>],
  card: Card,
  wishes: [Wish],
  row: Int,
) -> Bool {
  costs.size == 4 and every twist in -row..=row {
    is_least_entry(costs[twist.floor_mod(4)], card, wishes, wishes.size + 1, row, twist)
  }
}

// The first rows of a plan that scores `least`.
spec fn least_plan(card: Card, wishes: [Wish], limit: Int, rows: Int) -> [Turn] {
  claim result.size == max(rows, 0)

  if rows <= 0 { return [] }
  row = rows - 1
  before = least_plan(card, wishes, limit, row)
  is_forward = leads_to_least(
    card,
    wishes,
    limit,
    row,
    twist_after(before, row),
    last_turn(before, row),
    :forward,
  )
  before + [if is_forward { Turn.forward } else { Turn.backward }]
}

proof fn least_is_reached(card: Card, wishes: [Wish], limit: Int, rows: Int) {
  require limit >= 1 and 0 <= rows <= wishes.size

  spec turns = least_plan(card, wishes, limit, rows)
  claim stays_within(turns, limit)
  claim added(
    score_of(card, wishes, turns, rows),
    least(card, wishes, limit, rows, twist_after(turns, rows), last_turn(turns, rows)),
  ) == least(card, wishes, limit, 0, 0, :forward)

  if rows > 0 {
    least_is_reached(card, wishes, limit, rows - 1)
    later_turns_change_nothing(
      card,
      wishes,
      least_plan(card, wishes, limit, rows - 1),
      turns[rows - 1],
    )
  }
}

proof fn best_plan_scores_least(card: Card, wishes: [Wish], limit: Int, turns: List<Turn>) {
  require limit >= 1
  claim if is_best_plan(turns, card, wishes, limit) {
    score_of(card, wishes, turns, wishes.size) == least(card, wishes, limit, 0, 0, :forward)
  }

  if is_best_plan(turns, card, wishes, limit) {
    least_is_reached(card, wishes, limit, wishes.size)
    no_plan_beats_least(card, wishes, limit, turns, 0)
  }
}
