// What the claims mean by twist, a wrong color, a reversal and a best plan. These definitions are
// only for proofs, and call none of the code that they judge.
import ./cards { Card, Stitch, Threading, Turn, Wish, Yarn }

// The forward turns less the backward turns in the first `rows` rows.
pub spec fn twist_after(turns: [Turn], rows: Int) -> Int {
  claim if 0 <= rows <= turns.size {
    result == turns[..rows].count_of(:forward) - turns[..rows].count_of(:backward)
  }

  if rows <= 0 or rows > turns.size { return 0 }
  twist_after(turns, rows - 1) + if turns[rows - 1] == :forward { 1 } else { -1 }
}

pub spec fn stays_within(turns: [Turn], limit: Int) -> Bool {
  every rows in 0..=turns.size { -limit <= twist_after(turns, rows) <= limit }
}

// Hole A shows as the twist moves between 0 and 1, in either direction, B between 1 and 2, and so
// on around the card.
pub spec fn yarn_on_top(card: Card, twist: Int, turn: Turn) -> Yarn {
  lower_twist = if turn == :forward { twist } else { twist - 1 }
  card.holes[lower_twist.floor_mod(4)]
}

pub spec fn rises(card: Card, turn: Turn) -> Bool { (card.threading == :s) == (turn == :forward) }

pub spec fn is_stitch_of(stitch: Stitch, card: Card, turns: [Turn], row: Int) -> Bool {
  0 <= row < turns.size
    and stitch.turn == turns[row]
    and stitch.yarn == yarn_on_top(card, twist_after(turns, row), turns[row])
    and (stitch.slant == :rising) == rises(card, turns[row])
    and stitch.twist == twist_after(turns, row + 1)
}

pub spec fn is_wrong(card: Card, wish: Wish, twist: Int, turn: Turn) -> Bool {
  wish.yarn is some(yarn) and yarn != yarn_on_top(card, twist, turn)
}

pub spec fn is_rough(card: Card, wish: Wish, turn: Turn) -> Bool {
  wish.slant is some(slant) and (slant == :rising) != rises(card, turn)
}

pub spec data Score { wrong_colors: Int, reversals: Int, rough_slants: Int }

// Counts what's given up in the first `rows` rows.
pub spec fn score_of(card: Card, wishes: [Wish], turns: [Turn], rows: Int) -> Score {
  if rows <= 0 or rows > turns.size or rows > wishes.size {
    return Score { wrong_colors: 0, reversals: 0, rough_slants: 0 }
  }

  row = rows - 1
  var score = score_of(card, wishes, turns, row)
  if is_wrong(card, wishes[row], twist_after(turns, row), turns[row]) { score.wrong_colors += 1 }
  if row > 0 and turns[row] != turns[row - 1] { score.reversals += 1 }
  if is_rough(card, wishes[row], turns[row]) { score.rough_slants += 1 }
  score
}

// Fewer wrong colors win. Ties go to fewer reversals, and then to fewer rough slants.
pub spec fn is_no_worse(a: Score, b: Score) -> Bool {
  if a.wrong_colors != b.wrong_colors { return a.wrong_colors < b.wrong_colors }
  if a.reversals != b.reversals { return a.reversals < b.reversals }
  a.rough_slants <= b.rough_slants
}

// The plan has one quarter turn for each row, keeps the limit, and is beaten by no other that does.
pub spec fn is_best_plan(turns: [Turn], card: Card, wishes: [Wish], limit: Int) -> Bool {
  rows = wishes.size
  turns.size == rows and stays_within(turns, limit) and every other: List<Turn> {
    if other.size == rows and stays_within(other, limit) {
      is_no_worse(score_of(card, wishes, turns, rows), score_of(card, wishes, other, rows))
    }
  }
}
