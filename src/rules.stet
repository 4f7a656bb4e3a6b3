// What the claims mean by twist, a wrong color, a reversal, a best plan, a best arrangement, a
// wished slant and a band that's small enough. These definitions are only for proofs, and call none
// of the code that they judge.
import ./cards { Card, Slant, Stitch, Threading, Turn, Wish, Yarn }
import ./designs { Design, Motif }

// The forward turns less the backward turns in the first `rows` rows.
pub spec fn twist_after(turns: [Turn], rows: Int) -> Int {
  claim if 0 <= rows <= turns.size {
    result == turns[..rows].count_of(:forward) - turns[..rows].count_of(:backward)
  }

  if rows <= 0 or rows > turns.size { return 0 }
  twist_after(turns, rows - 1) + if turns[rows - 1] == :forward { 1 } else { -1 }
}

pub spec fn stays_within(turns: [Turn], limit: Int) -> Bool {
  every rows in 0..=turns.size { -limit <= twist_after(turns, rows) <= limit }
}

// Hole A shows as the twist moves between 0 and 1, in either direction, B between 1 and 2, and so
// on around the card.
pub spec fn yarn_on_top(card: Card, twist: Int, turn: Turn) -> Yarn {
  lower_twist = if turn == :forward { twist } else { twist - 1 }
  card.holes[lower_twist.floor_mod(4)]
}

pub spec fn rises(card: Card, turn: Turn) -> Bool { (card.threading == :s) == (turn == :forward) }

pub spec fn is_stitch_of(stitch: Stitch, card: Card, turns: [Turn], row: Int) -> Bool {
  0 <= row < turns.size
    and stitch.turn == turns[row]
    and stitch.yarn == yarn_on_top(card, twist_after(turns, row), turns[row])
    and (stitch.slant == :rising) == rises(card, turns[row])
    and stitch.twist == twist_after(turns, row + 1)
}

pub spec fn is_wrong(card: Card, wish: Wish, twist: Int, turn: Turn) -> Bool {
  wish.yarn is some(yarn) and yarn != yarn_on_top(card, twist, turn)
}

pub spec fn is_rough(card: Card, wish: Wish, turn: Turn) -> Bool {
  wish.slant is some(slant) and (slant == :rising) != rises(card, turn)
}

pub spec fn reverses(turns: [Turn], row: Int) -> Bool {
  0 < row < turns.size and turns[row] != turns[row - 1]
}

pub spec data Score { wrong_colors: Int, reversals: Int, rough_slants: Int }

// Counts what's given up in the first `rows` rows.
pub spec fn score_of(card: Card, wishes: [Wish], turns: [Turn], rows: Int) -> Score {
  if rows <= 0 or rows > turns.size or rows > wishes.size {
    return Score { wrong_colors: 0, reversals: 0, rough_slants: 0 }
  }

  row = rows - 1
  var score = score_of(card, wishes, turns, row)
  if is_wrong(card, wishes[row], twist_after(turns, row), turns[row]) { score.wrong_colors += 1 }
  if reverses(turns, row) { score.reversals += 1 }
  if is_rough(card, wishes[row], turns[row]) { score.rough_slants += 1 }
  score
}

// Fewer wrong colors win. Ties go to fewer reversals, and then to fewer rough slants.
pub spec fn is_no_worse(a: Score, b: Score) -> Bool {
  if a.wrong_colors != b.wrong_colors { return a.wrong_colors < b.wrong_colors }
  if a.reversals != b.reversals { return a.reversals < b.reversals }
  a.rough_slants <= b.rough_slants
}

// The plan has one quarter turn for each row, keeps the limit, and is beaten by no other that does.
pub spec fn is_best_plan(turns: [Turn], card: Card, wishes: [Wish], limit: Int) -> Bool {
  rows = wishes.size
  turns.size == rows and stays_within(turns, limit) and every other: List<Turn> {
    if other.size == rows and stays_within(other, limit) {
      is_no_worse(score_of(card, wishes, turns, rows), score_of(card, wishes, other, rows))
    }
  }
}

// The score is that of the best plans under a limit that the band is too short to reach.
pub spec fn is_best_without_limit(score: Score, card: Card, wishes: [Wish]) -> Bool {
  every turns: List<Turn> {
    if is_best_plan(turns, card, wishes, wishes.size + 1) {
      score == score_of(card, wishes, turns, wishes.size)
    }
  }
}

// The turn that unwinds a card, or forward if it has no twist.
pub spec fn unwinding_turn(twist: Int) -> Turn {
  if twist > 0 { :backward } else { :forward }
}

// `other` is within the limit and just as good, and `row` is the first in which the two differ.
pub spec fn is_tie_at(
  turns: [Turn],
  other: [Turn],
  row: Int,
  card: Card,
  wishes: [Wish],
  limit: Int,
) -> Bool {
  rows = wishes.size
  turns.size == rows
    and other.size == rows
    and 0 <= row < rows
    and other[..row] == turns[..row]
    and other[row] != turns[row]
    and stays_within(other, limit)
    and score_of(card, wishes, other, rows) == score_of(card, wishes, turns, rows)
}

// Wherever the other turn would have led to as good a plan, this one takes the unwinding turn.
pub spec fn unwinds_at_ties(turns: [Turn], card: Card, wishes: [Wish], limit: Int) -> Bool {
  every other: List<Turn> {
    every row, turn in turns {
      if is_tie_at(turns, other, row, card, wishes, limit) {
        turn == unwinding_turn(twist_after(turns, row))
      }
    }
  }
}

// The two cards have just as many threads of each yarn. Either may be S or Z.
pub spec fn has_same_threads(a: Card, b: Card) -> Bool {
  every hole in 0..4 { threads_of(a, a.holes[hole]) == threads_of(b, a.holes[hole]) }
}

pub spec fn threads_of(card: Card, yarn: Yarn) -> Int {
  (if card.holes[0] == yarn { 1 } else { 0 })
    + (if card.holes[1] == yarn { 1 } else { 0 })
    + (if card.holes[2] == yarn { 1 } else { 0 })
    + (if card.holes[3] == yarn { 1 } else { 0 })
}

// A way to thread a card, and how a plan for it scores and starts.
pub spec data Outcome { card: Card, score: Score, starts_forward: Bool }

pub spec fn outcome_of(card: Card, wishes: [Wish], turns: [Turn]) -> Outcome {
  Outcome {
    card,
    score: score_of(card, wishes, turns, wishes.size),
    starts_forward: turns.size > 0 and turns[0] == :forward,
  }
}

// The better score wins. Ties go to the card as written, then to starting forward, then to the
// written S or Z, and then to ASCII order.
pub spec fn is_preferred(a: Outcome, b: Outcome, written: Card) -> Bool {
  if a.score != b.score { return is_no_worse(a.score, b.score) }
  if (a.card == written) != (b.card == written) { return a.card == written }
  if a.starts_forward != b.starts_forward { return a.starts_forward }
  if a.card.threading != b.card.threading { return a.card.threading == written.threading }
  if a.card.holes[0] != b.card.holes[0] { return a.card.holes[0] < b.card.holes[0] }
  if a.card.holes[1] != b.card.holes[1] { return a.card.holes[1] < b.card.holes[1] }
  if a.card.holes[2] != b.card.holes[2] { return a.card.holes[2] < b.card.holes[2] }
  a.card.holes[3] <= b.card.holes[3]
}

// No plan for the other card that keeps the limit is to be preferred to this outcome.
pub spec fn beats_card(
  chosen: Outcome,
  other: Card,
  written: Card,
  wishes: [Wish],
  limit: Int,
) -> Bool {
  every turns: List<Turn> {
    if turns.size == wishes.size and stays_within(turns, limit) {
      is_preferred(chosen, outcome_of(other, wishes, turns), written)
    }
  }
}

// That goes for every order of the written card's threads, S or Z.
pub spec fn is_best_arrangement(
  chosen: Outcome,
  written: Card,
  wishes: [Wish],
  limit: Int,
) -> Bool {
  every other: Card {
    if has_same_threads(other, written) { beats_card(chosen, other, written, wishes, limit) }
  }
}

// What's drawn at a stitch when the motif is repeated for `rows` rows, from its bottom line up.
// That's none for a ? cell, and off the band.
pub spec fn drawn_yarn(motif: Motif, rows: Int, row: Int, card: Int) -> Yarn? {
  if motif.size == 0 or row < 0 or row >= rows { return none }
  line = motif[motif.size - 1 - row % motif.size]
  if 0 <= card < line.size { line[card] } else { none }
}

// A square of four stitches has an outline if just one of its diagonals is of one yarn. That passes
// the stitches of the diagonal, and those beside it that have another yarn. This is 1 if a rising
// outline passes the stitch at `row` and `card`, -1 if a falling one does, and otherwise 0.
pub spec fn lean_in_square(
  motif: Motif,
  rows: Int,
  row: Int,
  card: Int,
  bottom: Int,
  left: Int,
) -> Int {
  lower_left = drawn_yarn(motif, rows, bottom, left) else return 0
  lower_right = drawn_yarn(motif, rows, bottom, left + 1) else return 0
  upper_left = drawn_yarn(motif, rows, bottom + 1, left) else return 0
  upper_right = drawn_yarn(motif, rows, bottom + 1, left + 1) else return 0
  here = drawn_yarn(motif, rows, row, card)
  is_on_rising = row - bottom == card - left
  if lower_left == upper_right and upper_left != lower_right {
    if is_on_rising or here != lower_left { 1 } else { 0 }
  } else if upper_left == lower_right and lower_left != upper_right {
    if not is_on_rising or here != upper_left { -1 } else { 0 }
  } else {
    0
  }
}

// The slant of most of the outlines in the four squares that a stitch is part of.
pub spec fn wished_slant(motif: Motif, rows: Int, row: Int, card: Int) -> Slant? {
  lean = lean_in_square(motif, rows, row, card, row, card)
    + lean_in_square(motif, rows, row, card, row, card - 1)
    + lean_in_square(motif, rows, row, card, row - 1, card)
    + lean_in_square(motif, rows, row, card, row - 1, card - 1)
  if lean == 0 { none } else if lean > 0 { :rising } else { :falling }
}

// The wishes are those of this card's column of the motif, from the bottom up, and over again.
pub spec fn follows_motif(wishes: [Wish], motif: Motif, card: Int) -> Bool {
  motif.size > 0 and every row, wish in wishes {
    line = motif[motif.size - 1 - row % motif.size]
    0 <= card < line.size
      and wish.yarn == line[card]
      and wish.slant == wished_slant(motif, wishes.size, row, card)
  }
}

// The band that these repeats make has at most 10,000 rows, and at most 500,000 stitches.
pub spec fn is_within_caps(design: Design, repeats: Int) -> Bool {
  rows = design.motif.size * repeats
  rows <= 10_000 and rows * design.cards.size <= 500_000
}
