// A slow model of a real card for the tests to compare with. It moves threads from corner to
// corner, and calls none of the program's functions.
import ./cards { Card, Slant, Threading, Turn, Wish, Yarn }

pub data Woven { yarn: Yarn, is_rising: Bool, twist: Int }

pub fn weave_by_hand(card: Card, turns: [Turn]) -> List<Woven> {
  var near_top = 0, near_bottom = 1, far_bottom = 2, far_top = 3
  var woven = List<Woven>()
  for row, turn in turns {
    were_on_top = [near_top, far_top]
    corners = if turn == :forward {
      (near_bottom, far_bottom, far_top, near_top)
    } else {
      (far_top, near_top, near_bottom, far_bottom)
    }

    near_top = corners.0
    near_bottom = corners.1
    far_bottom = corners.2
    far_top = corners.3
    visible = if were_on_top.has(near_top) { near_top } else { far_top }
    forward_turns = turns[..row + 1].count(made => made == :forward)
    woven.push(Woven {
      yarn: card.holes[visible],
      is_rising: (card.threading == :s) == (turn == :forward),
      twist: forward_turns - (row + 1 - forward_turns),
    })
  }

  woven
}

pub fn turns_of(letters: Str) -> List<Turn> {
  letters.bytes.map(letter => if letter == 'F' { Turn.forward } else { Turn.backward })
}

// Makes a card from its threading and its holes, as in "Sabcd".
pub fn card_of(text: Str) -> Card {
  [threading, a, b, c, d] = text.char_list() else panic("a card has five characters")
  Card { threading: if threading == 'S' { :s } else { :z }, holes: [a, b, c, d] }
}

// With so few yarns, generated cards often carry what's wished for, and often tie.
pub table FewYarns | symbol: Char {
  a                | 'a'
  b                | 'b'
  c                | 'c'
}

pub data SmallCard { threading: Threading, holes: [FewYarns; 4] }
pub data SmallWish { yarn: FewYarns?, slant: Slant? }

pub fn SmallCard.card(self) -> Card {
  [a, b, c, d] = @holes
  Card { threading: @threading, holes: [a.symbol, b.symbol, c.symbol, d.symbol] }
}

pub fn SmallWish.wish(self) -> Wish { Wish { yarn: @yarn.map(yarn => yarn.symbol), slant: @slant } }

// Each character is a yarn, or ? for any.
pub fn wishes_of(text: Str) -> List<Wish> {
  text.char_list().map(symbol => Wish { yarn: if symbol == '?' { none } else { symbol } })
}

// Returns each card's wishes for a drawing whose lines are listed from the bottom up. It finds the
// outline in each square of four stitches, and gives a vote to each stitch that the outline passes.
pub fn wishes_by_hand(drawing: [List<Yarn?>]) -> List<List<Wish>> {
  var votes = Map<(Int, Int), Int>()
  for row in 1..drawing.size {
    for card in 1..drawing[row].size {
      rising = [(row - 1, card - 1), (row, card)]
      falling = [(row, card - 1), (row - 1, card)]
      for (along, across, vote) in [(rising, falling, 1), (falling, rising, -1)] {
        inner = along.map(((r, c)) => drawing[r][c])
        outer = across.map(((r, c)) => drawing[r][c])
        if inner.has(none) or outer.has(none) { continue }
        if inner[0] != inner[1] or outer[0] == outer[1] { continue }
        for side in 0..2 {
          votes.get_or_insert(along[side], 0) += vote
          if outer[side] != inner[0] { votes.get_or_insert(across[side], 0) += vote }
        }
      }
    }
  }

  List.filled_by(drawing[0].size, card => List.filled_by(drawing.size, row => {
    lead = votes.get((row, card)) else 0
    slant: Slant? = if lead > 0 { :rising } else if lead < 0 { :falling } else { none }
    Wish { yarn: drawing[row][card], slant }
  }))
}

// Counts a plan's wrong colors, reversals and rough slants, or returns none if it passes the limit.
pub fn score_by_hand(card: Card, wishes: [Wish], turns: [Turn], limit: Int) -> (Int, Int, Int)? {
  var wrong = 0, reversals = 0, rough = 0
  for row, woven in weave_by_hand(card, turns) {
    if woven.twist.abs() > limit { return none }
    if wishes[row].yarn is some(yarn) and yarn != woven.yarn { wrong += 1 }
    if row > 0 and turns[row] != turns[row - 1] { reversals += 1 }
    if wishes[row].slant is some(slant) and (slant == :rising) != woven.is_rising { rough += 1 }
  }

  (wrong, reversals, rough)
}

fn every_plan(rows: Int) -> List<List<Turn>> {
  List.filled_by(1 << rows, bits => {
    List.filled_by(rows, row => if ((bits >> row) & 1) == 0 { Turn.forward } else { Turn.backward })
  })
}

pub fn best_of_every_plan(card: Card, wishes: [Wish], limit: Int) -> (Int, Int, Int)? {
  every_plan(wishes.size)
    .filter_map(turns => score_by_hand(card, wishes, turns, limit))
    .sorted()
    .first()
}

// Lists all the best plans, and goes up the rows keeping those that unwind, wherever some do.
pub fn plan_by_hand(card: Card, wishes: [Wish], limit: Int) -> List<Turn> {
  best = best_of_every_plan(card, wishes, limit)
  var plans =
    every_plan(wishes.size).filter(turns => score_by_hand(card, wishes, turns, limit) == best)
  for row in 0..wishes.size {
    twist = weave_by_hand(card, plans[0][..row]).last()?.twist else 0
    preferred = if twist > 0 { Turn.backward } else { Turn.forward }
    if plans.any(turns => turns[row] == preferred) {
      plans.retain(turns => turns[row] == preferred)
    }
  }

  plans[0]
}

// Threads the card in every way, scores the plan of each, and narrows the best ones down by each of
// the weaver's preferences in turn.
pub fn arrange_by_hand(
  written: Card,
  wishes: [Wish],
  limit: Int,
  plan: fn(Card) -> List<Turn>,
) -> Card {
  var cards = Set<Card>()
  for digits in 0..256 {
    holes = [0, 2, 4, 6].map(shift => written.holes[(digits >> shift) & 3])
    if holes.sorted() != written.holes.sorted() { continue }
    for letter in ["S", "Z"] {
      cards.add(card_of(letter + holes.map(yarn => "{yarn}").join("")))
    }
  }

  var tried = cards.map(card => {
    turns = plan(card)
    score = score_by_hand(card, wishes, turns, limit) else panic("a plan passes the limit")
    Tried { card, score, first_turn: turns[0] }
  })

  best = tried.map(one => one.score).sorted()[0]
  prefer(edit tried, one => one.score == best)
  prefer(edit tried, one => one.card == written)
  prefer(edit tried, one => one.first_turn == :forward)
  prefer(edit tried, one => one.card.threading == written.threading)
  tried.sorted_by(one => one.card.holes.map(yarn => Int(yarn)))[0].card
}

data Tried { card: Card, score: (Int, Int, Int), first_turn: Turn }

fn prefer(edit tried: List<Tried>, is_preferred: fn(Tried) -> Bool) {
  if tried.any(is_preferred) { tried.retain(is_preferred) }
}
