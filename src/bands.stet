// Plans a whole band. Everything that the command writes is drawn from the Band that this returns.
import ./cards { Card, Stitch, Turn, Wish, Yarn }
import ./designs { Design, Dye }
import ./motifs
import ./planner { Cost, Limit, scored }
import ./rules {
  Score, follows_motif, is_best_plan, is_rough, is_stitch_of, is_within_caps, is_wrong, reverses,
  score_of, twist_after, unwinds_at_ties,
}

// One card's part of the band.
pub type Cord {
  pub readonly card: Card,
  pub readonly wishes: List<Wish>,
  pub readonly limit: Limit,
  pub readonly turns: List<Turn>,
  pub readonly stitches: List<Stitch>,
}
  claim is_best_plan(@turns, @card, @wishes, @limit)
  claim unwinds_at_ties(@turns, @card, @wishes, @limit)
  claim @stitches.size == @turns.size
  claim every row, stitch in @stitches { is_stitch_of(stitch, @card, @turns, row) }

pub fn Cord.new(card: Card, take wishes: List<Wish>, limit: Limit) -> Cord {
  claim result.card == card and result.wishes == old wishes and result.limit == limit

  turns = planner.best_turns(card, wishes, limit)
  Cord { card, stitches: card.weave(turns), wishes, limit, turns }
}

// What the plan gives up, which is what it's proved to keep least.
pub spec fn Cord.score(self) -> Score { score_of(@card, @wishes, @turns, @turns.size) }

pub fn Cord.is_reversal(self, row: Int) -> Bool {
  require 0 <= row < @stitches.size
  claim result == reverses(@turns, row)

  row > 0 and @stitches[row].turn != @stitches[row - 1].turn
}

pub fn Cord.has_wrong_color(self, row: Int) -> Bool {
  require 0 <= row < @stitches.size
  claim result == is_wrong(@card, @wishes[row], twist_after(@turns, row), @turns[row])

  @wishes[row].yarn is some(yarn) and yarn != @stitches[row].yarn
}

pub fn Cord.has_rough_slant(self, row: Int) -> Bool {
  require 0 <= row < @stitches.size
  claim result == is_rough(@card, @wishes[row], @turns[row])

  @wishes[row].slant is some(slant) and slant != @stitches[row].slant
}

pub fn Cord.cost(self) -> Cost {
  claim scored(result) == @score()

  var cost = Cost {}
  for row in 0..@stitches.size {
    if @has_wrong_color(row) { cost.wrong_colors += 1 }
    if @is_reversal(row) { cost.reversals += 1 }
    if @has_rough_slant(row) { cost.rough_slants += 1 }
  }

  cost
}

// The most twist that the card ever has, in either direction.
pub fn Cord.peak_twist(self) -> Int {
  claim every rows in 0..=@turns.size { twist_after(@turns, rows).abs() <= result }
  claim any rows in 0..=@turns.size { twist_after(@turns, rows).abs() == result }
  claim result <= @limit

  @stitches.map(stitch => stitch.twist.abs()).max() else 0
}

pub fn Cord.final_twist(self) -> Int {
  claim result == @turns.count_of(:forward) - @turns.count_of(:backward)

  @stitches.last()?.twist else 0
}

pub data Band { dyes: Map<Yarn, Dye>, cords: List<Cord>, rows: Size, limit: Limit }

pub fn Band.dye(self, yarn: Yarn) -> read Dye {
  @dyes.get(yarn) else panic("every yarn of a design has a color")
}

pub fn Band.cost(self) -> Cost {
  claim result.wrong_colors == @cords.sum(cord => cord.score().wrong_colors)
  claim result.reversals == @cords.sum(cord => cord.score().reversals)
  claim result.rough_slants == @cords.sum(cord => cord.score().rough_slants)

  var total = Cost {}
  for cord in @cords { total = total.plus(cord.cost()) }
  total
}

pub const max_rows = 10_000
pub const max_stitches = 500_000

// The most repeats that keep a band within both caps. That's 0 if the motif itself is too large.
pub fn most_repeats(design: Design) -> Int {
  require design.cards.size > 0 and design.motif.size > 0
  claim is_within_caps(design, result) and not is_within_caps(design, result + 1)

  min(max_rows, max_stitches / design.cards.size) / design.motif.size
}

// Repeats the motif for this many rows. Twist carries over, so they're all planned together.
pub fn plan(design: Design, rows: Size, limit: Limit) -> Band {
  claim result.cords.size == design.cards.size and result.rows == rows and result.limit == limit
  claim every at, cord in result.cords {
    cord.card == design.cards[at]
      and cord.limit == limit
      and cord.wishes.size == rows
      and follows_motif(cord.wishes, design.motif, at)
  }

  // No card is ever left out of a row, or overwound.
  claim every cord in result.cords {
    cord.stitches.size == rows and every stitch in cord.stitches { stitch.twist.abs() <= limit }
  }

  var cords = List<Cord>()
  for at, card in design.cards {
    cords.push(Cord(card, motifs.wishes_for(design.motif, at, rows), limit))
  }

  Band { dyes: design.dyes, cords, rows, limit }
}

// The turns, the totals and the band's picture all come from the Band, which no title can change.
pub proof fn title_changes_no_band(design: Design, title: Text, rows: Size, limit: Limit) {
  claim identical(plan(Design { ..design, title }, rows, limit), plan(design, rows, limit))
}
