// Generated designs, for the tests of single modules and of the whole command.
import random
import ./cards { Card, Threading, Wish, Yarn }
import ./loom { FewYarns, SmallCard, wishes_by_hand }

// The motif is listed from the bottom up.
pub data Sample { cards: List<Card>, motif: List<List<Yarn?>>, repeats: Int, limit: Int }

// The last two symbols have other meanings in chart.txt and in SVG.
pub table SampleDye | symbol: Char | hex: Str {
  madder            | 'a'          | "#ff0000"
  fir               | 'b'          | "#00ff00"
  woad              | 'c'          | "#0000ff"
  weld              | '*'          | "#ffff00"
  walnut            | '<'          | "#402000"
}

pub fn dye_of(yarn: Yarn) -> SampleDye {
  SampleDye.all.first_where(dye => dye.symbol == yarn) else panic("no sample has that yarn")
}

pub fn Sample.rows(self) -> Int { @motif.size * @repeats }

pub fn Sample.file(self) -> Text {
  var lines = SampleDye.all.map(dye => "color {dye.symbol} {dye.hex} {dye.name}")
  for hole, name in ["A", "B", "C", "D"] {
    lines.push("{name} {@cards.map(card => "{card.holes[hole]}").join("")}")
  }

  lines.push("threading {@cards.map(card => card.threading.name.upper_ascii()).join("")}")
  lines.push("motif")
  for line in @motif.reversed() { lines.push(line.map(cell => "{cell else '?'}").join("")) }
  lines.join("\n")
}

// Returns the wishes for each card.
pub fn Sample.wishes(self) -> List<List<Wish>> {
  wishes_by_hand(List.filled_by(@rows(), row => @motif[row % @motif.size]))
}

// A design that's small enough to try every plan for.
pub data SmallDesign {
  cards: [SmallCard; 3],
  motif: FewLines,
  repeats: FewRepeats,
  limit: SmallLimit,
}

pub type FewLines = List<[FewYarns?; 3]> where 1 <= it.size <= 4
pub type FewRepeats = Int where 1 <= it <= 2
pub type SmallLimit = Int where 1 <= it <= 5

pub fn SmallDesign.sample(self) -> Sample {
  Sample {
    cards: @cards.map(card => card.card()),
    motif: @motif.map(line => line.map(cell => cell?.symbol)),
    repeats: @repeats,
    limit: @limit,
  }
}

// Generated lists are mostly short, so a larger design is drawn from a seed. These ranges reach
// card numbers, row numbers and twists of two digits.
pub fn random_sample(seed: u32) -> Sample {
  var rng = random.new(seed)
  sample_of_size(
    cards: 1 + rng.below(12),
    lines: 1 + rng.below(8),
    repeats: 1 + rng.below(4),
    limit: 1 + rng.below(14),
    seed: rng.below(1_000_000),
  )
}

pub fn sample_of_size(cards: Int, lines: Int, repeats: Int, limit: Int, seed: Size = 0) -> Sample {
  var rng = random.new(seed)
  dyes = SampleDye.all[rng.below(4)..]
  var sample = Sample { cards: [], motif: List.filled(lines, List<Yarn?>()), repeats, limit }
  for at in 0..cards {
    // A card of one color, like a border's, winds up until the limit stops it.
    yarns = if at % 5 == 2 { dyes[..1] } else { dyes }
    holes = List.filled_by(4, _ => yarns[rng.below(yarns.size)].symbol)
    sample.cards.push(Card {
      threading: Threading.all[rng.below(2)],
      holes: [holes[0], holes[1], holes[2], holes[3]],
    })

    for edit line in sample.motif {
      line.push(if rng.below(8) == 0 { none } else { dyes[rng.below(dyes.size)].symbol })
    }
  }

  sample
}
