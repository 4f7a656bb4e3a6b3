// Turns a motif into what it asks of each card: a yarn for each row, and a slant where the motif
// has a diagonal edge.
import ./cards { Slant, Wish, Yarn }
import ./designs { Motif }

// The motif repeated along a band. A band grows away from the weaver, so row 0 is the motif's
// bottom line.
data Strip { motif: read Motif, rows: Int }

// Returns none off the band's edge, and where any yarn will do.
fn Strip.yarn(self, row: Int, card: Int) -> Yarn? {
  if not (0 <= row < @rows) { return none }
  try @motif[@motif.size - 1 - row % @motif.size].get(card)
}

// Looks at the square of four stitches toward one of this stitch's corners, and returns the slant
// of the outline that passes the stitch there, if there is one. `up` and `right` are 1 or -1.
fn Strip.outline(self, row: Int, card: Int, up: Int, right: Int) -> Slant? {
  here = try @yarn(row, card)
  beside = try @yarn(row, card + right)
  in_line = try @yarn(row + up, card)
  opposite = try @yarn(row + up, card + right)
  runs_to_corner = opposite == here and beside != in_line
  cuts_off_corner = opposite != here and beside != here and beside == in_line
  if runs_to_corner {
    return if up == right { :rising } else { :falling }
  }

  if cuts_off_corner {
    return if up == right { :falling } else { :rising }
  }

  none
}

// Returns the slant that most of the outlines around a stitch have.
fn Strip.slant(self, row: Int, card: Int) -> Slant? {
  var lead = 0
  for (up, right) in [(1, 1), (1, -1), (-1, 1), (-1, -1)] {
    if @outline(row, card, up, right) is some(slant) {
      lead += if slant == :rising { 1 } else { -1 }
    }
  }

  if lead > 0 { :rising } else if lead < 0 { :falling } else { none }
}

// The wishes are those of this card's column of the motif, from the bottom up, and over again.
pub spec fn follows_motif(wishes: [Wish], motif: Motif, card: Int) -> Bool {
  motif.size > 0 and every row, wish in wishes {
    line = motif[motif.size - 1 - row % motif.size]
    0 <= card < line.size and wish.yarn == line[card]
  }
}

pub fn wishes_for(motif: Motif, card: Int, rows: Size) -> List<Wish> {
  require motif.size > 0 and motif.all(line => 0 <= card < line.size)
  claim result.size == rows and follows_motif(result, motif, card)

  strip = Strip { motif, rows }
  List.filled_by(rows, row => Wish { yarn: strip.yarn(row, card), slant: strip.slant(row, card) })
}
