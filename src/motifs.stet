// Turns a motif into what it asks of each card: a yarn for each row, and a slant where the motif
// has a diagonal edge.
import ./cards { Slant, Wish, Yarn }
import ./designs { Motif }
import ./rules { drawn_yarn, follows_motif, lean_in_square, wished_slant }

// The motif repeated along a band. A band grows away from the weaver, so row 0 is the motif's
// bottom line.
data Strip { motif: read Motif, rows: Int }

// Returns none off the band's edge, and where any yarn will do.
fn Strip.yarn(self, row: Int, card: Int) -> Yarn? {
  if not (0 <= row < @rows) { return none }
  try @motif[@motif.size - 1 - row % @motif.size].get(card)
}

// Looks at the square of four stitches toward one of this stitch's corners, and returns the slant
// of the outline that passes the stitch there, if there is one. `up` and `right` are 1 or -1.
fn Strip.outline(self, row: Int, card: Int, up: Int, right: Int) -> Slant? {
  here = try @yarn(row, card)
  beside = try @yarn(row, card + right)
  in_line = try @yarn(row + up, card)
  opposite = try @yarn(row + up, card + right)
  runs_to_corner = opposite == here and beside != in_line
  cuts_off_corner = opposite != here and beside != here and beside == in_line
  if runs_to_corner {
    return if up == right { :rising } else { :falling }
  }

  if cuts_off_corner {
    return if up == right { :falling } else { :rising }
  }

  none
}

// Returns the slant that most of the outlines around a stitch have.
fn Strip.slant(self, row: Int, card: Int) -> Slant? {
  claim result == wished_slant(@motif, @rows, row, card)

  var lead = 0
  for (up, right) in [(1, 1), (1, -1), (-1, 1), (-1, -1)] {
    if @outline(row, card, up, right) is some(slant) {
      lead += if slant == :rising { 1 } else { -1 }
    }
  }

  if lead > 0 { :rising } else if lead < 0 { :falling } else { none }
}

pub fn wishes_for(motif: Motif, card: Int, rows: Size) -> List<Wish> {
  require motif.size > 0 and motif.all(line => 0 <= card < line.size)
  claim result.size == rows and follows_motif(result, motif, card)

  strip = Strip { motif, rows }
  List.filled_by(rows, row => Wish { yarn: strip.yarn(row, card), slant: strip.slant(row, card) })
}

// Around this stitch, the motif has stripes that run `up` rows for each `right` cards. The band's
// edges and ? cells may cut them short.
spec fn has_stripes(motif: Motif, rows: Int, row: Int, card: Int, up: Int, right: Int) -> Bool {
  every r in row - 1..=row + 1 {
    every c in card - 1..=card + 1 {
      here = drawn_yarn(motif, rows, r, c)
      next = drawn_yarn(motif, rows, r + up, c + right)
      is_next_around = r + up <= row + 1 and card - 1 <= c + right <= card + 1
      not is_next_around or here is none or next is none or here == next
    }
  }
}

// A plain area, a straight edge or a ? cell never has a stitch called rough.
pub proof fn only_diagonals_ask_for_slants(motif: Motif, rows: Int, row: Int, card: Int) {
  claim if drawn_yarn(motif, rows, row, card) is none {
    wished_slant(motif, rows, row, card) is none
  }

  claim if has_stripes(motif, rows, row, card, 1, 0) {
    wished_slant(motif, rows, row, card) is none
  }

  claim if has_stripes(motif, rows, row, card, 0, 1) {
    wished_slant(motif, rows, row, card) is none
  }
}

// In diagonal stripes, no stitch is asked to lean across them.
pub proof fn stripes_are_never_crossed(motif: Motif, rows: Int, row: Int, card: Int) {
  claim if has_stripes(motif, rows, row, card, 1, 1) {
    wished_slant(motif, rows, row, card) != Slant.falling
  }

  claim if has_stripes(motif, rows, row, card, 1, -1) {
    wished_slant(motif, rows, row, card) != Slant.rising
  }
}

// Inside the band, a stitch at the edge of a diagonal stripe is asked to lean along it.
// `step` is how many cards a stripe moves to the right in each row.
pub proof fn stripes_are_followed(motif: Motif, rows: Int, row: Int, card: Int, step: Int) {
  require step == 1 or step == -1
  require every r in row - 1..=row + 1 {
    every c in card - 1..=card + 1 {
      yarn = drawn_yarn(motif, rows, r, c)
      yarn is not none and yarn == drawn_yarn(motif, rows, row, c - step * (r - row))
    }
  }

  spec along = if step == 1 { Slant.rising } else { Slant.falling }
  claim if drawn_yarn(motif, rows, row, card - 1) != drawn_yarn(motif, rows, row, card + 1) {
    wished_slant(motif, rows, row, card) == along
  }
}
