// How one card behaves: which thread a quarter turn shows, and which way the stitch leans.
import ./rules { is_stitch_of, twist_after, yarn_on_top }

// A yarn is known by the symbol that the weaver chose for its color.
pub type Yarn = Char

// In a forward turn, the top edge of the card moves away from the weaver.
pub table Turn | twist: Int | letter: Str {
  forward      | 1          | "F"
  backward     | -1         | "B"
}

// Which way a stitch leans, seen from the weaver's seat.
pub type Slant = rising | falling

pub table Threading | letter: Str {
  s                 | "S"
  z                 | "Z"
}

pub const hole_names = ["A", "B", "C", "D"]

// Before the first row, A is at the top nearest the weaver, B is below it, and D is at the top
// farthest from her.
pub data Card { threading: Threading, holes: [Yarn; 4] }

// Returns the yarn that shows when a card with this much twist is turned. That's the thread which
// is at the top both before and after the turn, so a reversal shows the same thread again.
pub fn Card.shows(self, twist: Int, turn: Turn) -> Yarn {
  claim result == yarn_on_top(self, twist, turn)

  position = twist.floor_mod(4)
  match turn {
    :forward => @holes[position]
    :backward => @holes[(position + 3) % 4]
  }
}

pub table slant_of(threading: Threading, turn: Turn) -> Slant {
  :s | :forward  => :rising
  :s | :backward => :falling
  :z | :forward  => :falling
  :z | :backward => :rising
}

// What the motif asks of one stitch. Where a field is none, anything will do.
pub data Wish { yarn: Yarn?, slant: Slant? = none }

// One row of one card's cord. The twist is what has built up once the turn is made.
pub data Stitch { turn: Turn, yarn: Yarn, slant: Slant, twist: Int }

pub fn Card.weave(self, turns: [Turn]) -> List<Stitch> {
  claim result.size == turns.size
  claim every row, stitch in result { is_stitch_of(stitch, self, turns, row) }

  var stitches = List<Stitch>(), twist = 0
  for row, turn in turns {
    invariant stitches.size == row and twist == twist_after(turns, row)

    yarn = @shows(twist, turn)
    twist += turn.twist
    stitches.push(Stitch { turn, yarn, slant: slant_of(@threading, turn), twist })
  }

  stitches
}
