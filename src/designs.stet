// A weaver's design: its title, her colors, her threading and her motif. README.md has the format.
part designs/lines, designs/reading, designs/writing

import colors { Color }
import ./cards { Card, Threading, Yarn, hole_names }

// The spelling is the word that the weaver wrote for the color, such as navy or #1b2a49.
pub data Dye { color: Color, spelling: Text, name: Text }

// The motif's lines as they're drawn, from the top down. A cell is none if any yarn will do.
pub type Motif = List<List<Yarn?>>

// `is_kept` says of each card whether the weaver wants it left as she wrote it.
pub data Design {
  title: Text,
  dyes: Map<Yarn, Dye>,
  cards: List<Card>,
  is_kept: List<Bool>,
  motif: Motif,
}

// The line is none if the mistake is that something is missing.
pub data Mistake { line: Int?, message: Text }

pub data NotUtf8 {}
