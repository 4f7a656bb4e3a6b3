// Draws the band as it will look on the loom, with row 1 at the bottom and card 1 on the left.
import markup
import ./bands { Band, Cord }
import ./cards { Slant }

const cord_width = 14
const row_height = 18
const margin = 42
const fringe_length = 72

// Returns how far above its middle the right end of an edge is. Edge n lies between rows n - 1 and
// n. A slanted edge spans one row, so that like slants on neighboring cards make one straight line.
// At a reversal the thread floats over both rows, and the edge between them is level.
fn edge_lift(cord: Cord, edge: Int) -> Int {
  below = cord.stitches[max(edge - 1, 0)].slant
  above = cord.stitches[min(edge, cord.stitches.size - 1)].slant
  if below != above { 0 } else { lift_of(above) }
}

fn lift_of(slant: Slant) -> Int {
  match slant {
    :rising => row_height / 2
    :falling => -row_height / 2
  }
}

// A stitch's shape is known by its slant and by which of its edges are level.
data Shape { slant: Slant, lower_lift: Int, upper_lift: Int }

fn Shape.of(cord: Cord, row: Int) -> Shape {
  Shape {
    slant: cord.stitches[row].slant,
    lower_lift: edge_lift(cord, row),
    upper_lift: edge_lift(cord, row + 1),
  }
}

// The origin is the left end of the line between this row and the one above.
fn Shape.definition(self, id: Int) -> Html {
  upper = "0,{@upper_lift} {cord_width},{-@upper_lift}"
  lower = "{cord_width},{row_height - @lower_lift} 0,{row_height + @lower_lift}"
  lift = lift_of(@slant)
  var fibers = ""
  for y in [row_height / 3, 2 * row_height / 3] {
    fibers.add("M3,{y + lift / 2}l{cord_width - 6},{-lift}")
  }

  // Rows are drawn upward, so it's the lower edge that no later stitch covers.
  gap = if @lower_lift == 0 { "" } else { "M{lower}" }
  """
    <g id="s{id}">
    <polygon points="{upper} {lower}"/>
    <polygon points="{upper} {lower}" fill="url(#round)"/>
    <path d="{fibers}" stroke="#fff" stroke-opacity=".13" stroke-linecap="round"/>
    <path d="{gap}" stroke="#000" stroke-opacity=".22"/>
    </g>

    """
}

// Draws a card's four loose threads, from `y` to about `length` further down.
fn fringe(band: Band, at: Int, y: Int, length: Int) -> List<Html> {
  var threads = List<Html>()
  for hole, yarn in band.cords[at].card.holes {
    x = margin + at * cord_width + 2 + 3 * hole

    // The threads stray by amounts that look random, but are the same in every run.
    stray = (at * 5 + hole * 3) % 7 - 3
    end = length * (16 + (at * 3 + hole * 2) % 5) / 20
    path = "M{x},{y}q0,{end / 2} {2 * stray},{end}"
    threads.push("""
      <path d="{path}" stroke="#000" stroke-opacity=".25" stroke-width="4"/><path d="{path}" stroke="{band.dye(yarn).color}"/>

      """)
  }

  threads
}

pub fn draw(band: Band) -> Text {
  top = margin / 2 + fringe_length
  bottom = top + band.rows * row_height
  var shapes = List<Shape>(), stitches = List<Html>(), fringes = List<Html>()
  for at, cord in band.cords {
    fringes.append(fringe(band, at, top + row_height / 2, -fringe_length))
    fringes.append(fringe(band, at, bottom - row_height / 2, fringe_length))
    for row, stitch in cord.stitches {
      shape = Shape.of(cord, row)
      shapes.push_unique(shape)
      id = shapes.find(shape) else panic("the shape was just added")
      x = margin + at * cord_width
      y = bottom - (row + 1) * row_height
      stitches.push(
        "<use href=\"#s{id}\" x=\"{x}\" y=\"{y}\" fill=\"{band.dye(stitch.yarn).color}\"/>\n"
      )
    }
  }

  definitions = List.filled_by(shapes.size, id => shapes[id].definition(id))
  width = 2 * margin + band.cords.size * cord_width
  height = bottom + top
  picture: Html = """
    <svg xmlns="http://www.w3.org/2000/svg" width="{width}" height="{height}" viewBox="0 0 {width} {height}">
    <title>A card woven band</title>
    <defs>
    <linearGradient id="round">
    <stop offset="0" stop-color="#000" stop-opacity=".2"/>
    <stop offset=".22" stop-color="#000" stop-opacity="0"/>
    <stop offset=".42" stop-color="#fff" stop-opacity=".1"/>
    <stop offset=".7" stop-color="#000" stop-opacity="0"/>
    <stop offset="1" stop-color="#000" stop-opacity=".24"/>
    </linearGradient>
    {definitions}</defs>
    <rect width="{width}" height="{height}" fill="#d8cfc0"/>
    <g fill="none" stroke-width="3" stroke-linecap="round">
    {fringes}</g>
    {stitches}</svg>

    """

  picture.xml()
}
