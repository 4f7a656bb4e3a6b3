// Draws the turning chart as weavers usually do: the threading at the foot, row 1 above it, and
// backward turns shaded. Beside it is the twist behind each card after each row.
import colors { Color }
import markup
import unicode
import ./bands { Band }
import ./cards { Slant, Yarn, hole_names }
import ./chart_layout {
  Layout, baseline, cell, guide_lines, guide_y, key_text_x, labels_x, left, panel_names_y, title_y,
  upper_numbers_y,
}

const min_width = 560
const font_size = 12
const title_size = 18

// Books disagree on all of this, so a weaver who has only this chart can't be left to assume it.
const setup_notes = [
  "Card 1 is on your left. Start with A at the top nearest you, B below it,",
  "and D at the top farthest from you.",
  "In a forward turn, the top edge moves away from you.",
  "An S card turned forward makes a stitch that leans like /.",
]

// In print, a chart that's too wide shrinks to the paper. Chromium rounds the paper's width up, so
// this leaves a pixel to spare.
const print_style: Html =
  `<style>@media print { svg { max-width: calc(100% - 1px); height: auto } }</style>`

fn square(x: Int, y: Int, fill: Str) -> Html {
  "<rect x=\"{x}\" y=\"{y}\" width=\"{cell}\" height=\"{cell}\" fill=\"{fill}\" stroke=\"#999\" stroke-width=\".5\"/>\n"
}

// Centers text in the cell at x and y, and squeezes it if it's long.
fn label(x: Int, y: Int, text: Str) -> Html {
  size = min(10, 36 / max(text.size, 1))
  "<text x=\"{x + cell / 2}\" y=\"{y + baseline}\" font-size=\"{size}\" text-anchor=\"middle\">{text}</text>\n"
}

// Black or white, whichever stands out on this color.
fn ink_on(color: Color) -> Color {
  if color.to_oklab().0 > 0.57 { colors.rgb(0, 0, 0) } else { colors.rgb(255, 255, 255) }
}

// Yarns may look alike, so one in the threading has its symbol as well as its color.
fn threaded_hole(x: Int, y: Int, yarn: Yarn, color: Color) -> Html {
  symbol: Html = "<text x=\"{x + cell / 2}\" y=\"{y + baseline}\" font-size=\"13\" text-anchor=\"middle\" fill=\"{ink_on(color)}\">{yarn}</text>\n"
  "{square(x, y, "{color}")}{symbol}"
}

fn caption(x: Int, y: Int, text: Str) -> Html { "<text x=\"{x}\" y=\"{y}\">{text}</text>\n" }

// Without xml:space, a viewer would draw a run of blanks as one.
fn heading(x: Int, y: Int, title: Str) -> Html {
  "<text x=\"{x}\" y=\"{y}\" font-size=\"{title_size}\" xml:space=\"preserve\">{title}</text>\n"
}

// The room that a character of the title gets, in percent of the font's size. The viewer chooses
// the font, so each kind has enough for its widest character in the common ones.
table percent_width(c: Char) -> Int {
  'm' or 'w'                    => 105
  'a'..='z' or '0'..='9' or ' ' => 65
  '!'..='~'                     => 105
  else                          => 175
}

fn heading_width(title: Str) -> Int {
  (title_size * title.char_list().sum(c => percent_width(c))).ceil_div(100)
}

fn oval(x: Int, y: Int, slant: Slant, fill: Str) -> Html {
  angle = if slant == :rising { -50 } else { 50 }
  "<ellipse rx=\"11\" ry=\"4.5\" transform=\"translate({x + cell / 2} {y + cell / 2}) rotate({angle})\" fill=\"{fill}\" stroke=\"#222\" stroke-width=\".6\"/>\n"
}

fn wrong_color_frame(x: Int, y: Int) -> Html {
  "<rect x=\"{x + 1}\" y=\"{y + 1}\" width=\"{cell - 2}\" height=\"{cell - 2}\" fill=\"none\" stroke=\"#e0007a\" stroke-width=\"2\"/>\n"
}

// Fades from white with no twist, to orange at the forward limit or blue at the backward one.
fn twist_color(twist: Int, limit: Int) -> Text {
  share = F64(twist.abs()) / F64(limit)
  "hsl({if twist > 0 { 28 } else { 208 }},80%,{(100.0 - 38.0 * share).to_fixed(0)}%)"
}

fn fill_of(band: Band, yarn: Yarn) -> Text { "{band.dye(yarn).color}" }

fn draw_head(band: Band, layout: Layout, title: Str) -> List<Html> {
  guide: [Text; guide_lines] = [
    "Weave from the bottom up. Turn white cells forward and gray ones backward.",
    "A pink frame marks a wrong color.",
    "Twist is in quarter turns, with a limit of {band.limit} either way.",
  ]

  var parts: List<Html> = [heading(left, title_y, title)]
  for line, text in guide { parts.push(caption(left, guide_y(line), text)) }
  parts.push(caption(layout.turns_x(0), panel_names_y, "Turns"))
  parts.push(caption(layout.twist_x(0), panel_names_y, "Twist"))
  parts
}

fn draw_card(band: Band, layout: Layout, at: Int) -> List<Html> {
  cord = band.cords[at]
  x = layout.turns_x(at)
  twist_x = layout.twist_x(at)
  var parts = List<Html>()
  for row, stitch in cord.stitches {
    y = layout.row_y(row)
    parts.push(square(x, y, if stitch.turn == :forward { "#fff" } else { "#bbb" }))
    parts.push(oval(x, y, stitch.slant, fill_of(band, stitch.yarn)))
    if cord.has_wrong_color(row) { parts.push(wrong_color_frame(x, y)) }
    parts.push(square(twist_x, y, twist_color(stitch.twist, band.limit)))
    parts.push(label(twist_x, y, "{stitch.twist}"))
  }

  for y in [upper_numbers_y, layout.lower_numbers_y()] {
    parts.push(label(x, y, "{at + 1}"))
    parts.push(label(twist_x, y, "{at + 1}"))
  }

  for hole, yarn in cord.card.holes {
    parts.push(threaded_hole(x, layout.hole_y(hole), yarn, band.dye(yarn).color))
  }

  parts.push(label(x, layout.threading_y(), cord.card.threading.letter))
  parts
}

// Numbers the rows beside each panel, and names the holes beside the threading.
fn draw_row_labels(layout: Layout) -> List<Html> {
  beside_turns = labels_x(layout.turns_x(0))
  beside_twist = labels_x(layout.twist_x(0))
  var parts = List<Html>()
  for row in 0..layout.rows {
    parts.push(label(beside_turns, layout.row_y(row), "{row + 1}"))
    parts.push(label(beside_twist, layout.row_y(row), "{row + 1}"))
  }

  for hole, name in hole_names { parts.push(label(beside_turns, layout.hole_y(hole), name)) }
  parts
}

fn key_text(band: Band, yarn: Yarn) -> Text { "{yarn}  {band.dye(yarn).name}" }

fn draw_key(band: Band, layout: Layout) -> List<Html> {
  var parts = List<Html>()
  for entry, yarn in band.dyes.keys() {
    y = layout.key_y(entry)
    parts.push(square(left, y, fill_of(band, yarn)))
    parts.push(caption(key_text_x, y + baseline, key_text(band, yarn)))
  }

  parts
}

fn draw_notes(layout: Layout) -> List<Html> {
  List.filled_by(setup_notes.size, line => caption(left, layout.note_y(line), setup_notes[line]))
}

// The page is as wide as the panels, the title and the key need.
fn page_width(band: Band, layout: Layout, title: Str) -> Int {
  var width = max(min_width, layout.width_for_panels())
  width = max(width, left + heading_width(title))
  for yarn, _ in band.dyes {
    // The viewer chooses the font, so this leaves room for letters that are as wide as they're
    // high.
    width = max(width, key_text_x + font_size * unicode.display_width(key_text(band, yarn)))
  }

  width
}

pub fn draw(band: Band, title: Str) -> Text {
  claim heading(title: title) called

  layout = Layout {
    cards: band.cords.size,
    rows: band.rows,
    yarns: band.dyes.size,
    notes: setup_notes.size,
  }

  var parts = draw_head(band, layout, title)
  for at in 0..band.cords.size { parts.append(draw_card(band, layout, at)) }
  parts.append(draw_row_labels(layout))
  parts.append(draw_key(band, layout))
  parts.append(draw_notes(layout))
  width = page_width(band, layout, title)
  height = layout.height()
  picture: Html = """
    <svg xmlns="http://www.w3.org/2000/svg" width="{width}" height="{height}" viewBox="0 0 {width} {height}" font-family="sans-serif" font-size="{font_size}">
    <title>{title}</title>
    {print_style}
    <rect width="{width}" height="{height}" fill="#fff"/>
    {parts}</svg>

    """

  picture.xml()
}
