import ./designs

const one_card = "color a red\nA a\nB a\nC a\nD a\nthreading S\nmotif\na"

// Under a limit of 3, this card turns forward three times, and then has to go back, to a wrong
// color.
const sampler = """
  color r red <script> & co
  color k black
  color b blue
  A k
  B k
  C b
  D r
  threading Z
  motif
  r
  b
  k
  k
  """

fn chart_of(file: Str, title: Str = "Sampler") -> Text {
  design = designs.parsed(file)
  draw(bands.plan(design, design.motif.size, limit: 3), title)
}

// Where a chart of one card has its cells. These are written out, and not taken from chart_layout,
// so that a slip there shows.
const side = 22
const middle = side / 2
const margin = 48
const turn_x = margin
const twist_x = turn_x + side + margin
const top_y = 156  // That's below the title, the guide and the cards' numbers.

// The sampler's four rows count from 1 at the bottom.
fn row_y(row: Int) -> Int { top_y + (4 - row) * side }

fn first_number(svg: Str, attribute: Str) -> Int {
  svg.cut_text(attribute).1?.cut('"').0.to_int() else panic("expected a number")
}

// The opening tag of this text.
fn tag_of(picture: Str, text: Str) -> Text {
  escaped: Html = "{text}"
  (before, some(_)) = picture.cut_text(">{escaped.text()}</text>") else panic("a text isn't whole")
  before.cut_last('\n').1 else before
}

// The width that's left on the page from where this tag's text starts.
fn room_for(picture: Str, tag: Str) -> Int {
  first_number(picture, `width="`) - first_number(tag, ` x="`)
}

test "only the backward turn is shaded, and only the wrong color is framed" {
  picture = chart_of(sampler)
  expect picture.count(`fill="#bbb"`) == 1
  expect picture.contains(square(turn_x, row_y(4), "#bbb").text())
  expect picture.count("#e0007a") == 1
  expect picture.contains(wrong_color_frame(turn_x, row_y(4)).text())
}

test "stitches lean as they will in the band" {
  (row, angle, fill) = each((1, 50, "#000000"), (4, -50, "#0000ff"))
  center = "{turn_x + middle} {row_y(row) + middle}"
  expect chart_of(sampler).contains("translate({center}) rotate({angle})\" fill=\"{fill}\"")
}

test "the twist is shown for each row" {
  for (row, twist) in [(1, 1), (2, 2), (3, 3), (4, 2)] {
    expect chart_of(sampler).contains(label(twist_x, row_y(row), "{twist}").text())
  }
}

expect twist_color(0, 8) == "hsl(208,80%,100%)"
expect twist_color(8, 8) == "hsl(28,80%,62%)"
expect twist_color(-4, 8) == "hsl(208,80%,81%)"

test "a yarn's name can't add markup" {
  expect chart_of(sampler).contains("&lt;script&gt; &amp; co")
}

test "yarns that look alike can be told apart in the threading" {
  picture = chart_of("""
    color i ivory
    color w white
    A i
    B w
    C i
    D i
    threading S
    motif
    i
    """)

  expect picture.count(">i</text>") == 3 and picture.count(">w</text>") == 1
}

// Luminance and contrast are as WCAG defines them.
fn luminance(color: Color) -> F64 {
  channels = [color.red(), color.green(), color.blue()]
  light = channels.map(channel => colors.srgb_to_linear(F64(channel) / 255.0))
  0.2126 * light[0] + 0.7152 * light[1] + 0.0722 * light[2]
}

test "a symbol stands out on a yarn of any color" (red: u8, green: u8, blue: u8) {
  color = colors.rgb(red, green, blue)
  expect threaded_hole(0, 0, 'a', color).text().contains("fill=\"{ink_on(color)}\">a</text>")
  contrast = (luminance(color) + 0.05) / (luminance(ink_on(color)) + 0.05)
  expect contrast >= 3.0 or contrast <= 1.0 / 3.0
}

fn room_in_key(name: Str) -> Int {
  picture = chart_of(one_card.replace("a red", "a red {name}"))
  room_for(picture, tag_of(picture, "a  {name}"))
}

test "a long name isn't cut off in the key" {
  name =
    "Linen 16/2, half bleached, the big cone from the guild's spring sale, color no. 0000, lot 4471"

  // That's how wide Chromium draws this line, in Liberation Sans.
  expect room_in_key(name) >= 493
}

// Some of the widest characters, and their widths in the key's type.
table WideLetter | text: Str | pixels: Int {
  latin          | "W"       | 12
  chinese        | "織"      | 12
  emoji          | "🧶"      | 15
}

test "the key has room for a name of any length" (letter: WideLetter, extra: u8) {
  length = 1 + Int(extra)
  expect room_in_key(letter.text.repeat(length)) >= letter.pixels * (length + 1)
}

test "a title keeps its blanks, and can't add markup" {
  expect chart_of(one_card, "<b>  &amp; </text>")
    .contains(` xml:space="preserve">&lt;b&gt;  &amp;amp; &lt;/text&gt;</text>`)
}

test "a character that SVG can't hold doesn't spoil the chart" {
  expect chart_of(one_card, "a\u{fffe}\u{ffff}").contains(">a\u{fffd}\u{fffd}</text>")
}

test "the picture's name, which a browser can print on every page, is the band's title" {
  expect chart_of(one_card, "hearts").contains("<title>hearts</title>")
}

test "a card is numbered above its turns and its twist" {
  lines = chart_of(one_card).lines()
  cell_line = lines.first_where(line => line.starts_with("<rect x=")) else panic("there is no cell")
  above = lines.filter(line => {
    line.ends_with(">1</text>") and first_number(line, ` y="`) < first_number(cell_line, ` y="`)
  })

  expect above.map(line => first_number(line, ` x="`)) == [turn_x + middle, twist_x + middle]
}

// The widest characters of their kinds in Liberation Sans and DejaVu Sans, as Chromium measures
// them, in hundredths of the font's size. The last one takes no column in a terminal.
table WideInTitle | text: Str  | hundredths: Int {
  small           | "b"        | 64
  digit           | "0"        | 64
  small_m         | "m"        | 98
  small_w         | "w"        | 82
  ascii           | "@"        | 102
  latin           | "Ǆ"        | 143
  cyrillic        | "Щ"        | 110
  emoji           | "😴"       | 161
  symbol          | "‱"        | 174
  mark            | "\u{17b7}" | 147
}

test "a chart of one card has room for a title of any length" (letter: WideInTitle, extra: u16) {
  length = 1 + Int(extra)
  title = letter.text.repeat(length)
  picture = chart_of(one_card, title)
  tag = tag_of(picture, title)
  size = first_number(tag, `font-size="`)
  expect 100 * room_for(picture, tag) >= letter.hundredths * size * length
}
