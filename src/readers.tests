// Reads the saved files as a weaver would, by their labels and by what lines up with what. This
// calls none of the program's functions, and knows nothing of the design.
import ./cards { Card, Threading, Turn, Yarn }

fn threading_of(letter: Str) -> Threading {
  match letter {
    "S" => :s
    "Z" => :z
    else => panic("a card is neither S nor Z")
  }
}

fn yarn_of(text: Str) -> Yarn {
  [symbol] = text.char_list() else panic("a yarn's symbol isn't one character")
  symbol
}

fn number_of(text: Str) -> Int { text.to_int() else panic("expected a number") }

// Reads a line of a chart's key, such as "a  madder".
fn key_entry(line: Str) -> (Yarn, Text) {
  (symbol, some(name)) = line.cut(' ') else panic("a color has no name")
  (yarn_of(symbol), copy name.trim())
}

// A table of chart.txt. Its first line has the cards' numbers.
data Table { lines: List<Text> }

// A cell ends where its card's number does, but for a star.
fn Table.cell(self, label: Str, card: Int) -> Text {
  number_at = "{@lines[0]} ".find_bytes(" {card} ") else panic("a card has no column")
  end = number_at + " {card}".size
  line = @lines.first_where(text => text.starts_with("{label}  ")) else panic("a line is missing")
  word = line[..end].cut_last(' ').1 else panic("a cell runs into its label")
  "{word}{line[end..].cut(' ').0}"
}

pub data TextColumn { card: Card, turns: List<Turn>, stars: List<Bool>, most: Int, at_end: Int }
pub data TextChart { key: List<(Yarn, Text)>, columns: List<TextColumn> }

pub fn read_text_chart(text: Str) -> TextChart {
  paragraphs = text.split_text("\n\n").map(part => part.lines().map(line => copy line))
  tables = paragraphs.filter(lines => lines[0].starts_with("Card  ")).map(lines => Table { lines })
  [threading, turns, twists] = tables else panic("expected three tables")
  columns = List.filled_by(threading.lines[0].words().count() - 1, at => {
    number = at + 1
    holes = ["A", "B", "C", "D"].map(hole => yarn_of(threading.cell(hole, number)))
    cells = List.filled_by(turns.lines.size - 1, row => turns.cell("Row {row + 1}", number))
    TextColumn {
      card: Card {
        threading: threading_of(threading.cell("S or Z", number)),
        holes: [holes[0], holes[1], holes[2], holes[3]],
      },
      turns: cells.map(cell => match cell.trim_suffix("*") {
        "F" => Turn.forward
        "B" => Turn.backward
        else => panic("a turn is neither F nor B")
      }),
      stars: cells.map(cell => cell.ends_with("*")),
      most: number_of(twists.cell("Most", number)),
      at_end: number_of(twists.cell("At end", number)),
    }
  })

  TextChart { key: paragraphs[0][1..].map(line => key_entry(line)), columns }
}

// An SVG tag, and the text that follows it.
data Element { name: Str, attributes: Str, text: Str }

fn elements_of(svg: Str) -> List<Element> {
  svg.split('<').filter_map(part => {
    (tag, text) = part.cut('>')
    name = tag.cut(' ').0
    Element { name, attributes: tag[name.size..], text: try text }
  })
}

fn Element.get(self, name: Str) -> Str {
  rest = @attributes.cut_text(" {name}=\"").1 else panic("an attribute is missing")
  rest.cut('"').0
}

fn Element.number(self, name: Str) -> Int { number_of(@get(name)) }

pub data PicturedStitch { fill: Text, is_rising: Bool }

// Returns band.svg's stitches for each card from the left, and for each row from the bottom.
pub fn read_band_picture(svg: Str) -> List<List<PicturedStitch>> {
  elements = elements_of(svg)

  // A shape leans as its fibers do. In SVG, y grows downward.
  var rises = Map<Text, Bool>()
  for at, element in elements {
    if element.name != "g" or not element.attributes.contains(" id=") { continue }
    fibers = elements[at..].first_where(next => next.name == "path") else panic("a shape is bare")
    rises["#{element.get("id")}"] = fibers.get("d").cut_last(',').1?.starts_with("-") == true
  }

  var placed = elements.filter(element => element.name == "use").map(use => {
    is_rising = rises.get(use.get("href")) else panic("a shape is missing")
    (use.number("x"), use.number("y"), PicturedStitch { fill: use.get("fill"), is_rising })
  })

  placed.sort_by(((x, y, _)) => (x, -y))
  columns = placed.chunks_by(stitch => stitch.0).map(column => copy column)

  // Every card's stitches are in the same rows, and none hides another or is off the page.
  heights = columns[0].map(stitch => stitch.1)
  expect columns.all(column => column.map(stitch => stitch.1) == heights)
  expect Set.of(heights).size == heights.size
  width = elements[0].number("width")
  height = elements[0].number("height")
  expect placed.all(((x, y, _)) => 0 <= x < width and 0 <= y < height)
  columns.map(column => column.map(stitch => stitch.2))
}
