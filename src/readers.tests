// Reads the saved files as a weaver would, by their labels and by what lines up with what. This
// calls none of the program's functions, and knows nothing of the design.
import ./cards { Card, Threading, Turn, Yarn }

fn threading_of(letter: Str) -> Threading {
  match letter {
    "S" => :s
    "Z" => :z
    else => panic("a card is neither S nor Z")
  }
}

fn yarn_of(text: Str) -> Yarn {
  [symbol] = text.char_list() else panic("a yarn's symbol isn't one character")
  symbol
}

fn number_of(text: Str) -> Int { text.to_int() else panic("expected a number") }

// Reads a line of a chart's key, such as "a  madder".
fn key_entry(line: Str) -> (Yarn, Text) {
  (symbol, some(name)) = line.cut(' ') else panic("a color has no name")
  (yarn_of(symbol), copy name.trim())
}

// A table of chart.txt. Its first line has the cards' numbers.
data Table { lines: List<Text> }

// A cell ends where its card's number does, but for a star.
fn Table.cell(self, label: Str, card: Int) -> Text {
  number_at = "{@lines[0]} ".find_bytes(" {card} ") else panic("a card has no column")
  end = number_at + " {card}".size
  line = @lines.first_where(text => text.starts_with("{label}  ")) else panic("a line is missing")
  word = line[..end].cut_last(' ').1 else panic("a cell runs into its label")
  "{word}{line[end..].cut(' ').0}"
}

pub data TextColumn { card: Card, turns: List<Turn>, stars: List<Bool>, most: Int, at_end: Int }
pub data TextChart { title: Text, key: List<(Yarn, Text)>, columns: List<TextColumn> }

pub fn read_text_chart(text: Str) -> TextChart {
  (title, some(body)) = text.cut_text("\n\n") else panic("the chart has no title")
  paragraphs = body.split_text("\n\n").map(part => part.lines().map(line => copy line))
  tables = paragraphs.filter(lines => lines[0].starts_with("Card  ")).map(lines => Table { lines })
  [threading, turns, twists] = tables else panic("expected three tables")
  columns = List.filled_by(threading.lines[0].words().count() - 1, at => {
    number = at + 1
    holes = ["A", "B", "C", "D"].map(hole => yarn_of(threading.cell(hole, number)))
    cells = List.filled_by(turns.lines.size - 1, row => turns.cell("Row {row + 1}", number))
    TextColumn {
      card: Card {
        threading: threading_of(threading.cell("S or Z", number)),
        holes: [holes[0], holes[1], holes[2], holes[3]],
      },
      turns: cells.map(cell => match cell.trim_suffix("*") {
        "F" => Turn.forward
        "B" => Turn.backward
        else => panic("a turn is neither F nor B")
      }),
      stars: cells.map(cell => cell.ends_with("*")),
      most: number_of(twists.cell("Most", number)),
      at_end: number_of(twists.cell("At end", number)),
    }
  })

  TextChart { title, key: paragraphs[0][1..].map(line => key_entry(line)), columns }
}

// An SVG tag, and the text that follows it.
data Element { name: Str, attributes: Str, text: Str }

fn elements_of(svg: Str) -> List<Element> {
  svg.split('<').filter_map(part => {
    (tag, text) = part.cut('>')
    name = tag.cut(' ').0
    Element { name, attributes: tag[name.size..], text: try text }
  })
}

fn Element.get(self, name: Str) -> Str {
  rest = @attributes.cut_text(" {name}=\"").1 else panic("an attribute is missing")
  rest.cut('"').0
}

fn Element.number(self, name: Str) -> Int { number_of(@get(name)) }

fn Element.shown_text(self) -> Text {
  @text
    .replace("&lt;", "<")
    .replace("&gt;", ">")
    .replace("&quot;", "\"")
    .replace("&#39;", "'")
    .replace("&amp;", "&")
}

pub data PicturedStitch { fill: Text, is_rising: Bool }

// Returns band.svg's stitches for each card from the left, and for each row from the bottom.
pub fn read_band_picture(svg: Str) -> List<List<PicturedStitch>> {
  elements = elements_of(svg)

  // A shape leans as its fibers do. In SVG, y grows downward.
  var rises = Map<Text, Bool>()
  for at, element in elements {
    if element.name != "g" or not element.attributes.contains(" id=") { continue }
    fibers = elements[at..].first_where(next => next.name == "path") else panic("a shape is bare")
    rises["#{element.get("id")}"] = fibers.get("d").cut_last(',').1?.starts_with("-") == true
  }

  var placed = elements.filter(element => element.name == "use").map(use => {
    is_rising = rises.get(use.get("href")) else panic("a shape is missing")
    (use.number("x"), use.number("y"), PicturedStitch { fill: use.get("fill"), is_rising })
  })

  placed.sort_by(((x, y, _)) => (x, -y))
  columns = placed.chunks_by(stitch => stitch.0).map(column => copy column)

  // Every card's stitches are in the same rows, and none hides another or is off the page.
  heights = columns[0].map(stitch => stitch.1)
  expect columns.all(column => column.map(stitch => stitch.1) == heights)
  expect Set.of(heights).size == heights.size
  width = elements[0].number("width")
  height = elements[0].number("height")
  expect placed.all(((x, y, _)) => 0 <= x < width and 0 <= y < height)
  columns.map(column => column.map(stitch => stitch.2))
}

data Words { x: Int, y: Int, size: Int, text: Text }
data Square { x: Int, y: Int, size: Int, fill: Text }
data Oval { x: Int, y: Int, stitch: PicturedStitch }

fn Square.covers(self, x: Int, y: Int) -> Bool { @x <= x < @x + @size and @y <= y < @y + @size }

// What's drawn in chart.svg. A label is centered in its cell, and a caption isn't.
data Drawing {
  labels: List<Words> = [],
  captions: List<Words> = [],
  squares: List<Square> = [],
  frames: List<Square> = [],
  ovals: List<Oval> = [],
}

fn drawing_of(svg: Str) -> Drawing {
  elements = elements_of(svg)
  page = (elements[0].number("width"), elements[0].number("height"))
  expect elements[0].get("viewBox") == "0 0 {page.0} {page.1}"
  var drawing = Drawing {}
  for element in elements {
    if element.name == "text" {
      has_size = element.attributes.contains(" font-size=")
      words = Words {
        x: element.number("x"),
        y: element.number("y"),
        size: if has_size { element.number("font-size") } else { elements[0].number("font-size") },
        text: element.shown_text(),
      }

      expect 0 < words.x < page.0 and 0 < words.y < page.1
      is_label = element.attributes.contains(`text-anchor="middle"`)
      if is_label { drawing.labels.push(words) } else { drawing.captions.push(words) }
    } else if element.name == "rect" and element.attributes.contains(" x=") {
      square = Square {
        x: element.number("x"),
        y: element.number("y"),
        size: element.number("width"),
        fill: element.get("fill"),
      }

      expect square.x + square.size <= page.0 and square.y + square.size <= page.1
      if square.fill == "none" {
        expect element.get("stroke") == "#e0007a"
        drawing.frames.push(square)
      } else {
        drawing.squares.push(square)
      }
    } else if element.name == "ellipse" {
      // The transform is "translate(X Y) rotate(ANGLE)", and a positive angle is clockwise.
      parts = element.get("transform").split_in(transform_marks).list()
      angle = number_of(parts[5])
      expect 0 < angle.abs() < 90
      stitch = PicturedStitch { fill: element.get("fill"), is_rising: angle < 0 }
      drawing.ovals.push(Oval { x: number_of(parts[1]), y: number_of(parts[2]), stitch })
    }
  }

  drawing
}

const transform_marks = ascii_set("() ")

fn the_only<T: Copy>(found: [T]) -> T {
  [item] = found else panic("expected exactly one thing in this place")
  item
}

fn Drawing.label(self, text: Str) -> Words { the_only(@labels.filter(label => label.text == text)) }

fn Drawing.square_at(self, x: Int, y: Int) -> Square {
  the_only(@squares.filter(square => square.covers(x, y)))
}

// The title is the largest text. It's on the page, and well above all else that's drawn.
fn Drawing.take_title(edit self) -> Text {
  at = @captions.find_max_by(caption => caption.size) else panic("the chart has no text")
  title = @captions.remove(at)
  foot = title.y + title.size / 2
  expect title.y >= title.size
  expect (@captions + @labels).all(words => words.size < title.size and words.y - words.size > foot)
  expect (@squares + @frames).all(square => square.y > foot)
  title.text
}

// Returns labels that were found in order, once they're seen to count up from 1.
fn numbered(take labels: List<Words>) -> List<Words> {
  expect labels.map(label => label.text) == List.filled_by(labels.size, at => "{at + 1}")
  labels
}

pub data PictureCell { turn: Turn, stitch: PicturedStitch, is_framed: Bool, twist: Int }
pub data PictureColumn { card: Card, cells: List<PictureCell> }
pub data KeyEntry { yarn: Yarn, name: Text, fill: Text }

// The notes are the lines of prose, from the top down.
pub data ChartPicture {
  title: Text,
  key: List<KeyEntry>,
  columns: List<PictureColumn>,
  notes: List<Text>,
}

fn Drawing.cell(self, turn_x: Int, twist_x: Int, y: Int) -> PictureCell {
  square = @square_at(turn_x, y)
  PictureCell {
    turn: match square.fill {
      "#fff" => :forward
      "#bbb" => :backward
      else => panic("a turn is neither white nor gray")
    },
    stitch: the_only(@ovals.filter(oval => square.covers(oval.x, oval.y))).stitch,
    is_framed: @frames.any(frame => frame.covers(turn_x, y)),
    twist: number_of(the_only(@labels.filter(label => label.x == twist_x and label.y == y)).text),
  }
}

// A weaver can't compare colors exactly, so a hole's yarn is read from its symbol.
fn Drawing.card(self, x: Int, key: [KeyEntry]) -> Card {
  holes = ["A", "B", "C", "D"].map(hole => {
    y = @label(hole).y
    yarn = yarn_of(the_only(@labels.filter(label => label.x == x and label.y == y)).text)
    expect @square_at(x, y).fill == the_only(key.filter(entry => entry.yarn == yarn)).fill
    yarn
  })

  foot = @label("D").y
  letter = the_only(@labels.filter(label => label.x == x and label.y > foot)).text
  Card { threading: threading_of(letter), holes: [holes[0], holes[1], holes[2], holes[3]] }
}

pub fn read_chart_picture(svg: Str) -> ChartPicture {
  var drawing = drawing_of(svg)
  title = drawing.take_title()

  // A later page has only the picture's name to say which band it's of.
  expect the_only(elements_of(svg).filter(element => element.name == "title")).shown_text() == title
  turns_x = the_only(drawing.captions.filter(caption => caption.text == "Turns")).x
  twist_x = the_only(drawing.captions.filter(caption => caption.text == "Twist")).x

  // A caption belongs to the key if there's a swatch on its left.
  var key = List<KeyEntry>(), notes = List<Text>()
  for caption in drawing.captions.sorted_by(caption => caption.y) {
    if drawing.squares.first_where(square => square.covers(turns_x, caption.y)) is some(swatch) {
      (yarn, name) = key_entry(caption.text)
      key.push(KeyEntry { yarn, name, fill: swatch.fill })
    } else if caption.text != "Turns" and caption.text != "Twist" {
      notes.push(caption.text)
    }
  }

  // Rows are numbered upward beside each panel, and cards from the left below it.
  hole_a = drawing.label("A")
  numbers =
    drawing.labels.filter(label => label.y < hole_a.y).sorted_by(label => (label.x, -label.y))
  rows = numbered(numbers.filter(label => label.x == hole_a.x))
  cards = numbered(numbers.filter(label => label.y > rows[0].y and label.x < twist_x))
  twist_cards = numbered(numbers.filter(label => label.y > rows[0].y and label.x > twist_x))
  twist_rows = numbered(numbers.filter(label => cards[cards.size - 1].x < label.x < twist_x))
  expect twist_rows.map(row => row.y) == rows.map(row => row.y) and twist_cards.size == cards.size

  // The first page has the same numbers above the top row, clear of the cells and the captions.
  heads = numbers.filter(label => label.y < rows[rows.size - 1].y)
  expect heads.map(head => (head.x, copy head.text))
    == (cards + twist_cards).map(foot => (foot.x, copy foot.text))
  for head in heads {
    expect drawing.squares.all(square => square.y > head.y)
    expect drawing.captions.all(caption => caption.y < head.y - head.size or caption.y > hole_a.y)
  }

  columns = List.filled_by(cards.size, at => PictureColumn {
    card: drawing.card(cards[at].x, key),
    cells: rows.map(row => drawing.cell(cards[at].x, twist_cards[at].x, row.y)),
  })

  ChartPicture { title, key, columns, notes }
}
