// The turning chart as plain text, in the order that it's needed at the loom.
import ./bands { Band, Cord }
import ./cards { hole_names }
import ./rules { reverses }

// A label, and a cell for each card.
data TableLine { label: Text, cells: List<Text> }

fn table_line(label: Str, band: Band, cell: fn(Cord) -> Text) -> TableLine {
  TableLine { label, cells: band.cords.map(cell) }
}

// Every cell but a reversal ends with a space, so that the star hangs outside its column.
fn turn_cell(cord: Cord, row: Int) -> Text {
  claim result == match (cord.turns[row], reverses(cord.turns, row)) {
    (:forward, false) => "F "
    (:forward, true) => "F*"
    (:backward, false) => "B "
    (:backward, true) => "B*"
  }

  "{cord.stitches[row].turn.letter}{if cord.is_reversal(row) { "*" } else { " " }}"
}

// All of the chart's tables share their columns.
data Columns { label_width: Int, cell_width: Int }

fn Columns.fitting(lines: [TableLine]) -> Columns {
  var label_width = 0, cell_width = 0
  for line in lines {
    label_width = max(label_width, line.label.size)
    for cell in line.cells { cell_width = max(cell_width, cell.size) }
  }

  Columns { label_width, cell_width }
}

fn Columns.format(self, lines: [TableLine]) -> Text {
  lines
    .map(line => {
      cells = line.cells.map(cell => cell.pad_start(@cell_width)).join(" ")
      copy "{line.label.pad_end(@label_width)}  {cells}".trim_end()
    })
    .join("\n")
}

pub fn write(band: Band, title: Str) -> Text {
  claim result.starts_with("{title}\n\n")

  numbers = TableLine { label: "Card", cells: List.filled_by(band.cords.size, at => "{at + 1} ") }
  var threading: List<TableLine> = [numbers]
  for hole, name in hole_names {
    threading.push(table_line(name, band, cord => "{cord.card.holes[hole]} "))
  }

  threading.push(table_line("S or Z", band, cord => "{cord.card.threading.letter} "))
  var turns: List<TableLine> = [numbers]
  for row in 0..band.rows {
    turns.push(table_line("Row {row + 1}", band, cord => turn_cell(cord, row)))
  }

  twists: List<TableLine> = [
    numbers,
    table_line("Most", band, cord => "{cord.peak_twist()} "),
    table_line("At end", band, cord => "{cord.final_twist()} "),
  ]

  columns = Columns.fitting(threading + turns + twists)
  """
    {title}

    COLORS
    {band.dyes.map((yarn, dye) => "{yarn}  {dye.name}").join("\n")}

    THREADING
    Card 1 is on your left. Start with A at the top nearest you, B below it, and D at the top
    farthest from you. An S card turned forward makes a stitch that leans like /.

    {columns.format(threading)}

    TURNS
    F is a quarter turn forward, with the top edge moving away from you, and B is one backward.
    A star marks a card that changes direction.

    {columns.format(turns)}

    TWIST
    In quarter turns, with a limit of {band.limit} either way. Backward twist is negative at the end.

    {columns.format(twists)}

    """
}
