// Checks the files in out/ as a weaver would, by turning the model's cards as the charts say.
import server/scenarios { CommandResult }
import ../cards { Card, Turn, Wish }
import ../loom { score_by_hand, weave_by_hand }
import ../main { saved }
import ../planner
import ../readers {
  KeyEntry, PicturedStitch, read_band_picture, read_chart_picture, read_text_chart,
}
import ../samples { Sample, SampleDye, dye_of }

fn stitches_by_hand(card: Card, turns: [Turn]) -> List<PicturedStitch> {
  weave_by_hand(card, turns).map(woven => {
    PicturedStitch { fill: dye_of(woven.yarn).hex, is_rising: woven.is_rising }
  })
}

// Threads the cards and turns them by chart.txt alone.
pub fn check_text_chart(sample: Sample) {
  chart = read_text_chart(saved("chart.txt"))
  expect chart.title == "design"
  expect chart.key == SampleDye.all.map(dye => (dye.symbol, copy dye.name))
  expect chart.columns.map(column => column.card) == sample.cards
  expect chart.columns.map(column => stitches_by_hand(column.card, column.turns))
    == read_band_picture(saved("band.svg"))

  for column in chart.columns {
    turns = column.turns
    expect turns.size == sample.rows()
    expect column.stars
      == List.filled_by(turns.size, row => row > 0 and turns[row] != turns[row - 1])
    twists = weave_by_hand(column.card, turns).map(woven => woven.twist)
    expect column.most == twists.map(twist => twist.abs()).max() and column.most <= sample.limit
    expect column.at_end == twists.last()
  }
}

// Threads the cards and turns them by chart.svg alone.
pub fn check_chart_picture(sample: Sample) {
  chart = read_chart_picture(saved("chart.svg"))
  expect chart.title == "design"
  expect chart.notes == [
    "Weave from the bottom up. Turn white cells forward and gray ones backward.",
    "A pink frame marks a wrong color.",
    "Twist is in quarter turns, with a limit of {sample.limit} either way.",
    "Card 1 is on your left. Start with A at the top nearest you, B below it,",
    "and D at the top farthest from you.",
    "In a forward turn, the top edge moves away from you.",
    "An S card turned forward makes a stitch that leans like /.",
  ]

  expect chart.key
    == SampleDye.all.map(dye => KeyEntry { yarn: dye.symbol, name: dye.name, fill: dye.hex })
  expect chart.columns.map(column => column.card) == sample.cards
  pictured = read_band_picture(saved("band.svg"))
  text_chart = read_text_chart(saved("chart.txt"))
  wishes = sample.wishes()
  for at, column in chart.columns {
    turns = column.cells.map(cell => cell.turn)
    expect stitches_by_hand(column.card, turns) == pictured[at]
    expect column.cells.map(cell => cell.stitch) == pictured[at]
    expect turns == text_chart.columns[at].turns
    for row, woven in weave_by_hand(column.card, turns) {
      cell = column.cells[row]
      expect cell.twist == woven.twist and cell.twist.abs() <= sample.limit
      expect cell.is_framed == (wishes[at][row].yarn is some(wanted) and wanted != woven.yarn)
    }
  }
}

fn counted(number: Int, noun: Str) -> Text {
  "{number.with_commas()} {noun}{if number == 1 { "" } else { "s" }}"
}

fn figures(score: (Int, Int, Int)) -> Text {
  (wrong, reversals, rough) = score
  [
    counted(wrong, "wrong color"),
    counted(reversals, "reversal"),
    counted(rough, "rough slant"),
  ].join(", ")
}

fn faults_by_hand(card: Card, wishes: [Wish], turns: [Turn]) -> Text {
  var lines = "", rough_rows = List<Text>()
  for row, woven in weave_by_hand(card, turns) {
    if wishes[row].yarn is some(wanted) and wanted != woven.yarn {
      shown = "{woven.yarn} ({dye_of(woven.yarn).name})"
      cause = if card.holes.has(wanted) { "" } else { ", which isn't on this card" }
      lines.add("  Row {row + 1}: {shown} in place of {wanted} ({dye_of(wanted).name}){cause}.\n")
    }

    if wishes[row].slant is some(slant) and (slant == :rising) != woven.is_rising {
      rough_rows.push("{row + 1}")
    }
  }

  if rough_rows.is_empty() { return lines }
  noun = if rough_rows.size == 1 { "row" } else { "rows" }
  "{lines}  Leans against the outline in {noun} {rough_rows.join(", ")}.\n"
}

// Weaves by chart.txt, and expects all that's printed and all of compromises.txt to describe that.
pub fn check_compromises(sample: Sample, ran: CommandResult) {
  wishes = sample.wishes()
  var total = (0, 0, 0), sections = ""
  for at, column in read_text_chart(saved("chart.txt")).columns {
    score = score_by_hand(column.card, wishes[at], column.turns, sample.limit)
      else panic("a card passes the limit")
    total = (total.0 + score.0, total.1 + score.1, total.2 + score.2)
    var lines = faults_by_hand(column.card, wishes[at], column.turns)

    // These bands are too long to try every plan for. planner.tests does that for this function.
    cost = planner.cost_without_limit(column.card, wishes[at])
    unlimited = (cost.wrong_colors, cost.reversals, cost.rough_slants)
    expect unlimited <= score
    if unlimited != score { lines.add("  With no twist limit: {figures(unlimited)}.\n") }
    if lines != "" { sections.add("\nCard {at + 1}: {figures(score)}.\n{lines}") }
  }

  size = "{counted(sample.cards.size, "card")}, {counted(sample.rows(), "row")}"
  expect ran == CommandResult { stdout: "{size}: {figures(total)}.\n" }
  if sections == "" { sections = "\nThere are no compromises.\n" }
  expect saved("compromises.txt") == "design\n\n{ran.stdout}{sections}"
}
