// Lists where a band falls short of its motif, and what the twist limit has cost.
import ./bands { Band, Cord }
import ./cards { Yarn }
import ./planner { Cost, scored }
import ./reports { describe_cost, summary }
import ./rules { is_best_without_limit, score_of }

// Rows count from 0 here, and from 1 in what's written.
data CardCompromises {
  wrong_rows: List<Int>,
  rough_rows: List<Int>,
  cost: Cost,
  without_limit: Cost,
}

fn find_in(cord: Cord) -> CardCompromises {
  claim every row in 0..cord.stitches.size {
    result.wrong_rows.has(row)
      == (cord.wishes[row].yarn is some(yarn) and yarn != cord.stitches[row].yarn)
  }

  claim every row in 0..cord.stitches.size {
    result.rough_rows.has(row)
      == (cord.wishes[row].slant is some(slant) and slant != cord.stitches[row].slant)
  }

  // The figures that are reported are the ones that the plan was ranked by.
  claim scored(result.cost) == cord.score()
  claim is_best_without_limit(scored(result.without_limit), cord.card, cord.wishes)

  // Just as many rows are listed as those figures say.
  claim result.wrong_rows.size == result.cost.wrong_colors
  claim result.rough_rows.size == result.cost.rough_slants

  var wrong_rows = List<Int>(), rough_rows = List<Int>()
  for row in 0..cord.stitches.size {
    // What's been listed so far agrees with the score of the rows so far.
    invariant wrong_rows.size == score_of(cord.card, cord.wishes, cord.turns, row).wrong_colors
    invariant rough_rows.size == score_of(cord.card, cord.wishes, cord.turns, row).rough_slants

    // The prover can do without this, but only by a long search.
    invariant every at in 0..cord.stitches.size {
      wrong_rows.has(at) == (at < row and cord.has_wrong_color(at))
    }

    // The same goes for the slants.
    invariant every at in 0..cord.stitches.size {
      rough_rows.has(at) == (at < row and cord.has_rough_slant(at))
    }

    if cord.has_wrong_color(row) { wrong_rows.push(row) }
    if cord.has_rough_slant(row) { rough_rows.push(row) }
  }

  without_limit = planner.cost_without_limit(cord.card, cord.wishes)
  CardCompromises { wrong_rows, rough_rows, cost: cord.cost(), without_limit }
}

fn describe_yarn(band: Band, yarn: Yarn) -> Text { "{yarn} ({band.dye(yarn).name})" }

fn describe_wrong_color(band: Band, cord: Cord, row: Int) -> Text {
  wanted = cord.wishes[row].yarn else panic("a stitch is only wrong if a yarn was wished for")
  shown = cord.stitches[row].yarn
  cause = if cord.card.holes.has(wanted) { "" } else { ", which isn't on this card" }
  "Row {row + 1}: {describe_yarn(band, shown)} in place of {describe_yarn(band, wanted)}{cause}."
}

// Returns no lines for a card that gave nothing up. A reversal that the motif needs doesn't count.
fn CardCompromises.lines(self, band: Band, cord: Cord) -> List<Text> {
  var lines = @wrong_rows.map(row => describe_wrong_color(band, cord, row))
  if not @rough_rows.is_empty() {
    noun = if @rough_rows.size == 1 { "row" } else { "rows" }
    lines.push(
      "Leans against the outline in {noun} {@rough_rows.map(row => "{row + 1}").join(", ")}."
    )
  }

  if @cost != @without_limit {
    lines.push("With no twist limit: {describe_cost(@without_limit)}.")
  }

  lines
}

pub fn write(band: Band, title: Str) -> Text {
  claim result.starts_with("{title}\n\n")

  var sections = ""
  for at, cord in band.cords {
    found = find_in(cord)
    lines = found.lines(band, cord)
    if lines.is_empty() { continue }
    sections.add("\nCard {at + 1}: {describe_cost(found.cost)}.\n")
    for line in lines { sections.add("  {line}\n") }
  }

  if sections.is_empty() { sections = "\nThere are no compromises.\n" }
  "{title}\n\n{summary(band)}\n{sections}"
}
