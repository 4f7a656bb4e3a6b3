// Words all that the command prints about a band.
import ./bands { Band }
import ./cards { Card }
import ./planner { Cost }

pub fn describe_cost(cost: Cost) -> Text {
  [
    cost.wrong_colors.with_noun("wrong color", "wrong colors"),
    cost.reversals.with_noun("reversal", "reversals"),
    cost.rough_slants.with_noun("rough slant", "rough slants"),
  ].join(", ")
}

// The line of totals. It's all that a plain run prints, and it heads compromises.txt too.
pub fn summary(band: Band) -> Text {
  size = "{band.cords.size.with_noun("card", "cards")}, {band.rows.with_noun("row", "rows")}"
  "{size}: {describe_cost(band.cost())}."
}

// What a run with --arrange prints.
pub fn summary_with_changes(written: Band, arranged: Band) -> Text {
  var changes = ""
  for at, cord in arranged.cords {
    before = written.cords[at].card
    if cord.card == before { continue }
    changes.add("\nCard {at + 1}: {describe_card(before)} becomes {describe_card(cord.card)}")
  }

  if changes.is_empty() { return "{summary(arranged)}\nNo card was rearranged." }
  "{summary(arranged)}\nAs written: {describe_cost(written.cost())}.{changes}"
}

fn describe_card(card: Card) -> Text {
  [a, b, c, d] = card.holes
  "{a}{b}{c}{d} {card.threading.letter}"
}
