// Writes a design out, so that it reads back the same.
part of designs

fn color_line(yarn: Yarn, dye: Dye) -> Text {
  "color {yarn} {dye.spelling}{if dye.name == dye.spelling { "" } else { " {dye.name}" }}"
}

// Lists the kept cards, with neighbors joined into ranges.
fn kept_words(is_kept: [Bool]) -> List<Text> {
  var words = List<Text>(), first = 1
  for run in is_kept.chunks_by(kept => kept) {
    last = first + run.size - 1
    if run[0] {
      words.push(if first == last { "{first}" } else { "{first}-{last}" })
    }

    first = last + 1
  }

  words
}

// Lays a design out as the examples are, so that each card's holes are above its S or Z.
pub fn write(design: Design) -> Text {
  var card_lines = List<Text>()
  for hole, name in hole_names {
    card_lines.push("{name}         {design.cards.map(card => "{card.holes[hole]}").join("")}")
  }

  card_lines.push("threading {design.cards.map(card => card.threading.letter).join("")}")
  if design.is_kept.has(true) {
    card_lines.push("keep {kept_words(design.is_kept).join(" ")}")
  }

  motif_lines = design.motif.map(line => line.map(cell => "{cell else '?'}").join(""))
  """
    title {design.title}

    {design.dyes.map((yarn, dye) => color_line(yarn, dye)).join("\n")}

    {card_lines.join("\n")}

    motif
    {motif_lines.join("\n")}

    """
}
