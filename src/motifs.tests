import ./loom { FewYarns, wishes_of }
import ./samples { random_sample }

fn motif_of(lines: Str) -> Motif {
  lines.split(' ').map(line => wishes_of(line).map(wish => wish.yarn))
}

table mark_of(slant: Slant?) -> Str {
  some(:rising)  => "/"
  some(:falling) => "\\"
  none           => "-"
}

// Draws the wished slants, top line first.
fn slants(motif: Motif, repeats: Int = 1) -> Text {
  rows = motif.size * repeats
  columns = List.filled_by(motif[0].size, card => wishes_for(motif, card, rows))
  lines = List.filled_by(rows, row => columns.map(wishes => mark_of(wishes[row].slant)).join(""))
  lines.reversed().join(" ")
}

test "the bottom line is woven first, and the motif then starts over" {
  wishes = wishes_for(motif_of("ax ?x cx"), 0, 6)
  expect wishes.map(wish => wish.yarn) == wishes_of("c?ac?a").map(wish => wish.yarn)
}

test "plain areas and straight stripes ask for no slant" {
  expect slants(motif_of(each("aaa aaa aaa", "aba aba aba", "aaa bbb aaa"))) == "--- --- ---"
}

test "both sides of a diagonal edge lean along it" {
  expect slants(motif_of("aaab aabb abbb")) == "--// -//- //--"
  expect slants(motif_of("abbb aabb aaab")) == `\\-- -\\- --\\`
}

test "a thin diagonal line leans along itself" {
  // Each end is only in a square like a checkerboard's, which has no one direction.
  expect slants(motif_of("aab aba baa")) == "-/- /// -/-"
  expect slants(motif_of("abc bca cab")) == "/// /// ///"
}

test "a lone dot asks for no slant" { expect slants(motif_of("aaa aba aaa")) == "--- --- ---" }

test "a cell that may be any color makes no edge" {
  expect slants(motif_of("??b ?bb bbb")) == "--- --- ---"
}

test "outlines carry on from one repeat to the next" {
  expect slants(motif_of("aab abb")) == "-// //-"

  // Repeated, that edge is a zigzag, whose inner rows are pulled both ways.
  expect slants(motif_of("aab abb"), 2) == "-// --- --- //-"
}

test "a mirrored motif asks for mirrored slants" (
  first: [FewYarns?; 4],
  rest: List<[FewYarns?; 4]>,
) {
  motif = ([first] + rest).map(line => line.map(cell => cell.map(yarn => yarn.symbol)))
  mirrored = motif.map(line => line.reversed())
  for card in 0..4 {
    opposite = wishes_for(mirrored, 3 - card, motif.size)
    for row, wish in wishes_for(motif, card, motif.size) {
      expect (wish.slant == :rising) == (opposite[row].slant == :falling)
      expect (wish.slant == :falling) == (opposite[row].slant == :rising)
    }
  }
}

test "the wishes are those that are found by hand" (seed: u32) {
  sample = random_sample(seed)
  for card, wishes in sample.wishes() {
    expect wishes_for(sample.motif.reversed(), card, sample.rows()) == wishes
  }
}
