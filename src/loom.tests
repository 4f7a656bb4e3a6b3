// A slow model of a real card for the tests to compare with. It moves threads from corner to
// corner, and calls none of the program's functions.
import ./cards { Card, Turn, Yarn }

pub data Woven { yarn: Yarn, is_rising: Bool, twist: Int }

pub fn weave_by_hand(card: Card, turns: [Turn]) -> List<Woven> {
  var near_top = 0, near_bottom = 1, far_bottom = 2, far_top = 3
  var woven = List<Woven>()
  for row, turn in turns {
    were_on_top = [near_top, far_top]
    corners = if turn == :forward {
      (near_bottom, far_bottom, far_top, near_top)
    } else {
      (far_top, near_top, near_bottom, far_bottom)
    }

    near_top = corners.0
    near_bottom = corners.1
    far_bottom = corners.2
    far_top = corners.3
    visible = if were_on_top.has(near_top) { near_top } else { far_top }
    forward_turns = turns[..row + 1].count(made => made == :forward)
    woven.push(Woven {
      yarn: card.holes[visible],
      is_rising: (card.threading == :s) == (turn == :forward),
      twist: forward_turns - (row + 1 - forward_turns),
    })
  }

  woven
}

pub fn turns_of(letters: Str) -> List<Turn> {
  letters.bytes.map(letter => if letter == 'F' { Turn.forward } else { Turn.backward })
}

// Makes a card from its threading and its holes, as in "Sabcd".
pub fn card_of(text: Str) -> Card {
  [threading, a, b, c, d] = text.char_list() else panic("a card has five characters")
  Card { threading: if threading == 'S' { :s } else { :z }, holes: [a, b, c, d] }
}
