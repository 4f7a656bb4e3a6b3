import ./loom { Woven, card_of, turns_of, weave_by_hand }

fn yarns(card: Str, turns: Str) -> Text {
  card_of(card).weave(turns_of(turns)).map(stitch => "{stitch.yarn}").join("")
}

expect yarns("Sabcd", "FFFFF") == "abcda"
expect yarns("Sabcd", "BBBBB") == "dcbad"

test "a reversal shows the same thread again" { expect yarns("Zabcd", "FFFFBBBB") == "abcddcba" }

test "two forward and two back keeps one color on top, as in double-faced weaving" {
  expect yarns("Sxxoo", "FFBBFFBB") == "xxxxxxxx"
}

test "a card weaves what a real one would" (card: Card, turns: List<Turn>) {
  woven = card.weave(turns).map(stitch => {
    Woven { yarn: stitch.yarn, is_rising: stitch.slant == :rising, twist: stitch.twist }
  })

  expect woven == weave_by_hand(card, turns)
}
