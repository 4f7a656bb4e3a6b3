import ./designs

// Plans one card, whose holes and motif are given from first to last.
fn listed(holes: Str, motif: Str, limit: Int) -> Text {
  design = designs.parsed("""
    color r red
    color g green
    color b blue
    color k black
    A {holes[0..1]}
    B {holes[1..2]}
    C {holes[2..3]}
    D {holes[3..4]}
    threading S
    motif
    {motif.char_list().reversed().map(symbol => "{symbol}").join("\n")}
    """)

  write(bands.plan(design, motif.size, limit), "Sampler")
}

test "a reversal that the motif needs is no compromise" {
  expect listed("rgbk", "rg?kkbgr", 4) == """
    Sampler

    1 card, 8 rows: 0 wrong colors, 1 reversal, 0 rough slants.

    There are no compromises.

    """
}

test "a color that the card lacks is told apart from one that's out of reach" {
  expect listed("rgbg", "rbbgrk", 8) == """
    Sampler

    1 card, 6 rows: 2 wrong colors, 0 reversals, 0 rough slants.

    Card 1: 2 wrong colors, 0 reversals, 0 rough slants.
      Row 2: g (green) in place of b (blue).
      Row 6: g (green) in place of k (black), which isn't on this card.

    """
}

test "a color that's lost to the twist limit" {
  expect listed("rgbk", "rgbk", 3) == """
    Sampler

    1 card, 4 rows: 1 wrong color, 1 reversal, 0 rough slants.

    Card 1: 1 wrong color, 1 reversal, 0 rough slants.
      Row 4: b (blue) in place of k (black).
      With no twist limit: 0 wrong colors, 0 reversals, 0 rough slants.

    """
}

test "a reversal that's only made to unwind" {
  expect listed("kkkk", "kkkk", 2) == """
    Sampler

    1 card, 4 rows: 0 wrong colors, 1 reversal, 0 rough slants.

    Card 1: 0 wrong colors, 1 reversal, 0 rough slants.
      With no twist limit: 0 wrong colors, 0 reversals, 0 rough slants.

    """
}

test "a card that's threaded against the outline" {
  design = designs.parsed("""
    color r red
    color k black
    A rk
    B rr
    C kk
    D kr
    threading ZS
    motif
    rr
    rk
    """)

  expect write(bands.plan(design, 2, 4), "Sampler") == """
    Sampler

    2 cards, 2 rows: 0 wrong colors, 0 reversals, 1 rough slant.

    Card 1: 0 wrong colors, 0 reversals, 1 rough slant.
      Leans against the outline in row 1.

    """
}
