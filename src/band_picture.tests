import ./designs

fn picture_of(threading: Str, motif: Str) -> Text {
  design = designs.parsed("""
    color r red
    color k black
    A r
    B k
    C k
    D k
    threading {threading}
    motif
    {motif}
    """)

  draw(bands.plan(design, design.motif.size, 4))
}

// In SVG, y grows downward.
test "a forward turn rises to the right on an S card, and falls on a Z card" {
  expect picture_of("S", "r").contains(`points="0,9 14,-9 14,9 0,27"`)
  expect picture_of("Z", "r").contains(`points="0,-9 14,9 14,27 0,9"`)
}

test "the two stitches of a reversal join into one float" {
  picture = picture_of("S", "r\nr")
  expect picture.contains(`points="0,0 14,0 14,9 0,27"`)
  expect picture.contains(`points="0,-9 14,9 14,18 0,18"`)
  expect picture.count(`<path d=""`) == 1
}

test "the motif's top line is at the top" {
  picture = picture_of("S", "k\nr")
  expect picture.contains(`x="42" y="93" fill="#000000"`)
  expect picture.contains(`x="42" y="111" fill="#ff0000"`)
}
