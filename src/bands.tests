const stripes = """
  color a red
  color b green
  color c blue
  color d black
  A aa
  B bb
  C cc
  D dd
  threading SZ
  motif
  da
  cb
  bc
  ad
  """

fn letters(cord: Cord) -> Text { cord.stitches.map(stitch => stitch.turn.letter).join("") }

test "each card is planned for its own column" {
  band = plan(designs.parsed(stripes), 8, 8)
  expect band.cords.map(letters) == ["FFFFFFFF", "BBBBBBBB"]
  expect band.cords.map(cord => cord.peak_twist()) == [8, 8]
}

test "twist carries over from one repeat to the next" {
  band = plan(designs.parsed(stripes), 40, 4)
  expect band.cords.map(cord => cord.peak_twist()) == [4, 4]
  expect band.cords.all(cord => letters(cord).contains("FB") or letters(cord).contains("BF"))
}
