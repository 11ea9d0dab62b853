// Places a word on lines of 20 pixels, where words are 4 apart.
fn placed(pen_x: Size, widths: [Width]) -> List<(Int, Int)> {
  var spots = List<Spot>()
  place_word(Ruler { width: 20, gap: 1, space: 2 }, Spot { line: 0, x: pen_x }, widths, edit spots)
  spots.map(spot => (Int(spot.line), Int(spot.x)))
}

test "a word stays on the line if its last pixel does" {
  expect placed(7, [4, 4]) == [(0, 11), (0, 16)]
  expect placed(8, [4, 4]) == [(1, 0), (1, 5)]
}

test "a word that's exactly as wide as a line is whole" {
  expect placed(0, [9, 10]) == [(0, 0), (0, 10)]
  expect placed(1, [9, 10]) == [(1, 0), (1, 10)]
}

test "a word that's wider than a line is split, without an empty line before it" {
  expect placed(0, [10, 10, 9, 16]) == [(0, 0), (1, 0), (1, 11), (2, 0)]
  expect placed(1, [10, 10]) == [(1, 0), (2, 0)]
}
