// Places a word on lines of 20 pixels, where words are 4 apart. It has a soft hyphen before each
// of the letters in `soft`.
fn spots_of(pen: Size, widths: [Width], soft: List<Int>, hyphen_width: Width? = 2) -> List<Spot> {
  var hyphens = SoftHyphens()
  for letter in soft {
    hyphens.grow_to(letter, none)
    hyphens.push(SoftHyphen { at: 0, width: hyphen_width })
  }

  ruler = Ruler { width: 20, gap: 1, space: 2 }
  var spots = List<Spot>()
  place_word(ruler, pen, widths, hyphens, edit spots)
  spots
}

// Each letter's line and left edge.
fn placed(pen: Size, widths: [Width], soft: List<Int> = []) -> List<(Int, Int)> {
  var places = List<(Int, Int)>(), line = 0
  for spot in spots_of(pen, widths, soft) {
    line += Int(spot.after is not none)
    places.push((line, Int(spot.x)))
  }

  places
}

test "a word stays on the line if its last pixel does" {
  expect placed(7, [4, 4]) == [(0, 11), (0, 16)]
  expect placed(8, [4, 4]) == [(1, 0), (1, 5)]
}

test "a word that's exactly as wide as a line is whole" {
  expect placed(0, [9, 10]) == [(0, 0), (0, 10)]
  expect placed(1, [9, 10]) == [(1, 0), (1, 10)]
}

test "a word that's wider than a line is split, without an empty line before it" {
  expect placed(0, [10, 10, 9, 16]) == [(0, 0), (1, 0), (1, 11), (2, 0)]
  expect placed(1, [10, 10]) == [(1, 0), (2, 0)]
}

test "a word that fits on a line isn't split at a soft hyphen" {
  expect placed(1, [9, 10], [1]) == [(1, 0), (1, 10)]
}

test "a word is split at the last soft hyphen whose last pixel is on the line" {
  expect placed(0, [8, 8, 8], [1, 2]) == [(0, 0), (0, 9), (1, 0)]
  expect placed(0, [8, 9, 8], [1, 2]) == [(0, 0), (1, 0), (1, 10)]
}

test "a word's first part stays on the pen's line if its hyphen does" {
  expect placed(3, [10, 10], [1]) == [(0, 7), (1, 0)]
  expect placed(4, [10, 10], [1]) == [(1, 0), (2, 0)]
}

test "the rest of a word is whole once it fits" {
  expect placed(0, [16, 9, 10], [1, 2]) == [(0, 0), (1, 0), (1, 10)]
}

test "a soft hyphen needs one of its word's letters before it on the line" {
  expect placed(1, [10, 10], [0, 2]) == [(1, 0), (2, 0)]
  expect placed(0, [4, 10, 10], [1]) == [(0, 0), (1, 0), (2, 0)]
}

test "each letter that starts a line says how the last one ended" {
  expect spots_of(4, [10, 4, 10, 10], [2]).map(spot => spot.after) == [:wrap, none, :hyphen, :cut]
  expect spots_of(0, [10, 9, 10], [2], hyphen_width: none).map(spot => spot.after)
    == [none, none, :dash]
}
