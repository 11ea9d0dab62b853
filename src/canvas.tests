test "only places with ink get a tile, and a shared tile is uploaded once" {
  var canvas = Canvas.new(10, 3)
  expect canvas.draw(0, [1, 2, 0, 0, 0, 0]) and canvas.draw(1, [4, 0, 0, 8, 0, 0])
  expect canvas.map[..3] == [1, 2, 0] and canvas.map[40..43] == [0, 3, 0]
  expect canvas.uploads() == [1, 2, 3] and canvas.patterns[..4] == [0, 1, 6, 8]
}

test "a letter that would go over the budget waits whole for the next frame" {
  var canvas = Canvas.new(10, 2)
  expect canvas.draw(0, [1, 0, 0, 0, 0, 0])
  expect not canvas.draw(0, [2, 2, 2, 0, 0, 0])
  expect canvas.map[..3] == [1, 0, 0] and canvas.patterns[1] == 1
  expect canvas.draw(0, [4, 4, 0, 0, 0, 0])

  canvas.begin_frame()
  expect canvas.draw(1, [8, 8, 0, 0, 0, 0]) and canvas.uploads() == [2, 3]
}

test "a removed row's tile comes back clean, and the other rows keep theirs" {
  var canvas = Canvas.new(3, 4)
  for row in 0..3 { expect canvas.draw(row * max_columns, [0xf0, 0, 0, 0, 0, 0]) }

  canvas.begin_frame()
  canvas.remove_rows(1, 1)
  expect (canvas.map[0], canvas.map[40], canvas.map[80]) == (1, 3, blank)
  expect canvas.uploads().is_empty()

  canvas.begin_frame()
  expect canvas.draw(85, [0x01, 0, 0, 0, 0, 0])
  expect canvas.map[85] == 2 and canvas.patterns[..4] == [0, 0xf0, 0x01, 0xf0]
}

test "all 255 tiles can be used, and used again" {
  var canvas = Canvas.new(255, 1)
  for _ in 0..2 {
    for place in map_size - 255..map_size {
      canvas.begin_frame()
      expect canvas.draw(place, [1, 0, 0, 0, 0, 0])
    }

    expect canvas.free_tile() is none and Set.of(canvas.map).size == 256
    canvas.remove_rows(0, max_rows)
    expect canvas.map.all(tile => tile == blank)
  }
}
