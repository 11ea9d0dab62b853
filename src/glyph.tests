test "a letter that straddles two tiles is shared between them" {
  glyph = Glyph.from_rows(5, [0b11011 << 11, 0b10001 << 11])
  expect glyph.stamp(0) == [0xd888_0000_0000_0000, 0, 0, 0, 0, 0]
  expect glyph.stamp(6) == [0x0302_0000_0000_0000, 0x6020_0000_0000_0000, 0, 0, 0, 0]
}

test "a stamp matches a plain copy of each pixel" (rows: [u16; 16], offset: Offset) {
  var expected = [u64(0); 6]
  for y, row in rows {
    for x in 0..16 {
      if (row >> (15 - x)) & 1 == 0 { continue }
      to = x + offset
      expected[y / 8 * 3 + to / 8] |= u64(1) << (63 - y % 8 * 8 - to % 8)
    }
  }

  expect Glyph.from_rows(16, rows).stamp(offset) == expected
}
