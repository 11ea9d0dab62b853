// A letter's pixels, and the shifts that carry them across tile boundaries.

pub const tile_size = 8
pub const max_glyph_size = 16

// The 8 by 8 pixels of one tile. The top row is the highest byte, and the leftmost pixel of a row
// is its highest bit, so the big-endian bytes are a console's usual one-bit tile format.
pub type Pattern = u64

pub type Width = Int where 1 <= it <= max_glyph_size
pub type Offset = Int where 0 <= it < tile_size

// A letter of up to 16 by 16 pixels, as four tiles: top left, top right, bottom left, bottom right.
pub data Glyph { width: Width, quarters: [Pattern; 4] }

// A shifted glyph covers up to three tiles across and two down. They're listed a row at a time.
pub const stamp_columns = 3
pub const stamp_size = 6
pub type Stamp = [Pattern; stamp_size]

// Each row has its leftmost pixel in the highest bit.
pub fn Glyph.from_rows(width: Width, rows: [u16]) -> Glyph {
  require rows.size <= max_glyph_size

  claim result.width == width and result.has_rows(rows)
  claim if every row in rows { u32(row) & (u32(0xffff) >> width) == 0 } {
    result.is_within(if rows.size > tile_size { 2 } else { 1 })
  }

  var quarters = [u64(0); 4]
  for y, row in rows {
    shift = 56 - y % tile_size * 8
    quarters[y / tile_size * 2] |= u64(row >> 8) << shift
    quarters[y / tile_size * 2 + 1] |= u64(row & 0xff) << shift
  }

  Glyph { width, quarters }
}

// Returns the tiles that the glyph covers when it starts `offset` pixels into the first one.
pub fn Glyph.stamp(self, offset: Offset) -> Stamp {
  claim every y in 0..16 {
    every x in 0..24 {
      has_pixel(result[y / 8 * 3 + x / 8], x % 8, y % 8)
        == (offset <= x < offset + 16
          and has_pixel(@quarters[y / 8 * 2 + (x - offset) / 8], (x - offset) % 8, y % 8))
    }
  }

  [top_left, top_right, bottom_left, bottom_right] = @quarters
  [
    slide(0, top_left, offset),
    slide(top_left, top_right, offset),
    slide(top_right, 0, offset),
    slide(0, bottom_left, offset),
    slide(bottom_left, bottom_right, offset),
    slide(bottom_right, 0, offset),
  ]
}

// Moves two neighboring tiles to the right, and returns the second, which takes in the pixels that
// leave the first. All eight rows move at once, and a mask keeps them from running into each other.
fn slide(left: Pattern, right: Pattern, offset: Offset) -> Pattern {
  claim every y in 0..8 {
    every x in 0..8 {
      has_pixel(result, x, y)
        == if x >= offset {
          has_pixel(right, x - offset, y)
        } else {
          has_pixel(left, x + 8 - offset, y)
        }
    }
  } by bits

  staying = (u64(0xff) >> offset) * 0x0101_0101_0101_0101
  ((right >> offset) & staying) | ((left <<% (tile_size - offset)) & ~staying)
}

pub fn has_pixel(pattern: Pattern, x: Offset, y: Offset) -> Bool {
  (pattern >> (63 - y * 8 - x)) & 1 == 1
}

// The glyph's pixels are these rows, and blank below them.
pub spec fn Glyph.has_rows(self, rows: [u16]) -> Bool {
  every y in 0..16 {
    row = rows.get(y) else 0
    row_of(@quarters[y / 8 * 2], y % 8) == u64(row >> 8)
      and row_of(@quarters[y / 8 * 2 + 1], y % 8) == u64(row & 0xff)
  }
}

spec fn row_of(pattern: Pattern, y: Offset) -> u64 { (pattern >> (56 - y * 8)) & 0xff }

// The glyph has no ink past its width, or below this many rows of tiles.
pub spec fn Glyph.is_within(self, tile_rows: Int) -> Bool {
  has_ink_only_in(@quarters[0], @width)
    and has_ink_only_in(@quarters[1], @width - tile_size)
    and has_ink_only_in(@quarters[2], @width)
    and has_ink_only_in(@quarters[3], @width - tile_size)
    and (tile_rows >= 2 or (@quarters[2] == 0 and @quarters[3] == 0))
}

// All of a pattern's ink is in its leftmost columns.
pub spec fn has_ink_only_in(pattern: Pattern, columns: Int) -> Bool {
  if columns <= 0 { return pattern == 0 }
  columns >= tile_size or pattern & ((u64(0xff) >> columns) * 0x0101_0101_0101_0101) == 0
}

// How many tiles a stamp has ink for.
pub spec fn tiles_touched(stamp: Stamp) -> Int {
  Int(stamp[0] != 0)
    + Int(stamp[1] != 0)
    + Int(stamp[2] != 0)
    + Int(stamp[3] != 0)
    + Int(stamp[4] != 0)
    + Int(stamp[5] != 0)
}

// A letter only touches the tiles that its width and height reach.
pub proof fn stamp_is_within(glyph: Glyph, tile_rows: Int, offset: Offset) {
  require 1 <= tile_rows <= 2, glyph.is_within(tile_rows)

  spec stamp = glyph.stamp(offset)
  claim offset + glyph.width > tile_size or (stamp[1] == 0 and stamp[4] == 0)
  claim offset + glyph.width > 2 * tile_size or (stamp[2] == 0 and stamp[5] == 0)
  claim tile_rows == 2 or (stamp[3] == 0 and stamp[4] == 0 and stamp[5] == 0)
}
