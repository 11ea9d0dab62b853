// What the window should show after any part of a tape, worked out from its ops alone, and the
// rules that a tape has to keep. Only claims use this. It knows nothing of tiles' numbers or of
// timing.

import ./canvas { map_size, max_columns, stamp_ink }
import ./font { Font }
import ./glyph { Pattern, tile_size }
import ./tape { Letter, Op, Window }

// The ink at a place in the map, once these ops have been played.
pub spec fn ink_after(font: Font, ops: [Op], place: Int) -> Pattern {
  op = ops.last() else return 0
  if place < 0 or place >= map_size { return 0 }
  before = ops[..ops.size - 1]
  is_title = place < line_size(font)
  match op {
    :letter(letter) | :hyphen(letter) =>
      ink_after(font, before, place) | letter_ink(font, letter, place)
    :turn(_, _) => 0
    :clear => if is_title { ink_after(font, before, place) } else { 0 }
    :scroll => ink_after(font, before, if is_title { place } else { place + line_size(font) })
    :tag(_) | :prompt | :choice | :goto(_) | :stop => ink_after(font, before, place)
  }
}

// Whether a place below the title has ink that has come since the last prompt or choice.
pub spec fn is_unread(font: Font, ops: [Op], place: Int) -> Bool {
  op = ops.last() else return false
  if place < line_size(font) or place >= map_size { return false }
  before = ops[..ops.size - 1]
  match op {
    :letter(letter) | :hyphen(letter) =>
      is_unread(font, before, place) or letter_ink(font, letter, place) != 0
    :prompt | :choice | :turn(_, _) | :clear => false
    :scroll => is_unread(font, before, place + line_size(font))
    :tag(_) | :goto(_) | :stop => is_unread(font, before, place)
  }
}

pub spec fn letter_ink(font: Font, letter: Letter, place: Int) -> Pattern {
  glyph = font.glyphs.get(letter.glyph) else return 0
  corner = Int(letter.row) * max_columns + Int(letter.x) / tile_size
  stamp_ink(glyph.stamp(Int(letter.x) % tile_size), corner, place)
}

// How many places of the map a line of text has.
pub spec fn line_size(font: Font) -> Int {
  if font.height > tile_size { 2 * max_columns } else { max_columns }
}

// Each op is allowed where it is, and each picture along the way can be shown.
pub spec fn keeps_rules(font: Font, window: Window, ops: [Op]) -> Bool {
  op = ops.last() else return true
  before = ops[..ops.size - 1]
  keeps_rules(font, window, before)
    and may_follow(font, window, before, op)
    and can_show(font, window, ops)
}

// No letter sticks out of the window, and nothing that's unread leaves it.
pub spec fn may_follow(font: Font, window: Window, before: [Op], op: Op) -> Bool {
  match op {
    :letter(letter) | :hyphen(letter) => letter.glyph < font.glyphs.size
      and letter.x + font.glyphs[letter.glyph].width <= window.columns * tile_size
      and letter.row * max_columns <= window.lines * line_size(font)
    :scroll => is_read(font, before, 2 * line_size(font))
    :turn(_, _) | :clear | :goto(_) | :stop => is_read(font, before, map_size)
    :tag(_) | :prompt | :choice => true
  }
}

// Nothing is unread in the map's first `places` places.
pub spec fn is_read(font: Font, ops: [Op], places: Int) -> Bool {
  every place in 0..places { not is_unread(font, ops, place) }
}

// All of the ink is inside the window, and the pool has a tile for each place that has any.
pub spec fn can_show(font: Font, window: Window, ops: [Op]) -> Bool {
  opaque

  range_list(0, map_size).count(place => ink_after(font, ops, place) != 0) <= window.tiles
    and every place in 0..map_size {
      ink_after(font, ops, place) == 0 or is_in_window(font, window, place)
    }
}

pub spec fn is_in_window(font: Font, window: Window, place: Int) -> Bool {
  place % max_columns < window.columns and place < (1 + window.lines) * line_size(font)
}

// The rules hold at each op along the way.
pub proof fn rules_at(font: Font, window: Window, ops: [Op], at: Int) {
  require keeps_rules(font, window, ops), 0 <= at < ops.size
  decreases ops.size

  claim may_follow(font, window, ops[..at], ops[at]) and can_show(font, window, ops[..at + 1])

  if at < ops.size - 1 { rules_at(font, window, ops[..ops.size - 1], at) }
}
