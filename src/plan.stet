// Why the layout's count of tiles and unread lines is enough for a tape to keep its rules. Only
// proofs use this.

import ./canvas { map_size, max_columns }
import ./font { Font }
import ./glyph { stamp_is_within, tile_size }
import ./picture {
  can_show, ink_after, is_in_window, is_read, is_unread, keeps_rules, letter_ink, line_size,
  may_follow,
}
import ./tape { Letter, Op, Window }

// What the layout believes of the window. Line 0 is the title. Each line has some tiles set aside
// for it, which start at its indent. The lines from `first_unread` down may be unread.
pub spec data Plan { tiles: List<Int>, indents: List<Int>, first_unread: Int }

// The plan fits the window, and is true of these ops.
pub spec fn Plan.describes(self, font: Font, window: Window, ops: [Op]) -> Bool {
  opaque

  @fits(window) and @covers(font, window, ops) and keeps_rules(font, window, ops)
}

pub spec fn Plan.fits(self, window: Window) -> Bool {
  1 <= @first_unread <= @tiles.size <= 1 + window.lines
    and @indents.size == @tiles.size
    and @tiles.sum() <= window.tiles
    and every tiles in @tiles { tiles >= 0 }
}

spec fn Plan.covers(self, font: Font, window: Window, ops: [Op]) -> Bool {
  (every place in 0..map_size {
    ink_after(font, ops, place) == 0
      or (@sets_aside(font, place) and place % max_columns < window.columns)
  })
    and every place in 0..map_size {
      not is_unread(font, ops, place) or @first_unread <= line_of(font, place) < @tiles.size
    }
}

spec fn Plan.sets_aside(self, font: Font, place: Int) -> Bool {
  line = line_of(font, place)
  0 <= line < min(@tiles.size, @indents.size)
    and @indents[line] <= place % max_columns < @indents[line] + columns_of(font, @tiles[line])
}

spec fn line_of(font: Font, place: Int) -> Int {
  if font.height > tile_size { place / (2 * max_columns) } else { place / max_columns }
}

pub spec fn row_of(font: Font, line: Int) -> Int {
  if font.height > tile_size { 2 * line } else { line }
}

pub spec fn columns_of(font: Font, tiles: Int) -> Int {
  if font.height > tile_size { tiles / 2 } else { tiles }
}

// The op is a tag, or a letter within the tiles of the plan's last line, which counts as unread.
pub spec fn Plan.has_room_for(self, font: Font, window: Window, op: Op) -> Bool {
  (:letter(letter) | :hyphen(letter)) = op else return op is :tag(_)
  line = @tiles.size - 1
  if line < 0 or line >= @indents.size or letter.glyph >= font.glyphs.size { return false }
  right = letter.x + font.glyphs[letter.glyph].width
  letter.row == row_of(font, line)
    and (line == 0 or line >= @first_unread)
    and @indents[line] * tile_size <= letter.x
    and right <= (@indents[line] + columns_of(font, @tiles[line])) * tile_size
    and right <= window.columns * tile_size
}

pub proof fn after_text(plan: Plan, font: Font, window: Window, ops: [Op], text: [Op]) {
  require plan.describes(font, window, ops),
    every op in text { plan.has_room_for(font, window, op) }

  claim plan.describes(font, window, ops + text)

  op = text.last() else return
  before = ops + text[..text.size - 1]
  after_text(plan, font, window, ops, text[..text.size - 1])
  after_op(plan, font, window, before, op)
}

pub proof fn after_op(plan: Plan, font: Font, window: Window, ops: [Op], op: Op) {
  require plan.describes(font, window, ops), plan.has_room_for(font, window, op)

  claim plan.describes(font, window, ops + [op])

  if op is :letter(letter) | :hyphen(letter) {
    prove every place in 0..map_size {
      letter_ink(font, letter, place) == 0
        or (line_of(font, place) == plan.tiles.size - 1
          and plan.sets_aside(font, place)
          and place % max_columns < window.columns)
    } by {
      letter_keeps_to_its_line(plan, font, window, letter, place)
    }
  }

  extend(plan, font, window, ops, op)
}

proof fn letter_keeps_to_its_line(
  plan: Plan,
  font: Font,
  window: Window,
  letter: Letter,
  place: Int,
) {
  require plan.has_room_for(font, window, :letter(letter))

  claim letter_ink(font, letter, place) == 0
    or (line_of(font, place) == plan.tiles.size - 1
      and plan.sets_aside(font, place)
      and place % max_columns < window.columns)

  stamp_is_within(font.glyphs[letter.glyph], font.tile_rows(), Int(letter.x) % tile_size)
}

pub proof fn after_new_line(
  plan: Plan,
  next: Plan,
  font: Font,
  window: Window,
  ops: [Op],
  tiles: Int,
  indent: Int,
) {
  require plan.describes(font, window, ops), next.fits(window)
  require next.tiles == plan.tiles + [tiles], next.indents == plan.indents + [indent]
  require next.first_unread == plan.first_unread or plan.first_unread == plan.tiles.size

  claim next.describes(font, window, ops)
}

// A prompt or a choice makes everything read. The plan needn't take note of that.
pub proof fn after_reading(plan: Plan, next: Plan, font: Font, window: Window, ops: [Op], op: Op) {
  require plan.describes(font, window, ops), op is :prompt | :choice
  require next.tiles == plan.tiles, next.indents == plan.indents, next.fits(window)

  claim next.describes(font, window, ops + [op]) and is_read(font, ops + [op], map_size)

  extend(next, font, window, ops, op)
}

pub proof fn after_scroll(plan: Plan, next: Plan, font: Font, window: Window, ops: [Op]) {
  require plan.describes(font, window, ops), plan.first_unread > 1, plan.fits(window)
  require next.tiles == plan.tiles.without(1), next.indents == plan.indents.without(1)
  require next.first_unread == plan.first_unread - 1

  claim next.describes(font, window, ops + [:scroll])

  prove every place in line_size(font)..map_size {
    line_of(font, place + line_size(font)) == line_of(font, place) + 1
      and (place + line_size(font)) % max_columns == place % max_columns
  }

  extend(next, font, window, ops, :scroll)
}

pub proof fn after_clear(plan: Plan, next: Plan, font: Font, window: Window, ops: [Op]) {
  require plan.describes(font, window, ops), plan.fits(window), is_read(font, ops, map_size)
  require next.tiles == plan.tiles[..1], next.indents == plan.indents[..1], next.first_unread == 1

  claim next.describes(font, window, ops + [:clear])

  extend(next, font, window, ops, :clear)
}

pub proof fn after_turn(next: Plan, font: Font, window: Window, ops: [Op], op: Op) {
  require keeps_rules(font, window, ops), is_read(font, ops, map_size)
  require op is :turn(_, _), next.fits(window)

  claim next.describes(font, window, ops + [op]) and is_read(font, ops + [op], map_size)

  extend(next, font, window, ops, op)
}

pub proof fn after_leaving(plan: Plan, font: Font, window: Window, ops: [Op], op: Op) {
  require plan.describes(font, window, ops), is_read(font, ops, map_size), op is :goto(_) | :stop

  claim plan.describes(font, window, ops + [op]) and is_read(font, ops + [op], map_size)

  extend(plan, font, window, ops, op)
}

// What the layout needs to know of a plan that holds.
pub proof fn consequences(plan: Plan, font: Font, window: Window, ops: [Op]) {
  require plan.describes(font, window, ops)

  claim plan.fits(window) and keeps_rules(font, window, ops)
  claim if plan.first_unread == plan.tiles.size { is_read(font, ops, map_size) }
}

proof fn extend(next: Plan, font: Font, window: Window, ops: [Op], op: Op) {
  require keeps_rules(font, window, ops), may_follow(font, window, ops, op)
  require next.fits(window), next.covers(font, window, ops + [op])

  claim next.describes(font, window, ops + [op])

  has_enough_tiles(next, font, window, ops + [op], next.tiles.size)
  count_is_at_most(
    row_of(font, next.tiles.size) * max_columns,
    map_size,
    0,
    0,
    place => ink_after(font, ops + [op], place) != 0,
  )
}

// The first `lines` lines have no more places with ink than tiles set aside for them.
proof fn has_enough_tiles(plan: Plan, font: Font, window: Window, ops: [Op], lines: Int) {
  require plan.fits(window), plan.covers(font, window, ops), 0 <= lines <= plan.tiles.size
  decreases lines

  claim range_list(0, row_of(font, lines) * max_columns)
      .count(place => ink_after(font, ops, place) != 0)
    <= plan.tiles[..lines].sum()

  if lines == 0 { return }
  line = lines - 1
  has_enough_tiles(plan, font, window, ops, line)
  top = row_of(font, line) * max_columns
  columns = columns_of(font, plan.tiles[line])
  count_is_at_most(
    top,
    top + max_columns,
    top + plan.indents[line],
    columns,
    place => ink_after(font, ops, place) != 0,
  )
  if font.height > tile_size {
    below = top + max_columns
    count_is_at_most(
      below,
      below + max_columns,
      below + plan.indents[line],
      columns,
      place => ink_after(font, ops, place) != 0,
    )
  }
}

// If all that pass from `start` to `end` are in a run of `size` places, they add at most that many.
proof fn count_is_at_most(start: Int, end: Int, first: Int, size: Int, passes: fn(Int) -> Bool) {
  require 0 <= start <= end, size >= 0
  require every place in start..end { not passes(place) or first <= place < first + size }
  decreases end - start

  claim range_list(0, end).count(passes)
    <= range_list(0, start).count(passes) + max(min(size, end - first), 0)

  if start < end { count_is_at_most(start, end - 1, first, size, passes) }
}
