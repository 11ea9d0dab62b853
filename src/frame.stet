// What a game gets from the unit for each frame.

import ./actor { Actor, Tone }
import ./canvas { Canvas, blank, covers, max_columns, max_rows }
import ./glyph { Pattern }
import ./player { Player, Status }
import ./tape { Tape }

// `speaker` is an ID from the cast. `mood` is empty if the script has given none.
pub data Portrait { speaker: Str, mood: Str, is_mouth_open: Bool, is_blinking: Bool }

// A frame borrows from its unit, so it lasts until the unit next changes.
pub type Frame {
  pub readonly status: Status,
  pub readonly uploads: [u8],  // The tiles whose patterns have to be sent to the console.

  // The size of the tile map. Its first `title_rows` hold the speaker's title, and stand still. The
  // rest are shown `scroll` pixels higher than they are, and go out of sight behind the title.
  pub readonly columns: Size,
  pub readonly rows: Size,
  pub readonly title_rows: Size,
  pub readonly scroll: Size,

  pub readonly portrait: Portrait?,
  pub readonly tone: Tone?,
  pub readonly cue: Str?,
  pub readonly cursor_row: Size?,  // Where to draw a choice's cursor, in the map's first column.
  pub readonly answer: Size?,      // The option that was taken in this frame, counting from 0.
  canvas: read Canvas,
}
  claim @rows <= max_rows and @columns <= max_columns

pub fn of_player(player: Player, tape: Tape) -> Frame {
  proved require tape.is_playable(), player.is_on(tape)

  claim never panics

  Frame {
    status: player.status(),
    uploads: player.canvas.uploads(),
    columns: tape.window.columns,
    rows: (1 + tape.window.lines) * tape.font.tile_rows(),
    title_rows: tape.font.tile_rows(),
    scroll: player.scroll,
    portrait: portrait(player.actor, tape, player.track.labels),
    tone: player.actor.tone(),
    cue: if player.cue is some(label) { player.track.labels[label][..] } else { none },
    cursor_row: cursor_row(player),
    answer: player.answer,
    canvas: player.canvas,
  }
}

fn portrait(actor: Actor, tape: Tape, labels: [Text]) -> Portrait? {
  Portrait {
    speaker: tape.voices[try actor.speaker].speaker,
    mood: labels[actor.mood],
    is_mouth_open: actor.tone() is not none,
    is_blinking: actor.is_blinking(),
  }
}

fn cursor_row(player: Player) -> Size? { player.track.answers[try player.cursor].row }

// The tiles of one row of the map, from left to right. Tile 0 is blank, and is never uploaded.
pub fn Frame.map_row(self, row: Size) -> [u8] {
  require row < @rows

  claim result.size == @columns and every column, tile in result { tile == @tile_at(row, column) }

  @canvas.map[row * max_columns..row * max_columns + @columns]
}

// A tile's rows from the top down, each with its leftmost pixel in the highest bit.
pub fn Frame.pattern(self, tile: u8) -> [u8; 8] {
  claim result == @ink_of(tile).be_bytes()

  @canvas.patterns[tile].be_bytes()
}

// What `map_row` and `pattern` return, for claims to use.
pub spec fn Frame.tile_at(self, row: Int, column: Int) -> u8 {
  if 0 <= row < @rows and 0 <= column < @columns {
    @canvas.map[row * max_columns + column]
  } else {
    blank
  }
}

pub spec fn Frame.ink_of(self, tile: u8) -> Pattern { @canvas.patterns[tile] }

pub spec fn Frame.ink_at(self, row: Int, column: Int) -> Pattern { @ink_of(@tile_at(row, column)) }

// A tile that was showing is only uploaded to add ink to it where it stands, and doesn't change
// otherwise. No tile is in two places.
pub spec fn Frame.reuses_no_tile_of(self, before: Frame) -> Bool {
  (every row in 0..@rows {
    every column in 0..@columns {
      tile = before.tile_at(row, column)
      if @uploads.has(tile) {
        @tile_at(row, column) == tile and covers(@ink_of(tile), before.ink_of(tile))
      } else {
        @ink_of(tile) == before.ink_of(tile)
      }
    }
  })
    and every row in 0..@rows {
      every column in 0..@columns {
        @tile_at(row, column) == blank or @is_only_place_of_its_tile(row, column)
      }
    }
}

spec fn Frame.is_only_place_of_its_tile(self, row: Int, column: Int) -> Bool {
  every y in 0..@rows {
    every x in 0..@columns {
      @tile_at(y, x) != @tile_at(row, column) or (y == row and x == column)
    }
  }
}

// Each tile in the map is uploaded, or was already showing: in the same place, or a line lower. So
// a game that copies just the uploads has every pattern right.
pub spec fn Frame.uploads_all_that_changed_since(self, before: Frame) -> Bool {
  every row in 0..@rows {
    every column in 0..@columns {
      tile = @tile_at(row, column)
      tile == blank
        or @uploads.has(tile)
        or tile == before.tile_at(row, column)
        or tile == before.tile_at(row + @title_rows, column)
    }
  }
}
