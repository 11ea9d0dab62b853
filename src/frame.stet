// What a game gets from the unit for each frame.

import ./actor { Actor, Tone }
import ./canvas { Canvas, max_columns }
import ./player { Player, Status }
import ./tape { Tape }

// `speaker` is an ID from the cast. `mood` is empty if the script has given none.
pub data Portrait { speaker: Str, mood: Str, is_mouth_open: Bool, is_blinking: Bool }

// A frame borrows from its unit, so it lasts until the unit's next step.
pub type Frame {
  pub readonly status: Status,
  pub readonly uploads: [u8],  // The tiles whose patterns have to be sent to the console.

  // The size of the tile map. Its first `title_rows` hold the speaker's name, and stand still. The
  // rest are shown `scroll` pixels higher than they are, and go out of sight behind the name.
  pub readonly columns: Size,
  pub readonly rows: Size,
  pub readonly title_rows: Size,
  pub readonly scroll: Size,

  pub readonly portrait: Portrait?,
  pub readonly tone: Tone?,
  pub readonly cue: Str?,
  pub readonly cursor_row: Size?,  // Where to draw a choice's cursor, in the map's first column.
  pub readonly answer: Size?,      // The option that was taken in this frame, counting from 0.
  canvas: read Canvas,
}

pub fn of_player(player: Player, tape: Tape) -> Frame {
  Frame {
    status: player.status(tape),
    uploads: player.canvas.uploads(),
    columns: tape.window.columns,
    rows: (1 + tape.window.lines) * tape.font.tile_rows(),
    title_rows: tape.font.tile_rows(),
    scroll: player.scroll,
    portrait: portrait(player.actor, tape),
    tone: player.actor.tone(),
    cue: if player.cue is some(label) { tape.labels[label][..] } else { none },
    cursor_row: cursor_row(player, tape),
    answer: player.answer,
    canvas: player.canvas,
  }
}

fn portrait(actor: Actor, tape: Tape) -> Portrait? {
  Portrait {
    speaker: tape.voices[try actor.speaker].speaker,
    mood: tape.labels[actor.mood],
    is_mouth_open: actor.tone() is not none,
    is_blinking: actor.is_blinking(),
  }
}

fn cursor_row(player: Player, tape: Tape) -> Size? {
  option = try player.cursor
  :choice(number) = tape.ops[player.at] else panic("there's only a cursor during a choice")
  tape.choices[number][option].row
}

// The tiles of one row of the map, from left to right. Tile 0 is blank, and is never uploaded.
pub fn Frame.map_row(self, row: Size) -> [u8] {
  require row < @rows

  @canvas.map[row * max_columns..row * max_columns + @columns]
}

// A tile's rows from the top down, each with its leftmost pixel in the highest bit.
pub fn Frame.pattern(self, tile: u8) -> [u8; 8] { @canvas.patterns[tile].be_bytes() }
