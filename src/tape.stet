// A tape is a script that has been laid out for one font and one window: a flat list of ops, with
// every line break, scroll and prompt already decided. So how fast it's played can't change them.

import ./actor { Note }
import ./canvas { TileCount, UploadCount, max_columns }
import ./font { Font }
import ./script { Pitch }
import ./typeset { SplitWord }

// The narrowest window holds the widest letter beside a choice's cursor.
pub type Columns = Int where 3 <= it <= max_columns
pub type Lines = Int where 1 <= it <= 8

// The window has one more line above its `lines`, for the speaker's name.
pub data Window {
  columns: Columns = 18,  // Its width in tiles.
  lines: Lines = 3,
  tiles: TileCount = 128,  // The unit uses the tiles from 1 to this.
  uploads: UploadCount = 4,  // The most tiles that one frame may upload.
  letter_frames: u8 = 2,  // How long a letter takes. With 0, letters come as fast as uploads allow.
}

// `x` is in pixels from the window's left edge, and `row` is in tiles from its top. A letter
// with no note is silent.
pub data Letter { glyph: u32, frames: u8, note: Note?, x: u16 = 0, row: u8 = 0 }

pub type Op =
  | letter(Letter)
  | pause(u16)
  | cue(u32)  // A position in `labels`, as a mood is.
  | mood(u32)
  | turn(speaker: u32?, mood: u32)  // Empties the whole window, and changes the portrait.
  | clear                           // Empties all but the speaker's name.
  | scroll
  | prompt
  | choice(u32)  // A position in `choices`.
  | goto(u32?)   // A scene. None closes the window.
  | stop

// The tape starts with two ops that close the window and then stop.
pub const closing_at = 0
pub const stopped_at = 1

pub data Voice { speaker: Text, pitch: Pitch? }

// `row` is the row of tiles that the option starts on.
pub data Answer { row: u8, scene: u32? }

// A scene's ops run from `start` to `last`, which is its only :goto or :choice.
pub data Track {
  name: Text,
  line: Int,
  max_frames: Size?,
  max_pages: Size?,
  start: Size,
  last: Size,
}

pub data Tape {
  font: Font,
  window: Window,
  ops: List<Op>,
  labels: List<Text>,
  voices: List<Voice>,
  choices: List<List<Answer>>,
  tracks: List<Track>,
  track_numbers: Map<Text, Size>,
  split_words: List<SplitWord>,
}

// A `line` is a line of the script.
pub type LayoutError =
  | too_few_uploads(needed: Int)
  | too_few_tiles(needed: Int)
  | missing_glyph(line: Int, Char)
  | missing_name(line: Int, Text)
  | title_too_wide(line: Int)
  | choice_too_big(line: Int)

pub LayoutError is Shown {
  fn text(self) -> Text {
    match self {
      :too_few_uploads(needed) => "the font's widest letter needs {needed} uploads in one frame"
      :too_few_tiles(needed) => "a full line and the widest title need {needed} tiles"
      :missing_glyph(line, char) =>
        "line {line}: the font has no `{char}` (U+{Int(char).hex(4).upper_ascii()})"
      :missing_name(line, id) => "line {line}: no name was given for `{id}`"
      :title_too_wide(line) => "line {line}: the speaker's title doesn't fit on one line"
      :choice_too_big(line) =>
        "line {line}: the window has too few lines or tiles to show these options together"
    }
  }
}
