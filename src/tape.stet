// A tape is a script that has been laid out for one font and one window: a flat list of ops, with
// every line break, scroll and prompt already decided. So how fast it's played can't change them.

// `x` is in pixels from the window's left edge, and `row` is in tiles from its top.
pub data Letter { glyph: u32, frames: u8, x: u16 = 0, row: u8 = 0 }

pub type Op = letter(Letter) | pause(u16) | cue(u32) | mood(u32)

// A `line` is a line of the script.
pub type LayoutError = missing_glyph(line: Int, Char) | missing_name(line: Int, Text)

pub LayoutError is Shown {
  fn text(self) -> Text {
    match self {
      :missing_glyph(line, char) =>
        "line {line}: the font has no `{char}` (U+{Int(char).hex(4).upper_ascii()})"
      :missing_name(line, id) => "line {line}: no name was given for `{id}`"
    }
  }
}
