// A dialogue unit for a tile-based console. It types proportional letters into a few reusable
// tiles, and keeps a portrait, voice blips and scrolling in time with them.
//
// Parse a Font and a Script, make a Unit from them, and start a scene. Then call `step` and `frame`
// once for each frame of the game.

pub module

import ./src/actor
import ./src/audit
import ./src/canvas
import ./src/font
import ./src/frame
import ./src/glyph
import ./src/layout
import ./src/player { Player }
import ./src/preview
import ./src/script
import ./src/tape { Tape }

pub type Font = font.Font
pub type Height = font.Height
pub type Spacing = font.Spacing
pub type Width = glyph.Width
pub type FontError = font.FontError
pub type FontProblem = font.FontProblem
pub type GlyphError = font.GlyphError

pub type Script = script.Script
pub type ScriptError = script.ScriptError
pub type ScriptProblem = script.ScriptProblem

pub type Window = tape.Window
pub type Columns = tape.Columns
pub type Lines = tape.Lines
pub type TileCount = canvas.TileCount
pub type UploadCount = canvas.UploadCount
pub type LayoutError = tape.LayoutError

pub type Buttons = player.Buttons
pub type Status = player.Status
pub type Frame = frame.Frame
pub type Portrait = frame.Portrait
pub type Tone = actor.Tone
pub type Hertz = actor.Hertz
pub type Volume = actor.Volume

pub type Limits = audit.Limits
pub type Length = audit.Length
pub type Warning = audit.Warning
pub type Concern = audit.Concern
pub type Overrun = audit.Overrun

pub type Screen = preview.Screen
pub type Beeper = preview.Beeper
pub type SampleRate = preview.SampleRate

const pocket_sheet: Str = embed "fonts/pocket.txt"

// A font to start with. It's 12 pixels high, and has the usual letters and punctuation of English,
// French, German, Italian, Portuguese and Spanish.
pub fn pocket_font() -> Font {
  Font.parse(pocket_sheet) catch error { panic("{error}") }
}

pub data UnknownScene { name: Text }

pub UnknownScene is Shown {
  fn text(self) -> Text { "there's no scene `{@name}`" }
}

pub type Unit { tape: Tape, player: Player }
  claim @tape.is_playable() and @player.is_on(@tape)

// Lays out the whole script, so anything that can't be shown fails here and not during play.
// `names` has the text for each [name ID]. The unit is idle until a scene is started.
pub fn Unit.new(
  script: Script,
  font: Font,
  window: Window = Window {},
  names: Map<Text, Text> = Map(),
) -> Unit fails LayoutError {
  claim if succeeds { result.tape.window == window }

  laid_out = layout.lay_out(script, font, window, names)
  Unit { player: Player.new(laid_out), tape: laid_out }
}

// Lists the scenes that run too long and the words that had to be split.
pub fn Unit.warnings(self, limits: Limits = Limits {}) -> List<Warning> {
  audit.warnings(@tape, limits)
}

pub fn Unit.measure(self, scene: Str) -> Length fails UnknownScene {
  audit.measure(@tape, @find(scene))
}

// Plays a scene from its beginning, in place of anything that was playing.
pub fn Unit.start(edit self, scene: Str) fails UnknownScene { @player.start(@tape, @find(scene)) }

fn Unit.find(self, scene: Str) -> u32 fails UnknownScene {
  u32(@tape.track_numbers.get(scene) else fail UnknownScene { name: scene })
}

// Runs one frame, which `frame` then returns.
pub fn Unit.step(edit self, buttons: Buttons = Buttons {}) {
  claim never allocates
  claim never panics

  @player.step(@tape, buttons)
}

// Apply the uploads of every frame, even one that you don't show, since none is sent again.
pub fn Unit.frame(self) -> Frame {
  claim never allocates
  claim never panics
  claim result.uploads.size <= @tape.window.uploads
  claim every tile in result.uploads { 1 <= tile <= @tape.window.tiles }

  frame.of_player(@player, @tape)
}
