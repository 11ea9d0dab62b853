// A dialogue unit for a tile-based console. It types proportional letters into a few reusable
// tiles, and keeps a portrait, voice blips and scrolling in time with them.
//
// Parse a Font and a Script, make a Unit from them, and start a scene. Then call `step` and `frame`
// once for each frame of the game.

pub module

import ./src/actor
import ./src/audit
import ./src/canvas
import ./src/font
import ./src/frame
import ./src/glyph
import ./src/layout
import ./src/picture
import ./src/player { Player }
import ./src/preview
import ./src/script
import ./src/source { Source }
import ./src/tape { Tape, Track }

pub type Font = font.Font
pub type Height = font.Height
pub type Spacing = font.Spacing
pub type Width = glyph.Width
pub type FontError = font.FontError
pub type FontProblem = font.FontProblem
pub type GlyphError = font.GlyphError

pub type Script = script.Script
pub type ScriptError = script.ScriptError
pub type ScriptProblem = script.ScriptProblem

pub type Window = tape.Window
pub type Columns = tape.Columns
pub type Lines = tape.Lines
pub type TileCount = canvas.TileCount
pub type UploadCount = canvas.UploadCount
pub type LayoutError = tape.LayoutError

pub type Buttons = player.Buttons
pub type Status = player.Status
pub type Frame = frame.Frame
pub type Portrait = frame.Portrait
pub type Tone = actor.Tone
pub type Hertz = actor.Hertz
pub type Volume = actor.Volume

pub type Limits = audit.Limits
pub type Length = audit.Length
pub type Warning = audit.Warning
pub type Concern = audit.Concern
pub type Overrun = audit.Overrun

pub type Screen = preview.Screen
pub type Beeper = preview.Beeper
pub type SampleRate = preview.SampleRate

const pocket_sheet: Str = embed "fonts/pocket.txt"

// A font to start with. It's 12 pixels high, and has the usual letters and punctuation of English,
// French, German, Italian, Portuguese and Spanish.
pub fn pocket_font() -> Font {
  Font.parse(pocket_sheet) catch error { panic("{error}") }
}

pub data UnknownScene { name: Text }

pub UnknownScene is Shown {
  fn text(self) -> Text { "there's no scene `{@name}`" }
}

pub type Unit {
  source: Source,
  tape: Tape,
  player: Player,

  // The player's track when names last changed, which the tape may no longer have. It's held here
  // so that the next change frees it, and not a frame.
  outdated: Frozen<Track>? = none,
}
  claim layout.is_tape_of(@tape, @source.script, @source.names) and @player.is_on(@tape)

// Lays out the whole script, so anything that can't be shown fails here and not during play.
// `names` has the text for each [name ID]. The unit is idle until a scene is started.
pub fn Unit.new(
  take script: Script,
  font: Font,
  window: Window = Window {},
  names: Map<Text, Text> = Map(),
) -> Unit fails LayoutError {
  claim if succeeds { result.tape.window == window }
  claim if succeeds {
    identical(result.tape.font, font) and result.frame().status is :done
  }

  claim if succeeds {
    result.tape.has_scenes_of(script) and result.tape.has_wording_of(script, names)
  }

  claim if succeeds {
    identical(result.source.script, script) and identical(result.source.names, names)
  }

  laid_out = layout.lay_out(script, font, window, names)
  Unit { source: Source.new(script, names), player: Player.new(laid_out), tape: laid_out }
}

// Gives these names new text, which shows in each scene that hasn't yet had its first step. It
// fails as `new` would with the resulting names, and then changes nothing. A name that the script
// never uses is ignored.
pub fn Unit.set_names(edit self, changes: Map<Text, Text>) fails LayoutError {
  claim if fails {
    identical(self, old self)
  } else {
    @source.has_changed(old @source.names, changes)
  }

  // Nothing that's under way is disturbed.
  claim identical(@player, old @player) and identical(@source.script, old @source.script)
  claim identical(@tape.font, old @tape.font) and @tape.window == old @tape.window

  @source.set_names(changes, edit @tape)
  @outdated = @player.track
}

pub fn Unit.set_name(edit self, take id: Text, take text: Text) fails LayoutError {
  claim if fails {
    identical(self, old self)
  } else {
    @source.names.get(id) == text or not @source.script.has_name(id)
  }

  claim every other: Text {
    other == id or @source.names.get(other) == (old @source.names).get(other)
  }

  @set_names(Map<Text, Text>.of_pairs([(id, text)]))
}

// Lists the scenes that run too long, the loops that never end, and the words that had to be parted
// or split.
pub fn Unit.warnings(self, limits: Limits = Limits {}) -> List<Warning> {
  claim audit.are_exact(@tape, limits, @tape.tracks.size, result)
  claim audit.name_each_loop(@tape.tracks, @tape.gotos(), result)

  audit.warnings(@tape, limits)
}

pub fn Unit.measure(self, scene: Str) -> Length fails UnknownScene {
  claim succeeds == @tape.track_numbers.has(scene)
  claim if succeeds and @tape.track_numbers.get(scene) is some(number) {
    result.frames == audit.time_of(@tape, number).frames
      and result.pages == audit.time_of(@tape, number).pages
  }

  audit.measure(@tape, @find(scene))
}

// Plays a scene from its beginning, in place of anything that was playing. With `end`, the next
// step closes the window.
pub fn Unit.start(edit self, scene: Str) fails UnknownScene {
  claim succeeds == (scene == script.end_target or @tape.track_numbers.has(scene))
  claim if scene == script.end_target {
    @player.is_about_to_play(none)
  } else {
    fails
      or (@player.scene is some(number) and @tape.tracks[number].name == scene and @player.at == 0)
  }

  claim identical(@tape, old @tape) and identical(@player.canvas, old @player.canvas)
  claim identical(@player.held, old @player.held) and (fails or @frame().cursor_row is none)
  claim identical(@source, old @source) and identical(@player.track, old @player.track)
  claim @player.cue == old @player.cue and @player.answer == old @player.answer
  claim if fails { identical(self, old self) }

  @player.start(if scene == script.end_target { none } else { @find(scene) })
}

fn Unit.find(self, scene: Str) -> u32 fails UnknownScene {
  u32(@tape.track_numbers.get(scene) else fail UnknownScene { name: scene })
}

// Runs one frame, which `frame` then returns.
pub fn Unit.step(edit self, buttons: Buttons = Buttons {}) {
  spec before = (old self).frame()
  spec track = (old @player).next_track(old @tape)
  spec ops = track.ops
  spec from = old @player.at
  spec has_jumped = (old @player).will_jump(old @tape, buttons)
  spec held = old @player.held
  spec is_pressed = buttons.confirm and not held.confirm

  claim never allocates
  claim never panics
  claim terminates
  claim identical(@source, old @source) and identical(@tape, old @tape) and @player.held == buttons

  // No tile is reused while it's visible.
  claim @frame().reuses_no_tile_of(before) and @frame().uploads_all_that_changed_since(before)

  // What's in the window depends only on how far the scene has got, and not on the buttons.
  claim every row in 0..canvas.max_rows {
    every column in 0..canvas.max_columns {
      @frame().ink_at(row, column)
        == if has_jumped {
          before.ink_at(row, column)
        } else {
          picture.ink_after(@tape.font, ops[..@player.at], row * canvas.max_columns + column)
        }
    }
  }

  // A scene keeps the track that it took at its first step.
  claim has_jumped or (identical(@player.track.value, track) and @player.at > 0)

  // A scene only runs forward, and each letter is on the screen in the frame that passes it.
  claim has_jumped
    or (from <= @player.at and every at in from..@player.at {
      @player.has_played(@tape, at, is_pressed or buttons.skip)
    })

  // A frame has a cue just if it passed one, and it never passes two.
  claim @frame().cue
    == if not has_jumped and from < @player.at and ops[@player.at - 1] is :tag(:cue(label)) {
      track.labels[label][..]
    } else {
      none
    }

  claim has_jumped or every at in from..@player.at - 1 { ops[at] is not :tag(:cue(_)) }

  // Any portrait blinks for the last 6 of every 150 frames, counted from the scene's first step.
  spec frames_on = if from == 0 { 0 } else { (old @player.actor.since_blink + 1) % 150 }
  claim @player.actor.since_blink == frames_on
  claim if @frame().portrait is some(face) { face.is_blinking == (frames_on >= 150 - 6) }

  // Only a new press of confirm answers a choice, with the option that the cursor was shown on.
  // Only up and down move the cursor.
  claim (@frame().answer is not none) == (is_pressed and before.cursor_row is not none)
  claim if @frame().answer is some(option) {
    ops[from] is :choice
      and before.cursor_row == Int(track.answers[option].row)
      and @player.is_about_to_play(track.answers[option].scene)
      and @frame().cursor_row is none
  }

  claim if @frame().answer is none and not buttons.up and not buttons.down {
    @frame().cursor_row == before.cursor_row
  }

  // A choice can always be answered, since a new press of up or down puts the cursor on an option.
  claim if before.status is :choosing
      and @frame().answer is none
      and ((buttons.up and not held.up) or (buttons.down and not held.down)) {
    @frame().cursor_row is not none
  }

  claim if has_jumped and ops[from] is :goto(scene) { @player.is_about_to_play(scene) }

  // It only stands still when it's waiting for the player, or has finished.
  claim match before.status {
    :typing | :scrolling => has_jumped or @player.is_ahead_of(old @player)
    :prompting => @player.at == from + Int(is_pressed or buttons.skip)
    :choosing => @frame().answer is not none or @player.at == from
    :done => @player.at == from
  }

  // Ink that has come since the last prompt stays in the window, though it may move up a line.
  claim every row in before.title_rows..before.rows {
    every column in 0..before.columns {
      ink = before.ink_at(row, column)
      above = row - before.title_rows
      if picture.is_unread(@tape.font, ops[..from], row * canvas.max_columns + column) {
        (canvas.covers(@frame().ink_at(row, column), ink)
            and (@frame().scroll == 0 or above >= before.title_rows))
          or (above >= before.title_rows and @frame().ink_at(above, column) == ink)
      }
    }
  }

  proof picture.rules_at(@tape.font, @tape.window, ops, from)
  @player.step(@tape, buttons)
}

// Apply the uploads of every frame, even one that you don't show, since none is sent again.
pub fn Unit.frame(self) -> Frame {
  claim never allocates
  claim never panics
  claim (result.status is :done) == (@player.track.ops[@player.at] is :stop and @player.wait == 0)
  claim (result.status is :choosing)
    == (@player.track.ops[@player.at] is :choice and @player.wait == 0)
  claim result.columns == @tape.window.columns
    and result.title_rows == @tape.font.height.ceil_div(8)
  claim result.rows == (1 + @tape.window.lines) * result.title_rows
    and result.scroll == @player.scroll
  claim result.uploads.size <= @tape.window.uploads
  claim every tile in result.uploads { 1 <= tile <= @tape.window.tiles }

  frame.of_player(@player, @tape)
}
