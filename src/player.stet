// Plays a tape, a frame at a time. Its state is a plain value of a fixed size.

import ./actor { Actor }
import ./canvas { Canvas, max_columns, max_rows }
import ./glyph { tile_size }
import ./tape { Answer, Letter, Tape, closing_at, stopped_at }

// In pixels for each frame.
const scroll_speed = 2
const hurried_scroll_speed = 8

// The buttons that are down during a frame. The unit works out for itself when one is first
// pressed.
pub data Buttons {
  confirm: Bool = false,  // Turns the page, or takes the option at the cursor.
  up: Bool = false,
  down: Bool = false,
  hurry: Bool = false,  // Types as fast as uploads allow, and leaves out pauses.
  skip: Bool = false,   // Hurries, and turns pages too.
}

pub type Status = typing | scrolling | prompting | choosing | done

pub type Player {
  pub readonly canvas: Canvas,
  pub readonly at: Size = stopped_at,  // The next op.
  pub readonly wait: Size = 0,         // The frames that have to pass before it.
  pub readonly scroll: Size = 0,
  pub readonly cursor: Size? = none,
  pub readonly actor: Actor = Actor.new(),
  held: Buttons = Buttons {},

  // These last for one frame.
  pub readonly cue: u32? = none,
  pub readonly answer: Size? = none,
}

pub fn Player.new(tape: Tape) -> Player {
  Player { canvas: Canvas.new(tape.window.tiles, tape.window.uploads) }
}

// Drops whatever was playing. The scene's first ops empty the window.
pub fn Player.start(edit self, tape: Tape, scene: u32?) {
  @at = if scene is some(number) { tape.tracks[number].start } else { closing_at }
  @wait = 0
  @cursor = none
}

pub fn Player.status(self, tape: Tape) -> Status {
  if @wait > 0 { return :typing }
  match tape.ops[@at] {
    :scroll => :scrolling
    :prompt => :prompting
    :choice(_) => :choosing
    :stop => :done
    :letter(_) | :pause(_) | :cue(_) | :mood(_) | :turn(_, _) | :clear | :goto(_) => :typing
  }
}

// A frame either draws or takes text away, and never both. So however hard the player hurries, each
// letter is on the screen for a frame, and a tile is off the screen for a frame before it's reused.
pub fn Player.step(edit self, tape: Tape, buttons: Buttons) {
  require @at < tape.ops.size

  spec first = tape.ops[old @at]

  // No tile is reused while it's visible.
  claim @canvas.safely_follows(old @canvas)

  // Whatever the buttons, the tape runs forward, and no op is passed without having its effect.
  claim first is :goto(_) | :choice(_)
    or (old @at <= @at <= tape.ops.size
      and every at in old @at..@at { @has_played(tape, at, buttons.confirm or buttons.skip) })

  // A cue only fires in the frame that passes it.
  claim if @cue is some(label) {
    old @at < @at <= tape.ops.size and tape.ops[@at - 1] == :cue(label)
  }

  // It takes a new press of confirm to answer a choice, and up or down to put the cursor on one.
  claim if first is :choice(_) and @answer is none { @at == old @at }
  claim @answer
    == if first is :choice(_) and old @wait == 0 and buttons.confirm and not old @held.confirm {
      old @cursor
    } else {
      none
    }

  claim buttons.up or buttons.down or @cursor is none or @cursor == old @cursor
  claim @answer is none or @cursor is none

  pressed = newly_pressed(@held, buttons)
  is_hurried = buttons.hurry or buttons.skip
  @held = buttons
  @cue = none
  @answer = none
  @canvas.begin_frame()
  @actor.begin_frame()

  // Cutting a wait short takes a frame too, so that the same press can't also pass a prompt.
  if @wait > 0 {
    @wait = if is_hurried { 0 } else { @wait - 1 }
    return
  }

  tile_rows = tape.font.tile_rows()
  match tape.ops[@at] {
    :letter(_) | :pause(_) | :cue(_) | :mood(_) => @type_text(tape, is_hurried)
    :turn(speaker, mood) => {
      @actor = Actor.new(speaker, mood)
      @remove_rows(0, max_rows)
    }
    :clear => @remove_rows(tile_rows, max_rows - tile_rows)
    :scroll => {
      @scroll += if is_hurried { hurried_scroll_speed } else { scroll_speed }
      if @scroll >= tile_rows * tile_size { @remove_rows(tile_rows, tile_rows) }
    }
    :prompt => if pressed.confirm or buttons.skip { @at += 1 }
    :choice(number) => @choose(tape, tape.choices[number], pressed)
    :goto(scene) => @start(tape, scene)
    :stop => {}
  }
}

// Ends the wait at once and returns its length, so that a scene with long pauses is quick to time.
pub fn Player.drop_wait(edit self) -> Size { replace(edit @wait, 0) }

fn newly_pressed(before: Buttons, now: Buttons) -> Buttons {
  Buttons {
    confirm: now.confirm and not before.confirm,
    up: now.up and not before.up,
    down: now.down and not before.down,
  }
}

// Plays ops until one takes time, or needs a frame of its own, or there are too few uploads left.
fn Player.type_text(edit self, tape: Tape, is_hurried: Bool) {
  require @at <= tape.ops.size, @cue is none

  claim @canvas.adds_to(old @canvas)
  claim old @at <= @at <= tape.ops.size
  claim every at in old @at..@at { @has_played(tape, at, false) }
  claim if @cue is some(label) { old @at < @at and tape.ops[@at - 1] == :cue(label) }

  loop {
    invariant @canvas.adds_to(old @canvas) and @cue is none
    invariant every at in old @at..@at { @has_played(tape, at, false) }
    decreases tape.ops.size - @at

    var frames: Size = 0
    match tape.ops[@at] {
      :letter(letter) => {
        if not @draw(tape, letter) { return }
        @speak(tape, letter)
        frames = letter.frames
      }
      :pause(length) => frames = length
      :mood(mood) => @actor.mood = mood
      // A cue ends its frame, so it fires with the same letters showing at any speed.
      :cue(label) => {
        @cue = label
        @at += 1
        return
      }
      :turn(_, _) | :clear | :scroll | :prompt | :choice(_) | :goto(_) | :stop => return
    }

    @at += 1
    if frames > 0 and not is_hurried {
      @wait = frames - 1
      return
    }
  }
}

fn Player.draw(edit self, tape: Tape, letter: Letter) -> Bool {
  @canvas.draw(corner_of(letter), tape.font.glyphs[letter.glyph].stamp(Int(letter.x) % tile_size))
}

fn corner_of(letter: Letter) -> Int { Int(letter.row) * max_columns + Int(letter.x) / tile_size }

fn Player.speak(edit self, tape: Tape, letter: Letter) {
  speaker = @actor.speaker else return
  if tape.voices[speaker].pitch is some(pitch) and letter.note is some(note) {
    @actor.say(pitch, note)
  }
}

// Finishes an op that takes text away.
fn Player.remove_rows(edit self, first: Size, count: Size) {
  @canvas.remove_rows(first, count)
  @scroll = 0
  @at += 1
}

// A choice opens with the cursor on nothing, so that someone who is tapping the confirm button to
// get through the text can't answer it by accident.
fn Player.choose(edit self, tape: Tape, answers: [Answer], pressed: Buttons) {
  if pressed.confirm and @cursor is some(chosen) {
    @answer = chosen
    @start(tape, answers[chosen].scene)
  } else if pressed.down {
    @cursor = if @cursor is some(option) { (option + 1) % answers.size } else { 0 }
  } else if pressed.up {
    @cursor = ((@cursor else 0) + answers.size - 1) % answers.size
  }
}

// Whether this frame shows the effect of the op at `at`, which it has passed.
spec fn Player.has_played(self, tape: Tape, at: Int, may_turn_page: Bool) -> Bool {
  0 <= at < tape.ops.size and match tape.ops[at] {
    :letter(letter) => letter.glyph < tape.font.glyphs.size
      and @canvas.shows(
        corner_of(letter),
        tape.font.glyphs[letter.glyph].stamp(Int(letter.x) % tile_size),
      )
    :cue(label) => @cue == label and at == @at - 1
    :prompt => may_turn_page
    :choice(_) | :goto(_) | :stop => false
    :pause(_) | :mood(_) | :turn(_, _) | :clear | :scroll => true
  }
}
