// Plays a tape, a frame at a time. Its state has a fixed size.

import ./actor { Actor }
import ./canvas { Canvas, map_size, max_columns, max_rows, stamp_ink }
import ./glyph { stamp_is_within, tile_size }
import ./picture { ink_after, is_in_window, is_read, line_size, rules_at }
import ./tape { Letter, Tag, Tape, Track, is_scene, stopped_at }

// In pixels for each frame.
const scroll_speed = 2
const hurried_scroll_speed = 8

// The buttons that are down during a frame. The unit works out for itself when one is first
// pressed.
pub data Buttons {
  confirm: Bool = false,  // Turns the page, or takes the option at the cursor.
  up: Bool = false,
  down: Bool = false,
  hurry: Bool = false,  // Types as fast as uploads allow, and leaves out pauses.
  skip: Bool = false,   // Hurries, and turns pages too.
}

pub type Status = typing | scrolling | prompting | choosing | done

pub type Player {
  pub readonly canvas: Canvas,
  pub readonly scene: u32? = none,

  // A scene takes its track from the tape at its first step, and keeps it to its end. Until then,
  // `at` is 0, and this is still the last track, which has the labels of the cue and the mood.
  pub readonly track: Frozen<Track>,
  pub readonly at: Size = stopped_at,  // The next op.
  pub readonly wait: Size = 0,         // The frames that have to pass before it.
  pub readonly scroll: Size = 0,
  pub readonly cursor: Size? = none,
  pub readonly actor: Actor = Actor.new(),
  pub readonly held: Buttons = Buttons {},

  // These last for one frame.
  pub readonly cue: u32? = none,
  pub readonly answer: Size? = none,
}

pub fn Player.new(tape: Tape) -> Player {
  proved require tape.is_playable()

  claim result.is_on(tape) and result.at == stopped_at and result.shows_track(tape)

  Player { canvas: Canvas.new(tape.window.tiles, tape.window.uploads), track: tape.closing }
}

// Drops whatever was playing. The scene's first ops empty the window.
pub fn Player.start(edit self, scene: u32?) {
  claim @is_about_to_play(scene)

  @scene = scene
  @at = 0
  @wait = 0
  @cursor = none
}

pub fn Player.status(self) -> Status {
  if @wait > 0 { return :typing }
  match @track.ops[@at] {
    :scroll => :scrolling
    :prompt => :prompting
    :choice => :choosing
    :stop => :done
    :letter(_) | :hyphen(_) | :tag(_) | :turn(_, _) | :clear | :goto(_) => :typing
  }
}

// A frame either draws or takes text away, and never both. So however hard the player hurries, each
// letter is on the screen for a frame, and a tile is off the screen for a frame before it's reused.
pub fn Player.step(edit self, tape: Tape, buttons: Buttons) {
  proved require tape.is_playable(), @is_on(tape)

  spec track = (old self).next_track(tape)
  spec first = track.ops[old @at]
  spec is_pressed = buttons.confirm and not old @held.confirm
  spec has_jumped = (old self).will_jump(tape, buttons)

  claim never panics
  claim @is_on(tape) and @held == buttons

  // No tile is reused while it's visible.
  claim @canvas.safely_follows(old @canvas)

  // Whatever the buttons, the track runs forward, and no op is passed without having its effect.
  claim has_jumped or (identical(@track.value, track) and @scene == old @scene and @at > 0)
  claim has_jumped
    or (old @at <= @at
      and every at in old @at..@at { @has_played(tape, at, is_pressed or buttons.skip) })

  // The window shows just what the ops that it has passed put there. A jump leaves it as it was.
  claim if has_jumped {
    @canvas.map == old @canvas.map and @canvas.patterns == old @canvas.patterns and @cue is none
  } else {
    @shows_track(tape)
  }

  claim if has_jumped and first is :goto(scene) { @is_about_to_play(scene) }
  claim if first is :choice and @answer is some(option) {
    @is_about_to_play(track.answers[option].scene)
  }

  // It only stands still when it's waiting for the player, or has finished.
  claim match (old self).status() {
    :typing | :scrolling => has_jumped or @is_ahead_of(old self)
    :prompting => @at == old @at + Int(is_pressed or buttons.skip) and @wait == 0
    :choosing | :done => has_jumped or @at == old @at
  }

  claim if old @wait > 0 and buttons == Buttons {} { identical(self, (old self).after_waiting(1)) }

  // A cue only fires in the frame that passes it.
  claim if @cue is some(label) {
    old @at < @at <= @track.ops.size and @track.ops[@at - 1] == :tag(:cue(label))
  }

  // It takes a new press of confirm to answer a choice, and up or down to put the cursor on one.
  claim @answer
    == if first is :choice and old @wait == 0 and is_pressed { old @cursor } else { none }
  claim buttons.up or buttons.down or @cursor is none or @cursor == old @cursor
  claim @answer is none or @cursor is none
  claim if (old self).status() is :choosing
      and @answer is none
      and ((buttons.up and not old @held.up) or (buttons.down and not old @held.down)) {
    @cursor is not none
  }

  pressed = newly_pressed(@held, buttons)
  is_hurried = buttons.hurry or buttons.skip
  @begin_frames(1, buttons)

  // Cutting a wait short takes a frame too, so that the same press can't also pass a prompt.
  if @wait > 0 {
    @wait = if is_hurried { 0 } else { @wait - 1 }
    return
  }

  if @at == 0 {
    @actor.begin_scene()

    // A scene with no pages leaves the portrait as it is, so the last track has to stay.
    if tape.track_of(@scene).ops[0] is :goto(scene) {
      @start(scene)
      return
    }

    @track = tape.track_of(@scene)
  }

  tile_rows = tape.font.tile_rows()
  match @track.ops[@at] {
    :letter(_) | :hyphen(_) | :tag(_) => @type_text(tape, is_hurried)
    :turn(speaker, mood) => {
      @actor.begin_turn(speaker, mood)
      @remove_rows(0, max_rows)
    }
    :clear => @remove_rows(tile_rows, max_rows - tile_rows)
    :scroll => {
      @scroll += if is_hurried { hurried_scroll_speed } else { scroll_speed }
      if @scroll >= tile_rows * tile_size { @remove_rows(tile_rows, tile_rows) }
    }
    :prompt => if pressed.confirm or buttons.skip { @at += 1 }
    :choice => @choose(pressed)
    :goto(scene) => @start(scene)
    :stop => {}
  }
}

fn Player.begin_frames(edit self, frames: Size, buttons: Buttons) {
  @held = buttons
  @cue = none
  @answer = none
  @canvas.begin_frame()
  @actor.pass_time(frames)
}

// Runs all of a wait's frames at once and returns how many there were, so that a scene with long
// pauses is quick to time.
pub fn Player.sit_out_wait(edit self) -> Size {
  claim result == old @wait and identical(self, (old self).after_waiting(result))

  if @wait > 0 { @begin_frames(@wait, Buttons {}) }
  replace(edit @wait, 0)
}

fn newly_pressed(before: Buttons, now: Buttons) -> Buttons {
  Buttons {
    confirm: now.confirm and not before.confirm,
    up: now.up and not before.up,
    down: now.down and not before.down,
  }
}

// Plays ops until one takes time, or needs a frame of its own, or there are too few uploads left.
fn Player.type_text(edit self, tape: Tape, is_hurried: Bool) {
  proved require @at <= @track.ops.size, @cue is none
  proved require tape.is_playable(), @is_on(tape), @shows_track(tape), @cursor is none, @scroll == 0

  claim never panics
  claim terminates
  claim @is_on(tape) and @shows_track(tape)
  claim if old @canvas.queued == 0 and @track.ops[old @at] is :letter(_) | :hyphen(_) | :tag(_) {
    @at > old @at
  }

  claim @canvas.adds_to(old @canvas)
  claim old @at <= @at <= @track.ops.size
  claim every at in old @at..@at { @has_played(tape, at, false) }
  claim if @cue is some(label) { old @at < @at and @track.ops[@at - 1] == :tag(:cue(label)) }

  loop {
    invariant @canvas.adds_to(old @canvas) and @cue is none
    invariant every at in old @at..@at { @has_played(tape, at, false) }
    invariant @is_on(tape) and @shows_track(tape)
    invariant @at > old @at or (@at == old @at and @canvas.queued == old @canvas.queued)
    decreases @track.ops.size - @at

    var frames: Size = 0
    match @track.ops[@at] {
      :letter(letter) | :hyphen(letter) => {
        if not @draw(tape, letter) { return }
        @speak(tape, letter)
        frames = letter.frames
      }
      :tag(tag) => frames = @act_on(tag)
      :turn(_, _) | :clear | :scroll | :prompt | :choice | :goto(_) | :stop => return
    }

    @at += 1
    if frames > 0 and not is_hurried {
      @wait = frames - 1
      return
    }

    // A cue ends its frame, so it fires with the same letters showing at any speed.
    if @cue is not none { return }
  }
}

// Returns the frames that the tag takes.
fn Player.act_on(edit self, tag: Tag) -> Size {
  match tag {
    :pause(length) => return length
    :mood(mood) => @actor.mood = mood
    :cue(label) => @cue = label
  }

  0
}

fn Player.draw(edit self, tape: Tape, letter: Letter) -> Bool {
  proved require tape.is_playable(),
    @is_on(tape),
    @shows_track(tape),
    @track.ops[@at] == :letter(letter) or @track.ops[@at] == :hyphen(letter)

  claim never panics
  claim @canvas.adds_to(old @canvas) and stays_in_window(@canvas, tape)
  claim if old @canvas.queued == 0 { result }
  claim if result {
    @shows_up_to(tape, @at + 1) and @has_played(tape, @at, false)
  } else {
    identical(@canvas, old @canvas)
  }

  proof rules_at(tape.font, tape.window, @track.ops, @at)

  // A hyphen keeps a letter's rules. Without this step, `audit.time_left` isn't proved to end.
  prove picture.may_follow(tape.font, tape.window, @track.ops[..@at], :letter(letter))
  proof stamp_is_within(
    tape.font.glyphs[letter.glyph],
    tape.font.tile_rows(),
    Int(letter.x) % tile_size,
  )
  spec stamp = tape.font.glyphs[letter.glyph].stamp(Int(letter.x) % tile_size)
  prove every place in 0..map_size {
    ink_after(tape.font, @track.ops[..@at + 1], place)
      == @canvas.ink(place) | stamp_ink(stamp, corner_of(letter), place)
  }

  proof count_same(
    range_list(0, map_size),
    place => ink_after(tape.font, @track.ops[..@at + 1], place) != 0,
    place => @canvas.ink(place) | stamp_ink(stamp, corner_of(letter), place) != 0,
  )
  @canvas.draw(corner_of(letter), tape.font.glyphs[letter.glyph].stamp(Int(letter.x) % tile_size))
}

fn corner_of(letter: Letter) -> Int { Int(letter.row) * max_columns + Int(letter.x) / tile_size }

fn Player.speak(edit self, tape: Tape, letter: Letter) {
  proved require if @actor.speaker is some(speaker) { speaker < tape.voices.size }

  speaker = @actor.speaker else return
  if tape.voices[speaker].pitch is some(pitch) and letter.note is some(note) {
    @actor.say(pitch, note)
  }
}

// Finishes an op that takes text away.
fn Player.remove_rows(edit self, first: Size, count: Size) {
  proved require first + count <= max_rows, @at < 1 << 48

  @canvas.remove_rows(first, count)
  @scroll = 0
  @at += 1
}

// A choice opens with the cursor on nothing, so that someone who is tapping the confirm button to
// get through the text can't answer it by accident.
fn Player.choose(edit self, pressed: Buttons) {
  proved require (@cursor else 0) < @track.answers.size

  options = @track.answers.size
  if pressed.confirm and @cursor is some(chosen) {
    @answer = chosen
    @start(@track.answers[chosen].scene)
  } else if pressed.down {
    @cursor = if @cursor is some(option) { (option + 1) % options } else { 0 }
  } else if pressed.up {
    @cursor = ((@cursor else 0) + options - 1) % options
  }
}

// What holds between frames. Only after a jump can the window differ from the track's picture, and
// then it's emptied before anything is drawn.
pub spec fn Player.is_on(self, tape: Tape) -> Bool {
  op = @track.ops.get(@at) else return false
  tape.can_play(@track)
    and is_scene(@scene, tape.tracks.size)
    and @canvas.capacity == tape.window.tiles
    and @canvas.budget == tape.window.uploads
    and stays_in_window(@canvas, tape)
    and (if @at == 0 { @wait == 0 } else { @shows_track(tape) })
    and @scroll < tape.font.tile_rows() * tile_size
    and (@scroll == 0 or @at == 0 or (op is :scroll and @wait == 0))
    and (if @cursor is some(option) {
      op is :choice and option < @track.answers.size and @wait == 0
    })
    and (if @actor.speaker is some(speaker) {
      speaker < tape.voices.size and @actor.mood < @track.labels.size
    })
    and if @cue is some(label) { label < @track.labels.size }
}

// The scene's first step comes next.
pub spec fn Player.is_about_to_play(self, scene: u32?) -> Bool { @scene == scene and @at == 0 }

// The track that the next step plays.
pub spec fn Player.next_track(self, tape: Tape) -> Track {
  if @at > 0 { return @track.value }
  if @scene is some(number) and number < tape.tracks.size {
    tape.tracks[number].value
  } else {
    tape.closing.value
  }
}

pub spec fn Player.shows_track(self, tape: Tape) -> Bool { @shows_up_to(tape, @at) }

spec fn Player.shows_up_to(self, tape: Tape, at: Int) -> Bool {
  0 <= at <= @track.ops.size and every place in 0..map_size {
    @canvas.ink(place) == ink_after(tape.font, @track.ops[..at], place)
  }
}

spec fn stays_in_window(canvas: Canvas, tape: Tape) -> Bool {
  every place in 0..map_size {
    canvas.ink(place) == 0 or is_in_window(tape.font, tape.window, place)
  }
}

pub spec fn Player.is_within(self, tape: Tape, track: Track) -> Bool {
  tape.is_playable() and @is_on(tape) and identical(@next_track(tape), track)
}

// The player after one more frame, for claims to use.
pub fn Player.after_step(self, tape: Tape, buttons: Buttons) -> Player {
  proved require tape.is_playable(), @is_on(tape)

  claim never panics
  claim terminates

  var later = copy self
  later.step(tape, buttons)
  later
}

// The player after some frames of its wait, with no button down.
pub fn Player.after_waiting(self, frames: Size) -> Player {
  var later = copy self
  if 0 < frames <= @wait {
    later.begin_frames(frames, Buttons {})
    later.wait -= frames
  }

  later
}

// The next frame takes a :goto, or answers a choice.
pub spec fn Player.will_jump(self, tape: Tape, buttons: Buttons) -> Bool {
  (@next_track(tape).ops.get(@at) is some(:goto(_)) and @wait == 0)
    or (@cursor is not none and buttons.confirm and not @held.confirm)
}

// It's at a later op, or nearer to the end of a wait or a scroll, which can't go on for ever.
pub spec fn Player.is_ahead_of(self, before: Player) -> Bool {
  @at > before.at
    or (@at == before.at
      and (@wait < before.wait or (@wait == before.wait and @scroll > before.scroll)))
}

// Whether this frame shows the effect of the op at `at`, which it has passed.
pub spec fn Player.has_played(self, tape: Tape, at: Int, may_turn_page: Bool) -> Bool {
  0 <= at < @track.ops.size and match @track.ops[at] {
    :letter(letter) | :hyphen(letter) => letter.glyph < tape.font.glyphs.size
      and @canvas.shows(
        corner_of(letter),
        tape.font.glyphs[letter.glyph].stamp(Int(letter.x) % tile_size),
      )
    :tag(:cue(label)) => @cue == label and at == @at - 1
    :prompt => may_turn_page
    :choice | :goto(_) | :stop => false
    :tag(:pause(_) | :mood(_)) | :turn(_, _) | :clear | :scroll => true
  }
}
