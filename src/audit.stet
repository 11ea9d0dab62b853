// Finds the scenes that run too long, by playing each one on the real player.

import ./player { Buttons, Player }
import ./tape { Tape, Track }

// For a scene that doesn't give its own. At 60 frames a second, 1800 is half a minute.
pub data Limits { frames: Size = 1800, pages: Size = 8 }

// How long a scene takes if the player never hurries, and turns each page as soon as it's offered.
// It runs until its last page is turned or its options are showing. `pages` counts the times that
// it stops for the player, so it includes a choice.
pub data Length { frames: Size, pages: Size }

// `line` is a line of the script.
pub data Warning { line: Int, concern: Concern }

pub type Concern = too_many_frames(Overrun) | too_many_pages(Overrun) | word_split(Text)

pub data Overrun { scene: Text, actual: Size, limit: Size }

pub Warning is Shown {
  fn text(self) -> Text {
    message: Text = match @concern {
      :too_many_frames(overrun) => overrun.describe("frame")
      :too_many_pages(overrun) => overrun.describe("page")
      :word_split(word) => "`{word}` is wider than a line, so it's split"
    }

    "line {@line}: {message}"
  }
}

fn Overrun.describe(self, unit: Str) -> Text {
  "scene `{@scene}` takes {@actual.with_noun(unit, "{unit}s")}, and its limit is {@limit.with_commas()}"
}

// They're in the order of the script's lines.
pub fn warnings(tape: Tape, limits: Limits) -> List<Warning> {
  proved require tape.is_playable()

  var found =
    tape.split_words.map(split => Warning { line: split.line, concern: :word_split(split.word) })
  for number, track in tape.tracks {
    length = measure(tape, u32(number))
    if overrun(track.name, length.frames, track.max_frames else limits.frames) is some(frames) {
      found.push(Warning { line: track.line, concern: :too_many_frames(frames) })
    }

    if overrun(track.name, length.pages, track.max_pages else limits.pages) is some(pages) {
      found.push(Warning { line: track.line, concern: :too_many_pages(pages) })
    }
  }

  found.sort_by(warning => warning.line)
  found
}

fn overrun(scene: Str, actual: Size, limit: Size) -> Overrun? {
  if actual > limit { Overrun { scene, actual, limit } } else { none }
}

pub fn measure(tape: Tape, scene: u32) -> Length {
  proved require tape.is_playable(), scene < tape.tracks.size

  claim terminates
  claim result.frames == time_of(tape, scene).frames and result.pages == time_of(tape, scene).pages

  track = tape.tracks[scene]
  var player = started(tape, scene), frames = 0, pages = 0
  while player.at < track.last {
    invariant player.is_within(tape, track) and player.wait == 0
    invariant frames + time_left(tape, track, player).frames == time_of(tape, scene).frames
    invariant pages + time_left(tape, track, player).pages == time_of(tape, scene).pages
    decreases (track.last - player.at, 16 - player.scroll, Int(player.held.confirm))

    buttons = patient_buttons(tape, player)
    player.step(tape, buttons)
    proof wait_takes_its_frames(tape, track, player)
    frames += 1 + player.sit_out_wait()
    pages += Int(buttons.confirm)
  }

  Length { frames, pages: pages + Int(tape.ops[track.last] is :choice(_)) }
}

fn started(tape: Tape, scene: u32) -> Player {
  proved require tape.is_playable(), scene < tape.tracks.size

  var player = Player.new(tape)
  player.start(tape, scene)
  player
}

// Someone who never hurries, and turns each page as soon as it's offered.
fn patient_buttons(tape: Tape, player: Player) -> Buttons {
  proved require player.is_on(tape)

  claim never panics

  Buttons { confirm: player.status(tape) is :prompting and not player.held.confirm }
}

pub spec data Time { frames: Int, pages: Int }

// How long a scene takes on the real player, one step at a time.
pub spec fn time_of(tape: Tape, scene: Int) -> Time {
  if not tape.is_playable() or scene < 0 or scene >= min(tape.tracks.size, 1 << 32) {
    return Time { frames: 0, pages: 0 }
  }

  time_left(tape, tape.tracks[scene], started(tape, u32(scene)))
}

spec fn time_left(tape: Tape, track: Track, player: Player) -> Time {
  decreases (
    max(track.last - player.at, 0),
    player.wait,
    max(16 - player.scroll, 0),
    Int(player.held.confirm),
  )

  if not player.is_within(tape, track) { return Time { frames: 0, pages: 0 } }
  if player.at == track.last and player.wait == 0 {
    return Time { frames: 0, pages: Int(tape.ops[track.last] is :choice(_)) }
  }

  buttons = patient_buttons(tape, player)
  rest = time_left(tape, track, player.after_step(tape, buttons))
  Time { frames: 1 + rest.frames, pages: Int(buttons.confirm) + rest.pages }
}

proof fn wait_takes_its_frames(tape: Tape, track: Track, player: Player) {
  require player.is_within(tape, track)
  decreases player.wait

  spec later = player.after_waiting(player.wait)
  claim later.is_within(tape, track)
  claim time_left(tape, track, player).frames == player.wait + time_left(tape, track, later).frames
  claim time_left(tape, track, player).pages == time_left(tape, track, later).pages

  if player.wait == 0 { return }
  next = player.after_step(tape, Buttons {})
  wait_takes_its_frames(tape, track, next)
  prove identical(next.after_waiting(next.wait), later)
}
