// Finds the scenes that run too long, by playing each one on the real player.

import ./player { Buttons, Player }
import ./tape { Tape }

// For a scene that doesn't give its own. At 60 frames a second, 1800 is half a minute.
pub data Limits { frames: Size = 1800, pages: Size = 8 }

// How long a scene takes if the player never hurries, and turns each page as soon as it's offered.
// It runs until its last page is turned or its options are showing. `pages` counts the times that
// it stops for the player, so it includes a choice.
pub data Length { frames: Size, pages: Size }

// `line` is a line of the script.
pub data Warning { line: Int, concern: Concern }

pub type Concern = too_many_frames(Overrun) | too_many_pages(Overrun) | word_split(Text)

pub data Overrun { scene: Text, actual: Size, limit: Size }

pub Warning is Shown {
  fn text(self) -> Text {
    message: Text = match @concern {
      :too_many_frames(overrun) => overrun.describe("frame")
      :too_many_pages(overrun) => overrun.describe("page")
      :word_split(word) => "`{word}` is wider than a line, so it's split"
    }

    "line {@line}: {message}"
  }
}

fn Overrun.describe(self, unit: Str) -> Text {
  "scene `{@scene}` takes {@actual.with_noun(unit, "{unit}s")}, and its limit is {@limit.with_commas()}"
}

// They're in the order of the script's lines.
pub fn warnings(tape: Tape, limits: Limits) -> List<Warning> {
  proved require tape.is_playable()

  var found =
    tape.split_words.map(split => Warning { line: split.line, concern: :word_split(split.word) })
  for number, track in tape.tracks {
    length = measure(tape, u32(number))
    if overrun(track.name, length.frames, track.max_frames else limits.frames) is some(frames) {
      found.push(Warning { line: track.line, concern: :too_many_frames(frames) })
    }

    if overrun(track.name, length.pages, track.max_pages else limits.pages) is some(pages) {
      found.push(Warning { line: track.line, concern: :too_many_pages(pages) })
    }
  }

  found.sort_by(warning => warning.line)
  found
}

fn overrun(scene: Str, actual: Size, limit: Size) -> Overrun? {
  if actual > limit { Overrun { scene, actual, limit } } else { none }
}

pub fn measure(tape: Tape, scene: u32) -> Length {
  proved require tape.is_playable(), scene < tape.tracks.size

  last = tape.tracks[scene].last
  var player = Player.new(tape), frames = 0, pages = Int(tape.ops[last] is :choice(_))
  player.start(tape, scene)
  while player.at < last {
    invariant player.is_on(tape)

    is_prompting = player.status(tape) is :prompting
    player.step(tape, Buttons { confirm: is_prompting })
    frames += 1 + player.drop_wait()
    pages += Int(is_prompting)
  }

  Length { frames, pages }
}
