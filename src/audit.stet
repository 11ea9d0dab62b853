// Finds the scenes that run too long, by playing each one on the real player.

import ./loops { starts_loop }
import ./player { Buttons, Player }
import ./tape { Tape, Track }

// For a scene that doesn't give its own. At 60 frames a second, 1800 is half a minute.
pub data Limits { frames: Size = 1800, pages: Size = 8 }

// How long a scene takes if the player never hurries, and turns each page as soon as it's offered.
// It runs until its last page is turned or its options are showing. `pages` counts the times that
// it stops for the player, so it includes a choice.
pub data Length { frames: Size, pages: Size }

// `line` is a line of the script.
pub data Warning { line: Int, concern: Concern }

pub type Concern =
  | too_many_frames(Overrun)
  | too_many_pages(Overrun)
  | word_split(Text)
  // Words that unbreakable spaces join, which don't fit on a line together.
  | broken_at_space(Text)
  | endless_loop(scene: Text)

pub data Overrun { scene: Text, actual: Size, limit: Size }

pub Warning is Shown {
  fn text(self) -> Text {
    message: Text = match @concern {
      :too_many_frames(overrun) => overrun.describe("frame")
      :too_many_pages(overrun) => overrun.describe("page")
      :word_split(word) => "`{word}` is wider than a line, so it's split"
      :broken_at_space(words) => "`{words}` is wider than a line, so it's broken at a space"
      :endless_loop(scene) => "scene `{scene}` is in a loop of @gotos that never ends"
    }

    "line {@line}: {message}"
  }
}

fn Overrun.describe(self, unit: Str) -> Text {
  "scene `{@scene}` takes {@actual.with_noun(unit, "{unit}s")}, and its limit is {@limit.with_commas()}"
}

// They're in the order of the script's lines.
pub fn warnings(tape: Tape, limits: Limits) -> List<Warning> {
  proved require tape.is_playable()

  claim are_exact(tape, limits, tape.tracks.size, result)
  claim name_each_loop(tape.tracks, tape.gotos(), result)

  var found = tape.tracks.flat_map(track => track.too_wide).map(wide => Warning {
    line: wide.line,
    concern: if wide.is_joined { :broken_at_space(wide.text) } else { :word_split(wide.text) },
  })

  loop_starts = loops.find_starts(tape.gotos())
  for number, track in tape.tracks {
    invariant are_exact(tape, limits, number, found)
    invariant name_each_loop(tape.tracks[..number], tape.gotos(), found)

    length = measure(tape, u32(number))
    if overrun(track.name, length.frames, track.max_frames else limits.frames) is some(frames) {
      found.push(Warning { line: track.line, concern: :too_many_frames(frames) })
    }

    if overrun(track.name, length.pages, track.max_pages else limits.pages) is some(pages) {
      found.push(Warning { line: track.line, concern: :too_many_pages(pages) })
    }

    if loop_starts[number] {
      found.push(Warning { line: track.line, concern: :endless_loop(track.name) })
    }
  }

  found.sort_by(warning => warning.line)
  found
}

fn overrun(scene: Str, actual: Size, limit: Size) -> Overrun? {
  if actual > limit { Overrun { scene, actual, limit } } else { none }
}

pub fn measure(tape: Tape, scene: u32) -> Length {
  proved require tape.is_playable(), scene < tape.tracks.size

  claim terminates
  claim result.frames == time_of(tape, scene).frames and result.pages == time_of(tape, scene).pages

  track = tape.tracks[scene]
  var player = started(tape, scene), frames = 0, pages = 0
  while player.at < track.last() {
    invariant player.is_within(tape, track) and player.wait == 0
    invariant frames + time_left(tape, track, player).frames == time_of(tape, scene).frames
    invariant pages + time_left(tape, track, player).pages == time_of(tape, scene).pages
    decreases (track.last() - player.at, 16 - player.scroll, Int(player.held.confirm))

    buttons = patient_buttons(player)
    player.step(tape, buttons)
    proof wait_takes_its_frames(tape, track, player)
    frames += 1 + player.sit_out_wait()
    pages += Int(buttons.confirm)
  }

  Length { frames, pages: pages + Int(track.ops[track.last()] is :choice) }
}

fn started(tape: Tape, scene: u32) -> Player {
  proved require tape.is_playable(), scene < tape.tracks.size

  var player = Player.new(tape)
  player.start(scene)
  player
}

// Someone who never hurries, and turns each page as soon as it's offered.
fn patient_buttons(player: Player) -> Buttons {
  proved require player.at < player.track.ops.size

  // `time_of` uses these too, so it can't show that they're the right buttons.
  claim not (result.hurry or result.skip)
  claim if result.confirm { player.status() is :prompting }
  claim never panics

  Buttons { confirm: player.status() is :prompting and not player.held.confirm }
}

// Of the first `scenes` scenes, each that's over a limit is warned of, and no other is. A scene's
// own limits come first.
pub spec fn are_exact(tape: Tape, limits: Limits, scenes: Int, warnings: [Warning]) -> Bool {
  0 <= scenes <= tape.tracks.size
    and (every scene in 0..scenes {
      track = tape.tracks[scene]
      time = time_of(tape, scene)
      (time.frames <= (track.max_frames else limits.frames) or any warning in warnings {
        warning.concern is :too_many_frames(_) and warning.is_true_of(track, time, limits)
      })
        and (time.pages <= (track.max_pages else limits.pages) or any warning in warnings {
          warning.concern is :too_many_pages(_) and warning.is_true_of(track, time, limits)
        })
    })
    and every warning in warnings {
      warning.concern is not (:too_many_frames(_) | :too_many_pages(_)) or any scene in 0..scenes {
        warning.is_true_of(tape.tracks[scene], time_of(tape, scene), limits)
      }
    }
}

spec fn Warning.is_true_of(self, track: Track, time: Time, limits: Limits) -> Bool {
  @line == track.line and match @concern {
    :too_many_frames(over) => over.scene == track.name
      and over.actual == time.frames
      and over.limit == (track.max_frames else limits.frames)
      and over.actual > over.limit
    :too_many_pages(over) => over.scene == track.name
      and over.actual == time.pages
      and over.limit == (track.max_pages else limits.pages)
      and over.actual > over.limit
    :word_split(_) | :broken_at_space(_) | :endless_loop(_) => false
  }
}

// Each of these scenes that starts a loop is warned of once, and no other is.
pub spec fn name_each_loop(tracks: [Track], gotos: [u32?], warnings: [Warning]) -> Bool {
  warnings.count(warning => warning.concern is :endless_loop(_))
      == range_list(0, tracks.size).count(scene => starts_loop(gotos, scene))
    and (every scene, track in tracks {
      not starts_loop(gotos, scene) or any warning in warnings { warning.is_of_loop_at(track) }
    })
    and every warning in warnings {
      warning.concern is not :endless_loop(_)
        or any scene, track in tracks { starts_loop(gotos, scene) and warning.is_of_loop_at(track) }
    }
}

spec fn Warning.is_of_loop_at(self, track: Track) -> Bool {
  @line == track.line and @concern is :endless_loop(scene) and scene == track.name
}

pub spec data Time { frames: Int, pages: Int }

// How long a scene takes on the real player, one step at a time.
pub spec fn time_of(tape: Tape, scene: Int) -> Time {
  if not tape.is_playable() or scene < 0 or scene >= min(tape.tracks.size, 1 << 32) {
    return Time { frames: 0, pages: 0 }
  }

  time_left(tape, tape.tracks[scene], started(tape, u32(scene)))
}

spec fn time_left(tape: Tape, track: Track, player: Player) -> Time {
  decreases (
    max(track.last() - player.at, 0),
    player.wait,
    max(16 - player.scroll, 0),
    Int(player.held.confirm),
  )

  if not player.is_within(tape, track) { return Time { frames: 0, pages: 0 } }
  if player.at == track.last() and player.wait == 0 {
    return Time { frames: 0, pages: Int(track.ops[track.last()] is :choice) }
  }

  buttons = patient_buttons(player)
  rest = time_left(tape, track, player.after_step(tape, buttons))
  Time { frames: 1 + rest.frames, pages: Int(buttons.confirm) + rest.pages }
}

proof fn wait_takes_its_frames(tape: Tape, track: Track, player: Player) {
  require player.is_within(tape, track)
  decreases player.wait

  spec later = player.after_waiting(player.wait)
  claim later.is_within(tape, track)
  claim time_left(tape, track, player).frames == player.wait + time_left(tape, track, later).frames
  claim time_left(tape, track, player).pages == time_left(tape, track, later).pages

  if player.wait == 0 { return }
  next = player.after_step(tape, Buttons {})
  wait_takes_its_frames(tape, track, next)
  prove identical(next.after_waiting(next.wait), later)
}
