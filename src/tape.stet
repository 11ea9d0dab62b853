// A tape is a script that has been laid out for one font and one window: a flat list of ops, with
// every line break, scroll and prompt already decided. So how fast it's played can't change them.

import ./actor { Note }
import ./canvas { TileCount, UploadCount, max_columns }
import ./font { Font }
import ./glyph { tile_size, tiles_touched }
import ./picture { keeps_rules }
import ./script { Ending, Link, Pitch, Script, end_target }
import ./wording { marks, ties_hold }
import ./typeset { TooWide }

// The narrowest window holds the widest letter beside a choice's cursor.
pub type Columns = Int where 3 <= it <= max_columns
pub type Lines = Int where 1 <= it <= 8

// The window has one more line above its `lines`, for the speaker's name.
pub data Window {
  columns: Columns = 18,  // Its width in tiles.
  lines: Lines = 3,
  tiles: TileCount = 128,  // The unit uses the tiles from 1 to this.
  uploads: UploadCount = 4,  // The most tiles that one frame may upload.
  letter_frames: u8 = 2,  // How long a letter takes. With 0, letters come as fast as uploads allow.
}

// `x` is in pixels from the window's left edge, and `row` is in tiles from its top. A letter
// with no note is silent.
pub data Letter {
  glyph: u32,
  frames: u8,
  note: Note?,
  x: u16 = 0,
  row: u8 = 0,
  is_tied: ProofOnly<Bool> = proof_only(false),  // It continues a word that fits on a line.
}

pub type Op =
  | letter(Letter)
  | pause(u16)
  | cue(u32)  // A position in `labels`, as a mood is.
  | mood(u32)
  | turn(speaker: u32?, mood: u32)  // Empties the whole window, and changes the portrait.
  | clear                           // Empties all but the speaker's name.
  | scroll
  | prompt
  | choice(u32)  // A position in `choices`.
  | goto(u32?)   // A scene. None closes the window.
  | stop

// The tape starts with two ops that close the window and then stop.
pub const closing_at = 0
pub const stopped_at = 1

pub data Voice { speaker: Text, pitch: Pitch? }

// `row` is the row of tiles that the option starts on.
pub data Answer { row: u8, scene: u32? }

// A scene's ops run from `start` to `last`, which is its only :goto or :choice.
pub data Track {
  name: Text,
  line: Int,
  max_frames: Size?,
  max_pages: Size?,
  start: Size,
  last: Size,
}

pub data Tape {
  font: Font,
  window: Window,
  ops: List<Op>,
  labels: List<Text>,
  voices: List<Voice>,
  choices: List<List<Answer>>,
  tracks: List<Track>,
  track_numbers: Map<Text, Size>,
  too_wide: List<TooWide>,
}

// Where each scene's @goto leads, if it has one to another scene or to itself.
pub fn Tape.gotos(self) -> List<u32?> {
  proved require @is_playable()

  // The claim about loops uses this too, so it can't show that these are the right links.
  claim result.size == @tracks.size and every scene, track in @tracks {
    match @ops[track.last] {
      :goto(target) => result[scene] == target
      else => result[scene] is none
    }
  }

  @tracks.map(track => if @ops[track.last] is :goto(scene) { scene } else { none })
}

// A `line` is a line of the script.
pub type LayoutError =
  | too_few_uploads(needed: Int)
  | too_few_tiles(needed: Int)
  | missing_glyph(line: Int, Char)
  | missing_name(line: Int, Text)
  | title_too_wide(line: Int)
  | choice_too_big(line: Int)

pub LayoutError is Shown {
  fn text(self) -> Text {
    match self {
      :too_few_uploads(needed) => "the font's widest letter needs {needed} uploads in one frame"
      :too_few_tiles(needed) => "a full line and the widest title need {needed} tiles"
      :missing_glyph(line, char) =>
        "line {line}: the font has no `{char}` (U+{Int(char).hex(4).upper_ascii()})"
      :missing_name(line, id) => "line {line}: no name was given for `{id}`"
      :title_too_wide(line) => "line {line}: the speaker's title doesn't fit on one line"
      :choice_too_big(line) =>
        "line {line}: the window has too few lines or tiles to show these options together"
    }
  }
}

// All that the player relies on. The layout is proved to make no other kind of tape.
pub spec fn Tape.is_playable(self) -> Bool {
  keeps_rules(@font, @window, @ops)
    and @has_uploads_for_any_letter()
    and are_labeled(@ops, @labels.size)
    and are_linked(@ops, @choices, @voices.size, @tracks.size)
    and is_closed(@ops)
    and (every track in @tracks { track.is_on(@ops) })
    and every name, number in @track_numbers {
      number < @tracks.size and @tracks[number].name == name
    }
}

spec fn Tape.has_uploads_for_any_letter(self) -> Bool {
  every glyph in @font.glyphs {
    every offset in 0..tile_size { tiles_touched(glyph.stamp(offset)) <= @window.uploads }
  }
}

// Where a scene starts, or where the window closes if there's none.
pub spec fn Tape.start_of(self, scene: u32?) -> Int {
  if scene is some(number) and number < @tracks.size { @tracks[number].start } else { closing_at }
}

pub spec fn are_labeled(ops: [Op], labels: Int) -> Bool {
  every op in ops {
    match op {
      :cue(label) | :mood(label) | :turn(some(_), label) => label < labels
      else => true
    }
  }
}

// Each speaker, choice and scene that's referred to exists, and each choice has an option.
pub spec fn are_linked(ops: [Op], choices: [List<Answer>], speakers: Int, scenes: Int) -> Bool {
  (every op in ops {
    match op {
      :turn(some(speaker), _) => speaker < speakers
      :choice(number) => number < choices.size
      :goto(some(scene)) => scene < scenes
      else => true
    }
  })
    and every answers in choices {
      not answers.is_empty() and every answer in answers {
        if answer.scene is some(scene) { scene < scenes }
      }
    }
}

// The tape can close the window, and can't be played past its end.
pub spec fn is_closed(ops: [Op]) -> Bool {
  ops.size > stopped_at
    and ops[closing_at] is :turn(none, _)
    and ops[stopped_at] is :stop
    and is_ending(ops[ops.size - 1])
}

pub spec fn is_ending(op: Op) -> Bool { op is :goto(_) | :choice(_) | :stop }

// A scene starts by emptying the window, unless it goes straight on to another.
pub spec fn Track.is_on(self, ops: [Op]) -> Bool {
  @start <= @last < ops.size
    and ops[@start] is :turn(_, _) | :goto(_)
    and ops[@last] is :goto(_) | :choice(_)
    and every at in @start..@last { not is_ending(ops[at]) }
}

// Each scene is a track with its name and limits, which leads where the script says.
pub spec fn Tape.has_scenes_of(self, script: Script) -> Bool {
  identical(@track_numbers, script.scene_numbers)
    and @tracks.size == script.scenes.size
    and every number, track in @tracks { track.is_of(script, number, @ops, @choices) }
}

// Each track has its scene's letters and cues in order, and splits no word that fits on a line.
pub spec fn Tape.has_wording_of(self, script: Script, names: Map<Text, Text>) -> Bool {
  ties_hold(@font, @ops) and every number, track in @tracks {
    track.start <= track.last <= @ops.size
      and number < script.scenes.size
      and marks(@labels, @ops[track.start..track.last]) == wording.of_scene(
        @font,
        names,
        script,
        script.scenes[number],
        @window.columns * tile_size,
      )
  }
}

pub spec fn Track.is_of(
  self,
  script: Script,
  number: Int,
  ops: [Op],
  choices: [List<Answer>],
) -> Bool {
  scene = script.scenes.get(number) else return false
  @name == scene.name
    and @line == scene.line
    and @max_frames == scene.max_frames
    and @max_pages == scene.max_pages
    and @last < ops.size
    and ends_as(script, scene.ending, ops[@last], choices)
}

pub spec fn ends_as(script: Script, ending: Ending, op: Op, choices: [List<Answer>]) -> Bool {
  match ending {
    :stop => op is :goto(none)
    :goto(link) => op is :goto(scene) and leads_to(script, link, scene)
    :choice(options) => op is :choice(number)
      and number < choices.size
      and choices[number].size == options.size
      and every at, option in options { leads_to(script, option.link, choices[number][at].scene) }
  }
}

pub spec fn leads_to(script: Script, link: Link, scene: u32?) -> Bool {
  number = scene else return link.target == end_target
  number < script.scenes.size and script.scenes[number].name == link.target
}
