// A tape is a script that has been laid out for one font and one window. Each scene is a track: a
// list of ops, with every line break, scroll and prompt already decided. So how fast it's played
// can't change them.

import ./actor { Note }
import ./canvas { TileCount, UploadCount, max_columns }
import ./font { Font }
import ./galley { Paragraph }
import ./glyph { tile_size, tiles_touched }
import ./picture { keeps_rules }
import ./script { Ending, Link, Pitch, Scene, Script, end_target }
import ./word { TooWide }
import ./wording { Mark, hyphens_end_lines, marks, reads_as, keeps_tie_and_dash_rules }

// The narrowest window holds the widest letter beside a choice's cursor.
pub type Columns = Int where 3 <= it <= max_columns
pub type Lines = Int where 1 <= it <= 8

// The window has one more line above its `lines`, for the speaker's title.
pub data Window {
  columns: Columns = 18,  // Its width in tiles.
  lines: Lines = 3,
  tiles: TileCount = 128,  // The unit uses the tiles from 1 to this.
  uploads: UploadCount = 4,  // The most tiles that one frame may upload.
  letter_frames: u8 = 2,  // How long a letter takes. With 0, letters come as fast as uploads allow.
}

// In pixels.
internal fn Window.line_width(self) -> Int { @columns * tile_size }

// `x` is in pixels from the window's left edge, and `row` is in tiles from its top. A letter
// with no note is silent.
pub data Letter {
  glyph: u32,
  frames: u8,
  note: Note?,
  x: u16 = 0,
  row: u8 = 0,
  is_tied: ProofOnly<Bool> = proof_only(false),  // It has to be beside the letter before it.
}

// What can come among letters and takes no room. A cue or a mood is a position in its track's
// `labels`. A [speed] needs no op, since it's in each letter's `frames`.
pub type Tag = pause(u16) | cue(u32) | mood(u32)

pub type Op =
  | letter(Letter)
  | hyphen(Letter)  // Added where a word is split, and typed as a letter is.
  | tag(Tag)
  | turn(speaker: u32?, mood: u32)  // Empties the whole window, and changes the portrait.
  | clear                           // Empties all but the speaker's title.
  | scroll
  | prompt
  | choice
  | goto(u32?)  // A scene. None closes the window.
  | stop

pub data Voice { speaker: Text, pitch: Pitch? }

// `row` is the row of tiles that the option starts on.
pub data Answer { row: u8, scene: u32? }

// A scene's last op is its only :goto or :choice.
pub data Track {
  name: Text,
  line: Int = 0,
  max_frames: Size? = none,
  max_pages: Size? = none,
  ops: List<Op>,
  labels: List<Text> = [],     // The IDs of its cues and moods.
  answers: List<Answer> = [],  // One for each option of its choice.
  too_wide: List<TooWide> = [],
}

pub fn Track.last(self) -> Int { @ops.size - 1 }

// The track of the scene `end`, which closes the window and then stays at `stopped_at`.
pub fn closing_track() -> Track { Track { name: end_target, ops: [:turn(none, 0), :stop] } }
pub const stopped_at = 1

// A player shares the track that it's playing with the tape.
pub data Tape {
  font: Font,
  window: Window,
  voices: List<Voice>,
  titles: List<Paragraph>,  // Each speaker's, for when a scene is laid out again.
  tracks: List<Frozen<Track>>,
  track_numbers: Map<Text, Size>,
  closing: Frozen<Track>,
}

// A scene's track, or the one that closes the window if there's none.
pub fn Tape.track_of(self, scene: u32?) -> read Frozen<Track> {
  proved require is_scene(scene, @tracks.size)

  if scene is some(number) { @tracks[number] } else { @closing }
}

// Where each scene's @goto leads, if it has one to another scene or to itself.
pub fn Tape.gotos(self) -> List<u32?> {
  proved require @is_playable()

  // The claim about loops uses this too, so it can't show that these are the right links.
  claim result.size == @tracks.size and every scene, track in @tracks {
    match track.ops[track.last()] {
      :goto(target) => result[scene] == target
      else => result[scene] is none
    }
  }

  @tracks.map(track => if track.ops[track.last()] is :goto(scene) { scene } else { none })
}

// A `line` is a line of the script.
pub type LayoutError =
  | too_few_uploads(needed: Int)
  | too_few_tiles(needed: Int)
  | missing_glyph(line: Int, Char)
  | missing_name(line: Int, Text)
  | title_too_wide(line: Int)
  | choice_too_big(line: Int)

pub LayoutError is Shown {
  fn text(self) -> Text {
    match self {
      :too_few_uploads(needed) => "the font's widest letter needs {needed} uploads in one frame"
      :too_few_tiles(needed) => "a full line and the widest title need {needed} tiles"
      :missing_glyph(line, char) =>
        "line {line}: the font has no `{char}` (U+{Int(char).hex(4).upper_ascii()})"
      :missing_name(line, id) => "line {line}: no name was given for `{id}`"
      :title_too_wide(line) => "line {line}: the speaker's title doesn't fit on one line"
      :choice_too_big(line) =>
        "line {line}: the window has too few lines or tiles to show these options together"
    }
  }
}

// All that the player relies on. The layout is proved to make no other kind of tape.
pub spec fn Tape.is_playable(self) -> Bool {
  @has_uploads_for_any_letter()
    and @closing.ops == [Op.turn(none, 0), Op.stop]
    and @can_play(@closing)
    and (every track in @tracks { @can_play(track) and track.ops[track.last()] is not :stop })
    and every name, number in @track_numbers {
      number < @tracks.size and @tracks[number].name == name
    }
}

spec fn Tape.has_uploads_for_any_letter(self) -> Bool {
  every glyph in @font.glyphs {
    every offset in 0..tile_size { tiles_touched(glyph.stamp(offset)) <= @window.uploads }
  }
}

// The track needn't be one of the tape's own.
pub spec fn Tape.can_play(self, track: Track) -> Bool {
  track.is_playable(@font, @window, @voices.size, @tracks.size)
}

// It starts by emptying the window, unless it goes straight on to another, and it can't be played
// past its end. A choice has an option.
pub spec fn Track.is_playable(
  self,
  font: Font,
  window: Window,
  speakers: Int,
  scenes: Int,
) -> Bool {
  not @ops.is_empty()
    and @ops[0] is :turn(_, _) | :goto(_)
    and is_ending(@ops[@last()])
    and (every at in 0..@last() { not is_ending(@ops[at]) })
    and (@ops[@last()] is not :choice or not @answers.is_empty())
    and keeps_rules(font, window, @ops)
    and are_labeled(@ops, @labels.size)
    and are_linked(@ops, @answers, speakers, scenes)
}

pub spec fn are_labeled(ops: [Op], labels: Int) -> Bool {
  every op in ops {
    match op {
      :tag(:cue(label)) | :tag(:mood(label)) | :turn(some(_), label) => label < labels
      else => true
    }
  }
}

// Each speaker and scene that's referred to exists.
pub spec fn are_linked(ops: [Op], answers: [Answer], speakers: Int, scenes: Int) -> Bool {
  (every op in ops {
    match op {
      :turn(some(speaker), _) => speaker < speakers
      :goto(scene) => is_scene(scene, scenes)
      else => true
    }
  }) and every answer in answers { is_scene(answer.scene, scenes) }
}

// It's one of this many scenes, or the end.
pub spec fn is_scene(scene: u32?, scenes: Int) -> Bool {
  if scene is some(number) { number < scenes } else { true }
}

pub spec fn is_ending(op: Op) -> Bool { op is :goto(_) | :choice | :stop }

// Each scene is a track with its name and limits, which leads where the script says.
pub spec fn Tape.has_scenes_of(self, script: Script) -> Bool {
  identical(@track_numbers, script.scene_numbers)
    and @tracks.size == script.scenes.size
    and every number, track in @tracks { track.is_of(script, script.scenes[number]) }
}

pub spec fn Tape.has_wording_of(self, script: Script, names: Map<Text, Text>) -> Bool {
  every number, track in @tracks {
    number < script.scenes.size
      and track.says(
        @font,
        wording.of_scene(@font, names, script, script.scenes[number], @window.columns * tile_size),
      )
  }
}

// It has these letters and cues in order, and splits no word that fits on a line. It only adds a
// hyphen at the end of a line, where they have a soft one.
pub spec fn Track.says(self, font: Font, words: [Mark]) -> Bool {
  keeps_tie_and_dash_rules(font, @ops)
    and hyphens_end_lines(font, @ops)
    and reads_as(marks(@labels, @ops), words)
}

pub spec fn Track.is_of(self, script: Script, scene: Scene) -> Bool {
  @name == scene.name
    and @line == scene.line
    and @max_frames == scene.max_frames
    and @max_pages == scene.max_pages
    and not @ops.is_empty()
    and ends_as(script, scene.ending, @ops[@last()], @answers)
}

pub spec fn ends_as(script: Script, ending: Ending, op: Op, answers: [Answer]) -> Bool {
  match ending {
    :stop => op is :goto(none)
    :goto(link) => op is :goto(scene) and leads_to(script, link, scene)
    :choice(options) => op is :choice
      and answers.size == options.size
      and every at, option in options { leads_to(script, option.link, answers[at].scene) }
  }
}

pub spec fn leads_to(script: Script, link: Link, scene: u32?) -> Bool {
  number = scene else return link.target == end_target
  number < script.scenes.size and script.scenes[number].name == link.target
}
