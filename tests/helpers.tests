// The fonts, windows and units that tests share, and the ways to play and read them.

import dialogue { Buttons, Font, Frame, Limits, Script, Status, Tone, Unit, Window }

// In the block font or the sheet's, a line holds six characters, and an option's line four.
pub const small = Window { columns: 3, lines: 4, tiles: 32, uploads: 4 }
pub const two_lines = Window { columns: 3, lines: 2 }

// A font of solid blocks, in which a letter is 3 pixels wide, except that i is 1 and m is 7. With
// the gap, most letters take half a tile.
pub fn block_font() -> Font {
  var font = Font.new(8, 1, 3)
  for letter in "abcdefghijklmnopqrstuvwxyz!?[]".chars {
    width = if letter == 'i' { 1 } else if letter == 'm' { 7 } else { 3 }
    font.add(letter, width, List.filled(8, u16(0xffff) <<% (16 - width))) catch _ {
      panic("the letters are all different")
    }
  }

  font
}

// Returns the letter of block_font that has this position.
pub fn block_letter(glyph: u32) -> Char { "_abcdefghijklmnopqrstuvwxyz!?[]".char_list()[glyph] }

// Starts a scene in the block font. Its `@scene s` is line 3 of the script.
pub fn playing(scene: Str, window: Window = two_lines) -> Unit {
  source = "@cast al 400 al\n@cast sign silent\n@scene s\n{scene}"
  var unit = Unit.new(Script.parse(source), block_font(), window)
  unit.start("s")
  unit
}

// Runs some frames, and gives each a letter: the first of its status, or u if it uploads a tile.
pub fn run(edit unit: Unit, frames: Int, buttons: Buttons = Buttons {}) -> Text {
  var out = ""
  for _ in 0..frames {
    unit.step(buttons)
    shown = unit.frame()
    out.add(shown.cue else if shown.uploads.is_empty() { shown.status.name[..1] } else { "u" })
  }

  out
}

// Each letter takes half a tile, and can be told by its top row.
pub const sheet = """
  height 3 gap 1 space 3
  a   b   c   -
  ..# .#. .## #..
  ### ### ### ###
  ### ### ### ###
  """

// Takes a script with commas between its lines.
pub fn unit_of(script: Str, names: List<(Text, Text)>, window: Window = small) -> Unit {
  Unit.new(Script.parse(script.replace(", ", "\n")), Font.parse(sheet), window, Map.of_pairs(names))
}

// Turns each ~ into a soft hyphen, and each _ into an unbreakable space.
pub fn with_invisibles(text: Str) -> Text { text.replace("~", "\u{ad}").replace("_", "\u{a0}") }

// One of p's pages in the sheet's font, which may use ~ and _. It's on line 4 of the script.
pub fn small_unit(page: Str, lines: Int = 4) -> Unit {
  script = "@cast p 300, @scene s, @say p, {with_invisibles(page)}"
  unit_of(script, [("nobody", "")], Window { ..small, lines })
}

// Reads the sheet's letters in a small window. It gives the lines with a / between them, after any
// title and a colon.
pub fn text_of(ink: Patterns) -> Text {
  var lines = List<Text>()
  for row in ink.chunks(small.columns) {
    var line = ""
    for pattern in row {
      top = pattern[0]
      for letter in [top >> 5, (top >> 1) & 7] { line.push(" abc-"[letter]) }
    }

    lines.push(line.trim())
  }

  text = lines[1..].filter(line => not line.is_empty()).join("/")
  if lines[0].is_empty() { text } else { "{lines[0]}: {text}" }
}

// Plays on until the unit stops for the player, and reads the window.
pub fn next_page(edit unit: Unit, buttons: Buttons = Buttons {}) -> Text {
  while unit.frame().status is :typing | :scrolling { unit.step(buttons) }
  text_of(ink_in(unit.frame()))
}

pub fn first_page(edit unit: Unit) -> Text {
  unit.start("s")
  next_page(edit unit)
}

pub fn refusal(edit unit: Unit, changes: List<(Text, Text)>) -> Text {
  unit.set_names(Map.of_pairs(changes)) catch error { return "{error}" }
  "accepted"
}

pub const paces = [Buttons {}, Buttons { hurry: true }, Buttons { skip: true }]

// A scene in the pocket font, which starts with p's turn and has no warnings. It may use ~ and _.
pub fn pocket_unit(scene: Str, lines: Int = 3) -> Unit {
  script = Script.parse("@cast p 300\n@cast q 200\n@scene s\n@say p\n{with_invisibles(scene)}")
  names = Map<Text, Text>.of_pairs([("hero", "Zoé"), ("nobody", "")])
  unit = Unit.new(script, dialogue.pocket_font(), Window { columns: 16, lines }, names)
  expect unit.warnings().is_empty()
  unit
}

// What a frame shows, whichever tiles it uses.
pub type Patterns = List<[u8; 8]>

pub fn ink_in(frame: Frame) -> Patterns {
  var patterns = Patterns()
  for row in 0..frame.rows {
    for tile in frame.map_row(row) { patterns.push(frame.pattern(tile)) }
  }

  patterns
}

// What the player sees and hears in a frame.
pub data Shot {
  status: Status,
  scroll: Int,
  uploads: Int,
  cue: Text?,
  speaker: Text?,
  mood: Text?,
  tone: Tone?,
  ink: Patterns,
}

// Records the scene `s` up to its end or its choice, and turns each page at once.
pub fn film(take unit: Unit, pace: Buttons = Buttons {}) -> List<Shot> {
  var shots = List<Shot>()
  unit.start("s")
  while unit.frame().status is not (:done | :choosing) {
    unit.step(Buttons { ..pace, confirm: unit.frame().status is :prompting })
    frame = unit.frame()
    shots.push(Shot {
      status: frame.status,
      scroll: frame.scroll,
      uploads: frame.uploads.size,
      cue: frame.cue,
      speaker: frame.portrait?.speaker,
      mood: frame.portrait?.mood,
      tone: frame.tone,
      ink: ink_in(frame),
    })
  }

  shots
}

// The frames at which the scene waits for the player.
pub fn stops_of(unit: Unit) -> List<Shot> {
  film(unit).filter(shot => shot.status is :prompting | :choosing)
}

// What a page in the pocket font shows at its first stop.
pub fn ink_of(page: Str) -> Patterns { stops_of(pocket_unit(page))[0].ink }

// The frames and pages of the scene `s`.
pub fn length_of(unit: Unit) -> (Int, Int) {
  length = unit.measure("s")
  (length.frames, length.pages)
}

pub fn warnings_of(unit: Unit, limits: Limits = Limits {}) -> List<Text> {
  unit.warnings(limits).map(warning => "{warning}")
}

pub fn expect_played_as(unit: Unit, other: Unit) {
  expect unit.measure("s") == other.measure("s")
  for pace in paces { expect film(unit, pace) == film(other, pace) }
}
