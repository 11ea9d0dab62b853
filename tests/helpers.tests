// A small font and window, whose text a test can read back from the frames.

import dialogue { Buttons, Font, Frame, Script, Unit, Window }

// Each letter takes half a tile, and can be told by its top row.
pub const sheet = """
  height 3 gap 1 space 3
  a   b   c   -
  ..# .#. .## #..
  ### ### ### ###
  ### ### ### ###
  """

// A line holds six characters, and an option's line four.
pub const small = Window { columns: 3, lines: 4, tiles: 32, uploads: 4 }

// Takes a script with commas between its lines.
pub fn unit_of(script: Str, names: List<(Text, Text)>, window: Window = small) -> Unit {
  Unit.new(Script.parse(script.replace(", ", "\n")), Font.parse(sheet), window, Map.of_pairs(names))
}

// The window's lines with a / between them, after any title and a colon.
pub fn text_of(frame: Frame) -> Text {
  var lines = List<Text>()
  for row in 0..frame.rows {
    var line = ""
    for tile in frame.map_row(row) {
      top = frame.pattern(tile)[0]
      for letter in [top >> 5, (top >> 1) & 7] { line.push(" abc-"[letter]) }
    }

    lines.push(line.trim())
  }

  text = lines[1..].filter(line => not line.is_empty()).join("/")
  if lines[0].is_empty() { text } else { "{lines[0]}: {text}" }
}

// Plays on until the unit stops for the player, and reads the window.
pub fn next_page(edit unit: Unit, buttons: Buttons = Buttons {}) -> Text {
  while unit.frame().status is :typing | :scrolling { unit.step(buttons) }
  text_of(unit.frame())
}

pub fn first_page(edit unit: Unit) -> Text {
  unit.start("s")
  next_page(edit unit)
}

pub fn refusal(edit unit: Unit, changes: List<(Text, Text)>) -> Text {
  unit.set_names(Map.of_pairs(changes)) catch error { return "{error}" }
  "accepted"
}
