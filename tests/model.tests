// Makes up a font, a window and a scene, and works out the slow way what a player should see. It
// sets one pixel at a time, and uses nothing of the package's but its public types.

import dialogue { Font, Script, Unit, Window }
import random { Rng }

// A line's ink, as sorted (y, x) pairs.
pub type Ink = List<(Int, Int)>

// What a playthrough shows. Each cue comes with the number of pixels that were drawn before it.
pub data Transcript { lines: List<Ink> = [], cues: List<(Text, Int)> = [] }

type Token = letter(Int) | cue(Text) | tag(Text)
type Word = List<Token>
data Shape { width: Int, ink: Ink }

pub type Story {
  pub window: Window = Window {},
  pub source: Text = "",
  pub expected: Transcript = Transcript {},
  pub options: Int = 0,
  font: Font,
  shapes: List<Shape> = [],
  drawn: Int = 0,
}

const alphabet = "abcdé語"

pub fn Story.unit(self) -> Unit {
  var unit = Unit.new(Script.parse(@source), @font, @window)
  unit.start("only")
  unit
}

pub fn Story.new(edit rng: Rng) -> Story {
  var story = Story { font: Font.new(1 + rng.below(16), rng.below(3), 1 + rng.below(4)) }
  story.draw_font(edit rng)

  // Often there are only just enough uploads, and just enough tiles for a title, which may be two
  // tiles wide, above either a full line or two options of that width.
  tile_rows = if story.font.height > 8 { 2 } else { 1 }
  columns = if rng.below(8) == 0 { 40 } else { 3 + rng.below(8) }
  spare = if rng.below(2) == 0 { 0 } else { rng.below(90) }
  story.window = Window {
    columns,
    lines: 1 + rng.below(8),
    tiles: (2 + max(columns, 4)) * tile_rows + spare,
    uploads: story.font.tiles_per_letter() + spare % 27,
    letter_frames: u8(rng.below(3)),
  }

  story.source = "@cast al 300 a\n@scene only\n"
  var has_title = false
  for turn in 0..1 + rng.below(3) {
    if has_title { story.expected.lines.push(story.shapes[0].ink) }
    has_title = (turn + spare) % 2 == 0
    story.source.add(if has_title { "@say al\n" } else { "@narrate\n" })
    if has_title { story.drawn += story.shapes[0].ink.size }
    for _ in 0..1 + rng.below(2) { story.write_page(edit rng) }
  }

  story.options = rng.below(min(story.window.lines, 2) + 1)
  for _ in 0..story.options {
    story.source.add("@option end b\n")
    story.expected.lines.push(story.shapes[1].ink.map(((y, x)) => (y, x + 8)))
  }

  if has_title { story.expected.lines.push(story.shapes[0].ink) }
  story
}

fn Story.draw_font(edit self, edit rng: Rng) {
  widest = 1 + rng.below(16)
  for letter in alphabet.chars {
    var shape = Shape { width: 1 + rng.below(widest), ink: [] }, rows = List<u16>()
    for y in 0..@font.height {
      var row = u16(0)
      for x in 0..shape.width {
        if (y, x) != (0, 0) and rng.below(4) > 0 { continue }
        shape.ink.push((y, x))
        row |= u16(0x8000) >> x
      }

      rows.push(row)
    }

    @font.add(letter, shape.width, rows)
    @shapes.push(shape)
  }
}

fn random_word(edit rng: Rng) -> Word {
  var word = List<Token>()
  for _ in 0..1 + rng.below(if rng.below(5) == 0 { 24 } else { 5 }) {
    word.push(match rng.below(16) {
      0 => :cue("c{rng.below(1000)}")
      1 => :tag("[pause {rng.below(5)}]")
      2 => :tag("[speed {rng.below(3)}]")
      3 => :tag("[mood m]")
      else => :letter(rng.below(alphabet.char_count()))
    })
  }

  word
}

fn Story.write_page(edit self, edit rng: Rng) {
  var line = List<Int>()  // The letters so far, with -1 for a space.
  for _ in 0..1 + rng.below(12) {
    if rng.below(10) == 0 {
      @source.add("[br]")
      @finish_line(edit line)
    }

    word = random_word(edit rng)
    @write_word(word)
    letters = word.filter_map(token => if token is :letter(letter) { letter } else { none })
    if not letters.is_empty() and not line.is_empty() {
      if @fits(line + [-1] + letters) { line.push(-1) } else { @finish_line(edit line) }
    }

    for letter in letters {
      if not @fits(line + [letter]) { @finish_line(edit line) }
      line.push(letter)
    }

    @source.add(if rng.below(6) == 0 { "\n" } else { " " })
  }

  @finish_line(edit line)
  @source.add("\n\n")
}

fn Story.write_word(edit self, word: Word) {
  for token in word {
    match token {
      :letter(letter) => {
        @source.push_char(alphabet.char_list()[letter])
        @drawn += @shapes[letter].ink.size
      }
      :cue(name) => {
        @source.add("[cue {name}]")
        @expected.cues.push((name, @drawn))
      }
      :tag(tag) => @source.add(tag)
    }
  }
}

fn Story.width_of(self, letter: Int) -> Int {
  if letter < 0 { @font.space } else { @shapes[letter].width }
}

fn Story.fits(self, line: [Int]) -> Bool {
  line.sum(letter => @width_of(letter) + @font.gap) - @font.gap <= @window.columns * 8
}

fn Story.finish_line(edit self, edit line: List<Int>) {
  var ink = List<(Int, Int)>(), left = 0
  for letter in line {
    if letter >= 0 {
      ink.append(@shapes[letter].ink.map(((y, x)) => (y, left + x)))
    }

    left += @width_of(letter) + @font.gap
  }

  if not ink.is_empty() { @expected.lines.push(ink.sorted()) }
  line.clear()
}
