// A proportional bitmap font, and the text format that one can be drawn in.

import ./glyph { Glyph, Width, max_glyph_size, stamp_is_within, tile_size, tiles_touched }
import ./text_file { lines_of }

pub type Height = Int where 1 <= it <= max_glyph_size
pub type Spacing = Int where 0 <= it <= max_glyph_size

// Keeps two words on one line, if they fit on one together. Every font has it.
pub const no_break_space = '\u{a0}'
pub const space_glyph = u32(0)

// Marks where a long word can be split. It's only ever shown as the font's `-`.
pub const soft_hyphen = '\u{ad}'

pub type Font {
  pub readonly height: Height,
  pub readonly gap: Spacing,  // The blank pixels between two letters.
  pub readonly space: Width,  // The width of a space, which has a gap on each side like a letter.
  internal readonly glyphs: List<Glyph>,
  positions: Map<Char, u32>,
  dashes: List<u32> = [],  // The positions of its hyphens and dashes.
}
  claim every _, position in @positions { position < @glyphs.size }
  claim @positions.has(' ') and @positions.has(no_break_space)
  claim every letter, position in @positions {
    (position == space_glyph) == (letter is ' ' | font.no_break_space)
  }

  claim every position in @dashes { position < @glyphs.size and @draws_dash(position) }
  claim every _, position in @positions { @dashes.has(position) or not @draws_dash(position) }
  claim @glyphs.size > 0 and @glyphs[0].quarters == [0; 4]
  claim every glyph in @glyphs {
    glyph.is_within(if @height > tile_size { 2 } else { 1 })
  }

pub data FontError { line: Int, problem: FontProblem }

pub type FontProblem =
  | bad_header
  | not_one_character(Text)
  | missing_row
  | wrong_count
  | bad_row(Char)
  | bad_glyph(GlyphError)

pub type GlyphError = drawn_twice(Char) | wrong_height(Char) | ink_past_width(Char)

pub FontError is Shown {
  fn text(self) -> Text {
    message: Text = match @problem {
      :bad_header => "a font starts with `height 1-16 gap 0-16 space 1-16`"
      :not_one_character(heading) => "`{heading}` isn't one character"
      :missing_row => "the font ends before the last row of these letters"
      :wrong_count => "this row doesn't have one drawing for each letter above it"
      :bad_row(letter) => "the rows of `{letter}` must be equally wide, with 1 to 16 of # and ."
      :bad_glyph(error) => error.text()
    }

    "line {@line}: {message}"
  }
}

pub GlyphError is Shown {
  fn text(self) -> Text {
    match self {
      :drawn_twice(letter) => "the font already has `{letter}`"
      :wrong_height(letter) => "`{letter}` doesn't have as many rows as the font is high"
      :ink_past_width(letter) => "`{letter}` has pixels beyond its width"
    }
  }
}

// Returns a font that has only spaces.
pub fn Font.new(height: Height, gap: Spacing, space: Width) -> Font {
  Font {
    height,
    gap,
    space,
    glyphs: [Glyph.from_rows(space, [])],
    positions: Map.of_pairs([(' ', space_glyph), (no_break_space, space_glyph)]),
  }
}

// Adds a letter. Its rows go from the top down, and each has its leftmost pixel in the highest bit.
pub fn Font.add(edit self, letter: Char, width: Width, rows: [u16]) fails GlyphError {
  claim if fails { identical(self, old self) }
  claim if succeeds {
    @glyph_of(letter) is some(glyph) and glyph.width == width and glyph.has_rows(rows)
  }

  claim every other: Char {
    other == letter or @glyph_of(other) == (old self).glyph_of(other)
  }

  if @positions.has(letter) { fail :drawn_twice(letter) }
  if rows.size != @height { fail :wrong_height(letter) }
  if rows.any(row => u32(row) & (u32(0xffff) >> width) != 0) { fail :ink_past_width(letter) }
  if letter is '-' | '\u{2010}'..='\u{2015}' { @dashes.push(u32(@glyphs.size)) }
  @positions[letter] = u32(@glyphs.size)
  @glyphs.push(Glyph.from_rows(width, rows))
}

// Returns the letter's position in `glyphs`.
internal fn Font.find(self, letter: Char) -> u32? { @positions.get(letter) }

internal fn Font.is_dash(self, glyph: u32) -> Bool {
  claim result == @draws_dash(glyph)

  @dashes.has(glyph)
}

// It's the glyph of a hyphen or a dash.
internal spec fn Font.draws_dash(self, glyph: u32) -> Bool {
  opaque

  any letter, position in @positions {
    position == glyph and letter is '-' | '\u{2010}'..='\u{2015}'
  }
}

spec fn Font.glyph_of(self, letter: Char) -> Glyph? { @glyphs[try @find(letter)] }

// How many tiles high a line of text is.
internal fn Font.tile_rows(self) -> Int {
  claim result == if @height > tile_size { 2 } else { 1 }

  @height.ceil_div(tile_size)
}

// The most tiles that one letter can touch, wherever in a tile it starts.
pub fn Font.tiles_per_letter(self) -> Int {
  claim every glyph in @glyphs {
    every offset in 0..tile_size { tiles_touched(glyph.stamp(offset)) <= result }
  }

  var widest = 1
  for glyph in @glyphs[1..] { widest = max(widest, glyph.width) }
  prove every at in 1..@glyphs.size { @glyphs[at].width <= widest }
  prove every glyph in @glyphs {
    every offset in 0..tile_size {
      tiles_touched(glyph.stamp(offset))
        <= (widest + tile_size - 1).ceil_div(tile_size) * @tile_rows()
    }
  } by {
    stamp_is_within(glyph, @tile_rows(), offset)
  }

  (widest + tile_size - 1).ceil_div(tile_size) * @tile_rows()
}

// Reads a font sheet. After the header come strips of letters: a line that names them, and then a
// line for each row of pixels. Blank lines between strips are ignored.
//
//   height 3 gap 1 space 2
//
//   T   i L
//   ### # #.
//   .#. . #.
//   .#. # ##
pub fn Font.parse(sheet: Str) -> Font fails FontError {
  lines = lines_of(sheet)
  header_at = lines.find_where(line => not line.is_blank()) else 0
  var font = parse_header(lines.get(header_at) else "")
    else fail FontError { line: header_at + 1, problem: :bad_header }

  var at = header_at + 1
  while at < lines.size {
    // Only ASCII spaces are blank here, since any other can be a letter's name.
    if lines[at].trim().is_empty() {
      at += 1
    } else {
      font.add_strip(lines, at)
      at += 1 + font.height
    }
  }

  font
}

fn parse_header(line: Str) -> Font? {
  ["height", height, "gap", gap, "space", space] = line.words().list() else return none
  Font.new(
    try Height.of(try height.to_int()),
    try Spacing.of(try gap.to_int()),
    try Width.of(try space.to_int()),
  )
}

// Adds the letters that are named on `lines[at]` and drawn below it.
fn Font.add_strip(edit self, lines: [Str], at: Size) fails FontError {
  headings = lines[at].words().list()
  art = lines.slice(at + 1, at + 1 + @height)
    else fail FontError { line: at + 1, problem: :missing_row }

  drawings = art.map(line => line.words().list())
  if drawings.find_where(row => row.size != headings.size) is some(y) {
    fail FontError { line: at + 2 + y, problem: :wrong_count }
  }

  for column, heading in headings {
    [letter] = heading.char_list()
      else fail FontError { line: at + 1, problem: :not_one_character(heading) }

    width = Width.of(drawings[0][column].size)
      else fail FontError { line: at + 2, problem: :bad_row(letter) }

    var rows = List<u16>()
    for y, row in drawings {
      rows.push(parse_row(row[column], width)
        else fail FontError { line: at + 2 + y, problem: :bad_row(letter) })
    }

    @add(letter, width, rows) catch error {
      fail FontError { line: at + 1, problem: :bad_glyph(error) }
    }
  }
}

fn parse_row(art: Str, width: Width) -> u16? {
  if art.size != width { return none }
  var row = u16(0)
  for x, pixel in art.bytes {
    match pixel {
      '#' => row |= u16(0x8000) >> x
      '.' => {}
      else => return none
    }
  }

  row
}
