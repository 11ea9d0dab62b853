const sheet = """
  height 3 gap 1 space 2

  T   é #
  ### # #.
  .#. . #.
  .#. # ##
  """

test "a sheet gives each letter its own width and pixels" {
  font = Font.parse(sheet)
  expect (font.height, font.gap, font.space) == (3, 1, 2)
  expect font.glyphs[try font.find('T')] == Glyph.from_rows(3, [0xe000, 0x4000, 0x4000])
  expect font.glyphs[try font.find('é')] == Glyph.from_rows(1, [0x8000, 0, 0x8000])
  expect font.glyphs[try font.find('#')] == Glyph.from_rows(2, [0x8000, 0x8000, 0xc000])
  expect font.glyphs[try font.find(no_break_space)] == Glyph.from_rows(2, [])
  expect font.find('x') is none
}

test "a sheet that was saved on Windows reads the same" {
  expect Font.parse("\u{feff}" + sheet.replace("\n", "\r\n")).glyphs == Font.parse(sheet).glyphs
}

test "a wide or a narrow space can be drawn in a strip of its own" {
  space: Char = each('\u{3000}', '\u{202f}')
  font = Font.parse("height 2 gap 1 space 2\n \t\n{space}\n....\n....\n\na\n#\n#")
  expect font.glyphs[try font.find(space)] == Glyph.from_rows(4, [0, 0])
  expect font.glyphs[try font.find('a')] == Glyph.from_rows(1, [0x8000, 0x8000])
}

fn complaint(text: Str) -> Text {
  _ = Font.parse(text) catch error { return "{error}" }
  "accepted"
}

fn strip_complaint(strip: Str) -> Text { complaint("height 2 gap 1 space 2\n{strip}") }

test complaint {
  ""                          => "line 1: a font starts with `height 1-16 gap 0-16 space 1-16`"
  "\nheight 17 gap 1 space 2" => "line 2: a font starts with `height 1-16 gap 0-16 space 1-16`"
  "height 16 gap 0 space 16"  => "accepted"
}

test strip_complaint {
  "ab\n#\n#"                => "line 2: `ab` isn't one character"
  "a\n#"                    => "line 2: the font ends before the last row of these letters"
  "a b\n# #\n#"             => "line 4: this row doesn't have one drawing for each letter above it"
  "a\n#\n##"                => "line 4: the rows of `a` must be equally wide, with 1 to 16 of # and ."
  "a\nx\n#"                 => "line 3: the rows of `a` must be equally wide, with 1 to 16 of # and ."
  "a\n#################\n#" => "line 3: the rows of `a` must be equally wide, with 1 to 16 of # and ."
  "a a\n# #\n# #"           => "line 2: the font already has `a`"
}

test "a letter that doesn't match its size is refused" {
  var font = Font.new(2, 1, 2)
  expect font.add('a', 3, [0xe000]) fails :wrong_height('a')
  expect font.add('a', 3, [0xe000, 0x1000]) fails :ink_past_width('a')
  expect font.find('a') is none
  expect font.add('a', 16, [0xffff, 1]) succeeds
}

// It's the same with a gap or without, and whether or not the letter has ink.
fn tiles_per_letter(width: Width, height: Height) -> Int {
  var font = Font.new(height, each(0, 1), 16)
  font.add('a', width, List.filled(height, u16(each(0, 0x8000))))
  font.tiles_per_letter()
}

// It's proved to be enough. These show that it's no more than a letter can need.
test tiles_per_letter {
  1, 8   => 1
  2, 8   => 2
  9, 8   => 2
  10, 8  => 3
  8, 9   => 4
  9, 9   => 4
  16, 16 => 6
}

test "a drawing of a space is refused, since it would never be shown" {
  space: Char = each(' ', no_break_space)
  var font = Font.new(1, 1, 2)
  expect font.add(space, 5, [0]) fails :drawn_twice(_)
}
