import ./font { Font }

// A font of solid blocks, in which a letter is 3 pixels wide, except that i is 1 and m is 7. With
// the gap, most letters take half a tile.
pub fn block_font() -> Font {
  var font = Font.new(8, 1, 3)
  for letter in "abcdefghijklmnopqrstuvwxyz!?[]".chars {
    width = if letter == 'i' { 1 } else if letter == 'm' { 7 } else { 3 }
    font.add(letter, width, List.filled(8, u16(0xffff) <<% (16 - width))) catch _ {
      panic("the letters are all different")
    }
  }

  font
}

// Returns the letter of block_font that has this position.
pub fn block_letter(glyph: u32) -> Char { "_abcdefghijklmnopqrstuvwxyz!?[]".char_list()[glyph] }
