// Sets words that unbreakable spaces join.

import dialogue { Font, Script, Unit, Window, pocket_font }
import ../src/layout
import ./helpers { block_font, block_letter, paces, playing, run, small, warnings_of }

const names = Map<Text, Text>.of_pairs([("n", "aaaa\u{a0}bbbb")])

// Each letter's glyph, row and x. They come from the tape, since a frame shows both kinds of space
// alike.
fn placed_letters(script: Script, font: Font, window: Window) -> List<(u32, u8, u16)> {
  tape = layout.lay_out(script, font, window, names)
  tape.tracks[0].ops.filter_map(op => if op is :letter(it) | :hyphen(it) {
    (it.glyph, it.row, it.x)
  } else {
    none
  })
}

// Gives each line as it's placed, with / between lines and _ for an unbreakable space. Then come
// the warnings, without the words that they all share.
fn typeset_as(scene: Str) -> Text {
  script = Script.parse("@scene s\n{scene}")
  var lines = List<Text>()
  for (glyph, row, x) in placed_letters(script, block_font(), small) {
    lines.grow_to(row, "")
    lines[row - 1] = "{lines[row - 1].pad_end(x / 4)}{block_letter(glyph)}"
  }

  var out = lines.join("/")
  for warning in Unit.new(script, block_font(), small, names).warnings() { out.add("; {warning}") }
  out.replace("\u{a0}", "_").replace("is wider than a line, so it's ", "")
}

test typeset_as {
  `c aa\ bbb`          => "c/aa_bbb"
  `c aa\ bb\ cc c`     => "c/aa bb/cc c; line 2: `aa_bb_cc` broken at a space"
  `aaaaaa\ b`          => "aaaaaa/b; line 2: `aaaaaa_b` broken at a space"
  `c\ aaaaaaa`         => "c/aaaaaa/a; line 2: `c_aaaaaaa` broken at a space; line 2: `aaaaaaa` split"
  `aaaa\ [cue x]bbbb`  => "aaaa/bbbb; line 2: `aaaa_bbbb` broken at a space"
  "aaaa\u{a0}bbbb"     => "aaaa/bbbb; line 2: `aaaa_bbbb` broken at a space"
  "c\n[name n]"        => "c/aaaa/bbbb; line 3: `aaaa_bbbb` broken at a space"
  `@option end aa\ bb` => "  aa/  bb; line 2: `aa_bb` broken at a space"
  "@option end aaaaa"  => "  aaaa/  a; line 2: `aaaaa` split"
  `c aaa\ \ \ bb`      => "c/aaa bb; line 2: `aaa___bb` broken at a space"
  `c \ aaaaaa\  b`     => "c/aaaaaa/b; line 2: `_aaaaaa_` broken at a space"
  `c \ \ \ \ \ \ \  b` => "c/b; line 2: `_______` broken at a space"
}

test "a rank and a name that don't fit on a line together are each whole" {
  window = Window { columns: 16 }
  source = "@scene a\nKapitänleutnant\\ Schwarzenberger"
  script = Script.parse(source)
  by_hand = Script.parse(source.replace("\\ ", "[br]"))
  font = pocket_font()
  expect placed_letters(script, font, window) == placed_letters(by_hand, font, window)
  expect warnings_of(Unit.new(script, font, window)) == [
    "line 2: `Kapitänleutnant\u{a0}Schwarzenberger` is wider than a line, so it's broken at a space",
  ]
}

test "a space that gives way plays as an ordinary one, at any pace" {
  text = each(`aaaa\ [cue x]bbbb`, `aaaa[cue x]\ bbbb`, `aaaa\ [cue x]\ [speed 5]bbbb`)
  buttons = each(paces)
  var unit = playing(text, small), plain = playing(text.replace("\\ ", " "), small)
  expect unit.measure("s") == plain.measure("s")

  var maps_at_cues = List<List<u8>>()
  for _ in 0..40 {
    expect run(edit unit, 1, buttons) == run(edit plain, 1, buttons)
    shown = unit.frame()
    if shown.cue is none { continue }
    expect shown.pattern(2) == [0b1110_1110; 8]
    maps_at_cues.push(shown.map_row(1) + shown.map_row(2))
  }

  // It fires once, after the last `a` and before the first `b`.
  expect maps_at_cues == [[1, 2, 0, 0, 0, 0]]
}

test "a title that's too wide is refused, even if ordinary spaces would make it fit" {
  title = each(`aaaa\ bbbb`, `aaa\ \ \ bb`, "aaaaaa\u{a0}")
  expect playing("@cast bo 200 {title}", small) fails :title_too_wide(4)
}
