import ../tests/helpers { block_font, block_letter }
import ./galley { Line }
import ./markup

// Sets text on lines of 23 pixels, which hold six ordinary letters. The result has a | after each
// line, a * for each op that isn't a letter, and then any text that was too wide.
fn outline(text: Str) -> Text {
  var pieces = List<Piece>()
  markup.parse(text, 7, edit pieces)
  font = block_font()
  names = Map<Text, Text>.of_pairs([("hero", "al bo"), ("tricky", "[br]"), ("nobody", "")])
  var typesetter = Typesetter.new(font, names)
  paragraph = typesetter.set(pieces, 23, Delivery { frames: 2, is_spoken: true }) catch error {
    return "{error}"
  }

  var out = ""
  for at in 0..=paragraph.ops.size {
    for line in paragraph.lines {
      if line.end == at { out.add("|") }
    }

    if paragraph.ops.get(at) is some(op) {
      out.push_char(if op is :letter(letter) { block_letter(letter.glyph) } else { '*' })
    }
  }

  for wide in typesetter.too_wide { out.add(" {wide.line}:{wide.text}") }
  out
}

test outline {
  ""                           => ""
  "abc de"                     => "abcde|"
  "  abc \t de  "              => "abcde|"
  "abc def"                    => "abc|def|"
  "iiiiiiiii a"                => "iiiiiiiii|a|"
  "a abcdefgh b"               => "a|abcdef|ghb| 7:abcdefgh"
  `abc de\ ?`                  => "abc|de_?|"
  "abc d[pause 9]e[speed 5]f"  => "abc|d*ef|"
  "abc[cue x] [cue y]def"      => "abc*|*def|"
  "abc [cue x] [pause 0] de"   => "abc*de|"
  "a[br][br]b[br][cue x]"      => "a||b|*"
  "abc [name hero]ss"          => "abcal|boss|"
  "[name tricky][name nobody]" => "[br]|"
  "[name villain]"             => "line 7: no name was given for `villain`"
  "café"                       => "line 7: the font has no `é` (U+00E9)"
}

type FittingSize = Int where 1 <= it <= 6
const separators = [" ", `\ `, "\u{a0}", `\ \ `, ` \ `, `\  `, `\ [speed 1]`, "[br]"]
type Separator = Int where 0 <= it < separators.size

test "a word that fits on a line is whole, whatever joins it to the next" (
  words: List<(FittingSize, Separator)>,
) {
  // Only a word's last letter is a `b`, so a line that ends in an `a` has cut one.
  text = words.map(((size, after)) => "{"a".repeat(size - 1)}b{separators[after]}").join("")
  (lines, _) = outline(text).cut(' ')
  expect not lines.contains("a|")
  expect lines.count("b") == words.size and lines.count("a") == words.sum(((size, _)) => size - 1)
}

test "each letter has its own place and speed" {
  var pieces = List<Piece>()
  markup.parse("mi [speed 0]a", 1, edit pieces)
  font = block_font()
  names = Map<Text, Text>()
  var typesetter = Typesetter.new(font, names)
  paragraph = typesetter.set(pieces, 23, Delivery { frames: 2, is_spoken: true })
  expect paragraph.ops.filter_map(op => if op is :letter(it) { (it.x, it.frames) } else { none })
    == [(0, 2), (8, 2), (14, 0)]
  expect paragraph.lines == [Line { end: 3, width: 17 }]
}
