fn items(text: Str) -> List<Item> {
  var pieces = List<Piece>()
  parse(text, 1, edit pieces)
  pieces.map(piece => piece.item)
}

test "tags are found within words and between them" {
  expect items("Oh, [name hero]![pause 30][br]")
    == [:text("Oh, "), :name("hero"), :text("!"), :pause(30), :line_break]

  expect items("[speed 0][mood sad][cue door] é]")
    == [:speed(0), :mood("sad"), :cue("door"), :text(" é]")]
}

test "a backslash shows the next character, and makes a space unbreakable" {
  expect items(`\[a\ \\\é`) == [:text("["), :text("a"), :text("\u{a0}"), :text(`\`), :text("é")]
}

test "a mistyped tag is refused" {
  tag = each("", "puase 3", "pause", "pause -1", "pause 65536", "speed 256", "cue a b", "br 2")
  expect items("a[{tag}]") fails :bad_tag(_)
  expect items("a[pause 3") fails :unclosed_tag
  expect items(`a\`) fails :lone_backslash
}
