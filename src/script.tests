const sample = """
  // A comment.
  @cast mira 520 Old Mira
  @cast sign silent

  @scene gate pages 3 frames 600
  It rains.
  @say mira cross
  Who is
  // This doesn't end the page.
  there?

  Speak!
  @option gate Me, [name hero]
  @option end Nobody

  @scene yard
  @goto gate
  """

fn words(pieces: [Piece]) -> Text {
  pieces.map(piece => if piece.item is :text(text) { text } else { "?" }).join("")
}

test "a script is read into speakers, scenes and pages" {
  script = Script.parse(sample)
  expect script.cast.map(speaker => (speaker.id, words(speaker.title), speaker.pitch))
    == [("mira", "Old Mira", 520), ("sign", "", none)]

  [gate, yard] = script.scenes else panic("there are two scenes")
  expect (gate.max_frames, gate.max_pages, yard.max_frames) == (600, 3, none)
  expect gate.pages.map(page => words(page.pieces)) == ["It rains. ", "Who is there? ", "Speak! "]
  expect gate.pages.map(page => page.starts_turn) == [true, true, false]
  expect gate.pages[0].turn is none and gate.pages[2].turn == Turn { speaker: 0, mood: "cross" }
  :choice(options) = gate.ending else panic("the gate ends with a choice")
  expect options.map(option => script.follow(option.link)) == [0, none]
  expect yard.ending is :goto(link) and script.follow(link) == 0
}

test "a comment takes a whole line" {
  scene = Script.parse("@scene a\nHi // there\n@option end Yes // or no").scenes[0]
  expect words(scene.pages[0].pieces) == "Hi // there "
  expect scene.ending is :choice(options) and words(options[0].text) == "Yes // or no"
}

test "a script that was saved on Windows reads the same" {
  expect Script.parse("\u{feff}" + sample.replace("\n", "\r\n")).scenes
    == Script.parse(sample).scenes
}

fn complaint(source: Str) -> Text {
  _ = Script.parse(source) catch error { return "{error}" }
  "accepted"
}

test complaint {
  ""                                      => "accepted"
  "Hello"                                 => "line 1: this has to come after a @scene line"
  "@option end Yes"                       => "line 1: this has to come after a @scene line"
  "@sceen a"                              => "line 1: there's no command @sceen"
  "@scene"                                => "line 1: expected `@scene NAME [frames N] [pages N]`"
  "@scene a frames -1"                    => "line 1: expected `@scene NAME [frames N] [pages N]`"
  "@scene a pages 1 pages 2"              => "line 1: expected `@scene NAME [frames N] [pages N]`"
  "@scene a\n@scene a"                    => "line 2: the name `a` is taken"
  "@scene end"                            => "line 1: the name `end` is taken"
  "@cast a 19"                            => "line 1: expected `@cast ID 20-10000|silent [TITLE]`"
  "@cast a 99\n@cast a 99"                => "line 2: the name `a` is taken"
  "@scene a\n@say bo"                     => "line 2: no @cast line above this one introduces `bo`"
  "@scene a\n@say"                        => "line 2: expected `@say SPEAKER [MOOD]`"
  "@scene a\n@narrate Hi"                 => "line 2: expected `@narrate`"
  "@scene a\n@goto"                       => "line 2: expected `@goto SCENE`"
  "@scene a\n@goto b"                     => "line 2: there's no scene `b`"
  "@scene a\n@option a Yes\n@option b No" => "line 3: there's no scene `b`"
  "@scene a\n@option a"                   => "line 2: expected `@option SCENE TEXT`"
  "@scene a\n@option a [cue b]"           => "line 2: an option or a title can have no tags but [name ID]"
  "@scene a\n@goto a\nHi"                 => "line 3: the scene has already ended, with a @goto or its options"
  "@scene a\n@goto a\n@option a A"        => "line 3: the scene has already ended, with a @goto or its options"
  "@scene a\n@option a A\n@goto a"        => "line 3: the scene has already ended, with a @goto or its options"
  "@scene a\n[br"                         => `line 2: a [ isn't closed. Write \[ to show one`
}
