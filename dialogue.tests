// Typing, pages, choices, blips, portraits and lengths. Each other feature has a file in tests/.

import ./tests/helpers {
  block_font, film, length_of, playing, pocket_unit, run, two_lines, warnings_of,
}

test "a unit is idle until it's given a scene that it has" {
  var unit = Unit.new(Script.parse("@scene a\nhi"), block_font())
  expect unit.start("b") fails UnknownScene { name: "b" }
  expect run(edit unit, 2, Buttons { skip: true }) == "dd"
}

test "letters come at their speed, and pauses and cues in their places" {
  var unit = playing("ab[pause 3]c[cue !][speed 4]d[speed 0]ef")
  expect run(edit unit, 18) == "tututtttut!utttupp"
}

test "the window sets a letter's usual speed, and a pause can be a single frame" {
  var unit = playing("ab[pause 1]c", Window { ..two_lines, letter_frames: 3 })
  expect run(edit unit, 11) == "tuttutttutp"
}

test "a narrow letter shares a tile, and a wide one is split between two" {
  var unit = playing("[speed 0]im")
  unit.step()
  unit.step()
  shown = unit.frame()
  expect shown.map_row(1) == [1, 2, 0] and shown.uploads == [1, 2]
  expect shown.pattern(1) == [0b1011_1111; 8] and shown.pattern(2) == [0b1000_0000; 8]
}

test "a page waits for a new press, and then scrolls and recycles its tiles" {
  var unit = playing("[speed 0]aaaaaa bbbbbb cccccc", Window { ..two_lines, tiles: 6, uploads: 3 })
  expect run(edit unit, 6, Buttons { confirm: true }) == "tuuppp"
  expect run(edit unit, 1) + run(edit unit, 1, Buttons { confirm: true }) == "ps"
  for scroll in [2, 4, 6] {
    unit.step()
    shown = unit.frame()
    expect shown.scroll == scroll and shown.map_row(1) == [1, 2, 3]
  }

  unit.step()
  moved = unit.frame()
  expect moved.scroll == 0 and moved.map_row(1) == [4, 5, 6] and moved.map_row(2) == [0, 0, 0]
  unit.step()
  expect unit.frame().map_row(2) == [1, 2, 3]
}

test "hurrying stops at a prompt, and skipping doesn't" {
  var unit = playing("a[pause 600]b[cue x][cue y]c")
  expect run(edit unit, 7, Buttons { hurry: true }) == "txyuppp"
  expect run(edit unit, 4, Buttons { skip: true }) == "ttdd"
}

test "either way of hurrying cuts a pause short, and scrolls a line in one frame" {
  buttons = each(Buttons { hurry: true }, Buttons { skip: true })
  var unit = playing("[pause 600]aaaa bbbb cccc")
  expect run(edit unit, 3) + run(edit unit, 2, buttons) == "ttttu"
  expect run(edit unit, 1, Buttons { confirm: true }) + run(edit unit, 2, buttons) == "stu"
}

test "a tall line scrolls through both of its rows of tiles" {
  var unit = Unit.new(Script.parse("@scene a\na[br]b"), pocket_font(), Window { lines: 1 })
  var offsets = List<Int>()
  unit.start("a")
  while unit.frame().status != :scrolling { unit.step(Buttons { skip: true }) }
  while unit.frame().status == :scrolling {
    unit.step()
    offsets.push(unit.frame().scroll)
  }

  expect offsets == [2, 4, 6, 8, 10, 12, 14, 0]
}

test "a press that cuts a pause short doesn't also turn the page" {
  var unit = playing("a[pause 600]")
  _ = run(edit unit, 9)
  expect run(edit unit, 3, Buttons { hurry: true, confirm: true }) == "ppp"
}

const fork = "@option left l\n@option end r\n@scene left\n[cue <]"

test "tapping confirm while skipping doesn't answer a choice" {
  var unit = playing("q?\n{fork}")
  for tap in 0..100 {
    unit.step(Buttons { skip: true, hurry: true, confirm: tap % 2 == 0 })
  }

  unit.step()
  shown = unit.frame()
  expect shown.status == :choosing and shown.cursor_row is none
}

test "the cursor moves once for each press, wraps around, and leads to its option's scene" {
  var unit = playing(fork)
  expect run(edit unit, 3) == "tuc"
  unit.step(Buttons { up: true })
  expect unit.frame().cursor_row == 2
  unit.step(Buttons { up: true })
  expect unit.frame().cursor_row == 2
  unit.step(Buttons { down: true })
  expect unit.frame().cursor_row == 1
  var other = copy unit
  unit.step(Buttons { confirm: true })
  expect unit.frame().answer == 0
  expect run(edit unit, 5) == "t<tdd"

  other.step(Buttons { up: true })
  expect other.frame().cursor_row == 2
  other.step(Buttons { confirm: true })
  expect other.frame().answer == 1
  other.step()
  closed = other.frame()
  expect closed.status == :done and closed.answer is none and closed.map_row(1) == [0, 0, 0]
}

test "starting a scene forgets the cursor, and a button that's still down isn't a new press" {
  var unit = playing(fork)
  expect run(edit unit, 3) + run(edit unit, 1, Buttons { down: true }) == "tucc"
  unit.start("s")
  expect run(edit unit, 4, Buttons { down: true, confirm: true }) == "tucc"
  expect unit.frame().cursor_row is none
}

test "a scene can be started in the middle of a scroll" {
  var unit = playing("aaaa bbbb cccc")
  while unit.frame().status != :scrolling { unit.step(Buttons { skip: true }) }
  unit.step()
  expect unit.frame().scroll == 2
  unit.start("s")
  unit.step()
  shown = unit.frame()
  expect shown.scroll == 0 and shown.uploads.is_empty() and shown.map_row(2) == [0, 0, 0]
}

// Runs some frames, and gives each the volume of its blip in hex, or a dot if it's quiet.
fn listen(edit unit: Unit, frames: Int, buttons: Buttons = Buttons {}) -> Text {
  var out = ""
  for _ in 0..frames {
    unit.step(buttons)
    shown = unit.frame()
    expect (shown.portrait?.is_mouth_open else false) == (shown.tone is not none)
    out.add(if shown.tone is some(tone) { tone.volume.hex(1) } else { "." })
  }

  out
}

test "a blip starts with a spoken letter, and the mouth moves with it" {
  var unit = playing("@say al\nabcd[pause 6]!?e")
  expect listen(edit unit, 25) == ".c84...c84.........c84..."
}

test "a digit blips, and dots don't" {
  tones = film(pocket_unit("7")).map(shot => shot.tone.map(tone => (tone.hertz, tone.volume)))
  expect tones == [none, (300, 12), (300, 8), (300, 4), none, none]
  expect film(pocket_unit("...")).all(shot => shot.tone is none)
}

test "hurried blips are no closer together" {
  var unit = playing("@say al\n{"m".repeat(40)}", Window { uploads: 2 })
  expect listen(edit unit, 14, Buttons { hurry: true }) == ".c84...c84...c"
}

test "a new turn ends a blip, but doesn't bring the next one any sooner" {
  var unit = playing("@say al\na\n".repeat(4))
  expect listen(edit unit, 14, Buttons { skip: true }) == ".c8....c8....."
}

test "narration, silent speakers, titles and options make no sound" {
  var unit = playing(each("abc", "@say sign\nabc", "@say al\n@option end abc"))
  expect listen(edit unit, 9) == "........."
}

test "a blip's pitch comes from the speaker and the letter" {
  var unit = playing("@say al\n[speed 6]defgh"), tune = List<Int>()
  for _ in 0..40 {
    unit.step()
    if unit.frame().tone is some(tone) and tone.volume == 12 { tune.push(tone.hertz) }
  }

  expect tune == [400, 450, 500, 600, 666]
}

test "the portrait follows the speaker and the mood, and leaves with the window" {
  var unit = playing("@say al glad\na[cue x][mood sad]b\n@say sign\nc"), faces = List<Text>()
  for _ in 0..20 {
    unit.step(Buttons { skip: true })
    faces.push(if unit.frame().portrait is some(face) { "{face.speaker}/{face.mood}" } else { "-" })
  }

  faces.dedup()
  expect faces == ["al/glad", "al/sad", "sign/", "-"]
}

test "the cue and the portrait outlast their scene, and the portrait any empty ones after it" {
  var unit = playing("@say al glad\n[mood sad][cue x]\n@scene a\n@goto b\n@scene b\n@say al\nb")
  expect run(edit unit, 2) == "tx"
  unit.start("a")
  expect unit.frame().cue == "x" and unit.frame().portrait?.mood == "sad"
  unit.step()
  expect unit.frame().cue is none and unit.frame().portrait?.mood == "sad"
  unit.step()
  expect unit.frame().portrait?.mood == ""
}

test "a page takes a frame to open and one to turn, and a scroll takes four" {
  expect length_of(playing("")) == (0, 0)
  expect length_of(playing("abc")) == (8, 1)
  expect length_of(playing("abc[pause 65535]")) == (65543, 1)
  expect length_of(playing("aaaa bbbb cccc")) == (31, 2)
  expect length_of(playing("a\n@goto s")) == (4, 1)
  expect length_of(playing("a\n@option s b")) == (4, 1)
}

test "a scene may reach its limits, but not pass them" {
  expect warnings_of(playing("abc"), Limits { frames: 8, pages: 1 }).is_empty()
  expect warnings_of(playing("abc"), Limits { frames: 7, pages: 0 }) == [
    "line 3: scene `s` takes 8 frames, and its limit is 7",
    "line 3: scene `s` takes 1 page, and its limit is 0",
  ]
}

test "by default a scene may have 8 pages" {
  expect warnings_of(playing("a\n\n".repeat(8))).is_empty()
  expect warnings_of(playing("a\n\n".repeat(9)))
    == ["line 3: scene `s` takes 9 pages, and its limit is 8"]
}

test "a script may start with a byte order mark" {
  unit = Unit.new(Script.parse("\u{feff}@scene a\nhi"), block_font())
  expect unit.measure("a").pages == 1
}

test "a scene's own limits come first" {
  scenes = "@scene long frames 9000\na[pause 5000]\n@scene short pages 1\na\n\nb"
  expect warnings_of(playing(scenes)) == ["line 6: scene `short` takes 2 pages, and its limit is 1"]
}

test "a chain of @gotos isn't added up" {
  unit = pocket_unit("[pause 1700]\n@goto t\n@scene t\n[pause 1700]")
  expect unit.warnings().is_empty() and unit.measure("s") == Length { frames: 1701, pages: 0 }
}

test "a split word is reported at its line, in order with the other warnings" {
  expect warnings_of(playing("a\nb abc[pause 1800]defg\n@option end abcde"), Limits { pages: 9 })
    == [
      "line 3: scene `s` takes 1,834 frames, and its limit is 1,800",
      "line 5: `abcdefg` is wider than a line, so it's split",
      "line 6: `abcde` is wider than a line, so it's split",
    ]
}

test "the pocket font sets accented text in the default window" {
  line = each(`« Où est l’œuf, Éloïse\ ? »`, "„Grüße, Jäger!“", "¿Mañana? ¡Sí!", "Não, coração…")
  unit = Unit.new(Script.parse("@scene a\n{line}"), pocket_font())
  expect unit.warnings().is_empty() and unit.measure("a").pages == 1
}
