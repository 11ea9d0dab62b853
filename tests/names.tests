// Changes names as a game would, and reads the window back from the frames.

import dialogue { Buttons, Window }
import ./helpers {
  first_page, ink_in, next_page, paces, refusal, small, text_of, unit_of, warnings_of,
}

test "a scene that's started again wraps the new name" {
  var unit = unit_of("@scene s, c [name n]c", [("n", "aa")])
  expect first_page(edit unit) == "c aac"
  unit.set_name("n", "bbbbb")
  expect first_page(edit unit) == "c/bbbbbc"
}

test "a scene takes the names as they stand at its first step" {
  (steps, shown) = each((0, "c/bbbbbc"), (1, "c aac"))
  var unit = unit_of("@scene s, c [name n]c", [("n", "aa")])
  unit.start("s")
  for _ in 0..steps { unit.step() }
  unit.set_name("n", "bbbbb")
  expect next_page(edit unit) == shown
}

test "a name that's set at a cue shows in the next scene, at every pace" {
  pace = each(paces)
  script = "@scene s, [name n][cue x] [name n], @goto t, @scene t, [name n]"
  var unit = unit_of(script, [("n", "aa")]), seen = List<Text>()
  unit.start("s")
  while unit.frame().status is not :done {
    is_prompting = unit.frame().status is :prompting
    if is_prompting { seen.push(text_of(ink_in(unit.frame()))) }
    unit.step(Buttons { ..pace, confirm: is_prompting })
    if unit.frame().cue is not none { unit.set_name("n", "bbb") }
    if unit.frame().cue is some(cue) { seen.push(cue) }
  }

  expect seen == ["x", "aa aa", "bbb"]
}

const menu = "@scene s, [name n], @option s [name n], @option end c"

test "a choice keeps its names and its cursor, and takes new names when it leads to itself" {
  var unit = unit_of(menu, [("n", "a")])
  expect first_page(edit unit) == "a/a/c"
  unit.step(Buttons { down: true })
  unit.set_name("n", "bb")
  for _ in 0..3 {
    frame = unit.frame()
    expect text_of(ink_in(frame)) == "a/a/c" and frame.cursor_row == 2 and frame.uploads.is_empty()
    unit.step(Buttons { down: true })
  }

  unit.step(Buttons { confirm: true })
  var other = copy unit
  other.set_name("n", "ccc")
  expect other.frame().answer == 0
  expect next_page(edit unit) == "bb/bb/c"
  expect next_page(edit other) == "ccc/ccc/c"
}

test "a name is refused if options no longer fit, idle or playing" {
  var unit = unit_of(menu, [("n", "a")])
  if each(false, true) { expect first_page(edit unit) == "a/a/c" }
  expect refusal(edit unit, [("n", "aaaa aaaa aaaa aaaa")])
    == "line 3: the window has too few lines or tiles to show these options together"

  expect unit.measure("s").pages == 1
  unit.set_name("n", "aaaa aaaa aaaa")
  expect unit.measure("s").pages == 2
}

const titled = "@cast p 300 [name n], @scene s, @say p, [name m]"

test "a refused change keeps none of its names" {
  var unit = unit_of(titled, [("n", "a"), ("m", "b")])
  expect refusal(edit unit, [("n", "aaaaaaa"), ("m", "c")])
    == "line 1: the speaker's title doesn't fit on one line"

  expect refusal(edit unit, [("m", "z")]) == "line 4: the font has no `z` (U+007A)"
  unit.set_name("n", "cc")
  expect first_page(edit unit) == "cc: b"
}

test "a title is refused if it leaves too few tiles, even if its speaker never speaks" {
  script = each(titled, "@cast p 300 [name n]")
  var unit = unit_of(script, [("n", "a"), ("m", "b")], Window { ..small, tiles: 4 })
  unit.set_name("n", "aa")
  expect refusal(edit unit, [("n", "aaa")]) == "a full line and the widest title need 5 tiles"
}

test "a refusal is for the first fault in the script, whatever the order of the names" {
  var unit = unit_of("@scene s, [name n], @scene t, [name m]", [("n", "a"), ("m", "b")])
  expect refusal(edit unit, [("m", "y"), ("n", "z")]) == "line 2: the font has no `z` (U+007A)"
  expect refusal(edit unit, [("n", "c"), ("m", "y")]) == "line 4: the font has no `y` (U+0079)"
  expect first_page(edit unit) == "a"
}

test "names that are set at once are judged together" {
  var unit =
    unit_of("@cast p 300 [name n][name m], @scene s, @say p, c", [("n", "a"), ("m", "bbbbb")])
  expect unit.set_name("n", "aaaaa") fails :title_too_wide(1)
  unit.set_names(Map.of_pairs([("n", "aaaaa"), ("m", "b")]))
  expect first_page(edit unit) == "aaaaab: c"
}

test "warnings and lengths follow a name at once, even for the scene that's playing" {
  var unit = unit_of("@scene s pages 1, [name n]", [("n", "a")])
  if each(false, true) { expect first_page(edit unit) == "a" }
  expect unit.warnings().is_empty()
  unit.set_name("n", "a".repeat(25))
  expect warnings_of(unit) == [
    "line 1: scene `s` takes 2 pages, and its limit is 1",
    "line 2: `{"a".repeat(25)}` is wider than a line, so it's split",
  ]

  unit.set_name("n", "")
  expect unit.warnings().is_empty() and unit.measure("s").pages == 0
}

test "a name that the script never uses is ignored, whether or not it was given before" {
  var unit = unit_of("@scene s pages 1, [name n]", [("n", "a"), ("spare", "b")])
  unit.set_name(each("q", "spare"), "z")
  expect unit.warnings().is_empty() and first_page(edit unit) == "a"
}

test "a game can set a name to the text of the cue that it's reading" {
  var unit = unit_of("@scene s, [cue abc], @goto t, @scene t, [name n]", [("n", "a")])
  unit.start("s")
  while unit.frame().status is :typing {
    unit.step()
    if unit.frame().cue is some(cue) { unit.set_name("n", cue) }
  }

  expect text_of(ink_in(unit.frame())) == "abc"
}
