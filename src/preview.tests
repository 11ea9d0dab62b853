import ../dialogue { Buttons, Font, Script, Unit, Window }

// Draws the left edge of the window, with a | after each row of pixels.
fn left_edge(screen: Screen, frame: Frame) -> Text {
  var out = ""
  for y in 0..frame.rows * 8 {
    for x in 0..2 {
      out.add(if screen.has_ink(frame, x, y) { "#" } else { "." })
    }

    out.add("|")
  }

  out
}

test "text scrolls out of sight behind the title, which stands still" {
  font = Font.parse("height 4 gap 1 space 2\nT L\n## #.\n.# #.\n.. #.\n.. ##")
  script = Script.parse("@cast t 99 T\n@scene a\n@say t\nL[br]L")
  var unit = Unit.new(script, font, Window { lines: 1 }), screen = Screen.new()
  unit.start("a")
  while unit.frame().scroll == 0 {
    unit.step(Buttons { confirm: unit.frame().status is :prompting })
    screen.upload(unit.frame())
  }

  expect left_edge(screen, unit.frame()) == "##|.#|..|..|..|..|..|..|#.|##|..|..|..|..|..|..|"
}

test "a tone carries on across frames, and silence is silent" {
  var beeper = Beeper.new(48_000), samples = [i16(7); 3]
  tone = Tone { hertz: 12_000, volume: 2 }
  beeper.fill(tone, edit samples)
  expect samples == [2000, 2000, -2000]
  beeper.fill(tone, edit samples)
  expect samples == [-2000, 2000, 2000]
  beeper.fill(none, edit samples)
  expect samples == [0, 0, 0]
}

test "a second of sound has as many cycles as its pitch" {
  hertz = each(1, 441, 20_000)
  var beeper = Beeper.new(each(40_001, 44_100))
  var samples = List.filled(beeper.rate, i16(0)), falls = 0
  beeper.fill(Tone { hertz, volume: 15 }, edit samples)
  for at in 1..samples.size { falls += Int(samples[at] < samples[at - 1]) }
  expect falls == hertz
}

test "a tone may be higher than the sample rate" {
  var beeper = Beeper.new(8000), samples = [i16(0); 4]
  beeper.fill(Tone { hertz: 20_000, volume: 1 }, edit samples)
  expect samples == [1000, -1000, 1000, -1000]
}
