// Plays loops of @gotos, and checks that each is warned of.

import dialogue { Buttons, Limits, Script, Unit, Warning }
import random
import ./helpers { playing, run, warnings_of }

test "a scene that goes to itself takes a frame each time" {
  var empty = playing("@goto s"), ringing = playing("[cue !]\n@goto s")
  expect run(edit empty, 6, Buttons { skip: true }) == "tttttt"
  expect run(edit ringing, 6, Buttons { skip: true }) == "t!tt!t"
  for unit in [empty, ringing] {
    expect warnings_of(unit) == ["line 3: scene `s` is in a loop of @gotos that never ends"]
  }
}

test "starting `end` closes the window, even in a loop of gotos" {
  var unit = playing("@say al\na\n@goto s")
  expect run(edit unit, 3) == "tup"
  unit.start("end")
  expect run(edit unit, 2) == "dd"
  closed = unit.frame()
  expect closed.portrait is none and closed.map_row(0) + closed.map_row(1) == [0; 6]
}

// Takes a script with a / between its lines.
fn loops_in(script: Str, limits: Limits = Limits {}) -> Text {
  unit = Unit.new(Script.parse(script.replace("/", "\n")), dialogue.pocket_font())
  warnings_of(unit, limits).join("; ").replace("is in a loop of @gotos that never ends", "loops")
}

test loops_in {
  "@scene a/Hi/@goto a"               => "line 1: scene `a` loops"
  "@scene a/@goto a"                  => "line 1: scene `a` loops"
  "@scene a/@goto b/@scene c/@goto b/@scene b/@goto c/@scene d/@goto d" => "line 3: scene `c` loops; line 7: scene `d` loops"
  "@scene shop/@option buy Buy/@option end Leave/@scene buy/Thanks./@goto shop" => ""
  "@scene a/@option a Again"          => ""
  "@scene a/@goto a/@scene b/@goto a" => "line 1: scene `a` loops"
}

test "a loop is warned of whatever the limits are, after its scene's other warnings" {
  script = "@scene a/Hi/@goto a"
  expect loops_in(script, Limits { frames: 1 << 56, pages: 1 << 56 }) == "line 1: scene `a` loops"
  expect loops_in(script, Limits { frames: 0, pages: 0 }).split_text("; ").list() == [
    "line 1: scene `a` takes 6 frames, and its limit is 0",
    "line 1: scene `a` takes 1 page, and its limit is 0",
    "line 1: scene `a` loops",
  ]
}

// The scenes that play from this one, for a player who skips. Each starts with a cue of its number.
fn played_from(edit unit: Unit, scene: Int, frames: Int) -> List<Int> {
  var played = List<Int>()
  unit.start("s{scene}")
  for _ in 0..frames {
    unit.step(Buttons { skip: true })
    if unit.frame().cue is some(cue) { played.push(cue.to_int() else panic("cues are numbers")) }
  }

  played
}

test "each loop that traps the player is warned of once, at its first scene" (seed: u64) {
  var rng = random.new(seed), source = "", lines = List<Int>()
  scenes = 1 + rng.below(12)
  for scene in 0..scenes {
    lines.push(source.count("\n") + 1)
    source.add("@scene s{scene}\n[cue {scene}]{"Hi".repeat(rng.below(2))}\n")
    source.add(match rng.below(12) {
      0 => ""
      1 => "@goto end\n"
      2 => "@option s{rng.below(scenes)} On\n"
      else => "@goto s{rng.below(scenes)}\n"
    })
  }

  var unit = Unit.new(Script.parse(source), dialogue.pocket_font()), expected = List<Warning>()
  for scene, line in lines {
    // A scene takes fewer than 8 frames, so that's long enough to come back from any loop.
    if played_from(edit unit, scene, 8 * (scenes + 1))[1..].min() == scene {
      expected.push(Warning { line, concern: :endless_loop("s{scene}") })
    }
  }

  expect unit.warnings() == expected
}
