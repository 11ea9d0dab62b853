// Links scenes at random, and finds their loops by playing them.

import dialogue { Buttons, Script, Unit, Warning }
import random

// The scenes that play from this one, for a player who skips. Each starts with a cue of its number.
fn played_from(edit unit: Unit, scene: Int, frames: Int) -> List<Int> {
  var played = List<Int>()
  unit.start("s{scene}")
  for _ in 0..frames {
    unit.step(Buttons { skip: true })
    if unit.frame().cue is some(cue) { played.push(cue.to_int() else panic("cues are numbers")) }
  }

  played
}

test "each loop that traps the player is warned of once, at its first scene" (seed: u64) {
  var rng = random.new(seed), source = "", lines = List<Int>()
  scenes = 1 + rng.below(12)
  for scene in 0..scenes {
    lines.push(source.count("\n") + 1)
    source.add("@scene s{scene}\n[cue {scene}]{"Hi".repeat(rng.below(2))}\n")
    source.add(match rng.below(12) {
      0 => ""
      1 => "@goto end\n"
      2 => "@option s{rng.below(scenes)} On\n"
      else => "@goto s{rng.below(scenes)}\n"
    })
  }

  var unit = Unit.new(Script.parse(source), dialogue.pocket_font()), expected = List<Warning>()
  for scene, line in lines {
    // A scene takes fewer than 8 frames, so that's long enough to come back from any loop.
    if played_from(edit unit, scene, 8 * (scenes + 1))[1..].min() == scene {
      expected.push(Warning { line, concern: :endless_loop("s{scene}") })
    }
  }

  expect unit.warnings() == expected
}
