// Watches the portrait's eyes while turns and scenes change.

import dialogue { Buttons, Unit }
import ./helpers { playing, pocket_unit }

// The steps after which the portrait is blinking, counting from 1. Every 60th presses confirm.
fn blinks(edit unit: Unit, steps: Int) -> List<Int> {
  var blinking = List<Int>()
  for step in 1..=steps {
    unit.step(Buttons { confirm: step % 60 == 0 })
    if unit.frame().portrait?.is_blinking == true { blinking.push(step) }
  }

  blinking
}

fn six_up_to(ends: [Int]) -> List<Int> {
  ends.flat_map(end => List.filled_by(6, at => end - 5 + at))
}

test "the portrait blinks while it waits" {
  var unit = playing("@say al\na"), blinking = List<Int>()
  for number in 0..200 {
    unit.step()
    if (try unit.frame().portrait).is_blinking { blinking.push(number) }
  }

  expect blinking == [144, 145, 146, 147, 148, 149]
}

const hello = "Hello there, friend.\n"

test "a portrait blinks on time through short turns, whoever has them" {
  other = each("@say q", "@say p", "")
  var unit = pocket_unit("@say p\n{hello}{other}\n{hello}".repeat(4))
  unit.start("s")
  expect blinks(edit unit, 500) == six_up_to([150, 300, 450])
}

test "narration counts toward the next blink" {
  var unit = pocket_unit("@narrate\n{hello}\n{hello}@say q\n{hello}")
  unit.start("s")
  expect blinks(edit unit, 200) == six_up_to([150])
}

test "each scene counts from its own first step" {
  var unit = pocket_unit("{hello}@goto t\n@scene t\n@say p\n[pause 600]")
  unit.start("s")

  // Step 60 turns the page, and step 61 takes the @goto.
  expect blinks(edit unit, 300) == six_up_to([61 + 150])
  unit.start("t")
  expect blinks(edit unit, 200) == six_up_to([150])
}
