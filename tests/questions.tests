// Puts turns and pages of tags between a question and its options.

import dialogue { Unit }
import ./helpers { expect_played_as, film, paces, pocket_unit, stops_of }

const options = "@option end Yes\n@option end No"

fn asking(lines: Str) -> Unit { pocket_unit("{lines}\n{options}") }

fn length_of(unit: Unit) -> (Int, Int) {
  length = unit.measure("s")
  (length.frames, length.pages)
}

test "a @say of the question's own speaker only sets the mood" {
  unit = asking("Will you row?\n@say p sad")
  expect length_of(unit) == (25, 1)
  expect_played_as(unit, asking("Will you row?[mood sad]"))
  [choice] = stops_of(unit) else panic("it only stops for the choice")
  expect choice.mood == "sad" and choice.ink == stops_of(asking("Will you row?"))[0].ink
}

test "someone else's options are shown alone" {
  unit = asking("Will you row?\n@say q")
  expect length_of(unit) == (27, 2)
  expect stops_of(unit)[1].ink == stops_of(asking(""))[0].ink
}

test "pages of tags act at the question's end, at every pace" {
  unit = asking("Will you row?\n@say p sad\n[pause 30]\n\n[cue music]")
  expect length_of(unit) == (56, 1)
  expect_played_as(unit, asking("Will you row?[mood sad][pause 30][cue music]"))
  question = stops_of(pocket_unit("Will you row?"))[0].ink
  for pace in paces {
    expect film(unit, pace).filter(shot => shot.cue == "music").map(shot => shot.ink) == [question]
  }
}
