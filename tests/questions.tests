// Puts turns and pages of tags between a question and its options.

import dialogue { Unit }
import ./helpers { expect_played_as, film, ink_of, length_of, paces, pocket_unit, stops_of }

const options = "@option end Yes\n@option end No"

fn asking(question: Str, lines: Int = 3) -> Unit { pocket_unit("{question}\n{options}", lines) }

test "a @say of the question's own speaker only sets the mood" {
  unit = asking("Will you row?\n@say p sad")
  expect length_of(unit) == (25, 1)
  expect_played_as(unit, asking("Will you row?[mood sad]"))
  [choice] = stops_of(unit) else panic("it only stops for the choice")
  expect choice.mood == "sad" and choice.ink == stops_of(asking("Will you row?"))[0].ink
}

test "someone else's options are shown alone" {
  unit = asking("Will you row?\n@say q")
  expect length_of(unit) == (27, 2)
  expect stops_of(unit)[1].ink == stops_of(asking(""))[0].ink
}

test "pages of tags act at the question's end, at every pace" {
  unit = asking("Will you row?\n@say p sad\n[pause 30]\n\n[cue music]")
  expect length_of(unit) == (56, 1)
  expect_played_as(unit, asking("Will you row?[mood sad][pause 30][cue music]"))
  question = ink_of("Will you row?")
  for pace in paces {
    expect film(unit, pace).filter(shot => shot.cue == "music").map(shot => shot.ink) == [question]
  }
}

const questions = [
  "Row?",
  "Hello.\n\nRow, [name hero]?[cue asked]",
  "Row?[br]Or[br]swim?",
  "Row?[br][br]",
  "[name hero]",
  "@say q\nHello.\n@say p glad\n[name hero]",
]

const tags = [
  "[cue x]",
  "[mood glad]",
  "[pause 3]",
  "[speed 9] [cue y]",
  "[cue x]\n[pause 0]\u{ad}",
]

const moods = ["", "sad"]

type Question = Int where 0 <= it < questions.size
type Tags = Int where 0 <= it < tags.size
type Mood = Int where 0 <= it < moods.size
type Height = Int where 2 <= it <= 5
type Aside = own_turn(Mood) | page(Tags)

test "whatever a speaker does without words, their question stays as if it ended with those tags" (
  question: Question,
  is_narrated: Bool,
  asides: List<Aside>,
  lines: Height,
) {
  asked = if is_narrated {
    "@narrate\n" + questions[question].replace("@say p glad", "@narrate")
  } else {
    copy questions[question]
  }

  var apart = copy asked, together = copy asked
  for aside in asides.first_items(6) {
    match aside {
      :own_turn(_) if is_narrated => apart.add("\n@narrate")
      :own_turn(mood) => {
        apart.add("\n@say p {moods[mood]}")
        together.add("[mood {if mood == 0 { "unset" } else { moods[mood] }}]")
      }
      :page(number) => {
        apart.add("\n\n{tags[number]}")
        together.add(tags[number])
      }
    }
  }

  unit = asking(apart, lines)
  expect stops_of(unit).map(shot => shot.ink)
    == stops_of(asking(asked, lines)).map(shot => shot.ink)

  // No tag can set the empty mood, as a @say with none does.
  for pace in paces {
    var expected = film(asking(together, lines), pace)
    for edit shot in expected {
      if shot.mood == "unset" { shot.mood = "" }
    }

    expect film(unit, pace) == expected
  }
}

test "someone else's turn, or a page with [br] or a name, leaves each turn to empty the window" {
  between = each("@say q", "@narrate", "@say q\n[cue x]", "[br]", "[name nobody]", "[name hero]")
  stops = stops_of(asking("Row?\n\n{between}\n@say p sad"))
  expect stops[0].ink == ink_of("Row?")
  expect stops.last()?.ink == stops_of(asking(""))[0].ink
}

test "with no question or no options, each turn and each page still takes its frame" {
  expect length_of(asking("[cue x]\n@say p sad")).0 == length_of(asking("[cue x]")).0 + 1
  expect length_of(pocket_unit("Row?\n\n[cue x]")).0 == length_of(pocket_unit("Row?[cue x]")).0 + 1
}

test "after its speaker's other words, a page needs more than a name to be the question" {
  bare = asking("Hello.\n\n[name hero]\n@say p sad")
  expect length_of(bare) == (25, 3)
  expect stops_of(bare).map(shot => shot.ink)
    == [ink_of("Hello."), ink_of("Zoé"), stops_of(asking(""))[0].ink]

  marked = asking("Hello.\n\n[name hero]?\n@say p sad")
  expect length_of(marked) == (25, 2)
  expect stops_of(marked).map(shot => shot.ink)
    == [ink_of("Hello."), stops_of(asking("Zoé?"))[0].ink]
}

test "an option whose text shows nothing is offered as an empty line" {
  unit = pocket_unit("Row?\n@option end {each("\u{ad}", "\u{a0}")}\n@option end No")
  expect stops_of(unit).map(shot => shot.ink) == [ink_of("Row?[br][br]\n@option end No")]
}
