// Checks which side of a page's end each tag acts on.

import dialogue { Unit }
import ./helpers { expect_played_as, film, pocket_unit, stops_of }

const calm = "The ferry left an hour ago."

fn on_one_line(page: Str) -> Unit { pocket_unit(page, lines: 1) }

// The scene's cues, with a / for each time that it stops for the player.
fn cues_and_stops(unit: Unit) -> Text {
  film(unit)
    .map(shot => (shot.cue else "") + if shot.status is :prompting { "/" } else { "" })
    .join("")
}

test "tags that touch no letter wait for the next word's page" {
  between = each(" ", "\n")
  unit = on_one_line("{calm}{between}[mood angry][cue slam]{between}Scoundrel!")
  expect cues_and_stops(unit) == "/slam/"
  expect stops_of(unit).map(shot => shot.mood) == ["", "angry"]
  expect_played_as(unit, on_one_line("{calm} [mood angry][cue slam]Scoundrel!"))
}

test "tags that touch a word stay with it" {
  unit = on_one_line("{calm}[mood angry][cue slam] Scoundrel!")
  expect cues_and_stops(unit) == "slam//" and stops_of(unit)[0].mood == "angry"
}

test "tags between two words are parted at the page's end, and the last on a page don't wait" {
  unit = on_one_line("{calm}[cue a] [cue b] [pause 20] Scoundrel! [cue c]")
  expect cues_and_stops(unit) == "a/bc/"
  expect_played_as(unit, on_one_line("{calm}[cue a] [cue b][pause 20]Scoundrel![cue c]"))
  expect film(unit).first_where(shot => shot.cue == "c")?.ink == stops_of(unit)[1].ink
}
