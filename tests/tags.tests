// Checks which side of a page's end each tag acts on. Here ~ is a soft hyphen, and _ is an
// unbreakable space.

import dialogue { Unit }
import ./helpers { expect_played_as, film, paces, pocket_unit, small_unit, stops_of }

const calm = "The ferry left an hour ago."

fn on_one_line(page: Str) -> Unit { pocket_unit(page, lines: 1) }

// The scene's cues, with a / for each time that it stops for the player.
fn cues_and_stops(unit: Unit) -> Text {
  film(unit)
    .map(shot => (shot.cue else "") + if shot.status is :prompting { "/" } else { "" })
    .join("")
}

test "tags that touch no letter wait for the next word's page" {
  between = each(" ", "\n")
  unit = on_one_line("{calm}{between}[mood angry][cue slam]{between}Scoundrel!")
  expect cues_and_stops(unit) == "/slam/"
  expect stops_of(unit).map(shot => shot.mood) == ["", "angry"]
  expect_played_as(unit, on_one_line("{calm} [mood angry][cue slam]Scoundrel!"))
}

test "tags that touch a word stay with it" {
  unit = on_one_line("{calm}[mood angry][cue slam] Scoundrel!")
  expect cues_and_stops(unit) == "slam//" and stops_of(unit)[0].mood == "angry"
}

test "tags between two words are parted at the page's end, and the last on a page don't wait" {
  unit = on_one_line("{calm}[cue a] [cue b] [pause 20] Scoundrel! [cue c]")
  expect cues_and_stops(unit) == "a/bc/"
  expect_played_as(unit, on_one_line("{calm}[cue a] [cue b][pause 20]Scoundrel![cue c]"))
  expect film(unit).first_where(shot => shot.cue == "c")?.ink == stops_of(unit)[1].ink
}

test "an unbreakable space counts as a letter that a tag can touch, unless it gives way" {
  expect cues_and_stops(small_unit("aaaa_[cue x] bbbb", lines: 1)) == "x//"
  expect cues_and_stops(small_unit("aaaaaa_[cue x] bbbb", lines: 1)) == "/x/"
  expect cues_and_stops(small_unit("aaaa_[cue x]_bbbb", lines: 1)) == "/x/"
  expect cues_and_stops(small_unit("a [cue x] _______ b", lines: 1)) == "/x/"
  expect cues_and_stops(small_unit("a [cue x] _______[br]b", lines: 1)) == "x//"
}

const words = ["a", "bbb", "cccccc", "aaaaaaa", "aaa~bbbb", "~bb", "aa_bb", "aaaa_bbbb", "_cccccc"]
const gaps = [" ", "\n", " \t ", " ~ ", " [name nobody] ", "[name nobody] ~"]
const tags = ["[mood m]", "[pause 3]", "[speed 1]", "[speed 0]", "[mood n][pause 1]"]

type Word = Int where 0 <= it < words.size
type Gap = Int where 0 <= it < gaps.size
type Tag = Int where 0 <= it < tags.size
type Height = Int where 1 <= it <= 3

// A word and the tags that stand alone after it, and whether a [br] follows those.
data Run { word: Word, before: Gap, tag: Tag, after: Gap, ends_line: Bool }

// The cue > has to wait for the next word, and < has to stay with the last.
test "wherever a page stops, tags that stand alone act with the next word, or else with the last" (
  all_runs: List<Run>,
  lines: Height,
) {
  runs = all_runs.first_items(8)
  var apart = "", together = ""
  for at, run in runs {
    word = "{words[run.word]}[cue <]"
    is_last = run.ends_line or at == runs.size - 1
    alone = [tags[run.tag], if is_last { "[cue <]" } else { "[cue >]" }]
    end = if run.ends_line { "[br]" } else { "" }
    apart.add("{word} {gaps[run.before]}{alone.join(gaps[run.after])} {end}")
    together.add(if is_last { "{word}{alone.join("")}{end}" } else { "{word} {alone.join("")}" })
  }

  unit = small_unit(apart, lines)
  expect_played_as(unit, small_unit(together, lines))
  for pace in paces {
    var events = ""
    for shot in film(unit, pace) {
      if shot.uploads > 0 { events.add("letter") }
      events.add(shot.cue else "")
      if shot.status is :prompting | :scrolling { events.add("/") }
    }

    expect events.count(">letter") == apart.count(">") and not events.contains("/<")
  }
}
