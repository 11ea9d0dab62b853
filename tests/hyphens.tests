// Splits words at soft hyphens, which are written here as ~.

import dialogue { Buttons, Font, Script, Unit, Window }
import ./helpers {
  first_page, paces, pocket_unit, refusal, sheet, small, stops_of, text_of, unit_of,
}

fn soft(text: Str) -> Text { text.replace("~", "\u{ad}") }

fn unit_for(page: Str) -> Unit { unit_of("@scene s, {soft(page)}", []) }

// The page's first stop, and then each warning after a semicolon.
fn shown(page: Str) -> Text {
  var unit = unit_for(page), text = first_page(edit unit)
  for warning in unit.warnings() { text.add("; {warning}") }
  text
}

// Each frame's text and cue, up to the page's first stop.
fn frames_of(page: Str, pace: Buttons) -> List<(Text, Text)> {
  var unit = unit_for(page), frames = List<(Text, Text)>()
  unit.start("s")
  while unit.frame().status is :typing | :scrolling {
    unit.step(pace)
    frames.push((text_of(unit.frame()), unit.frame().cue else ""))
  }

  frames
}

fn expect_typed_as(page: Str, plain: Str) {
  expect unit_for(page).measure("s") == unit_for(plain).measure("s")
  for pace in paces { expect frames_of(page, pace) == frames_of(plain, pace) }
}

test "a word is split at each line's last soft hyphen that has room, until the rest fits" {
  expect shown("aaa~bb~ccc") == "aaabb-/ccc"
  expect shown("aaa~bbb~cc") == "aaa-/bbbcc"
  expect shown("aaaa~bbb~ccc") == "aaaa-/bbbccc"
  expect shown("aaaa~bbbb~~cccc a") == "aaaa-/bbbb-/cccc a"
}

test "the first part goes on the line that's under way, if there's room for it and its hyphen" {
  expect shown("c aaa~bbbb") == "c aaa-/bbbb"
  expect shown("cc aaa~bbbb") == "cc/aaa-/bbbb"
  expect shown("cc a~aaa~bbb") == "cc a-/aaabbb"
}

test "a word that fits on a line is whole" {
  expect shown("c aaa~bbb") == "c/aaabbb"
  expect shown("~aaa~bbb~") == "aaabbb"
}

test "any other soft hyphen takes no room and no time" {
  expect shown("~a~b~ c") == "ab c"
  expect_typed_as("~a~b~ c", "ab c")
  expect_typed_as("~ a ~~ b[br]~", "a b")
  expect_typed_as("a~[cue x]~b[cue y]~", "a[cue x]b[cue y]")
}

test "a word is cut where a whole line has no place for a hyphen, and warned of once" {
  cut = "is wider than a line, so it's split"
  expect shown("c aaaaaaa~bbbbbb") == "c/aaaaaa/a-/bbbbbb; line 2: `aaaaaaabbbbbb` {cut}"
  expect shown("c a~bbbbbbcccccca") == "c a-/bbbbbb/cccccc/a; line 2: `abbbbbbcccccca` {cut}"
  expect shown("aaaaaa~bbbbbbb") == "aaaaaa/bbbbbb/b; line 2: `aaaaaabbbbbbb` {cut}"
  expect shown("c ~aaaaaaa~") == "c/aaaaaa/a; line 2: `aaaaaaa` {cut}"
  expect shown("a~a bbbbbbb") == "aa/bbbbbb/b; line 2: `bbbbbbb` {cut}"
}

test "cues keep their places before and after a hyphen, at every pace" {
  page = "aaaa[cue x]~[cue y]bbbb"
  expect shown(page) == "aaaa-/bbbb"
  expect_typed_as(page, "aaaa[cue x]-[br][cue y]bbbb")
  for pace in paces {
    expect frames_of(page, pace).filter(((_, cue)) => not cue.is_empty())
      == [("aaaa", "x"), ("aaaa-", "y")]
  }
}

test "a hyphen is typed as one written there would be" {
  expect_typed_as("aaaa[speed 7]~[speed 1]bbbb", "aaaa[speed 7]-[br][speed 1]bbbb")
  expect_typed_as("aaaa[pause 3]~[pause 9]bbbb", "aaaa[pause 3]-[br][pause 9]bbbb")
  expect_typed_as("aaaa~[cue x]~[cue y]bbbb", "aaaa[cue x]-[br][cue y]bbbb")
}

test "joined words give way at their spaces before any is split" {
  broken = "is wider than a line, so it's broken at a space"
  expect shown(`c a~a\ b~b`) == "c/aa bb"
  expect shown(`c a~aa~\ ~b~bb`) == "c/aaa/bbb; line 2: `aaa\u{a0}bbb` {broken}"
  expect shown(`c a\ bbb~cccc`) == "c/a bbb-/cccc; line 2: `a\u{a0}bbbcccc` {broken}"
}

const parts = ["a", "bb", "ccc", "~", "a~", "~bb", " ", "\u{a0}", "[cue x]", "[pause 1]"]
type Part = Int where 0 <= it < parts.size

test "a hyphen is only added at the end of a line, where the text has a soft hyphen" (
  picks: List<Part>,
) {
  var page = "a", letters = 1, places = List<Int>()
  for part in picks.map(pick => parts[pick]) {
    page.add(part)
    if part.starts_with("[") { continue }
    for char in part.chars {
      if char == '~' { places.push(letters) } else { letters += Int(char is 'a'..='c') }
    }
  }

  var unit = unit_for(page), seen = 0
  for line in first_page(edit unit).split('/') {
    seen += line.bytes.count(byte => byte.is_letter())
    if line.find('-') is some(at) { expect at == line.size - 1 and places.has(seen) }
  }
}

test "an option is split to fit its narrower line" {
  expect shown("c, @option end aa~b~cc") == "c/aab-/cc"
}

test "a title still has to fit on one line" {
  var unit = unit_of(soft("@cast p 300 aaa~bbb, @scene s, @say p, c"), [])
  expect first_page(edit unit) == "aaabbb: c"
  expect unit_of(soft("@cast p 300 aaaa~bbb"), []) fails :title_too_wide(1)
}

fn named_unit(font_sheet: Str) -> Unit {
  script = Script.parse("@scene s\n[name n]c")
  Unit.new(script, Font.parse(font_sheet), small, Map.of_pairs([("n", "a")]))
}

test "a name is split with the font's `-`, even if the font has a soft hyphen of its own" {
  var unit = named_unit(sheet + each("", "\n\u{ad}\n#####\n#####\n#####"))
  unit.set_name("n", soft("aaaa~bb"))
  expect first_page(edit unit) == "aaaa-/bbc" and unit.warnings().is_empty()
}

test "a soft hyphen needs the font's `-`, whether or not it shows" {
  var unit = named_unit(sheet.replace("-", each("d", "\u{ad}")))
  expect refusal(edit unit, [("n", soft(each("aaaa~bb", "a~", "~ ")))])
    == "line 2: the font has no `-` (U+002D)"

  expect first_page(edit unit) == "ac"
}

// The window's tiles at the page's first stop.
fn in_pocket_font(page: Str) -> List<[u8; 8]> { stops_of(pocket_unit(soft(page)))[0].ink }

test "README.md's German word is split as it shows" {
  expect in_pocket_font("Donau~dampf~schiff~fahrts~gesell~schaft")
    == in_pocket_font("Donaudampfschifffahrts-[br]gesellschaft")
}

test "a compound is split after its own hyphen or dash, and gets no other" {
  dash = each("-", "—")
  expect in_pocket_font("Donaudampfschiff{dash}~Kapitänsmütze")
    == in_pocket_font("Donaudampfschiff{dash}[br]Kapitänsmütze")
}

test "a split after a hyphen needs no room for another, and is otherwise like any other" {
  expect shown("aaaaa-~bbbb") == "aaaaa-/bbbb"
  expect shown("c aaa-~bbbb") == "c aaa-/bbbb"
  expect shown("cccc aa-~bb") == "cccc/aa-bb"
  expect shown("aa-~b~cccc") == "aa-b-/cccc"
  expect shown("aaa~-bbbb") == "aaa-/-bbbb"
  expect shown("aaa-bbbb") == "aaa-bb/bb; line 2: `aaa-bbbb` is wider than a line, so it's split"
}

test "a split after a hyphen takes no time, and tags keep their sides of it" {
  expect_typed_as("aaa-[cue x]~[cue y]bbbb", "aaa-[cue x][br][cue y]bbbb")
  expect_typed_as("aaa-~[cue x]~[cue y]bbbb", "aaa-[cue x][br][cue y]bbbb")
}

test "names, options and joined words get no second hyphen either" {
  var unit = unit_of(soft("@scene s, [name n]~[name m]"), [("n", "aaa-"), ("m", soft("bbb-~ccc"))])
  expect first_page(edit unit) == "aaa-/bbb-/ccc"
  expect shown("c, @option end aaa-~cc") == "c/aaa-/cc"
  expect shown(`a\ bbb-~cccc`).starts_with("a bbb-/cccc;")
}

test "besides `-`, just U+2010 to U+2015 take the place of a hyphen" {
  dashes = "\u{2010}\u{2011}\u{2012}\u{2013}\u{2014}\u{2015}"
  letter = each("{dashes}\u{200f}\u{2016}\u{2212},.".char_list())

  // It's drawn as a `c`.
  font = Font.parse(sheet.replace(" c ", " {letter} "))
  var unit = Unit.new(Script.parse(soft("@scene s\naaa{letter}~bbbb")), font, small)
  expect first_page(edit unit)
    == if dashes.contains("{letter}") { "aaac/bbbb" } else { "aaac-/bbbb" }
}
