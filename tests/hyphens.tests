// Splits words at soft hyphens, which are written here as ~.

import dialogue { Font, Script, Unit }
import ./helpers {
  expect_played_as, film, first_page, ink_of, paces, refusal, sheet, small, small_unit, text_of,
  unit_of, with_invisibles,
}

// The page's first stop, and then each warning after a semicolon.
fn shown(page: Str) -> Text {
  var unit = small_unit(page), text = first_page(edit unit)
  for warning in unit.warnings() { text.add("; {warning}") }
  text
}

test "a word is split at each line's last soft hyphen that has room, until the rest fits" {
  expect shown("aaa~bb~ccc") == "aaabb-/ccc"
  expect shown("aaa~bbb~cc") == "aaa-/bbbcc"
  expect shown("aaaa~bbb~ccc") == "aaaa-/bbbccc"
  expect shown("aaaa~bbbb~~cccc a") == "aaaa-/bbbb-/cccc a"
}

test "the first part goes on the line that's under way, if there's room for it and its hyphen" {
  expect shown("c aaa~bbbb") == "c aaa-/bbbb"
  expect shown("cc aaa~bbbb") == "cc/aaa-/bbbb"
  expect shown("cc a~aaa~bbb") == "cc a-/aaabbb"
}

test "a word that fits on a line is whole" {
  expect shown("c aaa~bbb") == "c/aaabbb"
  expect shown("~aaa~bbb~") == "aaabbb"
}

test "any other soft hyphen takes no room and no time" {
  expect shown("~a~b~ c") == "ab c"
  expect_played_as(small_unit("~a~b~ c"), small_unit("ab c"))
  expect_played_as(small_unit("~ a ~~ b[br]~"), small_unit("a b"))
  expect_played_as(small_unit("a~[cue x]~b[cue y]~"), small_unit("a[cue x]b[cue y]"))
}

test "a word is cut where a whole line has no place for a hyphen, and warned of once" {
  cut = "is wider than a line, so it's split"
  expect shown("c aaaaaaa~bbbbbb") == "c/aaaaaa/a-/bbbbbb; line 4: `aaaaaaabbbbbb` {cut}"
  expect shown("c a~bbbbbbcccccca") == "c a-/bbbbbb/cccccc/a; line 4: `abbbbbbcccccca` {cut}"
  expect shown("aaaaaa~bbbbbbb") == "aaaaaa/bbbbbb/b; line 4: `aaaaaabbbbbbb` {cut}"
  expect shown("c ~aaaaaaa~") == "c/aaaaaa/a; line 4: `aaaaaaa` {cut}"
  expect shown("a~a bbbbbbb") == "aa/bbbbbb/b; line 4: `bbbbbbb` {cut}"
}

test "cues keep their places before and after a hyphen, at every pace" {
  page = "aaaa[cue x]~[cue y]bbbb"
  expect shown(page) == "aaaa-/bbbb"
  expect_played_as(small_unit(page), small_unit("aaaa[cue x]-[br][cue y]bbbb"))
  for pace in paces {
    at_cues = film(small_unit(page), pace).filter(shot => shot.cue is not none)
    expect at_cues.map(shot => (text_of(shot.ink), shot.cue)) == [("aaaa", "x"), ("aaaa-", "y")]
  }
}

test "a hyphen is typed as one written there would be" {
  expect_played_as(
    small_unit("aaaa[speed 7]~[speed 1]bbbb"),
    small_unit("aaaa[speed 7]-[br][speed 1]bbbb"),
  )
  expect_played_as(
    small_unit("aaaa[pause 3]~[pause 9]bbbb"),
    small_unit("aaaa[pause 3]-[br][pause 9]bbbb"),
  )
  expect_played_as(
    small_unit("aaaa~[cue x]~[cue y]bbbb"),
    small_unit("aaaa[cue x]-[br][cue y]bbbb"),
  )
}

test "joined words give way at their spaces before any is split" {
  broken = "is wider than a line, so it's broken at a space"
  expect shown(`c a~a\ b~b`) == "c/aa bb"
  expect shown(`c a~aa~\ ~b~bb`) == "c/aaa/bbb; line 4: `aaa\u{a0}bbb` {broken}"
  expect shown(`c a\ bbb~cccc`) == "c/a bbb-/cccc; line 4: `a\u{a0}bbbcccc` {broken}"
}

const parts = ["a", "bb", "ccc", "~", "a~", "~bb", " ", "\u{a0}", "[cue x]", "[pause 1]"]
type Part = Int where 0 <= it < parts.size

test "a hyphen is only added at the end of a line, where the text has a soft hyphen" (
  picks: List<Part>,
) {
  var page = "a", letters = 1, places = List<Int>()
  for part in picks.map(pick => parts[pick]) {
    page.add(part)
    if part.starts_with("[") { continue }
    for char in part.chars {
      if char == '~' { places.push(letters) } else { letters += Int(char is 'a'..='c') }
    }
  }

  var unit = small_unit(page), seen = 0
  for line in first_page(edit unit).split('/') {
    seen += line.bytes.count(byte => byte.is_letter())
    if line.find('-') is some(at) { expect at == line.size - 1 and places.has(seen) }
  }
}

test "an option is split to fit its narrower line" {
  expect shown("c, @option end aa~b~cc") == "c/aab-/cc"
}

test "a title still has to fit on one line" {
  var unit = unit_of(with_invisibles("@cast p 300 aaa~bbb, @scene s, @say p, c"), [])
  expect first_page(edit unit) == "aaabbb: c"
  expect unit_of(with_invisibles("@cast p 300 aaaa~bbb"), []) fails :title_too_wide(1)
}

fn named_unit(font_sheet: Str) -> Unit {
  script = Script.parse("@scene s\n[name n]c")
  Unit.new(script, Font.parse(font_sheet), small, Map.of_pairs([("n", "a")]))
}

test "a name is split with the font's `-`, even if the font has a soft hyphen of its own" {
  var unit = named_unit(sheet + each("", "\n\u{ad}\n#####\n#####\n#####"))
  unit.set_name("n", with_invisibles("aaaa~bb"))
  expect first_page(edit unit) == "aaaa-/bbc" and unit.warnings().is_empty()
}

test "a soft hyphen needs the font's `-`, whether or not it shows" {
  var unit = named_unit(sheet.replace("-", each("d", "\u{ad}")))
  expect refusal(edit unit, [("n", with_invisibles(each("aaaa~bb", "a~", "~ ")))])
    == "line 2: the font has no `-` (U+002D)"

  expect first_page(edit unit) == "ac"
}

test "README.md's German word is split as it shows" {
  expect ink_of("Donau~dampf~schiff~fahrts~gesell~schaft")
    == ink_of("Donaudampfschifffahrts-[br]gesellschaft")
}

test "a compound is split after its own hyphen or dash, and gets no other" {
  dash = each("-", "—")
  expect ink_of("Donaudampfschiff{dash}~Kapitänsmütze")
    == ink_of("Donaudampfschiff{dash}[br]Kapitänsmütze")
}

test "a split after a hyphen needs no room for another, and is otherwise like any other" {
  expect shown("aaaaa-~bbbb") == "aaaaa-/bbbb"
  expect shown("c aaa-~bbbb") == "c aaa-/bbbb"
  expect shown("cccc aa-~bb") == "cccc/aa-bb"
  expect shown("aa-~b~cccc") == "aa-b-/cccc"
  expect shown("aaa~-bbbb") == "aaa-/-bbbb"
  expect shown("aaa-bbbb") == "aaa-bb/bb; line 4: `aaa-bbbb` is wider than a line, so it's split"
}

test "a split after a hyphen takes no time, and tags keep their sides of it" {
  expect_played_as(small_unit("aaa-[cue x]~[cue y]bbbb"), small_unit("aaa-[cue x][br][cue y]bbbb"))
  expect_played_as(small_unit("aaa-~[cue x]~[cue y]bbbb"), small_unit("aaa-[cue x][br][cue y]bbbb"))
}

test "names, options and joined words get no second hyphen either" {
  var unit = unit_of(with_invisibles("@scene s, [name n]~[name m]"), [
    ("n", "aaa-"),
    ("m", with_invisibles("bbb-~ccc")),
  ])
  expect first_page(edit unit) == "aaa-/bbb-/ccc"
  expect shown("c, @option end aaa-~cc") == "c/aaa-/cc"
  expect shown(`a\ bbb-~cccc`).starts_with("a bbb-/cccc;")
}

test "besides `-`, just U+2010 to U+2015 take the place of a hyphen" {
  dashes = "\u{2010}\u{2011}\u{2012}\u{2013}\u{2014}\u{2015}"
  letter = each("{dashes}\u{200f}\u{2016}\u{2212},.".char_list())

  // It's drawn as a `c`.
  font = Font.parse(sheet.replace(" c ", " {letter} "))
  var unit = Unit.new(Script.parse(with_invisibles("@scene s\naaa{letter}~bbbb")), font, small)
  expect first_page(edit unit)
    == if dashes.contains("{letter}") { "aaac/bbbb" } else { "aaac-/bbbb" }
}
