// Reads scripts and font sheets whose lines end in LF, CR or both.

import dialogue { Font, Limits, Script, ScriptError, Unit, Window }
import ./helpers { first_page, ink_of, sheet, small, stops_of }

const ends = ["\n", "\r", "\r\n", "\r\r\n"]
const script = "// hi\n@scene s\nHello\n\nthere"

test "a script has the same pages however its lines end" {
  unit = Unit.new(Script.parse(script.replace("\n", each(ends))), dialogue.pocket_font(), Window {
    columns: 16,
  })

  expect unit.measure("s").frames == 24 and unit.warnings().is_empty()
  expect stops_of(unit).map(shot => shot.ink) == ["Hello", "there"].map(page => ink_of(page))
}

test "each kind of line's end counts once in line numbers" {
  source = script.replace("there", "@oops").replace("\n", each(ends))
  expect Script.parse(source) fails ScriptError { line: 5, problem: :unknown_command("oops") }
}

test "a sheet gives the same font however its lines end" {
  font = Font.parse(sheet.replace("\n", each(ends)))
  var unit = Unit.new(Script.parse("@scene s\nabc- cba"), font, small)
  expect first_page(edit unit) == "abc-/cba"
}

// A line, and the CRs and LFs that follow it.
type Pick = Int where 0 <= it < 4
type Count = Int where 0 <= it <= 3
data Row { pick: Pick, crs_before: Count, has_lf: Bool, crs_after: Count }

// The rows as they're given, and with one LF for each line's end.
fn spellings(first: Str, lines: [Str], rows: [Row]) -> (Text, Text) {
  var mixed = copy first, plain = copy first
  for row in rows {
    line = lines[row.pick]
    lf = if row.has_lf { "\n" } else { "" }
    count = row.crs_after + (if row.has_lf { 1 } else { row.crs_before })
    mixed.add(line + "\r".repeat(row.crs_before) + lf + "\r".repeat(row.crs_after))
    plain.add(line + "\n".repeat(count))
  }

  (mixed, plain)
}

// With no time allowed, the warnings give every scene's line and length.
fn verdict(source: Str, font_sheet: Str) -> Text {
  unit = Unit.new(Script.parse(source), Font.parse(font_sheet), small) catch error {
    return "{error}"
  }

  "{unit.warnings(Limits { frames: 0, pages: 0 })}"
}

test "a script reads as if each of its lines ended in LF, however the ends are mixed" (
  rows: List<Row>,
) {
  (mixed, plain) = spellings("@scene s\n", ["abc", "aaaaaaa", " ", "// hi"], rows)
  last = each("", "@oops")
  expect verdict(mixed + last, sheet) == verdict(plain + last, sheet)
}

test "so does a font sheet" (rows: List<Row>) {
  (mixed, plain) = spellings("height 1 gap 1 space 3\n", ["a", "b", " ", "##"], rows.first_items(5))
  expect verdict("@scene s\na", mixed) == verdict("@scene s\na", plain)
}
