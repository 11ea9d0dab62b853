// Reads scripts and font sheets whose lines end in LF, CR or both.

import dialogue { Font, Script, ScriptError, Unit, Window }
import ./helpers { first_page, pocket_unit, sheet, small, stops_of }

const ends = ["\n", "\r", "\r\n", "\r\r\n"]
const script = "// hi\n@scene s\nHello\n\nthere"

test "a script has the same pages however its lines end" {
  unit = Unit.new(Script.parse(script.replace("\n", each(ends))), dialogue.pocket_font(), Window {
    columns: 16,
  })

  expect unit.measure("s").frames == 24 and unit.warnings().is_empty()
  expect stops_of(unit).map(shot => shot.ink)
    == ["Hello", "there"].map(page => stops_of(pocket_unit(page))[0].ink)
}

test "each kind of line's end counts once in line numbers" {
  source = script.replace("there", "@oops").replace("\n", each(ends))
  expect Script.parse(source) fails ScriptError { line: 5, problem: :unknown_command("oops") }
}

test "a sheet gives the same font however its lines end" {
  font = Font.parse(sheet.replace("\n", each(ends)))
  var unit = Unit.new(Script.parse("@scene s\nabc- cba"), font, small)
  expect first_page(edit unit) == "abc-/cba"
}
