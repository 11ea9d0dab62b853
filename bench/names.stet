// Times changes of names in one of three scripts, while its first scene waits for the player.
// What the window shows goes to standard output, and the times to standard error.

import dialogue { Font, Script, Unit, Window }

const sheet = """
  height 3 gap 1 space 3
  a   b   c
  .## #.. ###
  #.# ### #..
  .## ### ###
  """

// A line holds six characters.
const window = Window { columns: 3, lines: 4, tiles: 32, uploads: 4 }

fn main() {
  [kind, count] = Env.args() else panic("usage: names scenes|crowd|small CHANGES")
  changes = count.to_int() else panic("CHANGES is a number")

  var source = "@scene first\n[cue x][mood m][name n]\n"
  var names = Map<Text, Text>.of_pairs([("n", "a")])
  match "{kind}" {
    "scenes" => for scene in 1..100_000 { source.add("@scene s{scene}\nab c\n") }

    // 8 MB, with a speaker and a name for each scene. Ten scenes use `n`.
    "crowd" => for scene in 1..100_000 {
      source.add("@cast p{scene} 300 a\n@scene s{scene}\n@say p{scene}\n")
      source.add("ab c ab c ab c ab c ab [name n{scene}]\n")
      if scene % 10_000 == 0 { source.add("@option end [name n]\n") }
      names["n{scene}"] = "b"
    }

    // Here no leak can hide in the memory that making the unit has freed.
    "small" => source.add("[name n]bbbbbb\n@option end [name n]\n")
    else => panic("there's no script `{kind}`")
  }

  var unit = Unit.new(Script.parse(source), Font.parse(sheet), window, names)
  play(edit unit)
  before = inked_tiles(unit)

  started = Clock.monotonic()
  for change in 0..changes {
    text = if change % 2 == 0 { "a" } else { "bbb bbb" }
    unit.set_names(Map<Text, Text>.of_pairs([("n", text), ("unused{change}", text)]))
    unit.step()
  }

  per_change = (Clock.monotonic() - started).micros() * 1000 / changes
  after = inked_tiles(unit)
  play(edit unit)
  Console.print("{before}, then {after}, and started again {inked_tiles(unit)}")
  Log.line("{source.size} bytes: {per_change} ns for each change")
}

fn play(edit unit: Unit) {
  unit.start("first")
  while unit.frame().status is :typing { unit.step() }
}

// How many tiles have ink in each line of the window.
fn inked_tiles(unit: Unit) -> List<Int> {
  frame = unit.frame()
  List.filled_by(window.lines, line => frame.map_row(1 + line).count(tile => tile != 0))
}
