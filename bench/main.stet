// Times each stage on scripts of several megabytes, which is more than the longest games have.
// The counts go to standard output, and the times to standard error.

import dialogue { Buttons, Script, Unit, Window }

const speech = """
  The last ferry left an hour ago,[pause 10] and the fog is thick tonight.[cue bell] Did you hear
  that, [name hero]? Nobody has rung the bell on the far shore since my grandmother’s day.
  """

fn main() {
  var game = "@cast mira 520 Old Mira\n"
  for scene in 0..20_000 {
    next = if scene < 19_999 { "s{scene + 1}" } else { "end" }
    game.add("@scene s{scene}\n@say mira\n{speech}\n\n{speech}\n@goto {next}\n")
  }

  time("20,000 scenes", game)
  time("one page", "@scene s0\n" + "{speech}\n".repeat(40_000))
  time("one word", "@scene s0\n" + "Mi".repeat(2_500_000))
  time("joined words", "@scene s0\n" + "Mi\u{a0}".repeat(2_000_000))
  time("soft hyphens", "@scene s0\n" + "Mi\u{ad}".repeat(2_000_000))
  time("one late soft hyphen", "@scene s0\n" + "Mi".repeat(2_500_000) + "\u{ad}Mi")
  time("soft hyphens in a row", "@scene s0\nMi" + "\u{ad}[cue x]".repeat(800_000) + "Mi".repeat(20))
  time("compounds", "@scene s0\n" + "Mi-\u{ad}".repeat(1_500_000))
  time("tags alone", "@scene s0\n" + "Mi {"[cue x] ".repeat(400_000)}".repeat(2) + "Mi".repeat(20))
  time("lines that end in CR", game.replace("\n", "\r"))
  time_question("@scene s0\nMi?\n" + "@narrate\n[pause 1]\n".repeat(400_000) + "@option end Mi")

  last = linked_scenes - 1
  time_links("a chain", scene => if scene < last { "s{scene + 1}" } else { "end" })
  time_links("a ring", scene => "s{(scene + 1) % linked_scenes}")
  time_links("a ring in reverse", scene => "s{(scene + last) % linked_scenes}")
  time_links("a chain into a loop", scene => "s{min(scene + 1, last)}")
  time_links("a chain back into a loop", scene => "s{max(scene - 1, 0)}")
  time_links(
    "many ways into a ring",
    scene => "s{linked_scenes / 2 + (scene + 1) % (linked_scenes / 2)}",
  )
  time_links("a loop each", scene => "s{scene}")
}

// Checks a script whose options come long after their question.
fn time_question(source: Str) {
  started = Clock.monotonic()
  length = Unit.new(Script.parse(source), dialogue.pocket_font()).measure("s0")
  Log.line("{source.size} bytes: measured in {Clock.monotonic() - started}")
  Console.print("a question and its tags: {length.frames} frames, {length.pages} pages")
}

const linked_scenes = 100_000

// Checks a script of empty scenes that each have a @goto.
fn time_links(title: Str, target_of: fn(Int) -> Text) {
  var source = ""
  for scene in 0..linked_scenes { source.add("@scene s{scene}\n@goto {target_of(scene)}\n") }

  started = Clock.monotonic()
  warnings = Unit.new(Script.parse(source), dialogue.pocket_font()).warnings()
  Log.line("{source.size} bytes: checked in {Clock.monotonic() - started}")
  Console.print("{title}: {warnings.size} warnings, from {warnings.first_items(1)}")
}

fn time(title: Str, source: Str) {
  started = Clock.monotonic()
  script = Script.parse(source)
  parsed = Clock.monotonic()
  names = Map<Text, Text>.of_pairs([("hero", "Zoé")])
  var unit = Unit.new(script, dialogue.pocket_font(), Window {}, names)
  laid_out = Clock.monotonic()
  warnings = unit.warnings()
  audited = Clock.monotonic()

  var frames = 0, cues = 0, most_uploads = 0
  unit.start("s0")
  while unit.frame().status is not :done {
    unit.step(Buttons { skip: true })
    frame = unit.frame()
    frames += 1
    cues += Int(frame.cue is not none)
    most_uploads = max(most_uploads, frame.uploads.size)
  }

  per_frame = (Clock.monotonic() - audited).micros() * 1000 / frames
  Console.print("{title}: {cues} cues, {warnings.size} warnings, at most {most_uploads} uploads")
  Log.line("{source.size} bytes: parsing {parsed - started}, layout {laid_out - parsed}")
  Log.line("warnings {audited - laid_out}, skipping {frames} frames at {per_frame} ns each")
}
