# dialogue

A dialogue unit for a tile-based console, as a Stet package. Give it a bitmap font and a script, and
it types proportional letters into a small pool of 8×8 tiles, a frame at a time, with a portrait,
voice blips, scrolling and choices. It also warns a translator of scenes that run too long.

Add it with `stet add PATH/TO/THIS/FOLDER tiny/dialogue`, and then:

```stet
import tiny/dialogue { Buttons, Script, Unit, Window }

const source = """
  @cast mira 520 Old Mira
  @scene dock pages 1
  @say mira
  Ah, [name hero].[pause 20] Did you hear that?[cue bell]

  The ferry has gone.
  """

fn main() {
  names = Map<Text, Text>.of_pairs([("hero", "Zoé")])
  window = Window { columns: 18, lines: 2, tiles: 80, uploads: 4 }
  var unit = Unit.new(Script.parse(source), dialogue.pocket_font(), window, names)
  for warning in unit.warnings() { Console.print("{warning}") }

  var tile_memory = [[u8(0); 8]; 256]
  unit.start("dock")
  while unit.frame().status is not :done {
    unit.step(Buttons { skip: true })  // A game passes the buttons that are down.
    frame = unit.frame()
    for tile in frame.uploads { tile_memory[tile] = frame.pattern(tile) }
    // Here a game draws each frame.map_row(row), and plays frame.tone.
    if frame.cue is some(cue) { Console.print("cue: {cue}") }
  }
}
```

That prints ``line 2: scene `dock` takes 2 pages, and its limit is 1``, and then `cue: bell`.

To watch and hear a scene, build the demo. It plays in the terminal, and saves the voices:

    stet build demo/main.stet -o tmp/demo && tmp/demo tmp/voices.wav

## Scripts

Lines of text run together into a page, and a blank line starts the next. A page that's too long for
the window scrolls, and stops for the player first. demo/ferry.txt is a sample.

| Line | Meaning |
|-|-|
| `@cast ID PITCH TITLE` | Introduces a speaker. The pitch is in hertz, or `silent`. The title, if there is one, is shown above their text. |
| `@scene NAME frames N pages N` | Starts a scene. Either limit can be left out. |
| `@say ID MOOD`, `@narrate` | Sets who speaks the next pages. The mood can be left out. |
| `@option SCENE TEXT` | Ends the scene with a choice, at one line for each option. The scene `end` closes the window. |
| `@goto SCENE` | Ends the scene by going on to another. With no `@goto` or options, the window closes. |
| `// …` | A comment. |

| Tag | Meaning |
|-|-|
| `[name ID]` | A name that the game supplies. It can be in a title or an option too. |
| `[pause N]` | Waits for N frames, up to 65,535. |
| `[speed N]` | Gives each letter N frames, up to 255, for the rest of the page. 0 is as fast as uploads allow. |
| `[cue ID]` | Tells the game to do something, in step with the text. |
| `[mood ID]` | Changes the portrait. |
| `[br]` | Starts a new line. |
| `\` | Shows the next character as it is. Before a space, it keeps the two words on one line. |

## Fonts

Letters can be up to 16 by 16 pixels. `pocket_font()` is ready to use. `Font.parse` reads a sheet like
fonts/pocket.txt, and `Font.new` and `add` build a font from rows of bits, such as a ROM's.

    height 3 gap 1 space 2

    T   i L
    ### # #.
    .#. . #.
    .#. # ##

## Frames

| In a frame | What the game does with it |
|-|-|
| `uploads`, `pattern(tile)` | Copies those tiles' 8 bytes to tile memory. Tile 0 has to be blank, and is never uploaded. |
| `map_row(row)`, `rows`, `columns` | Shows that tile map. Its first `title_rows` hold the speaker's title. |
| `scroll` | Shows the rows below the title that many pixels higher. |
| `portrait` | Draws that speaker, with that mood, mouth and eyes. |
| `tone` | Plays a square wave at that pitch and volume, or nothing. |
| `cue`, `answer` | Acts on the cue, or on the option that was taken. Each is there for one frame. |
| `status`, `cursor_row` | Draws a "more" arrow while it's `:prompting`, or a choice's cursor. |

`Screen` and `Beeper` turn frames into pixels and samples, if there's no hardware to do it.

`hurry` types at full speed, and `skip` turns the pages too. A choice opens with no option selected,
so tapping `confirm` to get through the text can't answer it.

A window can be 3 to 40 tiles wide and 1 to 8 lines high, with up to 255 tiles and 32 uploads a
frame. A line is two tiles high if the font is over 8 pixels. The pool only has to hold a title
above one full line, or above a choice's options. If it can't fill the window, lines scroll away
sooner.

`Unit.new` fails on what it can't show, such as a letter that the font lacks. `warnings()` lists the
words that had to be split, and the scenes that are over their limits, which by default are 1,800
frames and 8 pages. `measure(scene)` gives any scene's length. Try a script with the widest names
that your game allows.

A frame takes about 150 ns and allocates nothing. An 8 MB script is read, laid out and timed in
under a second (bench/main.stet).

## What's proved, and what's tested

Proved, for any buttons:
- No tile is reused while it's visible. A frame either leaves every tile in its place with all the
  ink that it had, or uploads nothing and brings in no tile. No tile is in two places.
- A frame keeps to the window's pool of tiles and its number of uploads.
- Within a scene, the unit never goes back, and passes no letter without drawing it in that frame.
  A cue fires in the frame that passes it, and in no other.
- A page is only turned by `confirm` or `skip`. A choice is only answered by a new press of `confirm`,
  once `up` or `down` has put the cursor on an option.
- The wrapper never splits a word that fits on a line, and puts no letter past the line's end.
  Finding the words in a script, and copying their places into the scene, are only tested.

Only tested, mostly by playing generated fonts, windows and scenes at four paces and comparing
every line's pixels with a slow model:
- That every scene gets to its end, and shows its letters in the right shapes and places, with no
  other ink.
- That no line leaves the window before the player has turned its page.
- That a `Frame` passes on the unit's map, patterns, cue and answer faithfully.
- The parsers, the warnings, where options lead, the portrait and the sound.

That the layout leaves a free tile for each letter is tested, and checked at run time: if it didn't,
the unit would panic and not take a visible one.
