# dialogue

This is a Stet package that runs the dialogue window of a game on a tile-based console. It's made for
fan translations, whose sentences often overflow a window that was meant for another language.

You give it a bitmap font and a script. It types proportional letters into a small pool of 8×8 tiles,
a frame at a time, and keeps a portrait, voice blips, scrolling and choices in step with them. Your
game draws the frames and plays the sound. The package also warns a translator of scenes that run too
long, and of words that don't fit.

## Playing a scene

Add the package to your program with `stet add PATH/TO/THIS/FOLDER tiny/dialogue`. Make a `Unit` from a
script, a font, a window and the text of any names that the script uses, such as the hero's. Then start
a scene, and call `step` and `frame` once in each frame of the game.

```stet
import tiny/dialogue { Buttons, Script, Unit, Window }

const source = """
  @cast mira 520 Old Mira
  @scene dock pages 1
  @say mira
  Ah, [name hero].[pause 20] Did you hear that?[cue bell]

  The ferry has gone.
  """

fn main() {
  names = Map<Text, Text>.of_pairs([("hero", "Zoé")])
  window = Window { columns: 18, lines: 2, tiles: 80, uploads: 4 }
  var unit = Unit.new(Script.parse(source), dialogue.pocket_font(), window, names)
  for warning in unit.warnings() { Console.print("{warning}") }

  var tile_memory = [[u8(0); 8]; 256]
  unit.start("dock")
  while unit.frame().status is not :done {
    unit.step(Buttons { skip: true })  // A game passes the buttons that are down.
    frame = unit.frame()
    for tile in frame.uploads { tile_memory[tile] = frame.pattern(tile) }
    // Here a game draws each frame.map_row(row), and plays frame.tone.
    if frame.cue is some(cue) { Console.print("cue: {cue}") }
  }
}
```

That prints ``line 2: scene `dock` takes 2 pages, and its limit is 1``, and then `cue: bell`.

To watch and hear a scene, build the demo. It plays in the terminal, and saves the voices:

    stet build demo/main.stet -o tmp/demo && tmp/demo tmp/voices.wav

## Frames

`step` runs one frame, and `frame` then says what the game should show.

| In a frame | What the game does with it |
|-|-|
| `uploads`, `pattern(tile)` | Copies those tiles' 8 bytes to tile memory. Tile 0 has to be blank, and is never uploaded. |
| `map_row(row)`, `rows`, `columns` | Shows that tile map. Its first `title_rows` hold the speaker's title. |
| `scroll` | Shows the rows below the title that many pixels higher. |
| `portrait` | Draws that speaker, with that mood, mouth and eyes. |
| `tone` | Plays a square wave at that pitch and volume, or nothing. |
| `cue`, `answer` | Acts on the cue, or on the option that was taken. Each is there for one frame. |
| `status`, `cursor_row` | Draws a "more" arrow while it's `:prompting`, or a choice's cursor. |

`Screen` and `Beeper` turn frames into pixels and samples, if there's no hardware to do it.

### Buttons

A new press of `confirm` turns the page. Holding `hurry` types at full speed, and `skip` turns the pages
too. In a choice, `up` and `down` move the cursor, and `confirm` takes its option. A choice opens with
no option selected, so tapping `confirm` to get through the text can't answer it. To close the window
early, call `start("end")`, and keep stepping until the status is `:done`.

### The window

A window can be 3 to 40 tiles wide and 1 to 8 lines high, with up to 255 tiles and 32 uploads a
frame. A line is two tiles high if the font is over 8 pixels. The pool only has to hold a title
above one full line, or above a choice's options. If it can't fill the window, lines scroll away
sooner. A frame needs enough uploads for the font's widest letter, which is `tiles_per_letter()`.

## Scripts

A script has a cast of speakers, and scenes that are made of pages.

Lines of text run together into a page, and a blank line starts the next. A page that's too long for
the window scrolls, and stops for the player first. demo/ferry.txt is a sample. In a script or a font
sheet, a line ends with LF or with CR alone. Any CRs just before an LF are part of that one line's end.

A line that starts with `@` is a command.

| Line | Meaning |
|-|-|
| `@cast ID PITCH TITLE` | Introduces a speaker. The pitch is in hertz, or `silent`. The title, if there is one, is shown above their text. |
| `@scene NAME frames N pages N` | Starts a scene. Either limit can be left out. |
| `@say ID MOOD`, `@narrate` | Sets who speaks the next pages. The mood can be left out. Every scene starts as narration, whoever spoke last. |
| `@option SCENE TEXT` | Ends the scene with a choice. Write one of these for each option. The scene `end` closes the window. |
| `@goto SCENE` | Ends the scene by going on to another. With no `@goto` or options, the window closes. |
| `// …` | Is a comment. |

A comment has to take a whole line. After an option or any other text, `//` is shown as text, and
`@say p //sad` gives the mood `//sad`.

An option whose text shows nothing, such as an empty name or a lone soft hyphen, is still offered, as
an empty line.

Tags can go anywhere in a page's text, even inside a word.

| Tag | Meaning |
|-|-|
| `[name ID]` | Shows a name that the game supplies. It can be in a title or an option too. |
| `[pause N]` | Waits for N frames, up to 65,535. |
| `[speed N]` | Gives each letter N frames, up to 255, for the rest of the page. 0 is as fast as uploads allow. |
| `[cue ID]` | Tells the game to do something, in step with the text. |
| `[mood ID]` | Changes the portrait. |
| `[br]` | Starts a new line. |
| `\` | Shows the next character as it is. Before a space, it makes an unbreakable one, as U+00A0 is. |

### Joined words

Words that unbreakable spaces join stay on one line if they fit on one together. If they don't, they
start a new line with a warning, and those spaces count as ordinary ones, in room and in time.

### Where a tag acts

Where a page stops depends on the language, so each cue, mood, pause and speed goes with a word.

- One that touches a word stays with it. In `ago.[cue slam] Scoundrel!`, the cue fires before any stop
  between the two words.
- One that touches no letter, even on a line of its own, acts just as if it touched the start of the
  next word. In `ago. [cue slam] Scoundrel!`, the cue waits until the page is turned to "Scoundrel!".
- If no word follows it before a `[br]` or the end of the script's page, it acts at the end of its line.

### Questions

The question is usually the last page with letters before a scene's options, and as much of it stays
above them as there's room for. These things can come between the two:

- A page of only cues, moods, pauses and speeds acts just as those tags would at the question's end.
- A `@say` of the question's own speaker only sets the mood, or clears it if it gives none. After a
  narrated question, `@narrate` does nothing.
- If someone else takes a turn, or a page has `[br]` or a name, the question leaves first. Each turn and
  page then empties the window, as it does anywhere else.

A page with a name and no letters of its own is the question only if its speaker has had no letters or
names since anyone else's turn. Otherwise it counts as a page that comes between, so a `@say` or a page
of tags after it leaves the options alone in the window. To keep such a page above them, give it a
letter or a punctuation mark of its own, as in `[name hero]?`.

### Long words

A word that's wider than a line is cut where the line is full, with a warning. To choose better places,
put soft hyphens (U+00AD) in it. They work in pages, options, titles and names. Most editors hide them,
so here `~` stands for one. In a window 16 tiles wide, `Donau~dampf~schiff~fahrts~gesell~schaft` shows as

    Donaudampfschifffahrts-
    gesellschaft

- A word that fits on a line is never split, so mark as many places as you like.
- A longer one is split at the last soft hyphen on each line that has room for a hyphen, until the rest
  fits. It starts on the line that's under way if a first part and its hyphen fit there.
- The hyphen is the font's `-`, and is typed just as one written there would be. Tags keep their places
  before or after it.
- Where the letter before a soft hyphen is `-` or one of U+2010 to U+2015, even with tags between them, a
  split adds no hyphen, and needs no room or time for one. So `Donaudampfschiff-~Kapitänsmütze` is split
  at its own hyphen. A hyphen or a dash with no soft hyphen after it is no place to split.
- Any other soft hyphen takes no room and no time. One at either end of a word does nothing, and
  several in a row count as one.
- Where a whole line has no such place, the word is still cut with no hyphen. Only then is it warned
  of, once. Warnings spell words without their soft hyphens.
- Text with a soft hyphen is refused if the font has no `-`, even if it wouldn't show. A font's own
  glyph for U+00AD is never used.
- A title still has to fit on one line, and joined words are broken at their spaces first.

## Fonts

Letters can be up to 16 by 16 pixels. `pocket_font()` is ready to use. `Font.parse` reads a sheet like
fonts/pocket.txt, and `Font.new` and `add` build a font from rows of bits, such as a ROM's.

    height 3 gap 1 space 2

    T   i L
    ### # #.
    .#. . #.
    .#. # ##

## Warnings

`Unit.new` fails on what it can't show, such as a letter that the font lacks. For what it can show but
a translator should look at, call `warnings()`. They come in the order of the script's lines.

| A warning's `concern` | What it's about |
|-|-|
| `:too_many_frames`, `:too_many_pages` | A scene that's over its limits, which by default are 1,800 frames and 8 pages. |
| `:endless_loop` | Scenes that lead back to the first by `@goto`s alone, so that only `start` gets the player out. It names the one that comes first in the script. No limit turns it off. |
| `:broken_at_space` | Joined words that are wider than a line together. |
| `:word_split` | A word that's wider than a line by itself, and had to be cut with no hyphen. |

Pass `warnings` a `Limits` to change the default limits, and call `measure(scene)` for any scene's length.
Try a script with the widest names that your game allows.

## Changing names

Between any two frames, `set_name` gives a name new text, and `set_names` does so for a map of them at
once. This shop sets a price when it sees the answer, and the very next scene says it:

```stet
import tiny/dialogue { Buttons, Script, Unit, Window }

const source = """
  @scene shop
  What will it be?
  @option bill A lantern
  @option bill A rope
  @scene bill
  That's [name price] gold.[cue pay]
  """

const prices = [120, 8]

fn main() {
  names = Map<Text, Text>.of_pairs([("price", "0")])
  var unit = Unit.new(Script.parse(source), dialogue.pocket_font(), Window {}, names)

  var price = 0
  unit.start("shop")
  while unit.frame().status is not :done {
    // This player skips the text, and takes the first option.
    is_choosing = unit.frame().status is :choosing
    has_cursor = unit.frame().cursor_row is not none
    unit.step(Buttons { skip: true, down: is_choosing, confirm: has_cursor })
    if unit.frame().answer is some(option) {
      price = prices[option]
      unit.set_name("price", "{price}")
    }

    if unit.frame().cue == "pay" { Console.print("paid {price} gold") }
  }

  unit.set_name("price", "百") catch reason { Console.print("{reason}") }
}
```

The window says "That's 120 gold." The program prints `paid 120 gold`, and then
``line 6: the font has no `百` (U+767E)``.

- A scene takes the names as they stand at its first step, which is the one after `start`, a `@goto` or
  an answer. It keeps them to its end. `measure` and `warnings` follow a change at once.
- A change disturbs nothing that's under way. A `Frame` borrows from its unit, so call `frame()` again
  after one. It has the same uploads, cue and answer.
- A change fails just when `Unit.new` would with the resulting names, and for the same reason. It then
  changes nothing, so a game can use it to turn down a name that the player typed.
- A name that the script never uses is ignored. `Unit.new` still needs every name that it does use.
- Only the scenes that use a changed name are laid out again. Ten short ones in an 8 MB script take
  under 10 µs (bench/names.stet). A name in a speaker's title can cost as much as a new unit.

## Speed

A frame takes about 150 ns and allocates nothing. An 8 MB script is read, laid out and timed in
under a second, and so are 100,000 scenes, however they're linked (bench/main.stet).

## What's proved

These are proved for any parsed script, font, window and names that `Unit.new` accepts, and for any
buttons and changes of names.

- **No tile is reused while it's visible.** A tile that's showing is only uploaded to add ink where it
  stands, and no tile is in two places. Copying each frame's uploads keeps every shown tile right.
- **A frame keeps to the window's tiles and uploads.** There's always a tile free for the next
  letter, and `step` and `frame` never panic.
- **A scene has exactly its script's letters and cues, in order,** with its titles, names and options.
  None is left out for want of a glyph or a name, and no letter sticks out of the window. Nothing
  is added but hyphens.
- **A hyphen is only added at the end of a line, where the text has a soft hyphen,** in a word that's
  wider than a line. It's the font's `-`, stands right beside the letter before it, and keeps its place
  among the letters and cues.
- **A hyphen is never added straight after a hyphen or a dash,** which means `-` and U+2010 to U+2015.
- **A scene never mixes old names with new.** Its letters are those of the names as they stood at its
  first step.
- **A change of names is all or nothing.** If it's accepted, each name in it that the script uses has
  its new text, and names that aren't in it keep theirs. If it's refused, everything stays as it was.
- **`set_names` disturbs nothing that's under way:** the window, a scroll, a pause, a blip, the cursor,
  the held buttons, or the last frame's uploads, cue and answer.
- **A word that fits on a line is never split.** It's typed along one row, with the font's gap between
  its letters, and with no scroll or prompt inside it. That includes a word with a tag or a name in
  it, and one that an unbreakable space joins to another. Joined words that fit on a line together
  are kept together in the same way. `north-east` counts as one word, and soft hyphens add nothing to
  a word's width. An option's line is one tile narrower than a page's.
- **Hurrying shows exactly the same letters.** The window's ink depends only on how far the scene has
  got: it's the letters so far that haven't left, in the shapes that `Font.add` was given, and
  nothing else. Each letter is in the window for at least a frame.
- **Each cue fires once** each time that its scene plays through, in the frame that passes it.
- **Whichever portrait is showing blinks for the last 6 of every 150 frames,** counted from the scene's
  first step, however turns and narration change.
- **Hurrying never answers a choice.** That takes a new press of `confirm`, once `up` or `down` has put
  the cursor on an option.
- **A `@goto`, an answer or `start` leads to the beginning of the scene that it names,** or closes the
  window if that's `end`. Within a scene, the unit never goes back. A `start` that fails changes
  nothing.
- **No line leaves unread.** Text below the title stays until a page is turned, by `skip` or a new press
  of `confirm`, or a choice is answered. Only `start` can drop it sooner.
- **The unit never gets stuck.** Each frame gets nearer to the end of the scene, unless it's waiting
  for the player, and then the right button moves it on. Scenes can still lead to each other for ever.
- **Exactly the scenes that run too long are warned of.** `measure` gives the frames and pages that
  the unit takes, step by step, for a player who never hurries and turns each page at once. Each
  scene is timed by itself, so a chain of `@goto`s isn't added up.
- **Every loop of `@goto`s is warned of once,** at the `@scene` line of its first scene, and no loop is
  reported that isn't there. A scene that only leads into a loop isn't warned of, and nor is a way
  back through a choice.

The proofs start from a parsed `Script` and the rows given to `Font.add`, and stop at the `Frame`. The
claims are on `Unit`'s methods in dialogue.stet. src/wording.stet defines a script's words for them, and
src/picture.stet defines what the window should show. `stet prove --thorough` checks them all.

## What's only tested

Everything else is only tested. Most of it is checked by playing generated fonts, windows and scripts at
four paces, with scenes cut short at random, and comparing every line's pixels with a slow model.
`stet test --thorough --scripts` runs the tests, and both programs on this page. They check that:

- `Script.parse` and `Font.parse` read their text as this page says.
- `Unit.new` accepts whatever keeps to the limits above, and gives the right reason for the rest.
- Each word is on the right line, with the right space before it, whether or not the text has soft
  hyphens.
- A long word is split at the last soft hyphen that fits, even after a hyphen or a dash, and is cut only
  where there's none.
- Words that are cut, and joined words that are parted, are warned of.
- A tag which stands alone waits for the next word's page, and any other stays with its word.
- A question stays above its options, and the tags and turns between them act at its end.
- A scene stops for the player no more often than it has to, and scrolls no sooner.
- `up` and `down` move to the right option, and `cursor_row` is on that option's first line.
- Letters, added hyphens, pauses and scrolling take the right time.
- The portrait has the right speaker, mood and mouth, and the blips, `Screen` and `Beeper` are right.
- `measure` and the warnings start counting at a scene's very first frame.
- The warnings have the right order and text, and the search for loops ends and is quick.
- A change of names is refused just when a new unit would be, and for the same reason.
- After a change of names, lines wrap, scroll and stop just as in a new unit, with the same lengths and
  warnings. Random changes are compared with new units, frame by frame.
- `set_name`, which calls `set_names`, disturbs nothing that's under way.
- A change of names is quick, memory doesn't grow with changes, and unused names are ignored.

Parsing, `Unit.new`, changing names, `warnings` and `measure` aren't proved free of panics. Their
indexes and sums are checked at run time, as is the row that you pass to `map_row`.
