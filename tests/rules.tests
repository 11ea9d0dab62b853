// Plays made-up scenes on a strict console, which checks the rules of NOTES.md at every frame.

import dialogue { Buttons, Frame, Window }
import random { Rng }
import ./model { Ink, Story, Transcript }

// It knows only what frames have told it, and its tile memory starts full of rubbish.
type StrictConsole {
  window: Window,
  memory: [u64; 256] = [0xdead_beef; 256],
  places: Map<u8, (Int, Int)> = Map(),  // The row and column of each tile that's showing.
  read_tiles: Map<u8, u64> = Map(),     // What was showing when the player last turned a page.
  drawn: Int = 0,
  seen: Transcript = Transcript {},
}

fn StrictConsole.show(edit self, frame: Frame) {
  var places = Map<u8, (Int, Int)>()
  for row in 0..frame.rows {
    for column, tile in frame.map_row(row) {
      if tile == 0 { continue }
      expect tile <= @window.tiles and not places.has(tile)
      expect @places.has(tile) or frame.uploads.has(tile)
      places[tile] = (row, column)
    }
  }

  @record_leaving_lines(frame, places)
  expect frame.uploads.size <= @window.uploads
  for tile in frame.uploads {
    pattern = frame.pattern(tile).load_be64(0)
    expect places.has(tile)
    if @places.has(tile) {
      // A tile that's showing stays where it is, and only gains ink.
      expect places.get(tile) == @places.get(tile) and pattern & @memory[tile] == @memory[tile]
      @drawn -= @memory[tile].count_ones()
    }

    @drawn += pattern.count_ones()
    @memory[tile] = pattern
  }

  if frame.cue is some(cue) { @seen.cues.push((cue, @drawn)) }
  @places = places
}

// Writes down each line that the new map no longer has. A title comes after the lines below it.
fn StrictConsole.record_leaving_lines(edit self, frame: Frame, places: Map<u8, (Int, Int)>) {
  var lines = List.filled(@window.lines + 1, List<(Int, Int)>())
  for tile, (row, column) in @places {
    if places.get(tile) is some(place) {
      is_scrolled = row >= 2 * frame.title_rows and place == (row - frame.title_rows, column)
      expect place == (row, column) or is_scrolled
      continue
    }

    line = row / frame.title_rows
    expect line == 0 or @read_tiles.get(tile) == @memory[tile]
    _ = @read_tiles.swap_remove(tile)
    lines[line].append(@ink_of(tile, row % frame.title_rows, column))
  }

  for ink in lines[1..] + lines[..1] {
    if not ink.is_empty() { @seen.lines.push(ink.sorted()) }
  }
}

fn StrictConsole.ink_of(self, tile: u8, row: Int, column: Int) -> Ink {
  var ink = List<(Int, Int)>()
  for bit in 0..64 {
    if (@memory[tile] >> (63 - bit)) & 1 == 1 {
      ink.push((row * 8 + bit / 8, column * 8 + bit % 8))
    }
  }

  ink
}

// The line that starts on this row of tiles.
fn StrictConsole.line_at(self, frame: Frame, top: Int) -> Ink {
  var ink = List<(Int, Int)>()
  for tile, (row, column) in @places {
    if top <= row < top + frame.title_rows { ink.append(@ink_of(tile, row - top, column)) }
  }

  ink.sorted()
}

fn StrictConsole.mark_read(edit self) {
  for tile, _ in @places { @read_tiles[tile] = @memory[tile] }
}

type Habit = patient | hurrying | skipping | mashing

fn Habit.buttons(self, edit rng: Rng) -> Buttons {
  Buttons {
    confirm: rng.below(2) == 0,
    up: rng.below(9) == 0,
    down: rng.below(9) == 0,
    hurry: self is :hurrying or (self is :mashing and rng.below(3) == 0),
    skip: self is :skipping or (self is :mashing and rng.below(5) == 0),
  }
}

fn moved(cursor: Int?, options: Int, held: Buttons, buttons: Buttons) -> Int? {
  if buttons.down and not held.down { return ((cursor else -1) + 1) % options }
  if buttons.up and not held.up { return ((cursor else 0) - 1).floor_mod(options) }
  cursor
}

fn play(story: Story, habit: Habit, edit rng: Rng) -> Transcript {
  var unit = story.unit(), console = StrictConsole { window: story.window }
  var held = Buttons {}, answers = 0, cursor: Int? = none
  while unit.frame().status is not :done {
    status = unit.frame().status
    buttons = habit.buttons(edit rng)
    is_pressed = buttons.confirm and not held.confirm
    is_answered = status is :choosing and cursor is not none and is_pressed
    if is_answered or (status is :prompting and (is_pressed or buttons.skip)) {
      console.mark_read()
    }

    unit.step(buttons)
    console.show(unit.frame())
    expect unit.frame().answer == if is_answered { cursor } else { none }
    if status is :choosing { expect (unit.frame().status is :choosing) == not is_answered }
    if status is :choosing {
      cursor = if is_answered { none } else { moved(cursor, story.options.size, held, buttons) }
    }

    expect unit.frame().cursor_row.map(row => console.line_at(unit.frame(), row))
      == cursor.map(option => story.options[option])

    answers += Int(is_answered)
    held = buttons
  }

  expect answers == min(story.options.size, 1) and console.places.is_empty()
  console.seen
}

test "at any pace, the player sees the model's lines and cues, and no rule is broken" (seed: u64) {
  set_time_limit(120s)
  var rng = random.new(seed)
  story = Story.new(edit rng)
  for habit in Habit.all { expect play(story, habit, edit rng) == story.expected }
}

test "a scene's measured length is the time that it takes to play" (seed: u64) {
  set_time_limit(120s)
  var rng = random.new(seed)
  story = Story.new(edit rng)
  var unit = story.unit(), frames = 0, pages = 0
  while unit.frame().status is not (:done | :choosing) {
    is_prompting = unit.frame().status is :prompting
    unit.step(Buttons { confirm: is_prompting })
    frames += 1
    pages += Int(is_prompting)
  }

  // Closing the window takes two more frames, which aren't part of the scene.
  length = unit.measure("only")
  expect (length.frames, length.pages)
    == if story.options.size > 0 { (frames, pages + 1) } else { (frames - 2, pages) }
}

test "exactly the words that are wider than their line are reported as split" (seed: u64) {
  set_time_limit(120s)
  var rng = random.new(seed)
  story = Story.new(edit rng)
  reported = story.unit().warnings().filter_map(warning => {
    if warning.concern is :word_split(word) { copy word } else { none }
  })

  expect reported == story.split_words
}
