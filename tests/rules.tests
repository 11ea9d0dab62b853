// Plays made-up scenes on a strict console, which checks the rules of NOTES.md at every frame.

import dialogue { Buttons, Frame, LayoutError, Limits, Screen, Unit, Window }
import random { Rng }
import ./helpers { ink_in, refusal }
import ./model { Ink, Names, Option, Story, Transcript, name_of, random_changes, random_target }

// It knows only what frames have told it, and its tile memory starts full of rubbish.
type StrictConsole {
  window: Window,
  memory: [u64; 256] = [0xdead_beef; 256],
  places: Map<u8, (Int, Int)> = Map(),  // The row and column of each tile that's showing.
  read_tiles: Map<u8, u64> = Map(),     // What was showing when the player last turned a page.
  dropped: Set<u8> = Set(),             // The tiles of a scene that the game has cut short.
  seen: Transcript = Transcript {},
  volume: Int = 0,       // In the last frame.
  blipper: Text = "",    // Who started the last blip.
  since_blip: Int = 60,  // In frames.
}

fn StrictConsole.show(edit self, frame: Frame) {
  @listen(frame)

  var places = Map<u8, (Int, Int)>()
  for row in 0..frame.rows {
    for column, tile in frame.map_row(row) {
      if tile == 0 { continue }
      expect tile <= @window.tiles and not places.has(tile)
      expect @places.has(tile) or frame.uploads.has(tile)
      places[tile] = (row, column)
    }
  }

  @record_leaving_lines(frame, places)
  expect frame.uploads.size <= @window.uploads
  expect frame.uploads.is_empty() or @dropped.is_empty()
  for tile in frame.uploads {
    pattern = frame.pattern(tile).load_be64(0)
    expect places.has(tile)
    if @places.has(tile) {
      // A tile that's showing stays where it is, and only gains ink.
      expect places.get(tile) == @places.get(tile) and pattern & @memory[tile] == @memory[tile]
      @seen.drawn -= @memory[tile].count_ones()
    }

    @seen.drawn += pattern.count_ones()
    @memory[tile] = pattern
  }

  // The top line starts to go out of sight before its tiles leave the map.
  if frame.scroll > 0 {
    for tile, (row, _) in places {
      expect row / frame.title_rows != 1 or @read_tiles.get(tile) == @memory[tile]
    }
  }

  if frame.cue is some(cue) { @seen.cues.push((cue, @seen.drawn)) }
  @places = places
}

// A blip fades, so a sound that doesn't is a new one. That comes with a letter, and at most once in
// 6 frames. Only the mouth of whoever started it is open while it lasts.
fn StrictConsole.listen(edit self, frame: Frame) {
  volume = frame.tone?.volume else 0
  speaker = frame.portrait?.speaker else ""
  @since_blip += 1
  if volume > 0 and volume >= @volume {
    expect @since_blip >= 6 and not frame.uploads.is_empty()
    @since_blip = 0
    @blipper = speaker
  }

  expect (frame.portrait?.is_mouth_open else false) == (volume > 0)
  expect volume == 0 or speaker == @blipper
  @volume = volume
}

// Writes down each line that the new map no longer has. A title comes after the lines below it.
fn StrictConsole.record_leaving_lines(edit self, frame: Frame, places: Map<u8, (Int, Int)>) {
  var lines = List.filled(@window.lines + 1, List<(Int, Int)>())
  for tile, (row, column) in @places {
    if places.get(tile) is some(place) {
      is_scrolled = row >= 2 * frame.title_rows and place == (row - frame.title_rows, column)
      expect place == (row, column) or is_scrolled
      continue
    }

    line = row / frame.title_rows
    was_read = @read_tiles.swap_remove(tile) == @memory[tile]
    if @dropped.swap_remove(tile) { continue }
    expect line == 0 or was_read
    lines[line].append(@ink_of(tile, row % frame.title_rows, column))
  }

  for ink in lines[1..] + lines[..1] {
    if not ink.is_empty() { @seen.lines.push(ink.sorted()) }
  }
}

fn StrictConsole.ink_of(self, tile: u8, row: Int, column: Int) -> Ink {
  var ink = List<(Int, Int)>()
  for bit in 0..64 {
    if (@memory[tile] >> (63 - bit)) & 1 == 1 {
      ink.push((row * 8 + bit / 8, column * 8 + bit % 8))
    }
  }

  ink
}

// The line that starts on this row of tiles.
fn StrictConsole.line_at(self, frame: Frame, top: Int) -> Ink {
  var ink = List<(Int, Int)>()
  for tile, (row, column) in @places {
    if top <= row < top + frame.title_rows { ink.append(@ink_of(tile, row - top, column)) }
  }

  ink.sorted()
}

fn StrictConsole.picture(self, frame: Frame) -> Ink {
  var ink = List<(Int, Int)>()
  for tile, (row, column) in @places {
    for (y, x) in @ink_of(tile, row, column) {
      if row < frame.title_rows {
        ink.push((y, x))
      } else if y - frame.scroll >= frame.title_rows * 8 {
        ink.push((y - frame.scroll, x))
      }
    }
  }

  ink.sorted()
}

fn StrictConsole.mark_read(edit self) {
  for tile, _ in @places { @read_tiles[tile] = @memory[tile] }
}

type Habit = patient | hurrying | skipping | mashing

fn Habit.buttons(self, edit rng: Rng) -> Buttons {
  Buttons {
    confirm: rng.below(2) == 0,
    up: rng.below(9) == 0,
    down: rng.below(9) == 0,
    hurry: self is :hurrying or (self is :mashing and rng.below(3) == 0),
    skip: self is :skipping or (self is :mashing and rng.below(5) == 0),
  }
}

fn moved(cursor: Int?, options: Int, held: Buttons, buttons: Buttons) -> Int? {
  if buttons.down and not held.down { return ((cursor else -1) + 1) % options }
  if buttons.up and not held.up { return ((cursor else 0) - 1).floor_mod(options) }
  cursor
}

// Someone at the console. The buttons that they hold carry over when the game starts a scene.
type Session { unit: Unit, console: StrictConsole, habit: Habit, held: Buttons = Buttons {} }

fn Session.new(story: Story, habit: Habit) -> Session {
  Session { unit: story.unit(), console: StrictConsole { window: story.window }, habit }
}

fn Session.start(edit self, scene: Int?) {
  @unit.start(name_of(scene))
  @console.dropped = Set.of(@console.places.keys())
  @console.seen = Transcript {}
}

// Steps the unit. Turning a page or answering a choice says that the window has been read.
fn Session.press(edit self, buttons: Buttons) {
  frame = @unit.frame()
  is_pressed = buttons.confirm and not @held.confirm
  if (is_pressed and frame.cursor_row is not none)
      or (frame.status is :prompting and (is_pressed or buttons.skip)) {
    @console.mark_read()
  }

  @unit.step(buttons)
  @held = buttons
}

// Starts a scene, or the end, and follows it wherever it leads, but gives up after a few choices,
// or after `frames` frames.
fn Session.play(edit self, story: Story, scene: Int?, frames: Int, edit rng: Rng) {
  @start(scene)
  var expected = Transcript {}, answers = 0, cursor: Int? = none
  var options = follow(story, scene, edit expected)
  for _ in 0..frames {
    if @unit.frame().status is :done or answers > 3 { break }
    if @step(options, edit cursor, edit rng) is some(answer) {
      options = follow(story, options[answer].target, edit expected)
      answers += 1
    }
  }

  seen = @console.seen
  if @unit.frame().status is :done {
    expect seen == expected and options.is_empty() and @console.places.is_empty()
  } else {
    expect answers > 3 or frames < enough_frames
    expect seen.lines == expected.lines.first_items(seen.lines.size)
    expect seen.cues == expected.cues.first_items(seen.cues.size)
    expect expected.cues[seen.cues.size..].all(((_, drawn)) => seen.drawn <= drawn)
  }
}

// Adds what plays from this scene on, and returns the options that it then stops at.
fn follow(story: Story, scene: Int?, edit expected: Transcript) -> List<Option> {
  var options = List<Option>()
  for played in story.route(scene) {
    expected.add(played.expected)
    options = played.options
  }

  options
}

// Runs a frame, and returns the option that was taken in it.
fn Session.step(edit self, options: [Option], edit cursor: Int?, edit rng: Rng) -> Int? {
  status = @unit.frame().status
  buttons = @habit.buttons(edit rng)
  is_pressed = buttons.confirm and not @held.confirm
  answer = if is_pressed { cursor } else { none }
  if status is :choosing {
    cursor = if answer is none { moved(cursor, options.size, @held, buttons) } else { none }
  }

  @press(buttons)
  frame = @unit.frame()
  @console.show(frame)
  expect frame.answer == answer
  if status is :choosing { expect (frame.status is :choosing) == (answer is none) }
  expect frame.cursor_row.map(row => @console.line_at(frame, row))
    == cursor.map(option => options[option].first_line)

  answer
}

const enough_frames = 1_000_000

test "at any pace, the player sees the model's lines and cues, and no rule is broken" (seed: u64) {
  set_time_limit(120s)
  var rng = random.new(seed)
  story = Story.new(edit rng)
  for habit in Habit.all {
    var session = Session.new(story, habit)

    session.play(story, story.scenes.size - 1, enough_frames, edit rng)
  }
}

test "a scene that's started during another plays as it would by itself" (seed: u64) {
  set_time_limit(120s)
  var rng = random.new(seed)
  story = Story.new(edit rng)
  var session = Session.new(story, :mashing)

  for _ in 0..16 {
    session.habit = Habit.all[rng.below(Habit.all.size)]
    frames = if rng.below(6) == 0 { enough_frames } else { rng.below(1 << rng.below(9)) }
    session.play(story, random_target(story.scenes.size, edit rng), frames, edit rng)
  }
}

test "a Screen shows the console's tiles, scrolled behind the title" (seed: u64) {
  set_time_limit(120s)
  var rng = random.new(seed)
  story = Story.new(edit rng)
  var unit = story.unit(), console = StrictConsole { window: story.window }, screen = Screen.new()
  unit.start("s0")
  while unit.frame().status is not (:done | :choosing) {
    is_prompting = unit.frame().status is :prompting
    if is_prompting { console.mark_read() }
    unit.step(Buttons { confirm: is_prompting })
    frame = unit.frame()
    console.show(frame)
    screen.upload(frame)
    if rng.below(if frame.scroll > 0 { 16 } else { 200 }) > 0 { continue }

    var shown = List<(Int, Int)>()
    for y in 0..frame.rows * 8 {
      for x in 0..frame.columns * 8 {
        if screen.has_ink(frame, x, y) { shown.push((y, x)) }
      }
    }

    expect shown == console.picture(frame)
  }
}

// Plays a scene patiently, and returns the frames and pages that it takes by itself. Each scene's
// @goto takes one more frame, and so does closing the window.
fn timed(story: Story, scene: Int) -> (Int, Int) {
  var unit = story.unit(), frames = 0, pages = 0
  unit.start("s{scene}")
  while unit.frame().status is not (:done | :choosing) {
    is_prompting = unit.frame().status is :prompting
    unit.step(Buttons { confirm: is_prompting })
    frames += 1
    pages += Int(is_prompting)
  }

  if unit.frame().status is :choosing { pages += 1 } else { frames -= 2 }
  frames -= story.route(scene).size - 1
  for number in story.route(scene).filter_map(played => played.goto) {
    (later_frames, later_pages) = timed(story, number)
    (frames, pages) = (frames - later_frames, pages - later_pages)
  }

  (frames, pages)
}

test "a scene's measured length is the time that it takes to play" (seed: u64) {
  set_time_limit(120s)
  var rng = random.new(seed)
  story = Story.new(edit rng)
  for scene in 0..story.scenes.size {
    length = story.unit().measure("s{scene}")
    expect (length.frames, length.pages) == timed(story, scene)
  }
}

test "a scene stops for the player no more often than it has to" (seed: u64) {
  set_time_limit(120s)
  var rng = random.new(seed)
  story = Story.new(edit rng)
  unit = story.unit()
  for number, scene in story.scenes { expect unit.measure("s{number}").pages == scene.stops }
}

test "exactly the scenes that take too long to play are warned of" (seed: u64) {
  set_time_limit(120s)
  var rng = random.new(seed)
  story = Story.new(edit rng)
  lengths = List.filled_by(story.scenes.size, scene => timed(story, scene))

  // Each limit is some scene's length, or one less.
  limits = Limits {
    frames: max(lengths[rng.below(lengths.size)].0 - rng.below(2), 0),
    pages: max(lengths[rng.below(lengths.size)].1 - rng.below(2), 0),
  }

  var expected = List<Text>(), reported = List<Text>()
  for scene, (frames, pages) in lengths {
    if frames > limits.frames { expected.push("s{scene}: {frames} frames") }
    if pages > limits.pages { expected.push("s{scene}: {pages} pages") }
  }

  for warning in story.unit().warnings(limits) {
    match warning.concern {
      :too_many_frames(overrun) => reported.push("{overrun.scene}: {overrun.actual} frames")
      :too_many_pages(overrun) => reported.push("{overrun.scene}: {overrun.actual} pages")
      :word_split(_) | :broken_at_space(_) | :endless_loop(_) => {}
    }
  }

  expect reported.sorted() == expected.sorted()
}

test "exactly the words and joined words that are wider than their line are reported" (seed: u64) {
  set_time_limit(120s)
  var rng = random.new(seed)
  story = Story.new(edit rng)
  concerns = story.unit().warnings().map(warning => warning.concern)
  expect concerns.filter(concern => concern is :word_split(_) | :broken_at_space(_))
    == story.too_wide
}

// Tries a change, which has to end just as making a unit with the resulting names does.
fn change_names(edit unit: Unit, edit names: Names, story: Story, edit rng: Rng) {
  changes = random_changes(edit rng)
  var resulting = copy names
  for id, text in changes { resulting[id] = text }

  new_unit = story.unit_with(resulting) catch LayoutError(reason) {
    expect refusal(edit unit, changes.map((id, text) => (copy id, copy text))) == "{reason}"
    return
  }

  unit.set_names(changes)
  names = resulting

  // With no time allowed, the warnings give every scene's length.
  limits = Limits { frames: 0, pages: 0 }
  expect unit.warnings(limits) == new_unit.warnings(limits)
}

test "a unit that comes to the model's names by way of others shows the model's lines" (seed: u64) {
  set_time_limit(120s)
  var rng = random.new(seed)
  story = Story.new(edit rng)
  var names = story.own_names()
  var session = Session.new(story, :mashing)

  for _ in 0..4 { change_names(edit session.unit, edit names, story, edit rng) }
  session.unit.set_names(story.own_names())
  session.play(story, story.scenes.size - 1, enough_frames, edit rng)
}

fn expect_alike(frame: Frame, other: Frame) {
  expect (frame.status, frame.scroll, frame.cue, frame.cursor_row, frame.answer)
    == (other.status, other.scroll, other.cue, other.cursor_row, other.answer)
  expect frame.portrait?.speaker == other.portrait?.speaker
  expect frame.portrait?.mood == other.portrait?.mood
  expect frame.uploads.size == other.uploads.size and ink_in(frame) == ink_in(other)
}

// Tiles' numbers and the first blip depend on earlier scenes, so only a copy has these the same.
fn expect_same(frame: Frame, other: Frame) {
  expect_alike(frame, other)
  expect (frame.uploads, frame.tone, frame.portrait) == (other.uploads, other.tone, other.portrait)
}

// Plays the scene whose first step is next, while names change. Beside it play a new unit with the
// names as they stand now, and a copy whose names don't change. Returns the scene that it leads to,
// or none if that's the end, or the game cuts it short.
fn Session.play_while_renaming(
  edit self,
  story: Story,
  number: Int,
  edit names: Names,
  edit rng: Rng,
) -> Int? {
  var new_unit = story.without_gotos().unit_with(names), undisturbed = copy @unit
  new_unit.step(@held)
  new_unit.start(name_of(number))

  // A scene with no pages leaves the window as the last one did.
  has_pages = new_unit.measure(name_of(number)).frames > 0
  loop {
    buttons = @habit.buttons(edit rng)
    new_unit.step(buttons)
    if new_unit.frame().status is :done { return story.scenes[number].goto }

    undisturbed.step(buttons)
    @press(buttons)
    if rng.below(if @unit.frame().cue is none { 24 } else { 4 }) == 0 {
      change_names(edit @unit, edit names, story, edit rng)
    }

    frame = @unit.frame()
    @console.show(frame)
    expect_same(frame, undisturbed.frame())
    if has_pages { expect_alike(frame, new_unit.frame()) }
    if frame.answer is some(option) { return story.scenes[number].options[option].target }
    if rng.below(200) == 0 { return none }
  }
}

test "whenever names change, a scene plays as in a new unit with those of its first step" (
  seed: u64,
) {
  set_time_limit(120s)
  var rng = random.new(seed)
  story = Story.new(edit rng)
  var names = story.own_names(), next: Int? = none
  var session = Session.new(story, :mashing)

  for _ in 0..6 {
    scene = next else rng.below(story.scenes.size)
    if next is none { session.start(scene) }
    if rng.below(2) == 0 { change_names(edit session.unit, edit names, story, edit rng) }
    session.habit = Habit.all[rng.below(Habit.all.size)]
    next = session.play_while_renaming(story, scene, edit names, edit rng)
  }
}
