// Makes a tape from a script. It follows what the window will hold, so that it can scroll a line
// away before the window runs out of lines or tiles, and ask the player before it does.

import ./font { Font }
import ./glyph { tile_size }
import ./script { Link, Option, Page, Scene, Script, Speaker }
import ./tape { Answer, LayoutError, Letter, Op, Tape, Track, Voice, Window }
import ./typeset { Delivery, Paragraph, Typesetter }

// An option starts one tile in, to leave room for the cursor.
const option_indent = tile_size

// Titles and options are labels, which nobody says.
const at_once = Delivery { frames: 0, is_spoken: false }

type Layout {
  script: read Script,
  window: Window,
  tile_rows: Int,
  typesetter: Typesetter,
  titles: List<Paragraph> = [],
  ops: List<Op> = [:turn(none, 0), :stop],
  choices: List<List<Answer>> = [],
  title_tiles: Int = 0,
  line_tiles: List<Int> = [],  // The tiles set aside for each line in the window, from the top.
  unread: Int = 0,  // How many of those lines, from the bottom, have come since the last prompt.
}

pub fn lay_out(script: Script, font: Font, window: Window, names: Map<Text, Text>) -> Tape
    fails LayoutError {
  if window.uploads < font.tiles_per_letter() { fail :too_few_uploads(font.tiles_per_letter()) }

  var layout = Layout {
    script,
    window,
    tile_rows: font.tile_rows(),
    typesetter: Typesetter.new(font, names),
  }

  layout.set_titles()

  var tracks = List<Track>()
  for scene in script.scenes { tracks.push(layout.add_scene(scene)) }

  Tape {
    font,
    window,
    ops: take layout.ops,
    labels: take layout.typesetter.labels,
    voices: script.cast.map(speaker => Voice { speaker: speaker.id, pitch: speaker.pitch }),
    choices: take layout.choices,
    tracks,
    track_numbers: script.scene_numbers,
    split_words: take layout.typesetter.split_words,
  }
}

// Sets each speaker's title, and checks that a full line of text can be shown below any of them.
fn Layout.set_titles(edit self) fails LayoutError {
  var most_tiles = 0
  for speaker in @script.cast {
    title = @typesetter.set(speaker.title, @line_width(), at_once)
    if title.lines.size > 1 { fail :title_too_wide(speaker.line) }
    most_tiles = max(most_tiles, @tiles_of(title))
    @titles.push(title)
  }

  needed = most_tiles + @tiles_across(@line_width())
  if @window.tiles < needed { fail :too_few_tiles(needed) }
}

fn Layout.add_scene(edit self, scene: Scene) -> Track fails LayoutError {
  start = @ops.size
  for number, page in scene.pages {
    @add_page(page)
    has_options = number == scene.pages.size - 1 and scene.ending is :choice(_)
    if not has_options and @unread > 0 { @add_prompt() }
  }

  match scene.ending {
    :stop => @ops.push(:goto(none))
    :goto(link) => @ops.push(:goto(@target(link)))
    :choice(options) => @add_choice(options)
  }

  Track {
    name: scene.name,
    line: scene.line,
    max_frames: scene.max_frames,
    max_pages: scene.max_pages,
    start,
    last: @ops.size - 1,
  }
}

fn Layout.add_page(edit self, page: Page) fails LayoutError {
  @line_tiles.clear()
  @unread = 0
  if not page.starts_turn {
    @ops.push(:clear)
  } else if page.turn is some(turn) {
    mood = @typesetter.add_label(turn.mood)
    @ops.push(:turn(u32(turn.speaker), mood))
    @ops.extend(@titles[turn.speaker].ops)
    @title_tiles = @tiles_of(@titles[turn.speaker])
  } else {
    @ops.push(:turn(none, 0))
    @title_tiles = 0
  }

  delivery = Delivery { frames: @window.letter_frames, is_spoken: true }
  paragraph = @typesetter.set(page.pieces, @line_width(), delivery)
  @add_paragraph(paragraph, 0)
}

// The options have to be in the window together. As much of the question stays as there's room for.
fn Layout.add_choice(edit self, options: [Option]) fails LayoutError {
  var labels = List<Paragraph>(), lines = 0, tiles = 0
  for option in options {
    var label = @typesetter.set(option.label, @line_width() - option_indent, at_once)
    if label.lines.is_empty() { label.lines.push(typeset.Line { end: 0, width: 0 }) }
    lines += label.lines.size
    tiles += @tiles_of(label)
    labels.push(label)
  }

  if lines > @window.lines or @title_tiles + tiles > @window.tiles {
    fail :choice_too_big(options[0].link.line)
  }

  @make_room(lines, tiles)
  var answers = List<Answer>()
  for number, label in labels {
    answers.push(Answer { row: @next_row(), scene: @target(options[number].link) })
    @add_paragraph(label, option_indent)
  }

  @ops.push(:choice(u32(@choices.size)))
  @choices.push(answers)
}

// `indent` is a whole number of tiles, in pixels.
fn Layout.add_paragraph(edit self, paragraph: Paragraph, indent: u16) {
  var start = 0
  for line in paragraph.lines {
    tiles = @tiles_across(line.width)
    @make_room(1, tiles)
    row = @next_row()
    for op in paragraph.ops[start..line.end] {
      @ops.push(
        if op is :letter(letter) {
          :letter(Letter { ..letter, x: letter.x + indent, row })
        } else {
          op
        }
      )
    }

    @line_tiles.push(tiles)

    // An empty line has nothing to read, but it counts once it's below a line that has.
    if tiles > 0 or @unread > 0 { @unread += 1 }
    start = line.end
  }

  @ops.extend(paragraph.ops[start..])
}

fn Layout.make_room(edit self, lines: Int, tiles: Int) {
  while @line_tiles.size + lines > @window.lines
      or @title_tiles + @line_tiles.sum() + tiles > @window.tiles {
    decreases @line_tiles.size

    if @unread == @line_tiles.size { @add_prompt() }
    @ops.push(:scroll)
    @line_tiles.remove(0)
  }
}

fn Layout.add_prompt(edit self) {
  @ops.push(:prompt)
  @unread = 0
}

fn Layout.target(self, link: Link) -> u32? { @script.follow(link).map(scene => u32(scene)) }
fn Layout.line_width(self) -> Int { @window.columns * tile_size }
fn Layout.next_row(self) -> u8 { u8((1 + @line_tiles.size) * @tile_rows) }

// The most tiles that a line of this many pixels can need.
fn Layout.tiles_across(self, width: Int) -> Int { width.ceil_div(tile_size) * @tile_rows }

fn Layout.tiles_of(self, paragraph: Paragraph) -> Int {
  paragraph.lines.sum(line => @tiles_across(line.width))
}
