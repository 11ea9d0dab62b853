// Makes a tape from a script. It follows what the window will hold, so that it can scroll a line
// away before the window runs out of lines or tiles, and ask the player before it does.

import ./canvas { map_size }
import ./font { Font }
import ./glyph { tile_size }
import ./picture { is_read }
import ./plan { Plan }
import ./script { Link, Option, Page, Scene, Script, Turn }
import ./tape {
  Answer, LayoutError, Letter, Op, Tape, Track, Voice, Window, are_labeled, are_linked, ends_as,
  is_closed, is_ending, leads_to,
}
import ./typeset { Delivery, Paragraph, Typesetter, ends_by }
import ./wording { Mark, marks, pen_after, ties_hold }

// An option starts one tile in, to leave room for the cursor.
const option_indent = tile_size

// Titles and options are labels, which nobody says.
const at_once = Delivery { frames: 0, is_spoken: false }

type Layout {
  script: read Script,
  font: read Font,
  window: Window,
  typesetter: Typesetter,
  titles: List<Paragraph> = [],
  ops: List<Op> = [:turn(none, 0), :stop],
  choices: List<List<Answer>> = [],
  title_tiles: Int = 0,
  line_tiles: List<Int> = [],  // The tiles set aside for each line in the window, from the top.
  indents: ProofOnly<List<Int>> = proof_only([]),  // The column that each line's tiles start at.
  unread: Int = 0,  // How many of those lines, from the bottom, have come since the last prompt.
}

pub fn lay_out(script: Script, font: Font, window: Window, names: Map<Text, Text>) -> Tape
    fails LayoutError {
  claim if succeeds { identical(result.font, font) and result.window == window }
  claim if succeeds { result.is_playable() and result.has_scenes_of(script) }
  claim if succeeds { result.has_wording_of(script, names) }

  if window.uploads < font.tiles_per_letter() { fail :too_few_uploads(font.tiles_per_letter()) }

  var layout = Layout { script, font, window, typesetter: Typesetter.new(font, names) }
  layout.set_titles()
  proof plan.after_turn(layout.plan(), font, window, [], :turn(none, 0))
  proof plan.after_leaving(layout.plan(), font, window, [:turn(none, 0)], :stop)
  prove layout.ops == [Op.turn(none, 0)] + [Op.stop]

  var tracks = List<Track>()
  for number, scene in script.scenes {
    invariant layout.is_sound() and layout.is_all_read()
    invariant identical(layout.font, font) and layout.window == window
    invariant identical(layout.script, script) and is_closed(layout.ops) and tracks.size == number
    invariant identical(layout.typesetter.names, names)
    invariant every done, track in tracks {
      track.is_on(layout.ops)
        and track.is_of(script, done, layout.ops, layout.choices)
        and layout.has_wording(track, script.scenes[done])
    }

    tracks.push(layout.add_scene(scene))
  }

  proof plan.consequences(layout.plan(), font, window, layout.ops)
  Tape {
    font,
    window,
    ops: take layout.ops,
    labels: take layout.typesetter.labels,
    voices: script.cast.map(speaker => Voice { speaker: speaker.id, pitch: speaker.pitch }),
    choices: take layout.choices,
    tracks,
    track_numbers: script.scene_numbers,
    too_wide: take layout.typesetter.too_wide,
  }
}

// Sets each speaker's title, and checks that a full line of text can be shown below any of them.
fn Layout.set_titles(edit self) fails LayoutError {
  proved require @titles.is_empty(), identical(@typesetter.font, @font), @typesetter.is_idle()

  claim if succeeds { @is_ready() and @has_names_of(old self) }

  var most_tiles = 0
  for number, speaker in @script.cast {
    invariant @typesetter.is_idle() and @titles.size == number and @has_names_of(old self)
    invariant identical(@typesetter.font, @font) and @has_titles() and most_tiles >= 0

    title = @typesetter.set(speaker.title, @line_width(), at_once)

    // Joined words that are too wide may take one line once their spaces have run together.
    if title.lines.size > 1 or not @typesetter.too_wide.is_empty() {
      fail :title_too_wide(speaker.line)
    }

    most_tiles = max(most_tiles, @tiles_of(title))
    proof wording.joined(@font, [], title.ops[..title.start_of(1)], title.last_line())
    @titles.push(title)
  }

  needed = most_tiles + @tiles_across(@line_width())
  if @window.tiles < needed { fail :too_few_tiles(needed) }
}

fn Layout.add_scene(edit self, scene: Scene) -> Track fails LayoutError {
  proved require @is_sound(), @is_all_read()
  proved require scene.is_complete(), scene.ending.leads_within(@script.scene_numbers)

  claim if succeeds { @is_sound() and @is_all_read() }
  claim if succeeds {
    (old @ops).is_prefix_of(@ops) and (old @choices).is_prefix_of(@choices)
  }

  claim if succeeds { @has_names_of(old self) and @has_wording(result, scene) }
  claim if succeeds { result.is_on(@ops) and result.last == @ops.size - 1 }
  claim if succeeds { ends_as(@script, scene.ending, @ops[result.last], @choices) }
  claim if succeeds {
    (result.name, result.line, result.max_frames, result.max_pages)
      == (scene.name, scene.line, scene.max_frames, scene.max_pages)
  }

  start = @ops.size
  for number, page in scene.pages {
    invariant @is_sound() and @continues(old self)
    invariant @said()
      == (old self).said() + scene.pages[..number].flat_map(
        done => wording.of_page(@font, @typesetter.names, @script, done, @line_width())
      )
    invariant if number == 0 { @ops.size == start } else { @ops.get(start) is some(:turn(_, _)) }
    invariant (number == scene.pages.size and scene.ending is :choice(_)) or @is_all_read()

    @add_page(page)
    has_options = number == scene.pages.size - 1 and scene.ending is :choice(_)
    if not has_options and @unread > 0 { @add_prompt() }
    proof plan.consequences(@plan(), @font, @window, @ops)
  }

  match scene.ending {
    :stop => @add_goto(none)
    :goto(link) => @add_goto(@target(link))
    :choice(options) => @add_choice(options)
  }

  proof wording.joined(@font, @typesetter.labels, old @ops, @ops[start..@ops.size - 1])
  prove old @ops + @ops[start..@ops.size - 1] == @ops[..@ops.size - 1]
  Track {
    name: scene.name,
    line: scene.line,
    max_frames: scene.max_frames,
    max_pages: scene.max_pages,
    start,
    last: @ops.size - 1,
  }
}

fn Layout.add_page(edit self, page: Page) fails LayoutError {
  proved require @is_sound(), @is_all_read()

  claim if succeeds { @is_sound() and @continues(old self) }
  claim if succeeds {
    @said()
      == (old self).said() + wording.of_page(@font, @typesetter.names, @script, page, @line_width())
  }

  claim if succeeds and page.starts_turn { @ops.get(old @ops.size) is some(:turn(_, _)) }

  if page.starts_turn { @add_turn(page.turn) } else { @add_clear() }
  delivery = Delivery { frames: @window.letter_frames, is_spoken: true }
  paragraph = @typesetter.set(page.pieces, @line_width(), delivery)
  @add_paragraph(paragraph, 0)
}

fn Layout.add_turn(edit self, turn: Turn?) {
  proved require @is_sound(), @is_all_read()

  claim @is_sound() and @continues(old self) and @ops.get(old @ops.size) is some(:turn(_, _))
  claim if turn is some(who) {
    who.speaker < @titles.size
      and @said() == (old self).said() + marks(@typesetter.labels, @titles[who.speaker].ops)
  } else {
    @said() == (old self).said()
  }

  @forget_lines()
  Turn { speaker, mood } = turn else {
    @title_tiles = 0

    // Narration empties the window as a speaker's turn does, but has no title to follow.
    proof plan.after_turn(@plan(), @font, @window, @ops, :turn(none, 0))
    @ops.push(:turn(none, 0))
    return
  }

  op = Op.turn(u32(speaker), @typesetter.add_label(mood))
  @title_tiles = @tiles_of(@titles[speaker])
  proof plan.after_turn(@plan(), @font, @window, @ops, op)
  @ops.push(op)
  proof plan.after_text(@plan(), @font, @window, @ops, @titles[speaker].ops)
  proof wording.joined(@font, @typesetter.labels, @ops, @titles[speaker].ops)
  @ops.extend(@titles[speaker].ops)
}

fn Layout.add_clear(edit self) {
  proved require @is_sound(), @is_all_read()

  claim @is_sound() and @continues(old self) and @said() == (old self).said()

  @forget_lines()
  proof plan.after_clear((old self).plan(), @plan(), @font, @window, @ops)
  @ops.push(:clear)
}

fn Layout.forget_lines(edit self) {
  @line_tiles.clear()
  @indents = proof_only([])
  @unread = 0
}

fn Layout.add_goto(edit self, scene: u32?) {
  proved require @is_sound(), @is_all_read()
  proved require if scene is some(number) { number < @script.scenes.size }

  claim @is_sound() and @is_all_read() and @ops == old @ops + [:goto(scene)]

  proof plan.after_leaving(@plan(), @font, @window, @ops, :goto(scene))
  @ops.push(:goto(scene))
}

// The options have to be in the window together. As much of the question stays as there's room for.
fn Layout.add_choice(edit self, options: [Option]) fails LayoutError {
  proved require @is_sound(), not options.is_empty()
  proved require every option in options { option.link.leads_within(@script.scene_numbers) }

  claim if succeeds { @is_sound() and @is_all_read() }
  claim if succeeds { @has_names_of(old self) }
  claim if succeeds {
    @said()
      == (old self).said() + wording.of_options(@font, @typesetter.names, options, @line_width())
  }

  claim if succeeds {
    @ops.size > old @ops.size
      and continues(@ops[..@ops.size - 1], old @ops)
      and @ops[@ops.size - 1] is :choice(number)
      and number == old @choices.size
  }

  claim if succeeds {
    @choices.last() is some(answers)
      and @choices == old @choices + [answers]
      and answers.size == options.size
      and every at, option in options { leads_to(@script, option.link, answers[at].scene) }
  }

  var labels = List<Paragraph>(), lines = 0, tiles = 0
  for number, option in options {
    invariant @is_sound() and labels.size == number and @has_names_of(old self)
    invariant every at, label in labels {
      marks(@typesetter.labels, label.ops) == wording.of_paragraph(
        @font,
        @typesetter.names,
        options[at].label,
        @line_width() - option_indent,
      )
    }

    invariant every label in labels { are_labeled(label.ops, @typesetter.labels.size) }
    invariant every label in labels { label.fits(@font, @line_width() - option_indent, 0) }

    var label = @typesetter.set(option.label, @line_width() - option_indent, at_once)
    if label.lines.is_empty() { label.lines.push(typeset.Line { end: 0, width: 0 }) }
    lines += label.lines.size
    tiles += @tiles_of(label)
    labels.push(label)
  }

  if lines > @window.lines or @title_tiles + tiles > @window.tiles {
    fail :choice_too_big(options[0].link.line)
  }

  @make_room(lines, tiles)
  var answers = List<Answer>()
  for number, label in labels {
    invariant @is_sound() and @continues(old self) and answers.size == number
    invariant @said()
      == (old self).said()
        + wording.of_options(@font, @typesetter.names, options[..number], @line_width())
    invariant every at, answer in answers { leads_to(@script, options[at].link, answer.scene) }

    answers.push(Answer { row: @next_row(), scene: @target(options[number].link) })
    @add_paragraph(label, option_indent)
  }

  op = Op.choice(u32(@choices.size))
  proof plan.consequences(@plan(), @font, @window, @ops)
  proof plan.after_reading(@plan(), @plan(), @font, @window, @ops, op)
  @ops.push(op)
  @choices.push(answers)
}

// `indent` is a whole number of tiles, in pixels.
fn Layout.add_paragraph(edit self, paragraph: Paragraph, indent: u16) {
  proved require @is_sound(), indent % tile_size == 0
  proved require paragraph.fits(@font, @line_width() - indent, 0)
  proved require are_labeled(paragraph.ops, @typesetter.labels.size)

  claim @is_sound() and @continues(old self)
  claim @said() == (old self).said() + marks(@typesetter.labels, paragraph.ops)

  var start = 0
  for number, line in paragraph.lines {
    invariant @is_sound() and @continues(old self) and start == paragraph.start_of(number)
    invariant @said() == (old self).said() + marks(@typesetter.labels, paragraph.ops[..start])

    proof wording.joined(
      @font,
      @typesetter.labels,
      paragraph.ops[..start],
      paragraph.ops[start..line.end],
    )
    @add_line(paragraph.ops[start..line.end], line.width, indent)
    start = line.end
  }

  proof plan.after_text(@plan(), @font, @window, @ops, paragraph.ops[start..])
  proof wording.joined(@font, @typesetter.labels, paragraph.ops[..start], paragraph.ops[start..])
  proof wording.joined(@font, @typesetter.labels, @ops, paragraph.ops[start..])
  @ops.extend(paragraph.ops[start..])
}

fn Layout.add_line(edit self, ops: [Op], width: Size, indent: u16) {
  proved require @is_sound(), indent % tile_size == 0, indent + width <= @line_width()
  proved require every op in ops { ends_by(@font, op, width) }
  proved require are_labeled(ops, @typesetter.labels.size), ties_hold(@font, ops)

  claim @is_sound() and @continues(old self)
  claim @said() == (old self).said() + marks(@typesetter.labels, ops)

  tiles = @tiles_across(width)
  @make_room(1, tiles)
  row = @next_row()

  spec before = @plan()
  proof plan.consequences(before, @font, @window, @ops)
  @line_tiles.push(tiles)
  @indents = proof_only(@indents + [Int(indent) / tile_size])

  // An empty line has nothing to read, but it counts once it's below a line that has.
  if tiles > 0 or @unread > 0 { @unread += 1 }
  proof plan.after_new_line(before, @plan(), @font, @window, @ops, tiles, Int(indent) / tile_size)

  for at, op in ops {
    invariant @is_sound() and @continues(old self)
    invariant @said() == (old self).said() + marks(@typesetter.labels, ops[..at])
    invariant if pen_after(@font, ops[..at]) is some(pen) {
      pen_after(@font, @ops) is some(moved) and moved.row == row and moved.x == pen.x + indent
    }

    proof wording.ties_hold_up_to(@font, ops, at + 1)
    placed: Op = if op is :letter(letter) {
      :letter(Letter { ..letter, x: letter.x + indent, row })
    } else {
      op
    }

    proof plan.after_op(@plan(), @font, @window, @ops, placed)
    @ops.push(placed)
  }
}

fn Layout.make_room(edit self, lines: Int, tiles: Int) {
  proved require @is_sound()

  claim @is_sound() and @continues(old self) and @said() == (old self).said()
  claim @line_tiles.size + lines <= @window.lines
  claim @title_tiles + @line_tiles.sum() + tiles <= @window.tiles

  while @line_tiles.size + lines > @window.lines
      or @title_tiles + @line_tiles.sum() + tiles > @window.tiles {
    invariant @is_sound() and @continues(old self) and @said() == (old self).said()
    decreases @line_tiles.size

    if @unread == @line_tiles.size { @add_prompt() }
    spec before = @plan()
    proof plan.consequences(before, @font, @window, @ops)
    @line_tiles.remove(0)
    @indents = proof_only(@indents[1..])
    proof plan.after_scroll(before, @plan(), @font, @window, @ops)
    @ops.push(:scroll)
  }
}

fn Layout.add_prompt(edit self) {
  proved require @is_sound()

  claim @is_sound() and @continues(old self) and @said() == (old self).said() and @unread == 0

  @unread = 0
  proof plan.after_reading((old self).plan(), @plan(), @font, @window, @ops, :prompt)
  @ops.push(:prompt)
}

fn Layout.target(self, link: Link) -> u32? { @script.follow(link).map(scene => u32(scene)) }
fn Layout.line_width(self) -> Int { @window.columns * tile_size }
fn Layout.next_row(self) -> u8 { u8((1 + @line_tiles.size) * @font.tile_rows()) }

// The most tiles that a line of this many pixels can need.
fn Layout.tiles_across(self, width: Int) -> Int { width.ceil_div(tile_size) * @font.tile_rows() }

fn Layout.tiles_of(self, paragraph: Paragraph) -> Int {
  paragraph.lines.sum(line => @tiles_across(line.width))
}

// The tape so far keeps its rules, and the layout's counts are true of the window that it leaves.
spec fn Layout.is_sound(self) -> Bool {
  @is_ready()
    and @plan().describes(@font, @window, @ops)
    and ties_hold(@font, @ops)
    and are_labeled(@ops, @typesetter.labels.size)
    and are_linked(@ops, @choices, @script.cast.size, @script.scenes.size)
}

// More has been added to the same scene.
spec fn Layout.continues(self, before: Layout) -> Bool {
  identical(@choices, before.choices) and continues(@ops, before.ops) and @has_names_of(before)
}

// The game's names are the same, and no label has changed.
spec fn Layout.has_names_of(self, before: Layout) -> Bool {
  identical(@typesetter.names, before.typesetter.names)
    and before.typesetter.labels.is_prefix_of(@typesetter.labels)
}

// The letters and cues of the tape so far.
spec fn Layout.said(self) -> [Mark] { marks(@typesetter.labels, @ops) }

spec fn Layout.has_wording(self, track: Track, scene: Scene) -> Bool {
  track.start <= track.last <= @ops.size
    and marks(@typesetter.labels, @ops[track.start..track.last])
      == wording.of_scene(@font, @typesetter.names, @script, scene, @line_width())
}

spec fn continues(ops: [Op], before: [Op]) -> Bool {
  before.is_prefix_of(ops) and every at in before.size..ops.size { not is_ending(ops[at]) }
}

// The titles have been set, and the pool has the tiles for any one of them.
spec fn Layout.is_ready(self) -> Bool {
  identical(@typesetter.font, @font)
    and @typesetter.is_idle()
    and @titles.size == @script.cast.size
    and @has_titles()
    and plan.row_of(@font, @window.columns) <= @window.tiles
}

spec fn Layout.has_titles(self) -> Bool {
  every speaker, title in @titles {
    speaker < @script.cast.size
      and ties_hold(@font, title.ops)
      and marks(@typesetter.labels, title.ops) == wording.of_paragraph(
        @font,
        @typesetter.names,
        @script.cast[speaker].title,
        @line_width(),
      )
      and title.lines.size <= 1
      and title.fits(@font, @line_width(), 0)
      and are_labeled(title.ops, @typesetter.labels.size)
  }
}

spec fn Layout.is_all_read(self) -> Bool { is_read(@font, @ops, map_size) }

spec fn Layout.plan(self) -> Plan {
  Plan {
    tiles: [@title_tiles] + @line_tiles,
    indents: [0] + @indents,
    first_unread: 1 + @line_tiles.size - @unread,
  }
}
