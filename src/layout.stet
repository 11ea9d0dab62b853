// Makes a tape from a script. It follows what the window will hold, so that it can scroll a line
// away before the window runs out of lines or tiles, and ask the player before it does.

import ./canvas { map_size }
import ./font { Font }
import ./galley { Delivery, Line, Paragraph, ends_by }
import ./glyph { tile_size }
import ./picture { is_read }
import ./plan { Plan }
import ./script { Link, Option, Page, Scene, Script, Speaker, Turn }
import ./tape {
  Answer, LayoutError, Letter, Op, Tape, Track, Voice, Window, are_labeled, are_linked, ends_as,
  is_ending, leads_to,
}
import ./typeset { Typesetter }
import ./wording {
  Mark, goes_on_as, hyphens_end_lines, marks, pen_after, reads_as, row_below_hyphen,
  keeps_tie_and_dash_rules,
}

// An option starts one tile in, to leave room for the cursor.
const option_indent = tile_size

// Nobody says a title or an option.
const at_once = Delivery { frames: 0, is_spoken: false }

// One scene that's being laid out.
type Layout {
  script: read Script,
  font: read Font,
  window: Window,
  typesetter: Typesetter,
  titles: [Paragraph],
  ops: List<Op> = [],
  answers: List<Answer> = [],
  title_tiles: Int = 0,
  line_tiles: List<Int> = [],  // The tiles set aside for each line in the window, from the top.
  indents: ProofOnly<List<Int>> = proof_only([]),  // The column that each line's tiles start at.
  unread: Int = 0,  // How many of those lines, from the bottom, have come since the last prompt.
}

pub fn lay_out(script: Script, font: Font, window: Window, names: Map<Text, Text>) -> Tape
    fails LayoutError {
  claim if succeeds { identical(result.font, font) and result.window == window }
  claim if succeeds { is_tape_of(result, script, names) }

  if window.uploads < font.tiles_per_letter() { fail :too_few_uploads(font.tiles_per_letter()) }

  titles = set_titles(script.cast, font, window, names)
  var tracks = List<Frozen<Track>>()
  for number, scene in script.scenes {
    invariant tracks.size == number and every done, track in tracks {
      is_track_of(track, script, script.scenes[done], font, window, names)
    }

    tracks.push(Frozen.of(lay_out_scene(script, scene, font, window, names, titles)))
  }

  // The closing track keeps the rules too.
  spec empty = Plan { tiles: [0], indents: [0], first_unread: 1 }
  proof plan.after_leaving(empty, font, window, [:turn(none, 0)], :stop)
  Tape {
    font: copy font,
    window,
    voices: script.cast.map(speaker => Voice { speaker: speaker.id, pitch: speaker.pitch }),
    titles,
    tracks,
    track_numbers: script.scene_numbers,
    closing: Frozen.of(tape.closing_track()),
  }
}

// Replaces these scenes' tracks, or none of them if it fails. `before` is the names that the tape
// has, and any that differ must be used only by these scenes, and in no title.
pub fn lay_out_again(
  edit tape: Tape,
  script: Script,
  before: ProofOnly<Map<Text, Text>>,
  names: Map<Text, Text>,
  scenes: [Size],
) fails LayoutError {
  proved require is_tape_of(tape, script, before)
  proved require every id: Text {
    names.get(id) == before.get(id) or not script.has_name_in_title(id)
  }

  proved require every number, scene in script.scenes {
    scenes.has(number)
      or every id: Text { names.get(id) == before.get(id) or not scene.has_name(id) }
  }

  claim if succeeds { is_tape_of(tape, script, names) } else { identical(tape, old tape) }
  claim identical(tape.font, old tape.font) and tape.window == old tape.window

  prove every speaker in script.cast {
    wording.text_of(tape.font, names, speaker.title)
      == wording.text_of(tape.font, before, speaker.title)
  } by {
    wording.same_text(tape.font, before, names, speaker.title)
  }

  prove every number, scene in script.scenes {
    if not scenes.has(number) {
      is_track_of(tape.tracks[number], script, scene, tape.font, tape.window, names)
    }
  } by {
    wording.same_scene(tape.font, before, names, script, scene, tape.window.line_width())
  }

  var tracks = List<Frozen<Track>>()
  for at, number in scenes {
    invariant tracks.size == at and every done, track in tracks {
      scenes[done] < script.scenes.size
        and is_track_of(track, script, script.scenes[scenes[done]], tape.font, tape.window, names)
    }

    scene = script.scenes[number]
    tracks.push(Frozen.of(lay_out_scene(script, scene, tape.font, tape.window, names, tape.titles)))
  }

  for at, number in scenes {
    invariant tape.tracks.size == script.scenes.size and every other, track in tape.tracks {
      scenes[at..].has(other)
        or is_track_of(track, script, script.scenes[other], tape.font, tape.window, names)
    }

    tape.tracks[number] = tracks[at]
  }
}

// Sets each speaker's title, and checks that a full line of text can be shown below any of them.
fn set_titles(
  cast: [Speaker],
  font: Font,
  window: Window,
  names: Map<Text, Text>,
) -> List<Paragraph> fails LayoutError {
  claim if succeeds { are_titles(result, cast, font, window, names) }

  var typesetter = Typesetter.new(font, names), titles = List<Paragraph>(), most_tiles = 0
  for number, speaker in cast {
    invariant typesetter.is_idle() and titles.size == number and most_tiles >= 0
    invariant every done, title in titles { is_title(title, cast[done], font, window, names) }

    title = typesetter.set(speaker.title, window.line_width(), at_once)
    if not typesetter.labels.is_empty() { panic("a title has no cues or moods") }

    // Joined words that are too wide may take one line once their spaces have run together.
    if title.lines.size > 1 or not typesetter.too_wide.is_empty() {
      fail :title_too_wide(speaker.line)
    }

    most_tiles = max(most_tiles, tiles_of(font, title))
    proof wording.concatenated(font, [], title.ops[..title.start_of(1)], title.last_line())
    titles.push(title)
  }

  needed = most_tiles + tiles_across(font, window.line_width())
  if window.tiles < needed { fail :too_few_tiles(needed) }
  titles
}

fn lay_out_scene(
  script: Script,
  scene: Scene,
  font: Font,
  window: Window,
  names: Map<Text, Text>,
  titles: [Paragraph],
) -> Track fails LayoutError {
  proved require are_titles(titles, script.cast, font, window, names)
  proved require scene.is_complete(), scene.ending.leads_within(script.scene_numbers)

  claim if succeeds { is_track_of(result, script, scene, font, window, names) }

  var layout = Layout { script, font, window, typesetter: Typesetter.new(font, names), titles }
  layout.add_scene(scene)
  Track {
    name: scene.name,
    line: scene.line,
    max_frames: scene.max_frames,
    max_pages: scene.max_pages,
    ops: take layout.ops,
    labels: take layout.typesetter.labels,
    answers: take layout.answers,
    too_wide: take layout.typesetter.too_wide,
  }
}

fn Layout.add_scene(edit self, scene: Scene) fails LayoutError {
  proved require @is_sound(), @ops.is_empty()
  proved require scene.is_complete(), scene.ending.leads_within(@script.scene_numbers)

  claim if succeeds { @is_sound() and @has_names_of(old self) }
  claim if succeeds {
    reads_as(@said(), wording.of_scene(@font, @typesetter.names, @script, scene, @line_width()))
  }

  claim if succeeds {
    @ops.first() is some(:turn(_, _) | :goto(_))
      and continues(@ops[..@ops.size - 1], [])
      and ends_as(@script, scene.ending, @ops[@ops.size - 1], @answers)
  }

  for number, page in scene.pages {
    invariant @is_sound() and @continues(old self)
    invariant reads_as(@said(), @wording_of(scene.pages[..number]))
    invariant if number == 0 { @ops.is_empty() } else { @ops.first() is some(:turn(_, _)) }
    invariant (number == scene.pages.size and scene.ending is :choice(_)) or @is_all_read()

    spec before = @said()
    @add_page(page)
    proof wording.go_on(
      [],
      before,
      @said(),
      @wording_of(scene.pages[..number]),
      @wording_of([page]),
    )
    has_options = number == scene.pages.size - 1 and scene.ending is :choice(_)
    if not has_options and @unread > 0 { @add_prompt() }
    proof plan.consequences(@plan(), @font, @window, @ops)
  }

  match scene.ending {
    :stop => @add_goto(none)
    :goto(link) => @add_goto(@target(link))
    :choice(options) => {
      spec before = @said()
      spec text = wording.of_options(@font, @typesetter.names, options, @line_width())
      @add_choice(options)
      proof wording.go_on([], before, @said(), @wording_of(scene.pages), text)
    }
  }
}

fn Layout.add_page(edit self, page: Page) fails LayoutError {
  proved require @is_sound(), @is_all_read()

  claim if succeeds { @is_sound() and @continues(old self) }
  claim if succeeds {
    goes_on_as(
      @said(),
      (old self).said(),
      wording.of_page(@font, @typesetter.names, @script, page, @line_width()),
    )
  }

  claim if succeeds and page.starts_turn { @ops.get(old @ops.size) is some(:turn(_, _)) }

  if page.starts_turn { @add_turn(page.turn) } else { @add_clear() }
  delivery = Delivery { frames: @window.letter_frames, is_spoken: true }
  paragraph = @typesetter.set(page.pieces, @line_width(), delivery)
  @add_paragraph(paragraph, 0)
  proof {
    if page.starts_turn and page.turn is some(turn) {
      wording.read_on(
        marks([], @titles[turn.speaker].ops),
        wording.of_paragraph(
          @font,
          @typesetter.names,
          @script.cast[turn.speaker].title,
          @line_width(),
        ),
        marks(@typesetter.labels, paragraph.ops),
        wording.of_paragraph(@font, @typesetter.names, page.pieces, @line_width()),
      )
    }
  }
}

fn Layout.add_turn(edit self, turn: Turn?) {
  proved require @is_sound(), @is_all_read()

  claim @is_sound() and @continues(old self) and @ops.get(old @ops.size) is some(:turn(_, _))
  claim if turn is some(who) {
    who.speaker < @titles.size
      and @said() == (old self).said() + marks(@typesetter.labels, @titles[who.speaker].ops)
  } else {
    @said() == (old self).said()
  }

  @forget_lines()
  Turn { speaker, mood } = turn else {
    @title_tiles = 0

    // Narration empties the window as a speaker's turn does, but has no title to follow.
    proof plan.after_turn(@plan(), @font, @window, @ops, :turn(none, 0))
    @ops.push(:turn(none, 0))
    return
  }

  op = Op.turn(u32(speaker), @typesetter.add_label(mood))
  @title_tiles = tiles_of(@font, @titles[speaker])
  proof plan.after_turn(@plan(), @font, @window, @ops, op)
  @ops.push(op)
  proof plan.after_text(@plan(), @font, @window, @ops, @titles[speaker].ops)
  proof wording.concatenated(@font, @typesetter.labels, @ops, @titles[speaker].ops)
  proof {
    title = @titles[speaker]
    wording.after_line(@font, @ops, title.ops[..title.start_of(1)])
    wording.after_line(@font, @ops + title.ops[..title.start_of(1)], title.last_line())
  }

  @ops.extend(@titles[speaker].ops)
}

fn Layout.add_clear(edit self) {
  proved require @is_sound(), @is_all_read()

  claim @is_sound() and @continues(old self) and @said() == (old self).said()

  @forget_lines()
  proof plan.after_clear((old self).plan(), @plan(), @font, @window, @ops)
  @ops.push(:clear)
}

fn Layout.forget_lines(edit self) {
  @line_tiles.clear()
  @indents = proof_only([])
  @unread = 0
}

fn Layout.add_goto(edit self, scene: u32?) {
  proved require @is_sound(), @is_all_read()
  proved require if scene is some(number) { number < @script.scenes.size }

  claim @is_sound() and @is_all_read() and @ops == old @ops + [:goto(scene)]

  proof plan.after_leaving(@plan(), @font, @window, @ops, :goto(scene))
  @ops.push(:goto(scene))
}

// The options have to be in the window together. As much of the question stays as there's room for.
fn Layout.add_choice(edit self, options: [Option]) fails LayoutError {
  proved require @is_sound(), not options.is_empty()
  proved require every option in options { option.link.leads_within(@script.scene_numbers) }

  claim if succeeds { @is_sound() and @is_all_read() }
  claim if succeeds { @has_names_of(old self) }
  claim if succeeds {
    goes_on_as(
      @said(),
      (old self).said(),
      wording.of_options(@font, @typesetter.names, options, @line_width()),
    )
  }

  claim if succeeds {
    @ops.size > old @ops.size
      and continues(@ops[..@ops.size - 1], old @ops)
      and @ops[@ops.size - 1] is :choice
  }

  claim if succeeds {
    @answers.size == options.size
      and every at, option in options { leads_to(@script, option.link, @answers[at].scene) }
  }

  var paragraphs = List<Paragraph>(), lines = 0, tiles = 0
  for number, option in options {
    invariant @is_sound() and paragraphs.size == number and @has_names_of(old self)
    invariant every at, paragraph in paragraphs {
      reads_as(marks(@typesetter.labels, paragraph.ops), @wording_of_option(options[at]))
    }

    invariant every paragraph in paragraphs { are_labeled(paragraph.ops, @typesetter.labels.size) }
    invariant every paragraph in paragraphs {
      paragraph.is_well_set(@font, @line_width() - option_indent, 0)
    }

    var paragraph = @typesetter.set(option.text, @line_width() - option_indent, at_once)
    if paragraph.lines.is_empty() { paragraph.lines.push(Line { end: 0, width: 0 }) }
    lines += paragraph.lines.size
    tiles += tiles_of(@font, paragraph)
    paragraphs.push(paragraph)
  }

  if lines > @window.lines or @title_tiles + tiles > @window.tiles {
    fail :choice_too_big(options[0].link.line)
  }

  @make_room(lines, tiles)
  var answers = List<Answer>()
  for number, paragraph in paragraphs {
    invariant @is_sound() and @continues(old self) and answers.size == number
    invariant goes_on_as(
      @said(),
      (old self).said(),
      wording.of_options(@font, @typesetter.names, options[..number], @line_width()),
    )
    invariant every at, answer in answers { leads_to(@script, options[at].link, answer.scene) }

    answers.push(Answer { row: @next_row(), scene: @target(options[number].link) })
    spec before = @said()
    spec done = wording.of_options(@font, @typesetter.names, options[..number], @line_width())
    @add_paragraph(paragraph, option_indent)
    proof wording.go_on(
      (old self).said(),
      before,
      @said(),
      done,
      @wording_of_option(options[number]),
    )
  }

  proof plan.consequences(@plan(), @font, @window, @ops)
  proof plan.after_reading(@plan(), @plan(), @font, @window, @ops, :choice)
  @ops.push(:choice)
  @answers = answers
}

// `indent` is a whole number of tiles, in pixels.
fn Layout.add_paragraph(edit self, paragraph: Paragraph, indent: u16) {
  proved require @is_sound(), indent % tile_size == 0
  proved require paragraph.is_well_set(@font, @line_width() - indent, 0)
  proved require are_labeled(paragraph.ops, @typesetter.labels.size)

  claim @is_sound() and @continues(old self)
  claim @said() == (old self).said() + marks(@typesetter.labels, paragraph.ops)

  var start = 0
  for number, line in paragraph.lines {
    invariant @is_sound() and @continues(old self) and start == paragraph.start_of(number)
    invariant @said() == (old self).said() + marks(@typesetter.labels, paragraph.ops[..start])

    proof wording.concatenated(
      @font,
      @typesetter.labels,
      paragraph.ops[..start],
      paragraph.ops[start..line.end],
    )
    @add_line(paragraph.ops[start..line.end], line.width, indent)
    start = line.end
  }

  proof plan.after_text(@plan(), @font, @window, @ops, paragraph.ops[start..])
  proof wording.concatenated(
    @font,
    @typesetter.labels,
    paragraph.ops[..start],
    paragraph.ops[start..],
  )
  proof wording.concatenated(@font, @typesetter.labels, @ops, paragraph.ops[start..])
  proof wording.after_line(@font, @ops, paragraph.ops[start..])
  @ops.extend(paragraph.ops[start..])
}

fn Layout.add_line(edit self, ops: [Op], width: Size, indent: u16) {
  proved require @is_sound(), indent % tile_size == 0, indent + width <= @line_width()
  proved require every op in ops { ends_by(@font, op, width) }
  proved require are_labeled(ops, @typesetter.labels.size), keeps_tie_and_dash_rules(@font, ops)
  proved require every at in 0..ops.size - 1 { ops[at] is not :hyphen(_) }

  claim @is_sound() and @continues(old self)
  claim @said() == (old self).said() + marks(@typesetter.labels, ops)

  tiles = tiles_across(@font, width)
  @make_room(1, tiles)
  row = @next_row()

  spec before = @plan()
  proof plan.consequences(before, @font, @window, @ops)
  @line_tiles.push(tiles)
  @indents = proof_only(@indents + [Int(indent) / tile_size])

  // An empty line has nothing to read, but it counts once it's below a line that has.
  if tiles > 0 or @unread > 0 { @unread += 1 }
  proof plan.after_new_line(before, @plan(), @font, @window, @ops, tiles, Int(indent) / tile_size)

  for at, op in ops {
    invariant @is_sound() and @continues(old self)
    invariant @said() == (old self).said() + marks(@typesetter.labels, ops[..at])
    invariant at == ops.size or row_below_hyphen(@font, @ops) <= row
    invariant if pen_after(@font, ops[..at]) is some(pen) {
      pen_after(@font, @ops) == wording.Pen { ..pen, row, x: pen.x + indent }
    }

    proof wording.tie_and_dash_rules_up_to(@font, ops, at + 1)
    placed: Op = match op {
      :letter(letter) => :letter(Letter { ..letter, x: letter.x + indent, row })
      :hyphen(hyphen) => :hyphen(Letter { ..hyphen, x: hyphen.x + indent, row })
      else => op
    }

    proof plan.after_op(@plan(), @font, @window, @ops, placed)
    @ops.push(placed)
  }
}

fn Layout.make_room(edit self, lines: Int, tiles: Int) {
  proved require @is_sound()

  claim @is_sound() and @continues(old self) and @said() == (old self).said()
  claim @line_tiles.size + lines <= @window.lines
  claim @title_tiles + @line_tiles.sum() + tiles <= @window.tiles

  while @line_tiles.size + lines > @window.lines
      or @title_tiles + @line_tiles.sum() + tiles > @window.tiles {
    invariant @is_sound() and @continues(old self) and @said() == (old self).said()
    decreases @line_tiles.size

    if @unread == @line_tiles.size { @add_prompt() }
    spec before = @plan()
    proof plan.consequences(before, @font, @window, @ops)
    @line_tiles.remove(0)
    @indents = proof_only(@indents[1..])
    proof plan.after_scroll(before, @plan(), @font, @window, @ops)
    @ops.push(:scroll)
  }
}

fn Layout.add_prompt(edit self) {
  proved require @is_sound()

  claim @is_sound() and @continues(old self) and @said() == (old self).said() and @unread == 0

  @unread = 0
  proof plan.after_reading((old self).plan(), @plan(), @font, @window, @ops, :prompt)
  @ops.push(:prompt)
}

fn Layout.target(self, link: Link) -> u32? { @script.follow(link).map(scene => u32(scene)) }
fn Layout.line_width(self) -> Int { @window.line_width() }
fn Layout.next_row(self) -> u8 { u8((1 + @line_tiles.size) * @font.tile_rows()) }

// The most tiles that a line of this many pixels can need.
fn tiles_across(font: Font, width: Int) -> Int { width.ceil_div(tile_size) * font.tile_rows() }

fn tiles_of(font: Font, paragraph: Paragraph) -> Int {
  paragraph.lines.sum(line => tiles_across(font, line.width))
}

// The track so far keeps its rules, and the layout's counts are true of the window that it leaves.
spec fn Layout.is_sound(self) -> Bool {
  identical(@typesetter.font, @font)
    and @typesetter.is_idle()
    and are_titles(@titles, @script.cast, @font, @window, @typesetter.names)
    and @plan().describes(@font, @window, @ops)
    and keeps_tie_and_dash_rules(@font, @ops)
    and hyphens_end_lines(@font, @ops)
    and row_below_hyphen(@font, @ops) <= plan.row_of(@font, 1 + @line_tiles.size)
    and are_labeled(@ops, @typesetter.labels.size)
    and are_linked(@ops, @answers, @script.cast.size, @script.scenes.size)
}

// More has been added to the same scene.
spec fn Layout.continues(self, before: Layout) -> Bool {
  continues(@ops, before.ops) and @has_names_of(before)
}

// The game's names are the same, and no label has changed.
spec fn Layout.has_names_of(self, before: Layout) -> Bool {
  identical(@typesetter.names, before.typesetter.names)
    and before.typesetter.labels.is_prefix_of(@typesetter.labels)
}

// The letters and cues of the track so far.
spec fn Layout.said(self) -> [Mark] { marks(@typesetter.labels, @ops) }

spec fn Layout.wording_of(self, pages: [Page]) -> [Mark] {
  pages.flat_map(page => wording.of_page(@font, @typesetter.names, @script, page, @line_width()))
}

spec fn Layout.wording_of_option(self, option: Option) -> [Mark] {
  wording.of_paragraph(@font, @typesetter.names, option.text, @line_width() - option_indent)
}

spec fn continues(ops: [Op], before: [Op]) -> Bool {
  before.is_prefix_of(ops) and every at in before.size..ops.size { not is_ending(ops[at]) }
}

// All that the layout says of a tape, whether it's new or its names have changed.
pub spec fn is_tape_of(tape: Tape, script: Script, names: Map<Text, Text>) -> Bool {
  tape.is_playable()
    and tape.has_scenes_of(script)
    and tape.has_wording_of(script, names)
    and tape.voices.size == script.cast.size
    and are_titles(tape.titles, script.cast, tape.font, tape.window, names)
}

// The track can be played, has the scene's words with these names, and leads where the scene does.
spec fn is_track_of(
  track: Track,
  script: Script,
  scene: Scene,
  font: Font,
  window: Window,
  names: Map<Text, Text>,
) -> Bool {
  track.is_playable(font, window, script.cast.size, script.scenes.size)
    and track.is_of(script, scene)
    and track.says(font, wording.of_scene(font, names, script, scene, window.line_width()))
}

// Each speaker's title has been set, and the pool has the tiles for any one of them.
spec fn are_titles(
  titles: [Paragraph],
  cast: [Speaker],
  font: Font,
  window: Window,
  names: Map<Text, Text>,
) -> Bool {
  titles.size == cast.size
    and plan.row_of(font, window.columns) <= window.tiles
    and every number, title in titles { is_title(title, cast[number], font, window, names) }
}

// It has no cues or moods, so any track can use it.
spec fn is_title(
  title: Paragraph,
  speaker: Speaker,
  font: Font,
  window: Window,
  names: Map<Text, Text>,
) -> Bool {
  keeps_tie_and_dash_rules(font, title.ops)
    and reads_as(
      marks([], title.ops),
      wording.of_paragraph(font, names, speaker.title, window.line_width()),
    )
    and title.lines.size <= 1
    and title.is_well_set(font, window.line_width(), 0)
    and are_labeled(title.ops, 0)
}

spec fn Layout.is_all_read(self) -> Bool { is_read(@font, @ops, map_size) }

spec fn Layout.plan(self) -> Plan {
  Plan {
    tiles: [@title_tiles] + @line_tiles,
    indents: [0] + @indents,
    first_unread: 1 + @line_tiles.size - @unread,
  }
}
