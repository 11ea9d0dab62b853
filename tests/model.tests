// Makes up a font, a window and a script, and works out the slow way what a player should see. It
// sets one pixel at a time, and uses nothing of the package's but its public types.

import dialogue { Concern, Font, Script, Unit, Window }
import random { Rng }

// A line's ink, as sorted (y, x) pairs.
pub type Ink = List<(Int, Int)>

// What a playthrough shows. Each cue comes with the number of pixels that were drawn before it.
pub data Transcript { lines: List<Ink> = [], cues: List<(Text, Int)> = [], drawn: Int = 0 }

// `target` and `goto` are the numbers of scenes, or none for the end. Scene 2 is called s2.
pub data Option { first_line: Ink, target: Int? }

pub data Scene {
  expected: Transcript = Transcript {},
  options: List<Option> = [],
  goto: Int? = none,
  stops: Int = 0,  // The fewest times that it can stop for the player.
}

type Token = letter(Int) | blank(Text) | line_break | name(Int) | cue(Text) | tag(Text)
type Phrase = List<Token>

// A scene's turns and pages.
type Step = turn(speaker: Int) | page(Phrase)
const narrator = 2

data Shape { width: Int, ink: Ink }

// A line's letters, with -1 for a space between two words.
type Line = List<Int>

// A phrase that has been broken into lines, and what was too wide for one. `hyphens` says whether
// each of its soft hyphens shows.
data Setting { lines: List<Line> = [], too_wide: List<Concern> = [], hyphens: List<Bool> = [] }

pub type Story {
  pub window: Window = Window {},
  pub source: Text = "",
  pub scenes: List<Scene> = [],
  pub too_wide: List<Concern> = [],
  font: Font,
  shapes: List<Shape> = [],
  names: List<Phrase> = [],
  titles: List<Line> = [],
}

// The last two are the unbreakable space and the soft hyphen, which a font needn't draw.
const alphabet = "abcé語—-\u{a0}\u{ad}".char_list()
const dash = 5
const hyphen = 6
const no_break = 7
const soft = 8

pub type Names = Map<Text, Text>

pub fn Story.unit(self) -> Unit { @unit_with(@own_names()) }

pub fn Story.unit_with(self, names: Names) -> Unit {
  Unit.new(Script.parse(@source), @font, @window, names)
}

// Each @goto closes the window instead, which shows where its scene ends.
pub fn Story.without_gotos(take self) -> Story {
  for scene in 0..@scenes.size {
    @source = @source.replace("@goto {name_of(scene)}", "@goto end")
  }

  self
}

// The names that its scenes' transcripts were worked out for.
pub fn Story.own_names(self) -> Names {
  var names = Names()
  for number, name in @names { names["n{number}"] = spelling(name, is_script: false) }
  names
}

// Some of these are long, or have a letter that no font has. No script uses n3.
pub fn random_changes(edit rng: Rng) -> Names {
  var changes = Names()
  for _ in 0..rng.below(4) {
    text = spelling(random_name(edit rng), is_script: false)
    changes["n{rng.below(4)}"] = match rng.below(10) {
      0 => "{text}z"
      1 | 2 => text.repeat(2 + rng.below(12))
      else => text
    }
  }

  changes
}

// The scenes that play from this one, until the window closes or there's a choice.
pub fn Story.route(self, first: Int?) -> List<Scene> {
  var scenes = List<Scene>(), next = first
  while next is some(number) {
    scenes.push(@scenes[number])
    next = @scenes[number].goto
  }

  scenes
}

pub fn Transcript.add(edit self, more: Transcript) {
  @lines.extend(more.lines)
  @cues.append(more.cues.map(((name, drawn)) => (copy name, @drawn + drawn)))
  @drawn += more.drawn
}

pub fn Story.new(edit rng: Rng) -> Story {
  var story = Story { font: Font.new(1 + rng.below(16), rng.below(3), 1 + rng.below(4)) }
  story.draw_font(edit rng)
  story.window.columns = if rng.below(8) == 0 { 40 } else { 3 + rng.below(8) }
  story.window.lines = 1 + rng.below(8)
  story.window.letter_frames = u8(rng.below(3))
  for _ in 0..3 { story.names.push(random_name(edit rng)) }
  for _ in 0..2 { story.write_speaker(edit rng) }

  // Often there are only just enough uploads, and just enough tiles for a title above a full line.
  spare = if rng.below(2) == 0 { 0 } else { rng.below(90) }
  widest_title = story.titles.map(title => story.tiles_of(title)).max() else 0
  story.window.tiles = widest_title + story.window.columns * story.tile_rows() + spare
  story.window.uploads = story.font.tiles_per_letter() + spare % 27

  // A @goto only leads to a lower number, so that none loops. They're written in any order.
  var numbers = List.filled_by(1 + rng.below(4), number => Int(number))
  rng.shuffle(edit numbers)
  story.scenes = List.filled(numbers.size, Scene {})
  for number in numbers {
    scene = story.write_scene(number, edit rng)
    story.scenes[number] = scene
  }

  story
}

fn Story.draw_font(edit self, edit rng: Rng) {
  widest = 1 + rng.below(16)
  for letter in alphabet[..no_break] {
    var shape = Shape { width: 1 + rng.below(widest), ink: [] }, rows = List<u16>()
    for y in 0..@font.height {
      var row = u16(0)
      for x in 0..shape.width {
        if (y, x) != (0, 0) and rng.below(4) > 0 { continue }
        shape.ink.push((y, x))
        row |= u16(0x8000) >> x
      }

      rows.push(row)
    }

    @font.add(letter, shape.width, rows)
    @shapes.push(shape)
  }

  @shapes.push(Shape { width: @font.space, ink: [] })
}

// A name may be empty, or have spaces anywhere in it.
fn random_name(edit rng: Rng) -> Phrase {
  var name = List<Token>()
  for _ in 0..rng.below(7) {
    name.push(if rng.below(5) == 0 { :blank(" ") } else { :letter(rng.below(alphabet.size)) })
  }

  name
}

// A title or an option, which can have no tags but names.
fn random_title_or_option(edit rng: Rng) -> Phrase {
  var phrase = List<Token>()
  for word in 0..1 + rng.below(3) {
    if word > 0 { phrase.push(:blank(" ")) }
    for _ in 0..1 + rng.below(4) {
      phrase.push(
        if rng.below(6) == 0 { :name(rng.below(3)) } else { :letter(rng.below(alphabet.size)) }
      )
    }
  }

  phrase
}

// A third of them have no soft hyphens of their own.
fn random_page(edit rng: Rng) -> Phrase {
  var page = List<Token>()
  for _ in 0..1 + rng.below(12) {
    for _ in 0..1 + rng.below(if rng.below(5) == 0 { 24 } else { 5 }) {
      page.push(match rng.below(40) {
        0 | 1 => :cue("c{rng.below(1000)}")
        2 | 3 => :tag("[pause {rng.below(5)}]")
        4 | 5 => :tag("[speed {rng.below(3)}]")
        6 | 7 => :tag("[mood m]")
        8 | 9 => :name(rng.below(3))
        10 => :line_break
        11 | 12 => :letter(soft)
        else => :letter(rng.below(alphabet.size))
      })
    }

    page.push(match rng.below(12) {
      0 | 1 => :blank("\n")
      2 => :blank(" \t ")
      3 => :line_break
      else => :blank(" ")
    })
  }

  if rng.below(3) > 0 { return page }
  page.map(token => if token == :letter(soft) { Token.letter(hyphen) } else { token })
}

// A script can escape a space to make it unbreakable, but not at the end of one of its lines.
fn spelling(phrase: Phrase, is_script: Bool = true) -> Text {
  var out = ""
  for at, token in phrase {
    match token {
      :letter(letter) => if is_script
          and letter == no_break
          and phrase.get(at + 1) is some(:letter(_)) {
        out.add("\\ ")
      } else {
        out.push_char(alphabet[letter])
      }
      :blank(text) | :tag(text) => out.add(text)
      :line_break => out.add("[br]")
      :name(number) => out.add("[name n{number}]")
      :cue(name) => out.add("[cue {name}]")
    }
  }

  out
}

fn Story.write_speaker(edit self, edit rng: Rng) {
  var title = random_title_or_option(edit rng)
  while @set(title, indent: 0).lines.size > 1 or not @set(title, indent: 0).too_wide.is_empty() {
    _ = title.pop()
  }

  @source.add("@cast p{@titles.size} 300 {spelling(title)}\n")
  @titles.push(@set(title, indent: 0).lines.first() else [])
}

// A scene may have no pages, and so may a speaker's turn. Its last pages often have no text.
fn random_steps(edit rng: Rng) -> List<Step> {
  var steps = List<Step>(), speaker = narrator
  for _ in 0..rng.below(5) {
    if rng.below(3) > 0 {
      speaker = rng.below(3)
      steps.push(:turn(speaker))
    }

    if rng.below(6) > 0 { steps.push(:page(random_page(edit rng))) }
  }

  for _ in 0..rng.below(4) {
    steps.push(match rng.below(10) {
      0..=2 => :turn(speaker)
      3 => :turn(rng.below(3))
      4 => :page([:line_break])
      5 => :page([:name(rng.below(3))])
      else => :page([:cue("c{rng.below(1000)}"), :blank(" "), :tag("[pause {rng.below(3)}]")])
    })
  }

  steps
}

// The last speaker, and their first step since anyone else had a turn.
fn last_speech(steps: [Step]) -> (Int, Int) {
  var speaker = narrator, first = 0
  for at, step in steps {
    if step is :turn(next) and next != speaker { (speaker, first) = (next, at) }
  }

  (speaker, first)
}

// If only tags and its own speaker's turns follow a question, they're all part of its page.
fn before_options(steps: [Step]) -> List<Step> {
  var question: Int? = none
  for at in last_speech(steps).1..steps.size {
    :page(page) = steps[at] else continue
    has_text = page.any(token => token is :letter(letter) and letter != soft)
    if has_text or (question is none and page.any(token => token is :name(_))) { question = at }
  }

  asked = question else return steps
  var whole = Phrase()
  for at in asked..steps.size {
    :page(page) = steps[at] else continue
    if at > asked and page.any(token => token is :line_break | :name(_)) { return steps }
    whole.extend(page)
  }

  steps[..asked] + [Step.page(whole)]
}

fn Story.write_scene(edit self, number: Int, edit rng: Rng) -> Scene {
  @source.add("@scene s{number}\n")
  steps = random_steps(edit rng)
  for step in steps {
    @source.add(match step {
      :turn(speaker) => if speaker == narrator { "@narrate\n" } else { "@say p{speaker}\n" }
      :page(page) => "{spelling(page)}\n\n"
    })
  }

  options = @options_that_fit(@titles.get(last_speech(steps).0) else [], edit rng)
  played = if options.is_empty() { steps } else { before_options(steps) }
  var scene = Scene {}, title = List<Int>(), next_title: Line? = List<Int>()
  var unread = List<Line>()
  for step in played {
    if step is :turn(speaker) { next_title = copy (@titles.get(speaker) else []) }
    :page(page) = step else continue
    @change_title(edit title, next_title.take(), edit scene.expected)
    @expect_phrase(page, 0, edit scene.expected)
    screenfuls = @screenfuls(title, @set(page, indent: 0).lines)
    scene.stops += screenfuls.count(lines => not lines.is_empty())
    unread = screenfuls[screenfuls.size - 1]
  }

  if not options.is_empty() {
    // Options share a stop with the end of their question, if they fit below it.
    lines = unread + options.flat_map(phrase => @option_lines(phrase))
    is_shared = next_title is none and not unread.is_empty() and @fits(title, lines)
    scene.stops += Int(not is_shared)
    @change_title(edit title, next_title, edit scene.expected)
  }

  for phrase in options {
    target = random_target(@scenes.size, edit rng)
    @source.add("@option {name_of(target)} {spelling(phrase)}\n")
    first_line = @ink_of(@set(phrase, indent: 8).lines.first() else [], indent: 8)
    scene.options.push(Option { first_line, target })
    @expect_phrase(phrase, 8, edit scene.expected)
  }

  if options.is_empty() and rng.below(4) > 0 {
    scene.goto = random_target(number, edit rng)
    @source.add("@goto {name_of(scene.goto)}\n")
  }

  @expect_line(title, 0, edit scene.expected)
  scene
}

pub fn random_target(scenes: Int, edit rng: Rng) -> Int? {
  if scenes > 0 and rng.below(4) > 0 { rng.below(scenes) } else { none }
}

pub fn name_of(target: Int?) -> Text {
  if target is some(number) { "s{number}" } else { "end" }
}

fn Story.options_that_fit(self, title: Line, edit rng: Rng) -> List<Phrase> {
  var options = List<Phrase>(), lines = List<Line>()
  for _ in 0..rng.below(2) * (1 + rng.below(5)) {
    phrase = random_title_or_option(edit rng)
    if not @fits(title, lines + @option_lines(phrase)) { continue }
    lines.append(@option_lines(phrase))
    options.push(phrase)
  }

  options
}

// An option with no letters still has a line.
fn Story.option_lines(self, phrase: Phrase) -> List<Line> {
  lines = @set(phrase, indent: 8).lines
  if lines.is_empty() { [List<Int>()] } else { lines }
}

// Divides a page into the fewest runs of lines that each fit in the window. None starts with an
// empty line, so the last may have no lines at all.
fn Story.screenfuls(self, title: Line, lines: [Line]) -> List<List<Line>> {
  var full = List<List<Line>>(), last = List<Line>()
  for line in lines {
    if not @fits(title, last + [line]) { full.push(replace(edit last, [])) }
    if not (line.is_empty() and last.is_empty()) { last.push(line) }
  }

  full + [last]
}

fn Story.fits(self, title: Line, lines: [Line]) -> Bool {
  lines.size <= @window.lines
    and @tiles_of(title) + lines.sum(line => @tiles_of(line)) <= @window.tiles
}

// A title is drawn before its turn's lines, and leaves after them.
fn Story.change_title(self, edit title: Line, next: Line?, edit expected: Transcript) {
  new_title = next else return
  @expect_line(title, 0, edit expected)
  title = new_title
  expected.drawn += @ink_of(title, indent: 0).size
}

fn Story.expect_phrase(edit self, phrase: Phrase, indent: Int, edit expected: Transcript) {
  var setting = @set(phrase, indent)
  for token in @with_names(phrase) {
    match token {
      :letter(letter) if letter != soft => expected.drawn += @shapes[letter].ink.size
      :letter(_) => if setting.hyphens.remove(0) { expected.drawn += @shapes[hyphen].ink.size }
      :cue(name) => expected.cues.push((name, expected.drawn))
      else => {}
    }
  }

  for line in setting.lines { @expect_line(line, indent, edit expected) }
  @too_wide.extend(setting.too_wide)
}

fn Story.expect_line(self, line: Line, indent: Int, edit expected: Transcript) {
  ink = @ink_of(line, indent)
  if not ink.is_empty() { expected.lines.push(ink) }
}

fn Story.with_names(self, phrase: Phrase) -> Phrase {
  phrase.flat_map(token => if token is :name(number) { @names[number] } else { [token] })
}

fn Story.set(self, phrase: Phrase, indent: Int) -> Setting {
  room = @window.columns * 8 - indent
  var setting = Setting {}, line = List<Int>(), group = List<Int>()
  for token in @with_names(phrase) + [:blank(" ")] {
    if token is :letter(letter) { group.push(letter) }
    if token is not (:blank(_) | :line_break) { continue }

    if group.has(no_break) and @width_of(visible(group)) > room {
      setting.too_wide.push(:broken_at_space(text_of(group)))
      if not line.is_empty() { setting.lines.push(replace(edit line, [])) }
      for word in group.split_where(letter => letter == no_break) {
        @set_word(word, room, edit line, edit setting)
      }
    } else {
      @set_word(group, room, edit line, edit setting)
    }

    group.clear()
    if token is :line_break { setting.lines.push(replace(edit line, [])) }
  }

  if not line.is_empty() { setting.lines.push(line) }
  setting
}

fn Story.set_word(self, word: [Int], room: Int, edit line: Line, edit setting: Setting) {
  is_long = @width_of(visible(word)) > room
  var shows = List.filled(word.size, false), done = 0, is_cut = false
  while not visible(word[done..]).is_empty() {
    rest = word[done..]
    start = if line.is_empty() { List<Int>() } else { line + [-1] }
    if @width_of(start + visible(rest)) <= room {
      line = start + visible(rest)
      break
    }

    if is_long and @places_to_split(start, rest, room).last() is some(at) {
      part = visible(rest[..at])
      line = start + hyphenated(part)
      shows[done + at] = hyphenated(part) != part
      done += at
    } else if line.is_empty() {
      is_cut = true
      while @width_of(visible(line + [word[done]])) <= room {
        line = visible(line + [word[done]])
        done += 1
      }
    }

    setting.lines.push(replace(edit line, []))
  }

  if is_cut { setting.too_wide.push(:word_split(text_of(word))) }
  for at, letter in word {
    if letter == soft { setting.hyphens.push(shows[at]) }
  }
}

// The soft hyphens in the rest of a word that could end a line which begins with `start`.
fn Story.places_to_split(self, start: Line, rest: [Int], room: Int) -> List<Int> {
  var places = List<Int>()
  for at, letter in rest {
    part = visible(rest[..at])
    if letter != soft or part.is_empty() or visible(rest[at..]).is_empty() { continue }
    if @width_of(start + hyphenated(part)) <= room { places.push(at) }
  }

  places
}

fn hyphenated(part: Line) -> Line {
  if part.last() == hyphen or part.last() == dash { part } else { part + [hyphen] }
}

fn visible(letters: [Int]) -> List<Int> { letters.filter(letter => letter != soft) }

fn text_of(letters: [Int]) -> Text {
  visible(letters).map(letter => "{alphabet[letter]}").join("")
}

fn Story.width_of(self, line: [Int]) -> Int {
  widths = line.sum(letter => if letter < 0 { @font.space } else { @shapes[letter].width })
  widths + @font.gap * max(line.size - 1, 0)
}

fn Story.tile_rows(self) -> Int {
  if @font.height > 8 { 2 } else { 1 }
}

fn Story.tiles_of(self, line: Line) -> Int { (@width_of(line) + 7) / 8 * @tile_rows() }

fn Story.ink_of(self, line: Line, indent: Int) -> Ink {
  var ink = List<(Int, Int)>(), left = indent
  for letter in line {
    if letter >= 0 {
      ink.append(@shapes[letter].ink.map(((y, x)) => (y, left + x)))
    }

    left += @width_of([letter]) + @font.gap
  }

  ink.sorted()
}
