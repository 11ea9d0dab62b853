// A script, as the writer gave it: the cast, and scenes made of pages. README.md has the format.

import ./markup { Piece }
import ./speech { Speech }
import ./text_file { lines_of }

// The pitch of a speaker's blips, in hertz.
pub type Pitch = Int where 20 <= it <= 10_000

pub data Speaker { id: Text, title: List<Piece>, pitch: Pitch?, line: Int }

// Who is speaking, as a position in the cast, and the face that they start with.
pub data Turn { speaker: Size, mood: Text }

// A paragraph. It starts in an empty window, and scrolls if it has to.
pub data Page { turn: Turn?, starts_turn: Bool, pieces: List<Piece> }

// The scene that an option or a @goto leads to, or `end`.
pub data Link { target: Text, line: Int }
pub data Option { text: List<Piece>, link: Link }
pub type Ending = stop | goto(Link) | choice(List<Option>)

pub data Scene {
  name: Text,
  line: Int,
  max_frames: Size? = none,
  max_pages: Size? = none,
  pages: List<Page> = [],
  ending: Ending = :stop,
}

pub type Script {
  internal readonly cast: List<Speaker>,
  internal readonly scenes: List<Scene>,
  internal readonly scene_numbers: Map<Text, Size>,
}
  claim is_index(@scene_numbers, @scenes)
  claim every scene in @scenes {
    scene.is_complete() and scene.ending.leads_within(@scene_numbers)
  }

pub data ScriptError { line: Int, problem: ScriptProblem }

pub type ScriptProblem =
  | unknown_command(Text)
  | usage(Text)
  | unknown_speaker(Text)
  | unknown_scene(Text)
  | name_taken(Text)
  | outside_scene
  | after_ending
  | bad_tag(Text)
  | unclosed_tag
  | lone_backslash
  | tag_in_label  // In a title or an option. Games match on this name, so it stays.

pub ScriptError is Shown {
  fn text(self) -> Text {
    message: Text = match @problem {
      :unknown_command(name) => "there's no command @{name}"
      :usage(form) => "expected `{form}`"
      :unknown_speaker(id) => "no @cast line above this one introduces `{id}`"
      :unknown_scene(name) => "there's no scene `{name}`"
      :name_taken(name) => "the name `{name}` is taken"
      :outside_scene => "this has to come after a @scene line"
      :after_ending => "the scene has already ended, with a @goto or its options"
      :bad_tag(tag) => "[{tag}] isn't one of [name ID], [cue ID], [mood ID], [pause 0-65535], [speed 0-255] and [br]"
      :unclosed_tag => "a [ isn't closed. Write \\[ to show one"
      :lone_backslash => "the line ends with a \\. Write \\\\ to show one"
      :tag_in_label => "an option or a title can have no tags but [name ID]"
    }

    "line {@line}: {message}"
  }
}

// The target that closes the window in place of starting another scene.
pub const end_target = "end"

pub fn Script.parse(source: Str) -> Script fails ScriptError {
  var reader = Reader {}
  for index, line in lines_of(source) {
    invariant reader.is_sound()

    reader.line = index + 1
    reader.read(line.trim()) catch problem { fail ScriptError { line: index + 1, problem } }
  }

  reader.end_scene()
  for scene in reader.scenes { reader.check_links(scene.ending) }
  Script {
    cast: take reader.cast,
    scenes: take reader.scenes,
    scene_numbers: take reader.scene_numbers,
  }
}

// Returns the number of the scene that a link leads to, or none if it ends the dialogue.
internal fn Script.follow(self, link: Link) -> Size? { @scene_numbers.get(link.target) }

type Reader {
  cast: List<Speaker> = [],
  scenes: List<Scene> = [],
  scene_numbers: Map<Text, Size> = Map(),
  speaker_numbers: Map<Text, Size> = Map(),
  line: Int = 0,
  speech: Speech = Speech.new(),
  is_in_page: Bool = false,
}

fn Reader.check_links(self, ending: Ending) fails ScriptError {
  claim succeeds == ending.leads_within(@scene_numbers)

  match ending {
    :stop => {}
    :goto(link) => @check_link(link)
    :choice(options) => for option in options { @check_link(option.link) }
  }
}

fn Reader.check_link(self, link: Link) fails ScriptError {
  if link.target != end_target and not @scene_numbers.has(link.target) {
    fail ScriptError { line: link.line, problem: :unknown_scene(link.target) }
  }
}

fn Reader.read(edit self, line: Str) fails ScriptProblem {
  claim if succeeds and (old self).is_sound() { @is_sound() }

  if line.starts_with("//") { return }
  if line.is_empty() {
    @is_in_page = false
  } else if line.strip_prefix("@") is some(command) {
    @is_in_page = false
    @read_command(command)
  } else {
    @read_text(line)
  }
}

fn Reader.read_text(edit self, line: Str) fails ScriptProblem {
  claim if succeeds and (old self).is_sound() { @is_sound() }

  edit scene = @open_scene()
  if not @is_in_page {
    @speech.start_page(edit scene.pages)
    @is_in_page = true
  }

  edit pieces = scene.pages[scene.pages.size - 1].pieces
  markup.parse(line, @line, edit pieces)
  pieces.push(Piece { line: @line, item: :text(" ") })
}

fn Reader.read_command(edit self, command: Str) fails ScriptProblem {
  (name, rest) = first_word(command)
  match name {
    "cast" => @read_cast(rest)
    "scene" => @read_scene(rest)
    "say" => match rest.words().list() {
      [id] => @say(id, "")
      [id, mood] => @say(id, mood)
      else => fail :usage("@say SPEAKER [MOOD]")
    }
    "narrate" => {
      if not rest.is_empty() { fail :usage("@narrate") }
      @start_turn(none)
    }
    "goto" => {
      [target] = rest.words().list() else fail :usage("@goto SCENE")
      @open_scene().ending = :goto(Link { target, line: @line })
    }
    "option" => @read_option(rest)
    else => fail :unknown_command(name)
  }
}

fn Reader.read_cast(edit self, arguments: Str) fails ScriptProblem {
  (id, rest) = first_word(arguments)
  (voice, title) = first_word(rest)
  pitch = if voice.to_int() is some(hertz) { Pitch.of(hertz) } else { none }
  if pitch is none and voice != "silent" { fail :usage("@cast ID 20-10000|silent [TITLE]") }
  if @speaker_numbers.has(id) { fail :name_taken(id) }
  @speaker_numbers[id] = @cast.size
  @cast.push(Speaker { id, title: markup.parse_title_or_option(title, @line), pitch, line: @line })
}

fn Reader.read_scene(edit self, arguments: Str) fails ScriptProblem {
  claim if succeeds and (old self).is_sound() { @is_sound() }

  scene = parse_scene(arguments, @line) else fail :usage("@scene NAME [frames N] [pages N]")
  if scene.name == end_target or @scene_numbers.has(scene.name) { fail :name_taken(scene.name) }

  @end_scene()
  @scene_numbers[scene.name] = @scenes.size
  @scenes.push(scene)
  @speech = Speech.new()
}

fn parse_scene(arguments: Str, line: Int) -> Scene? {
  words = arguments.words().list()
  var scene = Scene { name: try words.first(), line }
  for pair in words[1..].chunks(2) {
    match pair {
      ["frames", count] if scene.max_frames is none =>
        scene.max_frames = try Size.of(try count.to_int())
      ["pages", count] if scene.max_pages is none =>
        scene.max_pages = try Size.of(try count.to_int())
      else => return none
    }
  }

  scene
}

fn Reader.say(edit self, id: Str, mood: Str) fails ScriptProblem {
  speaker = @speaker_numbers.get(id) else fail :unknown_speaker(id)
  @start_turn(Turn { speaker, mood })
}

fn Reader.start_turn(edit self, take turn: Turn?) fails ScriptProblem {
  next_page = @open_scene().pages.size
  @speech.start_turn(turn, next_page)
}

fn Reader.read_option(edit self, arguments: Str) fails ScriptProblem {
  claim if succeeds and (old self).is_sound() { @is_sound() }

  (target, text) = first_word(arguments)
  if text.is_empty() { fail :usage("@option SCENE TEXT") }
  option = Option {
    text: markup.parse_title_or_option(text, @line),
    link: Link { target, line: @line },
  }

  edit scene = @scenes.last() else fail :outside_scene
  match edit scene.ending {
    :stop => scene.ending = :choice([option])
    :choice(options) => options.push(option)
    :goto(_) => fail :after_ending
  }
}

// Finishes the last scene, once all of its lines have been read.
fn Reader.end_scene(edit self) {
  claim if (old self).is_sound() {
    is_index(@scene_numbers, @scenes) and every scene in @scenes { scene.is_complete() }
  }

  edit scene = @scenes.last() else return
  if scene.ending is :choice(options) {
    @speech.lead_into_options(edit scene.pages, options[0].link.line)
  }
}

// Returns the scene that's being read, if more can still be added to it.
fn Reader.open_scene(self) -> edit Scene fails ScriptProblem {
  if @scenes.is_empty() { fail :outside_scene }
  edit scene = @scenes[@scenes.size - 1]
  if scene.ending is not :stop { fail :after_ending }
  scene
}

fn first_word(text: Str) -> (Str, Str) {
  (word, rest) = text.cut_in(markup.blanks)
  (word, (rest else "").trim())
}

// Each scene has its own name, which isn't `end`, and the map gives its number.
spec fn is_index(numbers: Map<Text, Size>, scenes: [Scene]) -> Bool {
  not numbers.has(end_target)
    and (every name, number in numbers { number < scenes.size and scenes[number].name == name })
    and every number, scene in scenes { numbers.get(scene.name) == number }
}

// A scene's first page starts a turn, which empties the window. A choice has a page, and options.
pub spec fn Scene.is_complete(self) -> Bool {
  (@pages.is_empty() or @pages[0].starts_turn)
    and if @ending is :choice(options) { not @pages.is_empty() and not options.is_empty() }
}

// Its speakers' titles don't count.
pub spec fn Scene.has_name(self, id: Text) -> Bool {
  (any page in @pages { markup.has_name(page.pieces, id) })
    or (@ending is :choice(options) and any option in options { markup.has_name(option.text, id) })
}

pub spec fn Script.has_name_in_title(self, id: Text) -> Bool {
  any speaker in @cast { markup.has_name(speaker.title, id) }
}

pub spec fn Script.has_name(self, id: Text) -> Bool {
  @has_name_in_title(id) or any scene in @scenes { scene.has_name(id) }
}

pub spec fn Ending.leads_within(self, numbers: Map<Text, Size>) -> Bool {
  match self {
    :stop => true
    :goto(link) => link.leads_within(numbers)
    :choice(options) => every option in options { option.link.leads_within(numbers) }
  }
}

pub spec fn Link.leads_within(self, numbers: Map<Text, Size>) -> Bool {
  @target == end_target or numbers.has(@target)
}

// Each scene is complete, except that the last one's options may still need their page.
spec fn Reader.is_sound(self) -> Bool {
  is_index(@scene_numbers, @scenes)
    and (every number in 0..@scenes.size - 1 { @scenes[number].is_complete() })
    and if @scenes.last() is some(scene) {
      (if scene.pages.first() is some(page) { page.starts_turn } else { not @speech.turn_has_page })
        and if scene.ending is :choice(options) { not options.is_empty() }
    }
}
