// What a script says, and what a list of ops says, as marks that can be compared. Only claims use
// this.
//
// A word that fits on a line is never split because of two facts. The script's marks tie each of
// its letters to the one before, and on a tape a tied letter is always right beside the one before.
//
// A script has a `hyphen` mark for each soft hyphen, and a tape has one for each that shows.

import ./font { Font, soft_hyphen, space_glyph }
import ./glyph { tile_size }
import ./markup { Piece, has_name }
import ./script { Option, Page, Scene, Script }
import ./tape { Letter, Op, are_labeled }
import ./word { Part, are_parts_labeled }

// A letter that the font lacks is `missing`, and so is a name that the game didn't give. No op has
// that mark, so no tape says the same as such a script.
pub spec type Mark =
  | letter(glyph: u32, is_tied: Bool)
  | hyphen(glyph: u32)
  | cue(Text)
  | blank
  | missing

// `shown` is the same as `text`, except that it may leave out hyphens.
pub spec fn reads_as(shown: [Mark], text: [Mark]) -> Bool {
  mark = text.last() else return shown.is_empty()
  before = text[..text.size - 1]
  (shown.last() == mark and reads_as(shown[..shown.size - 1], before))
    or (mark is :hyphen(_) and reads_as(shown, before))
}

// What has been added since `before` reads as `text`.
pub spec fn goes_on_as(shown: [Mark], before: [Mark], text: [Mark]) -> Bool {
  before.is_prefix_of(shown) and reads_as(shown[before.size..], text)
}

// A scene's letters and cues: each page's, after its speaker's title, and then the options'.
pub spec fn of_scene(
  font: Font,
  names: Map<Text, Text>,
  script: Script,
  scene: Scene,
  width: Int,
) -> [Mark] {
  scene.pages.flat_map(page => of_page(font, names, script, page, width))
    + if scene.ending is :choice(options) { of_options(font, names, options, width) } else { [] }
}

pub spec fn of_page(
  font: Font,
  names: Map<Text, Text>,
  script: Script,
  page: Page,
  width: Int,
) -> [Mark] {
  text = of_paragraph(font, names, page.pieces, width)
  if page.starts_turn and page.turn is some(turn) and turn.speaker < script.cast.size {
    of_paragraph(font, names, script.cast[turn.speaker].title, width) + text
  } else {
    text
  }
}

// The cursor takes a tile of an option's line.
pub spec fn of_options(
  font: Font,
  names: Map<Text, Text>,
  options: [Option],
  width: Int,
) -> [Mark] {
  options.flat_map(option => of_paragraph(font, names, option.text, width - tile_size))
}

// A paragraph's letters and cues, for lines of this width.
pub spec fn of_paragraph(
  font: Font,
  names: Map<Text, Text>,
  pieces: [Piece],
  width: Int,
) -> [Mark] {
  whole_groups(font, text_of(font, names, pieces) + [:blank], width)
}

// A name is part of the text, and a tag doesn't end a word.
pub spec fn text_of(font: Font, names: Map<Text, Text>, pieces: [Piece]) -> [Mark] {
  pieces.flat_map(piece => match piece.item {
    :text(text) => spelled(font, text.chars.remaining())
    :name(id) => if names.get(id) is some(name) {
      spelled(font, name.chars.remaining())
    } else {
      [:missing]
    }
    :cue(id) => [:cue(id)]
    :line_break => [:blank]
    :mood(_) | :pause(_) | :speed(_) => []
  })
}

pub spec fn spelled(font: Font, chars: [Char]) -> [Mark] { chars.map(char => mark_of(font, char)) }

pub spec fn mark_of(font: Font, char: Char) -> Mark {
  if char is ' ' | '\t' { return :blank }
  if char == soft_hyphen {
    return if font.find('-') is some(glyph) { :hyphen(glyph) } else { :missing }
  }

  if font.find(char) is some(glyph) { :letter(glyph, false) } else { :missing }
}

// The groups that a blank has ended. A group is one word, or several that unbreakable spaces join.
pub spec fn whole_groups(font: Font, text: [Mark], width: Int) -> [Mark] {
  mark = text.last() else return []
  before = text[..text.size - 1]
  if mark is not :blank { return whole_groups(font, before, width) }
  whole_groups(font, before, width) + of_group(font, last_word(before), width)
}

// Joined words count as one if they fit on a line together. If not, each counts by itself.
pub spec fn of_group(font: Font, group: [Mark], width: Int) -> [Mark] {
  fits = span(font, group) <= width
  if fits or not group.any(mark => is_joint(mark)) { return tied(group, fits) }
  whole_words(font, unjoined(group) + [:blank], width)
}

pub spec fn unjoined(group: [Mark]) -> [Mark] {
  group.map(mark => if is_joint(mark) { :blank } else { mark })
}

// An ordinary space is a blank, so the only letter with its glyph is the unbreakable one.
pub spec fn is_joint(mark: Mark) -> Bool { mark is :letter(glyph, _) and glyph == space_glyph }

// The words that a blank has ended, without the blanks. Those that fit on a line are tied.
pub spec fn whole_words(font: Font, text: [Mark], width: Int) -> [Mark] {
  mark = text.last() else return []
  before = text[..text.size - 1]
  if mark is not :blank { return whole_words(font, before, width) }
  word = last_word(before)
  whole_words(font, before, width) + tied(word, span(font, word) <= width)
}

// All that follows the last blank.
pub spec fn last_word(text: [Mark]) -> [Mark] {
  mark = text.last() else return []
  if mark is :blank { [] } else { last_word(text[..text.size - 1]) + [mark] }
}

// The distance from a word's first pixel to its last.
pub spec fn span(font: Font, word: [Mark]) -> Int {
  word.sum(mark => width_of(font, mark)) + font.gap * (letter_count(word) - 1)
}

pub spec fn width_of(font: Font, mark: Mark) -> Int {
  if mark is :letter(glyph, _) and glyph < font.glyphs.size { font.glyphs[glyph].width } else { 0 }
}

pub spec fn letter_count(word: [Mark]) -> Int { word.count(mark => mark is :letter(_, _)) }

// If the word fits, each of its letters but the first is tied, and it has no hyphens.
pub spec fn tied(word: [Mark], fits: Bool) -> [Mark] {
  mark = word.last() else return []
  before = word[..word.size - 1]
  tied(before, fits) + tie([mark], fits, letter_count(before) > 0)
}

// What becomes of a word's next mark. `next` is empty for an op that has none, such as a pause.
pub spec fn tie(next: [Mark], fits: Bool, follows_letter: Bool) -> [Mark] {
  match next {
    [:letter(glyph, _)] => [:letter(glyph, fits and follows_letter)]
    [:hyphen(_)] if fits => []
    else => next
  }
}

// The letters, added hyphens and cues among some ops.
pub spec fn marks(labels: [Text], ops: [Op]) -> [Mark] {
  op = ops.last() else return []
  marks(labels, ops[..ops.size - 1]) + match op {
    :hyphen(hyphen) => [:hyphen(hyphen.glyph)]
    :letter(letter) => [:letter(letter.glyph, letter.is_tied)]
    :tag(:cue(label)) => if label < labels.size { [:cue(labels[label])] } else { [] }
    else => []
  }
}

// The letters, soft hyphens and cues among a word's parts.
pub spec fn of_parts(labels: [Text], parts: [Part]) -> [Mark] {
  claim letter_count(result) == word.letter_count(parts)
  claim result.any(mark => is_joint(mark))
    == parts.any(part => part is :letter(letter) and letter.glyph == space_glyph)

  part = parts.last() else return []
  of_parts(labels, parts[..parts.size - 1]) + of_part(labels, part)
}

pub spec fn of_part(labels: [Text], part: Part) -> [Mark] {
  match part {
    :letter(letter) => [:letter(letter.glyph, letter.is_tied)]
    :soft_hyphen(hyphen) => [:hyphen(hyphen.glyph)]
    :tag(:cue(label)) => if label < labels.size { [:cue(labels[label])] } else { [] }
    :tag(_) => []
  }
}

// Each tied letter and each added hyphen is just a gap to the right of the letter before it, on the
// same row. Only tags come between them, and no scroll or prompt. No hyphen is added after a dash.
pub spec fn keeps_tie_and_dash_rules(font: Font, ops: [Op]) -> Bool {
  op = ops.last() else return true
  before = ops[..ops.size - 1]
  keeps_tie_and_dash_rules(font, before) and match op {
    :letter(letter) if letter.is_tied => pen_after(font, before) is some(pen) and pen.is_at(letter)
    :hyphen(hyphen) =>
      pen_after(font, before) is some(pen) and pen.is_at(hyphen) and not pen.is_after_dash
    else => true
  }
}

pub spec data Pen { row: Int, x: Int, is_after_dash: Bool }

spec fn Pen.is_at(self, letter: Letter) -> Bool { @row == letter.row and @x == letter.x }

// Where the next letter of the same word would go.
pub spec fn pen_after(font: Font, ops: [Op]) -> Pen? {
  match try ops.last() {
    :letter(letter) | :hyphen(letter) => Pen {
      row: letter.row,
      x: letter.x + (try font.glyphs.get(letter.glyph)).width + font.gap,
      is_after_dash: font.draws_dash(letter.glyph),
    }
    :tag(_) => pen_after(font, ops[..ops.size - 1])
    :turn(_, _) | :clear | :scroll | :prompt | :choice | :goto(_) | :stop => none
  }
}

// Once a hyphen has been added, no letter is typed on its line until the window is emptied.
pub spec fn hyphens_end_lines(font: Font, ops: [Op]) -> Bool {
  op = ops.last() else return true
  before = ops[..ops.size - 1]
  hyphens_end_lines(font, before)
    and if op is :letter(letter) | :hyphen(letter) { letter.row >= row_below_hyphen(font, before) }
}

// Where the line after the last hyphen now starts. It's at most 0 if the window has been emptied
// since, or there has been no hyphen.
pub spec fn row_below_hyphen(font: Font, ops: [Op]) -> Int {
  op = ops.last() else return 0
  row = row_below_hyphen(font, ops[..ops.size - 1])
  match op {
    :hyphen(hyphen) => hyphen.row + font.tile_rows()
    :scroll => row - font.tile_rows()
    :turn(_, _) | :clear => 0
    else => row
  }
}

// A scene's words depend only on the names that it and the titles use.
pub proof fn same_scene(
  font: Font,
  before: Map<Text, Text>,
  names: Map<Text, Text>,
  script: Script,
  scene: Scene,
  width: Int,
) {
  require every id: Text {
    names.get(id) == before.get(id) or not (scene.has_name(id) or script.has_name_in_title(id))
  }

  claim of_scene(font, names, script, scene, width) == of_scene(font, before, script, scene, width)

  prove every speaker in script.cast {
    text_of(font, names, speaker.title) == text_of(font, before, speaker.title)
  } by {
    same_text(font, before, names, speaker.title)
  }

  prove every page in scene.pages {
    of_page(font, names, script, page, width) == of_page(font, before, script, page, width)
  } by {
    same_text(font, before, names, page.pieces)
  }

  if scene.ending is :choice(options) {
    prove every option in options {
      text_of(font, names, option.text) == text_of(font, before, option.text)
    } by {
      same_text(font, before, names, option.text)
    }

    flat_map_same(
      options,
      option => of_paragraph(font, names, option.text, width - tile_size),
      options,
      option => of_paragraph(font, before, option.text, width - tile_size),
    )
  }
}

pub proof fn same_text(
  font: Font,
  before: Map<Text, Text>,
  names: Map<Text, Text>,
  pieces: [Piece],
) {
  require every id: Text { names.get(id) == before.get(id) or not has_name(pieces, id) }

  claim text_of(font, names, pieces) == text_of(font, before, pieces)

  if pieces.size > 0 { same_text(font, before, names, pieces[..pieces.size - 1]) }
}

// Adding labels doesn't change those that are in use.
pub proof fn more_labels(labels: [Text], more: [Text], ops: [Op]) {
  about marks(labels, ops), marks(more, ops)
  claim if labels.is_prefix_of(more) and are_labeled(ops, labels.size) {
    marks(more, ops) == marks(labels, ops)
  }

  if ops.size > 0 { more_labels(labels, more, ops[..ops.size - 1]) }
}

pub proof fn more_labels_in_word(labels: [Text], more: [Text], parts: [Part]) {
  about of_parts(labels, parts), of_parts(more, parts)
  claim if labels.is_prefix_of(more) and are_parts_labeled(parts, labels.size) {
    of_parts(more, parts) == of_parts(labels, parts)
  }

  if parts.size > 0 { more_labels_in_word(labels, more, parts[..parts.size - 1]) }
}

// Among joined words, only an unbreakable space ends one.
pub proof fn unjoined_up_to(font: Font, labels: [Text], parts: [Part], at: Int, width: Int) {
  require 0 <= at < parts.size

  spec before = unjoined(of_parts(labels, parts[..at]))
  spec after = unjoined(of_parts(labels, parts[..at + 1]))
  spec last = last_word(before)

  claim if parts[at].is_joint() {
    last_word(after) == []
      and whole_words(font, after, width)
        == whole_words(font, before, width) + tied(last, span(font, last) <= width)
  } else {
    last_word(after) == last + of_part(labels, parts[at])
      and whole_words(font, after, width) == whole_words(font, before, width)
  }
}

pub proof fn concatenated(font: Font, labels: [Text], first: [Op], second: [Op]) {
  claim marks(labels, first + second) == marks(labels, first) + marks(labels, second)
  claim if pen_after(font, second) is not none {
    pen_after(font, first + second) == pen_after(font, second)
  }

  claim if keeps_tie_and_dash_rules(font, first) and keeps_tie_and_dash_rules(font, second) {
    keeps_tie_and_dash_rules(font, first + second)
  }

  if second.size > 0 { concatenated(font, labels, first, second[..second.size - 1]) }
}

// No letter or cue is lost or added, and text with no soft hyphen gains no hyphen. No other proof
// needs this. It's here to show that `reads_as` means what README.md promises, so it would stop
// holding if that were loosened.
pub proof fn only_hyphens_differ(shown: [Mark], text: [Mark]) {
  require reads_as(shown, text)
  decreases text.size

  claim shown.filter(mark => mark is not :hyphen(_)) == text.filter(mark => mark is not :hyphen(_))
  claim shown == text or text.any(mark => mark is :hyphen(_))

  mark = text.last() else return
  before = text[..text.size - 1]
  is_left_out = mark is :hyphen(_) and reads_as(shown, before)
  only_hyphens_differ(if is_left_out { shown } else { shown[..shown.size - 1] }, before)
}

pub proof fn read_on(shown: [Mark], text: [Mark], more_shown: [Mark], more_text: [Mark]) {
  decreases more_text.size

  claim if reads_as(shown, text) and reads_as(more_shown, more_text) {
    reads_as(shown + more_shown, text + more_text)
  }

  if more_text.is_empty() { return }
  before = more_text[..more_text.size - 1]
  read_on(shown, text, more_shown, before)
  if more_shown.size > 0 {
    read_on(shown, text, more_shown[..more_shown.size - 1], before)
  }
}

pub proof fn go_on(first: [Mark], second: [Mark], third: [Mark], text: [Mark], more_text: [Mark]) {
  about goes_on_as(second, first, text), goes_on_as(third, second, more_text)
  claim if goes_on_as(second, first, text) and goes_on_as(third, second, more_text) {
    goes_on_as(third, first, text + more_text)
  }
}

pub proof fn after_line(font: Font, ops: [Op], line: [Op]) {
  require hyphens_end_lines(font, ops), every at in 0..line.size - 1 { line[at] is not :hyphen(_) }
  require every op in line {
    if op is :letter(letter) | :hyphen(letter) {
      letter.row >= row_below_hyphen(font, ops)
    } else {
      op is :tag(_)
    }
  }

  claim hyphens_end_lines(font, ops + line)
  claim row_below_hyphen(font, ops + line)
    == if line.last() is some(:hyphen(hyphen)) {
      hyphen.row + font.tile_rows()
    } else {
      row_below_hyphen(font, ops)
    }

  if line.size > 0 { after_line(font, ops, line[..line.size - 1]) }
}

pub proof fn tie_and_dash_rules_up_to(font: Font, ops: [Op], end: Int) {
  require keeps_tie_and_dash_rules(font, ops), 0 <= end <= ops.size
  decreases ops.size

  claim keeps_tie_and_dash_rules(font, ops[..end])

  if end < ops.size { tie_and_dash_rules_up_to(font, ops[..ops.size - 1], end) }
}
