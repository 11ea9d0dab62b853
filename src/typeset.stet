// Turns a paragraph into lines of letters, with its pauses and cues in place among them.

import ./actor
import ./font { Font, soft_hyphen, space_glyph }
import ./glyph { Width }
import ./markup { Piece }
import ./tape { LayoutError, Letter, Op, are_labeled }
import ./wording {
  Mark, goes_on_as, is_hyphen, last_word, marks, pen_after, reads_as, spelled, text_of, tied,
  ties_hold, unjoined, whole_groups, whole_words,
}
import ./wrap { Break, LineWidth, Ruler, SoftHyphen, SoftHyphens, Spot }

// A line is the ops up to `end`. Any that follow the last line have no letters.
pub data Line { end: Size, width: Size }
pub data Paragraph { ops: List<Op> = [], lines: List<Line> = [] }

// Text that was wider than a line, and the line of the script that it's on. Joined words were
// broken at their spaces, and a single word was cut with no hyphen.
pub data TooWide { line: Int, text: Text, is_joined: Bool }

pub type Typesetter {
  pub readonly font: read Font,
  pub readonly names: read Map<Text, Text>,
  pub labels: List<Text> = [],  // The names of cues and moods, which ops refer to by position.
  pub too_wide: List<TooWide> = [],
  word: Word = Word {},
}
  claim @word.is_measured(@font) and @word.locates_hyphens(@font)

// The word that's being collected. A tag doesn't end a word, so it has ops besides its letters.
// An unbreakable space is one of its letters, until `end_group` finds that it has to give way.
// A soft hyphen is one of its ops, but has no part in `spelling`, `widths` or `spots`.
type Word {
  line: Int = 0,
  spelling: Text = "",
  ops: List<Op> = [],
  widths: List<Width> = [],
  last_glyph: u32? = none,
  hyphens: SoftHyphens = [],
  spots: List<Spot> = [],
}

// How letters appear. Each takes `frames` frames, until a [speed] tag says otherwise.
pub data Delivery { frames: u8, is_spoken: Bool }

// A paragraph that's being set. `x` is the right edge of the last letter on its unfinished line.
type Galley {
  ruler: Ruler,
  delivery: Delivery,
  x: Size = 0,
  loose_tags: Size = 0,  // How many of the last ops touch no letter, with no [br] after them.
  paragraph: Paragraph = Paragraph {},
  text: ProofOnly<List<Mark>> = proof_only([]),  // All that it has been given.
}

pub fn Typesetter.new(font: Font, names: Map<Text, Text>) -> Typesetter {
  Typesetter { font, names }
}

pub fn Typesetter.set(edit self, pieces: [Piece], width: LineWidth, delivery: Delivery) -> Paragraph
    fails LayoutError {
  proved require @is_idle()

  claim identical(@font, old @font)
    and identical(@names, old @names)
    and (old @labels).is_prefix_of(@labels)
  claim if succeeds {
    @is_idle() and result.fits(@font, width, 0) and are_labeled(result.ops, @labels.size)
  }

  // It has the pieces' letters and cues, and a word that fits on a line is never split.
  claim if succeeds {
    reads_as(marks(@labels, result.ops), wording.of_paragraph(@font, @names, pieces, width))
  }

  var galley = Galley { ruler: Ruler { width, gap: @font.gap, space: @font.space }, delivery }
  for at, piece in pieces {
    invariant identical(@names, old @names) and galley.text == text_of(@font, @names, pieces[..at])
    invariant @has_text_of(galley)
    invariant identical(@font, old @font) and galley.ruler.width == width and galley.fits(@font)
    invariant (old @labels).is_prefix_of(@labels) and @has_labels_of(galley)

    match piece.item {
      :text(text) => @add_text(text, piece.line, edit galley)
      :name(id) => {
        name = @names.get(id) else fail :missing_name(piece.line, id)
        @add_text(name, piece.line, edit galley)
      }
      :cue(name) => {
        label = @add_label(name)
        @word.ops.push(:cue(label))
        galley.text = proof_only(galley.text + [:cue(name)])
      }
      :mood(name) => {
        label = @add_label(name)
        @word.ops.push(:mood(label))
      }
      :pause(length) => if length > 0 { @word.ops.push(:pause(length)) }
      :speed(length) => galley.delivery.frames = length
      :line_break => {
        @end_group(edit galley)
        galley.end_line_keeping_tags(@font)
      }
    }
  }

  @end_group(edit galley)
  galley.end_line_unless_empty(@font)
  galley.paragraph
}

pub fn Typesetter.add_label(edit self, name: Str) -> u32 {
  @labels.push(name)
  u32(@labels.size - 1)
}

fn Typesetter.add_text(edit self, text: Str, line: Int, edit galley: Galley) fails LayoutError {
  proved require galley.fits(@font), @has_labels_of(galley), @has_text_of(galley)

  claim identical(@font, old @font) and galley.ruler == old galley.ruler and galley.fits(@font)
  claim @has_labels_of(galley) and @has_text_of(galley) and identical(@names, old @names)
  claim if succeeds {
    galley.text == old galley.text + spelled(@font, text.chars.remaining())
  }

  for char in text.chars {
    invariant @has_text_of(galley) and identical(@names, old @names)
    invariant galley.text + spelled(@font, _rest.chars.remaining())
      == old galley.text + spelled(@font, text.chars.remaining())

    if char is ' ' | '\t' {
      @end_group(edit galley)
      continue
    }

    if char == soft_hyphen {
      glyph = @font.find('-') else fail :missing_glyph(line, '-')
      @add_soft_hyphen(Letter { glyph, frames: galley.delivery.frames, note: none, is_soft: true })
      galley.text = proof_only(galley.text + [:hyphen(glyph)])
      continue
    }

    glyph = @font.find(char) else fail :missing_glyph(line, char)
    note = if galley.delivery.is_spoken { actor.note_of(char) } else { none }
    @add_letter(char, Letter { glyph, frames: galley.delivery.frames, note }, line)
    galley.text = proof_only(galley.text + [:letter(glyph, false)])
  }
}

// A call for each letter would add a tenth to the layout's time.
inline fn Typesetter.add_letter(edit self, char: Char, letter: Letter, line: Int) {
  proved require letter.glyph < @font.glyphs.size, letter.row == 0, not letter.is_soft

  claim @word.ops == old @word.ops + [:letter(letter)]
  claim @word.widths == old @word.widths + [@font.glyphs[letter.glyph].width]

  @word.line = line
  @word.spelling.push_char(char)
  @word.widths.push(@font.glyphs[letter.glyph].width)
  @word.last_glyph = letter.glyph
  @word.ops.push(:letter(letter))
}

// Of several between the same two letters, only the last can show.
fn Typesetter.add_soft_hyphen(edit self, hyphen: Letter) {
  proved require hyphen.glyph < @font.glyphs.size, hyphen.row == 0, hyphen.is_soft

  claim @word.ops == old @word.ops + [:letter(hyphen)] and @word.widths == old @word.widths

  next_letter = @word.widths.size
  is_after_dash = @word.last_glyph is some(glyph) and @font.is_dash(glyph)
  @word.hyphens.grow_to(next_letter + 1, none)
  @word.hyphens[next_letter] = SoftHyphen {
    at: @word.ops.size,
    width: if is_after_dash { none } else { @font.glyphs[hyphen.glyph].width },
  }

  @word.ops.push(:letter(hyphen))
}

// Moves all that has come since the last ordinary space into the paragraph.
fn Typesetter.end_group(edit self, edit galley: Galley) {
  proved require galley.fits(@font), @has_labels_of(galley), @has_text_of(galley)

  claim identical(@font, old @font) and galley.ruler == old galley.ruler and galley.fits(@font)
  claim @has_labels_of(galley) and @is_idle() and identical(@names, old @names)
  claim @has_text_of(galley) and galley.text == old galley.text + [:blank]

  prove wording.span(@font, last_word(galley.text)) == wrap.span(@word.widths, @font.gap)
  if @word.ops.any(op => is_joint(op)) and not galley.ruler.holds(@word.widths) {
    @break_group(edit galley)
  } else {
    @end_word(edit galley)
  }

  proof wording.go_on(
    [],
    marks(@labels, old galley.paragraph.ops),
    marks(@labels, galley.paragraph.ops),
    whole_groups(@font, galley.text, galley.ruler.width),
    wording.of_group(@font, last_word(galley.text), galley.ruler.width),
  )
  galley.text = proof_only(galley.text + [:blank])
}

// Starts a new line for joined words, and sets them as if their spaces were ordinary ones.
fn Typesetter.break_group(edit self, edit galley: Galley) {
  proved require galley.fits(@font), @has_labels_of(galley)

  claim identical(@font, old @font) and galley.ruler == old galley.ruler and galley.fits(@font)
  claim @has_labels_of(galley) and @is_idle() and identical(@names, old @names)
  claim galley.has_added(
    old galley,
    @labels,
    whole_words(@font, unjoined(marks(@labels, old @word.ops)) + [:blank], galley.ruler.width),
  )

  group = replace(edit @word, Word {})
  @too_wide.push(group.too_wide(is_joined: true))
  galley.end_line_unless_empty(@font)

  var spelling = group.spelling[..]
  for at, op in group.ops {
    invariant identical(@font, old @font)
      and galley.ruler == old galley.ruler
      and galley.fits(@font)
    invariant @has_labels_of(galley) and identical(@names, old @names)
    invariant @has_word(last_word(unjoined(marks(@labels, group.ops[..at]))))
    invariant galley.has_added(
      old galley,
      @labels,
      whole_words(@font, unjoined(marks(@labels, group.ops[..at])), galley.ruler.width),
    )

    spec done = unjoined(marks(@labels, group.ops[..at]))
    prove wording.span(@font, last_word(done)) == wrap.span(@word.widths, @font.gap)
    prove if is_joint(op) {
      unjoined(marks(@labels, group.ops[..at + 1])) == done + [:blank]
    }

    // Only an unbreakable space ends a word. Saying so shortens the prover's search.
    spec width = galley.ruler.width
    spec word = tied(last_word(done), wording.span(@font, last_word(done)) <= width)
    prove whole_words(@font, unjoined(marks(@labels, group.ops[..at + 1])), width)
      == whole_words(@font, done, width) + if is_joint(op) { word } else { [] }

    match op {
      :letter(hyphen) if hyphen.is_soft => @add_soft_hyphen(hyphen)
      :letter(letter) => {
        char = spelling.next_char() else panic("a word's spelling has each of its letters")
        if is_joint(op) { @end_word(edit galley) } else { @add_letter(char, letter, group.line) }
      }
      else => @word.ops.push(op)
    }
  }

  @end_word(edit galley)
}

fn is_joint(op: Op) -> Bool {
  op is :letter(letter) and not letter.is_soft and letter.glyph == space_glyph
}

// Moves the word into the paragraph, and warns of it if it had to be cut.
fn Typesetter.end_word(edit self, edit galley: Galley) {
  proved require galley.fits(@font), @has_labels_of(galley)

  spec fits = wrap.span(old @word.widths, old @font.gap) <= old galley.ruler.width

  claim identical(@font, old @font) and galley.ruler == old galley.ruler and galley.fits(@font)
  claim @has_labels_of(galley) and @is_idle() and identical(@names, old @names)
  claim galley.has_added(old galley, @labels, tied(marks(@labels, old @word.ops), fits))

  if @word.has_letters() {
    @word.place(galley.ruler, galley.x)
    galley.begin_word(@font, @word.spots[0])
  }

  @set_word(edit galley)
  if @word.is_cut() { @too_wide.push(@word.too_wide(is_joined: false)) }
  @word.clear()
}

// Gives the galley a word that has been placed. A tag goes on the same line as the next letter or
// hyphen that shows, so a cue at the start of a word waits for any scrolling that the word needs.
fn Typesetter.set_word(self, edit galley: Galley) {
  proved require galley.fits(@font), @has_labels_of(galley), @is_ready_for(0, galley)
  proved require if @word.has_letters() {
    galley.ruler.allows(0, @word.widths, @word.hyphens, @word.spots)
  }

  spec fits = wrap.span(@word.widths, @font.gap) <= old galley.ruler.width

  claim galley.ruler == old galley.ruler and galley.fits(@font) and @has_labels_of(galley)
  claim galley.has_added(old galley, @labels, tied(marks(@labels, @word.ops), fits))

  var placed = 0
  for at, op in @word.ops {
    invariant galley.ruler == old galley.ruler and galley.fits(@font) and @has_labels_of(galley)
    invariant galley.has_added(old galley, @labels, tied(marks(@labels, @word.ops[..at]), fits))
    invariant placed == letter_count(@word.ops[..at]) and @is_ready_for(at, galley)

    match op {
      :letter(hyphen) if hyphen.is_soft => match @word.break_at_hyphen(at, placed) {
        some(:hyphen) => galley.end_line_with_hyphen(@font, hyphen)
        some(:dash) => galley.end_line_keeping_tags(@font)
        else => {}
      }
      :letter(letter) => {
        spec is_tied = fits and placed > 0
        x = @word.spots[placed].x
        galley.add_letter(@font, Letter { ..letter, x, is_tied: proof_only(is_tied) })
        placed += 1
        if @word.break_before(placed) == :cut { galley.end_line_keeping_tags(@font) }
      }
      else => galley.add_tag(@font, op, is_loose: not @word.has_letters())
    }
  }
}

fn Word.has_letters(self) -> Bool { not @widths.is_empty() }

// Decides where each letter goes, on a line that's full up to `pen`.
fn Word.place(edit self, ruler: Ruler, pen: Size) {
  wrap.place_word(ruler, pen, @widths, @hyphens, edit @spots)
}

fn Word.break_before(self, letter: Size) -> Break? { (try @spots.get(letter)).after }

// The break that follows the soft hyphen at `at`, if that's the last one before `next_letter`.
fn Word.break_at_hyphen(self, at: Size, next_letter: Size) -> Break? {
  last = try try @hyphens.get(next_letter)
  if last.at == at { @break_before(next_letter) } else { none }
}

fn Word.is_cut(self) -> Bool { @spots.any(spot => spot.after == :cut) }

fn Word.too_wide(self, is_joined: Bool) -> TooWide {
  TooWide { line: @line, text: @spelling, is_joined }
}

// Unlike a new word, this keeps its lists' memory, so that most words allocate nothing.
fn Word.clear(edit self) {
  @spelling.clear()
  @ops.clear()
  @widths.clear()
  @last_glyph = none
  @hyphens.clear()
  @spots.clear()
}

// Goes to the line that a word's first letter is on.
fn Galley.begin_word(edit self, font: Font, first: Spot) {
  proved require @fits(font)

  claim @fits(font) and @loose_tags == 0 and @x == if first.after is none { old @x } else { 0 }

  if first.after is not none { @end_line_unless_empty(font) }
  @take_loose_tags(font)
}

// A word is about to start on the unfinished line, so the tags that stand alone before it move
// there.
fn Galley.take_loose_tags(edit self, font: Font) {
  proved require @fits(font)

  claim @fits(font) and @loose_tags == 0 and @paragraph.lines.size == old @paragraph.lines.size

  first = @paragraph.ops.size - @loose_tags
  if edit @paragraph.lines.last() is some(line) { line.end = min(line.end, first) }
  @loose_tags = 0
}

fn Galley.end_line_with_hyphen(edit self, font: Font, hyphen: Letter) {
  proved require @loose_tags == 0, not @ends_in_dash(font)
  proved require @fits(font), @has_pen_at(font, @x + font.gap), hyphen.row == 0
  proved require font.glyphs.get(hyphen.glyph) is some(glyph)
    and @x + font.gap + glyph.width <= @ruler.width

  claim @fits(font)

  @add_letter(font, Letter { ..hyphen, x: u16(@x + @ruler.gap), is_tied: proof_only(true) })
  @push_line()
}

fn Galley.add_letter(edit self, font: Font, letter: Letter) {
  proved require @fits(font), @x <= letter.x, ends_by(font, :letter(letter), @ruler.width)
  proved require @loose_tags == 0, if letter.is_tied { @has_pen_at(font, letter.x) }
  proved require if letter.is_soft { letter.is_tied and not @ends_in_dash(font) }

  claim (letter.is_soft or @fits(font)) and @has_pen_at(font, @x + font.gap)
  claim @ends_in_dash(font) == font.draws_dash(letter.glyph)

  @paragraph.ops.push(:letter(letter))
  @x = letter.x + font.glyphs[letter.glyph].width
}

fn Galley.add_tag(edit self, font: Font, tag: Op, is_loose: Bool) {
  proved require @fits(font), tag is :pause(_) | :cue(_) | :mood(_)

  claim @fits(font)
  claim pen_after(font, @paragraph.last_line()) == pen_after(font, (old @paragraph).last_line())

  @paragraph.ops.push(tag)
  @loose_tags = if is_loose { @loose_tags + 1 } else { 0 }
}

// Ends the unfinished line if it has any letters. Its loose tags can still go with the next word.
fn Galley.end_line_unless_empty(edit self, font: Font) {
  proved require @fits(font)

  claim @x == 0 and @fits(font)

  if @x > 0 { @push_line() }
}

// Ends the unfinished line even if it's empty, as [br] does. Its loose tags stay on it.
fn Galley.end_line_keeping_tags(edit self, font: Font) {
  proved require @fits(font)

  claim @fits(font)

  @loose_tags = 0
  @push_line()
}

// Records the unfinished line, which is the last step of each way to end one.
fn Galley.push_line(edit self) {
  @paragraph.lines.push(Line { end: @paragraph.ops.size, width: @x })
  @x = 0
}

// No letter goes past the width of its line, and no line is wider than `width`. The ops after the
// last line keep within `unfinished`. A hyphen is the last op of a line that has ended.
pub spec fn Paragraph.fits(self, font: Font, width: Int, unfinished: Int) -> Bool {
  (every number, line in @lines {
    @start_of(number) <= line.end <= @ops.size
      and line.width <= width
      and ties_hold(font, @ops[@start_of(number)..line.end])
      and (every at in @start_of(number)..line.end - 1 { not is_hyphen(@ops[at]) })
      and every at in @start_of(number)..line.end { ends_by(font, @ops[at], line.width) }
  })
    and ties_hold(font, @last_line())
    and every at in @start_of(@lines.size)..@ops.size {
      ends_by(font, @ops[at], unfinished) and not is_hyphen(@ops[at])
    }
}

pub spec fn Paragraph.start_of(self, line: Int) -> Int {
  if 0 < line <= @lines.size { @lines[line - 1].end } else { 0 }
}

// The ops after the last line that has ended.
pub spec fn Paragraph.last_line(self) -> [Op] { @ops[min(@start_of(@lines.size), @ops.size)..] }

// The op is a tag, or a letter that's left of `right` and hasn't been given a row.
pub spec fn ends_by(font: Font, op: Op, right: Int) -> Bool {
  if op is :letter(letter) {
    letter.glyph < font.glyphs.size
      and letter.x + font.glyphs[letter.glyph].width <= right
      and letter.row == 0
  } else {
    op is :pause(_) | :cue(_) | :mood(_)
  }
}

// No word is part way through.
pub spec fn Typesetter.is_idle(self) -> Bool { @word.ops.is_empty() }

spec fn Typesetter.has_labels_of(self, galley: Galley) -> Bool {
  are_labeled(galley.paragraph.ops, @labels.size) and are_labeled(@word.ops, @labels.size)
}

// The galley's text is in its paragraph, but for the word that's still being collected.
spec fn Typesetter.has_text_of(self, galley: Galley) -> Bool {
  reads_as(
    marks(@labels, galley.paragraph.ops),
    whole_groups(@font, galley.text, galley.ruler.width),
  ) and @has_word(last_word(galley.text))
}

spec fn Typesetter.has_word(self, word: [Mark]) -> Bool {
  marks(@labels, @word.ops) == word
    and @word.widths.sum() == word.sum(mark => wording.width_of(@font, mark))
}

// The galley has had the word's ops before `at`, and its pen is where the rest need it.
spec fn Typesetter.is_ready_for(self, at: Int, galley: Galley) -> Bool {
  if not (0 <= at <= @word.ops.size) { return false }
  if @word.widths.is_empty() { return true }

  next = letter_count(@word.ops[..at])
  galley.loose_tags == 0
    and if 0 <= next < min(@word.spots.size, @word.widths.size) {
      if next == 0 or @word.has_broken_before(next, at) {
        galley.x <= @word.spots[next].x
      } else {
        galley.x == @word.spots[next - 1].x + @word.widths[next - 1]
          and galley.has_pen_at(@font, galley.x + @font.gap)
          and galley.ends_in_dash(@font) == ends_in_dash(@font, @word.ops[..at])
      }
    }
}

// The line before this letter ends among the ops before `at`. One that ends at a soft hyphen stays
// open until then, for any tags that come first.
spec fn Word.has_broken_before(self, letter: Int, at: Int) -> Bool {
  @spots.get(letter) is some(spot)
    and spot.after is some(kind)
    and (kind is :cut or (@hyphens.get(letter) is some(some(hyphen)) and hyphen.at < at))
}

spec fn Galley.has_added(self, before: Galley, labels: [Text], text: [Mark]) -> Bool {
  goes_on_as(marks(labels, @paragraph.ops), marks(labels, before.paragraph.ops), text)
}

// A letter at `x` would be right beside the last one on the unfinished line.
spec fn Galley.has_pen_at(self, font: Font, x: Int) -> Bool {
  pen_after(font, @paragraph.last_line()) is some(pen) and pen.row == 0 and pen.x == x
}

spec fn Galley.ends_in_dash(self, font: Font) -> Bool {
  pen_after(font, @paragraph.last_line()) is some(pen) and pen.is_after_dash
}

spec fn Galley.fits(self, font: Font) -> Bool {
  @ruler.gap == font.gap and @x <= @ruler.width and @has_sound_lines(font)
}

spec fn Galley.has_sound_lines(self, font: Font) -> Bool {
  opaque

  @paragraph.fits(font, @ruler.width, @x) and @counts_loose_tags()
}

// None is a letter. They're all on the unfinished line, unless that's empty, and then they can
// start on the line before.
spec fn Galley.counts_loose_tags(self) -> Bool {
  first = @paragraph.ops.size - @loose_tags
  @paragraph.start_of(@paragraph.lines.size - Int(@x == 0)) <= first
    and every at in first..@paragraph.ops.size {
      @paragraph.ops[at] is :pause(_) | :cue(_) | :mood(_)
    }
}

// `widths` has the width of each letter in `ops`.
spec fn Word.is_measured(self, font: Font) -> Bool {
  @last_glyph == last_glyph(@ops) and @widths.size == letter_count(@ops) and every at, op in @ops {
    if op is :letter(letter) {
      letter.glyph < font.glyphs.size
        and (letter.is_soft
          or @widths.get(letter_count(@ops[..at])) == font.glyphs[letter.glyph].width)
        and letter.row == 0
    } else {
      op is :pause(_) | :cue(_) | :mood(_)
    }
  }
}

// Each of `hyphens` is a soft hyphen in `ops`, which comes just before its letter.
spec fn Word.locates_hyphens(self, font: Font) -> Bool {
  every next_letter, entry in @hyphens {
    if entry is some(hyphen) {
      @ops.get(hyphen.at) is some(:letter(letter))
        and letter.is_soft
        and hyphen.width
          == if ends_in_dash(font, @ops[..hyphen.at]) {
            none
          } else {
            font.glyphs.get(letter.glyph)?.width
          }
        and letter_count(@ops[..hyphen.at]) == next_letter
    }
  }
}

spec fn ends_in_dash(font: Font, ops: [Op]) -> Bool {
  last_glyph(ops) is some(glyph) and font.draws_dash(glyph)
}

spec fn last_glyph(ops: [Op]) -> u32? {
  op = try ops.last()
  if op is :letter(letter) and not letter.is_soft {
    letter.glyph
  } else {
    last_glyph(ops[..ops.size - 1])
  }
}

spec fn letter_count(ops: [Op]) -> Int {
  ops.count(op => op is :letter(letter) and not letter.is_soft)
}
