// A paragraph's lines, and the galley in which they're built a letter at a time.

import ./font { Font }
import ./tape { Letter, Op, Tag }
import ./wording { Mark, goes_on_as, marks, pen_after, keeps_tie_and_dash_rules }
import ./wrap { LineWidth, Ruler, Spot }

// A line is the ops up to `end`. Any that follow the last line have no letters.
pub data Line { end: Size, width: Size }
pub data Paragraph { ops: List<Op> = [], lines: List<Line> = [] }

// How letters appear. Each takes `frames` frames, until a [speed] tag says otherwise.
pub data Delivery { frames: u8, is_spoken: Bool }

// A paragraph that's being set. A tag is loose if it touches no letter, and no word or [br] has
// come since, so it isn't yet known which line it's on.
pub type Galley {
  pub readonly ruler: Ruler,
  pub readonly paragraph: Paragraph = Paragraph {},
  pub readonly x: Size = 0,           // The right edge of the last letter on the unfinished line.
  pub readonly loose_tags: Size = 0,  // They're the paragraph's last ops.
  pub delivery: Delivery,
  pub text: ProofOnly<List<Mark>> = proof_only([]),  // All that it has been given.
}

pub fn Galley.new(font: Font, width: LineWidth, delivery: Delivery) -> Galley {
  Galley { ruler: Ruler { width, gap: font.gap, space: font.space }, delivery }
}

// Goes to the line of a word's first letter before any of its tags are added, so that a cue at the
// start of a word waits for any scrolling that the word needs.
pub fn Galley.begin_word(edit self, font: Font, first: Spot) {
  proved require @is_sound(font)

  claim @is_sound(font) and @loose_tags == 0 and @x == if first.after is none { old @x } else { 0 }

  if first.after is not none { @end_line_unless_empty(font) }
  @take_loose_tags(font)
}

// A word is about to start on the unfinished line, so the tags that stand alone before it move
// there.
fn Galley.take_loose_tags(edit self, font: Font) {
  proved require @is_sound(font)

  claim @is_sound(font) and @loose_tags == 0 and @paragraph.lines.size == old @paragraph.lines.size

  first = @paragraph.ops.size - @loose_tags
  if edit @paragraph.lines.last() is some(line) { line.end = min(line.end, first) }
  @loose_tags = 0
}

pub fn Galley.add_letter(edit self, font: Font, letter: Letter) {
  proved require @is_sound(font), @x <= letter.x, ends_by(font, :letter(letter), @ruler.width)
  proved require @loose_tags == 0, if letter.is_tied { @has_pen_at(font, letter.x) }

  claim @is_sound(font) and @has_pen_at(font, @x + font.gap)
  claim @ends_in_dash(font) == font.draws_dash(letter.glyph)

  @paragraph.ops.push(:letter(letter))
  @x = letter.x + font.glyphs[letter.glyph].width
}

pub fn Galley.add_tag(edit self, font: Font, tag: Tag, is_loose: Bool) {
  proved require @is_sound(font)

  claim @is_sound(font)
  claim pen_after(font, @paragraph.last_line()) == pen_after(font, (old @paragraph).last_line())

  @paragraph.ops.push(:tag(tag))
  @loose_tags = if is_loose { @loose_tags + 1 } else { 0 }
}

// Ends the unfinished line if it has any letters. Its loose tags can still go with the next word.
pub fn Galley.end_line_unless_empty(edit self, font: Font) {
  proved require @is_sound(font)

  claim @x == 0 and @is_sound(font)

  if @x > 0 { @push_line() }
}

// Ends the unfinished line even if it's empty, as [br] does. Its loose tags stay on it.
pub fn Galley.end_line_keeping_tags(edit self, font: Font) {
  proved require @is_sound(font)

  claim @is_sound(font)

  @loose_tags = 0
  @push_line()
}

pub fn Galley.end_line_with_hyphen(edit self, font: Font, hyphen: Letter) {
  proved require @loose_tags == 0, not @ends_in_dash(font)
  proved require @is_sound(font), @has_pen_at(font, @x + font.gap), hyphen.row == 0
  proved require font.glyphs.get(hyphen.glyph) is some(glyph)
    and @x + font.gap + glyph.width <= @ruler.width

  claim @is_sound(font)

  x = u16(@x + font.gap)
  @paragraph.ops.push(:hyphen(Letter { ..hyphen, x }))
  @x = x + font.glyphs[hyphen.glyph].width
  @push_line()
}

// Records the unfinished line, which is the last step of each way to end one.
fn Galley.push_line(edit self) {
  @paragraph.lines.push(Line { end: @paragraph.ops.size, width: @x })
  @x = 0
}

// No letter goes past the width of its line, and no line is wider than `width`. The ops after the
// last line keep within `unfinished`. Each line keeps the rules of ties and dashes, and a hyphen is
// the last op of a line that has ended.
pub spec fn Paragraph.is_well_set(self, font: Font, width: Int, unfinished: Int) -> Bool {
  (every number, line in @lines {
    @start_of(number) <= line.end <= @ops.size
      and line.width <= width
      and keeps_tie_and_dash_rules(font, @ops[@start_of(number)..line.end])
      and (every at in @start_of(number)..line.end - 1 { @ops[at] is not :hyphen(_) })
      and every at in @start_of(number)..line.end { ends_by(font, @ops[at], line.width) }
  })
    and keeps_tie_and_dash_rules(font, @last_line())
    and every at in @start_of(@lines.size)..@ops.size {
      ends_by(font, @ops[at], unfinished) and @ops[at] is not :hyphen(_)
    }
}

pub spec fn Paragraph.start_of(self, line: Int) -> Int {
  if 0 < line <= @lines.size { @lines[line - 1].end } else { 0 }
}

// The ops after the last line that has ended.
pub spec fn Paragraph.last_line(self) -> [Op] { @ops[min(@start_of(@lines.size), @ops.size)..] }

// The op is a tag, or a letter or a hyphen that's left of `right` and hasn't been given a row.
pub spec fn ends_by(font: Font, op: Op, right: Int) -> Bool {
  if op is :letter(letter) | :hyphen(letter) {
    letter.glyph < font.glyphs.size
      and letter.x + font.glyphs[letter.glyph].width <= right
      and letter.row == 0
  } else {
    op is :tag(_)
  }
}

pub spec fn Galley.has_added(self, before: Galley, labels: [Text], text: [Mark]) -> Bool {
  goes_on_as(marks(labels, @paragraph.ops), marks(labels, before.paragraph.ops), text)
}

// A letter at `x` would be right beside the last one on the unfinished line.
pub spec fn Galley.has_pen_at(self, font: Font, x: Int) -> Bool {
  pen_after(font, @paragraph.last_line()) is some(pen) and pen.row == 0 and pen.x == x
}

pub spec fn Galley.ends_in_dash(self, font: Font) -> Bool {
  pen_after(font, @paragraph.last_line()) is some(pen) and pen.is_after_dash
}

// What each of its methods needs and keeps: the paragraph so far is well set for this font, and the
// count of loose tags is right.
pub spec fn Galley.is_sound(self, font: Font) -> Bool {
  @ruler.gap == font.gap and @x <= @ruler.width and @has_sound_lines(font)
}

spec fn Galley.has_sound_lines(self, font: Font) -> Bool {
  opaque

  @paragraph.is_well_set(font, @ruler.width, @x) and @counts_loose_tags()
}

// None is a letter. They're all on the unfinished line, unless that's empty, and then they can
// start on the line before.
spec fn Galley.counts_loose_tags(self) -> Bool {
  first = @paragraph.ops.size - @loose_tags
  @paragraph.start_of(@paragraph.lines.size - Int(@x == 0)) <= first
    and every at in first..@paragraph.ops.size { @paragraph.ops[at] is :tag(_) }
}
