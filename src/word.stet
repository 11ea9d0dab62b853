// The word that the typesetter is collecting. It can't be placed until its width is known.

import ./font { Font, space_glyph }
import ./glyph { Width }
import ./tape { Letter, Op }
import ./wrap { Break, Ruler, SoftHyphen, SoftHyphens, Spot }

// A tag doesn't end a word, so it has ops besides its letters. An unbreakable space is one of its
// letters, until the typesetter finds that it has to give way. A soft hyphen is one of its ops, but
// has no part in `spelling`, `widths` or `spots`.
pub type Word {
  pub readonly line: Int = 0,
  pub readonly spelling: Text = "",
  pub readonly ops: List<Op> = [],
  pub readonly widths: List<Width> = [],
  pub readonly hyphens: SoftHyphens = [],
  pub readonly spots: List<Spot> = [],
  last_glyph: u32? = none,
}

// Text that was wider than a line, and the line of the script that it's on. Joined words were
// broken at their spaces, and a single word was cut with no hyphen.
pub data TooWide { line: Int, text: Text, is_joined: Bool }

pub fn Word.new() -> Word { Word {} }

// A call for each letter would add a tenth to the layout's time.
pub inline fn Word.add_letter(edit self, font: Font, char: Char, letter: Letter, line: Int) {
  proved require letter.glyph < font.glyphs.size, letter.row == 0, not letter.is_soft

  claim @ops == old @ops + [:letter(letter)]
  claim @widths == old @widths + [font.glyphs[letter.glyph].width]

  @line = line
  @spelling.push_char(char)
  @widths.push(font.glyphs[letter.glyph].width)
  @last_glyph = letter.glyph
  @ops.push(:letter(letter))
}

// Of several between the same two letters, only the last can show.
pub fn Word.add_soft_hyphen(edit self, font: Font, hyphen: Letter) {
  proved require hyphen.glyph < font.glyphs.size, hyphen.row == 0, hyphen.is_soft

  claim @ops == old @ops + [:letter(hyphen)] and @widths == old @widths

  next_letter = @widths.size
  is_after_dash = @last_glyph is some(glyph) and font.is_dash(glyph)
  @hyphens.grow_to(next_letter + 1, none)
  @hyphens[next_letter] = SoftHyphen {
    at: @ops.size,
    width: if is_after_dash { none } else { font.glyphs[hyphen.glyph].width },
  }

  @ops.push(:letter(hyphen))
}

pub fn Word.add_tag(edit self, tag: Op) { @ops.push(tag) }

pub fn Word.has_letters(self) -> Bool { not @widths.is_empty() }

// Decides where each letter goes, on a line that's full up to `pen`.
pub fn Word.place(edit self, ruler: Ruler, pen: Size) {
  wrap.place_word(ruler, pen, @widths, @hyphens, edit @spots)
}

pub fn Word.break_before(self, letter: Size) -> Break? { (try @spots.get(letter)).after }

// The break that follows the soft hyphen at `at`, if that's the last one before `next_letter`.
pub fn Word.break_at_hyphen(self, at: Size, next_letter: Size) -> Break? {
  last = try try @hyphens.get(next_letter)
  if last.at == at { @break_before(next_letter) } else { none }
}

pub fn Word.is_cut(self) -> Bool { @spots.any(spot => spot.after == :cut) }

pub fn Word.too_wide(self, is_joined: Bool) -> TooWide {
  TooWide { line: @line, text: @spelling, is_joined }
}

// Unlike a new word, this keeps its lists' memory, so that most words allocate nothing.
pub fn Word.clear(edit self) {
  @spelling.clear()
  @ops.clear()
  @widths.clear()
  @last_glyph = none
  @hyphens.clear()
  @spots.clear()
}

pub fn is_joint(op: Op) -> Bool {
  op is :letter(letter) and not letter.is_soft and letter.glyph == space_glyph
}

// The line before this letter ends among the ops before `at`. One that ends at a soft hyphen stays
// open until then, for any tags that come first.
pub spec fn Word.has_broken_before(self, letter: Int, at: Int) -> Bool {
  @spots.get(letter) is some(spot)
    and spot.after is some(kind)
    and (kind is :cut or (@hyphens.get(letter) is some(some(hyphen)) and hyphen.at < at))
}

// `widths` has the width of each letter in `ops`.
pub spec fn Word.is_measured(self, font: Font) -> Bool {
  @last_glyph == last_glyph(@ops) and @widths.size == letter_count(@ops) and every at, op in @ops {
    if op is :letter(letter) {
      letter.glyph < font.glyphs.size
        and (letter.is_soft
          or @widths.get(letter_count(@ops[..at])) == font.glyphs[letter.glyph].width)
        and letter.row == 0
    } else {
      op is :pause(_) | :cue(_) | :mood(_)
    }
  }
}

// Each of `hyphens` is a soft hyphen in `ops`, which comes just before its letter.
pub spec fn Word.locates_hyphens(self, font: Font) -> Bool {
  every next_letter, entry in @hyphens {
    if entry is some(hyphen) {
      @ops.get(hyphen.at) is some(:letter(letter))
        and letter.is_soft
        and hyphen.width
          == if ends_in_dash(font, @ops[..hyphen.at]) {
            none
          } else {
            font.glyphs.get(letter.glyph)?.width
          }
        and letter_count(@ops[..hyphen.at]) == next_letter
    }
  }
}

pub spec fn ends_in_dash(font: Font, ops: [Op]) -> Bool {
  last_glyph(ops) is some(glyph) and font.draws_dash(glyph)
}

spec fn last_glyph(ops: [Op]) -> u32? {
  op = try ops.last()
  if op is :letter(letter) and not letter.is_soft {
    letter.glyph
  } else {
    last_glyph(ops[..ops.size - 1])
  }
}

pub spec fn letter_count(ops: [Op]) -> Int {
  ops.count(op => op is :letter(letter) and not letter.is_soft)
}
