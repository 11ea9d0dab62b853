// The word that the typesetter is collecting. It can't be placed until its width is known.

import ./font { Font, space_glyph }
import ./glyph { Width }
import ./tape { Letter, Tag }
import ./wrap { Break, Ruler, SoftHyphen, SoftHyphens, Spot }

// A soft hyphen is a place where the word may be split, and holds the `-` that would then be added.
// An unbreakable space is a letter, until the typesetter finds that it has to give way.
pub type Part = letter(Letter) | soft_hyphen(Letter) | tag(Tag)

// `spelling` and `widths` have just its letters, and so has `spots` once the word has been placed.
// `line` is a line of the script.
pub type Word {
  pub readonly line: Int = 0,
  pub readonly spelling: Text = "",
  pub readonly parts: List<Part> = [],
  pub readonly widths: List<Width> = [],
  pub readonly hyphens: SoftHyphens = [],
  pub readonly spots: List<Spot> = [],
  last_glyph: u32? = none,
}

// Text that was wider than a line, and the line of the script that it's on. Joined words were
// broken at their spaces, and a single word was cut with no hyphen.
pub data TooWide { line: Int, text: Text, is_joined: Bool }

pub fn Word.new() -> Word { Word {} }

// A call for each letter would add a tenth to the layout's time.
pub inline fn Word.add_letter(edit self, font: Font, char: Char, letter: Letter, line: Int) {
  proved require @is_sound(font), letter.glyph < font.glyphs.size, letter.row == 0

  claim @is_sound(font) and @parts == old @parts + [:letter(letter)]
  claim @widths == old @widths + [font.glyphs[letter.glyph].width]

  @line = line
  @spelling.push_char(char)
  @widths.push(font.glyphs[letter.glyph].width)
  @last_glyph = letter.glyph
  @parts.push(:letter(letter))
}

// Of several between the same two letters, only the last can show.
pub fn Word.add_soft_hyphen(edit self, font: Font, hyphen: Letter) {
  proved require @is_sound(font), hyphen.glyph < font.glyphs.size, hyphen.row == 0

  claim @is_sound(font) and @parts == old @parts + [:soft_hyphen(hyphen)] and @widths == old @widths

  next_letter = @widths.size
  is_after_dash = @last_glyph is some(glyph) and font.is_dash(glyph)
  @hyphens.grow_to(next_letter + 1, none)
  @hyphens[next_letter] = SoftHyphen {
    at: @parts.size,
    width: if is_after_dash { none } else { font.glyphs[hyphen.glyph].width },
  }

  @parts.push(:soft_hyphen(hyphen))
}

pub fn Word.add_tag(edit self, font: Font, tag: Tag) {
  proved require @is_sound(font)

  claim @is_sound(font)

  @parts.push(:tag(tag))
}

pub fn Word.has_letters(self) -> Bool { not @widths.is_empty() }

pub fn Word.has_joint(self) -> Bool { @parts.any(part => part.is_joint()) }

// Decides where each letter goes, on a line that's full up to `pen`.
pub fn Word.place(edit self, ruler: Ruler, pen: Size) {
  wrap.place_word(ruler, pen, @widths, @hyphens, edit @spots)
}

pub fn Word.break_before(self, letter: Size) -> Break? { (try @spots.get(letter)).after }

// The break that follows the soft hyphen at `at`, if that's the last one before `next_letter`.
pub fn Word.break_at_hyphen(self, at: Size, next_letter: Size) -> Break? {
  last = try try @hyphens.get(next_letter)
  if last.at == at { @break_before(next_letter) } else { none }
}

pub fn Word.is_cut(self) -> Bool { @spots.any(spot => spot.after == :cut) }

pub fn Word.too_wide(self, is_joined: Bool) -> TooWide {
  TooWide { line: @line, text: @spelling, is_joined }
}

// Unlike a new word, this keeps its lists' memory, so that most words allocate nothing.
pub fn Word.clear(edit self) {
  @spelling.clear()
  @parts.clear()
  @widths.clear()
  @last_glyph = none
  @hyphens.clear()
  @spots.clear()
}

// Whether it's an unbreakable space.
pub fn Part.is_joint(self) -> Bool { self is :letter(letter) and letter.glyph == space_glyph }

pub spec fn Word.is_placed(self, ruler: Ruler) -> Bool {
  @widths.is_empty() or ruler.allows(0, @widths, @hyphens, @spots)
}

// The line before this letter ends among the parts before `at`. One that ends at a soft hyphen
// stays open until then, for any tags that come first.
pub spec fn Word.has_broken_before(self, letter: Int, at: Int) -> Bool {
  @spots.get(letter) is some(spot)
    and spot.after is some(kind)
    and (kind is :cut or (@hyphens.get(letter) is some(some(hyphen)) and hyphen.at < at))
}

// Its other fields agree with its parts.
pub spec fn Word.is_sound(self, font: Font) -> Bool {
  @widths.size == letter_count(@parts)
    and @spots.size <= @widths.size
    and @has_widths_of_letters(font)
    and @locates_hyphens(font)
    and @last_glyph == last_glyph(@parts)
    and every part in @parts {
      if part is :letter(letter) | :soft_hyphen(letter) {
        letter.glyph < font.glyphs.size and letter.row == 0
      }
    }
}

spec fn Word.has_widths_of_letters(self, font: Font) -> Bool {
  opaque

  every at, part in @parts {
    if part is :letter(letter) {
      @widths.get(letter_count(@parts[..at])) == font.glyphs.get(letter.glyph)?.width
    }
  }
}

// Each of `hyphens` is a soft hyphen in `parts`, which comes just before its letter.
spec fn Word.locates_hyphens(self, font: Font) -> Bool {
  opaque

  every next_letter, entry in @hyphens {
    if entry is some(hyphen) {
      @parts.get(hyphen.at) is some(:soft_hyphen(letter))
        and hyphen.width
          == if ends_in_dash(font, @parts[..hyphen.at]) {
            none
          } else {
            font.glyphs.get(letter.glyph)?.width
          }
        and letter_count(@parts[..hyphen.at]) == next_letter
    }
  }
}

pub spec fn ends_in_dash(font: Font, parts: [Part]) -> Bool {
  last_glyph(parts) is some(glyph) and font.draws_dash(glyph)
}

spec fn last_glyph(parts: [Part]) -> u32? {
  part = try parts.last()
  if part is :letter(letter) { letter.glyph } else { last_glyph(parts[..parts.size - 1]) }
}

pub spec fn letter_count(parts: [Part]) -> Int { parts.count(part => part is :letter(_)) }

pub spec fn are_parts_labeled(parts: [Part], labels: Int) -> Bool {
  every part in parts {
    if part is :tag(:cue(label) | :mood(label)) { label < labels }
  }
}

// What follows for one of a word's parts.
pub proof fn sound_at(word: Word, font: Font, at: Int) {
  require word.is_sound(font), 0 <= at < word.parts.size

  spec part = word.parts[at]
  spec placed = letter_count(word.parts[..at])
  spec is_after_dash = ends_in_dash(font, word.parts[..at])

  claim letter_count(word.parts[..at + 1]) == placed + Int(part is :letter(_))
  claim if part is :letter(letter) { word.widths.get(placed) == font.glyphs[letter.glyph].width }
  claim ends_in_dash(font, word.parts[..at + 1])
    == if part is :letter(letter) { font.draws_dash(letter.glyph) } else { is_after_dash }

  claim if word.hyphens.get(placed + 1) is some(some(later)) { at < later.at }
  claim if word.hyphens.get(placed) is some(some(hyphen)) and part is :letter(_) { hyphen.at < at }

  claim if word.hyphens.get(placed) is some(some(hyphen)) and hyphen.at == at {
    part is :soft_hyphen(letter)
      and hyphen.width == if is_after_dash { none } else { font.glyphs[letter.glyph].width }
  }
}
