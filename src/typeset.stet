// Turns a paragraph into lines of letters, with its pauses and cues in place among them.

import ./actor
import ./font { Font, soft_hyphen }
import ./galley { Delivery, Galley, Paragraph }
import ./markup { Piece }
import ./tape { LayoutError, Letter, Op, are_labeled }
import ./word { TooWide, Word, are_parts_labeled, ends_in_dash, letter_count }
import ./wording {
  Mark, last_word, marks, of_parts, reads_as, spelled, text_of, tied, unjoined, whole_groups,
  whole_words,
}
import ./wrap { LineWidth }

pub type Typesetter {
  pub readonly font: read Font,
  pub readonly names: read Map<Text, Text>,
  pub labels: List<Text> = [],  // The IDs of cues and moods, which ops refer to by position.
  pub too_wide: List<TooWide> = [],
  word: Word = Word.new(),
}
  claim @word.is_sound(@font)

pub fn Typesetter.new(font: Font, names: Map<Text, Text>) -> Typesetter {
  Typesetter { font, names }
}

pub fn Typesetter.set(edit self, pieces: [Piece], width: LineWidth, delivery: Delivery) -> Paragraph
    fails LayoutError {
  proved require @is_idle()

  claim identical(@font, old @font)
    and identical(@names, old @names)
    and (old @labels).is_prefix_of(@labels)
  claim if succeeds {
    @is_idle() and result.is_well_set(@font, width, 0) and are_labeled(result.ops, @labels.size)
  }

  // It has the pieces' letters and cues, and a word that fits on a line is never split.
  claim if succeeds {
    reads_as(marks(@labels, result.ops), wording.of_paragraph(@font, @names, pieces, width))
  }

  var galley = Galley.new(@font, width, delivery)
  for at, piece in pieces {
    invariant identical(@names, old @names) and galley.text == text_of(@font, @names, pieces[..at])
    invariant @has_text_of(galley)
    invariant (old @labels).is_prefix_of(@labels) and @has_labels_of(galley)

    match piece.item {
      :text(text) => @add_text(text, piece.line, edit galley)
      :name(id) => {
        name = @names.get(id) else fail :missing_name(piece.line, id)
        @add_text(name, piece.line, edit galley)
      }
      :cue(id) => {
        label = @add_label(id)
        @word.add_tag(@font, :cue(label))
        galley.text = proof_only(galley.text + [:cue(id)])
      }
      :mood(id) => {
        label = @add_label(id)
        @word.add_tag(@font, :mood(label))
      }
      :pause(length) => if length > 0 { @word.add_tag(@font, :pause(length)) }
      :speed(length) => galley.delivery.frames = length
      :line_break => {
        @end_group(edit galley)
        galley.end_line_keeping_tags(@font)
      }
    }
  }

  @end_group(edit galley)
  galley.end_line_unless_empty(@font)
  galley.paragraph
}

pub fn Typesetter.add_label(edit self, id: Str) -> u32 {
  @labels.push(id)
  u32(@labels.size - 1)
}

fn Typesetter.add_text(edit self, text: Str, line: Int, edit galley: Galley) fails LayoutError {
  proved require galley.is_sound(@font), @has_labels_of(galley), @has_text_of(galley)

  claim identical(@font, old @font) and galley.ruler == old galley.ruler and galley.is_sound(@font)
  claim @has_labels_of(galley) and @has_text_of(galley) and identical(@names, old @names)
  claim if succeeds {
    galley.text == old galley.text + spelled(@font, text.chars.remaining())
  }

  for char in text.chars {
    invariant @has_text_of(galley) and identical(@names, old @names)
    invariant galley.text + spelled(@font, _rest.chars.remaining())
      == old galley.text + spelled(@font, text.chars.remaining())

    if char is ' ' | '\t' {
      @end_group(edit galley)
      continue
    }

    if char == soft_hyphen {
      glyph = @font.find('-') else fail :missing_glyph(line, '-')
      @word.add_soft_hyphen(@font, Letter { glyph, frames: galley.delivery.frames, note: none })
      galley.text = proof_only(galley.text + [:hyphen(glyph)])
      continue
    }

    glyph = @font.find(char) else fail :missing_glyph(line, char)
    note = if galley.delivery.is_spoken { actor.note_of(char) } else { none }
    @word.add_letter(@font, char, Letter { glyph, frames: galley.delivery.frames, note }, line)
    galley.text = proof_only(galley.text + [:letter(glyph, false)])
  }
}

// Moves all that has come since the last ordinary space into the paragraph.
fn Typesetter.end_group(edit self, edit galley: Galley) {
  proved require galley.is_sound(@font), @has_labels_of(galley), @has_text_of(galley)

  claim identical(@font, old @font) and galley.ruler == old galley.ruler and galley.is_sound(@font)
  claim @has_labels_of(galley) and @is_idle() and identical(@names, old @names)
  claim @has_text_of(galley) and galley.text == old galley.text + [:blank]

  prove last_word(galley.text).any(mark => wording.is_joint(mark)) == @word.has_joint()
  if @word.has_joint() and not galley.ruler.holds(@word.widths) {
    @break_group(edit galley)
  } else {
    @end_word(edit galley)
  }

  proof wording.go_on(
    [],
    marks(@labels, old galley.paragraph.ops),
    marks(@labels, galley.paragraph.ops),
    whole_groups(@font, galley.text, galley.ruler.width),
    wording.of_group(@font, last_word(galley.text), galley.ruler.width),
  )
  galley.text = proof_only(galley.text + [:blank])
}

// Starts a new line for joined words, and sets them as if their spaces were ordinary ones.
fn Typesetter.break_group(edit self, edit galley: Galley) {
  proved require galley.is_sound(@font), @has_labels_of(galley)

  claim identical(@font, old @font) and galley.ruler == old galley.ruler and galley.is_sound(@font)
  claim @has_labels_of(galley) and @is_idle() and identical(@names, old @names)
  claim galley.has_added(
    old galley,
    @labels,
    whole_words(@font, unjoined(of_parts(@labels, old @word.parts)) + [:blank], galley.ruler.width),
  )

  group = replace(edit @word, Word.new())
  @too_wide.push(group.too_wide(is_joined: true))
  galley.end_line_unless_empty(@font)

  var spelling = group.spelling[..]
  for at, part in group.parts {
    invariant identical(@font, old @font)
      and galley.ruler == old galley.ruler
      and galley.is_sound(@font)
    invariant @has_labels_of(galley) and identical(@names, old @names)
    invariant @has_word(last_word(unjoined(of_parts(@labels, group.parts[..at]))))
    invariant galley.has_added(
      old galley,
      @labels,
      whole_words(@font, unjoined(of_parts(@labels, group.parts[..at])), galley.ruler.width),
    )

    proof wording.unjoined_up_to(@font, @labels, group.parts, at, galley.ruler.width)
    match part {
      :soft_hyphen(hyphen) => @word.add_soft_hyphen(@font, hyphen)
      :letter(letter) => {
        char = spelling.next_char() else panic("a word's spelling has each of its letters")
        if part.is_joint() {
          @end_word(edit galley)
        } else {
          @word.add_letter(@font, char, letter, group.line)
        }
      }
      :tag(tag) => @word.add_tag(@font, tag)
    }
  }

  @end_word(edit galley)
}

// Moves the word into the paragraph, and warns of it if it had to be cut.
fn Typesetter.end_word(edit self, edit galley: Galley) {
  proved require galley.is_sound(@font), @has_labels_of(galley)

  spec fits = wrap.span(old @word.widths, old @font.gap) <= old galley.ruler.width

  claim identical(@font, old @font) and galley.ruler == old galley.ruler and galley.is_sound(@font)
  claim @has_labels_of(galley) and @is_idle() and identical(@names, old @names)
  claim galley.has_added(old galley, @labels, tied(of_parts(@labels, old @word.parts), fits))

  if @word.has_letters() {
    @word.place(galley.ruler, galley.x)
    galley.begin_word(@font, @word.spots[0])
  }

  @set_word(edit galley)
  if @word.is_cut() { @too_wide.push(@word.too_wide(is_joined: false)) }
  @word.clear()
}

// Gives the galley each part of a word that has been placed.
fn Typesetter.set_word(self, edit galley: Galley) {
  proved require galley.is_sound(@font), @has_labels_of(galley)
  proved require @word.is_placed(galley.ruler), @is_ready_for(0, galley)

  spec fits = wrap.span(@word.widths, @font.gap) <= old galley.ruler.width

  claim galley.ruler == old galley.ruler and galley.is_sound(@font) and @has_labels_of(galley)
  claim galley.has_added(old galley, @labels, tied(of_parts(@labels, @word.parts), fits))

  var placed = 0
  for at, part in @word.parts {
    invariant galley.has_added(
      old galley,
      @labels,
      tied(of_parts(@labels, @word.parts[..at]), fits),
    )

    // Each part leaves the galley where the next one needs it.
    invariant placed == letter_count(@word.parts[..at]) and @is_ready_for(at, galley)

    @set_part(at, placed, edit galley)
    if part is :letter(_) { placed += 1 }
  }
}

// Gives the galley the part at `at`, which has `placed` letters before it. A tag goes on the same
// line as the next letter or hyphen that shows, so a cut comes straight after its line's last
// letter.
fn Typesetter.set_part(self, at: Size, placed: Size, edit galley: Galley) {
  proved require at < @word.parts.size, placed == letter_count(@word.parts[..at])
  proved require galley.is_sound(@font), @has_labels_of(galley)
  proved require @word.is_placed(galley.ruler), @is_ready_for(at, galley)

  spec fits = wrap.span(@word.widths, @font.gap) <= old galley.ruler.width
  spec text = wording.tie(wording.of_part(@labels, @word.parts[at]), fits, placed > 0)

  claim galley.ruler == old galley.ruler and galley.is_sound(@font) and @has_labels_of(galley)
  claim @is_ready_for(at + 1, galley)
  claim galley.has_added(old galley, @labels, text) by {
    prove reads_as(text, text)
    prove marks(@labels, galley.paragraph.ops) == marks(@labels, old galley.paragraph.ops) + text
      or (galley.paragraph.ops == old galley.paragraph.ops and reads_as([], text))
  }

  proof word.sound_at(@word, @font, at)
  match @word.parts[at] {
    :letter(letter) => {
      spec is_tied = fits and placed > 0
      x = @word.spots[placed].x
      galley.add_letter(@font, Letter { ..letter, x, is_tied: proof_only(is_tied) })
      if @word.break_before(placed + 1) == :cut { galley.end_line_keeping_tags(@font) }
    }
    :soft_hyphen(hyphen) => match @word.break_at_hyphen(at, placed) {
      some(:hyphen) => galley.end_line_with_hyphen(@font, hyphen)
      some(:dash) => galley.end_line_keeping_tags(@font)
      some(:wrap | :cut) | none => {}
    }
    :tag(tag) => galley.add_tag(@font, tag, is_loose: not @word.has_letters())
  }
}

// No word is part way through.
pub spec fn Typesetter.is_idle(self) -> Bool { @word.parts.is_empty() }

spec fn Typesetter.has_labels_of(self, galley: Galley) -> Bool {
  are_labeled(galley.paragraph.ops, @labels.size) and are_parts_labeled(@word.parts, @labels.size)
}

// The galley's text is in its paragraph, but for the word that's still being collected.
spec fn Typesetter.has_text_of(self, galley: Galley) -> Bool {
  reads_as(
    marks(@labels, galley.paragraph.ops),
    whole_groups(@font, galley.text, galley.ruler.width),
  ) and @has_word(last_word(galley.text))
}

spec fn Typesetter.has_word(self, word: [Mark]) -> Bool {
  of_parts(@labels, @word.parts) == word
    and @word.widths.size == wording.letter_count(word)
    and @word.widths.sum() == word.sum(mark => wording.width_of(@font, mark))
}

// The galley has had the word's parts before `at`, and its pen is where the rest need it.
spec fn Typesetter.is_ready_for(self, at: Int, galley: Galley) -> Bool {
  opaque

  if not (0 <= at <= @word.parts.size) { return false }
  if @word.widths.is_empty() { return true }

  next = letter_count(@word.parts[..at])
  galley.loose_tags == 0
    and if 0 <= next < min(@word.spots.size, @word.widths.size) {
      if next == 0 or @word.has_broken_before(next, at) {
        galley.x <= @word.spots[next].x
      } else {
        galley.x == @word.spots[next - 1].x + @word.widths[next - 1]
          and galley.has_pen_at(@font, galley.x + @font.gap)
          and galley.ends_in_dash(@font) == ends_in_dash(@font, @word.parts[..at])
      }
    }
}
