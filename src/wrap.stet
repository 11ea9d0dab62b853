// Decides where each letter of a word goes, and how each line ends on the way.

import ./font { Spacing }
import ./glyph { Width, max_glyph_size }

pub type LineWidth = Int where max_glyph_size <= it <= 1000

// A line's measurements, in pixels.
pub data Ruler { width: LineWidth, gap: Spacing, space: Width }

// Whether letters of these widths fit on one line.
pub fn Ruler.holds(self, widths: [Width]) -> Bool { @width_of(widths) <= @width }

fn Ruler.width_of(self, widths: [Width]) -> Int { widths.sum() + @gap * (widths.size - 1) }

// How a line ends just before a letter.
pub type Break =
  | wrap    // The whole word moves down.
  | hyphen  // At a soft hyphen, which shows.
  | dash    // At a soft hyphen that follows a hyphen or a dash, and so doesn't show.
  | cut     // Inside the word, since the line is full.

// A letter's left edge, and the break before it if it starts a new line.
pub data Spot { x: u16, after: Break? }

// A break at the soft hyphen before this letter of a word.
data Split { letter: Size, kind: Break }

// `at` is its position among its word's parts, and `width` is that of the hyphen which a split
// there adds. After a hyphen or a dash, it adds none.
pub data SoftHyphen { at: Size, width: Width? }

// The soft hyphen before each letter of a word. The list stops at the last one, so it costs nothing
// for a word that has none.
pub type SoftHyphens = List<SoftHyphen?>

// Fills `spots` with one for each letter of a word. `pen` is the right edge of the letter before
// the word, or 0 on an empty line.
//
// A word that's wider than a line is split at each line's last soft hyphen that fits. If the pen's
// line has none, the word starts a new one, and if a whole line has none, it's cut where that's
// full.
pub fn place_word(
  ruler: Ruler,
  pen: Size,
  widths: [Width],
  hyphens: SoftHyphens,
  edit spots: List<Spot>,
) {
  require not widths.is_empty(), pen <= ruler.width

  claim ruler.allows(pen, widths, hyphens, spots)

  // A word only moves down if there's no room for it.
  claim if pen == 0 or pen + ruler.space + 2 * ruler.gap + span(widths, ruler.gap) <= ruler.width {
    spots[0].after is none
  }

  word_width = ruler.width_of(widths)
  var x = if pen == 0 { 0 } else { pen + ruler.space + 2 * ruler.gap }
  var split = if word_width > ruler.width { ruler.find_split(widths, hyphens, 0, x) } else { none }
  moves_down = split is none and x > 0 and x + word_width > ruler.width

  spec first_x = if moves_down { 0 } else { x }
  spec start = x
  spots.clear()
  for i, width in widths {
    invariant x == if i == 0 { start } else { spots[i - 1].x + widths[i - 1] + ruler.gap }
    invariant if i > 0 {
      spots[0].x == first_x and spots[0].after == if moves_down { Break.wrap } else { none }
    }

    invariant if word_width <= ruler.width {
      split is none
        and (i == 0 or x == first_x + widths[..i].sum() + ruler.gap * i)
        and every done in 1..i { spots[done].after is none }
    }

    // Each spot so far has the right break, or none.
    invariant every done in 1..i {
      ruler.may_follow(widths, hyphens, done, spots[done - 1], spots[done])
    }

    invariant if split is some(next) {
      max(i, 1) <= next.letter < widths.size
        and ruler.can_split(
          hyphens,
          next.letter,
          next.kind,
          x + span(widths[i..next.letter], ruler.gap),
        )
    }

    after: Break? = if i == 0 and moves_down {
      :wrap
    } else if split is some(next) and next.letter == i {
      next.kind
    } else if x + width > ruler.width {
      :cut
    } else {
      none
    }

    if after is not none {
      x = 0
      split = ruler.find_split(widths, hyphens, i, 0)
    }

    spots.push(Spot { x: u16(x), after })
    x += width + ruler.gap
  }
}

// For a line on which the letter `first` is at `left`, finds its last soft hyphen that fits.
// Returns none if it has no such hyphen, or if it holds the rest of the word.
fn Ruler.find_split(self, widths: [Width], hyphens: SoftHyphens, first: Size, left: Int) -> Split? {
  claim if result is some(split) {
    first < split.letter < widths.size
      and left + span(widths[first..], @gap) > @width
      and @can_split(
        hyphens,
        split.letter,
        split.kind,
        left + span(widths[first..split.letter], @gap),
      )
  }

  if hyphens.is_empty() { return none }

  var last: Split? = none, x = left
  for i in first..widths.size {
    invariant first > widths.size or x == left + span(widths[first..i], @gap) + @gap

    if i > first and @soft_break(hyphens, i, x - @gap) is some(kind) {
      last = Split { letter: i, kind }
    }

    if x + widths[i] > @width { return last }
    x += widths[i] + @gap
  }

  none
}

// How a line that's full up to `right` would end at a soft hyphen before this letter. Returns none
// if there isn't one, or there's no room for it.
fn Ruler.soft_break(self, hyphens: SoftHyphens, letter: Size, right: Int) -> Break? {
  match (try try hyphens.get(letter)).width {
    some(width) if right + @gap + width <= @width => :hyphen
    none if right <= @width => :dash
    else => none
  }
}

// These are fair spots for a word that comes after `pen`. No letter sticks out of its line or
// touches the one before it, and a word that fits on a line is never split.
pub spec fn Ruler.allows(
  self,
  pen: Int,
  widths: [Width],
  hyphens: SoftHyphens,
  spots: [Spot],
) -> Bool {
  spots.size == widths.size
    and (every i, spot in spots { spot.x + widths[i] <= @width })
    and (if spots.first() is some(first) {
      if first.after is none { first.x >= pen } else { first.after == :wrap and first.x == 0 }
    })
    and (every i in 1..spots.size { @may_follow(widths, hyphens, i, spots[i - 1], spots[i]) })
    and if span(widths, @gap) <= @width {
      every i in 1..spots.size { spots[i].after is none }
    }
}

// This letter of a word is just a gap from the last one, or else starts the next line. A line only
// ends inside a word if it's full, or at a soft hyphen that fits.
pub spec fn Ruler.may_follow(
  self,
  widths: [Width],
  hyphens: SoftHyphens,
  letter: Int,
  last: Spot,
  spot: Spot,
) -> Bool {
  if not (0 < letter < widths.size) { return false }
  right = last.x + widths[letter - 1]
  match spot.after {
    none => spot.x == right + @gap
    some(:cut) => spot.x == 0 and right + @gap + widths[letter] > @width
    some(kind) => spot.x == 0 and @can_split(hyphens, letter, kind, right)
  }
}

// A soft hyphen of this kind comes before the letter, and there's room for it after `right`.
spec fn Ruler.can_split(self, hyphens: SoftHyphens, letter: Int, kind: Break, right: Int) -> Bool {
  hyphens.get(letter) is some(some(hyphen)) and match hyphen.width {
    some(width) => kind is :hyphen and right + @gap + width <= @width
    none => kind is :dash and right <= @width
  }
}

// The distance from a word's first pixel to its last.
pub spec fn span(widths: [Width], gap: Int) -> Int { widths.sum() + gap * (widths.size - 1) }
