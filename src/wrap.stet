// Decides where on which line each letter of a word goes.

import ./font { Spacing }
import ./glyph { Width, max_glyph_size }

pub type LineWidth = Int where max_glyph_size <= it <= 1000

// A line's measurements, in pixels.
pub data Ruler { width: LineWidth, gap: Spacing, space: Width }

// Whether letters of these widths fit on one line.
pub fn Ruler.holds(self, widths: [Width]) -> Bool { @width_of(widths) <= @width }

fn Ruler.width_of(self, widths: [Width]) -> Int { widths.sum() + @gap * (widths.size - 1) }

pub data Spot { line: Size, x: Size }

// `at` is its position among its word's ops, and `width` is that of the hyphen which a split there
// adds. After a hyphen or a dash, it adds none.
pub data SoftHyphen { at: Size, width: Width? }

fn Ruler.room_for(self, hyphen: SoftHyphen) -> Int {
  if hyphen.width is some(width) { @gap + width } else { 0 }
}

// The soft hyphen before each letter of a word. The list stops at the last one, so it costs nothing
// for a word that has none.
pub type SoftHyphens = List<SoftHyphen?>

// The soft hyphen before this letter, if there's one and it fits on a line that's full up to
// `right`.
pub fn Ruler.hyphen_before(self, hyphens: SoftHyphens, letter: Size, right: Int) -> SoftHyphen? {
  hyphen = try try hyphens.get(letter)
  if letter > 0 and right <= @width - @room_for(hyphen) { hyphen } else { none }
}

// Fills `spots` with the left edge of each letter of a word. `pen` is the right edge of the letter
// before the word, or has an x of 0 on an empty line.
//
// A word that's wider than a line is split at each line's last soft hyphen that fits. If the pen's
// line has none, the word starts a new one, and if a whole line has none, it's cut where that's
// full.
pub fn place_word(
  ruler: Ruler,
  pen: Spot,
  widths: [Width],
  hyphens: SoftHyphens,
  edit spots: List<Spot>,
) {
  require not widths.is_empty(), pen.x <= ruler.width

  claim spots.size == widths.size

  // A word that fits on a line is never split.
  claim if span(widths, ruler.gap) <= ruler.width {
    (every spot in spots { spot.line == spots[0].line })
      and every i in 1..spots.size { spots[i].x == spots[i - 1].x + widths[i - 1] + ruler.gap }
  }

  // No letter sticks out of the line, or touches the one before it.
  claim every i, spot in spots { spot.x + widths[i] <= ruler.width }
  claim is_after(spots[0], pen.line, pen.x)
  claim every i in 1..spots.size {
    is_after(spots[i], spots[i - 1].line, spots[i - 1].x + widths[i - 1] + ruler.gap)
  }

  // A word only moves down if there's no room for it.
  claim if pen.x == 0
      or pen.x + ruler.space + 2 * ruler.gap + span(widths, ruler.gap) <= ruler.width {
    spots[0].line == pen.line
  }

  // A line only ends inside a word if it's full, or at a soft hyphen that fits.
  claim every i in 1..spots.size {
    right = spots[i - 1].x + widths[i - 1]
    spots[i].line == spots[i - 1].line
      or right + ruler.gap + widths[i] > ruler.width
      or ruler.can_split(hyphens, i, right)
  }

  word_width = ruler.width_of(widths)
  var line = pen.line, x = if pen.x == 0 { 0 } else { pen.x + ruler.space + 2 * ruler.gap }
  var split = if word_width > ruler.width { ruler.find_split(widths, hyphens, 0, x) } else { none }
  if split is none and x > 0 and x + word_width > ruler.width {
    (line, x) = (line + 1, 0)
    split = ruler.find_split(widths, hyphens, 0, 0)
  }

  spec first_line = line
  spec first_x = x
  spots.clear()
  for i, width in widths {
    invariant if i == 0 {
      line == first_line and x == first_x
    } else {
      spots[0].line == first_line and spots[0].x == first_x
    }

    invariant if word_width <= ruler.width {
      line == first_line
        and split is none
        and x == first_x + widths[..i].sum() + ruler.gap * i
        and every spot in spots { spot.line == first_line }
    }

    invariant i == 0 or x == spots[i - 1].x + widths[i - 1] + ruler.gap
    invariant if split is some(letter) {
      i <= letter < widths.size
        and ruler.can_split(hyphens, letter, x + span(widths[i..letter], ruler.gap))
    }

    if split == i or x + width > ruler.width {
      (line, x) = (line + 1, 0)
      split = ruler.find_split(widths, hyphens, i, 0)
    }

    spots.push(Spot { line, x })
    x += width + ruler.gap
  }
}

// For a line on which the letter `first` is at `left`, returns the letter after its last soft
// hyphen that fits. Returns none if it has no such hyphen, or if it holds the rest of the word.
fn Ruler.find_split(self, widths: [Width], hyphens: SoftHyphens, first: Size, left: Int) -> Size? {
  claim if result is some(letter) {
    first < letter < widths.size
      and left + span(widths[first..], @gap) > @width
      and @can_split(hyphens, letter, left + span(widths[first..letter], @gap))
  }

  if hyphens.is_empty() { return none }

  var split: Size? = none, x = left
  for i in first..widths.size {
    invariant first > widths.size or x == left + span(widths[first..i], @gap) + @gap

    if i > first and @hyphen_before(hyphens, i, x - @gap) is not none { split = i }
    if x + widths[i] > @width { return split }
    x += widths[i] + @gap
  }

  none
}

// A soft hyphen comes between this letter and another, and there's room for it after `right`.
pub spec fn Ruler.can_split(self, hyphens: SoftHyphens, letter: Int, right: Int) -> Bool {
  letter > 0 and hyphens.get(letter) is some(some(hyphen)) and right + @room_for(hyphen) <= @width
}

// The distance from a word's first pixel to its last.
pub spec fn span(widths: [Width], gap: Int) -> Int { widths.sum() + gap * (widths.size - 1) }

// Whether a spot is further along the same line, or at the start of the next.
pub spec fn is_after(spot: Spot, line: Int, x: Int) -> Bool {
  (spot.line == line and spot.x >= x) or (spot.line == line + 1 and spot.x == 0)
}
