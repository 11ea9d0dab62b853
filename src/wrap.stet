// Decides where on which line each letter of a word goes.

import ./font { Spacing }
import ./glyph { Width, max_glyph_size }

pub type LineWidth = Int where max_glyph_size <= it <= 1000

// A line's measurements, in pixels.
pub data Ruler { width: LineWidth, gap: Spacing, space: Width }

// Whether letters of these widths fit on one line.
pub fn Ruler.holds(self, widths: [Width]) -> Bool { @width_of(widths) <= @width }

fn Ruler.width_of(self, widths: [Width]) -> Int { widths.sum() + @gap * (widths.size - 1) }

pub data Spot { line: Size, x: Size }

// Fills `spots` with the left edge of each letter of a word. `pen` is the right edge of the letter
// before the word, or has an x of 0 on an empty line.
//
// A word that's wider than a line starts a new one, and is split wherever a line is full.
pub fn place_word(ruler: Ruler, pen: Spot, widths: [Width], edit spots: List<Spot>) {
  require not widths.is_empty(), pen.x <= ruler.width

  claim spots.size == widths.size

  // A word that fits on a line is never split.
  claim if span(widths, ruler.gap) <= ruler.width {
    (every spot in spots { spot.line == spots[0].line })
      and every i in 1..spots.size { spots[i].x == spots[i - 1].x + widths[i - 1] + ruler.gap }
  }

  // No letter sticks out of the line, or touches the one before it.
  claim every i, spot in spots { spot.x + widths[i] <= ruler.width }
  claim is_after(spots[0], pen.line, pen.x)
  claim every i in 1..spots.size {
    is_after(spots[i], spots[i - 1].line, spots[i - 1].x + widths[i - 1] + ruler.gap)
  }

  // A word only moves down if there's no room for it.
  claim if pen.x == 0
      or pen.x + ruler.space + 2 * ruler.gap + span(widths, ruler.gap) <= ruler.width {
    spots[0].line == pen.line
  }

  word_width = ruler.width_of(widths)
  var line = pen.line, x = if pen.x == 0 { 0 } else { pen.x + ruler.space + 2 * ruler.gap }
  if x > 0 and x + word_width > ruler.width { (line, x) = (line + 1, 0) }

  spec first_line = line
  spec first_x = x
  spots.clear()
  for i, width in widths {
    invariant if i == 0 {
      line == first_line and x == first_x
    } else {
      spots[0].line == first_line and spots[0].x == first_x
    }

    invariant if word_width <= ruler.width {
      line == first_line
        and x == first_x + widths[..i].sum() + ruler.gap * i
        and every spot in spots { spot.line == first_line }
    }

    invariant i == 0 or x == spots[i - 1].x + widths[i - 1] + ruler.gap

    if x + width > ruler.width { (line, x) = (line + 1, 0) }
    spots.push(Spot { line, x })
    x += width + ruler.gap
  }
}

// The distance from a word's first pixel to its last.
pub spec fn span(widths: [Width], gap: Int) -> Int { widths.sum() + gap * (widths.size - 1) }

// Whether a spot is further along the same line, or at the start of the next.
pub spec fn is_after(spot: Spot, line: Int, x: Int) -> Bool {
  (spot.line == line and spot.x >= x) or (spot.line == line + 1 and spot.x == 0)
}
