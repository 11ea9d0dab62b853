// Stand-ins for a console's picture and sound chips, for a game that draws its own pixels or a tool
// that previews a script.

import ./actor { Tone }
import ./frame { Frame }
import ./glyph { tile_size }

// Its tile memory changes only by uploads, so it has to be given every frame.
pub type Screen { tiles: [[u8; tile_size]; 256] = [[0; tile_size]; 256] }

pub fn Screen.new() -> Screen { Screen {} }

pub fn Screen.upload(edit self, frame: Frame) {
  for tile in frame.uploads { @tiles[tile] = frame.pattern(tile) }
}

// Whether the window has ink at this pixel, counting from its top left corner.
pub fn Screen.has_ink(self, frame: Frame, x: Size, y: Size) -> Bool {
  require x < frame.columns * tile_size, y < frame.rows * tile_size

  map_y = if y < frame.title_rows * tile_size { y } else { y + frame.scroll }
  if map_y >= frame.rows * tile_size { return false }
  tile = frame.map_row(map_y / tile_size)[x / tile_size]
  (@tiles[tile][map_y % tile_size] >> (7 - x % tile_size)) & 1 == 1
}

// A tone above half the rate comes out as a lower one, as it does in any sampled sound.
pub type SampleRate = Int where 1 <= it <= 1_000_000

// Volume 15 is about half of full scale, which leaves room to mix in music.
const volume_step = 1000

// A square wave. `phase` counts up to `rate` in each cycle, so the pitch is exact.
pub type Beeper { rate: SampleRate, phase: Size = 0 } where phase < rate

pub fn Beeper.new(rate: SampleRate) -> Beeper { Beeper { rate } }

// Overwrites `samples` with one frame's sound. The wave carries on from the frame before.
pub fn Beeper.fill(edit self, tone: Tone?, edit samples: [i16]) {
  claim never allocates

  Tone { hertz, volume } = tone else {
    @phase = 0
    samples.fill(0)
    return
  }

  level = i16(volume * volume_step)
  advance = hertz % @rate
  for edit sample in samples {
    sample = if @phase * 2 < @rate { level } else { -level }
    next = @phase + advance
    @phase = if next < @rate { next } else { next - @rate }
  }
}
