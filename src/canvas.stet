// The window's tile map, the pool of tiles that it points into, and the queue of tiles to upload.
//
// A place in the map gets a tile only when some ink lands on it, so blank space costs nothing.

import ./glyph { Pattern, Stamp, stamp_columns, stamp_size }

pub const max_columns = 40
pub const max_rows = 18
pub const max_uploads = 32
const map_size = max_columns * max_rows

// Every empty place shows this tile, which is never uploaded.
pub const blank: u8 = 0

pub type TileCount = Int where 1 <= it <= 255
pub type UploadCount = Int where 1 <= it <= max_uploads

// A position in the map, counted a row at a time.
pub type Place = Int where 0 <= it < map_size

pub type Canvas {
  pub readonly capacity: TileCount,  // The pool is the tiles from 1 to this.
  pub readonly budget: UploadCount,
  pub readonly map: [u8; map_size] = [blank; map_size],
  pub readonly patterns: [Pattern; 256] = [0; 256],  // A copy of the console's tile memory.
  in_use: [Bool; 256] = [false; 256],
  last_taken: u8 = blank,
  queue: [u8; max_uploads] = [blank; max_uploads],
  pub readonly queued: Size = 0,
} where queued <= budget

pub fn Canvas.new(capacity: TileCount, budget: UploadCount) -> Canvas {
  Canvas { capacity, budget }
}

// The tiles that have changed in this frame.
pub fn Canvas.uploads(self) -> [u8] { @queue[..@queued] }

pub fn Canvas.begin_frame(edit self) { @queued = 0 }

// Draws the whole stamp with its top left tile at `corner`. If this frame has too few uploads left
// for that, it draws nothing and returns false, so a letter never appears in part.
pub fn Canvas.draw(edit self, corner: Place, stamp: Stamp) -> Bool {
  var needed = 0
  for part in 0..stamp_size {
    if stamp[part] != 0 and not @uploads().has(@map[place_of(corner, part)]) { needed += 1 }
  }

  if @queued + needed > @budget { return false }
  for part in 0..stamp_size {
    if stamp[part] != 0 { @paint(place_of(corner, part), stamp[part]) }
  }

  true
}

fn place_of(corner: Place, part: Int) -> Int {
  corner + part / stamp_columns * max_columns + part % stamp_columns
}

fn Canvas.paint(edit self, place: Place, ink: Pattern) {
  if @map[place] == blank {
    fresh = @free_tile() else panic("the layout leaves enough tiles free for each line")
    @in_use[fresh] = true
    @last_taken = fresh
    @patterns[fresh] = 0
    @map[place] = fresh
  }

  tile = @map[place]
  @patterns[tile] |= ink
  if not @uploads().has(tile) {
    @queue[@queued] = tile
    @queued += 1
  }
}

// Searches round the pool from the last tile that was taken. Lines leave in the order that they
// came, so the first tile that it tries is nearly always free.
fn Canvas.free_tile(self) -> u8? {
  for tile in Int(@last_taken) + 1..@capacity + 1 {
    if not @in_use[tile] { return u8(tile) }
  }

  for tile in 1..@capacity + 1 {
    if not @in_use[tile] { return u8(tile) }
  }

  none
}

// Takes rows out of the map, moves up those below, and returns the rows' tiles to the pool.
//
// The console shows those tiles until it has taken in this frame, so don't draw until the next one.
pub fn Canvas.remove_rows(edit self, first: Size, count: Size) {
  require first + count <= max_rows

  start = first * max_columns
  removed = count * max_columns
  for place in start..start + removed { @in_use[@map[place]] = false }
  for place in start..map_size - removed { @map[place] = @map[place + removed] }
  for place in map_size - removed..map_size { @map[place] = blank }
}
