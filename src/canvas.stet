// The window's tile map, the pool of tiles that it points into, and the queue of tiles to upload.
//
// A place in the map gets a tile only when some ink lands on it, so blank space costs nothing.

import ./glyph { Pattern, Stamp, stamp_columns, stamp_size, tiles_touched }

pub const max_columns = 40
pub const max_rows = 18
pub const max_uploads = 32
pub const map_size = max_columns * max_rows

// Every empty place shows this tile, which is never uploaded.
pub const blank: u8 = 0

pub type TileCount = Int where 1 <= it <= 255
pub type UploadCount = Int where 1 <= it <= max_uploads

// A position in the map, counted a row at a time.
pub type Place = Int where 0 <= it < map_size

pub type Canvas {
  pub readonly capacity: TileCount,  // The pool is the tiles from 1 to this.
  pub readonly budget: UploadCount,
  pub readonly map: [u8; map_size] = [blank; map_size],
  pub readonly patterns: [Pattern; 256] = [0; 256],  // A copy of the console's tile memory.
  in_use: [Bool; 256] = [false; 256],
  last_taken: u8 = blank,
  queue: [u8; max_uploads] = [blank; max_uploads],
  pub readonly queued: Size = 0,
}
  claim @queued <= @budget

  // The map and the uploads keep to the pool, and no tile shows in two places.
  claim every place in 0..map_size { @map[place] <= @capacity }
  claim every slot in 0..@queued { 1 <= @queue[slot] <= @capacity }
  claim every a in 0..map_size {
    every b in 0..map_size { a == b or @map[a] == blank or @map[a] != @map[b] }
  }

  claim every place in 0..map_size { @map[place] == blank or @in_use[@map[place]] }

  // No tile is lost from the pool, or spent on a place with no ink.
  claim every tile in 1..256 { not @in_use[tile] or @map.has(u8(tile)) }
  claim every place in 0..map_size { (@map[place] == blank) == (@patterns[@map[place]] == 0) }
  claim @patterns[blank] == 0

pub fn Canvas.new(capacity: TileCount, budget: UploadCount) -> Canvas {
  Canvas { capacity, budget }
}

// The tiles that have changed in this frame.
pub fn Canvas.uploads(self) -> [u8] { @queue[..@queued] }

pub fn Canvas.begin_frame(edit self) { @queued = 0 }

// Draws the whole stamp with its top left tile at `corner`. If this frame has too few uploads left
// for that, it draws nothing and returns false, so a letter never appears in part.
pub fn Canvas.draw(edit self, corner: Place, stamp: Stamp) -> Bool {
  proved require @has_room_for(corner, stamp)

  claim never panics
  claim @adds_to(old self)
  claim if result { @shows(corner, stamp) } else { identical(self, old self) }
  claim if result {
    every place in 0..map_size {
      @ink(place) == (old self).ink(place) | stamp_ink(stamp, corner, place)
    }
  }

  claim if old @queued + tiles_touched(stamp) <= @budget { result }

  var needed = 0
  for part in 0..stamp_size {
    invariant needed == @uploads_needed(corner, stamp, part)
    invariant needed <= stamp[..part].count(ink => ink != 0)

    if stamp[part] != 0 and not @uploads().has(@map[place_of(corner, part)]) { needed += 1 }
  }

  if @queued + needed > @budget { return false }
  for part in 0..stamp_size {
    invariant @adds_to(old self)
    invariant @queued <= old @queued + (old self).uploads_needed(corner, stamp, part)
    invariant every done in 0..part { @has_ink(place_of(corner, done), stamp[done]) }
    invariant every place in 0..map_size {
      @ink(place)
        == if place < place_of(corner, part) {
          (old self).ink(place) | stamp_ink(stamp, corner, place)
        } else {
          (old self).ink(place)
        }
    }

    if stamp[part] != 0 {
      proof has_free_tile(self, old self, corner, stamp, place_of(corner, part))
      @paint(place_of(corner, part), stamp[part])
    }
  }

  true
}

fn place_of(corner: Place, part: Int) -> Int {
  corner + part / stamp_columns * max_columns + part % stamp_columns
}

fn Canvas.paint(edit self, place: Place, ink: Pattern) {
  proved require ink != 0, @map[place] != blank or @inked_places() < @capacity
  proved require @queued < @budget or @uploads().has(@map[place])

  claim never panics
  claim @adds_to(old self) and @has_ink(place, ink)
  claim @ink(place) == (old self).ink(place) | ink
  claim every other in 0..map_size { other == place or @ink(other) == (old self).ink(other) }
  claim @queued <= old @queued + Int(not (old self).uploads().has(old @map[place]))

  if @map[place] == blank {
    fresh = @free_tile() else panic("the layout is proved to leave a tile free")
    @in_use[fresh] = true
    @last_taken = fresh
    @patterns[fresh] = 0
    @map[place] = fresh
  }

  tile = @map[place]
  @patterns[tile] |= ink
  if not @uploads().has(tile) {
    @queue[@queued] = tile
    @queued += 1
  }
}

// Searches round the pool from the last tile that was taken. Lines leave in the order that they
// came, so the first tile that it tries is nearly always free.
fn Canvas.free_tile(self) -> u8? {
  claim if result is some(tile) { 1 <= tile <= @capacity and not @in_use[tile] }
  claim if @inked_places() < @capacity { result is not none }

  for tile in Int(@last_taken) + 1..@capacity + 1 {
    if not @in_use[tile] { return u8(tile) }
  }

  for tile in 1..@capacity + 1 {
    if not @in_use[tile] { return u8(tile) }
  }

  // Each of the pool's tiles is in the map, so the map has at least that many.
  spec inked = range_list(0, map_size).filter(place => @ink(place) != 0)
  spec showing = inked.map(place => Int(@map[place]))
  prove every place in 0..map_size { @map[place] == blank or showing.has(Int(@map[place])) }
  proof has_at_least(showing, @capacity)
  none
}

// Takes rows out of the map, moves up those below, and returns the rows' tiles to the pool.
//
// The console shows those tiles until it has taken in this frame, so don't draw until the next one.
pub fn Canvas.remove_rows(edit self, first: Size, count: Size) {
  require first + count <= max_rows

  claim @queued == old @queued and @only_removes_from(old self)
  claim every place in 0..map_size {
    from = if place < first * max_columns { place } else { place + count * max_columns }
    @map[place] == if from < map_size { (old @map)[from] } else { blank }
  }

  start = first * max_columns
  removed = count * max_columns
  for place in start..start + removed {
    // No tile is in two places, so freeing these frees none that will still be showing.
    invariant every other in 0..map_size {
      start <= other < place or @map[other] == blank or @in_use[@map[other]]
    }

    @in_use[@map[place]] = false
  }

  for place in start..map_size - removed {
    // Going forward, each place is read before it's overwritten.
    invariant every other in 0..map_size {
      @map[other] == (old @map)[if start <= other < place { other + removed } else { other }]
    }

    @map[place] = @map[place + removed]
  }

  for place in map_size - removed..map_size { @map[place] = blank }
}

// What the console shows at a place.
pub spec fn Canvas.ink(self, place: Int) -> Pattern {
  if 0 <= place < map_size { @patterns[@map[place]] } else { 0 }
}

pub spec fn Canvas.inked_places(self) -> Int {
  range_list(0, map_size).count(place => @ink(place) != 0)
}

// The stamp's ink is all inside the map, and the pool has a tile for each place that would have
// ink.
pub spec fn Canvas.has_room_for(self, corner: Int, stamp: Stamp) -> Bool {
  (every part in 0..stamp_size {
    stamp[part] == 0 or corner + part / 3 * max_columns + part % 3 < map_size
  })
    and range_list(0, map_size).count(place => @ink(place) | stamp_ink(stamp, corner, place) != 0)
      <= @capacity
}

// The part of a stamp that lands on a place, if its top left tile is at `corner`.
pub spec fn stamp_ink(stamp: Stamp, corner: Int, place: Int) -> Pattern {
  if corner <= place < corner + 3 { return stamp[place - corner] }
  below = corner + max_columns
  if below <= place < below + 3 { stamp[3 + place - below] } else { 0 }
}

// The two things that a frame may do to the one before it. Neither reuses a tile that's showing.
pub spec fn Canvas.safely_follows(self, before: Canvas) -> Bool {
  @draws_over(before) or (@queued == 0 and @only_removes_from(before))
}

// Every tile that was showing is still in its place, with all the ink that it had. Every place that
// looks different has its tile in the uploads.
spec fn Canvas.draws_over(self, before: Canvas) -> Bool {
  @has_limits_of(before) and every place in 0..map_size {
    tile = @map[place]
    was = before.map[place]
    (was == blank or (tile == was and covers(@patterns[tile], before.patterns[tile])))
      and (@uploads().has(tile) or (tile == was and @patterns[tile] == before.patterns[tile]))
  }
}

// No pattern has changed, and no tile has appeared.
spec fn Canvas.only_removes_from(self, before: Canvas) -> Bool {
  @has_limits_of(before)
    and @patterns == before.patterns
    and every place in 0..map_size { @map[place] == blank or before.map.has(@map[place]) }
}

// More has been drawn within the same frame.
pub spec fn Canvas.adds_to(self, before: Canvas) -> Bool {
  @draws_over(before)
    and @queued >= before.queued
    and every slot in 0..before.queued { @queue[slot] == before.queue[slot] }
}

spec fn Canvas.has_limits_of(self, before: Canvas) -> Bool {
  @capacity == before.capacity and @budget == before.budget
}

// All of a stamp's ink is in the window, at this corner.
pub spec fn Canvas.shows(self, corner: Int, stamp: Stamp) -> Bool {
  every part in 0..stamp_size {
    @has_ink(corner + part / 3 * max_columns + part % 3, stamp[part])
  }
}

spec fn Canvas.has_ink(self, place: Int, ink: Pattern) -> Bool {
  ink == 0
    or (0 <= place < map_size and @map[place] != blank and covers(@patterns[@map[place]], ink))
}

pub spec fn covers(pattern: Pattern, ink: Pattern) -> Bool { pattern & ink == ink }

// How many more uploads the first `parts` parts of a stamp would take.
spec fn Canvas.uploads_needed(self, corner: Int, stamp: Stamp, parts: Int) -> Int {
  range_list(0, parts).count(part => {
    place = corner + part / 3 * max_columns + part % 3
    0 <= part < stamp_size
      and stamp[part] != 0
      and 0 <= place < map_size
      and not @uploads().has(@map[place])
  })
}

// Part way through a stamp, a place that's about to get its first ink can have a tile.
proof fn has_free_tile(now: Canvas, before: Canvas, corner: Int, stamp: Stamp, next: Int) {
  require before.has_room_for(corner, stamp),
    0 <= next < map_size,
    stamp_ink(stamp, corner, next) != 0
  require every place in 0..map_size {
    now.ink(place) == 0 or before.ink(place) | stamp_ink(stamp, corner, place) != 0
  }

  claim now.ink(next) != 0 or now.inked_places() < before.capacity
}

proof fn has_at_least(tiles: [Int], count: Size) {
  require every tile in 1..count + 1 { tiles.has(tile) }

  claim tiles.size >= count

  spec pool = range_list(1, count + 1)
  pigeonhole(pool, tile => tile, tiles)
}
