// The boxes that a range has been divided into. This module knows nothing of the function's values.

import ./side { Side, Thirds }

// A box has a side for each parameter. (The name Box is taken by the language.)
pub data Tile { sides: List<Side> }

pub spec fn Tile.has(self, point: [F64]) -> Bool {
  point.size == @sides.size and every axis in 0..@sides.size { @sides[axis].has(point[axis]) }
}

pub fn Tile.center(self) -> List<F64> {
  claim identical(result, @point())

  @sides.map(side => side.center)
}

// The center, for claims.
pub spec fn Tile.point(self) -> [F64] {
  claim @has(result)

  @sides.map(side => side.center)
}

pub fn Tile.edges(self) -> List<(F64, F64)> { @sides.map(side => (side.low, side.high)) }

pub spec fn Tile.is_divisible(self) -> Bool {
  any side in @sides { side.thirds() is not none }
}

// Returns the axes across which the tile can still be cut.
pub fn Tile.divisible_axes(self) -> List<Size> {
  claim result.is_empty() == not @is_divisible()

  var axes = List<Size>()
  for axis, side in @sides {
    invariant axes.is_empty() == every done in 0..axis { @sides[done].thirds() is none }

    if side.thirds() is not none { axes.push(axis) }
  }

  axes
}

// Returns the length of the tile's diagonal when each parameter's range is scaled to 1, or none if
// it can't be split. Sides that can't be cut are left out, so a fixed parameter changes nothing.
pub fn Tile.divisible_size(self) -> F64? {
  claim (result is not none) == @is_divisible()

  // Adding in one order gives tiles of the same shape exactly the same size.
  depths = @divisible_axes().map(axis => @sides[axis].depth).sorted()
  least = try depths.first()
  F64(3).powi(-least) * depths.sum(depth => F64(9).powi(least - depth)).sqrt()
}

fn Tile.with_side(self, axis: Size, side: Side) -> Tile {
  require axis < @sides.size
  claim identical(result.sides, @sides.with_item_at(axis, side))

  var sides = @sides
  sides[axis] = side
  Tile { sides }
}

// What was below `low` became the tile `lower_id`, and what was above `high` became the next one.
type Cut { axis: Size, low: F64, high: F64, lower_id: Size }

// Where a tile came from, and what has been cut from it since, oldest first. Together these make a
// search tree of the tiles.
type History { parent: Size?, cuts: List<Cut> = [] }

// A tile's id is its position in `tiles`. It keeps its id and its center when it's split.
pub type Tiling {
  pub readonly range: Tile,
  pub readonly tiles: List<Tile>,
  histories: List<History>,
}
  claim every point: List<F64> {
    @tiles.count(tile => tile.has(point)) == if @range.has(point) { 1 } else { 0 }
  }

pub fn Tiling.new(range: Tile) -> Tiling {
  claim identical(result.range, range) and result.tiles.size == 1

  Tiling { range, tiles: [range], histories: [History { parent: none }] }
}

// Cuts a tile in three across one of its divisible axes. It becomes the middle third, and the other
// two are added.
pub fn Tiling.split(edit self, id: Size, axis: Size) {
  require id < @tiles.size, axis < @tiles[id].sides.size
  claim identical(@range, old @range) and @tiles.size == old @tiles.size + 2
  claim every other in 0..old @tiles.size {
    identical(@tiles[other].point(), (old @tiles)[other].point())
  }

  claim every other in 0..old @tiles.size {
    identical(@tiles[other], (old @tiles)[other]) == (other != id)
  }

  thirds = @tiles[id].sides[axis].thirds() else panic("only a side with room is split")
  cut = Cut { axis, low: thirds.middle.low, high: thirds.middle.high, lower_id: @tiles.size }
  @histories[id].cuts.push(cut)
  @histories.grow_by(2, History { parent: id })

  lower = @tiles[id].with_side(axis, thirds.lower)
  upper = @tiles[id].with_side(axis, thirds.upper)
  @tiles[id].sides[axis] = thirds.middle
  @tiles.push(lower)
  @tiles.push(upper)
}

// Returns the tile that this one was cut from.
pub fn Tiling.parent(self, id: Size) -> Size? { @histories[id].parent }

// Returns the other tiles that touch this one, if only at a corner.
pub fn Tiling.neighbors(self, id: Size) -> List<Size> {
  var found = List<Size>()
  _ = @any_touching(@tiles[id].edges(), other => {
    if other != id { found.push(other) }
    false
  })

  found
}

// Whether a tile that touches or overlaps a region passes a test. The region has a low and a high
// edge for each axis, and has to meet the range.
pub fn Tiling.any_touching(self, region: [(F64, F64)], matches: fn(Size) -> Bool) -> Bool {
  var waiting: List<Size> = [0]
  while waiting.pop() is some(id) {
    var touches = true
    for cut in @histories[id].cuts {
      (low, high) = region[cut.axis]
      if low <= cut.low { waiting.push(cut.lower_id) }
      if high >= cut.high { waiting.push(cut.lower_id + 1) }
      touches = low <= cut.high and high >= cut.low
      if not touches { break }
    }

    if touches and matches(id) { return true }
  }

  false
}

// A center is in its own tile, so it's in the range and in no other tile.
pub proof fn centers_are_distinct(tiling: Tiling) {
  claim every tile in tiling.tiles { tiling.range.has(tile.point()) }
  claim every later in 0..tiling.tiles.size {
    every earlier in 0..later { tiling.tiles[earlier].point() != tiling.tiles[later].point() }
  }
}

pub proof fn has_no_gap(tiling: Tiling) {
  claim every point: List<F64> {
    if tiling.range.has(point) {
      any tile in tiling.tiles { tile.has(point) }
    }
  }
}
