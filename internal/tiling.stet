// The boxes that a range has been divided into. This module knows nothing of the function's values.

import ./side { Side, Thirds }

// A box has a side for each parameter. (The name Box is taken by the language.)
pub data Tile { sides: List<Side> }

pub spec fn Tile.has(self, point: [F64]) -> Bool {
  point.size == @sides.size and every axis in 0..@sides.size { @sides[axis].has(point[axis]) }
}

pub fn Tile.center(self) -> List<F64> {
  claim identical(result, @point())

  @sides.map(side => side.center)
}

// The center, for claims.
pub spec fn Tile.point(self) -> [F64] {
  claim @has(result)

  @sides.map(side => side.center)
}

fn Tile.with_side(self, axis: Size, side: Side) -> Tile {
  require axis < @sides.size
  claim identical(result.sides, @sides.with_item_at(axis, side))

  var sides = @sides
  sides[axis] = side
  Tile { sides }
}

// A tile's id is its position in `tiles`. It keeps its id and its center when it's split.
pub type Tiling { pub readonly range: Tile, pub readonly tiles: List<Tile> }
  claim every point: List<F64> {
    @tiles.count(tile => tile.has(point)) == if @range.has(point) { 1 } else { 0 }
  }

pub fn Tiling.new(range: Tile) -> Tiling {
  claim identical(result.range, range)

  Tiling { range, tiles: [range] }
}

// Cuts a tile in three across an axis. It becomes the middle third, and the other two are added.
pub fn Tiling.split(edit self, id: Size, axis: Size) {
  require id < @tiles.size, axis < @tiles[id].sides.size
  claim identical(@range, old @range) and @tiles.size == old @tiles.size + 2
  claim every other in 0..old @tiles.size {
    identical(@tiles[other].point(), (old @tiles)[other].point())
  }

  thirds = @tiles[id].sides[axis].thirds() else panic("only a side with room is split")
  lower = @tiles[id].with_side(axis, thirds.lower)
  upper = @tiles[id].with_side(axis, thirds.upper)
  @tiles[id].sides[axis] = thirds.middle
  @tiles.push(lower)
  @tiles.push(upper)
}
