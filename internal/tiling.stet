// The boxes that a range has been divided into. This module knows nothing of the function's values.

import ./side { Side, Thirds }

// A box has a side for each parameter. (The name Box is taken by the language.)
pub data Tile { sides: List<Side> }

pub spec fn Tile.has(self, point: [F64]) -> Bool {
  point.size == @sides.size and every axis in 0..@sides.size { @sides[axis].has(point[axis]) }
}

pub fn Tile.center(self) -> List<F64> {
  claim identical(result, @point())

  @sides.map(side => side.center)
}

// The center, for claims.
pub spec fn Tile.point(self) -> [F64] {
  claim @has(result)

  @sides.map(side => side.center)
}

pub fn Tile.edges(self) -> List<(F64, F64)> {
  claim every other: Tile { other.meets(result) == other.touches(self) }

  @sides.map(side => (side.low, side.high))
}

// Whether the tile touches or overlaps a region, which has a low and a high edge for each axis.
pub spec fn Tile.meets(self, region: [(F64, F64)]) -> Bool {
  region.size == @sides.size
    and every axis, side in @sides { region[axis].0 <= side.high and side.low <= region[axis].1 }
}

pub spec fn Tile.touches(self, other: Tile) -> Bool {
  other.sides.size == @sides.size and every axis, side in @sides {
    other.sides[axis].low <= side.high and side.low <= other.sides[axis].high
  }
}

pub spec fn Tile.is_inside(self, outer: Tile) -> Bool {
  outer.sides.size == @sides.size and every axis, side in @sides {
    outer.sides[axis].low <= side.low and side.high <= outer.sides[axis].high
  }
}

pub spec fn Tile.has_all_edges(self) -> Bool {
  every side in @sides { side.includes_high }
}

pub spec fn Tile.is_divisible(self) -> Bool {
  any side in @sides { side.thirds() is not none }
}

// Returns the axes along which the tile has some width.
pub fn Tile.free_axes(self) -> List<Size> {
  var axes = List<Size>()
  for axis, side in @sides {
    if side.low < side.high { axes.push(axis) }
  }

  axes
}

// Returns the axes across which the tile can still be cut.
pub fn Tile.divisible_axes(self) -> List<Size> {
  claim result.is_empty() == not @is_divisible()

  var axes = List<Size>()
  for axis, side in @sides {
    if side.thirds() is not none { axes.push(axis) }
  }

  axes
}

// Returns the length of the tile's diagonal when each parameter's range is scaled to 1, or none if
// it can't be split. Sides that can't be cut are left out, so a fixed parameter changes nothing.
pub fn Tile.divisible_size(self) -> F64? {
  claim (result is not none) == @is_divisible()

  // Adding in one order gives tiles of the same shape exactly the same size.
  depths = @divisible_axes().map(axis => @sides[axis].depth).sorted()
  least = try depths.first()
  F64(3).powi(-least) * depths.sum(depth => F64(9).powi(least - depth)).sqrt()
}

fn Tile.with_side(self, axis: Size, side: Side) -> Tile {
  require axis < @sides.size
  claim identical(result.sides, @sides.with_item_at(axis, side))

  var sides = @sides
  sides[axis] = side
  Tile { sides }
}

// What was below `low` became the tile `lower_id`, and what was above `high` became the next one.
type Cut { axis: Size, low: F64, high: F64, lower_id: Size }

spec fn Cut.keeps(self, tile: Tile) -> Bool {
  tile.sides.get(@axis) is some(side) and @low <= side.low and side.high <= @high
}

spec fn Cut.cuts_off(self, tile_id: Int, tile: Tile) -> Bool {
  tile.sides.get(@axis) is some(side)
    and ((tile_id == @lower_id and side.high <= @low)
      or (tile_id == @lower_id + 1 and @high <= side.low))
}

// Where a tile came from, and what has been cut from it since, oldest first. Together these make a
// search tree of the tiles. `uncut` is the tile as it began.
type History { parent: Size?, uncut: ProofOnly<Tile>, cuts: List<Cut> = [] }

// Whether going through the cuts in order leads to a child that began as `tile`.
spec fn History.leads_to(self, child: Int, tile: Tile) -> Bool {
  tile.is_inside(@uncut) and any at, cut in @cuts {
    cut.cuts_off(child, tile) and every earlier in 0..at { @cuts[earlier].keeps(tile) }
  }
}

// The id that follows a tile's own, and those of the children from its first few cuts.
spec fn History.first_id_after(self, tile_id: Int, cut_count: Int) -> Int {
  if @cuts.get(cut_count - 1) is some(cut) { cut.lower_id + 2 } else { tile_id + 1 }
}

// A tile's id is its position in `tiles`. It keeps its id and its center when it's split.
pub type Tiling {
  pub readonly range: Tile,
  pub readonly tiles: List<Tile>,
  histories: List<History>,
}
  claim every point: List<F64> {
    @tiles.count(tile => tile.has(point)) == if @range.has(point) { 1 } else { 0 }
  }
  // The search tree agrees with the tiles.
  claim @histories.size == @tiles.size
  claim every tile_id, history in @histories {
    @tiles[tile_id].is_inside(history.uncut)
      and every cut in history.cuts { cut.keeps(@tiles[tile_id]) }
  }
  claim every tile_id, history in @histories {
    if history.parent is some(parent) {
      parent < tile_id and @histories[parent].leads_to(tile_id, history.uncut)
    } else {
      tile_id == 0
    }
  }
  // A tile's children come after it, in the order of its cuts.
  claim every tile_id, history in @histories {
    every at, cut in history.cuts {
      history.first_id_after(tile_id, at) <= cut.lower_id and cut.lower_id + 2 <= @tiles.size
    }
  }

pub fn Tiling.new(range: Tile) -> Tiling {
  claim identical(result.range, range) and result.tiles.size == 1

  Tiling { range, tiles: [range], histories: [History { parent: none, uncut: proof_only(range) }] }
}

// Cuts a tile in three across one of its divisible axes. It becomes the middle third, and the other
// two are added.
pub fn Tiling.split(edit self, tile_id: Size, axis: Size) {
  require tile_id < @tiles.size, axis < @tiles[tile_id].sides.size
  claim identical(@range, old @range) and @tiles.size == old @tiles.size + 2
  claim every other in 0..old @tiles.size {
    identical(@tiles[other].point(), (old @tiles)[other].point())
  }

  claim every other in 0..old @tiles.size {
    identical(@tiles[other], (old @tiles)[other]) == (other != tile_id)
  }

  claim @tiles[tile_id].is_inside((old @tiles)[tile_id])
    and not (old @tiles)[tile_id].is_inside(@tiles[tile_id])

  thirds = @tiles[tile_id].sides[axis].thirds() else panic("only a side with room is split")
  cut = Cut { axis, low: thirds.middle.low, high: thirds.middle.high, lower_id: @tiles.size }
  lower = @tiles[tile_id].with_side(axis, thirds.lower)
  upper = @tiles[tile_id].with_side(axis, thirds.upper)

  @histories[tile_id].cuts.push(cut)
  @histories.push(History { parent: tile_id, uncut: proof_only(lower) })
  @histories.push(History { parent: tile_id, uncut: proof_only(upper) })
  prove @histories[tile_id].leads_to(cut.lower_id, lower)
  prove @histories[tile_id].leads_to(cut.lower_id + 1, upper)

  @tiles[tile_id].sides[axis] = thirds.middle
  @tiles.push(lower)
  @tiles.push(upper)
}

// Returns the tile that this one was cut from.
pub fn Tiling.parent(self, tile_id: Size) -> Size? { @histories[tile_id].parent }

// Returns the other tiles that touch this one, if only at a corner.
pub fn Tiling.neighbors(self, tile_id: Size) -> List<Size> {
  claim every other, tile in @tiles {
    if other != tile_id and tile.touches(@tiles[tile_id]) { result.has(other) }
  }

  @all_touching(@tiles[tile_id].edges(), tile_id)
}

// Returns the tile that has this point of the range, and any others whose edges it's on.
pub fn Tiling.tiles_at(self, point: [F64]) -> List<Size> {
  claim every tile_id, tile in @tiles {
    if tile.has(point) { result.has(tile_id) }
  }

  @all_touching(point.map(x => (x, x)), none)
}

// Returns the tile whose center is this point of the range, if there is one.
pub fn Tiling.find_center(self, point: [F64]) -> Size? {
  claim if result is some(tile_id) {
    tile_id < @tiles.size and @tiles[tile_id].point() == point
  } else {
    every tile in @tiles { tile.point() != point }
  }

  for tile_id in @tiles_at(point) {
    if @tiles[tile_id].center() == point { return tile_id }
  }

  none
}

// Returns how coarse the tiling is at a point of the range: the longest side that can be cut there,
// as a fraction of the range's.
pub fn Tiling.longest_side_at(self, point: [F64]) -> F64 {
  var longest = 0.0
  for tile_id in @tiles_at(point) {
    for axis in @tiles[tile_id].divisible_axes() {
      longest = max(longest, F64(3).powi(-@tiles[tile_id].sides[axis].depth))
    }
  }

  longest
}

// Returns the lengths of the sides of the tile that has a point of the range, as fractions of the
// range's. A cut isn't counted, and nor is any after it, unless both of its new tiles are known.
pub fn Tiling.lengths_at(self, point: [F64], is_known: fn(Size) -> Bool) -> List<F64> {
  var lengths = List.filled(point.size, 1.0), tile_id = 0, at = 0
  while @histories[tile_id].cuts.get(at) is some(cut)
      and is_known(cut.lower_id)
      and is_known(cut.lower_id + 1) {
    lengths[cut.axis] /= 3.0  // A power of three, as above, would round differently.
    x = point[cut.axis]
    if cut.low <= x < cut.high {
      at += 1
    } else {
      tile_id = cut.lower_id + if x < cut.low { 0 } else { 1 }
      at = 0
    }
  }

  lengths
}

// Returns the tiles that touch or overlap a region, apart from one. It has to meet the range.
fn Tiling.all_touching(self, region: [(F64, F64)], skipped: Size?) -> List<Size> {
  claim every tile_id, tile in @tiles {
    if skipped != tile_id and tile.meets(region) { result.has(tile_id) }
  }

  @search(region, tile_id => if skipped == tile_id { :pass } else { :keep })
    else panic("nothing stops it")
}

// Whether a tile that touches or overlaps a region passes a test. The region has to meet the range.
pub fn Tiling.any_touching(self, region: [(F64, F64)], matches: fn(Size) -> Bool) -> Bool {
  claim result or every tile_id, tile in @tiles { not (tile.meets(region) and matches(tile_id)) }

  @search(region, tile_id => if matches(tile_id) { :stop } else { :pass }) is none
}

type Verdict = keep | pass | stop

// Goes through the tiles that touch or overlap a region. Returns those that were kept, or none if
// it was stopped.
fn Tiling.search(self, region: [(F64, F64)], judge: fn(Size) -> Verdict) -> List<Size>? {
  claim if result is some(kept) {
    every tile_id, tile in @tiles {
      if tile.meets(region) { is_heeded(judge(tile_id), tile_id, kept) }
    }
  }

  var kept = List<Size>(), waiting: List<Size> = [0]
  spec var visited = List<Size>()
  while waiting.pop() is some(tile_id) {
    invariant @has_missed_none(region, visited, waiting)
    invariant every done in visited {
      done < @tiles.size and if @tiles[done].meets(region) { is_heeded(judge(done), done, kept) }
    }

    decreases @weight_of(waiting)

    if @visit(tile_id, region, edit waiting) {
      match judge(tile_id) {
        :keep => kept.push(tile_id)
        :pass => {}
        :stop => return none
      }
    }

    spec visited = visited + [tile_id]
  }

  proof all_are_visited(self, region, visited, @tiles.size)
  kept
}

// Whether a search that hasn't stopped has done as a verdict says.
spec fn is_heeded(verdict: Verdict, tile_id: Size, kept: [Size]) -> Bool {
  verdict is :pass or (verdict is :keep and kept.has(tile_id))
}

// One step of a search for a region. Given a tile that met it before its cuts, this returns whether
// it still does, and adds the children that did to `waiting`.
fn Tiling.visit(self, tile_id: Size, region: [(F64, F64)], edit waiting: List<Size>) -> Bool {
  require tile_id < @tiles.size
  claim if @tiles[tile_id].meets(region) { result }
  claim @weight_of(waiting) < @weight_of(old waiting) + weight(@tiles.size - tile_id)
  claim every other in old waiting { waiting.has(other) }
  claim every child, history in @histories {
    if history.parent == tile_id and history.uncut.meets(region) { waiting.has(child) }
  }

  for at, cut in @histories[tile_id].cuts {
    invariant every done in 0..at {
      every child, history in @histories {
        if @histories[tile_id].cuts[done].cuts_off(child, history.uncut)
            and history.uncut.meets(region) {
          waiting.has(child)
        }
      }
    }

    invariant @weight_of(waiting)
        + 2 * weight(@tiles.size - @histories[tile_id].first_id_after(tile_id, at))
      <= @weight_of(old waiting) + weight(@tiles.size - tile_id)

    proof weight_grows(
      @tiles.size - cut.lower_id,
      @tiles.size - @histories[tile_id].first_id_after(tile_id, at),
    )
    (low, high) = region[cut.axis]
    if low <= cut.low { waiting.push(cut.lower_id) }
    if high >= cut.high { waiting.push(cut.lower_id + 1) }
    if not (low <= cut.high and high >= cut.low) { return false }
  }

  true
}

// A search ends, since a tile outweighs all the later ones together.
spec fn Tiling.weight_of(self, ids: [Size]) -> Int {
  ids.sum(tile_id => weight(@tiles.size - tile_id))
}

spec fn weight(from_end: Int) -> Int {
  claim result >= 1

  if from_end <= 0 { 1 } else { 2 * weight(from_end - 1) }
}

proof fn weight_grows(less: Int, more: Int) {
  require less <= more
  claim weight(less) <= weight(more)
  decreases more - less

  if less < more { weight_grows(less, more - 1) }
}

// Whether a search has kept track of the root, and of each child that it should follow.
spec fn Tiling.has_missed_none(
  self,
  region: [(F64, F64)],
  visited: [Size],
  waiting: [Size],
) -> Bool {
  every tile_id, history in @histories {
    if history.uncut.meets(region)
        and (tile_id == 0 or (history.parent is some(parent) and visited.has(parent))) {
      visited.has(tile_id) or waiting.has(tile_id)
    }
  }
}

// A tile is inside what its parent began as, and parents come first.
proof fn all_are_visited(tiling: Tiling, region: [(F64, F64)], visited: [Size], count: Size) {
  require count <= tiling.tiles.size, tiling.has_missed_none(region, visited, [])
  claim every tile_id in 0..count {
    if tiling.histories[tile_id].uncut.meets(region) { visited.has(tile_id) }
  }

  if count > 0 { all_are_visited(tiling, region, visited, count - 1) }
}

// A center is in its own tile, so it's in the range and in no other tile.
pub proof fn centers_are_distinct(tiling: Tiling) {
  claim every tile in tiling.tiles { tiling.range.has(tile.point()) }
  claim every later in 0..tiling.tiles.size {
    every earlier in 0..later { tiling.tiles[earlier].point() != tiling.tiles[later].point() }
  }
}

pub proof fn has_no_gap(tiling: Tiling) {
  claim every point: List<F64> {
    if tiling.range.has(point) {
      any tile in tiling.tiles { tile.has(point) }
    }
  }
}
