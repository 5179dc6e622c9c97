// Every point that has been needed, by a box or by a descent, and what came of it.
//
// A point is entered once, whoever needs it, and points are requested in the order of their ids.
// The division only hears of the points that are its tiles' centers, so the others can't steer it.

import ./division { Division }
import ./outcomes { Outcomes }
import ./tiling { Tile }

// What a point was first needed as: the center of some tile, or a descent's step.
pub type Entry = center(Size) | step(List<F64>)

// A point's id is its position in `entries`. Those past the end of `outcomes` are held back.
pub type Ledger {
  pub readonly division: Division,
  pub readonly entries: List<Entry> = [],
  pub readonly outcomes: Outcomes = Outcomes(),
  pub readonly center_ids: List<Size> = [],  // By tile. A center may have been entered as a step.
  step_ids: Map<List<u64>, Size> = Map(),
}

pub fn Ledger.new(whole: Tile) -> Ledger {
  var ledger = Ledger { division: Division(whole) }
  ledger.enter_center()
  ledger
}

pub fn Ledger.point(self, id: Size) -> List<F64> {
  match @entries[id] {
    :center(tile) => @division.tiling.tiles[tile].center()
    :step(point) => point
  }
}

// Returns the value of a point that's known to have one.
pub fn Ledger.value(self, id: Size) -> F64 {
  @outcomes.value(id) else panic("the point's evaluation succeeded")
}

// Returns a point's id, or none if it hasn't been entered.
pub fn Ledger.find(self, point: [F64]) -> Size? {
  if @find_step(point) is some(id) { return id }
  @center_ids.get(try @division.tiling.find_center(point))
}

fn Ledger.find_step(self, point: [F64]) -> Size? { @step_ids.get(key_of(point)) }

// Returns the tile that has this point as its center, if there is one.
pub fn Ledger.tile_of(self, id: Size) -> Size? {
  match @entries[id] {
    :center(tile) => tile
    :step(point) => @division.tiling.find_center(point)
  }
}

// How many points have been entered but not yet requested.
pub fn Ledger.held_back(self) -> Size { @entries.size - @outcomes.all.size }

// Starts waiting for the first point that was held back, and returns its id.
pub fn Ledger.open(edit self) -> Size {
  require @held_back() > 0

  @outcomes.open()
}

pub fn Ledger.record(edit self, id: Size, answer: F64?) {
  if @tile_of(id) is some(tile) { @division.record(tile, answer) }
  @outcomes.record(id, answer)
}

// Enters a new point for a descent, and returns its id.
pub fn Ledger.enter_step(edit self, take point: List<F64>) -> Size {
  id = @entries.size
  @step_ids[key_of(point)] = id
  @entries.push(:step(point))
  id
}

// Goes on with the method until a tile's center is a new point, or no tile can be split.
pub fn Ledger.divide(edit self) {
  while @held_back() == 0 {
    @division.split_promising()
    if @center_ids.size == @division.tiling.tiles.size { return }
    while @center_ids.size < @division.tiling.tiles.size { @enter_center() }
  }
}

// Enters the next tile's center. If a descent has been there, the tile shares its answer.
fn Ledger.enter_center(edit self) {
  earlier = @find_step(@division.tiling.tiles[@center_ids.size].center())
  tile = @division.open()
  if earlier is some(id) {
    @center_ids.push(id)
    if @outcomes.is_answered(id) { @division.record(tile, @outcomes.value(id)) }
  } else {
    @center_ids.push(@entries.size)
    @entries.push(:center(tile))
  }
}

fn key_of(point: [F64]) -> List<u64> { point.map(x => bits_of(x)) }

// Zero and minus zero are the same number.
fn bits_of(x: F64) -> u64 {
  if x == 0.0 { 0 } else { x.bits() }
}

// The claims above are written in these terms.

pub spec fn Ledger.point_of(self, id: Int) -> [F64] {
  match @entries.get(id) {
    some(:center(tile)) if tile < @division.tiling.tiles.size =>
      @division.tiling.tiles[tile].point()
    some(:step(point)) => point
    else => []
  }
}
