// Every point that has been needed, by a box or by a descent, and what came of it.
//
// A point is entered once, whoever needs it, and points are requested in the order of their ids.
// The division only hears of the points that are its tiles' centers, so the others can't steer it.
//
// So there are two kinds of id, which differ once a descent has taken a step. Throughout the
// package, an `id` is a point's, and that of its request, and a `tile_id` is a tile's. `center_ids`
// and `tile_id_of` lead from each to the other.

import ./division { Division }
import ./outcomes { Outcomes }
import ./tiling { Tile, Tiling }

// What a point was first needed as: the center of some tile, or a descent's step.
pub type Entry = center(Size) | step(List<F64>)

// A point's id is its position in `entries`. Those past the end of `outcomes` are held back.
pub type Ledger {
  pub readonly division: Division,
  pub readonly entries: List<Entry> = [],
  pub readonly outcomes: Outcomes = Outcomes(),
  pub readonly center_ids: List<Size> = [],  // By tile id. A center may also be a step.
  step_ids: Map<List<u64>, Size> = Map(),
}
  claim @division.tiling.range.has_all_edges()
  claim @outcomes.all.size <= @entries.size and @center_ids.size == @division.tile_outcomes.all.size
  // Each point can be looked up, and a lookup leads to the right one.
  claim every id, entry in @entries {
    match entry {
      :center(tile_id) => @center_ids.get(tile_id) == id
      :step(point) => @division.tiling.range.has(point) and @step_ids.get(key(point)) == id
    }
  }
  claim every bits, id in @step_ids {
    @entries.get(id) is some(:step(point)) and key(point) == bits
  }
  // A tile has the answer that was given for its center, whoever asked.
  claim every tile_id, id in @center_ids {
    id < @entries.size
      and @entries[id].point_in(@division.tiling) == @division.tiling.tiles[tile_id].point()
      and identical(@division.tile_outcomes.all[tile_id], @outcomes.all.get(id) else :waiting)
  }
  // No point is entered twice.
  claim every later in 0..@entries.size {
    every earlier in 0..later {
      @entries[earlier].point_in(@division.tiling) != @entries[later].point_in(@division.tiling)
    }
  }

pub fn Ledger.new(whole: Tile) -> Ledger {
  proved require whole.has_all_edges()
  claim identical(result.range(), whole) and result.has_every_center()
  claim result.outcomes.all.is_empty() and result.entries is [:center(_)]

  var ledger = Ledger { division: Division(whole) }
  ledger.enter_center()
  ledger
}

pub fn Ledger.range(self) -> read Tile { @division.tiling.range }

pub fn Ledger.point(self, id: Size) -> List<F64> {
  claim identical(result, @point_of(id)) and @range().has(result)

  match @entries[id] {
    :center(tile_id) => @division.tiling.tiles[tile_id].center()
    :step(point) => point
  }
}

// Returns the value of a point that's known to have one.
pub fn Ledger.value(self, id: Size) -> F64 {
  @outcomes.value(id) else panic("the point's evaluation succeeded")
}

// Returns a point's id, or none if it hasn't been entered.
pub fn Ledger.find(self, point: [F64]) -> Size? {
  claim if result is some(id) {
    id < @entries.size and (point != point or @point_of(id) == point)
  } else {
    @lacks(point)
  }

  if @find_step(point) is some(id) { return id }
  @center_ids.get(try @division.tiling.find_center(point))
}

fn Ledger.find_step(self, point: [F64]) -> Size? {
  claim if result is some(id) {
    @entries.get(id) is some(:step(step)) and (point != point or step == point)
  } else {
    every entry in @entries { not (entry is :step(step) and step == point) }
  }

  prove every entry in @entries {
    if entry is :step(step) and point == point { (key(step) == key(point)) == (step == point) }
  }

  @step_ids.get(key_of(point))
}

// Returns the tile that has this point as its center, if there is one.
pub fn Ledger.tile_id_of(self, id: Size) -> Size? {
  proved require @has_every_center()
  claim if result is some(tile_id) { tile_id < @center_ids.size }
  claim every tile_id, center_id in @center_ids { (result == tile_id) == (center_id == id) }

  proof tiling.centers_are_distinct(@division.tiling)
  match @entries[id] {
    :center(tile_id) => tile_id
    :step(point) => @division.tiling.find_center(point)
  }
}

// How many points have been entered but not yet requested.
pub fn Ledger.held_back(self) -> Size { @entries.size - @outcomes.all.size }

// Starts waiting for the first point that was held back, and returns its id.
pub fn Ledger.open(edit self) -> Size {
  require @held_back() > 0
  claim @continues(old self)

  @outcomes.open()
}

pub fn Ledger.record(edit self, id: Size, answer: F64?) {
  require id < @outcomes.all.size, @outcomes.all[id] is :waiting
  proved require @has_every_center()
  claim @continues(old self) and @has_every_center()

  if @tile_id_of(id) is some(tile_id) { @division.record(tile_id, answer) }
  @outcomes.record(id, answer)
}

// Enters a new point for a descent, and returns its id.
pub fn Ledger.enter_step(edit self, take point: List<F64>) -> Size {
  proved require @range().has(point), @lacks(point)
  claim @adds_steps_to(old self)

  id = @entries.size
  @step_ids[key_of(point)] = id
  @entries.push(:step(point))
  id
}

// Goes on with the method until a tile's center is a new point, or no tile can be split.
pub fn Ledger.divide(edit self) {
  proved require @has_every_center()
  claim @adds_centers_to(old self) and @has_every_center()
  claim @held_back() > 0 or every tile_id: Size { not @division.can_split(tile_id) }
  claim if (old self).held_back() == 0
      and any tile_id: Size { (old @division).can_split(tile_id) } {
    @division.has_split_a_largest(old @division)
  } else {
    identical(@division.tiling, old @division.tiling) and identical(@entries, old @entries)
  }

  while @held_back() == 0 {
    invariant @adds_centers_to(old self)
      and @has_every_center()
      and @division.continues(old @division)
    invariant identical(self, old self)
      or ((old self).held_back() == 0 and @division.has_split_a_largest(old @division))

    @division.split_promising()
    if @center_ids.size == @division.tiling.tiles.size { return }
    @enter_centers()
  }
}

fn Ledger.enter_centers(edit self) {
  claim @adds_centers_to(old self) and identical(@division.tiling, old @division.tiling)
  claim @has_every_center()

  while @center_ids.size < @division.tiling.tiles.size { @enter_center() }
}

// Enters the next tile's center. If a descent has been there, the tile shares its answer.
fn Ledger.enter_center(edit self) {
  claim @adds_centers_to(old self) and identical(@division.tiling, old @division.tiling)

  proof tiling.centers_are_distinct(@division.tiling)
  earlier = @find_step(@division.tiling.tiles[@center_ids.size].center())
  tile_id = @division.open()
  if earlier is some(id) {
    @center_ids.push(id)
    if @outcomes.is_answered(id) { @division.record(tile_id, @outcomes.value(id)) }
  } else {
    @center_ids.push(@entries.size)
    @entries.push(:center(tile_id))
  }
}

fn key_of(point: [F64]) -> List<u64> {
  claim result == key(point)

  point.map(x => bits_of(x))
}

// Zero and minus zero are the same number.
pub fn bits_of(x: F64) -> u64 {
  if x == 0.0 { 0 } else { x.bits() }
}

// The claims above are written in these terms.

pub spec fn Ledger.point_of(self, id: Int) -> [F64] {
  if 0 <= id < @entries.size { @entries[id].point_in(@division.tiling) } else { [] }
}

pub spec fn Ledger.lacks(self, point: [F64]) -> Bool {
  every id in 0..@entries.size { @point_of(id) != point }
}

pub spec fn Ledger.has_every_center(self) -> Bool {
  @center_ids.size == @division.tiling.tiles.size
}

// Whether the ledger still has the range, the points and the answers that it had earlier.
pub spec fn Ledger.continues(self, earlier: Ledger) -> Bool {
  identical(@range(), earlier.range())
    and earlier.entries.size <= @entries.size
    and (every id in 0..earlier.entries.size { identical(@point_of(id), earlier.point_of(id)) })
    and every id, outcome in earlier.outcomes.all {
      outcome is :waiting or identical(@outcomes.all.get(id), some(outcome))
    }
}

pub spec fn Ledger.adds_centers_to(self, earlier: Ledger) -> Bool {
  @continues(earlier) and identical(@outcomes, earlier.outcomes) and every id, entry in @entries {
    entry is :center(_) or earlier.entries.get(id) is some(:step(_))
  }
}

pub spec fn Ledger.adds_steps_to(self, earlier: Ledger) -> Bool {
  @continues(earlier)
    and identical(@outcomes, earlier.outcomes)
    and identical(@division, earlier.division)
}

spec fn Entry.point_in(self, tiling: Tiling) -> [F64] {
  match self {
    :center(tile_id) => if tile_id < tiling.tiles.size { tiling.tiles[tile_id].point() } else { [] }
    :step(point) => point
  }
}

spec fn key(point: [F64]) -> [u64] { point.map(x => bits_of(x)) }

pub proof fn centers_are_entered(ledger: Ledger) {
  claim every tile_id, id in ledger.center_ids {
    ledger.point_of(id) == ledger.division.tiling.tiles[tile_id].point()
      and identical(ledger.outcomes.value(id), ledger.division.tile_outcomes.value(tile_id))
  }
}
