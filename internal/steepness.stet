// What follows from a limit on how steep the function is (a Lipschitz constant). A tile's floor is
// the least that the function could be in it.

import ./distance {
  between_points, distance_between, equal_points_are_as_far, hypot_keeps_order, rounded_up,
  to_farthest_corner,
}
import ./ledger { Ledger, centers_are_entered }
import ./outcomes { Outcomes }
import ./tiling { Tile, Tiling, has_no_gap }

// The allowance for the function's own rounding, as a fraction of the numbers involved. Without it,
// two points that are a few floats apart would disprove a limit that's exactly right.
const rounding_share = 1e-12

pub type Steepness = F64 where it >= 0.0

// The function's slope between two points that were evaluated is over the limit.
pub data TooSteep { slope: F64, from: List<F64>, to: List<F64> }

TooSteep is Shown {
  fn text(self) -> Text {
    "the slope from {@from} to {@to} is {@slope}, which is over the limit"
  }
}

// Compares each point with the best one, and each center with the one whose tile it was cut from.
// Comparing all pairs would take quadratic time.
pub fn check(ledger: Ledger, limit: Steepness) fails TooSteep {
  proved require ledger.has_every_center()

  best = reading(ledger, ledger.outcomes.best_index else return)
  tiling = ledger.division.tiling
  allowances = allowance_by_axis(ledger, limit)
  for id, outcome in ledger.outcomes.all {
    if outcome is not :value(_) { continue }

    here = reading(ledger, id)
    if ledger.tile_id_of(id) is some(tile_id)
        and tiling.parent(tile_id) is some(parent)
        and ledger.division.tile_outcomes.value(parent) is some(value) {
      compare(here, Reading { point: tiling.tiles[parent].center(), value }, allowances, limit)
    }

    compare(here, best, allowances, limit)
  }
}

type Reading { point: List<F64>, value: F64 }

fn reading(ledger: Ledger, id: Size) -> Reading {
  Reading { point: ledger.point(id), value: ledger.value(id) }
}

fn compare(from: Reading, to: Reading, allowances: [F64], limit: Steepness) fails TooSteep {
  (rise, run) = ((from.value - to.value).abs(), between_points(from.point, to.point))
  extra_distance = allowance_between(from.point, to.point, allowances)
  if rise > limit * (run + extra_distance) + allowance_for(from.value, to.value) {
    fail TooSteep { slope: rise / run, from: from.point, to: to.point }
  }
}

// How far rounding may throw off the distance between two points. A parameter in which they agree
// is rounded alike for both, and a large one would excuse any slope.
fn allowance_between(a: [F64], b: [F64], allowances: [F64]) -> F64 {
  var total = 0.0
  for axis, least in allowances {
    if a[axis] != b[axis] { total += max(least, allowance_for(a[axis], b[axis])) }
  }

  total
}

// How far rounding may throw off each parameter even where it's small, since the function may add
// it to something as large as its bounds. A log parameter's upper bound would excuse any slope in
// its lowest decades, so it excuses no more than the rounding in the largest value.
fn allowance_by_axis(ledger: Ledger, limit: Steepness) -> List<F64> {
  var largest = 0.0
  for outcome in ledger.outcomes.all {
    if outcome is :value(value) { largest = max(largest, value.abs()) }
  }

  ledger.range().sides.map(whole => match whole.scale {
    :plain => allowance_for(whole.low, whole.high)
    :log => allowance_for(whole.low, whole.high).min_ignoring_nan(rounding_share * largest / limit)
  })
}

// Floats get no closer together below the smallest normal one, so rounding gets no smaller.
fn allowance_for(a: F64, b: F64) -> F64 {
  rounding_share * max(max(a.abs(), b.abs()), F64.smallest_normal())
}

// Returns the least that the function could be in the range, or none if no value is known.
pub fn lower_bound(ledger: Ledger, limit: Steepness) -> F64? {
  claim (result is none) == (ledger.outcomes.best_index is none)
  claim if result is some(bound) and ledger.outcomes.best_index is some(id) {
    ledger.outcomes.value(id) is some(best) and not (bound > best)
  }

  claim if result is some(bound) and hypot_keeps_order() {
    every point: List<F64> {
      if ledger.range().has(point) { holds_at(ledger, limit, point, bound) }
    }
  }

  best = ledger.value(try ledger.outcomes.best_index)
  floor = lowest_floor(ledger.division.tiling, ledger.division.tile_outcomes, limit)
    else panic("the first value is always a center's")

  prove every point: List<F64> {
    if hypot_keeps_order() and ledger.range().has(point) { holds_at(ledger, limit, point, floor) }
  } by {
    floor_holds(ledger, limit, point, floor)
  }

  // A descent can get below the tiles' floor by as much as `check` puts down to rounding.
  min(floor, best)
}

// Returns the least that the function could be in any tile, or none if no value is known.
fn lowest_floor(tiling: Tiling, tile_outcomes: Outcomes, limit: Steepness) -> F64? {
  claim (result is none) == (tile_outcomes.best_index is none)
  claim if result is some(bound) {
    every tile in tiling.tiles { is_supported(tiling, tile_outcomes, limit, tile, bound) }
  }

  best_tile_id = try tile_outcomes.best_index
  var lowest = F64.infinity()
  for tile_id in 0..tiling.tiles.size {
    invariant if hypot_keeps_order() { not lowest.is_nan() }
    invariant every done in 0..tile_id {
      is_supported(tiling, tile_outcomes, limit, tiling.tiles[done], lowest)
    }

    var floor = -F64.infinity()
    for witness in [Size(tile_id), best_tile_id] {
      floor = max(floor, floor_from(tiling, tile_outcomes, witness, tile_id, limit))
    }

    prove is_supported(tiling, tile_outcomes, limit, tiling.tiles[tile_id], floor)

    // A tile with no value may still hold the minimum, so it relies on the values around it. There
    // can be thousands, so this stops once one shows that the tile doesn't decide the answer.
    if floor < lowest and tile_outcomes.value(tile_id) is none {
      _ = any_around(tiling, tile_id, witness => {
        invariant is_supported(tiling, tile_outcomes, limit, tiling.tiles[tile_id], floor)

        floor = max(floor, floor_from(tiling, tile_outcomes, witness, tile_id, limit))
        floor >= lowest
      })
    }

    lowest = min(lowest, floor)
  }

  lowest
}

// Returns the least that the function could be in a tile, going by its value at one point.
fn floor_from(
  tiling: Tiling,
  tile_outcomes: Outcomes,
  witness: Size,
  tile_id: Size,
  limit: Steepness,
) -> F64 {
  require tile_id < tiling.tiles.size
  claim if tile_outcomes.value(witness) is some(value) {
    is_floor(result, tiling.tiles[tile_id], tiling.tiles[witness], value, limit)
  } else {
    result == -F64.infinity()
  }

  value = tile_outcomes.value(witness) else return -F64.infinity()
  prove tiling.tiles[tile_id].has(tiling.tiles[tile_id].point())
  after_falling(value, limit, to_farthest_corner(tiling.tiles[witness], tiling.tiles[tile_id]))
}

// Returns the least that a value could fall to within some distance, rounded down.
fn after_falling(value: F64, limit: Steepness, distance: F64) -> F64 {
  claim every shorter: F64 {
    if value.is_finite() and 0.0 <= shorter <= distance {
      result <= least_allowed(value, limit, shorter)
    }
  }

  // The subtraction may round up, so the result has to be a step below it.
  claim if limit > 0.0 and distance > 0.0 and (value - limit * distance).is_finite() {
    result < value - limit * distance
  }

  // The other factor may be infinite, and 0 times that is a NaN.
  if limit == 0.0 or distance == 0.0 { return value }

  drop = rounded_up(limit * distance)
  (value - drop).nextafter(-F64.infinity())
}

// Whether one of a tile's ancestors, or a tile that touches it, passes a test.
fn any_around(tiling: Tiling, tile_id: Size, matches: fn(Size) -> Bool) -> Bool {
  var child = tile_id
  while tiling.parent(child) is some(parent) {
    if matches(parent) { return true }
    child = parent
  }

  tiling.any_touching(tiling.tiles[tile_id].edges(), matches)
}

// The claims above are written in these terms.

// The least that a function could be at some distance from where it has a value.
pub spec fn least_allowed(value: F64, limit: Steepness, distance: F64) -> F64 {
  opaque
  if limit == 0.0 or distance == 0.0 { value } else { value - limit * distance }
}

// Whether a value at the center of `witness` keeps the function from going below `floor` in a tile.
spec fn is_floor(floor: F64, tile: Tile, witness: Tile, value: F64, limit: Steepness) -> Bool {
  if hypot_keeps_order() {
    not floor.is_nan() and every point: List<F64> {
      if tile.has(point) {
        floor <= least_allowed(value, limit, distance_between(witness.point(), point))
      }
    }
  }
}

// Whether some value that was reported does that.
spec fn is_supported(
  tiling: Tiling,
  tile_outcomes: Outcomes,
  limit: Steepness,
  tile: Tile,
  floor: F64,
) -> Bool {
  any tile_id, witness in tiling.tiles {
    tile_outcomes.all.get(tile_id) is some(:value(value))
      and is_floor(floor, tile, witness, value, limit)
  }
}

// Whether some value that was reported keeps the function from going below `bound` at a point.
pub spec fn holds_at(ledger: Ledger, limit: Steepness, point: [F64], bound: F64) -> Bool {
  any id in 0..ledger.outcomes.all.size {
    ledger.outcomes.value(id) is some(value)
      and bound <= least_allowed(value, limit, distance_between(ledger.point_of(id), point))
  }
}

proof fn floor_holds(ledger: Ledger, limit: Steepness, point: List<F64>, floor: F64) {
  spec tiling = ledger.division.tiling

  require hypot_keeps_order(), ledger.range().has(point)
  require every tile in ledger.division.tiling.tiles {
    is_supported(ledger.division.tiling, ledger.division.tile_outcomes, limit, tile, floor)
  }

  claim holds_at(ledger, limit, point, floor)

  has_no_gap(tiling)
  centers_are_entered(ledger)
  prove every tile_id, id in ledger.center_ids {
    identical(
      distance_between(ledger.point_of(id), point),
      distance_between(tiling.tiles[tile_id].point(), point),
    )
  } by {
    equal_points_are_as_far(ledger.point_of(id), tiling.tiles[tile_id].point(), point)
  }
}
