// Says whether a point has a better one close to it, of either kind.

import ./ledger { Ledger }
import ./side { Side }
import ./tiling { Tile }

// The ids of the descents' steps in each tile, so that a search of the tiling finds them too.
pub type StepsByTile = Map<Size, List<Size>>

pub fn steps_by_tile(ledger: Ledger) -> StepsByTile {
  var steps: StepsByTile = Map()
  for id, entry in ledger.entries {
    :step(point) = entry else continue
    for tile in ledger.division.tiling.tiles_at(point) { steps.get_or_insert(tile, []).push(id) }
  }

  steps
}

pub fn has_better_nearby(ledger: Ledger, steps: StepsByTile, id: Size, separation: F64) -> Bool {
  proved require ledger.outcomes.value(id) is not none
  claim result or is_best_nearby(ledger, id, separation)
  claim if result { ledger.outcomes.best_id != id }

  tiling = ledger.division.tiling
  region = surroundings(ledger.point(id), tiling.range, separation)
  tiling.any_touching(region, tile => {
    is_rival(ledger, ledger.center_ids[tile], id, region)
      or (steps.get(tile) is some(others)
        and others.any(other => is_rival(ledger, other, id, region)))
  })
}

fn is_rival(ledger: Ledger, other: Size, id: Size, region: [(F64, F64)]) -> Bool {
  ledger.outcomes.is_better(other, id) and is_in(ledger.point(other), region)
}

// Returns the edges of the region that's within `separation` of a point.
fn surroundings(point: [F64], range: Tile, separation: F64) -> List<(F64, F64)> {
  List.filled_by(
    range.sides.size,
    axis => stretch_around(point[axis], range.sides[axis], separation),
  )
}

fn stretch_around(center: F64, whole: Side, separation: F64) -> (F64, F64) {
  (low, high) = (separation * whole.low, separation * whole.high)
  reach = high - low
  if reach.is_finite() { return (center - reach, center + reach) }

  // A reach that overflows may still end inside the range.
  (center - high + low, center + high - low)
}

fn is_in(point: [F64], region: [(F64, F64)]) -> Bool {
  for axis, (low, high) in region {
    if not (low <= point[axis] <= high) { return false }
  }

  true
}

// The claims above are written in these terms.

// As with the best point, a tie goes to the earlier request.
pub spec fn is_best_nearby(ledger: Ledger, id: Size, separation: F64) -> Bool {
  ledger.outcomes.value(id) is some(value) and every other: Size {
    if ledger.outcomes.value(other) is some(rival)
        and is_close(
          ledger.point_of(other),
          ledger.point_of(id),
          ledger.division.tiling.range,
          separation,
        ) {
      not (rival < value or (rival == value and other < id))
    }
  }
}

// Whether a point is within `separation` of a center, in every parameter. This leaves out a reach
// that overflows, which is only tested.
spec fn is_close(point: [F64], center: [F64], range: Tile, separation: F64) -> Bool {
  point.size == range.sides.size
    and center.size == range.sides.size
    and every axis, whole in range.sides {
      is_in_reach(point[axis], center[axis], separation * whole.high - separation * whole.low)
    }
}

spec fn is_in_reach(x: F64, center: F64, reach: F64) -> Bool {
  reach.is_finite() and center - reach <= x <= center + reach
}
