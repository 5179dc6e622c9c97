// Says whether a point has a better one close to it, of either kind.

import ./ledger { Ledger }
import ./side { Side }
import ./tiling { Tile, has_no_gap }

// The ids of the descents' steps in each tile, so that a search of the tiling finds them too.
pub type StepsByTile = Map<Size, List<Size>>

pub fn steps_by_tile(ledger: Ledger) -> StepsByTile {
  claim lists_all(ledger, result)

  var steps: StepsByTile = Map()
  for id, entry in ledger.entries {
    invariant every done in 0..id { is_listed(ledger, steps, done) }

    :step(point) = entry else continue
    tile_ids = ledger.division.tiling.tiles_at(point)
    for at, tile_id in tile_ids {
      invariant every done in 0..id { is_listed(ledger, steps, done) }
      invariant every done in tile_ids[..at] { steps.get(done) is some(ids) and ids.has(id) }

      steps.get_or_insert(tile_id, []).push(id)
    }
  }

  steps
}

// Keeps the points that have no better one within `separation`.
pub fn unbeaten(ledger: Ledger, steps: StepsByTile, ids: Set<Size>, separation: F64) -> Set<Size> {
  proved require ledger.has_every_center(), lists_all(ledger, steps)
  proved require every id in ids { ledger.outcomes.value(id) is not none }
  claim every id in result { ids.has(id) and is_best_nearby(ledger, id, separation) }
  claim if ledger.outcomes.best_index is some(best) and ids.has(best) { result.has(best) }

  var kept = Set<Size>()
  for id in ids {
    invariant if ledger.outcomes.best_index is some(best) and ids.has(best) {
      kept.has(best) or _rest.has(best)
    }

    // A better point is usually very close, and looking there first avoids a crowded dip's others.
    is_beaten =
      [1e-6, 1e-4, 1e-2, 1.0].any(share => has_better_nearby(ledger, steps, id, share * separation))
    prove is_beaten or is_best_nearby(ledger, id, separation)
    if not is_beaten { kept.add(id) }
  }

  kept
}

fn has_better_nearby(ledger: Ledger, steps: StepsByTile, id: Size, separation: F64) -> Bool {
  proved require ledger.outcomes.value(id) is not none
  proved require ledger.has_every_center(), lists_all(ledger, steps)
  claim result or is_best_nearby(ledger, id, separation)
  claim if result { ledger.outcomes.best_index != id }

  region = surroundings(ledger.point(id), ledger.range(), separation)
  prove every other in 0..ledger.entries.size {
    if is_close(ledger.point_of(other), ledger.point_of(id), ledger.range(), separation) {
      lies_in(ledger.point_of(other), region)
    }
  }

  has_better_in(ledger, steps, id, region)
}

pub fn has_better_in(ledger: Ledger, steps: StepsByTile, id: Size, region: [(F64, F64)]) -> Bool {
  proved require ledger.has_every_center(), lists_all(ledger, steps)
  proved require region.size == ledger.range().sides.size
  claim result or every other in 0..ledger.entries.size { not is_rival(ledger, other, id, region) }
  claim if result {
    any other: Size { ledger.outcomes.is_better(other, id) }
  }

  prove every other in 0..ledger.entries.size {
    if lies_in(ledger.point_of(other), region) { can_be_found(ledger, steps, other, region) }
  } by {
    is_in_a_tile(ledger, steps, other, region)
  }

  ledger.division.tiling.any_touching(
    region,
    tile_id => has_better_in_tile(ledger, steps, tile_id, id, region),
  )
}

fn has_better_in_tile(
  ledger: Ledger,
  steps: StepsByTile,
  tile_id: Size,
  id: Size,
  region: [(F64, F64)],
) -> Bool {
  require tile_id < ledger.center_ids.size, region.size == ledger.range().sides.size
  claim never panics
  claim result or every other: Size {
    not (holds(ledger, steps, tile_id, other) and is_rival(ledger, other, id, region))
  }

  claim if result {
    any other: Size { ledger.outcomes.is_better(other, id) }
  }

  if is_better_in(ledger, ledger.center_ids[tile_id], id, region) { return true }
  others = steps.get(tile_id) else return false
  others.any(other => is_better_in(ledger, other, id, region))
}

fn is_better_in(ledger: Ledger, other: Size, id: Size, region: [(F64, F64)]) -> Bool {
  require region.size == ledger.range().sides.size
  claim never panics
  claim if result {
    ledger.outcomes.is_better(other, id)
  } else {
    not is_rival(ledger, other, id, region)
  }

  ledger.outcomes.is_better(other, id) and is_in(ledger.point(other), region)
}

// Returns the edges of the region that's within `separation` of a point.
pub fn surroundings(point: [F64], range: Tile, separation: F64) -> List<(F64, F64)> {
  region_around(point, range, List.filled(range.sides.size, separation))
}

// The same, with a fraction of its own for each parameter's range.
pub fn region_around(point: [F64], range: Tile, fractions: [F64]) -> List<(F64, F64)> {
  List.filled_by(
    range.sides.size,
    axis => range.sides[axis].stretch_around(point[axis], fractions[axis]),
  )
}

pub fn is_in(point: [F64], region: [(F64, F64)]) -> Bool {
  for axis, (low, high) in region {
    if not (low <= point[axis] <= high) { return false }
  }

  true
}

// The claims above are written in these terms.

// As with the best point, a tie goes to the earlier request.
pub spec fn is_best_nearby(ledger: Ledger, id: Size, separation: F64) -> Bool {
  ledger.outcomes.value(id) is some(value) and every other: Size {
    if ledger.outcomes.value(other) is some(rival)
        and is_close(ledger.point_of(other), ledger.point_of(id), ledger.range(), separation) {
      not (rival < value or (rival == value and other < id))
    }
  }
}

pub spec fn lists_all(ledger: Ledger, steps: StepsByTile) -> Bool {
  every id in 0..ledger.entries.size { is_listed(ledger, steps, id) }
}

spec fn is_listed(ledger: Ledger, steps: StepsByTile, id: Size) -> Bool {
  if ledger.entries.get(id) is some(:step(point)) {
    every tile_id, tile in ledger.division.tiling.tiles {
      if tile.has(point) { steps.get(tile_id) is some(ids) and ids.has(id) }
    }
  }
}

spec fn holds(ledger: Ledger, steps: StepsByTile, tile_id: Size, id: Size) -> Bool {
  ledger.center_ids.get(tile_id) == id or (steps.get(tile_id) is some(ids) and ids.has(id))
}

spec fn can_be_found(ledger: Ledger, steps: StepsByTile, id: Size, region: [(F64, F64)]) -> Bool {
  any tile_id, tile in ledger.division.tiling.tiles {
    tile.meets(region) and holds(ledger, steps, tile_id, id)
  }
}

spec fn is_rival(ledger: Ledger, other: Size, id: Size, region: [(F64, F64)]) -> Bool {
  ledger.outcomes.is_better(other, id) and lies_in(ledger.point_of(other), region)
}

pub spec fn lies_in(point: [F64], region: [(F64, F64)]) -> Bool {
  point.size == region.size and every axis, x in point { region[axis].0 <= x <= region[axis].1 }
}

// Whether a point is within `separation` of a center, in every parameter. This leaves out a reach
// that overflows, which is only tested.
spec fn is_close(point: [F64], center: [F64], range: Tile, separation: F64) -> Bool {
  point.size == range.sides.size
    and center.size == range.sides.size
    and every axis, whole in range.sides {
      is_close_along(whole, point[axis], center[axis], separation)
    }
}

spec fn is_close_along(whole: Side, x: F64, center: F64, separation: F64) -> Bool {
  if whole.scale is :log {
    return whole.shifted_by_ratio(center, -separation)
      <= x
      <= whole.shifted_by_ratio(center, separation)
  }

  width = whole.high - whole.low
  reach = if width.is_finite() {
    separation * width
  } else {
    2.0 * (separation * (whole.high / 2.0 - whole.low / 2.0))
  }

  reach.is_finite() and reach >= 0.0 and center - reach <= x <= center + reach
}

proof fn is_in_a_tile(ledger: Ledger, steps: StepsByTile, id: Size, region: [(F64, F64)]) {
  require id < ledger.entries.size,
    is_listed(ledger, steps, id),
    lies_in(ledger.point_of(id), region)
  claim can_be_found(ledger, steps, id, region)

  prove every tile in ledger.division.tiling.tiles {
    if tile.has(ledger.point_of(id)) { tile.meets(region) }
  }
}
