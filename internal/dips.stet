// Picks out the distinct dips among the points that have been evaluated.

import ./outcomes { Outcomes }
import ./side { Side }
import ./tiling { Tile, Tiling }

// Returns the id of the point at the bottom of each dip, lowest first. No tile that touches a
// bottom's tile is lower, and no better point is within `separation` of it.
//
// Both tests are needed. A large tile on a slope has no point near it, and a small one in a narrow
// valley may only touch tiles whose centers are up the valley's walls.
pub fn find(tiling: Tiling, outcomes: Outcomes, separation: F64) -> List<Size> {
  var bottoms = List<(F64, Size)>(), is_visited = List.filled(outcomes.all.size, false)
  for id, outcome in outcomes.all {
    :value(value) = outcome else continue
    if is_visited[id] or has_lower_neighbor(tiling, outcomes, id, value) { continue }

    // Level ground is one dip at most, and none if it leads down anywhere.
    level = visit_level(tiling, outcomes, id, edit is_visited)
    if level.any(other => has_lower_neighbor(tiling, outcomes, other, value)) { continue }

    // A better point is usually very close, and looking there first avoids a crowded dip's others.
    is_beaten = [1e-6, 1e-4, 1e-2, 1.0].any(scale => {
      has_better_nearby(tiling, outcomes, id, value, scale * separation)
    })

    if not is_beaten { bottoms.push((value, id)) }
  }

  bottoms.sorted().map(((_, id)) => id)
}

fn has_lower_neighbor(tiling: Tiling, outcomes: Outcomes, id: Size, value: F64) -> Bool {
  tiling.any_touching(tiling.tiles[id].edges(), other => {
    outcomes.value(other) is some(beside) and beside < value
  })
}

// Marks and returns the tiles that can be reached from one without a change in value.
fn visit_level(
  tiling: Tiling,
  outcomes: Outcomes,
  start: Size,
  edit is_visited: [Bool],
) -> List<Size> {
  var level = List<Size>()
  var waiting: List<Size> = [start]
  is_visited[start] = true
  while waiting.pop() is some(id) {
    level.push(id)
    for other in tiling.neighbors(id) {
      if outcomes.value(other) == outcomes.value(start) and not is_visited[other] {
        is_visited[other] = true
        waiting.push(other)
      }
    }
  }

  level
}

// As with the best point, a tie goes to the earlier request.
fn has_better_nearby(
  tiling: Tiling,
  outcomes: Outcomes,
  id: Size,
  value: F64,
  separation: F64,
) -> Bool {
  nearby = surroundings(tiling.tiles[id], tiling.range, separation)
  tiling.any_touching(nearby, other => {
    outcomes.value(other) is some(rival)
      and (rival, other) < (value, id)
      and is_centered_in(tiling.tiles[other], nearby)
  })
}

// Returns the edges of the region that's within `separation` of a tile's center.
fn surroundings(tile: Tile, range: Tile, separation: F64) -> List<(F64, F64)> {
  List.filled_by(range.sides.size, axis => {
    stretch_around(tile.sides[axis].center, range.sides[axis], separation)
  })
}

fn stretch_around(center: F64, whole: Side, separation: F64) -> (F64, F64) {
  (low, high) = (separation * whole.low, separation * whole.high)
  reach = high - low
  if reach.is_finite() { return (center - reach, center + reach) }

  // A reach that overflows may still end inside the range.
  (center - high + low, center + high - low)
}

fn is_centered_in(tile: Tile, region: [(F64, F64)]) -> Bool {
  for axis, (low, high) in region {
    if not (low <= tile.sides[axis].center <= high) { return false }
  }

  true
}
