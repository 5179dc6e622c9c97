// Picks out the distinct dips among the points that have been evaluated.

import ./outcomes { Outcomes }
import ./side { Side }
import ./tiling { Tile, Tiling }

// Returns the id of the point at the bottom of each dip, lowest first. No tile that touches a
// bottom's tile is lower, and no better point is within `separation` of it.
//
// Both tests are needed. A large tile on a slope has no point near it, and a small one in a narrow
// valley may only touch tiles whose centers are up the valley's walls.
pub fn find(tiling: Tiling, outcomes: Outcomes, separation: F64) -> List<Size> {
  proved require outcomes.all.size <= tiling.tiles.size
  claim every id in result { is_bottom(tiling, outcomes, id, separation) }
  claim result.first() == outcomes.best_id

  var bottoms = List<(F64, Size)>(), is_visited = List.filled(tiling.tiles.size, false)
  for id, outcome in outcomes.all {
    invariant is_visited.size == tiling.tiles.size
      and has_whole_levels(tiling, outcomes, is_visited)
    invariant every bottom in bottoms {
      identical(outcomes.value(bottom.1), some(bottom.0))
        and is_bottom(tiling, outcomes, bottom.1, separation)
    }

    invariant if outcomes.best_id is some(best) {
      if id <= best {
        not is_visited[best]
      } else {
        any bottom in bottoms { bottom.1 == best }
      }
    }

    :value(value) = outcome else continue
    if is_visited[id] or has_lower_neighbor(tiling, outcomes, id, value) { continue }

    // Level ground is one dip at most, and none if it leads down anywhere.
    level = visit_level(tiling, outcomes, id, edit is_visited)
    if level.any(other => has_lower_neighbor(tiling, outcomes, other, value)) { continue }

    prove is_valley_floor(tiling, outcomes, level, value)

    // A better point is usually very close, and looking there first avoids a crowded dip's others.
    is_beaten = [1e-6, 1e-4, 1e-2, 1.0].any(scale => {
      has_better_nearby(tiling, outcomes, id, value, scale * separation)
    })

    prove is_beaten or is_best_nearby(tiling, outcomes, id, value, separation)
    if not is_beaten { bottoms.push((value, id)) }
  }

  bottoms.sorted().map(((_, id)) => id)
}

// Until a tile is answered for, it's as high as the one that it was cut from. Leaving it as a gap
// would cut the points beside it off from the ground beyond, and make a dip of each.
fn height(tiling: Tiling, outcomes: Outcomes, id: Size) -> F64? {
  claim if outcomes.is_answered(id) { identical(result, outcomes.value(id)) }

  outcomes.value(if outcomes.is_answered(id) { id } else { try tiling.parent(id) })
}

fn has_lower_neighbor(tiling: Tiling, outcomes: Outcomes, id: Size, value: F64) -> Bool {
  claim result or every other: Size {
    if touch(tiling, id, other) and height(tiling, outcomes, other) is some(beside) {
      not (beside < value)
    }
  }

  claim if result {
    any other: Size { outcomes.value(other) is some(beside) and beside < value }
  }

  tiling.any_touching(tiling.tiles[id].edges(), other => {
    height(tiling, outcomes, other) is some(beside) and beside < value
  })
}

// Marks and returns the tiles that can be reached from one without a change in height.
fn visit_level(
  tiling: Tiling,
  outcomes: Outcomes,
  start: Size,
  edit is_visited: [Bool],
) -> List<Size> {
  proved require is_visited.size == tiling.tiles.size, outcomes.value(start) is not none
  proved require has_whole_levels(tiling, outcomes, is_visited), not is_visited[start]
  claim is_visited.size == tiling.tiles.size
  claim every id, is_marked in is_visited { is_marked == ((old is_visited)[id] or result.has(id)) }
  claim result.has(start) and every id in result {
    id < tiling.tiles.size and height(tiling, outcomes, id) == outcomes.value(start)
  }

  claim every id in result {
    every other: Size {
      if are_level(tiling, outcomes, id, other) { result.has(other) }
    }
  }

  var level = List<Size>()
  var waiting: List<Size> = [start]
  is_visited[start] = true
  while waiting.pop() is some(id) {
    invariant level.has(start) or waiting.has(start)
    invariant are_new_marks(tiling, outcomes, start, level + waiting, old is_visited, is_visited)
    invariant every done in level {
      every other: Size {
        if are_level(tiling, outcomes, done, other) { is_visited[other] }
      }
    }

    level.push(id)
    neighbors = tiling.neighbors(id)
    for at, other in neighbors {
      invariant level.has(start) or waiting.has(start)
      invariant are_new_marks(tiling, outcomes, start, level + waiting, old is_visited, is_visited)
      invariant every done in level {
        every next: Size {
          if done != id and are_level(tiling, outcomes, done, next) { is_visited[next] }
        }
      }

      invariant every next in neighbors[..at] {
        if height(tiling, outcomes, next) == outcomes.value(start) { is_visited[next] }
      }

      if height(tiling, outcomes, other) == outcomes.value(start) and not is_visited[other] {
        is_visited[other] = true
        waiting.push(other)
      }
    }
  }

  level
}

// As with the best point, a tie goes to the earlier request.
fn has_better_nearby(
  tiling: Tiling,
  outcomes: Outcomes,
  id: Size,
  value: F64,
  separation: F64,
) -> Bool {
  claim result or is_best_nearby(tiling, outcomes, id, value, separation)
  claim if result {
    any other: Size {
      outcomes.value(other) is some(rival) and (rival, other) < (value, id)
    }
  }

  nearby = surroundings(tiling.tiles[id], tiling.range, separation)
  tiling.any_touching(nearby, other => {
    outcomes.value(other) is some(rival)
      and (rival, other) < (value, id)
      and is_centered_in(tiling.tiles[other], nearby)
  })
}

// Returns the edges of the region that's within `separation` of a tile's center.
fn surroundings(tile: Tile, range: Tile, separation: F64) -> List<(F64, F64)> {
  List.filled_by(range.sides.size, axis => {
    stretch_around(tile.sides[axis].center, range.sides[axis], separation)
  })
}

fn stretch_around(center: F64, whole: Side, separation: F64) -> (F64, F64) {
  (low, high) = (separation * whole.low, separation * whole.high)
  reach = high - low
  if reach.is_finite() { return (center - reach, center + reach) }

  // A reach that overflows may still end inside the range.
  (center - high + low, center + high - low)
}

fn is_centered_in(tile: Tile, region: [(F64, F64)]) -> Bool {
  for axis, (low, high) in region {
    if not (low <= tile.sides[axis].center <= high) { return false }
  }

  true
}

// The claims above are written in these terms.

// Whether a point has a value, the tiles don't lead downhill from it, and no better point is close.
pub spec fn is_bottom(tiling: Tiling, outcomes: Outcomes, id: Size, separation: F64) -> Bool {
  outcomes.value(id) is some(value)
    and (any floor: List<Size> {
      floor.has(id) and is_valley_floor(tiling, outcomes, floor, value)
    })
    and is_best_nearby(tiling, outcomes, id, value, separation)
}

// Whether some tiles all have one height, and every other tile that touches them is higher.
spec fn is_valley_floor(tiling: Tiling, outcomes: Outcomes, floor: [Size], value: F64) -> Bool {
  every id in floor {
    id < tiling.tiles.size and height(tiling, outcomes, id) == value and every other: Size {
      if touch(tiling, id, other) and height(tiling, outcomes, other) is some(beside) {
        beside > value or floor.has(other)
      }
    }
  }
}

spec fn is_best_nearby(
  tiling: Tiling,
  outcomes: Outcomes,
  id: Size,
  value: F64,
  separation: F64,
) -> Bool {
  every other: Size {
    if outcomes.value(other) is some(rival) and is_close(tiling, id, other, separation) {
      not (rival < value or (rival == value and other < id))
    }
  }
}

// Whether another tile's center is within `separation` of this one's, in every parameter. This
// leaves out a reach that overflows, which is only tested.
spec fn is_close(tiling: Tiling, id: Size, other: Size, separation: F64) -> Bool {
  tile = tiling.tiles.get(id) else return false
  rival = tiling.tiles.get(other) else return false
  tile.sides.size == tiling.range.sides.size
    and rival.sides.size == tiling.range.sides.size
    and every axis, whole in tiling.range.sides {
      is_in_reach(
        rival.sides[axis].center,
        tile.sides[axis].center,
        separation * whole.high - separation * whole.low,
      )
    }
}

spec fn is_in_reach(x: F64, center: F64, reach: F64) -> Bool {
  reach.is_finite() and center - reach <= x <= center + reach
}

spec fn touch(tiling: Tiling, id: Size, other: Size) -> Bool {
  id < tiling.tiles.size
    and other < tiling.tiles.size
    and tiling.tiles[other].touches(tiling.tiles[id])
}

spec fn are_level(tiling: Tiling, outcomes: Outcomes, id: Size, other: Size) -> Bool {
  touch(tiling, id, other)
    and height(tiling, outcomes, id) is some(value)
    and height(tiling, outcomes, other) == value
}

// Whether each stretch of level ground has been visited either in full or not at all.
spec fn has_whole_levels(tiling: Tiling, outcomes: Outcomes, is_visited: [Bool]) -> Bool {
  every id, is_marked in is_visited {
    every other in 0..is_visited.size {
      if are_level(tiling, outcomes, id, other) { is_visited[other] == is_marked }
    }
  }
}

// Whether `ids` are just the tiles that have been marked since `before`, and are as high as
// `start`.
spec fn are_new_marks(
  tiling: Tiling,
  outcomes: Outcomes,
  start: Size,
  ids: [Size],
  before: [Bool],
  now: [Bool],
) -> Bool {
  now.size == before.size
    and (every id in ids {
      before.get(id) == false and height(tiling, outcomes, id) == outcomes.value(start)
    })
    and every id, is_marked in now { is_marked == (before[id] or ids.has(id)) }
}
