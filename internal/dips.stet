// Picks out the distinct dips among the points that have been evaluated.

import ./descent { Descent }
import ./descents { are_up_to_date, best_is_kept, fit }
import ./ledger { Ledger }
import ./nearby { StepsByTile, has_better_nearby, is_best_nearby, lists_all, steps_by_tile }
import ./outcomes { Outcomes }
import ./returning { HiddenFloors, is_long_left, lone_points, stands_for }
import ./tiling { Tiling }

// Returns the id of the point at the bottom of each dip, lowest first. It's a descent's lowest
// point, or no tile that touches its own is lower, or it has come back after a descent left it. No
// better point is within `separation`.
//
// A center needs both tests. A large tile on a slope has no point near it, and a small one in a
// narrow valley may only touch tiles whose centers are up the valley's walls.
pub fn find(ledger: Ledger, descents: [Descent], separation: F64) -> List<Size> {
  proved require ledger.has_every_center(), fit(descents, ledger), are_up_to_date(descents, ledger)
  claim every id in result { is_bottom(ledger, descents, id, separation) }
  claim result.first() == ledger.outcomes.best_id

  steps = steps_by_tile(ledger)
  floors = valley_floors(ledger)
  var bottoms = unbeaten(ledger, steps, low_points(ledger, descents, floors), separation)

  hidden = HiddenFloors(ledger, floors.filter(id => not bottoms.has(id)))
  for id in unbeaten(ledger, steps, lone_points(ledger, descents, steps), separation) {
    invariant every bottom in bottoms { is_bottom(ledger, descents, bottom, separation) }
    invariant if ledger.outcomes.best_id is some(best) { bottoms.has(best) }

    if hidden.has_one_at(ledger, id, separation) { bottoms.add(id) }
  }

  bottoms.keys().map(id => (ledger.value(id), id)).sorted().map(((_, id)) => id)
}

// Keeps the points that have no better one within `separation`.
fn unbeaten(ledger: Ledger, steps: StepsByTile, ids: Set<Size>, separation: F64) -> Set<Size> {
  proved require ledger.has_every_center(), lists_all(ledger, steps)
  proved require every id in ids { ledger.outcomes.value(id) is not none }
  claim every id in result { ids.has(id) and is_best_nearby(ledger, id, separation) }
  claim if ledger.outcomes.best_id is some(best) and ids.has(best) { result.has(best) }

  var kept = Set<Size>()
  for id in ids {
    invariant if ledger.outcomes.best_id is some(best) and ids.has(best) {
      kept.has(best) or _rest.has(best)
    }

    // A better point is usually very close, and looking there first avoids a crowded dip's others.
    is_beaten =
      [1e-6, 1e-4, 1e-2, 1.0].any(scale => has_better_nearby(ledger, steps, id, scale * separation))
    prove is_beaten or is_best_nearby(ledger, id, separation)
    if not is_beaten { kept.add(id) }
  }

  kept
}

// A descent's lowest point takes the place of its start, which may be an earlier one's lowest.
fn low_points(ledger: Ledger, descents: [Descent], floors: [Size]) -> Set<Size> {
  proved require fit(descents, ledger), are_up_to_date(descents, ledger), are_floors(ledger, floors)
  claim every id in result { is_low_point(ledger, descents, id) }

  claim if ledger.outcomes.best_id is some(best) { result.has(best) }

  proof best_is_kept(descents, ledger)
  var ids = Set.of(floors)
  for at, descent in descents {
    invariant every id in ids { is_candidate(ledger, descents, id) }
    invariant if ledger.outcomes.best_id is some(best) {
      ids.has(best) or any later in at..descents.size { descents[later].lowest == best }
    }

    ids.add(descent.lowest)
  }

  for at, descent in descents {
    invariant every id in ids {
      is_candidate(ledger, descents, id) and every done in 0..at { not descents[done].has_left(id) }
    }

    if descent.lowest != descent.start { _ = ids.swap_remove(descent.start) }
  }

  ids
}

// Returns the id of the first point on each stretch of ground from which the tiles don't lead down.
fn valley_floors(ledger: Ledger) -> List<Size> {
  proved require ledger.has_every_center()
  claim are_floors(ledger, result)

  tiling = ledger.division.tiling
  outcomes = ledger.division.outcomes
  var floors = List<Size>(), is_visited = List.filled(tiling.tiles.size, false)
  for id, outcome in ledger.outcomes.all {
    invariant is_visited.size == tiling.tiles.size
      and has_whole_levels(tiling, outcomes, is_visited)
    invariant every floor in floors { is_on_floor(ledger, floor) }
    invariant if ledger.outcomes.best_id is some(best) and ledger.entries[best] is :center(tile) {
      if id <= best { not is_visited[tile] } else { floors.has(best) }
    }

    :value(value) = outcome else continue
    tile = ledger.tile_of(id) else continue
    if is_visited[tile] or has_lower_neighbor(tiling, outcomes, tile, value) { continue }

    // Level ground is one dip at most, and none if it leads down anywhere.
    level = visit_level(tiling, outcomes, tile, edit is_visited)
    if level.any(other => has_lower_neighbor(tiling, outcomes, other, value)) { continue }

    prove is_valley_floor(tiling, outcomes, level, value)
    floors.push(id)
  }

  floors
}

// Until a tile is answered for, it's as high as the one that it was cut from. Leaving it as a gap
// would cut the points beside it off from the ground beyond, and make a dip of each.
fn height(tiling: Tiling, outcomes: Outcomes, id: Size) -> F64? {
  claim if outcomes.is_answered(id) { identical(result, outcomes.value(id)) }

  outcomes.value(if outcomes.is_answered(id) { id } else { try tiling.parent(id) })
}

fn has_lower_neighbor(tiling: Tiling, outcomes: Outcomes, id: Size, value: F64) -> Bool {
  claim result or every other: Size {
    if touch(tiling, id, other) and height(tiling, outcomes, other) is some(beside) {
      not (beside < value)
    }
  }

  claim if result {
    any other: Size { outcomes.value(other) is some(beside) and beside < value }
  }

  tiling.any_touching(tiling.tiles[id].edges(), other => {
    height(tiling, outcomes, other) is some(beside) and beside < value
  })
}

// Marks and returns the tiles that can be reached from one without a change in height.
fn visit_level(
  tiling: Tiling,
  outcomes: Outcomes,
  start: Size,
  edit is_visited: [Bool],
) -> List<Size> {
  proved require is_visited.size == tiling.tiles.size, outcomes.value(start) is not none
  proved require has_whole_levels(tiling, outcomes, is_visited), not is_visited[start]
  claim is_visited.size == tiling.tiles.size
  claim every id, is_marked in is_visited { is_marked == ((old is_visited)[id] or result.has(id)) }
  claim result.has(start) and every id in result {
    id < tiling.tiles.size and height(tiling, outcomes, id) == outcomes.value(start)
  }

  claim every id in result {
    every other: Size {
      if are_level(tiling, outcomes, id, other) { result.has(other) }
    }
  }

  var level = List<Size>()
  var waiting: List<Size> = [start]
  is_visited[start] = true
  while waiting.pop() is some(id) {
    invariant level.has(start) or waiting.has(start)
    invariant are_new_marks(tiling, outcomes, start, level + waiting, old is_visited, is_visited)
    invariant every done in level {
      every other: Size {
        if are_level(tiling, outcomes, done, other) { is_visited[other] }
      }
    }

    level.push(id)
    neighbors = tiling.neighbors(id)
    for at, other in neighbors {
      invariant level.has(start) or waiting.has(start)
      invariant are_new_marks(tiling, outcomes, start, level + waiting, old is_visited, is_visited)
      invariant every done in level {
        every next: Size {
          if done != id and are_level(tiling, outcomes, done, next) { is_visited[next] }
        }
      }

      invariant every next in neighbors[..at] {
        if height(tiling, outcomes, next) == outcomes.value(start) { is_visited[next] }
      }

      if height(tiling, outcomes, other) == outcomes.value(start) and not is_visited[other] {
        is_visited[other] = true
        waiting.push(other)
      }
    }
  }

  level
}

// The claims above are written in these terms.

// Whether no better point is close to a point, and it's either a low point or one that has
// returned.
pub spec fn is_bottom(ledger: Ledger, descents: [Descent], id: Size, separation: F64) -> Bool {
  (is_low_point(ledger, descents, id) or has_returned(ledger, descents, id, separation))
    and is_best_nearby(ledger, id, separation)
}

// Whether the boxes have gone on since a point was left, and have a dip that's close or level.
spec fn has_returned(ledger: Ledger, descents: [Descent], id: Size, separation: F64) -> Bool {
  is_long_left(ledger, descents, id) and any floor: Size {
    is_on_floor(ledger, floor) and stands_for(ledger, id, floor, separation)
  }
}

// Whether a point is a descent's lowest or the tiles don't lead downhill from it, and no descent
// has left it behind.
spec fn is_low_point(ledger: Ledger, descents: [Descent], id: Size) -> Bool {
  is_candidate(ledger, descents, id) and every descent in descents { not descent.has_left(id) }
}

spec fn is_candidate(ledger: Ledger, descents: [Descent], id: Size) -> Bool {
  ledger.outcomes.value(id) is not none
    and (is_on_floor(ledger, id) or any descent in descents { descent.lowest == id })
}

// Whether some points are all on floors, and have the best point among them if a tile asked for it.
spec fn are_floors(ledger: Ledger, ids: [Size]) -> Bool {
  (every id in ids { is_on_floor(ledger, id) })
    and if ledger.outcomes.best_id is some(best) and ledger.entries[best] is :center(_) {
      ids.has(best)
    }
}

spec fn is_on_floor(ledger: Ledger, id: Size) -> Bool {
  ledger.outcomes.value(id) is some(value) and any tile, center_id in ledger.center_ids {
    center_id == id and any floor: List<Size> {
      floor.has(tile)
        and is_valley_floor(ledger.division.tiling, ledger.division.outcomes, floor, value)
    }
  }
}

// Whether some tiles all have one height, and every other tile that touches them is higher.
spec fn is_valley_floor(tiling: Tiling, outcomes: Outcomes, floor: [Size], value: F64) -> Bool {
  every id in floor {
    id < tiling.tiles.size and height(tiling, outcomes, id) == value and every other: Size {
      if touch(tiling, id, other) and height(tiling, outcomes, other) is some(beside) {
        beside > value or floor.has(other)
      }
    }
  }
}

spec fn touch(tiling: Tiling, id: Size, other: Size) -> Bool {
  id < tiling.tiles.size
    and other < tiling.tiles.size
    and tiling.tiles[other].touches(tiling.tiles[id])
}

spec fn are_level(tiling: Tiling, outcomes: Outcomes, id: Size, other: Size) -> Bool {
  touch(tiling, id, other)
    and height(tiling, outcomes, id) is some(value)
    and height(tiling, outcomes, other) == value
}

// Whether each stretch of level ground has been visited either in full or not at all.
spec fn has_whole_levels(tiling: Tiling, outcomes: Outcomes, is_visited: [Bool]) -> Bool {
  every id, is_marked in is_visited {
    every other in 0..is_visited.size {
      if are_level(tiling, outcomes, id, other) { is_visited[other] == is_marked }
    }
  }
}

// Whether `ids` are just the tiles that have been marked since `before`, and are as high as
// `start`.
spec fn are_new_marks(
  tiling: Tiling,
  outcomes: Outcomes,
  start: Size,
  ids: [Size],
  before: [Bool],
  now: [Bool],
) -> Bool {
  now.size == before.size
    and (every id in ids {
      before.get(id) == false and height(tiling, outcomes, id) == outcomes.value(start)
    })
    and every id, is_marked in now { is_marked == (before[id] or ids.has(id)) }
}
