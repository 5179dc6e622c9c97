// Finds the dips that the boxes show, going only by which tiles touch. dips.stet decides which of
// them are listed.

import ./ledger { Ledger }
import ./outcomes { Outcomes }
import ./tiling { Tiling }

// Returns the id of the first point on each stretch of ground from which the tiles don't lead down.
pub fn find(ledger: Ledger) -> List<Size> {
  proved require ledger.has_every_center()
  claim are_box_dips(ledger, result)

  tiling = ledger.division.tiling
  tile_outcomes = ledger.division.tile_outcomes
  var found = List<Size>(), is_visited = List.filled(tiling.tiles.size, false)
  for id, outcome in ledger.outcomes.all {
    invariant is_visited.size == tiling.tiles.size
      and has_whole_levels(tiling, tile_outcomes, is_visited)
    invariant every dip in found { is_box_dip(ledger, dip) }
    invariant if ledger.outcomes.best_index is some(best)
        and ledger.entries[best] is :center(tile_id) {
      if id <= best { not is_visited[tile_id] } else { found.has(best) }
    }

    :value(value) = outcome else continue
    tile_id = ledger.tile_id_of(id) else continue
    if is_visited[tile_id] or has_lower_neighbor(tiling, tile_outcomes, tile_id, value) { continue }

    // Level ground is one dip at most, and none if it leads down anywhere.
    level = visit_level(tiling, tile_outcomes, tile_id, edit is_visited)
    if level.any(other => has_lower_neighbor(tiling, tile_outcomes, other, value)) { continue }

    prove is_hollow(tiling, tile_outcomes, level, value)
    found.push(id)
  }

  found
}

// Until a tile is answered for, it's as high as the one that it was cut from. Leaving it as a gap
// would cut the points beside it off from the ground beyond, and make a dip of each.
fn height(tiling: Tiling, tile_outcomes: Outcomes, tile_id: Size) -> F64? {
  claim if tile_outcomes.is_answered(tile_id) { identical(result, tile_outcomes.value(tile_id)) }

  tile_outcomes.value(
    if tile_outcomes.is_answered(tile_id) { tile_id } else { try tiling.parent(tile_id) }
  )
}

fn has_lower_neighbor(tiling: Tiling, tile_outcomes: Outcomes, tile_id: Size, value: F64) -> Bool {
  claim result or every other: Size {
    if touch(tiling, tile_id, other) and height(tiling, tile_outcomes, other) is some(beside) {
      not (beside < value)
    }
  }

  claim if result {
    any other: Size {
      tile_outcomes.value(other) is some(beside) and beside < value
    }
  }

  tiling.any_touching(tiling.tiles[tile_id].edges(), other => {
    height(tiling, tile_outcomes, other) is some(beside) and beside < value
  })
}

// Marks and returns the tiles that can be reached from one without a change in height.
fn visit_level(
  tiling: Tiling,
  tile_outcomes: Outcomes,
  start: Size,
  edit is_visited: [Bool],
) -> List<Size> {
  proved require is_visited.size == tiling.tiles.size, tile_outcomes.value(start) is not none
  proved require has_whole_levels(tiling, tile_outcomes, is_visited), not is_visited[start]
  claim is_visited.size == tiling.tiles.size
  claim every tile_id, is_marked in is_visited {
    is_marked == ((old is_visited)[tile_id] or result.has(tile_id))
  }

  claim result.has(start) and every tile_id in result {
    tile_id < tiling.tiles.size
      and height(tiling, tile_outcomes, tile_id) == tile_outcomes.value(start)
  }

  claim every tile_id in result {
    every other: Size {
      if are_level(tiling, tile_outcomes, tile_id, other) { result.has(other) }
    }
  }

  var level = List<Size>()
  var waiting: List<Size> = [start]
  is_visited[start] = true
  while waiting.pop() is some(tile_id) {
    invariant level.has(start) or waiting.has(start)
    invariant are_new_marks(
      tiling,
      tile_outcomes,
      start,
      level + waiting,
      old is_visited,
      is_visited,
    )
    invariant every done in level {
      every other: Size {
        if are_level(tiling, tile_outcomes, done, other) { is_visited[other] }
      }
    }

    level.push(tile_id)
    neighbors = tiling.neighbors(tile_id)
    for at, other in neighbors {
      invariant level.has(start) or waiting.has(start)
      invariant are_new_marks(
        tiling,
        tile_outcomes,
        start,
        level + waiting,
        old is_visited,
        is_visited,
      )
      invariant every done in level {
        every next: Size {
          if done != tile_id and are_level(tiling, tile_outcomes, done, next) { is_visited[next] }
        }
      }

      invariant every next in neighbors[..at] {
        if height(tiling, tile_outcomes, next) == tile_outcomes.value(start) { is_visited[next] }
      }

      if height(tiling, tile_outcomes, other) == tile_outcomes.value(start)
          and not is_visited[other] {
        is_visited[other] = true
        waiting.push(other)
      }
    }
  }

  level
}

// The claims above are written in these terms.

// Whether some points are all box dips, and have the best point among them if a tile asked for it.
pub spec fn are_box_dips(ledger: Ledger, ids: [Size]) -> Bool {
  (every id in ids { is_box_dip(ledger, id) })
    and if ledger.outcomes.best_index is some(best) and ledger.entries[best] is :center(_) {
      ids.has(best)
    }
}

// Whether a point is a tile's center, and the tiles don't lead down from it.
pub spec fn is_box_dip(ledger: Ledger, id: Size) -> Bool {
  ledger.outcomes.value(id) is some(value) and any tile_id, center_id in ledger.center_ids {
    center_id == id and any level: List<Size> {
      level.has(tile_id)
        and is_hollow(ledger.division.tiling, ledger.division.tile_outcomes, level, value)
    }
  }
}

// Whether some tiles all have one height, and every other tile that touches them is higher.
spec fn is_hollow(tiling: Tiling, tile_outcomes: Outcomes, level: [Size], value: F64) -> Bool {
  every tile_id in level {
    tile_id < tiling.tiles.size
      and height(tiling, tile_outcomes, tile_id) == value
      and every other: Size {
        if touch(tiling, tile_id, other) and height(tiling, tile_outcomes, other) is some(beside) {
          beside > value or level.has(other)
        }
      }
  }
}

spec fn touch(tiling: Tiling, tile_id: Size, other: Size) -> Bool {
  tile_id < tiling.tiles.size
    and other < tiling.tiles.size
    and tiling.tiles[other].touches(tiling.tiles[tile_id])
}

spec fn are_level(tiling: Tiling, tile_outcomes: Outcomes, tile_id: Size, other: Size) -> Bool {
  touch(tiling, tile_id, other)
    and height(tiling, tile_outcomes, tile_id) is some(value)
    and height(tiling, tile_outcomes, other) == value
}

// Whether each stretch of level ground has been visited either in full or not at all.
spec fn has_whole_levels(tiling: Tiling, tile_outcomes: Outcomes, is_visited: [Bool]) -> Bool {
  every tile_id, is_marked in is_visited {
    every other in 0..is_visited.size {
      if are_level(tiling, tile_outcomes, tile_id, other) { is_visited[other] == is_marked }
    }
  }
}

// Whether `tile_ids` are just the tiles that have been marked since `before`, and are as high as
// `start`.
spec fn are_new_marks(
  tiling: Tiling,
  tile_outcomes: Outcomes,
  start: Size,
  tile_ids: [Size],
  before: [Bool],
  now: [Bool],
) -> Bool {
  now.size == before.size
    and (every tile_id in tile_ids {
      before.get(tile_id) == false
        and height(tiling, tile_outcomes, tile_id) == tile_outcomes.value(start)
    })
    and every tile_id, is_marked in now { is_marked == (before[tile_id] or tile_ids.has(tile_id)) }
}
