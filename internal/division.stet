// The dividing rectangles method: which boxes to split, going by the values at their centers.

import ./candidates { Candidate }
import ./focus { Focus }
import ./outcomes { Outcomes }
import ./pace { Pace }
import ./queues { Queues }
import ./tiling { Tile, Tiling }

// The division only knows of tiles. The ledger matches them with requests.
pub type Division {
  pub readonly tiling: Tiling,
  pub readonly tile_outcomes: Outcomes = Outcomes(),
  candidates: Queues = Queues(),
  unranked: List<Size> = [],   // The answered tiles that become candidates in the next round.
  splits_by_axis: List<Size>,  // Only counts the focus, so that repeats elsewhere don't steer it.
  pace: Pace,
  focus: Focus,
}
  claim @tile_outcomes.all.size <= @tiling.tiles.size
  // No box is given up on, whatever its answer was and whenever that came.
  claim every tile_id: Size {
    is_rightly_queued(
      @tiling,
      @tile_outcomes,
      tile_id,
      @candidates.count_of(tile_id) + @unranked.count_of(tile_id),
    )
  }
  claim has_current_sizes(@candidates, @tiling)

pub fn Division.new(whole: Tile) -> Division {
  Division {
    tiling: Tiling(whole),
    splits_by_axis: List.filled(whole.sides.size, 0),
    pace: Pace(whole.divisible_axes().size),
    focus: Focus(whole.sides.size),
  }
}

// Starts waiting for the next tile's answer, and returns its id.
pub fn Division.open(edit self) -> Size {
  require @tile_outcomes.all.size < @tiling.tiles.size

  @tile_outcomes.open()
}

pub fn Division.record(edit self, tile_id: Size, answer: F64?) {
  @tile_outcomes.record(tile_id, answer)
  @focus.observe(@tiling, @tile_outcomes, tile_id)
  @unranked.push(tile_id)
}

// One round of the method. The centers of the tiles that it adds are the next batch.
pub fn Division.split_promising(edit self) {
  claim @continues(old self) and identical(@tile_outcomes, old @tile_outcomes)
  claim (@tiling.tiles.size > old @tiling.tiles.size and @has_split_a_largest(old self))
    or (identical(@tiling, old @tiling) and every tile_id: Size { not @can_split(tile_id) })

  @rank_answered()
  target = @pace.next_target(@tile_outcomes)
  chosen = @candidates.take_promising(target)
  prove chosen.is_empty() or any tile_id in chosen { (old self).is_largest(tile_id) }
  for at, tile_id in chosen {
    invariant has_current_sizes(@candidates, @tiling)
    invariant every place, other in chosen {
      other < old @tiling.tiles.size
        and identical(@tiling.tiles[other], (old @tiling.tiles)[other]) == (place >= at)
        and (old @tiling.tiles)[other].is_inside(@tiling.tiles[other]) == (place >= at)
    }

    invariant at > 0 or identical(@tiling, old @tiling)

    invariant every other: Size {
      is_rightly_queued(
        @tiling,
        @tile_outcomes,
        other,
        @candidates.count_of(other) + chosen.count_of(other),
      )
    }

    axis = axis_to_split(@tiling.tiles[tile_id], @focus, @splits_by_axis)
    if @focus.crosses(@tiling.tiles[tile_id]) { @splits_by_axis[axis] += 1 }
    @tiling.split(tile_id, axis)
  }

  @unranked = chosen
}

// Has every answered tile ranked afresh, since it may now belong in the other queue.
fn Division.unrank_all(edit self) {
  claim identical(@tiling, old @tiling) and identical(@tile_outcomes, old @tile_outcomes)

  @candidates = Queues()
  @unranked.clear()
  for tile_id in 0..@tile_outcomes.all.size {
    if @tile_outcomes.is_answered(tile_id) { @unranked.push(tile_id) }
  }
}

// Makes a candidate of each tile that has been answered or split since the last round.
fn Division.rank_answered(edit self) {
  claim identical(@tiling, old @tiling) and identical(@tile_outcomes, old @tile_outcomes)
  claim @unranked.is_empty()

  if @focus.update(@tiling, @tile_outcomes) { @unrank_all() }
  for at, tile_id in @unranked {
    invariant every other: Size {
      is_rightly_queued(
        @tiling,
        @tile_outcomes,
        other,
        @candidates.count_of(other) + @unranked[at..].count_of(other),
      )
    }

    size = @tiling.tiles[tile_id].divisible_size() else continue
    value = @tile_outcomes.value(tile_id) else stand_in(@tiling, @tile_outcomes, tile_id)
    @candidates.add(Candidate { tile_id, size, value }, @focus.crosses(@tiling.tiles[tile_id]))
  }

  @unranked.clear()
}

// A tile whose evaluation failed competes with the lowest value next to it, since the best point is
// often at the edge of where a model works. With no such value it waits until it's the largest.
fn stand_in(tiling: Tiling, tile_outcomes: Outcomes, tile_id: Size) -> F64 {
  tiling.neighbors(tile_id).filter_map(other => tile_outcomes.value(other)).min()
    else F64.infinity()
}

// Picks the longest side. A tie goes to a parameter that the focus doesn't hold, and then to the
// one that has been split least. A held one can't be skipped: that would make ever more long, thin
// boxes, which would all count as larger than one that's waiting to be explored.
fn axis_to_split(tile: Tile, focus: Focus, splits_by_axis: [Size]) -> Size {
  axes = tile.divisible_axes()
  axes.min_by(axis => (tile.sides[axis].depth, focus.holds(axis), splits_by_axis[axis]))
    else panic("a candidate has a side that can be cut")
}

// The claims above are written in these terms.

// Whether the range is what it was earlier, and each tile that there was has kept its center, and
// hasn't grown.
pub spec fn Division.continues(self, earlier: Division) -> Bool {
  identical(@tiling.range, earlier.tiling.range)
    and earlier.tiling.tiles.size <= @tiling.tiles.size
    and every tile_id, tile in earlier.tiling.tiles {
      identical(@tiling.tiles[tile_id].point(), tile.point())
        and @tiling.tiles[tile_id].is_inside(tile)
    }
}

// Whether a box has been answered for, with a value or a failure, and has room for a cut.
pub spec fn Division.can_split(self, tile_id: Int) -> Bool {
  @tile_outcomes.is_answered(tile_id) and @tiling.tiles[tile_id].is_divisible()
}

// Whether no box that can be split is larger than this one.
pub spec fn Division.is_largest(self, tile_id: Int) -> Bool {
  @can_split(tile_id) and every other: Size {
    if @can_split(other) { size_of(@tiling, other) <= size_of(@tiling, tile_id) }
  }
}

pub spec fn Division.has_split_a_largest(self, earlier: Division) -> Bool {
  any tile_id in 0..@tiling.tiles.size {
    earlier.is_largest(tile_id)
      and not earlier.tiling.tiles[tile_id].is_inside(@tiling.tiles[tile_id])
  }
}

// Whether a tile may be in line for a split this many times. One that turns out to be too small
// leaves the line when it's ranked.
spec fn is_rightly_queued(
  tiling: Tiling,
  tile_outcomes: Outcomes,
  tile_id: Int,
  times: Int,
) -> Bool {
  if not tile_outcomes.is_answered(tile_id) { return times == 0 }
  times == 1 or (times == 0 and tiling.tiles.get(tile_id) is some(tile) and not tile.is_divisible())
}

spec fn has_current_sizes(candidates: Queues, tiling: Tiling) -> Bool {
  every candidate: Candidate {
    if candidates.has(candidate) {
      tiling.tiles.get(candidate.tile_id) is some(tile)
        and tile.is_divisible()
        and identical(candidate.size, size_of(tiling, candidate.tile_id))
    }
  }
}

spec fn size_of(tiling: Tiling, tile_id: Int) -> F64 {
  if tiling.tiles.get(tile_id) is some(tile) and tile.divisible_size() is some(size) {
    size
  } else {
    0.0
  }
}
