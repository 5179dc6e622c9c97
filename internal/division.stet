// The dividing rectangles method: which boxes to split, going by the values at their centers.

import ./candidates { Candidate }
import ./focus { Focus }
import ./outcomes { Outcomes }
import ./pace { Pace }
import ./queues { Queues }
import ./tiling { Tile, Tiling }

// The ids here are those of the tiles.
pub type Division {
  pub readonly tiling: Tiling,
  pub readonly outcomes: Outcomes = Outcomes(),
  candidates: Queues = Queues(),
  unranked: List<Size> = [],   // The answered tiles that become candidates in the next round.
  splits_by_axis: List<Size>,  // Only counts the focus, so that repeats elsewhere don't steer it.
  pace: Pace,
  focus: Focus,
}
  claim @outcomes.all.size <= @tiling.tiles.size
  // No box is given up on, whatever its answer was and whenever that came.
  claim every id: Size {
    is_rightly_queued(@tiling, @outcomes, id, @candidates.count_of(id) + @unranked.count_of(id))
  }
  claim has_current_sizes(@candidates, @tiling)

pub fn Division.new(whole: Tile) -> Division {
  Division {
    tiling: Tiling(whole),
    splits_by_axis: List.filled(whole.sides.size, 0),
    pace: Pace(whole.divisible_axes().size),
    focus: Focus(whole.sides.size),
  }
}

// Starts waiting for the next tile's answer, and returns its id.
pub fn Division.open(edit self) -> Size {
  require @outcomes.all.size < @tiling.tiles.size

  @outcomes.open()
}

pub fn Division.record(edit self, id: Size, answer: F64?) {
  @outcomes.record(id, answer)
  @focus.observe(@tiling, @outcomes, id)
  @unranked.push(id)
}

// One round of the method. The centers of the tiles that it adds are the next batch.
pub fn Division.split_promising(edit self) {
  claim @continues(old self) and identical(@outcomes, old @outcomes)
  claim (@tiling.tiles.size > old @tiling.tiles.size and @has_split_a_largest(old self))
    or (identical(@tiling, old @tiling) and every id: Size { not @can_split(id) })

  @rank_answered()
  target = @pace.next_target(@outcomes)
  chosen = @candidates.take_promising(target)
  prove chosen.is_empty() or any id in chosen { (old self).is_largest(id) }
  for at, id in chosen {
    invariant has_current_sizes(@candidates, @tiling)
    invariant every place, other in chosen {
      other < old @tiling.tiles.size
        and identical(@tiling.tiles[other], (old @tiling.tiles)[other]) == (place >= at)
        and (old @tiling.tiles)[other].is_inside(@tiling.tiles[other]) == (place >= at)
    }

    invariant at > 0 or identical(@tiling, old @tiling)

    invariant every other: Size {
      is_rightly_queued(
        @tiling,
        @outcomes,
        other,
        @candidates.count_of(other) + chosen.count_of(other),
      )
    }

    axis = axis_to_split(@tiling.tiles[id], @focus, @splits_by_axis)
    if @focus.crosses(@tiling.tiles[id]) { @splits_by_axis[axis] += 1 }
    @tiling.split(id, axis)
  }

  @unranked = chosen
}

// Has every answered tile ranked afresh, since it may now belong in the other queue.
fn Division.unrank_all(edit self) {
  claim identical(@tiling, old @tiling) and identical(@outcomes, old @outcomes)

  @candidates = Queues()
  @unranked.clear()
  for id in 0..@outcomes.all.size {
    if @outcomes.is_answered(id) { @unranked.push(id) }
  }
}

// Makes a candidate of each tile that has been answered or split since the last round.
fn Division.rank_answered(edit self) {
  claim identical(@tiling, old @tiling) and identical(@outcomes, old @outcomes)
  claim @unranked.is_empty()

  if @focus.update(@tiling, @outcomes) { @unrank_all() }
  for at, id in @unranked {
    invariant every other: Size {
      is_rightly_queued(
        @tiling,
        @outcomes,
        other,
        @candidates.count_of(other) + @unranked[at..].count_of(other),
      )
    }

    size = @tiling.tiles[id].divisible_size() else continue
    value = @outcomes.value(id) else stand_in(@tiling, @outcomes, id)
    @candidates.add(Candidate { id, size, value }, @focus.crosses(@tiling.tiles[id]))
  }

  @unranked.clear()
}

// A tile whose evaluation failed competes with the lowest value next to it, since the best point is
// often at the edge of where a model works. With no such value it waits until it's the largest.
fn stand_in(tiling: Tiling, outcomes: Outcomes, id: Size) -> F64 {
  tiling.neighbors(id).filter_map(other => outcomes.value(other)).min() else F64.infinity()
}

// Picks the longest side. A tie goes to a parameter that the focus doesn't hold, and then to the
// one that has been split least. A held one can't be skipped: that would make ever more long, thin
// boxes, which would all count as larger than one that's waiting to be explored.
fn axis_to_split(tile: Tile, focus: Focus, splits_by_axis: [Size]) -> Size {
  axes = tile.divisible_axes()
  axes.min_by(axis => (tile.sides[axis].depth, focus.holds(axis), splits_by_axis[axis]))
    else panic("a candidate has a side that can be cut")
}

// The claims above are written in these terms.

// Whether the range is what it was earlier, and each tile that there was has kept its center, and
// hasn't grown.
pub spec fn Division.continues(self, earlier: Division) -> Bool {
  identical(@tiling.range, earlier.tiling.range)
    and earlier.tiling.tiles.size <= @tiling.tiles.size
    and every id, tile in earlier.tiling.tiles {
      identical(@tiling.tiles[id].point(), tile.point()) and @tiling.tiles[id].is_inside(tile)
    }
}

// Whether a box has been answered for, with a value or a failure, and has room for a cut.
pub spec fn Division.can_split(self, id: Int) -> Bool {
  @outcomes.is_answered(id) and @tiling.tiles[id].is_divisible()
}

// Whether no box that can be split is larger than this one.
pub spec fn Division.is_largest(self, id: Int) -> Bool {
  @can_split(id) and every other: Size {
    if @can_split(other) { size_of(@tiling, other) <= size_of(@tiling, id) }
  }
}

pub spec fn Division.has_split_a_largest(self, earlier: Division) -> Bool {
  any id in 0..@tiling.tiles.size {
    earlier.is_largest(id) and not earlier.tiling.tiles[id].is_inside(@tiling.tiles[id])
  }
}

// Whether a tile may be in line for a split this many times. One that turns out to be too small
// leaves the line when it's ranked.
spec fn is_rightly_queued(tiling: Tiling, outcomes: Outcomes, id: Int, times: Int) -> Bool {
  if not outcomes.is_answered(id) { return times == 0 }
  times == 1 or (times == 0 and tiling.tiles.get(id) is some(tile) and not tile.is_divisible())
}

spec fn has_current_sizes(candidates: Queues, tiling: Tiling) -> Bool {
  every candidate: Candidate {
    if candidates.has(candidate) {
      tiling.tiles.get(candidate.id) is some(tile)
        and tile.is_divisible()
        and identical(candidate.size, size_of(tiling, candidate.id))
    }
  }
}

spec fn size_of(tiling: Tiling, id: Int) -> F64 {
  if tiling.tiles.get(id) is some(tile) and tile.divisible_size() is some(size) {
    size
  } else {
    0.0
  }
}
