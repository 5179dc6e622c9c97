// Notices the parameters that have had no effect so far, and picks one cross-section through them.
//
// A cut across such a parameter makes three boxes with one value. The method splits all of them
// before it goes on, so it repeats its work in ever more cross-sections. The boxes in this one, the
// focus, only compete with each other, so they don't wait for those repeats.

import ./outcomes { Outcomes }
import ./tiling { Tile, Tiling }

// What the cuts across a parameter have shown. A cut shows nothing where an evaluation failed.
type Effect = unknown | only_ties | matters

// `held` has the axes that the focus holds still, and where. With none, it's the whole range.
pub type Focus { effects: List<Effect>, held: List<(Size, F64)> = [] }

pub fn Focus.new(axis_count: Size) -> Focus {
  Focus { effects: List.filled(axis_count, Effect.unknown) }
}

// Compares a point that has just been answered with the one whose tile it was cut from.
pub fn Focus.observe(edit self, tiling: Tiling, tile_outcomes: Outcomes, tile_id: Size) {
  parent = tiling.parent(tile_id) else return
  value = tile_outcomes.value(tile_id) else return
  parent_value = tile_outcomes.value(parent) else return
  for axis, side in tiling.tiles[tile_id].sides {
    if side.center != tiling.tiles[parent].sides[axis].center and @effects[axis] is not :matters {
      @effects[axis] = if value == parent_value { :only_ties } else { :matters }
    }
  }
}

// Brings the focus up to date, and returns whether it changed. That's rare, since a parameter's
// effect only changes twice at most.
pub fn Focus.update(edit self, tiling: Tiling, tile_outcomes: Outcomes) -> Bool {
  var idle = List<Size>()
  for axis, effect in @effects {
    if effect is :only_ties { idle.push(axis) }
  }

  // If all the ground is level, there's no better course than to explore it evenly.
  if idle == tiling.range.divisible_axes() { idle.clear() }
  if idle == @held.map(((axis, _)) => axis) { return false }

  // The model may fail in the middle of the range, but it's known to work at the best point.
  best = tiling.tiles[tile_outcomes.best_index else panic("two values have been compared")]
  @held = idle.map(axis => (axis, best.sides[axis].center))
  true
}

pub fn Focus.holds(self, axis: Size) -> Bool { @held.any(((held_axis, _)) => held_axis == axis) }

pub fn Focus.crosses(self, tile: Tile) -> Bool {
  @held.all(((axis, x)) => tile.sides[axis].low <= x <= tile.sides[axis].high)
}
