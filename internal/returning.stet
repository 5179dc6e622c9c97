// Brings back a point that a descent has left, once the boxes show that it's in a dip of its own.
//
// Such a point is no dip at first, but it still beats the points around it. If it's the very bottom
// it always will, so the dip would be lost. That goes for a step on the way as well as a start.

import ./descent { Descent }
import ./ledger { Ledger, bits_of }
import ./nearby {
  StepsByTile, has_better_in, is_in, lies_in, lists_all, region_around, surroundings,
}

// Returns the points that descents have left, if a box has been answered since, and no better point
// is within the length of the box that they're in. Any nearer, and the boxes couldn't tell the two
// apart.
pub fn lone_points(ledger: Ledger, descents: [Descent], steps: StepsByTile) -> Set<Size> {
  proved require ledger.has_every_center(), lists_all(ledger, steps)
  claim every id in result {
    ledger.outcomes.value(id) is not none and is_long_left(ledger, descents, id)
  }

  is_past = past_descents(ledger, descents)
  var ids = Set<Size>()
  for at, descent in descents {
    if not is_past[at] { continue }

    lowest = ledger.point(descent.lowest)
    for id in [descent.start] + descent.steps {
      if ledger.outcomes.value(id) is none { continue }

      // Most steps are beside their descent's lowest point, which spares a search.
      region = box_length_around(ledger, id)
      if not is_in(lowest, region) and not has_better_in(ledger, steps, id, region) { ids.add(id) }
    }
  }

  for at, descent in descents {
    invariant every id in ids {
      ledger.outcomes.value(id) is not none and is_long_left(ledger, descents[..at], id)
    }

    if descent.lowest != descent.start and not is_past[at] { _ = ids.swap_remove(descent.start) }
  }

  ids
}

// Says of each descent whether it has ended, and a box that was cut later has been answered for.
fn past_descents(ledger: Ledger, descents: [Descent]) -> List<Bool> {
  proved require ledger.has_every_center()
  claim result.size == descents.size
  claim every at, descent in descents {
    if result[at] { has_boxes_after(ledger, descent) }
  }

  outcomes = ledger.division.outcomes.all
  newest = outcomes.find_last_where(outcome => outcome is not :waiting)

  // With no box to come, waiting for one would lose the dip.
  is_spent = ledger.division.tiling.tiles.all(tile => tile.divisible_axes().is_empty())
    and outcomes.all(outcome => outcome is not :waiting)
  descents.map(descent => {
    not descent.is_going() and (is_spent or (newest is some(tile) and tile >= descent.tile_count))
  })
}

// A cut only counts once it's answered, so that asking for points doesn't change the dips.
fn box_length_around(ledger: Ledger, id: Size) -> List<(F64, F64)> {
  claim result.size == ledger.division.tiling.range.sides.size

  tiling = ledger.division.tiling
  point = ledger.point(id)
  lengths = tiling.lengths_at(point, tile => ledger.division.outcomes.is_answered(tile))
  region_around(point, tiling.range, lengths)
}

// The boxes' dips that aren't listed, because they were left or a better point is close. Of those
// that have the same value, `last_by_value` has the last.
pub type HiddenFloors { pub readonly ids: Set<Size>, last_by_value: Map<u64, Size> }
  claim every _, id in @last_by_value { @ids.has(id) }

pub fn HiddenFloors.new(ledger: Ledger, floors: [Size]) -> HiddenFloors {
  claim every id in result.ids { floors.has(id) }

  var last_by_value = Map<u64, Size>()
  for id in floors {
    invariant every _, last in last_by_value { floors.has(last) }

    last_by_value[bits_of(ledger.value(id))] = id
  }

  HiddenFloors { ids: Set.of(floors), last_by_value }
}

// Whether a point can stand for one of the floors. On level ground, the first point can hide one
// from farther than `separation`, by way of the others that tie with it.
pub fn HiddenFloors.has_one_at(self, ledger: Ledger, id: Size, separation: F64) -> Bool {
  claim if result {
    any floor in @ids { stands_for(ledger, id, floor, separation) }
  }

  if @last_by_value.get(bits_of(ledger.value(id))) is some(floor)
      and id <= floor
      and ledger.outcomes.value(floor) == ledger.outcomes.value(id) {
    return true
  }

  region = surroundings(ledger.point(id), ledger.division.tiling.range, separation)
  ledger.division.tiling.any_touching(region, tile => {
    floor = ledger.center_ids[tile]
    @ids.has(floor) and is_in(ledger.point(floor), region)
  })
}

// The claims above are written in these terms.

// Whether the boxes have gone on since each descent that left a point.
pub spec fn is_long_left(ledger: Ledger, descents: [Descent], id: Size) -> Bool {
  every descent in descents {
    if descent.has_left(id) { has_boxes_after(ledger, descent) }
  }
}

spec fn has_boxes_after(ledger: Ledger, descent: Descent) -> Bool {
  not descent.is_going()
    and ((any tile: Size {
      tile >= descent.tile_count and ledger.division.outcomes.is_answered(tile)
    }) or every tile in ledger.division.tiling.tiles { not tile.is_divisible() })
}

pub spec fn stands_for(ledger: Ledger, id: Size, floor: Size, separation: F64) -> Bool {
  ledger.outcomes.value(floor) == ledger.outcomes.value(id)
    or (ledger.point_of(id).size == ledger.division.tiling.range.sides.size
      and lies_in(
        ledger.point_of(floor),
        surroundings(ledger.point_of(id), ledger.division.tiling.range, separation),
      ))
}
