// Brings back a point that a descent has left, once the boxes show that it's in a dip of its own.
//
// Such a point is no dip at first, but it still beats the points around it. If it's the very bottom
// it always will, so the dip would be lost. That goes for a step on the way as well as a start.
//
// It comes back on the three conditions in README.md:
// 1. A box that was cut after the descent ended has been answered (`BoxProgress.has_box_after`).
// 2. The boxes have a dip there that isn't listed (`UnlistedDips.has_one_close_or_level`).
// 3. No better point is within the separation (`unbeaten`), or within one length of the point's box
//    (`is_best_within_box_length`).

import ./box_dips { is_box_dip }
import ./descent { Descent }
import ./ledger { Ledger, bits_of }
import ./left_starts { LeftStarts, are_left_starts }
import ./nearby {
  StepsByTile, has_better_in, is_best_nearby, is_in, lies_in, lists_all, region_around,
  surroundings, unbeaten,
}

// Returns the ids of the points that come back.
pub fn find(
  ledger: Ledger,
  descents: [Descent],
  left: LeftStarts,
  steps: StepsByTile,
  unlisted: UnlistedDips,
  separation: F64,
) -> List<Size> {
  proved require ledger.has_every_center(), lists_all(ledger, steps)
  proved require are_left_starts(descents, left),
    every id in unlisted.ids { is_box_dip(ledger, id) }
  claim every id in result {
    has_returned(ledger, descents, id, separation) and is_best_nearby(ledger, id, separation)
  }

  progress = BoxProgress(ledger)
  var ids = Set<Size>()
  for descent in descents {
    invariant every kept in ids {
      ledger.outcomes.value(kept) is not none and has_box_since_left(ledger, descents, kept)
    }

    if not progress.has_box_after(descent) { continue }

    lowest = ledger.point(descent.lowest)
    for id in [descent.start] + descent.steps {
      invariant every kept in ids {
        ledger.outcomes.value(kept) is not none and has_box_since_left(ledger, descents, kept)
      }

      if not is_best_within_box_length(ledger, steps, id, lowest) { continue }

      // Other descents may have started from the same point, and it waits for them too.
      if left.get(id) is some(leavers)
          and leavers.any(at => not progress.has_box_after(descents[at])) {
        continue
      }

      prove has_box_since_left(ledger, descents, id)
      ids.add(id)
    }
  }

  unbeaten(ledger, steps, ids, separation)
    .keys()
    .filter(id => unlisted.has_one_close_or_level(ledger, id, separation))
}

// How far the boxes have got, by tile id. They're finished once all are answered and none can be
// cut.
type BoxProgress { newest_answered: Size?, is_finished: Bool }

fn BoxProgress.new(ledger: Ledger) -> BoxProgress {
  claim every descent: Descent {
    if result.has_box_after(descent) { has_later_box(ledger, descent) }
  }

  tile_outcomes = ledger.division.tile_outcomes.all
  BoxProgress {
    newest_answered: tile_outcomes.find_last_where(outcome => outcome is not :waiting),
    is_finished: ledger.division.tiling.tiles.all(tile => tile.divisible_axes().is_empty())
      and tile_outcomes.all(outcome => outcome is not :waiting),
  }
}

// Whether a descent has ended, and a box that was cut later has been answered. With no box to come,
// waiting for one would lose the dip.
fn BoxProgress.has_box_after(self, descent: Descent) -> Bool {
  not descent.is_going()
    and (@is_finished or (@newest_answered is some(tile_id) and tile_id >= descent.tile_count))
}

// The boxes' dips that aren't listed, because they were left or a better point is close. Of those
// that have the same value, `last_by_value` has the last.
pub type UnlistedDips { pub readonly ids: Set<Size>, last_by_value: Map<u64, Size> }
  claim every _, id in @last_by_value { @ids.has(id) }

pub fn UnlistedDips.new(ledger: Ledger, dips: [Size]) -> UnlistedDips {
  claim every id in result.ids { dips.has(id) }

  var last_by_value = Map<u64, Size>()
  for id in dips {
    invariant every _, last in last_by_value { dips.has(last) }

    last_by_value[bits_of(ledger.value(id))] = id
  }

  UnlistedDips { ids: Set.of(dips), last_by_value }
}

// Whether one of the dips is within `separation` of a point, or is later and has the same value. On
// level ground, the first point can hide one from farther away, by way of the others that tie with
// it.
fn UnlistedDips.has_one_close_or_level(self, ledger: Ledger, id: Size, separation: F64) -> Bool {
  claim if result {
    any dip in @ids { are_close_or_level(ledger, id, dip, separation) }
  }

  if @last_by_value.get(bits_of(ledger.value(id))) is some(dip)
      and id <= dip
      and ledger.outcomes.value(dip) == ledger.outcomes.value(id) {
    return true
  }

  region = surroundings(ledger.point(id), ledger.range(), separation)
  ledger.division.tiling.any_touching(region, tile_id => {
    dip = ledger.center_ids[tile_id]
    @ids.has(dip) and is_in(ledger.point(dip), region)
  })
}

// Whether a point has a value, and no better one is within the length of the box that it's in. Any
// nearer, and the boxes couldn't tell the two apart.
fn is_best_within_box_length(ledger: Ledger, steps: StepsByTile, id: Size, lowest: [F64]) -> Bool {
  proved require ledger.has_every_center(), lists_all(ledger, steps)

  if ledger.outcomes.value(id) is none { return false }

  // Most steps are beside their descent's lowest point, which spares a search.
  region = box_length_around(ledger, id)
  not is_in(lowest, region) and not has_better_in(ledger, steps, id, region)
}

// A cut only counts once it's answered, so that asking for points doesn't change the dips.
fn box_length_around(ledger: Ledger, id: Size) -> List<(F64, F64)> {
  claim result.size == ledger.range().sides.size

  tiling = ledger.division.tiling
  point = ledger.point(id)
  lengths = tiling.lengths_at(point, tile_id => ledger.division.tile_outcomes.is_answered(tile_id))
  region_around(point, ledger.range(), lengths)
}

// The claims above are written in these terms.

// Whether the boxes have gone on since a point was left, and have a dip that's close or level.
pub spec fn has_returned(ledger: Ledger, descents: [Descent], id: Size, separation: F64) -> Bool {
  has_box_since_left(ledger, descents, id) and any dip: Size {
    is_box_dip(ledger, dip) and are_close_or_level(ledger, id, dip, separation)
  }
}

spec fn has_box_since_left(ledger: Ledger, descents: [Descent], id: Size) -> Bool {
  every descent in descents {
    if descent.has_left(id) { has_later_box(ledger, descent) }
  }
}

spec fn has_later_box(ledger: Ledger, descent: Descent) -> Bool {
  not descent.is_going()
    and ((any tile_id: Size {
      tile_id >= descent.tile_count and ledger.division.tile_outcomes.is_answered(tile_id)
    }) or every tile in ledger.division.tiling.tiles { not tile.is_divisible() })
}

spec fn are_close_or_level(ledger: Ledger, id: Size, dip: Size, separation: F64) -> Bool {
  ledger.outcomes.value(dip) == ledger.outcomes.value(id)
    or (ledger.point_of(id).size == ledger.range().sides.size
      and lies_in(
        ledger.point_of(dip),
        surroundings(ledger.point_of(id), ledger.range(), separation),
      ))
}
