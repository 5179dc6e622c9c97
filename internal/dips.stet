// Picks out the distinct dips among the points that have been evaluated.

import ./box_dips { are_box_dips, is_box_dip }
import ./descent { Descent }
import ./descents { are_up_to_date, best_is_kept, fit }
import ./ledger { Ledger }
import ./nearby { StepsByTile, has_better_nearby, is_best_nearby, lists_all, steps_by_tile }
import ./returning { HiddenFloors, is_long_left, lone_points, stands_for }

// Returns the id of the point at the bottom of each dip, lowest first. It's a descent's lowest
// point, or no tile that touches its own is lower, or it has come back after a descent left it. No
// better point is within `separation`.
//
// A center needs both tests. A large tile on a slope has no point near it, and a small one in a
// narrow valley may only touch tiles whose centers are up the valley's walls.
pub fn find(ledger: Ledger, descents: [Descent], separation: F64) -> List<Size> {
  proved require ledger.has_every_center(), fit(descents, ledger), are_up_to_date(descents, ledger)
  claim every id in result { is_bottom(ledger, descents, id, separation) }
  claim result.first() == ledger.outcomes.best_id

  steps = steps_by_tile(ledger)
  shown = box_dips.find(ledger)
  var bottoms = unbeaten(ledger, steps, low_points(ledger, descents, shown), separation)

  hidden = HiddenFloors(ledger, shown.filter(id => not bottoms.has(id)))
  for id in unbeaten(ledger, steps, lone_points(ledger, descents, steps), separation) {
    invariant every bottom in bottoms { is_bottom(ledger, descents, bottom, separation) }
    invariant if ledger.outcomes.best_id is some(best) { bottoms.has(best) }

    if hidden.has_one_at(ledger, id, separation) { bottoms.add(id) }
  }

  bottoms.keys().map(id => (ledger.value(id), id)).sorted().map(((_, id)) => id)
}

// Keeps the points that have no better one within `separation`.
fn unbeaten(ledger: Ledger, steps: StepsByTile, ids: Set<Size>, separation: F64) -> Set<Size> {
  proved require ledger.has_every_center(), lists_all(ledger, steps)
  proved require every id in ids { ledger.outcomes.value(id) is not none }
  claim every id in result { ids.has(id) and is_best_nearby(ledger, id, separation) }
  claim if ledger.outcomes.best_id is some(best) and ids.has(best) { result.has(best) }

  var kept = Set<Size>()
  for id in ids {
    invariant if ledger.outcomes.best_id is some(best) and ids.has(best) {
      kept.has(best) or _rest.has(best)
    }

    // A better point is usually very close, and looking there first avoids a crowded dip's others.
    is_beaten =
      [1e-6, 1e-4, 1e-2, 1.0].any(scale => has_better_nearby(ledger, steps, id, scale * separation))
    prove is_beaten or is_best_nearby(ledger, id, separation)
    if not is_beaten { kept.add(id) }
  }

  kept
}

// A descent's lowest point takes the place of its start, which may be an earlier one's lowest.
fn low_points(ledger: Ledger, descents: [Descent], shown: [Size]) -> Set<Size> {
  proved require fit(descents, ledger),
    are_up_to_date(descents, ledger),
    are_box_dips(ledger, shown)
  claim every id in result { is_low_point(ledger, descents, id) }

  claim if ledger.outcomes.best_id is some(best) { result.has(best) }

  proof best_is_kept(descents, ledger)
  var ids = Set.of(shown)
  for at, descent in descents {
    invariant every id in ids { is_candidate(ledger, descents, id) }
    invariant if ledger.outcomes.best_id is some(best) {
      ids.has(best) or any later in at..descents.size { descents[later].lowest == best }
    }

    ids.add(descent.lowest)
  }

  for at, descent in descents {
    invariant every id in ids {
      is_candidate(ledger, descents, id) and every done in 0..at { not descents[done].has_left(id) }
    }

    if descent.lowest != descent.start { _ = ids.swap_remove(descent.start) }
  }

  ids
}

// The claims above are written in these terms.

// Whether no better point is close to a point, and it's either a low point or one that has
// returned.
pub spec fn is_bottom(ledger: Ledger, descents: [Descent], id: Size, separation: F64) -> Bool {
  (is_low_point(ledger, descents, id) or has_returned(ledger, descents, id, separation))
    and is_best_nearby(ledger, id, separation)
}

// Whether the boxes have gone on since a point was left, and have a dip that's close or level.
spec fn has_returned(ledger: Ledger, descents: [Descent], id: Size, separation: F64) -> Bool {
  is_long_left(ledger, descents, id) and any dip: Size {
    is_box_dip(ledger, dip) and stands_for(ledger, id, dip, separation)
  }
}

// Whether a point is a descent's lowest or the tiles don't lead downhill from it, and no descent
// has left it behind.
spec fn is_low_point(ledger: Ledger, descents: [Descent], id: Size) -> Bool {
  is_candidate(ledger, descents, id) and every descent in descents { not descent.has_left(id) }
}

spec fn is_candidate(ledger: Ledger, descents: [Descent], id: Size) -> Bool {
  ledger.outcomes.value(id) is not none
    and (is_box_dip(ledger, id) or any descent in descents { descent.lowest == id })
}
