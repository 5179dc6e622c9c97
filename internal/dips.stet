// Decides which points are listed as dips.

import ./box_dips { are_box_dips, is_box_dip }
import ./descent { Descent }
import ./descents { are_up_to_date, best_is_kept, fit }
import ./ledger { Ledger }
import ./left_starts { LeftStarts, are_left_starts }
import ./nearby { is_best_nearby, steps_by_tile, unbeaten }
import ./returning { UnlistedDips, has_returned }

// Returns the id of the point at the bottom of each dip, lowest first. It's a descent's lowest
// point, or no tile that touches its own is lower, or it has come back after a descent left it. No
// better point is within `separation`.
//
// A center needs both tests. A large tile on a slope has no point near it, and a small one in a
// narrow valley may only touch tiles whose centers are up the valley's walls.
pub fn find(ledger: Ledger, descents: [Descent], separation: F64) -> List<Size> {
  proved require ledger.has_every_center(), fit(descents, ledger), are_up_to_date(descents, ledger)
  claim every id in result { is_bottom(ledger, descents, id, separation) }
  claim result.first() == ledger.outcomes.best_index

  steps = steps_by_tile(ledger)
  shown = box_dips.find(ledger)
  left = left_starts.find(descents)
  var bottoms = unbeaten(ledger, steps, low_points(ledger, descents, shown, left), separation)

  unlisted = UnlistedDips(ledger, shown.filter(id => not bottoms.has(id)))
  bottoms.extend(returning.find(ledger, descents, left, steps, unlisted, separation))
  prove if ledger.outcomes.best_index is some(best) { bottoms.has(best) }
  prove every id in bottoms { is_bottom(ledger, descents, id, separation) }

  bottoms.keys().map(id => (ledger.value(id), id)).sorted().map(((_, id)) => id)
}

// Returns the boxes' dips and the descents' lowest points, apart from those that have been left.
fn low_points(ledger: Ledger, descents: [Descent], shown: [Size], left: LeftStarts) -> Set<Size> {
  proved require fit(descents, ledger), are_up_to_date(descents, ledger)
  proved require are_box_dips(ledger, shown), are_left_starts(descents, left)
  claim every id in result { is_low_point(ledger, descents, id) }
  claim if ledger.outcomes.best_index is some(best) { result.has(best) }

  proof best_is_kept(descents, ledger)
  var ids = Set.of(shown)
  for at, descent in descents {
    invariant every id in ids { is_candidate(ledger, descents, id) }
    invariant if ledger.outcomes.best_index is some(best) {
      ids.has(best) or any later in at..descents.size { descents[later].lowest == best }
    }

    ids.add(descent.lowest)
  }

  ids.retain(id => not left.has(id))
  ids
}

// The claims above are written in these terms.

// Whether no better point is close to a point, and it's either a low point or one that has
// returned.
pub spec fn is_bottom(ledger: Ledger, descents: [Descent], id: Size, separation: F64) -> Bool {
  (is_low_point(ledger, descents, id) or has_returned(ledger, descents, id, separation))
    and is_best_nearby(ledger, id, separation)
}

// Whether a point is a descent's lowest or the tiles don't lead downhill from it, and no descent
// has left it behind.
spec fn is_low_point(ledger: Ledger, descents: [Descent], id: Size) -> Bool {
  is_candidate(ledger, descents, id) and every descent in descents { not descent.has_left(id) }
}

spec fn is_candidate(ledger: Ledger, descents: [Descent], id: Size) -> Bool {
  ledger.outcomes.value(id) is not none
    and (is_box_dip(ledger, id) or any descent in descents { descent.lowest == id })
}
