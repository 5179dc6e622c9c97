// What follows from a limit on how steep the function is (a Lipschitz constant).

import ./outcomes { Outcomes }
import ./tiling { Tile, Tiling }

// How far the function's own rounding may throw a value off, as a fraction of the numbers involved.
// Without it, two points that are a few floats apart would disprove a limit that's exactly right.
const noise = 1e-12

pub type Steepness = F64 where it >= 0.0

// The function's slope between two points that were evaluated is over the limit.
pub data TooSteep { slope: F64, from: List<F64>, to: List<F64> }

TooSteep is Shown {
  fn text(self) -> Text {
    "the slope from {@from} to {@to} is {@slope}, which is over the limit"
  }
}

// Compares each point with the best one, and with the one whose tile it was cut from. Comparing all
// pairs would take quadratic time.
pub fn check(tiling: Tiling, outcomes: Outcomes, limit: Steepness) fails TooSteep {
  position_noise = tiling.range.sides.sum(side => noise * max(side.low.abs(), side.high.abs()))
  for id, tile in tiling.tiles {
    value = outcomes.value(id) else continue
    for partner in [tiling.parent(id), outcomes.best_id] {
      other_id = partner else continue
      other_value = outcomes.value(other_id) else continue
      other = tiling.tiles[other_id]
      (rise, run) = ((value - other_value).abs(), between_centers(tile, other))
      if rise > limit * (run + position_noise) + noise * max(value.abs(), other_value.abs()) {
        fail TooSteep { slope: rise / run, from: tile.center(), to: other.center() }
      }
    }
  }
}

// Returns the least that the function could be in any tile, or none if no value is known.
pub fn lower_bound(tiling: Tiling, outcomes: Outcomes, limit: Steepness) -> F64? {
  best_id = try outcomes.best_id
  var lowest = F64.infinity()
  for id in 0..tiling.tiles.size {
    var floor = -F64.infinity()
    for witness in [Size(id), best_id] {
      floor = max(floor, floor_from(tiling, outcomes, witness, id, limit))
    }

    // A tile with no value may still hold the minimum, so it relies on the values around it. There
    // can be thousands, so this stops once one shows that the tile doesn't decide the answer.
    if floor < lowest and outcomes.value(id) is none {
      _ = any_around(tiling, id, witness => {
        floor = max(floor, floor_from(tiling, outcomes, witness, id, limit))
        floor >= lowest
      })
    }

    lowest = min(lowest, floor)
  }

  lowest
}

// Returns the least that the function could be in a tile, going by its value at one point.
fn floor_from(
  tiling: Tiling,
  outcomes: Outcomes,
  witness: Size,
  id: Size,
  limit: Steepness,
) -> F64 {
  value = outcomes.value(witness) else return -F64.infinity()
  distance = to_farthest_corner(tiling.tiles[witness], tiling.tiles[id])

  // The other factor may be infinite, and 0 times that is a NaN.
  if limit == 0.0 or distance == 0.0 { return value }

  drop = rounded_up(limit * distance)
  (value - drop).nextafter(-F64.infinity())
}

// Whether one of a tile's ancestors, or a tile that touches it, passes a test.
fn any_around(tiling: Tiling, id: Size, matches: fn(Size) -> Bool) -> Bool {
  var child = id
  while tiling.parent(child) is some(parent) {
    if matches(parent) { return true }
    child = parent
  }

  tiling.any_touching(tiling.tiles[id].edges(), matches)
}

fn between_centers(a: Tile, b: Tile) -> F64 {
  var distance = 0.0
  for axis, side in a.sides {
    distance = distance.hypot(side.center - b.sides[axis].center)
  }

  distance
}

// Measures from one tile's center to another's farthest corner, and never comes out short.
fn to_farthest_corner(from: Tile, to: Tile) -> F64 {
  var distance = 0.0
  for axis, side in to.sides {
    center = from.sides[axis].center
    distance = rounded_up(distance.hypot(max(center - side.low, side.high - center)))
  }

  distance
}

// Makes up for a few roundings in a number that isn't negative.
fn rounded_up(x: F64) -> F64 { (x * (1.0 + 4.0 * F64.epsilon())).nextafter(F64.infinity()) }
