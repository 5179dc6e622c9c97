// A parameter that the function ignores should cost little, though the user doesn't name it.

import boxsearch { Bounds, Search }
import random
import ./functions { Standard, cube }

// Whether a search gets within 0.01% of the minimum by 5,000 evaluations.
fn finds(lowest: F64, bounds: [Bounds], evaluate: fn([F64]) -> F64?) -> Bool {
  var search = Search(bounds)
  for _ in 0..5000 {
    search.run(1, evaluate)
    if search.best() is some(best) and best.value - lowest <= 1e-4 * lowest.abs() { return true }
  }

  false
}

fn bowl(point: [F64]) -> F64 { 1.0 + (point[0] - 0.3).powi(2) + (point[1] - 0.7).powi(2) }

test "a standard function's minimum is found with up to four ignored parameters" {
  function = each(Standard.branin, :camel, :goldstein_price)
  (own, ignored) = (function.bounds(), cube(each(1..=4), 0.0, 1.0))
  expect finds(function.lowest, own + ignored, point => function.at(point))
  expect finds(function.lowest, ignored + own, point => function.at(point[ignored.size..]))
}

test "a bowl's minimum is found with up to four ignored parameters" {
  (own, ignored) = (cube(2, -5.0, 5.0), cube(each(1..=4), 0.0, 1.0))
  expect finds(1.0, own + ignored, point => bowl(point))
  expect finds(1.0, ignored + own, point => bowl(point[ignored.size..]))
}

// A pyramid's own parameters tie in places too, and a broken bowl fails just beside its lowest
// point.
type Shape = bowl | cone | pyramid | broken_bowl

// The minimum is 1, where both offsets are 0.
fn Shape.at(self, x: F64, y: F64) -> F64? {
  match self {
    :bowl => 1.0 + x * x + 3.0 * y * y + x * y
    :cone => 1.0 + 0.1 * x.hypot(y)
    :pyramid => 1.0 + 0.1 * max(x.abs(), y.abs())
    :broken_bowl => if x + y > 0.1 { none } else { 1.0 + x * x + y * y }
  }
}

test "ignored parameters cost little, wherever they stand and whatever their bounds" (
  shape: Shape,
  seed: u64,
) {
  var rng = random.new(seed)
  var axes = List.filled_by(3 + rng.below(4), axis => axis)
  rng.shuffle(edit axes)

  var bounds = axes.map(_ => Bounds { low: -rng.float(), high: F64(10).powi(rng.below(20) - 5) })
  for axis in axes[..2] {
    low = -10.0 * rng.float()
    bounds[axis] = Bounds { low, high: low + 10.0 }
  }

  expect finds(1.0, bounds, point => shape.at(point[axes[0]], point[axes[1]]))
}
