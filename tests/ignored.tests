// A parameter that the function ignores should cost little, though the user doesn't name it.

import boxsearch { Bounds, Search }
import random
import ./functions { Standard }
import ./helpers { cube }

// Whether a search gets within 0.01% of the minimum within a budget.
fn finds(lowest: F64, bounds: [Bounds], evaluate: fn([F64]) -> F64?, budget: Size = 5000) -> Bool {
  var search = Search(bounds)
  for _ in 0..budget {
    search.run(1, evaluate)
    if search.best() is some(best) and best.value - lowest <= 1e-4 * lowest.abs() { return true }
  }

  false
}

fn bowl(point: [F64]) -> F64 { 1.0 + (point[0] - 0.3).powi(2) + (point[1] - 0.7).powi(2) }

test "a standard function's minimum is found with up to four ignored parameters" {
  function = each(Standard.branin, :camel, :goldstein_price)
  (own, ignored) = (function.bounds(), cube(each(1..=4), 0.0, 1.0))
  expect finds(function.lowest, own + ignored, point => function.at(point))
  expect finds(function.lowest, ignored + own, point => function.at(point[ignored.size..]))
}

test "a bowl's minimum is found with up to four ignored parameters" {
  (own, ignored) = (cube(2, -5.0, 5.0), cube(each(1..=4), 0.0, 1.0))
  expect finds(1.0, own + ignored, point => bowl(point))
  expect finds(1.0, ignored + own, point => bowl(point[ignored.size..]))
}

test "a parameter that turns out to matter is searched as fast as the others" {
  bounds = cube(2 + each(1..=4), 0.0, 1.0)
  expect finds(-0.76, bounds, point => {
    (x, y) = (point[0], point[1])
    1.0 + (x - 0.2).powi(2) - 40.0 * max(0.0, x - 0.7) * max(0.0, y - 0.8)
  })
}

test "an ignored parameter costs little when the model fails in the middle of its range" {
  bounds = cube(2, -5.0, 5.0) + cube(4, 0.0, 1.0)
  axis = each(2..6)
  expect finds(1.0, bounds, point => if point[axis] > 0.3 { none } else { bowl(point) })
}

test "a chance failure isn't taken for an effect" {
  var calls = 0
  expect finds(1.0, cube(2, -5.0, 5.0) + cube(4, 0.0, 1.0), point => {
    calls += 1
    if calls % 5 == 1 { none } else { bowl(point) }
  })
}

// A pyramid's own parameters tie in places too, and a broken bowl fails just beside its lowest
// point.
type Shape = bowl | cone | pyramid | broken_bowl

// The minimum is 1, where both offsets are 0.
fn Shape.at(self, x: F64, y: F64) -> F64? {
  match self {
    :bowl => 1.0 + x * x + 3.0 * y * y + x * y
    :cone => 1.0 + 0.1 * x.hypot(y)
    :pyramid => 1.0 + 0.1 * max(x.abs(), y.abs())
    :broken_bowl => if x + y > 0.1 { none } else { 1.0 + x * x + y * y }
  }
}

// A shape's own parameters are at the positions x and y, among one to four others.
data Layout { bounds: List<Bounds>, x: Size, y: Size }

fn Layout.new(seed: u64) -> Layout {
  var rng = random.new(seed)
  var axes = List.filled_by(3 + rng.below(4), axis => axis)
  rng.shuffle(edit axes)

  var bounds = axes.map(_ => Bounds { low: -rng.float(), high: F64(10).powi(rng.below(20) - 5) })
  for axis in axes[..2] {
    low = -10.0 * rng.float()
    bounds[axis] = Bounds { low, high: low + 10.0 }
  }

  Layout { bounds, x: axes[0], y: axes[1] }
}

test "ignored parameters cost little, in any place and range" (shape: Shape, seed: u64) {
  Layout { bounds, x, y } = Layout(seed)

  // Where the model only works in a thin wedge or a small corner, the minimum is a narrow dip in an
  // unlucky place. That can take over 5,000 evaluations with no ignored parameters at all.
  is_unlucky = max(bounds[x].low, bounds[y].low) > -0.5 or bounds[x].low + bounds[y].low > -3.4
  if shape is :broken_bowl and is_unlucky { return }

  expect finds(1.0, bounds, point => shape.at(point[x], point[y]))
}

// Without its ignored parameters, this one takes 67,000 evaluations.
test "a minimum in a thin wedge among failures is still found" {
  Layout { bounds, x, y } = Layout(2744140129765805060)
  expect finds(1.0, bounds, point => Shape.broken_bowl.at(point[x], point[y]), budget: 10_000)
}

test "ignored parameters are noticed while the others have only led to failures" {
  own: List<Bounds> = [Bounds { low: -1.35, high: 8.65 }, Bounds { low: -0.7, high: 9.3 }]
  bounds = own + cube(each(1..=4), 0.0, 1.0)

  // Thousands of evaluations fail before the first one succeeds.
  expect finds(1.0, bounds, point => Shape.broken_bowl.at(point[0], point[1]), budget: 6000)
}
