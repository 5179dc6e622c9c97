// A parameter that's on or beside a bound doesn't keep the others from the bottom.

import boxsearch { Descent, ScaledBounds, Search, Tolerance }
import ./functions { finish, on_scale, rosenbrock, rosenbrock_bounds }

const unit = ScaledBounds { low: 0.0, high: 1.0 }

fn descend(
  bounds: [ScaledBounds],
  budget: Size,
  tolerance: Tolerance,
  evaluate: fn([F64]) -> F64?,
) -> Descent {
  var search = Search.with_scales(bounds)
  search.run(budget, evaluate)
  expect search.follow(1, tolerance: tolerance) == 1
  finish(edit search, evaluate)
  search.descents()[0]
}

// Adds Rosenbrock's valley to a term in one more parameter, and expects a descent to settle.
fn settled_value(range: ScaledBounds, tolerance: Tolerance, term: fn(F64) -> F64?) -> F64 {
  bounds = [range] + on_scale(:plain, rosenbrock_bounds)
  descent = descend(bounds, 500, tolerance, point => (try term(point[0])) + rosenbrock(point[1..]))
  expect descent.status == :settled
  descent.lowest.value
}

test "a valley is followed when a tiny rate has already been found" {
  expect settled_value(unit, 1e-8, x => (x / 3e-9).ln().powi(2)) < 1e-4
}

test "a valley is followed when a parameter is best within a tolerance of its bound" {
  expect settled_value(unit, 1e-3, x => ((x - 3e-4) / (x + 3e-4)).powi(2)) < 0.05
}

test "a valley is followed beside a bound at which the function fails" {
  expect settled_value(unit, 1e-3, x => if x == 0.0 { none } else { x.sqrt() }) < 0.05

  decades = ScaledBounds { low: 1e-6, high: 1.0, scale: :log }
  expect settled_value(decades, 1e-4, x => if x == 1.0 { none } else { 1.0 - x }) < 0.05
}
