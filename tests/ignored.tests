// A parameter that the function ignores should cost little, though the user doesn't name it.

import boxsearch { Bounds, Search }
import ./functions { Standard, cube }

// Whether a search gets within 0.01% of the minimum by 5,000 evaluations.
fn finds(lowest: F64, bounds: [Bounds], evaluate: fn([F64]) -> F64?) -> Bool {
  var search = Search(bounds)
  for _ in 0..5000 {
    search.run(1, evaluate)
    if search.best() is some(best) and best.value - lowest <= 1e-4 * lowest.abs() { return true }
  }

  false
}

fn bowl(point: [F64]) -> F64 { 1.0 + (point[0] - 0.3).powi(2) + (point[1] - 0.7).powi(2) }

test "a standard function's minimum is found with up to four ignored parameters" {
  function = each(Standard.branin, :camel, :goldstein_price)
  (own, ignored) = (function.bounds(), cube(each(1..=4), 0.0, 1.0))
  expect finds(function.lowest, own + ignored, point => function.at(point))
  expect finds(function.lowest, ignored + own, point => function.at(point[ignored.size..]))
}

test "a bowl's minimum is found with up to four ignored parameters" {
  (own, ignored) = (cube(2, -5.0, 5.0), cube(each(1..=4), 0.0, 1.0))
  expect finds(1.0, own + ignored, point => bowl(point))
  expect finds(1.0, ignored + own, point => bowl(point[ignored.size..]))
}
