// A descent follows a smooth valley to the bottom, however many boxes came before it.

import boxsearch { Bounds }
import ./functions { finish, searched }

fn line_error(point: [F64]) -> F64 {
  var total = 0.0
  for year in 2010..=2020 {
    total += (point[0] + point[1] * F64(year) - (0.5 * F64(year) - 990.0)).powi(2)
  }

  total
}

test "a straight line is fitted after any budget" {
  (tolerance, budget) = each(
    (1e-8, 500),
    (1e-8, 13_000),
    (1e-8, 20_000),
    (1e-8, 100_000),
    (1e-6, 500),
    (1e-6, 1000),
    (1e-6, 13_000),
  )
  bounds = [Bounds { low: -1e5, high: 1e5 }, Bounds { low: -100.0, high: 100.0 }]
  var search = searched(bounds, budget, point => line_error(point))
  expect search.follow(1, tolerance: tolerance) == 1
  finish(edit search, point => line_error(point))
  descent = search.descents()[0]
  expect descent.status == :settled and descent.request_count <= 1000
  expect descent.lowest.point[1].is_near(0.5, 0.001)
}
