// A descent follows a smooth valley to the bottom, however many boxes came before it.

import boxsearch { Bounds }
import math { tau }
import random
import ./helpers { cube, distance, finish, follow_one, searched }

fn line_error(point: [F64]) -> F64 {
  var total = 0.0
  for year in 2010..=2020 {
    total += (point[0] + point[1] * F64(year) - (0.5 * F64(year) - 990.0)).powi(2)
  }

  total
}

test "a straight line is fitted after any budget" {
  (tolerance, budget) = each(
    (1e-8, 500),
    (1e-8, 13_000),
    (1e-8, 20_000),
    (1e-8, 100_000),
    (1e-6, 500),
    (1e-6, 1000),
    (1e-6, 13_000),
  )
  bounds = [Bounds { low: -1e5, high: 1e5 }, Bounds { low: -100.0, high: 100.0 }]
  var search = searched(bounds, budget, point => line_error(point))
  descent = follow_one(edit search, point => line_error(point), tolerance)
  expect descent.status == :settled and descent.request_count <= 1000
  expect descent.lowest.point[1].is_near(0.5, 0.001)
}

// A quadratic whose curvatures go from 1 to `narrowness`, along axes that are mirrored in a plane.
data Valley { bottom: List<F64>, normal: List<F64>, narrowness: F64 }

fn Valley.new(edit rng: random.Rng, size: Size, narrowness: F64) -> Valley {
  Valley {
    bottom: List.filled_by(size, _ => 0.1 + 0.8 * rng.float()),
    normal: List.filled_by(size, _ => rng.float() - 0.5),
    narrowness,
  }
}

fn Valley.at(self, point: [F64]) -> F64 {
  offsets = List.filled_by(point.size, axis => point[axis] - @bottom[axis])
  across = List.filled_by(point.size, axis => offsets[axis] * @normal[axis]).sum()
  var total = 0.0
  for axis, offset in offsets {
    mirrored = offset - 2.0 * across * @normal[axis] / @normal.sum(x => x * x)
    total += @narrowness.pow(F64(axis) / F64(point.size - 1)) * mirrored.powi(2)
  }

  total
}

test "a descent reaches the bottom of a tilted valley, whatever its width and the budget" {
  var rng = random.new(u64(each(0..60)))
  size = 2 + rng.below(2)
  narrowness = F64(10).pow(2.0 + 4.0 * rng.float())
  valley = Valley(edit rng, size, narrowness)
  boxed = searched(cube(size, 0.0, 1.0), 20 << rng.below(10), point => valley.at(point))
  for tolerance in [1e-8, 1e-6, 1e-4] {
    var search = copy boxed
    descent = follow_one(edit search, point => valley.at(point), tolerance)
    expect descent.status == :settled
    expect distance(descent.lowest.point, valley.bottom) <= 10.0 * tolerance
  }
}

test "ever finer tolerances finish a valley that was too narrow" {
  var rng = random.new(1), short_count = 0
  for _ in 0..10 {
    valley = Valley(edit rng, 4, 1e8)
    var search = searched(cube(4, 0.0, 1.0), 300, point => valley.at(point))
    for tolerance in [1e-4, 1e-7, 1e-10] {
      _ = follow_one(edit search, point => valley.at(point), tolerance, allowance: 50_000)
    }

    [first, _, last] = search.descents() else panic("there are three descents")
    if distance(first.lowest.point, valley.bottom) > 0.01 { short_count += 1 }
    expect distance(last.lowest.point, valley.bottom) <= 1e-8
  }

  expect short_count > 0
}

fn rastrigin(point: [F64]) -> F64 { point.sum(x => 10.0 + x * x - 10.0 * (tau * x).cos()) }

test "descents in round dips are cheap, and each keeps to its own" {
  var search = searched(cube(2, -5.12, 5.3), 20_000, point => rastrigin(point))
  expect search.dips().size == 121 and search.follow(200) == 121
  finish(edit search, point => rastrigin(point))
  expect search.descents().all(descent => descent.status is :settled)
  expect search.request_count() <= 35_000 and search.dips().size == 121
}
