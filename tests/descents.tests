// Where descents end up, on valleys, bounds, failures and coarse floats.

import boxsearch { Bounds, Sample, Search }
import ./functions { bowl_cut_short }
import ./helpers { cube, follow_one, searched }

fn two_decays(parameters: [F64], time: F64) -> F64 {
  [a, b, c, d] = parameters else panic("the model has four parameters")
  a * (-b * time).exp() + c * (-d * time).exp()
}

fn decay_error(point: [F64]) -> F64 {
  var errors = 0.0, total = 0.0
  for time in [0.25, 0.5, 1.0, 2.0, 4.0, 8.0, 12.0, 24.0, 48.0, 96.0] {
    measured = two_decays([8.0, 1.3, 2.0, 0.02], time)
    errors += (two_decays(point, time) - measured).powi(2)
    total += measured.powi(2)
  }

  (errors / total).sqrt()
}

test "descents finish a fit of two decays" {
  (amount, rate) = (Bounds { low: 0.1, high: 100.0 }, Bounds { low: 0.0001, high: 100.0 })
  budget = each(500, 200, 1000)
  var search = searched([amount, rate, amount, rate], budget, point => decay_error(point))
  dips = search.dips()
  expect search.follow(3) == min(3, dips.size)
  search.run(8000 - budget, point => decay_error(point))
  expect search.best() is some(best) and best.value < 1e-5
}

test "a descent lands exactly on a bound, beside a fixed parameter and an ignored one" {
  bounds = cube(2, 0.0, 1.0) + cube(1, 7.0, 7.0) + cube(1, 0.0, 1.0)
  edge = each(0.0, 1.0)
  var search = searched(bounds, each(50, 1, 500), point => valley_to(edge, point))
  descent = follow_one(edit search, point => valley_to(edge, point))
  expect descent.status == :settled
  expect descent.lowest.point is [x, y, z, _] and x == edge and (y - 0.4).abs() <= 1e-5 and z == 7.0
}

fn valley_to(edge: F64, point: [F64]) -> F64 {
  x = (point[0] - edge).abs()
  (x + 1.0).powi(2) + 100.0 * (point[1] - x - 0.4).powi(2)
}

test "a descent closes in on a minimum at the edge of where the function works" {
  var search = searched(cube(2, 0.0, 1.0), 50, bowl_cut_short)
  _ = follow_one(edit search, bowl_cut_short)
  expect search.best() is some(best) and (best.value - 1.01).abs() <= 1e-5
}

test "a descent among nothing but failures settles at its start" {
  var search = searched(cube(1, 0.0, 1.0), 1, _ => 2.0), points = List<F64>()
  _ = follow_one(edit search, point => {
    points.push(point[0])
    none
  }, tolerance: 0.25)

  start = Sample { point: [0.5], value: 2.0 }
  expect search.descents() is [descent] and descent.status == :settled and descent.lowest == start
  expect points.has(0.25) and points.has(0.75)
  expect search.dips() == [start]
  expect search.lower_bound(1.0) is some(bound) and 1.5 - 1e-12 <= bound <= 1.5
}

test "boxes and a descent share their points where only whole numbers exist" {
  low = F64(2).powi(52)
  var search = Search(cube(1, low, low + 40.0)), points = List<F64>()
  for budget in [3, 100] {
    if budget == 100 { expect search.follow(1, tolerance: each(0.025, 1e-8)) == 1 }
    search.run(budget, point => {
      expect not points.has(point[0])
      points.push(point[0])
      (point[0] - (low + 11.0)).abs()
    })
  }

  descent = search.descents()[0]
  expect search.ask() == []
  expect descent.status == :settled and descent.lowest == Sample { point: [low + 11.0], value: 0.0 }
  expect search.boxes().size == 13 and search.boxes().all(box => box.value is not none)
  expect search.boxes().count(box => box.center == [low + 11.0]) == 1
}
