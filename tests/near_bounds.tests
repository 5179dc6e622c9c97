// A parameter that's on or beside a bound doesn't keep the others from the bottom.

import boxsearch { ScaledBounds, Search, Tolerance }
import random
import ./caller { fraction_of }
import ./functions { rosenbrock, rosenbrock_bounds }
import ./helpers { cube, follow_one, on_scale, searched }

const unit = ScaledBounds { low: 0.0, high: 1.0 }

fn plus_valley(term: F64?, point: [F64]) -> F64? { (try term) + rosenbrock(point[1..]) }

// Adds Rosenbrock's valley to a term in one more parameter, and expects a descent to settle.
fn settled_value(range: ScaledBounds, tolerance: Tolerance, term: fn(F64) -> F64?) -> F64 {
  var search = Search.with_scales([range] + on_scale(:plain, rosenbrock_bounds))
  search.run(500, point => plus_valley(term(point[0]), point))
  descent = follow_one(edit search, point => plus_valley(term(point[0]), point), tolerance)
  expect descent.status == :settled
  descent.lowest.value
}

test "a valley is followed when a tiny rate has already been found" {
  expect settled_value(unit, 1e-8, x => (x / 3e-9).ln().powi(2)) < 1e-4
}

test "a valley is followed when a parameter is best within a tolerance of its bound" {
  expect settled_value(unit, 1e-3, x => ((x - 3e-4) / (x + 3e-4)).powi(2)) < 0.05
}

test "a valley is followed beside a bound at which the function fails" {
  expect settled_value(unit, 1e-3, x => if x == 0.0 { none } else { x.sqrt() }) < 0.05

  decades = ScaledBounds { low: 1e-6, high: 1.0, scale: :log }
  expect settled_value(decades, 1e-4, x => if x == 1.0 { none } else { 1.0 - x }) < 0.05
}

// How the value depends on a parameter's distance from its bound, as a fraction of the range.
type Edge = best_on_it(F64) | fails_on_it(F64) | best_at(F64)

fn Edge.at(self, gap: F64) -> F64? {
  match self {
    :best_on_it(power) => gap.pow(power)
    :fails_on_it(power) => if gap == 0.0 { none } else { gap.pow(power) }
    :best_at(best) => (gap / best).ln().powi(2)
  }
}

// The first parameter meets its bound at an edge, and the others are in a bowl that it tilts.
data Basin {
  range: ScaledBounds,
  bound: F64,
  edge: Edge,
  weight: F64,
  tilt: F64,
  bottom: List<F64>,
  constant: F64,
}

fn Basin.at(self, point: [F64]) -> F64? {
  gap = (fraction_of(point[0], @range) - fraction_of(@bound, @range)).abs()
  var value = @constant + @weight * (try @edge.at(gap))
  for at, x in @bottom { value += (point[at + 1] - x + @tilt * gap).powi(2) }
  value
}

test "the other parameters go to the bottom, whatever one does at its bound" {
  var rng = random.new(u64(each(0..40)))
  tolerance = each(1e-8, 1e-6, 1e-4)
  power = [0.2, 0.5, 1.0][rng.below(3)]
  edge = each(Edge.best_on_it(power), :fails_on_it(power), :best_at(tolerance * rng.float()))
  range = [unit, ScaledBounds { low: 1e-6, high: 1.0, scale: :log }][rng.below(2)]
  bound = [range.low, range.high][rng.below(2)]
  (weight, tilt) = (F64(10).pow(2.0 * rng.float()), 4.0 * rng.float() - 2.0)
  bottom = List.filled_by(1 + rng.below(2), _ => 0.1 + 0.8 * rng.float())

  // With a constant added, points that are very near the bound tie with it.
  constant = [0.0, 100.0][rng.below(2)]
  basin = Basin { range, bound, edge, weight, tilt, bottom, constant }
  var search = Search.with_scales([range] + bottom.map(_ => unit))
  search.run(1 << rng.below(13), point => basin.at(point))
  descent = follow_one(edit search, point => basin.at(point), tolerance)

  expect descent.status == :settled
  expect (descent.lowest.point[0] == bound) == (edge is :best_on_it(_))
  for at, x in bottom {
    expect descent.lowest.point[at + 1].is_near(x, 1e-6 + 10.0 * tolerance)
  }
}

fn narrow_valley(slope: F64, point: [F64]) -> F64 {
  (point[0] - 0.01).powi(2) + 1e6 * (point[1] - 0.6 + slope * point[0]).powi(2)
}

test "a descent follows a narrow valley to a bottom that's just short of a bound" {
  (slope, tolerance) = (each(0.01, 0.1, 1.0), each(1e-8, 1e-6, 1e-4))
  var search =
    searched(cube(2, 0.0, 1.0), each(10, 100, 1000, 10_000), point => narrow_valley(slope, point))
  descent = follow_one(edit search, point => narrow_valley(slope, point), tolerance)
  expect descent.status == :settled and descent.lowest.point[0].is_near(0.01, 10.0 * tolerance)
}

fn ramp(bottom: F64, point: [F64]) -> F64 {
  30.0 * point[0] + (point[1] - bottom + point[0]).powi(2)
}

test "a descent doesn't crawl along a bound that its minimum is on" {
  bottom = F64(each(1..20)) / 20.0
  var search =
    searched(cube(2, 0.0, 1.0), each(100, 200, 300, 400, 500), point => ramp(bottom, point))
  descent = follow_one(edit search, point => ramp(bottom, point))
  expect descent.status == :settled and descent.request_count <= 300
  expect descent.lowest.point is [x, y] and x == 0.0 and y.is_near(bottom, 1e-7)
}
