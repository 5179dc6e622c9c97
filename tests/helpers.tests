// Helpers for setting up a search and driving it. This file has no tests of its own.

import boxsearch { Bounds, Descent, Scale, ScaledBounds, Search, Tolerance }

pub type Finite = F64 where it.is_finite()

// With so few heights, many points tie.
pub type Height = Int where 0 <= it <= 4

pub const uneven_bounds: List<Bounds> = [
  Bounds { low: 0.0, high: 10.0 },
  Bounds { low: -3000.0, high: 500.0 },
  Bounds { low: 0.01, high: 0.02 },
  Bounds { low: 7.0, high: 7.0 },
  Bounds { low: -9.0, high: -8.0 },
]

pub fn distance(a: [F64], b: [F64]) -> F64 {
  List.filled_by(a.size, axis => (a[axis] - b[axis]).powi(2)).sum().sqrt()
}

pub fn cube(size: Size, low: F64, high: F64) -> List<Bounds> {
  List.filled(size, Bounds { low, high })
}

pub fn on_scale(scale: Scale, bounds: [Bounds]) -> List<ScaledBounds> {
  bounds.map(range => ScaledBounds { low: range.low, high: range.high, scale })
}

pub fn log_search(low: F64, high: F64) -> Search {
  Search.with_scales([ScaledBounds { low, high, scale: :log }])
}

pub fn searched(bounds: [Bounds], budget: Size, evaluate: fn([F64]) -> F64?) -> Search {
  var search = Search(bounds)
  search.run(budget, evaluate)
  search
}

// Runs a search, and returns the points that it evaluated.
pub fn run_for_points(
  edit search: Search,
  budget: Size,
  evaluate: fn([F64]) -> F64?,
) -> List<List<F64>> {
  var points = List<List<F64>>()
  search.run(budget, point => {
    points.push(point)
    evaluate(point)
  })

  points
}

pub fn is_descending(search: Search) -> Bool {
  search.descents().any(descent => descent.status is :going)
}

// Evaluates until no descent is going.
pub fn finish(edit search: Search, evaluate: fn([F64]) -> F64?) {
  while is_descending(search) {
    batch = search.ask()
    expect not batch.is_empty()
    for request in batch { search.tell(request.id, evaluate(request.point)) }
  }
}

// Follows the best dip to the end, and returns its descent. A setting that's left out has the
// package's own default.
pub fn follow_one(
  edit search: Search,
  evaluate: fn([F64]) -> F64?,
  tolerance: Tolerance? = none,
  allowance: Size? = none,
) -> Descent {
  started = match tolerance {
    some(given) => search.follow(1, tolerance: given, allowance: allowance)
    none => search.follow(1, allowance: allowance)
  }

  expect started == 1
  finish(edit search, evaluate)
  search.descents().last() else panic("a descent has started")
}
