// Along a log parameter, equal ratios count as equal lengths, and points stay in their own units.

import boxsearch { Bounds, InvalidBounds, NotAboveZero, Scale, ScaledBounds, Search }
import ./helpers { cube, finish, follow_one, log_search, on_scale, run_for_points }

fn agree(found: [F64], expected: [F64], relative_error: F64 = 1e-9) -> Bool {
  found.size == expected.size
    and every at, x in expected { found[at].is_near(x, relative_error * x.abs()) }
}

test "the first point is the geometric mean, and a cut makes three parts of equal ratio" {
  var search = log_search(1.0, 1e6)
  expect search.ask().map(request => request.point) == [[1000.0]]
  search.tell(0, 5000.0)
  expect search.ask().map(request => request.point) == [[10.0], [100_000.0]]
  expect search.boxes().map(box => (box.spans[0].low, box.spans[0].high))
    == [(100.0, 10_000.0), (1.0, 100.0), (10_000.0, 1e6)]
}

test "a log parameter's bounds must be above zero" {
  (low, high) = each((0.0, 1.0), (-1.0, 1.0), (-10.0, -1.0), (0.0, 0.0))
  first = ScaledBounds { low: -1.0, high: 1.0 }
  expect Search.with_scales([first, ScaledBounds { low, high }]) succeeds

  bounds = [first, ScaledBounds { low, high, scale: :log }]
  expect Search.with_scales(bounds) fails NotAboveZero { parameter: 1 }
  _ = Search.with_scales(bounds) catch e {
    expect "{e}" == "parameter 1 is on a log scale, so its bounds must be above zero"
  }
}

test "a log parameter's bounds must be finite and in order too" {
  (low, high) = each((2.0, 1.0), (F64.nan(), 1.0), (1.0, F64.infinity()))
  expect log_search(low, high) fails InvalidBounds { parameter: 0 }
}

test "the first parameter with bad bounds is the one that's named" {
  bounds =
    on_scale(:plain, cube(1, 0.0, 1.0) + cube(1, 2.0, 1.0)) + on_scale(:log, cube(1, 0.0, 1.0))
  expect Search.with_scales(bounds) fails InvalidBounds { parameter: 1 }
  _ = Search.with_scales(bounds) catch e {
    expect "{e}" == "parameter 1 needs finite bounds, with the lower one first"
  }
}

test "a log parameter that's wrong in two ways is refused for not being above zero" {
  expect log_search(1.0, -1.0) fails NotAboveZero { parameter: 0 }
  _ = log_search(1.0, -1.0) catch e {
    expect "{e}" == "parameter 0 is on a log scale, so its bounds must be above zero"
  }
}

// This wouldn't compile if Bounds had another field, or `Search` another kind of failure.
test "a program that marks no parameter sees the same bounds and the same refusal" {
  reversed = Bounds { low: 2.0, high: 1.0 }
  expect reversed is Bounds { low, high } and low > high
  expect Search([reversed]) fails InvalidBounds { parameter: 0 }
  _ = Search([reversed]) catch e {
    expect "{e}" == "parameter {e.parameter} needs finite bounds, with the lower one first"
  }
}

fn wavy_bowl(u: F64, y: F64) -> F64 {
  (u - 0.7).powi(2) + 2.0 * (y - 0.37).powi(2) + 0.3 * (3.0 * u + 5.0 * y).sin()
}

test "the points are those of a plain search of the log" {
  var marked = Search.with_scales([
    ScaledBounds { low: 0.001, high: 100_000.0, scale: :log },
    ScaledBounds { low: -1.0, high: 2.0 },
  ])

  var by_hand = Search([Bounds { low: -3.0, high: 5.0 }, Bounds { low: -1.0, high: 2.0 }])

  // The second run is of a descent's steps.
  for budget in [100, 30] {
    points = run_for_points(edit marked, budget, point => wavy_bowl(point[0].log10(), point[1]))
    logs = run_for_points(edit by_hand, budget, point => wavy_bowl(point[0], point[1]))
    for at in 0..budget {
      expect agree(points[at], [F64(10).pow(logs[at][0]), logs[at][1]])
    }

    expect marked.follow(1) == by_hand.follow(1)
  }
}

const true_dose_response: List<F64> = [87.0, 3e-8, 1.4]

fn response(parameters: [F64], concentration: F64) -> F64 {
  [a, k, h] = parameters else panic("the model has three parameters")
  a / (1.0 + (k / concentration).pow(h))
}

fn response_error(point: [F64]) -> F64 {
  var errors = 0.0, total = 0.0
  for step in 0..15 {
    concentration = F64(10).pow(-10.0 + F64(step) / 2.0)
    measured = response(true_dose_response, concentration)
    errors += (response(point, concentration) - measured).powi(2)
    total += measured.powi(2)
  }

  (errors / total).sqrt()
}

fn rough_fit(scale: Scale) -> Search {
  var search = Search.with_scales([
    ScaledBounds { low: 10.0, high: 200.0 },
    ScaledBounds { low: 1e-11, high: 0.01, scale },
    ScaledBounds { low: 0.3, high: 4.0 },
  ])

  search.run(500, point => response_error(point))
  search
}

test "a log scale fits a dose response that the plain scale misses" {
  expect rough_fit(:plain).best() is some(missed) and missed.value.round_to(2) == 0.43

  var search = rough_fit(:log)
  expect search.best() is some(rough) and rough.value < 0.01
  _ = follow_one(edit search, point => response_error(point))
  expect search.request_count() <= 1500
  expect search.best() is some(best) and agree(best.point, true_dose_response, 1e-5)
}

test "a tolerance of 0.1 is a factor of ten in a range of ten decades" {
  var search = log_search(1.0, 1e10), points = List<List<F64>>()
  search.run(1, _ => 1.0)
  _ = follow_one(edit search, point => {
    points.push(point)
    1.0
  }, tolerance: 0.1)

  expect search.descents() is [descent]
    and descent.status == :settled
    and descent.lowest.point == [1e5]
  expect points.has([1e4]) and points.has([1e6])
}

test "a descent lands exactly on a log parameter's bound" {
  (low, high) = each((3e-9, 0.7), (1.1, 1.3), (5e-324, F64.max_value()))
  (sign, edge) = each((1.0, low), (-1.0, high))
  var search = log_search(low, high)
  search.run(each(1, 50), point => sign * point[0].ln())
  descent = follow_one(edit search, point => sign * point[0].ln())
  expect descent.status == :settled and search.best()?.point == [edge]
}

fn two_dips(point: [F64]) -> F64 {
  min((point[0].log10() + 7.3).powi(2), 0.5 + (point[0].log10() + 3.1).powi(2))
}

test "two dips that are decades apart are both found and followed" {
  var search = log_search(1e-9, 1.0)
  search.run(100, point => two_dips(point))
  expect search.follow(2) == 2
  finish(edit search, point => two_dips(point))
  expect search.descents().all(descent => descent.status is :settled)
  expect agree(search.dips().map(dip => dip.point[0]), [5.011872e-8, 7.943282e-4], 1e-5)
  expect search.dips(0.3) == search.dips() and search.dips(0.5) == search.dips()[..1]
}

test "two dips that are four decades of six apart are close at two thirds of the range" {
  var search = log_search(1.0, 1e6)
  for (x, answer) in [(1000.0, none), (10.0, some(2.0)), (100_000.0, some(1.0))] {
    expect run_for_points(edit search, 1, _ => answer) == [[x]]
  }

  expect search.dips(0.66).map(dip => dip.point) == [[100_000.0], [10.0]]
  expect search.dips(0.67).map(dip => dip.point) == [[100_000.0]]
}

test "the separation is the same ratio upward and downward, however wide the range" {
  (low, high) = each((1.0, 1e10), (1.1, 1.3), (5e-324, F64.max_value()))
  (deep, shallow) = each((0.2, 0.9), (0.9, 0.2))
  var search = log_search(low, high)
  search.run(300, point => {
    fraction = (point[0].ln() - low.ln()) / (high.ln() - low.ln())
    min((fraction - deep).abs(), (fraction - shallow).abs() + 0.01)
  })

  expect search.dips(0.69).size == 2 and search.dips(0.71).size == 1
}
