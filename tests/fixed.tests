// A parameter that's held fixed is just a constant, so the search should go as it would without it.

import boxsearch { Sample, Search }
import ./functions { Standard, bowl_cut_short, rosenbrock, rosenbrock_bounds }
import ./helpers { cube, follow_one, on_scale, run_for_points, searched }

fn without_constants(point: [F64], first_free: Size) -> List<F64> {
  copy point[first_free..first_free + 2]
}

fn bound_unless_refused(search: Search, limit: F64) -> F64? {
  search.lower_bound(limit) catch _ { none }
}

test "fixed parameters change no point, dip or bound" (constant: F64, before: Bool, after: Bool) {
  if not constant.is_finite() { return }
  first_free = if before { 2 } else { 0 }
  bounds = cube(first_free, constant, constant)
    + Standard.branin.bounds()
    + cube(if after { 1 } else { 0 }, constant, constant)

  free = searched(Standard.branin.bounds(), 400, point => Standard.branin.at(point))
  fixed = searched(bounds, 400, point => Standard.branin.at(without_constants(point, first_free)))
  expect fixed.boxes().map(box => without_constants(box.center, first_free))
    == free.boxes().map(box => box.center)
  expect fixed.dips().map(dip => dip.value) == free.dips().map(dip => dip.value)

  for limit in [0.0, 0.001, 10.0, 200.0] {
    match (bound_unless_refused(fixed, limit), bound_unless_refused(free, limit)) {
      // The distances are rounded up once for each parameter.
      (some(bound), some(expected)) => expect (bound - expected).abs() <= 1e-12 * expected.abs()
      (bound, expected) => expect bound == expected
    }
  }
}

test "a fixed parameter changes nothing else" {
  bounds = Standard.branin.bounds()
  free = searched(bounds, 200, point => Standard.branin.at(point)).best() else panic("has a best")
  fixed = searched(cube(1, 7.0, 7.0) + bounds, 200, point => Standard.branin.at(point[1..]))
  expect fixed.best() == Sample { point: [7.0] + free.point, value: free.value }
}

test "a fixed parameter changes no descent" {
  var free = searched(cube(2, 0.0, 1.0), 50, bowl_cut_short)
  var fixed =
    searched(cube(1, 6e23, 6e23) + cube(2, 0.0, 1.0), 50, point => bowl_cut_short(point[1..]))
  expected = follow_one(edit free, bowl_cut_short)
  descent = follow_one(edit fixed, point => bowl_cut_short(point[1..]))
  expect fixed.request_count() == free.request_count()
  expect descent.lowest.point[1..] == expected.lowest.point
}

test "equal bounds hold a log parameter fixed, and change no other" {
  x = each(5e-324, 3e-8, 7.0, F64.max_value())
  var fixed =
    Search.with_scales(on_scale(:plain, rosenbrock_bounds) + on_scale(:log, cube(1, x, x)))
  var free = Search(rosenbrock_bounds)
  for _ in 0..2 {
    expected = run_for_points(edit free, 300, point => rosenbrock(point)).map(point => point + [x])
    expect run_for_points(edit fixed, 300, point => rosenbrock(point)) == expected
    expect fixed.follow(2) == free.follow(2)
  }
}

test "a range of one point takes one evaluation" {
  expect searched(cube(each(0, 1, 3), 2.0, 2.0), 10, _ => 1.0).request_count() == 1
}

test "with no free parameter, a descent settles at once" {
  var search = searched(cube(each(0, 2), 3.0, 3.0), 1, _ => 1.0)
  expect search.follow(1) == 1 and search.descents()[0].status == :settled
  expect search.ask() == []
}
