// A parameter that's held fixed is just a constant, so the search should go as it would without it.

import boxsearch { Search }
import ./functions { Standard }
import ./helpers { cube, searched }

fn without_constants(point: [F64], first_free: Size) -> List<F64> {
  copy point[first_free..first_free + 2]
}

fn bound_unless_refused(search: Search, limit: F64) -> F64? {
  search.lower_bound(limit) catch _ { none }
}

test "fixed parameters change no point, dip or bound" (constant: F64, before: Bool, after: Bool) {
  if not constant.is_finite() { return }
  first_free = if before { 2 } else { 0 }
  bounds = cube(first_free, constant, constant)
    + Standard.branin.bounds()
    + cube(if after { 1 } else { 0 }, constant, constant)

  free = searched(Standard.branin.bounds(), 400, point => Standard.branin.at(point))
  fixed = searched(bounds, 400, point => Standard.branin.at(without_constants(point, first_free)))
  expect fixed.boxes().map(box => without_constants(box.center, first_free))
    == free.boxes().map(box => box.center)
  expect fixed.dips().map(dip => dip.value) == free.dips().map(dip => dip.value)

  for limit in [0.0, 0.001, 10.0, 200.0] {
    match (bound_unless_refused(fixed, limit), bound_unless_refused(free, limit)) {
      // The distances are rounded up once for each parameter.
      (some(bound), some(expected)) => expect (bound - expected).abs() <= 1e-12 * expected.abs()
      (bound, expected) => expect bound == expected
    }
  }
}
