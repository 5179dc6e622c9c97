import boxsearch { Bounds, TooSteep }
import ./functions { cube, distance, searched }

test "one box's bound is its value less the drop to a corner" {
  search = searched([Bounds { low: 0.0, high: 6.0 }, Bounds { low: 10.0, high: 18.0 }], 1, _ => 1.0)
  expect search.lower_bound(2.0) is some(bound) and -9.0 - 1e-12 <= bound <= -9.0
}

test "there's no bound until an evaluation succeeds" {
  expect searched(cube(2, 0.0, 1.0), each(0, 20), _ => none).lower_bound(1.0) is none
}

test "a box that failed, is waiting or hasn't been requested may hold the minimum" {
  var search = searched(cube(1, 0.0, 6.0), 2, point => -point[0])
  stage = each(0..3)
  if stage >= 1 { _ = search.ask() }
  if stage == 2 { search.tell(2, none) }
  expect search.lower_bound(1.0) is some(bound) and -6.0 - 1e-12 <= bound <= -6.0
}

test "the bound closes in on the minimum, even if some evaluations fail" {
  is_flaky = each(false, true)
  var calls = 0
  search = searched(cube(2, 0.0, 1.0), 2000, point => {
    calls += 1
    if is_flaky and calls % 7 == 1 { none } else { distance(point, [0.2, 0.7]) }
  })

  expect search.lower_bound(1.5) is some(bound) and -1e-3 <= bound <= 0.0
}

test "a limit that the values disprove is refused" {
  search = searched(cube(1, 0.0, 6.0), 3, point => 5.0 * point[0])
  expect search.lower_bound(each(0.0, 4.999)) fails TooSteep { .. }
  _ = search.lower_bound(1.0) catch e {
    expect "{e}" == "the slope from [3] to [1] is 5, which is over the limit"
  }
}

test "rounding neither disproves an exact limit nor lifts the bound over the minimum" {
  offset = each(0.0, 1e6)
  search = searched(cube(1, 0.1, 0.9), each(1, 9, 100, 5000), point => {
    offset + (3.0 * point[0] - 1.0).abs()
  })

  expect search.lower_bound(3.0) is some(bound) and bound <= offset
}

test "the widest range gives a number for any limit" {
  search = searched(cube(2, -F64.max_value(), F64.max_value()), each(1, 20), _ => 4.0)
  expect search.lower_bound(0.0) == 4.0
  expect search.lower_bound(each(100.0, F64.infinity())) == -F64.infinity()
}

test "with no parameters, the bound is the one value for any limit" {
  expect searched([], 1, _ => 4.0).lower_bound(each(0.0, 1.0, F64.infinity())) == 4.0
}

data Cone { x: u8, y: u8, bottom: i8 }

fn Cone.at(self, point: [F64]) -> F64 {
  F64(@bottom) + 0.7 * distance(point, [F64(@x), F64(@y) / 10.0])
}

test "the bound is never above the true minimum" (cones: [Cone; 3], works: [Bool; 11], budget: u8) {
  bounds = [Bounds { low: 0.0, high: 255.0 }, Bounds { low: 0.0, high: 25.5 }]
  var calls = 0
  search = searched(bounds, budget, point => {
    calls += 1
    if works[calls % 11] { cones.map(cone => cone.at(point)).min() } else { none }
  })

  bound = search.lower_bound(0.7)
  expect (bound is none) == (search.best() is none)
  if bound is some(least) { expect cones.all(cone => least <= F64(cone.bottom)) }
}
