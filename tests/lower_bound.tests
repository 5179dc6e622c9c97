import big { Integer }
import boxsearch { Bounds, Sample, Search, TooSteep }
import random
import ./helpers { Finite, cube, distance, follow_one, log_search, searched }

test "one box's bound is its value less the drop to a corner" {
  search = searched([Bounds { low: 0.0, high: 6.0 }, Bounds { low: 10.0, high: 18.0 }], 1, _ => 1.0)
  expect search.lower_bound(2.0) is some(bound) and -9.0 - 1e-12 <= bound <= -9.0
}

test "there's no bound until an evaluation succeeds" {
  expect searched(cube(2, 0.0, 1.0), each(0, 20), _ => none).lower_bound(1.0) is none
}

test "a box that failed, is waiting or hasn't been requested may hold the minimum" {
  var search = searched(cube(1, 0.0, 6.0), 2, point => -point[0])
  stage = each(0..3)
  if stage >= 1 { _ = search.ask() }
  if stage == 2 { search.tell(2, none) }
  expect search.lower_bound(1.0) is some(bound) and -6.0 - 1e-12 <= bound <= -6.0
}

test "the bound closes in on the minimum, even if some evaluations fail" {
  is_flaky = each(false, true)
  var calls = 0
  search = searched(cube(2, 0.0, 1.0), 2000, point => {
    calls += 1
    if is_flaky and calls % 7 == 1 { none } else { distance(point, [0.2, 0.7]) }
  })

  expect search.lower_bound(1.5) is some(bound) and -1e-3 <= bound <= 0.0
}

test "evaluations that fail don't loosen a bound that's been earned" {
  var search = Search(cube(each(1..=3), 0.0, 1.0))
  for _ in 0..each(1..8) {
    for request in search.ask() { search.tell(request.id, (9.0 * request.point.sum()).sin()) }
  }

  earned = search.lower_bound(16.0) else panic("an evaluation succeeded")
  search.run(300, _ => none)
  expect search.lower_bound(16.0) is some(bound) and bound >= earned
}

test "a limit that the values disprove is refused" {
  search = searched(cube(1, 0.0, 6.0), 3, point => 5.0 * point[0])
  expect search.lower_bound(each(0.0, 4.999, 4.999_999_999)) fails TooSteep { .. }
  _ = search.lower_bound(1.0) catch e {
    expect "{e}" == "the slope from [3] to [1] is 5, which is over the limit"
  }
}

test "a steep step is noticed far from the best point" {
  // Only the point at 15, which the one at 17 was cut from, is near enough to disprove the limit.
  search = searched(cube(1, 0.0, 18.0), 15, point => if point[0] == 17.0 { 10.0 } else { point[0] })
  expect search.lower_bound(2.5) succeeds
  expect search.lower_bound(2.0) fails TooSteep { .. }
  _ = search.lower_bound(2.0) catch e {
    expect e == TooSteep { slope: 2.5, from: [17.0], to: [15.0] }
  }
}

test "a descent's points can disprove a limit" {
  var search = searched(cube(1, 0.0, 1.0), 1, point => 5.0 * point[0])
  expect search.lower_bound(1.0) succeeds
  _ = follow_one(edit search, point => 5.0 * point[0])
  expect search.best() == Sample { point: [0.0], value: 0.0 }
  expect search.lower_bound(1.0) fails TooSteep { .. }
  expect search.lower_bound(5.0) is some(bound) and bound <= 0.0
}

test "a descent's point is compared with the best even if it's not the descent's lowest" {
  var search = searched(cube(1, 0.0, 1.0), 1, _ => 0.0)
  expect search.follow(1) == 1
  step = search.ask()[0]
  search.tell(step.id, 1.0)
  expect search.lower_bound(1.0) fails TooSteep { .. }
  _ = search.lower_bound(1.0) catch e { expect e.from == step.point and e.to == [0.5] }
}

test "the bound isn't above the best value, even if a wrong limit passes as rounding" {
  var search = searched(cube(1, 0.0, 1.0), 1, point => 1.0 + 1e-13 * point[0])
  _ = follow_one(edit search, point => 1.0 + 1e-13 * point[0])
  expect search.best()?.value == 1.0
  expect search.lower_bound(each(0.0, 1e-14)) == 1.0
}

test "a slope is measured along any parameter" {
  axis = each(0..6)
  search = searched(cube(6, 0.0, 6.0), 200, point => 5.0 * point[axis])
  expect search.lower_bound(4.999) fails TooSteep { .. }
  expect search.lower_bound(5.0) is some(bound) and bound <= 0.0
}

test "a large fixed parameter doesn't hide a limit that's far too low" {
  search = searched(cube(1, 0.2, 0.4) + cube(1, 6e23, 6e23), 3, point => 5.0 * point[0])
  expect search.lower_bound(0.001) fails TooSteep { .. }
}

test "a large free parameter doesn't hide a limit that's too low" {
  (low, high) = each((1.8e15, 1.8e15 + 10.0), (1e10, 1e15))
  search = searched(cube(1, 0.0, 1.0) + cube(1, low, high), 20, point => {
    1.0 + 5.0 * (point[0] - 0.3).abs()
  })

  expect search.lower_bound(each(0.01, 4.0)) fails TooSteep { .. }
  expect search.lower_bound(5.0) is some(bound) and bound <= 1.0
}

test "a parameter in which two points agree never excuses their slope" (
  ends: [(Finite, Finite); 2],
) {
  for axis in 0..=ends.size {
    var bounds = ends.map(((a, b)) => Bounds { low: min(a, b), high: max(a, b) })
    bounds.insert(axis, Bounds { low: 0.0, high: 1.0 })
    search = searched(bounds, 30, point => 5.0 * point[axis])
    expect search.lower_bound(4.999_999) fails TooSteep { .. }
    expect search.lower_bound(5.0) is some(bound) and bound <= 0.0
  }
}

test "rounding is allowed for in a large parameter in which two points differ" {
  axis = each(0, 1)
  var bounds = cube(1, 0.0, 1.0)
  bounds.insert(axis, Bounds { low: 1e9, high: 1e9 + 1.0 })
  search = searched(bounds, 300, point => 0.1 * point[axis] - 1e8)
  expect search.lower_bound(0.1) succeeds
  expect search.lower_bound(0.099) fails TooSteep { .. }
}

test "a wrong limit passes on a range that's narrow beside its bounds, but not on its offsets" {
  far = searched(cube(1, 1.8e12, 1.8e12 + 1.0), 5, point => 5.0 * (point[0] - 1.8e12))
  expect far.lower_bound(2.0) is some(bound) and bound > 0.0
  expect searched(cube(1, 0.0, 1.0), 5, point => 5.0 * point[0]).lower_bound(2.0) fails TooSteep {
    ..,
  }
}

test "a slope along a log parameter is in its own units" {
  var search = log_search(1.0, 1e6)
  search.run(3, point => 5.0 * point[0])
  expect search.lower_bound(4.0) fails TooSteep { .. }
  _ = search.lower_bound(4.0) catch e {
    expect e == TooSteep { slope: 5.0, from: [1000.0], to: [10.0] }
  }

  // The last box's far edge is 900,000 from its center, where the value is 500,000.
  expect search.lower_bound(6.0) is some(bound) and -4.900_001e6 <= bound <= -4.9e6
}

test "a log parameter's upper bound doesn't hide a slope in its lowest decades" {
  (low, high) = each((1e-18, 1.0), (1.0, 1e20), (1e-100, 1e100))
  var search = log_search(low, high)
  search.run(1000, point => 5.0 * min(point[0], 100.0 * low))
  expect search.lower_bound(each(0.01, 4.999_999)) fails TooSteep { .. }
  expect search.lower_bound(5.0) is some(bound) and bound <= 5.0 * low
}

test "an exact limit is accepted where a function loses the digits of a tiny log parameter" {
  var search = log_search(each(1e-9, 1e-20), each(0.01, 1.0, 1e6))
  search.run(2000, point => 1.0 - (-point[0]).exp())
  expect search.lower_bound(1.0) is some(bound) and bound <= 1e-9
}

test "rounding in a log parameter's own size is allowed for" {
  var search = log_search(1e9, 1e9 + 1.0)
  search.run(300, point => 0.1 * point[0] - 1e8)
  expect search.lower_bound(0.1) succeeds
  expect search.lower_bound(0.099) fails TooSteep { .. }
}

test "rounding neither disproves an exact limit nor lifts the bound over the minimum" {
  offset = each(0.0, 1e6)
  search = searched(cube(1, 0.1, 0.9), each(1, 9, 100, 5000), point => {
    offset + (3.0 * point[0] - 1.0).abs()
  })

  expect search.lower_bound(3.0) is some(bound) and bound <= offset
}

test "an exact limit is accepted when the values are too small to have all their digits" {
  search = searched(cube(1, 0.0, 1e-300), 100, point => 1e-20 * point[0])
  expect search.lower_bound(1e-20) is some(bound) and bound <= 0.0
}

test "an exact limit is accepted at any scale of the range and of the values" {
  width = each(1e-321, 1e-310, 1e-300, 1e-10, 1.0, 1e150)
  slope = each(1e-320, 1e-300, 1e-20, 0.3, 1e20, 1e150)
  search =
    searched(cube(2, 0.0, width), 200, point => { (slope * point[0]).hypot(slope * point[1]) })

  expect search.lower_bound(slope) is some(bound) and bound <= 0.0
}

test "the widest range gives a number for any limit" {
  search = searched(cube(2, -F64.max_value(), F64.max_value()), each(1, 20), _ => 4.0)
  expect search.lower_bound(0.0) == 4.0
  expect search.lower_bound(each(100.0, F64.infinity())) == -F64.infinity()
}

test "with no parameters, the bound is the one value for any limit" {
  expect searched([], 1, _ => 4.0).lower_bound(each(0.0, 1.0, F64.infinity())) == 4.0
}

data Cone { x: u8, y: u8, bottom: i8 }

fn Cone.at(self, point: [F64]) -> F64 {
  F64(@bottom) + 0.7 * distance(point, [F64(@x), F64(@y) / 10.0])
}

test "the bound is never above the true minimum" (cones: [Cone; 3], works: [Bool; 11], budget: u8) {
  bounds = [Bounds { low: 0.0, high: 255.0 }, Bounds { low: 0.0, high: 25.5 }]
  var calls = 0
  search = searched(bounds, budget, point => {
    calls += 1
    if works[calls % 11] { cones.map(cone => cone.at(point)).min() } else { none }
  })

  bound = search.lower_bound(0.7)
  expect (bound is none) == (search.best() is none)
  if bound is some(least) { expect cones.all(cone => least <= F64(cone.bottom)) }
}

// A cone's tip is as low as its slope allows, and a corner is as far from the centers as it can be.
test "the bound reaches a minimum in a corner, for any number of parameters" {
  bounds = List.filled_by(each(1..=7), axis => Bounds { low: -1.0, high: F64(axis * axis) })
  tip = List.filled_by(bounds.size, axis => if axis % 2 == 0 { -1.0 } else { bounds[axis].high })
  failing_radius = each(0.0, 0.9) * distance(tip, bounds.map(range => (range.high - 1.0) / 2.0))
  search = searched(bounds, each(1, 2, 10, 100), point => {
    if distance(point, tip) < failing_radius { none } else { 3.0 * distance(point, tip) }
  })

  expect search.lower_bound(3.0) is some(bound) and bound <= 0.0
}

// Every finite float is a whole number of 2^-1074ths.
const unit_bits = 1074

fn in_units(x: F64) -> Integer {
  (fraction, exponent) = x.frexp()
  digits = Integer.from_float(fraction.ldexp(53)) else panic("{x} isn't finite")
  digits.shl(exponent + unit_bits).shr(53)
}

// Checks that a lone box's bound is low enough, in arithmetic that doesn't round.
fn expect_exact_bound(bounds: [Bounds], value: F64, limit: F64) {
  search = searched(bounds, 1, _ => value)
  bound = search.lower_bound(limit) else panic("an evaluation succeeded")
  expect bound <= value
  if bound == -F64.infinity() { return }

  var distance_squared = Integer.from_int(0)
  for axis, center in search.boxes()[0].center {
    below = in_units(center).sub(in_units(bounds[axis].low))
    above = in_units(bounds[axis].high).sub(in_units(center))
    farther = if below.compare(above) > 0 { below } else { above }
    distance_squared = distance_squared.add(farther.pow(2))
  }

  drop = in_units(value).sub(in_units(bound)).shl(unit_bits)
  expect drop.pow(2).compare(in_units(limit).pow(2).mul(distance_squared)) >= 0
}

test "rounding never lifts the bound, at any scale" {
  scale = each(5e-324, 1e-310, 1e-160, 0.1, 1e160, 1e306)
  bounds = List.filled_by(each(1, 2, 3, 6, 40), axis => Bounds {
    low: -scale,
    high: scale * F64(axis + 2),
  })

  expect_exact_bound(bounds, each(0.0, 1e6, -1e300), each(5e-324, 0.7, 1e100))
}

test "rounding never lifts the bound of an ordinary box" (seed: u64) {
  var rng = random.new(seed)
  bounds = List.filled_by(1 + rng.below(6), _ => Bounds { low: -rng.float(), high: rng.float() })
  for value in [0.0, rng.float(), 1e6] { expect_exact_bound(bounds, value, 10.0 * rng.float()) }
}
