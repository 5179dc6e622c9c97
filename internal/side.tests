fn Side.marks(self) -> (F64, F64, F64) { (@low, @center, @high) }

test "a side is cut into equal thirds, and only the last keeps the high bound" {
  thirds = Side.whole(0.0, 18.0).thirds() else panic("there's room")
  expect thirds.lower.marks() == (0.0, 3.0, 6.0)
  expect thirds.middle.marks() == (6.0, 9.0, 12.0)
  expect thirds.upper.marks() == (12.0, 15.0, 18.0)
  expect thirds.upper.includes_high
  expect not thirds.lower.includes_high and not thirds.middle.includes_high
}

test "the widest range doesn't overflow" {
  side = Side.whole(-F64.max_value(), F64.max_value())
  expect side.center == 0.0 and side.thirds() is not none
}

test "a single number can't be cut" {
  x = each(0.0, 5e-324, -7.5, F64.max_value())
  expect Side.whole(x, x).center == x and Side.whole(x, x).thirds() is none
}

test "a range of a few floats has a center" {
  first = each(0.0, F64.smallest_normal(), 1.0, -1.0).ordered_bits() + u64(each(0..8)) - 4
  low = F64.from_ordered_bits(first)
  high = F64.from_ordered_bits(first + u64(each(0..8)))
  expect low <= Side.whole(low, high).center <= high
}

test "cutting only stops when a few floats are left" (a: F64, b: F64, turns: [u8; 7]) {
  if not a.is_finite() or not b.is_finite() { return }
  var side = Side.whole(min(a, b), max(a, b))
  while side.thirds() is some(thirds) {
    side = [thirds.lower, thirds.middle, thirds.upper][turns[side.depth % 7] % 3]
  }

  // Here a third of a side is subnormal, and is rounded to half a float's step before it's added.
  is_rounded_twice = 2.0 <= side.center.abs() / F64.smallest_normal() < 4.0
  expect side.high.ordered_bits() - side.low.ordered_bits() <= if is_rounded_twice { 10 } else { 8 }
}

test "cutting stops with ten floats left where a third is rounded twice" {
  var side = Side.whole(-2.5872744842909882e-216, -4.996286392885602e-308)
  while side.thirds() is some(thirds) { side = thirds.upper }
  expect side.high.ordered_bits() - side.low.ordered_bits() == 10
}

test "a nudge is a fraction of the side, stops at its ends, and is at least one float" {
  side = Side.whole(2.0, 10.0)
  expect side.nudged(3.0, 0.25) == 5.0 and side.nudged(3.0, -0.25) == 2.0
  expect side.nudged(10.0, each(1e-300, 1.0)) == 10.0
  expect side.nudged(3.0, -1e-300) == F64(3).nextafter(0.0)
}

test "a nudge doesn't overflow in the widest range" {
  most = F64.max_value()
  side = Side.whole(-most, most)
  expect side.nudged(-most, 0.5) == 0.0 and side.nudged(most, -1.0) == -most
  expect side.fraction_between(-most, most) == 1.0
}
