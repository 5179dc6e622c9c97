fn Side.marks(self) -> (F64, F64, F64) { (@low, @center, @high) }

test "a side is cut into equal thirds, and only the last keeps the high bound" {
  thirds = Side.whole(0.0, 18.0).thirds() else panic("there's room")
  expect thirds.lower.marks() == (0.0, 3.0, 6.0)
  expect thirds.middle.marks() == (6.0, 9.0, 12.0)
  expect thirds.upper.marks() == (12.0, 15.0, 18.0)
  expect thirds.upper.includes_high
  expect not thirds.lower.includes_high and not thirds.middle.includes_high
}

test "the widest range doesn't overflow" {
  side = Side.whole(-F64.max_value(), F64.max_value())
  expect side.center == 0.0 and side.thirds() is not none
}

test "a single number can't be cut" {
  x = each(0.0, 5e-324, -7.5, F64.max_value())
  expect Side.whole(x, x).center == x and Side.whole(x, x).thirds() is none
}

test "a range of a few floats has a center" {
  first = each(0.0, F64.smallest_normal(), 1.0, -1.0).ordered_bits() + u64(each(0..8)) - 4
  low = F64.from_ordered_bits(first)
  high = F64.from_ordered_bits(first + u64(each(0..8)))
  expect low <= Side.whole(low, high).center <= high
}

test "cutting only stops when a few floats are left" (a: F64, b: F64, turns: [u8; 7]) {
  if not a.is_finite() or not b.is_finite() { return }
  var side = Side.whole(min(a, b), max(a, b))
  while side.thirds() is some(thirds) {
    side = [thirds.lower, thirds.middle, thirds.upper][turns[side.depth % 7] % 3]
  }

  // Here a third of a side is subnormal, and is rounded to half a float's step before it's added.
  is_rounded_twice = 2.0 <= side.center.abs() / F64.smallest_normal() < 4.0
  expect side.high.ordered_bits() - side.low.ordered_bits() <= if is_rounded_twice { 10 } else { 8 }
}

test "cutting stops with ten floats left where a third is rounded twice" {
  var side = Side.whole(-2.5872744842909882e-216, -4.996286392885602e-308)
  while side.thirds() is some(thirds) { side = thirds.upper }
  expect side.high.ordered_bits() - side.low.ordered_bits() == 10
}

test "a nudge is a fraction of the side, stops at its ends, and is at least one float" {
  side = Side.whole(2.0, 10.0)
  expect side.nudged(3.0, 0.25) == 5.0 and side.nudged(3.0, -0.25) == 2.0
  expect side.nudged(10.0, each(1e-300, 1.0)) == 10.0
  expect side.nudged(3.0, -1e-300) == F64(3).nextafter(0.0)
}

test "a nudge doesn't overflow in the widest range" {
  most = F64.max_value()
  side = Side.whole(-most, most)
  expect side.nudged(-most, 0.5) == 0.0 and side.nudged(most, -1.0) == -most
  expect side.fraction_between(-most, most) == 1.0
}

test "a log side is cut into thirds of equal ratio" {
  thirds = Side.whole(1e-9, 1e-3, :log).thirds() else panic("there's room")
  expect thirds.lower.marks() == (1e-9, 1e-8, 1e-7)
  expect thirds.middle.marks() == (1e-7, 1e-6, 1e-5)
  expect thirds.upper.marks() == (1e-5, 1e-4, 1e-3)
}

// Any finite float that's above zero, with each decade as likely as the next.
fn positive(bits: u64) -> F64 { F64.from_bits(1 + bits % F64.max_value().bits()) }

fn log_sides(a: u64, b: u64) -> List<Side> {
  (low, high) = (min(positive(a), positive(b)), max(positive(a), positive(b)))
  [(low, high), (low, low), (5e-324, high), (low, F64.max_value())].map(
    ends => Side.whole(ends.0, ends.1, :log)
  )
}

test "a log side's center is its geometric mean, until a few floats are left" (
  a: u64,
  b: u64,
  turns: [u8; 7],
) {
  for whole in log_sides(a, b) {
    var side = whole, rounding = 1e-12
    while side.thirds() is some(thirds) {
      // A cut that's subnormal has fewer digits.
      if side.low > whole.low { rounding = max(rounding, 5e-324 / side.low) }
      mean = side.low.sqrt() * side.high.sqrt()
      expect side.center.is_near(mean, rounding * mean + 1e-323)
      side = [thirds.lower, thirds.middle, thirds.upper][turns[side.depth % 7] % 3]
    }

    expect side.high.ordered_bits() - side.low.ordered_bits() <= 10
  }
}

test "a nudge on a log side is a ratio, stops at its ends, and is at least one float" {
  side = Side.whole(1.0, 1e10, :log)
  expect side.nudged(1e5, 0.1) == 1e6 and side.nudged(1e5, -0.1) == 1e4
  expect side.nudged(3.0, -0.1) == 1.0 and side.nudged(3e9, 0.1) == 1e10
  expect side.nudged(3.0, -1e-300) == F64(3).nextafter(0.0)
  expect side.fraction_between(1e7, 1e2) == -0.5
}

test "a log side's whole width leads exactly from one end to the other" (a: u64, b: u64) {
  for side in log_sides(a, b) {
    expect side.shifted(side.low, 1.0) == side.high and side.shifted(side.high, -1.0) == side.low
    expect side.shifted(side.center, 0.0) == side.center
  }
}
