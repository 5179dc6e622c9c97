// The lower bound's claims say nothing unless `hypot_keeps_order` is true, so these tests try that.

import random

fn expect_order(a: F64, b: F64, longer_a: F64, longer_b: F64) {
  longer = longer_a.hypot(longer_b)
  expect 0.0 <= longer and 0.0 <= a.hypot(b) <= longer.nextafter(F64.infinity())
}

test "hypot keeps the order of extreme lengths" {
  lengths = [-0.0, 0.0, 5e-324, F64.smallest_normal(), 1.0, F64.max_value(), F64.infinity()]
  pairs = lengths.flat_map(a => lengths.filter(b => a <= b).map(b => (a, b)))
  for (a, longer_a) in pairs {
    for (b, longer_b) in pairs { expect_order(a, b, longer_a, longer_b) }
  }
}

test "hypot keeps the order of lengths that are one float apart" (seed: u64) {
  var rng = random.new(seed)
  for exponent in -1074..=1024 {
    (a, b) = (rng.float().ldexp(exponent), rng.float().ldexp(exponent - rng.below(30)))
    expect_order(a, b, a.nextafter(F64.infinity()), b)
    expect_order(b, a, b.nextafter(F64.infinity()), a)
  }
}
