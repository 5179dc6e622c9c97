import random

// These are floats, and also whole multiples of 2^-60, so an i128 can work with them exactly.
fn drawn_units(edit rng: random.Rng) -> Int {
  (rng.below((1 << 54) - 1) - ((1 << 53) - 1)) * (1 << rng.below(8))
}

test "a point that's within the separation in exact arithmetic is close" {
  var rng = random.new(1)

  // The widest of these ranges overflow.
  unit = each(F64(2).powi(-60), 5e-324, F64(2).powi(964))
  for _ in 0..5000 {
    [low, a, b, high] =
      List.filled_by(4, _ => drawn_units(edit rng)).sorted() else panic("there are four")
    whole = Side.whole(F64(low) * unit, F64(high) * unit)
    for (from, to) in [(a, b), (b, a), (low, high), (high, low), (low, b)] {
      // The least separation, in steps of 2^-53, that reaches from one to the other.
      width = i128(high - low)
      steps = (i128((to - from).abs()) * (1 << 53) + width - 1) / width
      separation = F64(Int(steps)) / F64(1 << 53)

      (center, x) = (F64(from) * unit, F64(to) * unit)
      expect is_in([x], [whole.stretch_around(center, separation)])
      if separation > 0.01 and width > 1 << 58 {
        expect not is_in([x], [whole.stretch_around(center, separation - 1e-14)])
      }
    }
  }
}

test "no other point is within a separation of 0" {
  limit = each(6e-323, 1.0, F64.max_value())
  center = each(5e-324, -limit, limit)
  expect Side.whole(-limit, limit).stretch_around(center, 0.0) == (center, center)
}
