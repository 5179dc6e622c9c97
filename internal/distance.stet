// Straight-line distances between points and tiles, in the parameters' own units.

import ./side { Side }
import ./tiling { Tile }

pub fn between_points(a: [F64], b: [F64]) -> F64 {
  var distance = 0.0
  for axis, x in a { distance = distance.hypot(x - b[axis]) }
  distance
}

// Measures from one tile's center to another's farthest corner, and never comes out short.
pub fn to_farthest_corner(from: Tile, to: Tile) -> F64 {
  claim every point: List<F64> {
    if hypot_keeps_order() and to.has(point) {
      0.0 <= distance_between(from.point(), point) <= result
    }
  }

  var distance = 0.0
  for axis, side in to.sides {
    invariant every point: List<F64> {
      if hypot_keeps_order() and to.has(point) {
        0.0 <= distance_in(axis, from.point(), point) <= distance
      }
    }

    center = from.sides[axis].center
    to_edge = distance.hypot(max(center - side.low, side.high - center))
    prove every point: List<F64> {
      if hypot_keeps_order() and to.has(point) {
        is_hardly_longer(distance_in(axis + 1, from.point(), point), to_edge)
      }
    } by {
      edge_is_farthest(distance_in(axis, from.point(), point), distance, center, point[axis], side)
    }

    distance = rounded_up(to_edge)
  }

  distance
}

// Makes up for a few roundings in a number that isn't negative.
pub fn rounded_up(x: F64) -> F64 {
  claim if x >= 0.0 { x <= x.nextafter(F64.infinity()) <= result }

  (x * (1.0 + 4.0 * F64.epsilon())).nextafter(F64.infinity())
}

// The claims above are written in these terms.

pub spec fn distance_between(a: [F64], b: [F64]) -> F64 { distance_in(b.size, a, b) }

// The straight-line distance in the first few parameters.
spec fn distance_in(count: Int, a: [F64], b: [F64]) -> F64 {
  if count <= 0 { return 0.0 }
  with_leg(distance_in(count - 1, a, b), a.get(count - 1) else 0.0, b.get(count - 1) else 0.0)
}

spec fn with_leg(distance: F64, from: F64, to: F64) -> F64 {
  opaque
  distance.hypot(max(from - to, to - from))
}

// Longer legs give a longer hypotenuse, to within one float. The prover can't follow std's `hypot`,
// so this is a condition of the claims, and is tested.
pub spec fn hypot_keeps_order() -> Bool {
  every a: F64 {
    every b: F64 {
      every c: F64 {
        every d: F64 { is_in_order(a, b, c, d) }
      }
    }
  }
}

spec fn is_in_order(a: F64, b: F64, c: F64, d: F64) -> Bool {
  opaque
  not (0.0 <= a <= c and 0.0 <= b <= d) or is_hardly_longer(a.hypot(b), c.hypot(d))
}

spec fn is_hardly_longer(length: F64, other: F64) -> Bool {
  0.0 <= other and 0.0 <= length <= other.nextafter(F64.infinity())
}

proof fn edge_is_farthest(shorter: F64, longer: F64, center: F64, x: F64, side: Side) {
  require hypot_keeps_order(), center.is_finite(), 0.0 <= shorter <= longer, side.has(x)

  spec farthest = max(center - side.low, side.high - center)
  claim is_hardly_longer(with_leg(shorter, center, x), longer.hypot(farthest))

  prove 0.0 <= max(center - x, x - center) <= farthest
  prove is_in_order(shorter, max(center - x, x - center), longer, farthest)
}

// Equal points can differ in the sign of a zero.
pub proof fn equal_points_are_as_far(a: [F64], twin: [F64], b: [F64]) {
  require a == twin
  claim identical(distance_between(a, b), distance_between(twin, b))

  are_as_far_in(b.size, a, twin, b)
}

proof fn are_as_far_in(count: Int, a: [F64], twin: [F64], b: [F64]) {
  require a == twin
  claim identical(distance_in(count, a, b), distance_in(count, twin, b))

  if count > 0 {
    are_as_far_in(count - 1, a, twin, b)
    legs_are_equal(
      distance_in(count - 1, a, b),
      a.get(count - 1) else 0.0,
      twin.get(count - 1) else 0.0,
      b.get(count - 1) else 0.0,
    )
  }
}

proof fn legs_are_equal(distance: F64, from: F64, twin: F64, to: F64) {
  require from == twin
  claim identical(with_leg(distance, from, to), with_leg(distance, twin, to))
}
