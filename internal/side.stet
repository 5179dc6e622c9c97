// One side of a box: a stretch of one parameter's range.
//
// Edges and centers are kept as the very floats that the user sees. Scaling them from a unit cube
// instead could round two points to the same one, or round a point past a bound.

import ./scale { Scale }

// Lengthens a reach by more than rounding can have taken from it. A reach of 0 stays 0.
const margin = 1.0 + 4.0 * F64.epsilon()

// A side includes its low edge. Its high edge belongs to the next side, unless there isn't one.
pub type Side {
  pub readonly low: F64,
  pub readonly center: F64,
  pub readonly high: F64,
  pub readonly includes_high: Bool,
  pub readonly scale: Scale,
  pub readonly depth: Size,  // How many times the range was cut in three to get this side.
} where low <= center and (center < high or (includes_high and center <= high))
  claim @low.is_finite() and @high.is_finite()

pub data Thirds { lower: Side, middle: Side, upper: Side }

pub spec fn Side.has(self, x: F64) -> Bool {
  @low <= x and (x < @high or (@includes_high and x <= @high))
}

pub fn Side.whole(low: F64, high: F64, scale: Scale = :plain) -> Side {
  require low.is_finite(), high.is_finite(), low <= high, scale is :plain or low > 0.0
  claim every x: F64 { result.has(x) == (low <= x <= high) }

  half = match scale {
    :plain => half_between(low, high)
    :log => scale.length(low, high) / 2.0
  }

  Side { low, center: scale.moved(low, half), high, includes_high: true, scale, depth: 0 }
}

// Half of a length on the plain scale, where the whole of it may overflow.
fn half_between(from: F64, to: F64) -> F64 { to / 2.0 - from / 2.0 }

fn Side.width(self) -> F64 { @scale.length(@low, @high) }

// What a side's lengths are worked out from. A plain side whose width overflows needs halves.
type Measure = ratios | differences | halves

fn Side.measure(self) -> Measure {
  if @scale is :log { :ratios } else if @width().is_finite() { :differences } else { :halves }
}

// Returns how far it is up from one number to another, as a fraction of a side that has some width.
pub fn Side.fraction_between(self, from: F64, to: F64) -> F64 {
  match @measure() {
    :ratios | :differences => @scale.length(from, to) / @width()
    :halves => half_between(from, to) / half_between(@low, @high)
  }
}

// Moves a number up by a fraction of the side's width, stopping at its ends.
pub fn Side.shifted(self, x: F64, fraction: F64) -> F64 {
  require x.is_finite(), fraction.abs() <= 1.0
  claim @low <= result <= @high

  match @measure() {
    :ratios => {
      moved = @shifted_by_ratio(x, fraction)
      if moved.is_nan() { panic("a number on a log side is above zero") }
      moved
    }
    :differences => (x + fraction * @width()).clamp(@low, @high)
    :halves => {
      // This rounds differently from a fraction of half the width, which `stretch_around` uses.
      half = half_between(fraction * @low, fraction * @high)
      (2.0 * (x / 2.0 + half)).clamp(@low, @high)
    }
  }
}

// What `shifted` does on a log side. This can't panic, so a spec function can call it.
pub fn Side.shifted_by_ratio(self, x: F64, fraction: F64) -> F64 {
  length = fraction * @width()

  // Going to logs and back could leave a move that should reach an end just short of it.
  if length >= @scale.length(x, @high) { return @high }
  if -length >= @scale.length(@low, x) { return @low }
  @scale.moved(x, length).clamp(@low, @high)
}

// Like `shifted`, but a move that would be lost to rounding goes to the next float.
pub fn Side.nudged(self, x: F64, fraction: F64) -> F64 {
  claim @low <= result <= @high

  moved = @shifted(x, fraction)
  if moved != x { return moved }
  x.nextafter(if fraction > 0.0 { @high } else { @low })
}

// Returns the ends of the stretch that's within a fraction of the side's width from a center. On
// the plain scale that isn't just two shifts, since rounding mustn't shorten it.
pub fn Side.stretch_around(self, center: F64, fraction: F64) -> (F64, F64) {
  match @measure() {
    :ratios => (@shifted_by_ratio(center, -fraction), @shifted_by_ratio(center, fraction))
    :differences => widened(center, fraction * @width())
    :halves => {
      half_reach = fraction * half_between(@low, @high)
      if (2.0 * half_reach).is_finite() { return widened(center, 2.0 * half_reach) }

      // A reach that overflows may still end inside the side.
      (low, high) = widened(center / 2.0, half_reach)
      (2.0 * low, 2.0 * high)
    }
  }
}

// The sums need no margin of their own, since rounding never takes one past a float.
fn widened(center: F64, reach: F64) -> (F64, F64) {
  claim if center.is_finite() and reach.is_finite() and reach >= 0.0 {
    result.0 <= center - reach and center + reach <= result.1
  }

  (center - margin * reach, center + margin * reach)
}

// Cuts the side in three. Returns none if too few floats are left in it for two new centers.
pub fn Side.thirds(self) -> Thirds? {
  claim if result is some(thirds) {
    thirds.divide(self) and identical(thirds.middle.center, @center) and @low < thirds.middle.low
  }

  claim if result is some(thirds) { thirds.are_in_a_row(self) }

  below = @scale.length(@low, @center) / 3.0
  above = @scale.length(@center, @high) / 3.0
  (lower_center, lower_cut) = (@scale.moved(@low, below), @scale.moved(@center, -below))
  (upper_cut, upper_center) = (@scale.moved(@center, above), @scale.moved(@high, -above))
  if not (@low <= lower_center < lower_cut <= @center < upper_cut <= upper_center < @high) {
    return none
  }

  depth = @depth + 1
  Thirds {
    lower: Side { ..self, center: lower_center, high: lower_cut, includes_high: false, depth },
    middle: Side { ..self, low: lower_cut, high: upper_cut, includes_high: false, depth },
    upper: Side { ..self, low: upper_cut, center: upper_center, depth },
  }
}

// Each number in the whole is in exactly one of the thirds, and they have no others.
pub spec fn Thirds.divide(self, whole: Side) -> Bool {
  every x: F64 {
    whole.has(x) == (@lower.has(x) or @middle.has(x) or @upper.has(x))
      and not (@lower.has(x) and @middle.has(x))
      and not (@middle.has(x) and @upper.has(x))
      and not (@lower.has(x) and @upper.has(x))
  }
}

// The thirds go from edge to edge of the whole.
pub spec fn Thirds.are_in_a_row(self, whole: Side) -> Bool {
  @lower.low == whole.low
    and @lower.high == @middle.low
    and @middle.high == @upper.low
    and @upper.high == whole.high
}
