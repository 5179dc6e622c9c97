// One side of a box: a stretch of one parameter's range.
//
// Edges and centers are kept as the very floats that the user sees. Scaling them from a unit cube
// instead could round two points to the same one, or round a point past a bound.

import ./scale { Scale }

// A side includes its low edge. Its high edge belongs to the next side, unless there isn't one.
pub type Side {
  pub readonly low: F64,
  pub readonly center: F64,
  pub readonly high: F64,
  pub readonly includes_high: Bool,
  pub readonly scale: Scale,
  pub readonly depth: Size,  // How many times the range was cut in three to get this side.
} where low <= center and (center < high or (includes_high and center <= high))
  claim @low.is_finite() and @high.is_finite()

pub data Thirds { lower: Side, middle: Side, upper: Side }

pub spec fn Side.has(self, x: F64) -> Bool {
  @low <= x and (x < @high or (@includes_high and x <= @high))
}

pub fn Side.whole(low: F64, high: F64, scale: Scale = :plain) -> Side {
  require low.is_finite(), high.is_finite(), low <= high, scale is :plain or low > 0.0
  claim every x: F64 { result.has(x) == (low <= x <= high) }

  half = match scale {
    :plain => high / 2.0 - low / 2.0  // The whole width of a huge range would overflow.
    :log => scale.length(low, high) / 2.0
  }

  Side { low, center: scale.moved(low, half), high, includes_high: true, scale, depth: 0 }
}

// Only a width on the plain scale can overflow.
fn Side.width(self) -> F64 { @scale.length(@low, @high) }

// Returns how far it is up from one number to another, as a fraction of a side that has some width.
pub fn Side.fraction_between(self, from: F64, to: F64) -> F64 {
  width = @width()
  if width.is_finite() { return @scale.length(from, to) / width }
  (to / 2.0 - from / 2.0) / (@high / 2.0 - @low / 2.0)
}

// Moves a number up by a fraction of the side's width, stopping at its ends.
pub fn Side.shifted(self, x: F64, fraction: F64) -> F64 {
  require x.is_finite(), fraction.abs() <= 1.0
  claim @low <= result <= @high

  if @scale is :log {
    moved = @shifted_by_ratio(x, fraction)
    if moved.is_nan() { panic("a number on a log side is above zero") }
    return moved
  }

  width = @width()
  if width.is_finite() { return (x + fraction * width).clamp(@low, @high) }

  half = fraction * @high / 2.0 - fraction * @low / 2.0
  (2.0 * (x / 2.0 + half)).clamp(@low, @high)
}

// What `shifted` does on a log side. This can't panic, so a spec function can call it.
pub fn Side.shifted_by_ratio(self, x: F64, fraction: F64) -> F64 {
  length = fraction * @width()

  // Going to logs and back could leave a move that should reach an end just short of it.
  if length >= @scale.length(x, @high) { return @high }
  if -length >= @scale.length(@low, x) { return @low }
  @scale.moved(x, length).clamp(@low, @high)
}

// Like `shifted`, but a move that would be lost to rounding goes to the next float.
pub fn Side.nudged(self, x: F64, fraction: F64) -> F64 {
  claim @low <= result <= @high

  moved = @shifted(x, fraction)
  if moved != x { return moved }
  x.nextafter(if fraction > 0.0 { @high } else { @low })
}

// Cuts the side in three. Returns none if too few floats are left in it for two new centers.
pub fn Side.thirds(self) -> Thirds? {
  claim if result is some(thirds) {
    thirds.divide(self) and identical(thirds.middle.center, @center) and @low < thirds.middle.low
  }

  claim if result is some(thirds) { thirds.are_in_a_row(self) }

  below = @scale.length(@low, @center) / 3.0
  above = @scale.length(@center, @high) / 3.0
  (lower_center, lower_cut) = (@scale.moved(@low, below), @scale.moved(@center, -below))
  (upper_cut, upper_center) = (@scale.moved(@center, above), @scale.moved(@high, -above))
  if not (@low <= lower_center < lower_cut <= @center < upper_cut <= upper_center < @high) {
    return none
  }

  depth = @depth + 1
  Thirds {
    lower: Side { ..self, center: lower_center, high: lower_cut, includes_high: false, depth },
    middle: Side { ..self, low: lower_cut, high: upper_cut, includes_high: false, depth },
    upper: Side { ..self, low: upper_cut, center: upper_center, depth },
  }
}

// Each number in the whole is in exactly one of the thirds, and they have no others.
pub spec fn Thirds.divide(self, whole: Side) -> Bool {
  every x: F64 {
    whole.has(x) == (@lower.has(x) or @middle.has(x) or @upper.has(x))
      and not (@lower.has(x) and @middle.has(x))
      and not (@middle.has(x) and @upper.has(x))
      and not (@lower.has(x) and @upper.has(x))
  }
}

// The thirds go from edge to edge of the whole.
pub spec fn Thirds.are_in_a_row(self, whole: Side) -> Bool {
  @lower.low == whole.low
    and @lower.high == @middle.low
    and @middle.high == @upper.low
    and @upper.high == whole.high
}
