// Maps a simplex's positions, which have no bounds, to points in the range.
//
// A position has an angle for each free parameter, which swings between its bounds as the square of
// the angle's sine. A minimum on a bound then looks like the smooth bottom of a bowl. Just stopping
// at the bound would flatten the simplex against it, or leave it on level ground beyond.

import math { pi }

import ./side { Side }
import ./tiling { Tile }

// Asks `first_steps` for the shortest steps that it will give.
pub const least_size = 0.0

// Angles are measured from those of `origin`, so that a small move keeps all its digits. A position
// has one for each of `axes`, and the other parameters stay as the origin has them.
pub type Frame {
  pub readonly range: Tile,
  pub readonly origin: List<F64>,
  pub readonly tolerance: F64,
  pub readonly axes: List<Size>,
}
  claim @range.has_all_edges() and @range.has(@origin)

pub fn Frame.new(range: Tile, take origin: List<F64>, tolerance: F64) -> Frame {
  proved require range.has_all_edges(), range.has(origin)

  Frame { range, origin, tolerance, axes: range.free_axes() }
}

pub fn Frame.hold(edit self, held: [Size]) { @axes.retain(axis => not held.has(axis)) }

// Returns the turn that moves each parameter inward by about this fraction of its range, but by no
// less than a couple of tolerances, or of floats.
pub fn Frame.first_steps(self, fraction: F64) -> List<F64> {
  @axes.map(axis => {
    (side, x) = (@range.sides[axis], @origin[axis])
    (below, above) = (side.fraction_between(side.low, x), side.fraction_between(x, side.high))
    inward = if below <= above { 1.0 } else { -1.0 }
    least = side.fraction_between(x, side.nudged(x, inward * @tolerance)).abs()
    size = max(fraction, 2.0 * least)
    inward * size / (2.0 * (below * above + size).sqrt())
  })
}

pub fn Frame.point_at(self, position: [F64]) -> List<F64> {
  claim @range.has(result)

  var point = @origin
  for at, axis in @axes {
    point[axis] = turned(@range.sides[axis], point[axis], position[at])
  }

  point
}

// Whether a position is past a full swing, where the points begin to repeat.
pub fn has_come_around(position: [F64]) -> Bool { position.any(turn => turn.abs() > pi) }

// Returns the largest fraction of its range by which a parameter differs from the origin's.
pub fn Frame.distance_to(self, point: [F64]) -> F64 {
  var most = 0.0
  for axis in @range.free_axes() {
    most = max(most, @range.sides[axis].fraction_between(@origin[axis], point[axis]).abs())
  }

  most
}

// This uses sin²(a + t) − sin²(a) = sin(t)·sin(2a + t).
fn turned(side: Side, x: F64, turn: F64) -> F64 {
  claim side.low <= result <= side.high

  (below, above) = (side.fraction_between(side.low, x), side.fraction_between(x, side.high))
  angle = below.sqrt().atan2(above.sqrt())
  side.shifted(x, turn.sin() * (2.0 * angle + turn).sin())
}
