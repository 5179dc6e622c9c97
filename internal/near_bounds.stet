// What a descent does with a parameter that's near a bound, which means within a tolerance of it.
//
// Such a parameter is as good as found, but a simplex that goes on moving it gets stuck. It meets a
// failure, a cusp or the step onto the bound, and shrinks to suit. So:
// - A simplex's point that's very near a bound is put on it (`snapped`).
// - A walk starts again if its lowest point comes near one (`has_come_near`).
// - A walk that starts near one first tries its origin on it (`origin_on_bound`), and then holds
//   the parameter, on the bound unless that was worse (`axes_to_hold`).

import ./frame { Frame }
import ./side { Side }

// Returns the frame's axes along which a point is near a bound.
pub fn near_axes(frame: Frame, point: [F64]) -> List<Size> {
  frame.axes.filter(axis => is_near(frame.range.sides[axis], point[axis], frame.tolerance))
}

// Whether a point is near a bound in a parameter in which the origin isn't.
pub fn has_come_near(frame: Frame, point: [F64]) -> Bool {
  frame.axes.any(axis => {
    side = frame.range.sides[axis]
    is_near(side, point[axis], frame.tolerance)
      and not is_near(side, frame.origin[axis], frame.tolerance)
  })
}

// Returns the origin, with one parameter moved onto its nearer bound.
pub fn origin_on_bound(frame: Frame, axis: Size) -> List<F64> {
  claim frame.range.has(result)

  var point = frame.origin
  point[axis] = nearer_bound(frame.range.sides[axis], point[axis])
  point
}

// Nothing is held if that would leave nothing to move.
pub fn axes_to_hold(frame: Frame) -> List<Size> {
  near = near_axes(frame, frame.origin)
  if near.size < frame.axes.size { near } else { [] }
}

// Puts each parameter that's very near a bound on it. Without this, a descent would get so near a
// bound that the value there could only tie.
pub fn snapped(frame: Frame, take point: List<F64>) -> List<F64> {
  proved require frame.range.has(point)
  claim frame.range.has(result)

  for axis in frame.axes {
    side = frame.range.sides[axis]
    if is_very_near(side, point[axis], frame.tolerance) and not is_better_off_bound(frame, axis) {
      point[axis] = nearer_bound(side, point[axis])
    }
  }

  point
}

// An origin that's near a bound has been tried on it, so it's only still off it if that was worse.
fn is_better_off_bound(frame: Frame, axis: Size) -> Bool {
  (side, x) = (frame.range.sides[axis], frame.origin[axis])
  is_near(side, x, frame.tolerance) and gap_to_bound(side, x) > 0.0
}

fn is_near(side: Side, x: F64, tolerance: F64) -> Bool { gap_to_bound(side, x) <= tolerance }

// Whether rounding the gap to a whole number of tolerances would leave none.
fn is_very_near(side: Side, x: F64, tolerance: F64) -> Bool {
  gap_to_bound(side, x) < tolerance / 2.0
}

fn nearer_bound(side: Side, x: F64) -> F64 {
  if side.fraction_between(side.low, x) <= 0.5 { side.low } else { side.high }
}

fn gap_to_bound(side: Side, x: F64) -> F64 { side.fraction_between(x, nearer_bound(side, x)).abs() }
