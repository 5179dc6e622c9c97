// One simplex's run downhill from a point.
//
// A walk may hold the parameters that are near a bound, as near_bounds.stet explains. Once the
// others are at the bottom, one more walk moves them all, in case the valley leads away from it.

import ./frame { Frame, has_come_around }
import ./ledger { Ledger }
import ./near_bounds { axes_to_hold, has_come_near, near_axes, origin_on_bound, snapped }
import ./simplex { Simplex }

// A simplex is given up after this many answers in a row with no new lowest point. Otherwise it
// could go around among reused answers forever, since those use no allowance.
const patience_per_axis = 50

// A simplex has to flatten against a narrow valley's walls before it can tell which way the floor
// falls. So however small it begins, it hasn't closed in until it's this many times smaller.
const least_shrinkage = 256.0

// A walk is over when it has no patience left. That's at once if its simplex has closed in to
// `last_extents`. Before the simplex begins, the origin is tried on each bound that it's near.
pub type Walk {
  origin: Size,
  size: F64,
  pub readonly frame: Frame,
  pub readonly is_holding: Bool,
  pub readonly untried_axes: List<Size>,
  simplex: Simplex,
  last_extents: List<F64>,
  pub readonly patience: Size,
}

// `size` is the first steps' share of each range.
pub fn Walk.new(ledger: Ledger, origin: Size, size: F64, tolerance: F64, may_hold: Bool) -> Walk {
  claim identical(result.frame.range, ledger.division.tiling.range)
  claim may_hold or not result.is_holding

  var frame = Frame(ledger.division.tiling.range, ledger.point(origin), tolerance)
  near = near_axes(frame, frame.origin)
  is_holding = may_hold and not axes_to_hold(frame).is_empty()
  if is_holding { frame.hold(near) }

  steps = frame.first_steps(size)
  last_extents = List.filled_by(steps.size, at => {
    // A single parameter has no valleys, and beside a bound it takes a wide turn to move at all.
    if steps.size == 1 { return tolerance }
    shrunk = steps[at].abs() / least_shrinkage
    if near.has(frame.axes[at]) { shrunk } else { min(shrunk, tolerance) }
  })

  Walk {
    origin,
    size,
    frame,
    is_holding,
    untried_axes: near,
    simplex: Simplex(ledger.value(origin), steps),
    last_extents,
    patience: patience_per_axis * steps.size,
  }
}

// Returns the point whose value the walk needs next.
pub fn Walk.point(self) -> List<F64> {
  claim @frame.range.has(result)

  if @untried_axes.last() is some(axis) { return origin_on_bound(@frame, axis) }
  snapped(@frame, @frame.point_at(@simplex.trial))
}

// Takes the answer for that point, which may have become the descent's lowest.
pub fn Walk.tell(edit self, ledger: Ledger, id: Size, lowest: Size, is_new_low: Bool) {
  require @patience > 0
  claim identical(@frame.range, old @frame.range)
    or identical(@frame.range, ledger.division.tiling.range)
  claim is_new_low or @is_nearer_its_end(old self)

  value = ledger.outcomes.value(id) else F64.infinity()
  if @untried_axes.pop() is not none {
    // A tie goes to the bound, so that a minimum that's on it is reached exactly.
    if value <= ledger.value(@origin) {
      moved = Walk(ledger, id, @size, @frame.tolerance, @is_holding)
      self = Walk { ..moved, untried_axes: @untried_axes }
    }

    return
  }

  @simplex.tell(value)
  @patience = if is_new_low { patience_per_axis * @simplex.trial.size } else { @patience - 1 }
  extents = @simplex.extents()
  has_closed_in = every at, extent in extents { extent <= @last_extents[at] }
  if has_closed_in or has_come_around(@simplex.trial) { @patience = 0 }

  if is_new_low and has_come_near(@frame, ledger.point(lowest)) {
    size = extents.max() else panic("a simplex that moves has an axis")
    self = Walk(ledger, lowest, size, @frame.tolerance, may_hold: true)
  } else if @patience == 0 and @is_holding {
    self = Walk(ledger, lowest, 0.0, @frame.tolerance, may_hold: false)
  }
}

// The claims above are written in these terms.

pub spec fn Walk.is_nearer_its_end(self, earlier: Walk) -> Bool {
  (@is_holding, @untried_axes.size, @patience)
    < (earlier.is_holding, earlier.untried_axes.size, earlier.patience)
}
