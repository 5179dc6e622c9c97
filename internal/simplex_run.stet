// A simplex in a frame, with the rule for when it has done all that it can.

import ./frame { Frame, has_come_around }
import ./near_bounds { near_axes }
import ./simplex { Simplex }

// A simplex is given up after this many answers in a row with no new lowest point. Otherwise it
// could go around among reused answers forever, since those use no allowance.
const patience_per_axis = 50

// A simplex has to flatten against a narrow valley's walls before it can tell which way the valley
// falls. So however small it begins, it hasn't closed in until it's this many times smaller.
const least_shrinkage = 256.0

pub type SimplexRun {
  pub readonly simplex: Simplex,
  final_extents: List<F64>,     // How small the simplex is once it has closed in.
  pub readonly patience: Size,  // How many more answers it may take to find a new lowest point.
}

// `value` is the origin's, and `size` is the first steps' share of each range.
pub fn SimplexRun.new(frame: Frame, value: F64, size: F64) -> SimplexRun {
  steps = frame.first_steps(size)
  near = near_axes(frame, frame.origin)
  final_extents = List.filled_by(steps.size, at => {
    // A single parameter has no valleys, and beside a bound it takes a wide turn to move at all.
    if steps.size == 1 { return frame.tolerance }
    shrunk = steps[at].abs() / least_shrinkage
    if near.has(frame.axes[at]) { shrunk } else { min(shrunk, frame.tolerance) }
  })

  SimplexRun {
    simplex: Simplex(value, steps),
    final_extents,
    patience: patience_per_axis * steps.size,
  }
}

// Takes the answer for the simplex's trial, which is none for a failure.
pub fn SimplexRun.tell(edit self, answer: F64?, is_new_low: Bool) {
  claim is_new_low or @patience < old @patience

  @simplex.tell(answer else F64.infinity())
  @patience = if is_new_low { patience_per_axis * @simplex.trial.size } else { @patience - 1 }
}

pub fn SimplexRun.has_ended(self) -> Bool {
  extents = @simplex.extents()
  has_closed_in = every at, extent in extents { extent <= @final_extents[at] }
  has_closed_in or has_come_around(@simplex.trial) or @patience == 0
}

pub fn SimplexRun.size(self) -> F64 {
  @simplex.extents().max() else panic("a simplex that moves has an axis")
}
