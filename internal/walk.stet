// One simplex's run downhill from a point.

import ./frame { Frame, has_come_around }
import ./ledger { Ledger }
import ./simplex { Simplex }

// A simplex is given up after this many answers in a row with no new lowest point. Otherwise it
// could go around among reused answers forever, since those use no allowance.
const patience_per_axis = 50

// A simplex has to flatten against a narrow valley's walls before it can tell which way the floor
// falls. So however small it begins, it hasn't closed in until it's this many times smaller.
const least_shrinkage = 256.0

// A walk is over when it has no patience left. That's at once if its simplex has closed in to
// `last_extents`.
pub type Walk {
  pub readonly frame: Frame,
  simplex: Simplex,
  last_extents: List<F64>,
  pub readonly patience: Size,
}

pub fn Walk.new(ledger: Ledger, origin: Size, size: F64, tolerance: F64) -> Walk {
  claim identical(result.frame.range, ledger.division.tiling.range)

  frame = Frame(ledger.division.tiling.range, ledger.point(origin), tolerance)
  steps = frame.first_steps(size)
  last_extents = steps.map(step => {
    // A single parameter has no valleys.
    if steps.size == 1 { tolerance } else { min(tolerance, step.abs() / least_shrinkage) }
  })

  Walk {
    frame,
    simplex: Simplex(ledger.value(origin), steps),
    last_extents,
    patience: patience_per_axis * steps.size,
  }
}

// Returns the point whose value the walk needs next.
pub fn Walk.point(self) -> List<F64> {
  claim @frame.range.has(result)

  @frame.point_at(@simplex.trial)
}

pub fn Walk.tell(edit self, value: F64, is_lowest: Bool) {
  @simplex.tell(value)
  @patience = if is_lowest { patience_per_axis * @simplex.trial.size } else { @patience - 1 }
  has_closed_in = every at, extent in @simplex.extents() { extent <= @last_extents[at] }
  if has_closed_in or has_come_around(@simplex.trial) { @patience = 0 }
}
