// One downhill search. A simplex proposes points until it has closed in, and then a check of the
// points around the lowest decides. If one of them is better, a new simplex starts from there.

import ./frame { Frame, has_come_around }
import ./ledger { Ledger }
import ./simplex { Simplex }
import ./tiling { Tile }

// The first simplex's size, as a fraction of the box that it starts in. A larger one leaves its dip
// more often.
const share_of_box = 0.25

// A later one's size, as a fraction of how far the one before it went.
const share_of_progress = 0.1

// A simplex is given up after this many answers in a row with no new lowest point. Otherwise it
// could go around among reused answers forever, since those use no allowance.
const patience_per_axis = 50

pub type State = needs(List<F64>) | waits(Size) | settled | run_out

// The points are ids in the ledger. `steps` has those that this descent was the first to need.
pub type Descent {
  pub readonly start: Size,
  pub readonly lowest: Size,
  pub readonly tolerance: F64,
  pub readonly allowance: Size,
  pub readonly steps: List<Size> = [],
  pub readonly state: State,
  walk: Walk,
}

// One simplex's run, which is over when it has no patience left.
type Walk { frame: Frame, simplex: Simplex, patience: Size }

pub fn Descent.new(ledger: Ledger, start: Size, tolerance: F64, allowance: Size) -> Descent {
  size = share_of_box * ledger.division.tiling.scale_at(ledger.point(start))
  walk = Walk(ledger, start, size, tolerance)
  var descent = Descent { start, lowest: start, tolerance, allowance, state: :waits(start), walk }
  descent.advance(ledger)
  descent
}

pub fn Descent.is_going(self) -> Bool { @state is :needs(_) | :waits(_) }

// Leaves out a step that's held back.
pub fn Descent.request_count(self, ledger: Ledger) -> Size {
  @steps.partition_point(id => id < ledger.outcomes.all.size)
}

// Enters the point that the descent needs, unless another has just entered the same one.
pub fn Descent.enter_step(edit self, edit ledger: Ledger) {
  @advance(ledger)
  :needs(point) = @state else return
  id = ledger.enter_step(point)
  @steps.push(id)
  @state = :waits(id)
}

// Goes on, if the answer that the descent was waiting for has come.
pub fn Descent.resume(edit self, ledger: Ledger) {
  if @state is :waits(id) and ledger.outcomes.is_answered(id) {
    @learn(ledger, id)
    @advance(ledger)
  }
}

// Goes as far as the answers in the ledger allow.
fn Descent.advance(edit self, ledger: Ledger) {
  while @next_point(ledger) is some(point) {
    id = ledger.find(point) else {
      @state = if @steps.size < @allowance { :needs(point) } else { :run_out }
      return
    }

    if not ledger.outcomes.is_answered(id) {
      @state = :waits(id)
      return
    }

    @learn(ledger, id)
  }

  @state = :settled
}

// Returns none if every point around the lowest is known to be no better.
fn Descent.next_point(self, ledger: Ledger) -> List<F64>? {
  if @walk.patience > 0 { return @walk.frame.point_at(@walk.simplex.trial) }

  lowest = ledger.point(@lowest)
  for axis, side in ledger.division.tiling.range.sides {
    for fraction in [@tolerance, -@tolerance] {
      var point = copy lowest
      point[axis] = side.nudged(lowest[axis], fraction)
      id = ledger.find(point) else return point
      if not ledger.outcomes.is_answered(id) or ledger.outcomes.is_better(id, @lowest) {
        return point
      }
    }
  }

  none
}

fn Descent.learn(edit self, ledger: Ledger, id: Size) {
  is_better = ledger.outcomes.is_better(id, @lowest)
  if is_better { @lowest = id }

  if @walk.patience > 0 {
    @walk.tell(ledger.outcomes.value(id) else F64.infinity(), is_better, @tolerance)
  } else if is_better {
    size = share_of_progress * @walk.frame.distance_to(ledger.point(id))
    @walk = Walk(ledger, id, size, @tolerance)
  }
}

fn Walk.new(ledger: Ledger, origin: Size, size: F64, tolerance: F64) -> Walk {
  frame = Frame(ledger.division.tiling.range, ledger.point(origin), tolerance)
  steps = frame.first_steps(size)
  Walk {
    frame,
    simplex: Simplex(ledger.value(origin), steps),
    patience: patience_per_axis * steps.size,
  }
}

fn Walk.tell(edit self, value: F64, is_lowest: Bool, tolerance: F64) {
  @simplex.tell(value)
  @patience = if is_lowest { patience_per_axis * @simplex.trial.size } else { @patience - 1 }
  if @simplex.is_within(tolerance) or has_come_around(@simplex.trial) { @patience = 0 }
}
