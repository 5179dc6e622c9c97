// A walk downhill from a point, in stages. near_bounds.stet gives the reason for the first two.

import ./frame { Frame, least_size }
import ./ledger { Ledger }
import ./near_bounds { axes_to_hold, has_come_near, near_axes, origin_on_bound, snapped }
import ./simplex_run { SimplexRun }

// A walk goes through these in order, and skips any that has nothing to do.
type Stage =
  | trying_bounds(Outset)   // The origin is tried on each bound that it's near.
  | holding(SimplexRun)     // Those parameters are held, and a simplex moves the others.
  | moving_all(SimplexRun)  // A simplex moves every free parameter.
  | over

// What a walk does once it has tried the bounds.
pub type Plan = hold_first | move_all

// What a simplex will start from. `size` is its first steps' share of each range.
type Outset { origin: Size, size: F64, plan: Plan, untried_axes: List<Size> }

pub type Walk { pub readonly frame: Frame, stage: Stage }

pub fn Walk.new(ledger: Ledger, origin: Size, size: F64, tolerance: F64, plan: Plan) -> Walk {
  claim identical(result.frame.range, ledger.range())
  claim if plan is :move_all { result.stages_left() <= 2 }

  frame = Frame(ledger.range(), ledger.point(origin), tolerance)
  untried_axes = near_axes(frame, frame.origin)
  set_out(ledger, frame, Outset { origin, size, plan, untried_axes })
}

// Enters the first stage that has something to do.
fn set_out(ledger: Ledger, take frame: Frame, take outset: Outset) -> Walk {
  if frame.axes.is_empty() { return Walk { frame, stage: :over } }
  if not outset.untried_axes.is_empty() { return Walk { frame, stage: :trying_bounds(outset) } }

  held = if outset.plan is :hold_first { axes_to_hold(frame) } else { [] }
  frame.hold(held)
  run = SimplexRun(frame, ledger.value(outset.origin), outset.size)
  Walk { frame, stage: if held.is_empty() { :moving_all(run) } else { :holding(run) } }
}

pub fn Walk.is_over(self) -> Bool { @stage is :over }

// Returns the point whose value the walk needs next, or none if it's over.
pub fn Walk.point(self) -> List<F64>? {
  claim (result is none) == @is_over()
  claim if result is some(point) { @frame.range.has(point) }

  match @stage {
    :trying_bounds(outset) => {
      origin_on_bound(@frame, outset.untried_axes.last() else panic("a bound is left to try"))
    }
    :holding(run) | :moving_all(run) => snapped(@frame, @frame.point_at(run.simplex.trial))
    :over => none
  }
}

// Takes the answer for that point, which may have become the descent's lowest.
pub fn Walk.tell(edit self, ledger: Ledger, id: Size, lowest: Size, is_new_low: Bool) {
  claim identical(@frame.range, old @frame.range) or identical(@frame.range, ledger.range())
  claim is_new_low or @is_nearer_its_end(old self)

  match edit @stage {
    :trying_bounds(outset) => self = after_bound(ledger, outset, id, @frame.tolerance)
    :holding(run) | :moving_all(run) => {
      run.tell(ledger.outcomes.value(id), is_new_low)
      if is_new_low and has_come_near(@frame, ledger.point(lowest)) {
        self = Walk(ledger, lowest, run.size(), @frame.tolerance, :hold_first)
      } else if run.has_ended() {
        @end_run(ledger, lowest)
      }
    }
    :over => panic("a walk that's over asks for no point")
  }
}

// Goes on from the point on the bound that was just tried, unless it failed or was higher. A tie
// goes to the bound, so that a minimum that's on it is reached exactly.
fn after_bound(ledger: Ledger, take outset: Outset, tried: Size, tolerance: F64) -> Walk {
  _ = outset.untried_axes.pop()
  if ledger.outcomes.value(tried) is some(value) and value <= ledger.value(outset.origin) {
    outset.origin = tried
  }

  frame = Frame(ledger.range(), ledger.point(outset.origin), tolerance)
  set_out(ledger, frame, outset)
}

// The valley may lead away from a held parameter's bound, so they all get to move before the end.
// The others are already at the bottom, so that simplex starts as small as it can.
fn Walk.end_run(edit self, ledger: Ledger, lowest: Size) {
  if @stage is :holding(_) {
    self = Walk(ledger, lowest, least_size, @frame.tolerance, :move_all)
  } else {
    @stage = :over
  }
}

// The claims above are written in these terms.

pub spec fn Walk.is_nearer_its_end(self, earlier: Walk) -> Bool {
  (@stages_left(), @answers_left()) < (earlier.stages_left(), earlier.answers_left())
}

// The most stages that there can be from this one on, unless a new lowest point is found. The
// bounds are tried again after holding.
pub spec fn Walk.stages_left(self) -> Int {
  match @stage {
    :trying_bounds(outset) => if outset.plan is :hold_first { 4 } else { 2 }
    :holding(_) => 3
    :moving_all(_) => 1
    :over => 0
  }
}

// The same for the answers in this stage.
pub spec fn Walk.answers_left(self) -> Int {
  match @stage {
    :trying_bounds(outset) => outset.untried_axes.size
    :holding(run) | :moving_all(run) => run.patience
    :over => 0
  }
}
