// One downhill search. A walk proposes points until it's over, and then a check of the points
// around the lowest decides. If one of them is better, a new walk starts from there.

import ./ledger { Ledger }
import ./tiling { Tile }
import ./walk { Walk }

// The first walk's size, as a fraction of the box that it starts in. A larger one leaves its dip
// more often.
const share_of_box = 0.25

// A later one's size, as a fraction of how far the one before it went.
const share_of_progress = 0.1

pub type State = needs(List<F64>) | waits(Size) | settled | run_out

// The points are ids in the ledger. `steps` has those that this descent was the first to need.
// `tile_count` is how many tiles there were when it last had an answer.
pub type Descent {
  pub readonly start: Size,
  pub readonly lowest: Size,
  pub readonly tolerance: F64,
  pub readonly allowance: Size,
  pub readonly steps: List<Size> = [],
  pub readonly state: State,
  pub readonly tile_count: Size,
  walk: Walk,
}
  claim @steps.size <= @allowance
  claim if @state is :needs(_) { @steps.size < @allowance }
  claim if @state is :run_out { @steps.size == @allowance }

pub fn Descent.new(ledger: Ledger, start: Size, tolerance: F64, allowance: Size) -> Descent {
  require ledger.outcomes.value(start) is not none
  claim result.fits(ledger) and result.is_up_to_date(ledger)
  claim result.start == start
    and identical(result.tolerance, tolerance)
    and result.allowance == allowance

  size = share_of_box * ledger.division.tiling.longest_side_at(ledger.point(start))
  walk = Walk(ledger, start, size, tolerance, :hold_first)
  var descent = Descent {
    start,
    lowest: start,
    tolerance,
    allowance,
    state: :waits(start),
    tile_count: ledger.center_ids.size,
    walk,
  }

  descent.advance(ledger)
  descent
}

pub fn Descent.is_going(self) -> Bool { @state is :needs(_) | :waits(_) }

// Leaves out a step that's held back.
pub fn Descent.request_count(self, ledger: Ledger) -> Size {
  @steps.partition_point(id => id < ledger.outcomes.all.size)
}

// Enters the point that the descent needs, unless another has just entered the same one.
pub fn Descent.enter_step(edit self, edit ledger: Ledger) {
  proved require @fits(ledger), @state is :needs(_)
  claim @fits(ledger) and @is_up_to_date(ledger) and @state is not :needs(_)
  claim ledger.adds_steps_to(old ledger)
  claim every id in old @steps { @steps.has(id) }
  claim every id, entry in ledger.entries {
    identical((old ledger.entries).get(id), some(entry)) or @steps.has(id)
  }

  @advance(ledger)
  :needs(point) = @state else return
  id = ledger.enter_step(point)
  @steps.push(id)
  @state = :waits(id)
}

// Goes on, if the answer that the descent was waiting for has come.
pub fn Descent.resume(edit self, ledger: Ledger) {
  proved require @fits(ledger)
  claim @fits(ledger) and @is_up_to_date(ledger) and @steps == old @steps

  if @state is :waits(id) and ledger.outcomes.is_answered(id) {
    @learn(ledger, id)
    @advance(ledger)
  }
}

// Goes as far as the answers in the ledger allow.
fn Descent.advance(edit self, ledger: Ledger) {
  proved require @is_from(ledger), every id in @steps { @has_beaten(ledger, id) }
  claim terminates
  claim @fits(ledger) and @is_up_to_date(ledger) and every id in @steps { @has_beaten(ledger, id) }
  claim if @state is :needs(point) { ledger.range().has(point) and ledger.lacks(point) }

  while @next_point(ledger) is some(point) {
    // Reused answers use no allowance, but they can't keep a descent going forever.
    decreases (better_count(ledger, @lowest), @walk.stages_left(), @walk.answers_left())

    id = ledger.find(point) else {
      @state = if @steps.size < @allowance { :needs(point) } else { :run_out }
      return
    }

    if not ledger.outcomes.is_answered(id) {
      @state = :waits(id)
      return
    }

    @learn(ledger, id)
  }

  @state = :settled
}

// Returns none if every point around the lowest is known to be no better.
fn Descent.next_point(self, ledger: Ledger) -> List<F64>? {
  proved require @is_from(ledger)
  claim if result is some(point) { ledger.range().has(point) } else { @is_at_bottom(ledger) }

  claim if @walk.is_over() and result is some(point) {
    is_better_if_answered(ledger, point, @lowest)
  }

  if @walk.point() is some(point) { return point }

  for axis in 0..ledger.range().sides.size {
    invariant every done in 0..axis {
      is_no_lower(ledger, @lowest, done, @tolerance)
        and is_no_lower(ledger, @lowest, done, -@tolerance)
    }

    if unchecked(ledger, @lowest, axis, @tolerance) is some(point) { return point }
    if unchecked(ledger, @lowest, axis, -@tolerance) is some(point) { return point }
  }

  none
}

// Returns the point that's a fraction of one range from the lowest, unless it's known to be no
// better.
fn unchecked(ledger: Ledger, lowest: Size, axis: Size, fraction: F64) -> List<F64>? {
  claim if result is some(point) {
    ledger.range().has(point)
  } else {
    is_no_lower(ledger, lowest, axis, fraction)
  }

  claim if result is some(point) { is_better_if_answered(ledger, point, lowest) }

  var point = ledger.point(lowest)
  point[axis] = ledger.range().sides[axis].nudged(point[axis], fraction)
  id = ledger.find(point) else return point
  if ledger.outcomes.is_answered(id) and not ledger.outcomes.is_better(id, lowest) {
    none
  } else {
    point
  }
}

fn Descent.learn(edit self, ledger: Ledger, id: Size) {
  proved require @is_from(ledger), ledger.outcomes.is_answered(id)
  claim @is_from(ledger) and @has_beaten(ledger, id)
  claim every other: Size {
    if (old self).has_beaten(ledger, other) { @has_beaten(ledger, other) }
  }

  claim if ledger.outcomes.is_better(id, old @lowest) {
    better_count(ledger, @lowest) < better_count(ledger, old @lowest)
  } else {
    @lowest == old @lowest and ((old @walk).is_over() or @walk.is_nearer_its_end(old @walk))
  }

  @tile_count = ledger.center_ids.size
  is_better = ledger.outcomes.is_better(id, @lowest)
  if is_better {
    proof fewer_are_better(ledger.outcomes.all.size, ledger, id, @lowest)
    @lowest = id
  }

  if not @walk.is_over() {
    @walk.tell(ledger, id, @lowest, is_better)
  } else if is_better {
    size = share_of_progress * @walk.frame.distance_to(ledger.point(id))
    @walk = Walk(ledger, id, size, @tolerance, :move_all)
  }
}

// The claims above are written in these terms.

// Whether what the descent says of itself is borne out by the ledger.
pub spec fn Descent.fits(self, ledger: Ledger) -> Bool {
  @is_from(ledger)
    and (every id in @steps { @state == :waits(id) or @has_beaten(ledger, id) })
    and (if @state is :waits(id) { id < ledger.entries.size })
    and if @state is :settled { @is_at_bottom(ledger) }
}

// Whether the descent only waits for an answer that's still to come.
pub spec fn Descent.is_up_to_date(self, ledger: Ledger) -> Bool {
  if @state is :waits(id) { not ledger.outcomes.is_answered(id) }
}

// Whether the descent is in the ledger's range, and no higher than it began.
spec fn Descent.is_from(self, ledger: Ledger) -> Bool {
  identical(@walk.frame.range, ledger.range())
    and ledger.outcomes.value(@start) is some(first)
    and ledger.outcomes.value(@lowest) is some(least)
    and (least < first or (least == first and @lowest <= @start))
}

pub spec fn Descent.continues(self, earlier: Descent) -> Bool {
  @start == earlier.start
    and identical(@tolerance, earlier.tolerance)
    and @allowance == earlier.allowance
}

pub spec fn Descent.has_left(self, id: Size) -> Bool { @start == id and @lowest != id }

spec fn Descent.has_beaten(self, ledger: Ledger, id: Size) -> Bool {
  ledger.outcomes.is_answered(id) and not ledger.outcomes.is_better(id, @lowest)
}

pub spec fn Descent.is_at_bottom(self, ledger: Ledger) -> Bool {
  every axis in 0..ledger.range().sides.size {
    is_no_lower(ledger, @lowest, axis, @tolerance)
      and is_no_lower(ledger, @lowest, axis, -@tolerance)
  }
}

// Whether the point that's a fraction of one range from the lowest has been answered, and isn't
// lower.
spec fn is_no_lower(ledger: Ledger, lowest: Size, axis: Int, fraction: F64) -> Bool {
  any id in 0..ledger.outcomes.all.size {
    ledger.point_of(id) == beside(ledger.point_of(lowest), ledger.range(), axis, fraction)
      and ledger.outcomes.is_answered(id)
      and not (ledger.outcomes.value(id) is some(value)
        and ledger.outcomes.value(lowest) is some(least)
        and value < least)
  }
}

spec fn better_count(ledger: Ledger, id: Size) -> Int {
  better_among(ledger.outcomes.all.size, ledger, id)
}

spec fn better_among(count: Size, ledger: Ledger, id: Size) -> Int {
  claim result >= 0

  if count == 0 { return 0 }
  better_among(count - 1, ledger, id) + if ledger.outcomes.is_better(count - 1, id) { 1 } else { 0 }
}

spec fn is_better_if_answered(ledger: Ledger, point: [F64], lowest: Size) -> Bool {
  every id in 0..ledger.outcomes.all.size {
    if ledger.point_of(id) == point and ledger.outcomes.is_answered(id) {
      ledger.outcomes.is_better(id, lowest)
    }
  }
}

spec fn beside(point: [F64], range: Tile, axis: Int, fraction: F64) -> [F64] {
  side = range.sides.get(axis) else return []
  x = point.get(axis) else return []
  point.with_item_at(axis, side.nudged(x, fraction))
}

pub proof fn still_fits(descent: Descent, earlier: Ledger, ledger: Ledger) {
  require descent.fits(earlier), ledger.continues(earlier)
  claim descent.fits(ledger)

  prove every axis in 0..ledger.range().sides.size {
    every fraction: F64 {
      if is_no_lower(earlier, descent.lowest, axis, fraction) {
        is_no_lower(ledger, descent.lowest, axis, fraction)
      }
    }
  } by {
    stays_no_lower(earlier, ledger, descent.lowest, axis, fraction)
  }
}

proof fn stays_no_lower(earlier: Ledger, ledger: Ledger, lowest: Size, axis: Int, fraction: F64) {
  require ledger.continues(earlier), earlier.outcomes.is_answered(lowest)
  require is_no_lower(earlier, lowest, axis, fraction)
  claim is_no_lower(ledger, lowest, axis, fraction)
}

proof fn fewer_are_better(count: Size, ledger: Ledger, id: Size, worse: Size) {
  require ledger.outcomes.is_better(id, worse)
  claim better_among(count, ledger, id) + (if id < count { 1 } else { 0 })
    <= better_among(count, ledger, worse)

  if count > 0 { fewer_are_better(count - 1, ledger, id, worse) }
}
