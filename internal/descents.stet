// All of a search's descents, which go side by side.

import ./descent { Descent, still_fits }
import ./ledger { Ledger }

// `waiting` has the positions in `all` of the descents that wait for each point.
pub type Descents { pub readonly all: List<Descent>, waiting: Map<Size, List<Size>> }
  claim every at, descent in @all {
    if descent.state is :waits(id) { is_noted(@waiting, id, at) }
  }

pub fn Descents.new() -> Descents { Descents { all: [], waiting: Map() } }

// Returns the points from which a descent with this tolerance would add nothing.
pub fn Descents.followed(self, tolerance: F64) -> Set<Size> {
  var ids = Set<Size>()
  for descent in @all {
    if descent.is_going() or (descent.state is :settled and descent.tolerance <= tolerance) {
      ids.add(descent.lowest)
    }
  }

  ids
}

pub fn Descents.add(edit self, take descent: Descent) {
  claim @continues(old self) and identical(@all, old @all + [descent])

  note_wait(edit @waiting, @all.size, descent)
  @all.push(descent)
}

// Enters a point for each descent that needs one. That's in the order they were started, and never
// as the answers come, so that the order of the answers doesn't matter.
pub fn Descents.enter_steps(edit self, edit ledger: Ledger) {
  proved require fit(@all, ledger), are_up_to_date(@all, ledger)
  claim fit(@all, ledger) and are_up_to_date(@all, ledger) and ledger.adds_steps_to(old ledger)
  claim @continues(old self) and not @need_points()
  claim (old self).need_points() or identical(ledger, old ledger)

  for at in 0..@all.size {
    // One descent's step only adds to the ledger, so all the others still agree with it.
    invariant fit(@all, ledger)
      and @continues(old self)
      and are_up_to_date(@all, ledger)
      and ledger.adds_steps_to(old ledger)
    invariant every done in 0..at { @all[done].state is not :needs(_) }
    invariant (old self).need_points()
      or (identical(ledger, old ledger) and identical(self, old self))

    if @all[at].state is :needs(_) { @enter_step(at, edit ledger) }
  }
}

fn Descents.enter_step(edit self, at: Size, edit ledger: Ledger) {
  require at < @all.size, @all[at].state is :needs(_)
  proved require fit(@all, ledger), are_up_to_date(@all, ledger)
  claim fit(@all, ledger) and are_up_to_date(@all, ledger) and ledger.adds_steps_to(old ledger)
  claim @continues(old self) and @all.size == old @all.size and @all[at].state is not :needs(_)
  claim every other, descent in @all { other == at or identical(descent, (old @all)[other]) }

  @all[at].enter_step(edit ledger)
  note_wait(edit @waiting, at, @all[at])
  proof all_still_fit(old @all, old ledger, ledger)
}

// Passes on an answer that has just been recorded.
pub fn Descents.resume(edit self, ledger: Ledger, id: Size) {
  proved require fit(@all, ledger)
  proved require every descent in @all {
    descent.is_up_to_date(ledger) or descent.state == :waits(id)
  }

  proved require ledger.outcomes.is_answered(id)
  claim fit(@all, ledger) and are_up_to_date(@all, ledger) and @continues(old self)

  waiters = @waiting.get(id) else return
  for place, at in waiters {
    invariant fit(@all, ledger)
    invariant every other, descent in @all {
      descent.is_up_to_date(ledger) or waiters[place..].has(other)
    }

    @all[at].resume(ledger)
    note_wait(edit @waiting, at, @all[at])
  }

  _ = @waiting.swap_remove(id)
}

fn note_wait(edit waiting: Map<Size, List<Size>>, at: Size, descent: Descent) {
  claim if descent.state is :waits(id) { is_noted(waiting, id, at) }
  claim every id: Size {
    every other: Size {
      if is_noted(old waiting, id, other) { is_noted(waiting, id, other) }
    }
  }

  if descent.state is :waits(id) { waiting.get_or_insert(id, []).push(at) }
}

// The claims above are written in these terms.

// Whether each descent is borne out by the ledger, and each step in the ledger is counted by one.
pub spec fn fit(descents: [Descent], ledger: Ledger) -> Bool {
  (every descent in descents { descent.fits(ledger) }) and every id, entry in ledger.entries {
    entry is :center(_) or any descent in descents { descent.steps.has(id) }
  }
}

pub spec fn are_up_to_date(descents: [Descent], ledger: Ledger) -> Bool {
  every descent in descents { descent.is_up_to_date(ledger) }
}

// Whether each descent that there was earlier has kept its start and its settings.
pub spec fn Descents.continues(self, earlier: Descents) -> Bool {
  earlier.all.size <= @all.size and every at, descent in earlier.all { @all[at].continues(descent) }
}

pub spec fn Descents.need_points(self) -> Bool {
  any descent in @all { descent.state is :needs(_) }
}

spec fn is_noted(waiting: Map<Size, List<Size>>, id: Size, at: Size) -> Bool {
  waiting.get(id) is some(waiters) and waiters.has(at)
}

pub proof fn all_still_fit(descents: [Descent], earlier: Ledger, ledger: Ledger) {
  require fit(descents, earlier), ledger.continues(earlier)
  claim every descent in descents { descent.fits(ledger) } by {
    still_fits(descent, earlier, ledger)
  }
}

// No descent leaves the best point, and the one that stepped on it has it as its lowest.
pub proof fn best_is_kept(descents: [Descent], ledger: Ledger) {
  require fit(descents, ledger), are_up_to_date(descents, ledger)
  claim if ledger.outcomes.best_index is some(best) {
    (every descent in descents { not descent.has_left(best) })
      and (ledger.entries[best] is :center(_) or any descent in descents { descent.lowest == best })
  }
}
