// All of a search's descents, which go side by side.

import ./descent { Descent }
import ./ledger { Ledger }

// `waiting` has the positions in `all` of the descents that wait for each point.
pub type Descents { pub readonly all: List<Descent>, waiting: Map<Size, List<Size>> }

pub fn Descents.new() -> Descents { Descents { all: [], waiting: Map() } }

// Returns the points from which a descent with this tolerance would add nothing.
pub fn Descents.followed(self, tolerance: F64) -> Set<Size> {
  var ids = Set<Size>()
  for descent in @all {
    if descent.is_going() or (descent.state is :settled and descent.tolerance <= tolerance) {
      ids.add(descent.lowest)
    }
  }

  ids
}

pub fn Descents.add(edit self, take descent: Descent) {
  note_wait(edit @waiting, @all.size, descent)
  @all.push(descent)
}

// Enters a point for each descent that needs one. That's in the order they were started, and never
// as the answers come, so that the order of the answers doesn't matter.
pub fn Descents.enter_steps(edit self, edit ledger: Ledger) {
  for at in 0..@all.size {
    if @all[at].state is :needs(_) {
      @all[at].enter_step(edit ledger)
      note_wait(edit @waiting, at, @all[at])
    }
  }
}

// Passes on an answer that has just been recorded.
pub fn Descents.resume(edit self, ledger: Ledger, id: Size) {
  waiters = @waiting.swap_remove(id) else return
  for at in waiters {
    @all[at].resume(ledger)
    note_wait(edit @waiting, at, @all[at])
  }
}

fn note_wait(edit waiting: Map<Size, List<Size>>, at: Size, descent: Descent) {
  if descent.state is :waits(id) { waiting.get_or_insert(id, []).push(at) }
}
