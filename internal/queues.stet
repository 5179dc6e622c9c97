// Keeps the candidates that the focus crosses apart from the others. Each round chooses from both.

import ./candidates { Candidate, Candidates }

pub type Queues { focused: Candidates, others: Candidates }

pub spec fn Queues.has(self, candidate: Candidate) -> Bool {
  @focused.has(candidate) or @others.has(candidate)
}

pub spec fn Queues.count_of(self, tile_id: Int) -> Int {
  claim result >= 0
  claim every candidate: Candidate {
    if @has(candidate) and candidate.tile_id == tile_id { result > 0 }
  }

  claim if result > 0 {
    any candidate: Candidate { @has(candidate) and candidate.tile_id == tile_id }
  }

  @focused.count_of(tile_id) + @others.count_of(tile_id)
}

pub fn Queues.new() -> Queues { Queues { focused: Candidates(), others: Candidates() } }

pub fn Queues.add(edit self, candidate: Candidate, is_focused: Bool) {
  if is_focused { @focused.add(candidate) } else { @others.add(candidate) }
}

// Removes the candidates to split next, and returns their tile ids. One of the largest is always
// among them.
pub fn Queues.take_promising(edit self, target: F64) -> List<Size> {
  claim every tile_id: Size {
    @count_of(tile_id) + result.count_of(tile_id) == (old self).count_of(tile_id)
  }

  claim if result.is_empty() {
    every tile_id: Size { (old self).count_of(tile_id) == 0 }
  } else {
    any largest: Candidate {
      (old self).has(largest) and result.has(largest.tile_id) and every other: Candidate {
        if (old self).has(other) { other.size <= largest.size }
      }
    }
  }

  @focused.take_promising(target) + @others.take_promising(target)
}
