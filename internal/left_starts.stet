// Says which starts the descents have left. One may also be an earlier descent's lowest point.

import ./descent { Descent }

// For each start that has been left, the positions of the descents that left it.
pub type LeftStarts = Map<Size, List<Size>>

pub fn find(descents: [Descent]) -> LeftStarts {
  claim are_left_starts(descents, result)

  var left: LeftStarts = Map()
  for at, descent in descents {
    invariant are_left_starts(descents[..at], left)

    if descent.lowest != descent.start { left.get_or_insert(descent.start, []).push(at) }
  }

  left
}

// The claims above are written in these terms.

pub spec fn are_left_starts(descents: [Descent], left: LeftStarts) -> Bool {
  (every id, _ in left {
    any descent in descents { descent.has_left(id) }
  })
    and every at, descent in descents {
      if descent.has_left(descent.start) {
        left.get(descent.start) is some(leavers) and leavers.has(at)
      }
    }
}
