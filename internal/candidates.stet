// Chooses the boxes that look best for their size, which the method calls "potentially optimal".

// A box that could be split. Its value is infinite if nothing is known about it.
pub data Candidate { tile_id: Size, size: F64, value: F64 } where size >= 0.0

// The candidates of one size.
type Group { size: F64, members: Heap<Candidate> }

// The groups go from the largest size to the smallest.
pub type Candidates { groups: List<Group> }
  claim every group in @groups { group.members.size > 0 }
  claim is_by_size(@groups)

spec fn is_by_size(groups: [Group]) -> Bool {
  (every group in groups {
    every member in group.members.items() { member.size == group.size }
  })
    and every later in 0..groups.size {
      every earlier in 0..later { groups[earlier].size > groups[later].size }
    }
}

pub spec fn Candidates.has(self, candidate: Candidate) -> Bool { is_in(@groups, candidate) }

spec fn is_in(groups: [Group], candidate: Candidate) -> Bool {
  any group in groups {
    any member in group.members.items() { identical(member, candidate) }
  }
}

// How many times a box is among the candidates.
pub spec fn Candidates.count_of(self, tile_id: Int) -> Int {
  claim result >= 0
  claim every candidate: Candidate {
    if @has(candidate) and candidate.tile_id == tile_id { result > 0 }
  }

  claim if result > 0 {
    any group in @groups {
      any member in group.members.items() { member.tile_id == tile_id and @has(member) }
    }
  }

  count_in(@groups, tile_id)
}

spec fn count_in(groups: [Group], tile_id: Int) -> Int {
  groups.sum(group => group.members.items().count(member => member.tile_id == tile_id))
}

pub fn Candidates.new() -> Candidates { Candidates { groups: [] } }

pub fn Candidates.is_empty(self) -> Bool { @groups.is_empty() }

pub fn Candidates.add(edit self, candidate: Candidate) {
  claim every tile_id: Size {
    @count_of(tile_id)
      == (old self).count_of(tile_id) + if tile_id == candidate.tile_id { 1 } else { 0 }
  }

  claim every other: Candidate {
    if @has(other) { (old self).has(other) or identical(other, candidate) }
  }

  at = @groups.partition_point(group => group.size > candidate.size)
  if at == @groups.size or @groups[at].size != candidate.size {
    @groups.insert(at, Group { size: candidate.size, members: Heap() })
  }

  @groups[at].members.push(candidate, is_better)
}

// Removes the candidates to split next, at most one of each size, and returns their tile ids,
// largest first.
//
// If the function fell at some slope, a box could hold `value - slope * size`. A box is chosen if
// there's a slope at which that's the lowest of any box, and reaches the target. A steep enough
// slope always favors one of the largest, which is why no box waits forever.
pub fn Candidates.take_promising(edit self, target: F64) -> List<Size> {
  claim every tile_id: Size {
    @count_of(tile_id) + result.count_of(tile_id) == (old self).count_of(tile_id)
  }

  claim if result.is_empty() {
    every tile_id: Size { (old self).count_of(tile_id) == 0 }
  }

  claim every candidate: Candidate {
    if @has(candidate) { (old self).has(candidate) }
  }

  claim if result.first() is some(first) {
    any largest: Candidate {
      (old self).has(largest) and largest.tile_id == first and every other: Candidate {
        if (old self).has(other) { other.size <= largest.size }
      }
    }
  }

  leaders = @groups.map(group => group.members.peek() else panic("no group is empty"))
  var chosen = List<Size>()
  for at in lower_hull(leaders.map(leader => (leader.size, leader.value)), target) {
    invariant every tile_id: Size {
      count_in(@groups, tile_id) + chosen.count_of(tile_id) == count_in(old @groups, tile_id)
    }

    leader = @groups[at].members.pop(is_better) else panic("no group is empty")
    chosen.push(leader.tile_id)
  }

  @groups.retain(group => not group.members.is_empty())
  chosen
}

fn is_better(a: Candidate, b: Candidate) -> Bool { (a.value, a.tile_id) < (b.value, b.tile_id) }

// A size and a value.
type Dot = (F64, F64)

// Given dots from the largest size to the smallest, returns the positions of those on the lower
// convex hull that runs from the first of them down to the target, at size 0.
fn lower_hull(dots: [Dot], target: F64) -> List<Size> {
  claim dots.is_empty() or result.first() == 0

  var hull = List<Size>()
  for at, dot in dots {
    if hull.last() is some(last) and dot.1 >= dots[last].1 { continue }
    trim_hull(edit hull, dots, dot)
    hull.push(at)
  }

  trim_hull(edit hull, dots, (0.0, target))
  hull
}

// Drops the dots at the end of a hull that would be above it if it went on to `next`.
fn trim_hull(edit hull: List<Size>, dots: [Dot], next: Dot) {
  claim hull.first() == (old hull).first()

  while hull is [.., before, last] and slope(dots[last], next) > slope(dots[before], dots[last]) {
    _ = hull.pop()
  }
}

fn slope(larger: Dot, smaller: Dot) -> F64 { (larger.1 - smaller.1) / (larger.0 - smaller.0) }
