// What has come of each point that was requested, and which of them is the best.

// The first few points are spread over the range. Later ones crowd into the dips.
const early_count = 25

pub type Outcome = waiting | failed | value(F64)

// A point's id is its position in `all`, and is also the id of the tile that it's the center of.
pub type Outcomes {
  pub readonly all: List<Outcome>,
  pub readonly best_id: Size?,
  earliest: List<(Size, F64)> = [],  // The ids and values of the first requests that succeeded.
}
  claim if @best_id is some(id) { id < @all.size and @all[id] is :value(_) }
  claim every outcome in @all {
    if outcome is :value(value) {
      value.is_finite() and @best_id is some(id) and @all[id] is :value(best) and best <= value
    }
  }
  claim if @best_id is some(id) and @all[id] is :value(best) {
    every earlier in 0..id {
      if @all[earlier] is :value(value) { best < value }
    }
  }

pub fn Outcomes.new() -> Outcomes { Outcomes { all: [], best_id: none } }

// Returns none for a point that failed, is waiting, or hasn't been requested yet.
pub fn Outcomes.value(self, id: Size) -> F64? {
  if @all.get(id) is some(:value(value)) { value } else { none }
}

pub fn Outcomes.is_answered(self, id: Int) -> Bool {
  0 <= id < @all.size and @all[id] is not :waiting
}

// Whether both points have values, and the first is lower, or ties and was requested earlier.
pub fn Outcomes.is_better(self, id: Size, other: Size) -> Bool {
  @value(id) is some(value) and @value(other) is some(rival) and (value, id) < (rival, other)
}

// Returns the median of the first few values, or none if there aren't any.
pub fn Outcomes.typical_value(self) -> F64? {
  @earliest.map(((_, value)) => value).sorted().get(@earliest.size / 2)
}

// Starts waiting for the next point, and returns its id.
pub fn Outcomes.open(edit self) -> Size {
  @all.push(:waiting)
  @all.size - 1
}

// A NaN or an infinity counts as a failure. It comes from a model that blew up, and minus infinity
// would beat every real answer.
pub fn Outcomes.record(edit self, id: Size, answer: F64?) {
  require id < @all.size, @all[id] is :waiting

  if answer is some(value) and value.is_finite() {
    is_best = @beats_best(id, value)
    @all[id] = :value(value)
    if is_best { @best_id = id }
    @earliest.insert(@earliest.partition_point(((other, _)) => other < id), (id, value))
    @earliest.truncate(early_count)
  } else {
    @all[id] = :failed
  }
}

// A tie goes to the earlier request, so that the order of the answers doesn't matter.
fn Outcomes.beats_best(self, id: Size, value: F64) -> Bool {
  best_id = @best_id else return true
  @value(best_id) is some(best) and (value, id) < (best, best_id)
}
