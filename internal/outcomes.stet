// What has come of each point in a sequence, and which of them is the best.

// The first few points are spread over the range. Later ones crowd into the dips.
const early_count = 25

pub type Outcome = waiting | failed | value(F64)

// A point's index is its position in `all`. The ledger's `outcomes` are indexed by request id, and
// the division's `tile_outcomes` by tile id.
pub type Outcomes {
  pub readonly all: List<Outcome>,
  pub readonly best_index: Size?,
  earliest: List<(Size, F64)> = [],  // The indexes and values of the first that succeeded.
}
  claim if @best_index is some(index) { index < @all.size and @all[index] is :value(_) }
  claim every outcome in @all {
    if outcome is :value(value) {
      value.is_finite()
        and @best_index is some(index)
        and @all[index] is :value(best)
        and best <= value
    }
  }
  claim if @best_index is some(index) and @all[index] is :value(best) {
    every earlier in 0..index {
      if @all[earlier] is :value(value) { best < value }
    }
  }

pub fn Outcomes.new() -> Outcomes { Outcomes { all: [], best_index: none } }

// Returns none for a point that failed, is waiting, or hasn't been requested yet.
pub fn Outcomes.value(self, index: Size) -> F64? {
  if @all.get(index) is some(:value(value)) { value } else { none }
}

pub fn Outcomes.is_answered(self, index: Int) -> Bool {
  0 <= index < @all.size and @all[index] is not :waiting
}

// Whether both points have values, and the first is lower, or ties and was requested earlier.
pub fn Outcomes.is_better(self, index: Size, other: Size) -> Bool {
  @value(index) is some(value) and @value(other) is some(rival) and (value, index) < (rival, other)
}

// Returns the median of the first few values, or none if there aren't any.
pub fn Outcomes.typical_value(self) -> F64? {
  @earliest.map(((_, value)) => value).sorted().get(@earliest.size / 2)
}

// Starts waiting for the next point, and returns its index.
pub fn Outcomes.open(edit self) -> Size {
  @all.push(:waiting)
  @all.size - 1
}

// A NaN or an infinity counts as a failure. It comes from a model that blew up, and minus infinity
// would beat every real answer.
pub fn Outcomes.record(edit self, index: Size, answer: F64?) {
  require index < @all.size, @all[index] is :waiting

  if answer is some(value) and value.is_finite() {
    is_best = @beats_best(index, value)
    @all[index] = :value(value)
    if is_best { @best_index = index }
    @earliest.insert(@earliest.partition_point(((other, _)) => other < index), (index, value))
    @earliest.truncate(early_count)
  } else {
    @all[index] = :failed
  }
}

// A tie goes to the earlier request, so that the order of the answers doesn't matter.
fn Outcomes.beats_best(self, index: Size, value: F64) -> Bool {
  best_index = @best_index else return true
  @value(best_index) is some(best) and (value, index) < (best, best_index)
}
