// A caller who writes down each request and answer, to judge a search by.

import boxsearch { Sample, ScaledBounds, Search }
import random
import ./helpers { cube, on_scale }

pub data Caller {
  bounds: List<ScaledBounds>,
  search: Search,
  points: List<List<F64>> = [],
  ids: Map<List<u64>, Size> = Map(),
  answers: Map<Size, F64?> = Map(),
  waiting: List<Size> = [],
}

pub fn Caller.new(bounds: [ScaledBounds]) -> Caller {
  Caller { bounds, search: Search.with_scales(bounds) }
}

fn key_of(point: [F64]) -> List<u64> { point.map(x => (x + 0.0).bits()) }

pub fn Caller.id_of(self, point: [F64]) -> Size {
  @ids.get(key_of(point)) else panic("{point} was never requested")
}

pub fn Caller.sample(self, id: Size) -> Sample? {
  answer = try @answers.get(id)
  Sample { point: @points[id], value: try answer }
}

pub fn Caller.ask(edit self, limit: Size?) {
  for request in @search.ask(limit) {
    expect request.id == @points.size and not @ids.has(key_of(request.point))
    for axis, range in @bounds { expect range.low <= request.point[axis] <= range.high }
    @ids[key_of(request.point)] = request.id
    @points.push(request.point)
    @waiting.push(request.id)
  }
}

// Answers the request at this place among those that are waiting.
pub fn Caller.answer(edit self, at: Size, terrain: Terrain) {
  id = @waiting.remove(at)
  answer = terrain.at(@points[id], @bounds, id)
  @search.tell(id, answer)
  @answers[id] = answer
}

pub fn Caller.answer_all(edit self, terrain: Terrain) {
  while not @waiting.is_empty() { @answer(0, terrain) }
}

// Where floats are few, descents and boxes often need the same points.
pub type Range =
  | line
  | uneven
  | whole_numbers
  | around_zero
  | widest
  | mixed
  | coarse_log
  | widest_log

pub fn Range.bounds(self) -> List<ScaledBounds> {
  match self {
    :line => on_scale(:plain, cube(1, 0.0, 1.0))
    :uneven => on_scale(:plain, cube(1, -3000.0, 500.0) + cube(1, 7.0, 7.0) + cube(2, 0.01, 0.02))
    :whole_numbers => on_scale(:plain, cube(2, F64(1 << 52), F64((1 << 52) + 40)))
    :around_zero => on_scale(:plain, cube(1, -6e-323, 6e-323) + cube(1, -4e-323, -0.0))
    :widest => on_scale(:plain, cube(2, -F64.max_value(), F64.max_value()))
    :mixed => on_scale(:plain, cube(1, -1.0, 2.0)) + on_scale(:log, cube(1, 3e-9, 0.7))
    :coarse_log => on_scale(:log, cube(1, 5e-324, 3e-322) + cube(1, 1e16, 1e16 + 80.0))
    :widest_log => on_scale(:log, cube(2, 5e-324, F64.max_value()))
  }
}

// Only `falling` depends on the request's id.
pub type Terrain = bowl(u8) | slope | ripples | terraces(u8) | rubble(u8) | extremes(u8) | falling

fn Terrain.at(self, point: [F64], bounds: [ScaledBounds], id: Size) -> F64? {
  scaled = List.filled_by(point.size, axis => fraction_of(point[axis], bounds[axis]))
  match self {
    :bowl(bottom) => scaled.sum(x => (x - F64(bottom) / 200.0).powi(2))
    :slope => -scaled[0]
    :ripples => if scaled[0] > 0.8 { none } else { scaled.sum(x => (17.0 * x).sin() - x) }
    :terraces(seed) => [some(0.0), 1.0, 1.0, 2.0, none][pick(point, seed, 5)]
    :rubble(seed) => F64(pick(point, seed, 1000))
    :extremes(seed) => [some(F64.max_value()), -F64.max_value(), 5e-324, none][pick(point, seed, 4)]
    :falling => -F64(id)
  }
}

pub fn fraction_of(x: F64, range: ScaledBounds) -> F64 {
  if range.low == range.high { return 0.0 }
  if is_curved(range) {
    return (x.ln() - range.low.ln()) / (range.high.ln() - range.low.ln())
  }

  if range.high == F64.max_value() { return 0.5 + x / range.high / 2.0 }
  (x - range.low) / (range.high - range.low)
}

// In a very narrow range the logs are too close to subtract, but the two scales agree.
pub fn is_curved(range: ScaledBounds) -> Bool {
  range.scale is :log and range.high / range.low > 1.0 + 1e-12
}

fn pick(point: [F64], seed: u8, count: Size) -> Size {
  var hash = u64(seed)
  for bits in key_of(point) { hash = hash *% 1_000_003 +% bits }
  var rng = random.new(hash)
  rng.below(count)
}

pub table Precision | tolerance: F64 {
  whole             | 1.0
  coarse            | 0.025
  fine              | 1e-4
  finest            | 5e-324
}
