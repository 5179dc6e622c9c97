// A caller who writes down each request and answer, to judge a search by.

import boxsearch { Bounds, Sample, Search }
import random
import ./functions { cube }

pub data Caller {
  bounds: List<Bounds>,
  search: Search,
  points: List<List<F64>> = [],
  ids: Map<List<u64>, Size> = Map(),
  answers: Map<Size, F64?> = Map(),
  waiting: List<Size> = [],
}

pub fn Caller.new(bounds: [Bounds]) -> Caller { Caller { bounds, search: Search(bounds) } }

fn key_of(point: [F64]) -> List<u64> { point.map(x => (x + 0.0).bits()) }

pub fn Caller.id_of(self, point: [F64]) -> Size {
  @ids.get(key_of(point)) else panic("{point} was never requested")
}

pub fn Caller.sample(self, id: Size) -> Sample? {
  answer = try @answers.get(id)
  Sample { point: @points[id], value: try answer }
}

pub fn Caller.ask(edit self, limit: Size?) {
  for request in @search.ask(limit) {
    expect request.id == @points.size and not @ids.has(key_of(request.point))
    for axis, range in @bounds { expect range.low <= request.point[axis] <= range.high }
    @ids[key_of(request.point)] = request.id
    @points.push(request.point)
    @waiting.push(request.id)
  }
}

// Answers the request at this place among those that are waiting.
pub fn Caller.answer(edit self, at: Size, terrain: Terrain) {
  id = @waiting.remove(at)
  answer = terrain.at(@points[id], @bounds, id)
  @search.tell(id, answer)
  @answers[id] = answer
}

pub fn Caller.answer_all(edit self, terrain: Terrain) {
  while not @waiting.is_empty() { @answer(0, terrain) }
}

// Where floats are few, descents and boxes often need the same points.
pub type Range = line | uneven | whole_numbers | around_zero | widest

pub fn Range.bounds(self) -> List<Bounds> {
  match self {
    :line => cube(1, 0.0, 1.0)
    :uneven => cube(1, -3000.0, 500.0) + cube(1, 7.0, 7.0) + cube(2, 0.01, 0.02)
    :whole_numbers => cube(2, F64(1 << 52), F64((1 << 52) + 40))
    :around_zero => cube(1, -6e-323, 6e-323) + cube(1, -4e-323, -0.0)
    :widest => cube(2, -F64.max_value(), F64.max_value())
  }
}

// Only `falling` depends on the request's id.
pub type Terrain = bowl(u8) | slope | ripples | terraces(u8) | rubble(u8) | extremes(u8) | falling

fn Terrain.at(self, point: [F64], bounds: [Bounds], id: Size) -> F64? {
  scaled = List.filled_by(point.size, axis => fraction_of(point[axis], bounds[axis]))
  match self {
    :bowl(bottom) => scaled.sum(x => (x - F64(bottom) / 200.0).powi(2))
    :slope => -scaled[0]
    :ripples => if scaled[0] > 0.8 { none } else { scaled.sum(x => (17.0 * x).sin() - x) }
    :terraces(seed) => [some(0.0), 1.0, 1.0, 2.0, none][pick(point, seed, 5)]
    :rubble(seed) => F64(pick(point, seed, 1000))
    :extremes(seed) => [some(F64.max_value()), -F64.max_value(), 5e-324, none][pick(point, seed, 4)]
    :falling => -F64(id)
  }
}

fn fraction_of(x: F64, range: Bounds) -> F64 {
  if range.low == range.high { return 0.0 }
  if range.high == F64.max_value() { return 0.5 + x / range.high / 2.0 }
  (x - range.low) / (range.high - range.low)
}

fn pick(point: [F64], seed: u8, count: Size) -> Size {
  var hash = u64(seed)
  for bits in key_of(point) { hash = hash *% 1_000_003 +% bits }
  var rng = random.new(hash)
  rng.below(count)
}

pub table Precision | tolerance: F64 {
  whole             | 1.0
  coarse            | 0.025
  fine              | 1e-4
  finest            | 5e-324
}
