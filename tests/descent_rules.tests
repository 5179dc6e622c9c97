// The rules that must hold with descents, on awkward ranges and values, and with late answers.

import boxsearch { Bounds, Descent, Region, ScaledBounds, Search, Tolerance }
import random
import ./caller { Caller, Precision, Range, Terrain, is_curved }
import ./helpers { Finite, finish, is_descending }

type Step = ask(u8) | answer(u8) | rounds(u8) | follow(u8, Precision, u8)
type Steps = List<Step> where it.size <= 20

test "descents end, and keep their rules, for any calls" (terrain: Terrain, steps: Steps) {
  for range in Range.all {
    var caller = Caller(range.bounds()), settings = List<(F64, Size)>()
    for step in [Step.rounds(3)] + steps {
      match step {
        :ask(limit) => ask_and_compare_dips(edit caller, limit)
        :answer(pick) => if not caller.waiting.is_empty() {
          caller.answer(Int(pick) % caller.waiting.size, terrain)
        }
        :rounds(count) => for _ in 0..count % 8 {
          caller.ask(30)
          caller.answer_all(terrain)
        }
        :follow(count, precision, allowance) => {
          started = caller.search.follow(1 + count % 5, 0.0, precision.tolerance, Size(allowance))
          settings.grow_by(started, (precision.tolerance, allowance))
        }
      }

      expect_rules(caller, settings)
    }

    // Each batch has a point from each descent that's going, or one that it shares.
    caller.ask(none)
    for _ in 0..settings.sum(((_, allowance)) => allowance) {
      caller.answer_all(terrain)
      if is_descending(caller.search) { caller.ask(none) }
    }

    caller.answer_all(terrain)
    expect not is_descending(caller.search)
    expect_rules(caller, settings)
  }
}

// Only an answer changes the dips, but a new box may reuse one.
fn ask_and_compare_dips(edit caller: Caller, limit: Size) {
  (dips, box_count) = (caller.search.dips(0.0), caller.search.boxes().size)
  caller.ask(limit)
  has_reused = caller.search.boxes()[box_count..].any(box => {
    caller.points.find(box.center) is some(id) and caller.answers.has(id)
  })

  if not has_reused { expect caller.search.dips(0.0) == dips }
}

fn expect_rules(caller: Caller, settings: [(F64, Size)]) {
  search = caller.search
  samples = List.filled_by(caller.points.size, id => Size(id)).filter_map(id => caller.sample(id))
  expect search.best() == samples.min_by(sample => sample.value)
  expect search.dips().first() == search.best()

  var center_count = 0
  for box in search.boxes() {
    id = caller.points.find(box.center)
    expect box.value == if id is some(requested) { caller.sample(requested)?.value } else { none }
    if id is not none { center_count += 1 }
  }

  descents = search.descents()
  expect descents.size == settings.size
  expect center_count + descents.sum(descent => descent.request_count) >= caller.points.size
  for at, (tolerance, allowance) in settings {
    descent = descents[at]
    expect samples.has(descent.lowest) and descent.lowest.value <= descent.start.value
    expect descent.request_count <= allowance
    if descent.status is :run_out { expect descent.request_count == allowance }
    if descent.status is :settled { expect_settled(caller, descent, tolerance) }
  }
}

fn expect_settled(caller: Caller, descent: Descent, tolerance: F64) {
  for axis, range in caller.bounds {
    for fraction in [tolerance, -tolerance] {
      var point = copy descent.lowest.point
      point[axis] = moved(point[axis], fraction, range).clamp(range.low, range.high)
      if is_curved(range) {
        // The logs here aren't rounded as the search's are.
        expect caller.points.any(
          other => is_almost(other, point, axis) and is_no_lower(caller, other, descent)
        )
      } else {
        expect is_no_lower(caller, point, descent)
      }
    }
  }
}

fn is_no_lower(caller: Caller, point: [F64], descent: Descent) -> Bool {
  answer = caller.answers.get(caller.id_of(point)) else return false
  not (answer is some(value) and value < descent.lowest.value)
}

fn is_almost(other: [F64], point: [F64], rounded_axis: Size) -> Bool {
  every axis, x in point {
    other[axis].is_near(x, if axis == rounded_axis { 1e-12 * x + 5e-324 } else { 0.0 })
  }
}

fn moved(x: F64, fraction: F64, range: ScaledBounds) -> F64 {
  if is_curved(range) {
    return (x.ln() + fraction * (range.high.ln() - range.low.ln())).exp()
  }

  if range.high == F64.max_value() { return 2.0 * (x / 2.0 + fraction * range.high) }
  x + fraction * (range.high - range.low)
}

// Follows the dips after every 40 requests. With a seed, the batches are small and shuffled.
fn in_batches(range: Range, terrain: Terrain, precision: Precision, seed: u64?) -> Caller {
  var caller = Caller(range.bounds()), rng = random.new(seed else 0)
  for total in 40..=240 by 40 {
    while caller.points.size < total {
      left = total - caller.points.size
      caller.ask(if seed is none { left } else { min(left, 1 + rng.below(4)) })
      if caller.waiting.is_empty() { break }
      while not caller.waiting.is_empty() {
        caller.answer(if seed is none { 0 } else { rng.below(caller.waiting.size) }, terrain)
      }
    }

    _ = caller.search.follow(5, 0.0, precision.tolerance, total / 8)
  }

  caller
}

test "descents don't make the points depend on the batches or the answers' order" (
  terrain: Terrain,
  precision: Precision,
  seed: u64,
) {
  for range in Range.all {
    whole = in_batches(range, terrain, precision, none)
    pieces = in_batches(range, terrain, precision, seed)
    expect pieces.points == whole.points and pieces.search.descents() == whole.search.descents()
  }
}

fn grown_to(edit caller: Caller, count: Size, terrain: Terrain) -> List<Region> {
  while caller.search.boxes().size < count {
    caller.ask(none)
    if caller.waiting.is_empty() { break }
    caller.answer_all(terrain)
  }

  caller.search.boxes()
}

test "descents don't steer the boxes" (terrain: Terrain, precision: Precision) {
  if terrain is :falling { return }  // Its values would differ between the two searches.
  for range in Range.all {
    var followed = Caller(range.bounds()), plain = Caller(range.bounds())
    for count in [2, 10, 40, 300] {
      boxes = grown_to(edit followed, count, terrain)
      expect boxes == grown_to(edit plain, boxes.size, terrain)
      _ = followed.search.follow(4, 0.0, precision.tolerance, 30)
    }
  }
}

test "a descent ends for any bounds, tolerance and values" (
  ends: [(Finite, Finite); 2],
  tolerance: Tolerance,
  values: [F64?; 7],
) {
  drawn = ends.map(((a, b)) => Bounds { low: min(a, b), high: max(a, b) })
  for high in [0.0, 5e-324, 1e300] {
    expect_descents_end(Search(drawn + [Bounds { low: 0.0, high }]), tolerance, values)
  }
}

type Positive = F64 where it.is_finite() and it > 0.0

test "a descent ends for any bounds on a log scale" (
  ends: [(Positive, Positive); 2],
  tolerance: Tolerance,
  values: [F64?; 7],
) {
  drawn = ends.map(((a, b)) => ScaledBounds { low: min(a, b), high: max(a, b), scale: :log })
  expect_descents_end(Search.with_scales(drawn), tolerance, values)
}

fn expect_descents_end(take search: Search, tolerance: Tolerance, values: [F64?; 7]) {
  search.run(1, _ => F64.max_value())
  var calls = 0
  for finer in [tolerance, 5e-324] {
    _ = search.follow(1, tolerance: finer, allowance: 400)
    finish(edit search, _ => {
      calls += 1
      values[calls % 7].map(value => value - F64(calls / 50))
    })
  }

  expect calls <= 800 and search.dips().first() == search.best()
}
