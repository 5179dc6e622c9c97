// Laws about whole searches, whatever calls they're made of. Users can't import this file.

import ./boxsearch {
  Bounds, Fraction, Region, Sample, Scale, ScaledBounds, Search, Tolerance, is_within,
}

// A `run` has a budget, and the answer to each request by its id. That can stand for any function,
// even one that remembers its calls.
pub type Call =
  | ask(Size?)
  | tell(Size, F64?)
  | run(Size, List<F64?>)
  | follow(Size, Fraction, Tolerance, Size?)

// What a caller would have written down: each point that it was given, and each finite value that
// the search accepted, with its request's id.
pub data Diary {
  points: List<List<F64>>,
  successes: List<(Size, F64)>,
  best: Sample?,
  boxes: List<Region>,
}

// With no scales, this starts the search as a program that marks no parameter does.
fn started(bounds: [Bounds], scales: [Scale]) -> Search {
  claim if succeeds {
    result.request_count() == 0
      and every point: List<F64> { result.covers(point) == is_within(point, bounds) }
  }

  if scales.is_empty() { return Search(bounds) }
  Search.with_scales(List.filled_by(bounds.size, axis => ScaledBounds {
    low: bounds[axis].low,
    high: bounds[axis].high,
    scale: scales[axis],
  }))
}

pub fn make_calls(bounds: [Bounds], scales: [Scale], calls: [Call]) -> Diary {
  // Each point within the bounds is in exactly one box, and no other point is in any.
  claim if succeeds {
    every point: List<F64> {
      result.boxes.count(box => box.has(point)) == if is_within(point, bounds) { 1 } else { 0 }
    }
  }

  // No point is requested outside the bounds, or twice.
  claim if succeeds {
    every point in result.points { is_within(point, bounds) }
  }

  claim if succeeds {
    every later in 0..result.points.size {
      every earlier in 0..later { result.points[earlier] != result.points[later] }
    }
  }

  // The best point is one whose evaluation succeeded, and no success was lower.
  claim if succeeds and result.best is some(best) {
    any success in result.successes {
      result.points.get(success.0) is some(point)
        and identical(best.point, point)
        and identical(best.value, success.1)
    }
  }

  claim if succeeds {
    every success in result.successes { result.best is some(best) and best.value <= success.1 }
  }

  var search = started(bounds, scales), points = List<List<F64>>(), successes = List<(Size, F64)>()
  spec start = search
  for call in calls {
    invariant search.continues(start) and points.size == search.request_count()
    invariant every id, point in points {
      identical(point, search.point_of(id)) and is_within(point, bounds)
    }

    invariant every later in 0..points.size {
      every earlier in 0..later { points[earlier] != points[later] }
    }

    invariant every success in successes { identical(search.value_of(success.0), some(success.1)) }
    invariant every id: Size {
      if search.value_of(id) is not none {
        any success in successes { success.0 == id }
      }
    }

    spec before = search
    match call {
      :ask(limit) => points += search.ask(limit).map(request => request.point)
      :tell(id, answer) => {
        search.tell(id, answer) catch _ { continue }
        if answer is some(value) and value.is_finite() { successes.push((id, value)) }
      }
      :run(budget, answers) => search.run(budget, point => {
        id = points.size
        points.push(point)
        answer = answers.get(id) else return none
        if answer is some(value) and value.is_finite() { successes.push((id, value)) }
        answer
      })
      :follow(count, separation, tolerance, allowance) => {
        _ = search.follow(count, separation, tolerance, allowance)
      }
    }

    // A call keeps the earlier points and values, and the caller sees each new point.
    prove every id: Size {
      if before.value_of(id) is not none { identical(search.value_of(id), before.value_of(id)) }
    }

    prove search.continues(before) and points.size == search.request_count()
    prove every id in before.request_count()..points.size {
      identical(points[id], search.point_of(id))
    }
  }

  Diary { points, successes, best: search.best(), boxes: search.boxes() }
}
