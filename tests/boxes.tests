// The rules about boxes and points are proved for calls that return. These tests show that calls do
// return, on the ranges and values that are hardest on floats.

import boxsearch { Bounds, Region, Search, Span }
import ./helpers { cube, run_for_points, searched }

fn overlap(a: Region, b: Region) -> Bool {
  for axis, span in a.spans {
    other = b.spans[axis]
    if span != other and (span.high <= other.low or other.high <= span.low) { return false }
  }

  true
}

fn expect_rules(search: Search, bounds: [Bounds], points: [List<F64>]) {
  for at, point in points {
    expect points.find(point) == at
    for axis, range in bounds { expect range.low <= point[axis] <= range.high }
  }

  boxes = search.boxes()
  expect boxes[..points.size].map(box => box.center) == points
  for at, box in boxes { expect not boxes[..at].any(other => overlap(box, other)) }
  expect search.best()?.value == boxes.filter_map(box => box.value).min()
}

test "a split leaves three boxes that share their edges" {
  expect searched(cube(1, 0.0, 6.0), 2, point => -point[0]).boxes() == [
    Region { spans: [Span { low: 2, high: 4, includes_high: false }], center: [3], value: -3.0 },
    Region { spans: [Span { low: 0, high: 2, includes_high: false }], center: [1], value: -1.0 },
    Region { spans: [Span { low: 4, high: 6, includes_high: true }], center: [5], value: none },
  ]
}

test "a range of a few floats runs out of points instead of repeating them" {
  low = each(1.0, -1e300, -5e-323, F64.max_value() / 2.0)
  bounds = cube(each(1, 2), low, F64.from_ordered_bits(low.ordered_bits() + 20))
  answer = each(some(1.0), none)
  var search = Search(bounds)
  points = run_for_points(edit search, 1000, _ => answer)
  expect 5.pow(bounds.size) <= points.size <= 21.pow(bounds.size) and search.ask() == []
  expect_rules(search, bounds, points)
}

test "the search goes on after its best box gets too small to split" {
  bottom = each(0.5, 1.0)
  var search = Search(cube(1, 0.0, 1.0))
  points = run_for_points(edit search, 4000, point => (point[0] - bottom).abs())
  expect points.size == 4000
  expect search.boxes().any(box => box.spans[0].high - box.spans[0].low < 1e-15)
  expect_rules(search, cube(1, 0.0, 1.0), points)
}

test "the search goes on after a box's share of the range is too small for a float" {
  search = searched(cube(1, -1e300, 1e300), 300_000, point => point[0].abs().sqrt())
  expect search.request_count() == 300_000
  expect search.boxes().any(box => (box.spans[0].high - box.spans[0].low) / 1e300 == 0.0)
}

table Number    | value: F64 {
  least         | -F64.max_value()
  minus_one     | -1.0
  zero          | 0.0
  tiny          | 1e-322
  one           | 1.0
  just_over_one | 1.00000000000001
  greatest      | F64.max_value()
}

type Answer = extreme(Number) | other(F64) | failure
type Step = ask(u8) | tell(u8, Answer) | tell_all(Answer, Answer)

fn Answer.value(self) -> F64? {
  match self {
    :extreme(number) => number.value
    :other(value) => value
    :failure => none
  }
}

test "the rules hold for any calls" (ends: [(Number, Number); 3], steps: List<Step>) {
  bounds = ends.map(((a, b)) => Bounds { low: min(a.value, b.value), high: max(a.value, b.value) })
  var search = Search(bounds), points = List<List<F64>>(), waiting = List<Size>()
  for step in steps + steps + steps {
    match step {
      :ask(limit) => for request in search.ask(Size(limit)) {
        points.push(request.point)
        waiting.push(request.id)
      }
      :tell(pick, answer) => if not waiting.is_empty() {
        search.tell(waiting.remove(Int(pick) % waiting.size), answer.value())
      }
      :tell_all(even, odd) => while waiting.pop() is some(id) {
        search.tell(id, if id % 2 == 0 { even.value() } else { odd.value() })
      }
    }
  }

  expect_rules(search, bounds, points)
}
