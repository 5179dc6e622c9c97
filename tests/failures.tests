import boxsearch { Bounds, Search }
import ./functions { Standard }
import ./helpers { cube, distance, searched }

const failures: List<F64?> = [none, F64.nan(), F64.infinity(), -F64.infinity()]

test "when everything fails there's no best point, and the range is still explored evenly" {
  answer = failures[each(0..failures.size)]
  search = searched(cube(2, 0.0, 18.0), 81, _ => answer)
  expect search.best() is none
  expect search.boxes().all(box => box.spans.all(span => span.high - span.low == 2.0))
}

test "every parameter is explored evenly, whatever its units" {
  widths = [9.0, 9216.0, 0.140625, 18.0]
  search = searched(widths.map(high => Bounds { low: 0.0, high }), 9.pow(4), _ => none)
  for box in search.boxes() {
    expect box.spans.map(span => 9.0 * (span.high - span.low)) == widths
  }
}

test "a box that failed is split in the end, however good the others look" {
  failure = failures[each(0..failures.size)]
  search = searched(cube(2, 0.0, 18.0), 1500, point => {
    if point.sum() < 9.0 { distance(point, [2.2, 2.2]) } else { failure }
  })

  expect search.boxes().all(box => box.spans.all(span => span.high - span.low <= 2.0))
}

test "a box is explored however late its failure is reported" {
  var search = searched(cube(2, 0.0, 18.0), each(1, 4), point => point.sum())
  slow = search.ask(limit: 1)[0]
  search.run(each(0, 49, 50, 1000), point => point.sum())
  search.tell(slow.id, failures[each(0..failures.size)])

  unsplit = search.boxes()[slow.id]
  search.run(100, point => point.sum())
  expect search.boxes()[slow.id].spans != unsplit.spans
}

test "a search that stalled goes on when the missing answer is a failure" {
  var search = Search(cube(2, 0.0, 18.0))
  first = search.ask()[0]
  expect search.ask() == []
  search.tell(first.id, failures[each(0..failures.size)])
  expect search.ask().size == 2
}

test "the lowest point is found on a small island among failures" {
  search = searched(cube(2, 0.0, 1.0), 1500, point => {
    from_island = distance(point, [0.93, 0.07])
    if from_island < 0.04 { from_island - 1.0 } else if point[0] < 0.3 { point[1] } else { none }
  })

  expect search.best() is some(best) and distance(best.point, [0.93, 0.07]) < 1e-4
}

test "the search closes in on a minimum at the edge of where the function works" {
  search = searched(cube(2, 0.0, 1.0), 300, point => {
    if point[0] >= 0.61 { point[0] + (point[1] - 0.3).powi(2) } else { none }
  })

  expect search.best() is some(best) and 0.61 <= best.value <= 0.6101
}

test "the search gets past evaluations that fail now and then, including the first" {
  var calls = 0
  search = searched(Standard.branin.bounds(), 1000, point => {
    calls += 1
    if calls % 5 == 1 { none } else { Standard.branin.at(point) }
  })

  expect search.best() is some(best) and (best.value - Standard.branin.lowest).abs() < 1e-4
}
