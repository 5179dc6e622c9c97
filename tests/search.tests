import boxsearch { InvalidBounds, Request, Sample, Search }
import ./functions { Standard }
import ./helpers { cube, run_for_points, searched }

test "the first batches are the center, then the thirds beside it, then the best third's" {
  var search = Search(cube(2, 0.0, 6.0))
  expect search.ask() == [Request { id: 0, point: [3.0, 3.0] }]
  expect search.ask() == [] and search.best() is none
  search.tell(0, 5.0)
  expect search.ask().map(request => request.point) == [[1.0, 3.0], [5.0, 3.0]]
  search.tell(2, 4.0)
  search.tell(1, 9.0)
  expect search.best() == Sample { point: [5.0, 3.0], value: 4.0 }
  expect search.ask().map(request => request.point) == [[5.0, 1.0], [5.0, 5.0]]
}

test "bounds that are reversed or aren't finite are refused" {
  (low, high) = each((2.0, 1.0), (F64.nan(), 1.0), (0.0, F64.infinity()), (-F64.infinity(), 0.0))
  expect Search(cube(1, 0.0, 1.0) + cube(1, low, high)) fails InvalidBounds { parameter: 1 }
}

test "an answer that isn't awaited is refused" {
  var search = searched(cube(1, 0.0, 1.0), 2, _ => 5.0)
  expect search.tell(1, 0.0) fails :already_answered(1)
  expect search.tell(2, 0.0) fails :never_requested(2)
  expect search.best()?.value == 5.0
}

fn refusal(edit search: Search, id: Size, value: F64) -> Text? {
  search.tell(id, value) catch e { return "{e}" }
  none
}

test "a failure is an answer too, and the search goes on after a refusal" {
  var search = Search(cube(1, 0.0, 6.0))
  expect refusal(edit search, 0, 1.0) == "point 0 was never requested"
  expect search.ask() == [Request { id: 0, point: [3.0] }]
  search.tell(0, none)
  expect refusal(edit search, 0, 1.0) == "point 0 has already been answered"
  expect search.best() is none and search.follow(1) == 0
  expect search.ask() == [Request { id: 1, point: [1.0] }, Request { id: 2, point: [5.0] }]
}

test "it finds the published minimum of each standard function, whatever is added to it" {
  function = each(Standard.all)
  offset = each(0.0, 1e6, -function.lowest)
  budget = if function is :shubert { 3500 } else { 300 }
  search = searched(function.bounds(), budget, point => function.at(point) + offset)
  best = search.best() else panic("nothing failed")
  expect search.request_count() == budget
  expect best.value == function.at(best.point) + offset
  expect (best.value - offset - function.lowest).abs() <= 1e-4 * function.lowest.abs()
}

test "a narrow deep dip is found far from a wide shallow one" {
  search = searched(cube(1, 0.0, 1.0), 400, point => {
    min((point[0] - 0.3).powi(2), 500.0 * (point[0] - 0.93).abs() - 2.0)
  })

  expect search.best() is some(best) and (best.point[0] - 0.93).abs() < 1e-3
}

test "neither the size of the batches nor the order of the answers changes the points" {
  var one_by_one = Search(Standard.camel.bounds())
  expected = run_for_points(edit one_by_one, 400, point => Standard.camel.at(point))

  limit = each(3, 1000)
  var search = Search(Standard.camel.bounds()), points = List<List<F64>>()
  while points.size < 400 {
    batch = search.ask(min(limit, 400 - points.size))
    expect 1 <= batch.size <= limit
    points += batch.map(request => request.point)
    for request in reverse batch { search.tell(request.id, Standard.camel.at(request.point)) }
  }

  expect points == expected
}

test "a run records each answer at its own point, and the next run goes on from there" {
  var search = Search(Standard.camel.bounds()), answers = List<(List<F64>, F64?)>()
  for budget in [0, 1, 6, 93] {
    search.run(budget, point => {
      answer = if point[0] > 1.0 { none } else { some(Standard.camel.at(point)) }
      answers.push((point, answer))
      answer
    })
  }

  expect search.request_count() == 100
  expect search.boxes()[..100].map(box => (box.center, box.value)) == answers
}

test "a slow evaluation doesn't hold up the rest" {
  var search = searched(cube(2, 0.0, 1.0), 9, point => point[0])
  slow = search.ask(limit: 1)[0]
  search.run(100, point => point[0])
  search.tell(slow.id, -1.0)
  expect search.request_count() == 110
  expect search.best() == Sample { point: slow.point, value: -1.0 }
}
