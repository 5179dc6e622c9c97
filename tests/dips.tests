// Which dips are listed, on functions whose dips are known. plain_dips.tests and
// plain_followed_dips.tests check the whole rule on drawn values.

import boxsearch { Sample, Search }
import math { pi }
import ./functions { Standard, himmelblau, rosenbrock, rosenbrock_bounds, shekel5_wells }
import ./helpers { Height, cube, distance, finish, searched, uneven_bounds }

test "Branin's three equal dips are each reported once" {
  dips =
    searched(Standard.branin.bounds(), each(300, 2000), point => Standard.branin.at(point)).dips()
  expect dips.size == 3
  for bottom in [[-pi, 12.275], [pi, 2.275], [3.0 * pi, 2.475]] {
    expect dips.any(dip => distance(dip.point, bottom) < 0.1)
  }
}

test "Shekel's five wells are each reported once, deepest first" {
  search = searched(Standard.shekel5.bounds(), 20_000, point => Standard.shekel5.at(point))
  dips = search.dips()
  expect dips.size == 5 and search.best() == dips[0] and dips.map(dip => dip.value).is_sorted()
  for (center, _) in shekel5_wells { expect dips.any(dip => distance(dip.point, center) < 1.0) }
}

test "a smaller separation tells close dips apart" {
  search = searched(cube(1, 0.0, 100.0), 1000, point => {
    min((point[0] - 40.0).abs(), (point[0] - 43.0).abs() + 0.5)
  })

  expect search.dips().map(dip => dip.point[0].round()) == [40.0]
  expect search.dips(separation: 0.01).map(dip => dip.point[0].round()) == [40.0, 43.0]
}

test "the separation is a twentieth of the range by default" {
  (gap, count) = each((4.8, 1), (5.2, 2))
  search = searched(cube(1, 0.0, 100.0), 2000, point => {
    min((point[0] - 40.0).abs(), (point[0] - 40.0 - gap).abs() + 0.05)
  })

  expect search.dips().size == count
}

test "level ground is one dip, and a terrace is none" {
  expect searched(cube(1, 0.0, 5.0), each(1..30), _ => 1.0).dips(0.0).size == 1
  expect searched(cube(2, 0.0, 5.0), 500, _ => 1.0).dips(0.0).size == 1
  stairs = searched(cube(2, 0.0, 5.0), 500, point => point[0].floor())
  expect stairs.dips(0.0).map(dip => dip.value) == [0.0]
}

test "a straight slope has one dip when the budget ends partway through a round" {
  search = searched(cube(1, 0.0, 18.0), 6, point => -point[0])
  expect search.boxes().size > search.request_count()
  expect search.dips() == [Sample { point: [17.0], value: -17.0 }]
}

test "a function with one dip never shows a second, wherever the budget ends" (tip: [u8; 3]) {
  for size in 1..=3 {
    bottom = tip[..size].map(x => F64(x))
    var search = Search(cube(size, 0.0, 255.0))
    for _ in 0..100 {
      search.run(1, point => distance(point, bottom))
      expect search.dips().size == 1
    }
  }
}

test "a failed box is a wall between two dips" {
  search = searched(cube(1, 0.0, 18.0), 3, point => if point[0] == 9.0 { none } else { -point[0] })
  expect search.dips()
    == [Sample { point: [15.0], value: -15.0 }, Sample { point: [3.0], value: -3.0 }]
}

test "there are no dips until an evaluation succeeds" {
  expect searched(cube(2, 0.0, 1.0), each(0, 50), _ => none).dips() == []
}

test "dips are told apart in the widest range" {
  search = searched(cube(1, -F64.max_value(), F64.max_value()), 200, point => -point[0].abs())
  expect search.dips().size == 2 and search.dips(1.0).size == 1
  expect search.dips(each(0.6, 0.9)).size == 2
}

test "asking for points doesn't change the dips" (turns: [(Height?, Bool); 30]) {
  for size in 1..=3 {
    var search = Search(uneven_bounds[..size]), waiting = List<Size>()
    for (height, is_newest_answered) in turns {
      before = search.dips(0.0)
      waiting += search.ask(limit: 2).map(request => request.id)
      expect search.dips(0.0) == before

      if waiting.is_empty() { continue }
      id = waiting.remove(if is_newest_answered { waiting.size - 1 } else { 0 })
      search.tell(id, height.map(number => F64(number)))
    }
  }
}

test "two dips are told apart by any one parameter, as a fraction of its own range" {
  bounds = uneven_bounds[..3]
  deep: List<F64> = [0.3, 0.3, 0.3]
  var shallow = copy deep
  shallow[each(0..3)] = 0.7
  search = searched(bounds, 1000, point => {
    scaled = List.filled_by(3, axis => {
      (point[axis] - bounds[axis].low) / (bounds[axis].high - bounds[axis].low)
    })

    min(distance(scaled, deep), distance(scaled, shallow) + 0.01)
  })

  expect search.dips(0.35).size == 2 and search.dips(0.45).size == 1
}

test "the nine dips in Rosenbrock's valley become one when they're followed" {
  var search = searched(rosenbrock_bounds, 200, point => rosenbrock(point))
  before = search.dips()
  expect before.size == 9 and search.follow(20) == 9
  expect search.dips() == before and search.descents().map(descent => descent.start) == before

  finish(edit search, point => rosenbrock(point))
  expect search.descents().all(descent => descent.status is :settled)
  expect search.request_count() <= 6000
  expect search.dips() is [dip] and distance(dip.point, [1.0, 1.0]) <= 1e-4
  expect search.follow(20) == 0
}

test "Himmelblau's four dips are each followed to the bottom, and the boxes go on as before" {
  var search = searched(cube(2, -5.0, 5.0), 200, point => himmelblau(point))
  var plain = copy search
  expect search.follow(4) == 4
  finish(edit search, point => himmelblau(point))
  for bottom in [[3.0, 2.0], [-2.805118, 3.131313], [-3.779310, -3.283186], [3.584428, -1.848127]] {
    expect search.dips()[..4].any(dip => distance(dip.point, bottom) <= 1e-5)
  }

  grow_to_1000_boxes(edit search)
  grow_to_1000_boxes(edit plain)
  expect search.boxes() == plain.boxes()
}

fn grow_to_1000_boxes(edit search: Search) {
  while search.boxes().size < 1000 {
    for request in search.ask() { search.tell(request.id, himmelblau(request.point)) }
  }
}

test "a descent's lowest point replaces its start, even if that was an earlier descent's lowest" {
  var search = searched(cube(2, 0.0, 1.0), 1, _ => 0.0)
  for value in [-1.0, -2.0] {
    expect search.follow(5, separation: 0.0, allowance: 1) == 1
    search.run(1, _ => value)
    expect search.dips(0.0).map(dip => dip.value) == [value]
  }
}

fn ends_are_lowest(x: F64) -> F64 {
  if x == 0.2 { 0.1 } else if x == 0.9 { 0.0 } else { 1.0 - (x - 0.55).abs() }
}

test "a better point that's exactly one separation away is close" {
  var search = searched(cube(1, 0.2, 0.9), 30, point => ends_are_lowest(point[0]))
  expect search.follow(2) == 2
  finish(edit search, point => ends_are_lowest(point[0]))
  expect search.dips(1.0).map(dip => dip.point) == [[0.9]]
  expect search.dips(0.99).map(dip => dip.point) == [[0.9], [0.2]]
}
