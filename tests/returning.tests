// A point that a descent has left is a dip again once the boxes show that it is one.

import boxsearch { Search, Tolerance }
import ./functions { cube, finish, searched }

fn follow_one(edit search: Search, tolerance: Tolerance, evaluate: fn([F64]) -> F64?) {
  expect search.follow(1, tolerance: tolerance) == 1
  finish(edit search, evaluate)
}

fn centered_wells(point: [F64]) -> F64 {
  min(50.0 * point[0].powi(2), 50.0 * (point[0] - 0.2).powi(2) - 0.5)
}

test "a box's center that a descent has left comes back" {
  var search = searched(cube(1, -1.0, 1.0), 3, point => centered_wells(point))
  follow_one(edit search, 1e-8, point => centered_wells(point))
  separation = each(0.02, 0.0)
  expect not search.dips(separation).any(dip => dip.point == [0.0])

  search.run(1000, point => centered_wells(point))
  expect search.dips(separation).last()?.point == [0.0]
  expect search.dips(0.02) is [first, _] and first.point[0].is_near(0.2, 0.001)
}

fn uneven_wells(point: [F64]) -> F64 {
  min(50.0 * (point[0] - 0.07).powi(2), 200.0 * (point[0] - 0.22).powi(2) - 0.5)
}

test "an earlier descent's lowest point comes back" {
  var search = searched(cube(1, -1.0, 1.0), 3, point => uneven_wells(point))
  for tolerance in [1e-4, 1e-8] {
    follow_one(edit search, tolerance, point => uneven_wells(point))
  }

  expect not search.dips(0.02).has(search.descents()[0].lowest)

  search.run(1000, point => uneven_wells(point))
  expect search.dips(0.02) is [first, second]
    and first.point[0].is_near(0.22, 0.005)
    and second.point[0].is_near(0.07, 0.005)
}

test "a start on a slope never comes back" {
  (slope, bottom) = each((5.0, 0.0), (-5.0, 1.0))
  var search = searched(cube(1, 0.0, 1.0), 1, point => slope * point[0])
  follow_one(edit search, 1e-8, point => slope * point[0])
  expect search.dips().map(dip => dip.point) == [[bottom]]
  for _ in 0..100 {
    search.run(1, point => slope * point[0])
    for separation in [0.05, 0.0] {
      expect not search.dips(separation).any(dip => dip.point == [0.5])
    }
  }
}
