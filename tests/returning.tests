// A point that a descent has left is a dip again once the boxes show that it is one.

import boxsearch { Sample, Search }
import random
import ./helpers { cube, distance, finish, follow_one, on_scale, searched }

fn centered_wells(point: [F64]) -> F64 {
  min(50.0 * point[0].powi(2), 50.0 * (point[0] - 0.2).powi(2) - 0.5)
}

test "a box's center that a descent has left comes back" {
  var search = searched(cube(1, -1.0, 1.0), 3, point => centered_wells(point))
  _ = follow_one(edit search, point => centered_wells(point))
  separation = each(0.02, 0.0)
  expect not search.dips(separation).any(dip => dip.point == [0.0])

  search.run(1000, point => centered_wells(point))
  expect search.dips(separation).last()?.point == [0.0]
  expect search.dips(0.02) is [first, _] and first.point[0].is_near(0.2, 0.001)
}

fn wells_by_decade(point: [F64]) -> F64? { centered_wells([point[0].log10()]) }

test "a center comes back on a log scale, beside a fixed parameter" {
  var search =
    Search.with_scales(on_scale(:log, cube(1, 0.1, 10.0)) + on_scale(:plain, cube(1, 7.0, 7.0)))
  search.run(3, wells_by_decade)
  _ = follow_one(edit search, wells_by_decade)
  expect search.dips(0.02) is [only] and only.point[0].is_near(1.585, 0.001)

  search.run(1000, wells_by_decade)
  expect search.dips(0.02) is [first, second]
    and first.point[0].is_near(1.585, 0.001)
    and second == Sample { point: [1.0, 7.0], value: 0.0 }
}

fn uneven_wells(point: [F64]) -> F64 {
  min(50.0 * (point[0] - 0.07).powi(2), 200.0 * (point[0] - 0.22).powi(2) - 0.5)
}

test "an earlier descent's lowest point comes back" {
  var search = searched(cube(1, -1.0, 1.0), 3, point => uneven_wells(point))
  for tolerance in [1e-4, 1e-8] {
    _ = follow_one(edit search, point => uneven_wells(point), tolerance)
  }

  expect not search.dips(0.02).has(search.descents()[0].lowest)

  search.run(1000, point => uneven_wells(point))
  expect search.dips(0.02) is [first, second]
    and first.point[0].is_near(0.22, 0.005)
    and second.point[0].is_near(0.07, 0.005)
}

test "a point stays out until a later box is answered, however fine the boxes are around it" {
  var search = searched(cube(1, -1.0, 1.0), 1000, point => centered_wells(point))
  while search.request_count() < search.boxes().size {
    search.run(1, point => centered_wells(point))
  }

  expect search.follow(2, tolerance: 0.1) == 2
  finish(edit search, point => centered_wells(point))
  batch = search.ask()
  expect search.dips().size == 1

  search.tell(batch[0].id, centered_wells(batch[0].point))
  expect search.dips() is [_, second] and second.point == [0.0]
}

test "a dip isn't lost when no box is left to cut" {
  low = F64(2).powi(52)
  var search = searched(cube(1, low, low + 40.0), 100, point => notches(point[0] - low))
  expect search.follow(2, tolerance: 0.375) == 2
  finish(edit search, point => notches(point[0] - low))
  expect search.descents()[1].lowest.value < 0.0 and search.ask() == []
  expect search.dips().last()?.point == [low + 20.0]
}

fn notches(x: F64) -> F64 { min((x - 20.0).abs(), (x - 35.0).abs() - 3.0) }

test "a start on a slope never comes back" {
  (slope, bottom) = each((5.0, 0.0), (-5.0, 1.0))
  var search = searched(cube(1, 0.0, 1.0), 1, point => slope * point[0])
  _ = follow_one(edit search, point => slope * point[0])
  expect search.dips().map(dip => dip.point) == [[bottom]]
  for _ in 0..100 {
    search.run(1, point => slope * point[0])
    for separation in [0.05, 0.0] {
      expect not search.dips(separation).any(dip => dip.point == [0.5])
    }
  }
}

// A bowl whose bottom is level within a radius of its center.
data Well { center: List<F64>, radius: F64, depth: F64, steepness: F64 }

fn ground(wells: [Well; 2], point: [F64]) -> F64 {
  heights = wells.map(well => {
    well.steepness * max(0.0, distance(point, well.center) - well.radius).powi(2) - well.depth
  })

  min(heights[0], heights[1])
}

test "each of two wells is listed in the end, however it's followed" {
  var rng = random.new(u64(each(0..60)))
  size = 1 + rng.below(2)

  // A box's center and a bound are where a point can be the very bottom.
  x = each(0.5, 0.0, 0.1 + 0.5 * rng.float())
  gap = 0.2 + 0.15 * rng.float()
  others = List.filled(size - 1, 0.5)
  wells = [
    Well { center: [x + gap] + others, radius: 0.0, depth: 0.5, steepness: 200.0 },
    Well { center: [x] + others, radius: each(0.0, 0.05), depth: 0.0, steepness: 10.0 },
  ]

  var search = Search(cube(size, 0.0, 1.0))
  for _ in 0..4 {
    search.run(1 << rng.below(6), point => ground(wells, point))
    tolerance = [1e-8, 1e-3, gap][rng.below(3)]
    _ = search.follow(2, tolerance: tolerance, allowance: 2 << rng.below(8))
    finish(edit search, point => ground(wells, point))
  }

  search.run(2000, point => ground(wells, point))
  for separation in [0.02, 0.05] {
    dips = search.dips(separation)
    for well in wells {
      expect dips.any(dip => distance(dip.point, well.center) <= well.radius + 0.01)
    }

    // A descent's lowest point counts even if it stopped short of the bottom.
    for dip in dips {
      expect wells.any(well => distance(dip.point, well.center) <= well.radius + 0.01)
        or search.descents().any(descent => descent.lowest == dip)
    }
  }
}
