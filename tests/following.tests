// Which dips get a descent, and how descents and boxes take turns.

import boxsearch { Descent, Sample, Search }
import ./functions { himmelblau, rosenbrock, rosenbrock_bounds }
import ./helpers { cube, finish, follow_one, is_descending, run_for_points, searched }

fn four_dips() -> Search {
  var search = Search(cube(2, -5.0, 5.0))
  while search.request_count() < 200 {
    for request in search.ask() { search.tell(request.id, himmelblau(request.point)) }
  }

  search
}

fn request_counts(search: Search) -> List<Size> {
  search.descents().map(descent => descent.request_count)
}

fn finish_with_minus_ids(edit search: Search) {
  while is_descending(search) {
    request = search.ask()[0]
    search.tell(request.id, -F64(request.id))
  }
}

test "a descent runs out at its allowance, and can be followed again" {
  var search = Search(cube(2, 0.0, 1.0))
  expect search.follow(1) == 0
  search.run(1, _ => 0.0)
  expect search.follow(1, allowance: 3) == 1
  finish_with_minus_ids(edit search)
  first = search.descents()[0]
  expect first.status == :run_out and first.request_count == 3 and search.request_count() == 4
  expect first.lowest.value == -3.0 and search.best() == first.lowest
  expect search.follow(1) == 1 and search.descents()[1].start == first.lowest
}

test "a descent with no allowance runs out at once, and leaves the dip and the boxes alone" {
  var search = searched(cube(1, 0.0, 6.0), 3, point => point[0])
  expect search.follow(1, allowance: 0) == 1
  dip = Sample { point: [1.0], value: 1.0 }
  expect search.descents()
    == [Descent { start: dip, lowest: dip, request_count: 0, status: :run_out }]
  expect search.dips() == [dip]

  batch = search.ask()
  expect batch.map(request => request.id) == [3, 4]
  expect batch[0].point[0].is_near(1.0 / 3.0, 1e-15) and batch[1].point[0].is_near(5.0 / 3.0, 1e-15)
}

test "the allowance is 1,000 for each free parameter by default" {
  free_count = each(1, 2, 3)
  var search = searched(cube(free_count, 0.0, 1.0) + cube(2, 7.0, 7.0), 1, _ => 0.0)
  expect search.follow(1) == 1
  finish_with_minus_ids(edit search)
  expect request_counts(search) == [1000 * free_count]
}

test "a dip that's being followed counts toward the number, but gets no new descent" {
  var search = four_dips()
  dips = search.dips()
  expect search.follow(0) == 0 and search.follow(2) == 2
  expect search.follow(3, tolerance: 1e-12) == 1
  expect search.descents().map(descent => descent.start) == dips[..3]
  expect search.follow(4, separation: 1.0) == 0
}

test "a dip that has settled is only followed again at a finer tolerance" {
  var search = four_dips()
  expect search.follow(4) == 4
  finish(edit search, point => himmelblau(point))
  expect search.follow(4, tolerance: each(1e-8, 1.0)) == 0
  expect search.follow(4, tolerance: 0.99e-8) == 4
}

test "a descent that retraces another's steps spends nothing on them" {
  var search = searched(cube(2, 0.0, 1.0), 1, _ => 0.0)
  answer = each(some(1.0), none)
  for allowance in [5, 0, 3] {
    _ = follow_one(edit search, _ => answer, allowance: allowance)
  }

  expect request_counts(search) == [5, 0, 3] and search.request_count() == 9
}

test "a batch has a point from each descent, and the boxes go on while they wait" {
  var search = four_dips()
  boxes = search.boxes()
  expect search.follow(4) == 4
  steps = search.ask()
  expect steps.size == 4 and request_counts(search) == [1, 1, 1, 1] and search.boxes() == boxes

  centers = search.ask().map(request => request.point)
  expect centers.size > 0 and centers == search.boxes()[boxes.size..].map(box => box.center)

  search.tell(steps[2].id, none)
  expect search.tell(steps[2].id, 0.0) fails :already_answered(_)
  expect search.ask().size == 1 and request_counts(search) == [1, 1, 2, 1]
}

test "points that were held back come first, whichever kind they are" {
  var search = four_dips()
  search.run(1, point => himmelblau(point))
  held_back = search.boxes()[search.request_count()..].map(box => box.center)
  expect search.follow(4) == 4
  expect search.ask().map(request => request.point) == held_back

  search.run(1, point => himmelblau(point))
  expect request_counts(search) == [1, 0, 0, 0]
  expect search.tell(search.request_count(), 0.0) fails :never_requested(_)
  expect search.ask().size == 3 and request_counts(search) == [1, 1, 1, 1]
}

test "asking with a limit of 0 cuts no box, so a descent still comes next" {
  var search = searched(rosenbrock_bounds, 3, point => rosenbrock(point))
  var unasked = copy search
  expect search.ask(limit: 0) == [] and search.boxes().size == 3
  expect search.follow(1) == 1 and unasked.follow(1) == 1

  batch = search.ask()
  expect batch.size == 1 and request_counts(search) == [1] and unasked.ask() == batch
  search.tell(batch[0].id, rosenbrock(batch[0].point))
  unasked.tell(batch[0].id, rosenbrock(batch[0].point))
  expect run_for_points(edit search, 500, point => rosenbrock(point))
    == run_for_points(edit unasked, 500, point => rosenbrock(point))
}

test "asking with a limit of 0 holds back no descent's point" {
  var search = four_dips()
  expect search.follow(1) == 1 and search.ask(limit: 0) == []
  expect search.follow(4) == 3 and search.ask().size == 4
}
