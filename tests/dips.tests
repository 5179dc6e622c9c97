import boxsearch { Bounds, Region, Sample, ScaledBounds, Search }
import math { pi }
import ./caller { Caller, Precision, Range, Terrain, fraction_of }
import ./functions { Standard, himmelblau, rosenbrock, rosenbrock_bounds, shekel5_wells }
import ./helpers { cube, distance, finish, on_scale, searched }

test "Branin's three equal dips are each reported once" {
  dips =
    searched(Standard.branin.bounds(), each(300, 2000), point => Standard.branin.at(point)).dips()
  expect dips.size == 3
  for bottom in [[-pi, 12.275], [pi, 2.275], [3.0 * pi, 2.475]] {
    expect dips.any(dip => distance(dip.point, bottom) < 0.1)
  }
}

test "Shekel's five wells are each reported once, deepest first" {
  search = searched(Standard.shekel5.bounds(), 20_000, point => Standard.shekel5.at(point))
  dips = search.dips()
  expect dips.size == 5 and search.best() == dips[0] and dips.map(dip => dip.value).is_sorted()
  for (center, _) in shekel5_wells { expect dips.any(dip => distance(dip.point, center) < 1.0) }
}

test "a smaller separation tells close dips apart" {
  search = searched(cube(1, 0.0, 100.0), 1000, point => {
    min((point[0] - 40.0).abs(), (point[0] - 43.0).abs() + 0.5)
  })

  expect search.dips().map(dip => dip.point[0].round()) == [40.0]
  expect search.dips(separation: 0.01).map(dip => dip.point[0].round()) == [40.0, 43.0]
}

test "the separation is a twentieth of the range by default" {
  (gap, count) = each((4.8, 1), (5.2, 2))
  search = searched(cube(1, 0.0, 100.0), 2000, point => {
    min((point[0] - 40.0).abs(), (point[0] - 40.0 - gap).abs() + 0.05)
  })

  expect search.dips().size == count
}

test "level ground is one dip, and a terrace is none" {
  expect searched(cube(1, 0.0, 5.0), each(1..30), _ => 1.0).dips(0.0).size == 1
  expect searched(cube(2, 0.0, 5.0), 500, _ => 1.0).dips(0.0).size == 1
  stairs = searched(cube(2, 0.0, 5.0), 500, point => point[0].floor())
  expect stairs.dips(0.0).map(dip => dip.value) == [0.0]
}

test "a straight slope has one dip when the budget ends partway through a round" {
  search = searched(cube(1, 0.0, 18.0), 6, point => -point[0])
  expect search.boxes().size > search.request_count()
  expect search.dips() == [Sample { point: [17.0], value: -17.0 }]
}

test "a function with one dip never shows a second, wherever the budget ends" (tip: [u8; 3]) {
  for size in 1..=3 {
    bottom = tip[..size].map(x => F64(x))
    var search = Search(cube(size, 0.0, 255.0))
    for _ in 0..100 {
      search.run(1, point => distance(point, bottom))
      expect search.dips().size == 1
    }
  }
}

test "a failed box is a wall between two dips" {
  search = searched(cube(1, 0.0, 18.0), 3, point => if point[0] == 9.0 { none } else { -point[0] })
  expect search.dips()
    == [Sample { point: [15.0], value: -15.0 }, Sample { point: [3.0], value: -3.0 }]
}

test "there are no dips until an evaluation succeeds" {
  expect searched(cube(2, 0.0, 1.0), each(0, 50), _ => none).dips() == []
}

test "dips are told apart in the widest range" {
  search = searched(cube(1, -F64.max_value(), F64.max_value()), 200, point => -point[0].abs())
  expect search.dips().size == 2 and search.dips(1.0).size == 1
  expect search.dips(each(0.6, 0.9)).size == 2
}

fn touch(a: Region, b: Region) -> Bool {
  every axis, span in a.spans {
    span.low <= b.spans[axis].high and b.spans[axis].low <= span.high
  }
}

fn are_near(a: [F64], b: [F64], bounds: [ScaledBounds], separation: F64) -> Bool {
  every axis, range in bounds {
    match range.scale {
      :plain => (a[axis] - b[axis]).abs() <= separation * (range.high - range.low)
      :log => (fraction_of(a[axis], range) - fraction_of(b[axis], range)).abs() <= separation
    }
  }
}

// The boxes that water could run to from this one.
fn downhill_from(boxes: [Region], start: Size) -> List<Size> {
  var reached: List<Size> = [start], done = 0
  while done < reached.size {
    here = boxes[reached[done]]
    for id, box in boxes {
      if box.value is some(next)
          and here.value is some(value)
          and next <= value
          and touch(here, box) {
        reached.push_unique(id)
      }
    }

    done += 1
  }

  reached
}

// Gives each box that hasn't been requested the value of the earlier box that it was part of.
fn ground(search: Search, earlier: [Region]) -> List<Region> {
  var boxes = search.boxes()
  for edit box in boxes[search.request_count()..] {
    box.value = earlier.first_where(whole => is_inside(box.center, whole))?.value
  }

  boxes
}

fn is_inside(point: [F64], box: Region) -> Bool {
  every axis, span in box.spans { span.low <= point[axis] <= span.high }
}

fn plain_dips(
  boxes: [Region],
  requested: Size,
  bounds: [ScaledBounds],
  separation: F64,
) -> List<Sample> {
  var dips = List<Sample>()
  for id, box in boxes[..requested] {
    value = box.value else continue
    downhill = downhill_from(boxes, id)
    var is_beaten = false
    for other_id, other in boxes {
      rival = other.value else continue
      is_near = other_id < requested and are_near(box.center, other.center, bounds, separation)
      if (rival, other_id) < (value, id) and (is_near or downhill.has(other_id)) {
        is_beaten = true
      }
    }

    if not is_beaten { dips.push(Sample { point: box.center, value }) }
  }

  dips.sorted_by(dip => dip.value)
}

type Height = Int where 0 <= it <= 4

const uneven_bounds: List<Bounds> = [
  Bounds { low: 0.0, high: 10.0 },
  Bounds { low: -3000.0, high: 500.0 },
  Bounds { low: 0.01, high: 0.02 },
  Bounds { low: 7.0, high: 7.0 },
  Bounds { low: -9.0, high: -8.0 },
]

test "the dips are those that a plain search of the boxes finds" (heights: [Height?; 60]) {
  for bounds in [cube(2, 0.0, 10.0)] + [1, 2, 3, 5].map(size => copy uneven_bounds[..size]) {
    var search = Search(bounds), before_round = List<Region>()
    for height in heights {
      if search.boxes().size == search.request_count() { before_round = search.boxes() }
      search.run(1, _ => height.map(number => F64(number)))
    }

    boxes = ground(search, before_round)
    for separation in [0.0, 0.2, 0.45] {
      expect search.dips(separation)
        == plain_dips(boxes, heights.size, on_scale(:plain, bounds), separation)
      expect search.dips(separation).first() == search.best()
    }
  }
}

test "asking for points doesn't change the dips" (turns: [(Height?, Bool); 30]) {
  for size in 1..=3 {
    var search = Search(uneven_bounds[..size]), waiting = List<Size>()
    for (height, is_newest_answered) in turns {
      before = search.dips(0.0)
      waiting += search.ask(limit: 2).map(request => request.id)
      expect search.dips(0.0) == before

      if waiting.is_empty() { continue }
      id = waiting.remove(if is_newest_answered { waiting.size - 1 } else { 0 })
      search.tell(id, height.map(number => F64(number)))
    }
  }
}

test "two dips are told apart by any one parameter, as a fraction of its own range" {
  bounds = uneven_bounds[..3]
  deep: List<F64> = [0.3, 0.3, 0.3]
  var shallow = copy deep
  shallow[each(0..3)] = 0.7
  search = searched(bounds, 1000, point => {
    scaled = List.filled_by(3, axis => {
      (point[axis] - bounds[axis].low) / (bounds[axis].high - bounds[axis].low)
    })

    min(distance(scaled, deep), distance(scaled, shallow) + 0.01)
  })

  expect search.dips(0.35).size == 2 and search.dips(0.45).size == 1
}

test "the nine dips in Rosenbrock's valley become one when they're followed" {
  var search = searched(rosenbrock_bounds, 200, point => rosenbrock(point))
  before = search.dips()
  expect before.size == 9 and search.follow(20) == 9
  expect search.dips() == before and search.descents().map(descent => descent.start) == before

  finish(edit search, point => rosenbrock(point))
  expect search.descents().all(descent => descent.status is :settled)
  expect search.request_count() <= 6000
  expect search.dips() is [dip] and distance(dip.point, [1.0, 1.0]) <= 1e-4
  expect search.follow(20) == 0
}

test "Himmelblau's four dips are each followed to the bottom, and the boxes go on as before" {
  var search = searched(cube(2, -5.0, 5.0), 200, point => himmelblau(point))
  var plain = copy search
  expect search.follow(4) == 4
  finish(edit search, point => himmelblau(point))
  for bottom in [[3.0, 2.0], [-2.805118, 3.131313], [-3.779310, -3.283186], [3.584428, -1.848127]] {
    expect search.dips()[..4].any(dip => distance(dip.point, bottom) <= 1e-5)
  }

  grow_to_1000_boxes(edit search)
  grow_to_1000_boxes(edit plain)
  expect search.boxes() == plain.boxes()
}

fn grow_to_1000_boxes(edit search: Search) {
  while search.boxes().size < 1000 {
    for request in search.ask() { search.tell(request.id, himmelblau(request.point)) }
  }
}

test "a descent's lowest point replaces its start, even if that was an earlier descent's lowest" {
  var search = searched(cube(2, 0.0, 1.0), 1, _ => 0.0)
  for value in [-1.0, -2.0] {
    expect search.follow(5, separation: 0.0, allowance: 1) == 1
    search.run(1, _ => value)
    expect search.dips(0.0).map(dip => dip.value) == [value]
  }
}

// The ids of the centers from which no box that's downhill has a better one.
fn plain_floors(caller: Caller) -> List<Size> {
  boxes = caller.search.boxes()
  var floors = List<Size>()
  for at, box in boxes {
    id = caller.id_of(box.center)
    if box.value is none { continue }

    // This spares most boxes the long search.
    if boxes.any(
      other => other.value is not none and touch(box, other) and is_better(caller, other, box)
    ) {
      continue
    }

    is_floor = not downhill_from(boxes, at).any(other => is_better(caller, boxes[other], box))
    if is_floor { floors.push(id) }
  }

  floors
}

fn is_better(caller: Caller, a: Region, b: Region) -> Bool {
  a.value is some(value)
    and b.value is some(rival)
    and (value, caller.id_of(a.center)) < (rival, caller.id_of(b.center))
}

// For each descent, the ids that it asked for, and how many boxes there were when it ended.
data Trail { steps: List<Size> = [], box_count: Size? = none }

fn note_ends(edit trails: List<Trail>, search: Search, box_count: Size) {
  for at, descent in search.descents() {
    trails.grow_to(max(trails.size, at + 1), Trail {})
    if descent.status is not :going and trails[at].box_count is none {
      trails[at].box_count = box_count
    }
  }
}

fn answer_a_batch(edit caller: Caller, edit trails: List<Trail>, terrain: Terrain) {
  box_count = caller.search.boxes().size
  var id = caller.points.size
  caller.ask(none)
  note_ends(edit trails, caller.search, box_count)
  for at, descent in caller.search.descents() {
    if descent.request_count > trails[at].steps.size {
      trails[at].steps.push(id)
      id += 1
    }
  }

  caller.answer_all(terrain)
  note_ends(edit trails, caller.search, caller.search.boxes().size)
}

// Whether each descent has ended, and a box has been cut since or none can be.
fn plain_past(search: Search, trails: [Trail]) -> List<Bool> {
  var later = copy search
  for _ in 0..2 { _ = later.ask() }
  count = search.boxes().size
  trails.map(
    trail => trail.box_count is some(then) and (then < count or later.boxes().size == count)
  )
}

fn has_better(caller: Caller, id: Size, is_near: fn([F64]) -> Bool) -> Bool {
  value = caller.sample(id)?.value else panic("the point has a value")
  any other_id in 0..caller.points.size {
    caller.sample(other_id) is some(other)
      and (other.value, other_id) < (value, id)
      and is_near(other.point)
  }
}

// Whether a better point is within this many lengths of the box that a point is in.
fn is_crowded(caller: Caller, id: Size, lengths: F64) -> Bool {
  point = caller.points[id]
  box = caller.search.boxes().first_where(box => {
    every axis, span in box.spans {
      span.low <= point[axis] and (point[axis] < span.high or span.includes_high)
    }
  }) else panic("the boxes cover the range")

  has_better(caller, id, other => every axis, range in caller.bounds {
    (x, span) = (point[axis], box.spans[axis])
    width = fraction_of(span.high, range) - fraction_of(span.low, range)
    length = lengths * F64(3).pow((width.ln() / F64(3).ln()).round())
    reach = length * (range.high - range.low)
    if range.scale is :log {
      are_near([x], [other[axis]], [range], length)
    } else {
      range.low == range.high or x - reach <= other[axis] <= x + reach
    }
  })
}

// Returns the dips, and the points that may or may not be dips by how a box's length is rounded.
fn plain_dips_with_descents(
  caller: Caller,
  trails: [Trail],
  separation: F64,
) -> (List<Sample>, List<Sample>) {
  (descents, floors) = (caller.search.descents(), plain_floors(caller))
  is_past = plain_past(caller.search, trails)
  var ids = List<Size>(), left = List<Size>()
  for id in 0..caller.points.size {
    sample = caller.sample(id) else continue
    if has_better(caller, id, other => are_near(sample.point, other, caller.bounds, separation)) {
      continue
    }

    var is_left = false, is_fresh = false, is_passed = false
    for at, descent in descents {
      has_left = descent.start == sample and descent.lowest != sample
      is_left = is_left or has_left
      is_fresh = is_fresh or (has_left and not is_past[at])
      is_passed =
        is_passed or (trails[at].steps.has(id) and is_past[at] and descent.lowest != sample)
    }

    if not is_left and (floors.has(id) or descents.any(descent => descent.lowest == sample)) {
      ids.push(id)
    } else if (is_left or is_passed) and not is_fresh {
      left.push(id)
    }
  }

  hidden = floors.filter(id => not ids.has(id))
  var doubtful = List<Size>()
  for id in left {
    has_floor = hidden.any(floor => {
      are_near(caller.points[id], caller.points[floor], caller.bounds, separation)
        or (id < floor and caller.sample(id)?.value == caller.sample(floor)?.value)
    })

    if not has_floor or is_crowded(caller, id, 0.99) { continue }
    if is_crowded(caller, id, 1.01) { doubtful.push(id) } else { ids.push(id) }
  }

  dips = ids.sorted().filter_map(id => caller.sample(id)).sorted_by(dip => dip.value)
  (dips, doubtful.filter_map(id => caller.sample(id)))
}

test "with descents, the dips are those that a plain search of all the points finds" (
  terrain: Terrain,
  turns: [(Precision, u8); 4],
) {
  for range in [Range.line, :uneven, :whole_numbers, :mixed] {
    var caller = Caller(range.bounds()), trails = List<Trail>()
    for (precision, allowance) in turns {
      _ = caller.search.follow(4, 0.0, precision.tolerance, Size(allowance % 10))
      note_ends(edit trails, caller.search, caller.search.boxes().size)
      for _ in 0..8 { answer_a_batch(edit caller, edit trails, terrain) }

      for separation in [0.0, 0.25] {
        (dips, doubtful) = plain_dips_with_descents(caller, trails, separation)
        expect caller.search.dips(separation).filter(dip => not doubtful.has(dip)) == dips
      }
    }
  }
}

fn ends_are_lowest(x: F64) -> F64 {
  if x == 0.2 { 0.1 } else if x == 0.9 { 0.0 } else { 1.0 - (x - 0.55).abs() }
}

test "a better point that's exactly one separation away is close" {
  var search = searched(cube(1, 0.2, 0.9), 30, point => ends_are_lowest(point[0]))
  expect search.follow(2) == 2
  finish(edit search, point => ends_are_lowest(point[0]))
  expect search.dips(1.0).map(dip => dip.point) == [[0.9]]
  expect search.dips(0.99).map(dip => dip.point) == [[0.9], [0.2]]
}
