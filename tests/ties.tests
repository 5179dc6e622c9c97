// Values tie where a parameter has no effect, and on level ground.

import boxsearch { Search }
import random
import ./helpers { cube, distance, searched }

fn fingerprint(search: Search) -> u64 {
  var hash = u64(0)
  for box in search.boxes() {
    for x in box.center { hash = hash *% 1_000_003 +% x.bits() }
  }

  hash
}

// The fingerprints were taken from the method with no rule for ties.
test "a search with no ties and no failures follows the method" {
  (size, expected) = each(
    (1, u64(8055804775607493202)),
    (2, u64(17641241737339594921)),
    (3, u64(18088096048046599894)),
    (6, u64(8654925045160440087)),
  )
  var rng = random.new(1), values = Set<u64>()
  search = searched(cube(size, -1.0, 2.0), 2000, point => {
    value = point[0].abs() + 1e-6 * rng.float()
    values.add(value.bits())
    value
  })

  expect values.size == 2000
  expect fingerprint(search) == expected
}

test "a parameter that only matters in one corner isn't dropped" {
  search = searched(cube(3, 0.0, 1.0), 2000, point => {
    (x, y) = (point[0], point[1])
    1.0 + (x - 0.2).powi(2) - 40.0 * max(0.0, x - 0.7) * max(0.0, y - 0.8)
  })

  expect search.best() is some(best) and best.value <= -0.75
}

test "a small well is found in level ground" {
  search = searched(cube(2, 0.0, 1.0), 2000, point => min(1.0, 20.0 * distance(point, [0.9, 0.13])))
  expect search.best() is some(best) and best.value <= 0.01
}

test "level ground is explored evenly" {
  size = each(1..=3)
  search = searched(cube(size, -9.0, 9.0), 9.pow(size), _ => 1.0)
  expect search.boxes().all(box => box.spans.all(span => span.high - span.low == 2.0))
}

// Functions of three parameters, which all ignore the first.
type Ground = level | trough | stairs | cliff | corner

fn Ground.at(self, point: [F64]) -> F64? {
  (y, z) = (point[1], point[2])
  match self {
    :level => 1.0
    :trough => (y - 0.3).abs()
    :stairs => (5.0 * y).floor() + (2.0 * z).floor()
    :cliff => if y < 0.6 { none } else { y }
    :corner => (y - 0.2).powi(2) - 40.0 * max(0.0, y - 0.7) * max(0.0, z - 0.8)
  }
}

test "every box is split along every parameter, even if its value ties" {
  ground = each(Ground.all)
  search = searched(cube(3, 0.0, 1.0), 20_000, point => ground.at(point))
  for box in search.boxes() {
    widths = box.spans.map(span => span.high - span.low).sorted()
    expect widths[2] < 0.12
    expect widths[2] <= 3.0 * widths[0] + 1e-14
  }
}

test "ties don't make the points depend on the batches or the answers' order" (seed: u64) {
  var rng = random.new(seed)
  for ground in Ground.all {
    var search = Search(cube(3, 0.0, 1.0))
    while search.request_count() < 400 {
      var batch = search.ask(min(1 + rng.below(30), 400 - search.request_count()))
      rng.shuffle(edit batch)
      for request in batch { search.tell(request.id, ground.at(request.point)) }
    }

    expect search.boxes() == searched(cube(3, 0.0, 1.0), 400, point => ground.at(point)).boxes()
  }
}
