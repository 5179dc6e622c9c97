// Each candidate's tile id is its position.
fn candidates_at(dots: [Dot]) -> Candidates {
  var candidates = Candidates()
  for tile_id, (size, value) in dots { candidates.add(Candidate { tile_id, size, value }) }
  candidates
}

test "a box that no slope favors waits for a later round" {
  var candidates = candidates_at([(3.0, 10.0), (2.0, 9.0), (1.0, 1.0), (1.0, 2.0)])
  expect candidates.take_promising(1.0) == [0, 2]
  expect candidates.take_promising(1.0) == [1, 3]
  expect candidates.is_empty() and candidates.take_promising(1.0) == []
}

test "a small box that can't reach the target is left alone" {
  var candidates = candidates_at([(1.0, 2.0), (0.001, 1.0)])
  expect candidates.take_promising(0.9) == [0]
}

test "the largest box is chosen however bad it looks" {
  worst = each(F64.infinity(), F64.max_value())
  var candidates = candidates_at([(1.0, -F64.max_value()), (2.0, worst), (3.0, worst)])
  expect candidates.take_promising(-F64.infinity()) == [2, 0]
}

type Small = Int where 1 <= it <= 5

// The method's definition, in whole numbers. With sizes up to 5, every slope at which two boxes
// tie is a whole number of sixtieths.
fn is_potentially_optimal(boxes: [(Small, Small)], tile_id: Size, target: Int) -> Bool {
  for sixtieths in 1..=600 {
    hopes = boxes.map(((size, value)) => 60 * value - sixtieths * size)
    if hopes[tile_id] == hopes.min() and hopes[tile_id] <= 60 * target { return true }
  }

  false
}

test "the choice follows the method's definition" (boxes: List<(Small, Small)>, gain: Small) {
  target = (boxes.map(box => box.1).min() else 0) + 1 - gain
  var expected = List<Size>()
  for tile_id, box in boxes {
    if boxes.find(box) == tile_id and is_potentially_optimal(boxes, tile_id, target) {
      expected.push(tile_id)
    }
  }

  var candidates = candidates_at(boxes.map(((size, value)) => (F64(size), F64(value))))
  expect candidates.take_promising(F64(target)).sorted() == expected
}
