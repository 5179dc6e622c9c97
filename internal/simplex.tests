// Returns the next trial, after the origin has had 0, (1, 0) has had 1, and (0, 1) has had 2.
fn trial_after(values: [F64]) -> List<F64> {
  var simplex = Simplex(0.0, [1.0, 1.0])
  for value in [1.0, 2.0] { simplex.tell(value) }
  for value in values { simplex.tell(value) }
  simplex.trial
}

test "the worst vertex is reflected, and the value there decides what's next" {
  expect trial_after([]) == [1.0, -1.0]
  expect trial_after([-1.0]) == [1.5, -2.0]
  expect trial_after([0.5]) == [0.0, -1.0]
  expect trial_after([1.5]) == [0.75, -0.5]
  expect trial_after([each(2.0, F64.infinity())]) == [0.25, 0.5]
}

test "the simplex shrinks toward its best vertex if a contraction gains nothing" {
  expect trial_after([2.0, 2.0]) == [0.5, 0.0]
  expect trial_after([2.0, 2.0, 1.0]) == [0.0, 0.5]
}

test "the simplex closes in on the bottom of a narrow bowl" {
  size = each(1..=6)
  var simplex = Simplex(1.0, List.filled(size, 0.01))
  for _ in 0..500 * size {
    trial = simplex.trial
    simplex.tell((trial[0] - 1.0).powi(2) + trial.sum(x => 1000.0 * (x - trial[0]).powi(2)))
  }

  expect simplex.extents().all(extent => extent <= 1e-9)
  expect simplex.trial.all(x => (x - 1.0).abs() < 1e-8)
}
