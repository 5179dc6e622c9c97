test "a failure is never the best, even when there's nothing else" {
  failures: List<F64?> = [none, F64.nan(), F64.infinity(), -F64.infinity()]
  var outcomes = Outcomes()
  index = outcomes.open()
  outcomes.record(index, failures[each(0..4)])
  expect outcomes.all == [:failed] and outcomes.best_index is none
}

test "a tie goes to the earlier request, whichever is answered first" {
  var outcomes = Outcomes()
  for _ in 0..3 { _ = outcomes.open() }
  first = each(1, 2)
  outcomes.record(first, -4.0)
  outcomes.record(0, 7.0)
  outcomes.record(3 - first, -4.0)
  expect outcomes.best_index == 1 and outcomes.value(1) == -4.0
}

test "the typical value comes from the first requests, and not the first answers" {
  var outcomes = Outcomes()
  for _ in 0..100 { _ = outcomes.open() }
  expect outcomes.typical_value() is none
  for index in reverse 0..100 { outcomes.record(index, -F64(index)) }
  expect outcomes.typical_value() == -12.0
}
