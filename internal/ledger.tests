import ./side { Side }

// The center of [0, 18] has been answered. The next centers are 3 and 15.
fn begun() -> Ledger {
  var ledger = Ledger(Tile { sides: [Side.whole(0.0, 18.0)] })
  id = ledger.open()
  ledger.record(id, 5.0)
  ledger
}

fn Ledger.request_step(edit self, x: F64) -> Size {
  _ = @enter_step([x])
  @open()
}

test "a point is found whichever kind it is, even while it's held back" {
  var ledger = begun()
  step = ledger.request_step(0.0)
  ledger.divide()
  expect ledger.find([9.0]) == 0 and ledger.find([15.0]) == 3
  expect ledger.find([each(0.0, -0.0)]) == step
  expect ledger.find([each(6.0, 9.5, 18.0)]) is none
  expect ledger.tile_id_of(3) == 2 and ledger.tile_id_of(step) is none
}

test "a new tile shares a step's answer, even a failure or one that's late" {
  (answer, is_late) = (each(some(2.0), none), each(false, true))
  var ledger = begun()
  step = ledger.request_step(3.0)
  if not is_late { ledger.record(step, answer) }
  ledger.divide()
  expect ledger.held_back() == 1 and ledger.point(2) == [15.0]
  expect ledger.division.tile_outcomes.is_answered(1) == not is_late

  if is_late { ledger.record(step, answer) }
  expect ledger.division.tile_outcomes.is_answered(1)
    and ledger.division.tile_outcomes.value(1) == answer
}

test "a round that needs no new point is followed by another" {
  var ledger = begun()
  for x in [3.0, 15.0] {
    id = ledger.request_step(x)
    ledger.record(id, x)
  }

  ledger.divide()
  expect ledger.held_back() == 2 and ledger.point(3) == [1.0] and ledger.point(4) == [5.0]
}

test "the division doesn't hear of a step that's no center" {
  var ledger = begun()
  step = ledger.request_step(4.0)
  ledger.record(step, -1.0)
  expect ledger.outcomes.best_index == step
  expect ledger.division.tile_outcomes == begun().division.tile_outcomes
}
