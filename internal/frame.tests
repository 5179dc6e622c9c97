import ./near_bounds { snapped }

fn frame_at(x: F64, low: F64, high: F64, tolerance: F64) -> Frame {
  Frame(Tile { sides: [Side.whole(7.0, 7.0), Side.whole(low, high)] }, [7.0, x], tolerance)
}

fn Frame.after_turn(self, turn: F64) -> List<F64> { snapped(self, @point_at([turn])) }

test "a free parameter swings between its bounds, and lands on them exactly" {
  frame = frame_at(0.4, 0.1, 0.7, 1e-8)
  expect frame.after_turn(0.0) == [7.0, 0.4]
  expect frame.after_turn(pi / 4.0 + each(-1e-5, 0.0, 1e-5)) == [7.0, 0.7]
  expect frame.after_turn(-pi / 4.0) == [7.0, 0.1]
  expect frame.after_turn(pi / 2.0)[1].is_near(0.4, 1e-12)
}

test "a first step is about as long as was asked, anywhere in any range" {
  (low, high) = each((0.0, 1.0), (-F64.max_value(), F64.max_value()), (1e-310, 2e-310))
  frame =
    frame_at(each(low, 0.999 * low + 0.001 * high, low / 2.0 + high / 2.0, high), low, high, 1e-8)
  fraction = each(1e-6, 0.01, 0.25)
  moved = frame.distance_to(frame.point_at(frame.first_steps(fraction)))
  expect fraction / 5.0 <= moved <= fraction
}

test "a first step isn't lost to rounding" {
  frame = frame_at(1e16 + 10.0, 1e16, 1e16 + 100.0, 1e-300)
  expect frame.point_at(frame.first_steps(0.0))[1] > 1e16 + 10.0
}
