import ./tiling { Tile }

// Each range is [0, 16], and a tolerance is 2.
fn frame_from(origin: [F64]) -> Frame {
  Frame(Tile { sides: origin.map(_ => Side.whole(0.0, 16.0)) }, origin, 0.125)
}

test "a parameter is near a bound within a tolerance, and is put on it within less than half" {
  frame = frame_from([8.0, 8.0, 8.0])
  expect near_axes(frame, [2.0, 2.1, 14.0]) == [0, 2]
  expect snapped(frame, [0.9, 1.0, 15.1]) == [0.0, 1.0, 16.0]
}

test "a parameter isn't put on a bound that the origin has stayed just off" {
  expect snapped(frame_from([0.0, 2.0, 2.1]), [0.5, 0.5, 0.5]) == [0.0, 0.5, 0.0]
}

test "only a parameter that began away from its bounds can come near one" {
  frame = frame_from([1.0, 8.0])
  expect has_come_near(frame, [5.0, 15.0]) and not has_come_near(frame, [0.0, 9.0])
}

test "the parameters that are near bounds are held, unless they all are" {
  expect axes_to_hold(frame_from([1.0, 8.0, 16.0])) == [0, 2]
  expect axes_to_hold(frame_from([1.0, 16.0])) == []
}
