// A slow, plain version of the dips of a search that has no descents. It shares no code with the
// package, so that one slip can't change both.

import boxsearch { Region, Sample, ScaledBounds, Search }
import ./caller { fraction_of }
import ./helpers { Height, cube, on_scale, uneven_bounds }

pub fn touch(a: Region, b: Region) -> Bool {
  every axis, span in a.spans {
    span.low <= b.spans[axis].high and b.spans[axis].low <= span.high
  }
}

pub fn are_near(a: [F64], b: [F64], bounds: [ScaledBounds], separation: F64) -> Bool {
  every axis, range in bounds {
    match range.scale {
      :plain => (a[axis] - b[axis]).abs() <= separation * (range.high - range.low)
      :log => (fraction_of(a[axis], range) - fraction_of(b[axis], range)).abs() <= separation
    }
  }
}

// The boxes that water could run to from this one.
pub fn downhill_from(boxes: [Region], start: Size) -> List<Size> {
  var reached: List<Size> = [start], done = 0
  while done < reached.size {
    here = boxes[reached[done]]
    for id, box in boxes {
      if box.value is some(next)
          and here.value is some(value)
          and next <= value
          and touch(here, box) {
        reached.push_unique(id)
      }
    }

    done += 1
  }

  reached
}

// Gives each box that hasn't been requested the value of the earlier box that it was part of.
fn ground(search: Search, earlier: [Region]) -> List<Region> {
  var boxes = search.boxes()
  for edit box in boxes[search.request_count()..] {
    box.value = earlier.first_where(whole => is_inside(box.center, whole))?.value
  }

  boxes
}

fn is_inside(point: [F64], box: Region) -> Bool {
  every axis, span in box.spans { span.low <= point[axis] <= span.high }
}

fn plain_dips(
  boxes: [Region],
  requested: Size,
  bounds: [ScaledBounds],
  separation: F64,
) -> List<Sample> {
  var dips = List<Sample>()
  for id, box in boxes[..requested] {
    value = box.value else continue
    downhill = downhill_from(boxes, id)
    var is_beaten = false
    for other_id, other in boxes {
      rival = other.value else continue
      is_near = other_id < requested and are_near(box.center, other.center, bounds, separation)
      if (rival, other_id) < (value, id) and (is_near or downhill.has(other_id)) {
        is_beaten = true
      }
    }

    if not is_beaten { dips.push(Sample { point: box.center, value }) }
  }

  dips.sorted_by(dip => dip.value)
}

test "the dips are those that a plain search of the boxes finds" (heights: [Height?; 60]) {
  for bounds in [cube(2, 0.0, 10.0)] + [1, 2, 3, 5].map(size => copy uneven_bounds[..size]) {
    var search = Search(bounds), before_round = List<Region>()
    for height in heights {
      if search.boxes().size == search.request_count() { before_round = search.boxes() }
      search.run(1, _ => height.map(number => F64(number)))
    }

    boxes = ground(search, before_round)
    for separation in [0.0, 0.2, 0.45] {
      expect search.dips(separation)
        == plain_dips(boxes, heights.size, on_scale(:plain, bounds), separation)
      expect search.dips(separation).first() == search.best()
    }
  }
}
