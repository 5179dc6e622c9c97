// A slow, plain version of the dips once descents have begun, including the points that come back.
// It shares no code with the package, so that one slip can't change both.

import boxsearch { Region, Sample, Search }
import ./caller { Caller, Precision, Range, Terrain, fraction_of }
import ./plain_dips { are_near, downhill_from, touch }

// The ids of the centers from which no box that's downhill has a better one.
fn plain_box_dips(caller: Caller) -> List<Size> {
  boxes = caller.search.boxes()
  var box_dips = List<Size>()
  for at, box in boxes {
    id = caller.id_of(box.center)
    if box.value is none { continue }

    // This spares most boxes the long search.
    if boxes.any(
      other => other.value is not none and touch(box, other) and is_better(caller, other, box)
    ) {
      continue
    }

    is_box_dip = not downhill_from(boxes, at).any(other => is_better(caller, boxes[other], box))
    if is_box_dip { box_dips.push(id) }
  }

  box_dips
}

fn is_better(caller: Caller, a: Region, b: Region) -> Bool {
  a.value is some(value)
    and b.value is some(rival)
    and (value, caller.id_of(a.center)) < (rival, caller.id_of(b.center))
}

// For each descent, the ids that it asked for, and how many boxes there were when it ended.
data Trail { steps: List<Size> = [], box_count: Size? = none }

fn note_ends(edit trails: List<Trail>, search: Search, box_count: Size) {
  for at, descent in search.descents() {
    trails.grow_to(max(trails.size, at + 1), Trail {})
    if descent.status is not :going and trails[at].box_count is none {
      trails[at].box_count = box_count
    }
  }
}

fn answer_a_batch(edit caller: Caller, edit trails: List<Trail>, terrain: Terrain) {
  box_count = caller.search.boxes().size
  var id = caller.points.size
  caller.ask(none)
  note_ends(edit trails, caller.search, box_count)
  for at, descent in caller.search.descents() {
    if descent.request_count > trails[at].steps.size {
      trails[at].steps.push(id)
      id += 1
    }
  }

  caller.answer_all(terrain)
  note_ends(edit trails, caller.search, caller.search.boxes().size)
}

// Whether each descent has ended, and a box has been cut since or none can be.
fn plain_has_later_box(search: Search, trails: [Trail]) -> List<Bool> {
  var later = copy search
  for _ in 0..2 { _ = later.ask() }
  count = search.boxes().size
  trails.map(
    trail => trail.box_count is some(then) and (then < count or later.boxes().size == count)
  )
}

fn has_better(caller: Caller, id: Size, is_near: fn([F64]) -> Bool) -> Bool {
  value = caller.sample(id)?.value else panic("the point has a value")
  any other_id in 0..caller.points.size {
    caller.sample(other_id) is some(other)
      and (other.value, other_id) < (value, id)
      and is_near(other.point)
  }
}

// Whether a better point is within this many lengths of the box that a point is in.
fn is_crowded(caller: Caller, id: Size, lengths: F64) -> Bool {
  point = caller.points[id]
  box = caller.search.boxes().first_where(box => {
    every axis, span in box.spans {
      span.low <= point[axis] and (point[axis] < span.high or span.includes_high)
    }
  }) else panic("the boxes cover the range")

  has_better(caller, id, other => every axis, range in caller.bounds {
    (x, span) = (point[axis], box.spans[axis])
    width = fraction_of(span.high, range) - fraction_of(span.low, range)
    length = lengths * F64(3).pow((width.ln() / F64(3).ln()).round())
    reach = length * (range.high - range.low)
    if range.scale is :log {
      are_near([x], [other[axis]], [range], length)
    } else {
      range.low == range.high or x - reach <= other[axis] <= x + reach
    }
  })
}

// Returns the dips, and the points that may or may not be dips by how a box's length is rounded.
fn plain_dips_with_descents(
  caller: Caller,
  trails: [Trail],
  separation: F64,
) -> (List<Sample>, List<Sample>) {
  (descents, box_dips) = (caller.search.descents(), plain_box_dips(caller))
  has_later_box = plain_has_later_box(caller.search, trails)
  var ids = List<Size>(), left = List<Size>()
  for id in 0..caller.points.size {
    sample = caller.sample(id) else continue
    if has_better(caller, id, other => are_near(sample.point, other, caller.bounds, separation)) {
      continue
    }

    var is_left = false, is_fresh = false, is_passed = false
    for at, descent in descents {
      has_left = descent.start == sample and descent.lowest != sample
      is_left = is_left or has_left
      is_fresh = is_fresh or (has_left and not has_later_box[at])
      is_passed =
        is_passed or (trails[at].steps.has(id) and has_later_box[at] and descent.lowest != sample)
    }

    if not is_left and (box_dips.has(id) or descents.any(descent => descent.lowest == sample)) {
      ids.push(id)
    } else if (is_left or is_passed) and not is_fresh {
      left.push(id)
    }
  }

  unlisted = box_dips.filter(id => not ids.has(id))
  var doubtful = List<Size>()
  for id in left {
    has_unlisted_dip = unlisted.any(dip => {
      are_near(caller.points[id], caller.points[dip], caller.bounds, separation)
        or (id < dip and caller.sample(id)?.value == caller.sample(dip)?.value)
    })

    if not has_unlisted_dip or is_crowded(caller, id, 0.99) { continue }
    if is_crowded(caller, id, 1.01) { doubtful.push(id) } else { ids.push(id) }
  }

  dips = ids.sorted().filter_map(id => caller.sample(id)).sorted_by(dip => dip.value)
  (dips, doubtful.filter_map(id => caller.sample(id)))
}

test "with descents, the dips are those that a plain search of all the points finds" (
  terrain: Terrain,
  turns: [(Precision, u8); 4],
) {
  for range in [Range.line, :uneven, :whole_numbers, :mixed] {
    var caller = Caller(range.bounds()), trails = List<Trail>()
    for (precision, allowance) in turns {
      _ = caller.search.follow(4, 0.0, precision.tolerance, Size(allowance % 10))
      note_ends(edit trails, caller.search, caller.search.boxes().size)
      for _ in 0..8 { answer_a_batch(edit caller, edit trails, terrain) }

      for separation in [0.0, 0.25] {
        (dips, doubtful) = plain_dips_with_descents(caller, trails, separation)
        expect caller.search.dips(separation).filter(dip => not doubtful.has(dip)) == dips
      }
    }
  }
}
