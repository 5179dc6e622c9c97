// Looks for the lowest value of a bumpy black-box function by dividing its range into ever smaller
// boxes, with no randomness or derivatives. This is the dividing rectangles method (DIRECT).
//
// Make a Search from the bounds, `ask` it for a batch of points, and `tell` it the value at each.
// Once it has found the dips, `follow` them downhill, and go on asking and telling.

pub module

import ./internal/descent
import ./internal/descents { Descents }
import ./internal/dips
import ./internal/distance { distance_between, hypot_keeps_order }
import ./internal/ledger { Ledger }
import ./internal/scale
import ./internal/side { Side }
import ./internal/steepness { least_allowed }
import ./internal/tiling { Tile }

const default_allowance_per_axis = 1000

// One parameter's range, with both ends included. Equal ends hold the parameter fixed.
pub data Bounds { low: F64, high: F64 }

// This is `:plain` or `:log`. On a log scale, equal ratios count as equal lengths: in the boxes,
// and in every fraction of a range. Points are still in the parameter's own units.
pub type Scale = scale.Scale

// One parameter's range, and the scale to search it on. A log parameter's ends must be above zero.
pub data ScaledBounds { low: F64, high: F64, scale: Scale = :plain }

// A fraction of each parameter's range.
pub type Fraction = F64 where 0.0 <= it <= 1.0

// How closely a descent locates its dip, as a fraction of each parameter's range.
pub type Tolerance = F64 where 0.0 < it <= 1.0

// The most that the value can change per unit of straight-line distance, in the parameters' own
// units. It can't be negative.
pub type Steepness = steepness.Steepness

// A point to evaluate, with a number for each parameter. Ids count up from 0.
pub data Request { id: Size, point: List<F64> }

// A point, and the value that the function had there.
pub data Sample { point: List<F64>, value: F64 }

// One side of a box. Its high edge belongs to the next box, unless it's the end of the range.
pub data Span { low: F64, high: F64, includes_high: Bool }

// A box, with a span for each parameter. It has no value until its center has been evaluated with
// success.
pub data Region { spans: List<Span>, center: List<F64>, value: F64? }

// A descent has settled if the points one tolerance up and down from its lowest, in each parameter,
// are no lower. It has run out if it needed a request beyond its allowance.
pub type Status = going | settled | run_out

// A downhill search from a dip. The answers that it reused don't count as its requests.
pub data Descent { start: Sample, lowest: Sample, request_count: Size, status: Status }

// The bounds at this position are in the wrong order, or aren't finite.
pub data InvalidBounds { parameter: Size }

InvalidBounds is Shown {
  fn text(self) -> Text {
    "parameter {@parameter} needs finite bounds, with the lower one first"
  }
}

// The parameter at this position is on a log scale, and has a bound that's zero or negative.
pub data NotAboveZero { parameter: Size }

NotAboveZero is Shown {
  fn text(self) -> Text {
    "parameter {@parameter} is on a log scale, so its bounds must be above zero"
  }
}

pub type UnexpectedAnswer = never_requested(Size) | already_answered(Size)

UnexpectedAnswer is Shown {
  fn text(self) -> Text {
    match self {
      :never_requested(id) => "point {id} was never requested"
      :already_answered(id) => "point {id} has already been answered"
    }
  }
}

// Two points, `from` and `to`, and the `slope` between them, which is over the limit on steepness.
pub type TooSteep = steepness.TooSteep

pub type Search { ledger: Ledger, followers: Descents = Descents() }
  claim @ledger.has_every_center()
  claim descents.fit(@followers.all, @ledger) and descents.are_up_to_date(@followers.all, @ledger)
  claim every pub method { @followers.continues(old @followers) }

// Starts a search with every parameter on the plain scale.
pub fn Search.new(bounds: [Bounds]) -> Search fails InvalidBounds {
  claim succeeds == every range in bounds {
    range.low.is_finite() and range.high.is_finite() and range.low <= range.high
  }

  claim if succeeds {
    result.request_count() == 0
      and result.has_more()
      and every point: List<F64> { result.covers(point) == is_within(point, bounds) }
  }

  scaled = bounds.map(range => ScaledBounds { low: range.low, high: range.high })
  Search.with_scales(scaled) catch NotAboveZero { panic("no parameter is on a log scale") }
}

// Starts a search in which any parameter may be on a log scale.
pub fn Search.with_scales(bounds: [ScaledBounds]) -> Search fails InvalidBounds | NotAboveZero {
  claim succeeds == every range in bounds {
    range.low.is_finite()
      and range.high.is_finite()
      and range.low <= range.high
      and (range.scale is :plain or range.low > 0.0)
  }

  claim if succeeds {
    result.request_count() == 0
      and result.has_more()
      and every point: List<F64> { result.covers(point) == is_within(point, ends_of(bounds)) }
  }

  for parameter, range in bounds {
    if range.scale is :log and min(range.low, range.high) <= 0.0 { fail NotAboveZero { parameter } }
    if not range.has_valid_ends() { fail InvalidBounds { parameter } }
  }

  whole = Tile { sides: bounds.map(range => Side.whole(range.low, range.high, range.scale)) }
  Search { ledger: Ledger(whole) }
}

fn ScaledBounds.has_valid_ends(self) -> Bool {
  @low.is_finite() and @high.is_finite() and @low <= @high
}

// Returns the next batch of points to evaluate. Those that don't fit in `limit` come in the next
// call. Otherwise a batch has a point from each descent that needs one, or if none does, the
// centers of new boxes. There are none if every box is then waiting for its answer or too small to
// split. A limit of 0 changes nothing.
pub fn Search.ask(edit self, limit: Size? = none) -> List<Request> {
  claim @continues(old self) and @request_count() == (old self).request_count() + result.size
  claim every id: Size { identical(@value_of(id), (old self).value_of(id)) }
  claim every id: Size {
    @is_waiting_for(id)
      == ((old self).is_waiting_for(id) or (old self).request_count() <= id < @request_count())
  }

  claim if limit is some(most) { result.size <= most }
  claim if limit == 0 { identical(self, old self) }
  claim @has_requested_all() or limit == result.size
  claim if result.is_empty() and limit != 0 { (old self).has_requested_all() and not @has_more() }

  // Each round splits one of the largest boxes, however bad it looks, so none waits forever.
  claim if limit != 0
      and (old self).has_requested_all()
      and (old self).can_split_any()
      and not (old self).has_a_step_to_take() {
    @has_split_a_largest(old self)
  }

  claim every at, request in result {
    request.id == (old self).request_count() + at
      and identical(request.point, @point_of(request.id))
      and @covers(request.point)
      and every earlier in 0..request.id { @point_of(earlier) != request.point }
  }

  if limit == 0 { return [] }

  if @ledger.held_back() == 0 { @followers.enter_steps(edit @ledger) }
  spec stepped = @ledger
  @ledger.divide()

  batch = request_held_back(edit @ledger, limit)
  proof descents.all_still_fit(@followers.all, stepped, @ledger)
  batch
}

fn request_held_back(edit points: Ledger, limit: Size?) -> List<Request> {
  claim points.continues(old points)
    and identical(points.division, old points.division)
    and identical(points.entries, old points.entries)
  claim result.size == min((old points).held_back(), limit else (old points).held_back())
  claim points.outcomes.all.size == old points.outcomes.all.size + result.size
  claim every id, outcome in points.outcomes.all {
    identical(outcome, (old points.outcomes.all).get(id) else :waiting)
  }

  claim every at, request in result {
    request.id == old points.outcomes.all.size + at
      and identical(request.point, points.point_of(request.id))
      and points.range().has(request.point)
  }

  ready = points.held_back()
  var batch = List<Request>()
  for _ in 0..min(ready, limit else ready) {
    id = points.open()
    batch.push(Request { id, point: points.point(id) })
  }

  batch
}

// Answers a request, in any order. If the evaluation failed, pass none, a NaN or an infinity.
pub fn Search.tell(edit self, id: Size, value: F64?) fails UnexpectedAnswer {
  claim succeeds == (old self).is_waiting_for(id)
  claim if fails { identical(self, old self) }
  claim every other: Size {
    @is_waiting_for(other) == (other != id and (old self).is_waiting_for(other))
  }

  claim @continues(old self) and @request_count() == (old self).request_count()
  claim every other: Size {
    other == id or identical(@value_of(other), (old self).value_of(other))
  }

  claim if succeeds {
    if value is some(number) and number.is_finite() {
      identical(@value_of(id), value)
    } else {
      @value_of(id) is none
    }
  }

  if id >= @request_count() { fail :never_requested(id) }
  if @ledger.outcomes.all[id] is not :waiting { fail :already_answered(id) }

  @ledger.record(id, value)
  proof descents.all_still_fit(@followers.all, old @ledger, @ledger)
  @followers.resume(@ledger, id)
}

// Asks for points and evaluates them one by one, until it has done `budget` more or none are left.
pub fn Search.run(edit self, budget: Size, evaluate: fn([F64]) -> F64?) {
  claim @continues(old self)
  claim (old self).request_count() <= @request_count() <= (old self).request_count() + budget
  claim @request_count() == (old self).request_count() + budget or not @has_more()
  claim every id: Size { @is_waiting_for(id) == (old self).is_waiting_for(id) }
  claim every id in 0..(old self).request_count() {
    identical(@value_of(id), (old self).value_of(id))
  }

  for _ in 0..budget {
    [request] = @ask(limit: 1) else return
    @tell(request.id, evaluate(request.point)) catch _ { panic("a new request awaits its answer") }
  }
}

// Starts a descent from each of the first `count` dips, and returns how many it started. A dip gets
// none if it's the lowest point of one that's still going, or that settled at this tolerance or a
// finer one. Each may make `allowance` requests, or by default 1,000 for each free parameter.
pub fn Search.follow(
  edit self,
  count: Size,
  separation: Fraction = 0.05,
  tolerance: Tolerance = 1e-8,
  allowance: Size? = none,
) -> Size {
  claim identical(@ledger, old @ledger) and @continues(old self)
  claim result <= count and @followers.all.size == old @followers.all.size + result
  claim every follower in @followers.all[old @followers.all.size..] {
    follower.tolerance == tolerance and (allowance is none or allowance == follower.allowance)
  }

  free_count = @ledger.range().free_axes().size
  most_requests = allowance else (default_allowance_per_axis * free_count)
  followed = @followers.followed(tolerance)
  starts = dips.find(@ledger, @followers.all, separation)
    .first_items(count)
    .filter(id => not followed.has(id))
  for at, start in starts {
    invariant @followers.continues(old @followers)
    invariant @followers.all.size == old @followers.all.size + at
    invariant every follower in @followers.all[old @followers.all.size..] {
      follower.tolerance == tolerance and follower.allowance == most_requests
    }

    @followers.add(descent.Descent(@ledger, start, tolerance, most_requests))
  }

  starts.size
}

// Returns the descents, in the order that they were started.
pub fn Search.descents(self) -> List<Descent> {
  claim result.size == @followers.all.size
  claim every listed in result { listed.lowest.value <= listed.start.value }
  claim every at, follower in @followers.all {
    identical(some(result[at].start.value), @value_of(follower.start))
      and identical(some(result[at].lowest.value), @value_of(follower.lowest))
      and identical(result[at].lowest.point, @point_of(follower.lowest))
  }

  claim every at, follower in @followers.all { result[at].request_count <= follower.allowance }
  claim every at, follower in @followers.all {
    if result[at].status is :settled { follower.is_at_bottom(@ledger) }
  }

  // A descent is never stuck: there's a point to ask for, or a request to answer.
  claim if any listed in result { listed.status is :going } {
    @has_a_step_to_take() or not @has_requested_all() or any id: Size { @is_waiting_for(id) }
  }

  @followers.all.map(follower => Descent {
    start: @sample(follower.start),
    lowest: @sample(follower.lowest),
    request_count: follower.request_count(@ledger),
    status: match follower.state {
      :needs(_) | :waits(_) => :going
      :settled => :settled
      :run_out => :run_out
    },
  })
}

// How many points have been requested, whether or not they've been answered.
pub fn Search.request_count(self) -> Size { @ledger.outcomes.all.size }

// Returns the lowest point so far, or none if no evaluation has succeeded.
pub fn Search.best(self) -> Sample? {
  claim if result is some(best) {
    any id in 0..@request_count() {
      identical(best.point, @point_of(id)) and identical(some(best.value), @value_of(id))
    }
  }

  claim every id: Size {
    if @value_of(id) is some(value) { result is some(best) and best.value <= value }
  }

  @sample(try @ledger.outcomes.best_index)
}

// Returns the lowest point found in each distinct dip, from the best point upward. A point only
// counts if it's a descent's lowest or no box next to it is lower, and no better point is within
// `separation` of it in every parameter. Poor dips' points are rough until they've been followed. A
// point that a descent has left stays out until later boxes show that it's in a dip of its own.
pub fn Search.dips(self, separation: Fraction = 0.05) -> List<Sample> {
  claim identical(result.first(), @best())
  claim every dip in result {
    any id in 0..@request_count() {
      identical(dip.point, @point_of(id))
        and identical(some(dip.value), @value_of(id))
        and dips.is_bottom(@ledger, @followers.all, id, separation)
    }
  }

  dips.find(@ledger, @followers.all, separation).map(id => @sample(id))
}

// Returns a value that the function can't go below anywhere within the bounds, if it's never
// steeper than `limit`. That's none until an evaluation succeeds. It fails if it notices values
// that disprove the limit, but no number of samples can confirm one.
pub fn Search.lower_bound(self, limit: Steepness) -> F64? fails TooSteep {
  claim if succeeds {
    (result is none) == every id: Size { @value_of(id) is none }
  }

  claim if succeeds and result is some(bound) {
    every id: Size {
      if @value_of(id) is some(value) { not (bound > value) }
    }
  }

  // To go below the bound anywhere, the function would have to fall too steeply from a known value.
  claim if succeeds and result is some(bound) and hypot_keeps_order() {
    every point: List<F64> {
      if @covers(point) {
        any id in 0..@request_count() {
          @value_of(id) is some(value)
            and bound <= least_allowed(value, limit, distance_between(@point_of(id), point))
        }
      }
    }
  }

  steepness.check(@ledger, limit)
  steepness.lower_bound(@ledger, limit)
}

// Returns the boxes that the range is divided into. Until a descent makes a request, each request's
// id is its box's position.
pub fn Search.boxes(self) -> List<Region> {
  claim every point: List<F64> {
    result.count(box => box.has(point)) == if @covers(point) { 1 } else { 0 }
  }

  List.filled_by(@ledger.division.tiling.tiles.size, tile_id => @region(tile_id))
}

fn Search.region(self, tile_id: Size) -> Region {
  require tile_id < @ledger.division.tiling.tiles.size
  claim every point: List<F64> {
    result.has(point) == @ledger.division.tiling.tiles[tile_id].has(point)
  }

  tile = @ledger.division.tiling.tiles[tile_id]
  spans = tile.sides.map(side => Span {
    low: side.low,
    high: side.high,
    includes_high: side.includes_high,
  })

  Region { spans, center: tile.center(), value: @ledger.division.tile_outcomes.value(tile_id) }
}

fn Search.sample(self, id: Size) -> Sample {
  Sample { point: @ledger.point(id), value: @ledger.value(id) }
}

// The claims above are written in these terms.

pub spec fn is_within(point: [F64], bounds: [Bounds]) -> Bool {
  point.size == bounds.size
    and every axis in 0..bounds.size { bounds[axis].low <= point[axis] <= bounds[axis].high }
}

pub spec fn ends_of(bounds: [ScaledBounds]) -> [Bounds] {
  bounds.map(range => Bounds { low: range.low, high: range.high })
}

pub spec fn Region.has(self, point: [F64]) -> Bool {
  point.size == @spans.size and every axis in 0..@spans.size { @spans[axis].has(point[axis]) }
}

pub spec fn Span.has(self, x: F64) -> Bool {
  if @includes_high { @low <= x <= @high } else { @low <= x < @high }
}

// Whether a point is in the range that's being searched.
pub spec fn Search.covers(self, point: [F64]) -> Bool { @ledger.range().has(point) }

pub spec fn Search.point_of(self, id: Int) -> [F64] { @ledger.point_of(id) }

pub spec fn Search.value_of(self, id: Int) -> F64? {
  if @ledger.outcomes.all.get(id) is some(:value(value)) { value } else { none }
}

pub spec fn Search.is_waiting_for(self, id: Int) -> Bool {
  @ledger.outcomes.all.get(id) is some(:waiting)
}

// Whether the search has the range that it had earlier, and the same points under the same ids.
pub spec fn Search.continues(self, earlier: Search) -> Bool {
  identical(@ledger.range(), earlier.ledger.range())
    and every id in 0..earlier.request_count() { identical(@point_of(id), earlier.point_of(id)) }
}

// Whether the box at this position has been answered for, with a value or a failure, and has room
// for a cut.
pub spec fn Search.can_split(self, box: Int) -> Bool { @ledger.division.can_split(box) }

pub spec fn Search.can_split_any(self) -> Bool {
  any box: Size { @can_split(box) }
}

// Whether no box that can be split is larger than this one.
pub spec fn Search.is_largest(self, box: Int) -> Bool { @ledger.division.is_largest(box) }

pub spec fn Search.has_split_a_largest(self, earlier: Search) -> Bool {
  @ledger.division.has_split_a_largest(earlier.ledger.division)
}

// Whether no point is held back, so that every box's center has been requested.
pub spec fn Search.has_requested_all(self) -> Bool { @ledger.held_back() == 0 }

// Whether a descent needs a new point.
pub spec fn Search.has_a_step_to_take(self) -> Bool { @followers.need_points() }

// Whether a point is still to be requested, or a box can be split.
pub spec fn Search.has_more(self) -> Bool {
  not @has_requested_all() or @has_a_step_to_take() or @can_split_any()
}
