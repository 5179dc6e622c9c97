# boxsearch
This package looks for the lowest value of a bumpy black-box function, such as a calibration's
error, with no randomness or derivatives. A downhill search would settle in the nearest dip. This
one divides the range into ever smaller boxes, and splits those that look best for their size, so
large unexplored regions keep getting attention. That's the dividing rectangles method (DIRECT),
which suits up to six or so parameters. Once the boxes have found the dips, it can follow them
downhill.

The next section is enough to run a calibration. After it come [the calls](#the-calls),
[the finer rules](#the-finer-rules), [what's proved](#whats-proved) and
[what's only tested](#whats-only-tested).

## Running a calibration
Add the package to your project with `stet add DIR local/boxsearch`, where DIR is this folder.

1. Make a `Search` from each parameter's bounds.
2. `ask` it for a batch of points, and `tell` it the value at each, or none where your model fails.
   Repeat that for as many evaluations as you want to spend.
3. `follow` the best few dips. That starts a downhill search, called a descent, from each. Go on
   asking and telling until no descent is going.
4. Read the `dips`, of which the first is the best fit. If you know how steep the function can be,
   `lower_bound` says how much lower it could still go.

```stet
import local/boxsearch { Bounds, Search }

// Returns none where the model fails.
fn error(x: F64, y: F64) -> F64? {
  if x + y > 3.0 { return none }
  (3.0 * x).sin() + (3.0 * y).cos() + 0.1 * (x * x + y * y)
}

fn main() {
  // Give the bounds, and spend 500 evaluations on finding the dips.
  var search = Search([Bounds { low: -2.0, high: 2.0 }, Bounds { low: 0.0, high: 2.0 }])
  while search.request_count() < 500 {
    batch = search.ask(limit: 500 - search.request_count())
    if batch.is_empty() { break }
    for request in batch { search.tell(request.id, error(request.point[0], request.point[1])) }
  }

  // Finish the calibration by following the three best dips to the bottom.
  _ = search.follow(3)
  while search.descents().any(descent => descent.status is :going) {
    for request in search.ask() {
      search.tell(request.id, error(request.point[0], request.point[1]))
    }
  }

  for dip in search.dips() {
    Console.print("{dip.value.to_fixed(3)} at {dip.point.map(x => x.round_to(2))}")
  }

  if search.lower_bound(5.0) is some(bound) { Console.print("never below {bound.to_fixed(3)}") }
}
```
```text
-1.866 at [-0.51, 1.02]
-1.651 at [1.54, 1.02]
never below -3.744
```
demo/main.stet fits a model to measurements in the same way.

The best point isn't promised to be the minimum. The boxes can miss a narrow dip, and
[a descent can settle too early](#when-a-descent-settles-too-early).

## The calls
| Call | What it does |
|-|-|
| `Search(bounds)` | It starts a search, or fails if a parameter's bounds are reversed or aren't finite. Equal bounds hold a parameter fixed. |
| `Search.with_scales(bounds)` | It does the same, but any parameter can be [on a log scale](#parameters-that-span-many-decades). |
| `ask(limit)` | It returns the next batch of requests. The limit is optional. |
| `tell(id, value)` | It answers a request. Each takes one answer, and they can come in any order. |
| `run(budget, point => …)` | It asks and tells for you, one point at a time. Call it again to go on. |
| `follow(count, separation, tolerance, allowance)` | It starts a descent from each of the first `count` dips, and returns how many it started. Only the count is required. |
| `descents()` | It lists the descents in the order started, each with its `start`, `lowest`, `request_count` and `status`, which is `:going`, `:settled` or `:run_out`. |
| `request_count()` | It says how many points have been requested, for boxes and descents together. |
| `best()` | It returns the lowest point and its value, or none if nothing has succeeded. |
| `dips(separation)` | It returns the lowest point of each dip, starting with the best. The separation is optional. |
| `lower_bound(limit)` | It returns a value that the function can't go below, if it's never steeper than the limit. |
| `boxes()` | It returns the boxes, to plot or inspect. With descents, a box's position isn't its request's id. |

## The finer rules
### What's in a batch
Any points that a limit held back come first. After those, a batch has one point from each descent
that needs one, and the boxes go on when none does. A batch is empty if no descent needs a point,
and every box is waiting for its answer or too small to split. A limit of 0 returns nothing and
changes nothing.

**Answer every request,** since its box or descent waits until you do.

### When the model fails
An answer of none, a NaN or an infinity of either sign means that the evaluation failed. **Report a
failure and not a large value,** which would steer the search away from a minimum at the edge of
where the model works. Even so, such a minimum can take tens of thousands of evaluations, or more,
in four or more parameters.

### Parameters that span many decades
A log scale suits a parameter such as a rate or a concentration. Give `Search.with_scales` a
`ScaledBounds` for each parameter, whose `scale` is `:plain` by default, or `:log`. It fails with
`NotAboveZero` if a log parameter has a bound that's zero or negative.

```stet
import local/boxsearch { ScaledBounds, Search }

// Each concentration, and the response that was measured there.
const measured = [(1e-9, 2.8), (1e-8, 21.8), (1e-7, 66.9), (1e-6, 84.5)]

fn error(top: F64, k: F64) -> F64 {
  measured.sum(((c, response)) => (top * c / (c + k) - response).powi(2))
}

fn main() {
  var search = Search.with_scales([
    ScaledBounds { low: 10.0, high: 200.0 },
    ScaledBounds { low: 1e-11, high: 0.01, scale: :log },
  ])

  search.run(500, point => error(point[0], point[1]))
  if search.best() is some(best) {
    Console.print("top {best.point[0].to_fixed(0)}, k {best.point[1].to_fixed(9)}")
  }
}
```
```text
top 87, k 0.000000030
```
Along a log parameter, equal ratios count as equal lengths. A box's center is the geometric mean of
its edges, and a cut makes three parts of equal ratio. A box's size, the `separation` of dips, and a
descent's steps and `tolerance` are fractions of the range in that sense, so on 1 to 1e10, 0.1 is a
factor of ten. Bounds, points, boxes, slopes and the limit on steepness stay in your own units. The
boxes in the top decades are wide in those units, so the lower bound is usually looser.

### What counts as a dip
Dips are judged from the points so far. A point is one if no box that touches its own is lower, and
no better point is within `separation` of it in every parameter, whether a box or a descent asked
for that one. The separation is a fraction of each range, and is 0.05 by default.
- A descent's lowest point counts in place of its start, whatever the boxes around it show, unless a
  better point is within the separation.
- Level ground is one dip at most, and none if it leads down anywhere.
- A box with no answer yet counts as level with the one that it was cut from, so `ask` doesn't
  change the dips, unless a new box reuses a descent's answer.
- On the plain scale, a point that's exactly one separation away is always within it, and one that's
  farther only by rounding may be.

**Follow a dip before you trust it.** Poor dips are only roughly located, and a long narrow valley
can show as several until it's well sampled. A failed box is a wall, so a point beside one can be a
dip, and so can one beside a request that's overdue.

### When a dip that you followed disappears
A point that a descent has left, whether its start or a step on the way, is no dip at first. It
comes back once all three of these hold:
1. A box that was cut after the descent ended has been answered, or no box is left to cut.
2. The boxes have a dip that isn't listed: at the point, within `separation` of it, or later on
   level ground of the same value.
3. No better point is within `separation`, or within one length of the box that the point is in.

So following a dip never loses it for good, though you may have to evaluate more to see it again.

### How a descent goes and ends
A descent uses the Nelder-Mead method. Descents and boxes reuse each other's answers for free, but
descents never change which boxes are cut. A minimum that's on a bound is reached exactly on it. If
a parameter is better just off its bound, or the model fails there, the others still go to the
bottom. A descent ends in one of two ways:
- It has **settled** when the points one `tolerance` up and down from its lowest, in each free
  parameter and stopping at the bounds, have been answered and none is lower. The tolerance is a
  fraction of each range, above 0 and at most 1, and is 1e-8 by default.
- It has **run out** when it needs a request beyond its `allowance`, which is 1,000 for each free
  parameter by default. Follow again to go on from there.

When you follow again, a dip counts toward `count` but gets no new descent if it's the lowest point
of one that's still going, or that settled at this tolerance or a finer one.

### When a descent settles too early
**Settling isn't a promise of a minimum.** A descent can settle early on level ground, in noise, or
against a crease or an edge of failures that runs across the parameters.

**A smooth valley can also be too narrow for a tolerance,** if it runs across the parameters. The
descent then settles part of the way down, with no warning. In four parameters that starts when the
valley is about 1,000 times longer than it's wide at a tolerance of 1e-4, 10,000 times at 1e-6, and
100,000 times at the default.

To check a fit, follow it again at a tolerance that's 1,000 times finer, and go on while it moves or
runs out. It also helps to make the parameters less alike, as by counting years from the middle of
your data. Leave any large constant out of the value, since a slope that's lost in rounding is level
ground.

### The lower bound and the limit on steepness
The limit is one number: the most that the value changes per unit of straight-line distance, in your
parameters' own units. It has to hold across places where evaluations fail, too. The bound tightens
slowly, and stays loose if a wide region fails.

`lower_bound` fails with `TooSteep` if it notices values that disprove the limit, but **a wrong
limit can go unnoticed.** Only rounding is allowed for, and there's no setting for noise, so noisy
values can get a fair limit refused.

The allowance for rounding between two points is 1e-12 of the larger value, plus what the limit
allows over an extra distance. That's 1e-12 of the larger bound, ignoring signs, for each parameter
in which the points differ, and can be less for a log parameter. So **a wrong limit can pass on a
range that's narrow beside its bounds,** and give a bound that's above the minimum. On
[1.8e12, 1.8e12 + 1] the extra distance is 1.8, which is more than the whole range, and a slope of 5
passes a limit of 2. Search the offset from 1.8e12 instead, on [0, 1].

### Ties, and parameters with no effect
The search follows Jones's revision of 2001, except where values tie exactly, so you needn't name a
parameter that has no effect. If every cut across one has left the value just as it was, the search
focuses on one cross-section, where that parameter is held still. Each round then chooses once among
the boxes on that cross-section, and once among all the others. Every box is still cut across the
parameter in turn, and it's no longer held once any cut shows that it matters. In each choice, a tie
goes to the larger box, and then to the earlier request. Ground that's level in every parameter is
explored evenly.

Fixing such a parameter is still cheaper, and gives a tighter lower bound and better dips, since one
dip can show at several places along it. A parameter that has changed the value anywhere, if only by
noise or rounding, is searched like any other. That can be slow if it has no effect near the
minimum. And until some value stands out from level ground or from failures, each free parameter
multiplies the cost of finding one, whether it's ignored or not.

### What a search costs
- On their usual ranges, Branin, six-hump camel, Goldstein-Price, Hartman 3 and 6 and Shekel 5 get
  within 0.01% of their minimum in 300 evaluations, and Shubert in 3,500. **A narrow dip in an
  unlucky place can take hundreds of times as many, or more.**
- The first three and a plain bowl take 85 to 200 evaluations. They take about 230 to 850 with one
  ignored parameter, and 500 to 1,600 with four.
- Following a smooth dip in two parameters takes about 40 to 550 requests, and a fit of two decays,
  in four, takes about 1,500.
- The package's own work on a million points in two parameters takes a few seconds and under 300 MB.
  Following 14,000 dips at once, with a million requests, takes about ten seconds.

## What's proved
These hold for any bounds, on either scale, and any sequence of `ask`, `tell`, `run` and `follow`,
in the very floats that you see. They don't rule out a panic, or a call that never returns. The
proofs take sizes and lengths from the code, so the next section covers how those are measured. Most
of the claims are in boxsearch.stet and proved.stet.

### Boxes and requests
- Every point within the bounds is in exactly one box, and no box reaches outside them.
- No point is requested twice, or outside the bounds.
- The best point is one that you gave a finite value for, and you gave none lower. There is one as
  soon as any evaluation succeeds.
- Each request accepts exactly one answer, and a refused answer changes nothing.
- A box that you've answered for stays in line to be split until it's too small, even if the answer
  was a failure or came late. Each `ask` splits one of the largest such boxes, unless its limit is
  0, a point was held back or a descent needs one.
- `ask` with a limit of 0 returns nothing and changes nothing.
- `ask` only holds back a point if the batch has reached its limit. Unless that limit is 0, the
  batch is only empty when no descent needs a new point, and every box is waiting for its answer or
  is too small to split.
- `run` makes as many requests as its budget, unless no point is left, and answers each one.

### Dips
- The first dip is the best point. Each dip has the value that you gave for it, and no better point
  is within `separation`, whether a box or a descent asked for it.
- A dip is a descent's lowest point, or else it's at, close to or level with a center from which you
  can't get lower through touching boxes with values, without first going up.
- A start that a descent has left needs such a center, and isn't a dip until that descent has ended
  and a later box has been answered, or none can be cut.

### Descents
- A descent makes no more requests than its allowance, and its lowest value is never above its
  start's. While it's going, there's a point to ask for or a request to answer, and it can't go on
  reusing answers forever.
- A descent is only called settled if the points one tolerance up and down from its lowest, in each
  parameter, have been answered, and each either failed or is no lower.

### The lower bound
- The lower bound is never above the best value.
- To go below the lower bound anywhere within the bounds, the function would have to fall from a
  value that you gave more steeply than your limit allows. The distance and the fall are worked out
  in floats, and the proof assumes that std's `hypot` keeps lengths in order, to within one float.

## What's only tested
Tests show that calls return without a panic, even for extreme ranges and values. As it runs, the
package checks that a box's center is inside it, that its size isn't negative or a NaN, and that a
descent's step isn't a NaN. Everything below is tested too, and isn't proved.

### Boxes and requests
- The search finds the minimum of the standard functions above, and ignored parameters cost little.
- The boxes that count as the largest really are, and a box is only too small to split when a few
  floats are left in it.
- The other boxes chosen in a round are those that the method defines, and the rule for ties changes
  no point of a search that has no ties or failures.
- A failed box is split before long, and boxes are split along every free parameter when values tie.
- The points don't depend on the batches' limits or the order of the answers within a batch, with
  descents or without.
- Centers and cuts go by ratios along a log parameter, from ranges of a few floats to the widest.
- A fixed parameter changes nothing else.

### Dips
- No dip after the first is left out or repeated, and they're in order. That's tested on known
  functions, and against a plain version in up to five parameters. A cone has one dip wherever the
  budget ends.
- A point that a descent has left comes back just when the three conditions hold, with the right
  boxes counted as later, and a start on a slope doesn't come back.
- A box with no answer yet counts as level with the one that it was cut from, and `ask` only changes
  the dips by reusing an answer.
- A separation is the right ratio along a log parameter. On a plain one, rounding never shortens it,
  and it still applies if it's wider than the largest float.

### Descents
- Descents reach the bottom of valleys, bounds and edges, after any budget and with a parameter on
  or beside its bound. That isn't proved even for one that has settled.
- The points that a descent checks really are one tolerance away, and its steps and tolerance go by
  ratios along a log parameter.
- The right dips get a descent, and the default allowance is as described.
- A batch has a point from each descent that needs one, and then no box's center. Descents don't
  change which boxes are cut.

### The lower bound
- The bound closes in on the minimum of functions for which that's known, and also holds in exact
  arithmetic. std's `hypot` keeps the order that the proof assumes.
- `lower_bound` accepts a limit that's right, and refuses one that the points it compares disprove
  by more than rounding. That holds however large the parameters in which two points agree are, and
  however large a log parameter's upper bound is.
