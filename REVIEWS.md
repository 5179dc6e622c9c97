# Reviews

## 2027-01-08, after log scales

### Bug: a descent stalls in every parameter when one is very near a bound, but better off it
Let r = 100(z − y²)² + (1 − y)², with y in [−2, 2.3] and z in [−1, 3.1], both plain.

**Input.** Take ln(x / 3e-9)² + r, with x in [0, 1] on the plain scale. Call `run(500, …)`, then
`follow(1)` with its defaults, and answer until no descent is going.

**Right answer.** About 0, at (3e-9, 1, 1). The boxes have already found x, and what's left is a
smooth valley in y and z. README.md says that descents follow dips to the bottom, and that one that
has run out goes on if it's followed again. With a tolerance of 1e-9, the same descent settles at
2e-18 after 710 requests.

**What it did.** It ran out after 3,000 requests, of which 2,452 had x exactly 0, where the function
is infinite. The value went from 2.9859142 to 2.9859133, and y moved by 9e-7. After following 100
times, with 300,000 requests, the best value was still 2.9858.

It also happens on a log scale, and with no failures, where the status gives no warning. Each of
these has `run(500, …)` and then `follow(1)` at the tolerance shown, and its lowest value is about 0.

| Function | x | Tolerance | What it did | For comparison |
|-|-|-|-|-|
| ((x − 3e-4) / (x + 3e-4))² + r | [0, 1] | 1e-3 | Settled at its start, 0.34, with y = 1.58 | 5e-9 in 264 requests at 1e-4 |
| √x + r, failing at x = 0 | [0, 1] | 1e-3 | Settled at its start, 0.34 | 5e-7 in 254 requests if x = 0 works |
| 1 − x + r, failing at x = 1 | [1e-6, 1], log | 1e-4 | Ran out at 0.33, after 3,000 requests | 3e-10 in 244 requests if x = 1 works |

The first two meet the definition of settled, but they aren't level, noisy, or against a crease or
an edge that runs across the parameters. In all four, x is within half a tolerance of its bound.

### Known gaps that could hurt a user, for the owner to decide
README.md or NOTES.md names each of these.
- **A wrong limit can pass as rounding, and give a bound above the minimum.** Take 5(x − 1.8e12) on
  [1.8e12, 1.8e12 + 1], like a time in milliseconds. After five evaluations every slope is 5, but
  `lower_bound(2)` returns 0.167. The minimum is 0.
- **A log parameter's low decades can still hide a slope, if the values at the top are large.** Take
  1e13·x + min(1, (log x + 15.3)²) on [1e-18, 1], with 200 evaluations. A limit of 1.1e13 is
  accepted, though the dip that was found has slopes of 2e15. The bound was still below the minimum.
- **A dip that no point has hit isn't noticed.** Take |x − 0.3| − 5·exp(−((x − 0.8) / 0.001)²) on
  [0, 1]. After 100 evaluations, the wrong limit of 2 gives −3e-6. The minimum is −4.5.
- **Chance failures make false dips.** Take x² on [−1, 1.3], with every fifth of 100 evaluations
  failing. There are three dips, two of them at 0.75 and −0.79. Following them leaves one.

### Tried, with nothing found
- 12,000 random searches in one to four parameters of mixed scales, with bounds from 5e-324 to the
  largest float, tolerances from 5e-324 to 1, ties, failures and huge values. None panicked or gave
  a NaN bound. Limits, limits of 0 and the answers' order changed no point, descents steered no box,
  and asking changed no dip.
- 500 random log searches against taking logs by hand. They had the same boxes, and after descents
  the same number of dips and the same best value.
- Times for level, stepped, noisy, half-failing and all-failing functions on both scales, with
  300,000 points in two parameters and 100,000 in six. No call took over four seconds.
- Minima on a slanted edge of failures in up to six parameters, the demo, and both of the README's
  programs from another project.

## 2027-01-08, a second look

### Bug: with more boxes, a descent settles far up a smooth valley that it would otherwise follow
**Input.** Fit a straight line by least squares. The value is the sum of (a + bt − (0.5t − 990))²
over the years t = 2010 to 2020, with a in [−100000, 100000] and b in [−100, 100], both plain. Call
`run(13_000, …)`, then `follow(3)` with its defaults, and answer until no descent is going.

**Right answer.** About 0, at (−990, 0.5). It's a convex quadratic with one dip, far from any bound.
There's no level ground, noise, crease or failure, which are the cases in which README.md says that
a descent can settle early. It says to follow the dips of a long narrow valley, and the same calls
find the answer after `run(500, …)`. A larger budget shouldn't make the fit worse.

**What it did.** It started one descent, which was called settled after 14 requests. The best point,
and the only dip, was (−1082.8, 0.546), with a value of 0.233. So both parameters are 9% off, with
no warning, and following again starts nothing. The point does meet the definition of settled.
Following it at a tolerance of 1e-9 gets to 6e-13 in 136 requests.

Each of these has `run` with the budget shown, and then `follow(1)`. All were called settled.

| Tolerance | Budget | Slope b | Value | The descent's requests |
|-|-|-|-|-|
| 1e-8, the default | 500 | 0.5000 | 1e-11 | 147 |
| 1e-8 | 12,000 | 0.5000 | 9e-12 | 135 |
| 1e-8 | 13,000 | 0.5461 | 0.23 | 14 |
| 1e-8 | 100,000 | 0.4650 | 0.13 | 14 |
| 1e-6 | 500 | 0.5000 | 8e-8 | 121 |
| 1e-6 | 1,000 | 0.00004 | 27.5 | 14 |

It also happens with the root mean square error, and with bounds a tenth as wide, where a budget of
20,000 gives a slope of 0.494. Of 100 random quadratics in two parameters whose curvatures differ by
a factor of 1e8, 56 settled more than 1e-4 of the range from the minimum with a budget of 20,000,
and one by 2%. With a budget of 300 none did, though 26 ran out.

### Known gaps that could hurt a user, for the owner to decide
- **A real dip is lost for good if a descent leaves its exact bottom.** Take the lower of 50x² and
  50(x − 0.2)² − 0.5 on [−1, 1]. After three evaluations, `follow(1)` goes from 0 to the dip at 0.2.
  After 100,000 more, the dip at 0 still isn't listed, even at a separation of 0. It is if I never
  follow, or follow after five evaluations. The ticket chose this rule. The case has coarse boxes,
  and a dip exactly at a box's center, as 0 is in symmetric bounds.
- **A crease can stop a fit.** With the sum of absolute errors, the line above settles at a slope of
  0.549 after a budget of 13,000. It's right after 500, so this may be the bug above.

### Tried, with nothing else found
- 4,800 descents on tilted quadratics with a known minimum, inside the range or on its bounds, in
  two, four and six parameters. With curvatures that differ by up to 1e4, none settled early. One of
  those ran out at 5e-8, with five of six parameters on a bound, and settled when followed again.
- 36,000 searches of four random wells, for dips that vanish when others are followed between
  rounds. Only one that was no descent's start did so, and more boxes brought it back. Rastrigin's
  121 dips were all kept.
- Pools of up to 256 workers that answer in random order and ask again at once. They all found
  Branin's three dips. So did values scaled by 1e-300 to 1e300, or shifted by as much as 1e9.
- Times for 13 shapes with 100,000 points, in one to six parameters, including minima exactly at the
  center, in a corner, on a ring and on an island among failures. No call took over five seconds.
