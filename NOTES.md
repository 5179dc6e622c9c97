# Notes

## Open questions about the spec
- The dividing rectangles method has two published forms. This is Jones's revision of 2001, which
  cuts a box along one of its longest sides at a time. The original of 1993 cuts along all of them.
- The spec doesn't say when two dips are distinct, or how steepness is measured.

## Rules that must always hold
1. The boxes cover my whole range and nothing else, and no two of them overlap.
2. I'm never asked for the same point twice.
3. I'm never asked for a point outside my bounds.
4. The best point is the lowest that I reported, and never one whose evaluation failed.
5. No region is given up on: every box gets split sooner or later, even if its evaluation failed.
6. If my limit on steepness is right, the function never goes below the lower bound.
7. One dip isn't reported as two.
