# Notes

## Open questions about the spec
- **Which form of the method?** This is Jones's revision of 2001, which cuts a box along one of its
  longest sides at a time, and takes one box of each size in a round. The original of 1993 cuts
  along all of them and takes all ties, so its batches are larger.
- **Should the search depart from the method where that's slow?** We follow it. With Shekel 5's
  range widened by up to 30% at each end, the median cost is 20,000 evaluations and the worst of 40
  is 540,000, much as in either published form.
- **When are two dips distinct?** We only use the points that the search asked for anyway (README.md
  has the rule). Telling a narrow valley from a row of dips would take extra evaluations.
- **Does a dip continue across a box with no value?** A failed box is a wall, so a chance failure on
  a slope can make a false dip, as can an overdue answer until it comes. Looking across such boxes
  would hide real dips at the edge of where a model works.
- **How is steepness measured?** As one number, per unit of straight-line distance in the user's own
  units. A limit for each parameter would give a tighter bound when their scales differ widely.
- **Should the user be able to say how noisy the values are?** We only allow for rounding, so noise
  between two close points can get a fair limit on steepness refused.
- **Is minus infinity a value?** We count it as a failed evaluation.

## Rules that must always hold
1. The boxes cover my whole range and nothing else, and no two of them overlap.
2. I'm never asked for the same point twice.
3. I'm never asked for a point outside my bounds.
4. The best point is the lowest that I reported, and never one whose evaluation failed.
5. No region is given up on: every box that I've answered for gets split sooner or later, along
   every free parameter, even if its evaluation failed or its value ties with another's, until too
   few floats are left in it.
6. If my limit on steepness is right, the function never goes below the lower bound.
7. A point isn't reported as a dip if the boxes lead downhill from it, or a better point is close.
   Asking for more points doesn't change the dips. Only answers do.

## Other rules
- The same bounds and values give the same points. As long as each batch is answered before the next
  is asked for, neither the batches' limits nor the order of the answers changes them.
- Of two points with the same value, the one that was requested first is the better.
- A box's size is measured with each parameter's range scaled to 1.
- `ask` doesn't wait for the last batch's answers. It goes on splitting the boxes that have theirs,
  so asking again and again without answering crowds the new points around the old.
- A failed box competes with the lowest value among the boxes that touched it in the first round
  after it was answered or last split, or in which the held parameters last changed. If there was
  none, it waits until it's among the largest.
- Only a cut with a value on both sides shows whether a parameter has an effect. Whenever the list
  of those with none changes, they're held where the best point then has them.
- A box is cut across its longest side. Of equally long ones, a held parameter's comes last.
- The search takes turns between polishing the best dip and exploring, in place of the method's
  fixed epsilon, so the best value's last digits improve in bursts.
- A limit on steepness is only checked between each point and the best one, and the one whose box it
  was cut from. An excess of about 1e-12 of the two values, or of the bounds of the parameters in
  which the two points differ, is put down to rounding. So a function that loses digits by adding a
  large parameter to a small one can get a fair limit refused. Two points aren't compared if the
  distance between them overflows a float.
- The search never stops by itself while a box can be split. The caller sets the budget.
