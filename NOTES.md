# Notes

## Open questions about the spec
None.

## Rules that must always hold
1. The boxes cover my whole range and nothing else, and no two of them overlap.
2. I'm never asked for the same point twice.
3. I'm never asked for a point outside my bounds.
4. The best point is the lowest that I reported, and never one whose evaluation failed.
5. No region is given up on: every box that I've answered for gets split sooner or later, along
   every free parameter, even if its evaluation failed or its value ties with another's, until too
   few floats are left in it.
6. If my limit on steepness is right, the function never goes below the lower bound.
7. A point isn't reported as a dip if the boxes lead downhill from it, or a better point is close.
   Asking for more points doesn't change the dips. Only answers do.
8. The same bounds and values give the same points. As long as each batch is answered before the
   next is asked for, neither the batches' limits nor the order of the answers changes them.
9. The size of a parameter in which two points agree never excuses the slope between them.

## Other rules
- The method is Jones's revision of 2001, apart from ties, even where a narrow dip in an unlucky
  place makes it slow.
- Of two points with the same value, the one that was requested first is the better.
- A box's size is measured with each parameter's range scaled to 1.
- `ask` doesn't wait for the last batch's answers. It goes on splitting the boxes that have theirs,
  so asking again and again without answering crowds the new points around the old.
- A failed box competes with the lowest value among the boxes that touched it in the first round
  after it was answered or last split, or in which the held parameters last changed. If there was
  none, it waits until it's among the largest.
- Only a cut with a value on both sides shows whether a parameter has an effect. Whenever the list
  of those with none changes, they're held where the best point then has them.
- A box is cut across its longest side. Of equally long ones, a held parameter's comes last.
- The search takes turns between polishing the best dip and exploring, in place of the method's
  fixed epsilon, so the best value's last digits improve in bursts.
- A limit on steepness is only checked between each point and the best one, and the one whose box it
  was cut from. An excess of about 1e-12 of the two values, or of the bounds of the parameters in
  which the two points differ, is put down to rounding. So a function that loses digits by adding a
  large parameter to a small one can get a fair limit refused. Two points aren't compared if the
  distance between them overflows a float.
- The search never stops by itself while a box can be split. The caller sets the budget.
