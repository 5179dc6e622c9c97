# Notes

## Open questions about the spec
None.

## Rules that must always hold
1. The boxes cover my whole range and nothing else, and no two of them overlap.
2. I'm never asked for the same point twice, whether a box or a descent needs it.
3. I'm never asked for a point outside my bounds.
4. The best point is the lowest that I reported, and never one whose evaluation failed.
5. No region is given up on: every box that I've answered for gets split sooner or later, along
   every free parameter, even if its evaluation failed or its value ties with another's, until too
   few floats are left in it.
6. If my limit on steepness is right, the function never goes below the lower bound. Right or
   wrong, the bound is never above the best value.
7. A point is never a dip if a better point of either kind is within the separation. Nor is it if
   the boxes lead downhill from it, unless it's a descent's lowest point, or has come back in place
   of a dip of the boxes. Asking for more points doesn't change the dips. Only answers do, and an
   answer that's reused counts as one.
8. The same bounds and values give the same points, if I follow the dips after the same requests. As
   long as each batch is answered before the next is asked for, neither the batches' limits nor the
   order of the answers changes them. A limit of 0 always returns nothing and changes nothing.
9. The size of a parameter in which two points agree never excuses the slope between them. It gets
   no allowance for rounding, even though a function that loses digits by adding a large parameter
   to a small one can then get a fair limit refused.
10. Every descent ends within its allowance once its requests are answered, whatever the answers,
    and never ends higher than it began. It's only called settled if the points one tolerance up and
    down from its lowest, in each free parameter, have all been answered, and none is lower.
11. Descents don't steer the boxes. If I answer each batch before asking again, the same boxes are
    cut in the same order as without them.
12. Bounds, points, boxes, slopes and the limit on steepness are in my own units, never in logs.
13. No dip is lost for good because I followed it.

## Other rules
### Asking and answering
- Of two points with the same value, the one that was requested first is the better.
- The search never stops by itself while a box can be split. The caller sets the budget.
- `ask` doesn't wait for the last batch's answers. It goes on splitting the boxes that have theirs,
  so asking again and again without answering crowds the new points around the old.
- Points that a limit held back make a batch of their own.

### Boxes
- A box's size is measured with each parameter's range scaled to 1, and it's cut across its longest
  side. Of equally long ones, that of a parameter that's held for having no effect comes last.
- A failed box competes with the lowest value among the boxes that touched it in the first round
  after it was answered or last split, or in which the held parameters last changed. If there was
  none, it waits until it's among the largest.
- Only a cut with a value on both sides shows whether a parameter has an effect. Whenever the list
  of those with none changes, they're held where the best point then has them.
- The search takes turns between polishing the best dip and exploring, in place of the method's
  fixed epsilon, so the best value's last digits improve in bursts.

### Dips
- The rule for a point that a descent has left applies even if it's an earlier descent's lowest.
- In the length of the box that such a point is in, a cut only counts once both of its new boxes
  have been answered.
- In a narrow valley, a descent's step can come back in place of one of the boxes' false dips.

### Descents
- A descent has one request out at a time. If several need the same new point, it counts against the
  one that was started first. A descent that has run out stays so, whatever is answered later.
- A descent's first steps are about a quarter of the box that its start is in, so on coarse boxes it
  can end in a neighboring dip that's lower.
- A descent follows a smooth valley however many boxes came before it. With two or more free
  parameters its steps shrink 256-fold before it settles, even below the tolerance, so one that
  starts at the very bottom still takes about 40 requests in two parameters.
- A parameter that comes within a tolerance of a bound is tried on it, and is then held while the
  others go to the bottom: on the bound, unless that failed or was higher. Then all move once more.
- Where a tolerance is too fine to change a parameter's float, a descent checks the next float.

### The limit on steepness
- A limit is only checked between each point of either kind and the best one, and between a box's
  center and that of the box it was cut from. Two points aren't compared if the distance between
  them overflows a float.
- A log parameter's upper bound can dwarf the two points, so it excuses no more than 1e-12 of the
  largest value so far, ignoring signs. An error of 1e-12 of the points themselves is still allowed.
