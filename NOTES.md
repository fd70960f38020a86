# Notes

## Rules that must always hold
1. Every step that's taken strictly lowers my objective to a finite value, by the sufficient
   decrease. So the point that I get back is never worse than my start. A step that moves a variable
   onto a bound meets the weak curvature condition, with the free gradient at its end. Every other
   step meets the strong Wolfe conditions.
2. The value and gradient that I'm given are my objective's, at the point that I'm given. That point
   and gradient are finite.
3. Every run ends, within its budget, and the reason that it gives is true. A small gradient is
   reported exactly when the free gradient is within the tolerance. No history size that the options
   accept makes a run panic.
4. If I pause between iterations and resume, I get the same path as an unbroken run. A saved run
   keeps its bounds, and one that an earlier version saved still opens.
5. Apart from my objective, an iteration's memory and time grow with vector size times history
   length, however long the run has been going.
6. The gradient checker doesn't pass a wrong gradient, or blame a right one, except where README.md
   says that it can be fooled. It answers `inconclusive` where it can tell.
7. Within the limits that README.md gives, a run with a right gradient that stops for lack of
   precision is at the least value that its bounds allow, to the accuracy that README.md gives. A
   lower bound that only keeps a logarithm finite doesn't change that minimum, however tiny it is.
8. A survey, or balancing the variables, calls my objective no further from the current point than
   `first_step`, or that point's own length if that's more, apart from rounding.
9. My objective is never called outside my bounds, even by a rounding error, by any part of a run or
   a check. No point that I'm given is outside them.
10. Changing a run's bounds makes no evaluation, and keeps its point, value and gradient, its
    options, its remembered steps, its budget and its counts. Every rule here is then about the new
    bounds. A change that's refused, or that gives a run the bounds that it has, changes nothing.

## Other rules

**Refusals**
- Bounds of the wrong size cause a panic, whatever else is wrong. Otherwise a call refuses bad
  bounds, then a start that isn't finite, and then one that's outside, all before any evaluation.
- `NotFinite` says whether it was the start, its value or its gradient. A point or a gradient whose
  length overflows counts as not finite, at the start and at a step.

**Stopping and resuming**
- If several reasons to stop apply, a small gradient comes first, then a search that has given up,
  then the iterations, and then the evaluations.
- A run that has given up makes no more evaluations until it's given different bounds. It then
  searches again, even if they're narrower, or it's given the old ones back first.
- The start's evaluation counts against the budget, and so does one that fails, and each one that's
  repeated when a step that was cut short begins again.

**Steps**
- A step is judged by where the point really moved to, after rounding.
- A trial that's lower but isn't a Wolfe step is never returned, even when the run ends there.
- A step moves a variable onto a bound if that variable changes, and ends equal to one of its
  bounds. So crossing from one bound to the other counts, and staying on one doesn't.
- A trial that only rounding would leave short of a bound is put on it.
- If bounds stop every variable that a search moves, and the slope is still steep by its last trial,
  that trial goes all the way to them.
- A step that lands on a bound with a rise over 10,000 times as steep as its first fall is only
  taken if its search finds no other.

**When a search finds no step**
- When a search in the quasi-Newton direction finds no step, the history is dropped and one more
  search goes straight downhill. If that finds none either, the run makes a survey, and searches
  where that points. It stops only if all three fail.
- Its reason is then the downhill search's, unless a later search found the slope never flattening,
  or the objective ceasing to be finite first.
- Before a survey, a run measures the value's rounding error, by six evaluations that change the
  point's last few bits. If that's more than `precision` allows for, it counts in its place, and a
  downhill search that found no Wolfe step is made once more.

**Surveys**
- A survey proposes nothing unless it expects a fall of more than `precision`, or finds a steady
  slope as far as it may probe. A step along such a slope is only taken if it lowers the value by a
  millionth, or by what the gradients at its two ends predict, to 1%.
- A survey is blocked if it ends before its limit of directions, with a gradient left unexplained
  that could hide a fall of 100 times the value's rounding error. A second one then goes by the
  gradients alone. If that's blocked too, a run with a finite bound balances its variables, by 48
  evaluations. The run searches where each points, and takes the lowest step.
- The survey after every 1,000th iteration is only followed if it ran out of directions to measure
  before its limit of 100. Such a step drops the history, and the next iteration makes a survey too,
  up to 30 in a row, unless `history_size` is 1.
- That survey looks no further once the gradient that it leaves unexplained is a thousandth of
  `gradient_tolerance`. The one before a run gives up ignores the tolerance.
- Near a bound, a survey's probe may take two evaluations.
