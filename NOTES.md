# Notes

## Open questions
- SPEC.md says "the Wolfe conditions". This package uses the strong ones, which imply the weak ones.
- SPEC.md doesn't say what happens when the start, or the value or gradient there, isn't finite.
  No run begins: the call fails, and says which of the three it was.
- Rule 6 can't hold for every function, since finite differences only see a few values. README.md
  says where the checker can be fooled, and it answers `inconclusive` where it can tell.
- Rule 7 can't hold for every function either, so README.md's limit is a measured one. Besides the
  scales, it bounds the number of columns, and leaves out a few kinds of objective. "As nearly as
  rounding allows" is taken as ten digits of the value, or ten places if that's below 1. A close fit
  has fewer good digits, so there it's errors within 1e-14 of a response's size of the least ones.
- Rule 7 is taken to be about a right gradient. With a wrong one, a run can report the precision
  limit or a small gradient well above the minimum. Should a run check the gradient before it says
  so? It doesn't, since only the caller knows which directions to check, and how far.
- The default `gradient_tolerance` is absolute, so about half of small fits with a column near 1e-6
  report a small gradient far from their minimum. Should a run make a survey before it says so? It
  doesn't, since the reason is true, and every run would pay for one.
- A line search may call the objective any distance away. Should there be an option for the longest
  step? There's none, since a step that's cut short needn't meet the Wolfe conditions.

## Rules that must always hold
1. Every step that's taken meets the Wolfe conditions, and strictly lowers my objective to a finite
   value. So the point that I get back is never worse than my start.
2. The value and gradient that I'm given are my objective's, at the point that I'm given. That point
   and gradient are finite.
3. Every run ends, within its budget, and the reason that it gives is true.
4. If I pause between iterations and resume, I get the same path as an unbroken run.
5. Apart from my objective, an iteration's memory and time grow with vector size times history
   length, however long the run has been going.
6. The gradient checker doesn't pass a wrong gradient, or blame a right one.
7. Within the limit that README.md gives, a fit that stops for lack of precision is at its minimum,
   as nearly as rounding allows.
8. A survey calls my objective no further from the current point than `first_step`, or that point's
   own length if that's more, apart from rounding.

## Other rules
- A step is judged by where the point really moved to, after rounding.
- A point or a gradient whose length overflows counts as not finite, at the start and at a step.
- When a search in the quasi-Newton direction finds no step, the history is dropped and one more
  search goes straight downhill. If that finds none either, the run makes a survey, and searches
  where that points. It stops only if all three fail.
- The reason is then the downhill search's, unless the last search found the slope never flattening,
  or the objective ceasing to be finite first.
- Before a survey, a run measures the value's rounding error, by six evaluations that change the
  point's last few bits. If that's more than `precision` allows for, it counts in its place, and a
  downhill search that found no Wolfe step is made once more.
- After every 1,000th iteration a run makes a survey first. It steps where that points only if the
  survey ran out of directions to measure before its limit of 100.
- That survey looks no further once the gradient that it leaves unexplained is a thousandth of
  `gradient_tolerance`. The one before a run gives up ignores the tolerance.
- A survey proposes nothing unless it expects a fall of more than `precision`, or finds a steady
  slope as far as it may probe. A step along such a slope is only taken if it lowers the value by a
  millionth, or by what the gradients at its two ends predict, to 1%.
- Once a run has stopped at a failed line search or the precision limit, it stays stopped, and makes
  no more evaluations.
- If several reasons to stop apply, a small gradient comes first, then a search that has given up,
  then the iterations, and then the evaluations.
- A trial that's lower but isn't a Wolfe step is never returned, even when the run ends there.
- The start's evaluation counts against the budget, and so does one that fails.
- A line search or a survey that's cut short, by the budget or by the objective's failure, begins
  again when the run resumes, as does the downhill search before that survey. The path is the same,
  but the repeated trials count against the budget.
