# lbfgs

Searches for a local minimum of a smooth function of many variables, by limited-memory BFGS. You
bring a vector type, and a function that returns the objective's value and gradient.

Add it to a Stet program with `stet add PATH/TO/THIS/FOLDER numeric/lbfgs`.

```stet
import numeric/lbfgs { Evaluation, minimise }
import numeric/lbfgs/gradient_check { check_gradient }

fn bowl(p: List<F64>) -> Evaluation<List<F64>> {
  (x, y) = (p[0] - 3.0, p[1] + 1.0)
  Evaluation { value: x * x + 10.0 * y * y, gradient: [2.0 * x, 20.0 * y] }
}

fn main() -> u8 {
  start: List<F64> = [0.0, 0.0]
  check = check_gradient(start, bowl, [[1.0, 0.0].list(), [0.0, 1.0].list()])
  Console.print("gradient check: {check.verdict}")

  // Before you take either reason for a minimum, read "Variables of different scales", "Curves,
  // rates and trace amounts" and "If the gradient is wrong".
  outcome = minimise(start, bowl)
  if outcome.stop is not :small_gradient | :precision_limit {
    Log.line("no minimum was found: {outcome.stop}")
    return 1
  }

  Console.print("minimum at {outcome.point[0].to_fixed(3)}, {outcome.point[1].to_fixed(3)}")
  0
}
```

demo/regression fits a logistic regression, and demo/molecule relaxes a cluster of atoms.

## Vectors and objectives
`F64` is a `Vector`, and so is a List or an array of any `Vector`. For a type of your own, write
`add`, `scale` and `dot`, as demo/molecule does. If it's large, write `add_scaled` too, which saves
a copy. A gradient or a direction that's a List of the wrong size causes a panic.

The objective may be a closure. It may use ports, and if it fails, its failure is passed on to you.
Outside its domain it can return NaN or an infinity, and the line search backs away. But if the
start, or the value or gradient there, isn't finite, the call fails with `NotFinite`.

## Bounds
`minimise_within` takes a lower and an upper bound for each variable. Either may be infinite, and
equal bounds fix a variable. Your objective is never called outside them.

```stet
// x is at most 2, and y is at least 0.
inf = F64.infinity()
bounds = lbfgs.Bounds<List<F64>> { lower: [-inf, 0.0], upper: [2.0, inf] }
best = lbfgs.minimise_within(bounds, start, bowl)
Console.print("{best.point}: {best.stop}")  // The point is exactly [2, 0].

// The gradient is the objective's own, [-2, 20]. The free gradient is [0, 0].
Console.print("{best.gradient} {bounds.free_gradient(best.point, best.gradient)}")
```

To bound only a few variables, begin with `Bounds<V>.infinite(start)`. Left like that, it gives the
same path as `minimise`.

- **Refusals.** Before any evaluation, the call fails with `BoundsError.bad_bounds` if a bound is
  NaN or a pair allows no finite number, or else with `BoundsError.start_outside` if a finite start
  is outside them. Bounds that are Lists of the wrong size cause a panic.
- **Stopping.** The *free gradient* has zero for each variable that's on a bound which downhill
  would take it past, and `gradient_tolerance` applies to its length. A variable that reaches a
  bound equals it exactly, and can leave it again. One that's too near for the move to lower the
  value may stay where it is, and the run then ends at the precision limit.
- **Steps.** A search bends along the bounds, so one step can take many variables to them or from
  them. A step that moves one onto a bound needs only the weak curvature condition: the free
  gradient at its end, dotted with the step, is at least c2 times the gradient at its start, dotted
  with the step. Other steps meet the strong one, and all make the sufficient decrease.
- **Logarithms.** A lower bound that only keeps a logarithm finite may be as tiny as you like. A run
  can even start on it, if the gradient is finite there. But a bound of 1e-300 can take over ten
  times the evaluations that 1e-15 does.
- **Your own type** needs two more functions, unless it's only used without bounds. Its `dot` has to
  be the usual sum of products.

```stet
Xyz is lbfgs.Boundable {
  fn combine(edit self, a: Xyz, b: Xyz, take rule: fn(F64, F64, F64) -> F64) {
    self = Xyz { x: rule(@x, a.x, b.x), y: rule(@y, a.y, b.y), z: rule(@z, a.z, b.z) }
  }

  fn least_coordinate(self) -> F64 { min(@x, min(@y, @z)) }
}
```

Bounds add about 4 vectors to a run, and about 25 vector operations to an iteration. With a million
variables, an iteration took about twice as long as without them.

## Why a run stops
| `Stop` | Meaning |
|-|-|
| `small_gradient` | The gradient's Euclidean length is at most `gradient_tolerance`. With bounds, it's the free gradient's. |
| `precision_limit` | No further progress was found that could be told from rounding error. If the gradient is right, and the fit is within the limits in "Variables of different scales" or "Curves, rates and trace amounts", that's the minimum. Otherwise something lower may exist. |
| `line_search_failed(:still_steep)` | The slope never flattened, so there may be no minimum. |
| `line_search_failed(:not_finite)` | The objective stopped being finite before its slope flattened. |
| `line_search_failed(:no_wolfe_step)` | No step met the Wolfe conditions. Check the gradient. |
| `iterations_spent`, `evaluations_spent` | The budget ran out. |

Whatever the reason, the `Outcome` has the last accepted `point`, its `value` and `gradient`, and
the counts of `iterations` and `evaluations`.

`minimise(start, objective, options, budget)` has these defaults.

| Record | Field | Default | What it sets |
|-|-|-|-|
| `Options` | `gradient_tolerance` | 1e-6 | It's absolute, so choose it for your units. |
| | `history_size` | 10 | How many steps are remembered. |
| | `first_step` | 1 | How far the first trial moves the point, and a survey's first probe. |
| | `line_search` | | A `LineSearch`. |
| `LineSearch` | `sufficient_decrease`, `curvature` | 1e-4, 0.9 | The strong Wolfe conditions' c1 and c2. |
| | `max_trials` | 50 | The most evaluations in one search, or in one direction of a survey. |
| | `precision` | 1e-12 | The relative change that may be only rounding. Raise it for a noisy objective. |
| `Budget` | `iterations`, `evaluations` | 10,000, 100,000 | The limits for the whole run. |

A run holds about `2 * history_size + 6` vectors. With a million variables and the defaults, that's
about 200 MB, and an iteration took about 25 ms on one core. It makes about
`4 * history_size + 18` vector operations and copies, and 10 more for each further trial. A survey
briefly needs about twice the memory, and up to about 400 iterations' work, or twice that if it has
to be made again with shorter probes.

## How far from the point your objective is called
A survey's probes (see "Variables of different scales") go no further from the current point than
`first_step`, or that point's own length if that's more. So keep a molecule near the origin.

Only bounds limit a line search. Its first trial goes where the history or a survey puts the
minimum, and it goes further while the slope stays steep. In 1,000 relaxations of 4 to 13 atoms, one
trial put an atom 98 units away. So give bounds, or return NaN where your objective has no value.
If it fails, `minimise` passes that on, while a `Minimiser` still has the last point.

## Variables of different scales
A column of dollars beside a column of ones makes a narrow valley, whose floor a search straight
downhill can't see. So before a run gives up, and after every 1,000th iteration, it makes a
*survey*. That measures the curvature in up to 100 directions, and then the run searches where they
point. If a curve is too tight for the values to show, it's made again with shorter probes, and a
run with bounds may then try each variable on its own. Its evaluations count against the budget.

**With a right gradient and the default options, a fit may have up to 15 columns, whose scales are
up to 1e10 apart.** Within that limit, every measured fit that stopped at the precision limit had a
value within 1e-10 of the least (relative, or absolute below 1). The rest reached their minimum too,
unless a column was far smaller than 1.

A fit whose errors are tiny beside its responses has a value with fewer good digits than that. So a
run measures the value's rounding error before each survey. Such a fit's typical error ends above
the least by no more than 1e-14 of a response's size, in all 80,000 that slow/close_fits.stet draws.

slow/scales.stet draws least-squares, logistic and Poisson fits, starts them at zero, and compares
them with Newton's method. Of 1,000 fits in each cell, the first number stopped as if at the minimum
when they weren't, and the second gave another reason, such as a spent budget.

| Columns | 1e4 apart | 1e8 | 1e10 | 1e12 | 1e16 |
|-|-|-|-|-|-|
| 3 | 0, 0 | 0, 0 | 0, 0 | 0, 0 | 0, 0 |
| 6 | 0, 0 | 0, 0 | 0, 0 | 0, 0 | 1, 0 |
| 10 | 0, 0 | 0, 0 | 0, 0 | 0, 0 | 2, 0 |
| 15 | 0, 0 | 0, 0 | 0, 0 | 0, 0 | 3, 0 |
| 20 | 0, 68 | 0, 143 | 0, 73 | 0, 42 | 8, 9 |

These are outside the limit too, and have been seen to stop short when their scales are far apart:
- A large column that's the sum or a multiple of others, such as a total beside its parts, or one
  length in two units. Drop one of them.
- A value that has a large constant added, or one subtracted to bring it to about zero, since the
  constant takes up its digits. Leave the constant out. A Poisson count that's 10,000 times all the
  others acts like one.
- A loss that's nearly straight between sharp bends, such as Huber's.

Columns that are far smaller than 1 have tiny slopes, so a run may report `small_gradient` a long
way from the minimum. Set `gradient_tolerance` to 0 for those. That's tested with up to 6 columns,
down to 1e-10.

**With bounds, the limit is the same:** 15 columns, up to 1e10 apart, with the same exceptions.
slow/bounded_scales.stet gives those fits signs, boxes, fixed coefficients, boxes with almost no
room, and bounds that nearly touch the minimum. It starts them about as near to zero as the bounds
allow, and compares them with the least value within the bounds.

| Columns | 1e4 apart | 1e8 | 1e10 | 1e12 | 1e16 |
|-|-|-|-|-|-|
| 3 | 0, 0 | 0, 0 | 0, 0 | 0, 0 | 0, 17 |
| 6 | 0, 0 | 0, 0 | 0, 0 | 0, 0 | 0, 3 |
| 10 | 0, 0 | 0, 0 | 0, 0 | 0, 0 | 0, 0 |
| 15 | 0, 0 | 0, 0 | 0, 0 | 0, 0 | 0, 0 |

**Beyond the limit, rescale.** Divide each column by its typical size, fit, and divide each
coefficient by the same number. That's also quicker. The gradient's length won't tell you whether a
fit is right, since it depends on the units.

## Curves, rates and trace amounts
These limits are for a right gradient, and the default options and budget. Within them, every
measured fit ended at a small gradient or the precision limit, within 1e-10 of the least value.
slow/other_fits.stet draws 1,000 fits for each case, and the two numbers are as above. Other kinds
of objective haven't been measured.

**A curve may have two or three parameters, if it starts near its readings.** Five shapes were
fitted by least squares: a thermistor's a·exp(b / (t + c)), a power law, a diode's curve, logistic
growth and a decay to a baseline. Each had 8 to 19 readings that were off by up to 0.1% to 1%. It
started with a chosen to match the readings' sum, and the rest within a factor of 1.3 of the truth.
All gave 0, 0, with each parameter at least 0 and with no bounds, except for the decay with no
bounds, which gave 7, 0. One real thermistor is also tested from any a of 0.001 to 1, b of 1,000 to
10,000 and c of 200 to 300.

- A long step can leave a curve flat, as when a decay is over before its second reading or a peak
  slips between two. The run stops there as if at the minimum. That's likelier from a poor start. So
  bound each rate or width, as the measured decays with bounds were, and look at the fitted curve.
- A parameter that's huge, such as an Arrhenius factor of 1e10, has a tiny slope, and so does any
  parameter if the readings are small. That can give `small_gradient` early, so set
  `gradient_tolerance` to 0.
- If the readings are closer to the curve than that, the value has fewer than ten good digits.

**There may be up to 15 rates, with counts and exposures from 1 to 1e6, or to 1e10 with a positive
lower bound.** The objective is the sum of bx − a ln x, for a count a and an exposure b, from all
ones. Each cell has no bounds first, and then the worse of 1e-10 and 1e-300.

| Rates | Up to 1e3 | 1e6 | 1e8 | 1e10 |
|-|-|-|-|-|
| 4 | 0, 0 / 0, 0 | 0, 0 / 0, 0 | 0, 0 / 0, 0 | 0, 1 / 0, 0 |
| 8 | 0, 0 / 0, 0 | 0, 0 / 0, 0 | 0, 0 / 0, 0 | 0, 6 / 0, 0 |
| 12 | 0, 0 / 0, 0 | 0, 0 / 0, 0 | 0, 1 / 0, 0 | 0, 24 / 0, 0 |
| 15 | 0, 0 / 0, 0 | 0, 0 / 0, 0 | 0, 0 / 0, 0 | 0, 27 / 0, 0 |
| 20 | 0, 2 / 0, 7 | 0, 230 / 0, 107 | 0, 82 / 0, 6 | 0, 100 / 0, 0 |

**A mixture may have up to 15 amounts, if each has a positive lower bound.** The objective is the
sum of x(ln x − 1 + c), from all ones, with c from −5 to 700. So a trace may be as small as 1e-304.
Every case gave 0, 0, with bounds of 1e-15, 1e-50, 1e-300 and 5e-324. So did mixtures with a penalty
of up to 1e6 that holds their total. An amount that's too small to change the value may be far from
its own best.

**Trace amounts with no bounds, or a bound of 0, are outside the limit. Give them a bound such as
1e-15.** With 4 amounts and no bounds, c up to 20 gave 0, 12, and c up to 35 gave 43, 317.

## Other limits
- A large column that barely varies, such as timestamps, can give `small_gradient` with no slope
  fitted. Set `gradient_tolerance` to 0, or subtract the column's mean.
- So can large responses, such as a normal distribution fitted to values of about 1e7, with no mean
  fitted. Set `gradient_tolerance` to 0.
- With no bounds, a long, straight slope that ends in a stiff penalty can give `no_wolfe_step` with
  a right gradient. Give any finite bound, even one that's far away.
- A molecule in metres stops short as if at its minimum. Set `first_step` to suit, such as 1e-11, as
  well as the tolerance.
- A `max_trials` of 10 often gives `no_wolfe_step` with a right gradient. Keep it at 20 or more.
- A saved run that has been damaged may still open. Keep a checksum with it.

## If the gradient is wrong
A run trusts your gradient. A wrong one often ends it with `line_search_failed(:no_wolfe_step)`, but
**it can also give `small_gradient` or `precision_limit` well above the minimum.** With w + 1 added
to the gradient's part for one coefficient w, about 1 in 15 small regressions ended over 0.1% above
it. With columns 1e8 apart, 1 in 5 did, since the slip is then lost beside the largest slopes.

So call `check_gradient` at the outcome's point too, with a direction for each coefficient that's 1
over the size of its column. That gave `disagrees` in every such fit that was tried. At a true
minimum it usually gives `inconclusive`, since the slopes are zero.

## Pausing and resuming
A `Minimiser` is the whole state of a run, as a plain value. `step` takes one step and returns none,
or else returns the reason to stop. `run` goes on to the end, and `set_budget` lets a spent run
continue. If your vector type can be saved as bytes, so can a `Minimiser`.

```stet
var minimiser = lbfgs.Minimiser<List<F64>>.new(start, bowl)
if minimiser.step(bowl) is none { Console.print("down to {minimiser.current.value}") }
saved = bytes.encode(minimiser)

var resumed = bytes.try_decode<lbfgs.Minimiser<List<F64>>>(saved) else panic("it was just saved")
Console.print("stopped because {resumed.run(bowl)}")
```

The path is the same as an unbroken run's, as long as the objective always gives the same answer at
the same point.

A `BoundedMinimiser` is the same for a run with bounds. It's made by `new(bounds, start, objective)`,
and is saved with its bounds. `current()`, `free_gradient()`, `options()`, `iterations()` and
`evaluations()` read its state. A saved `Minimiser`, from this version or an earlier one, opens as
either type, with no bounds. A saved `BoundedMinimiser` never opens as a `Minimiser`. A run that had
given up when it was saved stays stopped, so to try it with this version, start a new one there.

A step that runs out of evaluations begins again when the run resumes. So a run that's only given a
few more each time, such as 20, may never finish. To work in slices, limit the iterations.

## Changing a run's bounds
`set_bounds` gives a `BoundedMinimiser` a whole new set, before its first step or after any call.
They may be wider or narrower, and may fix or free any variable. To add bounds to a run later, begin
it with `Bounds<V>.infinite(start)`.

```stet
// x is held at 0 while y settles, and is then let go.
held = lbfgs.Bounds<List<F64>> { lower: [0.0, -inf], upper: [0.0, inf] }
var staged = lbfgs.BoundedMinimiser<List<F64>>.new(held, start, bowl)
Console.print("with x held: {staged.run(bowl)}")

staged.set_bounds(lbfgs.Bounds<List<F64>>.infinite(start))
Console.print("with x free: {staged.run(bowl)}")
```

- **What's kept.** The change makes no evaluation. The run keeps its point, value and gradient, its
  options, its remembered steps, its budget and its counts. So a spent budget is still spent.
- **A run that had stopped** at a small gradient goes on if its new free gradient isn't within the
  tolerance. One that had stopped at the precision limit or a failed line search searches again if
  the bounds differ. Bounds that equal its own as numbers change nothing.
- **Refusals.** It fails with `BoundsError.bad_bounds`, or else with `BoundsError.start_outside` if
  the current point is outside the new bounds, and the run is then as it was. A point that's on a
  bound is inside. Bounds that are Lists of the wrong size cause a panic.

With a million variables, a change took about 20 ms. The limit in "Variables of different scales"
held for each finished stage of the 12,000 runs that slow/staged_fits.stet draws.

## Checking a gradient
`check_gradient(point, objective, directions, options)` compares the gradient's slope along each
direction with central differences, over ever shorter steps. It gives both slopes and a verdict for
each direction, and a verdict for them all.

- `agrees`: the slopes match to `relative_tolerance` (1e-5), even allowing for the estimated error.
- `disagrees`: they differ by well over that error.
- `inconclusive`: the differences were too rough to tell. A slope of zero usually gives this unless
  you set `absolute_tolerance`, so check away from the minimum.

The first step is a hundredth of the direction, so make each direction about as long as the
objective's features. A much narrower feature can leave the check inconclusive, and one that's
also close to rounding error can get a right gradient blamed. **A gradient that leaves out a fine,
faint ripple can pass,** since the check ends at the first steps that agree with it. **So can one that
leaves out a large periodic term,** if the direction spans many periods. Keep it to about one.

The check allows for the noise that it sees in the value and the gradient. But a value that has lost
nearly all its digits, as ln(1 + exp(-z)) has at z = 35, looks like a constant, and can get a right
gradient blamed too.

`check_gradient_within(bounds, point, objective, directions, options)` stays within bounds, and
refuses what a run does. It measures from one side wherever a step only fits there. A direction with
room on neither side, such as one that moves a fixed variable, is `inconclusive`. Narrow bounds
shorten the steps, so a value that has lost half its digits can then get a right gradient blamed.
With room for less than about a millionth of the direction, the check may agree, but never blames.

## What's proved
These are proved for calls that return, with `List<F64>` and an objective that doesn't fail, has no
effects and always gives the same answer at the same point. They're about numbers as computed in
floats. None of them says that a run reaches a minimum.

**Steps and answers**
- Every step strictly lowers the value to a finite one, by the sufficient decrease. A call of `step`
  that gives a reason to stop leaves the point alone.
- Every step meets the strong Wolfe conditions, unless it moves a variable onto a bound. Such a step
  meets the weak curvature condition under "Bounds", but working out its slope at the end is only
  tested.
- `minimise` and `minimise_within` return the start or a point with a lower value, with the
  objective's own value and gradient there.
- The point and the gradient have finite lengths. That's checked at the start and at every step.

**Stopping**
- A run ends if its objective's calls do, and never takes a count past its budget.
- No `history_size` or other option that's accepted can make a run overflow a size or put an index
  out of range. That's proved for every call. Running out of memory isn't ruled out.
- It reports a spent budget only when that count has reached its limit.
- It reports `small_gradient` exactly when the free gradient's length is within the tolerance.
- The free gradient is the gradient, with zero for just the variables that a bound blocks.

**Bounds**
- Your objective is never called outside your bounds, but only part of that is proved. The helper
  that evaluates a trial point keeps it inside, for `step` and for a gradient check. That nothing
  calls your objective in another way is only tested.
- A gradient check never starts outside its bounds. For a run, that's only tested.
- `set_bounds` succeeds exactly when the bounds aren't bad and the point is inside them. It fails
  with `bad_bounds` exactly when they're bad.
- Once it succeeds, the run has the new bounds. It keeps its point, value, gradient, options,
  history, budget and counts.
- If it's refused, or is given the bounds that the run has, the run stays the same, bit for bit.

**Pausing and saving**
- With no bounds, `run` ends just where calls of `step` would.
- With no bounds, a run that spends its iterations, and is then given more, ends in the same state
  as an unbroken run, with the same counts and reason.
- A run that's saved as bytes is read back with all of its state and any bounds, bit for bit.

**The history and the survey**
- The history never holds more than `history_size` steps. It only forgets its oldest step, when it's
  full, or else all of them at once.
- Each step's changes in point and gradient, s and y, are added to it, unless s·y / |y| isn't
  positive and finite. With bounds, y leaves out the variables that stayed on one, which isn't
  proved.
- The direction that the history gives is BFGS's formula for those steps. That a step searches there
  first is only tested.
- The length that a survey chooses for a probe is at most `first_step`, or the point's length if
  that's more. That the probe goes just that far is only tested.

**The gradient checker**
- A check only passes if it had a direction, and every direction's measured slope matches the
  gradient's to within the tolerance, even allowing for its estimated error.

## What's only tested
- That runs find a minimum: on standard problems, two published results and a million variables.
  Directions are compared with dense BFGS.
- That a fit with a right gradient is at its minimum when it reaches the precision limit, and all of
  the survey but its reach and its count of evaluations. Drawn regressions are compared with
  Newton's method, curves with the Gauss-Newton method, and rates and mixtures with their known
  minimum.
- That a tiny lower bound doesn't change the minimum, and how far from the point a run goes when it
  tries each variable on its own.
- That a run starts with the `LineSearch` and `history_size` that you give it. The proofs above are
  about the ones that it holds.
- With bounds: that `run` and `minimise_within` keep to them as `step` does, that each point you're
  given is inside them, that pausing keeps the path, that infinite ones change nothing, and which
  starts are refused.
- That a change to bounds of the wrong size panics, and that a run finds its minimum after a change.
- The measurement of the value's rounding error, and how near to the point its evaluations are.
- The vector arithmetic and lengths that the proofs rely on. That includes a length not being finite
  when one coordinate isn't.
- That the count of evaluations is the number of calls of your objective.
- That the path stays the same if the budget of evaluations is changed or runs out, or the objective
  fails.
- That a run which the first version saved can be resumed. Every build also checks the layout.
- How many vector operations an iteration makes, and how many vectors are alive at once, with a
  survey and without. They're counted in runs of thousands of iterations, with histories of 1 to 20.
- The choice between `precision_limit` and each kind of failed line search.
- The gradient checker's slopes and error estimates, and so whether its verdict is right. That
  includes its finding the slip that stopped a fit short.

Seconds and megabytes were measured by hand. The ranges of options are checked at run time, and one
that's out of range causes a panic.
